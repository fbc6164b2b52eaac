// These tests run the real main on a simulated machine.
import server/scenarios {
  CommandResult, HostProcess, becomes_true, main_host, read_file, read_file_bytes, remove_file,
  run_command, set_disk_fault, start_command, write_file,
}

fn with_tool(scene: fn()) { scenarios.run(main, autostart: false, scene) }

fn transcript(seed: Int, input: Str) -> Text {
  result = run_command("--seed {seed}", input: input)
  expect result.exit_code == 0 and result.stderr == ""
  result.stdout
}

// No day has more than five calls.
const idle_day = "refuse\n".repeat(5) + "night\n"

test "a season ends by itself after its last night" with scenarios {
  with_tool(() => {
    output = transcript(1, idle_day.repeat(30))
    expect output.count("--- Night") == 28
    expect output.ends_with("The landlord lets the dunes go back to the rabbits.\n\n")
  })
}

test "quit and the end of the input both stop the game" with scenarios {
  with_tool(() => {
    expect transcript(1, "quit\nmap\n")
      == transcript(1, "") + "You hang up your waders with £0 in the tin.\n\n"
  })
}

test "a seed repeats its season" with scenarios {
  with_tool(() => {
    input = idle_day.repeat(3)
    expect transcript(7, input) == transcript(7, input)
    expect transcript(7, input).lines()[1..] != transcript(8, input).lines()[1..]
  })
}

test "each line is answered before the next is read" with scenarios {
  with_tool(() => {
    process = start_command("")
    expect becomes_true(1s, () => process.stdout().contains("=== Day 1 of 28"))
    process.type_bytes([0xff, '\n'])
    expect becomes_true(1s, () => process.stdout().contains("That isn't a command."))
    process.close_input()
    expect process.wait_for_exit(1s) == 0
  })
}

test "a bad seed is refused" with scenarios {
  with_tool(() => {
    expect run_command(each("--seed x", "--seed -1", "--seed 4294967296")).exit_code == 2
  })
}

// What the game prints in reply to the last line of this input.
fn last_reply(seed: Int, earlier: Str, line: Str) -> Text {
  transcript(seed, "{earlier}{line}\n").trim_prefix(transcript(seed, earlier))
}

test "a path that needs four duckboards is deep, before and after three are laid" with scenarios {
  with_tool(() => {
    expect transcript(5119, "").ends_with("""
                    night     2     3     4     5     6     7  floods
                    water  4.33  4.14  4.25  4.43  4.59  4.72   above
        AB Strand    £570   cut   cut   cut   cut FLOOD FLOOD    4.56
        BC Strand    £510   cut   dry   cut   cut FLOOD FLOOD    4.56
        DE Point     £510   dry   dry   dry   dry   cut  deep    5.20
        FG Hollow    £360   dry   dry   dry   dry   dry   cut    5.05  their wish
        GH Hollow    £360   dry   dry   dry   dry   dry   cut    5.05  their wish
        IJ Field     £180   dry   dry   dry   dry   dry   dry    5.90
        JK Field     £180   dry   dry   dry   dry   dry   dry    5.90
        KL Field     £180   dry   dry   dry   dry   dry   dry    6.07
      Type `book SITE` or `refuse`.

      """)

    expect last_reply(5119, "lay 4\nlay 6\nlay 7\n", "call")
      .contains("DE Point     £510   dry   dry   dry   dry   dry  deep    5.20")
  })
}

test "a path that needs exactly three duckboards is cut, wherever they lie now" with scenarios {
  with_tool(() => {
    expect last_reply(3031, each("", "lay 1\nlay 2\nlay 3\n"), "call").contains("""
        D  Point     £192   dry   dry   dry   cut   cut   cut    5.26  their wish
        E  Point     £216   dry   dry   dry   cut   cut  deep    5.23  their wish
      """)
  })
}

test "the table for a move counts the duckboards too" with scenarios {
  with_tool(() => {
    expect last_reply(3031, "book I\n", "move Farah").contains("""
        D  Point      £72   dry   dry   dry   cut   cut   cut    5.26  their wish
        E  Point      £72   dry   dry   dry   cut   cut  deep    5.23  their wish
      """)
  })
}

test "a deep night is cautioned like a cut one, and can still be booked" with scenarios {
  with_tool(() => {
    expect transcript(1676, "").contains("DE Point     £255   dry   dry   dry   cut  deep    5.10")
    expect last_reply(1676, "", "book DE") == """
      Wait! There's trouble predicted for Novak:
        night 5: DE is cut off, with the water at 4.49 m
        night 6: DE is cut off, with the water at 4.65 m
      Type `yes` to go ahead anyway, or `no` to think again.


      """

    expect last_reply(1676, "book DE\n", "yes")
      .starts_with("Booked: Novak has DE for nights 2-6, at £255.")
  })
}

test "the rules say what each mark in the table means" with scenarios {
  with_tool(() => {
    expect last_reply(1, "", "rules").lines()[1..5] == [
      "  dry     all's well",
      "  cut     the path is under water, but your three duckboards could bridge it",
      "  deep    the water is too deep or too wide for your three duckboards",
      "  FLOOD   the pitch is under water",
    ]
  })
}

test "a caution outlasts a line that isn't a command, but not one that is" with scenarios {
  with_tool(() => {
    (line, answer) = each(
      ("yse", "That isn't a command."),
      ("book", "Type book SITE"),
      ("book CD", "A site is a pitch"),
      ("lay 13", "The dips are numbered"),
    )

    expect last_reply(1676, "book DE\n", line).starts_with(answer)
    expect last_reply(1676, "book DE\n{line}\n", "yes").starts_with("Booked: Novak has DE")
    expect last_reply(1676, "book DE\n?\n", "yes") == "There's nothing to say yes to.\n\n"
  })
}

fn files_on_disk() -> List<Text> { main_host().edit_disk(disk => disk.files.keys()) }

test "save refuses a name that's taken or has a slash, and withdraws a caution" with scenarios {
  with_tool(() => {
    write_file("notes.txt", "Buy more pegs.\n")
    output = transcript(
      1,
      "save notes.txt\nsave camp/one\nbook AB\nSAVE Fresh\nyes\n"
        + "book AB\nsave\nsave two words\nyes\nquit\n",
    )

    caution = last_reply(1, "", "book AB")
    expect output
      == transcript(1, "")
        + "notes.txt already exists. Choose another name.\n\n"
        + "Couldn't save to camp/one.\n\n"
        + caution
        + "Saved in Fresh. Go on another day with `--resume Fresh`.\n\n"
        + "There's nothing to say yes to.\n\n"
        + caution
        + "Type save NAME.\n\nType save NAME.\n\n"
        + last_reply(1, "book AB\n", "yes")
        + "You hang up your waders with £0 in the tin.\nYour season is saved in Fresh.\n\n"
    expect read_file("notes.txt") == "Buy more pegs.\n"
  })
}

test "a folder's name is taken, but a slash comes first" with scenarios {
  with_tool(() => {
    write_file("camp/one", "")
    taken = each("camp", ".", "..")
    expect last_reply(1, "", "save {taken}") == "{taken} already exists. Choose another name.\n\n"
    expect last_reply(1, "", "save camp/one") == "Couldn't save to camp/one.\n\n"
  })
}

test "a season is only saved once, whatever the second name" with scenarios {
  with_tool(() => {
    expect transcript(1, "save Dunes\nsave {each("Dunes", "Other", "a/b")}\n")
      .ends_with("This season is already saved in Dunes.\n\n")
    expect files_on_disk() == ["Dunes"]
  })
}

test "a season that isn't saved writes nothing" with scenarios {
  with_tool(() => {
    _ = transcript(1, "book FG\nsave\nsave a/b\n{idle_day}quit\n")
    expect files_on_disk().is_empty()
  })
}

test "if the file can't be made, play goes on unsaved" with scenarios {
  with_tool(() => {
    set_disk_fault(:full)
    expect transcript(1, "save Dunes\nbook FG\nquit\n")
      == transcript(1, "")
        + "Couldn't save to Dunes.\n\n"
        + transcript(1, "book FG\nquit\n").trim_prefix(transcript(1, ""))
    expect files_on_disk().is_empty()
  })
}

// A game that has saved its season in Dunes, and is waiting for a command.
fn saving_game() -> HostProcess {
  process = start_command("--seed 1")
  process.type_text("save Dunes\n")
  expect becomes_true(1s, () => process.stdout().contains("Saved in Dunes."))
  process
}

test "a change that can't be saved ends the game without its reply" with scenarios {
  with_tool(() => {
    process = saving_game()
    set_disk_fault(each(:full, :error))
    process.type_text("reviews\nbook FG\n")
    expect process.wait_for_exit(1s) == 1
    expect process.stdout().ends_with("the more people call.\n\n")
    expect process.stderr().contains("Dunes")
  })
}

test "a file that has taken the save's place is left alone" with scenarios {
  with_tool(() => {
    _ = transcript(2, "save Other\n")
    process = saving_game()
    if each(false, true) { remove_file("Dunes") }
    stranger =
      each(copy "Buy more pegs.\n".bytes, [], read_file_bytes("Other") else panic("it's saved"))
    write_file("Dunes", stranger)
    process.type_text("book FG\n")
    expect process.wait_for_exit(1s) == 1 and not process.stdout().contains("Booked")
    expect read_file_bytes("Dunes") == stranger
  })
}

test "a save that has been removed isn't taken for saved" with scenarios {
  with_tool(() => {
    process = saving_game()
    remove_file("Dunes")
    process.type_text("book FG\n")
    expect process.wait_for_exit(1s) == 1 and not process.stdout().contains("Booked")
  })
}
