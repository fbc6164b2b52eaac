// These tests run the real main on a simulated machine.
import codec
import file_details
import random
import tasks
import server/scenarios {
  becomes_true, main_host, read_file_bytes, run_command, start_command, write_file,
}
import ./fixtures { site }
import ./journal { Journal }
import ./layout
import ./screens { random_line }
import ./scenes/harness {
  already_saved_in, goodbye, idle_day, nothing_to_confirm, replies, resumed, saved_changes,
  saved_in, saving_game, transcript, with_tool,
}

test "a season ends by itself after its last night" with scenarios {
  with_tool(() => {
    output = transcript(1, idle_day.repeat(30))
    expect output.count("--- Night") == 28
    expect output.ends_with("The landlord lets the dunes go back to the rabbits.\n\n")
  })
}

test "quit and the end of the input both stop the game" with scenarios {
  with_tool(() => {
    expect transcript(1, "quit\nmap\n") == transcript(1, "") + goodbye()
  })
}

test "a seed repeats its season" with scenarios {
  with_tool(() => {
    input = idle_day.repeat(3)
    expect transcript(7, input) == transcript(7, input)
    expect transcript(7, input).lines()[1..] != transcript(8, input).lines()[1..]
  })
}

test "each line is answered before the next is read" with scenarios {
  with_tool(() => {
    process = start_command("")
    expect becomes_true(1s, () => process.stdout().contains("=== Day 1 of 28"))
    process.type_bytes([0xff, '\n'])
    expect becomes_true(1s, () => process.stdout().contains("That isn't a command."))
    process.close_input()
    expect process.wait_for_exit(1s) == 0
  })
}

test "a bad seed is refused" with scenarios {
  with_tool(() => {
    expect run_command(each("--seed x", "--seed -1", "--seed 4294967296")).exit_code == 2
  })
}

// `call`'s screen, without the empty line that follows a reply.
fn call_after(earlier: Str) -> Text { replies(1, earlier, "call").trim_suffix("\n") }

fn second_morning(standing: Str) -> Text {
  """
    THE TIDAL CAMPGROUND (season 1)
    Welcome back.

    --- Night 1 ---
    High water was 3.97 m (calm), 4 cm above the prediction.
      A peaceful night for 2 parties.

    === Day 2 of 28 | {standing} ===
    Tonight: tide 3.97 m, breeze, so about 4.02 m.


    """
}

test "a season goes on over three sittings, with all but its caution" with scenarios {
  with_tool(() => {
    first = "book D\nlay 3\nnight\nbook A\n"
    expect transcript(1, "book FG\nsave Dunes\n{first}")
      == transcript(1, "book FG\n") + saved_in("Dunes") + replies(1, "book FG\n", first)

    second = "book C\nyes\nmove Drake DE\nmove Drake IJ\ncancel Birch\n"
    expect resumed("Dunes", "yes\n{second}save Other\nquit\n")
      == second_morning("£0 of £5,000 | 3.0 stars")
        + call_after("book FG\n{first}")
        + nothing_to_confirm
        + replies(1, "book FG\n{first}call\n", second)
        + already_saved_in("Dunes")
        + goodbye("Dunes", takings: 56)

    third = "refuse\nrefuse\nlay 3\nnight\nreviews\n"
    expect resumed("./Dunes", "{third}quit\n")
      == second_morning("£56 of £5,000 | 2.9 stars")
        + call_after("book FG\n{first}{second}")
        + replies(1, "book FG\n{first}{second}", third)
        + goodbye("./Dunes", takings: 56)
  })
}

test "on the first day there's no report to show again, and help lists save" with scenarios {
  with_tool(() => {
    _ = transcript(1, "save Fresh\nbook AB\nyes\nquit\n")
    saved = read_file_bytes("Fresh")
    expect resumed("Fresh", "help\n") == """
      THE TIDAL CAMPGROUND (season 1)
      Welcome back.

      === Day 1 of 28 | £0 of £5,000 | 3.0 stars ===
      Tonight: tide 3.93 m, calm, so about 3.93 m.

      {call_after("book AB\nyes\n")}book SITE       give the caller a site, such as C, or FG for two pitches
      refuse          turn the caller away
      night           let the tide come in, once every call is answered
      move NAME       see where a party could go
      move NAME SITE  move a party for the rest of its stay
      swap NAME NAME  give two parties each other's sites
      cancel NAME     end a booking now
      lay DIP         put a duckboard on a numbered dip in the path
      lift DIP        pick it up again
      save NAME       keep the season in a file, to go on with by --resume NAME
      map, tides, pitches, bookings, reviews, call    look something up
      rules, help, quit


      """

    expect read_file_bytes("Fresh") == saved
  })
}

test "a finished season shows its last report and its accounts, and ends" with scenarios {
  with_tool(() => {
    output = transcript(1, "save Dunes\n{idle_day.repeat(28)}")
    ending = output.cut_text("--- Night 28 ---").1 else panic("the season ended")
    expect resumed("Dunes", "map\n") + "\n"
      == "THE TIDAL CAMPGROUND (season 1)\nWelcome back.\n\n--- Night 28 ---{ending}"
  })
}

fn expect_no_resume(file: Str, reason: Str) {
  before = read_file_bytes(file)
  result = run_command("--resume {file}", input: "refuse\n")
  expect result.exit_code == 1 and result.stdout == "" and result.stderr.contains(reason)
  expect read_file_bytes(file) == before
}

test "a file that's missing or unreadable is named" with scenarios {
  with_tool(() => {
    expect_no_resume("Nowhere", "Nowhere")
    _ = transcript(1, "save Dunes\n")
    main_host().edit_disk(disk => disk.denied.push("Dunes"))
    expect_no_resume("Dunes", "Dunes")
  })
}

test "a file that's empty, cut, changed or something else isn't resumed" with scenarios {
  with_tool(() => {
    _ = transcript(1, "save Dunes\nbook FG\nrefuse\n")
    whole = read_file_bytes("Dunes") else panic("it's saved")
    impossible = layout.contents(layout.encode(Journal { seed: 1, changes: [:lifted(3)] }))
    var damaged: List<List<u8>> = ["Buy more pegs.\n", whole + [0], impossible]
    for at in 0..whole.size {
      damaged.push(whole[..at])
      damaged.push(whole[..at] + [whole[at] ^ 1] + whole[at + 1..])
    }

    for contents in damaged {
      write_file("Dunes", contents)
      expect_no_resume("Dunes", "isn't a saved season")
    }

    expect_no_resume(".", "isn't a saved season")
  })
}

test "a season is in use until its game ends, even by a kill" with scenarios {
  with_tool(() => {
    first = saving_game()
    expect_no_resume("Dunes", "in use")
    first.type_text("book FG\n")
    expect becomes_true(1s, () => first.stdout().contains("Booked: Drake"))
    expect_no_resume("./Dunes", "in use")
    first.signal(:kill)
    _ = first.wait_for_exit(1s)

    second = start_command("--resume Dunes")
    expect becomes_true(1s, () => second.stdout().contains("Ring ring! Birch"))
    expect_no_resume("Dunes", "in use")
  })
}

test "--resume can't be given with --seed" with scenarios {
  with_tool(() => {
    _ = transcript(1, "save Fresh\n")
    result = run_command("--resume Fresh --seed 1")
    expect result.exit_code == 2 and result.stdout == ""
  })
}

test "wherever a season stops and resumes, it goes on as if call was typed" (seed: u32)
    with scenarios {
  set_time_limit(120s)
  with_tool(() => {
    var rng = random.new(seed), unbroken = Session.new(Game.new(seed))
    _ = transcript(seed, "save Dunes\n")
    for _ in 0..8 {
      _ = unbroken.handle(:look(:call))
      var input = "", expected = resumed("Dunes", "")
      expect expected.ends_with(screens.show(:page(:call), unbroken.game))
      for _ in 0..rng.below(20) {
        line = random_line(unbroken.game, edit rng)
        reply = unbroken.handle(commands.parse(line))
        input.add("{line}\n")
        expected.add("{screens.show(reply, unbroken.game)}\n")
      }

      expect resumed("Dunes", input) == expected
    }
  })
}

test "a swap is saved as one change, and resumes" with scenarios {
  with_tool(() => {
    _ = transcript(7, "book G\nbook C\nsave Dunes\nswap Blythe Wade\nquit\n")
    expect saved_changes() == [:booked(site("G")), :booked(site("C")), :swapped("Blythe", "Wade")]
    expect resumed("Dunes", "bookings\nnight\n")
      .ends_with(replies(7, "book G\nbook C\nswap Blythe Wade\n", "bookings\nnight\n"))
  })
}

test "games that resume at once take turns or are turned away, and lose nothing" with scenarios {
  with_tool(() => {
    _ = transcript(1, "save Dunes\n")
    results = simulate(
      only: [],
      () => tasks.map_index(3, i => run_command("--resume Dunes", input: "lay {i + 1}\n")),
    )
    changes = saved_changes()
    expect not changes.is_empty()
    for i, result in results {
      if changes.has(:laid(i + 1)) {
        expect result.exit_code == 0
      } else {
        expect result.exit_code == 1 and result.stdout == "" and result.stderr.contains("in use")
      }
    }
  })
}

test "a read-only season can be looked at, but not changed" with scenarios {
  with_tool(() => {
    _ = transcript(1, "save Dunes\n")
    looked_at = resumed("Dunes", "map\n")
    main_host().run_function(() => file_details.chmod("Dunes", 0o444))
    result = run_command("--resume Dunes", input: "map\nrefuse\n")
    expect result.exit_code == 1 and result.stdout == looked_at and result.stderr.contains("denied")
    expect saved_changes().is_empty()
  })
}

// This was saved by the first build that could, and has every kind of change that it knew. If a new
// rule makes it resume differently, see `layout.signature`.
test "an earlier build's save resumes as the season that was played" with scenarios {
  with_tool(() => {
    digits = """
      54686520546964616c2043616d7067726f756e642c207361766520310ae90000000000000000fe8b85c101000000
      c12fda82c090f8bbc095c4c00ac4c2411e454472616b6582c090f8bbc020cdc0e9cac12fda82c090f8bbc07fc5c0
      7fc5c17425454269726368c118ed03c118ed02c1c83403c0c179c12fda82c090f8bbc05ecac05ecac12fda82c090
      f8bbc095c4c00ac4c12fda82c090f8bbc07fc5c07fc5c0c179c0efb4c0efb4c0efb4c0c179c12fda82c090f8bbc0
      5ecac05ecac12fda82c090f8bbc07fc5c07fc5c0efb4c0c179c0efb4c12fda82c090f8bbc095c4c00ac4c0c179c0
      efb4c12fda82c090f8bbc095c4c00ac4c0efb4c0c179c0efb4c0efb4c12fda82c090f8bbc05ecac05ecac0c179
      """

    write_file("Old", codec.from_hex(digits.replace("\n", "")) else panic("those are hex digits"))
    expect resumed("Old", "").starts_with("""
      THE TIDAL CAMPGROUND (season 1)
      Welcome back.

      --- Night 7 ---
      High water was 4.78 m (breeze), 2 cm above the prediction.
      The sea covered dips 1 2 3 6 7 8, and pitches A B.
        Cut off: Larkin on C waded home quite happily.
      Larkin leaves, and pays £96.
        ***** "The warden really knows the tides."
      The tidemark corrects your survey: dip 5 is at 4.81 m, not 4.77.
      The tidemark corrects your survey: dip 7 is at 4.76 m, not 4.81.

      === Day 8 of 28 | £504 of £5,000 | 3.3 stars ===
      Tonight: tide 4.77 m, breeze, so about 4.82 m.

      Ring ring! Jarvis (surfers) would like one pitch for nights 10-11.
      """)
  })
}

// That build booked Meyer on C with no caution, and gave this same report of night 8.
test "a save from before duckboards corrected the survey gains just that" with scenarios {
  with_tool(() => {
    digits = """
      54686520546964616c2043616d7067726f756e642c207361766520310a52000000000000000022a920d14c110000
      c118ed03c0efb4c0efb4c0c179c0efb4c0efb4c0c179c0efb4c0efb4c0c179c0efb4c0efb4c0c179c0efb4c0efb4
      c0c179c0efb4c0efb4c0c179c12fda82c090f8bbc05ecac05ecac0efb4c0c179
      """

    write_file("Old", codec.from_hex(digits.replace("\n", "")) else panic("those are hex digits"))
    output = resumed("Old", "pitches\n{idle_day}")
    expect output.contains("C Strand     £40           4.69          4.96\n")
    expect output.contains("""
      --- Night 8 ---
      High water was 4.73 m (calm), 1 cm below the prediction.
      The sea covered dips 1 2 3 6 7 8, and pitches A B.
        Cut off: Meyer on C was marooned until the ebb.
      Meyer leaves, and pays £80.
        ***.. "We had to wade to the toilets."

      === Day 9 of 28 | £80 of £5,000 | 3.0 stars ===
      """)
  })
}
