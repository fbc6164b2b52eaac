// What `--resume` shows, and the files that it turns down.
import file_details
import random
import tasks
import server/scenarios {
  becomes_true, main_host, read_file_bytes, run_command, start_command, write_file,
}
import ../commands
import ../fixtures { site }
import ../game { Game }
import ../journal { Journal }
import ../layout
import ../random_play { random_line }
import ../screens
import ../session { Session }
import ./harness {
  already_saved_in, goodbye, idle_day, nothing_to_confirm, replies, resumed, saved_changes,
  saved_in, saving_game, transcript, with_tool,
}

// `call`'s screen, without the empty line that follows a reply.
fn call_after(earlier: Str) -> Text { replies(1, earlier, "call").trim_suffix("\n") }

fn second_morning(standing: Str) -> Text {
  """
    THE TIDAL CAMPGROUND (season 1)
    Welcome back.

    --- Night 1 ---
    High water was 3.97 m (calm), 4 cm above the prediction.
      A peaceful night for 2 parties.

    === Day 2 of 28 | {standing} ===
    Tonight: tide 3.97 m, breeze, so about 4.02 m.


    """
}

test "a season goes on over three sittings, with all but its caution" with scenarios {
  with_tool(() => {
    first = "book D\nlay 3\nnight\nbook A\n"
    expect transcript(1, "book FG\nsave Dunes\n{first}")
      == transcript(1, "book FG\n") + saved_in("Dunes") + replies(1, "book FG\n", first)

    second = "book C\nyes\nmove Drake DE\nmove Drake IJ\ncancel Birch\n"
    expect resumed("Dunes", "yes\n{second}save Other\nquit\n")
      == second_morning("£0 of £5,000 | 3.0 stars")
        + call_after("book FG\n{first}")
        + nothing_to_confirm
        + replies(1, "book FG\n{first}call\n", second)
        + already_saved_in("Dunes")
        + goodbye("Dunes", takings: 56)

    third = "refuse\nrefuse\nlay 3\nnight\nreviews\n"
    expect resumed("./Dunes", "{third}quit\n")
      == second_morning("£56 of £5,000 | 2.9 stars")
        + call_after("book FG\n{first}{second}")
        + replies(1, "book FG\n{first}{second}", third)
        + goodbye("./Dunes", takings: 56)
  })
}

test "on the first day there's no report to show again, and help lists save" with scenarios {
  with_tool(() => {
    _ = transcript(1, "save Fresh\nbook AB\nyes\nquit\n")
    saved = read_file_bytes("Fresh")
    expect resumed("Fresh", "help\n") == """
      THE TIDAL CAMPGROUND (season 1)
      Welcome back.

      === Day 1 of 28 | £0 of £5,000 | 3.0 stars ===
      Tonight: tide 3.93 m, calm, so about 3.93 m.

      {call_after("book AB\nyes\n")}book SITE       give the caller a site, such as C, or FG for two pitches
      refuse          turn the caller away
      night           let the tide come in, once every call is answered
      move NAME       see where a party could go
      move NAME SITE  move a party for the rest of its stay
      swap NAME NAME  give two parties each other's sites
      cancel NAME     end a booking now
      lay DIP         put a duckboard on a numbered dip in the path
      lift DIP        pick it up again
      save NAME       keep the season in a file, to go on with by --resume NAME
      map, tides, pitches, bookings, reviews, call    look something up
      rules, help, quit


      """

    expect read_file_bytes("Fresh") == saved
  })
}

test "a finished season shows its last report and its accounts, and ends" with scenarios {
  with_tool(() => {
    output = transcript(1, "save Dunes\n{idle_day.repeat(28)}")
    ending = output.cut_text("--- Night 28 ---").1 else panic("the season ended")
    expect resumed("Dunes", "map\n") + "\n"
      == "THE TIDAL CAMPGROUND (season 1)\nWelcome back.\n\n--- Night 28 ---{ending}"
  })
}

// Each line is a day of season 1. Everyone is booked, and all but the last few are then canceled.
const fickle_season = """
  book KL, cancel Drake, book L, cancel Birch
  book L, cancel Larkin, book KL, cancel Evans, book L, cancel Reyes
  book L, cancel Darzi, book L, cancel Shah
  book L, cancel Garcia, book L, cancel Calder
  book L, cancel Banerjee
  book L, cancel Jones, book KL, cancel Nair
  book KL, cancel Meyer, book KL, cancel Pike
  book L, cancel Jarvis, book L, cancel Farah
  book L, cancel Haddad
  book KL, cancel Marsh, book L, cancel Chan
  book L, cancel Ibarra
  book KL, cancel Shaw
  book KL, cancel Nagy, book L, cancel Lund
  book L, cancel Gupta
  book KL, cancel Heron
  book L, cancel Dubois
  book L, cancel Akhtar
  book L, cancel Gill
  book KL, cancel Acheson
  book KL, cancel Wren, book L, cancel Kim
  book L, cancel Kovac
  book KL, cancel Crane, book L, cancel Rossi
  book KL, cancel Vidal, book L, cancel Quinn
  book KL, cancel Swift
  book L, book KL
  book J, book GH
  book I, book L
  book DE, book F
  """

test "a whole season of bookings and cancellations is resumed after its end" with scenarios {
  with_tool(() => {
    ending = """
      --- Night 28 ---
      High water was 3.95 m (calm), 3 cm below the prediction.
        Noise: Flores on J was kept awake by Clegg and Brook.
      Brook leaves, and pays £36.
        ****. "We'd hoped for a different spot."
      Flores leaves, and pays £21.
        ***.. "Bongos until three in the morning. We'd hoped for a different spot."
      Frost leaves, and pays £60.
        ***** "Sand in everything, and we loved it."
      Clegg leaves, and pays £24.
        ****. "We'd hoped for a different spot."
      Nguyen leaves, and pays £85.
        ****. "We'd hoped for a different spot."
      Engel leaves, and pays £36.
        ***** "See you next summer."

      === The season is over | £292 of £5,000 | 3.9 stars ===
      The landlord lets the dunes go back to the rabbits.

      """

    days = fickle_season.lines().map(day => "{day.replace(", ", "\n")}\nnight\n")
    expect transcript(1, "save Dunes\n{days.join("")}map\n").ends_with("{ending}\n")
    expect resumed("Dunes", "night\n")
      == "THE TIDAL CAMPGROUND (season 1)\nWelcome back.\n\n{ending}"
  })
}

test "a swap is saved as one change, and resumes" with scenarios {
  with_tool(() => {
    _ = transcript(7, "book G\nbook C\nsave Dunes\nswap Blythe Wade\nquit\n")
    expect saved_changes() == [:booked(site("G")), :booked(site("C")), :swapped("Blythe", "Wade")]
    expect resumed("Dunes", "bookings\nnight\n")
      .ends_with(replies(7, "book G\nbook C\nswap Blythe Wade\n", "bookings\nnight\n"))
  })
}

test "wherever a season stops and resumes, it goes on as if call was typed" (seed: u32)
    with scenarios {
  set_time_limit(120s)
  with_tool(() => {
    var rng = random.new(seed), unbroken = Session.new(Game.new(seed))
    _ = transcript(seed, "save Dunes\n")
    for _ in 0..8 {
      _ = unbroken.handle(:look(:call))
      var input = "", expected = resumed("Dunes", "")
      expect expected.ends_with(screens.show(:page(:call), unbroken.game))
      for _ in 0..rng.below(20) {
        line = random_line(unbroken.game, edit rng)
        reply = unbroken.handle(commands.parse(line))
        input.add("{line}\n")
        expected.add("{screens.show(reply, unbroken.game)}\n")
      }

      expect resumed("Dunes", input) == expected
    }
  })
}

test "a read-only season can be looked at, but not changed" with scenarios {
  with_tool(() => {
    _ = transcript(1, "save Dunes\n")
    looked_at = resumed("Dunes", "map\n")
    main_host().run_function(() => file_details.chmod("Dunes", 0o444))
    result = run_command("--resume Dunes", input: "map\nrefuse\n")
    expect result.exit_code == 1 and result.stdout == looked_at and result.stderr.contains("denied")
    expect saved_changes().is_empty()
  })
}

fn expect_no_resume(file: Str, reason: Str) {
  before = read_file_bytes(file)
  result = run_command("--resume {file}", input: "refuse\n")
  expect result.exit_code == 1 and result.stdout == "" and result.stderr.contains(reason)
  expect read_file_bytes(file) == before
}

test "a file that's missing or unreadable is named" with scenarios {
  with_tool(() => {
    expect_no_resume("Nowhere", "Nowhere")
    _ = transcript(1, "save Dunes\n")
    main_host().edit_disk(disk => disk.denied.push("Dunes"))
    expect_no_resume("Dunes", "Dunes")
  })
}

test "a file that's empty, cut, changed or something else isn't resumed" with scenarios {
  with_tool(() => {
    _ = transcript(1, "save Dunes\nbook FG\nrefuse\n")
    whole = read_file_bytes("Dunes") else panic("it's saved")
    impossible = layout.contents(layout.encode(Journal { seed: 1, changes: [:lifted(3)] }))
    var damaged: List<List<u8>> = ["Buy more pegs.\n", whole + [0], impossible]
    for at in 0..whole.size {
      damaged.push(whole[..at])
      damaged.push(whole[..at] + [whole[at] ^ 1] + whole[at + 1..])
    }

    for contents in damaged {
      write_file("Dunes", contents)
      expect_no_resume("Dunes", "isn't a saved season")
    }

    expect_no_resume(".", "isn't a saved season")
  })
}

test "a season is in use until its game ends, even by a kill" with scenarios {
  with_tool(() => {
    first = saving_game()
    expect_no_resume("Dunes", "in use")
    first.type_text("book FG\n")
    expect becomes_true(1s, () => first.stdout().contains("Booked: Drake"))
    expect_no_resume("./Dunes", "in use")
    first.signal(:kill)
    _ = first.wait_for_exit(1s)

    second = start_command("--resume Dunes")
    expect becomes_true(1s, () => second.stdout().contains("Ring ring! Birch"))
    expect_no_resume("Dunes", "in use")
  })
}

test "games that resume at once take turns or are turned away, and lose nothing" with scenarios {
  with_tool(() => {
    _ = transcript(1, "save Dunes\n")
    results = simulate(
      only: [],
      () => tasks.map_index(3, i => run_command("--resume Dunes", input: "lay {i + 1}\n")),
    )
    changes = saved_changes()
    expect not changes.is_empty()
    for i, result in results {
      if changes.has(:laid(i + 1)) {
        expect result.exit_code == 0
      } else {
        expect result.exit_code == 1 and result.stdout == "" and result.stderr.contains("in use")
      }
    }
  })
}
