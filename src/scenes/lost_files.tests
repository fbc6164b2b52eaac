// Files that something else removes, replaces or edits while their season is being played.
import file_details
import io
import server/scenarios { becomes_true, read_file_bytes, remove_file, start_command, write_file }
import ../journal { Change, Journal }
import ../layout
import ./harness {
  Mishap, already_saved_in, ask, cause, goodbye, name_taken, replies, resumed, saved_changes,
  saved_in, saving_game, transcript, with_tool,
}

fn file_lost(name: Str) -> Text {
  "{name} no longer holds this season. Type `save NAME` to keep it, or `quit` again.\n\n"
}

test "a file that has taken the save's place is left alone" with scenarios {
  with_tool(() => {
    _ = transcript(2, "save Other\n")
    process = saving_game()
    if each(false, true) { remove_file("Dunes") }
    stranger =
      each(copy "Buy more pegs.\n".bytes, [], read_file_bytes("Other") else panic("it's saved"))
    write_file("Dunes", stranger)
    process.type_text("book FG\n")
    expect process.wait_for_exit(1s) == 1 and not process.stdout().contains("Booked")
    expect read_file_bytes("Dunes") == stranger
  })
}

test "a save that has been removed isn't taken for saved" with scenarios {
  with_tool(() => {
    process = saving_game()
    remove_file("Dunes")
    process.type_text("book FG\n")
    expect process.wait_for_exit(1s) == 1 and not process.stdout().contains("Booked")
  })
}

test "quit stops once to say that the file is gone, or is an older copy" with scenarios {
  with_tool(() => {
    process = saving_game()
    older = each(none, read_file_bytes("Dunes"))
    for line in ["book FG", "refuse", "night"] { _ = ask(process, line) }
    if older is some(contents) { write_file("Dunes", contents) } else { remove_file("Dunes") }
    expect ask(process, "quit") == file_lost("Dunes")
    expect ask(process, "quit") == goodbye()
    expect process.wait_for_exit(1s) == 0 and read_file_bytes("Dunes") == older
  })
}

test "save rescues the whole of a season whose file is gone, by any free name" with scenarios {
  with_tool(() => {
    process = saving_game()
    _ = ask(process, "book FG")
    remove_file("Dunes")
    name = each("Other", "Dunes")
    expect ask(process, "save {name}") == saved_in(name)
    _ = ask(process, "lay 3")
    expect ask(process, "quit") == goodbye(name)
    expect process.wait_for_exit(1s) == 0
    expect resumed(name, "map\n").ends_with(replies(1, "book FG\nlay 3\n", "map"))
  })
}

test "what's added to a file is noticed even if a kill had left it mid-change" with scenarios {
  with_tool(() => {
    body = layout.encode(Journal { seed: 1 })
    write_file("Dunes", layout.header(body, :adding) + body + [0xc1])
    process = start_command("--resume Dunes")
    expect becomes_true(1s, () => process.stdout().contains("Welcome back."))
    expect ask(process, "save Other") == already_saved_in("Dunes")
    cause(:added_to, "Dunes")
    expect ask(process, "quit") == file_lost("Dunes")
  })
}

test "an intact read-only file still counts as saved" with scenarios {
  with_tool(() => {
    process = saving_game()
    file_details.chmod("Dunes", 0o444)
    expected = already_saved_in("Dunes") + goodbye("Dunes")
    expect ask(process, "save Other") + ask(process, "quit") == expected
    expect process.wait_for_exit(1s) == 0
    expect resumed("Dunes", "save Other\nquit\n").ends_with(expected)
  })
}

type FileName = dunes | other
type Step = change | save(FileName) | quit | suffer(Mishap)

// Plays these steps in a season that starts out saved, and works out each reply for itself.
fn expect_the_truth_about_files(steps: [Step]) {
  process = saving_game()
  var home: Text? = "Dunes", suffered: Mishap? = none, changes = List<Change>()
  for step in steps {
    before = ["Dunes", "Other", "Elsewhere"].map(name => (name, read_file_bytes(name)))
    held_by = if suffered is none { home } else { none }
    writes_to = if suffered is none | some(:made_unreadable) { home } else { none }
    match step {
      :suffer(mishap) => if held_by is some(name) {
        cause(mishap, name)
        suffered = mishap
      }
      :change => {
        is_laying = changes.size % 2 == 0
        line = if is_laying { "lay 3" } else { "lift 3" }
        if writes_to != home {
          process.type_text("{line}\n")
          expect process.wait_for_exit(1s) == 1
        } else {
          expect ask(process, line).starts_with("Duckboards:")
          changes.push(if is_laying { :laid(3) } else { :lifted(3) })
        }
      }
      :save(choice) => {
        name = if choice is :dunes { "Dunes" } else { "Other" }
        is_taken = io.exists("./{name}")
        reply = ask(process, "save {name}")
        (home, suffered) = (held_by, none)
        if held_by is some(holder) {
          expect reply == already_saved_in(holder)
        } else if is_taken {
          expect reply == name_taken(name)
        } else {
          expect reply == saved_in(name)
          home = name
        }
      }
      :quit => if home is some(name) and suffered is not none {
        expect ask(process, "quit") == file_lost(name) and process.wait_for_exit(1s) is none
        (home, suffered) = (none, none)
      } else {
        expect ask(process, "quit") == goodbye(home) and process.wait_for_exit(1s) == 0
      }
    }

    if home is some(name) and suffered is none { expect saved_changes(name) == changes }
    for (name, contents) in before {
      may_change = step is :suffer(_) or (step is :change and name == writes_to)
      expect contents is none or may_change or read_file_bytes(name) == contents
    }

    if process.exit_code() is not none { return }
  }
}

test "whatever befalls its files, a season is called saved just when it is" (steps: List<Step>)
    with scenarios {
  set_time_limit(120s)
  with_tool(() => expect_the_truth_about_files(steps + [:quit]))
}

test "quit and save each notice every kind of mishap, and play goes on" with scenarios {
  with_tool(() => {
    noticing = each(Step.quit, :save(:dunes), :save(:other))
    expect_the_truth_about_files([
      :change,
      :suffer(each(Mishap.all)),
      noticing,
      :change,
      :save(:other),
      :change,
      :quit,
    ])
  })
}
