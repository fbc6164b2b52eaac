// The `save` command, and the names that it takes.
import tasks
import server/scenarios { read_file, write_file }
import ./harness {
  already_saved_in, files_on_disk, goodbye, idle_day, name_taken, not_saved_in, nothing_to_confirm,
  replies, resumed, saved_changes, saved_in, transcript, with_tool,
}

test "save refuses a name that's taken or has a slash, and withdraws a caution" with scenarios {
  with_tool(() => {
    write_file("notes.txt", "Buy more pegs.\n")
    output = transcript(
      1,
      "save notes.txt\nsave camp/one\nbook AB\nSAVE Fresh\nyes\n"
        + "book AB\nsave\nsave two words\nyes\nquit\n",
    )

    caution = replies(1, "", "book AB")
    expect output
      == transcript(1, "")
        + name_taken("notes.txt")
        + not_saved_in("camp/one")
        + caution
        + saved_in("Fresh")
        + nothing_to_confirm
        + caution
        + "Type save NAME.\n\nType save NAME.\n\n"
        + replies(1, "book AB\n", "yes")
        + goodbye("Fresh")
    expect read_file("notes.txt") == "Buy more pegs.\n"
  })
}

test "a folder's name is taken, but a slash comes first" with scenarios {
  with_tool(() => {
    write_file("camp/one", "")
    taken = each("camp", ".", "..")
    expect replies(1, "", "save {taken}") == name_taken(taken)
    expect replies(1, "", "save camp/one") == not_saved_in("camp/one")
  })
}

test "a season is only saved once, whatever the second name" with scenarios {
  with_tool(() => {
    expect transcript(1, "save Dunes\nsave {each("Dunes", "Other", "a/b")}\n")
      .ends_with(already_saved_in("Dunes"))
    expect files_on_disk() == ["Dunes"]
  })
}

test "a season that isn't saved writes nothing" with scenarios {
  with_tool(() => {
    _ = transcript(1, "book FG\nsave\nsave a/b\n{idle_day}quit\n")
    expect files_on_disk().is_empty()
  })
}

test "a name that looks like an option resumes as save says" with scenarios {
  with_tool(() => {
    name = each("-x", "-", "--seed")
    expect replies(1, "", "save {name}").contains("`--resume {name}`")
    expect resumed(name, "quit\n").ends_with(goodbye(name))
  })
}

test "the hint quotes a name that isn't plain, and nothing else does" with scenarios {
  with_tool(() => {
    (name, word) = each(
      ("Dunes(2)", "'Dunes(2)'"),
      ("Tom's", `'Tom'\''s'`),
      (`"Dunes"`, `'"Dunes"'`),
      ("a+b", "'a+b'"),
      ("Dünen", "'Dünen'"),
      ("My-season_2.txt", "My-season_2.txt"),
    )

    expect replies(1, "", "save {name}\nquit\n")
      == "Saved in {name}. Go on another day with `--resume {word}`.\n\n" + goodbye(name)
  })
}

test "of two games that save to one name at once, just one does" with scenarios {
  with_tool(() => {
    outputs =
      simulate(only: [], () => tasks.map_index(2, i => transcript(i, "save Dunes\nlay 3\n")))
    expect outputs.count(output => output.contains("Dunes already exists.")) == 1
    winner =
      outputs.find_where(output => output.contains("Saved in Dunes.")) else panic("one saved")
    expect resumed("Dunes", "").contains("(season {winner})") and saved_changes() == [:laid(3)]
  })
}
