// Commands that can't be read or can't be carried out.
import server/scenarios
import ./harness { replies, with_tool }

// Types these lines in season 1, and expects just these replies.
fn expect_dialogue(dialogue: [(Text, Text)]) {
  expect replies(1, "", dialogue.map(((line, _)) => line).join("\n"))
    == dialogue.map(((_, reply)) => "{reply}\n\n").join("")
}

test "duckboards are laid, lifted and refused" with scenarios {
  with_tool(() => {
    waiting = "Drake is still on the line. Type `call` to see the sites again."
    expect_dialogue([
      ("lay 12", "Duckboards: on 12, and 2 spare.\n{waiting}"),
      ("lay 1", "Duckboards: on 1 12, and 1 spare.\n{waiting}"),
      ("lay 1", "Dip 1 already has a duckboard."),
      ("lay 2", "Duckboards: on 1 2 12, and 0 spare.\n{waiting}"),
      ("lay 3", "All of your duckboards are down. Type `lift DIP` to free one."),
      ("lift 3", "Dip 3 has no duckboard."),
      ("lay 13", "The dips are numbered from 1 to 12. Type `map` to see them."),
      ("lift", "Type lift DIP, as in `lift 3`."),
      ("lift 12", "Duckboards: on 1 2, and 1 spare.\n{waiting}"),
      ("lay 3", "Duckboards: on 1 2 3, and 0 spare.\n{waiting}"),
    ])
  })
}

test "a day's calls are answered by short commands, between mistakes and refusals" with scenarios {
  with_tool(() => {
    birch_calls = "{replies(1, "book FG\n", "call").trim_end()}"
    quiet = "The telephone is quiet. Tonight: tide 3.93 m, calm, so about 3.93 m."
    expect_dialogue([
      ("dance", "That isn't a command. Type `help` for the list."),
      ("book", "Type book SITE, as in `book C` or `book FG`."),
      ("b C", "Drake needs two pitches side by side, such as FG."),
      ("b FG", "Booked: Drake has FG for nights 1-4, at £240.\n\n{birch_calls}"),
      ("", birch_calls),
      ("b F", "Drake has FG for nights 1-4."),
      ("night", "Birch is still on the line. Type `book SITE` or `refuse`."),
      ("r", "Birch will try elsewhere.\n\n{quiet}\nType `night` when you're ready."),
      ("r", "Nobody is calling. Type `night` when you're ready."),
      ("book A", "Nobody is calling. Type `night` when you're ready."),
      ("move Drake FG", "Drake already has FG."),
      ("cancel", "Type cancel NAME."),
    ])
  })
}
