// Being cautioned, and what confirms or withdraws a caution.
import server/scenarios
import ./harness { nothing_to_confirm, replies, transcript, with_tool }

test "a deep night is cautioned like a cut one, and can still be booked" with scenarios {
  with_tool(() => {
    expect transcript(1676, "").contains("DE Point     £255   dry   dry   dry   cut  deep    5.10")
    expect replies(1676, "", "book DE") == """
      Wait! There's trouble predicted for Novak:
        night 5: DE is cut off, with the water at 4.49 m
        night 6: DE is cut off, with the water at 4.65 m
      Type `yes` to go ahead anyway, or `no` to think again.


      """

    expect replies(1676, "book DE\n", "yes")
      .starts_with("Booked: Novak has DE for nights 2-6, at £255.")
  })
}

test "a caution outlasts a line that isn't a command, but not one that is" with scenarios {
  with_tool(() => {
    (line, answer) = each(
      ("yse", "That isn't a command."),
      ("book", "Type book SITE"),
      ("book CD", "A site is a pitch"),
      ("lay 13", "The dips are numbered"),
    )

    expect replies(1676, "book DE\n", line).starts_with(answer)
    expect replies(1676, "book DE\n{line}\n", "yes").starts_with("Booked: Novak has DE")
    expect replies(1676, "book DE\n?\n", "yes") == nothing_to_confirm
  })
}

test "n declines a caution, so a later yes books nothing" with scenarios {
  with_tool(() => {
    declined = replies(1, "", "book AB") + replies(1, "", "call")
    expect replies(1, "", "book AB\nn\nbook CD\nyes\nbook AB\nN\ny\n")
      == declined + replies(1, "", "book CD") + nothing_to_confirm + declined + nothing_to_confirm
  })
}
