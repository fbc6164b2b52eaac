// Swapping two parties' sites.
import server/scenarios
import ./harness { idle_day, nothing_to_confirm, replies, transcript, with_tool }

test "a swap during a call moves both parties, and costs each a star" with scenarios {
  with_tool(() => {
    expect replies(14, "book C\nbook I\n", "swap rahman AINSLEY") == """
      Rahman moves to C.
      Ainsley moves to I.
      Price is still on the line. Type `call` to see the sites again.


      """

    output = transcript(14, "book C\nbook I\nswap rahman AINSLEY\nbookings\n{idle_day.repeat(3)}")
    expect output.contains("""
      Rahman    a couple     C  nights 1-3    £21 a night
      Ainsley   a couple     I  nights 2-3    £21 a night
      """)

    expect output.contains("""
        Moved: Rahman was promised I, and has to make do with C.
        Moved: Ainsley was promised C, and has to make do with I.
      """)

    expect output.contains("""
      Ainsley leaves, and pays £42.
        ***.. "Not the pitch we booked. We'd hoped for a different spot."
      Rahman leaves, and pays £63.
        ****. "Not the pitch we booked."
      """)
  })
}

test "a swap in the evening costs parties that have arrived two stars" with scenarios {
  with_tool(() => {
    earlier = "book G\nbook C\nnight\nrefuse\nrefuse\n"
    output = replies(7, earlier, "swap Blythe Wade\nnight\n{idle_day}")
    expect output.starts_with("""
      Blythe moves to G.
      Wade moves to C.
      The telephone is quiet. Tonight: tide 3.92 m, calm, so about 3.92 m.
      Type `night` when you're ready.

      --- Night 2 ---
      High water was 3.87 m (calm), 5 cm below the prediction.
        Moved: Blythe dragged everything from C to G, muttering.
        Moved: Wade dragged everything from G to C, muttering.
      Blythe leaves, and pays £84.
        **... "Forty pegs in, and they made us move. We'd hoped for a different spot."
      """)

    expect output.contains("""
      Wade leaves, and pays £126.
        **... "We spent our holiday carrying a tent. We'd hoped for a different spot."
      """)
  })
}

test "a swap has one caution for both parties, which is withdrawn like any other" with scenarios {
  with_tool(() => {
    earlier = "book FG\nbook AB\nyes\n"
    caution = """
      Wait! There's trouble predicted for Diallo:
        night 6: FG is cut off, with the water at 4.70 m
      Wait! There's trouble predicted for Irwin:
        night 4: AB is cut off, with the water at 4.41 m
        night 5: AB FLOODS, with the water at 4.58 m
      Type `yes` to go ahead anyway, or `no` to think again.


      """

    expect replies(16, earlier, "swap Diallo Irwin\nno\nyes\nswap Diallo Irwin\nswap Diallo\nyes\n")
      == caution
        + replies(16, earlier, "call")
        + nothing_to_confirm
        + caution
        + "Type swap NAME NAME.\n\n"
        + "Diallo moves to FG.\nIrwin moves to AB.\n"
        + "Quill is still on the line. Type `call` to see the sites again.\n\n"
  })
}

test "a swap's caution leaves out a party with no trouble, but yes moves both" with scenarios {
  with_tool(() => {
    (names, moves) = each(
      ("Diallo Irwin", "Diallo moves to IJ.\nIrwin moves to AB."),
      ("Irwin Diallo", "Irwin moves to AB.\nDiallo moves to IJ."),
    )

    expect replies(16, "book IJ\nbook AB\nyes\n", "swap {names}\nyes\n") == """
      Wait! There's trouble predicted for Irwin:
        night 4: AB is cut off, with the water at 4.41 m
        night 5: AB FLOODS, with the water at 4.58 m
      Type `yes` to go ahead anyway, or `no` to think again.

      {moves}
      Quill is still on the line. Type `call` to see the sites again.


      """
  })
}

test "a swap is refused in the words that move would use" with scenarios {
  with_tool(() => {
    no_booking = "Nobody of that name has a booking. Type `bookings` to see who does."
    (line, answer) = each(
      ("swap Drake Nobody", no_booking),
      ("swap Nobody Drake", no_booking),
      ("swap Drake drake", "Drake already has FG."),
      ("swap Drake Birch", "Drake needs two pitches side by side, such as FG."),
      ("swap Birch Drake", "Birch needs one pitch, such as C."),
      ("swap", "Type swap NAME NAME."),
      ("swap Drake Birch C", "Type swap NAME NAME."),
    )

    earlier = "book FG\nbook C\n"
    expect replies(1, earlier, "{line}\nnight\n") == "{answer}\n\n{replies(1, earlier, "night")}"
    expect replies(9, "book C\nbook C\n", "swap Jones Mackay") == "Jones already has C.\n\n"
  })
}

test "a swap is refused if a third party is in its way" with scenarios {
  with_tool(() => {
    output = replies(
      159,
      "book I\nbook I\nbook J\n",
      "swap Lind Ellery\nswap Ellery Lind\nswap Lind Wolfe\nbookings",
    )

    expect output == """
      Wolfe has I for nights 2-7.

      Wolfe has I for nights 2-7.

      Lind moves to I.
      Wolfe moves to J.
      The telephone is quiet. Tonight: tide 3.98 m, calm, so about 3.98 m.
      Type `night` when you're ready.

      night 1    2    3    4    5    6    7    8    9    10   11   12   13
          A .    .    .    .    .    .    .    .    .    .    .    .    .
          B .    .    .    .    .    .    .    .    .    .    .    .    .
          C .    .    .    .    .    .    .    .    .    .    .    .    .
          D .    .    .    .    .    .    .    .    .    .    .    .    .
          E .    .    .    .    .    .    .    .    .    .    .    .    .
          F .    .    .    .    .    .    .    .    .    .    .    .    .
          G .    .    .    .    .    .    .    .    .    .    .    .    .
          H .    .    .    .    .    .    .    .    .    .    .    .    .
          I Elle Lind Lind Lind Lind .    .    .    .    .    .    .    .
          J .    Wolf Wolf Wolf Wolf Wolf Wolf .    .    .    .    .    .
          K .    .    .    .    .    .    .    .    .    .    .    .    .
          L .    .    .    .    .    .    .    .    .    .    .    .    .
      Ellery    cyclists     I  night 1       £15 a night
      Lind      surfers      I  nights 2-5    £12 a night
      Wolfe     surfers      J  nights 2-7    £12 a night


      """
  })
}
