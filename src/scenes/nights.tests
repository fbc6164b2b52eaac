// What floods and noise do to the reports, the takings and the reviews.
import server/scenarios
import ./harness { replies, transcript, with_tool }

test "a party that was booked despite a caution is flooded, and paid for its gear" with scenarios {
  with_tool(() => {
    output = replies(58, "", "book AB\ny\nr\nnight\nr\nr\nr\nnight\nr\nr\nnight\nreviews\nquit")
    expect output.starts_with("""
      Wait! There's trouble predicted for Pike:
        night 2: AB is cut off, with the water at 4.23 m
        night 3: AB FLOODS, with the water at 4.51 m
        night 4: AB is cut off, with the water at 4.33 m
      Type `yes` to go ahead anyway, or `no` to think again.

      Booked: Pike has AB for nights 1-4, at £228.
      """)

    expect output.contains("""
      The telephone is quiet. Tonight: tide 4.16 m, gale, so about 4.51 m.
        ! Pike, night 3: AB FLOODS, with the water at 4.51 m
        ! Pike, night 4: AB FLOODS, with the water at 4.53 m
      Type `night` when you're ready.

      --- Night 3 ---
      High water was 4.60 m (gale), 9 cm above the prediction.
      The sea covered dips 1 2 3 6 8, and pitch A.
        WET SLEEPING BAGS: Pike on AB woke up in the sea.
      Pike squelches off, with £200 of yours for new gear.
        *.... "Woke up afloat. There was a crab in my sleeping bag."
      The tidemark corrects your survey: dip 8 is at 4.53 m, not 4.63.

      === Day 4 of 28 | -£200 of £5,000 | 2.8 stars ===
      """)

    expect output.ends_with("""
      Your rating is 2.8 stars. The higher it is, the more people call.
      Pike      *.... "Woke up afloat. There was a crab in my sleeping bag."

      You hang up your waders with -£200 in the tin.


      """)
  })
}

test "a light sleeper loses a star for each night beside a loud party" with scenarios {
  with_tool(() => {
    output = transcript(822, "book D\nbook E\nnight\nrefuse\nrefuse\nnight\n")
    expect output.contains("  E  Point     £126   dry   dry    5.13  their wish, Heron is loud\n")
    expect output.count("  Noise: Swift on E was kept awake by Heron.\n") == 2
    expect output.contains("""
      --- Night 2 ---
      High water was 4.06 m (calm), 1 cm below the prediction.
        Noise: Swift on E was kept awake by Heron.
      Heron leaves, and pays £64.
        ***** "Sand in everything, and we loved it."
      Swift leaves, and pays £126.
        ***.. "Next door knew one song."

      === Day 3 of 28 | £190 of £5,000 | 3.2 stars ===
      """)
  })
}
