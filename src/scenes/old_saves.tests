// Files that earlier builds saved.
import codec
import server/scenarios { write_file }
import ./harness { idle_day, resumed, with_tool }

// This was saved by the first build that could, and has every kind of change that it knew. If a new
// rule makes it resume differently, see `layout.signature`.
test "an earlier build's save resumes as the season that was played" with scenarios {
  with_tool(() => {
    digits = """
      54686520546964616c2043616d7067726f756e642c207361766520310ae90000000000000000fe8b85c101000000
      c12fda82c090f8bbc095c4c00ac4c2411e454472616b6582c090f8bbc020cdc0e9cac12fda82c090f8bbc07fc5c0
      7fc5c17425454269726368c118ed03c118ed02c1c83403c0c179c12fda82c090f8bbc05ecac05ecac12fda82c090
      f8bbc095c4c00ac4c12fda82c090f8bbc07fc5c07fc5c0c179c0efb4c0efb4c0efb4c0c179c12fda82c090f8bbc0
      5ecac05ecac12fda82c090f8bbc07fc5c07fc5c0efb4c0c179c0efb4c12fda82c090f8bbc095c4c00ac4c0c179c0
      efb4c12fda82c090f8bbc095c4c00ac4c0efb4c0c179c0efb4c0efb4c12fda82c090f8bbc05ecac05ecac0c179
      """

    write_file("Old", codec.from_hex(digits.replace("\n", "")) else panic("those are hex digits"))
    expect resumed("Old", "").starts_with("""
      THE TIDAL CAMPGROUND (season 1)
      Welcome back.

      --- Night 7 ---
      High water was 4.78 m (breeze), 2 cm above the prediction.
      The sea covered dips 1 2 3 6 7 8, and pitches A B.
        Cut off: Larkin on C waded home quite happily.
      Larkin leaves, and pays £96.
        ***** "The warden really knows the tides."
      The tidemark corrects your survey: dip 5 is at 4.81 m, not 4.77.
      The tidemark corrects your survey: dip 7 is at 4.76 m, not 4.81.

      === Day 8 of 28 | £504 of £5,000 | 3.3 stars ===
      Tonight: tide 4.77 m, breeze, so about 4.82 m.

      Ring ring! Jarvis (surfers) would like one pitch for nights 10-11.
      """)
  })
}

// That build booked Meyer on C with no caution, and gave this same report of night 8.
test "a save from before duckboards corrected the survey gains just that" with scenarios {
  with_tool(() => {
    digits = """
      54686520546964616c2043616d7067726f756e642c207361766520310a52000000000000000022a920d14c110000
      c118ed03c0efb4c0efb4c0c179c0efb4c0efb4c0c179c0efb4c0efb4c0c179c0efb4c0efb4c0c179c0efb4c0efb4
      c0c179c0efb4c0efb4c0c179c12fda82c090f8bbc05ecac05ecac0efb4c0c179
      """

    write_file("Old", codec.from_hex(digits.replace("\n", "")) else panic("those are hex digits"))
    output = resumed("Old", "pitches\n{idle_day}")
    expect output.contains("C Strand     £40           4.69          4.96\n")
    expect output.contains("""
      --- Night 8 ---
      High water was 4.73 m (calm), 1 cm below the prediction.
      The sea covered dips 1 2 3 6 7 8, and pitches A B.
        Cut off: Meyer on C was marooned until the ebb.
      Meyer leaves, and pays £80.
        ***.. "We had to wade to the toilets."

      === Day 9 of 28 | £80 of £5,000 | 3.0 stars ===
      """)
  })
}
