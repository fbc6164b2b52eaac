// The tidemark's corrections to the survey.
import server/scenarios
import ./harness { already_saved_in, goodbye, idle_day, replies, resumed, transcript, with_tool }

fn corrections_in(output: Str) -> List<Text> {
  output.lines()
    .filter_map(line => "{try line.strip_prefix("The tidemark corrects your survey: ")}")
}

test "a swamped duckboard corrects the survey, so the next booking is cautioned" with scenarios {
  with_tool(() => {
    expect corrections_in(replies(4428, "lay 3\n{idle_day.repeat(3)}", idle_day)) == [
      "pitch B is at 4.71 m, not 4.81.",
      "dip 3 is at 4.29 m, not 4.41.",
      "dip 5 is at 4.81 m, not 4.79.",
    ]

    output =
      replies(4428, "lay 3\n{idle_day.repeat(6)}", "book C\nyes\n{idle_day}pitches\n{idle_day}")
    expect output.starts_with("""
      Wait! There's trouble predicted for Meyer:
        night 7: C is cut off, with the water at 4.76 m
        night 8: C is cut off, with the water at 4.74 m
      """)

    expect output.contains("C Strand     £40           4.69          4.96\n")
    expect output.contains("""
      The telephone is quiet. Tonight: tide 4.74 m, calm, so about 4.74 m.
        ! Meyer, night 8: C is cut off, with the water at 4.74 m
      """)
  })
}

test "a duckboard in just 40 cm of water corrects a survey that had it swamped" with scenarios {
  with_tool(() => {
    expect corrections_in(transcript(5515, "lay 1\nlay 2\nlay 3\n{idle_day}"))
      == ["dip 1 is at 4.14 m, not 4.07."]
  })
}

test "a duckboard that the sea didn't reach corrects nothing" with scenarios {
  with_tool(() => {
    expect corrections_in(transcript(493, "lay 11\n{idle_day.repeat(2)}")) == [
      "dip 2 is at 4.31 m, not 4.43.",
      "dip 6 is at 4.41 m, not 4.35.",
      "pitch B is at 4.63 m, not 4.74.",
      "dip 8 is at 4.67 m, not 4.55.",
    ]
  })
}

test "a duckboard's correction is shown again on resuming" with scenarios {
  with_tool(() => {
    _ = transcript(2138, "lay 2\nlay 3\nsave Tom's\n{idle_day.repeat(2)}")
    output = resumed(`"Tom's"`, "pitches\nsave Other\nquit\n")
    expect corrections_in(output) == [
      "pitch B is at 4.62 m, not 4.54.",
      "dip 2 is at 4.18 m, not 4.19.",
      "dip 8 is at 4.61 m, not 4.55.",
    ]

    expect output.contains("B Strand     £45           4.58          4.62\n")
    expect output.ends_with(already_saved_in("Tom's") + goodbye("Tom's"))
  })
}
