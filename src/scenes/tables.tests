// The marks in a table of free sites.
import server/scenarios
import ./harness { replies, transcript, with_tool }

test "a path that needs four duckboards is deep, before and after three are laid" with scenarios {
  with_tool(() => {
    expect transcript(5119, "").ends_with("""
                    night     2     3     4     5     6     7  floods
                    water  4.33  4.14  4.25  4.43  4.59  4.72   above
        AB Strand    £570   cut   cut   cut   cut FLOOD FLOOD    4.56
        BC Strand    £510   cut   dry   cut   cut FLOOD FLOOD    4.56
        DE Point     £510   dry   dry   dry   dry   cut  deep    5.20
        FG Hollow    £360   dry   dry   dry   dry   dry   cut    5.05  their wish
        GH Hollow    £360   dry   dry   dry   dry   dry   cut    5.05  their wish
        IJ Field     £180   dry   dry   dry   dry   dry   dry    5.90
        JK Field     £180   dry   dry   dry   dry   dry   dry    5.90
        KL Field     £180   dry   dry   dry   dry   dry   dry    6.07
      Type `book SITE` or `refuse`.

      """)

    expect replies(5119, "lay 4\nlay 6\nlay 7\n", "call")
      .contains("DE Point     £510   dry   dry   dry   dry   dry  deep    5.20")
  })
}

test "a path that needs exactly three duckboards is cut, wherever they lie now" with scenarios {
  with_tool(() => {
    expect replies(3031, each("", "lay 1\nlay 2\nlay 3\n"), "call").contains("""
        D  Point     £192   dry   dry   dry   cut   cut   cut    5.26  their wish
        E  Point     £216   dry   dry   dry   cut   cut  deep    5.23  their wish
      """)
  })
}

test "the table for a move counts the duckboards too" with scenarios {
  with_tool(() => {
    expect replies(3031, "book I\n", "move Farah").contains("""
        D  Point      £72   dry   dry   dry   cut   cut   cut    5.26  their wish
        E  Point      £72   dry   dry   dry   cut   cut  deep    5.23  their wish
      """)
  })
}

test "the rules say what each mark in the table means" with scenarios {
  with_tool(() => {
    expect replies(1, "", "rules").lines()[1..5] == [
      "  dry     all's well",
      "  cut     the path is under water, but your three duckboards could bridge it",
      "  deep    the water is too deep or too wide for your three duckboards",
      "  FLOOD   the pitch is under water",
    ]
  })
}
