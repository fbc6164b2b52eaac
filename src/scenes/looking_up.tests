// The pages that the player can look up.
import server/scenarios
import ./harness { replies, with_tool }

test "the map shows a new booking and a new duckboard" with scenarios {
  with_tool(() => {
    expect replies(1, "", "bookings") == "There are no bookings.\n\n"
    expect replies(1, "bookings\nb FG\nlay 3\n", "map") == """
      Your survey, in meters, with tonight's predicted water at 3.93:
      ~~~~~~~~~~~~~~~~~~~~~~~~~~~~~~~~~~~~~~~~~~~~~~~~~~~~~~~~~~~~~~~~~~~~~~
      ~~~~~~~~~~~~~~~~~~~~~~~~~~~~~~~~~~~~~~~~~~~~~~~~~~~~~~~~~~~~~~~~~~~~~~
      ~~~~~~~ [ A ]  [ B ]  [ C ]  ^   ^ ~~~~~~~ ^   ^  [ D ]  [ E ] ~~~~~~~
      ~~~~~~~  4.64   4.83   4.78    ^   ~~~~~~~   ^     5.27   5.16 ~~~~~~~
      ~~~~~~~...1......2...===3=== ^   ^ ~~~~~~~ ^   ^ ...4......5...~~~~~~~
      ~~~~~~~  4.26   4.08   4.40    ^   ~~~~~~~   ^     4.94   4.77 ~~~~~~~
       ^   ^  ^   ^  ^   ^ .................6......7.......... ^   ^  ^   ^
         ^      ^      ^      :            4.65   4.81           ^      ^
       ^   ^  ^   ^  ^   ^ ....... ^   ^   , ,   ^   ^  ^   ^  ^   ^  ^   ^
         ^      ^      ^      :      ^    ,   ,    ^      ^      ^      ^
      GATE..................................8......9.....10.....11.....12...
                                           4.68   4.96   4.04   4.24   3.97
       ^   ^  [ I ]  [ J ]  [ K ]  [ L ]  ^   ^  ^   ^  [/F\\]  [/G\\]  [ H ]
         ^     6.08   6.00   6.08   6.01    ^      ^     4.25   4.33   4.25
      [ A ] pitch  [/A\\] tent  ..3.. dip  ==3== duckboard  ~ water  ^ dune


      """
  })
}

test "the tide table covers the season, and forecasts three nights' wind" with scenarios {
  with_tool(() => {
    expect replies(1, "b FG\nlay 3\n", "tides") == """
      night  tide  wind         water
          1  3.93  calm          3.93 ####
          2  3.97  breeze        4.02 #####+
          3  4.07  strong wind   4.27 #######++++
          4  4.23  ?             4.23 ##########
          5  4.41  ?             4.41 ##############
          6  4.58  ?             4.58 #################
          7  4.71  ?             4.71 #################### floods A
          8  4.77  ?             4.77 ##################### floods A
          9  4.76  ?             4.76 ##################### floods A
         10  4.66  ?             4.66 ################### floods A
         11  4.50  ?             4.50 ################
         12  4.30  ?             4.30 ############
         13  4.10  ?             4.10 ########
         14  3.93  ?             3.93 ####
         15  3.82  ?             3.82 ##
         16  3.80  ?             3.80 ##
         17  3.88  ?             3.88 ###
         18  4.04  ?             4.04 ######
         19  4.25  ?             4.25 ###########
         20  4.49  ?             4.49 ###############
         21  4.70  ?             4.70 #################### floods A
         22  4.85  ?             4.85 ####################### floods ABC
         23  4.91  ?             4.91 ######################## floods ABC
         24  4.86  ?             4.86 ####################### floods ABC
         25  4.72  ?             4.72 #################### floods A
         26  4.49  ?             4.49 ###############
         27  4.23  ?             4.23 ##########
         28  3.98  ?             3.98 #####


      """
  })
}

test "a question mark asks for help" with scenarios {
  with_tool(() => { expect replies(1, "", "?") == replies(1, "", "help") })
}
