import ./fixtures { party, site }
import ./game { booked }

test "a report covers moves, cut paths, noise and wet sleeping bags" {
  var season = booked(
    [400, 465],
    [
      (party("Ito", :couple, 1, 3), "A"),
      (party("Kim", :surfers, 1, 2), "L"),
      (party("Lund", :couple, 2, 3), "E"),
    ],
  )

  _ = season.pass_night()
  while season.caller() is not none { _ = season.turn_away() }
  kim = season.booking_of("Kim").party
  _ = season.move("Kim", site("D"), season.caution(kim, site("D")))
  expect morning(season.pass_night()) == """
    --- Night 2 ---
    High water was 4.65 m (calm), as predicted.
    The sea covered dips 1 2 3 6, and pitch A.
      Moved: Kim dragged everything from L to D, muttering.
      WET SLEEPING BAGS: Ito on A woke up in the sea.
      Cut off: Kim on D waded home quite happily.
      Cut off: Lund on E was marooned until the ebb.
      Noise: Lund on E was kept awake by Kim.
    Ito squelches off, and pays nothing.
      *.... "Woke up afloat. There was a crab in my sleeping bag."
    Kim leaves, and pays £24.
      **... "We spent our holiday carrying a tent. We'd hoped for a different spot."

    """
}

test "a night without trouble says so" {
  var season = booked([], [(party("Ito", :couple, 1, 3), "A")])
  expect morning(season.pass_night()).ends_with("as predicted.\n  A peaceful night for 1 party.\n")
}

test "the lease is paid only if the takings reach it" {
  expect verdict((lease - 1) * 100 / lease).contains("won't cover")
  expect verdict(100).contains("is paid")
}
