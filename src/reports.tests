import ./fixtures { party, site }
import ./game { booked, with_gale, with_takings }
import ./survey
import ./wardens { Style, play }

test "a report covers moves, cut paths, noise and wet sleeping bags" {
  var season = booked(
    [400, 465],
    [
      (party("Ito", :couple, 1, 3), "A"),
      (party("Kim", :surfers, 1, 2), "L"),
      (party("Lund", :couple, 2, 3), "E"),
    ],
  )

  _ = season.pass_night()
  while season.caller() is not none { _ = season.turn_away() }
  kim = season.booking_of("Kim").party
  _ = season.move("Kim", site("D"), season.caution(kim, site("D")))
  expect morning(season.pass_night()) == """
    --- Night 2 ---
    High water was 4.65 m (calm), as predicted.
    The sea covered dips 1 2 3 6, and pitch A.
      Moved: Kim dragged everything from L to D, muttering.
      WET SLEEPING BAGS: Ito on A woke up in the sea.
      Cut off: Kim on D waded home quite happily.
      Cut off: Lund on E was marooned until the ebb.
      Noise: Lund on E was kept awake by Kim.
    Ito squelches off, with £100 of yours for new gear.
      *.... "Woke up afloat. There was a crab in my sleeping bag."
    Kim leaves, and pays £24.
      **... "We spent our holiday carrying a tent. We'd hoped for a different spot."

    """
}

test "a night without trouble says so" {
  var season = booked([], [(party("Ito", :couple, 1, 3), "A")])
  expect morning(season.pass_night()).ends_with("as predicted.\n  A peaceful night for 1 party.\n")
}

test "the lease is paid only if the takings reach it" {
  expect verdict((lease - 1) * 100 / lease).contains("won't cover")
  expect verdict(100).contains("is paid")
  expect closing(with_takings(4999)).contains("won't cover")
  expect closing(with_takings(5000)).contains("is paid")
  expect closing(with_takings(6250)).contains("plenty over")
  expect closing(with_takings(-100)).contains("rabbits")
}

fn leases_paid_in_twenty_seasons(style: Style) -> Int {
  List.filled_by(20, seed => play(style, u32(seed))).count(season => season.takings >= lease)
}

test "care usually pays the lease, and no simple habit does" {
  expect leases_paid_in_twenty_seasons(:careful) >= 14
  expect leases_paid_in_twenty_seasons(:cautious) <= 4
  expect leases_paid_in_twenty_seasons(:greedy) <= 4
  expect leases_paid_in_twenty_seasons(:timid) == 0
}

test "a report says how far the water was from its prediction, and which way" {
  (rise, wanted) = each(
    (50, "4.50 m (gale), 15 cm above the prediction."),
    (25, "4.25 m (gale), 10 cm below the prediction."),
  )

  var season = with_gale(booked([400], []), 1, rise)
  expect morning(season.pass_night()).lines()[1] == "High water was {wanted}"
}

test "a correction gives the true height first" {
  var season = booked([], [])
  corrections = [survey.Correction { square: site("A").first.square, was: 470, now: 460 }]
  expect morning(Report { ..season.pass_night(), corrections })
    .ends_with("The tidemark corrects your survey: pitch A is at 4.60 m, not 4.70.\n")
}
