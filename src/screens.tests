import ./commands { parse }
import ./fixtures
import ./game { with_gale }
import ./pitches
import ./random_play { Turn, each_turn }
import ./session { Session }

// Tries the command on every site, with a `yes` after any caution, and compares the table with
// that.
fn expect_table_is_true(playing: Session, shown: Str, command: Str) {
  for site in pitches.sites_of_width(1) + pitches.sites_of_width(2) {
    row = shown.lines().first_where(line => line.starts_with("  {site.name()} "))
    var trial = playing
    var reply = trial.handle(parse("{command} {site.name()}"))
    marks = row else {
      expect reply is :refused(_)
      continue
    }

    has_trouble = marks.words().any(mark => mark is "cut" | "deep" | "FLOOD")
    expect (reply is :caution(_)) == has_trouble
    if has_trouble { reply = trial.handle(parse("yes")) }
    expect reply is :booked(booking) | :moved(booking) and booking.site == site
  }
}

test "in any season, a table offers just the sites that can be had, and marks their cautions" (
  seed: u32,
) {
  set_time_limit(120s)
  each_turn(seed, (Turn { reply, playing, .. }, edit _rng) => {
    if reply is :options(booking) {
      expect_table_is_true(playing, show(reply, playing.game), "move {booking.party.name}")
    } else if reply is :booked(_) and playing.game.caller() is not none {
      expect_table_is_true(playing, show(reply, playing.game), "book")
    }
  })
}

test "in any season, a caution's answers can be given by their first letters" (seed: u32) {
  set_time_limit(120s)
  each_turn(seed, (Turn { reply, playing, .. }, edit _rng) => {
    if reply is not :caution(_) { return }
    asked = show(reply, playing.game)
    answers = asked.words().filter_map(word => word.strip_prefix("`")?.strip_suffix("`"))
    expect answers.size == 2
    for answer in answers {
      var in_full = copy playing, in_short = copy playing
      expect in_short.handle(parse(answer[..1])) == in_full.handle(parse(answer))
      expect in_short == in_full
    }
  })
}

test "on any day, every screen predicts that night's water, with the forecast wind" {
  today = each(1, 5, 28)
  var tides = List.filled(28, 400)
  tides[today - 1] = 430
  ito = fixtures.party("Ito", :couple, today, today)
  var season = with_gale(game.booked(tides, [(ito, "A")]), today, 25)
  while season.today < today or season.caller() is not none {
    if season.caller() is none { _ = season.pass_night() } else { _ = season.turn_away() }
  }

  tonight = "Tonight: tide 4.30 m, gale, so about 4.65 m."
  expect start_of_day(season).lines()[1..5] == [
    tonight,
    "",
    "The telephone is quiet. {tonight}",
    "  ! Ito, night {today}: A FLOODS, with the water at 4.65 m",
  ]

  expect pages.tides(season)
    .contains(" {today}  4.30  gale          4.65 ############+++++++ floods A\n")
  expect pages.map(season).contains("predicted water at 4.65:")
  expect pages.map(season).contains("~~4.60~  4.70 ")
}
