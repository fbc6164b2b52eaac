import ./fixtures { party, site }
import ./weather { NightWeather, Surge }

// A season on the usual ground, perfectly surveyed, in a dead calm. Its tides start at these levels
// and then stay low. These parties call on the first day.
pub fn staged(tides: [Int], callers: [Party]) -> Game {
  nights = List.filled_by(season_nights, at => NightWeather {
    tide: tides.get(at) else 400,
    forecast: :calm,
    surge: Surge { wind: :calm, rise: 0 },
  })

  var fate = Fate { ..Game.new(1).fate, ground: Ground.usual(), weather: Weather { nights } }

  // No two parties in a Game have the same name.
  for edit day in fate.callers {
    for edit later in day {
      if callers.any(caller => caller.name == later.name) { later.name.add("son") }
    }
  }

  Game { fate, survey: Ground.usual(), predictions: fate.weather.predictions(1), waiting: callers }
}

test "calls are answered one at a time" {
  var game = staged([], [party("Ito", :couple, 1, 2), party("Kim", :family, 1, 2)])
  expect game.accept(site("A"), none) is :placed(booking) and booking.rate == 70
  expect game.accept(site("C"), none) fails :wrong_width(_)
  expect game.accept(site("AB"), none) fails :taken(_)
  expect game.turn_away().name == "Kim"
  expect game.accept(site("C"), none) fails :nobody_is_calling
  expect game.turn_away() fails :nobody_is_calling
  expect game.register.bookings.keys() == ["Ito"]
}

test "a stay that will flood is held back until that very caution has been seen" {
  ito = party("Ito", :couple, 1, 2)
  var game = staged([400, 480], [ito])
  warnings = [Warning { night: 2, level: 480, impact: :flooded }]
  caution = Caution { party: ito, site: site("A"), warnings }
  expect game.accept(site("A"), none) == :held_back(caution)
  expect game.accept(site("B"), caution) is :held_back(_)
  expect game.register.bookings.is_empty() and game.caller() == ito
  expect game.accept(site("A"), caution) is :placed(_)
}

test "a caution counts the forecast wind" {
  var game = staged([440], [party("Ito", :couple, 1, 1)])
  game.fate.weather.nights[0].forecast = :gale
  game.predictions = game.fate.weather.predictions(1)
  expect game.accept(site("A"), none) is :held_back(caution)
    and caution.warnings == [Warning { night: 1, level: 475, impact: :flooded }]
}

// A staged season in which these parties have been booked onto these sites, whatever the cautions.
pub fn booked(tides: [Int], guests: [(Party, Str)]) -> Game {
  var game = staged(tides, guests.map(guest => guest.0))
  for (guest, name) in guests {
    expect game.accept(site(name), game.caution(guest, site(name))) is :placed(_)
  }

  game
}

// Turns away the rest of the day's callers, and lets the night pass.
fn Game.skip_to_morning(edit self) -> Report {
  while @caller() is not none { _ = @turn_away() }
  @pass_night()
}

fn Game.stars(self) -> List<Int> { @reviews.map(review => review.stars) }

test "the night waits until every call has been answered" {
  var game = staged([], [party("Ito", :couple, 1, 2)])
  expect game.pass_night() fails :still_calling(_)
}

test "a party pays and writes its review on the morning after its last night" {
  var game = booked([], [(party("Ito", :couple, 2, 3), "A")])
  expect game.skip_to_morning().sleeps.is_empty()
  expect game.skip_to_morning().departures.is_empty() and game.takings == 0
  expect game.skip_to_morning().departures.size == 1
  expect game.takings == 140 and game.stars() == [5] and game.register.bookings.is_empty()
}

test "a flood sends home those who are there, and keeps the bookings of those who aren't" {
  var game =
    booked([400, 465], [(party("Ito", :couple, 1, 3), "A"), (party("Kim", :couple, 4, 5), "A")])
  _ = game.skip_to_morning()
  expect game.skip_to_morning().departures.map(each => each.ending) == [:soaked]
  expect game.takings == -100 and game.stars() == [1] and game.register.bookings.keys() == ["Kim"]
}

test "the wind floods a pitch that was predicted to be dry" {
  var game = booked([420], [(party("Ito", :couple, 1, 1), "A")])
  game.fate.weather.nights[0].surge = Surge { wind: :gale, rise: 50 }
  report = game.pass_night()
  expect (report.predicted, report.level, report.sleeps[0].impact) == (420, 470, :flooded)
}

test "a cut path costs a star, unless the party is happy to wade" {
  var game =
    booked([450], [(party("Ito", :couple, 1, 1), "A"), (party("Kim", :surfers, 1, 1), "C")])
  _ = game.pass_night()
  expect game.stars() == [4, 5] and game.takings == 70 + 32
}

test "a loud party on its last night still wakes the light sleepers next door, and only them" {
  var game = booked(
    [],
    [
      (party("Loud", :surfers, 1, 1), "J"),
      (party("Light", :birders, 1, 2), "I"),
      (party("Sound", :cyclists, 1, 1), "K"),
      (party("Far", :birders, 1, 1), "L"),
    ],
  )

  expect game.pass_night().sleeps.map(each => each.kept_awake_by.join("")) == ["", "Loud", "", ""]
  expect game.skip_to_morning().sleeps[0].kept_awake_by.is_empty()
  expect game.stars() == [4, 5, 4, 3]  // All but the cyclists also missed their wish.
}

test "which kinds of party keep which awake" {
  (noisy, sleeper) = (each(parties.Kind.all), each(parties.Kind.all))
  expect night.keeps_awake(noisy, sleeper)
    == (noisy is :surfers | :students | :reunion and sleeper is :couple | :family | :birders)
}

test "the season ends after its last night, with everyone checked out" {
  var game = booked([], [(party("Ito", :cyclists, 28, 28), "I")])
  for _ in 0..season_nights { _ = game.skip_to_morning() }
  expect game.is_over and game.takings == 15 and game.caller() is none
  expect game.pass_night() fails :season_is_over
}

test "reviews decide how many call" (seed: u32) {
  var calls = List<Int>()
  for stars in [1, 3, 5] {
    var game = Game.new(seed)
    game.reviews = List.filled(10, Review { name: "Ito", stars, remark: "" })
    _ = game.skip_to_morning()
    calls.push(game.waiting.size)
  }

  expect calls == [calls[0], calls[0] + 2, calls[0] + 4]
}

test "a move costs one star before arrival and two after, and is in that day's report" {
  var game = booked([], [(party("Ito", :couple, 1, 2), "A"), (party("Kim", :couple, 2, 2), "D")])
  _ = game.skip_to_morning()
  expect game.move("ito", site("B"), none) is :placed(_)
  expect game.move("KIM", site("E"), none) is :placed(_)
  expect game.skip_to_morning().moves == [
    Move { name: "Ito", from: site("A"), to: site("B"), had_pitched: true },
    Move { name: "Kim", from: site("D"), to: site("E"), had_pitched: false },
  ]

  expect game.stars() == [3, 4]
  expect game.takings == (70 + 63) + 56  // Ito's second night is cheaper, and Kim's is no dearer.
  expect game.skip_to_morning().moves.is_empty()
}

test "a move is vetted like a booking, for the nights that are left" {
  var game = booked(
    [480, 400, 465],
    [(party("Ito", :cyclists, 1, 3), "I"), (party("Kim", :couple, 3, 4), "D")],
  )
  _ = game.skip_to_morning()
  expect game.move("Ito", site("D"), none) fails :taken(_)
  expect game.move("Ito", site("I"), none) fails :already_there(_)
  expect game.move("Ito", site("KL"), none) fails :wrong_width(_)
  expect game.move("Lund", site("K"), none) fails :no_booking("Lund")
  expect game.move("Ito", site("A"), none) is :held_back(caution)
    and caution.warnings == [Warning { night: 3, level: 465, impact: :flooded }]
  expect game.booking_of("Ito").site == site("I")
}

test "a swap is one move for each party, at its own cost, and the first named is reported first" {
  var game = booked([], [(party("Ito", :couple, 1, 2), "A"), (party("Kim", :couple, 2, 2), "D")])
  _ = game.skip_to_morning()
  expect game.swap("KIM", "ito", none) is :swapped(_, _)
  expect game.register.bookings.keys() == ["Ito", "Kim"]  // The rest of a report is in this order.
  expect game.skip_to_morning().moves == [
    Move { name: "Kim", from: site("D"), to: site("A"), had_pitched: false },
    Move { name: "Ito", from: site("A"), to: site("D"), had_pitched: true },
  ]

  expect game.stars() == [3, 4]
  expect game.takings == (70 + 56) + 56  // Ito's second night is cheaper, and Kim's is no dearer.
}

fn Game.swap_refusal(self, first: Str, second: Str) -> Refusal {
  var trial = self
  _ = trial.swap(first, second, none) catch refusal {
    expect trial == self
    return refusal
  }

  panic("the swap wasn't refused")
}

test "a swap's refusals come in order, before any caution, and change nothing" {
  game = booked(
    [400, 400, 400, 480],
    [
      (party("Ito", :couple, 1, 4), "I"),
      (party("Kim", :couple, 2, 2), "A"),
      (party("Lund", :couple, 4, 4), "A"),
      (party("Moss", :family, 1, 4), "JK"),
    ],
  )

  expect game.swap_refusal("Nash", each("Ito", "Nash")) == :no_booking("Nash")
  expect game.swap_refusal("Ito", "Nash") == :no_booking("Nash")
  expect game.swap_refusal("Kim", each("kim", "Lund")) == :already_there(game.booking_of("Kim"))
  expect game.swap_refusal("Moss", "Kim") == :wrong_width(game.booking_of("Moss").party)
  expect game.swap_refusal("Ito", "Moss") == :wrong_width(game.booking_of("Ito").party)
  expect game.swap_refusal("Ito", "Kim") == :taken(game.booking_of("Lund"))
  expect game.swap_refusal("Lund", "Ito") == :taken(game.booking_of("Kim"))
}

test "if both parties of a swap have someone in their way, the first's is named" {
  game = booked(
    [],
    [
      (party("Ito", :family, 1, 2), "IJ"),
      (party("Kim", :family, 3, 4), "KL"),
      (party("Lund", :couple, 2, 2), "L"),
      (party("Moss", :couple, 3, 3), "I"),
    ],
  )

  expect game.swap_refusal("Ito", "Kim") == :taken(game.booking_of("Lund"))
  expect game.swap_refusal("Kim", "Ito") == :taken(game.booking_of("Moss"))
}

test "parties that never meet can swap sites that share a pitch" {
  var game = booked([], [(party("Ito", :family, 1, 2), "IJ"), (party("Kim", :family, 3, 4), "JK")])
  expect game.swap("Ito", "Kim", none) is :swapped(ito, kim)
    and (ito.site, kim.site) == (site("JK"), site("IJ"))
}

test "a swap is held back until its own caution has been seen, for the nights that are left" {
  var game = booked(
    [480, 400, 465],
    [(party("Ito", :cyclists, 1, 3), "I"), (party("Kim", :couple, 4, 5), "A")],
  )

  _ = game.skip_to_morning()
  before = game
  (ito, kim) = (game.booking_of("Ito"), game.booking_of("Kim"))
  caution = game.swap_caution(kim, ito)
  expect caution.first.warnings.is_empty()
  expect caution.second.warnings == [Warning { night: 3, level: 465, impact: :flooded }]
  expect game.swap("Kim", "Ito", none) == :held_back(caution)
  expect game.swap("Ito", "Kim", caution) is :held_back(_)
  expect game == before
  expect game.swap("Kim", "Ito", caution) is :swapped(_, _)
}

test "a canceled party pays only for the nights that it slept" {
  var game = booked([], [(party("Ito", :couple, 1, 4), "A"), (party("Kim", :couple, 5, 6), "A")])
  _ = game.skip_to_morning()
  expect game.cancel("Ito").paid == 70 and game.cancel("Kim").paid == 0
  expect game.takings == 70 and game.stars() == [2, 2] and game.register.bookings.is_empty()
}

test "there are three duckboards, and one has to be lifted to be used again" {
  var game = booked([450], [(party("Ito", :couple, 1, 1), "C")])
  for dip in [1, 2, 6] { game.lay_duckboard(dip) }
  expect game.lay_duckboard(2) fails :already_boarded(2)
  expect game.lay_duckboard(3) fails :no_spare_duckboard
  expect game.lift_duckboard(3) fails :not_boarded(3)
  game.lift_duckboard(6)
  game.lay_duckboard(3)
  expect game.pass_night().sleeps[0].impact == :dry
}

// This season with another's secrets: its ground, its winds, its later forecasts, its luck, and the
// kinds, nights and number of those who are still to call.
pub fn with_secrets_of(season: Game, seed: u32) -> Game {
  fate = Game.new(seed).fate
  var twin = season
  (twin.fate.ground, twin.fate.luck) = (fate.ground, fate.luck)
  for at, weather in fate.weather.nights {
    twin.fate.weather.nights[at].surge = weather.surge
    if at + 1 > season.today + 2 { twin.fate.weather.nights[at].forecast = weather.forecast }
  }

  twin.predictions = twin.fate.weather.predictions(season.today)
  twin.fate.callers =
    fate.callers.map(day => day.map(later => Party { ..later, name: "Mc{later.name}" }))
  if season.caller() is some(caller) { twin.waiting = [caller] + twin.todays_callers() }
  twin
}

// The same, except that tonight's sea comes as high, over the same ground.
pub fn with_later_secrets_of(season: Game, seed: u32) -> Game {
  var twin = with_secrets_of(season, seed)
  twin.fate.ground = season.fate.ground
  twin.fate.weather.nights[season.today - 1] = season.fate.weather.on(season.today)
  twin
}

test "the morning's correction goes into the survey, and into the next caution" {
  var game = staged([465, 465], [])
  pitch_a = site("A").first.square
  game.survey.heights[pitch_a] = 470
  ito = party("Ito", :couple, 2, 2)
  expect game.caution(ito, site("A")).warnings[0].impact == :cut_off
  expect game.pass_night().corrections == [Correction { square: pitch_a, was: 470, now: 460 }]
  expect game.caution(ito, site("A")).warnings[0].impact == :flooded
}

pub fn with_takings(takings: Int) -> Game { Game { ..staged([], []), takings } }

test "the survey is corrected by the water that came, and not by the water that was predicted" {
  (rise, corrections) = each((0, 0), (20, 1))
  var game = staged([445], [])
  game.fate.weather.nights[0].surge.rise = rise
  game.survey.heights[site("A").first.square] = 470
  expect game.pass_night().corrections.size == corrections
}

test "in any season, each night corrects what it showed to be wrong, and no more" (seed: u32) {
  var rng = random.new(seed), game = Game.new(seed)
  while not game.is_over {
    // A fresh survey each day leaves more to be corrected.
    game.survey = survey.rough_survey(game.fate.ground, edit rng)
    game.duckboards = Set.of(List.filled_by(3, _ => Dip(rng.between(1, 12)))).keys()
    (before, real) = (game.survey, game.fate.ground)
    report = game.skip_to_morning()
    surveyed = game.survey.high_water(report.level, game.duckboards)
    happened = real.high_water(report.level, game.duckboards)
    for offered in pitches.sites_of_width(1) + pitches.sites_of_width(2) {
      expect surveyed.impact(offered) == happened.impact(offered)
    }

    var due = List<Correction>()
    for square, surface in ground.surfaces {
      (was, now) = (before.heights[square], real.heights[square])
      has_duckboard = surface is :dip(dip) and game.duckboards.has(dip)
      is_wrong = if happened.is_wet(square) {
        was >= report.level
          or (has_duckboard and (report.level - was > 40) != (report.level - now > 40))
      } else {
        was < report.level and grid.way_in(report.water, square) is not none
      }

      if is_wrong { due.push(Correction { square, was, now }) }
      expect game.survey.heights[square] == if is_wrong { now } else { was }
    }

    expect report.corrections == due
  }
}

// This season, with a gale forecast for one night, on which the sea really rises by `rise`.
pub fn with_gale(season: Game, tonight: Night, rise: Int) -> Game {
  var windy = season
  windy.fate.weather.nights[tonight - 1].forecast = :gale
  windy.fate.weather.nights[tonight - 1].surge = Surge { wind: :gale, rise }
  windy.predictions = windy.fate.weather.predictions(windy.today)
  windy
}
