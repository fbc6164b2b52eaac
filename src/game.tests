import ./fixtures { party, site }
import ./weather { NightWeather, Surge }

// A season on the usual ground, perfectly surveyed, in a dead calm. Its tides start at these levels
// and then stay low. These parties call on the first day, and nobody calls after that.
fn staged(tides: [Int], callers: [Party]) -> Game {
  nights = List.filled_by(season_nights, at => NightWeather {
    tide: tides.get(at) else 400,
    forecast: :calm,
    surge: Surge { wind: :calm, rise: 0 },
  })

  fate = Fate { ..Game.new(1).fate, ground: Ground.usual(), weather: Weather { nights } }
  Game { fate, survey: Ground.usual(), waiting: callers }
}

test "calls are answered one at a time" {
  var game = staged([], [party("Ito", :couple, 1, 2), party("Kim", :family, 1, 2)])
  expect game.accept(site("A"), none) is :placed(booking) and booking.rate == 70
  expect game.accept(site("C"), none) fails :wrong_width(_)
  expect game.accept(site("AB"), none) fails :taken(_)
  expect game.turn_away().name == "Kim"
  expect game.accept(site("C"), none) fails :nobody_is_calling
  expect game.turn_away() fails :nobody_is_calling
  expect game.register.bookings.keys() == ["Ito"]
}

test "a stay that will flood is held back until that very caution has been seen" {
  ito = party("Ito", :couple, 1, 2)
  var game = staged([400, 480], [ito])
  warnings = [Warning { night: 2, level: 480, impact: :flooded }]
  caution = Caution { party: ito, site: site("A"), warnings }
  expect game.accept(site("A"), none) == :held_back(caution)
  expect game.accept(site("B"), caution) is :held_back(_)
  expect game.register.bookings.is_empty() and game.caller() == ito
  expect game.accept(site("A"), caution) is :placed(_)
}

test "a caution counts the forecast wind" {
  var game = staged([440], [party("Ito", :couple, 1, 1)])
  game.fate.weather.nights[0].forecast = :gale
  expect game.accept(site("A"), none) is :held_back(caution)
    and caution.warnings == [Warning { night: 1, level: 475, impact: :flooded }]
}
