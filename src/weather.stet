// The season's tides and winds. Levels are in centimeters above chart datum.
import math { tau }
import random

pub const season_nights = 28

// A night belongs to the day before it, so night 5 follows day 5.
pub type Night = Int where 1 <= it <= season_nights

// How many nights the wind is forecast for, counting tonight.
pub const forecast_nights = 3

// Each wind raises the sea by something between `least` and `most`. A forecast allows for `usual`.
pub table Wind | title: Str    | least: Int | usual: Int | most: Int {
  calm         | "calm"        | -5         | 0          | 5
  breeze       | "breeze"      | 0          | 5          | 15
  strong       | "strong wind" | 10         | 20         | 40
  gale         | "gale"        | 25         | 35         | 60
}

// The wind that a night really has, and the centimeters that it adds to the tide.
pub data Surge { wind: Wind, rise: Int }

pub data NightWeather { tide: Int, forecast: Wind, surge: Surge }

// What the player can know of a night beforehand. `wind` is none until it has been forecast.
pub data Prediction { tide: Int, wind: Wind? }

pub fn Prediction.level(self) -> Int { @tide + (@wind?.usual else 0) }

pub data Weather { nights: List<NightWeather> } where nights.size == season_nights

// The nights from one spring tide to the next.
const spring_cycle = 14.77

// There are two spring tides in a season, and the second is the higher.
fn tide_on(night: Night, first_spring: F64) -> Int {
  phase = tau * (F64(night) - first_spring) / spring_cycle
  swing = 38.0 + 0.9 * F64(night)
  (432.0 + swing * phase.cos()).round().to_int() else panic("a tide is a few meters")
}

// A wind tends to last, so a gale usually builds up and dies down over several nights.
table next_winds(wind: Wind) -> [F64; 4] {
  :calm   => [55.0, 33.0, 10.0, 2.0]
  :breeze => [30.0, 42.0, 23.0, 5.0]
  :strong => [15.0, 35.0, 30.0, 20.0]
  :gale   => [10.0, 30.0, 40.0, 20.0]
}

// About one forecast in six is off by a step, since a calm or a gale can only be missed one way.
fn forecast_of(wind: Wind, edit rng: random.Rng) -> Wind {
  match rng.below(10) {
    0 if wind != :calm => Wind.all[Int(wind) - 1]
    1 if wind != :gale => Wind.all[Int(wind) + 1]
    else => wind
  }
}

pub fn Weather.generate(edit rng: random.Rng) -> Weather {
  first_spring = 7.0 + 3.0 * rng.float()
  var nights = List<NightWeather>(), wind = Wind.calm
  for night in 1..=season_nights {
    wind = Wind.all[rng.weighted(next_winds(wind)) else panic("every wind has a next")]
    nights.push(NightWeather {
      tide: tide_on(night, first_spring),
      forecast: forecast_of(wind, edit rng),
      surge: Surge { wind, rise: rng.between(wind.least, wind.most) },
    })
  }

  Weather { nights }
}

pub fn Weather.on(self, night: Night) -> NightWeather { @nights[night - 1] }

// The level that the sea really reaches.
pub fn NightWeather.level(self) -> Int { @tide + @surge.rise }

// The two have the same tide table, and the same forecast for tonight and the two nights after.
pub spec fn Weather.looks_like(self, other: Weather, today: Night) -> Bool {
  every night in 1..=season_nights {
    (ours, theirs) = (@nights[night - 1], other.nights[night - 1])
    ours.tide == theirs.tide and if today <= night <= today + 2 { ours.forecast == theirs.forecast }
  }
}

pub fn Weather.predict(self, night: Night, today: Night) -> Prediction {
  weather = @on(night)
  is_forecast = today <= night < today + forecast_nights
  Prediction { tide: weather.tide, wind: if is_forecast { weather.forecast } else { none } }
}

// The whole season, as it's predicted today.
pub fn Weather.predictions(self, today: Night) -> List<Prediction> {
  List.filled_by(season_nights, at => @predict(at + 1, today))
}
