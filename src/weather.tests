fn weather_for(seed: u32) -> Weather {
  var rng = random.new(seed)
  Weather.generate(edit rng)
}

test "a season opens on low tides, and its second spring tide is the higher" (seed: u32) {
  tides = weather_for(seed).nights.map(night => night.tide)
  expect tides[0] < 420
  expect tides.all(tide => tide >= 370)  // The tide table's bars start there.
  expect tides[..15].max() is some(first) and 470 <= first <= 480
  expect tides[15..].max() is some(second) and 485 <= second <= 495
}

test "the wind counts toward a prediction for just three nights" (seed: u32) {
  weather = weather_for(seed)
  for night in 5..=7 {
    expect weather.predict(night, 5).level()
      == weather.on(night).tide + weather.on(night).forecast.usual
  }

  expect weather.predict(8, 5) == Prediction { tide: weather.on(8).tide, wind: none }
  expect weather.predict(8, 5).level() == weather.on(8).tide
}

test "the wind sometimes pushes the water well above its prediction, but not most nights" {
  var surprises = 0
  for seed in u32(0)..100 {
    weather = weather_for(seed)
    for night in 1..=season_nights {
      if weather.on(night).level() >= weather.predict(night, night).level() + 15 { surprises += 1 }
    }
  }

  expect 100 <= surprises <= 400
}

test "about one forecast in six is off, and never by more than a step" {
  var wrong = 0
  for seed in u32(0)..100 {
    for night in weather_for(seed).nights {
      steps = (Int(night.forecast) - Int(night.surge.wind)).abs()
      expect steps <= 1 and night.surge.rise <= 60
      wrong += steps
    }
  }

  expect 15 <= wrong / season_nights <= 18
}
