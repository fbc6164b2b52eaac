import ./fixtures { site }

type Level = Int where 380 <= it <= 560

// The usual ground, under tides that start at these levels and then stay low.
fn outlook_for(tides: [Int], duckboards: [Dip] = []) -> Outlook {
  predictions = List.filled_by(weather.season_nights, at => Prediction {
    tide: tides.get(at) else 400,
    wind: none,
  })

  Outlook { survey: Ground.usual(), duckboards, predictions }
}

test "a stay is warned of its own nights, from the first to the last" {
  known = outlook_for([500, 450, 400, 490, 500])
  expect known.warnings(site("C"), 2, 4) == [
    Warning { night: 2, level: 450, impact: :cut_off },
    Warning { night: 4, level: 490, impact: :flooded },
  ]

  expect known.warnings(site("C"), 3, 3).is_empty()
  expect known.warnings(site("KL"), 1, 28).is_empty()
}

test "duckboards lift a warning about the path, but not one about the pitch" {
  expect outlook_for([470, 490], [3]).warnings(site("C"), 1, 2)
    == [Warning { night: 2, level: 490, impact: :flooded }]
}

test "the Hollow is safe up to the height of its sill" {
  expect outlook_for([]).safe_up_to(site("F"), :dry) == 465
  expect outlook_for([], [8]).safe_up_to(site("F"), :dry) == 500
  expect outlook_for([]).safe_up_to(site("F"), :cut_off) == 500
}

test "after a tidemark is read, the survey predicts that tide's flood" (seed: u32, level: Level) {
  var rng = random.new(seed)
  real = Ground.generate(edit rng)
  var survey = rough_survey(real, edit rng)
  before = survey
  corrections = read_tidemark(edit survey, real, level, [])
  expect survey.flood(level) == real.flood(level)
  for square in 0..square_count {
    is_corrected = corrections.any(correction => correction.square == square)
    expect survey.heights[square] == (if is_corrected { real } else { before }).heights[square]
  }
}

test "a tidemark says nothing of ground behind a dry sill" {
  var survey = Ground.usual()
  survey.heights[site("G").first.square] = 447
  expect read_tidemark(edit survey, Ground.usual(), 440, []).is_empty()
}

test "a site is safe up to the height that's given for it, and no higher" (
  seed: u32,
  duckboards: List<Dip>,
) {
  var rng = random.new(seed)
  known = Outlook {
    ..outlook_for([], duckboards),
    survey: rough_survey(Ground.generate(edit rng), edit rng),
  }

  for offered in pitches.sites_of_width(1) + pitches.sites_of_width(2) {
    for worst in [Impact.dry, :cut_off] {
      limit = known.safe_up_to(offered, worst)
      expect Int(known.survey.high_water(limit, duckboards).impact(offered)) <= Int(worst)
      expect Int(known.survey.high_water(limit + 1, duckboards).impact(offered)) > Int(worst)
    }
  }
}
