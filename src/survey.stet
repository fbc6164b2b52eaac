// The player's rough survey of the ground, and the flooding that it predicts.
import random
import ./grid { Square, square_count }
import ./ground { Dip, Ground, HighWater, Impact }
import ./pitches { Site }
import ./weather { Night, Prediction }

// The most that a surveyed height can be out by, in centimeters.
pub const most_error = 12

// A height that a tidemark showed to be wrong.
pub data Correction { square: Square, was: Int, now: Int }

pub fn rough_survey(real: Ground, edit rng: random.Rng) -> Ground {
  real.roughen(most_error, edit rng)
}

pub spec fn came_to(water: grid.Trail, square: Square) -> Bool {
  water[square] is not none or grid.is_beside(water, square)
}

// Measures again each square where the water contradicts the survey. Ground that the water never
// came near says nothing about its height, and only a duckboard shows how deep the water was.
pub fn read_tidemark(
  edit survey: Ground,
  real: Ground,
  level: Int,
  duckboards: [Dip],
) -> List<Correction> {
  // A height is only ever changed to the right one.
  claim every square in 0..square_count {
    survey.heights[square] == (old survey).heights[square]
      or survey.heights[square] == real.heights[square]
  }

  // Each correction gives that height, and is for ground that the water reached.
  claim every fix in result {
    fix.now == real.heights[fix.square]
      and fix.now == survey.heights[fix.square]
      and came_to(real.flood(level), fix.square)
  }

  // Wherever the water reached, the survey no longer contradicts it.
  claim every square in 0..square_count {
    if came_to(real.flood(level), square) {
      (survey.heights[square] < level) == (real.flood(level)[square] is not none)
    }
  }

  // It has every site dry, cut off or flooded just as it really was.
  claim if (old survey).has_same_sea(real)
      and survey.high_water(level, duckboards) returns surveyed
      and real.high_water(level, duckboards) returns happened {
    every site: Site { surveyed.impact(site) == happened.impact(site) }
  }

  water = real.flood(level)
  var corrections = List<Correction>()
  for square in 0..square_count {
    is_wet = water[square] is not none
    was_reached = is_wet or grid.way_in(water, square) is not none
    has_wrong_depth = is_wet
      and ground.has_duckboard(square, duckboards)
      and survey.is_shallow(square, level) != real.is_shallow(square, level)
    if has_wrong_depth or (was_reached and is_wet != (survey.heights[square] < level)) {
      corrections.push(Correction {
        square,
        was: survey.heights[square],
        now: real.heights[square],
      })

      survey.heights[square] = real.heights[square]
    }
  }

  proof if survey.has_same_sea(real) { ground.sites_fare_alike(real, survey, level, duckboards) }
  corrections
}

// All that the player knows about the nights ahead. It leaves out the real ground and the real
// wind, so a prediction can't give them away.
pub data Outlook { survey: Ground, duckboards: List<Dip>, predictions: List<Prediction> }
  where predictions.size == weather.season_nights

pub fn Outlook.level(self, night: Night) -> Int { @predictions[night - 1].level() }

pub fn Outlook.high_water(self, night: Night) -> HighWater {
  @survey.high_water(@level(night), @duckboards)
}

pub fn Outlook.impact(self, site: Site, night: Night) -> Impact {
  // A site is predicted to be dry just when the survey has each of its pitches clear of the water,
  // and joined to the gate by a path.
  claim if @level(night) returns level and @survey.flood(level) returns water {
    (result is :dry) == every pitch in [site.first, site.last] {
      water[pitch.square] is none and @survey.has_path(pitch, level, water, @duckboards)
    }
  }

  claim if @level(night) returns level and @survey.flood(level) returns water {
    (result is :flooded)
      == (water[site.first.square] is not none or water[site.last.square] is not none)
  }

  @high_water(night).impact(site)
}

// Whether some way of laying the duckboards, wherever they lie now, would leave a site dry.
pub fn Outlook.can_be_bridged(self, site: Site, night: Night) -> Bool {
  @survey.can_be_bridged(site, @level(night))
}

// A night on which a site is predicted to be cut off or flooded.
pub data Warning { night: Night, level: Int, impact: Impact }

// Lists the trouble that's predicted for a stay, from its first night to its last.
pub fn Outlook.warnings(self, site: Site, first: Night, last: Night) -> List<Warning> {
  // No night of predicted trouble is left out.
  claim every night in first..=last {
    @impact(site, night) is :dry or result.has(@warning(site, night))
  }

  // There's no false alarm.
  claim every warning in result {
    first <= warning.night <= last
      and warning == @warning(site, warning.night)
      and warning.impact is not :dry
  }

  var warnings = List<Warning>()
  for night in first..last + 1 {
    warning = @warning(site, night)
    if warning.impact is not :dry { warnings.push(warning) }
  }

  warnings
}

pub fn Outlook.warning(self, site: Site, night: Night) -> Warning {
  Warning { night, level: @level(night), impact: @impact(site, night) }
}

// The highest water at which the survey has this site faring no worse than `worst`.
pub fn Outlook.safe_up_to(self, site: Site, worst: Impact) -> Int {
  require worst is not :flooded

  // Higher water never helps, so the answer can be found by halving.
  var safe = 0, unsafe = 1000
  while unsafe - safe > 1 {
    level = (safe + unsafe) / 2
    impact = @survey.high_water(level, @duckboards).impact(site)
    if Int(impact) <= Int(worst) { safe = level } else { unsafe = level }
  }

  safe
}
