import ./fixtures

type Level = Int where 350 <= it <= 620

fn impact_on(name: Str, level: Int, duckboards: [Dip] = []) -> Impact {
  Ground.usual().high_water(level, duckboards).impact(fixtures.site(name))
}

test "the plan fills the map, and has each pitch on its square" {
  expect surfaces.size == square_count
  pitch = each(Pitch.all)
  expect surfaces[pitch.square] == :pitch(pitch)
}

test "a rising tide cuts the path, and then floods the pitch" {
  expect impact_on("C", 440) == :dry and impact_on("C", 441) == :cut_off
  expect impact_on("C", 485) == :cut_off and impact_on("C", 486) == :flooded
}

test "a double site floods with its lower pitch" {
  expect impact_on("BC", 471) == :flooded and impact_on("DE", 511) == :flooded
}

test "the Hollow lies below the tide, and stays dry until the sea tops the sill" {
  expect impact_on("G", 465) == :dry
  expect impact_on("G", 500) == :cut_off and impact_on("G", 500, [8]) == :dry
  expect impact_on("G", 501, [8, 9]) == :flooded
}

test "duckboards have to cover every wet dip on the way, and only cross shallow water" {
  expect impact_on("D", 470, [6]) == :cut_off and impact_on("D", 470, [6, 7]) == :dry
  expect impact_on("D", 485, [4, 6, 7]) == :dry and impact_on("D", 486, [4, 6, 7]) == :cut_off
}

test "on any season's ground, a pitch's path is cut at a lower tide than floods it" (seed: u32) {
  var rng = random.new(seed)
  ground = Ground.generate(edit rng)
  var before = ground.high_water(380, [])
  for level in 381..=560 {
    now = ground.high_water(level, [])
    for site in pitches.sites_of_width(1) {
      if now.impact(site) is :flooded { expect before.impact(site) != :dry }
      if site.first.area is :field { expect now.impact(site) == :dry }
    }

    before = now
  }
}

test "duckboards never change where the water goes, or make a site worse" (
  seed: u32,
  level: Level,
  duckboards: List<Dip>,
) {
  var rng = random.new(seed)
  ground = Ground.generate(edit rng)
  (bare, boarded) = (ground.high_water(level, []), ground.high_water(level, duckboards))
  expect bare.water == boarded.water
  for site in pitches.sites_of_width(1) {
    expect Int(boarded.impact(site)) <= Int(bare.impact(site))
  }
}

// The dips between the gate and each pitch, read off the map by hand.
fn dips_on_the_way(pitch: Pitch) -> List<Dip> {
  match pitch {
    :a => [3, 2, 1]
    :b => [3, 2]
    :c => [3]
    :d => [6, 7, 4]
    :e => [6, 7, 4, 5]
    :f => [8, 9, 10]
    :g => [8, 9, 10, 11]
    :h => [8, 9, 10, 11, 12]
    :i | :j | :k | :l => []
  }
}

// The claims on paths hold for any map, so this is what would notice a slip in the plan.
test "a pitch is cut off just when a dip on the way to it can't be crossed" (
  seed: u32,
  duckboards: List<Dip>,
) {
  var rng = random.new(seed)
  ground = Ground.generate(edit rng)
  for level in rng.between(410, 419)..550 by 10 {
    high_water = ground.high_water(level, duckboards)
    for site in pitches.sites_of_width(1) {
      is_blocked = dips_on_the_way(site.first).any(dip => {
        square = surfaces.find(:dip(dip)) else panic("each dip is on the map")
        is_bridged = duckboards.has(dip) and level - ground.heights[square] <= 40
        high_water.is_wet(square) and not is_bridged
      })

      expect (high_water.impact(site) is :cut_off)
        == (is_blocked and not high_water.is_wet(site.first.square))
    }
  }
}

// The claims on floods take `open_sea` on trust.
test "the marsh is low, but the sea only gets to it and to dip 8 over dip 6" {
  var ground = Ground.usual()
  ground.heights[surfaces.find(:dip(6)) else panic("each dip is on the map")] = 480
  square = surfaces.find(each(Surface.marsh, :dip(8))) else panic("both are on the map")
  expect ground.flood(480)[square] is none and ground.flood(481)[square] is not none
}
