// The lie of the land, and what a high tide does to it. Heights and water levels are in
// centimeters above chart datum.
import random
import ./grid { Mask, Route, Square, Trail, square_count }
import ./pitches { Pitch, Site }

// The stretches of path that are low enough to flood, which are numbered on the map.
pub type Dip = Int where 1 <= it <= 12

pub type Surface = sea | dune | marsh | gate | path | dip(Dip) | pitch(Pitch)

// North is at the top. Pitches are lettered, dips are numbered, and the rest is in `read_plan`.
const plan = """
  ~  ~  ~  ~  ~  ~  ~  ~  ~  ~
  ~  a  b  c  ^  ~  ^  d  e  ~
  ~  1  2  3  ^  ~  ^  4  5  ~
  ^  ^  ^  .  .  6  7  .  ^  ^
  ^  ^  ^  .  ^  ,  ^  ^  ^  ^
  @  .  .  .  .  8  9  10 11 12
  ^  i  j  k  l  ^  ^  f  g  h
  """

pub const surfaces: List<Surface> = read_plan()

fn read_plan() -> List<Surface> {
  plan.words().map(word => match word {
    "~" => Surface.sea
    "^" => :dune
    "," => :marsh
    "@" => :gate
    "." => :path
    else => if Pitch.from_name(word) is some(pitch) {
      :pitch(pitch)
    } else {
      :dip(word.to_int() else panic("the plan has an unknown mark"))
    }
  })
}

pub const open_sea: Mask = grid.mask(square => surfaces[square] is :sea)
const gate: Mask = grid.mask(square => surfaces[square] is :gate)

// Every pitch stands clear of the path beside it, so the path is cut first. The Hollow (F to H, and
// dips 10 to 12) is the lowest ground of all, and is kept dry only by the sill at dip 9.
table usual_height(surface: Surface) -> Int {
  :sea                                   => 0
  :marsh                                 => 380
  :dune                                  => 700
  :gate or :path                         => 590
  :dip(1)                                => 425
  :dip(2)                                => 430
  :dip(3)                                => 440
  :dip(4) or :dip(5)                     => 480
  :dip(6)                                => 445
  :dip(7)                                => 465
  :dip(8)                                => 465
  :dip(9)                                => 500
  :dip(_)                                => 405
  :pitch(:a)                             => 460
  :pitch(:b)                             => 470
  :pitch(:c)                             => 485
  :pitch(:d)                             => 525
  :pitch(:e)                             => 510
  :pitch(:f) or :pitch(:g) or :pitch(:h) => 435
  :pitch(_)                              => 610
}

// The winter's storms leave each dip and pitch up to this much higher or lower than usual.
const sand_drift = 12

pub const duckboard_count = 3
pub const duckboard_height = 40

// A height for each square. The real ground is one of these, and the player's survey is another.
pub data Ground { heights: [Int; square_count] }

pub fn Ground.usual() -> Ground {
  var heights = [0; square_count]
  for square, surface in surfaces { heights[square] = usual_height(surface) }
  Ground { heights }
}

pub spec fn Ground.is_within(self, most: Int, other: Ground) -> Bool {
  every square in 0..square_count { -most <= @heights[square] - other.heights[square] <= most }
}

pub spec fn Ground.has_same_sea(self, other: Ground) -> Bool {
  every square in 0..square_count {
    if open_sea[square] { @heights[square] == other.heights[square] }
  }
}

// Returns this ground with each dip and pitch up to `most` higher or lower.
pub fn Ground.roughen(self, most: Int, edit rng: random.Rng) -> Ground {
  require most >= 0
  claim result.is_within(most, self) and result.has_same_sea(self)

  var heights = @heights
  for square, surface in surfaces {
    if surface is :dip(_) | :pitch(_) { heights[square] += rng.between(-most, most) }
  }

  Ground { heights }
}

pub fn Ground.generate(edit rng: random.Rng) -> Ground {
  Ground.usual().roughen(sand_drift, edit rng)
}

pub spec fn is_low(ground: Ground, level: Int, square: Square) -> Bool {
  ground.heights[square] < level
}

// The squares that are under water when the sea stands at this level.
pub fn Ground.flood(self, level: Int) -> Trail {
  // The sea floods only low ground, and only from the sea itself or from ground that it flooded
  // earlier.
  claim every square in 0..square_count {
    if result[square] is some(step) {
      is_low(self, level, square)
        and step >= 0
        and (open_sea[square] or any from in 0..square_count {
          grid.share_a_side(square, from) and result[from] is some(earlier) and earlier < step
        })
    }
  }

  // No low ground stays dry beside the water.
  claim every square in 0..square_count {
    if is_low(self, level, square) and (open_sea[square] or grid.is_beside(result, square)) {
      result[square] is not none
    }
  }

  grid.spread(open_sea, grid.mask(square => @heights[square] < level))
}

// What a night's high water does to a site.
pub type Impact = dry | cut_off | flooded

// The campground at high water.
pub type HighWater { pub readonly water: Trail, walkable: Trail }

// A guest keeps to the paths, and only crosses water on a duckboard, where it's up to 40 cm deep.
pub spec fn can_step_on(square: Square, water: Trail, depth: Int, duckboards: [Dip]) -> Bool {
  if water[square] is none {
    surfaces[square] is :gate | :path | :dip(_)
  } else {
    surfaces[square] is :dip(dip) and duckboards.has(dip) and depth <= 40
  }
}

// A guest can walk from the gate to a square beside the pitch.
pub spec fn Ground.has_path(
  self,
  pitch: Pitch,
  level: Int,
  water: Trail,
  duckboards: [Dip],
) -> Bool {
  any walk: Route {
    walk.is_unbroken()
      and surfaces[walk.squares[0]] is :gate
      and grid.share_a_side(pitch.square, walk.squares[walk.squares.size - 1])
      and every square in walk.squares {
        can_step_on(square, water, level - @heights[square], duckboards)
      }
  }
}

pub fn has_duckboard(square: Square, duckboards: [Dip]) -> Bool {
  surfaces[square] is :dip(dip) and duckboards.has(dip)
}

pub fn Ground.is_shallow(self, square: Square, level: Int) -> Bool {
  level <= @heights[square] + duckboard_height
}

// Duckboards let guests walk over shallow water. They don't hold the water back.
pub fn Ground.high_water(self, level: Int, duckboards: [Dip]) -> HighWater {
  claim result.water == @flood(level)

  // A pitch is within reach just when a path joins it to the gate.
  claim every pitch: Pitch {
    grid.is_beside(result.walkable, pitch.square)
      == @has_path(pitch, level, result.water, duckboards)
  }

  water = @flood(level)
  passable = grid.mask(square => match surfaces[square] {
    :gate | :path => water[square] is none
    :dip(dip) => water[square] is none or (duckboards.has(dip) and @is_shallow(square, level))
    :sea | :dune | :marsh | :pitch(_) => false
  })

  walkable = grid.spread(gate, passable)

  // A walk from the gate is a route over the passable squares, and `spread` follows just those.
  prove every square in 0..square_count { gate[square] == (surfaces[square] is :gate) }
  proof grid.reached_just_by_routes(walkable, gate, passable)
  prove every walk: Route {
    if walk.is_unbroken() and surfaces[walk.squares[0]] is :gate and every square in walk.squares {
      can_step_on(square, water, level - @heights[square], duckboards)
    } {
      walk.leads_to(walk.squares[walk.squares.size - 1], gate, passable)
    }
  }

  HighWater { water, walkable }
}

pub fn HighWater.is_wet(self, square: Square) -> Bool { @water[square] is not none }

// A double site fares as badly as the worse of its pitches.
pub fn HighWater.impact(self, site: Site) -> Impact {
  claim (result is :flooded) == any pitch: Pitch { site.covers(pitch) and @is_wet(pitch.square) }

  if @is_wet(site.first.square) or @is_wet(site.last.square) { return :flooded }
  has_path = site.pitches().all(pitch => grid.way_in(@walkable, pitch.square) is not none)
  if has_path { :dry } else { :cut_off }
}

// A site that isn't flooded is cut off just when one of its pitches has no path from the gate.
pub proof fn cut_off_just_when_there_is_no_path(
  ground: Ground,
  level: Int,
  duckboards: [Dip],
  site: Site,
) {
  claim if ground.high_water(level, duckboards) returns high_water
      and high_water.impact(site) is not :flooded {
    (high_water.impact(site) is :cut_off)
      == (not ground.has_path(site.first, level, high_water.water, duckboards)
        or not ground.has_path(site.last, level, high_water.water, duckboards))
  }
}

// A tide does the same to every site on two grounds if they agree about it wherever it came, and on
// which duckboards it swamped.
pub proof fn sites_fare_alike(one: Ground, other: Ground, level: Int, duckboards: [Dip]) {
  require every square in 0..square_count {
    if open_sea[square] or grid.is_beside(one.flood(level), square) {
      is_low(one, level, square) == is_low(other, level, square)
    }
  }

  require every square in 0..square_count {
    if one.flood(level)[square] is not none and has_duckboard(square, duckboards) {
      one.is_shallow(square, level) == other.is_shallow(square, level)
    }
  }

  claim if one.high_water(level, duckboards) returns these
      and other.high_water(level, duckboards) returns those {
    every site: Site { these.impact(site) == those.impact(site) }
  }

  prove every square in 0..square_count {
    (one.flood(level)[square] is none) == (other.flood(level)[square] is none)
  } by {
    flood_carries_over(one, other, level, square)
    flood_carries_over(other, one, level, square)
  }

  // So a guest can step on the same squares, and has the same paths.
  if one.high_water(level, duckboards) returns these
      and other.high_water(level, duckboards) returns those {
    prove every square in 0..square_count {
      can_step_on(square, these.water, level - one.heights[square], duckboards)
        == can_step_on(square, those.water, level - other.heights[square], duckboards)
    }

    prove every pitch: Pitch {
      one.has_path(pitch, level, these.water, duckboards)
        == other.has_path(pitch, level, those.water, duckboards)
    }
  }
}

// One ground's flood is part of another's, unless the other is high at some place on the way.
proof fn flood_carries_over(one: Ground, other: Ground, level: Int, square: Square) {
  require every at in 0..square_count {
    if one.flood(level)[at] is not none
        and (open_sea[at] or grid.is_beside(other.flood(level), at)) {
      is_low(other, level, at)
    }
  }

  decreases one.flood(level)[square] else 0
  claim if one.flood(level)[square] is not none { other.flood(level)[square] is not none }

  water = one.flood(level)
  prove every from in 0..square_count {
    if water[from] is some(earlier) and earlier < (water[square] else 0) {
      other.flood(level)[from] is not none
    }
  } by {
    flood_carries_over(one, other, level, from)
  }
}

// Whether some way of laying the duckboards would leave a site dry and within reach.
pub fn Ground.can_be_bridged(self, site: Site, level: Int) -> Bool {
  claim if result {
    any laid: List<Dip> {
      laid.size <= duckboard_count and @high_water(level, laid).impact(site) is :dry
    }
  }

  claim every laid: List<Dip> {
    if laid.size <= duckboard_count and @high_water(level, laid) returns bridged {
      result or bridged.impact(site) is not :dry
    }
  }

  dips = @shallow_dips(level)
  ways = layouts(dips, duckboard_count)

  // A duckboard on any other dip does nothing, so these ways stand for all of them.
  prove every laid: [Dip] {
    every way in ways {
      if agree_on(dips, way, laid)
          and @high_water(level, way) returns these
          and @high_water(level, laid) returns those {
        these == those
      }
    }
  } by {
    only_shallow_dips_matter(self, level, way, laid)
  }

  ways.any(way => @high_water(level, way).impact(site) is :dry)
}

spec fn agree_on(dips: [Dip], these: [Dip], those: [Dip]) -> Bool {
  every dip in dips { these.has(dip) == those.has(dip) }
}

// Every way to lay at most this many duckboards on these dips.
fn layouts(dips: [Dip], most: Size) -> List<List<Dip>> {
  claim every way in result {
    way.size <= most and every dip in way { dips.has(dip) }
  }

  claim every laid: [Dip] {
    if laid.size <= most {
      any way in result { agree_on(dips, way, laid) }
    }
  }

  if dips.is_empty() or most == 0 { return [[]] }
  without_first = layouts(dips[1..], most)
  others = layouts(dips[1..], most - 1)
  with_first = others.map(way => way + [dips[0]])

  // A way that uses the first dip has one duckboard fewer for the rest.
  prove every laid: [Dip] {
    if laid.size <= most and laid.has(dips[0]) {
      any way in with_first { agree_on(dips, way, laid) }
    }
  } by {
    spec rest = laid.filter(dip => dip != dips[0])
    prove any way in others { agree_on(dips[1..], way, rest) }
  }

  without_first + with_first
}

// The dips that are under water, but not too deep for a duckboard.
fn Ground.shallow_dips(self, level: Int) -> List<Dip> {
  claim every square in 0..square_count {
    if surfaces[square] is :dip(dip)
        and @flood(level)[square] is not none
        and @is_shallow(square, level) {
      result.has(dip)
    }
  }

  water = @flood(level)
  var dips = List<Dip>()
  for square in 0..square_count {
    if surfaces[square] is :dip(dip) and water[square] is not none and @is_shallow(square, level) {
      dips.push(dip)
    }
  }

  dips
}

proof fn only_shallow_dips_matter(ground: Ground, level: Int, these: [Dip], those: [Dip]) {
  require agree_on(ground.shallow_dips(level), these, those)

  claim ground.high_water(level, these) == ground.high_water(level, those)
}

pub proof fn order_of_laying_is_ignored(ground: Ground, level: Int, these: [Dip], those: [Dip]) {
  require every dip: Dip { these.has(dip) == those.has(dip) }

  claim ground.high_water(level, these) == ground.high_water(level, those)
}
