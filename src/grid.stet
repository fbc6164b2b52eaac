// The squares of the map, and how something spreads across them. Both the sea and a guest on foot
// get from a square only to the four that share a side with it.

pub const columns = 10
pub const rows = 7
pub const square_count = columns * rows

// Squares are numbered row by row, from the north-west corner.
pub type Square = Int where 0 <= it < square_count

// Says something of each square.
pub type Mask = [Bool; square_count]

// For each square that was reached, a number that's higher than that of the square it was reached
// from. Following the numbers down therefore always leads back to a source.
pub type Trail = [Int?; square_count]

pub spec fn share_a_side(a: Int, b: Int) -> Bool {
  (a / columns == b / columns and (a == b + 1 or b == a + 1))
    or a == b + columns
    or b == a + columns
}

// Every square on the trail is open, and is a source or was reached from an earlier one beside it.
pub spec fn leads_back(trail: Trail, sources: Mask, open: Mask) -> Bool {
  every square in 0..square_count {
    if trail[square] is some(step) {
      open[square]
        and step >= 0
        and (sources[square] or any from in 0..square_count {
          share_a_side(square, from) and trail[from] is some(earlier) and earlier < step
        })
    }
  }
}

// The trail takes in every open square that's a source or is beside the trail.
pub spec fn goes_all_the_way(trail: Trail, sources: Mask, open: Mask) -> Bool {
  every square in 0..square_count {
    if open[square] and trail[square] is none {
      not sources[square] and not is_beside(trail, square)
    }
  }
}

pub spec fn is_beside(trail: Trail, square: Int) -> Bool {
  any other in 0..square_count { share_a_side(square, other) and trail[other] is not none }
}

// Returns a square that's on the trail and beside this one.
pub fn way_in(trail: Trail, square: Square) -> Square? {
  claim if result is some(from) { share_a_side(square, from) and trail[from] is not none }
  claim if result is none { not is_beside(trail, square) }

  column = square % columns
  if square >= columns and trail[square - columns] is not none { return square - columns }
  if column > 0 and trail[square - 1] is not none { return square - 1 }
  if column < columns - 1 and trail[square + 1] is not none { return square + 1 }
  if square + columns < square_count and trail[square + columns] is not none {
    return square + columns
  }

  none
}

// Finds the open squares that can be reached from an open source, through other open squares.
pub fn spread(sources: Mask, open: Mask) -> Trail {
  claim leads_back(result, sources, open)
  claim goes_all_the_way(result, sources, open)

  var trail: Trail = [none; square_count], step = 0
  loop {
    invariant leads_back(trail, sources, open) and step >= 0
    invariant every at in 0..square_count {
      if trail[at] is some(earlier) { earlier < step }
    }

    steps_before = step
    for square in 0..square_count {
      invariant leads_back(trail, sources, open) and step >= steps_before

      invariant if step == steps_before {
        every at in 0..square {
          if open[at] and trail[at] is none { not sources[at] and not is_beside(trail, at) }
        }
      }

      if not open[square] or trail[square] is not none { continue }
      if sources[square] or way_in(trail, square) is not none {
        trail[square] = step
        step += 1
      }
    }

    if step == steps_before { return trail }
  }
}

// Builds a mask by asking about each square.
pub fn mask(holds: fn(Square) -> Bool) -> Mask {
  claim every square in 0..square_count { result[square] == holds(square) }

  var answers = [false; square_count]
  for square in 0..square_count { answers[square] = holds(square) }
  answers
}

// Squares in the order that they're crossed.
pub spec data Route { squares: List<Square> }

pub spec fn Route.is_unbroken(self) -> Bool {
  @squares.size > 0
    and every at in 1..@squares.size { share_a_side(@squares[at], @squares[at - 1]) }
}

// The route starts at a source and gets to `end` over open squares alone.
pub spec fn Route.leads_to(self, end: Square, sources: Mask, open: Mask) -> Bool {
  @is_unbroken()
    and sources[@squares[0]]
    and @squares[@squares.size - 1] == end
    and every square in @squares { open[square] }
}

pub spec fn has_route(end: Square, sources: Mask, open: Mask) -> Bool {
  any route: Route { route.leads_to(end, sources, open) }
}

// Between them, the claims on `spread` say that it reaches just the squares that a route leads to.
pub proof fn reached_just_by_routes(trail: Trail, sources: Mask, open: Mask) {
  require leads_back(trail, sources, open), goes_all_the_way(trail, sources, open)
  claim every square in 0..square_count {
    (trail[square] is not none) == has_route(square, sources, open)
  }

  prove every square in 0..square_count {
    if trail[square] is not none { has_route(square, sources, open) }
  } by {
    trace_back(trail, square, sources, open)
  }
}

// Following a trail's numbers down gives a route.
proof fn trace_back(trail: Trail, end: Square, sources: Mask, open: Mask) {
  require leads_back(trail, sources, open), trail[end] is not none
  decreases trail[end] else 0
  claim has_route(end, sources, open)

  if sources[end] {
    prove Route { squares: [end] }.leads_to(end, sources, open)
    return
  }

  prove every from in 0..square_count {
    if share_a_side(end, from) and trail[from] is some(earlier) and earlier < (trail[end] else 0) {
      has_route(end, sources, open)
    }
  } by {
    trace_back(trail, from, sources, open)
    prove every route: Route {
      if route.leads_to(from, sources, open) { has_route(end, sources, open) }
    } by {
      prove Route { squares: route.squares + [end] }.leads_to(end, sources, open)
    }
  }
}
