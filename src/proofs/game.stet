// Lemmas for the proofs that a season keeps its secrets, and that its changes can be redone.
part of game

// The two seasons agree on all that the player may know. They can differ in the real ground, the
// real wind, later forecasts, and who and how many are still to call.
pub spec fn Game.looks_like(self, other: Game) -> Bool {
  @today == other.today
    and @is_over == other.is_over
    and @survey == other.survey
    and @duckboards == other.duckboards
    and identical(@register, other.register)
    and @reviews == other.reviews
    and @takings == other.takings
    and @moves_today == other.moves_today
    and @waiting.first() == other.waiting.first()
    and @fate.weather.looks_like(other.fate.weather, @today)
}

pub proof fn predictions_give_nothing_away(season: Game, other: Game) {
  require season.looks_like(other)
  claim season.predictions == other.predictions
  claim season.outlook() == other.outlook()
}

// What moves leave depends on nothing but the season before them and the new bookings.
pub proof fn same_moves_same_season(
  one: Game,
  one_before: Game,
  other: Game,
  other_before: Game,
  moved: [Booking],
) {
  require one.follows_moves(one_before, moved) and other.follows_moves(other_before, moved)
  claim if one_before.looks_like(other_before) { one.looks_like(other) }
  claim if identical(one_before, other_before) { identical(one, other) }

  // `follows_moves` gives the register's entries and their order, but `identical` also covers its
  // Map's hash table, which no code can see. This assumes Stet's model of Maps, in which two with
  // the same entries in the same order are identical. Every proof that uses this lemma rests on
  // that, and README.md lists them.
  maps_go_by_entries()
  if identical(one_before.register, other_before.register) {
    (these, those) = (one.register.bookings.entry_list(), other.register.bookings.entry_list())
    prove these.size == those.size
    prove every at in 0..these.size { these[at].key == those[at].key }
    prove every at in 0..these.size { these[at] == those[at] }
    prove these == those
    prove identical(one.register, other.register)
  }
}

// Moving the same parties to the same sites, from the same season, always has the same outcome.
pub proof fn moves_can_be_redone(
  before: Game,
  one: Game,
  moved: [Booking],
  other: Game,
  other_moved: [Booking],
) {
  require one.follows_moves(before, moved) and other.follows_moves(before, other_moved)
  require moved.size == other_moved.size
  require every at, after in moved {
    after.party == other_moved[at].party and after.site == other_moved[at].site
  }

  claim identical(one, other)

  same_moves_same_season(one, before, other, before, moved)
}
