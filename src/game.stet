// A season at the campground, and everything that the player can do in it.
part proofs/game

import random
import ./grid
import ./ground { Dip, Ground }
import ./night { Departure, Sleep }
import ./parties { Party, Stay }
import ./pitches { Site }
import ./register { Booking, Register }
import ./reviews { Luck, Rating, Review }
import ./survey { Correction, Outlook, Warning }
import ./weather { Night, Prediction, Surge, Weather, season_nights }

// All of a season's chance is drawn at the start, so nothing that the player does can shift it.
// The player only learns it from the telephone and the morning reports.
data Fate { ground: Ground, weather: Weather, callers: List<List<Party>>, luck: List<Luck> }

pub data Move { name: Text, from: Site, to: Site, had_pitched: Bool }

pub type Game {
  fate: Fate,
  pub readonly today: Night = 1,
  pub readonly is_over: Bool = false,
  pub readonly survey: Ground,
  pub readonly duckboards: List<Dip> = [],
  pub readonly register: Register = Register.new(),
  pub readonly reviews: List<Review> = [],
  pub readonly takings: Int = 0,
  predictions: List<Prediction>,  // Issued each morning, so that no screen has to read `fate`.
  moves_today: List<Move> = [],
  waiting: List<Party> = [],  // Today's callers who haven't had an answer, in order.
}
  // There are never more than three duckboards down, or two on one dip.
  claim @duckboards.size <= 3
  claim every dip in @duckboards { @duckboards.count_of(dip) == 1 }
  // The survey is at most 12 cm out, as the rules page says, and the predictions are never stale.
  claim @survey.is_within(12, @fate.ground) and @survey.has_same_sea(@fate.ground)
  claim @predictions == @fate.weather.predictions(@today)
  // Nobody calls about a night that has passed.
  claim parties.call_in_time(@fate.callers)
  claim every party in @waiting { party.stay.first >= @today and not @is_over }
  // No booking outlives its stay, so everyone has left by the end of the season.
  claim every _, booking in @register.bookings {
    booking.party.stay.last >= @today and not @is_over
  }
  // Each party has as many pitches as it needs, and no discount takes its bill below nothing.
  claim every _, booking in @register.bookings { booking.site.width() == booking.party.kind.width }
  claim every _, booking in @register.bookings { booking.owed_on(@today) >= 0 }
  // No two parties share a name, whether they're booked, waiting or still to call.
  claim parties.have_their_own_names(@fate.callers)
  claim @waiting.all_distinct(party => party.key())
  claim every party in @waiting { not @fate.has_namesake_after(@today, party) }
  claim every name, booking in @register.bookings {
    not @fate.has_namesake_after(@today, booking.party)
      and (every party in @waiting { party.key() != booking.party.key() })
      and every other_name, other in @register.bookings {
        other_name == name or other.party.key() != booking.party.key()
      }
  }

spec fn Fate.has_namesake_after(self, today: Night, party: Party) -> Bool {
  any days_before in today..@callers.size {
    any other in @callers[days_before] { other.key() == party.key() }
  }
}

// Why a command can't be carried out.
pub type Refusal =
  | nobody_is_calling
  | still_calling(Party)
  | season_is_over
  | wrong_width(Party)
  | taken(Booking)
  | no_booking(Text)
  | already_there(Booking)
  | no_spare_duckboard
  | already_boarded(Dip)
  | not_boarded(Dip)

pub fn Game.new(seed: u32) -> Game {
  var rng = random.new(seed)
  fate = Fate {
    ground: Ground.generate(edit rng),
    weather: Weather.generate(edit rng),
    callers: parties.possible_callers(edit rng),
    luck: List.filled_by(season_nights, _ => rng.below(10)),
  }

  var game = Game {
    fate,
    survey: survey.rough_survey(fate.ground, edit rng),
    predictions: fate.weather.predictions(1),
  }

  game.waiting = game.todays_callers()
  game
}

fn Game.todays_callers(self) -> List<Party> {
  calls = reviews.calls_in_a_day(@rating(), @fate.luck[@today - 1])
  copy @fate.callers[@today - 1][..calls]
}

pub fn Game.rating(self) -> Rating { reviews.rating(@reviews) }

// The party on the telephone. The player can't see who is behind it.
pub fn Game.caller(self) -> Party? { @waiting.first() }

pub spec fn Game.unanswered(self) -> [Party] { @waiting }

pub fn Game.outlook(self) -> Outlook {
  // Predictions go by the survey, and by the duckboards as they lie.
  claim result.survey == @survey and result.duckboards == @duckboards

  Outlook { survey: @survey, duckboards: @duckboards, predictions: @predictions }
}

// The part of a party's stay that's still to come.
pub fn Game.nights_left(self, party: Party) -> Stay {
  Stay { first: max(party.stay.first, @today), last: party.stay.last }
}

// The trouble that's predicted if a party takes a site.
pub data Caution { party: Party, site: Site, warnings: List<Warning> }

pub fn Game.caution(self, party: Party, site: Site) -> Caution {
  claim result.party == party and result.site == site

  // It lists each night of the stay on which the predicted water floods the site on the survey.
  claim every tonight in @today..=party.stay.last {
    if tonight >= party.stay.first {
      level = @fate.weather.predict(tonight, @today).level()
      water = @survey.flood(level)
      if water[site.first.square] is not none or water[site.last.square] is not none {
        result.warnings.has(Warning { night: tonight, level, impact: :flooded })
      }
    }
  }

  // It lists those on which the path is cut too, and no night that's dry or outside the stay.
  claim every tonight in max(party.stay.first, @today)..=party.stay.last {
    @outlook().impact(site, tonight) is :dry
      or result.warnings.has(@outlook().warning(site, tonight))
  }

  claim every warning in result.warnings {
    warning.night >= @today
      and party.stay.includes(warning.night)
      and @outlook().impact(site, warning.night) is not :dry
  }

  nights = @nights_left(party)
  Caution { party, site, warnings: @outlook().warnings(site, nights.first, nights.last) }
}

// What's predicted for each party of a swap on the other's site. One of them may have no warnings.
pub data SwapCaution { first: Caution, second: Caution }

pub fn Game.swap_caution(self, first: Booking, second: Booking) -> SwapCaution {
  SwapCaution {
    first: @caution(first.party, second.site),
    second: @caution(second.party, first.site),
  }
}

// A caution of either kind.
trait Warns { has_warnings(self) -> Bool }

Caution is Warns {
  fn has_warnings(self) -> Bool { not @warnings.is_empty() }
}

SwapCaution is Warns {
  fn has_warnings(self) -> Bool { @first.has_warnings() or @second.has_warnings() }
}

// Nobody is placed where trouble is predicted until the player has `seen` just that caution.
fn must_hold_back<T: Warns + Equal>(due: T, seen: T?) -> Bool { due.has_warnings() and seen != due }

pub type Placing = placed(Booking) | held_back(Caution)

// The site is the party's size, and no other party holds any of it on the nights that are left.
pub spec fn Game.is_free_for(self, party: Party, site: Site) -> Bool {
  @is_free_apart_from(none, party, site)
}

// The same, except that the party's `partner` in a swap may hold it.
pub spec fn Game.is_free_apart_from(self, partner: Party?, party: Party, site: Site) -> Bool {
  site.width() == party.kind.width and every name, other in @register.bookings {
    name == party.name
      or other.party == partner
      or every tonight in max(party.stay.first, @today)..=party.stay.last {
        not register.holds(other, site.first, tonight)
          and not register.holds(other, site.last, tonight)
      }
  }
}

// Fails if the site won't do for this party at all.
fn Game.check_free(self, party: Party, site: Site, partner: Party? = none) {
  proved require party.stay.last >= @today
  claim succeeds == @is_free_apart_from(partner, party, site)

  // Two stays that overlap share a night that's still to come, since neither has ended.
  prove every _, other in @register.bookings {
    shared = max(max(party.stay.first, other.party.stay.first), @today)
    if other.is_in_the_way(site, party.stay) {
      shared <= party.stay.last
        and (register.holds(other, site.first, shared) or register.holds(other, site.last, shared))
    }
  }

  if site.pitches().size != party.kind.width { fail Refusal.wrong_width(party) }
  if @register.obstacle(party, site, partner) is some(other) { fail Refusal.taken(other) }
}

// Returns the caution that the player still has to see before this party takes this site. Fails if
// the site won't do at all.
fn Game.vet(self, party: Party, site: Site, seen: Caution?) -> Caution? {
  proved require party.stay.last >= @today
  claim succeeds == @is_free_for(party, site)
  claim if succeeds {
    due = @caution(party, site)
    result == if due.warnings.is_empty() or seen == due { none } else { due }
  }

  @check_free(party, site)
  caution = @caution(party, site)
  if must_hold_back(caution, seen) { caution } else { none }
}

pub fn Game.accept(edit self, site: Site, seen: Caution?) -> Placing {
  // It answers one call and adds one booking, or else changes nothing.
  claim if succeeds and result is :placed(booking) {
    due = (old self).caution(booking.party, site)
    (due.warnings.is_empty() or seen == due)
      and old @waiting == [booking.party] + @waiting
      and booking.site == site
      and not (old @register).bookings.has(booking.party.name)
      and @register.has(booking)
      and @register.differs_only_in([booking.party.name], old @register)
  } else {
    identical(self, old self)
  }

  claim succeeds == ((old self).caller() is some(caller) and (old self).is_free_for(caller, site))
  claim if succeeds and result is :held_back(given) { seen != given }

  party = @caller() else fail Refusal.nobody_is_calling
  if @vet(party, site, seen) is some(caution) { return :held_back(caution) }

  booking = Booking { party, site, rate: party.kind.price_of(site) }
  @register.put(booking)
  _ = @waiting.remove(0)
  :placed(booking)
}

pub fn Game.turn_away(edit self) -> Party {
  claim if succeeds { old @waiting == [result] + @waiting } else { @waiting.is_empty() }

  if @waiting.is_empty() { fail Refusal.nobody_is_calling }
  @waiting.remove(0)
}

// Finds a party's booking, however its name is capitalized.
pub fn Game.booking_of(self, name: Str) -> Booking {
  claim if succeeds { @register.bookings.get(result.party.name) == result }

  // A name finds its own party, and never another.
  claim every key, booking in @register.bookings {
    if key.equals_no_case_ascii(name) { succeeds and result == booking }
  }

  claim if succeeds { result.party.name.equals_no_case_ascii(name) }

  for key, booking in @register.bookings {
    if key.equals_no_case_ascii(name) { return booking }
  }

  fail Refusal.no_booking(name)
}

// A party has pitched its tent once it has slept a night.
pub fn Game.has_pitched(self, party: Party) -> Bool { party.stay.first < @today }

// The line in the morning report for a party that's given this booking in place of its own.
spec fn Game.move_to(self, after: Booking) -> Move {
  before = @register.bookings.get(after.party.name) else after
  Move {
    name: after.party.name,
    from: before.site,
    to: after.site,
    had_pitched: after.party.stay.first < @today,
  }
}

// This is the season `before`, except that some parties now have these bookings. Each has been
// charged for one move, and is down for the morning report in this order.
pub spec fn Game.follows_moves(self, before: Game, moved: [Booking]) -> Bool {
  @register.differs_only_in(moved.map(after => after.party.name), before.register)
    and @register.bookings.keys() == before.register.bookings.keys()
    and @moves_today == before.moves_today + moved.map(after => before.move_to(after))
    and identical(self, Game { ..before, register: @register, moves_today: @moves_today })
    and every after in moved {
      @register.has(after)
        and before.register.bookings.get(after.party.name) is some(earlier)
        and after.is_one_move_from(earlier, @today)
    }
}

// A party's booking once it has been moved to this site, and the move for the morning report.
fn Game.plan_move(self, before: Booking, site: Site) -> (Booking, Move) {
  var after = Booking { ..before, site }
  had_pitched = @has_pitched(before.party)
  if had_pitched {
    after.visit.grievances.moves_after_pitching += 1
  } else {
    after.visit.grievances.moves_before_arrival += 1
  }

  (after, Move { name: before.party.name, from: before.site, to: site, had_pitched })
}

// Moves a party for the rest of its stay.
pub fn Game.move(edit self, name: Str, site: Site, seen: Caution?) -> Placing {
  // It moves one party to this site, or else changes nothing.
  claim if succeeds and result is :placed(booking) {
    booking.site == site and @follows_moves(old self, [booking])
  } else {
    identical(self, old self)
  }

  // The player has seen any trouble that's predicted there.
  claim if succeeds and result is :placed(booking) {
    due = (old self).caution(booking.party, site)
    due.warnings.is_empty() or seen == due
  }

  // It goes through just if the site can be had, and any caution has been seen.
  claim if (old self).booking_of(name) returns earlier {
    due = (old self).caution(earlier.party, site)
    if earlier.site == site or not (old self).is_free_for(earlier.party, site) {
      fails
    } else if not due.warnings.is_empty() and seen != due {
      succeeds and result == :held_back(due)
    } else {
      succeeds and result is :placed(booking) and booking.party == earlier.party
    }
  }

  before = @booking_of(name)
  if before.site == site { fail Refusal.already_there(before) }
  if @vet(before.party, site, seen) is some(caution) { return :held_back(caution) }

  (after, move) = @plan_move(before, site)
  @register.put(after)
  @moves_today.push(move)
  :placed(after)
}

pub type Swapping = swapped(first: Booking, second: Booking) | held_back(SwapCaution)

// Their sites differ, and each is free for the other party once its holder has left it.
pub spec fn Game.can_swap(self, first: Booking, second: Booking) -> Bool {
  first.site != second.site
    and @is_free_apart_from(second.party, first.party, second.site)
    and @is_free_apart_from(first.party, second.party, first.site)
}

// Gives each of two parties the other's site, for the rest of its own stay.
pub fn Game.swap(edit self, first_name: Str, second_name: Str, seen: SwapCaution?) -> Swapping {
  // It moves each party to the site that the other had, or else changes nothing.
  claim if succeeds and result is :swapped(first, second) {
    (old @register).has_on(first.party, second.site)
      and (old @register).has_on(second.party, first.site)
      and @follows_moves(old self, [first, second])
  } else {
    identical(self, old self)
  }

  // The player has seen any trouble that's predicted for either.
  claim if succeeds and result is :swapped(first, second) {
    first_due = (old self).caution(first.party, first.site)
    second_due = (old self).caution(second.party, second.site)
    (first_due.warnings.is_empty() and second_due.warnings.is_empty())
      or seen == SwapCaution { first: first_due, second: second_due }
  }

  // It goes through just if both sites can be had, and any caution has been seen.
  claim if (old self).booking_of(first_name) returns first
      and (old self).booking_of(second_name) returns second {
    due = (old self).swap_caution(first, second)
    if not (old self).can_swap(first, second) {
      fails
    } else if due.has_warnings() and seen != due {
      succeeds and result == :held_back(due)
    } else {
      succeeds
        and result is :swapped(one, other)
        and one.party == first.party
        and other.party == second.party
    }
  }

  first = @booking_of(first_name)
  second = @booking_of(second_name)
  if first.site == second.site { fail Refusal.already_there(first) }
  @check_free(first.party, second.site, partner: second.party)
  @check_free(second.party, first.site, partner: first.party)
  caution = @swap_caution(first, second)
  if must_hold_back(caution, seen) { return :held_back(caution) }

  (first_after, first_move) = @plan_move(first, second.site)
  (second_after, second_move) = @plan_move(second, first.site)
  @register.put_both(first_after, second_after)
  @moves_today.append([first_move, second_move])
  :swapped(first_after, second_after)
}

// Ends a booking now. The party pays for any nights that it has slept.
pub fn Game.cancel(edit self, name: Str) -> Departure {
  booking = @booking_of(name)
  departure = night.check_out(booking, :canceled, @today)
  @register.remove(booking.party.name)
  @settle([departure])
  departure
}

pub fn Game.lay_duckboard(edit self, dip: Dip) {
  // A spare duckboard can be laid on any dip that has none.
  claim succeeds == (old @duckboards.size < 3 and not (old @duckboards).has(dip))
  claim if succeeds { @duckboards == old @duckboards + [dip] }

  if @duckboards.has(dip) { fail Refusal.already_boarded(dip) }
  if @duckboards.size >= ground.duckboard_count { fail Refusal.no_spare_duckboard }
  @duckboards.push(dip)
}

pub fn Game.lift_duckboard(edit self, dip: Dip) {
  // Any duckboard can be lifted, and the others stay where they are.
  claim succeeds == (old @duckboards).has(dip)
  claim every other: Dip {
    @duckboards.has(other) == (other != dip and (old @duckboards).has(other))
  }

  at = @duckboards.find(dip) else fail Refusal.not_boarded(dip)
  _ = @duckboards.remove(at)
}

pub data Report {
  night: Night,
  predicted: Int,
  level: Int,
  surge: Surge,
  water: grid.Trail,
  moves: List<Move>,
  sleeps: List<Sleep>,
  departures: List<Departure>,
  corrections: List<Correction>,
}

pub spec fn ends_the_stay(report: Report, booking: Booking) -> Bool {
  is_flooded = night.is_under_water(booking.site, report.water)
  booking.party.stay.last == report.night
    or (booking.party.stay.includes(report.night) and is_flooded)
}

fn Game.settle(edit self, departures: [Departure]) {
  @takings += departures.sum(left => left.paid - left.damages)
  @reviews.append(departures.map(left => left.review))
}

// Lets the tide come in, and opens the next day.
pub fn Game.pass_night(edit self) -> Report {
  claim if old @is_over {
    fails :season_is_over
  } else if (old self).caller() is some(party) {
    fails :still_calling(party)
  } else {
    succeeds
  }

  claim if fails { identical(self, old self) }

  // Just those whose stay is over, or whose site flooded, leave. Each is settled with once.
  claim if succeeds {
    every name, before in (old @register).bookings {
      @register.bookings.has(name) != ends_the_stay(result, before)
    }
  }

  claim if succeeds {
    night.lists_who_left(result.departures, old @register, @register)
      and @takings == old @takings + result.departures.sum(left => left.paid - left.damages)
      and @reviews == old @reviews + result.departures.map(left => left.review)
  }

  claim if succeeds {
    every left in result.departures {
      (old @register).bookings.get(left.booking.party.name) is some(before)
        and left.settles_night(before, result.night, result.water)
        and left.reviews_all_of(before)
    }
  }

  // The rest keep their bookings and their grievances, and have the night put on their bills.
  claim every name, after in @register.bookings {
    (old @register).bookings.get(name) is some(before)
      and after == Booking { ..before, visit: after.visit }
      and after.visit.grievances.include(before.visit.grievances)
      and if succeeds {
        after.owed_on(@today) == before.owed_on(old @today) + before.charge_for(old @today)
      }
  }

  // The night's water is the flood of the real ground, at the level that the sea really reached.
  claim if succeeds {
    result.night == old @today
      and result.level == @fate.weather.on(old @today).level()
      and result.water == @fate.ground.flood(result.level)
  }

  // Each party is cut off or flooded by that water, with the duckboards as they lie.
  claim if succeeds {
    night.lists_who_slept(result.sleeps, old @register, result.night)
  }

  claim if succeeds and @fate.ground.high_water(result.level, @duckboards) returns high_water {
    every slept in result.sleeps { slept.impact == high_water.impact(slept.booking.site) }
  }

  // A correction gives the true height, and only of ground that this water reached.
  claim if succeeds {
    every fix in result.corrections {
      fix.now == @fate.ground.heights[fix.square]
        and fix.now == @survey.heights[fix.square]
        and survey.came_to(result.water, fix.square)
    }
  }

  // The corrected survey has every site faring just as it really did.
  claim if succeeds
      and @survey.high_water(result.level, @duckboards) returns surveyed
      and @fate.ground.high_water(result.level, @duckboards) returns real {
    every site: Site { surveyed.impact(site) == real.impact(site) }
  }

  // The new day's calls go by the rating, with this morning's reviews counted.
  claim if succeeds and not @is_over {
    @today == old @today + 1
      and @waiting.size == reviews.calls_in_a_day(reviews.rating(@reviews), @fate.luck[@today - 1])
  }

  claim if succeeds { @is_over == (old @today == 28) }

  if @is_over { fail Refusal.season_is_over }
  if @caller() is some(party) { fail Refusal.still_calling(party) }

  predicted = @outlook().level(@today)
  tonight = @fate.weather.on(@today)
  level = tonight.level()
  high_water = @fate.ground.high_water(level, @duckboards)
  aftermath = night.pass(edit @register, @today, high_water)

  // Those who are left are the same parties, so they still have their own names.
  prove every name, after in @register.bookings {
    (old @register).bookings.get(name) is some(before) and after.party == before.party
  }

  prove every _, booking in @register.bookings {
    not @fate.has_namesake_after(@today, booking.party)
  }

  prove every name, booking in @register.bookings {
    every other_name, other in @register.bookings {
      other_name == name or other.party.key() != booking.party.key()
    }
  }

  report = Report {
    night: @today,
    predicted,
    level,
    surge: tonight.surge,
    water: high_water.water,
    moves: replace(edit @moves_today, []),
    sleeps: aftermath.sleeps,
    departures: aftermath.departures,
    corrections: survey.read_tidemark(edit @survey, @fate.ground, level, @duckboards),
  }

  if @today == season_nights { @is_over = true } else { @today += 1 }
  @predictions = @fate.weather.predictions(@today)
  @settle(report.departures)
  if not @is_over { @waiting = @todays_callers() }
  report
}
