// What a night does to the guests, and what they pay when they leave.
import ./grid { Trail }
import ./ground { HighWater, Impact }
import ./parties { Kind }
import ./pitches { Site }
import ./register { Booking, Register }
import ./reviews { Ending, Review }
import ./weather { Night }

// How one party's night went. `booking` already has the night counted in its visit.
pub data Sleep { booking: Booking, impact: Impact, kept_awake_by: List<Text> }

pub fn keeps_awake(noisy: Kind, sleeper: Kind) -> Bool {
  noisy.habit is :loud and sleeper.habit is :light_sleeper
}

spec fn is_charged_for(night: Night, before: Booking, after: Booking) -> Bool {
  before.party.stay.last < night
    or after.owed_on(night + 1) == before.owed_on(night) + before.charge_for(night)
}

pub fn sleep(booking: Booking, book: Register, night: Night, high_water: HighWater) -> Sleep {
  claim result.booking == Booking { ..booking, visit: result.booking.visit }
  claim result.impact == high_water.impact(booking.site)
  claim if booking.party.stay.includes(night) { is_charged_for(night, booking, result.booking) }
  claim result.booking.visit.grievances.include(booking.visit.grievances)

  kind = booking.party.kind
  impact = high_water.impact(booking.site)
  kept_awake_by = book.neighbors(booking.party, booking.site, parties.Stay {
    first: night,
    last: night,
  })
    .filter(other => keeps_awake(other.party.kind, kind))
    .map(other => other.party.name)

  var visit = booking.visit
  if not kept_awake_by.is_empty() { visit.grievances.noisy_nights += 1 }
  if impact is :cut_off and not kind.wades { visit.grievances.cut_off_nights += 1 }
  if not kind.wish.is_met_by(booking.site.first.area) { visit.grievances.missed_wish = true }

  // A party that was moved to cheaper ground pays that ground's price.
  visit.discount += booking.rate - booking.rate_on(booking.site)
  Sleep { booking: Booking { ..booking, visit }, impact, kept_awake_by }
}

// The pounds that it costs to replace the gear on one flooded pitch.
pub const damages_per_pitch = 100

// The party pays `paid`, and the campground pays it `damages`.
pub data Departure { booking: Booking, ending: Ending, paid: Int, damages: Int, review: Review }

pub spec fn is_under_water(site: Site, water: Trail) -> Bool {
  water[site.first.square] is not none or water[site.last.square] is not none
}

// This is the right bill for a party that had this booking in the evening, and leaves in the
// morning.
pub spec fn Departure.settles_night(self, booking: Booking, night: Night, water: Trail) -> Bool {
  if is_under_water(booking.site, water) {
    @ending is :soaked and @paid == 0 and @damages == 100 * booking.party.kind.width
  } else {
    @ending is :finished
      and @paid == booking.owed_on(night) + booking.charge_for(night)
      and @damages == 0
  }
}

pub spec fn Departure.reviews_all_of(self, earlier: Booking) -> Bool {
  @booking.visit.grievances.include(earlier.visit.grievances)
    and @review.stars == reviews.stars(@booking.visit.grievances, @ending)
}

// Settles up with a party that leaves on this day. The day after the season's last night counts.
pub fn check_out(booking: Booking, ending: Ending, day: Int) -> Departure {
  require day <= booking.party.stay.last + 1

  // Nobody pays more than they were quoted, or pays for a wet sleeping bag.
  claim result.paid <= booking.rate * booking.party.stay.nights()
  claim if ending is :soaked { result.paid == 0 }

  // Anyone else pays just what they owe.
  claim if ending is not :soaked { result.paid == booking.owed_on(day) }

  nights_slept = max(day - booking.party.stay.first, 0)
  paid = if ending is :soaked { 0 } else { booking.rate * nights_slept - booking.visit.discount }
  damages = if ending is :soaked { damages_per_pitch * booking.party.kind.width } else { 0 }
  review = reviews.write_review(booking.party.name, booking.visit.grievances, ending)
  Departure { booking, ending, paid, damages, review }
}

// Says how a stay ends after this night, if it does.
pub fn Sleep.ending(self, night: Night) -> Ending? {
  if @impact is :flooded { return :soaked }
  if night == @booking.party.stay.last { :finished } else { none }
}

pub data Aftermath { sleeps: List<Sleep>, departures: List<Departure> }

// Each party that has gone from the register is listed once, and nobody else is.
pub spec fn lists_who_left(departures: [Departure], before: Register, after: Register) -> Bool {
  every name: Text {
    has_left = before.bookings.has(name) and not after.bookings.has(name)
    departures.count(left => left.booking.party.name == name) == if has_left { 1 } else { 0 }
  }
}

// Each party that was in camp is listed, on its own site.
pub spec fn lists_who_slept(sleeps: [Sleep], evening: Register, night: Night) -> Bool {
  every _, booking in evening.bookings {
    if booking.party.stay.includes(night) {
      any slept in sleeps {
        slept.booking.party == booking.party and slept.booking.site == booking.site
      }
    }
  }
}

// Puts everyone who's in camp through the night, and checks out those who leave in the morning.
pub fn pass(edit book: Register, night: Night, high_water: HighWater) -> Aftermath {
  // A party loses its booking only if its stay is over, or it was there when its site flooded.
  claim every name, before in old book.bookings {
    if book.bookings.get(name) is some(after) {
      after == Booking { ..before, visit: after.visit }
    } else {
      before.party.stay.last == night
        or (before.party.stay.includes(night) and high_water.impact(before.site) is :flooded)
    }
  }

  claim every name, _ in book.bookings { (old book.bookings).has(name) }

  // Each such party does leave.
  claim every name, before in old book.bookings {
    if before.party.stay.last == night
        or (before.party.stay.includes(night) and high_water.impact(before.site) is :flooded) {
      not book.bookings.has(name)
    }
  }

  claim lists_who_left(result.departures, old book, book)

  claim every slept in result.sleeps { slept.impact == high_water.impact(slept.booking.site) }

  claim lists_who_slept(result.sleeps, old book, night)

  // Nobody whose site flooded is charged.
  claim every departure in result.departures {
    if high_water.impact(departure.booking.site) is :flooded { departure.paid == 0 }
  }

  // The night goes on the bill of each party that stays.
  claim every name, after in book.bookings {
    (old book.bookings).get(name) is some(before) and is_charged_for(night, before, after)
  }

  // One that leaves pays that bill, unless it was flooded.
  claim every left in result.departures {
    (old book.bookings).get(left.booking.party.name) is some(before)
      and left.settles_night(before, night, high_water.water)
  }

  // The night only adds to a party's grievances, and its review goes by all of them.
  claim every name, before in old book.bookings {
    if book.bookings.get(name) is some(after) {
      after.visit.grievances.include(before.visit.grievances)
    }
  }

  claim every left in result.departures {
    (old book.bookings).get(left.booking.party.name) is some(before) and left.reviews_all_of(before)
  }

  // Everyone's night is judged against the evening's register, so that a party which leaves in the
  // morning has still disturbed its neighbors.
  evening = book
  var aftermath = Aftermath { sleeps: [], departures: [] }
  for name, booking in evening.bookings {
    invariant every other, before in _rest { book.bookings.get(other) == before }
    invariant every other, after in book.bookings {
      _rest.has(other)
        or (evening.bookings.get(other) is some(before) and is_charged_for(night, before, after))
    }

    // A party is checked out in the same step that takes it off the register.
    invariant lists_who_left(aftermath.departures, evening, book)

    if not booking.party.stay.includes(night) { continue }
    slept = sleep(booking, evening, night, high_water)
    if slept.ending(night) is some(ending) {
      aftermath.departures.push(check_out(slept.booking, ending, night + 1))
      book.remove(name)
    } else {
      book.set_visit(name, slept.booking.visit)
    }

    aftermath.sleeps.push(slept)
  }

  aftermath
}
