// The book of who holds which ground, on which nights.
import ./parties { Party, Stay }
import ./pitches { Pitch, Site }
import ./reviews { Grievances }

// What has happened to a party since it booked. `discount` is the pounds to take off its bill.
pub data Visit { grievances: Grievances = Grievances {}, discount: Size = 0 }

// `rate` is the price of a night, as it was quoted.
pub data Booking { party: Party, site: Site, rate: Size, visit: Visit = Visit {} }

pub fn Booking.is_in_the_way(self, site: Site, stay: Stay) -> Bool {
  @site.overlaps(site) and @party.stay.overlaps(stay)
}

// What a night on this site would cost the party. A move can lower its price, but never raise it.
pub fn Booking.rate_on(self, site: Site) -> Int { min(Int(@rate), @party.kind.price_of(site)) }

// What the party has run up by the morning of this day.
pub spec fn Booking.owed_on(self, day: Int) -> Int {
  @rate * max(day - @party.stay.first, 0) - @visit.discount
}

// Each night of a stay costs the lower of the quote and the price of the site that it's spent on.
pub spec fn Booking.charge_for(self, night: Int) -> Int {
  if @party.stay.first <= night <= @party.stay.last {
    min(Int(@rate), @party.kind.share_of_list_price(@site))
  } else {
    0
  }
}

// This is the `earlier` booking after one move on this day, and at no other cost.
pub spec fn Booking.is_one_move_from(self, earlier: Booking, day: Int) -> Bool {
  (now, was) = (@visit.grievances, earlier.visit.grievances)
  nights_slept = max(day - earlier.party.stay.first, 0)
  self == Booking { ..earlier, site: @site, visit: Visit { ..earlier.visit, grievances: now } }
    and now.moves_before_arrival
      == was.moves_before_arrival + (if nights_slept == 0 { 1 } else { 0 })
    and now.moves_after_pitching
      == was.moves_after_pitching + (if nights_slept > 0 { 1 } else { 0 })
    and now.noisy_nights == was.noisy_nights
    and now.cut_off_nights == was.cut_off_nights
    and now.missed_wish == was.missed_wish
}

pub spec fn holds(booking: Booking, pitch: Pitch, night: Int) -> Bool {
  (booking.site.first == pitch or booking.site.last == pitch)
    and booking.party.stay.first <= night <= booking.party.stay.last
}

// The bookings are kept by the party's name, until the party leaves.
pub type Register { pub readonly bookings: Map<Text, Booking> = Map() }
  claim every name, booking in @bookings { booking.party.name == name }
  claim every name, booking in @bookings {
    every other_name, other in @bookings {
      name == other_name or not other.is_in_the_way(booking.site, booking.party.stay)
    }
  }

pub proof fn no_two_parties_hold_the_same_ground(register: Register, pitch: Pitch, night: Int) {
  claim every name, booking in register.bookings {
    every other_name, other in register.bookings {
      if holds(booking, pitch, night) and holds(other, pitch, night) { name == other_name }
    }
  }
}

pub spec fn Register.has(self, booking: Booking) -> Bool {
  @bookings.get(booking.party.name) == booking
}

pub spec fn Register.has_on(self, party: Party, site: Site) -> Bool {
  @bookings.get(party.name) is some(booking) and booking.party == party and booking.site == site
}

pub spec fn Register.has_elsewhere(self, party: Party, site: Site) -> Bool {
  @bookings.get(party.name) is some(booking) and booking.party == party and booking.site != site
}

// No booking has been added, changed or removed since `before`, except under these names.
pub spec fn Register.differs_only_in(self, names: [Text], before: Register) -> Bool {
  // With `names.has(other)`, the search for `Session.handle`'s proofs is too long.
  every other: Text {
    (any name in names { name == other }) or @bookings.get(other) == before.bookings.get(other)
  }
}

pub fn Register.new() -> Register { Register {} }

// Returns another party's booking that keeps this party off the site. A `partner` that's moving at
// the same time doesn't count.
pub fn Register.obstacle(self, party: Party, site: Site, partner: Party? = none) -> Booking? {
  claim (result is none) == every name, booking in @bookings {
    name == party.name or booking.party == partner or not booking.is_in_the_way(site, party.stay)
  }

  for name, booking in @bookings {
    if name == party.name or booking.party == partner { continue }
    if booking.is_in_the_way(site, party.stay) { return booking }
  }

  none
}

// Writes a booking in, in place of any that its party has already.
pub fn Register.put(edit self, booking: Booking) {
  proved require @obstacle(booking.party, booking.site) is none
  claim @has(booking)
  claim @differs_only_in([booking.party.name], old self)
  claim if (old @bookings).has(booking.party.name) { @bookings.keys() == (old @bookings).keys() }

  @bookings[booking.party.name] = booking
}

// Rewrites two bookings at once, so that each can take ground that the other is giving up.
pub fn Register.put_both(edit self, first: Booking, second: Booking) {
  proved require @bookings.has(first.party.name) and @bookings.has(second.party.name)
  proved require first.party.name != second.party.name
  proved require @obstacle(first.party, first.site, second.party) is none
  proved require @obstacle(second.party, second.site, first.party) is none
  proved require not first.is_in_the_way(second.site, second.party.stay)
  claim @has(first) and @has(second)
  claim @differs_only_in([first.party.name, second.party.name], old self)
  claim @bookings.keys() == (old @bookings).keys()

  @bookings[first.party.name] = first
  @bookings[second.party.name] = second
}

pub fn Register.set_visit(edit self, name: Str, visit: Visit) {
  edit booking = @bookings.get(name) else panic("only a party in the register has a visit")
  booking.visit = visit
}

pub fn Register.remove(edit self, name: Str) {
  claim not @bookings.has(name)
  claim @differs_only_in([name], old self)

  _ = @bookings.swap_remove(name)
}

// The bookings, by arrival and then by site.
pub fn Register.in_order(self) -> List<Booking> {
  @bookings.values().sorted_by(booking => (booking.party.stay.first, Int(booking.site.first)))
}

// The parties next door to a site on any night of a stay.
pub fn Register.neighbors(self, party: Party, site: Site, stay: Stay) -> List<Booking> {
  @in_order().filter(
    other => other.party.name != party.name
      and other.site.is_next_to(site)
      and other.party.stay.overlaps(stay)
  )
}
