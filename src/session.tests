import ./commands { parse }
import ./fixtures
import ./game { staged }

// A season whose first caller is cautioned about the site that's returned with it.
fn cautioned() -> (Session, Site) {
  for seed in u32(1)..100 {
    season = Game.new(seed)
    party = season.caller() else continue
    for site in pitches.sites_of_width(party.kind.width) {
      var session = Session.new(season)
      if session.handle(:book(site)) is :caution(_) { return (session, site) }
    }
  }

  panic("no season opens with a caution")
}

test "yes accepts the booking that was just cautioned, once" {
  (start, site) = cautioned()
  var session = start
  expect session.handle(:confirm) is :booked(booking) and booking.site == site
  expect session.handle(:confirm) == :nothing_to_confirm
}

test "asking again only repeats the caution" {
  (start, site) = cautioned()
  var session = start
  expect session.handle(:book(site)) is :caution(_)
}

test "any other command in between withdraws the caution" {
  var session = cautioned().0
  _ = session.handle(parse(each("map", "no", "lay 3", "refuse", "night", "save Dunes")))
  expect session.handle(:confirm) == :nothing_to_confirm
  expect session.game.register.bookings.is_empty()
}

test "yes confirms a cautioned move, and leaves the caller waiting" {
  (start, site) = cautioned()
  var session = start
  party = session.game.caller() else panic("someone was cautioned")
  high_ground = pitches.sites_of_width(party.kind.width).last() else panic("there are sites")
  expect session.handle(:book(high_ground)) is :booked(_)
  next_caller = session.game.caller()
  expect session.handle(:move(party.name, site)) is :caution(_)
  expect session.handle(:confirm) is :moved(booking) and booking.site == site
  expect session.game.caller() == next_caller
}

test "nothing that's done during a call loses that caller or the next" {
  var session =
    Session.new(staged([], ["Ito", "Kim", "Lund"].map(name => fixtures.party(name, :couple, 1, 2))))
  for line in ["book I", "lay 3", "lift 3", "move Ito J", "cancel Ito", "night", "yes"] {
    _ = session.handle(parse(line))
  }

  for name in ["Kim", "Lund"] {
    expect session.handle(:refuse) is :turned_away(caller) and caller.name == name
  }
}
