import ./commands { parse }
import ./fixtures
import ./game { staged, with_later_secrets_of, with_secrets_of }
import ./random_play { Turn, each_turn }
import ./screens { show }

// A season whose first caller is cautioned about the site that's returned with it.
fn cautioned() -> (Session, Site) {
  for seed in u32(1)..100 {
    season = Game.new(seed)
    party = season.caller() else continue
    for site in pitches.sites_of_width(party.kind.width) {
      var session = Session.new(season)
      if session.handle(:book(site)) is :caution(_) { return (session, site) }
    }
  }

  panic("no season opens with a caution")
}

test "yes accepts the booking that was just cautioned, once" {
  (start, site) = cautioned()
  var session = start
  expect session.handle(:confirm) is :booked(booking) and booking.site == site
  expect session.handle(:confirm) == :nothing_to_confirm
}

test "asking again only repeats the caution" {
  (start, site) = cautioned()
  var session = start
  expect session.handle(:book(site)) is :caution(_)
}

test "any other command in between withdraws the caution" {
  var session = cautioned().0
  _ = session.handle(parse(each("map", "no", "lay 3", "refuse", "night", "save Dunes")))
  expect session.handle(:confirm) == :nothing_to_confirm
  expect session.game.register.bookings.is_empty()
}

test "yes confirms a cautioned move, and leaves the caller waiting" {
  (start, site) = cautioned()
  var session = start
  party = session.game.caller() else panic("someone was cautioned")
  high_ground = pitches.sites_of_width(party.kind.width).last() else panic("there are sites")
  expect session.handle(:book(high_ground)) is :booked(_)
  next_caller = session.game.caller()
  expect session.handle(:move(party.name, site)) is :caution(_)
  expect session.handle(:confirm) is :moved(booking) and booking.site == site
  expect session.game.caller() == next_caller
}

test "nothing that's done during a call loses that caller or the next" {
  var session =
    Session.new(staged([], ["Ito", "Kim", "Lund"].map(name => fixtures.party(name, :couple, 1, 2))))
  for line in ["book I", "lay 3", "lift 3", "move Ito J", "cancel Ito", "night", "yes"] {
    _ = session.handle(parse(line))
  }

  for name in ["Kim", "Lund"] {
    expect session.handle(:refuse) is :turned_away(caller) and caller.name == name
  }
}

// The lines of any caution that come before "Type `yes`", and the reply once it's been confirmed.
fn insist(edit playing: Session, line: Str) -> (List<Text>, Reply) {
  reply = playing.handle(parse(line))
  if reply is not :caution(_) { return ([], reply) }
  lines = show(reply, playing.game).lines().map(each => "{each}")
  (copy lines[..lines.size - 1], playing.handle(:confirm))
}

// What `move` makes of giving a party its partner's site, with the partner out of the way.
fn move_alone(playing: Session, mover: Booking, partner: Booking) -> (List<Text>, Reply) {
  var trial = playing
  _ = trial.handle(:cancel(partner.party.name))
  insist(edit trial, "move {mover.party.name} {partner.site.name()}")
}

fn expect_swap_is_two_moves(playing: Session, first: Booking, second: Booking) {
  var trial = playing
  (warned, reply) = insist(edit trial, "swap {first.party.name} {second.party.name}")
  match (move_alone(playing, first, second), move_alone(playing, second, first)) {
    ((first_warned, :moved(first_after)), (second_warned, :moved(second_after))) => {
      expect reply == :swapped(first_after, second_after) and warned == first_warned + second_warned
      var bookings = playing.game.register.bookings
      for after in [first_after, second_after] { bookings[after.party.name] = after }
      expect trial.game.register.bookings == bookings
    }
    else => expect reply is :refused(_) and warned.is_empty() and trial.game == playing.game
  }
}

test "in any season, a swap does just what its two moves would, or nothing" (seed: u32) {
  set_time_limit(120s)
  each_turn(seed, (Turn { playing, .. }, edit rng) => {
    booked = playing.game.register.in_order()
    if rng.chance(0.2) and rng.choice(booked) is some(first) {
      for second in booked { expect_swap_is_two_moves(playing, first, second) }
    }
  })
}

test "in any season, a command gets the same answer whatever the secrets are" (seed: u32) {
  set_time_limit(120s)
  var before = Game.new(seed)
  each_turn(seed, (Turn { command, reply, playing }, edit rng) => {
    other_seed = u32(rng.below(1000))
    if reply is :morning(report) {
      var twin = with_later_secrets_of(before, other_seed)
      expect twin.pass_night() == report
    } else if command is not :confirm {  // A new session has no caution to confirm.
      var twin = Session.new(with_secrets_of(before, other_seed))
      expect twin.handle(command) == reply
    }

    expect show(reply, with_secrets_of(playing.game, other_seed)) == show(reply, playing.game)
    before = playing.game
  })
}
