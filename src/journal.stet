// A season as its seed and the changes that the player has made. That's enough to play it again,
// and gives away nothing that the screens haven't shown.
import bytes { Bytes }
import ./commands { Command }
import ./game { Game, Report }
import ./ground { Dip }
import ./pitches { Site }
import ./session { Reply, Session }

// What one command did to the season. One that needed a `yes` is one change, and so is a swap.
pub type Change =
  | booked(Site)
  | turned_away
  | moved(name: Text, Site)
  | canceled(name: Text)
  | laid(Dip)
  | lifted(Dip)
  | night_passed
  | swapped(first: Text, second: Text)

pub Change is Bytes { is_saved = true }

pub data Journal { seed: u32, changes: List<Change> = [] }

// The change that a reply tells of, if any.
pub fn change_in(reply: Reply) -> Change? {
  match reply {
    :booked(booking) => :booked(booking.site)
    :turned_away(_) => :turned_away
    :moved(booking) => :moved(booking.party.name, booking.site)
    :swapped(first, second) => :swapped(first.party.name, second.party.name)
    :canceled(departure) => :canceled(departure.booking.party.name)
    :laid(dip) => :laid(dip)
    :lifted(dip) => :lifted(dip)
    :morning(_) => :night_passed
    :page(_) | :options(_) | :caution(_) | :refused(_) | :nothing_to_confirm => none
    :save(_) | :quit => none
  }
}

// A season, and its latest morning report.
pub data Progress { season: Game, report: Report? = none }

// Makes a change again. The player saw any caution the first time.
fn Progress.redo(edit self, change: Change) {
  // A move goes through without being held back, and does nothing else.
  spec before = old @season
  claim if succeeds
      and change is :moved(name, site)
      and before.register.bookings.get(name) is some(was) {
    @season.register.bookings.get(name) is some(after)
      and (after.party, after.site) == (was.party, site)
      and @season.follows_moves(before, [after])
  }

  match change {
    :booked(site) => {
      seen = @season.caller().map(party => @season.caution(party, site))
      _ = @season.accept(site, seen)
    }
    :turned_away => _ = @season.turn_away()
    :moved(name, site) => {
      seen = @season.caution(@season.booking_of(name).party, site)
      _placing = @season.move(name, site, seen)
      prove _placing is :placed(_)
      prove if _placing is :placed(booking) { @season.follows_moves(before, [booking]) }
      prove if _placing is :placed(booking) and before.register.bookings.has(name) {
        booking.party.name == name
      }

      prove if _placing is :placed(booking) and @season.register.bookings.get(name) is some(after) {
        after == booking
      }

      prove if _placing is :placed(booking) and @season.register.bookings.get(name) is some(after) {
        identical([after], [booking])
      }
    }
    :swapped(first, second) => {
      seen = @season.swap_caution(@season.booking_of(first), @season.booking_of(second))
      _ = @season.swap(first, second, seen)
    }
    :canceled(name) => _ = @season.cancel(name)
    :laid(dip) => @season.lay_duckboard(dip)
    :lifted(dip) => @season.lift_duckboard(dip)
    :night_passed => @report = @season.pass_night()
  }
}

// Returns none if one of the changes couldn't have been made.
pub fn Journal.replay(self) -> Progress? {
  var progress = Progress { season: Game.new(@seed) }
  for change in @changes {
    progress.redo(change) catch _ { return none }
  }

  progress
}

// Gives a command in one season, and redoes what the journal would have of it in a copy. The game
// never calls this, which is here for its claims.
pub fn handle_and_redo(edit playing: Session, edit replayed: Progress, command: Command) -> Reply {
  proved require identical(replayed.season, playing.game)

  // Every change can be redone, and the journal misses nothing, not even a secret.
  claim succeeds and identical(replayed.season, playing.game)
  claim if succeeds {
    replayed.report == if result is :morning(report) { report } else { old replayed.report }
  }

  // Typing `call` leaves just the session that resuming does.
  claim if command is :look(:call) { identical(playing, Session.new(old replayed.season)) }

  reply = playing.handle(command)
  prove if reply is :moved(booking) {
    replayed.season.booking_of(booking.party.name) returns found and found.party == booking.party
  }

  prove if reply is :swapped(first, second) {
    replayed.season.booking_of(first.party.name) returns one
      and replayed.season.booking_of(second.party.name) returns other
      and one.party == first.party
      and other.party == second.party
  }

  if change_in(reply) is some(change) {
    replayed.redo(change) catch refusal {
      prove reply is not :turned_away(_)
      prove reply is not :canceled(_)
      prove reply is not :booked(_)
      prove reply is not :moved(_)
      prove reply is not :swapped(_, _)
      fail refusal
    }
  }

  // The search is only short enough if it takes the replies one at a time.
  spec agree = identical(replayed.season, playing.game)
  prove if change_in(reply) is none { agree }
  prove if reply is :laid(_) | :lifted(_) { agree }
  prove if reply is :turned_away(_) { agree }
  prove if reply is :canceled(_) { agree }
  prove if reply is :booked(_) { agree }
  spec before = old replayed.season
  spec redone = replayed.season.register.bookings
  prove if reply is :moved(booking) { replayed.season.register.has_on(booking.party, booking.site) }
  prove if reply is :moved(_) { agree } by {
    if reply is :moved(booking) and redone.get(booking.party.name) is some(again) {
      prove replayed.season.follows_moves(before, [again])
      game.moves_can_be_redone(before, replayed.season, [again], playing.game, [booking])
    }
  }

  prove if reply is :swapped(first, second) {
    replayed.season.register.has_on(first.party, first.site)
      and replayed.season.register.has_on(second.party, second.site)
  }

  prove if reply is :swapped(_, _) { agree } by {
    if reply is :swapped(first, second)
        and redone.get(first.party.name) is some(one)
        and redone.get(second.party.name) is some(other) {
      prove replayed.season.follows_moves(before, [one, other])
      game.moves_can_be_redone(before, replayed.season, [one, other], playing.game, [first, second])
    }
  }

  reply
}
