// The proof that the journal misses nothing. The game never calls these functions, which are here
// for their claims.
part of journal

// `redo`, with the facts about it that `handle_and_redo` would be too slow to find for itself.
fn Progress.redo_with_facts(edit self, change: Change) {
  spec before = old @season

  // Any party can be canceled, or moved to another site that's free.
  claim if change is :canceled(name) and before.register.bookings.has(name) { succeeds }
  claim if change is :moved(name, site) and before.register.bookings.get(name) is some(was) {
    succeeds == (was.site != site and before.is_free_for(was.party, site))
  }

  // A move goes through without being held back, and does nothing else.
  claim if succeeds
      and change is :moved(name, site)
      and before.register.bookings.get(name) is some(was) {
    @season.register.bookings.get(name) is some(after)
      and (after.party, after.site) == (was.party, site)
      and @season.follows_moves(before, [after])
  }

  // So does a swap, just if both sites can be had.
  claim if change is :swapped(name, other_name)
      and before.register.bookings.get(name) is some(first)
      and before.register.bookings.get(other_name) is some(second) {
    succeeds == before.can_swap(first, second)
      and if succeeds {
        @season.register.bookings.get(name) is some(one)
          and @season.register.bookings.get(other_name) is some(other)
          and (one.party, one.site) == (first.party, second.site)
          and (other.party, other.site) == (second.party, first.site)
          and @season.follows_moves(before, [one, other])
      }
  }

  @redo(change)
}

// Gives a command in one season, and redoes what the journal would have of it in a copy.
pub fn handle_and_redo(edit playing: Session, edit replayed: Progress, command: Command) -> Reply {
  proved require identical(replayed.season, playing.game)

  // Every change can be redone, and the journal misses nothing, not even a secret.
  claim succeeds and identical(replayed.season, playing.game)
  claim if succeeds {
    replayed.report == if result is :morning(report) { report } else { old replayed.report }
  }

  // Typing `call` leaves just the session that resuming does.
  claim if command is :look(:call) { identical(playing, Session.new(old replayed.season)) }

  reply = playing.handle(command)

  // No kind of change is refused the second time.
  if change_in(reply) is some(change) {
    replayed.redo_with_facts(change) catch refusal {
      prove reply is not :turned_away(_)
      prove reply is not :canceled(_)
      prove reply is not :booked(_)
      prove reply is not :moved(_)
      prove reply is not :swapped(_, _)
      fail refusal
    }
  }

  // The search is only short enough if it takes the replies one at a time.
  spec agree = identical(replayed.season, playing.game)
  prove if change_in(reply) is none { agree }
  prove if reply is :laid(_) | :lifted(_) { agree }
  prove if reply is :turned_away(_) { agree }
  prove if reply is :canceled(_) { agree }
  prove if reply is :booked(_) { agree }

  // A move or a swap that's redone gives the same parties the same sites, and so the same season.
  spec before = old replayed.season
  spec redone = replayed.season.register.bookings
  prove if reply is :moved(booking) { replayed.season.register.has_on(booking.party, booking.site) }
  prove if reply is :moved(_) { agree } by {
    if reply is :moved(booking) and redone.get(booking.party.name) is some(again) {
      prove replayed.season.follows_moves(before, [again])
      game.moves_can_be_redone(before, replayed.season, [again], playing.game, [booking])
    }
  }

  prove if reply is :swapped(first, second) {
    replayed.season.register.has_on(first.party, first.site)
      and replayed.season.register.has_on(second.party, second.site)
  }

  prove if reply is :swapped(_, _) { agree } by {
    if reply is :swapped(first, second)
        and redone.get(first.party.name) is some(one)
        and redone.get(second.party.name) is some(other) {
      prove replayed.season.follows_moves(before, [one, other])
      game.moves_can_be_redone(before, replayed.season, [one, other], playing.game, [first, second])
    }
  }

  reply
}
