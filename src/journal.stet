// A season as its seed and the changes that the player has made. That's enough to play it again,
// and gives away nothing that the screens haven't shown.
part proofs/journal

import bytes { Bytes }
import ./commands { Command }
import ./game { Game, Report }
import ./ground { Dip }
import ./pitches { Site }
import ./session { Reply, Session }

// What one command did to the season. One that needed a `yes` is one change, and so is a swap.
pub type Change =
  | booked(Site)
  | turned_away
  | moved(name: Text, Site)
  | canceled(name: Text)
  | laid(Dip)
  | lifted(Dip)
  | night_passed
  | swapped(first: Text, second: Text)

pub Change is Bytes { is_saved = true }

pub data Journal { seed: u32, changes: List<Change> = [] }

// The change that a reply tells of, if any.
pub fn change_in(reply: Reply) -> Change? {
  match reply {
    :booked(booking) => :booked(booking.site)
    :turned_away(_) => :turned_away
    :moved(booking) => :moved(booking.party.name, booking.site)
    :swapped(first, second) => :swapped(first.party.name, second.party.name)
    :canceled(departure) => :canceled(departure.booking.party.name)
    :laid(dip) => :laid(dip)
    :lifted(dip) => :lifted(dip)
    :morning(_) => :night_passed
    :page(_) | :options(_) | :caution(_) | :refused(_) | :nothing_to_confirm => none
    :save(_) | :quit => none
  }
}

// A season, and its latest morning report.
pub data Progress { season: Game, report: Report? = none }

// Makes a change again. The player saw any caution the first time.
fn Progress.redo(edit self, change: Change) {
  match change {
    :booked(site) => {
      seen = @season.caller().map(party => @season.caution(party, site))
      _ = @season.accept(site, seen)
    }
    :turned_away => _ = @season.turn_away()
    :moved(name, site) => {
      seen = @season.caution(@season.booking_of(name).party, site)
      _ = @season.move(name, site, seen)
    }
    :swapped(first, second) => {
      seen = @season.swap_caution(@season.booking_of(first), @season.booking_of(second))
      _ = @season.swap(first, second, seen)
    }
    :canceled(name) => _ = @season.cancel(name)
    :laid(dip) => @season.lay_duckboard(dip)
    :lifted(dip) => @season.lift_duckboard(dip)
    :night_passed => @report = @season.pass_night()
  }
}

// Returns none if one of the changes couldn't have been made.
pub fn Journal.replay(self) -> Progress? {
  var progress = Progress { season: Game.new(@seed) }
  for change in @changes {
    progress.redo(change) catch _ { return none }
  }

  progress
}
