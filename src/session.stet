// Carries out the player's commands, and remembers the caution that they were last shown.
part proofs/session

import ./commands { Command, Page }
import ./game { Caution, Game, Placing, Refusal, Report, SwapCaution, ends_the_stay }
import ./ground { Dip }
import ./night { Departure }
import ./parties { Party }
import ./pitches { Site }
import ./register { Booking }
import ./survey { Outlook }
import ./weather { Night }

// What a caution asks the player to confirm: one party's site, or a whole swap.
pub type Question = place(Caution) | swap(SwapCaution)

pub spec fn Question.cautions(self) -> [Caution] {
  match self {
    :place(caution) => [caution]
    :swap(both) => [both.first, both.second]
  }
}

// What the player is to be told.
pub type Reply =
  | page(Page)
  | options(Booking)
  | caution(Question)
  | booked(Booking)
  | moved(Booking)
  | swapped(first: Booking, second: Booking)
  | turned_away(Party)
  | canceled(Departure)
  | laid(Dip)
  | lifted(Dip)
  | morning(Report)
  | refused(Refusal)
  | nothing_to_confirm
  // These two depend on the season's file, so they're passed on for the keeper to answer.
  | save(name: Text)
  | quit

// `shown` is the caution in the latest reply, if it was one. Only that can be confirmed.
pub type Session { pub readonly game: Game, shown: Question? = none }
  // A caution that's waiting for a `yes` is up to date, and is about a site that can still be had.
  claim if @shown is some(:place(caution)) {
    (@game.caller() == caution.party or @game.register.has_elsewhere(caution.party, caution.site))
      and @game.is_free_for(caution.party, caution.site)
      and caution == @game.caution(caution.party, caution.site)
  }
  claim if @shown is some(:swap(both)) {
    @game.register.bookings.get(both.first.party.name) is some(first)
      and @game.register.bookings.get(both.second.party.name) is some(second)
      and @game.can_swap(first, second)
      and both == @game.swap_caution(first, second)
  }

pub fn Session.new(game: Game) -> Session { Session { game } }

spec fn Reply.departures(self) -> [Departure] {
  match self {
    :morning(report) => report.departures
    :canceled(departure) => [departure]
    else => []
  }
}

pub fn Session.handle(edit self, command: Command) -> Reply {
  claim @shown == if result is :caution(caution) { caution } else { none }

  // Whatever the command, a party only gets a site if no trouble is predicted there, or the player
  // is confirming a reply that listed all of it.
  claim every name, after in @game.register.bookings {
    ((old @game).register.bookings.get(name) is some(before) and before.site == after.site)
      or (old @game).caution(after.party, after.site).warnings.is_empty()
      or (command is :confirm
        and old @shown is some(question)
        and question.cautions().has((old @game).caution(after.party, after.site)))
  }

  // A caller can have any free site of the right width, at once unless there's a caution to give.
  claim if command is :book(site) and (old @game).caller() is some(party) {
    if not (old @game).is_free_for(party, site) {
      result is :refused(_)
    } else if (old @game).caution(party, site).warnings.is_empty() {
      result is :booked(_) and @game.register.has_on(party, site)
    } else {
      result == :caution(:place((old @game).caution(party, site)))
    }
  }

  // In the same way, a party can be moved to any other.
  claim every name, before in (old @game).register.bookings {
    if command is :move(typed, site) and name.equals_no_case_ascii(typed) {
      if site == before.site or not (old @game).is_free_for(before.party, site) {
        result is :refused(_)
      } else if (old @game).caution(before.party, site).warnings.is_empty() {
        result is :moved(_) and @game.register.has_on(before.party, site)
      } else {
        result == :caution(:place((old @game).caution(before.party, site)))
      }
    }
  }

  // A cautioned booking or move goes through on `yes`.
  claim if command is :confirm and old @shown is some(:place(caution)) {
    result is :booked(_) | :moved(_) and @game.register.has_on(caution.party, caution.site)
  }

  // Two parties can be swapped just if each one's site is free for the other. It happens at once
  // unless trouble is predicted for either.
  claim every name, first in (old @game).register.bookings {
    every other_name, second in (old @game).register.bookings {
      if command is :swap(typed, other_typed)
          and name.equals_no_case_ascii(typed)
          and other_name.equals_no_case_ascii(other_typed) {
        first_due = (old @game).caution(first.party, second.site)
        second_due = (old @game).caution(second.party, first.site)
        if not (old @game).can_swap(first, second) {
          result is :refused(_)
        } else if first_due.warnings.is_empty() and second_due.warnings.is_empty() {
          result is :swapped(one, other)
            and one.party == first.party
            and other.party == second.party
        } else {
          result == :caution(:swap(SwapCaution { first: first_due, second: second_due }))
        }
      }
    }
  }

  // A cautioned swap goes through on `yes`.
  claim if command is :confirm and old @shown is some(:swap(both)) {
    result is :swapped(first, second)
      and first.party == both.first.party
      and second.party == both.second.party
  }

  // A swap moves the two parties that were named, or nobody.
  claim if command is :swap(typed, other_typed) {
    if result is :swapped(first, second) {
      first.party.name.equals_no_case_ascii(typed)
        and second.party.name.equals_no_case_ascii(other_typed)
    } else {
      identical(@game, old @game)
    }
  }

  // Each of them gets the site that the other had.
  claim if result is :swapped(first, second) {
    (old @game).register.has_on(first.party, second.site)
      and (old @game).register.has_on(second.party, first.site)
  }

  // A swap costs each party just what a move does, and neither changes anything else.
  claim if result is :moved(booking) { @game.follows_moves(old @game, [booking]) }
  claim if result is :swapped(first, second) { @game.follows_moves(old @game, [first, second]) }

  claim if command is :confirm and old @shown is none { result is :nothing_to_confirm }

  // No call is lost. Booking or refusing answers the one on the line, and nothing else answers any.
  claim match result {
    :booked(booking) => (old @game).unanswered() == [booking.party] + @game.unanswered()
    :turned_away(party) => (old @game).unanswered() == [party] + @game.unanswered()
    :morning(_) => (old @game).unanswered().is_empty()
    else => (old @game).unanswered() == @game.unanswered()
  }

  // Any caller can be refused, and nobody gets a booking unless the player gives it.
  claim (result is :turned_away(_)) == (command is :refuse and (old @game).caller() is not none)
  claim every name, after in @game.register.bookings {
    (old @game).register.bookings.has(name)
      or (command is :book(_) | :confirm and result == :booked(after))
  }

  // The booking that the player is told of is the one in the register.
  claim if result is :booked(booking) | :moved(booking) {
    @game.register.bookings.get(booking.party.name) == booking
  }

  // `move` and `cancel` act only on the party that's named, and any party can be canceled.
  claim every name, before in (old @game).register.bookings {
    if command is :move(typed, _) | :cancel(typed) {
      if name.equals_no_case_ascii(typed) {
        @game.register.bookings.has(name) == (command is not :cancel(_))
      } else {
        @game.register.bookings.get(name) == before
      }
    }
  }

  // A party keeps its site, its nights and its price, unless the player is told that it was moved,
  // swapped or canceled, or the night ends its stay or floods it.
  claim every name, before in (old @game).register.bookings {
    (@game.register.bookings.get(name) is some(after)
        and after == Booking { ..before, visit: after.visit })
      or (command is :move(_, _) | :confirm
        and result is :moved(moved)
        and moved.party == before.party
        and moved.rate == before.rate)
      or (command is :swap(_, _) | :confirm
        and result is :swapped(first, second)
        and any moved in [first, second] {
          moved.party == before.party and moved.rate == before.rate
        })
      or (command is :cancel(_) and result is :canceled(departure) and departure.booking == before)
      or (result is :morning(report) and ends_the_stay(report, before))
  }

  // The night passes whenever the calls are done.
  claim (result is :morning(_))
    == (command is :night and not old @game.is_over and (old @game).caller() is none)

  // Nothing else changes the date.
  claim result is :morning(_)
    or (@game.today == old @game.today and @game.is_over == old @game.is_over)

  // A party whose stay ends, or whose site floods, does leave.
  claim if result is :morning(report) {
    every name, before in (old @game).register.bookings {
      if ends_the_stay(report, before) { not @game.register.bookings.has(name) }
    }
  }

  // The reply lists each party that left once, and lists nobody else.
  claim night.lists_who_left(result.departures(), (old @game).register, @game.register)

  // The takings change by those parties' bills and damages, and by nothing else.
  claim @game.takings
    == old @game.takings + result.departures().sum(departure => departure.paid - departure.damages)

  // A party is quoted its share of the list price, and its bill grows only by the nights it stays.
  claim every name, after in @game.register.bookings {
    if (old @game).register.bookings.get(name) is some(before) {
      charge = if result is :morning(report) { before.charge_for(report.night) } else { 0 }
      after.owed_on(@game.today) == before.owed_on(old @game.today) + charge
    } else {
      after.rate == after.party.kind.share_of_list_price(after.site)
        and after.owed_on(@game.today) == 0
    }
  }

  // It pays that bill as it leaves. If it was flooded, it pays nothing and gets £100 a pitch.
  claim every left in result.departures() {
    (old @game).register.bookings.get(left.booking.party.name) is some(before)
      and if result is :morning(report) {
        left.settles_night(before, report.night, report.water)
      } else {
        left.ending is :canceled and left.paid == before.owed_on(@game.today) and left.damages == 0
      }
  }

  // Nobody pays more than they were quoted, or is paid for staying.
  claim every left in result.departures() {
    (old @game).register.bookings.get(left.booking.party.name) is some(before)
      and 0 <= left.paid <= before.rate * before.party.stay.nights()
  }

  // No trouble is forgotten, and each party's review goes by all of it.
  claim every name, before in (old @game).register.bookings {
    if @game.register.bookings.get(name) is some(after) {
      after.visit.grievances.include(before.visit.grievances)
    }
  }

  claim every left in result.departures() {
    (old @game).register.bookings.get(left.booking.party.name) is some(before)
      and left.reviews_all_of(before)
  }

  claim @game.reviews == old @game.reviews + result.departures().map(left => left.review)

  // Looking, being cautioned and being refused all leave the season as it was.
  claim if result is :page(_) | :options(_) | :caution(_) | :refused(_) | :nothing_to_confirm {
    identical(@game, old @game)
  }

  claim if command is :look(_) | :options(_) | :save(_) { identical(@game, old @game) }

  // Only `lay` and `lift` move a duckboard.
  claim command is :lay(_) | :lift(_) or @game.duckboards == old @game.duckboards

  seen = @shown.take()
  reply = carry_out(edit @game, command, seen) catch refusal { Reply.refused(refusal) }
  if reply is :caution(caution) { @shown = caution }
  reply
}

fn carry_out(edit season: Game, command: Command, seen: Question?) -> Reply {
  match command {
    :look(page) => :page(page)
    :options(name) => :options(season.booking_of(name))
    :book(site) => book(edit season, site, none)
    :move(name, site) => move(edit season, name, site, none)
    :swap(first, second) => swap_sites(edit season, first, second, none)
    :confirm => confirm(edit season, seen else return :nothing_to_confirm)
    :refuse => :turned_away(season.turn_away())
    :cancel(name) => :canceled(season.cancel(name))
    :lay(dip) => {
      season.lay_duckboard(dip)
      :laid(dip)
    }
    :lift(dip) => {
      season.lift_duckboard(dip)
      :lifted(dip)
    }
    :night => :morning(season.pass_night())
    :save(name) => :save(name)
    :quit => :quit
  }
}

fn confirm(edit season: Game, question: Question) -> Reply {
  match question {
    :place(caution) if season.caller() == caution.party => book(edit season, caution.site, caution)
    :place(caution) => move(edit season, caution.party.name, caution.site, caution)
    :swap(both) => swap_sites(edit season, both.first.party.name, both.second.party.name, both)
  }
}

fn book(edit season: Game, site: Site, seen: Caution?) -> Reply {
  match season.accept(site, seen) {
    :placed(booking) => :booked(booking)
    :held_back(caution) => :caution(:place(caution))
  }
}

fn move(edit season: Game, name: Str, site: Site, seen: Caution?) -> Reply {
  match season.move(name, site, seen) {
    :placed(booking) => :moved(booking)
    :held_back(caution) => :caution(:place(caution))
  }
}

fn swap_sites(edit season: Game, name: Str, other_name: Str, seen: SwapCaution?) -> Reply {
  match season.swap(name, other_name, seen) {
    :swapped(first, second) => :swapped(first, second)
    :held_back(caution) => :caution(:swap(caution))
  }
}
