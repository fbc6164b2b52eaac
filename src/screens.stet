// Turns each reply into the lines that the player reads.
import ./commands { Mistake, Page }
import ./desk
import ./game { Game, Refusal, Report }
import ./keeper { Notice }
import ./pages
import ./register { Booking }
import ./reports
import ./session { Reply }
import ./wording { pounds, screen }
import ./weather
import ./night

const help = """
  book SITE       give the caller a site, such as C, or FG for two pitches
  refuse          turn the caller away
  night           let the tide come in, once every call is answered
  move NAME       see where a party could go
  move NAME SITE  move a party for the rest of its stay
  swap NAME NAME  give two parties each other's sites
  cancel NAME     end a booking now
  lay DIP         put a duckboard on a numbered dip in the path
  lift DIP        pick it up again
  save NAME       keep the season in a file, to go on with by --resume NAME
  map, tides, pitches, bookings, reviews, call    look something up
  rules, help, quit

  """

const rules = """
  The best pitches are the lowest. In a call's table, each night is predicted as
    dry     all's well
    cut     the path is under water, but your three duckboards could bridge it
    deep    the water is too deep or too wide for your three duckboards
    FLOOD   the pitch is under water
  A prediction is the tide table, plus the wind for the next three nights, laid
  over your survey. The survey may be 12 cm out, and a gale can add 60 cm.
  Low ground stays dry for as long as higher ground keeps the sea from it.

  You have three duckboards. Each bridges one dip, in up to 40 cm of water.

  Parties pay as they leave, and write a review. From five stars they take
    1   for each night cut off, unless they don't mind wading
    1   for each night next door to a loud party, if they sleep lightly
    1   if they spend any night without what they hoped for
    1   for a move before their first night, and 2 for a move after it
    3   for being canceled
  A flooded party leaves at once, pays nothing and gives one star, and you pay
  {pounds(night.damages_per_pitch)} a pitch to replace its gear.
  The better your last ten reviews, the more people call.

  """

fn title(seed: u32) -> Text { "THE TIDAL CAMPGROUND (season {seed})" }

pub fn opening(season: Game, seed: u32) -> Text {
  screen([
    title(seed),
    "Twelve pitches on low dunes, {weather.season_nights} nights, and a lease of {pounds(reports.lease)} to pay.",
    "The best pitches go under on the highest tides, and guests hate to be moved.",
    "Type `rules` if you're new, and `help` for the commands.",
    "",
  ])
    + pages.map(season)
    + "\n"
    + start_of_day(season)
}

// `latest` is the last morning's report, if a night has passed.
pub fn welcome_back(season: Game, seed: u32, latest: Report?) -> Text {
  screen([title(seed), "Welcome back.", ""])
    + if latest is some(report) { morning(report, season) } else { start_of_day(season) }
}

fn morning(report: Report, season: Game) -> Text {
  next = if season.is_over { reports.closing(season) } else { start_of_day(season) }
  "{reports.morning(report)}\n{next}"
}

fn start_of_day(season: Game) -> Text {
  reports.day_heading(season) + "\n" + desk.next_business(season)
}

// `season` is as the command left it, and `notice` is the keeper's answer to `save` or `quit`.
pub fn show(reply: Reply, season: Game, notice: Notice? = none) -> Text {
  claim if reply is :caution(caution) { result == desk.caution(caution) }

  match reply {
    :page(page) => show_page(page, season)
    :options(booking) => desk.options(season, booking)
    :caution(caution) => desk.caution(caution)
    :booked(booking) => "{booked(booking)}\n\n{desk.next_business(season)}"
    :turned_away(party) => "{party.name} will try elsewhere.\n\n{desk.next_business(season)}"
    :moved(booking) => "{moved(booking)}\n{update(season)}"
    :swapped(first, second) => "{moved(first)}\n{moved(second)}\n{update(season)}"
    :canceled(departure) => screen(reports.departure(departure)) + update(season)
    :laid(_) | :lifted(_) => "{pages.duckboards(season)}\n{update(season)}"
    :morning(report) => morning(report, season)
    :refused(reason) => "{refusal(reason)}\n"
    :nothing_to_confirm => "There's nothing to say yes to.\n"
    :save(_) | :quit => if notice is some(answer) { show_notice(answer, season) } else { "" }
  }
}

fn show_notice(notice: Notice, season: Game) -> Text {
  match notice {
    :saved(name) =>
      "Saved in {name}. Go on another day with `--resume {wording.shell_word(name)}`.\n"
    :already_saved(name) => "This season is already saved in {name}.\n"
    :name_taken(name) => "{name} already exists. Choose another name.\n"
    :save_failed(name) => "Couldn't save to {name}.\n"
    :save_failed_leaving_file(name) =>
      "Couldn't save to {name}.\n{name} was left behind, and won't be kept up to date.\n"
    :file_lost(name) =>
      "{name} no longer holds this season. Type `save NAME` to keep it, or `quit` again.\n"
    :goodbye(saved_in) => {
      assurance = if saved_in is some(name) { "Your season is saved in {name}.\n" } else { "" }
      "You hang up your waders with {pounds(season.takings)} in the tin.\n{assurance}"
    }
  }
}

pub proof fn screens_give_nothing_away(
  season: Game,
  other: Game,
  reply: Reply,
  notice: Notice?,
  latest: Report?,
  seed: u32,
) {
  require season.looks_like(other)
  claim opening(season, seed) == opening(other, seed)
  claim welcome_back(season, seed, latest) == welcome_back(other, seed, latest)
  claim show(reply, season, notice) == show(reply, other, notice)

  game.predictions_give_nothing_away(season, other)
}

// After a change, the evening's warnings are short enough to repeat, but a call's table isn't.
fn update(season: Game) -> Text {
  party = season.caller() else return desk.next_business(season)
  "{party.name} is still on the line. Type `call` to see the sites again.\n"
}

fn booked(booking: Booking) -> Text {
  party = booking.party
  price = pounds(booking.rate * party.stay.nights())
  "Booked: {party.name} has {booking.site.name()} for {wording.nights(party.stay)}, at {price}."
}

fn moved(booking: Booking) -> Text { "{booking.party.name} moves to {booking.site.name()}." }

fn show_page(page: Page, season: Game) -> Text {
  match page {
    :call => desk.next_business(season)
    :map => pages.map(season)
    :tides => pages.tides(season)
    :pitches => pages.pitch_list(season)
    :bookings => pages.bookings(season)
    :reviews => pages.latest_reviews(season)
    :help => help
    :rules => rules
  }
}

fn refusal(reason: Refusal) -> Text {
  match reason {
    :nobody_is_calling => "Nobody is calling. Type `night` when you're ready."
    :still_calling(party) => "{party.name} is still on the line. Type `book SITE` or `refuse`."
    :season_is_over => "The season is over."
    :wrong_width(party) if party.kind.width == 1 => "{party.name} needs one pitch, such as C."
    :wrong_width(party) => "{party.name} needs two pitches side by side, such as FG."
    :taken(other) =>
      "{other.party.name} has {other.site.name()} for {wording.nights(other.party.stay)}."
    :no_booking(_) => "Nobody of that name has a booking. Type `bookings` to see who does."
    :already_there(booking) => "{booking.party.name} already has {booking.site.name()}."
    :no_spare_duckboard => "All of your duckboards are down. Type `lift DIP` to free one."
    :already_boarded(dip) => "Dip {dip} already has a duckboard."
    :not_boarded(dip) => "Dip {dip} has no duckboard."
  }
}

pub fn mistake(what: Mistake) -> Text {
  match what {
    :unknown => "That isn't a command. Type `help` for the list.\n"
    :usage(form) => "Type {form}.\n"
    :no_such_site => "A site is a pitch from A to L, or two that stand side by side, such as FG.\n"
    :no_such_dip => "The dips are numbered from 1 to 12. Type `map` to see them.\n"
  }
}
