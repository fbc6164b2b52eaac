// What the player sees at the desk: a call, a caution, and the evening's outlook.
import ./game { Caution, Game }
import ./ground { Dip, duckboard_count }
import ./parties { Party }
import ./pitches { Site }
import ./register { Booking }
import ./session { Question }
import ./survey { Outlook, Warning }
import ./weather { Night }
import ./wording { meters, pounds, screen }
import ./night

// Whatever is waiting for the player's answer.
pub fn next_business(season: Game) -> Text {
  if season.caller() is some(party) { call(season, party) } else { evening(season) }
}

fn call(season: Game, party: Party) -> Text {
  kind = party.kind
  needs = if kind.width == 1 { "one pitch" } else { "two pitches" }
  habit = match kind.habit {
    :loud => "They're loud"
    :light_sleeper => "They sleep lightly"
    :sound_sleeper => "They sleep soundly"
  }

  wading = if kind.wades { "don't mind wading" } else { "won't like wading" }
  screen([
    "Ring ring! {party.name} ({kind.title}) would like {needs} for {wording.nights(party.stay)}.",
    "{kind.wish.request} {habit}, and {wading}.",
  ])
    + free_sites(season, party, none)
    + "Type `book SITE` or `refuse`.\n"
}

pub fn options(season: Game, booking: Booking) -> Text {
  party = booking.party
  stars = if season.has_pitched(party) { "two stars" } else { "a star" }
  "{party.name} ({party.kind.title}) has {booking.site.name()}. A move would cost {stars}.\n"
    + free_sites(season, party, booking)
}

// A row for each site that the party could take, with a column for each night that's left.
fn free_sites(season: Game, party: Party, held: Booking?) -> Text {
  sites = pitches.sites_of_width(party.kind.width)
    .filter(site => site != held?.site and season.register.obstacle(party, site) is none)
  if sites.is_empty() { return "No site is free for all of those nights.\n" }

  outlook = season.outlook()
  stay = season.nights_left(party)
  var heading = "night".pad_start(19), levels = "water".pad_start(19)
  for night in stay.first..=stay.last {
    heading.add("{night}".pad_start(6))
    levels.add(meters(outlook.level(night)).pad_start(6))
  }

  var lines: List<Text> = ["{heading}  floods", "{levels}   above"]
  for site in sites {
    rate = if held is some(booking) { booking.rate_on(site) } else { party.kind.price_of(site) }
    var row = "  {site.name().pad_end(3)}{site.first.area.title.pad_end(9)}"
    row.add(pounds(rate * stay.nights()).pad_start(5))
    for night in stay.first..=stay.last { row.add(night_mark(outlook, site, night).pad_start(6)) }
    row.add(meters(outlook.safe_up_to(site, :cut_off)).pad_start(8))
    lines.push("{row}  {remarks(season, party, site)}")
  }

  screen(lines)
}

fn night_mark(outlook: Outlook, site: Site, night: Night) -> Str {
  claim result is "dry" | "cut" | "deep" | "FLOOD"
  claim (result == "dry") == (outlook.impact(site, night) is :dry)
  claim (result == "FLOOD") == (outlook.impact(site, night) is :flooded)

  // When a night shows `cut`, the duckboards can be laid so that it shows `dry`.
  claim if result == "cut" {
    any duckboards: List<Dip> {
      duckboards.size <= duckboard_count
        and Outlook { ..outlook, duckboards }.impact(site, night) is :dry
    }
  }

  // When a night shows `deep`, no way of laying them makes it show `dry`.
  claim if result == "deep" {
    every duckboards: List<Dip> {
      if duckboards.size <= duckboard_count
          and Outlook { ..outlook, duckboards }.impact(site, night) returns impact {
        impact is not :dry
      }
    }
  }

  match outlook.impact(site, night) {
    :dry => "dry"
    :cut_off => if outlook.can_be_bridged(site, night) { "cut" } else { "deep" }
    :flooded => "FLOOD"
  }
}

fn remarks(season: Game, party: Party, site: Site) -> Text {
  var notes = List<Text>()
  if party.kind.wish is not :nothing and party.kind.wish.is_met_by(site.first.area) {
    notes.push("their wish")
  }

  for other in season.register.neighbors(party, site, season.nights_left(party)) {
    if night.keeps_awake(other.party.kind, party.kind) { notes.push("{other.party.name} is loud") }
    if night.keeps_awake(party.kind, other.party.kind) { notes.push("wakes {other.party.name}") }
  }

  notes.join(", ")
}

fn warning_line(site: Site, warning: Warning) -> Text {
  claim result.starts_with("night {warning.night}: ") and result.ends_with("m")

  trouble = if warning.impact is :flooded { "FLOODS" } else { "is cut off" }
  "night {warning.night}: {site.name()} {trouble}, with the water at {meters(warning.level)} m"
}

// One party's part of a caution, which is empty if no trouble is predicted for it.
fn trouble_for(given: Caution) -> Text {
  // Every warning is printed.
  claim every warning in given.warnings { result.contains("  {warning_line(given.site, warning)}") }

  if given.warnings.is_empty() { return "" }
  lines = given.warnings.map(warning => "  {warning_line(given.site, warning)}")

  // None of them has padding for `screen` to take off.
  prove every line in lines { line.trim_end() == line }
  screen(["Wait! There's trouble predicted for {given.party.name}:"] + lines)
}

pub fn caution(question: Question) -> Text {
  // Every warning is printed, for each party that it's about.
  claim every given in question.cautions() {
    every warning in given.warnings { result.contains("  {warning_line(given.site, warning)}") }
  }

  trouble = match question {
    :place(given) => trouble_for(given)
    :swap(both) => trouble_for(both.first) + trouble_for(both.second)
  }

  trouble + "Type `yes` to go ahead anyway, or `no` to think again.\n"
}

// Warns of trouble for those who are booked, as far ahead as the wind is forecast.
fn evening(season: Game) -> Text {
  outlook = season.outlook()
  tonight = wording.prediction(outlook.predictions[season.today - 1])
  var lines: List<Text> = ["The telephone is quiet. Tonight: {tonight}."]
  for booking in season.register.in_order() {
    for warning in season.caution(booking.party, booking.site).warnings {
      if warning.night < season.today + weather.forecast_nights {
        lines.push("  ! {booking.party.name}, {warning_line(booking.site, warning)}")
      }
    }
  }

  screen(lines + ["Type `night` when you're ready."])
}
