// The morning report, and the accounts at the end of the season.
import ./game { Game, Move, Report }
import ./grid { Square }
import ./night { Departure, Sleep }
import ./wording { meters, pounds, screen }
import ./ground
import ./weather

// What the season has to take, for the campground to open next year.
pub const lease = 5000

pub fn morning(report: Report) -> Text {
  var lines: List<Text> = ["--- Night {report.night} ---", high_water(report)]
  wet = wet_ground(report)
  if not wet.is_empty() { lines.push("The sea covered {wet}.") }
  incidents = report.moves.map(move_line) + report.sleeps.flat_map(troubles)
  for incident in incidents { lines.push("  {incident}") }
  if incidents.is_empty() and not report.sleeps.is_empty() {
    lines.push("  A peaceful night for {report.sleeps.size.with_noun("party", "parties")}.")
  }

  for left in report.departures { lines.append(departure(left)) }
  for fix in report.corrections {
    heights = "{meters(fix.now)} m, not {meters(fix.was)}"
    lines.push("The tidemark corrects your survey: {place(fix.square)} is at {heights}.")
  }

  screen(lines)
}

fn high_water(report: Report) -> Text {
  gap = report.level - report.predicted
  against = if gap == 0 {
    "as predicted"
  } else {
    "{gap.abs()} cm {if gap > 0 { "above" } else { "below" }} the prediction"
  }

  "High water was {meters(report.level)} m ({report.surge.wind.title}), {against}."
}

fn place(square: Square) -> Text {
  match ground.surfaces[square] {
    :pitch(pitch) => "pitch {pitch.letter()}"
    :dip(dip) => "dip {dip}"
    else => panic("only pitches and dips are surveyed wrongly")
  }
}

fn wet_ground(report: Report) -> Text {
  var dips = List<Text>(), letters = List<Text>()
  for square, surface in ground.surfaces {
    if report.water[square] is none { continue }
    if surface is :dip(dip) { dips.push("{dip}") }
    if surface is :pitch(pitch) { letters.push(pitch.letter()) }
  }

  var parts = List<Text>()
  if dips.size > 0 {
    parts.push("{if dips.size == 1 { "dip" } else { "dips" }} {dips.join(" ")}")
  }

  if letters.size > 0 {
    parts.push("{if letters.size == 1 { "pitch" } else { "pitches" }} {letters.join(" ")}")
  }

  parts.join(", and ")
}

fn move_line(moved: Move) -> Text {
  (from, to) = (moved.from.name(), moved.to.name())
  if moved.had_pitched {
    "Moved: {moved.name} dragged everything from {from} to {to}, muttering."
  } else {
    "Moved: {moved.name} was promised {from}, and has to make do with {to}."
  }
}

fn troubles(slept: Sleep) -> List<Text> {
  party = slept.booking.party
  who = "{party.name} on {slept.booking.site.name()}"
  var lines = List<Text>()
  match slept.impact {
    :dry => {}
    :cut_off if party.kind.wades => lines.push("Cut off: {who} waded home quite happily.")
    :cut_off => lines.push("Cut off: {who} was marooned until the ebb.")
    :flooded => lines.push("WET SLEEPING BAGS: {who} woke up in the sea.")
  }

  if not slept.kept_awake_by.is_empty() {
    lines.push("Noise: {who} was kept awake by {slept.kept_awake_by.join(" and ")}.")
  }

  lines
}

pub fn departure(left: Departure) -> List<Text> {
  name = left.booking.party.name
  how = match left.ending {
    :finished => "{name} leaves, and pays {pounds(left.paid)}."
    :canceled => "{name} is canceled, and pays {pounds(left.paid)}."
    :soaked => "{name} squelches off, with {pounds(left.damages)} of yours for new gear."
  }

  [how, "  {wording.review(left.review)}"]
}

pub fn day_heading(season: Game) -> Text {
  screen([
    "=== Day {season.today} of {weather.season_nights} | {standing(season)} ===",
    "Tonight: {wording.prediction(season.outlook().predictions[season.today - 1])}.",
  ])
}

fn standing(season: Game) -> Text {
  "{pounds(season.takings)} of {pounds(lease)} | {wording.rating(season.rating())}"
}

table verdict(percent_of_lease: Int) -> Str {
  ..=49     => "The landlord lets the dunes go back to the rabbits."
  50..=99   => "That won't cover the lease. The gate stays shut next summer."
  100..=124 => "The lease is paid, and you'll open again next summer."
  else      => "The lease is paid with plenty over. They say that you can hear the tide think."
}

pub fn closing(season: Game) -> Text {
  screen(["=== The season is over | {standing(season)} ===", verdict(season.takings * 100 / lease)])
}
