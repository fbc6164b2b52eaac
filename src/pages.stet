// The papers that the player can look at whenever they like.
import ./game { Game }
import ./grid { Square, columns }
import ./ground { HighWater, Surface }
import ./pitches { Pitch, Site }
import ./weather { Night, season_nights }
import ./wording { meters, pounds, screen }

// The survey, under tonight's predicted water. Each square takes two lines.
pub fn map(season: Game) -> Text {
  outlook = season.outlook()
  high_water = outlook.high_water(season.today)
  level = meters(outlook.level(season.today))
  var lines: List<Text> = ["Your survey, in meters, with tonight's predicted water at {level}:"]
  for row in 0..grid.rows {
    var upper = "", lower = ""
    for square in row * columns..(row + 1) * columns {
      (top, bottom) = draw_square(season, high_water, square)
      upper.add(top)
      lower.add(bottom)
    }

    lines.append([upper, lower])
  }

  lines.push(`[ A ] pitch  [/A\] tent  ..3.. dip  ==3== duckboard  ~ water  ^ dune`)
  screen(lines)
}

fn draw_square(season: Game, high_water: HighWater, square: Square) -> (Text, Text) {
  height = meters(season.survey.heights[square])
  is_wet = high_water.is_wet(square)
  gauge = if is_wet { "~~{height}~" } else { "  {height} " }
  match ground.surfaces[square] {
    :sea => ("~~~~~~~", "~~~~~~~")
    :dune => (" ^   ^ ", "   ^   ")
    :marsh => if is_wet { ("~~,~,~~", "~,~~~,~") } else { ("  , ,  ", " ,   , ") }
    :gate => ("GATE...", "       ")
    :path => (".......", if leads_south(square) { "   :   " } else { "       " })
    :dip(dip) => {
      fill: u8 = if season.duckboards.has(dip) { '=' } else { '.' }
      ("{dip}".pad_start(4, fill).pad_end(7, fill), gauge)
    }
    :pitch(pitch) => {
      has_tent = holder(season, pitch, season.today) is not none
      (if has_tent { " [/{pitch.letter()}\\] " } else { " [ {pitch.letter()} ] " }, gauge)
    }
  }
}

fn leads_south(square: Square) -> Bool { ground.surfaces.get(square + columns) is some(:path) }

fn holder(season: Game, pitch: Pitch, night: Night) -> Text? {
  season.register.in_order()
    .first_where(
      booking => booking.site.covers(pitch) and booking.party.stay.includes(night)
    )?.party.name
}

// The rest of the season's tide table, with a mark for each 5 cm above 3.70 m.
pub fn tides(season: Game) -> Text {
  outlook = season.outlook()
  var lines: List<Text> = ["night  tide  wind         water"]
  for night in season.today..=season_nights {
    predicted = outlook.predictions[night - 1]
    high_water = outlook.high_water(night)
    flooded =
      Pitch.all.filter(pitch => high_water.is_wet(pitch.square)).map(pitch => pitch.letter())
    bar = "#".repeat((predicted.tide - 370) / 5)
      + "+".repeat((predicted.level() - predicted.tide) / 5)
    var row = "{"{night}".pad_start(5)}  {meters(predicted.tide)}  "
    row.add("{(predicted.wind?.title else "?").pad_end(13)} {meters(predicted.level())} {bar}")
    if not flooded.is_empty() { row.add(" floods {flooded.join("")}") }
    lines.push(row)
  }

  screen(lines)
}

pub fn pitch_list(season: Game) -> Text {
  outlook = season.outlook()
  var lines: List<Text> = ["pitch      price  cut off above  floods above"]
  for pitch in Pitch.all {
    site = Site { first: pitch, last: pitch }
    var row = "{pitch.letter()} {pitch.area.title.pad_end(9)}{pounds(pitch.price).pad_start(5)}"
    row.add(meters(outlook.safe_up_to(site, :dry)).pad_start(15))
    row.add(meters(outlook.safe_up_to(site, :cut_off)).pad_start(14))
    lines.push(row)
  }

  screen(lines + [duckboards(season)])
}

pub fn duckboards(season: Game) -> Text {
  laid = season.duckboards.sorted().map(dip => "{dip}")
  spare = ground.duckboard_count - laid.size
  if laid.is_empty() { return "Duckboards: {spare} spare." }
  "Duckboards: on {laid.join(" ")}, and {spare} spare."
}

// No stay reaches further ahead than this: a week's notice, and then six nights.
const chart_nights = 13

// The chart gives four letters of each name, or as many more as it takes to tell them apart.
fn cell_width(season: Game) -> Int {
  names = season.register.bookings.keys()
  var width = 4
  while Set.of(names.map(name => "{name.first_bytes(width)}")).size < names.size { width += 1 }
  width
}

pub fn bookings(season: Game) -> Text {
  booked = season.register.in_order()
  if booked.is_empty() { return "There are no bookings.\n" }

  last_night = min(season.today + chart_nights - 1, season_nights)
  width = cell_width(season)
  var heading = "night"
  for night in season.today..=last_night { heading.add(" {"{night}".pad_end(width)}") }
  var lines = [heading] + Pitch.all.map(pitch => {
    var row = pitch.letter().pad_start(5)
    for night in season.today..=last_night {
      row.add(" {(holder(season, pitch, night) else ".").first_bytes(width).pad_end(width)}")
    }

    row
  })

  for booking in booked {
    party = booking.party
    rate = booking.rate_on(booking.site)
    var row =
      "{party.name.pad_end(10)}{party.kind.title.pad_end(13)}{booking.site.name().pad_end(3)}"
    row.add("{wording.nights(party.stay).pad_end(13)}{pounds(rate).pad_start(4)} a night")
    warnings = season.caution(party, booking.site).warnings
    if warnings.any(warning => warning.impact is :flooded) {
      row.add("  FLOOD predicted")
    } else if not warnings.is_empty() {
      row.add("  cut path predicted")
    }

    lines.push(row)
  }

  screen(lines)
}

pub fn latest_reviews(season: Game) -> Text {
  heading =
    "Your rating is {wording.rating(season.rating())}. The higher it is, the more people call."
  screen(
    [heading] + season.reviews.last_items(10)
      .map(review => "{review.name.pad_end(10)}{wording.review(review)}")
  )
}
