import ./fixtures { party, site }
import ./game { booked }
import ./parties { every_name }

fn busy_season() -> Game {
  var season = booked(
    [462, 490],
    [(party("Underhill", :family, 1, 2), "BC"), (party("Kim", :surfers, 1, 1), "D")],
  )
  season.lay_duckboard(3)
  season
}

test "the map shows tonight's water, tents and duckboards" {
  lines = map(busy_season()).lines()
  expect lines[3] == `~~~~~~~ [ A ]  [/B\]  [/C\]  ^   ^ ~~~~~~~ ^   ^  [/D\]  [ E ] ~~~~~~~`
  expect lines[4] == `~~~~~~~~~4.60~  4.70   4.85    ^   ~~~~~~~   ^     5.25   5.10 ~~~~~~~`
  expect lines[5] == `~~~~~~~...1......2...===3=== ^   ^ ~~~~~~~ ^   ^ ...4......5...~~~~~~~`
  expect lines[14] == `   ^     6.10   6.10   6.10   6.10    ^      ^     4.35   4.35   4.35`
}

test "the tide table names the pitches that will flood, and forecasts three nights' wind" {
  expect tides(busy_season()).lines()[..5] == [
    "night  tide  wind         water",
    "    1  4.62  calm          4.62 ################## floods A",
    "    2  4.90  calm          4.90 ######################## floods ABC",
    "    3  4.00  calm          4.00 ######",
    "    4  4.00  ?             4.00 ######",
  ]
}

test "the list of pitches allows for the duckboards" {
  lines = pitch_list(busy_season()).lines()
  expect lines[2] == "B Strand     £45           4.30          4.70"
  expect lines[3] == "C Strand     £40           4.80          4.85"
  expect lines.last() == "Duckboards: on 3, and 2 spare."
}

test "the chart shows who holds each pitch on each night" {
  lines = bookings(busy_season()).lines()
  expect lines[0].starts_with("night 1    2    3 ")
  expect lines[3].starts_with("    C Unde Unde . ") and lines[4].starts_with("    D Kim  .    . ")
  expect lines[13..] == [
    "Underhill a family     BC nights 1-2    £85 a night  FLOOD predicted",
    "Kim       surfers      D  night 1       £32 a night  cut path predicted",
  ]
}

test "the reviews are listed under the rating" {
  var season = busy_season()
  _ = season.cancel("Kim")
  expect latest_reviews(season) == """
    Your rating is 2.9 stars. The higher it is, the more people call.
    Kim       **... "They canceled on us."

    """
}

test "the chart reaches the last night that anyone can ask for" {
  lines = bookings(booked([], [(party("Ito", :surfers, 8, 13), "A")])).lines()
  expect lines[0].ends_with(" 13") and lines[1].count("Ito") == 6
}

test "the bookings give the price that a moved party now pays" {
  var season = booked([], [(party("Drake", :family, 1, 4), "DE")])
  (to, price) = each(("IJ", "£30"), ("AB", "£85"))
  _ = season.move("Drake", site(to), none)
  expect bookings(season).ends_with("Drake     a family     {to} nights 1-4    {price} a night\n")
}

test "the chart tells Chan from Chandra" {
  season = booked([], [(party("Chan", :couple, 1, 2), "A"), (party("Chandra", :couple, 3, 4), "A")])
  lines = bookings(season).lines()
  expect lines[1].starts_with("    A Chan  Chan  Chand Chand . ")
  expect lines[0].starts_with("night 1     2     3     4     5 ")
}

// If any two names start alike, then so do two that are next to each other in the alphabet.
test "no two parties look the same in the chart, whatever their names" {
  names = every_name().sorted()
  at = each(1..names.size)
  (one, other) = (names[at - 1], names[at])
  season = booked([], [(party(one, :couple, 1, 1), "A"), (party(other, :couple, 2, 2), "A")])
  chart = bookings(season)
  [_, first, second, ..] = chart.lines()[1].words().list() else panic("a row has 13 nights")
  expect one.starts_with(first) and other.starts_with(second)
  expect first != second
}

test "the reviews that are listed are the last ten" {
  letters = "ABCDEFGHIJKL".char_list().map(letter => "{letter}")
  var season = booked([], letters.map(letter => (party(letter, :couple, 1, 1), letter[..])))
  for letter in letters { _ = season.cancel(letter) }
  expect latest_reviews(season).lines()[1..].map(line => "{line[..1]}") == letters[2..]
}
