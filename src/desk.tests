import random
import ./fixtures { party, site }
import ./game { booked, staged }
import ./session { Session }

test "a call shows each free site, night by night" {
  callers = [party("Kim", :surfers, 2, 2), party("Ito", :couple, 1, 4)]
  var season = staged([400, 450, 482, 505], callers)
  _ = season.accept(site("J"), none)
  expect next_business(season) == """
    Ring ring! Ito (a couple) would like one pitch for nights 1-4.
    They hope for a sea view. They sleep lightly, and won't like wading.
                  night     1     2     3     4  floods
                  water  4.00  4.50  4.82  5.05   above
      A  Strand    £280   dry   cut FLOOD FLOOD    4.60  their wish
      B  Strand    £252   dry   cut FLOOD FLOOD    4.70  their wish
      C  Strand    £224   dry   cut  deep FLOOD    4.85  their wish
      D  Point     £224   dry   cut   cut  deep    5.25  their wish
      E  Point     £252   dry   cut  deep  deep    5.10  their wish
      F  Hollow    £168   dry   dry   cut FLOOD    5.00
      G  Hollow    £168   dry   dry   cut FLOOD    5.00
      H  Hollow    £168   dry   dry   cut FLOOD    5.00
      I  Field      £84   dry   dry   dry   dry    6.10  Kim is loud
      K  Field      £84   dry   dry   dry   dry    6.10  Kim is loud
      L  Field      £84   dry   dry   dry   dry    6.10
    Type `book SITE` or `refuse`.

    """
}

test "a caution prints every night of trouble" {
  ito = party("Ito", :couple, 1, 4)
  expect caution(:place(staged([490, 400, 450, 486], [ito]).caution(ito, site("C")))) == """
    Wait! There's trouble predicted for Ito:
      night 1: C FLOODS, with the water at 4.90 m
      night 3: C is cut off, with the water at 4.50 m
      night 4: C FLOODS, with the water at 4.86 m
    Type `yes` to go ahead anyway, or `no` to think again.

    """
}

test "a move is offered for the nights that are left, at no more than the quoted price" {
  var season =
    booked([], [(party("Ito", :family, 1, 2), "FG"), (party("Kim", :surfers, 2, 2), "K")])
  _ = season.pass_night()
  expect options(season, season.booking_of("Ito")) == """
    Ito (a family) has FG. A move would cost two stars.
                  night     2  floods
                  water  4.00   above
      AB Strand     £60   dry    4.60
      BC Strand     £60   dry    4.70
      DE Point      £60   dry    5.10
      GH Hollow     £60   dry    5.00  their wish
      IJ Field      £30   dry    6.10  Kim is loud

    """
}

test "a full campground says so" {
  season = booked([], ["BC", "DE", "GH", "JK"].map(name => (party(name, :family, 1, 1), name)))
  expect free_sites(season, party("Ito", :family, 1, 2), none)
    == "No site is free for all of those nights.\n"
}

test "the evening warns of trouble in the next three nights" {
  season = booked([400, 450, 490, 490], [(party("Ito", :couple, 1, 4), "C")])
  expect next_business(season) == """
    The telephone is quiet. Tonight: tide 4.00 m, calm, so about 4.00 m.
      ! Ito, night 2: C is cut off, with the water at 4.50 m
      ! Ito, night 3: C FLOODS, with the water at 4.90 m
    Type `night` when you're ready.

    """
}

// The season with its duckboards in each place that the game lets the player leave them.
fn each_way_of_laying(season: Game, from: Int = 1) -> List<Game> {
  var seasons: List<Game> = [season]
  for dip in from..=12 {
    var next = season
    next.lay_duckboard(dip) catch :no_spare_duckboard { break }
    seasons.append(each_way_of_laying(next, dip + 1))
  }

  seasons
}

test "in any season, a path shows cut just when some way of laying the duckboards makes it dry" (
  seed: u32,
) {
  set_time_limit(120s)
  seasons = each_way_of_laying(Game.new(seed))
  expect seasons.size == 1 + 12 + 66 + 220
  var rng = random.new(seed)
  shown = seasons[rng.below(seasons.size)]
  outlooks = seasons.map(season => season.outlook())
  for tonight in 1..=weather.season_nights {
    high_waters = outlooks.map(outlook => outlook.high_water(tonight))
    for kind in [parties.Kind.couple, :family] {
      for row in free_sites(shown, party("Ito", kind, tonight, tonight), none).lines()[2..] {
        [name, _, _, mark, ..] = row.words().list() else panic("a row has a mark")
        offered = site(name)
        can_be_dry = high_waters.any(high_water => high_water.impact(offered) is :dry)
        expect can_be_dry == (mark is "dry" | "cut")
      }
    }
  }
}

test "lift and lay turn a cut night dry, wherever the duckboards were" {
  var playing = Session.new(staged([482], [])).relaid(each([], [1, 2, 3], [7, 12]))
  expect night_mark(playing.game.outlook(), site("D"), 1) == "cut"
  playing = playing.relaid([4, 6, 7])
  expect night_mark(playing.game.outlook(), site("D"), 1) == "dry"
}

test "a caution has a line for each night of trouble, however many there are" {
  nights = each(1..=weather.season_nights)
  ito = party("Ito", :couple, 1, nights)
  lines = caution(:place(staged(List.filled(nights, 490), [ito]).caution(ito, site("C")))).lines()
  expect lines.size == nights + 2
  for tonight in 1..=nights {
    expect lines[tonight] == "  night {tonight}: C FLOODS, with the water at 4.90 m"
  }
}

test "a loud caller's table says whom they would wake" {
  season = booked([], [(party("Ito", :couple, 1, 2), "J")])
  expect remarks(season, party("Kim", :surfers, 2, 3), site(each("I", "K"))) == "wakes Ito"
  expect remarks(season, party("Kim", :surfers, 3, 4), site("K")) == ""
}
