// Wardens who play whole seasons in different styles, from just what a player can see. They keep
// the game's balance honest: care has to pay, and neither greed nor timidity may.
import ./game { Game }
import ./ground { Dip }
import ./parties { Party }
import ./pitches { Site }
import ./session { Session }
import ./night

pub type Style =
  | timid     // uses only the Field
  | greedy    // takes the dearest site, whatever the caution
  | cautious  // takes the dearest site that has no caution
  | careful   // weighs wishes, noise and margins, and uses the duckboards

// Returns none if a warden of this style wouldn't use the site.
fn appeal(style: Style, season: Game, party: Party, site: Site) -> Int? {
  price = party.kind.price_of(site)
  match style {
    :timid => if site.first.area is :field { price } else { none }
    :greedy => price
    :cautious => if season.caution(party, site).warnings.is_empty() { price } else { none }
    :careful => careful_appeal(season, party, site)
  }
}

fn careful_appeal(season: Game, party: Party, site: Site) -> Int? {
  outlook = season.outlook()
  floods_above = outlook.safe_up_to(site, :cut_off)
  var stars_lost = if party.kind.wish.is_met_by(site.first.area) { 0 } else { 1 }
  for tonight in party.stay.first..=party.stay.last {
    if outlook.level(tonight) + 15 > floods_above { return none }
    if not party.kind.wades and not outlook.can_be_bridged(site, tonight) { stars_lost += 1 }
  }

  for other in season.register.neighbors(party, site, party.stay) {
    kinds = (party.kind, other.party.kind)
    if night.keeps_awake(kinds.0, kinds.1) or night.keeps_awake(kinds.1, kinds.0) {
      stars_lost += 2
    }
  }

  worth = party.kind.price_of(site) * party.stay.nights() - 40 * stars_lost
  if worth > 0 { worth } else { none }
}

fn best_site(style: Style, season: Game, party: Party) -> Site? {
  offers = pitches.sites_of_width(party.kind.width)
    .filter(site => season.register.obstacle(party, site) is none)
    .filter_map(site => appeal(style, season, party, site).map(worth => (site, worth)))
  offers.max_by(offer => offer.1)?.0
}

// Bridges the dips that lead to the guests who'd mind most, allowing for a little extra wind.
fn lay_duckboards(edit playing: Session) {
  season = playing.game
  for dip in season.duckboards { _ = playing.handle(:lift(dip)) }
  level = season.outlook().level(season.today) + 10
  guests = season.register.in_order()
    .filter(booking => booking.party.stay.includes(season.today) and not booking.party.kind.wades)
  plans: List<List<Dip>> = [
    [1, 2, 3],
    [2, 3, 6],
    [2, 3, 8],
    [3, 6, 7],
    [3, 6, 8],
    [6, 7, 8],
    [4, 6, 7],
  ]
  best = plans.max_by(plan => {
    high_water = season.survey.high_water(level, plan)
    guests.count(booking => high_water.impact(booking.site) is :dry)
  })

  for dip in best else panic("there are plans") { _ = playing.handle(:lay(dip)) }
}

pub fn play(style: Style, seed: u32) -> Game {
  var playing = Session.new(Game.new(seed))
  while not playing.game.is_over {
    while playing.game.caller() is some(party) {
      if best_site(style, playing.game, party) is some(site) {
        if playing.handle(:book(site)) is :caution(_) { _ = playing.handle(:confirm) }
      } else {
        _ = playing.handle(:refuse)
      }
    }

    if style is :careful { lay_duckboards(edit playing) }
    _ = playing.handle(:night)
  }

  playing.game
}
