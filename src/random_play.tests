// Plays whole seasons at random, for the tests that check something after every command.
import random
import ./commands { Command, Page }
import ./game { Game }
import ./pitches
import ./session { Reply, Session }

// A line that has a fair chance of doing something.
pub fn random_line(season: Game, edit rng: random.Rng) -> Text {
  width = 1 + rng.below(2)
  site = rng.choice(pitches.sites_of_width(width))?.name() else panic("there are sites")
  name = rng.choice(season.register.bookings.keys()) else "Nobody"
  match rng.below(26) {
    0..=6 => "book {site}"
    7..=11 => "yes"
    12 => "refuse"
    13..=14 => "move {name} {site}"
    15 => if rng.chance(0.3) { "cancel {name}" } else { "move {name}" }
    16 => "lay {rng.between(1, 12)}"
    17 => "lift {rng.choice(season.duckboards) else 1}"
    18..=19 => Page.all[rng.below(Page.all.size)].name
    20..=21 => "swap {name} {rng.choice(season.register.bookings.keys()) else "Nobody"}"
    else => "night"
  }
}

// A command, its reply, and the session as it left it.
pub data Turn { command: Command, reply: Reply, playing: read Session }

// Plays this seed's season to its end. `check` is given each turn, and the generator for any random
// choices of its own.
pub fn each_turn(seed: u32, check: fn(Turn, edit random.Rng)) {
  var rng = random.new(seed), playing = Session.new(Game.new(seed))
  while not playing.game.is_over {
    command = commands.parse(random_line(playing.game, edit rng))
    reply = playing.handle(command)
    check(Turn { command, reply, playing }, edit rng)
  }
}
