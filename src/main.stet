// The Tidal Campground. It reads a command from each line of standard input, and prints the reply.
import cli
import io
import ./commands
import ./game { Game }
import ./keeper { Keeper }
import ./screens
import ./session { Session }

// Run a seaside campground whose best pitches disappear under the highest tides.
data Options {
  seed: u32?,            // play season N, which always has the same dunes, weather and callers
  resume: cli.AnyText?,  // go on with the season that's saved in FILE
} where seed is none or resume is none, "--resume can't be used with --seed"

// A cli.File would refuse `--resume -x`, which is what `save -x` says to type.
Options is cli.Cli { seed as "--seed N", resume as "--resume FILE" }

// A failure to print ends the game, so nobody can confirm a caution that was never written.
fn play(season: Game, take keeping: Keeper) {
  // Each reply's screen has been written in full before the next command is carried out.
  claim before Session.handle(_, _) {
    after Session.handle(_, _) returned reply {
      any screens.show(shown, _, _) returned text {
        shown == reply
          and any io.write_stdout(written) returned _ { written == text.bytes + ['\n'] }
      }
    }
  }

  // Nothing is printed after a command until the keeper has done with its reply.
  claim before io.write_stdout(_) {
    after Session.handle(_, _) returned reply {
      any Keeper.keep(_, kept) returned _ { identical(kept, reply) }
    }
  }

  var playing = Session.new(season), input = io.stdin()
  while not playing.game.is_over {
    line = input.read_line() else return
    command = commands.parse(line.utf8_lossy()) catch mistake {
      io.write_stdout("{screens.mistake(mistake)}\n")
      continue
    }

    reply = playing.handle(command)
    notice = keeping.keep(reply)
    io.write_stdout("{screens.show(reply, playing.game, notice)}\n")
    if notice is some(:goodbye(_)) { return }
  }
}

fn start(seed: u32) {
  season = Game.new(seed)
  io.write_stdout(screens.opening(season, seed))
  play(season, Keeper.new(seed))
}

fn resume(name: Str) {
  (keeping, progress) = keeper.resume(name)
  io.write_stdout(screens.welcome_back(progress.season, keeping.written.seed, progress.report))
  play(progress.season, keeping)
}

fn main() -> u8 {
  options = cli.read<Options>("campground") catch e { return cli.report(e) }
  {
    if options.resume is some(file) {
      resume(file.text())
    } else {
      start(options.seed else u32(Random.below(100_000)))
    }
  } catch e {
    return io.report(1, "campground: {e}")
  }

  0
}
