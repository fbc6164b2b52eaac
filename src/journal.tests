import ./fixtures { site }
import ./random_play { Turn, each_turn }

test "in any season, the journal gives back the season and its latest report" (seed: u32) {
  set_time_limit(120s)
  var written = Journal { seed }, report: Report? = none
  each_turn(seed, (Turn { reply, playing, .. }, edit rng) => {
    if change_in(reply) is some(change) { written.changes.push(change) }
    if reply is :morning(latest) { report = latest }
    if playing.game.is_over or rng.chance(0.005) {
      expect written.replay() == Progress { season: playing.game, report }
    }
  })
}

test "a journal with a change that couldn't have been made isn't replayed" {
  change = each(
    Change.booked(site("A")),  // Drake needs two pitches.
    Change.moved("Drake", site("AB")),
    Change.swapped("Drake", "Birch"),
    Change.canceled("Drake"),
    Change.lifted(3),
    Change.night_passed,
  )

  expect Journal { seed: 1, changes: [change] }.replay() is none
}
