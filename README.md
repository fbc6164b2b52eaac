# The Tidal Campground

Run a seaside campground whose best pitches disappear under the highest tides, and whose guests hate
being asked to move. You have 28 nights, two spring tides, a rough survey and three duckboards, and
you need £5,000 for the lease.

    stet build
    tmp/main                  # a new season
    tmp/main --seed 1         # the same dunes, weather and callers every time
    tmp/main --resume Dunes   # go on with the season that `save Dunes` kept

Parties call one at a time. Each call shows the free sites, with a prediction for every night:

    Ring ring! Drake (a family) would like two pitches for nights 1-4.
    They hope for the Hollow. They sleep lightly, and won't like wading.
                  night     1     2     3     4  floods
                  water  3.93  4.02  4.27  4.23   above
      AB Strand    £380   dry   dry   cut   dry    4.64
      BC Strand    £340   dry   dry   cut   dry    4.78
      DE Point     £340   dry   dry   dry   dry    5.16
      FG Hollow    £240   dry   dry   dry   dry    4.96  their wish

Answer with `book FG` or `refuse`. If flooding or a cut path is predicted, the game lists those
nights and waits for a `yes` or a `no` (`y` or `n` will do). When the calls are done, `night` lets the
tide in, and the wind has its say. Before that you can `lay 3` a duckboard, `move Drake DE` or look at
the `map` and the `tides`. `help` lists the commands, and `rules` says what guests will and won't
forgive.

`swap Rahman Ainsley` gives two parties each other's sites, for the rest of their own stays, with no
need for a third site. It counts as one move for each. If trouble is predicted for either, there's
one caution, and `yes` carries out the whole swap. It's refused if they need different widths, or if
someone else has one of the sites on a night that it's needed.

## Saving and resuming
`save Dunes` keeps the season in a new file, Dunes, in the current folder. The name is one word with
no slash, and a name that's taken is refused. From then on the season saves itself: each change is
in the file before you see its reply, so you can `quit` or close the terminal at any time. If a
change can't be saved, the game says why and exits with 1.

`quit` and `save NAME` check the file first. If it has been removed, renamed, replaced or edited, or
can't be read, the season becomes an unsaved one. `quit` tells you so, and doesn't end the game that
time, and `save NAME` keeps the whole season in a new file.

`--resume FILE` takes any path, and goes on saving there. It shows the latest morning report, the
day's heading and the call, or for a finished season the report and the closing accounts. Everything
carries over but a caution that was waiting for `yes`. It exits with 1, and leaves the file alone, if
the file is missing, unreadable, damaged or not a saved season, or if another game is using it.

The file holds the seed and the changes that you made, and resuming plays them again.

## What's proved
These hold for every season and every command. They start once a line has been read as a command,
so it's only tested that the game carries out just the commands that you typed. They don't rule out
a crash. `stet prove --list-claims` gives their exact words.

**The sea and the paths**
- A flood covers only ground that's lower than the water and is joined to the sea by other flooded
  ground, and it covers all such ground. Which squares are the sea is only tested.
- A site that isn't flooded is cut off just when one of its pitches has no path from the gate. A
  path crosses water only on a duckboard, where it's at most 40 cm deep. That goes for predictions
  and for the real night. That the map has its paths in the right places is only tested.
- A night is marked `cut` only if some way of laying three duckboards would have it predicted `dry`,
  and `deep` only if no way would. Putting the marks in the table is only tested.
- There are never more than three duckboards down, and only `lay` and `lift` move them. Those two
  can reach any way of laying three, and the prediction is then the one that `cut` counted on.
- The survey is never more than 12 cm out, and a correction always gives the true height, of ground
  that the night's water reached.
- After a night's corrections, the survey, with that night's water and duckboards, has every site
  dry, cut off or flooded just as it really was.
- A morning report is made from a list of everyone who was in camp. Printing it is only tested.

**Bookings**
- No two parties hold the same pitch on the same night, or have the same name.
- A caller can be booked, and a party moved, just where the site is free and of the right width. It
  happens at once if no trouble is predicted, and otherwise on `yes`.
- Two parties can be swapped just if their sites differ, are of the same width, and are free of
  everyone else on the nights that they're needed. It happens at once if no trouble is predicted for
  either, and otherwise on `yes`.
- A swap gives each of the two parties that you named the other's site, or else changes nothing. No
  other booking changes. Which refusal you get is only tested.
- A call ends only when you book or refuse it, any caller can be refused, and nobody gets a booking
  except by `book` or `yes`.
- A party gets a site that's predicted to flood or be cut off only by a `yes`, as the next command
  after a caution that has a line for every such night. The caution has been written out before the
  `yes` is carried out. What a line says after its night is only tested.
- A party keeps its site, its nights and its rate, unless you move it, swap it or cancel it, its
  stay ends, or its site floods while it's there. In the last three cases it does leave, and nobody
  is left at the end of the season.
- `night` goes through just when the day's calls are answered and the season isn't over.
- Looking something up, or a command that's cautioned or refused, leaves the season as it was.

**Money and reviews**
- The takings change only by the bills and damages of those who leave, each counted once.
- Each night adds the lower of the quoted rate and that night's site's price to a party's bill. So a
  bill is never negative, or more than the booked rate for the whole stay. A flooded party pays
  nothing and gets £100 a pitch, and nobody else gets anything. That the screens show these prices
  is only tested.
- A swap costs each party just what a move does: one move is counted against its review, as before
  or after its first night, and its quoted rate and its bill so far stay as they were.
- A review goes by all the trouble that was counted, and more trouble never earns more stars. Better
  reviews never lower the rating, and a higher rating never brings fewer calls for the same luck.
  Every move is counted. The rest of the counting, how many stars each trouble costs, and that the
  rating is the average of the last ten reviews, are only tested.

**What you aren't told**
- No prediction, page, caution or refusal depends on the real ground, the real wind, a forecast that
  isn't out yet, or who is still to call, except through what you already know, such as the survey.
  Nor does the screen that welcomes you back, beyond the report that it repeats. Answering a call
  shows the next caller, and a morning report shows that night's water. That the report gives away
  nothing of later nights, or of ground that the water didn't come near, is only tested. The seed
  isn't hidden, so you can learn a season's secrets by playing it again.

**Saving**
- Playing a saved change again gives just what your command gave: the same season, secrets and all,
  and the same morning report. A command that has no change to save leaves the season as it was.
  Taking up play from that season is the same as typing `call`. This is proved for one command at a
  time. That a whole season comes back from its file is only tested.
- While the game is saving to a file, it shows a change's reply only after the step that saves it
  has succeeded, and flushed what it wrote to the disk. It's only tested that `save` and `--resume`
  turn this saving on, and that the right bytes are written, in an order that survives a kill.
- Before it writes a change, the game checks that the file it has open still holds what it left
  there. It never writes over the earlier changes. That a change fails if the file has been removed,
  or another has taken its name, is only tested.
- `save` and `quit` only call a season saved after reading a file, during that command, and finding
  just the changes that the game left there. A season only becomes unsaved when their check of its
  file fails. It's only tested that your file's name still leads to the one that was read, that an
  intact file passes, and that the right words are printed.
- `save` only ever makes a new file. Opening a file to resume it writes nothing, and a season that
  isn't saved writes nothing until you type `save`.
- The check for damage accepts a whole file, and one with a half-written change at its end. It
  refuses a whole file that has since been cut short anywhere. That `--resume` makes this check is
  only tested.

## What's only tested
The map and the price list, the tides and winds and the water level that's predicted from them, which
heights get corrected, noise, reading commands, exit codes, and the wording and layout of what's
printed. Random seasons are checked against a separate set of books, for money, stars and the prices
that are shown, their tables against what `book` and `move` then do, and their swaps against the two
moves made alone. Simulated wardens check that care usually pays the lease, while greed and timidity
seldom do.

For saving: that a changed byte is noticed, that a season in use is refused, and the replies to
`save` and `quit`, including whether a failed `save` left its file behind. Random seasons are stopped
and resumed, and compared with ones where `call` was typed. Files are removed, replaced and damaged
at random during play, and a real shell follows the `--resume` hint for names with odd characters.
Simulations kill the game, cut the power, fail the disk and run rival games, and test/saves.sh kills
the built game as it saves.

## What's checked as the game runs
Indexes, ranges and arithmetic that aren't proved safe. A failed check stops the game.
