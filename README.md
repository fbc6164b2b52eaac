# The Tidal Campground

This is a game for the terminal. You run a seaside campground whose best pitches disappear under the
highest tides, and whose guests hate being asked to move. Parties call one at a time, and you have to
accept or refuse each without knowing who will call next. You have a tide table, a rough survey of
the dunes, three duckboards, and 28 nights in which to take £5,000 for the lease.

## How to play
Build the game, and then start it in one of three ways:

    stet build
    tmp/main                  # a new season
    tmp/main --seed 66        # the same dunes, weather and callers every time
    tmp/main --resume Dunes   # go on with a season that you kept by typing `save Dunes`

The game opens with the season's seed, a map and the first call. You type one command on each line.

### A first day
This is what follows the map in `tmp/main --seed 66`. The lines that you type are marked here with
`>`, which isn't part of the command.

    === Day 1 of 28 | £0 of £5,000 | 3.0 stars ===
    Tonight: tide 3.94 m, breeze, so about 3.99 m.

    Ring ring! Iqbal (a family) would like two pitches for nights 2-7.
    They hope for the Hollow. They sleep lightly, and won't like wading.
                  night     2     3     4     5     6     7  floods
                  water  3.99  4.11  4.27  4.45  4.61  4.73   above
      AB Strand    £570   dry   dry   cut   cut   cut FLOOD    4.65
      BC Strand    £510   dry   dry   cut   cut   cut FLOOD    4.69
      DE Point     £510   dry   dry   dry   cut   cut   cut    5.06
      FG Hollow    £360   dry   dry   dry   dry   dry   cut    4.92  their wish
      GH Hollow    £360   dry   dry   dry   dry   dry   cut    4.92  their wish
      IJ Field     £180   dry   dry   dry   dry   dry   dry    5.94
      JK Field     £180   dry   dry   dry   dry   dry   dry    5.95
      KL Field     £180   dry   dry   dry   dry   dry   dry    5.95
    Type `book SITE` or `refuse`.
    > book AB
    Wait! There's trouble predicted for Iqbal:
      night 4: AB is cut off, with the water at 4.27 m
      night 5: AB is cut off, with the water at 4.45 m
      night 6: AB is cut off, with the water at 4.61 m
      night 7: AB FLOODS, with the water at 4.73 m
    Type `yes` to go ahead anyway, or `no` to think again.

    > yes
    Booked: Iqbal has AB for nights 2-7, at £570.

    Ring ring! Engel (students) would like two pitches for nights 1-2.
    Anywhere will do. They're loud, and don't mind wading.
                  night     1     2  floods
                  water  3.99  3.99   above
      DE Point     £102   dry   dry    5.06
      FG Hollow     £72   dry   dry    4.92
      GH Hollow     £72   dry   dry    4.92
      IJ Field      £36   dry   dry    5.94
      JK Field      £36   dry   dry    5.95
      KL Field      £36   dry   dry    5.95
    Type `book SITE` or `refuse`.

    > book FG
    Booked: Engel has FG for nights 1-2, at £72.

    The telephone is quiet. Tonight: tide 3.94 m, breeze, so about 3.99 m.
    Type `night` when you're ready.

    > lay 8
    Duckboards: on 8, and 2 spare.
    The telephone is quiet. Tonight: tide 3.94 m, breeze, so about 3.99 m.
    Type `night` when you're ready.

    > swap Iqbal Engel
    Iqbal moves to FG.
    Engel moves to AB.
    The telephone is quiet. Tonight: tide 3.94 m, breeze, so about 3.99 m.
    Type `night` when you're ready.

The table has a row for each free site, which is one pitch or two side by side. It gives the price of
the stay, a prediction for each night, and the height of water, in meters, that would flood the site.

| Mark | What's predicted |
|-|-|
| `dry` | The site is dry, and guests can walk to it. |
| `cut` | Water cuts the path to it, but your three duckboards could bridge that. |
| `deep` | Water cuts the path, and is too deep or too wide for them. |
| `FLOOD` | The site itself is under water. |

If trouble is predicted for a booking, a move or a swap, the game cautions you, and waits for `yes` or
`no` (`y` or `n` will do). Here Iqbal was booked on a site that's due to flood. The duckboard bridges
a dip in the path to the Hollow, and the swap then puts both parties on dry ground, though it costs
each of them a star.

### The rest of the season
When you've answered all of the day's calls, type `night` to let the tide in. The wind can push the
water above its prediction, and your survey may be wrong. The morning report says what happened, and
corrects any height that the water showed to be wrong.

Parties pay as they leave, and write a review. Moves, noisy neighbors, cut paths and missed wishes
all cost stars. A flooded party pays nothing, and you pay it £100 a pitch. Your rating is the average
of the last ten reviews, and the higher it is, the more people call.

| Command | What it does |
|-|-|
| `book SITE` | Gives the caller a site. |
| `refuse` | Turns the caller away. |
| `night` | Lets the tide in. |
| `move NAME` | Shows where a party could go. |
| `move NAME SITE` | Moves a party. It pays the new site's price if that's lower than its quote. |
| `swap NAME NAME` | Gives two parties each other's sites. That counts as one move for each. |
| `cancel NAME` | Ends a booking now. |
| `lay DIP`, `lift DIP` | Bridges a numbered dip, in up to 40 cm of water, or frees the duckboard. |
| `map`, `tides`, `pitches`, `bookings`, `reviews`, `call` | Looks something up. |
| `rules`, `help` | Says what guests will and won't forgive, or lists the commands. |
| `save NAME`, `quit` | Keeps the season in a file, or ends the game. |

### Saving and resuming
`save Dunes` keeps the season in a new file, Dunes, in the current folder. The name is one word with
no slash, and a name that's taken is refused. From then on the season saves itself: each change is
in the file before you see its reply, so you can `quit` or close the terminal at any time. If a
change can't be saved, the game says why and exits with 1.

`quit` and `save NAME` check the file first. If it has been removed, renamed, replaced or edited, or
can't be read, the season becomes an unsaved one. `quit` tells you so, and doesn't end the game that
time, and `save NAME` keeps the whole season in a new file.

`--resume FILE` takes any path, and goes on saving there. The file holds the seed and the changes
that you made, and resuming plays them again. You then see the latest morning report, the day's
heading and the call, or for a finished season the report and the closing accounts. Everything
carries over but a caution that was waiting for `yes`. The game exits with 1, and leaves the file
alone, if it's missing, unreadable, damaged or not a saved season, or if another game is using it.

## What's proved
The compiler proves everything in this section, for every season and every command. The proofs start
once a line has been read as a command, and they don't rule out a crash. They leave some jobs to
tests, which the next section lists under the same headings. `stet prove --list-claims` gives their
exact words.

The two points that are marked **(model of Maps)** rest on an assumption. The bookings are kept in a
Map, and Stet's model of one leaves out its hash table, which no code can see. So those proofs take
two Maps with the same entries in the same order to be identical.

**The sea and the paths**
- A flood covers only ground that's lower than the water and is joined to the sea by other flooded
  ground, and it covers all such ground.
- A site that isn't flooded is cut off just when one of its pitches has no path from the gate. A
  path crosses water only on a duckboard, where it's at most 40 cm deep. That goes for predictions
  and for the real night.
- A night's mark is `cut` only if some way of laying three duckboards would have it predicted `dry`,
  and `deep` only if no way would.
- There are never more than three duckboards down, and only `lay` and `lift` move them. Those two
  can reach any way of laying three, and the prediction is then the one that `cut` counted on.
- The survey is never more than 12 cm out, and a correction always gives the true height, of ground
  that the night's water reached.
- After a night's corrections, the survey, with that night's water and duckboards, has every site
  dry, cut off or flooded just as it really was.
- A morning report is made from a list of everyone who was in camp.

**Bookings**
- No two parties hold the same pitch on the same night, and no two that are booked or still to call
  have the same name.
- A caller can be booked, and a party moved to another site, just where the site is free and of the
  right width. Two parties can be swapped just if their sites differ, are of the same width, and are
  free of everyone else on the nights that they're needed. Each of these happens at once if no
  trouble is predicted, and otherwise on `yes`.
- A swap gives each of the two parties that you named the other's site, or else changes nothing. No
  other booking changes.
- A call ends only when you book or refuse it, any caller can be refused, and nobody gets a booking
  except by `book` or `yes`.
- A party gets a site that's predicted to flood or be cut off only by a `yes`, as the next command
  after a caution that has a line for every such night. The caution has been written out before the
  `yes` is carried out.
- A party keeps its site, its nights and its rate, unless you move it, swap it or cancel it, its
  stay ends, or its site floods while it's there. In the last three cases it does leave, and nobody
  is left at the end of the season.
- `night` goes through just when the day's calls are answered and the season isn't over.
- Looking something up, or a command that's cautioned or refused, leaves the season as it was.

**Money and reviews**
- The takings change only by the bills and damages of those who leave, each counted once.
- Each night adds the lower of the quoted rate and that night's site's price to a party's bill. So a
  bill is never negative, or more than the booked rate for the whole stay. A flooded party pays
  nothing and gets £100 a pitch, and nobody else gets anything.
- A move counts once against a party's review, as before or after its first night, and leaves its
  quoted rate and its bill so far as they were. A swap does just the same to each of its parties.
- A review goes by all the trouble that was counted, and more trouble never earns more stars. Better
  reviews never lower the rating, and a higher rating never brings fewer calls for the same luck.

**What you aren't told**

A season's secrets are the real ground, the real wind, the forecasts that aren't out yet, and who is
still to call. The seed isn't hidden, so you can learn them by playing the season again.
- If two seasons differ only in their secrets, a command has the same outcome in both, with the same
  caution or refusal. Only a morning report, or the next caller once you've answered a call, can
  tell them apart. **(model of Maps)**
- The same outcome is printed in the same words in both, and that includes every page and
  prediction. So are the opening screen and the one that welcomes you back, apart from the report
  that it repeats.

**Saving**
- Playing one saved change again gives just what your command gave: the same season, secrets and
  all, and the same morning report. A command that has no change to save leaves the season as it
  was. Taking up play from that season is the same as typing `call`. **(model of Maps)**
- While the game is saving to a file, it shows a change's reply only after the step that saves it
  has succeeded, and flushed what it wrote to the disk.
- Before it writes a change, the game checks that the file it has open still holds what it left
  there. It never writes over the earlier changes.
- `save` and `quit` only count a season as saved after reading a file, during that command, and
  finding just the changes that the game left there. A season only becomes unsaved when their check
  of its file fails.
- `save` only ever makes a new file. Opening a file to resume it writes nothing, and a season that
  isn't saved writes nothing until you type `save`.
- The check for damage accepts a whole file, and one with a half-written change at its end. It
  refuses a whole file that has since been cut short anywhere.

## What's only tested
Nothing in this section is proved.

**Throughout**
- The game reads your lines correctly, carries out just the commands that you typed, and ends when it
  should, with the right exit code.
- The screens have the right words and layout. That includes the marks in a table, the prices that
  are shown, the morning report, and what each line of a caution says after its night.

**The sea and the paths**
- The map has the sea, the paths and the pitches in the right places.
- The tides, the winds and the water level that's predicted from them follow their rules.
- The heights that get corrected are just those that the water contradicted.

**Bookings**
- A command that's refused gives the right reason.

**Money and reviews**
- The price list is right.
- Noise, cut paths and missed wishes are counted, and each trouble costs the right number of stars.
- The rating is the average of the last ten reviews.
- Care usually pays the lease, while greed and timidity seldom do.

**What you aren't told**
- A morning report gives away nothing of later nights, or of ground that the water didn't come near.

**Saving**
- `save` and `--resume` turn saving on, and a whole season comes back from its file.
- The right bytes are written, in an order that survives a kill.
- A change, `save` and `quit` each notice if the file has been removed, or another has taken its
  name. An intact file passes their check.
- `--resume` makes the check for damage, notices a changed byte, and refuses a season that's in use.
- A failed `save` says whether it left its file behind, and a real shell can follow the `--resume`
  hint.

## What's checked as the game runs
Indexes, ranges and arithmetic that aren't proved safe are checked as they're used. A failed check
stops the game.

## For the next programmer
Run `stet prove --thorough` and then `stet test --thorough --scripts` to check a change. NOTES.md has
the rules that must always hold, and the finer points of the rest.

- Most claims are on the functions that they describe. src/proofs/ has the longer proofs, about
  secrets, moving duckboards and redoing changes. Nothing there runs in the game.
- A module's tests are beside it. Those in src/scenes/ run the whole program on a simulated machine,
  where they also damage its files, fail the disk, cut the power and start rival games.
- src/random_play.tests plays the random seasons that many tests use, and src/books.tests checks
  their money and stars against a separate set of books.
- The scripts in test/ run the built game, on a real disk and on very long input.
