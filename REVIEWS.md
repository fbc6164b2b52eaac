# Reviews

## 2027-01-08, at 25a22bd

### Bug: `quit` says that the season is saved when its file is gone or has been replaced
**Input.** Remove the file after the last change, and then quit:

    (printf 'save Dunes\nbook G\nbook C\nnight\n'; sleep 1; rm Dunes; echo quit) | tmp/main --seed 7
    tmp/main --resume Dunes

**Right answer.** The game shouldn't say that the season is saved in a file that doesn't hold it.
README.md says that you can `quit` at any time, and this line is the player's assurance as the only
copy is thrown away. A change at the same point, such as `lay 3`, reports the loss and exits with 1.

**What it did.** It printed `Your season is saved in Dunes.` and exited with 0. Resuming gave `no
such file or folder`. It says the same if the file now holds other text, another season or an older
copy of this one. With the older copy, a season that was quit on day 2 resumed on day 1, with no
warning at either end. It takes something outside the game to touch the file, so this will be rare.

### For the owner to decide
- **A season whose file is lost can't be rescued.** After the `rm` above, `save Other` answers `This
  season is already saved in Dunes.`, and the next change ends the game. Both are as the ticket on
  saving asked, but the game still had the whole season. Should `save` work again then?
- **The survey can show a pitch flooding at the same tide that cuts its path.** NOTES.md says that
  the path is cut first, which is tested of the real ground alone. `pitches` gives 4.87 for both on
  F to H with `--seed 34`, and 4.46 for both on A with `--seed 123`. About one seed in 75 opens like
  that, not counting the Field, which no tide reaches. Is the rule meant for predictions too?
- **`y` means `yes`, but `n` doesn't mean `no`.** It's a mistyped line, so the caution still waits.
  With `--seed 1`, `book AB`, `n`, `book CD` (no such site) and `yes` books AB. The rule on mistyped
  lines is settled, but should `n` be a command?
- **`lift` during a call gives no sign of whom it cuts off.** With `--seed 1`, lay 1, 2 and 3, `book
  AB` and lift them: Drake's cut path shows in `bookings`, but not in the replies. That `lift` has
  no caution is settled, so this is only for the record.

### What was tried, and found right
- 3,000 random seasons through the built game, against a separate model that reads only the screens.
  It compared tables, cautions, refusals, the chart, floods, noise, bills, stars and takings, over
  52,000 swaps and 10,000 kills and resumes. It took the game's word on 1,015 party-nights when a
  duckboard's depth was within the survey's error of 40 cm.
- The opening of 30,000 seeds, the limits of `--seed`, the 14 examples and the 8 ticket cases.
- A save cut at every length, with each bit flipped, doubled and added to. A change after the file
  was removed, renamed or replaced. A write that fails in the middle of a swap.
- 200 kills during swaps, through a link. Four games saving to one name, 100 times. Thirty saves
  from the build before `swap`, played to the end in both builds.
- Odd names (`--help`, `-`, NUL, bad UTF-8, 255 and 256 bytes), CRLF, tabs, closed input and output,
  and the game piped into itself. 200,000 swaps took 2 s, and resumed in 1 s.

Not tried: a read-only save, since the review ran as root, and a `save` whose sync or lock fails.

## 2027-01-08, a second review, at dd1ef32

### Bug: the survey isn't corrected when the water proves too deep for a duckboard
**Input.** Bridge dip 3, the only dip on the way to C, and book C for nights 7 and 8:

    days() { for i in $(seq $1); do printf 'r\nr\nr\nr\nr\nnight\n'; done; }
    (echo lay 3; days 6; echo book C; days 1; echo pitches; days 1) | tmp/main --seed 4428

**Right answer.** NOTES.md says that a surveyed height "is corrected when a night's water contradicts
it". The survey has dip 3 at 4.41, so its duckboard should do up to 4.81. On night 7 the water is at
4.74, and the report says `Meyer on C was marooned until the ebb.` That can only mean that dip 3 is
below 4.34. So that report should correct it, and day 8, which predicts 4.74 again, should warn that
Meyer will be cut off.

**What it did.** It made no correction. On day 8, `pitches` still said that C is cut off above 4.81,
and the evening gave no warning. Meyer was marooned again, at 4.73, and gave three stars. The water
was below its prediction on both nights, and nothing told the player why the duckboard had failed.

It costs stars, and never hides a flood. In 2,000 seasons with the duckboards down and the low
pitches kept full, 258 had a party cut off at a level that the next morning's survey still called
safe. In 25, that site was later predicted dry at that level or higher, and was cut off again.

### For the owner to decide
- **The hint after `save` doesn't always work as it's printed.** `save Dunes(2)` says to use
  `--resume Dunes(2)`, which is a syntax error in the shell. `save "Dunes"` keeps the quotes in the
  file's name, so `--resume "Dunes"` gets `no such file or folder`. The season is safe, and the words
  are the ticket's. Should the hint quote such a name?
- **A `save` that fails can leave a file that goes stale.** NOTES.md allows this. With its lock made
  to fail, `save Z` answers `Couldn't save to Z.`, and a second try answers `Z already exists.` Once
  locks work, Z resumes with no warning, but without anything that was played after the first try.
  Should a failed `save` remove its file, or say that it left one?

### What was tried, and found right
- Those 2,000 seasons, through the built game, against a model that was given the real heights. That
  covers what the first review took on trust: of 328,000 party-nights, 1,981 had exactly 40 or 41 cm
  of water at a duckboard. It also compared the map, `tides`, `pitches`, `reviews`, the evening's
  warnings, what the sea covered, 15,800 corrections and all four closing verdicts.
- 2,870 runs with an error or a kill injected at each system call on files and streams, during
  `save`, `--resume`, a booking, a swap and a night. That includes syncs and locks that fail. Once
  saved, each season resumed with every change whose reply was shown, and never part of a swap. The
  game panicked only when `fcntl` kept failing on the standard streams, which a player won't meet.
- A read-only save, alone and beside other games, an unreadable one, folders that can't be written or
  listed, and a strict umask. The game ran without root's right to override file modes.
- A real terminal: Ctrl-C, Ctrl-D, Ctrl-S, hanging up with half a line typed, stopping and continuing
  the game, and non-blocking input. Through pipes, 11 minutes with no input, and with no reader.
- Resuming a pipe, a device, a loop of links, a hard link and a save padded to 2 GB, and with the
  standard streams closed. Renaming the folder during play, 32 more odd names, and a 200 MB line.

Not tried: a network or FAT disk, and resuming on another kind of machine.
