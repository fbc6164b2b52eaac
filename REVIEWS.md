# Reviews

## 2027-01-08, at 25a22bd

### Bug: `quit` says that the season is saved when its file is gone or has been replaced
**Input.** Remove the file after the last change, and then quit:

    (printf 'save Dunes\nbook G\nbook C\nnight\n'; sleep 1; rm Dunes; echo quit) | tmp/main --seed 7
    tmp/main --resume Dunes

**Right answer.** The game shouldn't say that the season is saved in a file that doesn't hold it.
README.md says that you can `quit` at any time, and this line is the player's assurance as the only
copy is thrown away. A change at the same point, such as `lay 3`, reports the loss and exits with 1.

**What it did.** It printed `Your season is saved in Dunes.` and exited with 0. Resuming gave `no
such file or folder`. It says the same if the file now holds other text, another season or an older
copy of this one. With the older copy, a season that was quit on day 2 resumed on day 1, with no
warning at either end. It takes something outside the game to touch the file, so this will be rare.

### For the owner to decide
- **A season whose file is lost can't be rescued.** After the `rm` above, `save Other` answers `This
  season is already saved in Dunes.`, and the next change ends the game. Both are as the ticket on
  saving asked, but the game still had the whole season. Should `save` work again then?
- **The survey can show a pitch flooding at the same tide that cuts its path.** NOTES.md says that
  the path is cut first, which is tested of the real ground alone. `pitches` gives 4.87 for both on
  F to H with `--seed 34`, and 4.46 for both on A with `--seed 123`. About one seed in 75 opens like
  that, not counting the Field, which no tide reaches. Is the rule meant for predictions too?
- **`y` means `yes`, but `n` doesn't mean `no`.** It's a mistyped line, so the caution still waits.
  With `--seed 1`, `book AB`, `n`, `book CD` (no such site) and `yes` books AB. The rule on mistyped
  lines is settled, but should `n` be a command?
- **`lift` during a call gives no sign of whom it cuts off.** With `--seed 1`, lay 1, 2 and 3, `book
  AB` and lift them: Drake's cut path shows in `bookings`, but not in the replies. That `lift` has
  no caution is settled, so this is only for the record.

### What was tried, and found right
- 3,000 random seasons through the built game, against a separate model that reads only the screens.
  It compared tables, cautions, refusals, the chart, floods, noise, bills, stars and takings, over
  52,000 swaps and 10,000 kills and resumes. It took the game's word on 1,015 party-nights when a
  duckboard's depth was within the survey's error of 40 cm.
- The opening of 30,000 seeds, the limits of `--seed`, the 14 examples and the 8 ticket cases.
- A save cut at every length, with each bit flipped, doubled and added to. A change after the file
  was removed, renamed or replaced. A write that fails in the middle of a swap.
- 200 kills during swaps, through a link. Four games saving to one name, 100 times. Thirty saves
  from the build before `swap`, played to the end in both builds.
- Odd names (`--help`, `-`, NUL, bad UTF-8, 255 and 256 bytes), CRLF, tabs, closed input and output,
  and the game piped into itself. 200,000 swaps took 2 s, and resumed in 1 s.

Not tried: a read-only save, since the review ran as root, and a `save` whose sync or lock fails.
