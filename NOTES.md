# Notes

## Open questions
None.

## Rules that must always hold
These are in the player's words.

1. No two parties hold the same ground on the same night.
2. The sea floods only low ground that it can reach through other flooded ground.
3. Before I accept a booking, I see any flooding that's predicted during the stay.
4. I can give a party any free site of the right width. If I'm cautioned, `yes` goes through.
5. A party keeps its site, unless I move it, until it leaves. It leaves just when its stay ends, I
   cancel it, or its site floods while it's there.
6. A swap moves both parties or neither, and nobody else. It costs each exactly what one move to
   that site would, in stars and in price.
7. My takings change only by the bills and damages of those who leave. Nobody pays more than they
   were quoted, or pays for a stay that ended in a wet sleeping bag.
8. Trouble never improves a review, and better reviews never bring fewer calls.
9. A site that isn't flooded is cut off just when one of its pitches has no path from the gate.
10. I never have more than three duckboards down, and I can move them to any dips.
11. When a night shows `cut`, I can lay my duckboards so that it shows `dry`. When it shows `deep`,
    I can't.
12. After a night's corrections, my survey, with that night's water and duckboards, has every site
    dry, cut off or flooded just as it really was.
13. Looking things up, or a command that's refused, never changes the season.
14. Nothing that I'm shown gives away the real ground, the real wind or the next caller before the
    tide or the telephone does. A saved season holds the seed, and nothing else that I wasn't shown.
15. Wherever I stop and resume, and however often, the season goes on exactly as if I had typed
    `call` there instead.
16. Once a season is saved, killing the game at any moment leaves a file that resumes, with every
    change whose reply I saw, and never part of a command.
17. The game says that my season is saved in a file only if that file holds it at that moment.
18. The game never overwrites a file that isn't this season's save.

## Other rules

### The sea and the survey
- Water covers ground that's strictly below it, and doesn't cross corners. There's one high water a
  night.
- On the real ground, with no duckboards, a pitch's path is cut at a lower tide than floods the
  pitch. A rough survey may show both at one height.
- Guests walk only on paths. A duckboard holds no water back. Laying and lifting are free, and
  predictions assume that duckboards stay where they are.
- In choosing between `cut` and `deep`, all three duckboards count, wherever they lie, and what other
  parties need doesn't.
- A prediction is the tide table plus what the forecast wind usually adds, laid over the survey. The
  wind is forecast for three nights, and about one forecast in six is off by a step. Beyond that,
  the prediction is the tide table alone.
- A surveyed height is corrected when a night's water contradicts it: the water came to it and it
  was on the wrong side of that level, or it's a covered dip with a duckboard and was on the wrong
  side of 40 cm deep. Each height is judged by itself, whether or not the survey had the sea getting
  that far. Nobody needs to be in camp.

### Bookings, moves and cautions
- A booking is for one site for the whole stay, and a move is for the rest of the stay.
- Every move costs its stars and is in the morning report, even if it's undone before the night.
- In a swap, the party that's named first comes first in the caution, the reply and the morning
  report. The caution leaves out a party that has no trouble predicted.
- `swap` is refused, in `move`'s words, for the first that applies: a name has no booking, both have
  the same site (or are one party), they need different widths, a third party is in the way of the
  first, or one is in the way of the second. A refusal comes before any caution. The two parties are
  never in each other's way, and needn't share a night.
- `lift` is never cautioned, even if it cuts off a party that's booked.
- Another command withdraws a caution, even a `save` that fails. A line that can't be read as a
  command doesn't, and that includes `save` with no name or several.
- The chart of bookings gives four letters of each name, or more if two would look the same. The
  list below it gives what each party now pays for a night.

### Money and reviews
- Each kind of party pays its own share of the list price, from 60% to 140%.
- A canceled party pays for the nights that it slept. A flooded party leaves in the morning, and its
  damages can make the takings negative.
- Reviews start at five stars, and lose those that the game's `rules` page lists, down to one.
- Noise carries only to the pitch next door in the same area.
- Until there are ten reviews, three-star ones make up the rating. A day brings up to five calls, and
  on average half a call fewer than the rating has stars.

### Files and exit codes
- `save NAME` answers with the first that applies: the season is already saved, the name has a
  slash, the name is taken (even by a folder or a broken link), the file can't be written, or saved.
- In `save`'s `--resume` hint, and only there, a name with anything but ASCII letters, digits, `.`,
  `_` and `-` is in single quotes, with each `'` written as `'\''`.
- If `save` makes its file but then can't sync, open, lock or read it back, the reply is `Couldn't
  save`. The file stays, holding the season as it was then, and a second line says that it was left
  behind. There's no such line if the file is found to be gone, or to hold something else.
- Only a change to the season writes to its file.
- A file is lost once it's removed, renamed, replaced (even by an exact copy) or edited. A change
  then fails, and the game exits. If `quit` or `save NAME` finds it lost first, the file is unlocked
  and left alone. `save` doesn't mention the loss, so if it's refused, the next `quit` ends the game
  at once. A file that's made unreadable during play is lost to those two, but a change still goes
  into it.
- A file that's read-only resumes, so that it can be looked at, and counts as saved. The first change
  fails, and the game exits.
- A file that's empty, cut short, changed or added to isn't a saved season. The exception is what a
  kill left of a change that had no reply yet, which is ignored.
- A version of the game in which a seed or a command gives a different season has to refuse the older
  saves, unless all that differs is more corrections to the survey.
- The game exits with 0 at the season's end, on `quit` or when its input ends, with 1 if it can't
  read its input or write its output, and with 2 for a bad option, such as `--resume` with `--seed`.
  `--help` exits with 101 if it can't write.
