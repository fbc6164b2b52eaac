# Notes

## Open questions
- Does "predicted flooding" include the wind? Here it does: the prediction is the tide table, plus
  what the forecast wind usually adds, laid over the survey. The real water can still come higher.
- The spec gives the game no end. Here it's one season of 28 nights, with a lease to pay from the
  takings. A season isn't saved.

## Rules that must always hold
1. No two parties hold the same ground on the same night.
2. The sea floods only low ground that it can reach through other flooded ground.
3. Before I accept a booking, I see any flooding that's predicted during the stay.
4. A party keeps its pitch until it leaves, unless I move it, I cancel it or the sea drives it out.
5. Nobody pays more than they were quoted, and nobody pays for a stay that ended in a wet sleeping bag.
6. Trouble never improves a review, and better reviews never bring fewer calls.
7. Looking things up, or a command that's refused, never changes the season.
