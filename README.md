# The Tidal Campground

Run a seaside campground whose best pitches disappear under the highest tides, and whose guests hate
being asked to move. You have 28 nights, two spring tides, a rough survey and three duckboards, and
you need £5,000 for the lease.

    stet build
    tmp/main            # a new season
    tmp/main --seed 1   # the same dunes, weather and callers every time

Parties call one at a time. Each call shows the free sites, with a prediction for every night:

    Ring ring! Drake (a family) would like two pitches for nights 1-4.
    They hope for the Hollow. They sleep lightly, and won't like wading.
                  night     1     2     3     4  floods
                  water  3.93  4.02  4.27  4.23   above
      AB Strand    £380   dry   dry   cut   dry    4.64
      BC Strand    £340   dry   dry   cut   dry    4.78
      DE Point     £340   dry   dry   dry   dry    5.16
      FG Hollow    £240   dry   dry   dry   dry    4.96  their wish

Answer with `book FG` or `refuse`. If flooding or a cut path is predicted, the game lists those
nights and waits for a `yes`. When the calls are done, `night` lets the tide in, and the wind has its
say. Before that you can `lay 3` a duckboard, `move Drake DE` or look at the `map` and the `tides`.
`help` lists the commands, and `rules` says what guests will and won't forgive.

## What's proved
- No two parties in the register hold the same pitch on the same night.
- A flood covers only ground that's lower than the water and is joined to the sea by other flooded
  ground, and it covers all such ground.
- A party is booked or moved onto a site that's predicted to flood only by a `yes`, straight after a
  caution that lists every such night. Printing the caution is only tested.
- A night is marked `cut` only if some way of laying three duckboards would have it predicted `dry`,
  and `deep` only if no way would. Which paths a given way of laying them opens, the `lay` and
  `lift` commands, and printing the marks are only tested.
- A party keeps its site, its nights and its rate, unless you move it or cancel it, its stay ends, or
  its site floods while it's there. This relies on no two callers having the same name, which is
  checked at each booking.
- A bill is never more than the booked rate for the whole stay, and a flooded party's is nothing.
  The exact bills, and adding them up, are only tested.
- More trouble never earns more stars, and a higher rating never brings fewer calls for the same
  luck. Counting the trouble, and getting from the reviews to the day's callers, are only tested.
- Looking something up, being cautioned or being refused leaves the season as it was.

## What's only tested
Which paths are cut, what duckboards bridge, noise, the weather, corrections to the survey, reading
commands, and everything that's printed. Random seasons are checked against a separate set of books,
and simulated wardens check that care usually pays the lease, while greed and timidity seldom do.
Indexes and arithmetic that aren't proved safe are checked as the game runs.
