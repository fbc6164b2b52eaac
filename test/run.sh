#!/bin/sh
# Plays a whole season through the built program, $PROGRAM, looking at every page each day.
set -eu

day() {
  printf '%s\n' map tides pitches bookings reviews
  for _ in 1 2 3 4 5; do printf '%s\n' 'book C' yes 'book FG' yes refuse; done
  echo night
}

for _ in $(seq 28); do day; done > moves
"$PROGRAM" --seed 1 < moves > out
grep -q 'The season is over' out
grep -q 'WET SLEEPING BAGS' out

# A line of ten megabytes is only a mistake.
{ head -c 10000000 /dev/zero | tr '\0' x; printf '\nquit\n'; } | "$PROGRAM" > out
grep -q "That isn't a command" out
grep -q 'You hang up your waders' out

# The game exits with 1 if it can't read or write.
code=0
"$PROGRAM" < . > out 2> errors || code=$?
[ "$code" = 1 ]
grep -q '^campground: ' errors

code=0
echo quit | "$PROGRAM" 1< moves 2> errors || code=$?
[ "$code" = 1 ]
grep -q '^campground: ' errors

"$PROGRAM" --help | grep -q -- --seed
