#!/bin/sh
# Saves and resumes with the built program, $PROGRAM, for what takes a real disk and real signals.
set -eu

# Resuming this file fails with this reason, and prints nothing.
refuses() {
  code=0
  "$PROGRAM" --resume "$1" < /dev/null > out 2> errors || code=$?
  [ "$code" = 1 ]
  [ ! -s out ]
  grep -q "$2" errors
}

# Waits for a game in the background to print this to the file `live`.
await() {
  for _ in $(seq 3000); do
    if grep -q "$1" live; then return; fi
    sleep 0.01
  done
  return 1
}

mkdir elsewhere here
(cd elsewhere; echo 'save Dunes' | "$PROGRAM" --seed 1 > /dev/null)
cd here
ln -s ../elsewhere/Dunes soft
ln ../elsewhere/Dunes hard
ln -s nowhere broken
mkfifo keys

# A link's name is taken, and a pipe or a device isn't waited for.
echo 'save broken' | "$PROGRAM" | grep -q 'broken already exists'
[ ! -e nowhere ]
for other in keys /dev/zero; do refuses "$other" "isn't a saved season"; done

# Whatever character a name has, and wherever, a real shell can follow the hint.
mkdir names
(
  cd names
  for code in $(seq 33 46) $(seq 48 126); do
    character=$(printf "\\$(printf %o "$code")")
    for name in "${character}a" "b${character}${character}c${character}"; do
      printf 'save %s\n' "$name" | "$PROGRAM" --seed "$code" > ../out
      hint=$(sed -n 's/.* Go on another day with `\(.*\)`\.$/\1/p' ../out)
      sh -c "\"\$0\" $hint" "$PROGRAM" < /dev/null | grep -q "(season $code)" \
        || { printf 'This hint failed: %s\n' "$hint"; exit 1; }
      rm "./$name"
    done
  done
)

# A season is in use by any of its names, until its game is killed.
: > live
"$PROGRAM" --resume soft < keys > live &
game=$!
exec 3> keys
echo 'book FG' >&3
await 'Booked: Drake'
echo 'save Other' >&3
await 'already saved in soft'
for name in soft hard ../elsewhere/Dunes; do refuses "$name" 'in use'; done
kill -9 "$game"
wait "$game" || true
exec 3>&-
"$PROGRAM" --resume hard < /dev/null | grep -q 'Ring ring! Birch'
[ -L soft ]

# A renamed file is let go, and its season can be saved again. One that has grown huge isn't read.
: > live
"$PROGRAM" --seed 7 < keys > live &
game=$!
exec 3> keys
printf 'save Lost\nbook G\nbook C\nnight\n' >&3
await 'Day 2 of 28'
mv Lost Found
echo quit >&3
await '^Lost no longer holds'
"$PROGRAM" --resume Found < /dev/null > found
echo 'save Huge' >&3
await '^Saved in Huge'
dd if=/dev/null of=Huge bs=1048576 seek=100000 2> /dev/null
echo quit >&3
await '^Huge no longer holds'
rm Huge
printf 'save Lost\nquit\n' >&3
wait "$game"
exec 3>&-
"$PROGRAM" --resume Lost < /dev/null | cmp - found

# A busy game is killed again and again. Each move that was shown is in the morning report.
shown=0
for _ in $(seq 10); do
  : > live
  yes "$(printf 'move Drake IJ\nmove Drake KL')" | head -n 20000 | "$PROGRAM" --resume soft > live &
  game=$!
  await 'Drake moves'
  kill -9 "$game" || true
  wait
  shown=$((shown + $(grep -c 'Drake moves' live)))
done

printf 'refuse\nnight\n' | "$PROGRAM" --resume soft > out
kept=$(grep -c 'Moved: Drake' out)
[ "$kept" -ge "$shown" ]
[ "$kept" -le $((shown + 10)) ]

# A season of 200,000 changes is saved, resumed and added to, and a huge name is only refused.
{
  yes "$(printf 'lay 3\nlift 3')" | head -n 200000
  printf 'save '; head -c 10000000 /dev/zero | tr '\0' x
  printf '\nsave Long\nlay 4\n'
} | "$PROGRAM" --seed 1 > out
grep -q "^Couldn't save to xxx" out
echo 'lay 5' | "$PROGRAM" --resume Long | grep -q 'Duckboards: on 4 5, and 1 spare'

# A day of 100,001 swaps is saved and resumed, and each is two lines of the morning report.
{
  printf 'book G\nbook C\n'
  yes 'swap Blythe Wade' | head -n 100000
  printf 'swap Wade '; head -c 10000000 /dev/zero | tr '\0' x
  printf '\nsave Swaps\nswap Wade Blythe\n'
} | "$PROGRAM" --seed 7 > out
grep -q '^Nobody of that name' out
echo night | "$PROGRAM" --resume Swaps > out
[ "$(grep -c 'Moved: Blythe' out)" = 100001 ]
[ "$(grep -c 'Moved: Wade' out)" = 100001 ]
