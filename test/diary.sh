#!/bin/sh
# Tries the built program, $PROGRAM, with a very long diary and with real kills.
set -eu

fail() { echo "$1"; tail -c 2000 out; exit 1; }

# Keeper 1 can be kept going between two finished stories, so that every bus is missed.
stall() { yes "$(printf '%s\n%s' "$1" "$2")" | "$PROGRAM" --diary long.diary > out; }

yes mm | head -n 7 | "$PROGRAM" --seed 1 --diary long.diary > out
stall station goose
stall goose station
stall station goose
[ "$(tail -n 1 out)" = 'TO BE CONTINUED' ] || fail "he wasn't stalled"

# The last spring ends where it began, so it can be repeated.
diary=$(cat long.diary)
diary=${diary%']}'}
{
  printf '%s' "$diary"
  yes ",\"winter\"${diary##*\"winter\"}" | head -n 1000 | tr -d '\n'
  printf ']}'
} > long.diary

# Murmuring gets every story told in the end.
winters=1002
until grep -q 'THE END' out; do
  winters=$((winters + 1))
  [ "$winters" -lt 1010 ] || fail "murmuring didn't win"
  yes mm | "$PROGRAM" --diary long.diary > out
done

grep -qx "It has only taken you $winters winters." out || fail "expected $winters winters"

# The latest bus that can be chosen goes after just 999 turns, and a diary of them all reads back.
rm long.diary
yes mm | head -n 7 | "$PROGRAM" --seed 1 --minutes 999 --diary long.diary > out
stall station goose
[ "$(grep -c '^> ' out)" -eq 991 ] && [ "$(tail -n 1 out)" = 'TO BE CONTINUED' ] ||
  fail "the bus didn't go after 999 minutes"
"$PROGRAM" --minutes 999 --diary long.diary < /dev/null > out
grep -q 'until spring' out || fail "the spring didn't come"

# Whenever the kill comes, the diary has the last printed turn, or the one after it. Keeper 7's bus
# is 62 minutes off, and these turns stop short of it.
minutes() { sed -n 's/.*Bus in \([0-9]*\) min.*/\1/p' "$1" | tail -n 1; }

for delay in 0.001 0.002 0.004 0.008 0.016 0.032 0.064; do
  rm -f short.diary
  yes mm | head -n 50 | timeout -s KILL "$delay" "$PROGRAM" --seed 7 --diary short.diary > killed ||
    true
  "$PROGRAM" --seed 7 --diary short.diary < /dev/null > out
  printed=$(minutes killed)
  unprinted=$((${printed:-62} - $(minutes out)))
  [ "$unprinted" -eq 0 ] || [ "$unprinted" -eq 1 ] || fail "the diary is $unprinted turns ahead"
done
