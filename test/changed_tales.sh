#!/bin/sh
# Saves diaries with the built program, $PROGRAM, and opens them in copies of the game that are
# built with other tales.
set -eu

project=$(dirname "$0")/..

fail() { echo "$1"; cat error; exit 1; }

# Builds ./changed, with one file of tales passed through a command.
rebuild() {
  file=src/tales/$1
  shift
  rm -rf copy
  mkdir copy
  cp -R "$project/package.stet" "$project/saved" "$project/src" copy
  "$@" < "$project/$file" > "copy/$file"
  (cd copy && stet build src/main.stet --dev -o ../changed) > error 2>&1 || fail "it didn't build"
}

expect_refused() {
  cp "$1" before
  status=0
  echo mm | ./changed --diary "$1" > out 2> error || status=$?
  [ "$status" -eq 1 ] && [ ! -s out ] || fail "$1 wasn't refused"
  grep -q "$1.*the tales have changed" error || fail "$1 was refused for another reason"
  cmp "$1" before
  "$PROGRAM" --diary "$1" < /dev/null > out 2> error || fail "$1 doesn't open with the old tales"
}

yes mm | head -n 20 | "$PROGRAM" --seed 0 --diary begun.diary > out
yes mm | "$PROGRAM" --seed 315 --diary won.diary > out
grep -q 'You catch the bus' out
"$PROGRAM" --seed 7 --minutes 44 --diary race.diary < /dev/null > out

rebuild things.txt cat - /dev/fd/3 3<<'END'

= KETTLE
gist: the watched one

I had the {self} off {person}, who said it would

boil by Easter. I took it to the {place} and

stood it on the {thing}, and I'm

still watching it.
END
for diary in begun.diary won.diary race.diary; do expect_refused "$diary"; done

# One word of a story that keeper 7 hasn't reached, and that keeper 2 doesn't have.
"$PROGRAM" --seed 2 --diary same.diary < /dev/null > out
rebuild places.txt sed 's/christenings are done by throwing/baptisms are done by throwing/'
expect_refused race.diary
./changed --diary same.diary < /dev/null > out 2> error || fail "keeper 2's life hasn't changed"
