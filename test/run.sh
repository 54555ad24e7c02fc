#!/bin/sh
# Plays the built program, $PROGRAM. It runs in an empty folder.
set -eu

# Lines are joined first, since a phrase may be wrapped.
expect_text() {
  tr '\n' ' ' < out | grep -qF -- "$1" ||
    { echo "expected '$1', but got:"; tail -c 2000 out; exit 1; }
}

"$PROGRAM" --help > out
expect_text usage

printf 'wait\nwait\n' | "$PROGRAM" --seed 1 > out
expect_text "I'd got as far as"
expect_text 'You back away down the path'

# The bus ends a visit, even if the input never does.
yes mm | "$PROGRAM" --seed 1 > out
expect_text 'the last bus changes gear'

# A line of ten megabytes takes one turn, whether it's one word or many.
head -c 10000000 /dev/zero | tr '\0' x | "$PROGRAM" --seed 1 > out
expect_text '2 of 4 told'
yes 'and so on' | head -n 1000000 | tr '\n' ' ' | "$PROGRAM" --seed 1 > out
expect_text '2 of 4 told'

# He hears a stop at the very end of such a line.
{ yes 'and so on' | head -n 1000000 | tr '\n' ' '; echo stop; } | "$PROGRAM" --seed 1 > out
expect_text '> wait'

# A diary keeps a visit from one run to the next.
echo pruitt | "$PROGRAM" --seed 7 --diary dam.diary > out
expect_text 'You step out for some air.'
"$PROGRAM" --diary dam.diary < /dev/null > out
expect_text "Bus in 60 min. He's on: PRUITT"

# A turn that was saved, but lost to a full disk, is shown by the next run.
if "$PROGRAM" --seed 7 --diary unheard.diary < /dev/null > /dev/full 2> out; then
  echo "the output wasn't lost"
  exit 1
fi
"$PROGRAM" --diary unheard.diary < /dev/null > out
expect_text 'My grandfather was foreman at the CREAMERY'

# The guide is slowest with this keeper. A bus that's too soon is refused, with one that will do.
status=0
"$PROGRAM" --seed 34452 --minutes 1 < /dev/null > printed 2> out || status=$?
[ "$status" -eq 2 ] && [ ! -s printed ] || { echo "one minute wasn't refused"; exit 1; }
least=$(sed -n 's/.*--minutes: no way was found to win in 1, but \([0-9]*\) will do.*/\1/p' out)
"$PROGRAM" --seed 34452 --minutes "$least" < /dev/null > out
expect_text "Bus in $((least - 1)) min."

# A folder, a pipe or a device is refused, and not read forever.
mkdir folder
mkfifo pipe
for file in folder pipe /dev/zero; do
  status=0
  "$PROGRAM" --diary "$file" < /dev/null > printed 2> out || status=$?
  [ "$status" -eq 1 ] && [ ! -s printed ] || { echo "$file wasn't refused"; exit 1; }
  expect_text "$file"
done
