#!/bin/sh
# Runs the example in README.md on the built program, $PROGRAM, and wants just what it shows.
set -eu

sed -n '/^```console$/,/^```$/p' "$(dirname "$0")/../README.md" | sed '1d;$d' > example
mkdir tmp
ln -s "$PROGRAM" tmp/main
sed -n '1s/^\$ //p' example | sh > out

# The game's last line is blank.
{ sed 1d example; echo; } | diff - out
