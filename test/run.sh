#!/bin/sh
# Plays the built program, $PROGRAM. It runs in an empty folder.
set -eu

# Lines are joined first, since a phrase may be wrapped.
expect_text() {
  tr '\n' ' ' < out | grep -qF -- "$1" ||
    { echo "expected '$1', but got:"; tail -c 2000 out; exit 1; }
}

"$PROGRAM" --help > out
expect_text usage

printf 'wait\nwait\n' | "$PROGRAM" --seed 1 > out
expect_text "I'd got as far as"
expect_text 'You back away down the path'
