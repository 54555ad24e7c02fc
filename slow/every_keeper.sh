#!/bin/sh
# Starts every keeper that the game can pick for itself, which takes a minute or two:
#
#     stet build && slow/every_keeper.sh tmp/main
#
# A visit that starts is proved to be winnable. But if a fact couldn't be reached in some life, the
# game would stop with a panic before its first line. Run this after a change to src/life.stet or
# src/tales/.
set -eu

seed=0
while [ "$seed" -lt 100000 ]; do  # This is `fresh_seeds` in src/seeds.stet.
  "$1" --seed "$seed" < /dev/null > /dev/null || { echo "keeper $seed doesn't start"; exit 1; }
  seed=$((seed + 1))
done

echo "all $seed keepers start"
