#!/bin/sh
# Plays generated games, large enough to be folded and guessed, beside the plain version. A move
# that never settles fails by the timeout. Its arguments are a first seed, a count, build flags,
# and `building` for games in which the ground changes or `parts` for moves of several heaps.
set -e
work=$(mktemp -d)
trap 'rm -rf "$work"' EXIT
first=${1:-0} count=${2:-60}

stet build bench/games.stet $3 -o "$work/games"
if ! timeout $((60 + 3 * count)) "$work/games" "$first" "$count" $4 2> "$work/log"; then
  tail -n 5 "$work/log"
  exit 1
fi
