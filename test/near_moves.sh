#!/bin/sh
# Checks that a big move takes at most five times as long as nearly the same move. Its arguments
# choose the jobs to run. Without any, it runs all but the one that test/heights.sh does.
set -e
work=$(mktemp -d)
trap 'rm -rf "$work"' EXIT
jobs=${*:---except drawn_heights}

stet build bench/near_moves.stet -o "$work/near_moves"
timeout 600 "$work/near_moves" $jobs
