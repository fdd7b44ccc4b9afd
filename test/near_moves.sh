#!/bin/sh
# Checks that a big move takes at most five times as long as nearly the same move. Its arguments are
# the jobs to run. Without any, it runs all but the one that test/heights.sh does.
set -e
work=$(mktemp -d)
trap 'rm -rf "$work"' EXIT
jobs=${*:-distant_chip drawn_pictures taller_heap chip_already_there drawn_specks joined_identity drawn_joins}

stet build bench/near_moves.stet -o "$work/near_moves"
timeout 600 "$work/near_moves" $jobs
