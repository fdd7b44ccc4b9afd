#!/bin/sh
# Checks that a big move takes at most five times as long as nearly the same move.
set -e
work=$(mktemp -d)
trap 'rm -rf "$work"' EXIT

stet build bench/near_moves.stet -o "$work/near_moves"
timeout 600 "$work/near_moves" "$@"
