#!/bin/sh
# Checks that a small move on a huge board costs only the tiles that it reaches.
set -e
work=$(mktemp -d)
trap 'rm -rf "$work"' EXIT

stet build bench/small_moves.stet -o "$work/small_moves"
timeout 300 "$work/small_moves"
