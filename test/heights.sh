#!/bin/sh
# Checks that a dense move takes at most five times as long as its two halves.
exec test/near_moves.sh drawn_heights
