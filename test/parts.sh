#!/bin/sh
# Plays generated moves that are made in parts, beside the plain version.
exec test/games.sh 0 40 "" parts
