#!/bin/sh
# Plays generated games in which the ground changes, beside the plain version.
exec test/games.sh 0 60 "" building
