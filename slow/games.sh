#!/bin/sh
# Plays many more games than test/games.sh does, with and without AVX-512. Run it from the project's
# top after a change to the engine.
set -e
test/games.sh 1000 600
test/games.sh 2000 600 --no-avx512
test/games.sh 3000 300 "" building
test/games.sh 4000 300 --no-avx512 building
test/games.sh 5000 200 "" parts
test/games.sh 6000 200 --no-avx512 parts
