#!/bin/sh
# Runs all the rounds of some large watched moves, with and without AVX-512.
set -e
work=$(mktemp -d)
trap 'rm -rf "$work"' EXIT

for flags in "" --no-avx512; do
  stet build bench/watching.stet $flags -o "$work/watching"
  timeout 300 "$work/watching"
done
