#!/bin/sh
# The other tests run vector code a lane at a time. This runs the real instructions, at full size,
# with and without AVX-512.
set -e
work=$(mktemp -d)
trap 'rm -rf "$work"' EXIT

stet build bench/large.stet -o "$work/wide"
timeout 300 "$work/wide"
stet build bench/large.stet --no-avx512 -o "$work/narrow"
timeout 300 "$work/narrow"
