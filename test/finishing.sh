#!/bin/sh
# Checks that finishing a big watched move takes about as long as making it plainly.
set -e
work=$(mktemp -d)
trap 'rm -rf "$work"' EXIT

stet build bench/finishing.stet -o "$work/finishing"
timeout 300 "$work/finishing"
