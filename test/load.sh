#!/bin/sh
# Runs the load in bench/load.stet, with and without AVX-512. The digests are those of the first
# engine, which toppled every chip on the whole board, with no folds or guesses.
set -e
work=$(mktemp -d)
trap 'rm -rf "$work"' EXIT

cat > "$work/expected" <<END
heap fa513f29e4da6c2e
animation f597451e1992337a
rectangle 6f7bd513a4e0aa45
yard 07a1b3b91c11ff7d
small bc85d8599da094c2
large 163f63d48e9a6a94
room ddb4be3084bfa4ea
END

for flags in "" --no-avx512; do
  stet build bench/load.stet $flags -o "$work/load"
  "$work/load" > "$work/found"
  diff "$work/expected" "$work/found"
done
