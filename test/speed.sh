#!/bin/sh
# Five million results have to encode and decode in two seconds, with AVX-512 and without it.
# The build that `stet test` makes of millions.stet isn't optimized, so its times say nothing.
set -eu

folder=$(mktemp -d)
trap 'rm -rf "$folder"' EXIT

for flag in "" --no-avx512; do
  stet build test/millions.stet $flag -o "$folder/millions"
  "$folder/millions" 2000
done
