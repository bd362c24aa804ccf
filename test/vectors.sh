#!/bin/sh
# Checks the machine code of the string writers and readers. The first build runs the widest vectors
# that this processor has, and the second stops at AVX2.
set -eu

folder=$(mktemp -d)
trap 'rm -rf "$folder"' EXIT

for flag in "" --no-avx512; do
  stet build test/vectors.stet $flag -o "$folder/vectors"
  "$folder/vectors"
done
