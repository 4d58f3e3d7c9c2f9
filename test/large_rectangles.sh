#!/bin/sh
# Builds the comparison of rectangles on large mats, with AVX-512 and without, and runs each.
set -e

folder=$(mktemp -d)
trap 'rm -r "$folder"' EXIT
for flag in "" --no-avx512; do
  stet build tests/large_rectangles.stet $flag -o "$folder/large_rectangles"
  "$folder/large_rectangles"
done
