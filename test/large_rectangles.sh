#!/bin/sh
# Builds the comparison of rectangles on large mats, with AVX-512 and without, and runs each.
. test/helpers.sh

for flag in "" --no-avx512; do
  build tests/large_rectangles.stet $flag
  "$program"
done
