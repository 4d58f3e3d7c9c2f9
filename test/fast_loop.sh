#!/bin/sh
# Follows toys that read their sensors often. That takes too long for a test that isn't
# optimized.
set -e

folder=$(mktemp -d)
trap 'rm -r "$folder"' EXIT
stet build tests/fast_loop.stet -o "$folder/fast_loop"
"$folder/fast_loop"
