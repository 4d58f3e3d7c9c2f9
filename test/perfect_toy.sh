#!/bin/sh
# Follows a perfect toy. That takes too long for a test that isn't optimized.
set -e

folder=$(mktemp -d)
trap 'rm -r "$folder"' EXIT
stet build tests/perfect_toy.stet -o "$folder/perfect_toy"
"$folder/perfect_toy"
