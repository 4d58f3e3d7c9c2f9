#!/bin/sh
# Follows a toy whose heading is unknown. That takes too long for a test that isn't optimized.
set -e

folder=$(mktemp -d)
trap 'rm -r "$folder"' EXIT
stet build tests/heading_kidnapping.stet -o "$folder/heading_kidnapping"
"$folder/heading_kidnapping" 8
