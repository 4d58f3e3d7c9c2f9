#!/bin/sh
# Builds the comparison at full size and runs it, so that it checks the real vector instructions.
# Any arguments go to the build.
set -e

folder=$(mktemp -d)
trap 'rm -r "$folder"' EXIT
stet build tests/full_size.stet "$@" -o "$folder/full_size"
"$folder/full_size"
