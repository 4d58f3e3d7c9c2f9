#!/bin/sh
# Builds the comparison at full size and runs it, so that it checks the real vector instructions.
# Any arguments go to the build.
. test/helpers.sh

build tests/full_size.stet "$@"
"$program"
