#!/bin/sh
# Follows a perfect toy. That takes too long for a test that isn't optimized.
. test/helpers.sh

build tests/perfect_toy.stet
"$program"
