#!/bin/sh
# Follows toys that read their sensors often. That takes too long for a test that isn't optimized.
. test/helpers.sh

build tests/fast_loop.stet
"$program"
