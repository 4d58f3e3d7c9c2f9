#!/bin/sh
# Follows a toy whose heading is unknown. That takes too long for a test that isn't optimized.
. test/helpers.sh

build tests/heading_kidnapping.stet
"$program" 8
