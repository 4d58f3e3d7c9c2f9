#!/bin/sh
# A processor with AVX-512 never runs the version that most others do, unless it's the only one built.
exec sh test/full_size.sh --no-avx512
