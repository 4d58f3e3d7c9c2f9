#!/bin/sh
# Checks that the grids' arithmetic is in vector instructions, in its version for each kind of
# x86-64 processor. It reads the machine code, so this processor needn't be able to run it.
. test/helpers.sh

if [ "$(uname -m)" != x86_64 ] || ! command -v objdump > /dev/null; then
  echo "it needs objdump, on x86-64" > "${SKIP_FILE:-/dev/stderr}"
  exit 0
fi

build demo/main.stet
objdump -d --no-show-raw-insn "$program" > "$folder/code"

# Each line has a function, its version, the registers that it should use, the fewest F32 operations
# that it may have on those, and the most that it may have on single F32s. Those are for the ends of
# rows and totals. The limits are about a tenth from today's counts, so if one fails, look at
# `stet asm FUNCTION demo/main.stet` before you move it.
cat > "$folder/limits" << END
Sweeper.sweep_from  v4 zmm  300   0
Sweeper.sweep_from  v3 ymm  600   0
Sweeper.sweep_from  v2 xmm 1040   0
BandGrid.move       v4 zmm   58   8
BandGrid.move       v3 ymm  117   8
BandGrid.move       v2 xmm  235   8
BandGrid.shift_far  v3 ymm   22  40
BandGrid.shift_far  v2 xmm   54  40
BandGrid.settle     v4 zmm   29   0
BandGrid.settle     v3 ymm   58   0
BandGrid.settle     v2 xmm  115   0
BandGrid.reweight   v4 zmm   58   8
BandGrid.reweight   v3 ymm  117   8
BandGrid.reweight   v2 xmm  235   8
BandGrid.likeliest  v4 zmm  120  16
BandGrid.likeliest  v3 ymm  245  16
BandGrid.likeliest  v2 xmm  470  16
Layer.move          v3 ymm  180 145
Layer.move          v2 xmm  245  92
Layer.reweight      v3 ymm   21  11
Layer.reweight      v2 xmm   43  11
Layer.blend         v3 ymm   18   5
Layer.blend         v2 xmm   18   5
RowGrid.likeliest   v4 zmm    9  20
RowGrid.likeliest   v3 ymm    6  20
RowGrid.likeliest   v2 xmm   12  20
END

awk '
  FILENAME ~ /code$/ && />:$/ {
    name = $2
    sub(/^<[a-z_]*\./, "", name)
    sub(/#[0-9a-f]*[._]/, " ", name)
    sub(/>:$/, "", name)
  }
  FILENAME ~ /code$/ {
    if ($2 ~ /^v?(add|mul|max|fmadd[0-9]*|u?comi)ss$/) scalar[name]++
    if ($2 ~ /^v?(add|mul|max|fmadd[0-9]*)ps$/ && match($0, /[xyz]mm/)) {
      vector[name " " substr($0, RSTART, 3)]++
    }
    next
  }
  {
    vectors = vector[$1 " " $2 " " $3] + 0
    scalars = scalar[$1 " " $2] + 0
    is_fine = vectors >= $4 && scalars <= $5
    if (!is_fine) status = 1
    print (is_fine ? "ok" : "failed") ": " $1, $2 ", " vectors " on " $3 " and " scalars " scalar"
  }
  END { exit status }
' "$folder/code" "$folder/limits"
