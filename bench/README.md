# Speed and memory

The times are for one core of a shared Xeon server, and vary by about a fifth. Run the commands from the
project's top.

## Without headings
A round is a move, a reading and a call of `likeliest`, for a toy that's followed over a patchwork of six
colors.

    stet build bench/follow.stet -o tmp/follow && tmp/follow 256 256 100000

| Mat | A round | Without AVX-512 | The whole program's memory |
|-|-:|-:|-:|
| 256 by 256 | 10 µs | 28 µs | 0.7 MB |
| 1,000 by 750 | 130 µs | 280 µs | 5.2 MB |

bench/main.stet times a move with a reading and without, beside the plain version, which takes about
300 µs on 256 by 256 cells. It also times `likeliest` and `confine`.

- A mat of at least 49 by 16 cells is kept in bands of eight rows (band_grid.stet). A reading waits for
  the next move, and one pass does both. Totals and the likeliest cell come from the bands that have
  enough weight to affect them, so a round takes up to 17 µs on 256 by 256 while the robot is lost, or
  if `misread` is 0.
- A sideways move of over 14 cells takes two more passes, and its round takes 40 µs there. On a mat
  under 241 cells wide, that starts sooner: at about a sixteenth of the width.
- `confine` visits every cell, and takes up to 150 µs on 256 by 256.
- Smaller mats, and a `slip` of over 15/16, get a pass for each move or reading (row_grid.stet).
- Bands use fused multiply-adds, which are emulated, slowly, on x86 processors without AVX2.
- A locator needs about 4 bytes for each cell, and one bit more for each color, besides its mat. With
  over eight colors, that's at most 21 bits. A mat with few rows needs more for each cell: about 10
  bytes with 16 rows, and 24 with one.

## With headings
On 256 by 256 cells with 36 guesses, turning, driving one cell, reading and reporting take 3 to 4 ms
together, and the whole program takes 10 MB.

    stet build bench/headings.stet -o tmp/headings && tmp/headings 256 256 36 1000

| `turn` | `drive`, for each step | `sense` | `likeliest` |
|-:|-:|-:|-:|
| 4 µs | 1.6 to 2.4 ms | 0.6 to 0.8 ms | 0.6 to 0.9 ms |

- Time and memory grow with the number of pairs, at 4 bytes each, or up to 24 on a mat with few rows.
- `confine` takes up to 3 ms there.
- A drive of 1,000 cells is 1,000 steps. That takes about 2 seconds there, or 33 with 360 guesses.
- Each guess's grid is kept in rows, whatever the mat's size, and doesn't use AVX-512.

## Tiny chances
A `slip`, `misread` or `drift` that's above 0 but under 1e-15 is used as given. It can make a call up to
45 times slower, because of subnormal floats. Use 0 in its place, except that being found with headings
needs a `slip` of at least 0.01, even for a perfect robot.
