// Operations on a vector of 16 floats. They're all inline, so that they get the vector instructions
// of the `simd fn` that calls them. With AVX-512, most are a single instruction.

import ./strips { Lane, Mask, has, lanes }

pub type Vector = [F32; lanes]

pub const zero: Vector = [0.0; lanes]

pub inline fn load(cells: [F32], start: Size) -> Vector {
  require start + lanes <= cells.size
  claim every k in 0..lanes { identical(result[k], cells[start + k]) }

  by_lane(k => cells[start + k])
}

pub inline fn store(vector: Vector, start: Size, edit cells: [F32]) {
  require start + lanes <= cells.size
  claim every x in 0..cells.size {
    identical(cells[x], if start <= x < start + lanes { vector[x - start] } else { (old cells)[x] })
  }

  for k in 0..lanes { cells[start + k] = vector[k] }
}

pub inline fn add(a: Vector, b: Vector) -> Vector {
  claim every k in 0..lanes { identical(result[k], a[k] + b[k]) }

  by_lane(k => a[k] + b[k])
}

pub inline fn times(a: Vector, factor: F32) -> Vector {
  claim every k in 0..lanes { identical(result[k], a[k] * factor) }

  by_lane(k => a[k] * factor)
}

// Returns `a * factor + b`, rounded once.
pub inline fn times_plus(a: Vector, factor: F32, b: Vector) -> Vector {
  claim every k in 0..lanes { identical(result[k], a[k].mul_add(factor, b[k])) }

  by_lane(k => a[k].mul_add(factor, b[k]))
}

// `max` would take several instructions to handle NaNs, which a grid's cells never are.
pub inline fn larger(a: Vector, b: Vector) -> Vector {
  claim every k in 0..lanes {
    identical(result[k], if a[k] > b[k] { a[k] } else { b[k] })
  }

  by_lane(k => if a[k] > b[k] { a[k] } else { b[k] })
}

pub inline fn at_least(a: Vector, floor: F32) -> Vector {
  claim every k in 0..lanes {
    identical(result[k], if a[k] > floor { a[k] } else { floor })
  }

  larger(a, [floor; lanes])
}

// Takes the mask's lanes from `a`, and the others from `b`.
pub inline fn choose(mask: Mask, a: Vector, b: Vector) -> Vector {
  claim every k in 0..lanes {
    identical(result[k], if has(mask, k) { a[k] } else { b[k] })
  }

  by_lane(k => if has(mask, k) { a[k] } else { b[k] })
}

// Each lane takes the lane that `picks` names: 0 to 15 are `a`'s, and 16 to 31 are `b`'s.
pub inline fn shuffle(a: Vector, b: Vector, picks: [u32; lanes]) -> Vector {
  claim every k in 0..lanes {
    pick = Int(picks[k])
    if pick < 2 * lanes {
      identical(result[k], if pick < lanes { a[pick] } else { b[pick - lanes] })
    }
  }

  var both = [F32(0); 2 * lanes]
  for k in 0..lanes { both[k] = a[k] }
  for k in 0..lanes { both[lanes + k] = b[k] }
  by_lane(k => both[Int(picks[k] & 31)])
}

pub type Square = [Vector; lanes]

// Interleaving the top half with the bottom half four times swaps rows and lanes.
pub inline fn transpose(edit square: Square) {
  claim every i in 0..lanes {
    every k in 0..lanes { identical(square[i][k], (old square)[k][i]) }
  }

  interleave(edit square)
  interleave(edit square)
  interleave(edit square)
  interleave(edit square)
}

spec fn interleaved(square: Square, i: Lane, k: Lane) -> F32 {
  square[i / 2 + k % 2 * 8][k / 2 + i % 2 * 8]
}

inline fn interleave(edit square: Square) {
  claim every i in 0..lanes {
    every k in 0..lanes { identical(square[i][k], interleaved(old square, i, k)) }
  }

  var mixed: Square = [zero; lanes]
  for i in 0..8 {
    invariant every done in 0..2 * i {
      every k in 0..lanes { identical(mixed[done][k], interleaved(square, done, k)) }
    }

    mixed[2 * i] = alternate<0>(square[i], square[i + 8])
    mixed[2 * i + 1] = alternate<8>(square[i], square[i + 8])
  }

  for i in 0..lanes { square[i] = mixed[i] }
}

// Takes a lane from each in turn, starting at lane `first`.
inline fn alternate<first>(a: Vector, b: Vector) -> Vector {
  by_lane(k => if k % 2 == 0 { a[first + k / 2] } else { b[first + k / 2] })
}

// Returns the first lane that isn't less than this value.
pub inline fn first_not_less(a: Vector, value: F32) -> Lane? {
  claim if result is some(lane) { not a[lane] < value }
  claim every k in 0..lanes { a[k] < value or (result is some(lane) and lane <= k) }

  var mask: Mask = 0
  for k in 0..lanes {
    mask |= if a[k] < value { 0 } else { Mask(1) << k }
  }

  if mask == 0 { none } else { mask.trailing_zeros() }
}

pub inline fn total(a: Vector) -> F32 { fold(a, (x, y) => x + y) }

pub inline fn peak(a: Vector) -> F32 {
  proved require every k in 0..lanes { a[k] >= 0.0 }
  claim every k in 0..lanes { a[k] <= result }
  claim any k in 0..lanes { a[k] == result }

  fold(a, (x, y) => if x > y { x } else { y })
}

inline fn fold(a: Vector, join: fn(F32, F32) -> F32) -> F32 {
  var eight = [F32(0); 8], four = [F32(0); 4]
  for k in 0..8 { eight[k] = join(a[k], a[k + 8]) }
  for k in 0..4 { four[k] = join(eight[k], eight[k + 4]) }
  join(join(four[0], four[2]), join(four[1], four[3]))
}

inline fn by_lane(value: pure fn(Lane) -> F32) -> Vector {
  claim every k in 0..lanes { identical(result[k], value(k)) }

  var vector = zero
  for k in 0..lanes { vector[k] = value(k) }
  vector
}
