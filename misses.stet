// Which cells don't have a color, as one bit for each cell, laid out to match a row's vectors.
//
// A mat of up to eight colors has a plane of bits for each one, so a reading only has to choose its
// plane. With more colors that would take too much memory. The colors are then numbered in base 8,
// there's a plane for each value of each digit, and a reading combines its digits' planes.

import ./mat { Color, Mat }
import ./planes { Planes, margin }
import ./strips { Lane, Mask, Strips, has, lanes }

const base = 8

type Digits = Int where 1 <= it <= 3

pub type Misses {
  pub readonly mat: ProofOnly<Mat>,
  pub readonly layout: ProofOnly<Strips>,
  pub readonly planes: Planes,
  numbering: Numbering,
  // The plane of the chosen color.
  chosen: Size,
} where chosen < planes.count
  // With several digits, one more plane at the end holds the combination.
  claim @planes.count == @numbering.plane_count + Int(@numbering.digits > 1)
  claim @numbering.tells_apart(@mat)
  claim is_marked(@planes, @numbering, @mat, @layout, Place { y: @mat.height })

// The mat's colors are numbered from 0, with no gaps.
type Numbering { numbers: [u8; 256], digits: Digits, plane_count: Size }
  where 1 <= plane_count <= 20
  claim every number in @numbers {
    every digit in 0..@digits { plane_of(number, digit) < @plane_count }
  }
  claim every number in @numbers {
    number < if @digits == 1 { base } else if @digits == 2 { base * base } else { 256 }
  }

spec fn Numbering.tells_apart(self, mat: Mat) -> Bool {
  every a: Color {
    every b: Color {
      if mat.has_color(a) and mat.has_color(b) and a != b { @numbers[a] != @numbers[b] }
    }
  }
}

// Whether this is the plane of one of the color's first few digits.
spec fn Numbering.has_plane(self, color: Color, plane: Int, digits: Int) -> Bool {
  number = @numbers[color]
  (digits > 0 and plane == plane_of(number, 0))
    or (digits > 1 and plane == plane_of(number, 1))
    or (digits > 2 and plane == plane_of(number, 2))
}

fn Numbering.new(mat: Mat) -> Numbering {
  claim result.tells_apart(mat)

  var numbers = [u8(0); 256], count: Size = 0
  for color in 0..256 {
    invariant count <= color
    invariant every other in 0..256 { numbers[other] < max(count, 1) }
    invariant count > 0 or mat.colors[0] >= color
    invariant every a: Color {
      if a < color and mat.has_color(a) { numbers[a] < count }
    }

    invariant every a: Color {
      every b: Color {
        if a < b < color and mat.has_color(a) and mat.has_color(b) { numbers[a] < numbers[b] }
      }
    }

    if mat.has_color(u8(color)) {
      numbers[color] = u8(count)
      count += 1
    }
  }

  digits = if count <= base { 1 } else if count <= base * base { 2 } else { 3 }
  Numbering { numbers, digits, plane_count: plane_of(u8(count - 1), digits - 1) + 1 }
}

fn plane_of(number: u8, digit: Size) -> Size {
  require digit < 3

  digit * base + (Int(number) >> (3 * digit)) % base
}

pub spec fn color_of(mat: Mat, layout: Strips, y: Int, lane: Lane, at: Int) -> Color {
  require layout.width == mat.width, 0 <= y < mat.height, 0 <= at < layout.length
  claim mat.has_color(result)

  mat.colors[y * mat.width + layout.starts[lane] + at]
}

// How far `Misses.new` has got.
spec data Place { y: Int, lane: Int = 0, at: Int = 0, digit: Int = 0 }

// Whether the bits that are clear are exactly those of the digits that come before `next`.
spec fn is_marked(
  planes: Planes,
  numbering: Numbering,
  mat: Mat,
  layout: Strips,
  next: Place,
) -> Bool {
  layout.width == mat.width
    and planes.height == mat.height
    and planes.length == layout.length
    and planes.count >= numbering.plane_count
    and every plane in 0..numbering.plane_count {
      every y in 0..mat.height {
        every at in 0..layout.length {
          every lane in 0..lanes {
            color = color_of(mat, layout, y, lane, at)
            has(planes.mask(plane, y, at), lane)
              != numbering.has_plane(color, plane, next.digits_done(y, lane, at, numbering.digits))
          }
        }
      }
    }
}

spec fn Place.digits_done(self, y: Int, lane: Int, at: Int, digits: Int) -> Int {
  if y == @y and lane == @lane and at == @at { return @digit }
  if y < @y or (y == @y and (lane < @lane or (lane == @lane and at < @at))) { digits } else { 0 }
}

pub fn Misses.new(mat: Mat, layout: Strips) -> Misses {
  require layout.width == mat.width
  claim result.planes.height == mat.height and result.planes.length == layout.length
  claim identical(result.mat, mat) and result.layout == layout

  numbering = Numbering(mat)
  var planes =
    Planes(u8(numbering.plane_count + Int(numbering.digits > 1)), mat.height, layout.length)
  for y in 0..mat.height {
    invariant is_marked(planes, numbering, mat, layout, Place { y })

    for lane in 0..lanes {
      invariant is_marked(planes, numbering, mat, layout, Place { y, lane })

      strip = mat.colors[y * mat.width + layout.starts[lane]..][..layout.length]
      for at, color in strip {
        invariant is_marked(planes, numbering, mat, layout, Place { y, lane, at })

        prove color == color_of(mat, layout, y, lane, at)
        for digit in 0..numbering.digits {
          invariant is_marked(planes, numbering, mat, layout, Place { y, lane, at, digit })

          planes.clear_bit(plane_of(numbering.numbers[color], digit), y, at, lane)
        }
      }
    }
  }

  Misses { mat: proof_only(mat), layout: proof_only(layout), planes, numbering, chosen: 0 }
}

// Makes `from_row` answer for this color, which has to be on the mat.
pub simd fn Misses.choose(edit self, color: Color) {
  claim if @mat.has_color(color) {
    every y in 0..@mat.height {
      every at in 0..@layout.length {
        every lane in 0..lanes {
          has(@mask(y, at), lane) == (color_of(@mat, @layout, y, lane, at) != color)
        }
      }
    }
  }

  (number, digits) = (@numbering.numbers[color], @numbering.digits)
  proof @numbering.digits_decide(color)
  if digits == 1 {
    @chosen = plane_of(number, 0)
    return
  }

  // A cell has another color if any of its digits differs.
  @planes.combine(plane_of(number, 0), plane_of(number, 1), plane_of(number, digits - 1))
  @chosen = @planes.count - 1
  prove every y in 0..@mat.height {
    every at in 0..@layout.length {
      every lane in 0..lanes {
        has(@mask(y, at), lane)
          == (has(@planes.mask(plane_of(number, 0), y, at), lane)
            or has(@planes.mask(plane_of(number, 1), y, at), lane)
            or has(@planes.mask(plane_of(number, digits - 1), y, at), lane))
      }
    }
  }
}

proof fn Numbering.digits_decide(self, color: Color) {
  number = @numbers[color]
  claim every other: Color {
    (@numbers[other] == number)
      == (@has_plane(other, plane_of(number, 0), @digits)
        and @has_plane(other, plane_of(number, min(1, @digits - 1)), @digits)
        and @has_plane(other, plane_of(number, @digits - 1), @digits))
  }
}

// The lanes of one of row y's vectors that don't have the chosen color.
pub spec fn Misses.mask(self, y: Int, at: Int) -> Mask {
  require 0 <= y < @planes.height, 0 <= at < @planes.length

  @planes.mask(@chosen, y, at)
}

// Returns the chosen color's masks from row y on, as `Planes.from_row` does.
pub inline fn Misses.from_row(self, y: Int) -> [Mask] {
  require -margin <= y <= @planes.height
  claim result.size >= (@planes.length - 1) * @planes.stride + margin

  @planes.from_row(@chosen, y)
}
