// Which cells don't have a color, as one bit for each cell, laid out to match a row's vectors.
//
// A mat of up to eight colors has a plane of bits for each one, so a reading only has to choose its
// plane. With more colors that would take too much memory. The colors are then numbered in base 8,
// there's a plane for each value of each digit, and a reading combines its digits' planes.

import ./mat { Color, Mat, most_cells }
import ./strips { Mask, Strips, lanes }

const base = 8

// A plane has this many rows above and below the mat, so that a band which hangs over the edge can
// read it like any other.
const margin = 8

type Digits = Int where 1 <= it <= 3

pub type Misses {
  // The mat's colors are numbered from 0, with no gaps.
  numbers: [u8; 256],
  digits: Digits,
  pub readonly height: Size,
  // How many vectors a row has.
  pub readonly length: Size,
  // A plane goes down the mat for the rows' first vectors, then for their second, and so on. This
  // is the distance from one of a row's masks to its next.
  pub readonly stride: Size,
  plane_size: Size,
  planes: List<Mask>,
  // Where the plane of the chosen color starts.
  chosen: Size,
}
  where length > 0
    and stride == height + 2 * margin
    and plane_size == length * stride
    and chosen + plane_size <= planes.size
  // Each digit of each color has a plane, apart from the one that holds a combination.
  claim every color in 0..256 {
    every digit in 0..@digits {
      (plane_of(@numbers[color], digit) + 1 + Int(@digits > 1)) * @plane_size <= @planes.size
    }
  }

pub fn Misses.new(mat: Mat, strips: Strips) -> Misses {
  require strips.width == mat.width
  claim result.height == mat.height and result.length == strips.length

  var numbers = [u8(0); 256], count: Size = 0
  for color in 0..256 {
    invariant count <= color
    invariant every other in 0..256 { numbers[other] < max(count, 1) }
    invariant count > 0 or mat.colors[0] >= color

    if mat.has_color(u8(color)) {
      numbers[color] = u8(count)
      count += 1
    }
  }

  // With several digits, one more plane at the end holds the combination.
  digits = if count <= base { 1 } else if count <= base * base { 2 } else { 3 }
  plane_count = plane_of(u8(count - 1), digits - 1) + 1 + Int(digits > 1)
  stride = mat.height + 2 * margin
  plane_size = strips.length * stride
  prove plane_size <= 17 * most_cells and plane_count <= 21
  prove every color in 0..256 {
    every digit in 0..digits {
      plane_of(numbers[color], digit) + Int(digits > 1) < plane_count
    }
  }

  var planes = List.filled(plane_count * plane_size, Mask.max_value())

  for y in 0..mat.height {
    for lane in 0..lanes {
      strip = mat.colors[y * mat.width + strips.starts[lane]..][..strips.length]
      for at, color in strip {
        for digit in 0..digits {
          plane = plane_of(numbers[color], digit)
          prove plane < plane_count and at * stride + margin + y < plane_size
          planes[plane * plane_size + at * stride + margin + y] &= ~(Mask(1) << lane)
        }
      }
    }
  }

  Misses {
    numbers,
    digits,
    height: mat.height,
    length: strips.length,
    stride,
    plane_size,
    planes,
    chosen: 0,
  }
}

fn plane_of(number: u8, digit: Size) -> Size {
  require digit < 3

  digit * base + (Int(number) >> (3 * digit)) % base
}

// Makes `from_row` answer for this color, which has to be on the mat.
pub simd fn Misses.choose(edit self, color: Color) {
  number = @numbers[color]
  size = @plane_size
  if @digits == 1 {
    @chosen = plane_of(number, 0) * size
    return
  }

  // A cell has another color if any of its digits differs.
  last = @planes.size - size
  (low, middle, high) = (plane_of(number, 0), plane_of(number, 1), plane_of(number, @digits - 1))
  combine(@planes[..last], low * size, middle * size, high * size, edit @planes[last..])
  @chosen = last
}

inline fn combine(planes: [Mask], a: Size, b: Size, c: Size, edit any: [Mask]) {
  (first, second, third) =
    (planes[a..][..any.size], planes[b..][..any.size], planes[c..][..any.size])
  for i in 0..any.size { any[i] = first[i] | second[i] | third[i] }
}

// The lanes of one of row y's vectors that don't have the chosen color.
pub spec fn Misses.mask(self, y: Int, at: Int) -> Mask {
  require 0 <= y < @height, 0 <= at < @length

  @planes[@chosen + margin + y + at * @stride]
}

// Returns the chosen color's masks from row y on. The mask for vector i of row y + j is at
// `i * stride + j`.
pub inline fn Misses.from_row(self, y: Int) -> [Mask] {
  require -margin <= y <= @height
  claim result.size >= (@length - 1) * @stride + margin

  @planes[@chosen + margin + y..]
}
