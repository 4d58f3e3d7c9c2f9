// Planes of one bit for each cell of a mat, laid out to match a row's vectors.

import ./mat { most_cells }
import ./strips { Lane, Mask, has, lanes }

// A plane has this many rows above and below the mat, so that a band which hangs over the edge can
// read it like any other.
pub const margin = 8

pub type Planes {
  pub readonly count: Size,
  pub readonly height: Size,
  // How many vectors a row has.
  pub readonly length: Size,
  // A plane goes down the mat for the rows' first vectors, then for their second, and so on. This
  // is the distance from one of a row's masks to its next.
  pub readonly stride: Size,
  plane_size: Size,
  masks: List<Mask>,
}
  where length > 0
    and stride == height + 2 * margin
    and plane_size == length * stride
    and masks.size == count * plane_size

pub spec fn Planes.mask(self, plane: Int, y: Int, at: Int) -> Mask {
  require 0 <= plane < @count, 0 <= y < @height, 0 <= at < @length

  @masks[plane * @plane_size + at * @stride + margin + y]
}

// Every bit starts out set.
pub fn Planes.new(count: u8, height: Size, length: Size) -> Planes {
  require height > 0, length > 0
  proved require count <= 32, length * height <= most_cells / 8
  claim result.count == count and result.height == height and result.length == length
  claim every plane in 0..Int(count) {
    every y in 0..height {
      every at in 0..length { result.mask(plane, y, at) == Mask.max_value() }
    }
  }

  stride = height + 2 * margin
  plane_size = length * stride
  masks = List.filled(Int(count) * plane_size, Mask.max_value())
  Planes { count, height, length, stride, plane_size, masks }
}

pub inline fn Planes.clear_bit(edit self, plane: Size, y: Size, at: Size, lane: Lane) {
  proved require plane < @count, y < @height, at < @length
  claim every p in 0..@count {
    every row in 0..@height {
      every i in 0..@length {
        every k in 0..lanes {
          has(@mask(p, row, i), k)
            == (has((old self).mask(p, row, i), k) and (p, row, i, k) != (plane, y, at, lane))
        }
      }
    }
  }

  index = plane * @plane_size + at * @stride + margin + y
  prove every i in 0..@length { i * @stride + @stride <= @plane_size }

  @masks[index] &= ~(Mask(1) << lane)
}

// Sets each bit of the last plane exactly if one of these three planes has it.
pub inline fn Planes.combine(edit self, a: Size, b: Size, c: Size) {
  proved require a < @count - 1, b < @count - 1, c < @count - 1
  claim every y in 0..@height {
    every at in 0..@length {
      (every plane in 0..@count - 1 { @mask(plane, y, at) == (old self).mask(plane, y, at) })
        and @mask(@count - 1, y, at) == @mask(a, y, at) | @mask(b, y, at) | @mask(c, y, at)
    }
  }

  size = @plane_size
  last = @masks.size - size
  unite(@masks[..last], a * size, b * size, c * size, edit @masks[last..])
}

inline fn unite(masks: [Mask], a: Size, b: Size, c: Size, edit union: [Mask]) {
  proved require max(a, max(b, c)) + union.size <= masks.size
  claim every i in 0..union.size { union[i] == masks[a + i] | masks[b + i] | masks[c + i] }

  (first, second, third) =
    (masks[a..][..union.size], masks[b..][..union.size], masks[c..][..union.size])
  for i in 0..union.size { union[i] = first[i] | second[i] | third[i] }
}

// Returns a plane's masks from row y on. The mask for vector i of row y + j is at `i * stride + j`.
pub inline fn Planes.from_row(self, plane: Size, y: Int) -> [Mask] {
  require plane < @count, -margin <= y <= @height
  claim result.size >= (@length - 1) * @stride + margin

  @masks[plane * @plane_size + margin + y..]
}
