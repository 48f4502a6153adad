// What twins are, in terms of pixels. The claims in shapes.stet, twins.stet and following.stet hold
// the code to this, so it mustn't call their helpers.
part proofs/twin_rules

import ./hint_rules { has_number }
import ./pixels { Frame, all_pixels, count_below, row }

// The columns and rows of a region's outermost pixels.
pub spec data Bounds { left: Int, right: Int, top: Int, bottom: Int }

// Returns the bounds of the region's pixels below `limit`.
pub spec fn bounds(picture: Frame, index: Int, limit: Int) -> Bounds {
  if limit <= 0 { return Bounds { left: row, right: -1, top: row, bottom: -1 } }
  rest = bounds(picture, index, limit - 1)
  if picture.region_at(limit - 1) != index { return rest }
  (x, y) = ((limit - 1) % row, (limit - 1) / row)
  Bounds {
    left: min(rest.left, x),
    right: max(rest.right, x),
    top: min(rest.top, y),
    bottom: max(rest.bottom, y),
  }
}

pub spec fn center_x(picture: Frame, index: Int) -> Int {
  opaque
  outer = bounds(picture, index, all_pixels)
  (outer.left + outer.right) / 2
}

pub spec fn center_y(picture: Frame, index: Int) -> Int {
  opaque
  outer = bounds(picture, index, all_pixels)
  (outer.top + outer.bottom) / 2
}

// Returns -1, which no drawing has, for a pixel that's moved out of its row.
pub spec fn moved(pixel: Int, across: Int, down: Int) -> Int {
  if 0 <= pixel % row + across < row { pixel + across + down * row } else { -1 }
}

pub spec fn are_twins(first: Frame, a: Int, second: Frame, b: Int, reach: Int) -> Bool {
  opaque
  across = center_x(second, b) - center_x(first, a)
  down = center_y(second, b) - center_y(first, a)
  shared = count_below(
    all_pixels,
    pixel => first.region_at(pixel) == a and second.region_at(moved(pixel, across, down)) == b,
  )

  -reach <= across <= reach
    and -reach <= down <= reach
    and 2 * shared > first.size(a)
    and 2 * shared > second.size(b)
}

// The region has a twin with this entry in `other`.
pub spec fn has_twin(picture: Frame, index: Int, other: Frame, number: Int, reach: Int) -> Bool {
  any b in 0..other.found.all.size {
    has_number(other, b, number) and are_twins(picture, index, other, b, reach)
  }
}

// Region `b` has just the pixels of region `a`, moved by this much.
pub spec fn is_moved_by(
  first: Frame,
  a: Int,
  across: Int,
  down: Int,
  second: Frame,
  b: Int,
) -> Bool {
  opaque
  (every pixel in 0..all_pixels {
    if first.region_at(pixel) == a { second.region_at(moved(pixel, across, down)) == b }
  })
    and every pixel in 0..all_pixels {
      if second.region_at(pixel) == b { first.region_at(moved(pixel, -across, -down)) == a }
    }
}

// A region of `other` has this entry and the same shape, and is within reach. This says nothing of
// centers or twins.
pub spec fn only_moves(picture: Frame, index: Int, other: Frame, number: Int, reach: Int) -> Bool {
  opaque
  any b in 0..other.found.all.size {
    has_number(other, b, number) and any across in -reach..=reach {
      any down in -reach..=reach { is_moved_by(picture, index, across, down, other, b) }
    }
  }
}
