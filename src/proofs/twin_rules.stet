// Lemmas about centers, and about counting the pixels that have moved.
part of twin_rules

// Each of the region's pixels below `limit` is inside the bounds, and there's one on each side.
pub spec fn are_tight(outer: Bounds, picture: Frame, index: Int, limit: Int) -> Bool {
  (every pixel in 0..limit {
    if picture.region_at(pixel) == index {
      outer.left <= pixel % row <= outer.right and outer.top <= pixel / row <= outer.bottom
    }
  })
    and (any pixel in 0..limit {
      picture.region_at(pixel) == index and pixel % row == outer.left
    })
    and (any pixel in 0..limit {
      picture.region_at(pixel) == index and pixel % row == outer.right
    })
    and (any pixel in 0..limit {
      picture.region_at(pixel) == index and pixel / row == outer.top
    })
    and any pixel in 0..limit {
      picture.region_at(pixel) == index and pixel / row == outer.bottom
    }
}

pub proof fn bounds_are_tight(picture: Frame, index: Int, limit: Int) {
  require 0 <= limit <= all_pixels
  claim if any pixel in 0..limit { picture.region_at(pixel) == index } {
    are_tight(bounds(picture, index, limit), picture, index, limit)
  } else {
    bounds(picture, index, limit) == Bounds { left: row, right: -1, top: row, bottom: -1 }
  }

  if limit > 0 { bounds_are_tight(picture, index, limit - 1) }
}

pub proof fn tight_bounds_give_the_center(outer: Bounds, picture: Frame, index: Int) {
  require are_tight(outer, picture, index, all_pixels)
  claim center_x(picture, index) == (outer.left + outer.right) / 2
  claim center_y(picture, index) == (outer.top + outer.bottom) / 2

  bounds_are_tight(picture, index, all_pixels)
  prove bounds(picture, index, all_pixels) == outer
}

// Each pixel that passes `one` passes `other` once `shift` is added to it.
pub proof fn count_shifts(
  limit: Int,
  one: fn(Int) -> Bool,
  shift: Int,
  other_limit: Int,
  other: fn(Int) -> Bool,
) {
  decreases limit + other_limit
  require limit >= 0, other_limit >= 0
  require every pixel in 0..limit {
    if one(pixel) { 0 <= pixel + shift < other_limit and other(pixel + shift) }
  }

  claim count_below(limit, one) <= count_below(other_limit, other)

  if limit > 0 {
    if not one(limit - 1) {
      count_shifts(limit - 1, one, shift, other_limit, other)
    } else if other_limit > limit + shift {
      count_shifts(limit, one, shift, other_limit - 1, other)
    } else {
      count_shifts(limit - 1, one, shift, other_limit - 1, other)
    }
  }
}
