// Lemmas about centers, and about counting the pixels that have moved.
part of twin_rules

// Each of the region's pixels below `limit` is inside the bounds, and there's one on each side.
pub spec fn are_tight(outer: Bounds, picture: Frame, index: Int, limit: Int) -> Bool {
  (every pixel in 0..limit {
    if picture.region_at(pixel) == index {
      outer.left <= pixel % row <= outer.right and outer.top <= pixel / row <= outer.bottom
    }
  })
    and (any pixel in 0..limit {
      picture.region_at(pixel) == index and pixel % row == outer.left
    })
    and (any pixel in 0..limit {
      picture.region_at(pixel) == index and pixel % row == outer.right
    })
    and (any pixel in 0..limit {
      picture.region_at(pixel) == index and pixel / row == outer.top
    })
    and any pixel in 0..limit {
      picture.region_at(pixel) == index and pixel / row == outer.bottom
    }
}

pub proof fn bounds_are_tight(picture: Frame, index: Int, limit: Int) {
  require 0 <= limit <= all_pixels
  claim if any pixel in 0..limit { picture.region_at(pixel) == index } {
    are_tight(bounds(picture, index, limit), picture, index, limit)
  } else {
    bounds(picture, index, limit) == Bounds { left: row, right: -1, top: row, bottom: -1 }
  }

  if limit > 0 { bounds_are_tight(picture, index, limit - 1) }
}

pub proof fn tight_bounds_give_the_center(outer: Bounds, picture: Frame, index: Int) {
  require are_tight(outer, picture, index, all_pixels)
  claim center_x(picture, index) == (outer.left + outer.right) / 2
  claim center_y(picture, index) == (outer.top + outer.bottom) / 2

  bounds_are_tight(picture, index, all_pixels)
}

// Each pixel that passes `one` passes `other` once `shift` is added to it.
pub proof fn count_shifts(
  limit: Int,
  one: fn(Int) -> Bool,
  shift: Int,
  other_limit: Int,
  other: fn(Int) -> Bool,
) {
  decreases limit + other_limit
  require limit >= 0, other_limit >= 0
  require every pixel in 0..limit {
    if one(pixel) { 0 <= pixel + shift < other_limit and other(pixel + shift) }
  }

  claim count_below(limit, one) <= count_below(other_limit, other)

  if limit > 0 {
    if not one(limit - 1) {
      count_shifts(limit - 1, one, shift, other_limit, other)
    } else if other_limit > limit + shift {
      count_shifts(limit, one, shift, other_limit - 1, other)
    } else {
      count_shifts(limit - 1, one, shift, other_limit - 1, other)
    }
  }
}

proof fn bounds_move_too(
  outer: Bounds,
  first: Frame,
  a: Int,
  across: Int,
  down: Int,
  second: Frame,
  b: Int,
) {
  require a >= 0,
    b >= 0,
    is_moved_by(first, a, across, down, second, b),
    are_tight(outer, first, a, all_pixels)
  claim are_tight(
    Bounds {
      left: outer.left + across,
      right: outer.right + across,
      top: outer.top + down,
      bottom: outer.bottom + down,
    },
    second,
    b,
    all_pixels,
  )

  prove every pixel in 0..all_pixels {
    if first.region_at(pixel) == a {
      to = moved(pixel, across, down)
      0 <= to < all_pixels
        and second.region_at(to) == b
        and to % row == pixel % row + across
        and to / row == pixel / row + down
    }
  }

  prove every pixel in 0..all_pixels {
    if second.region_at(pixel) == b {
      from = moved(pixel, -across, -down)
      0 <= from < all_pixels
        and first.region_at(from) == a
        and from % row == pixel % row - across
        and from / row == pixel / row - down
    }
  }
}

proof fn moved_region_is_a_twin(
  first: Frame,
  a: Int,
  across: Int,
  down: Int,
  second: Frame,
  b: Int,
  reach: Int,
) {
  require first.is_true(),
    0 <= a < first.found.all.size,
    b >= 0,
    is_moved_by(first, a, across, down, second, b)
  require -reach <= across <= reach, -reach <= down <= reach
  claim are_twins(first, a, second, b, reach)

  pixels.size_is_right(first, a)
  bounds_are_tight(first, a, all_pixels)
  outer = bounds(first, a, all_pixels)
  bounds_move_too(outer, first, a, across, down, second, b)
  tight_bounds_give_the_center(
    Bounds {
      left: outer.left + across,
      right: outer.right + across,
      top: outer.top + down,
      bottom: outer.bottom + down,
    },
    second,
    b,
  )

  // The center moves just as the pixels do, so putting the centers together undoes the move.
  prove center_x(second, b) - center_x(first, a) == across
  prove center_y(second, b) - center_y(first, a) == down
  pixels.counts_agree(
    all_pixels,
    pixel => first.region_at(pixel) == a,
    pixel => first.region_at(pixel) == a and second.region_at(moved(pixel, across, down)) == b,
  )
  count_shifts(
    all_pixels,
    pixel => second.region_at(pixel) == b,
    -across - down * row,
    all_pixels,
    pixel => first.region_at(pixel) == a,
  )
}

pub proof fn moving_leaves_a_twin(picture: Frame, other: Frame, reach: Int) {
  require picture.is_true()
  claim every index in 0..picture.found.all.size {
    every number: u16 {
      if only_moves(picture, index, other, number, reach) {
        has_twin(picture, index, other, number, reach)
      }
    }
  }

  prove every index in 0..picture.found.all.size {
    every b in 0..other.found.all.size {
      every across in -reach..=reach {
        every down in -reach..=reach {
          if is_moved_by(picture, index, across, down, other, b) {
            are_twins(picture, index, other, b, reach)
          }
        }
      }
    }
  } by {
    moved_region_is_a_twin(picture, index, across, down, other, b, reach)
  }
}
