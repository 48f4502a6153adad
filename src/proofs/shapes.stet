// The terms and lemmas behind the claims in shapes.stet.
part of shapes

// `own` has the runs of region `index`, among the drawing's first `done`.
spec fn are_its_runs(own: [Run], drawing: Drawing, found: Regions, index: Int, done: Int) -> Bool {
  found.of_run.size == drawing.runs.size
    and done <= drawing.runs.size
    and is_in_reading_order(own)
    and (every run in own {
      any i in 0..done { found.of_run[i] == index and drawing.runs[i] == run }
    })
    and every i in 0..done {
      if found.of_run[i] == index { own.has(drawing.runs[i]) }
    }
}

spec fn make_up(runs: [Run], picture: Frame, index: Int) -> Bool {
  opaque
  every pixel: Int {
    have_pixel(runs, pixel) == (picture.region_at(pixel) == index)
  }
}

proof fn runs_make_up_the_region(own: [Run], drawing: Drawing, found: Regions, index: Int) {
  require found.describes(drawing), 0 <= index < found.all.size
  require are_its_runs(own, drawing, found, index, drawing.runs.size)
  claim make_up(own, frame(drawing, found), index), own.size > 0
  claim found.all[index].pixels == count_below(all_pixels, pixel => have_pixel(own, pixel))

  picture = frame(drawing, found)
  pixels.runs_are_apart(drawing.runs)
  pixels.size_is_right(picture, index)
}

// The point is halfway between the outermost pixels of the runs.
spec fn is_center(center: Point, runs: [Run]) -> Bool {
  opaque
  runs.size > 0 and center.y == (runs[0].y + runs[runs.size - 1].y) / 2 and any first in runs {
    any last in runs {
      center.x == (first.left + last.right - 1) / 2
        and every run in runs { first.left <= run.left and run.right <= last.right }
    }
  }
}

proof fn center_is_right(center: Point, runs: [Run], picture: Frame, index: Int) {
  require is_in_reading_order(runs), make_up(runs, picture, index), is_center(center, runs)
  claim center.x == center_x(picture, index) and center.y == center_y(picture, index)

  prove every first in runs {
    every last in runs {
      if every run in runs { first.left <= run.left and run.right <= last.right } {
        center_x(picture, index) == (first.left + last.right - 1) / 2
          and center_y(picture, index) == (runs[0].y + runs[runs.size - 1].y) / 2
      }
    }
  } by {
    ends_give_the_center(runs, first, last, picture, index)
  }
}

proof fn ends_give_the_center(runs: [Run], first: Run, last: Run, picture: Frame, index: Int) {
  require is_in_reading_order(runs), make_up(runs, picture, index), runs.has(first), runs.has(last)
  require every run in runs { first.left <= run.left and run.right <= last.right }
  claim center_x(picture, index) == (first.left + last.right - 1) / 2
  claim center_y(picture, index) == (runs[0].y + runs[runs.size - 1].y) / 2

  (top, bottom) = (runs[0], runs[runs.size - 1])
  prove picture.region_at(start(first)) == index and start(first) % row == first.left
  prove picture.region_at(end(last) - 1) == index and (end(last) - 1) % row == last.right - 1
  prove picture.region_at(start(top)) == index and start(top) / row == top.y
  prove picture.region_at(start(bottom)) == index and start(bottom) / row == bottom.y
  prove every pixel in 0..all_pixels {
    if picture.region_at(pixel) == index {
      first.left <= pixel % row < last.right and top.y <= pixel / row <= bottom.y
    }
  } by {
    run = runs[run_at(runs, pixel)]
    prove pixel / row == run.y and run.left <= pixel % row < run.right
  }

  outer = twin_rules.Bounds {
    left: first.left,
    right: last.right - 1,
    top: top.y,
    bottom: bottom.y,
  }

  twin_rules.tight_bounds_give_the_center(outer, picture, index)
}

// Counts the pixels of `first` that are in `second` after the step.
pub spec fn shared_size(first: [Run], across: Int, down: Int, second: [Run]) -> Int {
  opaque
  count_below(
    all_pixels,
    pixel => have_pixel(first, pixel) and have_pixel(second, moved(pixel, across, down)),
  )
}

spec fn is_shared_before(
  first: [Run],
  i: Int,
  step: Point,
  second: [Run],
  j: Int,
  pixel: Int,
) -> Bool {
  (a, b) = (run_at(first, pixel), run_at(second, moved(pixel, step.x, step.y)))
  a >= 0 and b >= 0 and (a < i or b < j)
}

// Counts the shared pixels that are in a run before `first[i]`, or land in one before `second[j]`.
spec fn shared_before(first: [Run], i: Int, step: Point, second: [Run], j: Int) -> Int {
  opaque
  count_below(all_pixels, pixel => is_shared_before(first, i, step, second, j, pixel))
}

proof fn shared_in_one_more(first: [Run], i: Int, step: Point, second: [Run], j: Int) {
  require is_in_reading_order(first), is_in_reading_order(second)
  require 0 <= i < first.size, 0 <= j < second.size

  spec (y, left, right) = (first[i].y + step.y, first[i].left + step.x, first[i].right + step.x)
  spec other = second[j]
  spec is_passed = y < other.y or (y == other.y and right <= other.right)
  spec size = if y == other.y { max(min(right, other.right) - max(left, other.left), 0) } else { 0 }
  claim shared_before(first, i + Int(is_passed), step, second, j + Int(not is_passed))
    == shared_before(first, i, step, second, j) + size

  (next_i, next_j) = (i + Int(is_passed), j + Int(not is_passed))
  from = if size > 0 { start(first[i]) + max(left, other.left) - left } else { 0 }
  prove every pixel in 0..all_pixels {
    if from <= pixel < from + size {
      is_shared_before(first, next_i, step, second, next_j, pixel)
        and not is_shared_before(first, i, step, second, j, pixel)
    } else {
      is_shared_before(first, next_i, step, second, next_j, pixel)
        == is_shared_before(first, i, step, second, j, pixel)
    }
  } by {
    (a, b) = (run_at(first, pixel), run_at(second, moved(pixel, step.x, step.y)))
    if a >= 0 { prove pixel % row == pixel - first[a].y * row }
  }

  pixels.count_grows(
    all_pixels,
    pixel => is_shared_before(first, i, step, second, j, pixel),
    pixel => is_shared_before(first, next_i, step, second, next_j, pixel),
    from,
    from + size,
  )
}

proof fn shared_is_part_of_both(first: [Run], across: Int, down: Int, second: [Run]) {
  claim shared_size(first, across, down, second)
    <= count_below(all_pixels, pixel => have_pixel(first, pixel))
  claim shared_size(first, across, down, second)
    <= count_below(all_pixels, pixel => have_pixel(second, pixel))

  twin_rules.count_shifts(
    all_pixels,
    pixel => have_pixel(first, pixel) and have_pixel(second, moved(pixel, across, down)),
    across + down * row,
    all_pixels,
    pixel => have_pixel(second, pixel),
  )
}

pub spec fn Shape.is_near(self, other: Shape, reach: Int) -> Bool {
  -reach <= other.center.x - @center.x <= reach and -reach <= other.center.y - @center.y <= reach
}

pub spec fn Shape.is_twin_of(self, other: Shape, reach: Int) -> Bool {
  @is_near(other, reach) and @is_like(other)
}

pub proof fn twins_by_shapes(
  one: Shape,
  first: Frame,
  a: Int,
  other: Shape,
  second: Frame,
  b: Int,
  reach: Int,
) {
  require first.is_true(), second.is_true(), one.is_of(first, a), other.is_of(second, b)
  claim one.is_twin_of(other, reach) == are_twins(first, a, second, b, reach)

  pixels.size_is_right(first, a)
  (across, down) =
    (center_x(second, b) - center_x(first, a), center_y(second, b) - center_y(first, a))
  pixels.counts_agree(
    all_pixels,
    pixel => have_pixel(one.runs, pixel) and have_pixel(other.runs, moved(pixel, across, down)),
    pixel => first.region_at(pixel) == a and second.region_at(moved(pixel, across, down)) == b,
  )
}
