// Why the rules for hints, which are about matches, cover every slip.
part of slip_rules

import ../regions

proof fn neighbors_are_joined(picture: Frame, a: Int, b: Int) {
  require picture.is_true(), are_beside(a, b)
  require number_at(picture.drawing, a) >= 0,
    number_at(picture.drawing, a) == number_at(picture.drawing, b)
  claim picture.region_at(a) == picture.region_at(b)

  runs = picture.drawing.runs
  if run_at(runs, a) != run_at(runs, b) {
    pixels.neighbors_touch(runs[run_at(runs, a)], runs[run_at(runs, b)], a)
  }
}

proof fn span_is_joined(picture: Frame, from: Int, to: Int, number: Int) {
  decreases to - from
  require picture.is_true(), number >= 0, from <= to
  require every pixel in from..=to { number_at(picture.drawing, pixel) == number }
  claim picture.region_at(to) == picture.region_at(from)

  if from < to {
    span_is_joined(picture, from, to - 1, number)
    neighbors_are_joined(picture, to - 1, to)
  }
}

// `one` and `other` may be runs of another drawing.
proof fn touching_runs_are_joined(picture: Frame, one: Run, other: Run, number: Int) {
  require picture.is_true(), number >= 0, one.touches(other)
  require every pixel in 0..all_pixels {
    if is_in(pixel, one) or is_in(pixel, other) { number_at(picture.drawing, pixel) == number }
  }

  claim picture.region_at(start(one)) == picture.region_at(start(other))

  a = one.y * row + min(max(one.left, other.left), one.right - 1)
  b = other.y * row + min(max(one.left, other.left), other.right - 1)
  span_is_joined(picture, start(one), a, number)
  span_is_joined(picture, start(other), b, number)
  neighbors_are_joined(picture, a, b)
}

proof fn first_is_inside(picture: Frame, index: Int) {
  require picture.is_true(), 0 <= index < picture.found.all.size
  claim picture.region_at(start(picture.found.all[index].first)) == index

  pixels.runs_are_apart(picture.drawing.runs)
}

proof fn regions_are_finest(runs: [Run], labels: [Int], other: [Int]) {
  require regions.are_regions(runs, labels), regions.keeps_together(runs, other)
  require other.size <= 1 << 48, every label in other { -1 <= label <= 1 << 56 }
  claim every i in 0..runs.size {
    every j in 0..runs.size {
      if labels[i] == labels[j] { other[i] == other[j] }
    }
  }
}

// A region whose pixels all have one number in another drawing is inside one region there.
pub proof fn stays_in_one_piece(first: Frame, index: Int, second: Frame, number: Int) {
  require first.is_true(), second.is_true(), 0 <= index < first.found.all.size, number >= 0
  require is_all(first, index, second.drawing, number)
  claim every pixel in 0..all_pixels {
    if first.region_at(pixel) == index {
      second.region_at(pixel) == second.region_at(start(first.found.all[index].first))
    }
  }

  runs = first.drawing.runs
  pixels.runs_are_apart(runs)
  labels = range_list(0, runs.size)
    .map(i => if first.found.of_run[i] == index { second.region_at(start(runs[i])) } else { -1 })
  prove every i, one in runs {
    every j, other in runs {
      if one.touches(other) and first.found.of_run[i] == index and first.found.of_run[j] == index {
        labels[i] == labels[j]
      }
    }
  } by {
    touching_runs_are_joined(second, one, other, number)
  }

  regions_are_finest(runs, first.found.of_run, labels)
  first_is_inside(first, index)
  head = run_at(runs, start(first.found.all[index].first))
  prove every i, run in runs {
    if first.found.of_run[i] == index {
      labels[i] == labels[head]
        and second.region_at(start(run)) == second.region_at(start(runs[head]))
    }
  }

  prove every pixel in 0..all_pixels {
    if first.region_at(pixel) == index {
      second.region_at(pixel) == second.region_at(start(runs[run_at(runs, pixel)]))
    }
  } by {
    span_is_joined(second, start(runs[run_at(runs, pixel)]), pixel, number)
  }
}

proof fn inside_is_mostly_in(first: Frame, a: Int, second: Frame, b: Int) {
  require first.is_true(), 0 <= a < first.found.all.size, 0 <= b < second.found.all.size
  require every pixel in 0..all_pixels {
    if first.region_at(pixel) == a { second.region_at(pixel) == b }
  }

  claim is_mostly_in(first, a, second, b)

  pixels.size_is_right(first, a)
}

proof fn same_pixels_overlap_equally(
  first: Frame,
  a: Int,
  second: Frame,
  b: Int,
  third: Frame,
  c: Int,
) {
  require first.is_true(),
    second.is_true(),
    0 <= a < first.found.all.size,
    have_the_same_pixels(first, a, second, b)
  claim first.size(a) == second.size(b)
  claim is_mostly_in(third, c, first, a) == is_mostly_in(third, c, second, b)

  pixels.size_is_right(second, b)
}

// Unless a fill has put it right, a slip's drawing differs from both of its neighbors in the copy,
// so it isn't held.
pub proof fn slip_is_shown_once(
  shot: [Frame],
  filled: [Frame],
  colors: Palette,
  drawing: Int,
  index: Int,
  wrong: Int,
) {
  require filled.size == shot.size,
    every i, each in shot {
      each.is_true() and fill_rules.keeps_the_artwork(each.drawing, filled[i].drawing)
    }

  require 0 < drawing < shot.size, 0 <= index < shot[drawing - 1].found.all.size
  require is_slip(shot, colors, drawing, index, wrong)

  spec patch = shot[drawing - 1].found.all[index]
  claim drawing + 1 < shot.size
  claim number_at(filled[drawing].drawing, start(patch.first)) == patch.number
    or (not timing.are_the_same(filled[drawing - 1].drawing, filled[drawing].drawing)
      and not timing.are_the_same(filled[drawing].drawing, filled[drawing + 1].drawing))

  pixel = start(patch.first)
  first_is_inside(shot[drawing - 1], index)
  fill_rules.pixel_stays(shot[drawing - 1].drawing, filled[drawing - 1].drawing, pixel)
  fill_rules.pixel_stays(shot[drawing].drawing, filled[drawing].drawing, pixel)
  fill_rules.pixel_stays(shot[drawing + 1].drawing, filled[drawing + 1].drawing, pixel)
}

pub proof fn slip_is_hinted(
  hints: [InPlaceHint],
  shot: [Frame],
  colors: Palette,
  drawing: Int,
  hold: Hold,
  index: Int,
  wrong: Int,
) {
  require every each in shot { each.is_true() }
  require 0 < drawing < shot.size, 0 <= index < shot[drawing - 1].found.all.size
  require is_slip(shot, colors, drawing, index, wrong), hold.first == drawing, hold.last == drawing
  require lists_the_recolored(hints, shot, colors, drawing),
    lists_the_lost(hints, shot, colors, hold, drawing)
  claim any hint in hints {
    hint.before == shot[drawing - 1].found.all[index]
      and hint.here.number == wrong
      and tells_of(
        hint,
        shot[drawing - 1],
        shot[drawing],
        start(shot[drawing - 1].found.all[index].first),
      )
  }

  (before, here, after) = (shot[drawing - 1], shot[drawing], shot[drawing + 1])
  patch = before.found.all[index]
  merged = here.region_at(start(patch.first))
  later = after.region_at(start(patch.first))
  first_is_inside(before, index)
  stays_in_one_piece(before, index, here, wrong)
  inside_is_mostly_in(before, index, here, merged)
  same_pixels_overlap_equally(before, index, after, later, here, merged)
  region = here.found.all[merged]
  if is_mostly_in(here, merged, before, index) {
    prove gets_color_line(shot, colors, drawing, merged, patch.number)
    prove hints.has(InPlaceHint { kind: :color, before: patch, here: region })
  } else {
    prove every same in 0..here.found.all.size {
      if have_the_same_pixels(before, index, here, same) {
        same == merged and is_mostly_in(here, same, before, index)
      }
    }

    prove is_absorbed(shot, colors, hold, drawing, index, merged)
    prove hints.has(InPlaceHint { kind: :lost, before: patch, here: region })
  }
}
