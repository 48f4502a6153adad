// Lemmas about counting pixels, and about how pixels relate to runs.
part of pixels

// `more` passes what `fewer` does, and also the pixels in `from..to`.
pub proof fn count_grows(
  limit: Int,
  fewer: fn(Int) -> Bool,
  more: fn(Int) -> Bool,
  from: Int,
  to: Int,
) {
  require 0 <= from <= to, limit >= 0
  require every pixel in 0..limit {
    if from <= pixel < to { more(pixel) and not fewer(pixel) } else { more(pixel) == fewer(pixel) }
  }

  claim count_below(limit, more) == count_below(limit, fewer) + min(to, limit) - min(from, limit)

  if limit > 0 { count_grows(limit - 1, fewer, more, from, to) }
}

// `more` passes what `fewer` does, and also the pixels in `from..to` that pass `added`.
pub proof fn count_grows_by(
  limit: Int,
  fewer: fn(Int) -> Bool,
  more: fn(Int) -> Bool,
  added: fn(Int) -> Bool,
  from: Int,
  to: Int,
) {
  require 0 <= from <= to, limit >= 0
  require every pixel in 0..limit {
    if from <= pixel < to {
      more(pixel) == added(pixel) and not fewer(pixel)
    } else {
      more(pixel) == fewer(pixel)
    }
  }

  claim count_below(limit, more)
    == count_below(limit, fewer)
      + count_below(min(to, limit), added)
      - count_below(min(from, limit), added)

  if limit > 0 { count_grows_by(limit - 1, fewer, more, added, from, to) }
}

// `whole` passes what either of two tests does, and no pixel passes both.
pub proof fn counts_add(
  limit: Int,
  one: fn(Int) -> Bool,
  other: fn(Int) -> Bool,
  whole: fn(Int) -> Bool,
) {
  require every pixel in 0..limit { Int(whole(pixel)) == Int(one(pixel)) + Int(other(pixel)) }
  claim count_below(limit, whole) == count_below(limit, one) + count_below(limit, other)

  if limit > 0 { counts_add(limit - 1, one, other, whole) }
}

pub proof fn counts_agree(limit: Int, one: fn(Int) -> Bool, other: fn(Int) -> Bool) {
  require every pixel in 0..limit { one(pixel) == other(pixel) }
  claim count_below(limit, one) == count_below(limit, other)

  if limit > 0 { counts_agree(limit - 1, one, other) }
}

// Two parts of a whole that add up to more than it have a pixel in common.
pub proof fn parts_meet(
  limit: Int,
  one: fn(Int) -> Bool,
  other: fn(Int) -> Bool,
  whole: fn(Int) -> Bool,
) {
  require every pixel in 0..limit { whole(pixel) or not (one(pixel) or other(pixel)) }
  claim count_below(limit, one) + count_below(limit, other) <= count_below(limit, whole)
    or any pixel in 0..limit { one(pixel) and other(pixel) }

  if limit > 0 { parts_meet(limit - 1, one, other, whole) }
}

pub proof fn runs_are_apart(runs: [Run]) {
  require is_in_reading_order(runs)
  claim every i, run in runs {
    every pixel in 0..all_pixels { (run_at(runs, pixel) == i) == is_in(pixel, run) }
  }
}

// The pixel is beside, above or below one of the run's.
pub spec fn is_next_to(pixel: Int, run: Run) -> Bool {
  is_in(pixel - 1, run)
    or is_in(pixel + 1, run)
    or is_in(pixel - row, run)
    or is_in(pixel + row, run)
}

// The pixels around a region are those around its runs.
pub proof fn borders_by_runs(picture: Frame, index: Int, pixel: Int) {
  require picture.found.of_run.size == picture.drawing.runs.size, index >= 0
  claim picture.borders(index, pixel) == any i, run in picture.drawing.runs {
    picture.found.of_run[i] == index and is_next_to(pixel, run)
  }

  runs_are_apart(picture.drawing.runs)
}

pub proof fn neighbors_touch(one: Run, other: Run, pixel: Int) {
  require is_in(pixel, one), is_next_to(pixel, other), one.is_before(other) or other.is_before(one)
  claim one.touches(other)
}

pub proof fn touching_by_runs(picture: Frame, index: Int, number: Int) {
  require picture.is_true(), 0 <= index < picture.found.all.size
  require picture.touches(index, number), number >= 0, number != picture.found.all[index].number
  claim any i, run in picture.drawing.runs {
    any other in picture.drawing.runs {
      picture.found.of_run[i] == index and other.number == number and other.touches(run)
    }
  }

  runs = picture.drawing.runs
  prove every pixel in 0..all_pixels {
    if picture.borders(index, pixel) and number_at(picture.drawing, pixel) == number {
      any i, run in runs {
        picture.found.of_run[i] == index and runs[run_at(runs, pixel)].touches(run)
      }
    }
  } by {
    borders_by_runs(picture, index, pixel)
    prove every i, run in runs {
      if picture.found.of_run[i] == index and is_next_to(pixel, run) {
        runs[run_at(runs, pixel)].touches(run)
      }
    } by {
      neighbors_touch(runs[run_at(runs, pixel)], run, pixel)
    }
  }
}

// A region's size, which is added up from its runs, is its number of pixels.
pub proof fn size_is_right(picture: Frame, index: Int) {
  require picture.is_true(), 0 <= index < picture.found.all.size
  claim picture.size(index) == picture.found.all[index].pixels and picture.size(index) > 0

  runs = picture.drawing.runs
  size_so_far(picture, index, runs.size)
  counts_agree(
    all_pixels,
    pixel => picture.region_at(pixel) == index,
    pixel => picture.region_at(pixel) == index and run_at(runs, pixel) < runs.size,
  )
}

proof fn size_so_far(picture: Frame, index: Int, done: Int) {
  require picture.found.of_run.size == picture.drawing.runs.size,
    0 <= done <= picture.drawing.runs.size,
    index >= 0
  claim pixels_labeled(picture.drawing.runs, picture.found.of_run[..done], index) == count_below(
    all_pixels,
    pixel => picture.region_at(pixel) == index and run_at(picture.drawing.runs, pixel) < done,
  )
  claim if any i in 0..done { picture.found.of_run[i] == index } {
    pixels_labeled(picture.drawing.runs, picture.found.of_run[..done], index) > 0
  }

  runs = picture.drawing.runs
  if done > 0 {
    size_so_far(picture, index, done - 1)
    runs_are_apart(runs)
    run = runs[done - 1]
    count_grows(
      all_pixels,
      pixel => picture.region_at(pixel) == index and run_at(runs, pixel) < done - 1,
      pixel => picture.region_at(pixel) == index and run_at(runs, pixel) < done,
      start(run),
      if picture.found.of_run[done - 1] == index { end(run) } else { start(run) },
    )
  }
}

// If most of a region is in each of two others, the three have a pixel in common.
pub proof fn majorities_meet(first: Frame, a: Int, second: Frame, b: Int, third: Frame, c: Int) {
  require is_mostly_in(first, a, second, b), is_mostly_in(first, a, third, c)
  claim any pixel in 0..all_pixels {
    first.region_at(pixel) == a and second.region_at(pixel) == b and third.region_at(pixel) == c
  }

  parts_meet(
    all_pixels,
    pixel => first.region_at(pixel) == a and second.region_at(pixel) == b,
    pixel => first.region_at(pixel) == a and third.region_at(pixel) == c,
    pixel => first.region_at(pixel) == a,
  )
}

pub proof fn sharing_is_mutual(first: Frame, a: Int, second: Frame, b: Int) {
  claim shared_size(first, a, second, b) == shared_size(second, b, first, a)
}
