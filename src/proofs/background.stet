// The terms and lemmas behind the claims in background.stet.
part of background

// `bare` has the `large` gaps that don't reach the edge, or that the neighbors mostly paint.
pub spec fn are_left(
  bare: [LargeGap],
  large: [LargeGap],
  picture: Frame,
  around: Sides?,
  colors: Palette,
) -> Bool {
  opaque
  (every gap in bare { large.has(gap) }) and every gap in large {
    every index, region in picture.found.all {
      if region == gap.region and region.number == 0 {
        bare.has(gap) == not gap_rules.is_background(picture, index, around, colors)
      }
    }
  }
}

spec fn below(runs: [Run], limit: Int) -> Int {
  count_below(limit, pixel => have_pixel(runs, pixel))
}

spec fn SharedPaint.is_of(self, pair: Sides, colors: Palette) -> Bool {
  every pixel in 0..all_pixels { have_pixel(@runs, pixel) == pair.have_paint(colors, pixel) }
}

spec fn are_the_totals(totals: [Int], runs: [Run]) -> Bool {
  totals.size == runs.size + 1
    and totals[0] == 0
    and every i, run in runs { totals[i + 1] == totals[i] + run.right - run.left }
}

// `at` is the first run that doesn't end before the pixel.
proof fn totals_count_the_pixels(runs: [Run], totals: [Int], at: Int, pixel: Int) {
  decreases pixel
  require is_in_reading_order(runs), are_the_totals(totals, runs), 0 <= at <= runs.size, pixel >= 0
  require every i, run in runs { (i < at) == (end(run) <= pixel) }
  claim below(runs, pixel)
    == totals[at] + if at < runs.size { max(pixel - start(runs[at]), 0) } else { 0 }

  if pixel > 0 {
    earlier = if at > 0 and end(runs[at - 1]) == pixel { at - 1 } else { at }
    totals_count_the_pixels(runs, totals, earlier, pixel - 1)
  }
}

// Counts the pixels of `runs` that are in the region, and in one of its drawing's first `done`
// runs.
spec fn covered(runs: [Run], picture: Frame, index: Int, done: Int) -> Int {
  count_below(all_pixels, pixel => is_covered(runs, picture, index, done, pixel))
}

spec fn is_covered(runs: [Run], picture: Frame, index: Int, done: Int, pixel: Int) -> Bool {
  picture.region_at(pixel) == index
    and run_at(picture.drawing.runs, pixel) < done
    and have_pixel(runs, pixel)
}

proof fn covered_in_one_more(runs: [Run], picture: Frame, index: Int, done: Int) {
  require picture.is_true(), 0 <= done < picture.drawing.runs.size, index >= 0

  spec run = picture.drawing.runs[done]
  claim covered(runs, picture, index, done + 1)
    == covered(runs, picture, index, done)
      + if picture.found.of_run[done] == index {
        below(runs, end(run)) - below(runs, start(run))
      } else {
        0
      }

  pixels.runs_are_apart(picture.drawing.runs)
  pixels.count_grows_by(
    all_pixels,
    pixel => is_covered(runs, picture, index, done, pixel),
    pixel => is_covered(runs, picture, index, done + 1, pixel),
    pixel => have_pixel(runs, pixel),
    start(run),
    if picture.found.of_run[done] == index { end(run) } else { start(run) },
  )
}

spec fn are_the_counts(counts: [Int], runs: [Run], picture: Frame, done: Int) -> Bool {
  counts.size == picture.found.all.size and every index, region in picture.found.all {
    counts[index] == if region.number == 0 { covered(runs, picture, index, done) } else { 0 }
  }
}

spec fn is_mostly_covered(runs: [Run], picture: Frame, index: Int) -> Bool {
  picture.found.all.get(index) is some(region)
    and 2
        * (if region.number == 0 {
          covered(runs, picture, index, picture.drawing.runs.size)
        } else {
          0
        })
      > region.pixels
}

proof fn painted_gaps_are_left(
  bare: [LargeGap],
  large: [LargeGap],
  painted: Set<Region>,
  paint: SharedPaint,
  picture: Frame,
  pair: Sides,
  colors: Palette,
) {
  require picture.is_true(), paint.is_of(pair, colors)
  require every index, region in picture.found.all {
    painted.has(region) == is_mostly_covered(paint.runs, picture, index)
  }

  require bare == large.filter(gap => not gap.region.is_at_edge or painted.has(gap.region))
  claim are_left(bare, large, picture, pair, colors)

  prove every index, region in picture.found.all {
    if region.number == 0 {
      painted.has(region) == pair.paint_most_of(picture, index, colors)
    }
  } by {
    pixels.size_is_right(picture, index)
    pixels.counts_agree(
      all_pixels,
      pixel => is_covered(paint.runs, picture, index, picture.drawing.runs.size, pixel),
      pixel => picture.region_at(pixel) == index and pair.have_paint(colors, pixel),
    )
  }
}
