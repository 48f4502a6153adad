// Tells a patch that was left unpainted at a drawing's edge from the background, by the paint that
// the drawing's neighbors have there.
part proofs/background

import ./gap_rules { Sides, sides }
import ./holes { LargeGap, Gaps }
import ./palette { Palette, unpainted }
import ./pixels { Frame, all_pixels, count_below, end, frame, have_pixel, row, run_at, start }
import ./regions { Region, Regions }
import ./shot { Drawing, Run, is_in_reading_order }
import ./timing { Hold, Slot }
import ./versions { Version }

// Returns each drawing's large gaps that aren't background. `filled` is the copy.
pub fn leave_out(
  gaps: [Gaps],
  original: Version,
  filled: [Drawing],
  slots: [Slot],
  colors: Palette,
) -> List<List<LargeGap>> {
  proved require timing.fit(slots, gaps.size)
  proved require original.drawings.size == gaps.size, filled.size == gaps.size
  claim result.size == gaps.size and every i, bare in result {
    are_left(bare, gaps[i].large, original.frame(i), sides(filled, slots[i].hold), colors)
  }

  var all = List<List<LargeGap>>()

  // A hold's drawings share this, or a long one would cost its length times its neighbors' size.
  var paint = SharedPaint {}, paint_is_for: Hold? = none
  for i, slot in slots {
    invariant all.size == i and every k, bare in all {
      are_left(bare, gaps[k].large, original.frame(k), sides(filled, slots[k].hold), colors)
    }

    invariant if paint_is_for is some(last) {
      sides(filled, last) is some(pair) and paint.is_of(pair, colors)
    }

    large = gaps[i].large
    neighbors = slot.hold.neighbors(filled.size) else {
      all.push(large.filter(gap => not gap.region.is_at_edge))
      continue
    }

    if large.all(gap => not gap.region.is_at_edge) {
      all.push(large)
      continue
    }

    if paint_is_for != slot.hold {
      paint = SharedPaint(filled[neighbors.before], filled[neighbors.after], colors)
      paint_is_for = slot.hold
    }

    painted = paint.mostly_covered(original.drawings[i], original.found[i])
    bare = large.filter(gap => not gap.region.is_at_edge or painted.has(gap.region))
    proof painted_gaps_are_left(
      bare,
      large,
      painted,
      paint,
      original.frame(i),
      Sides { before: filled[neighbors.before], after: filled[neighbors.after] },
      colors,
    )
    all.push(bare)
  }

  all
}

// The pixels that have paint in both of two drawings. `totals[i]` counts those before `runs[i]`,
// and the last total counts them all.
type SharedPaint { runs: List<Run> = [], totals: List<Int> = [0] }
  claim is_in_reading_order(@runs), are_the_totals(@totals, @runs)

fn SharedPaint.new(before: Drawing, after: Drawing, colors: Palette) -> SharedPaint {
  claim result.is_of(Sides { before, after }, colors)

  runs = painted_in_both(before, after, colors)
  var totals: List<Int> = [0]
  for done, run in runs { totals.push(totals[done] + run.pixels()) }

  SharedPaint { runs, totals }
}

// This is the walk of `regions.overlapping_runs`, without its list of pairs, which is longer than
// either drawing. With that list, a detailed shot takes about a tenth more time and memory.
fn painted_in_both(before: Drawing, after: Drawing, colors: Palette) -> List<Run> {
  claim is_in_reading_order(result)
  claim every pixel in 0..all_pixels {
    have_pixel(result, pixel) == Sides { before, after }.have_paint(colors, pixel)
  }

  proof pixels.runs_are_apart(before.runs)
  proof pixels.runs_are_apart(after.runs)
  var runs = List<Run>(), i: Size = 0, j: Size = 0
  while i < before.runs.size and j < after.runs.size {
    invariant is_in_reading_order(runs) and every run in runs {
      (every k in i..before.runs.size { end(run) <= start(before.runs[k]) })
        or every k in j..after.runs.size { end(run) <= start(after.runs[k]) }
    }

    invariant every pixel in 0..all_pixels {
      have_pixel(runs, pixel)
        == (Sides { before, after }.have_paint(colors, pixel)
          and (run_at(before.runs, pixel) < i or run_at(after.runs, pixel) < j))
    }

    (a, b) = (before.runs[i], after.runs[j])
    (left, right) = (max(a.left, b.left), min(a.right, b.right))
    if a.y == b.y and left < right and colors.is_paint(a.number) and colors.is_paint(b.number) {
      runs.push(Run { ..a, left, right })
    }

    // The run that ends sooner can't overlap any later one.
    if a.y < b.y or (a.y == b.y and a.right <= b.right) { i += 1 } else { j += 1 }
  }

  runs
}

// Returns the drawing's unpainted regions that have more than half of their pixels here.
fn SharedPaint.mostly_covered(self, drawing: Drawing, found: Regions) -> Set<Region> {
  proved require found.describes(drawing)
  claim every index, region in found.all {
    result.has(region) == is_mostly_covered(@runs, frame(drawing, found), index)
  }

  counts = @count_in_gaps(drawing, found)
  proof regions.regions_differ(drawing, found)
  var most = Set<Region>()
  for done, region in found.all {
    invariant every index, each in found.all {
      most.has(each) == (index < done and 2 * counts[index] > each.pixels)
    }

    if 2 * counts[done] > region.pixels { most.add(region) }
  }

  most
}

// Counts the pixels that are in each unpainted region, and gives 0 for the others.
fn SharedPaint.count_in_gaps(self, drawing: Drawing, found: Regions) -> List<Int> {
  proved require found.describes(drawing)
  claim are_the_counts(result, @runs, frame(drawing, found), drawing.runs.size)

  var counts = List.filled(found.all.size, 0), at: Size = 0
  for i, run in drawing.runs {
    invariant are_the_counts(counts, @runs, frame(drawing, found), i)
    invariant at <= @runs.size and every k in 0..at {
      every later in i..drawing.runs.size { end(@runs[k]) <= start(drawing.runs[later]) }
    }

    prove every index in 0..found.all.size {
      covered(@runs, frame(drawing, found), index, i + 1)
        == covered(@runs, frame(drawing, found), index, i)
          + if found.of_run[i] == index {
            below(@runs, end(run)) - below(@runs, start(run))
          } else {
            0
          }
    } by {
      covered_in_one_more(@runs, frame(drawing, found), index, i)
    }

    if run.number == unpainted {
      earlier = @count_before(run.left, run.y, edit at)
      counts[found.of_run[i]] += @count_before(run.right, run.y, edit at) - earlier
    }
  }

  counts
}

// Counts the pixels that come before this one in reading order. Moves `at` on to the first run that
// doesn't end before it, which is usually close by.
fn SharedPaint.count_before(self, x: u16, y: u16, edit at: Size) -> Int {
  proved require at <= @runs.size, every k in 0..at { end(@runs[k]) <= y * row + x }
  claim at <= @runs.size and every k in 0..at { end(@runs[k]) <= y * row + x }
  claim result == below(@runs, y * row + x)

  // Stepping one run at a time would make each drawing of a long hold pass all of its neighbors'
  // runs. A binary search would make every short move cost as much as a long one. Doubling the step
  // is quick for both.
  var step = 1
  while at < @runs.size and (@runs[at].y, @runs[at].right) <= (y, x) {
    if @runs.get(at + step) is some(run) and (run.y, run.right) <= (y, x) {
      at += step
      step *= 2
    } else {
      at += 1
      step = 1
    }
  }

  proof totals_count_the_pixels(@runs, @totals, at, y * row + x)
  if @runs.get(at) is some(run) and run.y == y and run.left < x {
    @totals[at] + (x - run.left)
  } else {
    @totals[at]
  }
}
