// Finds the holes in a drawing, which are its unpainted regions below the size limit, and fills the
// safe ones. This is the only code that changes a drawing. It also finds the gaps that are too
// large to fill.
import ./fill_rules
import ./gap_rules
import ./palette { Number, Palette, unpainted }
import ./regions { Region, Regions }
import ./shot { Drawing }

// In pixels. A region of exactly this size isn't a hole.
pub type Limit = Int where it >= 1, "must be at least 1"

pub type Verdict = fill(Number) | no_paint | several_paints | at_edge

// `paints` has the paint entries that the hole touches, in the palette's order.
pub data Hole { region: Region, paints: List<Number>, verdict: Verdict }

// An unpainted region that's too large for a hole, and touches paint. It's either a bare patch or
// background, which only the drawing's neighbors can tell. `paints` is as in a `Hole`.
pub data LargeGap { region: Region, paints: List<Number> }

// Both lists are in reading order. `holes` has every hole, whether it was filled or not.
pub data Gaps { holes: List<Hole>, large: List<LargeGap> }

fn is_hole(region: Region, limit: Limit) -> Bool {
  region.number == unpainted and region.pixels < limit
}

// A gap that has only ink around it is background.
fn is_large_gap(region: Region, paints: Set<Number>, limit: Limit) -> Bool {
  region.number == unpainted and region.pixels >= limit and paints.size > 0
}

fn verdict(region: Region, paints: Set<Number>) -> Verdict {
  claim every number: Number {
    (result == :fill(number))
      == (not region.is_at_edge and paints.has(number) and every other: Number {
        if paints.has(other) { other == number }
      })
  }

  if paints.size == 0 { return :no_paint }
  if paints.size > 1 { return :several_paints }

  // What's seen at the edge may be the tip of a larger area outside the frame.
  if region.is_at_edge { :at_edge } else { :fill(paints.keys()[0]) }
}

// If run `gap` is unpainted and run `other` is paint, that paint is in the set for the gap's
// region.
spec fn is_noted(
  drawing: Drawing,
  found: Regions,
  colors: Palette,
  paints: [Set<Number>],
  gap: Int,
  other: Int,
) -> Bool {
  number = drawing.runs[other].number
  if drawing.runs[gap].number == 0 and fill_rules.is_paint(colors, number) {
    paints[found.of_run[gap]].has(number)
  } else {
    true
  }
}

// Returns the paint entries that each region touches, for the unpainted regions only.
fn touching_paints(drawing: Drawing, found: Regions, colors: Palette) -> List<Set<Number>> {
  proved require found.of_run.size == drawing.runs.size
  proved require every index in found.of_run { index < found.all.size }
  claim result.size == found.all.size
  claim every index in 0..result.size {
    every number: Number {
      result[index].has(number)
        == (fill_rules.is_paint(colors, number)
          and fill_rules.gap_touches(drawing.runs, found.of_run, index, number))
    }
  }

  var paints = List.filled(found.all.size, Set<Number>())
  pairs = regions.touching_runs(drawing)
  for done, (i, j) in pairs {
    invariant every index in 0..paints.size {
      every number: Number {
        if paints[index].has(number) {
          fill_rules.is_paint(colors, number)
            and fill_rules.gap_touches(drawing.runs, found.of_run, index, number)
        }
      }
    }

    invariant every (a, b) in pairs[..done] {
      is_noted(drawing, found, colors, paints, a, b)
        and is_noted(drawing, found, colors, paints, b, a)
    }

    first = drawing.runs[i].number
    second = drawing.runs[j].number
    if first == unpainted and colors.is_paint(second) { paints[found.of_run[i]].add(second) }
    if second == unpainted and colors.is_paint(first) { paints[found.of_run[j]].add(first) }
  }

  paints
}

// `found` has the drawing's regions.
pub fn fill(edit drawing: Drawing, found: Regions, colors: Palette, limit: Limit) -> Gaps {
  proved require found.describes(drawing)
  claim fill_rules.keeps_the_artwork(old drawing, drawing)
  claim fill_rules.fills_the_safe_holes(old drawing, drawing, colors, limit)
  claim fill_rules.leaves_no_seam(old drawing, drawing, colors)
  claim gap_rules.lists_the_holes(old drawing, found, colors, limit, result.holes)
  claim gap_rules.tells_the_fills(old drawing, drawing, found, result.holes)
  claim gap_rules.lists_the_large_gaps(old drawing, found, colors, limit, result.large)

  paints = touching_paints(drawing, found, colors)
  spec original = drawing
  for i, index in found.of_run {
    invariant fill_rules.keeps_the_artwork(original, drawing)
    invariant every k in 0..i {
      every number: Number {
        if original.runs[k].number == 0 and number != 0 {
          (drawing.runs[k].number == number) == fill_rules.is_safe_fill(
            original,
            colors,
            limit,
            found.of_run,
            found.of_run[k],
            number,
          )
        }
      }
    }

    region = found.all[index]
    if is_hole(region, limit) and verdict(region, paints[index]) is :fill(number) {
      drawing.repaint(i, number)
    }
  }

  proof fill_rules.safe_fills_leave_no_seam(original, drawing, colors, limit, found.of_run)
  gaps = gaps_among(found.all, paints, limit)
  prove every index in 0..paints.size {
    (paints[index].size > 0) == any number: u16 { paints[index].has(number) }
  } by {
    prove if paints[index].size > 0 { paints[index].has(paints[index].keys()[0]) }
  }

  prove every index, region in found.all {
    is_large_gap(region, paints[index], limit)
      == gap_rules.is_large_gap(original, found, colors, limit, index)
  }

  prove gap_rules.lists_the_holes(original, found, colors, limit, gaps.holes)
  proof gap_rules.fills_are_as_listed(original, drawing, found, colors, limit, gaps.holes)
  gaps
}

spec fn are_in_order(paints: Set<Number>, listed: [Number]) -> Bool {
  listed.size == paints.size
    and (every i in 1..listed.size { listed[i - 1] < listed[i] })
    and every number: Number { listed.has(number) == paints.has(number) }
}

fn in_order(paints: Set<Number>) -> List<Number> {
  claim are_in_order(paints, result)

  paints.keys().sorted()
}

fn gaps_among(all: [Region], paints: [Set<Number>], limit: Limit) -> Gaps {
  proved require paints.size == all.size
  claim result.holes.map(hole => hole.region)
    == all.filter(region => region.number == 0 and region.pixels < limit)
  claim every hole in result.holes {
    gap_rules.has_the_right_verdict(hole) and any index, region in all {
      region == hole.region and are_in_order(paints[index], hole.paints)
    }
  }

  claim every index, region in all {
    if is_large_gap(region, paints[index], limit) {
      any gap in result.large { gap.region == region }
    }
  }

  claim every gap in result.large {
    any index, region in all {
      region == gap.region
        and is_large_gap(region, paints[index], limit)
        and are_in_order(paints[index], gap.paints)
    }
  }

  var holes = List<Hole>(), large = List<LargeGap>()
  for index, region in all {
    if is_hole(region, limit) {
      holes.push(Hole {
        region,
        paints: in_order(paints[index]),
        verdict: verdict(region, paints[index]),
      })
    } else if is_large_gap(region, paints[index], limit) {
      large.push(LargeGap { region, paints: in_order(paints[index]) })
    }
  }

  Gaps { holes, large }
}
