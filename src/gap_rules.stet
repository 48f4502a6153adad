// What has to be reported of a drawing's unpainted regions, in the spec's terms. The claims in
// holes.stet and checker.stet hold the code to this, so it mustn't call their helpers. Throughout,
// `found` has the regions of the original's drawing.
part proofs/gap_rules

import ./fill_rules { gap_touches, is_paint, is_safe_fill }
import ./holes { LargeGap, Hole }
import ./palette { Number, Palette }
import ./pixels { Frame, all_pixels, count_below, frame, number_at }
import ./regions { Region, Regions, are_regions, pixels_labeled, reaches_edge }
import ./shot { Drawing }
import ./timing { Hold }

// `paints` has each paint entry that the region touches, once and in order, and nothing else.
pub spec fn are_its_paints(
  drawing: Drawing,
  found: Regions,
  colors: Palette,
  index: Int,
  paints: [Number],
) -> Bool {
  (every i in 1..paints.size { paints[i - 1] < paints[i] }) and every number: u16 {
    paints.has(number)
      == (is_paint(colors, number) and gap_touches(drawing.runs, found.of_run, index, number))
  }
}

pub spec fn has_the_right_verdict(hole: Hole) -> Bool {
  match hole.verdict {
    :no_paint => hole.paints.size == 0
    :several_paints => hole.paints.size > 1
    :at_edge => hole.paints.size == 1 and hole.region.is_at_edge
    :fill(number) =>
      hole.paints.size == 1 and hole.paints[0] == number and not hole.region.is_at_edge
  }
}

// `holes` are the unpainted regions below the limit, each once and in order, and truly described.
pub spec fn lists_the_holes(
  drawing: Drawing,
  found: Regions,
  colors: Palette,
  limit: Int,
  holes: [Hole],
) -> Bool {
  opaque
  holes.map(hole => hole.region)
      == found.all.filter(region => region.number == 0 and region.pixels < limit)
    and every hole in holes {
      has_the_right_verdict(hole) and any index, region in found.all {
        region == hole.region and are_its_paints(drawing, found, colors, index, hole.paints)
      }
    }
}

// A run has changed if, and only if, its hole is said to be filled, and it has the entry named.
pub spec fn tells_the_fills(
  original: Drawing,
  filled: Drawing,
  found: Regions,
  holes: [Hole],
) -> Bool {
  opaque
  found.describes(original)
    and filled.runs.size == original.runs.size
    and every i, run in original.runs {
      region = found.all[found.of_run[i]]
      now = filled.runs[i].number
      (now == run.number or any hole in holes { hole.region == region }) and every hole in holes {
        if hole.region == region {
          if hole.verdict is :fill(number) { now == number and now != 0 } else { now == 0 }
        }
      }
    }
}

// The region is unpainted and too large for a hole, and touches paint.
pub spec fn is_large_gap(
  drawing: Drawing,
  found: Regions,
  colors: Palette,
  limit: Int,
  index: Int,
) -> Bool {
  0 <= index < found.all.size
    and found.all[index].number == 0
    and found.all[index].pixels >= limit
    and any number: u16 {
      is_paint(colors, number) and gap_touches(drawing.runs, found.of_run, index, number)
    }
}

// `gaps` are the large ones, truly described.
pub spec fn lists_the_large_gaps(
  drawing: Drawing,
  found: Regions,
  colors: Palette,
  limit: Int,
  gaps: [LargeGap],
) -> Bool {
  opaque
  (every index, region in found.all {
    if is_large_gap(drawing, found, colors, limit, index) {
      any gap in gaps { gap.region == region }
    }
  })
    and every gap in gaps {
      any index, region in found.all {
        region == gap.region
          and is_large_gap(drawing, found, colors, limit, index)
          and are_its_paints(drawing, found, colors, index, gap.paints)
      }
    }
}

// A drawing's two neighbors, in the copy.
pub spec data Sides { before: Drawing, after: Drawing }

// Returns none if the hold lacks a neighbor.
pub spec fn sides(filled: [Drawing], hold: Hold) -> Sides? {
  if not 0 < hold.first <= hold.last < filled.size - 1 { return none }
  Sides { before: filled[hold.first - 1], after: filled[hold.last + 1] }
}

pub spec fn Sides.have_paint(self, colors: Palette, pixel: Int) -> Bool {
  is_paint(colors, number_at(@before, pixel)) and is_paint(colors, number_at(@after, pixel))
}

// More than half of the region's pixels have paint in both neighbors.
pub spec fn Sides.paint_most_of(self, picture: Frame, index: Int, colors: Palette) -> Bool {
  opaque
  2 * count_below(
    all_pixels,
    pixel => picture.region_at(pixel) == index and @have_paint(colors, pixel),
  ) > picture.size(index)
}

pub spec fn is_background(picture: Frame, index: Int, around: Sides?, colors: Palette) -> Bool {
  picture.found.all.get(index) is some(region)
    and region.is_at_edge
    and not (around is some(pair) and pair.paint_most_of(picture, index, colors))
}

pub spec fn is_bare(
  drawing: Drawing,
  found: Regions,
  around: Sides?,
  colors: Palette,
  limit: Int,
  index: Int,
) -> Bool {
  is_large_gap(drawing, found, colors, limit, index)
    and not is_background(frame(drawing, found), index, around, colors)
}

// One of `others` has the region's entry, size and first pixel. It may be from another drawing of
// the same hold, whose runs are split differently.
pub spec fn is_among(region: Region, others: [Region]) -> Bool {
  any other in others {
    other.number == region.number
      and other.pixels == region.pixels
      and other.first.left == region.first.left
      and other.first.y == region.first.y
  }
}

// `patches` are the bare regions that aren't `hinted`, truly described.
pub spec fn lists_the_bare_patches(
  drawing: Drawing,
  found: Regions,
  around: Sides?,
  colors: Palette,
  limit: Int,
  hinted: [Region],
  patches: [LargeGap],
) -> Bool {
  opaque
  (every index, region in found.all {
    if is_bare(drawing, found, around, colors, limit, index) and not is_among(region, hinted) {
      any patch in patches { patch.region == region }
    }
  })
    and every patch in patches {
      not is_among(patch.region, hinted) and any index, region in found.all {
        region == patch.region
          and is_bare(drawing, found, around, colors, limit, index)
          and are_its_paints(drawing, found, colors, index, patch.paints)
      }
    }
}

// Whatever is still unpainted is at least as large as the limit, and reaches the edge or touches no
// paint. It doesn't mention the findings, so that it can't share a mistake with them. It allows any
// large gap at the edge, and it's `lists_the_bare_patches` that says which of those are listed.
pub spec fn leaves_no_hole_or_inner_bare_patch(
  original: Drawing,
  filled: Drawing,
  colors: Palette,
  limit: Int,
) -> Bool {
  opaque
  filled.runs.size == original.runs.size and any labels: [Int] {
    are_regions(original.runs, labels) and every i, run in filled.runs {
      if run.number == 0 {
        pixels_labeled(original.runs, labels, labels[i]) >= limit
          and (reaches_edge(original, labels, labels[i]) or every other in original.runs {
            not (original.runs[i].touches(other) and is_paint(colors, other.number))
          })
      }
    }
  }
}
