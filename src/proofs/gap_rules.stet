// What follows from listing the holes and bare patches truly.
part of gap_rules

pub proof fn nothing_is_left(
  original: Drawing,
  filled: Drawing,
  found: Regions,
  around: Sides?,
  colors: Palette,
  limit: Int,
  holes: [Hole],
  patches: [LargeGap],
) {
  require found.describes(original), fill_rules.keeps_the_artwork(original, filled)
  require lists_the_holes(original, found, colors, limit, holes),
    tells_the_fills(original, filled, found, holes)
  require lists_the_bare_patches(original, found, around, colors, limit, [], patches)
  require patches.size == 0, every hole in holes { hole.verdict is :fill(_) }
  claim leaves_no_hole_or_inner_bare_patch(original, filled, colors, limit)

  prove every region in found.all {
    if region.number == 0 and region.pixels < limit {
      any hole in holes { hole.region == region }
    }
  }

  prove every i, run in filled.runs {
    if run.number == 0 {
      found.all[found.of_run[i]].pixels >= limit
        and not is_bare(original, found, around, colors, limit, found.of_run[i])
    }
  }
}

// Since the fills are the safe ones and the holes are truly described, the two agree.
pub proof fn fills_are_as_listed(
  original: Drawing,
  filled: Drawing,
  found: Regions,
  colors: Palette,
  limit: Int,
  holes: [Hole],
) {
  require found.describes(original), fill_rules.keeps_the_artwork(original, filled)
  require fill_rules.fills_by_labels(original, filled, colors, limit, found.of_run)
  require lists_the_holes(original, found, colors, limit, holes)
  claim tells_the_fills(original, filled, found, holes)

  regions.regions_differ(original, found)
  prove every index, region in found.all {
    every hole in holes {
      if hole.region == region {
        region.number == 0 and every number: u16 {
          (hole.verdict == :fill(number))
            == is_safe_fill(original, colors, limit, found.of_run, index, number)
        }
      }
    }
  } by {
    verdict_is_safe(original, found, colors, limit, index, hole)
  }
}

proof fn verdict_is_safe(
  drawing: Drawing,
  found: Regions,
  colors: Palette,
  limit: Int,
  index: Int,
  hole: Hole,
) {
  require found.describes(drawing), 0 <= index < found.all.size, hole.region == found.all[index]
  require hole.region.pixels < limit, has_the_right_verdict(hole)
  require are_its_paints(drawing, found, colors, index, hole.paints)
  claim every number: u16 {
    (hole.verdict == :fill(number))
      == is_safe_fill(drawing, colors, limit, found.of_run, index, number)
  }

  prove if hole.paints.size > 0 { hole.paints.has(hole.paints[0]) }
  prove if hole.paints.size > 1 {
    hole.paints.has(hole.paints[1]) and hole.paints[0] != hole.paints[1]
  }
}
