// How the claims of the separate checks add up to the claims in checker.stet.
part of checker

spec fn are_the_gaps(
  gaps: Gaps,
  original: Frame,
  filled: Drawing,
  colors: Palette,
  limit: Int,
) -> Bool {
  Frame { drawing, found } = original
  gap_rules.lists_the_holes(drawing, found, colors, limit, gaps.holes)
    and gap_rules.tells_the_fills(drawing, filled, found, gaps.holes)
    and gap_rules.lists_the_large_gaps(drawing, found, colors, limit, gaps.large)
}

spec fn Findings.come_from(self, holes: [Hole], bare: [LargeGap]) -> Bool {
  opaque
  hinted = @in_place.map(hint => hint.here) + @followed.map(hint => hint.here)
  @holes == holes
    and (every patch in @bare {
      bare.has(patch) and not gap_rules.is_among(patch.region, hinted)
    })
    and every patch in bare { gap_rules.is_among(patch.region, hinted) or @bare.has(patch) }
}

proof fn gaps_reach_the_findings(
  findings: Findings,
  gaps: Gaps,
  bare: [LargeGap],
  original: Frame,
  filled: Drawing,
  around: Sides?,
  colors: Palette,
  limit: Int,
) {
  require original.is_true(), fill_rules.keeps_the_artwork(original.drawing, filled)
  require are_the_gaps(gaps, original, filled, colors, limit), findings.come_from(gaps.holes, bare)
  require background.are_left(bare, gaps.large, original, around, colors)
  claim findings.tell_the_gaps(original, filled, around, colors, limit)
  claim if findings.are_all_filled() {
    gap_rules.leaves_no_hole_or_inner_bare_patch(original.drawing, filled, colors, limit)
  }

  if findings.are_all_filled() {
    gap_rules.nothing_is_left(
      original.drawing, filled, original.found, around, colors, limit, gaps.holes, bare,
    )
  }
}

proof fn hints_reach_the_findings(
  findings: Findings,
  in_copy: List<InPlaceHint>,
  in_original: List<InPlaceHint>,
  original: [Frame],
  filled: [Frame],
  colors: Palette,
  slot: Slot,
) {
  spec (drawing, hold) = (slot.index, slot.hold)

  require filled.size == original.size,
    hold.first <= slot.stand_in <= drawing <= hold.last < original.size
  require every i in hold.first..hold.last {
    timing.are_alike(filled[i].drawing, filled[i + 1].drawing)
  }

  require every i, each in original {
    each.is_true()
      and filled[i].is_true()
      and fill_rules.keeps_the_artwork(each.drawing, filled[i].drawing)
  }

  require gap_rules.tells_the_fills(
    original[drawing].drawing,
    filled[drawing].drawing,
    original[drawing].found,
    findings.holes,
  )
  require hint_rules.are_the_hints(in_copy, filled, colors, slot.in_copy())
  require hint_rules.are_the_hints(in_original, original, colors, slot)
  require hidden_hints.are_merged(findings.in_place, in_copy, in_original, filled, slot)

  claim findings.give_the_hints(original, filled, colors, slot)

  // Without this, the prover takes seconds to find which list of hints is meant.
  hint_rules.original_is_told(in_original, findings.in_place, original, filled, colors, slot)
  if drawing > 0 {
    prove every index, patch in original[drawing - 1].found.all {
      every wrong: u16 {
        if slip_rules.is_slip(original, colors, drawing, index, wrong) {
          slip_rules.is_listed(findings.in_place, original, filled, drawing, patch, wrong)
        }
      }
    } by {
      slip_rules.slip_is_shown_once(original, filled, colors, drawing, index, wrong)
      pixel = pixels.start(patch.first)
      if pixels.number_at(filled[drawing].drawing, pixel) != patch.number {
        slip_rules.slip_is_hinted(in_original, original, colors, drawing, hold, index, wrong)
        paint_stays(original[drawing - 1], filled[drawing - 1], pixel)
        no_fill_splits_a_region(original[drawing], filled[drawing], findings.holes, pixel)
      }
    }
  }
}

proof fn following_reaches_the_findings(
  findings: Findings,
  hints: List<FollowHint>,
  original: [Frame],
  filled: [Frame],
  colors: Palette,
  limit: Int,
  reach: Reach?,
  slot: Slot,
) {
  spec hold = slot.hold

  require hold.first < filled.size, every each in original { each.is_true() }
  require if reach is some(distance) {
    follow_rules.are_the_hints(hints, follow_rules.scene(original, slot, colors, limit, distance))
  } else {
    hints.size == 0
  }

  require follow_rules.lose_nothing(findings.followed, hints, findings.in_place, filled[hold.first])

  claim findings.follow_what_moves(original, filled, colors, limit, reach, slot)

  if reach is some(distance)
      and follow_rules.scene(original, slot, colors, limit, distance) is some(view) {
    follow_rules.hints_reach_the_list(
      view,
      hints,
      findings.followed,
      findings.in_place,
      filled[hold.first],
    )
  }
}

proof fn no_fill_splits_a_region(original: Frame, filled: Frame, holes: [Hole], pixel: Int) {
  require original.is_true(),
    filled.is_true(),
    fill_rules.keeps_the_artwork(original.drawing, filled.drawing)
  require gap_rules.tells_the_fills(original.drawing, filled.drawing, original.found, holes)
  require 0 <= pixel < pixels.all_pixels, original.region_at(pixel) >= 0
  claim original.found.all.get(original.region_at(pixel)) is some(region)
    and filled.region_at(pixel) == filled.region_at(pixels.start(region.first))

  index = original.region_at(pixel)
  runs = original.drawing.runs
  number = filled.drawing.runs[pixels.run_at(runs, pixel)].number
  prove every i in 0..runs.size {
    if original.found.of_run[i] == index { filled.drawing.runs[i].number == number }
  }

  pixels.runs_are_apart(filled.drawing.runs)
  prove every other in 0..pixels.all_pixels {
    if original.region_at(other) == index {
      pixels.is_in(other, filled.drawing.runs[pixels.run_at(runs, other)])
    }
  }

  slip_rules.stays_in_one_piece(original, index, filled, number)
}

proof fn paint_stays(original: Frame, filled: Frame, pixel: Int) {
  require original.is_true(),
    filled.is_true(),
    fill_rules.keeps_the_artwork(original.drawing, filled.drawing)
  require 0 <= pixel < pixels.all_pixels
  claim if original.found.all.get(original.region_at(pixel)) is some(region) {
    filled.found.all.get(filled.region_at(pixel)) is some(now)
      and now.number == pixels.number_at(filled.drawing, pixel)
      and (region.number == 0 or now.number == region.number)
  }

  fill_rules.pixel_stays(original.drawing, filled.drawing, pixel)
}
