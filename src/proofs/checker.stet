// How the claims of the separate checks add up to the claims in checker.stet.
part of checker

spec fn are_the_gaps(
  gaps: Gaps,
  before: Frame,
  after: Drawing,
  colors: Palette,
  limit: Int,
) -> Bool {
  Frame { drawing, found } = before
  gap_rules.lists_the_holes(drawing, found, colors, limit, gaps.holes)
    and gap_rules.tells_the_fills(drawing, after, found, gaps.holes)
    and gap_rules.lists_the_bare_patches(drawing, found, colors, limit, [], gaps.bare)
}

spec fn Findings.come_from(self, gaps: Gaps) -> Bool {
  opaque
  hinted = @suspects.map(suspect => suspect.here)
  @holes == gaps.holes
    and (every patch in @bare { gaps.bare.has(patch) and not hinted.has(patch.region) })
    and every patch in gaps.bare { hinted.has(patch.region) or @bare.has(patch) }
}

proof fn gaps_reach_the_findings(
  findings: Findings,
  gaps: Gaps,
  before: Frame,
  after: Drawing,
  colors: Palette,
  limit: Int,
) {
  require before.is_true(), fill_rules.keeps_the_artwork(before.drawing, after)
  require are_the_gaps(gaps, before, after, colors, limit), findings.come_from(gaps)
  claim findings.tell_the_gaps(before, after, colors, limit)
  claim if findings.are_all_filled() {
    gap_rules.leaves_only_background(before.drawing, after, colors, limit)
  }

  if findings.are_all_filled() {
    gap_rules.nothing_is_left(
      before.drawing, after, before.found, colors, limit, gaps.holes, gaps.bare,
    )
  }
}

proof fn hints_reach_the_findings(
  findings: Findings,
  hints: [Suspect],
  slipped: [slips.Slip],
  original: [Frame],
  filled: [Frame],
  colors: Palette,
  drawing: Int,
) {
  require filled.size == original.size, 0 <= drawing < original.size
  require every i, each in original {
    each.is_true()
      and filled[i].is_true()
      and fill_rules.keeps_the_artwork(each.drawing, filled[i].drawing)
  }

  require hint_rules.lists_the_recolored(hints, filled, colors, drawing)
  require hint_rules.lists_the_lost(hints, filled, colors, drawing)
  require every suspect in hints { is_real(suspect, filled, colors, drawing) }
  require slips.are_the_slips(slipped, original, colors, drawing)
  require slips.are_added(hints, slipped, findings.suspects, filled, drawing)
  claim findings.give_the_hints(original, filled, colors, drawing)

  if drawing > 0 {
    prove every index, patch in original[drawing - 1].found.all {
      every wrong: u16 {
        if slip_rules.is_slip(original, colors, drawing, index, wrong) {
          slip_rules.is_listed(findings.suspects, original, filled, drawing, patch, wrong)
        }
      }
    } by {
      slip_rules.slip_shows(original, colors, drawing, index, wrong)
      pixel = pixels.start(patch.first)
      paint_stays(original[drawing - 1], filled[drawing - 1], pixel)
    }
  }
}

proof fn paint_stays(before: Frame, after: Frame, pixel: Int) {
  require before.is_true(),
    after.is_true(),
    fill_rules.keeps_the_artwork(before.drawing, after.drawing)
  require 0 <= pixel < pixels.all_pixels
  claim if before.found.all.get(before.region_at(pixel)) is some(region) {
    after.found.all.get(after.region_at(pixel)) is some(now)
      and now.number == pixels.number_at(after.drawing, pixel)
      and (region.number == 0 or now.number == region.number)
  }

  pixels.runs_are_apart(after.drawing.runs)
  prove if pixels.run_at(before.drawing.runs, pixel) >= 0 {
    pixels.is_in(pixel, after.drawing.runs[pixels.run_at(before.drawing.runs, pixel)])
  }
}
