// How the claims of the separate checks add up to the claims in checker.stet.
part of checker

import ../follow_rules
import ../hint_rules
import ../palette { Palette }
import ../pixels { Frame }
import ../shot { Drawing }
import ../slip_rules

spec fn are_the_gaps(
  gaps: Gaps,
  original: Frame,
  filled: Drawing,
  colors: Palette,
  limit: Int,
) -> Bool {
  Frame { drawing, found } = original
  gap_rules.lists_the_holes(drawing, found, colors, limit, gaps.holes)
    and gap_rules.tells_the_fills(drawing, filled, found, gaps.holes)
    and gap_rules.lists_the_large_gaps(drawing, found, colors, limit, gaps.large)
}

// The draft has all that the original calls for, and nothing that isn't true of it.
spec fn Draft.is_right(
  self,
  original: [Frame],
  filled: [Drawing],
  colors: Palette,
  limit: Int,
  reach: Int?,
) -> Bool {
  opaque
  Frame { drawing, found } = original.get(@slot.index) else return false
  around = gap_rules.sides(filled, @slot.hold)
  @slot.index < filled.size
    and gap_rules.lists_the_holes(drawing, found, colors, limit, @holes)
    and gap_rules.tells_the_fills(drawing, filled[@slot.index], found, @holes)
    and gap_rules.lists_the_bare_patches(drawing, found, around, colors, limit, [], @bare)
    and hint_rules.are_the_hints(@in_place, original, colors, @slot)
    and if reach is some(distance) {
      follow_rules.are_the_hints(
        @followed,
        follow_rules.scene(original, @slot, colors, limit, distance),
      )
    } else {
      @followed.size == 0
    }
}

// The findings have the copy's hints, and all of the draft but what another line tells of.
spec fn Draft.is_finished_as(
  self,
  findings: Findings,
  in_copy: [InPlaceHint],
  filled: [Frame],
) -> Bool {
  opaque
  Findings { holes, bare, in_place, followed } = findings
  hinted = in_place.map(hint => hint.here) + followed.map(hint => hint.here)
  holes == @holes
    and hidden_hints.are_merged(in_place, in_copy, @in_place, filled, @slot)
    and @slot.hold.first < filled.size
    and follow_rules.lose_nothing(followed, @followed, in_place, filled[@slot.hold.first])
    and (every patch in bare {
      @bare.has(patch) and not gap_rules.is_among(patch.region, hinted)
    })
    and every patch in @bare { gap_rules.is_among(patch.region, hinted) or bare.has(patch) }
}

// Both versions have their true regions, and the copy is the original with only gaps filled.
spec fn are_sound(facts: Facts, filled: [Drawing]) -> Bool {
  facts.original.size == filled.size
    and facts.filled.size == filled.size
    and every i, each in facts.original {
      each.is_true()
        and facts.filled[i].is_true()
        and facts.filled[i].drawing == filled[i]
        and fill_rules.keeps_the_artwork(each.drawing, filled[i])
    }
}

proof fn drafts_become_findings(
  drafts: [Draft],
  in_copy: [List<InPlaceHint>],
  findings: [Findings],
  facts: Facts,
  filled: [Drawing],
  slots: [Slot],
) {
  require are_sound(facts, filled), timing.fit(slots, filled.size)
  require drafts.size == slots.size, in_copy.size == slots.size, findings.size == slots.size
  require every i, slot in slots {
    drafts[i].slot == slot
      and drafts[i].is_right(facts.original, filled, facts.colors, facts.limit, facts.reach)
      and drafts[i].is_finished_as(findings[i], in_copy[i], facts.filled)
      and hint_rules.are_the_hints(in_copy[i], facts.filled, facts.colors, slot.in_copy())
      and every k in slot.hold.first..slot.hold.last {
        timing.are_the_same(filled[k], filled[k + 1])
      }
  }

  claim every i, each in findings {
    facts.are_told_by(each, slots[i])
      and if each.are_all_filled() {
        leaves_no_hole_or_inner_bare_patch(
          facts.original[i].drawing,
          filled[i],
          facts.colors,
          facts.limit,
        )
      }
  } by {
    gaps_reach_the_findings(drafts[i], in_copy[i], each, facts, filled)
    colors_reach_the_findings(drafts[i], in_copy[i], each, facts, filled)
    moves_reach_the_findings(drafts[i], in_copy[i], each, facts, filled)
  }
}

// All that's known of one drawing by the end of a check.
spec fn Draft.has_become(
  self,
  in_copy: [InPlaceHint],
  findings: Findings,
  facts: Facts,
  filled: [Drawing],
) -> Bool {
  are_sound(facts, filled)
    and @slot.hold.first <= @slot.stand_in <= @slot.index <= @slot.hold.last < filled.size
    and @is_right(facts.original, filled, facts.colors, facts.limit, facts.reach)
    and @is_finished_as(findings, in_copy, facts.filled)
}

proof fn gaps_reach_the_findings(
  draft: Draft,
  in_copy: [InPlaceHint],
  findings: Findings,
  facts: Facts,
  filled: [Drawing],
) {
  require draft.has_become(in_copy, findings, facts, filled)

  spec original = facts.original[draft.slot.index]
  spec drawing = filled[draft.slot.index]
  claim facts.gaps_are_told_by(findings, draft.slot)
  claim if findings.are_all_filled() {
    leaves_no_hole_or_inner_bare_patch(original.drawing, drawing, facts.colors, facts.limit)
  }

  around = gap_rules.sides(filled, draft.slot.hold)
  if findings.are_all_filled() {
    gap_rules.nothing_is_left(
      original.drawing, drawing, original.found, around, facts.colors, facts.limit, draft.holes,
      draft.bare,
    )
  }
}

proof fn colors_reach_the_findings(
  draft: Draft,
  in_copy: [InPlaceHint],
  findings: Findings,
  facts: Facts,
  drawings: [Drawing],
) {
  spec (original, filled, colors) = (facts.original, facts.filled, facts.colors)
  spec (slot, drawing, hold) = (draft.slot, draft.slot.index, draft.slot.hold)

  require draft.has_become(in_copy, findings, facts, drawings)
  require hint_rules.are_the_hints(in_copy, filled, colors, slot.in_copy())
  require every i in hold.first..hold.last { timing.are_the_same(drawings[i], drawings[i + 1]) }

  claim facts.colors_are_told_by(findings, slot)

  // Without this, the prover takes seconds to find which list of hints is meant.
  hint_rules.original_is_told(draft.in_place, findings.in_place, original, filled, colors, slot)
  if drawing > 0 {
    prove every index, patch in original[drawing - 1].found.all {
      every wrong: u16 {
        if slip_rules.is_slip(original, colors, drawing, index, wrong) {
          slip_rules.is_listed(findings.in_place, original, filled, drawing, patch, wrong)
        }
      }
    } by {
      slip_rules.slip_is_shown_once(original, filled, colors, drawing, index, wrong)
      pixel = pixels.start(patch.first)
      if pixels.number_at(filled[drawing].drawing, pixel) != patch.number {
        slip_rules.slip_is_hinted(draft.in_place, original, colors, drawing, hold, index, wrong)
        paint_stays(original[drawing - 1], filled[drawing - 1], pixel)
        no_fill_splits_a_region(original[drawing], filled[drawing], findings.holes, pixel)
      }
    }
  }
}

proof fn moves_reach_the_findings(
  draft: Draft,
  in_copy: [InPlaceHint],
  findings: Findings,
  facts: Facts,
  filled: [Drawing],
) {
  require draft.has_become(in_copy, findings, facts, filled)
  claim facts.moves_are_told_by(findings, draft.slot)

  if facts.reach is some(reach)
      and follow_rules.scene(facts.original, draft.slot, facts.colors, facts.limit, reach)
        is some(view) {
    follow_rules.hints_reach_the_list(
      view,
      draft.followed,
      findings.followed,
      findings.in_place,
      facts.filled[draft.slot.hold.first],
    )
  }
}

proof fn no_fill_splits_a_region(original: Frame, filled: Frame, holes: [Hole], pixel: Int) {
  require original.is_true(),
    filled.is_true(),
    fill_rules.keeps_the_artwork(original.drawing, filled.drawing)
  require gap_rules.tells_the_fills(original.drawing, filled.drawing, original.found, holes)
  require 0 <= pixel < pixels.all_pixels, original.region_at(pixel) >= 0
  claim original.found.all.get(original.region_at(pixel)) is some(region)
    and filled.region_at(pixel) == filled.region_at(pixels.start(region.first))

  index = original.region_at(pixel)
  runs = original.drawing.runs
  number = filled.drawing.runs[pixels.run_at(runs, pixel)].number
  prove every i in 0..runs.size {
    if original.found.of_run[i] == index { filled.drawing.runs[i].number == number }
  }

  pixels.runs_are_apart(filled.drawing.runs)
  prove every other in 0..pixels.all_pixels {
    if original.region_at(other) == index {
      pixels.is_in(other, filled.drawing.runs[pixels.run_at(runs, other)])
    }
  }

  slip_rules.stays_in_one_piece(original, index, filled, number)
}

proof fn paint_stays(original: Frame, filled: Frame, pixel: Int) {
  require original.is_true(),
    filled.is_true(),
    fill_rules.keeps_the_artwork(original.drawing, filled.drawing)
  require 0 <= pixel < pixels.all_pixels
  claim if original.found.all.get(original.region_at(pixel)) is some(region) {
    filled.found.all.get(filled.region_at(pixel)) is some(now)
      and now.number == pixels.number_at(filled.drawing, pixel)
      and (region.number == 0 or now.number == region.number)
  }

  fill_rules.pixel_stays(original.drawing, filled.drawing, pixel)
}
