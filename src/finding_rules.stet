// What a whole check has to find, which gathers the other rules. The claims in checker.stet and
// main.stet hold the code to this, so it mustn't call their helpers.
import ./checker { Findings }
import ./follow_rules
import ./gap_rules { Sides }
import ./hint_rules { is_real }
import ./palette { Palette }
import ./pixels { Frame, frames }
import ./regions { Regions }
import ./shot { Shot }
import ./slip_rules
import ./timing { Slot }

// All that the findings are judged by: the original, the copy and the options of the check.
pub spec data Facts { original: [Frame], filled: [Frame], colors: Palette, limit: Int, reach: Int? }

// The findings are right for every drawing. The three lists only give the regions and holds names.
pub spec fn are_right(
  findings: [Findings],
  original: Shot,
  filled: Shot,
  limit: Int,
  reach: Int?,
) -> Bool {
  findings.size == original.drawings.size and any original_regions: List<Regions> {
    any filled_regions: List<Regions> {
      any slots: List<Slot> {
        facts = Facts {
          original: frames(original.drawings, original_regions),
          filled: frames(filled.drawings, filled_regions),
          colors: original.palette,
          limit,
          reach,
        }

        regions.are_of(original_regions, original.drawings)
          and regions.are_of(filled_regions, filled.drawings)
          and timing.are_of(slots, original.drawings, filled.drawings)
          and every i, each in findings { facts.are_told_by(each, slots[i]) }
      }
    }
  }
}

// The findings are right for the drawing in this slot.
pub spec fn Facts.are_told_by(self, findings: Findings, slot: Slot) -> Bool {
  slot.index < min(@original.size, @filled.size)
    and @gaps_are_told_by(findings, slot)
    and @colors_are_told_by(findings, slot)
    and @moves_are_told_by(findings, slot)
}

pub spec fn Facts.sides(self, slot: Slot) -> Sides? {
  gap_rules.sides(@filled.map(each => each.drawing), slot.hold)
}

// The findings tell of the original's unpainted regions, and of the fills that make it the copy.
pub spec fn Facts.gaps_are_told_by(self, findings: Findings, slot: Slot) -> Bool {
  opaque
  Frame { drawing, found } = @original.get(slot.index) else return false
  filled = @filled.get(slot.index) else return false
  Findings { holes, bare, in_place, followed } = findings
  hinted = in_place.map(hint => hint.here) + followed.map(hint => hint.here)
  gap_rules.lists_the_holes(drawing, found, @colors, @limit, holes)
    and gap_rules.tells_the_fills(drawing, filled.drawing, found, holes)
    and gap_rules.lists_the_bare_patches(
      drawing,
      found,
      @sides(slot),
      @colors,
      @limit,
      hinted,
      bare,
    )
}

// Each in-place hint is true of the copy or of the original. None that either calls for is missing,
// and nor is any slip.
pub spec fn Facts.colors_are_told_by(self, findings: Findings, slot: Slot) -> Bool {
  opaque
  hints = findings.in_place
  in_copy = Slot { ..slot, stand_in: slot.hold.first }
  (every hint in hints {
    is_real(hint, @filled, @colors, in_copy) or is_real(hint, @original, @colors, slot)
  })
    and hint_rules.lists_the_recolored(hints, @filled, @colors, slot.index)
    and hint_rules.lists_the_lost(hints, @filled, @colors, slot.hold, slot.hold.first)
    and hint_rules.tells_of_the_original(hints, @original, @filled, @colors, slot)
    and slip_rules.lists_the_slips(hints, @original, @filled, @colors, slot.index)
}

// Without a reach, or a neighbor on each side, there are no `follow` hints.
pub spec fn Facts.moves_are_told_by(self, findings: Findings, slot: Slot) -> Bool {
  opaque
  if @reach is some(reach)
      and follow_rules.scene(@original, slot, @colors, @limit, reach) is some(view) {
    slot.hold.first < @filled.size
      and view.reaches_the_list(findings.followed, findings.in_place, @filled[slot.hold.first])
  } else {
    findings.followed.size == 0
  }
}
