// Runs the checks over a whole shot.
part proofs/checker

import ./background
import ./changes { InPlaceHint }
import ./fill_rules
import ./follow_rules
import ./following { FollowHint, Reach }
import ./gap_rules { Sides, sides }
import ./hidden_hints
import ./hint_rules { is_real }
import ./holes { LargeGap, Gaps, Hole, Limit }
import ./palette { Palette }
import ./pixels { Frame, frames }
import ./regions { Regions }
import ./repeated_hints
import ./shot { Drawing, Shot }
import ./slip_rules
import ./timing { Slot }
import ./versions { Version }

// What was found in one drawing.
pub data Findings {
  holes: List<Hole>,
  bare: List<LargeGap>,
  in_place: List<InPlaceHint>,
  followed: List<FollowHint>,
}

pub fn Findings.filled_count(self) -> Int { @holes.count(hole => hole.verdict is :fill(_)) }

pub spec fn Findings.are_all_filled(self) -> Bool {
  @bare.size == 0
    and @in_place.size == 0
    and @followed.size == 0
    and every hole in @holes { hole.verdict is :fill(_) }
}

// How many places are left for the painter to look at.
pub fn Findings.open_count(self) -> Int {
  claim result >= 0 and (result == 0) == @are_all_filled()

  @holes.size - @filled_count() + @bare.size + @in_place.size + @followed.size
}

// The findings tell of the unpainted regions of `original`, and of the fills that make it `filled`.
pub spec fn Findings.tell_the_gaps(
  self,
  original: Frame,
  filled: Drawing,
  around: Sides?,
  colors: Palette,
  limit: Int,
) -> Bool {
  opaque
  Frame { drawing, found } = original
  hinted = @in_place.map(hint => hint.here) + @followed.map(hint => hint.here)
  gap_rules.lists_the_holes(drawing, found, colors, limit, @holes)
    and gap_rules.tells_the_fills(drawing, filled, found, @holes)
    and gap_rules.lists_the_bare_patches(drawing, found, around, colors, limit, hinted, @bare)
}

// Each hint is true of the copy or of the original. None that either calls for is missing, and nor
// is any slip.
pub spec fn Findings.give_the_hints(
  self,
  original: [Frame],
  filled: [Frame],
  colors: Palette,
  slot: Slot,
) -> Bool {
  opaque
  (every hint in @in_place {
    is_real(hint, filled, colors, Slot { ..slot, stand_in: slot.hold.first })
      or is_real(hint, original, colors, slot)
  })
    and hint_rules.lists_the_recolored(@in_place, filled, colors, slot.index)
    and hint_rules.lists_the_lost(@in_place, filled, colors, slot.hold, slot.hold.first)
    and hint_rules.tells_of_the_original(@in_place, original, filled, colors, slot)
    and slip_rules.lists_the_slips(@in_place, original, filled, colors, slot.index)
}

// Without a reach, or a neighbor on each side, there are no `follow` hints.
pub spec fn Findings.follow_what_moves(
  self,
  original: [Frame],
  filled: [Frame],
  colors: Palette,
  limit: Int,
  reach: Reach?,
  slot: Slot,
) -> Bool {
  opaque
  if reach is some(distance)
      and follow_rules.scene(original, slot, colors, limit, distance) is some(view) {
    slot.hold.first < filled.size
      and view.reaches_the_list(@followed, @in_place, filled[slot.hold.first])
  } else {
    @followed.size == 0
  }
}

pub spec fn Findings.are_right(
  self,
  original: [Frame],
  filled: [Frame],
  colors: Palette,
  limit: Int,
  reach: Reach?,
  slot: Slot,
  around: Sides?,
) -> Bool {
  slot.index < min(original.size, filled.size)
    and @tell_the_gaps(original[slot.index], filled[slot.index].drawing, around, colors, limit)
    and @give_the_hints(original, filled, colors, slot)
    and @follow_what_moves(original, filled, colors, limit, reach, slot)
}

// The findings are right for every drawing. The lists only give the regions and holds names.
pub spec fn are_right(
  findings: [Findings],
  original: Shot,
  filled: Shot,
  limit: Int,
  reach: Reach?,
) -> Bool {
  findings.size == original.drawings.size and any original_regions: List<Regions> {
    any filled_regions: List<Regions> {
      any slots: List<Slot> {
        regions.are_of(original_regions, original.drawings)
          and regions.are_of(filled_regions, filled.drawings)
          and timing.are_of(slots, original.drawings, filled.drawings)
          and every i, each in findings {
            each.are_right(
              frames(original.drawings, original_regions),
              frames(filled.drawings, filled_regions),
              original.palette,
              limit,
              reach,
              slots[i],
              sides(filled.drawings, slots[i].hold),
            )
          }
      }
    }
  }
}

// Fills the safe holes, and returns the findings for each drawing. With a `reach`, it also follows
// what moves.
pub fn check(edit shot: Shot, limit: Limit, reach: Reach? = none) -> List<Findings> {
  claim fill_rules.is_filled_copy(old shot, shot, limit)
  claim are_right(result, old shot, shot, limit, reach)
  claim every i, before in (old shot).drawings {
    if result[i].are_all_filled() {
      gap_rules.leaves_no_hole_or_inner_bare_patch(before, shot.drawings[i], shot.palette, limit)
    }
  }

  original_drawings = copy shot.drawings
  original = Version(original_drawings)
  spec original_frames = original.frames()
  var gaps = List<Gaps>()
  for i, edit drawing in shot.drawings {
    invariant gaps.size == i and every k, each in gaps {
      are_the_gaps(each, original_frames[k], shot.drawings[k], shot.palette, limit)
    }

    gaps.push(holes.fill(edit drawing, original.found[i], shot.palette, limit))
  }

  // The original is compared by the copy's holds too.
  slots = timing.find_slots(original.drawings, shot.drawings)
  bare = background.leave_out(gaps, original, shot.drawings, slots, shot.palette)
  in_original = changes.find(original, slots, shot.palette)
  followed = match reach {
    some(distance) => following.find(original, slots, shot.palette, limit, distance)
    none => List.filled(shot.drawings.size, List<FollowHint>())
  }

  filled = original.into_copy(shot.drawings)

  // The list is about the copy, so a hint from the original is only added if a fill has hidden it.
  in_copy = changes.find(filled, slots.map(slot => slot.in_copy()), shot.palette)
  in_place = List.filled_by(
    shot.drawings.size,
    i => hidden_hints.merge(in_copy[i], in_original[i], filled, slots[i]),
  )

  hints = List.filled_by(
    shot.drawings.size,
    i => repeated_hints.leave_out(followed[slots[i].stand_in], in_place[i], filled, slots[i].hold),
  )

  findings = List.filled_by(
    shot.drawings.size,
    i => findings_of(gaps[i].holes, bare[i], in_place[i], hints[i]),
  )
  prove every i, each in findings {
    each.are_right(
      original_frames,
      filled.frames(),
      shot.palette,
      limit,
      reach,
      slots[i],
      sides(shot.drawings, slots[i].hold),
    )
      and if each.are_all_filled() {
        gap_rules.leaves_no_hole_or_inner_bare_patch(
          original_frames[i].drawing,
          shot.drawings[i],
          shot.palette,
          limit,
        )
      }
  } by {
    gaps_reach_the_findings(
      each,
      gaps[i],
      bare[i],
      original_frames[i],
      shot.drawings[i],
      sides(shot.drawings, slots[i].hold),
      shot.palette,
      limit,
    )
    hints_reach_the_findings(
      each,
      in_copy[i],
      in_original[i],
      original_frames,
      filled.frames(),
      shot.palette,
      slots[i],
    )
    following_reaches_the_findings(
      each,
      followed[slots[i].stand_in],
      original_frames,
      filled.frames(),
      shot.palette,
      limit,
      reach,
      slots[i],
    )
  }

  findings
}

// A bare patch is left out if a hint already says that it's unpainted. Filling doesn't change
// such a region, so it's the same in both lists, but the hint may be from another drawing of the
// hold.
fn findings_of(
  holes: List<Hole>,
  patches: [LargeGap],
  in_place: List<InPlaceHint>,
  followed: List<FollowHint>,
) -> Findings {
  claim result.come_from(holes, patches)
    and result.in_place == in_place
    and result.followed == followed

  hinted = Set.of(in_place.map(hint => hint.here.key()) + followed.map(hint => hint.here.key()))
  bare = patches.filter(patch => not hinted.has(patch.region.key()))
  Findings { holes, bare, in_place: in_place, followed }
}
