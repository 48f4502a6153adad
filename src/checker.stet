// Runs the checks over a whole shot. It fills the safe holes, drafts each drawing's findings from
// the original, and then finishes them by what the copy shows.
part proofs/checker

import ./background
import ./changes { InPlaceHint }
import ./fill_rules
import ./finding_rules { Facts }
import ./following { FollowHint, Reach }
import ./gap_rules { leaves_no_hole_or_inner_bare_patch }
import ./hidden_hints
import ./holes { Gaps, Hole, LargeGap, Limit }
import ./repeated_hints
import ./shot { Shot }
import ./timing { Slot }
import ./versions { Version }

// What was found in one drawing. `bare` has the large gaps that aren't background, unless a hint
// already tells of them.
pub data Findings {
  holes: List<Hole>,
  bare: List<LargeGap>,
  in_place: List<InPlaceHint>,
  followed: List<FollowHint>,
}

pub fn Findings.filled_count(self) -> Int { @holes.count(hole => hole.verdict is :fill(_)) }

pub spec fn Findings.are_all_filled(self) -> Bool {
  @bare.size == 0
    and @in_place.size == 0
    and @followed.size == 0
    and every hole in @holes { hole.verdict is :fill(_) }
}

// How many places are left for the painter to look at.
pub fn Findings.open_count(self) -> Int {
  claim result >= 0 and (result == 0) == @are_all_filled()

  @holes.size - @filled_count() + @bare.size + @in_place.size + @followed.size
}

// Fills the safe holes, and returns the findings for each drawing. With a `reach`, it also follows
// what moves.
pub fn check(edit shot: Shot, limit: Limit, reach: Reach? = none) -> List<Findings> {
  claim fill_rules.is_filled_copy(old shot, shot, limit)
  claim finding_rules.are_right(result, old shot, shot, limit, reach)
  claim every i, drawing in (old shot).drawings {
    if result[i].are_all_filled() {
      leaves_no_hole_or_inner_bare_patch(drawing, shot.drawings[i], shot.palette, limit)
    }
  }

  original_drawings = copy shot.drawings
  original = Version(original_drawings)
  gaps = fill_holes(edit shot, original, limit)
  slots = timing.find_slots(original.drawings, shot.drawings)
  drafts = draft_all(gaps, original, shot, slots, limit, reach)
  spec original_frames = original.frames()

  filled = original.into_copy(shot.drawings)
  in_copy = changes.find(filled, slots.map(slot => slot.in_copy()), shot.palette)
  spec facts = Facts {
    original: original_frames,
    filled: filled.frames(),
    colors: shot.palette,
    limit,
    reach,
  }

  spec drafted = drafts
  findings = finish_all(drafts, in_copy, filled)
  proof drafts_become_findings(drafted, in_copy, findings, facts, shot.drawings, slots)
  findings
}

// Turns `shot` into the copy, and returns each drawing's gaps.
fn fill_holes(edit shot: Shot, original: Version, limit: Limit) -> List<Gaps> {
  proved require original.drawings == shot.drawings
  claim fill_rules.is_filled_copy(old shot, shot, limit), identical(shot.palette, old shot.palette)
  claim result.size == shot.drawings.size and every i, gaps in result {
    are_the_gaps(gaps, original.frame(i), shot.drawings[i], shot.palette, limit)
  }

  var all = List<Gaps>()
  for i, edit drawing in shot.drawings {
    invariant all.size == i and every k, gaps in all {
      are_the_gaps(gaps, original.frame(k), shot.drawings[k], shot.palette, limit)
    }

    all.push(holes.fill(edit drawing, original.found[i], shot.palette, limit))
  }

  all
}

// What the original shows of one drawing. Some of these may tell of the same mistake.
data Draft {
  slot: Slot,
  holes: List<Hole>,
  bare: List<LargeGap>,
  in_place: List<InPlaceHint>,
  followed: List<FollowHint>,
}

// `filled` is the copy, whose paint tells a bare patch from the background.
fn draft_all(
  take gaps: List<Gaps>,
  original: Version,
  filled: Shot,
  slots: [Slot],
  limit: Limit,
  reach: Reach?,
) -> List<Draft> {
  proved require timing.fit(slots, gaps.size)
  proved require original.drawings.size == gaps.size, filled.drawings.size == gaps.size
  proved require every i, each in gaps {
    are_the_gaps(each, original.frame(i), filled.drawings[i], filled.palette, limit)
  }

  claim result.size == slots.size and every i, draft in result {
    draft.slot == slots[i]
      and draft.is_right(original.frames(), filled.drawings, filled.palette, limit, reach)
  }

  bare = background.leave_out(gaps, original, filled.drawings, slots, filled.palette)
  in_place = changes.find(original, slots, filled.palette)
  followed = match reach {
    some(distance) => following.find(original, slots, filled.palette, limit, distance)
    none => List.filled(slots.size, List<FollowHint>())
  }

  var drafts = List<Draft>()
  for i, each in take gaps {
    slot = slots[i]
    draft = Draft {
      slot,
      holes: each.holes,
      bare: bare[i],
      in_place: in_place[i],
      followed: followed[slot.stand_in],
    }

    // No hint has taken the place of a bare patch yet.
    prove gap_rules.lists_the_bare_patches(
      original.drawings[i],
      original.found[i],
      gap_rules.sides(filled.drawings, slot.hold),
      filled.palette,
      limit,
      [],
      bare[i],
    )
    drafts.push(draft)
  }

  drafts
}

// `in_copy` has the in-place hints that each drawing has in the copy, which is `filled`.
fn finish_all(
  take drafts: List<Draft>,
  in_copy: [List<InPlaceHint>],
  filled: Version,
) -> List<Findings> {
  proved require in_copy.size == drafts.size
  proved require every draft in drafts { draft.slot.hold.first < filled.drawings.size }
  claim result.size == in_copy.size and every i, findings in result {
    (old drafts)[i].is_finished_as(findings, in_copy[i], filled.frames())
  }

  var all = List<Findings>()
  for i, draft in take drafts { all.push(draft.finish(in_copy[i], filled)) }

  all
}

// Adds the copy's hints, and leaves out whatever would only repeat another line.
fn Draft.finish(take self, in_copy: [InPlaceHint], filled: Version) -> Findings {
  proved require @slot.hold.first < filled.drawings.size
  claim (old self).is_finished_as(result, in_copy, filled.frames())

  // The list is about the copy, so a hint from the original is only added if a fill has hidden it.
  in_place = hidden_hints.merge(in_copy, @in_place, filled, @slot)
  followed = repeated_hints.leave_out(@followed, in_place, filled, @slot.hold)

  // A bare patch is left out if a hint already says that it's unpainted. Filling doesn't change
  // such a region, but the hint may be from another drawing of the hold, so they're compared by
  // key.
  hinted = Set.of(in_place.map(hint => hint.here.key()) + followed.map(hint => hint.here.key()))
  var bare = take @bare
  bare.retain(patch => not hinted.has(patch.region.key()))
  Findings { holes: take @holes, bare, in_place, followed }
}
