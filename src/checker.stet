// Runs the checks over a whole shot.
import ./changes { Suspect }
import ./fill_rules
import ./gap_rules
import ./holes { BarePatch, Gaps, Hole, Limit }
import ./palette { Palette }
import ./regions { Regions }
import ./shot { Drawing, Shot }
import ./slips

// What was found in one drawing.
pub data Findings { holes: List<Hole>, bare: List<BarePatch>, suspects: List<Suspect> }

pub fn Findings.filled_count(self) -> Int { @holes.count(hole => hole.verdict is :fill(_)) }

pub spec fn Findings.are_all_filled(self) -> Bool {
  @bare.size == 0 and @suspects.size == 0 and every hole in @holes { hole.verdict is :fill(_) }
}

// How many places are left for the painter to look at.
pub fn Findings.open_count(self) -> Int {
  claim result >= 0 and (result == 0) == @are_all_filled()

  @holes.size - @filled_count() + @bare.size + @suspects.size
}

// The findings tell of the unpainted regions of `before`, and of the fills that make it `after`.
pub spec fn Findings.tell_the_gaps(
  self,
  before: Drawing,
  after: Drawing,
  colors: Palette,
  limit: Int,
) -> Bool {
  opaque
  any found: Regions {
    found.describes(before)
      and gap_rules.lists_the_holes(before, found, colors, limit, @holes)
      and gap_rules.tells_the_fills(before, after, found, @holes)
      and gap_rules.lists_the_bare_patches(
        before,
        found,
        colors,
        limit,
        @suspects.map(suspect => suspect.here),
        @bare,
      )
  }
}

// Fills the safe holes, and returns the findings for each drawing.
pub fn check(edit shot: Shot, limit: Limit) -> List<Findings> {
  claim fill_rules.is_filled_copy(old shot, shot, limit)
  claim result.size == shot.drawings.size and every i, before in (old shot).drawings {
    result[i].tell_the_gaps(before, shot.drawings[i], shot.palette, limit)
  }

  claim every i, before in (old shot).drawings {
    if result[i].are_all_filled() {
      gap_rules.leaves_only_background(before, shot.drawings[i], shot.palette, limit)
    }
  }

  var found = shot.drawings.map(drawing => regions.find(drawing))
  slipped = List.filled_by(found.size, i => slips.find(shot.drawings, found, shot.palette, i))
  spec original = shot.drawings
  spec found_before = found
  var gaps = List<Gaps>()
  for i, edit drawing in shot.drawings {
    invariant gaps.size == i and found.size == original.size
    invariant every k in i..found.size { found[k] == found_before[k] }
    invariant every k in 0..i {
      found[k].describes(shot.drawings[k])
        and gap_rules.lists_the_holes(
          original[k],
          found_before[k],
          shot.palette,
          limit,
          gaps[k].holes,
        )
        and gap_rules.tells_the_fills(original[k], shot.drawings[k], found_before[k], gaps[k].holes)
        and gap_rules.lists_the_bare_patches(
          original[k],
          found_before[k],
          shot.palette,
          limit,
          [],
          gaps[k].bare,
        )
    }

    gaps.push(holes.fill(edit drawing, found[i], shot.palette, limit))
    found[i] = regions.find(drawing)
  }

  // Colors are compared after filling, so that the list is about the copy, and covers the fills
  // too.
  var suspects = changes.find(shot.drawings, found, shot.palette)
  for i, edit each in suspects {
    slips.add_hidden(edit each, slipped[i], shot.drawings, found, i)
  }

  findings = List.filled_by(shot.drawings.size, i => findings_of(gaps[i], suspects[i]))
  prove every i, before in original {
    findings[i].tell_the_gaps(before, shot.drawings[i], shot.palette, limit)
  } by {
    hints_stand_in(
      before,
      shot.drawings[i],
      found_before[i],
      shot.palette,
      limit,
      gaps[i],
      findings[i],
    )
  }

  prove every i, before in original {
    if findings[i].are_all_filled() {
      gap_rules.leaves_only_background(before, shot.drawings[i], shot.palette, limit)
    }
  } by {
    gap_rules.nothing_is_left(
      before,
      shot.drawings[i],
      found_before[i],
      shot.palette,
      limit,
      gaps[i].holes,
      gaps[i].bare,
    )
  }

  findings
}

// A bare patch is left out if a color hint already says that it's unpainted. Filling doesn't change
// such a region, so it's the same in both lists.
fn findings_of(gaps: Gaps, suspects: List<Suspect>) -> Findings {
  claim result.come_from(gaps) and result.suspects == suspects

  hinted = Set.of(suspects.map(suspect => suspect.here))
  bare = gaps.bare.filter(patch => not hinted.has(patch.region))
  Findings { holes: gaps.holes, bare, suspects }
}

spec fn Findings.come_from(self, gaps: Gaps) -> Bool {
  opaque
  hinted = @suspects.map(suspect => suspect.here)
  @holes == gaps.holes
    and (every patch in @bare { gaps.bare.has(patch) and not hinted.has(patch.region) })
    and every patch in gaps.bare { hinted.has(patch.region) or @bare.has(patch) }
}

proof fn hints_stand_in(
  before: Drawing,
  after: Drawing,
  found: Regions,
  colors: Palette,
  limit: Int,
  gaps: Gaps,
  findings: Findings,
) {
  require found.describes(before), findings.come_from(gaps)
  require gap_rules.lists_the_holes(before, found, colors, limit, gaps.holes)
  require gap_rules.tells_the_fills(before, after, found, gaps.holes)
  require gap_rules.lists_the_bare_patches(before, found, colors, limit, [], gaps.bare)
  claim findings.tell_the_gaps(before, after, colors, limit)

  hinted = findings.suspects.map(suspect => suspect.here)
  prove gap_rules.lists_the_bare_patches(before, found, colors, limit, hinted, findings.bare)
}
