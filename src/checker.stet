// Runs the checks over a whole shot.
import ./changes { Suspect }
import ./fill_rules
import ./holes { BarePatch, Gaps, Hole, Limit }
import ./regions { Region }
import ./shot { Shot }
import ./slips

// What was found in one drawing.
pub data Findings { holes: List<Hole>, bare: List<BarePatch>, suspects: List<Suspect> }

pub fn Findings.filled_count(self) -> Int { @holes.count(hole => hole.verdict is :fill(_)) }

// How many places are left for the painter to look at.
pub fn Findings.open_count(self) -> Int {
  @holes.size - @filled_count() + @bare.size + @suspects.size
}

spec fn Findings.regions(self) -> [Region] {
  @holes.map(hole => hole.region)
    + @bare.map(patch => patch.region)
    + @suspects.map(suspect => suspect.here)
}

// Fills the safe holes, and returns the findings for each drawing.
pub fn check(edit shot: Shot, limit: Limit) -> List<Findings> {
  claim shot.canvas == (old shot).canvas and shot.palette.entries == (old shot).palette.entries
  claim shot.drawings.size == (old shot).drawings.size
  claim every i, before in (old shot).drawings {
    fill_rules.keeps_the_artwork(before, shot.drawings[i])
      and fill_rules.fills_the_safe_holes(before, shot.drawings[i], shot.palette, limit)
      and fill_rules.leaves_no_seam(before, shot.drawings[i], shot.palette)
  }

  claim result.size == shot.drawings.size and every i, before in (old shot).drawings {
    fill_rules.reports_the_gaps(before, shot.palette, result[i].regions())
  }

  var found = shot.drawings.map(drawing => regions.find(drawing))
  slipped = List.filled_by(found.size, i => slips.find(shot.drawings, found, shot.palette, i))
  var gaps = List<Gaps>()
  for i, edit drawing in shot.drawings {
    gaps.push(holes.fill(edit drawing, found[i], shot.palette, limit))
    found[i] = regions.find(drawing)
  }

  // Colors are compared after filling, so that the list is about the copy, and covers the fills
  // too.
  var suspects = changes.find(shot.drawings, found, shot.palette)
  for i, edit each in suspects {
    slips.add_hidden(edit each, slipped[i], shot.drawings, found, i)
  }

  findings = List.filled_by(shot.drawings.size, i => findings_of(gaps[i], suspects[i]))
  prove every i, before in (old shot).drawings {
    fill_rules.reports_the_gaps(before, shot.palette, findings[i].regions())
  } by {
    fill_rules.reporting_more(before, shot.palette, gaps[i].regions(), findings[i].regions())
  }

  findings
}

// A bare patch is left out if a color hint already says that it's unpainted. Filling doesn't change
// such a region, so it's the same in both lists.
fn findings_of(gaps: Gaps, suspects: List<Suspect>) -> Findings {
  claim every region in gaps.regions() { result.regions().has(region) }

  hinted = Set.of(suspects.map(suspect => suspect.here))
  bare = gaps.bare.filter(patch => not hinted.has(patch.region))
  Findings { holes: gaps.holes, bare, suspects }
}
