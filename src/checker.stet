// Runs the checks over a whole shot.
import ./holes { Hole, Limit }
import ./shot { Shot }

// What was found in one drawing.
pub data Findings { holes: List<Hole> }

pub fn Findings.filled_count(self) -> Int { @holes.count(hole => hole.verdict is :fill(_)) }

// How many places are left for the painter to look at.
pub fn Findings.open_count(self) -> Int { @holes.size - @filled_count() }

// Fills the safe holes, and returns the findings for each drawing.
pub fn check(edit shot: Shot, limit: Limit) -> List<Findings> {
  var findings = List<Findings>()
  for edit drawing in shot.drawings {
    findings.push(Findings { holes: holes.fill(edit drawing, shot.palette, limit) })
  }

  findings
}
