// Finds the ink around a region, and tells whether another drawing still has it.
import ./palette { Palette }
import ./regions { Regions }
import ./shot { Drawing, Run }

// The ink pixels that touch a region. The pieces are in no order, and they overlap where a pixel
// touches the region on more than one side.
pub type Outline { pieces: List<Run> = [] }

// Returns the outline of each region that isn't itself ink. The others get empty ones.
pub fn find(drawing: Drawing, found: Regions, colors: Palette) -> List<Outline> {
  var outlines = List.filled(found.all.size, Outline {})
  for (i, j) in regions.touching_runs(drawing) {
    is_first_ink = colors.is_ink(drawing.runs[i].number)
    if is_first_ink == colors.is_ink(drawing.runs[j].number) { continue }
    (ink, other) = if is_first_ink { (i, j) } else { (j, i) }
    outlines[found.of_run[other]].pieces.push(touching_part(drawing.runs[ink], drawing.runs[other]))
  }

  outlines
}

// Returns the pixels of `run` that touch `other`. The two runs have to touch.
fn touching_part(run: Run, other: Run) -> Run {
  if run.y != other.y {
    Run { ..run, left: max(run.left, other.left), right: min(run.right, other.right) }
  } else if run.left == other.right {
    Run { ..run, right: run.left + 1 }
  } else {
    Run { ..run, left: run.right - 1 }
  }
}

// More than half of the outline's pixels are ink in this drawing, of any entry.
pub fn Outline.is_still_in(self, drawing: Drawing, colors: Palette) -> Bool {
  runs = merged(@pieces)
  2 * runs.sum(run => ink_pixels_under(run, drawing, colors)) > runs.sum(run => Int(run.pixels()))
}

// Returns runs that have each of the pieces' pixels once.
fn merged(pieces: [Run]) -> List<Run> {
  var runs = List<Run>()
  for piece in pieces.sorted_by(piece => (piece.y, piece.left)) {
    if edit runs.last() is some(last) and last.y == piece.y and piece.left < last.right {
      last.right = max(last.right, piece.right)
    } else {
      runs.push(piece)
    }
  }

  runs
}

fn ink_pixels_under(place: Run, drawing: Drawing, colors: Palette) -> Int {
  var pixels = 0
  for run in drawing.runs[drawing.index_from(place)..] {
    if run.y > place.y or run.left >= place.right { break }
    if colors.is_ink(run.number) {
      pixels += min(run.right, place.right) - max(run.left, place.left)
    }
  }

  pixels
}
