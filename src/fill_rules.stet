// What filling may do to a drawing, in the spec's terms. The claims in
// holes.stet and checker.stet hold the code to this, so it mustn't call their helpers.
part proofs/fill_rules

import ./palette { Palette }
import ./regions { are_regions, pixels_labeled, reaches_edge }
import ./shot { Drawing, Run, Shot }

// `filled` is `original` with its safe holes filled, and no other change.
pub spec fn is_filled_copy(original: Shot, filled: Shot, limit: Int) -> Bool {
  filled.canvas == original.canvas
    and filled.palette.entries == original.palette.entries
    and filled.drawings.size == original.drawings.size
    and every i, drawing in original.drawings {
      keeps_the_artwork(drawing, filled.drawings[i])
        and fills_the_safe_holes(drawing, filled.drawings[i], original.palette, limit)
        and leaves_no_seam(drawing, filled.drawings[i], original.palette)
    }
}

// Only the palette numbers of unpainted runs differ, so no ink or paint is changed or moved.
pub spec fn keeps_the_artwork(original: Drawing, filled: Drawing) -> Bool {
  filled.name == original.name
    and filled.canvas == original.canvas
    and filled.runs.size == original.runs.size
    and every i, run in original.runs {
      now = filled.runs[i]
      now.y == run.y
        and now.left == run.left
        and now.right == run.right
        and (run.number == 0 or now.number == run.number)
    }
}

pub spec fn is_paint(colors: Palette, number: Int) -> Bool {
  1 <= number <= colors.entries.size and colors.entries[number - 1].kind == :paint
}

// An unpainted run with this label touches a run with this number.
pub spec fn gap_touches(runs: [Run], labels: [Int], label: Int, number: Int) -> Bool {
  labels.size == runs.size and any i in 0..runs.size {
    any j in 0..runs.size {
      labels[i] == label
        and runs[i].number == 0
        and runs[j].number == number
        and runs[i].touches(runs[j])
    }
  }
}

pub spec fn is_safe_fill(
  drawing: Drawing,
  colors: Palette,
  limit: Int,
  labels: [Int],
  label: Int,
  number: Int,
) -> Bool {
  pixels_labeled(drawing.runs, labels, label) < limit
    and not reaches_edge(drawing, labels, label)
    and is_paint(colors, number)
    and gap_touches(drawing.runs, labels, label, number)
    and every other: u16 {
      if is_paint(colors, other) and gap_touches(drawing.runs, labels, label, other) {
        other == number
      }
    }
}

// An unpainted run gets a number if, and only if, that's a safe fill for its connected region.
pub spec fn fills_the_safe_holes(
  original: Drawing,
  filled: Drawing,
  colors: Palette,
  limit: Int,
) -> Bool {
  any labels: [Int] { fills_by_labels(original, filled, colors, limit, labels) }
}

pub spec fn fills_by_labels(
  original: Drawing,
  filled: Drawing,
  colors: Palette,
  limit: Int,
  labels: [Int],
) -> Bool {
  are_regions(original.runs, labels)
    and filled.runs.size == original.runs.size
    and every i, run in original.runs {
      every number: u16 {
        if run.number == 0 and number != 0 {
          (filled.runs[i].number == number)
            == is_safe_fill(original, colors, limit, labels, labels[i], number)
        }
      }
    }
}

// No fill ends up against a different paint, or leaves a part of its hole unpainted.
pub spec fn leaves_no_seam(original: Drawing, filled: Drawing, colors: Palette) -> Bool {
  filled.runs.size == original.runs.size and every i, run in filled.runs {
    every other in filled.runs {
      if run.number != original.runs[i].number and run.touches(other) {
        other.number != 0 and if is_paint(colors, other.number) { other.number == run.number }
      }
    }
  }
}
