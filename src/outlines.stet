// Finds the ink around a region, and tells whether another drawing still has it.
part proofs/outlines

import ./palette { Palette }
import ./pixels {
  Frame, all_pixels, count_below, end, frame, have_pixel, is_in, is_ink, is_next_to, number_at,
  run_at, start,
}
import ./regions { Regions }
import ./shot { Drawing, Run, is_in_reading_order }

// The ink pixels that touch a region. The pieces are in no order, and they overlap where a pixel
// touches the region on more than one side.
pub type Outline { pieces: List<Run> = [] }

pub spec fn Outline.is_of(self, picture: Frame, index: Int, colors: Palette) -> Bool {
  opaque
  every pixel in 0..all_pixels {
    have_pixel(@pieces, pixel) == picture.is_outline(index, colors, pixel)
  }
}

// Returns the outline of each region that isn't itself ink. The others get empty ones.
pub fn find(drawing: Drawing, found: Regions, colors: Palette) -> List<Outline> {
  proved require found.describes(drawing)
  claim result.size == found.all.size and every index, region in found.all {
    is_ink(colors, region.number) or result[index].is_of(frame(drawing, found), index, colors)
  }

  var outlines = List.filled(found.all.size, Outline {})
  pairs = regions.touching_runs(drawing)
  for done, (i, j) in pairs {
    invariant outlines.size == found.all.size
    invariant every index, outline in outlines {
      every piece in outline.pieces { is_piece(drawing, found, colors, index, piece) }
    }

    invariant every (a, b) in pairs[..done] {
      is_noted(drawing, found, colors, outlines, a, b)
        and is_noted(drawing, found, colors, outlines, b, a)
    }

    is_first_ink = colors.is_ink(drawing.runs[i].number)
    if is_first_ink == colors.is_ink(drawing.runs[j].number) { continue }
    (ink, other) = if is_first_ink { (i, j) } else { (j, i) }
    outlines[found.of_run[other]].pieces.push(touching_part(drawing.runs[ink], drawing.runs[other]))
  }

  prove every index, region in found.all {
    if not is_ink(colors, region.number) {
      outlines[index].is_of(frame(drawing, found), index, colors)
    }
  } by {
    pieces_make_the_outline(drawing, found, colors, outlines, index)
  }

  outlines
}

// Returns the pixels of `run` that touch `other`. The two runs have to touch.
fn touching_part(run: Run, other: Run) -> Run {
  proved require run.touches(other)
  claim is_touching_part(result, run, other)

  if run.y != other.y {
    Run { ..run, left: max(run.left, other.left), right: min(run.right, other.right) }
  } else if run.left == other.right {
    Run { ..run, right: run.left + 1 }
  } else {
    Run { ..run, left: run.right - 1 }
  }
}

// More than half of the outline's pixels are ink in this drawing, of any entry.
pub fn Outline.is_still_in(self, drawing: Drawing, colors: Palette) -> Bool {
  claim every picture: Frame {
    every index: Size {
      if @is_of(picture, index, colors) { result == picture.keeps_outline(index, drawing, colors) }
    }
  }

  runs = merged(@pieces)
  prove every picture: Frame {
    every index: Size {
      if @is_of(picture, index, colors) {
        picture.keeps_outline(index, drawing, colors)
          == (2 * runs.sum(run => ink_under(run, drawing, colors))
            > runs.sum(run => run.right - run.left))
      }
    }
  } by {
    runs_count_the_outline(runs, picture, index, drawing, colors)
  }

  2 * runs.sum(run => ink_pixels_under(run, drawing, colors)) > runs.sum(run => Int(run.pixels()))
}

// Returns runs that have each of the pieces' pixels once.
fn merged(pieces: [Run]) -> List<Run> {
  claim is_in_reading_order(result)
  claim every pixel in 0..all_pixels { have_pixel(result, pixel) == have_pixel(pieces, pixel) }

  var runs = List<Run>()
  sorted = pieces.sorted_by(piece => (piece.y, piece.left))
  for done, piece in sorted {
    invariant every run in runs {
      every k in done..sorted.size { start(run) <= start(sorted[k]) }
    }

    invariant every pixel in 0..all_pixels {
      have_pixel(runs, pixel) == have_pixel(sorted[..done], pixel)
    }

    if edit runs.last() is some(last) and last.y == piece.y and piece.left < last.right {
      last.right = max(last.right, piece.right)
    } else {
      runs.push(piece)
    }
  }

  runs
}

fn ink_pixels_under(place: Run, drawing: Drawing, colors: Palette) -> Int {
  claim result == ink_under(place, drawing, colors)

  first = drawing.index_from(place)
  var total = 0
  proof no_ink_before(place, drawing, colors, first)
  for i in first..drawing.runs.size {
    invariant total == ink_under_runs(place, drawing, colors, i)

    run = drawing.runs[i]
    if run.y > place.y or run.left >= place.right {
      proof no_ink_after(place, drawing, colors, i)
      break
    }

    proof ink_of_one_run(place, drawing, colors, i)
    if colors.is_ink(run.number) {
      total += min(run.right, place.right) - max(run.left, place.left)
    }
  }

  total
}
