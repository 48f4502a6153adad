// What follows from filling exactly the safe holes.
part of fill_rules

import ../pixels

pub proof fn stays_whole(original: Shot, filled: Shot, limit: Int) {
  require original.is_whole(), is_filled_copy(original, filled, limit)
  claim filled.is_whole()

  prove every i, drawing in filled.drawings { drawing.is_whole(filled.canvas, filled.palette) } by {
    drawing_stays_whole(original.drawings[i], drawing, original.palette, limit)
  }
}

proof fn drawing_stays_whole(original: Drawing, filled: Drawing, colors: Palette, limit: Int) {
  require original.is_whole(original.canvas, colors), keeps_the_artwork(original, filled)
  require fills_the_safe_holes(original, filled, colors, limit)
  claim filled.is_whole(original.canvas, colors)

  prove every labels: [Int] {
    if fills_by_labels(original, filled, colors, limit, labels) {
      every i, run in filled.runs {
        if run.number != original.runs[i].number {
          is_safe_fill(original, colors, limit, labels, labels[i], run.number)
        }
      }
    }
  }
}

pub proof fn safe_fills_leave_no_seam(
  original: Drawing,
  filled: Drawing,
  colors: Palette,
  limit: Int,
  labels: [Int],
) {
  require keeps_the_artwork(original, filled),
    fills_by_labels(original, filled, colors, limit, labels)
  claim leaves_no_seam(original, filled, colors)

  prove every i, run in filled.runs {
    every j, other in filled.runs {
      if run.number != original.runs[i].number and run.touches(other) {
        original.runs[i].touches(original.runs[j])
          and is_safe_fill(original, colors, limit, labels, labels[i], run.number)
          and if original.runs[j].number == 0 {
            other.number == run.number
          } else {
            gap_touches(original.runs, labels, labels[i], other.number)
          }
      }
    }
  }
}

pub proof fn pixel_stays(original: Drawing, filled: Drawing, pixel: Int) {
  require keeps_the_artwork(original, filled), 0 <= pixel < pixels.all_pixels
  claim if pixels.number_at(original, pixel) >= 0 { pixels.number_at(filled, pixel) >= 0 }
  claim if pixels.number_at(original, pixel) > 0 {
    pixels.number_at(filled, pixel) == pixels.number_at(original, pixel)
  }

  pixels.runs_are_apart(filled.runs)
  prove if pixels.run_at(original.runs, pixel) >= 0 {
    pixels.is_in(pixel, filled.runs[pixels.run_at(original.runs, pixel)])
  }
}
