// What follows from filling exactly the safe holes.
part of fill_rules

import ../pixels

pub proof fn stays_whole(before: Shot, after: Shot, limit: Int) {
  require before.is_whole(), is_filled_copy(before, after, limit)
  claim after.is_whole()

  prove every i, drawing in after.drawings { drawing.is_whole(after.canvas, after.palette) } by {
    drawing_stays_whole(before.drawings[i], drawing, before.palette, limit)
  }
}

proof fn drawing_stays_whole(before: Drawing, after: Drawing, colors: Palette, limit: Int) {
  require before.is_whole(before.canvas, colors), keeps_the_artwork(before, after)
  require fills_the_safe_holes(before, after, colors, limit)
  claim after.is_whole(before.canvas, colors)

  prove every labels: [Int] {
    if fills_by_labels(before, after, colors, limit, labels) {
      every i, run in after.runs {
        if run.number != before.runs[i].number {
          is_safe_fill(before, colors, limit, labels, labels[i], run.number)
        }
      }
    }
  }
}

pub proof fn safe_fills_leave_no_seam(
  before: Drawing,
  after: Drawing,
  colors: Palette,
  limit: Int,
  labels: [Int],
) {
  require keeps_the_artwork(before, after), fills_by_labels(before, after, colors, limit, labels)
  claim leaves_no_seam(before, after, colors)

  prove every i, run in after.runs {
    every j, other in after.runs {
      if run.number != before.runs[i].number and run.touches(other) {
        before.runs[i].touches(before.runs[j])
          and is_safe_fill(before, colors, limit, labels, labels[i], run.number)
          and if before.runs[j].number == 0 {
            other.number == run.number
          } else {
            gap_touches(before.runs, labels, labels[i], other.number)
          }
      }
    }
  }
}

pub proof fn pixel_stays(before: Drawing, after: Drawing, pixel: Int) {
  require keeps_the_artwork(before, after), 0 <= pixel < pixels.all_pixels
  claim if pixels.number_at(before, pixel) >= 0 { pixels.number_at(after, pixel) >= 0 }
  claim if pixels.number_at(before, pixel) > 0 {
    pixels.number_at(after, pixel) == pixels.number_at(before, pixel)
  }

  pixels.runs_are_apart(after.runs)
  prove if pixels.run_at(before.runs, pixel) >= 0 {
    pixels.is_in(pixel, after.runs[pixels.run_at(before.runs, pixel)])
  }
}
