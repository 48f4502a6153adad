// Rule 5 of NOTES.md in its own words, which say nothing of matches. The claims in checker.stet
// hold the code to this, so it mustn't call their helpers.
part proofs/slip_rules

import ./changes { InPlaceHint }
import ./fill_rules { is_paint }
import ./hint_rules {
  has_number, is_absorbed, gets_color_line, lists_the_lost, lists_the_recolored, tells_of,
}
import ./palette { Palette }
import ./pixels {
  Frame, all_pixels, are_beside, is_in, is_ink, is_mostly_in, number_at, row, run_at, start,
}
import ./regions { Region }
import ./shot { Drawing, Run }
import ./timing { Hold }

pub spec fn have_the_same_pixels(first: Frame, a: Int, second: Frame, b: Int) -> Bool {
  0 <= b < second.found.all.size and every pixel in 0..all_pixels {
    (first.region_at(pixel) == a) == (second.region_at(pixel) == b)
  }
}

pub spec fn is_all(picture: Frame, index: Int, other: Drawing, number: Int) -> Bool {
  every pixel in 0..all_pixels {
    if picture.region_at(pixel) == index { number_at(other, pixel) == number }
  }
}

// Region `index` of the drawing before is painted, and is the same in the drawing after. In this
// one it has the `wrong` color, and keeps its shape or its outline, or took a color that it
// touched.
pub spec fn is_slip(shot: [Frame], colors: Palette, drawing: Int, index: Int, wrong: Int) -> Bool {
  opaque
  if not 0 < drawing < shot.size - 1 { return false }
  (before, here, after) = (shot[drawing - 1], shot[drawing], shot[drawing + 1])
  patch = before.found.all.get(index) else return false
  is_paint(colors, patch.number)
    and wrong >= 0
    and wrong != patch.number
    and not is_ink(colors, wrong)
    and is_all(before, index, here.drawing, wrong)
    and (any later in 0..after.found.all.size {
      have_the_same_pixels(before, index, after, later) and has_number(after, later, patch.number)
    })
    and ((any same in 0..here.found.all.size { have_the_same_pixels(before, index, here, same) })
      or before.keeps_outline(index, here.drawing, colors)
      or before.touches(index, wrong))
}

// A hint tells of the patch's first pixel, with the colors that it has in the `original` or in the
// `filled` copy. Or else the patch was left unpainted, and has been filled with its own entry.
pub spec fn is_listed(
  hints: [InPlaceHint],
  original: [Frame],
  filled: [Frame],
  drawing: Int,
  patch: Region,
  wrong: Int,
) -> Bool {
  if not 0 < drawing < min(original.size, filled.size) { return false }
  pixel = start(patch.first)
  number_at(filled[drawing].drawing, pixel) == patch.number or any hint in hints {
    hint.before.number == patch.number
      and (hint.here.number == wrong or wrong == 0)
      and (tells_of(hint, original[drawing - 1], original[drawing], pixel)
        or tells_of(hint, filled[drawing - 1], filled[drawing], pixel))
  }
}

pub spec fn lists_the_slips(
  hints: [InPlaceHint],
  original: [Frame],
  filled: [Frame],
  colors: Palette,
  drawing: Int,
) -> Bool {
  opaque
  before = original.get(drawing - 1) else return true
  every index, patch in before.found.all {
    every wrong: u16 {
      if is_slip(original, colors, drawing, index, wrong) {
        is_listed(hints, original, filled, drawing, patch, wrong)
      }
    }
  }
}
