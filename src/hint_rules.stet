// What the in-place hints have to say, in terms of pixels. The claims in changes.stet,
// hidden_hints.stet and checker.stet hold the code to this, so it mustn't call their helpers.
part proofs/hint_rules

import ./changes { InPlaceHint }
import ./palette { Palette }
import ./pixels { Frame, all_pixels, is_ink, is_mostly_in, number_at, start }
import ./regions { Region }
import ./timing { Hold, Slot }

pub spec fn clash(colors: Palette, a: Int, b: Int) -> Bool {
  a != b and not is_ink(colors, a) and not is_ink(colors, b)
}

pub spec fn is_match(first: Frame, a: Int, second: Frame, b: Int) -> Bool {
  is_mostly_in(first, a, second, b) and is_mostly_in(second, b, first, a)
}

// The hint is about the regions that have this pixel, and gives their colors, places and sizes.
pub spec fn tells_of(hint: InPlaceHint, before: Frame, here: Frame, pixel: Int) -> Bool {
  before.found.all.get(before.region_at(pixel)) == hint.before
    and here.found.all.get(here.region_at(pixel)) == hint.here
}

// ## No false alarms

// Some pixel that the hint tells of really has the one color here, and the other in drawing
// `before`. Unless it's a `change`, that pixel has the other in drawing `after` too.
pub spec fn has_a_pixel(
  hint: InPlaceHint,
  shot: [Frame],
  colors: Palette,
  before: Int,
  drawing: Int,
  after: Int,
) -> Bool {
  opaque
  0 <= before < drawing < shot.size
    and clash(colors, hint.here.number, hint.before.number)
    and any pixel in 0..all_pixels {
      tells_of(hint, shot[before], shot[drawing], pixel)
        and number_at(shot[drawing].drawing, pixel) == hint.here.number
        and number_at(shot[before].drawing, pixel) == hint.before.number
        and (hint.kind == :change
          or (drawing < after < shot.size
            and number_at(shot[after].drawing, pixel) == hint.before.number))
    }
}

pub spec fn is_real_recoloring(
  hint: InPlaceHint,
  shot: [Frame],
  colors: Palette,
  drawing: Int,
) -> Bool {
  hint.kind != :lost and has_a_pixel(hint, shot, colors, drawing - 1, drawing, drawing + 1)
}

pub spec fn is_real_loss(
  hint: InPlaceHint,
  shot: [Frame],
  colors: Palette,
  hold: Hold,
  drawing: Int,
) -> Bool {
  hint.kind == :lost and has_a_pixel(hint, shot, colors, hold.first - 1, drawing, hold.last + 1)
}

pub spec fn is_real(hint: InPlaceHint, shot: [Frame], colors: Palette, slot: Slot) -> Bool {
  is_real_recoloring(hint, shot, colors, slot.index)
    or is_real_loss(hint, shot, colors, slot.hold, slot.stand_in)
}

// ## The hints that are owed

pub spec fn has_number(picture: Frame, index: Int, number: Int) -> Bool {
  0 <= index < picture.found.all.size and picture.found.all[index].number == number
}

// The region matches one of this color in `other`.
pub spec fn is_matched_by(picture: Frame, index: Int, other: Frame, number: Int) -> Bool {
  any b in 0..other.found.all.size {
    is_match(picture, index, other, b) and has_number(other, b, number)
  }
}

pub spec fn gets_color_line(
  shot: [Frame],
  colors: Palette,
  drawing: Int,
  index: Int,
  number: Int,
) -> Bool {
  0 < drawing < shot.size - 1
    and shot[drawing].found.all.get(index) is some(region)
    and clash(colors, region.number, number)
    and is_matched_by(shot[drawing], index, shot[drawing - 1], number)
    and is_matched_by(shot[drawing], index, shot[drawing + 1], number)
}

// The region's match in the drawing before has this other color, and got no `color` line.
pub spec fn gets_change_line(
  shot: [Frame],
  colors: Palette,
  drawing: Int,
  index: Int,
  number: Int,
) -> Bool {
  0 < drawing < shot.size
    and shot[drawing].found.all.get(index) is some(region)
    and clash(colors, region.number, number)
    and any earlier in 0..shot[drawing - 1].found.all.size {
      is_match(shot[drawing], index, shot[drawing - 1], earlier)
        and has_number(shot[drawing - 1], earlier, number)
        and every other: u16 {
          not gets_color_line(shot, colors, drawing - 1, earlier, other)
        }
    }
}

// Region `earlier` of the drawing before the hold comes back in the drawing after it. In this
// drawing of the hold, most of both is in region `index`, which has another color and matches
// neither.
pub spec fn is_absorbed(
  shot: [Frame],
  colors: Palette,
  hold: Hold,
  drawing: Int,
  earlier: Int,
  index: Int,
) -> Bool {
  if not 0 < hold.first <= drawing <= hold.last < shot.size - 1 { return false }
  (before, here, after) = (shot[hold.first - 1], shot[drawing], shot[hold.last + 1])
  before.found.all.get(earlier) is some(patch)
    and here.found.all.get(index) is some(region)
    and clash(colors, region.number, patch.number)
    and is_mostly_in(before, earlier, here, index)
    and not is_mostly_in(here, index, before, earlier)
    and any later in 0..after.found.all.size {
      is_match(before, earlier, after, later)
        and has_number(after, later, patch.number)
        and is_mostly_in(after, later, here, index)
        and not is_mostly_in(here, index, after, later)
    }
}

// If the region gets a `color` or a `change` line, a hint of that kind gives it with its match.
pub spec fn lists_if_recolored(
  hints: [InPlaceHint],
  shot: [Frame],
  colors: Palette,
  drawing: Int,
  index: Int,
) -> Bool {
  if not 0 < drawing < shot.size { return true }
  here = shot[drawing].found.all.get(index) else return true
  every earlier, before in shot[drawing - 1].found.all {
    if not is_match(shot[drawing], index, shot[drawing - 1], earlier) {
      true
    } else if gets_color_line(shot, colors, drawing, index, before.number) {
      hints.has(InPlaceHint { kind: :color, before, here })
    } else if gets_change_line(shot, colors, drawing, index, before.number) {
      hints.has(InPlaceHint { kind: :change, before, here })
    } else {
      true
    }
  }
}

pub spec fn lists_the_recolored(
  hints: [InPlaceHint],
  shot: [Frame],
  colors: Palette,
  drawing: Int,
) -> Bool {
  opaque
  0 <= drawing < shot.size and every index in 0..shot[drawing].found.all.size {
    lists_if_recolored(hints, shot, colors, drawing, index)
  }
}

// This leaves out the patches that are only lost because several have become one color.
pub spec fn lists_the_lost(
  hints: [InPlaceHint],
  shot: [Frame],
  colors: Palette,
  hold: Hold,
  drawing: Int,
) -> Bool {
  opaque
  if 0 < hold.first <= drawing <= hold.last < shot.size - 1 {
    before = shot[hold.first - 1]
    every earlier, region in before.found.all {
      every index, here in shot[drawing].found.all {
        if is_absorbed(shot, colors, hold, drawing, earlier, index)
            and (before.touches(earlier, here.number)
              or before.keeps_outline(earlier, shot[drawing].drawing, colors)) {
          hints.has(InPlaceHint { kind: :lost, before: region, here })
        }
      }
    }
  } else {
    true
  }
}

// `hints` has all that these frames call for in the drawing, and each is true of them.
pub spec fn are_the_hints(
  hints: [InPlaceHint],
  shot: [Frame],
  colors: Palette,
  slot: Slot,
) -> Bool {
  lists_the_recolored(hints, shot, colors, slot.index)
    and lists_the_lost(hints, shot, colors, slot.hold, slot.stand_in)
    and every hint in hints { is_real(hint, shot, colors, slot) }
}

// ## No fill hides a hint

// Returns the region of the copy that a region of the original has become, or become a part of.
pub spec fn after_filling(region: Region, filled: Frame) -> Region? {
  filled.found.all.get(filled.region_at(start(region.first)))
}

// A hint about the original is listed, or one is about the same two regions in the copy, or the
// fills have given them one entry. In a hold, a `lost` hint and another kind can't stand for each
// other.
pub spec fn is_told(hint: InPlaceHint, listed: [InPlaceHint], filled: [Frame], slot: Slot) -> Bool {
  seen_in = if hint.kind == :lost { slot.hold.first } else { slot.index }
  0 < seen_in < filled.size
    and after_filling(hint.before, filled[seen_in - 1]) is some(before)
    and after_filling(hint.here, filled[seen_in]) is some(here)
    and (listed.has(hint) or before.number == here.number or any other in listed {
      other.before == before
        and other.here == here
        and (slot.hold.first >= slot.hold.last or (other.kind == :lost) == (hint.kind == :lost))
    })
}

// The painter is told of all that they would have been if nothing had been filled.
pub spec fn tells_of_the_original(
  listed: [InPlaceHint],
  original: [Frame],
  filled: [Frame],
  colors: Palette,
  slot: Slot,
) -> Bool {
  opaque
  any hints: List<InPlaceHint> {
    lists_the_recolored(hints, original, colors, slot.index)
      and lists_the_lost(hints, original, colors, slot.hold, slot.stand_in)
      and every hint in hints { is_told(hint, listed, filled, slot) }
  }
}
