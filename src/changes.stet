// Finds the in-place hints. They compare each region with what the drawings on either side have in
// the same place, and tell of the colors that change suddenly.
import ./hint_rules {
  are_the_hints, is_absorbed, gets_color_line, is_real_loss, is_real_recoloring, lists_if_recolored,
  lists_the_lost, lists_the_recolored,
}
import ./matching { Covers }
import ./outlines { Outline }
import ./palette { Number, Palette }
import ./pixels { Frame, frame, frames }
import ./regions { Region, Regions }
import ./shot { Drawing }
import ./timing { Hold, Neighbors, Slot }
import ./versions { Version }

// Each kind is named for its line in the list.
// - `color`: the region has one other color in both neighboring drawings, so it's likely wrong.
// - `change`: it had another color in the drawing before, and either could be the wrong one.
// - `lost`: both neighbors have the region, and here it's lost in the color around it, as when a
//   shadow is painted as hair, or a fill leaks through a break in the line. The neighbors of a held
//   drawing are those on either side of its hold.
pub type Kind = color | change | lost

// `here` is the region that has the doubtful color in this drawing, and `before` is the region of
// the drawing before that it was compared with. A drawing has the `lost` hints of its
// stand-in, so for those, `here` is in the stand-in and `before` is in the one before the hold.
pub data InPlaceHint { kind: Kind, before: Region, here: Region }

// The region that the painter is pointed to.
pub fn InPlaceHint.region(self) -> Region {
  if @kind == :lost { @before } else { @here }
}

// `drawings` and `found` are one version's. `links[i]` is between the drawings `i` and `i + 1`.
type Comparison { drawings: [Drawing], found: [Regions], colors: read Palette, links: List<Covers> }
  claim regions.are_of(@found, @drawings)
  claim @links.size == max(@found.size - 1, 0) and every i, link in @links {
    link.describe(frame(@drawings[i], @found[i]), frame(@drawings[i + 1], @found[i + 1]))
  }

spec fn Comparison.shot(self) -> [Frame] { frames(@drawings, @found) }

// Returns the hints in each drawing.
pub fn find(version: Version, slots: [Slot], colors: Palette) -> List<List<InPlaceHint>> {
  proved require timing.fit(slots, version.drawings.size)
  claim result.size == slots.size
    and every i, hints in result { are_the_hints(hints, version.frames(), colors, slots[i]) }

  Version { drawings, found } = version
  var links = List<Covers>()
  for i in 1..found.size {
    links.push(matching.covers(drawings[i - 1], found[i - 1], drawings[i], found[i]))
  }

  comparison = Comparison { drawings, found, colors, links }
  lost = slots.map(slot => if slot.stand_in == slot.index {
    comparison.lost(slot.hold, slot.index)
  } else {
    []
  })

  slots.map(slot => comparison.hints(slot, lost[slot.stand_in]))
}

// `lost` has the stand-in's `lost` hints.
fn Comparison.hints(self, slot: Slot, lost: [InPlaceHint]) -> List<InPlaceHint> {
  proved require slot.index < @found.size
  proved require lists_the_lost(lost, @shot(), @colors, slot.hold, slot.stand_in)
  proved require every hint in lost {
    is_real_loss(hint, @shot(), @colors, slot.hold, slot.stand_in)
  }

  claim are_the_hints(result, @shot(), @colors, slot)

  recolored = @recolored(slot.index)
  recolored + lost
}

fn Comparison.recolored(self, drawing: Size) -> List<InPlaceHint> {
  proved require drawing < @found.size
  claim lists_the_recolored(result, @shot(), @colors, drawing)
  claim every hint in result { is_real_recoloring(hint, @shot(), @colors, drawing) }

  if drawing == 0 { return [] }
  var hints = List<InPlaceHint>()
  for index, here in @found[drawing].all {
    invariant every k in 0..index { lists_if_recolored(hints, @shot(), @colors, drawing, k) }

    earlier = @links[drawing - 1].earlier_match(index) else continue
    before = @found[drawing - 1].all[earlier]
    if not @is_other_color(here.number, before.number) { continue }
    if @color_on_either_side(drawing, index) is not none {
      hint = InPlaceHint { kind: :color, before, here }
      proof hint_rules.color_is_real(hint, @shot(), @colors, drawing, earlier, index)
      hints.push(hint)
    } else if @color_on_either_side(drawing - 1, earlier) is none {
      // Going back to the right color after a `color` line isn't a change.
      hint = InPlaceHint { kind: :change, before, here }
      proof hint_rules.change_is_real(hint, @shot(), @colors, drawing, earlier, index)
      hints.push(hint)
    }
  }

  hints
}

fn Comparison.number(self, drawing: Size, index: Size) -> Number {
  @found[drawing].all[index].number
}

// Ink is left out, since lines are thin and cross other regions whenever they move.
fn Comparison.is_other_color(self, a: Number, b: Number) -> Bool {
  a != b and not @colors.is_ink(a) and not @colors.is_ink(b)
}

// Returns the color that the region has on both sides, if that isn't its color here.
fn Comparison.color_on_either_side(self, drawing: Size, index: Size) -> Number? {
  proved require drawing < @found.size and index < @found[drawing].all.size
  claim every number: Number {
    (result == number) == gets_color_line(@shot(), @colors, drawing, index, number)
  }

  if not 0 < drawing < @found.size - 1 { return none }
  before = @number(drawing - 1, try @links[drawing - 1].earlier_match(index))
  after = @number(drawing + 1, try @links[drawing].later_match(index))
  if before == after and @is_other_color(@number(drawing, index), before) { before } else { none }
}

// Regions that are given one color merge, so they have no matches to compare with.
fn Comparison.lost(self, hold: Hold, drawing: Size) -> List<InPlaceHint> {
  proved require hold.first <= drawing <= hold.last < @found.size
  claim lists_the_lost(result, @shot(), @colors, hold, drawing)
  claim every hint in result { is_real_loss(hint, @shot(), @colors, hold, drawing) }

  neighbors = hold.neighbors(@found.size) else return []
  absorbed = @absorbed(hold, neighbors, drawing)
  if absorbed.is_empty() { return [] }

  before = @found[neighbors.before]
  borders = regions.borders(@drawings[neighbors.before], before)
  var outlines_before = List<Outline>()  // These are only found if a patch needs them.
  var absorbed_pixels = List.filled(@found[drawing].all.size, 0)
  for (earlier, index) in absorbed { absorbed_pixels[index] += before.all[earlier].pixels }

  var hints = List<InPlaceHint>()
  spec picture = @shot()[neighbors.before]
  for done, (earlier, index) in absorbed {
    invariant outlines_before.size == 0
      or (outlines_before.size == before.all.size and every k, each in before.all {
        pixels.is_ink(@colors, each.number) or outlines_before[k].is_of(picture, k, @colors)
      })

    invariant every (a, b) in absorbed[..done] {
      here = @found[drawing].all[b]
      if picture.touches(a, here.number) or picture.keeps_outline(a, @drawings[drawing], @colors) {
        hints.has(InPlaceHint { kind: :lost, before: before.all[a], here })
      }
    }

    region = before.all[earlier]
    merged = @found[drawing].all[index]

    // It took the color beside it, or several tones all took a new one, or a color leaked into its
    // outline. A shape that's gone in any other way wasn't drawn, as when a mouth closes.
    var is_lost =
      borders.has((earlier, merged.number)) or 2 * absorbed_pixels[index] > merged.pixels
    if not is_lost {
      if outlines_before.is_empty() {
        outlines_before = outlines.find(@drawings[neighbors.before], before, @colors)
      }

      is_lost = outlines_before[earlier].is_still_in(@drawings[drawing], @colors)
    }

    if is_lost {
      hint = InPlaceHint { kind: :lost, before: region, here: merged }
      proof hint_rules.lost_is_real(hint, @shot(), @colors, hold, drawing, earlier, index)
      hints.push(hint)
    }
  }

  hints
}

// Returns each region of the drawing before the hold that comes back in the drawing after, with the
// region of another color that has taken its place in this drawing of the hold.
fn Comparison.absorbed(
  self,
  hold: Hold,
  neighbors: Neighbors,
  drawing: Size,
) -> List<(Size, Size)> {
  proved require hold.neighbors(@found.size) == neighbors, hold.first <= drawing <= hold.last
  claim every earlier: Size {
    every index: Size {
      result.has((earlier, index)) == is_absorbed(@shot(), @colors, hold, drawing, earlier, index)
    }
  }

  before = @found[neighbors.before]
  after = @found[neighbors.after]
  inward = if drawing > hold.first {
    @covers(neighbors.before, drawing)
  } else {
    @links[drawing - 1]
  }

  // Most drawings have no region under another color, and then the neighbors needn't be compared.
  if not @paints_over_any(before, inward, drawing) { return [] }

  across = @covers(neighbors.before, neighbors.after)
  onward = if drawing < hold.last { @covers(drawing, neighbors.after) } else { @links[drawing] }
  var pairs = List<(Size, Size)>()
  for earlier, region in before.all {
    invariant every a: Size {
      every b: Size {
        pairs.has((a, b)) == (a < earlier and is_absorbed(@shot(), @colors, hold, drawing, a, b))
      }
    }

    later = across.later_match(earlier) else continue
    if after.all[later].number != region.number { continue }
    index = absorbing_region(inward, onward, earlier, later) else continue
    if @is_other_color(@number(drawing, index), region.number) { pairs.push((earlier, index)) }
  }

  pairs
}

// One of the regions `before` is mostly in a region of the drawing that has another color.
fn Comparison.paints_over_any(self, before: Regions, inward: Covers, drawing: Size) -> Bool {
  for earlier, region in before.all {
    index = inward.forward[earlier] else continue
    if @is_other_color(@number(drawing, index), region.number) { return true }
  }

  false
}

fn Comparison.covers(self, earlier: Size, later: Size) -> Covers {
  matching.covers(@drawings[earlier], @found[earlier], @drawings[later], @found[later])
}

// Returns the region that covers most of both `earlier` and `later`, which are in the drawings on
// either side. If it matches one of them, `recolored` deals with it.
fn absorbing_region(inward: Covers, onward: Covers, earlier: Size, later: Size) -> Size? {
  index = try inward.forward[earlier]
  if onward.backward[later] != index { return none }
  if inward.backward[index] == earlier or onward.forward[index] == later { return none }

  index
}
