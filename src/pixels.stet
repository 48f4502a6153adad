// Drawings as pixels, for claims to use. The code only ever works on runs.
//
// The pixel at x, y is called `y * row + x`. No drawing has a pixel at x = 65535, so the end of a
// row is never beside the start of the next.
part proofs/pixels

import ./palette { Palette }
import ./regions { Regions, pixels_labeled }
import ./shot { Drawing, Run, is_in_reading_order }

pub const row = 65_536
pub const all_pixels = row * row

pub spec fn start(run: Run) -> Int { run.y * row + run.left }
pub spec fn end(run: Run) -> Int { run.y * row + run.right }
pub spec fn is_in(pixel: Int, run: Run) -> Bool { start(run) <= pixel < end(run) }

pub spec fn have_pixel(runs: [Run], pixel: Int) -> Bool {
  any run in runs { is_in(pixel, run) }
}

pub spec fn are_beside(a: Int, b: Int) -> Bool {
  a == b + 1 or b == a + 1 or a == b + row or b == a + row
}

// Counts the pixels below `limit` that pass the test.
pub spec fn count_below(limit: Int, test: fn(Int) -> Bool) -> Int {
  claim result >= 0

  if limit <= 0 { 0 } else { count_below(limit - 1, test) + Int(test(limit - 1)) }
}

// Returns the index of the run that has the pixel, or -1.
pub spec fn run_at(runs: [Run], pixel: Int) -> Int {
  opaque

  claim -1 <= result < runs.size
  claim if result >= 0 {
    is_in(pixel, runs[result])
  } else {
    every run in runs { not is_in(pixel, run) }
  }

  runs.find_where(run => is_in(pixel, run)) else -1
}

// A drawing with its regions.
pub spec data Frame { drawing: Drawing, found: Regions }

pub spec fn frame(drawing: Drawing, found: Regions) -> Frame { Frame { drawing, found } }

pub spec fn Frame.is_true(self) -> Bool { @found.describes(@drawing) }

// Returns the index of the region that has the pixel, or -1.
pub spec fn Frame.region_at(self, pixel: Int) -> Int {
  index = run_at(@drawing.runs, pixel)
  if 0 <= index < @found.of_run.size { @found.of_run[index] } else { -1 }
}

// Returns the pixel's palette number, or -1 if it's outside the drawing.
pub spec fn number_at(drawing: Drawing, pixel: Int) -> Int {
  index = run_at(drawing.runs, pixel)
  if index >= 0 { drawing.runs[index].number } else { -1 }
}

pub spec fn Frame.size(self, index: Int) -> Int {
  count_below(all_pixels, pixel => @region_at(pixel) == index)
}

pub spec fn shared_size(first: Frame, a: Int, second: Frame, b: Int) -> Int {
  count_below(all_pixels, pixel => first.region_at(pixel) == a and second.region_at(pixel) == b)
}

// More than half of the pixels of region `a` are in region `b`.
pub spec fn is_mostly_in(first: Frame, a: Int, second: Frame, b: Int) -> Bool {
  opaque
  0 <= a < first.found.all.size
    and 0 <= b < second.found.all.size
    and 2 * shared_size(first, a, second, b) > first.size(a)
}

pub spec fn is_ink(colors: Palette, number: Int) -> Bool {
  1 <= number <= colors.entries.size and colors.entries[number - 1].kind == :ink
}

// The pixel is beside, above or below one of the region's.
pub spec fn Frame.borders(self, index: Int, pixel: Int) -> Bool {
  @region_at(pixel - 1) == index
    or @region_at(pixel + 1) == index
    or @region_at(pixel - row) == index
    or @region_at(pixel + row) == index
}

pub spec fn Frame.touches(self, index: Int, number: Int) -> Bool {
  opaque
  any pixel in 0..all_pixels {
    @borders(index, pixel) and number_at(@drawing, pixel) == number
  }
}

pub spec fn Frame.is_outline(self, index: Int, colors: Palette, pixel: Int) -> Bool {
  opaque
  is_ink(colors, number_at(@drawing, pixel)) and @borders(index, pixel)
}

// More than half of the ink pixels that touch the region are ink in `other` too.
pub spec fn Frame.keeps_outline(self, index: Int, other: Drawing, colors: Palette) -> Bool {
  opaque
  2 * count_below(
    all_pixels,
    pixel => @is_outline(index, colors, pixel) and is_ink(colors, number_at(other, pixel)),
  ) > count_below(all_pixels, pixel => @is_outline(index, colors, pixel))
}

pub spec fn frames(drawings: [Drawing], found: [Regions]) -> [Frame] {
  claim result.size == min(drawings.size, found.size)
  claim every i, each in result { each == frame(drawings[i], found[i]) }

  range_list(0, min(drawings.size, found.size)).map(i => frame(drawings[i], found[i]))
}
