// Decides which regions of two drawings could show the same thing after it has moved. Two regions
// are twins if their centers are within reach, and each covers more than half of the other once
// those are put together.
part proofs/twins

import ./palette { Number }
import ./pixels { Frame, all_pixels, count_below, end, frame, have_pixel, row, run_at, start }
import ./regions { Region, Regions }
import ./shot { Drawing, Run, is_in_reading_order }
import ./twin_rules { are_twins, center_x, center_y, moved }

// A place in a drawing, or the step from one place to another.
pub data Point { x: Int, y: Int }

// `runs` are the region's own, in reading order. `blocks` are a rough outline of them, or empty if
// they're few.
pub type Shape {
  pub readonly region: Region,
  pub readonly center: Point,
  pub readonly runs: List<Run>,
  blocks: List<Block>,
}
  claim is_in_reading_order(@runs)
  claim @blocks.size == 0 or are_its_blocks(@blocks, @runs, @center, @runs.size)
  claim @region.pixels == count_below(all_pixels, pixel => have_pixel(@runs, pixel))

// The runs that begin on one side of a shape's center, in one band of rows. `left` and `right` are
// their outermost ends, measured from the center.
data Block { left: Int = row, right: Int = -row, pixels: Int = 0 }

// These only affect the speed.
const band_rows = 8
const few_runs = 64

// Bands are counted out from the center, so that a place has the same index in every shape. Each
// band has an even index for its left block, and the next for its right.
fn block_index(run: Run, center: Point) -> Size {
  claim result == block_of(run, center)

  down = run.y - center.y
  4 * (down.abs() / band_rows) + 2 * Int(down < 0) + Int(run.left >= center.x)
}

// The shape has the pixels and the center of this region.
pub spec fn Shape.is_of(self, picture: Frame, index: Int) -> Bool {
  picture.found.all.get(index) == @region
    and make_up(@runs, picture, index)
    and @center.x == center_x(picture, index)
    and @center.y == center_y(picture, index)
}

pub fn Shape.step_to(self, other: Shape) -> Point {
  Point { x: other.center.x - @center.x, y: other.center.y - @center.y }
}

pub fn Shape.squared_distance(self, other: Shape) -> Int {
  step = @step_to(other)
  step.x * step.x + step.y * step.y
}

// The center of the shape at `index`.
data Mark { y: Int, x: Int, index: Size }

// A drawing's shapes, in the order of its regions. Each entry's marks are in reading order, so that
// a search only has to look at those within reach. `tiles` has the entries of the shapes whose
// centers are in each square of the drawing.
pub type Shapes {
  pub readonly all: List<Shape>,
  marks: Map<Number, List<Mark>>,
  tiles: Map<(Int, Int), Set<Number>>,
}
  claim every number, own in @marks { are_in_order(own) and are_true(own, @all, number) }
  claim every index, shape in @all { is_marked(@marks, shape, index) and is_tiled(@tiles, shape) }

const tile_side = 64  // This only affects the speed.

pub spec fn Shapes.are_of(self, picture: Frame) -> Bool {
  picture.is_true()
    and @all.size == picture.found.all.size
    and every index, shape in @all { shape.is_of(picture, index) }
}

pub spec fn Shapes.include_twin(self, shape: Shape, number: Int, reach: Int) -> Bool {
  any other in @all {
    other.region.number == number and shape.is_twin_of(other, reach)
  }
}

// `found` has the drawing's regions.
pub fn Shapes.new(drawing: Drawing, found: Regions) -> Shapes {
  proved require found.describes(drawing)
  claim result.are_of(frame(drawing, found))

  all = shapes_in(drawing, found)
  var marks = Map<Number, List<Mark>>()
  var tiles = Map<(Int, Int), Set<Number>>()
  for index, shape in all {
    invariant every number, own in marks { are_true(own, all, number) }
    invariant every k in 0..index { is_marked(marks, all[k], k) and is_tiled(tiles, all[k]) }

    (region, center) = (shape.region, shape.center)
    marks.get_or_insert(region.number, []).push(Mark { y: center.y, x: center.x, index })
    tiles.get_or_insert((center.x / tile_side, center.y / tile_side), Set()).add(region.number)
  }

  for _, edit each in marks { each.sort_by(mark => (mark.y, mark.x)) }
  Shapes { all, marks, tiles }
}

fn shapes_in(drawing: Drawing, found: Regions) -> List<Shape> {
  proved require found.describes(drawing)
  claim result.size == found.all.size
    and every index, shape in result { shape.is_of(frame(drawing, found), index) }

  var runs = List.filled(found.all.size, List<Run>())
  for i, run in drawing.runs {
    invariant runs.size == found.all.size
      and every index, own in runs { are_its_runs(own, drawing, found, index, i) }

    runs[found.of_run[i]].push(run)
  }

  var all = List<Shape>()
  for index, own in take runs {
    invariant all.size == index and every k, shape in all { shape.is_of(frame(drawing, found), k) }

    proof runs_make_up_the_region(own, drawing, found, index)
    center = center_of(own)
    proof center_is_right(center, own, frame(drawing, found), index)
    blocks = if own.size <= few_runs { [] } else { blocks_of(own, center) }
    all.push(Shape { region: found.all[index], center, runs: own, blocks })
  }

  all
}

fn center_of(runs: [Run]) -> Point {
  claim is_center(result, runs)

  var left = runs[0].left, right = runs[0].right
  for done, run in runs {
    invariant (any each in runs { each.left == left }) and any each in runs { each.right == right }
    invariant every each in runs[..done] { left <= each.left and each.right <= right }

    left = min(left, run.left)
    right = max(right, run.right)
  }

  Point { x: (Int(left) + right - 1) / 2, y: (Int(runs[0].y) + runs[runs.size - 1].y) / 2 }
}

fn blocks_of(runs: [Run], center: Point) -> List<Block> {
  proved require is_in_reading_order(runs)
  claim are_its_blocks(result, runs, center, runs.size)

  var blocks = List<Block>()
  for done, run in runs {
    proof blocks_grow(runs, center, done)
    index = block_index(run, center)
    blocks.grow_to(index + 1, Block {})
    edit block = blocks[index]
    block.left = min(block.left, run.left - center.x)
    block.right = max(block.right, run.right - center.x)
    block.pixels += run.pixels()
  }

  blocks
}

// Returns the entry of each shape that's within reach of `shape`, and perhaps some others.
pub fn Shapes.numbers_near(self, shape: Shape, reach: Int) -> Set<Number> {
  claim every number: Number {
    if @include_twin(shape, number, reach) { result.has(number) }
  }

  Point { x, y } = shape.center
  var numbers = Set<Number>()
  for down in (y - reach) / tile_side..(y + reach) / tile_side + 1 {
    for across in (x - reach) / tile_side..(x + reach) / tile_side + 1 {
      invariant every other in @all {
        if shape.is_near(other, reach)
            and (other.center.y / tile_side < down
              or (other.center.y / tile_side == down and other.center.x / tile_side < across)) {
          numbers.has(other.region.number)
        }
      }

      if @tiles.get((across, down)) is some(tile) { numbers.add_all(tile) }
    }
  }

  numbers
}

// Returns the index of the nearest twin that has this entry. `shape` is from another drawing.
pub fn Shapes.nearest_twin(self, shape: Shape, number: Number, reach: Int) -> Size? {
  claim (result is not none) == @include_twin(shape, number, reach)
  claim if result is some(twin) {
    twin < @all.size and @all[twin].region.number == number and shape.is_twin_of(@all[twin], reach)
  }

  marks = try @marks.get(number)

  // The search widens in stages, or each dot of a pattern would be compared with all the others.
  var radius = 1, cleared = -1
  while radius < reach {
    match nearest_among(@all, marks, shape, radius, cleared) {
      some(twin) => if shape.squared_distance(@all[twin]) <= radius * radius { return twin }
      none => cleared = radius
    }

    radius *= 4
  }

  nearest_among(@all, marks, shape, reach, cleared)
}

pub fn Shapes.has_twin(self, shape: Shape, number: Number, reach: Int) -> Bool {
  claim result == @include_twin(shape, number, reach)

  @nearest_twin(shape, number, reach) is not none
}

// Of two that are equally far from `shape`, the first in reading order is the nearer.
pub fn is_nearer(all: [Shape], shape: Shape, index: Size, other: Size?) -> Bool {
  rival = other else return true
  (shape.squared_distance(all[index]), index) < (shape.squared_distance(all[rival]), rival)
}

// An earlier stage has found no twin within a reach of `cleared`, so those aren't compared again.
fn nearest_among(all: [Shape], marks: [Mark], shape: Shape, reach: Int, cleared: Int) -> Size? {
  proved require are_in_order(marks),
    every mark in marks {
      mark.index < all.size and all[mark.index].center == Point { x: mark.x, y: mark.y }
    }

  proved require every mark in marks { not shape.is_twin_of(all[mark.index], cleared) }
  claim if result is some(twin) {
    any mark in marks { mark.index == twin and shape.is_twin_of(all[twin], reach) }
  } else {
    every mark in marks { not shape.is_twin_of(all[mark.index], reach) }
  }

  Point { x, y } = shape.center
  var nearest: Size? = none, at = first_from(marks, y - reach, x - reach)
  while at < marks.size and marks[at].y <= y + reach {
    // No twin is among the marks that are skipped.
    invariant at <= marks.size
      and if nearest is some(twin) {
        any mark in marks { mark.index == twin and shape.is_twin_of(all[twin], reach) }
      } else {
        every k in 0..at { not shape.is_twin_of(all[marks[k].index], reach) }
      }

    mark = marks[at]
    if mark.x < x - reach {
      at = first_from(marks, mark.y, x - reach)
    } else if mark.x > x + reach {
      at = first_from(marks, mark.y + 1, x - reach)
    } else {
      if max((mark.x - x).abs(), (mark.y - y).abs()) > cleared
          and is_nearer(all, shape, mark.index, nearest)
          and are_alike(shape, all[mark.index]) {
        nearest = mark.index
      }

      at += 1
    }
  }

  nearest
}

fn first_from(marks: [Mark], y: Int, x: Int) -> Size {
  proved require are_in_order(marks)
  claim result <= marks.size
    and every i, mark in marks { (i < result) == (mark.y < y or (mark.y == y and mark.x < x)) }

  marks.partition_point(mark => (mark.y, mark.x) < (y, x))
}

// With their centers put together, each covers more than half of the other.
spec fn Shape.is_like(self, other: Shape) -> Bool {
  opaque
  2 * shared_size(@runs, other.center.x - @center.x, other.center.y - @center.y, other.runs)
    > max(@region.pixels, other.region.pixels)
}

fn are_alike(first: Shape, second: Shape) -> Bool {
  claim result == first.is_like(second)

  proof shared_is_part_of_both(
    first.runs,
    second.center.x - first.center.x,
    second.center.y - first.center.y,
    second.runs,
  )
  larger = max(first.region.pixels, second.region.pixels)
  2 * min(first.region.pixels, second.region.pixels) > larger
    and 2 * most_shared(first, second) > larger
    and 2 * shared_pixels(first.runs, first.step_to(second), second.runs) > larger
}

// A quick limit on the pixels that two shapes share, with their centers put together. Without it,
// each of many rings would be compared run by run with all the others that it lies inside.
fn most_shared(first: Shape, second: Shape) -> Int {
  claim result >= shared_size(
    first.runs,
    second.center.x - first.center.x,
    second.center.y - first.center.y,
    second.runs,
  )

  if first.blocks.is_empty() or second.blocks.is_empty() { return first.region.pixels }

  var most = 0
  for index, block in first.blocks {
    invariant most >= shared_in_blocks(first, index, second)

    proof shared_in_one_more_block(first, index, second)
    if block.meets_band(index, second.blocks) { most += block.pixels }
  }

  most
}

// The block at `index` has a column in common with one of the `others` in its band.
fn Block.meets_band(self, index: Size, others: [Block]) -> Bool {
  left_side = index - index % 2
  @meets(others.get(left_side)) or @meets(others.get(left_side + 1))
}

fn Block.meets(self, block: Block?) -> Bool {
  block is some(other) and @left < other.right and other.left < @right
}

// Counts the pixels of `first` that are in `second` once they've been moved by `step`.
fn shared_pixels(first: [Run], step: Point, second: [Run]) -> Int {
  proved require is_in_reading_order(first), is_in_reading_order(second)
  claim result == shared_size(first, step.x, step.y, second)

  var total = 0, i: Size = 0, j: Size = 0
  while i < first.size and j < second.size {
    invariant total == shared_before(first, i, step, second, j)

    proof shared_in_one_more(first, i, step, second, j)
    (y, left, right) = (first[i].y + step.y, first[i].left + step.x, first[i].right + step.x)
    other = second[j]
    if y == other.y and left < other.right and other.left < right {
      total += min(right, other.right) - max(left, other.left)
    }

    // The run that ends sooner can't overlap any later one.
    if y < other.y or (y == other.y and right <= other.right) { i += 1 } else { j += 1 }
  }

  total
}
