// A region's shape, and whether two shapes are alike wherever each of them is.
part proofs/shapes

import ./blocks { Block, are_its_blocks }
import ./pixels { Frame, all_pixels, count_below, end, frame, have_pixel, row, run_at, start }
import ./regions { Region, Regions }
import ./shot { Drawing, Run, is_in_reading_order }
import ./twin_rules { are_twins, center_x, center_y, moved }

// A place in a drawing, or the step from one place to another.
pub data Point { x: Int, y: Int }

// `runs` are the region's own, in reading order. `blocks` is empty if those are few.
pub type Shape {
  pub readonly region: Region,
  pub readonly center: Point,
  pub readonly runs: List<Run>,
  pub readonly blocks: List<Block>,
}
  claim is_in_reading_order(@runs)
  claim @blocks.size == 0 or are_its_blocks(@blocks, @runs, @center, @runs.size)
  claim @region.pixels == count_below(all_pixels, pixel => have_pixel(@runs, pixel))

// A shape with no more runs than this is quick to compare without blocks.
const few_runs = 64

// The shape has the pixels and the center of this region.
pub spec fn Shape.is_of(self, picture: Frame, index: Int) -> Bool {
  picture.found.all.get(index) == @region
    and make_up(@runs, picture, index)
    and @center.x == center_x(picture, index)
    and @center.y == center_y(picture, index)
}

pub fn Shape.step_to(self, other: Shape) -> Point {
  Point { x: other.center.x - @center.x, y: other.center.y - @center.y }
}

pub fn Shape.squared_distance(self, other: Shape) -> Int {
  step = @step_to(other)
  step.x * step.x + step.y * step.y
}

// Returns the shape of each of the drawing's regions, which are `found`.
pub fn find(drawing: Drawing, found: Regions) -> List<Shape> {
  proved require found.describes(drawing)
  claim result.size == found.all.size
    and every index, shape in result { shape.is_of(frame(drawing, found), index) }

  var runs = List.filled(found.all.size, List<Run>())
  for i, run in drawing.runs {
    invariant runs.size == found.all.size
      and every index, own in runs { are_its_runs(own, drawing, found, index, i) }

    runs[found.of_run[i]].push(run)
  }

  var all = List<Shape>()
  for index, own in take runs {
    invariant all.size == index and every k, shape in all { shape.is_of(frame(drawing, found), k) }

    proof runs_make_up_the_region(own, drawing, found, index)
    center = center_of(own)
    proof center_is_right(center, own, frame(drawing, found), index)
    rough = if own.size <= few_runs { [] } else { blocks.find(own, center) }
    all.push(Shape { region: found.all[index], center, runs: own, blocks: rough })
  }

  all
}

fn center_of(runs: [Run]) -> Point {
  claim is_center(result, runs)

  var left = runs[0].left, right = runs[0].right
  for done, run in runs {
    invariant (any each in runs { each.left == left }) and any each in runs { each.right == right }
    invariant every each in runs[..done] { left <= each.left and each.right <= right }

    left = min(left, run.left)
    right = max(right, run.right)
  }

  Point { x: (Int(left) + right - 1) / 2, y: (Int(runs[0].y) + runs[runs.size - 1].y) / 2 }
}

// With their centers put together, each covers more than half of the other.
pub spec fn Shape.is_like(self, other: Shape) -> Bool {
  opaque
  2 * shared_size(@runs, other.center.x - @center.x, other.center.y - @center.y, other.runs)
    > max(@region.pixels, other.region.pixels)
}

// The cheapest test comes first. Each of the first two only rules out what the last would.
pub fn are_alike(first: Shape, second: Shape) -> Bool {
  claim result == first.is_like(second)

  proof shared_is_part_of_both(
    first.runs,
    second.center.x - first.center.x,
    second.center.y - first.center.y,
    second.runs,
  )
  larger = max(first.region.pixels, second.region.pixels)
  2 * min(first.region.pixels, second.region.pixels) > larger
    and 2 * blocks.most_shared(first, second) > larger
    and 2 * shared_pixels(first.runs, first.step_to(second), second.runs) > larger
}

// Counts the pixels of `first` that are in `second` once they've been moved by `step`.
//
// This is the walk of `regions.overlapping_runs`, but it can move sideways, and it builds no list.
// It runs for each pair of shapes that may be twins, and a list slows the following of rings by up
// to a fifth.
fn shared_pixels(first: [Run], step: Point, second: [Run]) -> Int {
  proved require is_in_reading_order(first), is_in_reading_order(second)
  claim result == shared_size(first, step.x, step.y, second)

  var total = 0, i: Size = 0, j: Size = 0
  while i < first.size and j < second.size {
    invariant total == shared_before(first, i, step, second, j)

    proof shared_in_one_more(first, i, step, second, j)
    (y, left, right) = (first[i].y + step.y, first[i].left + step.x, first[i].right + step.x)
    other = second[j]
    if y == other.y and left < other.right and other.left < right {
      total += min(right, other.right) - max(left, other.left)
    }

    // The run that ends sooner can't overlap any later one.
    if y < other.y or (y == other.y and right <= other.right) { i += 1 } else { j += 1 }
  }

  total
}
