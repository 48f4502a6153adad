// A rough picture of a large shape, as a few rectangles. It's only here for speed: without it, each
// of many rings would be compared run by run with all the others that it lies inside.
part proofs/blocks

import ./pixels { all_pixels, count_below, end, have_pixel, row, run_at, start }
import ./shapes { Point, Shape, shared_size }
import ./shot { Run, is_in_reading_order }
import ./twin_rules { moved }

// The runs that begin on one side of a shape's center, in one band of rows. `left` and `right` are
// their outermost ends, measured from the center.
pub data Block { left: Int = row, right: Int = -row, pixels: Int = 0 }

const band_rows = 8  // This only affects the speed.

// Bands are counted out from the center, so that a place has the same index in every shape. Each
// band has an even index for its left block, and the next for its right.
fn block_index(run: Run, center: Point) -> Size {
  claim result == block_of(run, center)

  down = run.y - center.y
  4 * (down.abs() / band_rows) + 2 * Int(down < 0) + Int(run.left >= center.x)
}

// Returns the blocks of the shape that has these runs.
pub fn find(runs: [Run], center: Point) -> List<Block> {
  proved require is_in_reading_order(runs)
  claim are_its_blocks(result, runs, center, runs.size)

  var blocks = List<Block>()
  for done, run in runs {
    proof blocks_grow(runs, center, done)
    index = block_index(run, center)
    blocks.grow_to(index + 1, Block {})
    edit block = blocks[index]
    block.left = min(block.left, run.left - center.x)
    block.right = max(block.right, run.right - center.x)
    block.pixels += run.pixels()
  }

  blocks
}

// Returns a quick limit on the pixels that two shapes share, with their centers put together.
pub fn most_shared(first: Shape, second: Shape) -> Int {
  claim result >= shared_size(
    first.runs,
    second.center.x - first.center.x,
    second.center.y - first.center.y,
    second.runs,
  )

  if first.blocks.is_empty() or second.blocks.is_empty() { return first.region.pixels }

  var most = 0
  for index, block in first.blocks {
    invariant most >= shared_in_blocks(first, index, second)

    proof shared_in_one_more_block(first, index, second)
    if block.meets_band(index, second.blocks) { most += block.pixels }
  }

  most
}

// The block at `index` has a column in common with one of the `others` in its band.
fn Block.meets_band(self, index: Size, others: [Block]) -> Bool {
  left_side = index - index % 2
  @meets(others.get(left_side)) or @meets(others.get(left_side + 1))
}

fn Block.meets(self, block: Block?) -> Bool {
  block is some(other) and @left < other.right and other.left < @right
}
