// The terms and lemmas behind the claims in blocks.stet.
part of blocks

// This is `block_index` with no limit on the center, so that claims can use it of any.
spec fn block_of(run: Run, center: Point) -> Int {
  down = run.y - center.y
  4 * (down.abs() / band_rows) + 2 * Int(down < 0) + Int(run.left >= center.x)
}

// The pixel is in one of the first `done` runs, and that run is in this block.
spec fn is_in_block(runs: [Run], center: Point, done: Int, index: Int, pixel: Int) -> Bool {
  at = run_at(runs, pixel)
  0 <= at < done and block_of(runs[at], center) == index
}

spec fn block_size(runs: [Run], center: Point, done: Int, index: Int) -> Int {
  opaque
  count_below(all_pixels, pixel => is_in_block(runs, center, done, index, pixel))
}

// Each of the first `done` runs is inside its block, and is counted there.
pub spec fn are_its_blocks(blocks: [Block], runs: [Run], center: Point, done: Int) -> Bool {
  (every i in 0..min(done, runs.size) {
    blocks.get(block_of(runs[i], center)) is some(block)
      and block.left <= runs[i].left - center.x
      and runs[i].right - center.x <= block.right
  })
    and every index: Size {
      block_size(runs, center, done, index)
        == if index < blocks.size { blocks[index].pixels } else { 0 }
    }
}

proof fn blocks_grow(runs: [Run], center: Point, done: Int) {
  require is_in_reading_order(runs), 0 <= done < runs.size
  claim every index: Size {
    block_size(runs, center, done + 1, index)
      == block_size(runs, center, done, index)
        + if index == block_of(runs[done], center) { runs[done].right - runs[done].left } else { 0 }
  } by {
    pixels.count_grows(
      all_pixels,
      pixel => is_in_block(runs, center, done, index, pixel),
      pixel => is_in_block(runs, center, done + 1, index, pixel),
      start(runs[done]),
      if index == block_of(runs[done], center) { end(runs[done]) } else { start(runs[done]) },
    )
  }
}

spec fn is_shared_in_blocks(first: Shape, done: Int, second: Shape, pixel: Int) -> Bool {
  at = run_at(first.runs, pixel)
  at >= 0
    and block_of(first.runs[at], first.center) < done
    and have_pixel(
      second.runs,
      moved(pixel, second.center.x - first.center.x, second.center.y - first.center.y),
    )
}

// Counts the shared pixels that are in the first shape's first `done` blocks.
spec fn shared_in_blocks(first: Shape, done: Int, second: Shape) -> Int {
  opaque
  count_below(all_pixels, pixel => is_shared_in_blocks(first, done, second, pixel))
}

proof fn shared_in_one_more_block(first: Shape, done: Size, second: Shape) {
  require done < first.blocks.size, second.blocks.size > 0

  spec may_share = first.blocks[done].meets_band(done, second.blocks)
  claim shared_in_blocks(first, done + 1, second)
    <= shared_in_blocks(first, done, second) + if may_share { first.blocks[done].pixels } else { 0 }

  // A shared pixel is in the same band of both shapes, so a block that meets neither side has none.
  if not may_share {
    prove every pixel in 0..all_pixels {
      is_shared_in_blocks(first, done + 1, second, pixel)
        == is_shared_in_blocks(first, done, second, pixel)
    }
  }
}
