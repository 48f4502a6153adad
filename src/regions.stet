// Finds connected regions: pixels with one palette number that are joined side to side. Pixels that
// only meet at a corner aren't joined, or paint would leak through a thin diagonal line.
import graph
import ./palette { Number }
import ./shot { Drawing, Run }

// `first` is the region's first run in reading order. Its left pixel is a place to point at that's
// always inside the region, which the middle of a ring or a crescent isn't.
pub data Region { number: Number, pixels: Int, first: Run, is_at_edge: Bool }

// `all` is in reading order. `of_run` has the index in `all` for each of the drawing's runs.
pub data Regions { all: List<Region>, of_run: List<Size> }

// Returns the indexes of each run in `first` and each in `second` that share a pixel, once `first`
// has been moved down by `rows_down`. Both lists have to be in reading order.
pub fn overlapping_runs(first: [Run], second: [Run], rows_down: u16) -> List<(Size, Size)> {
  var pairs = List<(Size, Size)>()
  var i: Size = 0, j: Size = 0
  while i < first.size and j < second.size {
    a = first[i]
    b = second[j]
    y = Int(a.y) + rows_down
    if y == b.y and a.left < b.right and b.left < a.right { pairs.push((i, j)) }

    // The run that ends sooner can't overlap any later one.
    if y < b.y or (y == b.y and a.right <= b.right) { i += 1 } else { j += 1 }
  }

  pairs
}

// Returns the indexes of each two runs that touch, with the earlier one first.
pub fn touching_runs(drawing: Drawing) -> List<(Size, Size)> {
  runs = drawing.runs
  var pairs = overlapping_runs(runs, runs, 1)
  for i in 1..runs.size {
    if runs[i - 1].y == runs[i].y { pairs.push((i - 1, i)) }
  }

  pairs
}

pub fn find(drawing: Drawing) -> Regions {
  runs = drawing.runs
  var joined = graph.UnionFind.new()
  for (i, j) in touching_runs(drawing) {
    if runs[i].number == runs[j].number { _ = joined.union(i, j) }
  }

  var all = List<Region>(), of_run = List<Size>()
  for i, run in runs {
    earliest = joined.find(i)
    index = if earliest == i { all.size } else { of_run[earliest] }
    if earliest == i {
      all.push(Region { number: run.number, pixels: 0, first: run, is_at_edge: false })
    }

    of_run.push(index)
    all[index].pixels += run.pixels()
    if drawing.canvas.has_at_edge(run) { all[index].is_at_edge = true }
  }

  Regions { all, of_run }
}

// Returns each region's index, paired with each other palette number that it touches.
pub fn borders(drawing: Drawing, found: Regions) -> Set<(Size, Number)> {
  var pairs = Set<(Size, Number)>()
  for (i, j) in touching_runs(drawing) {
    if drawing.runs[i].number == drawing.runs[j].number { continue }
    pairs.add((found.of_run[i], drawing.runs[j].number))
    pairs.add((found.of_run[j], drawing.runs[i].number))
  }

  pairs
}
