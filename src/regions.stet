// Finds connected regions: pixels with one palette number that are joined side to side. Pixels that
// only meet at a corner aren't joined, or paint would leak through a thin diagonal line.
import graph
import ./palette { Number }
import ./pixels
import ./shot { Drawing, Run, is_in_reading_order }

// `first` is the region's first run in reading order. Its left pixel is a place to point at that's
// always inside the region, which the middle of a ring or a crescent isn't.
pub data Region { number: Number, pixels: Int, first: Run, is_at_edge: Bool }

// Tells a region from the others in its drawing, however the drawing's runs are split.
pub fn Region.key(self) -> (Number, Int, u16, u16) { (@number, @pixels, @first.left, @first.y) }

// `all` is in reading order. `of_run` has the index in `all` for each of the drawing's runs.
pub data Regions { all: List<Region>, of_run: List<Size> }

spec fn overlap(a: Run, b: Run, rows_down: Int) -> Bool {
  a.y + rows_down == b.y and a.shares_columns(b)
}

// Returns the indexes of each run in `first` and each in `second` that share a pixel, once `first`
// has been moved down by `rows_down`.
//
// Use this to walk along two lists of runs. Only `painted_in_both` in background.stet and
// `shared_pixels` in shapes.stet have their own walks, since the list of pairs slows them down.
pub fn overlapping_runs(first: [Run], second: [Run], rows_down: u16) -> List<(Size, Size)> {
  proved require is_in_reading_order(first), is_in_reading_order(second)
  claim every (a, b) in result {
    a < first.size and b < second.size and overlap(first[a], second[b], rows_down)
  }

  claim every a in 0..first.size {
    every b in 0..second.size {
      if overlap(first[a], second[b], rows_down) { result.has((a, b)) }
    }
  }

  claim every j in 0..result.size {
    every i in 0..j { result[i] != result[j] }
  }

  var pairs = List<(Size, Size)>()
  pairs.reserve(first.size + second.size)
  var i: Size = 0, j: Size = 0
  while i < first.size and j < second.size {
    // Every overlap of a run that has been passed, in either list, has been found.
    invariant every p in 0..first.size {
      every q in 0..second.size {
        if (p < i or q < j) and overlap(first[p], second[q], rows_down) { pairs.has((p, q)) }
      }
    }

    invariant every (p, q) in pairs { p + q < i + j }

    a = first[i]
    b = second[j]
    y = Int(a.y) + rows_down
    if y == b.y and a.left < b.right and b.left < a.right { pairs.push((i, j)) }

    // The run that ends sooner can't overlap any later one.
    if y < b.y or (y == b.y and a.right <= b.right) { i += 1 } else { j += 1 }
  }

  pairs
}

// Returns the indexes of each two runs that touch, with the earlier one first.
pub fn touching_runs(drawing: Drawing) -> List<(Size, Size)> {
  claim every (a, b) in result {
    a < drawing.runs.size and b < drawing.runs.size and drawing.runs[a].touches(drawing.runs[b])
  }

  claim every b in 0..drawing.runs.size {
    every a in 0..b {
      if drawing.runs[a].touches(drawing.runs[b]) { result.has((a, b)) }
    }
  }

  runs = drawing.runs
  var pairs = overlapping_runs(runs, runs, 1)
  for i in 1..runs.size {
    invariant every k in 1..i {
      if runs[k - 1].y == runs[k].y { pairs.has((k - 1, k)) }
    }

    if runs[i - 1].y == runs[i].y { pairs.push((i - 1, i)) }
  }

  // Runs that touch in one row have none between them.
  prove every b in 0..runs.size {
    every a in 0..b {
      if runs[a].y == runs[b].y and runs[a].touches(runs[b]) { a == b - 1 }
    }
  }

  pairs
}

// Runs that touch and have the same palette number have the same label.
pub spec fn keeps_together(runs: [Run], labels: [Int]) -> Bool {
  labels.size == runs.size and every i in 0..runs.size {
    every j in 0..runs.size {
      if runs[i].touches(runs[j]) and runs[i].number == runs[j].number { labels[i] == labels[j] }
    }
  }
}

// The labels are the connected regions: they keep together all that they have to, and nothing that
// another labeling could part.
pub spec fn are_regions(runs: [Run], labels: [Int]) -> Bool {
  keeps_together(runs, labels) and every other: [Int] {
    if keeps_together(runs, other) {
      every i in 0..runs.size {
        every j in 0..runs.size {
          if labels[i] == labels[j] { other[i] == other[j] }
        }
      }
    }
  }
}

// Counts the pixels with this label, in as many runs as there are labels.
pub spec fn pixels_labeled(runs: [Run], labels: [Int], label: Int) -> Int {
  if labels.size == 0 or labels.size > runs.size { return 0 }
  last = labels.size - 1
  pixels_labeled(runs, labels[..last], label)
    + if labels[last] == label { runs[last].right - runs[last].left } else { 0 }
}

pub spec fn reaches_edge(drawing: Drawing, labels: [Int], label: Int) -> Bool {
  any i in 0..min(labels.size, drawing.runs.size) {
    run = drawing.runs[i]
    labels[i] == label
      and (run.y == 0
        or run.y + 1 == drawing.canvas.height
        or run.left == 0
        or run.right == drawing.canvas.width)
  }
}

// `run` is one of the runs with this label.
pub spec fn is_labeled(runs: [Run], labels: [Int], label: Int, run: Run) -> Bool {
  any i in 0..min(labels.size, runs.size) { labels[i] == label and runs[i] == run }
}

// Returns, for each run, the index of the first run in its region.
fn earliest_runs(drawing: Drawing) -> List<Size> {
  claim are_regions(drawing.runs, result)
  claim every i in 0..result.size {
    result[i] <= i
      and result[result[i]] == result[i]
      and drawing.runs[result[i]].number == drawing.runs[i].number
  }

  runs = drawing.runs
  pairs = touching_runs(drawing)
  var joined = graph.UnionFind.new()
  for done, (i, j) in pairs {
    invariant every (a, b) in pairs[..done] {
      if runs[a].number == runs[b].number { joined.smallest_in_set(a) == joined.smallest_in_set(b) }
    }

    invariant every k in 0..runs.size {
      root = joined.smallest_in_set(k)
      0 <= root <= k
        and joined.smallest_in_set(root) == root
        and runs[root].number == runs[k].number
    }

    invariant every other: [Int] {
      if keeps_together(runs, other) {
        every k in 0..runs.size { other[joined.smallest_in_set(k)] == other[k] }
      }
    }

    if runs[i].number == runs[j].number { _ = joined.union(i, j) }
  }

  joined.labels(runs.size)
}

// These are the drawing's connected regions, and all that they say of themselves is true.
pub spec fn Regions.describes(self, drawing: Drawing) -> Bool {
  opaque
  are_regions(drawing.runs, @of_run)
    and every i, index in @of_run {
      index < @all.size
        and @all[index].number == drawing.runs[i].number
        and not drawing.runs[i].is_before(@all[index].first)
    }
    and every index, region in @all {
      region.pixels == pixels_labeled(drawing.runs, @of_run, index)
        and region.is_at_edge == reaches_edge(drawing, @of_run, index)
        and is_labeled(drawing.runs, @of_run, index, region.first)
    }
}

pub spec fn are_of(found: [Regions], drawings: [Drawing]) -> Bool {
  found.size == drawings.size and every i, each in found { each.describes(drawings[i]) }
}

pub proof fn regions_differ(drawing: Drawing, found: Regions) {
  require found.describes(drawing)
  claim every a, first in found.all {
    every b, second in found.all {
      if first == second { a == b }
    }
  }
}

pub fn find(drawing: Drawing) -> Regions {
  claim result.describes(drawing)

  runs = drawing.runs
  earliest = earliest_runs(drawing)
  var all = List<Region>(), of_run = List<Size>()
  of_run.reserve(runs.size)
  for i, run in runs {
    invariant of_run.size == i
    invariant every k in 0..i {
      of_run[k] < all.size and all[of_run[k]].number == runs[k].number
    }

    invariant every a in 0..i {
      every b in 0..i { (of_run[a] == of_run[b]) == (earliest[a] == earliest[b]) }
    }

    invariant every label: Size {
      pixels_labeled(runs, of_run, label) == if label < all.size { all[label].pixels } else { 0 }
    }

    index = if earliest[i] == i { all.size } else { of_run[earliest[i]] }
    if earliest[i] == i {
      all.push(Region { number: run.number, pixels: 0, first: run, is_at_edge: false })
    }

    of_run.push(index)
    all[index].pixels += run.pixels()
    if drawing.canvas.has_at_edge(run) { all[index].is_at_edge = true }
  }

  Regions { all, of_run }
}

// Returns the region of `drawing` that has the first pixel of `place`, which may be another
// drawing's run.
pub fn Regions.at(self, drawing: Drawing, place: Run) -> Region? {
  proved require @describes(drawing)
  claim result == @all.get(pixels.frame(drawing, self).region_at(pixels.start(place)))

  index = drawing.index_from(place)
  run = try drawing.runs.get(index)
  if run.y == place.y and run.left <= place.left { @all[@of_run[index]] } else { none }
}

// Returns each region's index, paired with each other palette number that it touches.
pub fn borders(drawing: Drawing, found: Regions) -> Set<(Size, Number)> {
  proved require found.describes(drawing)
  claim every index, region in found.all {
    every number: Number {
      if number != region.number and pixels.frame(drawing, found).touches(index, number) {
        result.has((index, number))
      }
    }
  }

  var pairs = Set<(Size, Number)>()
  touching = touching_runs(drawing)
  for done, (i, j) in touching {
    invariant every (a, b) in touching[..done] {
      if drawing.runs[a].number != drawing.runs[b].number {
        pairs.has((found.of_run[a], drawing.runs[b].number))
          and pairs.has((found.of_run[b], drawing.runs[a].number))
      }
    }

    if drawing.runs[i].number == drawing.runs[j].number { continue }
    pairs.add((found.of_run[i], drawing.runs[j].number))
    pairs.add((found.of_run[j], drawing.runs[i].number))
  }

  prove every index, region in found.all {
    every number: Number {
      if number != region.number and pixels.frame(drawing, found).touches(index, number) {
        pairs.has((index, number))
      }
    }
  } by {
    pixels.touching_by_runs(pixels.frame(drawing, found), index, number)
  }

  pairs
}
