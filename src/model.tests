// A slow and obvious version of the checks, which works pixel by pixel. It's written from the rules
// in README.md, and has to stay apart from the real code so that it can't share its mistakes.

pub type Grid = List<List<u16>>

// `points` are x and y. The first is the region's first in reading order.
pub data Area { number: u16, points: List<(Int, Int)> }

pub fn beside(grid: Grid, x: Int, y: Int) -> List<(Int, Int)> {
  [(x - 1, y), (x + 1, y), (x, y - 1), (x, y + 1)].filter(
    ((column, row)) => 0 <= row < grid.size and 0 <= column < grid[0].size
  )
}

pub fn is_at_edge(grid: Grid, area: Area) -> Bool {
  area.points.any(((x, y)) => beside(grid, x, y).size < 4)
}

pub fn areas(grid: Grid) -> List<Area> {
  var found = List<Area>()
  for y, row in grid {
    for x, number in row {
      if not found.any(area => area.points.has((x, y))) {
        found.push(Area { number, points: flood(grid, x, y) })
      }
    }
  }

  found
}

fn flood(grid: Grid, x: Int, y: Int) -> List<(Int, Int)> {
  var points: List<(Int, Int)> = [(x, y)], done = 0
  while done < points.size {
    for (column, row) in beside(grid, points[done].0, points[done].1) {
      if grid[row][column] == grid[y][x] { points.push_unique((column, row)) }
    }

    done += 1
  }

  points
}

const unpainted = 0

// In the samples' palette, 1 and 2 are inks, and the rest are paints.
pub fn is_ink(number: u16) -> Bool { number == 1 or number == 2 }
pub fn is_paint(number: u16) -> Bool { number > 2 }

pub fn holes(grid: Grid, limit: Int) -> List<Area> {
  areas(grid).filter(area => area.number == unpainted and area.points.size < limit)
}

pub fn large_gaps(grid: Grid, limit: Int) -> List<Area> {
  areas(grid).filter(
    area => area.number == unpainted
      and area.points.size >= limit
      and not paints_around(grid, area).is_empty()
  )
}

pub fn bare(grids: [Grid], drawing: Int, limit: Int) -> List<Area> {
  large_gaps(grids[drawing], limit).filter(
    area => not is_at_edge(grids[drawing], area)
      or is_painted_on_either_side(grids, drawing, limit, area)
  )
}

// More than half of the area's pixels have paint in both of the drawing's neighbors, in the copy.
pub fn is_painted_on_either_side(grids: [Grid], drawing: Int, limit: Int, area: Area) -> Bool {
  (earlier, later) = either_side(grids, drawing, limit)
  if earlier < 0 or later == grids.size { return false }
  (before, after) = (filled(grids[earlier], limit), filled(grids[later], limit))
  2 * area.points.count(((x, y)) => is_paint(before[y][x]) and is_paint(after[y][x]))
    > area.points.size
}

pub fn paints_around(grid: Grid, area: Area) -> List<u16> {
  var paints = List<u16>()
  for (x, y) in area.points {
    for (column, row) in beside(grid, x, y) {
      if is_paint(grid[row][column]) { paints.push_unique(grid[row][column]) }
    }
  }

  paints.sorted()
}

pub fn filled(grid: Grid, limit: Int) -> Grid {
  var after = copy grid
  for hole in holes(grid, limit) {
    if paints_around(grid, hole) is [paint] and not is_at_edge(grid, hole) {
      for (x, y) in hole.points { after[y][x] = paint }
    }
  }

  after
}

pub fn is_mostly_in(part: Area, whole: Area) -> Bool {
  part.points.count(point => whole.points.has(point))
    > part.points.count(point => not whole.points.has(point))
}

pub fn is_match(a: Area, b: Area) -> Bool { is_mostly_in(a, b) and is_mostly_in(b, a) }

// What the painter is told, and about which pixel.
pub data Remark { kind: Text, point: (Int, Int), here: u16, elsewhere: u16 }

fn clash(a: Area, b: Area) -> Bool {
  a.number != b.number and not is_ink(a.number) and not is_ink(b.number)
}

fn match_in(shot: [List<Area>], drawing: Int, area: Area) -> Area? {
  (try shot.get(drawing)).first_where(other => is_match(area, other))
}

fn gets_color_line(shot: [List<Area>], drawing: Int, area: Area) -> Bool {
  before = match_in(shot, drawing - 1, area) else return false
  after = match_in(shot, drawing + 1, area) else return false
  before.number == after.number and clash(area, before)
}

// `grids` are the original's or the copy's, and `limit` is the one that the copy is made with.
pub fn remarks(grids: [Grid], drawing: Int, limit: Int) -> List<Remark> {
  shot = grids.map(grid => areas(grid))
  var found = List<Remark>()
  for area in shot[drawing] {
    before = match_in(shot, drawing - 1, area) else continue
    remark = Remark { kind: "", point: area.points[0], here: area.number, elsewhere: before.number }
    if gets_color_line(shot, drawing, area) {
      found.push(Remark { ..remark, kind: "color" })
    } else if clash(area, before) and not gets_color_line(shot, drawing - 1, before) {
      found.push(Remark { ..remark, kind: "change" })
    }
  }

  (earlier, later) = either_side(grids, drawing, limit)
  if earlier < 0 or later == shot.size { return found }
  for before in shot[earlier] {
    for area in shot[drawing] {
      if not is_absorbed(shot, later, before, area) { continue }
      parts = shot[earlier].filter(part => is_absorbed(shot, later, part, area))
      is_made_of_them = parts.sum(part => part.points.size) * 2 > area.points.size
      if is_made_of_them
          or touches(grids[earlier], before, area.number)
          or keeps_its_outline(grids[earlier], before, grids[drawing]) {
        point = before.points[0]
        found.push(Remark { kind: "lost", point, here: area.number, elsewhere: before.number })
      }
    }
  }

  found
}

// Returns the nearest drawings that differ from this one in the copy. They may be just outside the
// shot.
pub fn either_side(grids: [Grid], drawing: Int, limit: Int) -> (Int, Int) {
  here = filled(grids[drawing], limit)
  var earlier = drawing - 1, later = drawing + 1
  while earlier >= 0 and filled(grids[earlier], limit) == here { earlier -= 1 }
  while later < grids.size and filled(grids[later], limit) == here { later += 1 }
  (earlier, later)
}

fn is_absorbed(shot: [List<Area>], later: Int, before: Area, area: Area) -> Bool {
  if not is_mostly_in(before, area) or not clash(area, before) { return false }
  after = match_in(shot, later, before) else return false
  before.number == after.number
    and is_mostly_in(after, area)
    and not is_match(before, area)
    and not is_match(after, area)
}

fn touches(grid: Grid, area: Area, number: u16) -> Bool {
  area.points.any(
    ((x, y)) => beside(grid, x, y).any(((column, row)) => grid[row][column] == number)
  )
}

fn keeps_its_outline(before: Grid, area: Area, here: Grid) -> Bool {
  var outline = List<(Int, Int)>()
  for (x, y) in area.points {
    for (column, row) in beside(before, x, y) {
      if is_ink(before[row][column]) { outline.push_unique((column, row)) }
    }
  }

  outline.count(((x, y)) => is_ink(here[y][x])) > outline.count(((x, y)) => not is_ink(here[y][x]))
}

pub fn center(area: Area) -> (Int, Int) {
  xs = area.points.map(point => point.0).sorted()
  ys = area.points.map(point => point.1).sorted()
  ((xs[0] + xs[xs.size - 1]) / 2, (ys[0] + ys[ys.size - 1]) / 2)
}

fn step(from: Area, to: Area) -> (Int, Int) {
  (center(to).0 - center(from).0, center(to).1 - center(from).1)
}

fn moved(area: Area, across: Int, down: Int) -> Area {
  Area { ..area, points: area.points.map(((x, y)) => (x + across, y + down)) }
}

// Returns the area's twins among `others`, which are in reading order, with the nearest first.
pub fn twins(area: Area, others: [Area], reach: Int) -> List<Area> {
  others
    .filter(other => {
      (across, down) = step(area, other)
      across.abs() <= reach and down.abs() <= reach and is_match(moved(area, across, down), other)
    })
    .sorted_by(other => step(area, other).0.pow(2) + step(area, other).1.pow(2))
}

fn twins_with(number: u16, area: Area, others: [Area], reach: Int) -> List<Area> {
  twins(area, others.filter(other => other.number == number), reach)
}

// A `follow` line, which is about `area`: a region here, or a patch of the neighbor before.
pub data Lead { is_patch: Bool, area: Area, point: (Int, Int), here: u16, elsewhere: u16 }

// Returns a drawing's `follow` lines, before any are left out as repeats.
pub fn leads(grids: [Grid], drawing: Int, limit: Int, reach: Int) -> List<Lead> {
  (earlier, later) = either_side(grids, drawing, limit)
  if earlier < 0 or later == grids.size { return [] }
  (before, here, after) = (areas(grids[earlier]), areas(grids[drawing]), areas(grids[later]))
  var found = List<Lead>()
  for area in here {
    if area.points.size < limit or is_ink(area.number) { continue }
    if not twins_with(area.number, area, before + after, reach).is_empty() { continue }
    for twin in twins(area, before, reach) {
      if is_paint(twin.number) and not twins_with(twin.number, area, after, reach).is_empty() {
        point = area.points[0]
        found.push(Lead { is_patch: false, area, point, here: area.number, elsewhere: twin.number })
        break
      }
    }
  }

  for patch in before {
    if patch.points.size < limit or not is_paint(patch.number) { continue }
    [twin, ..] = twins_with(patch.number, patch, after, 2 * reach) else continue
    if [patch, twin].any(each => not twins_with(patch.number, each, here, reach).is_empty()) {
      continue
    }

    (across, down) = step(patch, twin)
    halfway = moved(patch, across.sign() * (across.abs() / 2), down.sign() * (down.abs() / 2))
    area = here.first_where(each => is_mostly_in(halfway, each)) else continue
    if is_paint(area.number)
        and area.number != patch.number
        and touches(grids[earlier], patch, area.number)
        and not found.any(
          lead => not lead.is_patch and lead.area == area and lead.elsewhere == patch.number
        ) {
      inside = halfway.points.filter(point => area.points.has(point))
      point = inside.sorted_by(((x, y)) => (y, x))[0]
      found.push(Lead {
        is_patch: true,
        area: patch,
        point,
        here: area.number,
        elsewhere: patch.number,
      })
    }
  }

  found
}
