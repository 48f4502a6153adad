// A slow and obvious version of the checks, which works pixel by pixel. It's written from the rules
// in README.md, and has to stay apart from the real code so that it can't share its mistakes.

pub type Grid = List<List<u16>>

// `points` are x and y. The first is the region's first in reading order.
pub data Area { number: u16, points: List<(Int, Int)> }

fn beside(grid: Grid, x: Int, y: Int) -> List<(Int, Int)> {
  [(x - 1, y), (x + 1, y), (x, y - 1), (x, y + 1)].filter(
    ((column, row)) => 0 <= row < grid.size and 0 <= column < grid[0].size
  )
}

pub fn is_at_edge(grid: Grid, area: Area) -> Bool {
  area.points.any(((x, y)) => beside(grid, x, y).size < 4)
}

pub fn areas(grid: Grid) -> List<Area> {
  var found = List<Area>()
  for y, row in grid {
    for x, number in row {
      if not found.any(area => area.points.has((x, y))) {
        found.push(Area { number, points: flood(grid, x, y) })
      }
    }
  }

  found
}

fn flood(grid: Grid, x: Int, y: Int) -> List<(Int, Int)> {
  var points: List<(Int, Int)> = [(x, y)], done = 0
  while done < points.size {
    for (column, row) in beside(grid, points[done].0, points[done].1) {
      if grid[row][column] == grid[y][x] { points.push_unique((column, row)) }
    }

    done += 1
  }

  points
}
