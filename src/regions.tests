import ./model
import ./samples { pixel_rows, random_shot, shot_of }

fn sizes(rows: Str) -> List<Int> {
  find(shot_of([rows]).drawings[0]).all.map(each => each.pixels)
}

test "arms that join further down are one region" {
  expect sizes("h.h.h h.h.h hhhhh") == [11, 2, 2]
}

test "a diagonal line keeps two regions apart" { expect sizes("hh# h#h #hh") == [3, 1, 1, 3, 1] }

test "the end of a row doesn't touch the start of the next" {
  expect sizes("..h h##") == [2, 1, 1, 2]
}

test "entries with the same day color are separate regions" { expect sizes("hhg hgg") == [3, 3] }

test "regions match a flood fill" (seed: u64) {
  for drawing in random_shot(seed).drawings {
    grid = pixel_rows(drawing)
    expected = model.areas(grid)
    found = find(drawing)
    expect found.all.size == expected.size
    for index, region in found.all {
      area = expected[index]
      expect region.number == area.number and region.pixels == area.points.size
      expect (Int(region.first.left), Int(region.first.y)) == area.points[0]
      expect region.is_at_edge == model.is_at_edge(grid, area)
    }

    for index, run in drawing.runs {
      expect expected[found.of_run[index]].points.has((Int(run.left), Int(run.y)))
    }
  }
}
