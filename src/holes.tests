import ./model
import ./samples { hair, pixel_rows, random_shot, rows_of, shot_of, skin }

fn filled(rows: Str, limit: Limit = 10) -> (Text, List<Verdict>) {
  shot = shot_of([rows])
  var drawing = copy shot.drawings[0]
  holes = fill(edit drawing, regions.find(drawing), shot.palette, limit).holes
  (rows_of(drawing), holes.map(hole => hole.verdict))
}

fn is_left(rows: Str, reason: Verdict) -> Bool { filled(rows) == (rows, [reason]) }

test "a hole that touches one paint is filled, whatever ink it touches too" {
  expect filled("hhh h.h hhh") == ("hhh hhh hhh", [:fill(hair)])
  expect filled("#### #..+ ##.+ ##s+") == ("#### #ss+ ##s+ ##s+", [:fill(skin)])
}

test "two regions of the same entry count as one paint" {
  expect filled("### h.h ###") == ("### hhh ###", [:fill(hair)])
}

test "paint at a hole's corner doesn't touch it" {
  expect filled("hh# h.# ##s") == ("hh# hh# ##s", [:fill(hair)])
}

test "a hole has to be below the limit" {
  expect filled("hhhh h..h h.hh hhhh", 4) == ("hhhh hhhh hhhh hhhh", [:fill(hair)])
  expect filled("hhhh h..h h.hh hhhh", 3) == ("hhhh h..h h.hh hhhh", [])
}

test "a hole between two paints is left, even if they're the same by day" {
  expect is_left("hhh h.s hhh", :several_paints)
  expect is_left("hhh h.g hhh", :several_paints)
  expect is_left("##### h...# ###.# ###d#", :several_paints)
}

test "a hole is never filled with ink" {
  expect is_left("### #.# ###", :no_paint)
  expect is_left("+++ +.+ +++", :no_paint)
  expect is_left(".", :no_paint)
}

test "a hole at any edge is left" {
  expect is_left(each("h.h hhh hhh", "hhh .hh hhh", "hhh hh. hhh", "hhh hhh h.h"), :at_edge)
}

test "filling matches the model, and a second pass changes nothing" (seed: u64) {
  shot = random_shot(seed)
  for original in shot.drawings {
    for limit in [1, 2, 4, 200] {
      grid = pixel_rows(original)
      var drawing = copy original
      Gaps { holes, large } = fill(edit drawing, regions.find(drawing), shot.palette, limit)
      expect pixel_rows(drawing) == model.filled(grid, limit)
      expect holes.map(hole => (hole.region.pixels, hole.paints))
        == model.holes(grid, limit).map(area => (area.points.size, model.paints_around(grid, area)))
      expect large.map(gap => (gap.region.pixels, gap.paints)) == model.large_gaps(grid, limit)
        .map(area => (area.points.size, model.paints_around(grid, area)))

      var again = copy drawing
      expect fill(edit again, regions.find(again), shot.palette, limit)
        == Gaps { holes: holes.filter(hole => hole.verdict is not :fill(_)), large }
      expect again == drawing
    }
  }
}
