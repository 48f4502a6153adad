import ./holes
import ./lists { label, names }
import ./model { Area, Grid }
import ./samples {
  eye_white, grids_of, hair, pixel_rows, random_close_up, random_shot, random_slip, random_specks,
  random_timing, shadow, shot_of, skin,
}

fn list_for(drawings: [Str]) -> Text { lists.check(shot_of(drawings), 3).list }

expect list_for(["hh", "hh"]) == "2 drawings, 0 holes filled, 0 places to check.\n"

test "each kind of hole has its own words, and the filled ones come last" {
  expect list_for(["hhhhh###hhhhhh h..hh#.#h.sh.h hhhhh###hhhhg. hhhhhhhhhhhhhh .hhhhhhhhhhhhh"])
    == """
      Drawing 1 (A1)
        hole    x 6, y 1 (1 pixel): touches no paint
        hole    x 9, y 1 (1 pixel): touches "hair" and "skin"
        hole    x 12, y 1 (1 pixel): touches "hair" and "hair shine" (alike by day, but #403060 and #a0a0ff at night)
        hole    x 13, y 2 (1 pixel): touches "hair" and "hair shine" (alike by day, but #403060 and #a0a0ff at night)
        hole    x 0, y 4 (1 pixel): touches "hair" and the edge of the drawing
        filled  x 1, y 1 (2 pixels): now "hair"

      1 drawing, 1 hole filled, 5 places to check.

      """
}

test "entries whose day colors are only close get the warning about night" {
  colors = shot_of(["."]).palette
  expect night_warning(skin, eye_white, colors)
    == " (alike by day, but #8080b0 and #c0c0e0 at night)"
  expect night_warning(hair, shadow, colors) == "" and night_warning(unpainted, hair, colors) == ""
}

test "a sudden color is listed by name, and only drawings with findings have a heading" {
  expect list_for(["hhh#sss", "ggg#sss", "hhh#sss", "hhh#..."]) == """
    Drawing 2 (A2)
      color   x 0, y 0 (3 pixels): "hair shine" here, but "hair" on either side (alike by day, but #a0a0ff and #403060 at night)

    Drawing 4 (A4)
      change  x 4, y 0 (3 pixels): unpainted here, but "skin" in the drawing before

    4 drawings, 0 holes filled, 2 places to check.

    """
}

test "a highlight that was left unpainted is filled as a hole, and then listed as lost" {
  expect list_for(["hhh hgh hhh", "hhh h.h hhh", "hhh hgh hhh"]) == """
    Drawing 2 (A2)
      lost    x 1, y 1 (1 pixel): "hair" here, but a patch of "hair shine" on either side (alike by day, but #403060 and #a0a0ff at night)
      filled  x 1, y 1 (1 pixel): now "hair"

    3 drawings, 1 hole filled, 1 place to check.

    """
}

test "a bare patch names its paints as a hole does, and comes between the hints and the holes" {
  before = "hhhhhhhhhh hhhhhhhhhh hhhhhhhhhh hhhhhhhhhh ########## ssssssssss"
  here = "hhhhhhhhhh h.ghhh...g hhhhhhhhhh hs...ghhhh ########## dddddddddd"
  expect list_for([before, here]) == """
    Drawing 2 (A2)
      change  x 0, y 5 (10 pixels): "hair shadow" here, but "skin" in the drawing before
      bare    x 6, y 1 (3 pixels): touches "hair" and "hair shine" (alike by day, but #403060 and #a0a0ff at night)
      bare    x 2, y 3 (3 pixels): touches "hair" and "skin" and "hair shine"
      hole    x 1, y 1 (1 pixel): touches "hair" and "hair shine" (alike by day, but #403060 and #a0a0ff at night)

    2 drawings, 0 holes filled, 4 places to check.

    """
}

test "a lost line stands in for the bare line of its own region, and for no other" {
  right = "########### #hhdds#...h ###########"
  expect list_for([right, "########### #....s#...h ###########", right]) == """
    Drawing 1 (A1)
      bare    x 7, y 1 (3 pixels): touches "hair"

    Drawing 2 (A2)
      lost    x 1, y 1 (2 pixels): unpainted here, but a patch of "hair" on either side
      lost    x 3, y 1 (2 pixels): unpainted here, but a patch of "hair shadow" on either side
      bare    x 7, y 1 (3 pixels): touches "hair"

    Drawing 3 (A3)
      bare    x 7, y 1 (3 pixels): touches "hair"

    3 drawings, 0 holes filled, 5 places to check.

    """
}

test "a patch is still bare if only the next drawing's line tells of it" {
  expect list_for(["##### #...s #####", "##### #hhhs #####"]) == """
    Drawing 1 (A1)
      bare    x 1, y 1 (3 pixels): touches "skin"

    Drawing 2 (A2)
      change  x 1, y 1 (3 pixels): "hair" here, but unpainted in the drawing before

    2 drawings, 0 holes filled, 2 places to check.

    """
}

fn points_at(line: Str, area: Area) -> Bool {
  (x, y) = area.points[0]
  line.contains(" x {x}, y {y} ({area.points.size} pixel")
}

// A `lost` line points at a patch of the drawing before, and any other at the gap itself.
fn tells_of(line: Str, gap: Area, before: Grid) -> Bool {
  if label(line) != "lost" { return points_at(line, gap) }
  line.contains("unpainted here")
    and model.areas(before).any(patch => points_at(line, patch) and model.is_mostly_in(patch, gap))
}

test "every unpainted region that touches paint and isn't background is listed" (seed: u64) {
  expect_every_gap_once(random_shot(seed))
}

test "every gap that's owed a line is listed in a hold" (seed: u64) {
  expect_every_gap_once(random_timing(seed).held)
}

test "every gap that's owed a line is listed in a close-up, and in a hold with specks" (seed: u64) {
  expect_every_gap_once(random_close_up(seed))
  expect_every_gap_once(random_specks(seed))
}

// Otherwise the test above could pass without trying one.
test "the random close-ups often have a gap at the edge that's owed a line, and one that isn't" {
  var counts = Map<Bool, Int>()
  for seed in 0..100 {
    grids = grids_of(random_close_up(u64(seed)))
    for area in model.areas(grids[1]) {
      if area.number == unpainted and area.points.size >= 4 and model.is_at_edge(grids[1], area) {
        counts.increment(model.is_painted_on_either_side(grids, 1, 4, area))
      }
    }
  }

  expect counts.size == 2 and counts.all((_, count) => count >= 10)
}

fn expect_every_gap_once(original: Shot) {
  grids = grids_of(original)
  for limit in [1, 2, 4, 200] {
    checked = lists.check(original, limit)
    for index, lines in checked.lines() {
      grid = grids[index]
      (earlier, _) = model.either_side(grids, index, limit)
      before = if earlier >= 0 { pixel_rows(checked.filled.drawings[earlier]) } else { [] }
      for area in model.areas(grid) {
        if area.number != unpainted or model.paints_around(grid, area).is_empty() { continue }
        if model.is_at_edge(grid, area)
            and not model.is_painted_on_either_side(grids, index, limit, area) {
          continue
        }

        told = lines.filter(line => tells_of(line, area, before))
        expect not told.is_empty()

        // A bare line is only there if no other line tells of the region.
        expect told.size == 1 or not told.any(line => label(line) == "bare")
      }
    }
  }
}

fn place(area: Area) -> Text {
  (x, y) = area.points[0]
  "x {x}, y {y} ({area.points.size} pixel{if area.points.size == 1 { "" } else { "s" }}):"
}

fn touching(grid: Grid, area: Area) -> Text {
  paints = model.paints_around(grid, area).map(number => names[number])
  if paints is [paint] and model.is_at_edge(grid, area) {
    return "touches {paint} and the edge of the drawing"
  }

  "touches {if paints.is_empty() { "no paint" } else { paints.join(" and ") }}"
}

test "every hole has a true line, which says filled only if its pixels changed" (seed: u64) {
  expect_true_gaps(random_shot(seed))
}

test "every hole in a close-up has a true line, and no background is called bare" (seed: u64) {
  expect_true_gaps(random_close_up(seed))
}

fn expect_true_gaps(original: Shot) {
  grids = grids_of(original)
  for limit in [2, 4, 200] {
    checked = lists.check(original, limit)
    for index, lines in checked.short_lines() {
      (grid, in_copy) = (grids[index], pixel_rows(checked.filled.drawings[index]))
      var left = List<Text>(), filled = List<Text>()
      for area in model.holes(grid, limit) {
        now = in_copy[area.points[0].1][area.points[0].0]
        if now != unpainted {
          filled.push("filled  {place(area)} now {names[now]}")
        } else {
          left.push("hole    {place(area)} {touching(grid, area)}")
        }
      }

      expect lines.filter(line => label(line) is "hole" | "filled") == left + filled
      bare =
        model.bare(grids, index, limit).map(area => "bare    {place(area)} {touching(grid, area)}")
      expect lines.all(line => label(line) != "bare" or bare.has(line))
    }
  }
}

fn hint_line(remark: model.Remark, grids: [Grid], drawing: Size) -> Text {
  grid = grids[if remark.kind == "lost" { model.either_side(grids, drawing, 1).0 } else { drawing }]
  area = model.areas(grid).first_where(area => area.points[0] == remark.point) else panic("no area")
  (here, elsewhere) = (names[remark.here], names[remark.elsewhere])
  match remark.kind {
    "color" => "color   {place(area)} {here} here, but {elsewhere} on either side"
    "change" => "change  {place(area)} {here} here, but {elsewhere} in the drawing before"
    else => "lost    {place(area)} {here} here, but a patch of {elsewhere} on either side"
  }
}

test "with nothing filled, the in-place hints' lines are the model's" (seed: u64) {
  shot = random_slip(seed).shot
  grids = grids_of(shot)
  for index, lines in lists.check(shot, 1).short_lines() {
    expect lines.filter(line => label(line) != "bare")
      == model.remarks(grids, index, 1).map(remark => hint_line(remark, grids, index))
  }
}

// Returns each drawing's lines that have one of these labels.
fn lines_labeled(labels: [Str], original: Shot, limit: holes.Limit) -> List<List<Text>> {
  all = lists.check(original, limit).short_lines()
  all.map(lines => lines.filter(line => labels.has(label(line))))
}

test "every drawing of a hold has the same lost lines, and the same bare lines give way" (
  seed: u64,
) {
  timing = random_timing(seed)
  for limit in [1, 10] {
    lost = lines_labeled(["lost"], timing.held, limit)
    bare = lines_labeled(["bare"], timing.held, limit)
    for index in 1..lost.size {
      if timing.shown[index] != timing.shown[index - 1] { continue }
      expect lost[index] == lost[index - 1]

      // In the hold's first drawing, a bare line may give way to a change too.
      expect bare[index - 1].all(line => bare[index].has(line))
      if index > 1 and timing.shown[index] == timing.shown[index - 2] {
        expect bare[index] == bare[index - 1]
      }
    }
  }
}

// A hold that ends the shot has no lost lines, so cutting the shot there takes them away.
test "a hold's lost lines take the place of no other but a bare one" (seed: u64) {
  timing = random_timing(seed)
  others: [Str] = ["color", "change", "hole", "filled"]
  for index, lines in lines_labeled(others, timing.held, 10) {
    if timing.shown.get(index + 1) != timing.shown[index] { continue }
    cut = Shot { ..timing.held, drawings: timing.held.drawings[..index + 2] }
    expect lines == lines_labeled(others, cut, 10)[index]
  }
}

test "a patch that's lost in a drawing is lost in every drawing of its hold" (seed: u64) {
  timing = random_timing(seed)
  for limit in [1, 10] {
    once = lines_labeled(["lost"], timing.once, limit)
    for index, lines in lines_labeled(["lost"], timing.held, limit) {
      expect once[timing.shown[index]].all(line => lines.has(line))
    }
  }
}

// Otherwise the test above could pass by comparing empty lists.
test "the random timings often hold a drawing that has a lost patch" {
  var count = 0
  for seed in 0..100 {
    timing = random_timing(u64(seed))
    for index, lines in lines_labeled(["lost"], timing.once, 10) {
      if not lines.is_empty() and timing.shown.count(shown => shown == index) > 1 { count += 1 }
    }
  }

  expect count >= 10
}
