import ./changes { InPlaceHint }
import ./checker
import ./lists { label, names }
import ./model { Area, Grid, Lead }
import ./samples { grids_of, pixel_rows, random_motion, random_specks, random_timing, shot_of }
import ./shot { Shot }

// Returns each drawing's lines, without their warnings about night colors.
fn lines_of(original: Shot, limit: Limit, reach: Reach?) -> List<List<Text>> {
  lists.check(original, limit, reach).short_lines()
}

// Returns the lines about one drawing, with a limit of 2.
fn lines_for(drawings: [Str], reach: Reach, drawing: Size = 1) -> List<Text> {
  lines_of(shot_of(drawings), 2, reach)[drawing]
}

const skin_for_hair = `follow  x 3, y 0 (2 pixels): "skin" here, but "hair" on either side`

test "a wrong color is listed if both of its moves are within reach" {
  expect lines_for(["hh#######", "###ss####", "######hh#"], 3) == [skin_for_hair]
  expect lines_for(["hh#######", "###ss####", "#######hh"], 3).is_empty()
  expect lines_for(["#######hh", "###ss####", "hh#######"], 3).is_empty()
}

test "the largest reach finds twins that far away, on either side" {
  far = each(499, 500, 501)
  (left, middle) = ("hh" + "#".repeat(2 * far), "#".repeat(far) + "ss" + "#".repeat(far))
  right = "#".repeat(2 * far) + "hh"
  expected: List<Text> = if far <= 500 { [skin_for_hair.replace("x 3", "x {far}")] } else { [] }
  expect lines_for([left, middle, right], 500) == expected
  expect lines_for([right, middle, left], 500) == expected
}

test "the region has to be as large as the limit, and its twins don't" {
  shot = shot_of(["hh#######", "###sss###", "#######hh"])
  expect lines_of(shot, 3, 4)[1] == [skin_for_hair.replace("2 pixels", "3 pixels")]
  expect lines_of(shot, 4, 4)[1].is_empty()
}

test "a twin with the region's own entry, on either side, clears it" {
  expect lines_for(["hh####ss", "###ss###", "######hh"], 3).is_empty()
  expect lines_for(["hh######", "###ss###", "ss####hh"], 3).is_empty()
}

test "the twins need one paint, and neither ink nor a gap will do" {
  expect lines_for(["hh######", "###ss###", "######dd"], 3).is_empty()
  expect lines_for(["++######", "###ss###", "######++"], 3).is_empty()
  expect lines_for(["..######", "###ss###", "######.."], 3).is_empty()
  expect lines_for(["hh######", "###++###", "######hh"], 3).is_empty()
}

test "of several paints, the one with the nearest twin in the neighbor before is named" {
  after = "hh#####dd"
  expect lines_for(["dd###hh##", "###ss####", after], 4) == [skin_for_hair]
  expect lines_for(["hh####dd#", "###ss####", after], 4) == [skin_for_hair]
  expect lines_for(["#gg##ddhh", "###ss####", after], 4)
    == [skin_for_hair.replace("hair", "hair shadow")]
}

test "every drawing of a hold gets a follow line, unless the hold begins or ends the shot" {
  (before, wrong, after) = ("hh######", "###ss###", "######hh")
  expect lines_of(shot_of([before, before, wrong, wrong, after]), 2, 3)
    == [[], [], [skin_for_hair], [skin_for_hair], []]
  expect lines_of(shot_of([wrong, wrong, after, before, wrong, wrong]), 2, 3)
    .all(lines => lines.is_empty())
}

// The speck makes the skin too small to be followed.
test "each drawing of a hold is followed as it is in the original" {
  (before, after) = ("######## hhh##### ########", "######## #####hhh ########")
  (wrong, speckled) = ("######## ###sss## ########", "######## ###ss.## ########")
  line = `follow  x 3, y 1 (3 pixels): "skin" here, but "hair" on either side`
  filled = `filled  x 5, y 1 (1 pixel): now "skin"`
  expect lines_of(shot_of([before, speckled, wrong, speckled, after]), 3, 3)
    == [[], [filled], [line], [filled], []]
}

test "a bare line gives way to a follow line" {
  wrong = "######### ###..s### #########"
  shot = shot_of(["######### hhs###### #########", wrong, wrong, "######### ######hhs #########"])
  expect lines_of(shot, 2, none)[each(1, 2)] == [`bare    x 3, y 1 (2 pixels): touches "skin"`]
  expect lines_of(shot, 2, 3)[each(1, 2)]
    == [`follow  x 3, y 1 (2 pixels): unpainted here, but "hair" on either side`]
}

fn lost_shadow(x: Int, y: Int, pixels: Int) -> Text {
  words = `"hair" here, but a patch of "hair shadow" on either side`
  "follow  x {x}, y {y} ({pixels} pixels): {words}"
}

test "a lost patch may move twice the reach between the neighbors" {
  expect lines_for(["ddhhhhhhhhh", "hhhhhhhhhhh", "hhhhhhddhhh"], 3) == [lost_shadow(3, 0, 2)]
  expect lines_for(["ddhhhhhhhhh", "hhhhhhhhhhh", "hhhhhhhddhh"], 3).is_empty()
}

test "the step halfway is rounded toward zero" {
  (top, bottom) = ("ddhhh hhhhh hhhhh hhhhh", "hhhhh hhhhh hhhhh hhhdd")
  plain = "hhhhh hhhhh hhhhh hhhhh"
  expect lines_for([top, plain, bottom], 2) == [lost_shadow(1, 1, 2)]
  expect lines_for([bottom, plain, top], 2) == [lost_shadow(2, 2, 2)]
}

test "a patch isn't lost if it, or its twin in the neighbor after, has a twin here" {
  (before, after) = ("hhhhhddhhhhhhhhhhh", "hhhhhhhhhhhddhhhhh")
  expect lines_for([before, each("hhddhhhhhhhhhhhhhh", "hhhhhhhhhhhhhhddhh"), after], 3).is_empty()
  expect lines_for([before, "hhhhhhhhhhhhhhhddh", after], 3) == [lost_shadow(8, 0, 2)]
}

test "more than half of the patch has to land in one region, where the line points" {
  (before, after) = ("hhhhddddhhhhhhhhhhhh", "hhhhhhhhhhhhddddhhhh")
  expect lines_for([before, "hhhhhhhh#hhhhhhhhhhh", after], 4) == [lost_shadow(9, 0, 4)]
  expect lines_for([before, each("hhhhhhhh##hhhhhhhhhh", "hhhhhhhhh#hhhhhhhhhh"), after], 4)
    .is_empty()
}

// The patch is moved one pixel to the left, so eight of its nine are still in the drawing.
test "pixels that are moved out of the drawing count against the patch" {
  before = "dddddddddh hhhhhhhhhh hhhhhhhhhh hhhhhhhhhh"
  after = "hhhhhhhhhh hhhhhhhhhh dddddhhhhh hhhhhhhhhh"
  here = "hhhhhhhhhh hhhhh###hh hhhhhhhhhh hhhhhhhhhh"
  expect lines_for([before, here, after], 1) == [lost_shadow(0, 1, 9)]
  expect lines_for([before, here.replace("h###", "####"), after], 1).is_empty()
}

test "the patch has to land in a paint that it touched" {
  expect lines_for(["dd#hhhhhhhh", "hhhhhhhhhhh", "hhhhhhddhhh"], 3).is_empty()
  expect lines_for(["dd.........", "...........", "......dd..."], 3).is_empty()
  expect lines_for(["dd#########", "###########", "######dd###"], 3).is_empty()
}

test "a leak in a moving part is missed, as README.md says" {
  before = "s###ssssssssss s#h#ssssssssss s#h#ssssssssss s###ssssssssss"
  leaked = "sssss###ssssss sssssss#ssssss sssss#s#ssssss sssss###ssssss"
  after = "sssssssss###ss sssssssss#h#ss sssssssss#h#ss sssssssss###ss"
  expect lines_for([before, leaked, after], 4).is_empty()
}

test "a wrong color isn't a lost patch as well" {
  expect lines_for(["hhs######", "###ss####", "######hh#"], 3) == [skin_for_hair]
}

test "a line isn't repeated, though a fill has changed its region or its patch" {
  expect lines_for(["hhh hhh hhh", "sss s.s sss", "hhh hhh hhh"], 1) == [
    `color   x 0, y 0 (9 pixels): "skin" here, but "hair" on either side`,
    `filled  x 1, y 1 (1 pixel): now "skin"`,
  ]

  right = "dddhhhhh d.dhhhhh dddhhhhh"
  expect lines_for([right, "hhhhhhhh hhhhhhhh hhhhhhhh", right], 1)
    == [`lost    x 0, y 0 (9 pixels): "hair" here, but a patch of "hair shadow" on either side`]
}

// The hair on the left stays in place, and the hair on the right moves.
test "regions that a fill joins count as one" {
  right = "########### #hhhh###hh# ###########"
  color = `"skin" here, but "hair" on either side`
  expect lines_for([right, "########### #ssss#ss### ###########", right], 2)
    == ["color   x 1, y 1 (4 pixels): {color}", "follow  x 6, y 1 (2 pixels): {color}"]
  expect lines_for([right, "########### #ssss.ss### ###########", right], 2)
    == ["color   x 1, y 1 (7 pixels): {color}", `filled  x 5, y 1 (1 pixel): now "skin"`]
}

test "a change stands in for a follow line in the hold's first drawing, and not in the rest" {
  lines = lines_of(shot_of(["###hh#", "###ss#", "###ss#", "###hh#"]), 2, 1)
  expect lines[1] == [`change  x 3, y 0 (2 pixels): "skin" here, but "hair" in the drawing before`]
  expect lines[2] == [skin_for_hair]
}

test "a line that names another entry doesn't stand in for a follow line" {
  expect lines_for(["hh#dd###", "###ss###", "######hh"], 3) == [
    `change  x 3, y 0 (2 pixels): "skin" here, but "hair shadow" in the drawing before`,
    skin_for_hair,
  ]
}

fn line_of(lead: Lead) -> Text {
  (x, y) = lead.point
  size = lead.area.points.size.with_noun("pixel", "pixels")
  elsewhere = "{if lead.is_patch { "a patch of " } else { "" }}{names[lead.elsewhere]}"
  "follow  x {x}, y {y} ({size}): {names[lead.here]} here, but {elsewhere} on either side"
}

// One of the drawing's other hints has the lead's two entries, and its region or patch in the copy.
fn is_repeat(lead: Lead, in_place: [InPlaceHint], grids: [Grid], drawing: Int, limit: Int) -> Bool {
  grid = grids[if lead.is_patch { model.either_side(grids, drawing, limit).0 } else { drawing }]
  model.areas(model.filled(grid, limit)).any(area => {
    area.points.has(lead.area.points[0]) and in_place.any(hint => {
      first = if lead.is_patch { hint.before.first } else { hint.here.first }
      hint.here.number == lead.here
        and hint.before.number == lead.elsewhere
        and area.points.has((Int(first.left), Int(first.y)))
    })
  })
}

fn is_follow(line: Str) -> Bool { label(line) == "follow" }

test "the follow lines are the model's" (seed: u64) {
  for original in [random_motion(seed), random_timing(seed).held, random_specks(seed)] {
    grids = grids_of(original)
    for (limit, reach) in [(1, 1), (2, 2), (3, 5), (4, 3)] {
      var shot = copy original
      plain = checker.check(edit shot, limit)
      for drawing, lines in lines_of(original, limit, reach) {
        expected = model.leads(grids, drawing, limit, reach)
          .filter(lead => not is_repeat(lead, plain[drawing].in_place, grids, drawing, limit))
        expect lines.filter(line => is_follow(line)) == expected.map(lead => line_of(lead))
      }
    }
  }
}

// Otherwise the test above could pass by comparing empty lists.
test "the random motions often have each kind of line, both listed and left out" {
  var counts = Map<(Bool, Bool), Int>()
  for seed in 0..150 {
    var shot = random_motion(u64(seed))
    grids = grids_of(shot)
    for drawing, plain in checker.check(edit shot, 2) {
      for lead in model.leads(grids, drawing, 2, 2) {
        counts.increment((lead.is_patch, is_repeat(lead, plain.in_place, grids, drawing, 2)))
      }
    }
  }

  expect counts.size == 4 and counts.all((_, count) => count >= 5)
}

// The tests below are rules 9 to 11 of NOTES.md, which speak of exact moves and not of the search.

// Returns the entries of the areas among `others` that are `area`, moved within reach.
fn entries_moved(area: Area, others: [Area], reach: Int) -> List<u16> {
  others.filter_map(other => {
    (across, down) = (other.points[0].0 - area.points[0].0, other.points[0].1 - area.points[0].1)
    is_same = other.points == area.points.map(((x, y)) => (x + across, y + down))
    if is_same and across.abs() <= reach and down.abs() <= reach { other.number } else { none }
  })
}

// Returns the areas that have a wrong color between two right ones, and so are owed a line.
fn moving_slips(grids: [Grid], drawing: Int, limit: Int, reach: Int) -> List<Area> {
  (earlier, later) = model.either_side(grids, drawing, limit)
  if earlier < 0 or later == grids.size { return [] }
  (before, after) = (model.areas(grids[earlier]), model.areas(grids[later]))
  model.areas(grids[drawing]).filter(area => {
    area.points.size >= limit
      and not model.is_ink(area.number)
      and entries_moved(area, before, reach)
        .any(right => model.is_paint(right) and entries_moved(area, after, reach).has(right))
      and not model.twins(area, before + after, reach).any(twin => twin.number == area.number)
  })
}

fn starts_in(region: Region, area: Area) -> Bool {
  area.points.has((Int(region.first.left), Int(region.first.y)))
}

test "a wrong color that keeps its shape and moves within reach is listed" (seed: u64) {
  var shot = random_motion(seed)
  grids = grids_of(shot)
  for drawing, findings in checker.check(edit shot, 2, 3) {
    named = findings.in_place.map(each => each.here) + findings.followed.map(each => each.here)
    in_copy = model.areas(pixel_rows(shot.drawings[drawing]))
    for slip in moving_slips(grids, drawing, 2, 3) {
      area = in_copy.first_where(each => each.points.has(slip.points[0])) else panic("no area")
      expect named.any(region => region.number == slip.number and starts_in(region, area))
    }
  }
}

// Otherwise the test above could pass with nothing to look for.
test "the random motions often have a wrong color that keeps its shape" {
  var count = 0
  for seed in 0..150 {
    count += moving_slips(grids_of(random_motion(u64(seed))), 1, 2, 3).size
  }

  expect count >= 10
}

test "a region that only moves within reach is never called wrong or lost" (seed: u64) {
  var shot = random_motion(seed)
  grids = grids_of(shot)
  for drawing, findings in checker.check(edit shot, 1, 3) {
    (earlier, later) = model.either_side(grids, drawing, 1)
    for hint in findings.followed {
      (before, here) = (model.areas(grids[earlier]), model.areas(grids[drawing]))
      (region, own, others) = match hint.kind {
        :wrong_color => (hint.here, here, before + model.areas(grids[later]))
        :lost_patch(_) => (hint.before, before, here)
      }

      area = own.first_where(each => starts_in(region, each)) else panic("no area")
      expect not entries_moved(area, others, 3).has(area.number)
    }
  }
}

test "following changes neither the copy nor any line, but for a bare one that gives way" (
  seed: u64,
  reach: Reach,
) {
  for original in [random_motion(seed), random_timing(seed).held, random_specks(seed)] {
    var plain = copy original, followed = copy original
    _ = checker.check(edit plain, 2)
    _ = checker.check(edit followed, 2, reach)
    expect followed.drawings == plain.drawings

    with_follow = lines_of(original, 2, reach)
    for drawing, lines in lines_of(original, 2, none) {
      kept = lines.filter(line => {
        place = line.cut(':').0.replace("bare  ", "follow")
        not with_follow[drawing].any(
          other => other.starts_with("{place}: unpainted") and is_follow(other)
        )
      })

      expect with_follow[drawing].filter(line => not is_follow(line)) == kept
    }
  }
}
