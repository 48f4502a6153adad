// These tests ask whether a mistake reaches the painter, and not which rule finds it.
import ./model { Area, Grid }
import ./palette { Color, Entry, Palette, unpainted }
import ./regions { Region }
import ./samples {
  Slip, grids_of, pixel_rows, random_leak, random_shot, random_slip, random_specks, random_timing,
}

test "a patch that takes the color outside its outline is listed" (seed: u64) {
  leak = random_leak(seed)
  if 2 * leak.erased >= leak.outline_pixels { return }
  var shot = copy leak.shot
  findings = check(edit shot, 10)
  expect findings[1].in_place.any(
    hint => hint.here.number == leak.outside and hint.before.number == leak.inside
  )
}

// The three cases of rule 5 in NOTES.md. They say nothing of matches, as the code and the model do.
type Promise = keeps_its_shape | keeps_its_outline | touches_that_color

// Returns the numbers that `grid` has at the pixels around the slip's region, once for each pixel.
fn around(slip: Slip, grid: Grid) -> List<u16> {
  rim = Set.of(slip.points.flat_map(((x, y)) => model.beside(grid, x, y)))
  rim.keys().filter(point => not slip.points.has(point)).map(((x, y)) => grid[y][x])
}

fn is_promised(slip: Slip, promise: Promise) -> Bool {
  before = around(slip, pixel_rows(slip.shot.drawings[slip.drawing - 1]))
  here = around(slip, pixel_rows(slip.shot.drawings[slip.drawing]))
  after = around(slip, pixel_rows(slip.shot.drawings[slip.drawing + 1]))
  match promise {
    :keeps_its_shape => not here.has(slip.wrong)
    :touches_that_color => before.has(slip.wrong) and after.has(slip.wrong)
    :keeps_its_outline => {
      outline = List.filled_by(here.size, i => i).filter(i => model.is_ink(before[i]))
      2 * outline.count(i => model.is_ink(here[i])) > outline.size
    }
  }
}

// The region's first pixel is joined to the slip's, in the original or in the copy.
fn leads_to(region: Region, slip: Slip, checked: Shot, drawing: Int) -> Bool {
  start = (Int(region.first.left), Int(region.first.y))
  [slip.shot, checked].any(
    shot => model.areas(pixel_rows(shot.drawings[drawing]))
      .any(area => area.points.has(start) and area.points.has(slip.points[0]))
  )
}

fn is_listed(slip: Slip, limit: Limit) -> Bool {
  var shot = copy slip.shot
  findings = check(edit shot, limit)[slip.drawing]
  (x, y) = slip.points[0]
  now = pixel_rows(shot.drawings[slip.drawing])[y][x]
  now == slip.right or findings.in_place.any(hint => {
    drawn_in = if hint.kind == :lost { slip.drawing - 1 } else { slip.drawing }
    [slip.wrong, now].has(hint.here.number)
      and hint.before.number == slip.right
      and leads_to(hint.region(), slip, shot, drawn_in)
  })
}

test "a region that has a wrong color for one drawing is listed" (seed: u64) {
  slip = random_slip(seed)
  if Promise.all.any(promise => is_promised(slip, promise)) {
    expect is_listed(slip, 1) and is_listed(slip, 10)
  }
}

// Otherwise the test above could pass without trying one of them.
test "the random slips often rest on each promise alone" {
  var counts = Map<Promise, Int>()
  for seed in 0..300 {
    slip = random_slip(u64(seed))
    if Promise.all.filter(promise => is_promised(slip, promise)) is [only] {
      counts.increment(only)
    }
  }

  expect (counts.get(each(Promise.all)) else 0) >= 5
}

// Returns the areas of the copy that have a hint's region in the drawing before, and in this one.
fn areas_of(hint: InPlaceHint, neighbor: Int, checked: Shot, drawing: Int) -> (Area, Area) {
  earlier = if hint.kind == :lost { neighbor } else { drawing - 1 }
  (area_of(hint.before, checked.drawings[earlier]), area_of(hint.here, checked.drawings[drawing]))
}

fn area_of(region: Region, drawing: Drawing) -> Area {
  start = (Int(region.first.left), Int(region.first.y))
  model.areas(pixel_rows(drawing)).first_where(area => area.points.has(start)) else panic("no area")
}

test "filling takes a color off the list only by putting it right" (seed: u64) {
  for original in [
    random_shot(seed),
    random_slip(seed).shot,
    random_timing(seed).held,
    random_specks(seed),
  ] {
    grids = grids_of(original)
    var shot = copy original
    unfilled = check(edit shot, 1)
    for drawing, findings in check(edit shot, 10) {
      (unfilled_sides, sides) =
        (model.either_side(grids, drawing, 1), model.either_side(grids, drawing, 10))
      listed = findings.in_place.map(hint => areas_of(hint, sides.0, shot, drawing))
      expect listed.all(((before, here)) => before.number != here.number)
      for hint in unfilled[drawing].in_place {
        // A gap isn't lost here if the neighbor that had it has been filled, and has joined the
        // hold.
        if hint.kind == :lost and hint.before.number == unpainted and sides != unfilled_sides {
          continue
        }

        (before, here) = areas_of(hint, unfilled_sides.0, shot, drawing)
        expect before.number == here.number or listed.has((before, here))
      }
    }
  }
}

// So if a check leaves nothing for the painter, nor does a check of its copy.
test "checking the copy finds nothing that checking the original didn't" (seed: u64) {
  for original in [random_specks(seed), random_shot(seed), random_slip(seed).shot] {
    for limit in [2, 4, 10] {
      var shot = copy original
      first = check(edit shot, limit)
      var again = copy shot
      for drawing, second in check(edit again, limit) {
        Findings { holes, bare, in_place: in_place, followed: _ } = first[drawing]
        expect second.holes == holes.filter(hole => hole.verdict is not :fill(_))
        expect second.in_place.all(hint => in_place.has(hint))
        expect second.bare.all(
          patch => bare.has(patch) or in_place.any(each => each.here.key() == patch.region.key())
        )
      }

      expect again.drawings == shot.drawings
    }
  }
}

// Otherwise the test above could pass without trying one.
test "the random specks often fall in a hold that has a lost patch" {
  var count = 0
  for seed in 0..100 {
    original = random_specks(u64(seed))
    var shot = copy original
    _ = check(edit shot, 2)
    for drawing, findings in check(edit shot, 2) {
      if findings.in_place.any(hint => hint.kind == :lost)
          and pixel_rows(shot.drawings[drawing]) == pixel_rows(shot.drawings[drawing - 1])
          and pixel_rows(original.drawings[drawing]) != pixel_rows(original.drawings[drawing - 1]) {
        count += 1
      }
    }
  }

  expect count >= 10
}

test "the fills and the findings are the same if every entry has one day color" (seed: u64) {
  var shot = if seed % 2 == 0 { random_shot(seed) } else { random_slip(seed).shot }
  var alike = Shot { ..shot, palette: Palette.new() }
  for entry in shot.palette.entries {
    _ = alike.palette.add(Entry { ..entry, day: Color { red: 9, green: 9, blue: 9 } })
  }

  expect check(edit alike, 4) == check(edit shot, 4)
  expect alike.drawings == shot.drawings
}
