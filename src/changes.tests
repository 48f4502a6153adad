import ./model { Remark }
import ./samples { pixel_rows, random_shot, shot_of, symbol }

// Each suspect is given as its drawing, its kind, its color and the color that it was compared
// with.
fn suspects_in(drawings: [Str]) -> Text {
  var words = List<Text>()
  for index, suspects in find(shot_of(drawings)) {
    for each in suspects {
      words.push("A{index + 1} {each.kind.name} {symbol(each.here)} {symbol(each.elsewhere)}")
    }
  }

  words.join(", ")
}

test "a color that's wrong for one drawing is reported once, while its region moves" {
  expect suspects_in(["#hhhh#....", ".#ssss#...", "..#hhhh#.."]) == "A2 flicker s h"
}

test "an entry that's the same by day is still a wrong color" {
  expect suspects_in(["#hh#", "#gg#", "#hh#"]) == "A2 flicker g h"
}

test "a region that was missed, or a gap that was painted, is a wrong color" {
  expect suspects_in(["#hh#", "#..#", "#hh#"]) == "A2 flicker . h"
  expect suspects_in(["#..#", "#hh#", "#..#"]) == "A2 flicker h ."
}

test "a change that lasts is reported where it happens" {
  expect suspects_in(["hh", "hh", "ss", "ss"]) == "A3 change s h"
  expect suspects_in(["hh", "ss", "ss", "hh"]) == "A2 change s h, A4 change h s"
  expect suspects_in(["hh", "ss", "dd"]) == "A2 change s h, A3 change d s"
}

test "a wrong color in the first or the last drawing is a change" {
  expect suspects_in(["ss", "hh", "hh"]) == "A2 change h s"
  expect suspects_in(["hh", "hh", "ss"]) == "A3 change s h"
}

test "movement alone isn't reported" {
  expect suspects_in(["hssssssss", "sssshssss", "ssssssssh"]) == ""
}

test "ink isn't compared" {
  expect suspects_in(["##", "++", "##"]) == "" and suspects_in(["hh", "##", "hh"]) == ""
}

test "a shot with one drawing or none has nothing to compare" {
  expect suspects_in(["hs"]) == ""
  expect find(Shot { ..shot_of(["h"]), drawings: [] }).is_empty()
}

test "suspects match the model" (seed: u64) {
  shot = random_shot(seed)
  grids = shot.drawings.map(drawing => pixel_rows(drawing))
  for index, suspects in find(shot) {
    remarks = suspects.map(each => Remark {
      kind: each.kind.name,
      point: (each.region.first.left, each.region.first.y),
      here: each.here,
      elsewhere: each.elsewhere,
    })

    expect remarks == model.remarks(grids, index)
  }
}
