import ./checker
import ./holes { Limit }
import ./model { Remark }
import ./samples {
  grids_of, random_leak, random_shot, random_specks, random_timing, shot_of, symbol,
}
import ./shot { Shot }

// The holds are those of the copy that `limit` gives.
fn hints_of(shot: Shot, limit: Limit = 1) -> List<List<InPlaceHint>> {
  var filled = copy shot
  _ = checker.check(edit filled, limit)
  find(Version(shot.drawings), timing.find_slots(shot.drawings, filled.drawings), shot.palette)
}

// Each hint is given as its drawing, its kind, its color and the color that it was compared
// with.
fn hints_in(drawings: [Str]) -> Text {
  var words = List<Text>()
  for index, hints in hints_of(shot_of(drawings)) {
    for each in hints {
      words.push(
        "A{index + 1} {each.kind.name} {symbol(each.here.number)} {symbol(each.before.number)}"
      )
    }
  }

  words.join(", ")
}

test "a color that's wrong for one drawing is reported once, while its region moves" {
  expect hints_in(["#hhhh#....", ".#ssss#...", "..#hhhh#.."]) == "A2 color s h"
}

test "an entry that's the same by day is still a wrong color" {
  expect hints_in(["#hh#", "#gg#", "#hh#"]) == "A2 color g h"
}

test "a region that was missed, or a gap that was painted, is a wrong color" {
  expect hints_in(["#hh#", "#..#", "#hh#"]) == "A2 color . h"
  expect hints_in(["#..#", "#hh#", "#..#"]) == "A2 color h ."
}

test "a change that lasts is reported where it happens" {
  expect hints_in(["hh", "hh", "ss", "ss"]) == "A3 change s h"
  expect hints_in(["hh", "ss", "ss", "hh"]) == "A2 change s h, A4 change h s"
  expect hints_in(["hh", "ss", "dd"]) == "A2 change s h, A3 change d s"
}

test "a wrong color in the first or the last drawing is a change" {
  expect hints_in(["ss", "hh", "hh"]) == "A2 change h s"
  expect hints_in(["hh", "hh", "ss"]) == "A3 change s h"
}

test "a shadow that's painted as the hair around it is lost" {
  expect hints_in(["hhhhdd", "hhhhhh", "hhhhdd"]) == "A2 lost h d"
  expect hints_in(["hhhddd", "hhhhhh", "hhhddd"]) == "A2 lost h d"
}

test "a hold's lost patch is reported in each of its drawings" {
  expect hints_in(["hhhhdd", "hhhhhh", "hhhhhh", "hhhhdd"]) == "A2 lost h d, A3 lost h d"
}

test "nothing is lost in a hold that begins or ends the shot" {
  expect hints_in(["hhhhhh", "hhhhhh", "hhhhdd", "hhhhhh", "hhhhhh"]) == ""
}

test "if the shadow is most of the merged region, it's reported once, as a color line" {
  expect hints_in(["hhdddd", "hhhhhh", "hhdddd"]) == "A2 color h d"
}

test "several tones that are all missed, or all given one wrong color, are each lost" {
  expect hints_in(["#hhddgg#", "#......#", "#hhddgg#"]) == "A2 lost . h, A2 lost . d, A2 lost . g"
  expect hints_in(["#hhdd#", "#ssss#", "#hhdd#"]) == "A2 lost s h, A2 lost s d"
}

test "an outlined mouth that closes for one drawing isn't lost" {
  open = "sssss ss#ss s#d#s ss#ss sssss"
  expect hints_in([open, "sssss sssss sssss sssss sssss", open]) == ""
}

test "a leak isn't lost if its outline has moved" {
  eye = "sssssss ss#ssss s#d#sss ss#ssss sssssss"
  expect hints_in([eye, "sssssss sssssss s#s#sss ss#ssss sssssss", eye]) == "A2 lost s d"
  expect hints_in([eye, "sssssss sssssss ss#s#ss sss#sss sssssss", eye]) == ""
}

test "a blot that only one drawing has isn't reported" {
  expect hints_in(["sssss", "ssdss", "sssss"]) == ""
}

test "a shadow that goes away for good isn't lost" {
  expect hints_in(["hhhhdd", "hhhhhh", "hhhhhh"]) == ""
}

test "movement alone isn't reported" {
  expect hints_in(["hssssssss", "sssshssss", "ssssssssh"]) == ""
}

test "ink isn't compared" {
  expect hints_in(["##", "++", "##"]) == "" and hints_in(["hh", "##", "hh"]) == ""
}

test "a shot with one drawing or none has nothing to compare" {
  expect hints_in(["hs"]) == ""
  expect hints_of(Shot { ..shot_of(["h"]), drawings: [] }).is_empty()
}

fn expect_the_models_hints(shot: Shot, limit: Limit = 1) {
  grids = grids_of(shot)
  for index, hints in hints_of(shot, limit) {
    remarks = hints.map(each => Remark {
      kind: each.kind.name,
      point: (each.region().first.left, each.region().first.y),
      here: each.here.number,
      elsewhere: each.before.number,
    })

    expect remarks == model.remarks(grids, index, limit)
  }
}

test "hints match the model" (seed: u64) { expect_the_models_hints(random_shot(seed)) }

test "leaks match the model, however much of the outline is left" (seed: u64) {
  expect_the_models_hints(random_leak(seed).shot)
}

test "held drawings match the model" (seed: u64) {
  expect_the_models_hints(random_timing(seed).held)
}

test "held drawings that differ by specks match the model" (seed: u64) {
  expect_the_models_hints(random_specks(seed), 10)
}

// Otherwise the tests above could pass by comparing empty lists.
test "the random shots often have each kind of hint" {
  var counts = Map<Kind, Int>()
  for seed in 0..100 {
    for hints in hints_of(random_shot(u64(seed))) {
      for each in hints { counts.increment(each.kind) }
    }
  }

  expect (counts.get(each(Kind.all)) else 0) >= 5
}
