import ./samples { random_timing, shot_of }

fn holds_in(drawings: [Str]) -> Text {
  find_holds(shot_of(drawings).drawings).map(hold => "{hold.first}-{hold.last}").join(" ")
}

expect find_holds([]).is_empty()
expect holds_in(["hh", "hh", "ss", "hh", "hh", "hh"]) == "0-1 0-1 2-2 3-5 3-5 3-5"

test "one pixel ends a hold, even if it's ink, unpainted or the same by day" {
  expect holds_in(["hh h#", each("hh h+", "hh h.", "gh h#")]) == "0-0 1-1"
}

test "a hold is found whatever its names, and however its runs are split" (seed: u64) {
  timing = random_timing(seed)
  for index, hold in find_holds(timing.held.drawings) {
    expect hold.first == timing.shown.find(timing.shown[index])
    expect hold.last == timing.shown.find_last_where(shown => shown == timing.shown[index])
  }
}

test "a drawing's stand-in is the first of those in a row that are the same in the original" {
  filled = shot_of(["hhh", "hhh", "hhh", "hhh", "hhh", "sss"]).drawings
  original = shot_of(["hhh", "hhh", "h.h", "h.h", "hhh", "sss"]).drawings
  expect find_slots(original, filled).map(slot => slot.stand_in) == [0, 0, 2, 2, 4, 5]
}

test "a hold has neighbors unless it begins or ends the shot" {
  expect Hold { first: 1, last: 2 }.neighbors(4) == Neighbors { before: 0, after: 3 }
  expect Hold { first: 0, last: 2 }.neighbors(4) is none
  expect Hold { first: 1, last: 3 }.neighbors(4) is none
}
