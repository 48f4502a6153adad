import ./model
import ./samples { pixel_rows, random_shot, shot_of }

fn covers_of(earlier: Drawing, later: Drawing) -> Covers {
  covers(earlier, regions.find(earlier), later, regions.find(later))
}

fn match_of(region: Size, earlier: Str, later: Str) -> Size? {
  drawings = shot_of([earlier, later]).drawings
  covers_of(drawings[0], drawings[1]).later_match(region)
}

test "a region that moves a little is followed, whatever its color" {
  expect match_of(0, "hhhh....", ".ssss...") == 1
}

test "regions that share exactly half of their pixels don't match" {
  expect match_of(0, "hhhh....", "..hhhh..") is none
}

test "a small region doesn't match a large one that takes its place" {
  expect match_of(1, "sshsssss", "ssssssss") is none
  expect match_of(0, "ssssssss", "hsssssss") == 1
}

test "matches agree with the model, in both directions" (seed: u64) {
  drawings = random_shot(seed).drawings
  earlier = drawings[0]
  later = drawings[drawings.size - 1]
  found = covers_of(earlier, later)
  for a, first in model.areas(pixel_rows(earlier)) {
    for b, second in model.areas(pixel_rows(later)) {
      expect (found.later_match(a) == b) == model.is_match(first, second)
      expect (found.earlier_match(b) == a) == model.is_match(first, second)
    }
  }
}
