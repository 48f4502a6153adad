import ./model
import ./palette { unpainted }
import ./samples { eye_white, hair, pixel_rows, random_shot, shot_of, skin }

fn shapes_of(drawing: Drawing) -> Shapes { Shapes(drawing, regions.find(drawing)) }

// Returns the first pixel of the nearest twin of the first drawing's hair, in the second's skin.
fn twin_of(first: Str, second: Str, reach: Int) -> (Int, Int)? {
  shot = shot_of([first, second])
  (from, to) = (shapes_of(shot.drawings[0]), shapes_of(shot.drawings[1]))
  patch = from.all.first_where(shape => shape.region.number == hair) else panic("there's no hair")
  twin = to.all[try to.nearest_twin(patch, skin, reach)].region
  (Int(twin.first.left), Int(twin.first.y))
}

test "a center is halfway between the outermost pixels, rounded down" {
  found = shapes_of(shot_of(["...h. .hhhh ...h. ...h."]).drawings[0])
  expect found.all[1].center == Point { x: 2, y: 1 }
}

test "the reach is in x and in y, and isn't a straight line" {
  expect twin_of("h.. ... ...", "... ... ..s", 2) == (2, 2)
  expect twin_of("h.. ... ...", each("... ... .s.", "... ..s ..."), 1) is none
}

test "each twin covers more than half of the other, and half isn't enough" {
  expect twin_of("hhh....", "..sssss", 3) == (2, 0)
  expect twin_of("hhh....", ".ssssss", 3) is none
  expect twin_of("hhhhhh.", "....sss", 3) is none
  expect twin_of("hh ..", ".s .s", 3) is none
}

test "the nearest is by a straight line, and a tie goes to the first in reading order" {
  expect twin_of("h..... ...... ...... ...... ......", ".....s ...... ...... ...... ....s.", 9)
    == (5, 0)
  expect twin_of(". . h . .", "s . . . s", 2) == (0, 0)

  // The taller one begins first, though its center comes later.
  expect twin_of("..... ..h.. ..h.. ..h.. .....", "....s s...s s...s s...s ....s", 2) == (4, 0)
}

test "the nearest twins are the model's" (seed: u64) {
  shot = random_shot(seed)
  (first, last) = (shot.drawings[0], shot.drawings[shot.drawings.size - 1])
  (from, to) = (shapes_of(first), shapes_of(last))
  others = model.areas(pixel_rows(last))
  for index, area in model.areas(pixel_rows(first)) {
    for reach in [1, 2, 5, 500] {
      expected = model.twins(area, others, reach)
      for number in unpainted..=eye_white {
        twin = to.nearest_twin(from.all[index], number, reach)
        expect twin.map(at => others[at]) == expected.first_where(each => each.number == number)
      }
    }
  }
}
