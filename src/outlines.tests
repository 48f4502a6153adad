import ./samples { shadow, shot_of }

// Asks about the first region of hair shadow in `before`.
fn is_still_there(before: Str, here: Str) -> Bool {
  shot = shot_of([before, here])
  found = regions.find(shot.drawings[0])
  index = found.all.find_where(region => region.number == shadow) else panic("there's no shadow")
  find(shot.drawings[0], found, shot.palette)[index].is_still_in(shot.drawings[1], shot.palette)
}

test "more than half of an outline has to be left" {
  expect is_still_there("s#s #d# s#s", "sss #s# s#s")
  expect not is_still_there("s#s #d# s#s", "sss ss# s#s")
}

test "a patch with no outline doesn't have one left" { expect not is_still_there("hdh", "#s#") }

test "any ink entry counts as outline, in either drawing" { expect is_still_there("#d+", "+s#") }

test "ink at a corner, or further along a line, isn't part of the outline" {
  expect is_still_there("##### ##d## #####", "ss#ss s#s#s sssss")
  expect not is_still_there("##### ##d## #####", "##s## #ss## #####")
}

test "a pixel that touches the patch on several sides counts once" {
  ring = "ddd## d#d## ddd##"
  expect is_still_there(ring, "sss#s sss#s sss#s")
  expect not is_still_there(ring, "sss#s s#sss sssss")
}
