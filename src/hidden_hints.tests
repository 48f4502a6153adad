import ./lists
import ./samples { shot_of }

// Returns the lines about one drawing, counting from 1.
fn lines_for(drawings: [Str], number: Int = 2) -> List<Text> {
  lists.check(shot_of(drawings), 10).lines()[number - 1]
}

const with_pinhole = "hhhhhh#hhh hhhhhh.hhh hhhhhh#hhh"

test "a wrong color is listed though a fill joins its region to another on either side" {
  expect lines_for([with_pinhole, "hhhhhh#sss hhhhhh#sss hhhhhh#sss", with_pinhole])
    == [`color   x 7, y 0 (9 pixels): "skin" here, but "hair" on either side`]
}

test "a leak is listed though a fill joins its patch to another on either side" {
  right = "hhhhhh#h#sss hhhhhh.h#sss hhhhhh#h#sss"
  expect lines_for([right, "hhhhhh#s#sss hhhhhh#sssss hhhhhh#s#sss", right])
    == [`lost    x 7, y 0 (3 pixels): "skin" here, but a patch of "hair" on either side`]
}

test "a wrong color is listed though a fill makes its region far larger" {
  right = "###### #h#### ######"
  expect lines_for([right, "###### #s...# ######", right]) == [
    `lost    x 1, y 1 (1 pixel): "skin" here, but a patch of "hair" on either side`,
    `filled  x 2, y 1 (3 pixels): now "skin"`,
  ]
}

test "a wrong color that the copy shows is listed once, as it is in the copy" {
  expect lines_for(["hhh hhh hhh", "sss s.s sss", "hhh hhh hhh"]) == [
    `color   x 0, y 0 (9 pixels): "skin" here, but "hair" on either side`,
    `filled  x 1, y 1 (1 pixel): now "skin"`,
  ]
}

test "a region that was missed, and then filled, isn't said to be unpainted" {
  right = "##### #h#h# #####"
  expect lines_for([right, "##### #..h# #####", right])
    == [`filled  x 1, y 1 (2 pixels): now "hair"`]
}

test "a wrong color that a fill hides is listed though its region changes shape" {
  narrower = "hhhhhh#hhh hhhhhh.hhh hhhhhh#hh#"
  expect lines_for([with_pinhole, "hhhhhh#sss hhhhhh#sss hhhhhh#sss", narrower])
    == [`color   x 7, y 0 (9 pixels): "skin" here, but "hair" on either side`]
}

test "a wrong color that a fill hides is listed as a change if it lasts" {
  wrong = "hhhhhh#sss hhhhhh#sss hhhhhh#sss"
  expect lines_for([with_pinhole, wrong, wrong])
    == [`change  x 7, y 0 (9 pixels): "skin" here, but "hair" in the drawing before`]
}

test "a region that was missed, and then filled with another color, is listed" {
  right = "hhhhh hhghh hhhhh hhhhh hhhhh"
  expect lines_for([right, "hdddh hd.dh hdddh hhhhh hhhhh", right]) == [
    `color   x 2, y 1 (1 pixel): unpainted here, but "hair shine" on either side`,
    `filled  x 2, y 1 (1 pixel): now "hair shadow"`,
  ]
}

test "a moving region that was missed, and then filled with another color, is listed" {
  expect lines_for([
    "hhhhhhhh hgggghhh hhhhhhhh",
    "hhhhhhhh hh....hh hhhhhhhh",
    "hhhhhhhh hhhggggh hhhhhhhh",
  ])
    == [
      `color   x 2, y 1 (4 pixels): unpainted here, but "hair shine" on either side`,
      `filled  x 2, y 1 (4 pixels): now "hair"`,
    ]
}

test "a region that was missed in the last drawing, and filled with another color, is a change" {
  expect lines_for(["hhh hgh hhh", "hhh h.h hhh"]) == [
    `change  x 1, y 1 (1 pixel): unpainted here, but "hair shine" in the drawing before`,
    `filled  x 1, y 1 (1 pixel): now "hair"`,
  ]
}

test "a leak that a fill hides is listed in every drawing of its hold" {
  right = "hhhhhh#h#sss hhhhhh.h#sss hhhhhh#h#sss"
  wrong = "hhhhhh#s#sss hhhhhh#sssss hhhhhh#s#sss"
  expect lines_for([right, wrong, wrong, wrong, right], each(2, 3, 4))
    == [`lost    x 7, y 0 (3 pixels): "skin" here, but a patch of "hair" on either side`]
}

test "a hold's lost line in the copy doesn't hide a change in the original" {
  right = "###### #h#### ######"
  wrong = "###### #s...# ######"
  lost = `lost    x 1, y 1 (1 pixel): "skin" here, but a patch of "hair" on either side`
  change = `change  x 1, y 1 (1 pixel): "skin" here, but "hair" in the drawing before`
  filled = `filled  x 2, y 1 (3 pixels): now "skin"`
  expect lines_for([right, wrong, wrong, right], 2) == [lost, change, filled]
  expect lines_for([right, wrong, wrong, right], 3) == [lost, filled]
}

test "a change in the copy doesn't hide a hold's lost line in the original" {
  right = "####### #h..#s# #######"
  wrong = "####### #sssss# #######"
  lost = `lost    x 1, y 1 (1 pixel): "skin" here, but a patch of "hair" on either side`
  change = `change  x 1, y 1 (5 pixels): "skin" here, but "hair" in the drawing before`
  expect lines_for([right, wrong, wrong, right], 2).first() == change
  expect lines_for([right, wrong, wrong, right], each(2, 3)).has(lost)
}

test "drawings that only a fill makes the same are a hold" {
  right = "hhhhdd hhhhdd hhhhdd"
  expect lines_for([right, "hhhhhh hhhhhh hhhhhh", "hhhhhh h.hhhh hhhhhh", right])
    == [`lost    x 4, y 0 (6 pixels): "hair" here, but a patch of "hair shadow" on either side`]
}

// The speck closes the leak in the original, and the pinhole on either side hides it in the copy.
test "a line that depends on a speck is in only some of a hold's drawings" {
  right = "hhhhhh#h#sss hhhhhh.h#sss hhhhhh#h#sss"
  wrong = "hhhhhh#s#sss hhhhhh#sssss hhhhhh#s#sss"
  shot = [right, wrong, "hhhhhh#s#sss hhhhhh#s.sss hhhhhh#s#sss", wrong, right]
  expect lines_for(shot, each(2, 4))
    == [`lost    x 7, y 0 (3 pixels): "skin" here, but a patch of "hair" on either side`]
  expect lines_for(shot, 3) == [`filled  x 8, y 1 (1 pixel): now "skin"`]
}
