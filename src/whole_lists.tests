// Each test checks a small shot, whose drawings are side by side, and compares all of its list.
import server/scenarios { CommandResult, read_file_bytes, run_command }
import ./main { with_sketch }
import ./samples { side_by_side }

fn expect_list(drawings: Str, list: Str) {
  with_sketch(side_by_side(drawings), () => expect_check("cut.shot -o copy.shot", 1, list))
}

fn expect_check(arguments: Str, exit_code: u8, list: Str) {
  expect run_command("check {arguments}") == CommandResult { exit_code, stdout: list }
}

// ## Holes and bare patches

test "an unpainted patch that's too large to fill is listed, unless it's background"
    with scenarios {
  drawings = """
    hhhhhhhhhhhhhhhhhhhhhhhhhhhh
    h....h...hh####hh.....dh....
    h....h...h#....#h.....dh....
    h....h...h#....#hhhhhhdh....
    hhhhhhhhhh#....#hhh.dddhhhhh
    hhhhhhhhhhh####hhhhhhhhhhhhh
    """
  list = """
    Drawing 1 (A1)
      bare    x 1, y 1 (12 pixels): touches "hair"
      bare    x 17, y 1 (10 pixels): touches "hair" and "hair shadow"
      hole    x 19, y 4 (1 pixel): touches "hair" and "hair shadow"
      filled  x 6, y 1 (9 pixels): now "hair"

    1 drawing, 1 hole filled, 3 places to check.

    """
  expect_list(drawings, list)
}

// Exactly half of the patch on the right has paint on either side, and the last touches no paint.
test "an unpainted patch at the edge is listed if both neighbors have paint there" with scenarios {
  drawings = """
    hhhhhhhhhhhhssssssss ....hhhhhh....ssssss ....hhhhhh....ssssss hhhhhhhhhhhhssssssss
    hhhhhhhhhhhhssssssss ....hhhhhh....ssssss ....hhhhhh....ssssss hhhhhhhhhhhhssssssss
    hhhhhhhhhhhhssssssss ....hhhhhh....ssssss ....hhhhhh....ssssss hhhhhhhhhhhhssssssss
    #################### #################### #################### ####################
    ssssssssssssssss.... ssssssssssss........ ssssssssssss........ ssssssssssssssss....
    ssssssssssssssss.... ssssssssssss........ ssssssssssss........ ssssssssssssssss....
    ssssssssssssssss.... ssssssssssss........ ssssssssssss........ ssssssssssssssss....
    #################### #################### #################### ####################
    hhhhhhhhhhhhhhhhhhhh ....#hhhhhhhhhhhhhhh ....#hhhhhhhhhhhhhhh hhhhhhhhhhhhhhhhhhhh
    hhhhhhhhhhhhhhhhhhhh ....#hhhhhhhhhhhhhhh ....#hhhhhhhhhhhhhhh hhhhhhhhhhhhhhhhhhhh
    hhhhhhhhhhhhhhhhhhhh ....#hhhhhhhhhhhhhhh ....#hhhhhhhhhhhhhhh hhhhhhhhhhhhhhhhhhhh
    """
  list = """
    Drawing 2 (A2)
      bare    x 0, y 0 (12 pixels): touches "hair" and the edge of the drawing
      bare    x 10, y 0 (12 pixels): touches "hair" and "skin"

    Drawing 3 (A3)
      bare    x 0, y 0 (12 pixels): touches "hair" and the edge of the drawing
      bare    x 10, y 0 (12 pixels): touches "hair" and "skin"

    4 drawings, 0 holes filled, 4 places to check.

    """
  expect_list(drawings, list)
}

test "an unpainted patch isn't listed twice in one drawing" with scenarios {
  drawings = """
    ##########  ##########  ##########  ##########  ##########  ##########
    #hhhhdddd#  #hhhh....#  #hhhhdddd#  #hhhhdddd#  #hhhh....#  #hhhh....#
    #hhhhdddd#  #hhhh....#  #hhhhdddd#  #hhhhdddd#  #hhhh....#  #hhhh....#
    #hhhhdddd#  #hhhh....#  #hhhhdddd#  #hhhhdddd#  #hhhh....#  #hhhh....#
    ##########  ##########  ##########  ##########  ##########  ##########
    """
  list = """
    Drawing 2 (A2)
      color   x 5, y 1 (12 pixels): unpainted here, but "hair shadow" on either side

    Drawing 5 (A5)
      change  x 5, y 1 (12 pixels): unpainted here, but "hair shadow" in the drawing before

    Drawing 6 (A6)
      bare    x 5, y 1 (12 pixels): touches "hair"

    6 drawings, 0 holes filled, 3 places to check.

    """
  expect_list(drawings, list)
}

test "there's no warning for one night color, or for three paints" with scenarios {
  text = """
    size 11 5
    ink   # #101010 #080810 line
    paint s #fff0e8 #8080b0 skin
    paint w #fff8f0 #c0c0e0 eye white
    paint t #fff8f0 #c0c0e0 teeth
    paint h #c08040 #403060 hair

    drawing A1
    ###########
    #w.t#s.w#s#
    ######h##.#
    #########w#
    ###########

    """
  list = """
    Drawing 1 (A1)
      hole    x 2, y 1 (1 pixel): touches "eye white" and "teeth"
      hole    x 6, y 1 (1 pixel): touches "skin" and "eye white" and "hair"
      hole    x 9, y 2 (1 pixel): touches "skin" and "eye white" (alike by day, but #8080b0 and #c0c0e0 at night)

    1 drawing, 0 holes filled, 3 places to check.

    """
  with_sketch(text, () => expect_check("cut.shot -o copy.shot", 1, list))
}

// ## Leaks

test "a color that leaks through a break in the line is listed" with scenarios {
  drawings = """
    ssssssssss#.......  ssssssssss#.......  ssssssssss#.......
    sss####sss#..###..  sss####sss#..###..  sss####sss#..###..
    ss#wwww#ss#.#hhh#.  sssssss#ss#.#...#.  ss#wwww#ss#.#hhh#.
    ss#wwww#ss#.#hhh#.  ss#ssss#ss#.#.....  ss#wwww#ss#.#hhh#.
    sss####sss#..###..  sss####sss#..###..  sss####sss#..###..
    ssssssssss#.......  ssssssssss#.......  ssssssssss#.......
    """
  list = """
    Drawing 2 (A2)
      lost    x 3, y 2 (8 pixels): "skin" here, but a patch of "eye white" on either side (alike by day, but #8080b0 and #c0c0e0 at night)
      lost    x 13, y 2 (6 pixels): unpainted here, but a patch of "hair" on either side

    3 drawings, 0 holes filled, 2 places to check.

    """
  expect_list(drawings, list)
}

test "a leak is listed if more than half of its outline is left, and not if half is"
    with scenarios {
  drawings = """
    ssssssssss  ssssssssss  ssssssssss  ssssssssss  ssssssssss
    sss####sss  ssssssssss  sss####sss  ssssssssss  sss####sss
    ss#wwww#ss  ssssssssss  ss#wwww#ss  sssssss#ss  ss#wwww#ss
    ss#wwww#ss  ss#ssss#ss  ss#wwww#ss  ss#ssss#ss  ss#wwww#ss
    sss####sss  sss####sss  sss####sss  sss####sss  sss####sss
    ssssssssss  ssssssssss  ssssssssss  ssssssssss  ssssssssss
    """
  list = """
    Drawing 4 (A4)
      lost    x 3, y 2 (8 pixels): "skin" here, but a patch of "eye white" on either side (alike by day, but #8080b0 and #c0c0e0 at night)

    5 drawings, 0 holes filled, 1 place to check.

    """
  expect_list(drawings, list)
}

// ## Holds

test "a patch that's lost in a shot on twos is listed in both drawings" with scenarios {
  drawings = """
    ################ ################ ################ ################ ################ ################
    #hhhhhdd#ssssss# #hhhhhdd#ssssss# #hhhhhhh#ssssss# #hhhhhhh#ssssss# #hhhhhdd#ssssss# #hhhhhdd#ssssss#
    #hhhhhdd#s####s# #hhhhhdd#s####s# #hhhhhhh#s#s##s# #hhhhhhh#s#s##s# #hhhhhdd#s####s# #hhhhhdd#s####s#
    #hhhhhdd#s#ww#s# #hhhhhdd#s#ww#s# #hhhhhhh#s#ss#s# #hhhhhhh#s#ss#s# #hhhhhdd#s#ww#s# #hhhhhdd#s#ww#s#
    #hhhhhdd#s####s# #hhhhhdd#s####s# #hhhhhhh#s####s# #hhhhhhh#s####s# #hhhhhdd#s####s# #hhhhhdd#s####s#
    #hhhhhhh#ssssss# #hhhhhhh#ssssss# #hhhhhhh#ssssss# #hhhhhhh#ssssss# #hhhhhhh#ssssss# #hhhhhhh#ssssss#
    ################ ################ ################ ################ ################ ################
    """
  list = """
    Drawing 3 (A3)
      lost    x 6, y 1 (8 pixels): "hair" here, but a patch of "hair shadow" on either side
      lost    x 11, y 3 (2 pixels): "skin" here, but a patch of "eye white" on either side (alike by day, but #8080b0 and #c0c0e0 at night)

    Drawing 4 (A4)
      lost    x 6, y 1 (8 pixels): "hair" here, but a patch of "hair shadow" on either side
      lost    x 11, y 3 (2 pixels): "skin" here, but a patch of "eye white" on either side (alike by day, but #8080b0 and #c0c0e0 at night)

    6 drawings, 0 holes filled, 4 places to check.

    """
  expect_list(drawings, list)
}

test "a speck doesn't hide a shadow that's lost on twos" with scenarios {
  drawings = """
    hhhhhhhhhh hhhhhhhhhh hhhhhhhhhh hhhhhhhhhh hhhhhhhhhh hhhhhhhhhh
    hhhhhdddhh hhhhhdddhh hhhhhhhhhh h.hhhhhhhh hhhhhdddhh hhhhhdddhh
    hhhhhdddhh hhhhhdddhh hhhhhhhhhh hhhhhhhhhh hhhhhdddhh hhhhhdddhh
    hhhhhdddhh hhhhhdddhh hhhhhhhhhh hhhhhhhhhh hhhhhdddhh hhhhhdddhh
    hhhhhdddhh hhhhhdddhh hhhhhhhhhh hhhhhhhhhh hhhhhdddhh hhhhhdddhh
    hhhhhhhhhh hhhhhhhhhh hhhhhhhhhh hhhhhhhhhh hhhhhhhhhh hhhhhhhhhh
    """
  list = """
    Drawing 3 (A3)
      lost    x 5, y 1 (12 pixels): "hair" here, but a patch of "hair shadow" on either side

    Drawing 4 (A4)
      lost    x 5, y 1 (12 pixels): "hair" here, but a patch of "hair shadow" on either side
      filled  x 1, y 1 (1 pixel): now "hair"

    6 drawings, 1 hole filled, 2 places to check.

    """
  again = """
    Drawing 3 (A3)
      lost    x 5, y 1 (12 pixels): "hair" here, but a patch of "hair shadow" on either side

    Drawing 4 (A4)
      lost    x 5, y 1 (12 pixels): "hair" here, but a patch of "hair shadow" on either side

    6 drawings, 0 holes filled, 2 places to check.

    """
  with_sketch(side_by_side(drawings), () => {
    expect_check("cut.shot -o copy.shot", 1, list)
    expect_check("copy.shot -o again.shot", 1, again)
  })
}

test "a leak that only the original shows is listed in the held drawings that have no speck"
    with scenarios {
  drawings = """
    hhhhhh#h#sss  hhhhhh#s#sss  hhhhhh#s#sss  hhhhhh#s#sss  hhhhhh#h#sss
    hhhhhh.h#sss  hhhhhh#sssss  hhhhhh#s.sss  hhhhhh#sssss  hhhhhh.h#sss
    hhhhhh#h#sss  hhhhhh#s#sss  hhhhhh#s#sss  hhhhhh#s#sss  hhhhhh#h#sss
    ############  ############  ############  ############  ############
    #hh#ss#ww#hh  #hh#ss#ww#hh  #hh#ss#ww#hh  #hh#ss#ww#hh  #..#ss#ww#h.
    ############  ############  ############  ############  ############
    """
  list = """
    Drawing 1 (A1)
      filled  x 6, y 1 (1 pixel): now "hair"

    Drawing 2 (A2)
      lost    x 7, y 0 (3 pixels): "skin" here, but a patch of "hair" on either side

    Drawing 3 (A3)
      filled  x 8, y 1 (1 pixel): now "skin"

    Drawing 4 (A4)
      lost    x 7, y 0 (3 pixels): "skin" here, but a patch of "hair" on either side

    Drawing 5 (A5)
      change  x 1, y 4 (2 pixels): unpainted here, but "hair" in the drawing before
      hole    x 1, y 4 (2 pixels): touches no paint
      hole    x 11, y 4 (1 pixel): touches "hair" and the edge of the drawing
      filled  x 6, y 1 (1 pixel): now "hair"

    5 drawings, 3 holes filled, 5 places to check.

    """
  expect_list(drawings, list)
}

test "drawings that differ aren't a hold, and a change is still from the very next" with scenarios {
  drawings = """
    hhhhhh#ss hhhhhh#ss hhhhhh#ss hhhhhh#dd hhhhhh#dd hhhhhh#ss hhhhhh#ss hhhhhh#ss hhhhhh#ss hhhhhh#ss hhhhhh#ss
    hhhhhh#ss hhhhhh#ss hhddhh#ss hhddhh#dd hhddhh#dd hhddhh#ss hhhhhh#ss hhhhhh#ss hhddhh#ss hhhhhh#ss hhhhhh#ss
    hhhhhh#ss hhhhhh#ss hhddhh#ss hhddhh#dd hhddhh#dd hhddhh#ss hhhhhh#ss hhhhhh#ss hhddhh#ss hhhhhh#ss hhhhhh#ss
    hhhhhh#ss hhhhhh#ss hhhhhh#ss hhhhhh#dd hhhhhh#dd hhhhhh#ss hhhhhh#ss hhhhh##ss hhhhhh#ss hhhhhh#ss hhhhhh#ss
    """
  list = """
    Drawing 4 (A4)
      change  x 7, y 0 (8 pixels): "hair shadow" here, but "skin" in the drawing before

    Drawing 6 (A6)
      change  x 7, y 0 (8 pixels): "skin" here, but "hair shadow" in the drawing before

    11 drawings, 0 holes filled, 2 places to check.

    """
  expect_list(drawings, list)
}

test "a bare line gives way to the lost lines in every drawing of a hold" with scenarios {
  drawings = """
    hhhhhhhhhh  hhhhhhhhhh  hhhhhhhhhh  hhhhhhhhhh  hhhhhhhhhh
    hddsshhhhh  h....hhhhh  h....hhhhh  h....hhhhh  hddsshhhhh
    hddsshhhhh  h....hh.hh  h....hh.hh  h....hh.hh  hddsshhhhh
    hddsshhhhh  h....hhhhh  h....hhhhh  h....hhhhh  hddsshhhhh
    hhhhhhhhhh  hhhhhhhhhh  hhhhhhhhhh  hhhhhhhhhh  hhhhhhhhhh
    """
  list = """
    Drawing 2 (A2)
      lost    x 1, y 1 (6 pixels): unpainted here, but a patch of "hair shadow" on either side
      lost    x 3, y 1 (6 pixels): unpainted here, but a patch of "skin" on either side
      filled  x 7, y 2 (1 pixel): now "hair"

    Drawing 3 (A3)
      lost    x 1, y 1 (6 pixels): unpainted here, but a patch of "hair shadow" on either side
      lost    x 3, y 1 (6 pixels): unpainted here, but a patch of "skin" on either side
      filled  x 7, y 2 (1 pixel): now "hair"

    Drawing 4 (A4)
      lost    x 1, y 1 (6 pixels): unpainted here, but a patch of "hair shadow" on either side
      lost    x 3, y 1 (6 pixels): unpainted here, but a patch of "skin" on either side
      filled  x 7, y 2 (1 pixel): now "hair"

    5 drawings, 3 holes filled, 6 places to check.

    """
  expect_list(drawings, list)
}

// ## Following

// Each case has the options, the exit code and the list. Following never changes the copy.
fn expect_followed(drawings: Str, cases: [(Str, u8, Str)], limit: Str = "") {
  with_sketch(side_by_side(drawings), () => {
    _ = run_command("check cut.shot -o plain.shot {limit}")
    for (options, exit_code, list) in cases {
      expect_check("cut.shot -o copy.shot {limit} {options}", exit_code, list)
      expect read_file_bytes("copy.shot") == read_file_bytes("plain.shot")
    }
  })
}

test "a wrong color and a lost patch are followed across a hold" with scenarios {
  drawings = """
    ######.................. .....######............. .....######............. ..........######........
    #ssss#.................. .....#wwww#............. .....#wwww#............. ..........#ssss#........
    #ssss#.................. .....#wwww#............. .....#wwww#............. ..........#ssss#........
    #ssss#.................. .....#wwww#............. .....#wwww#............. ..........#ssss#........
    ######.................. .....######............. .....######............. ..........######........
    ##############.......... .....##############..... .....##############..... .........##############.
    #hhhhhhhhdddd#.......... .....#hhhhhhhhhhhh#..... .....#hhhhhhhhhhhh#..... .........#hhhhhhhhdddd#.
    #hhhhhhhhdddd#.......... .....#h.hhhhhhhhhh#..... .....#h.hhhhhhhhhh#..... .........#hhhhhhhhdddd#.
    #hhhhhhhhdddd#.......... .....#hhhhhhhhhhhh#..... .....#hhhhhhhhhhhh#..... .........#hhhhhhhhdddd#.
    ##############.......... .....##############..... .....##############..... .........##############.
    """
  followed = """
    Drawing 2 (A2)
      follow  x 6, y 1 (12 pixels): "eye white" here, but "skin" on either side (alike by day, but #c0c0e0 and #8080b0 at night)
      follow  x 13, y 6 (12 pixels): "hair" here, but a patch of "hair shadow" on either side
      filled  x 7, y 7 (1 pixel): now "hair"

    Drawing 3 (A3)
      follow  x 6, y 1 (12 pixels): "eye white" here, but "skin" on either side (alike by day, but #c0c0e0 and #8080b0 at night)
      follow  x 13, y 6 (12 pixels): "hair" here, but a patch of "hair shadow" on either side
      filled  x 7, y 7 (1 pixel): now "hair"

    4 drawings, 2 holes filled, 4 places to check.

    """
  missed = """
    Drawing 2 (A2)
      filled  x 7, y 7 (1 pixel): now "hair"

    Drawing 3 (A3)
      filled  x 7, y 7 (1 pixel): now "hair"

    4 drawings, 2 holes filled, 0 places to check.

    """
  expect_followed(drawings, [
    ("--follow 5", 1, followed),
    ("--follow 4", 0, missed),
    ("--follow 5 --limit 13", 0, missed),
  ])
}

test "a speck doesn't hide a wrong color that moves on twos" with scenarios {
  drawings = """
    hhhhhhhhhhhhhhhhhhhhhhhh hhhhhhhhhhhhhhhhhhhhhhhh hhhhhhhhhhhhhhhhhhhhhhhh hhhhhhhhhhhhhhhhhhhhhhhh hhhhhhhhhhhhhhhhhhhhhhhh hhhhhhhhhhhhhhhhhhhhhhhh
    h######hhhhhhhhhhhhhhhhh h######hhhhhhhhhhhhhhhhh hhhhhhhhh######hhhhhhhhh hhhhhhhhh######hhhhhhhhh hhhhhhhhhhhhhhhhh######h hhhhhhhhhhhhhhhhh######h
    h#ssss#hhhhhhhhhhhhhhhhh h#ssss#hhhhhhhhhhhhhhhhh hhhhhhhhh#wwww#hhhhhhhhh hhhhhhhhh#wwww#hhhhhhhhh hhhhhhhhhhhhhhhhh#ssss#h hhhhhhhhhhhhhhhhh#ssss#h
    h#ssss#hhhhhhhhhhhhhhhhh h#ssss#hhhhhhhhhhhhhhhhh hh.hhhhhh#wwww#hhhhhhhhh hhhhhhhhh#wwww#hhhhhhhhh hhhhhhhhhhhhhhhhh#ssss#h hhhhhhhhhhhhhhhhh#ssss#h
    h#ssss#hhhhhhhhhhhhhhhhh h#ssss#hhhhhhhhhhhhhhhhh hhhhhhhhh#wwww#hhhhhhhhh hhhhhhhhh#wwww#hhhhhhhhh hhhhhhhhhhhhhhhhh#ssss#h hhhhhhhhhhhhhhhhh#ssss#h
    h######hhhhhhhhhhhhhhhhh h######hhhhhhhhhhhhhhhhh hhhhhhhhh######hhhhhhhhh hhhhhhhhh######hhhhhhhhh hhhhhhhhhhhhhhhhh######h hhhhhhhhhhhhhhhhh######h
    hhhhhhhhhhhhhhhhhhhhhhhh hhhhhhhhhhhhhhhhhhhhhhhh hhhhhhhhhhhhhhhhhhhhhhhh hhhhhhhhhhhhhhhhhhhhhhhh hhhhhhhhhhhhhhhhhhhhhhhh hhhhhhhhhhhhhhhhhhhhhhhh
    """
  totals = "6 drawings, 1 hole filled, 2 places to check.\n"
  list = """
    Drawing 3 (A3)
      follow  x 10, y 2 (12 pixels): "eye white" here, but "skin" on either side (alike by day, but #c0c0e0 and #8080b0 at night)
      filled  x 2, y 3 (1 pixel): now "hair"

    Drawing 4 (A4)
      follow  x 10, y 2 (12 pixels): "eye white" here, but "skin" on either side (alike by day, but #c0c0e0 and #8080b0 at night)

    {totals}
    """
  expect_followed(drawings, [("--follow 10", 1, list), ("--follow 10 --list list.txt", 1, totals)])
}

test "a follow line doesn't repeat a hint, and a wider reach finds more twins" with scenarios {
  drawings = """
    ######................ ######................ ######................
    #ssss#................ #hhhh#................ #ssss#................
    #ssss#................ #h.hh#................ #ssss#................
    #ssss#................ #hhhh#................ #ssss#................
    ######................ ######................ ######................
    #############......... ...#############...... ......#############...
    #hhhhhhhdddd#......... ...#hhhhhhh....#...... ......#hhhhhhhdddd#...
    #hhhhhhhdddd#......... ...#hhhhhhh....#...... ......#hhhhhhhdddd#...
    #hhhhhhhdddd#......... ...#hhhhhhh....#...... ......#hhhhhhhdddd#...
    #############......... ...#############...... ......#############...
    ...................... ...................... ......................
    ...................... ...................... ......................
    ###############....... ...###############.... ......###############.
    #sssss###wwwww#....... ...#wwwww###wwwww#.... ......#sssss###wwwww#.
    #sssss###wwwww#....... ...#wwwww###wwwww#.... ......#sssss###wwwww#.
    #sssss###wwwww#....... ...#wwwww###wwwww#.... ......#sssss###wwwww#.
    ###############....... ...###############.... ......###############.
    """
  narrow = """
    Drawing 2 (A2)
      color   x 1, y 1 (12 pixels): "hair" here, but "skin" on either side
      follow  x 11, y 6 (12 pixels): unpainted here, but "hair shadow" on either side
      follow  x 4, y 13 (15 pixels): "eye white" here, but "skin" on either side (alike by day, but #c0c0e0 and #8080b0 at night)
      filled  x 2, y 2 (1 pixel): now "hair"

    3 drawings, 1 hole filled, 3 places to check.

    """
  wide = """
    Drawing 2 (A2)
      color   x 1, y 1 (12 pixels): "hair" here, but "skin" on either side
      follow  x 11, y 6 (12 pixels): unpainted here, but "hair shadow" on either side
      filled  x 2, y 2 (1 pixel): now "hair"

    3 drawings, 1 hole filled, 2 places to check.

    """
  expect_followed(drawings, [("--follow 3", 1, narrow), ("--follow 5", 1, wide)])
}

test "following replaces a bare line, and leaves the lost lines as they were" with scenarios {
  drawings = """
    ####################  ####################  ####################
    #hhdd#####hhs#######  #ssss########..s####  #hhdd###########hhs#
    ####################  ####################  ####################
    """
  plain = """
    Drawing 2 (A2)
      lost    x 1, y 1 (2 pixels): "skin" here, but a patch of "hair" on either side
      lost    x 3, y 1 (2 pixels): "skin" here, but a patch of "hair shadow" on either side
      bare    x 13, y 1 (2 pixels): touches "skin"

    3 drawings, 0 holes filled, 3 places to check.

    """
  followed = """
    Drawing 2 (A2)
      lost    x 1, y 1 (2 pixels): "skin" here, but a patch of "hair" on either side
      lost    x 3, y 1 (2 pixels): "skin" here, but a patch of "hair shadow" on either side
      follow  x 13, y 1 (2 pixels): unpainted here, but "hair" on either side

    3 drawings, 0 holes filled, 3 places to check.

    """
  expect_followed(drawings, [("", 1, plain), ("--follow 3", 1, followed)], limit: "--limit 2")
}
