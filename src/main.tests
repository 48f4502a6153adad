// These tests run the real main on a simulated machine.
import server/scenarios {
  CommandResult, check_all_or_nothing, check_concurrent, read_file, read_file_bytes, run_command,
  start_command, write_file,
}
import ./model
import ./samples { pixel_rows, random_shot, side_by_side }

const speckled = """
  size 5 3
  ink   # #101010 #080810 line
  paint a #c08040 #403060 hair

  drawing A1
  #aaaa
  #a.aa
  #aaaa

  """

fn packed(text: Str) -> List<u8> { shot_file.encode(sketch.parse(text)) }

fn with_tool(scene: fn()) {
  file = packed(speckled)
  scenarios.run(main, autostart: false, files: [("in.txt", speckled), ("in.shot", file)], scene)
}

fn failure(exit_code: u8, message: Str) -> CommandResult {
  CommandResult { exit_code, stderr: "paintcheck: {message}\n" }
}

test "a sketch is packed, and shown again" with scenarios {
  with_tool(() => {
    expect run_command("pack in.txt -o out.shot") == CommandResult {}
    expect read_file_bytes("out.shot") == packed(speckled)
    expect run_command("show out.shot") == CommandResult { stdout: speckled }
  })
}

test "bad input is refused, and nothing is written" with scenarios {
  with_tool(() => {
    write_file("bad.txt", speckled.replace("#a.aa", "#a.a"))
    expect run_command("pack bad.txt -o out")
      == failure(2, "bad.txt: line 7: expected a row of 5 symbols")
    expect run_command("pack gone -o out") == failure(2, "gone: no such file or folder")
    expect run_command("show in.txt") == failure(2, "in.txt: this isn't a shot file")
    expect read_file_bytes("out") is none
  })
}

test "packing doesn't overwrite the sketch" with scenarios {
  with_tool(() => {
    expect run_command("pack in.txt -o ./in.txt") == failure(2, "--out can't be the input file")
    expect read_file("in.txt") == speckled
  })
}

test "whatever fails, a packed file is whole or not written" with scenarios {
  with_tool(() => check_all_or_nothing("pack in.txt -o out.shot"))
}

test "a safe hole is filled in the copy, and the original stays as it was" with scenarios {
  with_tool(() => {
    list = """
      Drawing 1 (A1)
        filled  x 2, y 1 (1 pixel): now "hair"

      1 drawing, 1 hole filled, 0 places to check.

      """
    expect run_command("check in.shot -o out.shot") == CommandResult { stdout: list }
    expect run_command("show out.shot").stdout == speckled.replace("#a.aa", "#aaaa")
    expect read_file_bytes("in.shot") == packed(speckled)
  })
}

test "with nothing to fill, the copy has the same bytes" with scenarios {
  with_tool(() => {
    list = """
      Drawing 1 (A1)
        bare    x 2, y 1 (1 pixel): touches "hair"

      1 drawing, 0 holes filled, 1 place to check.

      """
    expect run_command("check in.shot -o out.shot --limit 1")
      == CommandResult { exit_code: 1, stdout: list }
    expect read_file_bytes("out.shot") == packed(speckled)
  })
}

test "the limit is 10 pixels unless it's given" with scenarios {
  with_tool(() => {
    rows = ["a".repeat(12), "a.........aa", "a".repeat(12), "a..........a", "a".repeat(12)]
    write_file(
      "in.shot",
      packed("size 12 5\npaint a #000000 #000000 a\ndrawing A\n{rows.join("\n")}"),
    )
    expect run_command("check in.shot -o out.shot").stdout == """
      Drawing 1 (A)
        bare    x 1, y 3 (10 pixels): touches "a"
        filled  x 1, y 1 (9 pixels): now "a"

      1 drawing, 1 hole filled, 1 place to check.

      """
  })
}

test "the exit code is 1 if something is left for the painter" with scenarios {
  with_tool(() => {
    file = packed(speckled.replace("#a.aa", "#aaa."))
    write_file("in.shot", file)
    expect run_command("check in.shot -o out.shot").exit_code == 1
    expect read_file_bytes("out.shot") == file
  })
}

test "a check that's refused writes nothing" with scenarios {
  with_tool(() => {
    write_file("cut.shot", packed(speckled)[..60])
    expect run_command("check cut.shot -o out")
      == failure(2, "cut.shot: the file is damaged or cut short, since its checksum is wrong")
    expect run_command("check in.shot -o ./in.shot") == failure(2, "--out can't be the input file")
    expect run_command("check in.shot -o out --limit 0").exit_code == 2
    expect run_command("check in.shot").exit_code == 2
    expect read_file_bytes("out") is none and read_file_bytes("in.shot") == packed(speckled)
  })
}

test "there's no list if the copy can't be written" with scenarios {
  with_tool(() => {
    expect run_command("check in.shot -o gone/out")
      == failure(3, "gone/out: no such file or folder")
  })
}

test "a list that can't be printed is a failure" with scenarios {
  with_tool(() => {
    process = start_command("check in.shot -o out.shot")
    process.close_output()
    expect process.wait_for_exit(1m) == 3
  })
}

test "whatever fails, the copy is whole or not written" with scenarios {
  with_tool(() => check_all_or_nothing("check in.shot -o out.shot"))
}

test "two checks that write the same copy act as if one ran after the other" with scenarios {
  with_tool(() => check_concurrent("check in.shot -o out", "check in.shot -o out --limit 1"))
}

test "a wrong color is listed, and stays in the copy" with scenarios {
  with_tool(() => {
    entries = "paint a #000000 #000000 hair\npaint b #ffffff #ffffff skin"
    file = packed("size 2 1\n{entries}\ndrawing A1\naa\ndrawing A2\nbb\ndrawing A3\naa")
    write_file("in.shot", file)
    list = """
      Drawing 2 (A2)
        color   x 0, y 0 (2 pixels): "skin" here, but "hair" on either side

      3 drawings, 0 holes filled, 1 place to check.

      """
    expect run_command("check in.shot -o out.shot") == CommandResult { exit_code: 1, stdout: list }
    expect read_file_bytes("out.shot") == file
  })
}

const example: [u8] = embed "../examples/turn.txt"

test "the example in README.md" with scenarios {
  with_tool(() => {
    write_file("turn.txt", example)
    expect run_command("pack turn.txt -o turn.shot") == CommandResult {}
    list = """
      Drawing 1 (A1)
        filled  x 4, y 2 (1 pixel): now "hair"

      Drawing 2 (A2)
        color   x 3, y 5 (20 pixels): "collar" here, but "skin" on either side (alike by day, but #505070 and #8080b0 at night)
        hole    x 9, y 2 (1 pixel): touches "hair" and "hair shadow"

      Drawing 3 (A3)
        filled  x 13, y 6 (1 pixel): now "skin"

      3 drawings, 2 holes filled, 2 places to check.

      """
    expect run_command("check turn.shot -o out") == CommandResult { exit_code: 1, stdout: list }
  })
}

fn expect_list(drawings: Str, list: Str) { expect_sketch_list(side_by_side(drawings), list) }

fn expect_sketch_list(text: Str, list: Str) {
  with_tool(() => {
    write_file("cut.txt", text)
    expect run_command("pack cut.txt -o cut.shot") == CommandResult {}
    expect run_command("check cut.shot -o copy.shot")
      == CommandResult { exit_code: 1, stdout: list }
  })
}

test "a color that leaks through a break in the line is listed" with scenarios {
  drawings = """
    ssssssssss#.......  ssssssssss#.......  ssssssssss#.......
    sss####sss#..###..  sss####sss#..###..  sss####sss#..###..
    ss#wwww#ss#.#hhh#.  sssssss#ss#.#...#.  ss#wwww#ss#.#hhh#.
    ss#wwww#ss#.#hhh#.  ss#ssss#ss#.#.....  ss#wwww#ss#.#hhh#.
    sss####sss#..###..  sss####sss#..###..  sss####sss#..###..
    ssssssssss#.......  ssssssssss#.......  ssssssssss#.......
    """
  list = """
    Drawing 2 (A2)
      lost    x 3, y 2 (8 pixels): "skin" here, but a patch of "eye white" on either side (alike by day, but #8080b0 and #c0c0e0 at night)
      lost    x 13, y 2 (6 pixels): unpainted here, but a patch of "hair" on either side

    3 drawings, 0 holes filled, 2 places to check.

    """
  expect_list(drawings, list)
}

test "a leak is listed if more than half of its outline is left, and not if half is"
    with scenarios {
  drawings = """
    ssssssssss  ssssssssss  ssssssssss  ssssssssss  ssssssssss
    sss####sss  ssssssssss  sss####sss  ssssssssss  sss####sss
    ss#wwww#ss  ssssssssss  ss#wwww#ss  sssssss#ss  ss#wwww#ss
    ss#wwww#ss  ss#ssss#ss  ss#wwww#ss  ss#ssss#ss  ss#wwww#ss
    sss####sss  sss####sss  sss####sss  sss####sss  sss####sss
    ssssssssss  ssssssssss  ssssssssss  ssssssssss  ssssssssss
    """
  list = """
    Drawing 4 (A4)
      lost    x 3, y 2 (8 pixels): "skin" here, but a patch of "eye white" on either side (alike by day, but #8080b0 and #c0c0e0 at night)

    5 drawings, 0 holes filled, 1 place to check.

    """
  expect_list(drawings, list)
}

test "an unpainted patch that's too large to fill is listed, unless it's background"
    with scenarios {
  drawings = """
    hhhhhhhhhhhhhhhhhhhhhhhhhhhh
    h....h...hh####hh.....dh....
    h....h...h#....#h.....dh....
    h....h...h#....#hhhhhhdh....
    hhhhhhhhhh#....#hhh.dddhhhhh
    hhhhhhhhhhh####hhhhhhhhhhhhh
    """
  list = """
    Drawing 1 (A1)
      bare    x 1, y 1 (12 pixels): touches "hair"
      bare    x 17, y 1 (10 pixels): touches "hair" and "hair shadow"
      hole    x 19, y 4 (1 pixel): touches "hair" and "hair shadow"
      filled  x 6, y 1 (9 pixels): now "hair"

    1 drawing, 1 hole filled, 3 places to check.

    """
  expect_list(drawings, list)
}

// Exactly half of the patch on the right has paint on either side, and the last touches no paint.
test "an unpainted patch at the edge is listed if both neighbors have paint there" with scenarios {
  drawings = """
    hhhhhhhhhhhhssssssss ....hhhhhh....ssssss ....hhhhhh....ssssss hhhhhhhhhhhhssssssss
    hhhhhhhhhhhhssssssss ....hhhhhh....ssssss ....hhhhhh....ssssss hhhhhhhhhhhhssssssss
    hhhhhhhhhhhhssssssss ....hhhhhh....ssssss ....hhhhhh....ssssss hhhhhhhhhhhhssssssss
    #################### #################### #################### ####################
    ssssssssssssssss.... ssssssssssss........ ssssssssssss........ ssssssssssssssss....
    ssssssssssssssss.... ssssssssssss........ ssssssssssss........ ssssssssssssssss....
    ssssssssssssssss.... ssssssssssss........ ssssssssssss........ ssssssssssssssss....
    #################### #################### #################### ####################
    hhhhhhhhhhhhhhhhhhhh ....#hhhhhhhhhhhhhhh ....#hhhhhhhhhhhhhhh hhhhhhhhhhhhhhhhhhhh
    hhhhhhhhhhhhhhhhhhhh ....#hhhhhhhhhhhhhhh ....#hhhhhhhhhhhhhhh hhhhhhhhhhhhhhhhhhhh
    hhhhhhhhhhhhhhhhhhhh ....#hhhhhhhhhhhhhhh ....#hhhhhhhhhhhhhhh hhhhhhhhhhhhhhhhhhhh
    """
  list = """
    Drawing 2 (A2)
      bare    x 0, y 0 (12 pixels): touches "hair" and the edge of the drawing
      bare    x 10, y 0 (12 pixels): touches "hair" and "skin"

    Drawing 3 (A3)
      bare    x 0, y 0 (12 pixels): touches "hair" and the edge of the drawing
      bare    x 10, y 0 (12 pixels): touches "hair" and "skin"

    4 drawings, 0 holes filled, 4 places to check.

    """
  expect_list(drawings, list)
}

test "an unpainted patch isn't listed twice in one drawing" with scenarios {
  drawings = """
    ##########  ##########  ##########  ##########  ##########  ##########
    #hhhhdddd#  #hhhh....#  #hhhhdddd#  #hhhhdddd#  #hhhh....#  #hhhh....#
    #hhhhdddd#  #hhhh....#  #hhhhdddd#  #hhhhdddd#  #hhhh....#  #hhhh....#
    #hhhhdddd#  #hhhh....#  #hhhhdddd#  #hhhhdddd#  #hhhh....#  #hhhh....#
    ##########  ##########  ##########  ##########  ##########  ##########
    """
  list = """
    Drawing 2 (A2)
      color   x 5, y 1 (12 pixels): unpainted here, but "hair shadow" on either side

    Drawing 5 (A5)
      change  x 5, y 1 (12 pixels): unpainted here, but "hair shadow" in the drawing before

    Drawing 6 (A6)
      bare    x 5, y 1 (12 pixels): touches "hair"

    6 drawings, 0 holes filled, 3 places to check.

    """
  expect_list(drawings, list)
}

test "a patch that's lost in a shot on twos is listed in both drawings" with scenarios {
  drawings = """
    ################ ################ ################ ################ ################ ################
    #hhhhhdd#ssssss# #hhhhhdd#ssssss# #hhhhhhh#ssssss# #hhhhhhh#ssssss# #hhhhhdd#ssssss# #hhhhhdd#ssssss#
    #hhhhhdd#s####s# #hhhhhdd#s####s# #hhhhhhh#s#s##s# #hhhhhhh#s#s##s# #hhhhhdd#s####s# #hhhhhdd#s####s#
    #hhhhhdd#s#ww#s# #hhhhhdd#s#ww#s# #hhhhhhh#s#ss#s# #hhhhhhh#s#ss#s# #hhhhhdd#s#ww#s# #hhhhhdd#s#ww#s#
    #hhhhhdd#s####s# #hhhhhdd#s####s# #hhhhhhh#s####s# #hhhhhhh#s####s# #hhhhhdd#s####s# #hhhhhdd#s####s#
    #hhhhhhh#ssssss# #hhhhhhh#ssssss# #hhhhhhh#ssssss# #hhhhhhh#ssssss# #hhhhhhh#ssssss# #hhhhhhh#ssssss#
    ################ ################ ################ ################ ################ ################
    """
  list = """
    Drawing 3 (A3)
      lost    x 6, y 1 (8 pixels): "hair" here, but a patch of "hair shadow" on either side
      lost    x 11, y 3 (2 pixels): "skin" here, but a patch of "eye white" on either side (alike by day, but #8080b0 and #c0c0e0 at night)

    Drawing 4 (A4)
      lost    x 6, y 1 (8 pixels): "hair" here, but a patch of "hair shadow" on either side
      lost    x 11, y 3 (2 pixels): "skin" here, but a patch of "eye white" on either side (alike by day, but #8080b0 and #c0c0e0 at night)

    6 drawings, 0 holes filled, 4 places to check.

    """
  expect_list(drawings, list)
}

test "a speck doesn't hide a shadow that's lost on twos" with scenarios {
  drawings = """
    hhhhhhhhhh hhhhhhhhhh hhhhhhhhhh hhhhhhhhhh hhhhhhhhhh hhhhhhhhhh
    hhhhhdddhh hhhhhdddhh hhhhhhhhhh h.hhhhhhhh hhhhhdddhh hhhhhdddhh
    hhhhhdddhh hhhhhdddhh hhhhhhhhhh hhhhhhhhhh hhhhhdddhh hhhhhdddhh
    hhhhhdddhh hhhhhdddhh hhhhhhhhhh hhhhhhhhhh hhhhhdddhh hhhhhdddhh
    hhhhhdddhh hhhhhdddhh hhhhhhhhhh hhhhhhhhhh hhhhhdddhh hhhhhdddhh
    hhhhhhhhhh hhhhhhhhhh hhhhhhhhhh hhhhhhhhhh hhhhhhhhhh hhhhhhhhhh
    """
  list = """
    Drawing 3 (A3)
      lost    x 5, y 1 (12 pixels): "hair" here, but a patch of "hair shadow" on either side

    Drawing 4 (A4)
      lost    x 5, y 1 (12 pixels): "hair" here, but a patch of "hair shadow" on either side
      filled  x 1, y 1 (1 pixel): now "hair"

    6 drawings, 1 hole filled, 2 places to check.

    """
  again = """
    Drawing 3 (A3)
      lost    x 5, y 1 (12 pixels): "hair" here, but a patch of "hair shadow" on either side

    Drawing 4 (A4)
      lost    x 5, y 1 (12 pixels): "hair" here, but a patch of "hair shadow" on either side

    6 drawings, 0 holes filled, 2 places to check.

    """
  with_tool(() => {
    write_file("cut.shot", packed(side_by_side(drawings)))
    expect run_command("check cut.shot -o copy.shot")
      == CommandResult { exit_code: 1, stdout: list }
    expect run_command("check copy.shot -o again.shot")
      == CommandResult { exit_code: 1, stdout: again }
  })
}

test "drawings that differ aren't a hold, and a change is still from the very next" with scenarios {
  drawings = """
    hhhhhh#ss hhhhhh#ss hhhhhh#ss hhhhhh#dd hhhhhh#dd hhhhhh#ss hhhhhh#ss hhhhhh#ss hhhhhh#ss hhhhhh#ss hhhhhh#ss
    hhhhhh#ss hhhhhh#ss hhddhh#ss hhddhh#dd hhddhh#dd hhddhh#ss hhhhhh#ss hhhhhh#ss hhddhh#ss hhhhhh#ss hhhhhh#ss
    hhhhhh#ss hhhhhh#ss hhddhh#ss hhddhh#dd hhddhh#dd hhddhh#ss hhhhhh#ss hhhhhh#ss hhddhh#ss hhhhhh#ss hhhhhh#ss
    hhhhhh#ss hhhhhh#ss hhhhhh#ss hhhhhh#dd hhhhhh#dd hhhhhh#ss hhhhhh#ss hhhhh##ss hhhhhh#ss hhhhhh#ss hhhhhh#ss
    """
  list = """
    Drawing 4 (A4)
      change  x 7, y 0 (8 pixels): "hair shadow" here, but "skin" in the drawing before

    Drawing 6 (A6)
      change  x 7, y 0 (8 pixels): "skin" here, but "hair shadow" in the drawing before

    11 drawings, 0 holes filled, 2 places to check.

    """
  expect_list(drawings, list)
}

test "a bare line gives way to the lost lines in every drawing of a hold" with scenarios {
  drawings = """
    hhhhhhhhhh  hhhhhhhhhh  hhhhhhhhhh  hhhhhhhhhh  hhhhhhhhhh
    hddsshhhhh  h....hhhhh  h....hhhhh  h....hhhhh  hddsshhhhh
    hddsshhhhh  h....hh.hh  h....hh.hh  h....hh.hh  hddsshhhhh
    hddsshhhhh  h....hhhhh  h....hhhhh  h....hhhhh  hddsshhhhh
    hhhhhhhhhh  hhhhhhhhhh  hhhhhhhhhh  hhhhhhhhhh  hhhhhhhhhh
    """
  list = """
    Drawing 2 (A2)
      lost    x 1, y 1 (6 pixels): unpainted here, but a patch of "hair shadow" on either side
      lost    x 3, y 1 (6 pixels): unpainted here, but a patch of "skin" on either side
      filled  x 7, y 2 (1 pixel): now "hair"

    Drawing 3 (A3)
      lost    x 1, y 1 (6 pixels): unpainted here, but a patch of "hair shadow" on either side
      lost    x 3, y 1 (6 pixels): unpainted here, but a patch of "skin" on either side
      filled  x 7, y 2 (1 pixel): now "hair"

    Drawing 4 (A4)
      lost    x 1, y 1 (6 pixels): unpainted here, but a patch of "hair shadow" on either side
      lost    x 3, y 1 (6 pixels): unpainted here, but a patch of "skin" on either side
      filled  x 7, y 2 (1 pixel): now "hair"

    5 drawings, 3 holes filled, 6 places to check.

    """
  expect_list(drawings, list)
}

test "there's no warning for one night color, or for three paints" with scenarios {
  text = """
    size 11 5
    ink   # #101010 #080810 line
    paint s #fff0e8 #8080b0 skin
    paint w #fff8f0 #c0c0e0 eye white
    paint t #fff8f0 #c0c0e0 teeth
    paint h #c08040 #403060 hair

    drawing A1
    ###########
    #w.t#s.w#s#
    ######h##.#
    #########w#
    ###########

    """
  list = """
    Drawing 1 (A1)
      hole    x 2, y 1 (1 pixel): touches "eye white" and "teeth"
      hole    x 6, y 1 (1 pixel): touches "skin" and "eye white" and "hair"
      hole    x 9, y 2 (1 pixel): touches "skin" and "eye white" (alike by day, but #8080b0 and #c0c0e0 at night)

    1 drawing, 0 holes filled, 3 places to check.

    """
  expect_sketch_list(text, list)
}

test "the copy, the list's totals and the exit code agree, on any shot" (seed: u64) with scenarios {
  with_tool(() => {
    original = random_shot(seed)
    write_file("in.shot", shot_file.encode(original))
    result = run_command("check in.shot -o out.shot --limit 4")
    saved = shot_file.decode(read_file_bytes("out.shot") else panic("there's no copy"))
    expect saved.drawings.map(drawing => pixel_rows(drawing))
      == original.drawings.map(drawing => model.filled(pixel_rows(drawing), 4))

    filled = result.stdout.lines().count(line => line.starts_with("  filled"))
    open = result.stdout.lines().count(line => line.starts_with("  ")) - filled
    expect result.stdout.ends_with(
      ", {filled.with_noun("hole", "holes")} filled, {open.with_noun("place", "places")} to check.\n"
    )
    expect result.exit_code == if open == 0 { 0 } else { 1 }
  })
}

test "a reach that isn't a whole number from 1 to 500 is refused" with scenarios {
  with_tool(() => {
    reach = each("0", "501", "-3", "2.5", "far", "99999999999999999999", "")
    result = run_command("check in.shot -o out --follow {reach}")
    expect result.exit_code == 2 and result.stdout == "" and result.stderr.contains("--follow")
    expect read_file_bytes("out") is none
  })
}

test "the reach may be 1 or 500" with scenarios {
  with_tool(() => {
    expect run_command("check --follow {each(1, 500)} in.shot -o out")
      == run_command("check in.shot -o out")
  })
}

// Each case has the options, the exit code and the list. Following never changes the copy.
fn expect_followed(drawings: Str, cases: [(Str, u8, Str)], limit: Str = "") {
  with_tool(() => {
    write_file("cut.txt", side_by_side(drawings))
    expect run_command("pack cut.txt -o cut.shot") == CommandResult {}
    _ = run_command("check cut.shot -o plain.shot {limit}")
    for (options, exit_code, list) in cases {
      expect run_command("check cut.shot -o copy.shot {limit} {options}")
        == CommandResult { exit_code, stdout: list }
      expect read_file_bytes("copy.shot") == read_file_bytes("plain.shot")
    }
  })
}

test "a wrong color and a lost patch are followed across a hold" with scenarios {
  drawings = """
    ######.................. .....######............. .....######............. ..........######........
    #ssss#.................. .....#wwww#............. .....#wwww#............. ..........#ssss#........
    #ssss#.................. .....#wwww#............. .....#wwww#............. ..........#ssss#........
    #ssss#.................. .....#wwww#............. .....#wwww#............. ..........#ssss#........
    ######.................. .....######............. .....######............. ..........######........
    ##############.......... .....##############..... .....##############..... .........##############.
    #hhhhhhhhdddd#.......... .....#hhhhhhhhhhhh#..... .....#hhhhhhhhhhhh#..... .........#hhhhhhhhdddd#.
    #hhhhhhhhdddd#.......... .....#h.hhhhhhhhhh#..... .....#h.hhhhhhhhhh#..... .........#hhhhhhhhdddd#.
    #hhhhhhhhdddd#.......... .....#hhhhhhhhhhhh#..... .....#hhhhhhhhhhhh#..... .........#hhhhhhhhdddd#.
    ##############.......... .....##############..... .....##############..... .........##############.
    """
  followed = """
    Drawing 2 (A2)
      follow  x 6, y 1 (12 pixels): "eye white" here, but "skin" on either side (alike by day, but #c0c0e0 and #8080b0 at night)
      follow  x 13, y 6 (12 pixels): "hair" here, but a patch of "hair shadow" on either side
      filled  x 7, y 7 (1 pixel): now "hair"

    Drawing 3 (A3)
      follow  x 6, y 1 (12 pixels): "eye white" here, but "skin" on either side (alike by day, but #c0c0e0 and #8080b0 at night)
      follow  x 13, y 6 (12 pixels): "hair" here, but a patch of "hair shadow" on either side
      filled  x 7, y 7 (1 pixel): now "hair"

    4 drawings, 2 holes filled, 4 places to check.

    """
  missed = """
    Drawing 2 (A2)
      filled  x 7, y 7 (1 pixel): now "hair"

    Drawing 3 (A3)
      filled  x 7, y 7 (1 pixel): now "hair"

    4 drawings, 2 holes filled, 0 places to check.

    """
  expect_followed(drawings, [
    ("--follow 5", 1, followed),
    ("--follow 4", 0, missed),
    ("--follow 5 --limit 13", 0, missed),
  ])
}

test "a speck doesn't hide a wrong color that moves on twos" with scenarios {
  drawings = """
    hhhhhhhhhhhhhhhhhhhhhhhh hhhhhhhhhhhhhhhhhhhhhhhh hhhhhhhhhhhhhhhhhhhhhhhh hhhhhhhhhhhhhhhhhhhhhhhh hhhhhhhhhhhhhhhhhhhhhhhh hhhhhhhhhhhhhhhhhhhhhhhh
    h######hhhhhhhhhhhhhhhhh h######hhhhhhhhhhhhhhhhh hhhhhhhhh######hhhhhhhhh hhhhhhhhh######hhhhhhhhh hhhhhhhhhhhhhhhhh######h hhhhhhhhhhhhhhhhh######h
    h#ssss#hhhhhhhhhhhhhhhhh h#ssss#hhhhhhhhhhhhhhhhh hhhhhhhhh#wwww#hhhhhhhhh hhhhhhhhh#wwww#hhhhhhhhh hhhhhhhhhhhhhhhhh#ssss#h hhhhhhhhhhhhhhhhh#ssss#h
    h#ssss#hhhhhhhhhhhhhhhhh h#ssss#hhhhhhhhhhhhhhhhh hh.hhhhhh#wwww#hhhhhhhhh hhhhhhhhh#wwww#hhhhhhhhh hhhhhhhhhhhhhhhhh#ssss#h hhhhhhhhhhhhhhhhh#ssss#h
    h#ssss#hhhhhhhhhhhhhhhhh h#ssss#hhhhhhhhhhhhhhhhh hhhhhhhhh#wwww#hhhhhhhhh hhhhhhhhh#wwww#hhhhhhhhh hhhhhhhhhhhhhhhhh#ssss#h hhhhhhhhhhhhhhhhh#ssss#h
    h######hhhhhhhhhhhhhhhhh h######hhhhhhhhhhhhhhhhh hhhhhhhhh######hhhhhhhhh hhhhhhhhh######hhhhhhhhh hhhhhhhhhhhhhhhhh######h hhhhhhhhhhhhhhhhh######h
    hhhhhhhhhhhhhhhhhhhhhhhh hhhhhhhhhhhhhhhhhhhhhhhh hhhhhhhhhhhhhhhhhhhhhhhh hhhhhhhhhhhhhhhhhhhhhhhh hhhhhhhhhhhhhhhhhhhhhhhh hhhhhhhhhhhhhhhhhhhhhhhh
    """
  totals = "6 drawings, 1 hole filled, 2 places to check.\n"
  list = """
    Drawing 3 (A3)
      follow  x 10, y 2 (12 pixels): "eye white" here, but "skin" on either side (alike by day, but #c0c0e0 and #8080b0 at night)
      filled  x 2, y 3 (1 pixel): now "hair"

    Drawing 4 (A4)
      follow  x 10, y 2 (12 pixels): "eye white" here, but "skin" on either side (alike by day, but #c0c0e0 and #8080b0 at night)

    {totals}
    """
  expect_followed(drawings, [("--follow 10", 1, list), ("--follow 10 --list list.txt", 1, totals)])
}

test "a follow line doesn't repeat a hint, and a wider reach finds more twins" with scenarios {
  drawings = """
    ######................ ######................ ######................
    #ssss#................ #hhhh#................ #ssss#................
    #ssss#................ #h.hh#................ #ssss#................
    #ssss#................ #hhhh#................ #ssss#................
    ######................ ######................ ######................
    #############......... ...#############...... ......#############...
    #hhhhhhhdddd#......... ...#hhhhhhh....#...... ......#hhhhhhhdddd#...
    #hhhhhhhdddd#......... ...#hhhhhhh....#...... ......#hhhhhhhdddd#...
    #hhhhhhhdddd#......... ...#hhhhhhh....#...... ......#hhhhhhhdddd#...
    #############......... ...#############...... ......#############...
    ...................... ...................... ......................
    ...................... ...................... ......................
    ###############....... ...###############.... ......###############.
    #sssss###wwwww#....... ...#wwwww###wwwww#.... ......#sssss###wwwww#.
    #sssss###wwwww#....... ...#wwwww###wwwww#.... ......#sssss###wwwww#.
    #sssss###wwwww#....... ...#wwwww###wwwww#.... ......#sssss###wwwww#.
    ###############....... ...###############.... ......###############.
    """
  narrow = """
    Drawing 2 (A2)
      color   x 1, y 1 (12 pixels): "hair" here, but "skin" on either side
      follow  x 11, y 6 (12 pixels): unpainted here, but "hair shadow" on either side
      follow  x 4, y 13 (15 pixels): "eye white" here, but "skin" on either side (alike by day, but #c0c0e0 and #8080b0 at night)
      filled  x 2, y 2 (1 pixel): now "hair"

    3 drawings, 1 hole filled, 3 places to check.

    """
  wide = """
    Drawing 2 (A2)
      color   x 1, y 1 (12 pixels): "hair" here, but "skin" on either side
      follow  x 11, y 6 (12 pixels): unpainted here, but "hair shadow" on either side
      filled  x 2, y 2 (1 pixel): now "hair"

    3 drawings, 1 hole filled, 2 places to check.

    """
  expect_followed(drawings, [("--follow 3", 1, narrow), ("--follow 5", 1, wide)])
}

const moving_face = """
  hhhhhhhhhhhhhhhhhh  hhhhhhhhhhhhhhhhhh  hhhhhhhhhhhhhhhhhh
  h######hhhhhhhhhhh  hhhhhh######hhhhhh  hhhhhhhhhhh######h
  h#ssss#hhhhhhhhhhh  hhhhhh#wwww#hhhhhh  hhhhhhhhhhh#ssss#h
  h#ssss#hhhhh.hhhhh  hhhhhh#wwww#hhhhhh  hhhhhhhhhhh#ssss#h
  h#ssss#hhhhhhhhhhh  hhhhhh#wwww#hhhhhh  hhhhhhhhhhh#ssss#h
  h######hhhhhhhhhhh  hhhhhh######hhhhhh  hhhhhhhhhhh######h
  hhhhhhhhhhhhhhhhhh  hhhhhhhhhhhhhhhhhh  hhhhhhhhhhhhhhhhhh
  """

fn with_moving_face(scene: fn()) {
  with_tool(() => {
    write_file("cut.txt", side_by_side(moving_face))
    expect run_command("pack cut.txt -o cut.shot") == CommandResult {}
    scene()
  })
}

test "a saved list replaces the last one, and only its totals are printed" with scenarios {
  with_moving_face(() => {
    plain = """
      Drawing 1 (A1)
        filled  x 12, y 3 (1 pixel): now "hair"

      3 drawings, 1 hole filled, 0 places to check.

      """
    followed = """
      Drawing 1 (A1)
        filled  x 12, y 3 (1 pixel): now "hair"

      Drawing 2 (A2)
        follow  x 7, y 2 (12 pixels): "eye white" here, but "skin" on either side (alike by day, but #c0c0e0 and #8080b0 at night)

      3 drawings, 1 hole filled, 1 place to check.

      """

    // The second time, the shorter list replaces the longer one.
    for _ in 0..2 {
      expect run_command("check cut.shot -o copy.shot --list list.txt")
        == CommandResult { stdout: "3 drawings, 1 hole filled, 0 places to check.\n" }
      expect read_file("list.txt") == plain
      expect run_command("check cut.shot -o copy.shot --follow 5 --list list.txt")
        == CommandResult { exit_code: 1, stdout: "3 drawings, 1 hole filled, 1 place to check.\n" }
      expect read_file("list.txt") == followed
    }
  })
}

test "the list is saved even if there's nothing to check" with scenarios {
  with_tool(() => {
    write_file("in.shot", packed("size 1 1\n"))
    totals = "0 drawings, 0 holes filled, 0 places to check.\n"
    expect run_command("check in.shot -o out --list list.txt") == CommandResult { stdout: totals }
    expect read_file("list.txt") == totals
  })
}

fn unsaved_list(file: Str, reason: Str) -> CommandResult {
  failure(3, "the copy was written, but the list couldn't be saved in {file}: {reason}")
}

test "if the list can't be saved, the copy stays and nothing is printed" with scenarios {
  with_moving_face(() => {
    (file, reason) = each(
      ("nowhere/list.txt", "no such file or folder"),
      ("cut.txt/list.txt", "it isn't a folder"),
    )
    expect run_command("check cut.shot -o second.shot --list {file}") == unsaved_list(file, reason)
    expect read_file(file) is none

    write_file("filled.shot", packed(side_by_side(moving_face.replace(".", "h"))))
    expect run_command("show second.shot") == run_command("show filled.shot")
    _ = run_command("check cut.shot -o plain.shot")
    expect read_file_bytes("second.shot") == read_file_bytes("plain.shot")
  })
}

test "an older list stays if the check is refused, or the copy can't be written" with scenarios {
  with_moving_face(() => {
    write_file("kept.txt", "an older list")
    expect run_command("check cut.txt -o copy.shot --list kept.txt")
      == failure(2, "cut.txt: this isn't a shot file")
    expect run_command("check cut.shot -o cut.shot --list kept.txt")
      == failure(2, "--out can't be the input file")
    expect run_command("check cut.shot -o copy.shot --list kept.txt --limit 0").exit_code == 2
    expect run_command("check cut.shot -o nowhere/copy.shot --list kept.txt")
      == failure(3, "nowhere/copy.shot: no such file or folder")
    expect read_file("kept.txt") == "an older list"
  })
}

test "only check takes --list" with scenarios {
  with_tool(() => {
    result = run_command("{each("pack in.txt -o out", "show in.shot")} --list list.txt")
    expect result.exit_code == 2 and result.stdout == "" and result.stderr.contains("--list")
    expect read_file_bytes("out") is none and read_file("list.txt") is none
  })
}

test "the list can't be the shot or the copy, even a copy that isn't there yet" with scenarios {
  with_tool(() => {
    write_file("older", "an older copy")
    (options, use) = each(
      ("-o out --list in.shot", "the shot"),
      ("-o out --list ./in.shot", "the shot"),
      ("-o out --list out", "the copy"),
      ("-o out --list ./out", "the copy"),
      ("-o ./out --list out", "the copy"),
      ("-o older --list ./older", "the copy"),
    )
    expect run_command("check in.shot {options}") == failure(2, "--list can't be {use}")
    expect read_file_bytes("in.shot") == packed(speckled)
    expect read_file_bytes("out") is none and read_file("older") == "an older copy"
  })
}

test "--list saves what would be printed, with the same copy and exit code" (seed: u64)
    with scenarios {
  with_tool(() => {
    write_file("in.shot", shot_file.encode(random_shot(seed)))
    options = each("", "--limit 4", "--limit 2 --follow 3")
    plain = run_command("check in.shot -o plain.shot {options}")
    totals = plain.stdout.lines().last() else panic("nothing was printed")
    expect run_command("check in.shot -o out.shot --list list.txt {options}")
      == CommandResult { exit_code: plain.exit_code, stdout: "{totals}\n" }
    expect read_file("list.txt") == plain.stdout
    expect read_file_bytes("out.shot") == read_file_bytes("plain.shot")
  })
}

test "whatever fails, the list is whole, and comes after the copy and before the totals"
    with scenarios {
  with_tool(() => {
    list = run_command("check in.shot -o plain.shot").stdout
    older = each(none, some("an older list"))
    if older is some(text) { write_file("list.txt", text) }

    result = simulate(() => run_command("check in.shot -o out.shot --list list.txt"))
    if read_file("list.txt") == list {
      expect read_file_bytes("out.shot") == read_file_bytes("plain.shot")
    } else {
      expect read_file("list.txt") == older and result.stdout == "" and result.exit_code != 0
    }
  })
}

test "totals that can't be printed are a failure, and the list stays" with scenarios {
  with_tool(() => {
    process = start_command("check in.shot -o out.shot --list list.txt")
    process.close_output()
    expect process.wait_for_exit(1m) == 3
    expect read_file("list.txt") == run_command("check in.shot -o out.shot").stdout
  })
}

test "two checks that save the same list act as if one ran after the other" with scenarios {
  with_tool(() => {
    check_concurrent("check in.shot -o a --list list", "check in.shot -o b --list list --limit 1")
  })
}

test "a leak that only the original shows is listed in the held drawings that have no speck"
    with scenarios {
  drawings = """
    hhhhhh#h#sss  hhhhhh#s#sss  hhhhhh#s#sss  hhhhhh#s#sss  hhhhhh#h#sss
    hhhhhh.h#sss  hhhhhh#sssss  hhhhhh#s.sss  hhhhhh#sssss  hhhhhh.h#sss
    hhhhhh#h#sss  hhhhhh#s#sss  hhhhhh#s#sss  hhhhhh#s#sss  hhhhhh#h#sss
    ############  ############  ############  ############  ############
    #hh#ss#ww#hh  #hh#ss#ww#hh  #hh#ss#ww#hh  #hh#ss#ww#hh  #..#ss#ww#h.
    ############  ############  ############  ############  ############
    """
  list = """
    Drawing 1 (A1)
      filled  x 6, y 1 (1 pixel): now "hair"

    Drawing 2 (A2)
      lost    x 7, y 0 (3 pixels): "skin" here, but a patch of "hair" on either side

    Drawing 3 (A3)
      filled  x 8, y 1 (1 pixel): now "skin"

    Drawing 4 (A4)
      lost    x 7, y 0 (3 pixels): "skin" here, but a patch of "hair" on either side

    Drawing 5 (A5)
      change  x 1, y 4 (2 pixels): unpainted here, but "hair" in the drawing before
      hole    x 1, y 4 (2 pixels): touches no paint
      hole    x 11, y 4 (1 pixel): touches "hair" and the edge of the drawing
      filled  x 6, y 1 (1 pixel): now "hair"

    5 drawings, 3 holes filled, 5 places to check.

    """
  expect_list(drawings, list)
}

test "following replaces a bare line, and leaves the lost lines as they were" with scenarios {
  drawings = """
    ####################  ####################  ####################
    #hhdd#####hhs#######  #ssss########..s####  #hhdd###########hhs#
    ####################  ####################  ####################
    """
  plain = """
    Drawing 2 (A2)
      lost    x 1, y 1 (2 pixels): "skin" here, but a patch of "hair" on either side
      lost    x 3, y 1 (2 pixels): "skin" here, but a patch of "hair shadow" on either side
      bare    x 13, y 1 (2 pixels): touches "skin"

    3 drawings, 0 holes filled, 3 places to check.

    """
  followed = """
    Drawing 2 (A2)
      lost    x 1, y 1 (2 pixels): "skin" here, but a patch of "hair" on either side
      lost    x 3, y 1 (2 pixels): "skin" here, but a patch of "hair shadow" on either side
      follow  x 13, y 1 (2 pixels): unpainted here, but "hair" on either side

    3 drawings, 0 holes filled, 3 places to check.

    """
  expect_followed(drawings, [("", 1, plain), ("--follow 3", 1, followed)], limit: "--limit 2")
}

test "a sketch whose last row is short is refused, and nothing is written" with scenarios {
  with_tool(() => {
    write_file("bad.txt", "size 3 2\npaint h #c08040 #403060 hair\n\ndrawing A1\nhhh\nhh\n")
    expect run_command("pack bad.txt -o bad.shot")
      == failure(2, "bad.txt: line 6: expected a row of 3 symbols")
    expect read_file_bytes("bad.shot") is none
  })
}
