// These tests run the real main on a simulated machine. So do those in refusals.tests,
// saved_list.tests and whole_lists.tests, which share these helpers.
import server/scenarios {
  CommandResult, check_all_or_nothing, check_concurrent, read_file_bytes, run_command,
  start_command, write_file,
}
import ./model
import ./samples { grids_of, random_shot }

pub const speckled = """
  size 5 3
  ink   # #101010 #080810 line
  paint a #c08040 #403060 hair

  drawing A1
  #aaaa
  #a.aa
  #aaaa

  """

pub fn packed(text: Str) -> List<u8> { shot_file.encode(sketch.parse(text)) }

// Starts a machine that has the speckled sketch as in.txt, and its shot as in.shot.
pub fn with_tool(scene: fn()) {
  file = packed(speckled)
  scenarios.run(main, autostart: false, files: [("in.txt", speckled), ("in.shot", file)], scene)
}

// The machine also has this sketch as cut.txt, and has packed it as cut.shot.
pub fn with_sketch(text: Str, scene: fn()) {
  with_tool(() => {
    write_file("cut.txt", text)
    expect run_command("pack cut.txt -o cut.shot") == CommandResult {}
    scene()
  })
}

pub fn failure(exit_code: u8, message: Str) -> CommandResult {
  CommandResult { exit_code, stderr: "paintcheck: {message}\n" }
}

// ## pack and show

test "a sketch is packed, and shown again" with scenarios {
  with_tool(() => {
    expect run_command("pack in.txt -o out.shot") == CommandResult {}
    expect read_file_bytes("out.shot") == packed(speckled)
    expect run_command("show out.shot") == CommandResult { stdout: speckled }
  })
}

test "bad input is refused, and nothing is written" with scenarios {
  with_tool(() => {
    write_file("bad.txt", speckled.replace("#a.aa", "#a.a"))
    expect run_command("pack bad.txt -o out")
      == failure(2, "bad.txt: line 7: expected a row of 5 symbols")
    expect run_command("pack gone -o out") == failure(2, "gone: no such file or folder")
    expect run_command("show in.txt") == failure(2, "in.txt: this isn't a shot file")
    expect read_file_bytes("out") is none
  })
}

test "a sketch whose last row is short is refused, and nothing is written" with scenarios {
  with_tool(() => {
    write_file("bad.txt", "size 3 2\npaint h #c08040 #403060 hair\n\ndrawing A1\nhhh\nhh\n")
    expect run_command("pack bad.txt -o bad.shot")
      == failure(2, "bad.txt: line 6: expected a row of 3 symbols")
    expect read_file_bytes("bad.shot") is none
  })
}

test "whatever fails, a packed file is whole or not written" with scenarios {
  with_tool(() => check_all_or_nothing("pack in.txt -o out.shot"))
}

// ## The copy and the exit code

const example: [u8] = embed "../examples/turn.txt"

test "the example in README.md" with scenarios {
  with_tool(() => {
    write_file("turn.txt", example)
    expect run_command("pack turn.txt -o turn.shot") == CommandResult {}
    list = """
      Drawing 1 (A1)
        filled  x 4, y 2 (1 pixel): now "hair"

      Drawing 2 (A2)
        color   x 3, y 5 (20 pixels): "collar" here, but "skin" on either side (alike by day, but #505070 and #8080b0 at night)
        hole    x 9, y 2 (1 pixel): touches "hair" and "hair shadow"

      Drawing 3 (A3)
        filled  x 13, y 6 (1 pixel): now "skin"

      3 drawings, 2 holes filled, 2 places to check.

      """
    expect run_command("check turn.shot -o out") == CommandResult { exit_code: 1, stdout: list }
  })
}

test "a safe hole is filled in the copy, and the original stays as it was" with scenarios {
  with_tool(() => {
    list = """
      Drawing 1 (A1)
        filled  x 2, y 1 (1 pixel): now "hair"

      1 drawing, 1 hole filled, 0 places to check.

      """
    expect run_command("check in.shot -o out.shot") == CommandResult { stdout: list }
    expect run_command("show out.shot").stdout == speckled.replace("#a.aa", "#aaaa")
    expect read_file_bytes("in.shot") == packed(speckled)
  })
}

test "with nothing to fill, the copy has the same bytes" with scenarios {
  with_tool(() => {
    list = """
      Drawing 1 (A1)
        bare    x 2, y 1 (1 pixel): touches "hair"

      1 drawing, 0 holes filled, 1 place to check.

      """
    expect run_command("check in.shot -o out.shot --limit 1")
      == CommandResult { exit_code: 1, stdout: list }
    expect read_file_bytes("out.shot") == packed(speckled)
  })
}

test "a wrong color is listed, and stays in the copy" with scenarios {
  with_tool(() => {
    entries = "paint a #000000 #000000 hair\npaint b #ffffff #ffffff skin"
    file = packed("size 2 1\n{entries}\ndrawing A1\naa\ndrawing A2\nbb\ndrawing A3\naa")
    write_file("in.shot", file)
    list = """
      Drawing 2 (A2)
        color   x 0, y 0 (2 pixels): "skin" here, but "hair" on either side

      3 drawings, 0 holes filled, 1 place to check.

      """
    expect run_command("check in.shot -o out.shot") == CommandResult { exit_code: 1, stdout: list }
    expect read_file_bytes("out.shot") == file
  })
}

test "the exit code is 1 if something is left for the painter" with scenarios {
  with_tool(() => {
    file = packed(speckled.replace("#a.aa", "#aaa."))
    write_file("in.shot", file)
    expect run_command("check in.shot -o out.shot").exit_code == 1
    expect read_file_bytes("out.shot") == file
  })
}

test "the copy, the list's totals and the exit code agree, on any shot" (seed: u64) with scenarios {
  with_tool(() => {
    original = random_shot(seed)
    write_file("in.shot", shot_file.encode(original))
    result = run_command("check in.shot -o out.shot --limit 4")
    saved = shot_file.decode(read_file_bytes("out.shot") else panic("there's no copy"))
    expect grids_of(saved) == grids_of(original).map(grid => model.filled(grid, 4))

    filled = result.stdout.lines().count(line => line.starts_with("  filled"))
    open = result.stdout.lines().count(line => line.starts_with("  ")) - filled
    expect result.stdout.ends_with(
      ", {filled.with_noun("hole", "holes")} filled, {open.with_noun("place", "places")} to check.\n"
    )
    expect result.exit_code == if open == 0 { 0 } else { 1 }
  })
}

// ## Options

test "the limit is 10 pixels unless it's given" with scenarios {
  with_tool(() => {
    rows = ["a".repeat(12), "a.........aa", "a".repeat(12), "a..........a", "a".repeat(12)]
    write_file(
      "in.shot",
      packed("size 12 5\npaint a #000000 #000000 a\ndrawing A\n{rows.join("\n")}"),
    )
    expect run_command("check in.shot -o out.shot").stdout == """
      Drawing 1 (A)
        bare    x 1, y 3 (10 pixels): touches "a"
        filled  x 1, y 1 (9 pixels): now "a"

      1 drawing, 1 hole filled, 1 place to check.

      """
  })
}

test "a reach that isn't a whole number from 1 to 500 is refused" with scenarios {
  with_tool(() => {
    reach = each("0", "501", "-3", "2.5", "far", "99999999999999999999", "")
    result = run_command("check in.shot -o out --follow {reach}")
    expect result.exit_code == 2 and result.stdout == "" and result.stderr.contains("--follow")
    expect read_file_bytes("out") is none
  })
}

test "the reach may be 1 or 500" with scenarios {
  with_tool(() => {
    expect run_command("check --follow {each(1, 500)} in.shot -o out")
      == run_command("check in.shot -o out")
  })
}

// ## Checks that fail

test "a check that's refused writes nothing" with scenarios {
  with_tool(() => {
    write_file("cut.shot", packed(speckled)[..60])
    expect run_command("check cut.shot -o out")
      == failure(2, "cut.shot: the file is damaged or cut short, since its checksum is wrong")
    expect run_command("check in.shot -o out --limit 0").exit_code == 2
    expect run_command("check in.shot").exit_code == 2
    expect read_file_bytes("out") is none and read_file_bytes("in.shot") == packed(speckled)
  })
}

test "there's no list if the copy can't be written" with scenarios {
  with_tool(() => {
    expect run_command("check in.shot -o gone/out")
      == failure(3, "gone/out: no such file or folder")
  })
}

test "a list that can't be printed is a failure" with scenarios {
  with_tool(() => {
    process = start_command("check in.shot -o out.shot")
    process.close_output()
    expect process.wait_for_exit(1m) == 3
  })
}

test "whatever fails, the copy is whole or not written" with scenarios {
  with_tool(() => check_all_or_nothing("check in.shot -o out.shot"))
}

test "two checks that write the same copy act as if one ran after the other" with scenarios {
  with_tool(() => check_concurrent("check in.shot -o out", "check in.shot -o out --limit 1"))
}
