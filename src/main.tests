// These tests run the real main on a simulated machine.
import server/scenarios {
  CommandResult, check_all_or_nothing, read_file, read_file_bytes, run_command, write_file,
}

const speckled = """
  size 5 3
  ink   # #101010 #080810 line
  paint a #c08040 #403060 hair

  drawing A1
  #aaaa
  #a.aa
  #aaaa

  """

fn packed(text: Str) -> List<u8> { shot_file.encode(sketch.parse(text)) }

fn with_tool(scene: fn()) {
  file = packed(speckled)
  scenarios.run(main, autostart: false, files: [("in.txt", speckled), ("in.shot", file)], scene)
}

fn failure(exit_code: u8, message: Str) -> CommandResult {
  CommandResult { exit_code, stderr: "paintcheck: {message}\n" }
}

test "a sketch is packed, and shown again" with scenarios {
  with_tool(() => {
    expect run_command("pack in.txt -o out.shot") == CommandResult {}
    expect read_file_bytes("out.shot") == packed(speckled)
    expect run_command("show out.shot") == CommandResult { stdout: speckled }
  })
}

test "bad input is refused, and nothing is written" with scenarios {
  with_tool(() => {
    write_file("bad.txt", speckled.replace("#a.aa", "#a.a"))
    expect run_command("pack bad.txt -o out")
      == failure(2, "bad.txt: line 7: expected a row of 5 symbols")
    expect run_command("pack gone -o out") == failure(2, "gone: no such file or folder")
    expect run_command("show in.txt") == failure(2, "in.txt: this isn't a shot file")
    expect read_file_bytes("out") is none
  })
}

test "packing doesn't overwrite the sketch" with scenarios {
  with_tool(() => {
    expect run_command("pack in.txt -o ./in.txt") == failure(2, "--out can't be the input file")
    expect read_file("in.txt") == speckled
  })
}

test "whatever fails, a packed file is whole or not written" with scenarios {
  with_tool(() => check_all_or_nothing("pack in.txt -o out.shot"))
}
