// Tests of --list.
import server/scenarios {
  CommandResult, check_concurrent, read_file, read_file_bytes, run_command, start_command,
  write_file,
}
import ./main { failure, packed, with_sketch, with_tool }
import ./samples { random_shot, side_by_side }
import ./shot_file

const moving_face = """
  hhhhhhhhhhhhhhhhhh  hhhhhhhhhhhhhhhhhh  hhhhhhhhhhhhhhhhhh
  h######hhhhhhhhhhh  hhhhhh######hhhhhh  hhhhhhhhhhh######h
  h#ssss#hhhhhhhhhhh  hhhhhh#wwww#hhhhhh  hhhhhhhhhhh#ssss#h
  h#ssss#hhhhh.hhhhh  hhhhhh#wwww#hhhhhh  hhhhhhhhhhh#ssss#h
  h#ssss#hhhhhhhhhhh  hhhhhh#wwww#hhhhhh  hhhhhhhhhhh#ssss#h
  h######hhhhhhhhhhh  hhhhhh######hhhhhh  hhhhhhhhhhh######h
  hhhhhhhhhhhhhhhhhh  hhhhhhhhhhhhhhhhhh  hhhhhhhhhhhhhhhhhh
  """

test "a saved list replaces the last one, and only its totals are printed" with scenarios {
  with_sketch(side_by_side(moving_face), () => {
    plain = """
      Drawing 1 (A1)
        filled  x 12, y 3 (1 pixel): now "hair"

      3 drawings, 1 hole filled, 0 places to check.

      """
    followed = """
      Drawing 1 (A1)
        filled  x 12, y 3 (1 pixel): now "hair"

      Drawing 2 (A2)
        follow  x 7, y 2 (12 pixels): "eye white" here, but "skin" on either side (alike by day, but #c0c0e0 and #8080b0 at night)

      3 drawings, 1 hole filled, 1 place to check.

      """

    // The second time, the shorter list replaces the longer one.
    for _ in 0..2 {
      expect run_command("check cut.shot -o copy.shot --list list.txt")
        == CommandResult { stdout: "3 drawings, 1 hole filled, 0 places to check.\n" }
      expect read_file("list.txt") == plain
      expect run_command("check cut.shot -o copy.shot --follow 5 --list list.txt")
        == CommandResult { exit_code: 1, stdout: "3 drawings, 1 hole filled, 1 place to check.\n" }
      expect read_file("list.txt") == followed
    }
  })
}

test "the list is saved even if there's nothing to check" with scenarios {
  with_tool(() => {
    write_file("in.shot", packed("size 1 1\n"))
    totals = "0 drawings, 0 holes filled, 0 places to check.\n"
    expect run_command("check in.shot -o out --list list.txt") == CommandResult { stdout: totals }
    expect read_file("list.txt") == totals
  })
}

test "--list saves what would be printed, with the same copy and exit code" (seed: u64)
    with scenarios {
  with_tool(() => {
    write_file("in.shot", shot_file.encode(random_shot(seed)))
    options = each("", "--limit 4", "--limit 2 --follow 3")
    plain = run_command("check in.shot -o plain.shot {options}")
    totals = plain.stdout.lines().last() else panic("nothing was printed")
    expect run_command("check in.shot -o out.shot --list list.txt {options}")
      == CommandResult { exit_code: plain.exit_code, stdout: "{totals}\n" }
    expect read_file("list.txt") == plain.stdout
    expect read_file_bytes("out.shot") == read_file_bytes("plain.shot")
  })
}

test "only check takes --list" with scenarios {
  with_tool(() => {
    result = run_command("{each("pack in.txt -o out", "show in.shot")} --list list.txt")
    expect result.exit_code == 2 and result.stdout == "" and result.stderr.contains("--list")
    expect read_file_bytes("out") is none and read_file("list.txt") is none
  })
}

// ## Saves that fail

fn unsaved_list(file: Str, reason: Str) -> CommandResult {
  failure(3, "the copy was written, but the list couldn't be saved in {file}: {reason}")
}

test "if the list can't be saved, the copy stays and nothing is printed" with scenarios {
  with_sketch(side_by_side(moving_face), () => {
    (file, reason) = each(
      ("nowhere/list.txt", "no such file or folder"),
      ("cut.txt/list.txt", "it isn't a folder"),
    )
    expect run_command("check cut.shot -o second.shot --list {file}") == unsaved_list(file, reason)
    expect read_file(file) is none

    write_file("filled.shot", packed(side_by_side(moving_face.replace(".", "h"))))
    expect run_command("show second.shot") == run_command("show filled.shot")
    _ = run_command("check cut.shot -o plain.shot")
    expect read_file_bytes("second.shot") == read_file_bytes("plain.shot")
  })
}

test "an older list stays if the check is refused, or the copy can't be written" with scenarios {
  with_sketch(side_by_side(moving_face), () => {
    write_file("kept.txt", "an older list")
    expect run_command("check cut.txt -o copy.shot --list kept.txt")
      == failure(2, "cut.txt: this isn't a shot file")
    expect run_command("check cut.shot -o cut.shot --list kept.txt")
      == failure(2, "--out can't be the input file")
    expect run_command("check cut.shot -o copy.shot --list kept.txt --limit 0").exit_code == 2
    expect run_command("check cut.shot -o nowhere/copy.shot --list kept.txt")
      == failure(3, "nowhere/copy.shot: no such file or folder")
    expect read_file("kept.txt") == "an older list"
  })
}

test "totals that can't be printed are a failure, and the list stays" with scenarios {
  with_tool(() => {
    process = start_command("check in.shot -o out.shot --list list.txt")
    process.close_output()
    expect process.wait_for_exit(1m) == 3
    expect read_file("list.txt") == run_command("check in.shot -o out.shot").stdout
  })
}

test "whatever fails, the list is whole, and comes after the copy and before the totals"
    with scenarios {
  with_tool(() => {
    list = run_command("check in.shot -o plain.shot").stdout
    older = each(none, some("an older list"))
    if older is some(text) { write_file("list.txt", text) }

    result = simulate(() => run_command("check in.shot -o out.shot --list list.txt"))
    if read_file("list.txt") == list {
      expect read_file_bytes("out.shot") == read_file_bytes("plain.shot")
    } else {
      expect read_file("list.txt") == older and result.stdout == "" and result.exit_code != 0
    }
  })
}

test "two checks that save the same list act as if one ran after the other" with scenarios {
  with_tool(() => {
    check_concurrent("check in.shot -o a --list list", "check in.shot -o b --list list --limit 1")
  })
}
