// Links, descriptors, pipes and redirects are left to the scripts in test/.
import server/scenarios { read_file, read_file_bytes, run_command, write_file }
import ./main { failure, packed, speckled, with_tool }

test "packing doesn't overwrite the sketch" with scenarios {
  with_tool(() => {
    expect run_command("pack in.txt -o ./in.txt") == failure(2, "--out can't be the input file")
    expect read_file("in.txt") == speckled
  })
}

test "the copy can't be the shot" with scenarios {
  with_tool(() => {
    expect run_command("check in.shot -o ./in.shot") == failure(2, "--out can't be the input file")
    expect read_file_bytes("in.shot") == packed(speckled)
  })
}

test "the list can't be the shot or the copy, even a copy that isn't there yet" with scenarios {
  with_tool(() => {
    write_file("older", "an older copy")
    (options, use) = each(
      ("-o out --list in.shot", "the shot"),
      ("-o out --list ./in.shot", "the shot"),
      ("-o out --list out", "the copy"),
      ("-o out --list ./out", "the copy"),
      ("-o ./out --list out", "the copy"),
      ("-o older --list ./older", "the copy"),
    )
    expect run_command("check in.shot {options}") == failure(2, "--list can't be {use}")
    expect read_file_bytes("in.shot") == packed(speckled)
    expect read_file_bytes("out") is none and read_file("older") == "an older copy"
  })
}
