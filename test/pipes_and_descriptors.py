#!/usr/bin/env python3
"""Gives the built program a file or a pipe for its copy and its list, by every kind of name."""
import concurrent.futures
import itertools
import os
import subprocess

from harness import PROGRAM, pack, read, run, start_afresh, totals_of, write

OLDER = b"older contents\n"

# The shot and its list are each larger than a pipe can hold, and the list has places to check.
SKETCH = "size 4 3\npaint a #c08040 #403060 hair\n" + "\ndrawing A\naaaa\na.a.\naaaa\n" * 5000


def with_links(names):
    """Returns the names, and for each, a link to it and a link to that link."""
    for index, name in enumerate(names):
        os.symlink(name, f"link-{index}")
        os.symlink(f"link-{index}", f"chain-{index}")
    return names + [f"{kind}-{index}" for kind in ["link", "chain"] for index in range(len(names))]


def descriptor_names(number):
    """Returns names for a descriptor that the program is given as `number` and as standard input."""
    os.symlink("/dev/fd", "descriptors")
    folders = [
        "/dev/fd", "//dev/./fd/", "/dev/fd/../fd", "/dev/shm/../fd", "/../dev/fd", os.path.relpath("/dev/fd"),
        "descriptors", "/proc/self/fd", f"/proc/{os.getpid()}/fd",
    ]
    return with_links([f"{folder}/{number}" for folder in folders] + ["/dev/stdin"])


def files():
    return {name: read(name) for name in os.listdir() if not os.path.islink(name)}


def a_file_that_can_be_replaced_is_whole_or_as_it_was():
    start_afresh({"f": OLDER})
    here = os.getcwd()
    names = with_links(["f", f"{here}/f", f"/dev/..{here}/f", f"/dev/shm/../..{here}/f"])
    for name, (arguments, exit_code, whole) in itertools.product(names, USES):
        write("f", OLDER)
        assert run([*arguments, name], room=100).returncode == 3 and read("f") == OLDER, name
        assert run([*arguments, name]).returncode == exit_code and read("f") == whole, name


def any_other_name_for_a_file_is_refused():
    """Nothing is written, with a full disk or without, and whatever the descriptor was opened for."""
    for mode, room in [("ab", 100), ("r+b", None), ("rb", None)]:
        start_afresh({"f": OLDER})
        folder = os.open(".", os.O_RDONLY)
        with open("f", mode) as file:
            names = descriptor_names(file.fileno()) + [f"/dev/fd/{folder}/f", f"/dev/fd/{folder}/new"]
            commands = [arguments for arguments, _, _ in USES] + [["check", "../shot", "-o", "copy", "--list"]]
            for name, arguments in itertools.product(names, commands):
                result = run([*arguments, name], room, stdin=file, pass_fds=[file.fileno(), folder])
                assert files() == {"f": OLDER}, result
                assert (result.returncode, result.stdout) == (2, b"") and name.encode() in result.stderr, result
        os.close(folder)


def standard_output_and_error_are_streams():
    for name, (arguments, exit_code, whole) in itertools.product(["/dev/stderr", "/dev/fd/2"], USES):
        start_afresh({"f": OLDER})
        with open("f", "ab") as file:
            assert run([*arguments, name], stderr=file).returncode == exit_code
        assert read("f") == OLDER + whole

    for name in ["/dev/stdout", "/dev/fd/1"]:
        start_afresh({"f": OLDER})
        with open("f", "ab") as file:
            assert run(["pack", "../sketch", "-o", name], stdout=file).returncode == 0
        assert read("f") == OLDER + SHOT


def a_name_that_leads_nowhere_is_a_failed_write():
    start_afresh({"f": OLDER})
    for name, (arguments, _, _) in itertools.product(["/dev/fd/99", "/dev/null/f", "/dev/nowhere/f"], USES):
        assert run([*arguments, name]).returncode == 3, name


def run_with_reader(arguments, name, reader, writer, wanted=-1):
    """Reads that many bytes of a pipe, or all of them, and closes it. Returns the result and those."""
    def read_pipe():
        with open(reader, "rb") as pipe:
            return pipe.read(wanted)

    with concurrent.futures.ThreadPoolExecutor() as pool:
        received = pool.submit(read_pipe)
        try:
            result = run([*arguments, name], stdin=writer, pass_fds=[writer])
        finally:
            os.close(writer)
        return result, received.result()


def open_pipe(is_named, writer):
    """Opens a new pipe for writing as this descriptor, and returns one to read it by."""
    if is_named:
        ends = os.open("pipe", os.O_RDONLY | os.O_NONBLOCK), os.open("pipe", os.O_WRONLY)
        os.set_blocking(ends[0], True)
    else:
        ends = os.pipe()
    os.dup2(ends[1], writer)
    os.close(ends[1])
    return ends[0]


def a_pipe_gets_what_a_file_would():
    """If its reader leaves early, that's a failed write."""
    writer = 50
    for is_named in [False, True]:
        start_afresh({"f": OLDER})
        os.mkfifo("pipe")
        os.symlink("pipe", "to-pipe")
        names = descriptor_names(writer) + (["pipe", os.path.abspath("pipe"), "to-pipe"] if is_named else [])
        for name, (arguments, exit_code, whole) in itertools.product(names, USES):
            result, received = run_with_reader(arguments, name, open_pipe(is_named, writer), writer)
            assert (result.returncode, result.stderr) == (exit_code, b"") and received == whole, result

            result, _ = run_with_reader(arguments, name, open_pipe(is_named, writer), writer, wanted=1)
            assert (result.returncode, result.stdout) == (3, b""), result
            assert f"{name}: it's closed".replace("/./", "/") in result.stderr.decode().replace("/./", "/"), result


def a_pipe_can_go_with_a_file_or_another_pipe():
    for copy, listed in itertools.product([">(cat > copy)", "copy"], [">(cat > list)", "list"]):
        start_afresh({"f": OLDER})

        # The readers hold standard error open, so this waits for them too.
        script = f'"$0" check ../shot -o {copy} --list {listed}'
        result = subprocess.run(["bash", "-c", script, PROGRAM], capture_output=True)
        assert (result.returncode, result.stdout, result.stderr) == (1, totals_of(LIST), b""), result
        assert read("copy") == read("../copy") and read("list") == LIST


def one_pipe_is_not_given_both_the_copy_and_the_list():
    start_afresh({"f": OLDER})
    os.mkfifo("pipe")
    for copy, name in itertools.product(["pipe", "/dev/fd/50"], repeat=2):
        result, received = run_with_reader(["check", "../shot", "-o", copy, "--list"], name, open_pipe(True, 50), 50)
        assert (result.returncode, result.stderr, received) == (2, b"paintcheck: --list can't be the copy\n", b""), result

    # Standard output is a stream, so it can take both.
    result = run(["check", "../shot", "-o", "/dev/stdout", "--list", "/dev/stdout"])
    assert result.stdout == read("../copy") + LIST + totals_of(LIST)


SHOT = pack(SKETCH)
LIST = run(["check", "shot", "-o", "copy"]).stdout

# Each use of a name has the arguments before it, the usual exit code and what the name should get.
USES = [
    (["pack", "../sketch", "-o"], 0, SHOT),
    (["check", "../shot", "-o"], 1, read("copy")),
    (["check", "../shot", "-o", "/dev/null", "--list"], 1, LIST),
]

a_file_that_can_be_replaced_is_whole_or_as_it_was()
standard_output_and_error_are_streams()
a_name_that_leads_nowhere_is_a_failed_write()
any_other_name_for_a_file_is_refused()
a_pipe_gets_what_a_file_would()
a_pipe_can_go_with_a_file_or_another_pipe()
one_pipe_is_not_given_both_the_copy_and_the_list()
