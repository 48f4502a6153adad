#!/usr/bin/env python3
"""Gives the built program a file or a pipe for its copy and its list, by every kind of name."""
import os
import resource
import subprocess
import tempfile

PROGRAM = os.environ["PROGRAM"]
TOP = os.getcwd()
OLDER = b"older contents\n"

# The shot and its list are each larger than a pipe can hold, and the list has places to check.
SKETCH = "size 4 3\npaint a #c08040 #403060 hair\n" + "\ndrawing A\naaaa\na.a.\naaaa\n" * 3000


def run(arguments, room=None, **options):
    """`room` is the most that any file may hold, which stands in for a full disk."""
    def limit_files():
        if room is not None:
            resource.setrlimit(resource.RLIMIT_FSIZE, (room, room))

    options = {"stdout": subprocess.PIPE, "stderr": subprocess.PIPE, **options}
    return subprocess.run([PROGRAM, *arguments], preexec_fn=limit_files, timeout=60, **options)


def read(path):
    with open(path, "rb") as file:
        return file.read()


def write(path, contents):
    with open(path, "wb") as file:
        file.write(contents)


def start_afresh():
    """Moves to a new folder that has one file, called f."""
    os.chdir(tempfile.mkdtemp(dir=TOP))
    write("f", OLDER)


def a_file_is_not_left_in_part_through_its_descriptor():
    for options in [["-o"], ["-o", "/dev/null", "--list"]]:
        start_afresh()
        with open("f", "ab") as file:
            name = f"/dev/fd/{file.fileno()}"
            result = run(["check", "../shot", *options, name], room=100, pass_fds=[file.fileno()])
        assert read("f") == OLDER, read("f")
        assert (result.returncode, result.stdout) == (2, b"") and name.encode() in result.stderr, result


write("sketch", SKETCH.encode())
assert run(["pack", "sketch", "-o", "shot"]).returncode == 0

a_file_is_not_left_in_part_through_its_descriptor()
