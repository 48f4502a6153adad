#!/usr/bin/env python3
"""Tests that nothing is printed or saved into the shot, and that the list never goes into the copy.

Standard output, -o and --list are pointed at those files under each kind of name, and are refused.
Anywhere else, standard output gets all that a pipe would.
"""
import itertools
import os
import socket
import subprocess
import tempfile

from harness import TOP, pack, read, run, start_afresh, totals_of, write

SKETCH = "size 3 3\npaint a #c08040 #403060 hair\n\ndrawing A1\naaa\na.a\naaa\n"


def start_with_links():
    """Moves to a new folder that has a shot, an older copy and list, and links to each."""
    start_afresh({"shot": SHOT, "copy": b"an older copy", "list": b"an older list"})
    for name in ["shot", "copy", "list"]:
        os.symlink(name, f"soft-{name}")
        os.link(name, f"hard-{name}")


def names_of(name):
    return [name, os.path.abspath(name), f"soft-{name}", f"hard-{name}"]


def files():
    return {name: (os.stat(name).st_ino, read(name)) for name in os.listdir()}


def expect_refusal(arguments, target, mode):
    with open(target, mode) as output:
        before = files()
        result = run(arguments, stdout=output)
    assert result.returncode == 2 and b"standard output" in result.stderr, (target, mode, result)
    assert files() == before, (target, mode, result)


def nothing_is_printed_into_the_shot_or_the_copy():
    # These are the shell's >>, 1<> and >. The last has emptied the file before the program starts.
    for mode, given, target in itertools.product(["ab", "r+b", "wb"], range(4), range(4)):
        start_with_links()
        shot, copy = names_of("shot"), names_of("copy")
        expect_refusal(["check", "shot", "-o", copy[given]], copy[target], mode)
        expect_refusal(["check", "shot", "-o", "/dev/stdout"], copy[target], mode)
        expect_refusal(["check", shot[given], "-o", "new"], shot[target], mode)
        expect_refusal(["show", shot[given]], shot[target], mode)


def the_totals_go_into_none_of_the_files():
    for mode, name, target in itertools.product(["ab", "r+b", "wb"], ["shot", "copy", "list"], range(4)):
        for given in ["list", "soft-list", "hard-list", "/dev/stdout"]:
            start_with_links()
            expect_refusal(["check", "shot", "-o", "copy", "--list", given], names_of(name)[target], mode)


def the_copy_is_not_saved_over_the_shot():
    start_with_links()
    before = files()
    for shot, copy in itertools.product(names_of("shot"), repeat=2):
        result = run(["check", shot, "-o", copy])
        assert (result.returncode, result.stdout) == (2, b""), result
        assert result.stderr == b"paintcheck: --out can't be the input file\n", result
        assert files() == before, result


def expect_list_refusal(shot, copy, list_file, use):
    before = files()
    result = run(["check", shot, "-o", copy, "--list", list_file])
    assert (result.returncode, result.stdout) == (2, b""), result
    assert result.stderr == f"paintcheck: --list can't be {use}\n".encode(), result
    assert files() == before, result


def the_list_is_not_saved_over_the_shot_or_the_copy():
    start_with_links()
    for given, target in itertools.product(range(4), range(4)):
        expect_list_refusal(names_of("shot")[given], "new", names_of("shot")[target], "the shot")
        expect_list_refusal("shot", names_of("copy")[given], names_of("copy")[target], "the copy")

    # The copy doesn't exist yet.
    os.symlink(os.getcwd(), f"{TOP}/here")
    for name in ["new", "./new", os.path.abspath("new"), "../here/new"]:
        expect_list_refusal("shot", "new", name, "the copy")
        expect_list_refusal("shot", name, "new", "the copy")


def a_list_that_fails_late_leaves_the_copy():
    start_with_links()
    run(["check", "shot", "-o", "copy"])

    # The first of these only leads to the copy once that's saved.
    os.symlink("new", "to-new")
    os.symlink("loop", "loop")
    os.mkdir("folder")
    for name in ["to-new", "loop", "folder", "nowhere/list"]:
        result = run(["check", "shot", "-o", "new", "--list", name])
        assert (result.returncode, result.stdout) == (3, b"") and name.encode() in result.stderr, result
        assert read("new") == read("copy") and not os.path.exists("nowhere")
        os.remove("new")


def other_places_get_everything():
    for arguments in [["check", "shot", "-o", "copy"], ["show", "shot"]]:
        start_with_links()
        piped = run(arguments)
        assert piped.returncode == 0 and piped.stdout, piped

        # This has the shot's bytes, but it's another file.
        write("twin", SHOT)
        with open("twin", "ab") as output:
            assert run(arguments, stdout=output).returncode == 0
        assert read("twin") == SHOT + piped.stdout

        with tempfile.TemporaryFile(dir=".") as nameless:
            assert run(arguments, stdout=nameless).returncode == 0
            nameless.seek(0)
            assert nameless.read() == piped.stdout

        ours, theirs = socket.socketpair()
        with ours, theirs:
            assert run(arguments, stdout=theirs).returncode == 0
            assert ours.recv(4096) == piped.stdout
        assert read("shot") == SHOT


def only_regular_files_count():
    start_with_links()
    printed = run(["check", "shot", "-o", "copy"]).stdout
    assert run(["check", "shot", "-o", "/dev/null"], stdout=subprocess.DEVNULL).returncode == 0
    assert run(["check", "shot", "-o", "/dev/stdout"]).stdout == read("copy") + printed
    totals = totals_of(printed)
    assert run(["check", "shot", "-o", "/dev/null", "--list", "/dev/null"]).stdout == totals
    assert run(["check", "shot", "-o", "copy", "--list", "/dev/stdout"]).stdout == printed + totals


SHOT = pack(SKETCH)

other_places_get_everything()
only_regular_files_count()
nothing_is_printed_into_the_shot_or_the_copy()
the_totals_go_into_none_of_the_files()
the_copy_is_not_saved_over_the_shot()
the_list_is_not_saved_over_the_shot_or_the_copy()
a_list_that_fails_late_leaves_the_copy()
