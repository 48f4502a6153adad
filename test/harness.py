"""What the scripts share for running the built program. Each of them starts in an empty folder."""
import os
import resource
import subprocess
import tempfile

PROGRAM = os.environ["PROGRAM"]
TOP = os.getcwd()


def run(arguments, room=None, **options):
    """`room` is the most that any file may hold, which stands in for a full disk."""
    def limit_files():
        if room is not None:
            resource.setrlimit(resource.RLIMIT_FSIZE, (room, room))

    options = {"stdout": subprocess.PIPE, "stderr": subprocess.PIPE, **options}
    return subprocess.run([PROGRAM, *arguments], preexec_fn=limit_files, timeout=60, **options)


def read(path):
    with open(path, "rb") as file:
        return file.read()


def write(path, contents):
    with open(path, "wb") as file:
        file.write(contents)


def start_afresh(files):
    """Moves to a new folder in TOP, which has these contents under these names."""
    os.chdir(tempfile.mkdtemp(dir=TOP))
    for name, contents in files.items():
        write(name, contents)


def pack(sketch):
    """Saves it as the file `sketch`, packs that as `shot`, and returns the shot's bytes."""
    write("sketch", sketch.encode())
    assert run(["pack", "sketch", "-o", "shot"]).returncode == 0
    return read("shot")


def totals_of(printed):
    return printed.splitlines(keepends=True)[-1]
