#!/usr/bin/env python3
"""Changes an input file while the built program reads it, however that file was opened."""
import itertools
import os
import pathlib
import random
import subprocess
import time

from program import TIME_LIMIT, check_cut_short, run, shell, start_shell

OPENINGS = [
    "{run} input",
    "{run} < input",
    "{run} <> input",
    "{run} - <> input",
    "{run} /dev/stdin <> input",
    "{run} /dev/fd/3 3<> input",
    "(read header; {run}) < input",
    "(read header; {run}) <> input",
    "(rm input; {run}) <> input",
]

source = pathlib.Path("input")


def cut_short(file):
    file.truncate(35_000_000)


def add_to(file):
    file.write(bytes(9_000_000))


def overwrite(file):
    os.pwrite(file.fileno(), bytes(40_000_000), 0)


def touch(file):
    os.utime(file.fileno())


def grow_and_keep_the_time(file):
    file.write(b"x")
    os.utime(file.fileno(), (0, 0))


def give_its_name_away(_):
    source.unlink(missing_ok=True)
    source.write_bytes(b"another file")


def run_during(change, opening, command, contents):
    """Returns the exit code, the output and the message of a run whose input meets `change`."""
    with source.open("wb", buffering=0) as file:
        if "header" in opening:
            file.write(b"header\n")
        file.write(contents)
        os.utime(source, (0, 0))  # However coarse the disk's clock is, a change has another time.
        line = opening.format(run=f"unwrap {command}")
        pipes = {"stdout": subprocess.PIPE, "stderr": subprocess.PIPE, "bufsize": 0}
        process = start_shell(line, **pipes)

        # It has read its first few blocks, and can't go on until their bytes are taken.
        start = b"".join(process.stdout.read(1) for _ in range(100))
        change(file)
    rest, message = process.communicate(timeout=TIME_LIMIT)
    return process.returncode, start + rest, message


def notices(change, opening, command, contents):
    """Checks that the run fails and says why, and returns what it had written."""
    code, output, message = run_during(change, opening, command, contents)

    # A read that finds its file shorter calls it busy.
    says_why = b"changed" in message or (change is cut_short and b"busy" in message)
    assert code == 2 and says_why, (change.__name__, opening, command, code, message)
    return output


def keeps_the_old_archive(line):
    archive = pathlib.Path("archive")
    archive.write_bytes(b"last night's")
    source.write_bytes(b"header\n")
    size = 1_000_000_000  # It's all zeros, and takes no room on the disk.
    os.truncate(source, size)
    with start_shell(line, stderr=subprocess.DEVNULL) as process:
        while process.poll() is None:
            size -= 1
            os.truncate(source, size)
            time.sleep(0.001)
    assert process.returncode == 2, (line, process.returncode)
    assert archive.read_bytes() == b"last night's", line


dump = random.Random(1).randbytes(40_000_000)
packed = run("pack", input=dump).stdout
for opening, change in itertools.product(
    OPENINGS, [cut_short, add_to, overwrite, touch, grow_and_keep_the_time]
):
    check_cut_short(notices(change, opening, "pack -q", dump))
    assert dump.startswith(notices(change, opening, "restore", packed))

# It's the open file that's watched, and it's read from where it stands.
for opening in OPENINGS:
    assert run_during(give_its_name_away, opening, "pack -q", dump) == (0, packed, b""), opening
    assert run_during(give_its_name_away, opening, "restore", packed) == (0, dump, b""), opening

keeps_the_old_archive("unwrap pack -o archive < input")
keeps_the_old_archive("unwrap pack -o archive <> input")
keeps_the_old_archive("{ read header; unwrap pack -o archive; } < input")

# A named pipe's time changes with each write.
source.write_bytes(dump)
shell("mkfifo pipe; cat input > pipe & unwrap pack -q -o piped < pipe")
assert pathlib.Path("piped").read_bytes() == packed
