#!/usr/bin/env python3
"""Tries the built program on what a simulated disk can't show, such as redirected streams."""
import os
import pathlib
import random
import subprocess

PROGRAM = os.environ["PROGRAM"]
dump = pathlib.Path("dump")


def refuses_a_dump_that_changes(arguments, mode):
    dump.write_bytes(random.Random(1).randbytes(40_000_000))
    os.utime(dump, (0, 0))  # However coarse the disk's clock is, the change has another time.
    pipes = {"stdout": subprocess.PIPE, "stderr": subprocess.PIPE, "bufsize": 0}
    pack = subprocess.Popen([PROGRAM, "pack", *arguments], stdin=dump.open("rb"), **pipes)

    # It has read its first few blocks, and can't go on until their bytes are taken.
    start = b"".join(pack.stdout.read(1) for _ in range(100))
    with dump.open(mode) as writer:
        writer.write(bytes(40_000_000))
    rest, message = pack.communicate(timeout=120)
    assert pack.returncode == 2 and b"changed" in message, (arguments, mode, message)

    restore = subprocess.run([PROGRAM, "restore"], input=start + rest, capture_output=True)
    assert restore.returncode == 1 and b"cut short" in restore.stderr, restore.stderr


for arguments in [["dump"], []]:
    for mode in ["r+b", "ab"]:
        refuses_a_dump_that_changes(arguments, mode)
