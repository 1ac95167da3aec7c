#!/usr/bin/env python3
"""Changes an input file while the built program reads it."""
import os
import pathlib
import subprocess
import time

source = pathlib.Path("input")


def keeps_the_old_archive(line):
    archive = pathlib.Path("archive")
    archive.write_bytes(b"last night's")
    source.write_bytes(b"header\n")
    size = 1_000_000_000  # It's all zeros, and takes no room on the disk.
    os.truncate(source, size)
    with subprocess.Popen(line, shell=True, stderr=subprocess.DEVNULL) as run:
        while run.poll() is None:
            size -= 1
            os.truncate(source, size)
            time.sleep(0.001)
    assert run.returncode == 2 and archive.read_bytes() == b"last night's", (line, run.returncode)


keeps_the_old_archive('"$PROGRAM" pack -o archive < input')
keeps_the_old_archive('"$PROGRAM" pack -o archive <> input')
keeps_the_old_archive('{ read header; "$PROGRAM" pack -o archive; } < input')
