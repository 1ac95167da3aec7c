#!/usr/bin/env python3
"""Tries --expect on real pipes, on bytes that aren't UTF-8, and on dumps of several blocks."""
import os
import pathlib
import random
import subprocess

BLOCK = 8_000_000
PREFIX = b"unwrap: the dump is incomplete, and ends with: "
rng = random.Random(1)


def run(*arguments, data):
    command = [os.environ["PROGRAM"], *arguments]
    return subprocess.run(command, input=data, capture_output=True, timeout=120)


def accepts(dump, sign_off):
    checked, plain = run("pack", "--expect", sign_off, data=dump), run("pack", data=dump)
    assert checked.returncode == 0, checked.stderr[:200]
    assert (checked.stdout, checked.stderr) == (plain.stdout, plain.stderr)


def refuses(dump, sign_off, shown):
    packed = run("pack", "--expect", sign_off, data=dump)
    assert packed.returncode == 1 and packed.stderr == PREFIX + shown + b"\n", packed.stderr[:200]
    restored = run("restore", data=packed.stdout)
    assert restored.returncode == 1 and b"cut short" in restored.stderr, restored.stderr


# The left of a pipe dies after several blocks have been written.
nightly = pathlib.Path("nightly.unw")
nightly.write_bytes(b"last night's")
line = """sh -c 'seq 6000000; printf 60; kill -9 $$' | "$PROGRAM" pack --expect end -o nightly.unw"""
result = subprocess.run(line, shell=True, capture_output=True, timeout=120)
assert result.returncode == 1 and PREFIX + b"60\n" in result.stderr, result
assert nightly.read_bytes() == b"last night's" and not list(pathlib.Path().glob(".nightly*"))

# Latin-1 is compared as it's written.
accepts(b"-- termin\xe9\n", b"termin\xe9")
refuses(b"-- termin\xe8\r\n", b"termin\xe9", rb"-- termin\xe8\x0d")
refuses("-- terminé\n".encode(), b"termin\xe9", "-- terminé".encode())

# The sign-off crosses a block's end, and the last ten lines fill several more.
rows = b"".join(rng.randbytes(BLOCK // 4).hex().encode() + b"\n" for _ in range(9))
dump = b" " * (BLOCK - 3) + b"-- all done --\n" + rows
accepts(dump, "-- all done --")
refuses(dump + b"x", "-- all done --", b"x")

# A line is shown whole up to 200 bytes, and is searched whole at any size.
text = rng.randbytes(BLOCK // 2).hex().encode()
refuses(rows + text[:200] + b"\n", "done", text[:200])
refuses(rows + text + b"\n", "done", b"..." + text[-200:])
refuses(rows + b"x" + text, "done", b"..." + text[-200:])
refuses(bytes(20_000_000), "done", b"..." + rb"\x00" * 200)
accepts(b"done" + text * 5, "done")

# This would take minutes if the search were quadratic.
refuses(b"a" * 2 * BLOCK, "a" * 50_000 + "b" + "a" * 50_000, b"..." + b"a" * 200)
