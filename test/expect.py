#!/usr/bin/env python3
"""Tries --expect on real pipes, on bytes that aren't UTF-8, and on dumps of several blocks."""
import pathlib
import random

from program import check_cut_short, run, shell

BLOCK = 8_000_000
PREFIX = b"unwrap: the dump is incomplete, and ends with: "
rng = random.Random(1)


def accepts(dump, sign_off):
    checked, plain = run("pack", "--expect", sign_off, input=dump), run("pack", input=dump)
    assert (checked.stdout, checked.stderr) == (plain.stdout, plain.stderr)


def calls_incomplete(dump, sign_off, shown):
    packed = run("pack", "--expect", sign_off, input=dump, exit_code=1)
    assert packed.stderr == PREFIX + shown + b"\n", packed.stderr[:200]
    check_cut_short(packed.stdout)


# The left of a pipe dies after several blocks have been written.
nightly = pathlib.Path("nightly.unw")
nightly.write_bytes(b"last night's")
line = "sh -c 'seq 6000000; printf 60; kill -9 $$' | unwrap pack --expect end -o nightly.unw"
result = shell(line, exit_code=1)
assert PREFIX + b"60\n" in result.stderr, result
assert nightly.read_bytes() == b"last night's" and not list(pathlib.Path().glob(".nightly*"))

# Latin-1 is compared as it's written.
accepts(b"-- termin\xe9\n", b"termin\xe9")
calls_incomplete(b"-- termin\xe8\r\n", b"termin\xe9", rb"-- termin\xe8\x0d")
calls_incomplete("-- terminé\n".encode(), b"termin\xe9", "-- terminé".encode())

# The sign-off crosses a block's end, and the last ten lines fill several more.
rows = b"".join(rng.randbytes(BLOCK // 4).hex().encode() + b"\n" for _ in range(9))
dump = b" " * (BLOCK - 3) + b"-- all done --\n" + rows
accepts(dump, "-- all done --")
calls_incomplete(dump + b"x", "-- all done --", b"x")

# A line is shown whole up to 200 bytes, and is searched whole at any size.
text = rng.randbytes(BLOCK // 2).hex().encode()
calls_incomplete(rows + text[:200] + b"\n", "done", text[:200])
calls_incomplete(rows + text + b"\n", "done", b"..." + text[-200:])
calls_incomplete(rows + b"x" + text, "done", b"..." + text[-200:])
calls_incomplete(bytes(20_000_000), "done", b"..." + rb"\x00" * 200)
accepts(b"done" + text * 5, "done")

# This would take minutes if the search were quadratic.
calls_incomplete(b"a" * 2 * BLOCK, "a" * 50_000 + "b" + "a" * 50_000, b"..." + b"a" * 200)
