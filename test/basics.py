#!/usr/bin/env python3
"""Tries the built program's main job, and one way to get each of its usual exit codes."""
import pathlib

from program import run, shell

dump = b"".join(b"%d\n" % number for number in range(1, 20_001))
pathlib.Path("dump").write_bytes(dump)
run("pack", "dump", "-o", "archive")
assert run("restore", "archive").stdout == dump
assert shell("cat dump | unwrap pack | unwrap restore").stdout == dump

pathlib.Path("short").write_bytes(pathlib.Path("archive").read_bytes()[:1000])
assert b"cut short" in run("restore", "short", "-o", "back", exit_code=1).stderr
assert not pathlib.Path("back").exists()

assert b"no such file or folder" in run("pack", "missing", exit_code=2).stderr
assert b"usage" in run("--help").stdout
