#!/usr/bin/env python3
"""Checks that the report stays out of the archive, and is printed anywhere else."""
import itertools
import os
import pathlib
import socket

from program import shell

TO_STDOUT = ["", "-o -", "-o /dev/stdout", "-o /dev/fd/1", "-o stdout_link", "-o /dev/fd/3 3>&1"]


def file():
    return os.open("out", os.O_WRONLY | os.O_CREAT | os.O_TRUNC), os.open("out", os.O_RDONLY)


def pipe():
    return reversed(os.pipe())


def sockets():
    return [end.detach() for end in socket.socketpair()]


def pack(redirections, stdout):
    return shell(f"unwrap pack dump {redirections}", stdout=stdout).stderr


def streams(channel, redirections):
    """Returns what reaches standard output, which is a new `channel`, and standard error."""
    writer, reader = channel()
    errors = pack(redirections, writer)
    os.close(writer)
    with open(reader, "rb") as received:
        return received.read(), errors


pathlib.Path("dump").write_bytes(b"row\n")
os.symlink("/dev/stdout", "stdout_link")
archive, report = streams(pipe, "")
assert b"wasted" in report

for channel, target in itertools.product([file, pipe, sockets], TO_STDOUT):
    assert streams(channel, target) == (archive, report), (channel, target)
    assert streams(channel, f"{target} 2>&1") == (archive, b""), (channel, target)

for channel in [file, pipe, sockets]:
    assert streams(channel, "-o /dev/stderr 2>&1 > /dev/null") == (archive, b""), channel
    assert streams(channel, "-o archive 2>&1") == (report, b""), channel
    assert pathlib.Path("archive").read_bytes() == archive

# The same file may be opened twice.
for redirections in ["> twice 2> twice", "> twice 2>> twice", "-o twice 2>> twice"]:
    pack(redirections, None)
    assert pathlib.Path("twice").read_bytes() == archive, redirections

# A terminal keeps nothing, so it's given both.
screen, terminal = os.openpty()
pack("2>&1; echo end", terminal)
shown = b""
while not shown.endswith(b"end\r\n"):
    shown += os.read(screen, 4096)
assert b"UNWRAP" in shown and b"wasted" in shown, shown
