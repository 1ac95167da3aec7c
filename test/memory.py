#!/usr/bin/env python3
"""Checks the built program's peak memory, on dumps far larger than it and on crafted archives."""
import base64
import filecmp
import hashlib
import os
import random
import re
import struct
import subprocess
import threading

from program import start

MB = 1_000_000
BLOCK = 8 * MB
DUMP_SIZE = 1000 * MB
PACK_LIMIT = 250 * MB
RESTORE_LIMIT = 150 * MB
CRAFTED_LIMIT = 500 * MB


def expect_end(process, exit_code, limit):
    _, status, usage = os.wait4(process.pid, 0)
    process.returncode = os.waitstatus_to_exitcode(status)
    assert process.returncode == exit_code, (process.args, process.returncode)
    assert usage.ru_maxrss * 1024 < limit, (process.args, usage.ru_maxrss * 1024)


def feed(pipe, size, digest):
    """Writes rows of pictures, whose archive is half their size and so is over every limit too."""
    rng = random.Random(1)
    rows = [b"1\t%s\n" % rng.randbytes(MB // 2 - 2).hex().encode() for _ in range(10)]
    with pipe:
        for i in range(size // MB):
            pipe.write(rows[i % 10])
            digest.update(rows[i % 10])


def through_pipes():
    pack = start("pack", "-q", stdin=subprocess.PIPE, stdout=subprocess.PIPE)
    restore = start("restore", stdin=pack.stdout, stdout=subprocess.PIPE)
    pack.stdout.close()
    sent, received = hashlib.sha1(), hashlib.sha1()
    feeder = threading.Thread(target=feed, args=(pack.stdin, DUMP_SIZE, sent))
    feeder.start()
    while piece := restore.stdout.read(MB):
        received.update(piece)
    feeder.join()
    expect_end(pack, 0, PACK_LIMIT)
    expect_end(restore, 0, RESTORE_LIMIT)
    assert received.digest() == sent.digest()


def through_files():
    with open("dump", "wb") as dump:
        dump.truncate(300 * MB)  # It's all zeros, and takes no room on the disk.
    expect_end(start("pack", "-q", "dump", "-o", "archive"), 0, PACK_LIMIT)
    expect_end(start("restore", "archive", "-o", "dump"), 0, RESTORE_LIMIT)
    assert os.path.getsize("dump") == 300 * MB
    os.remove("dump")


def one_long_line():
    """--expect can't hold the whole line."""
    with open("dump", "wb") as dump:
        dump.truncate(DUMP_SIZE)
    arguments = ["pack", "--expect", "done", "dump", "-o", "archive"]
    expect_end(start(*arguments, stderr=subprocess.DEVNULL), 1, PACK_LIMIT)
    os.remove("dump")


def uneven_lines():
    """Each change of width takes room in a description, and four layers hold theirs at once."""
    text = b"Zz" * 8 + b"\nZ\n"
    for _ in range(3):
        text = re.sub(rb"(.{16})(.)", rb"\1\n\2\n", base64.b64encode(text * 51))
    with open("dump", "wb") as dump:
        for _ in range(8 * BLOCK // len(text)):
            dump.write(text)
    expect_end(start("pack", "-q", "dump", "-o", "archive"), 0, CRAFTED_LIMIT)
    expect_end(start("restore", "archive", "-o", "back"), 0, CRAFTED_LIMIT)
    assert filecmp.cmp("dump", "back", shallow=False)


def escaped_layers():
    """One value fills each block, and each of its four layers is unescaped into a copy."""
    text = random.Random(1).randbytes(BLOCK * 2 // 7)
    for _ in range(4):
        text = base64.b64encode(b"\xff\xff\xff" + text).replace(b"/", rb"\/")
    with open("dump", "wb") as dump:
        for _ in range(8):
            dump.write(text.ljust(BLOCK))
    expect_end(start("pack", "-q", "dump", "-o", "archive"), 0, CRAFTED_LIMIT)
    expect_end(start("restore", "archive", "-o", "back"), 0, CRAFTED_LIMIT)
    assert filecmp.cmp("dump", "back", shallow=False)


def varint(n):
    return bytes([n]) if n < 128 else bytes([128 + n % 128]) + varint(n // 128)


def stream(start=b"", size=0):
    """A stream of the given size, which has `start` and then repeats its last byte."""
    steps = bytes([len(start) << 4]) + start
    if size > len(start):
        steps = bytes([len(start) << 4 | 15]) + start + b"\2\0"
        steps += varint(size - len(start) - 19) + b"\0"
    return varint(size) + varint(len(steps)) + steps


def stays_small_on(block):
    """Checks that an archive of many such blocks is refused within the limit."""
    with open("crafted", "wb") as archive:
        archive.write(b"UNWRAP\2" + block * 40)
    quiet = {"stdout": subprocess.DEVNULL, "stderr": subprocess.DEVNULL}
    expect_end(start("restore", "crafted", **quiet), 1, CRAFTED_LIMIT)


def framed(body):
    return struct.pack("<IIQ", BLOCK, len(body), 0) + body


def crafted():
    # Sizes that are far too large, for a block and then for a stream.
    stays_small_on(struct.pack("<IIQ", 2**32 - 1, 2**32 - 1, 0))
    stays_small_on(framed(stream(b"a", 2**31) * 5))

    # The most runs of lines that a description can hold. Each takes more room once it's read.
    runs = BLOCK // 2 - 20
    head = b"\x81" + varint(BLOCK) + b"\0" + varint(runs) + b"\1"
    descriptions = stream(head, len(head) - 1 + 2 * runs)
    stays_small_on(framed(stream() + stream(b"\0", 1) + descriptions + stream() * 2))

    # A block of slashes, whose escapes would make it seven times as large.
    description = b"\6" + varint(BLOCK) + b"\x50\0\0\0"
    slashes = stream(b"\xff", BLOCK * 3 // 4)
    descriptions = stream(description, len(description))
    stays_small_on(framed(stream() + stream(b"\0", 1) + descriptions + stream() + slashes))


through_files()
crafted()
through_pipes()
one_long_line()
uneven_lines()
escaped_layers()
