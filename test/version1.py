#!/usr/bin/env python3
"""Restores version1.unw, which the first release packed from the dump below.

Backups outlive releases, so never pack that file again to make this pass.
"""
import base64
import hashlib
import pathlib
import uuid

from program import run

BLOCK = 8_000_000


def noise(size, seed):
    return hashlib.shake_128(seed.encode()).digest(size)


def lines(digits, widths, line_break):
    parts, at = [], 0
    for width in widths:
        parts.append(digits[at : at + width])
        at += width
    return line_break.join(parts + [digits[at:]])


def fields(seed):
    """Every alphabet, case and part of a description, and one layer more than is unwrapped."""
    picture = noise(300, seed)
    layers = noise(70, seed + "deep")
    for _ in range(5):
        layers = layers.hex().encode()
    return [
        str(uuid.UUID(bytes=noise(16, seed + "id"))).encode(),
        str(uuid.UUID(bytes=noise(16, seed + "id"))).upper().encode(),
        b"01ARZ3NDEKTSV4RRFFQ69G5FAV",
        b"01arz3ndektsv4rrffq69g5fav",
        noise(64, seed + "short").hex().encode(),
        noise(65, seed + "long").hex().upper().encode(),
        picture.hex().title().encode() + b"f",
        base64.urlsafe_b64encode(picture) + b"Zh===",
        lines(base64.b64encode(picture), [76, 76, 130, 20], b"\r\n  "),
        lines(base64.b64encode(picture), [64] * 6, rb"\\n"),
        layers,
    ]


def block(seed, distance):
    """A full block that has a row twice, this far apart, and a picture twice, far apart too."""
    words = bytes(byte | 0x80 for byte in noise(300, seed + "words"))
    row = b"'" + words + b"'\t'" + b"'\t'".join(fields(seed)) + b"'\n"
    filler = b"00" * 40_000
    return ((row + filler).ljust(distance) + row).ljust(BLOCK)


def dump():
    # The last block is too short to pack, and is stored as it is.
    distances = [100_000, 1 << 20, 3_000_000, 5_000_000, BLOCK - 10_000]
    return b"".join(block(str(i), each) for i, each in enumerate(distances)) + noise(100, "end")


if __name__ == "__main__":
    archive = pathlib.Path(__file__).with_name("version1.unw").read_bytes()
    assert run("restore", input=archive).stdout == dump()
