#!/usr/bin/env python3
"""Runs dumps of several blocks through the built program, with Python's encoders as a reference."""
import base64
import json
import random
import re
import urllib.parse
import uuid

from program import run

BLOCK = 8_000_000
rng = random.Random(1)


def round_trip(dump):
    """Returns the archive's size, and the numbers in each row of the report."""
    packed = run("pack", input=dump)
    assert run("restore", input=packed.stdout).stdout == dump
    rows = [re.split(" {2,}", line) for line in packed.stderr.decode().splitlines()]
    report = {row[0]: [int(cell.replace(",", "")) for cell in row[1:-1]] for row in rows[1:]}
    assert report["dump"] == [len(dump)] and report["archive"] == [len(packed.stdout)]
    return len(packed.stdout), report


def in_json(picture):
    return json.dumps({"photo": base64.encodebytes(picture).decode()}).encode()


# Each picture appears in four spellings, and should cost little more than its own size.
rows = []
for _ in range(300):
    picture = rng.randbytes(20_000)
    fields = [
        str(uuid.UUID(bytes=rng.randbytes(16))).encode(),
        b"0x" + base64.b16encode(picture),
        base64.urlsafe_b64encode(picture),
        in_json(picture),
        rb"\\x" + in_json(picture).hex().encode(),
    ]
    rows.append(b"\t".join(fields) + b"\n")
size, report = round_trip(b"".join(rows))
assert size < 300 * 20_000 * 1.03, size
assert report["UUID"] == [300, 0, 300 * 36, 300 * 16, 300 * 20], report

# One value that fills several blocks.
size, _ = round_trip(base64.b16encode(base64.b64encode(rng.randbytes(BLOCK))))
assert size < BLOCK + 500, size


def in_lines(digits, width):
    return b"".join(digits[at : at + width] + b"\n" for at in range(0, len(digits), width))


# It keeps its inner layer even if its lines split its groups of digits.
picture = rng.randbytes(9_000_000)
for digits in [base64.b64encode(picture.hex().encode()), base64.b64encode(picture).hex().encode()]:
    for width in [17, 75, 76, 78, 5_000_001, 9_000_001]:
        size, _ = round_trip(in_lines(digits, width))
        assert size < 9_001_000, (width, size)


def as_php(digits):
    return digits.replace(b"/", rb"\/")


def as_dotnet_in_sql(digits):
    return digits.replace(b"+", rb"\\u002B")


def as_form(digits):
    return urllib.parse.quote(digits, safe="").encode()


def as_html(digits):
    return re.sub(rb"[+/=]", lambda symbol: b"&#x%x;" % symbol[0][0], digits)


# Escapes hide none of a picture's copies.
rows, escapes = [], 0
for _ in range(200):
    picture = rng.randbytes(20_000)
    digits = base64.b64encode(picture)
    copies = [escape(digits) for escape in [as_php, as_dotnet_in_sql, as_form, as_html]]
    escapes += sum(len(each) - len(digits) for each in copies)
    rows.append(b"\t".join([b"0x" + base64.b16encode(picture)] + copies) + b"\n")
size, report = round_trip(b"".join(rows))
assert size < 200 * 20_000 * 1.03, size
assert report["base64"][0] == 800 and report["of which escapes"] == [escapes], report

# An escaped value that fills several blocks keeps its groups, in the outer layer or an inner one.
picture = rng.randbytes(BLOCK)
digits = base64.b64encode(picture)
for dump in [as_form(b"base64," + digits), base64.b16encode(b'{"a":"' + as_php(digits))]:
    archive = run("pack", input=dump).stdout
    assert all(picture[at : at + 50] in archive for at in range(500, BLOCK, 1_000_000))
    assert run("restore", input=archive).stdout == dump

# Noise gains only its headers.
size, _ = round_trip(rng.randbytes(BLOCK + 1))
assert size == BLOCK + 1 + 23 + 2 * 16, size

# Full blocks of what's hardest on the scanner and the descriptions.
for unit in [
    b"\0",
    b"3",
    b"AAAAB",
    b"+-",
    b"AAAB",
    b"1700000000000000/",
    b"ZzZzZzZzZzZzZzZzZzZz\n0123456789abcdef\n",
    b"Zz+Zz-",
    b"aBcDeF01",
    b"0123456789abcdef ",
    b"0123456789abcdef\na\n",
    b"123e4567-e89b-12d3-a456-426614174000",
    b"\\",
    rb"\/",
    rb"/\/",
    rb"\\\/",
    b"%2F%2f",
    b"%2C",
    b"%0A",
    b"2b ",
    b"ZzZzZzZzZzZzZzZz%2F\n%2f",
]:
    size, _ = round_trip(unit * (BLOCK // len(unit) + 1))
    assert size < 1000, (unit, size)
