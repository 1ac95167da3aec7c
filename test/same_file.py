#!/usr/bin/env python3
"""Checks that the output is never the input, whether by a name, a link or a redirected stream."""
import os
import pathlib

from program import shell

dump = pathlib.Path("dump")


def never_writes_to_its_input(command, contents, source, target):
    dump.write_bytes(contents)
    line = f"unwrap {command} {source} {target}"
    shell(f"{line} other")
    for name in ["dump", "soft_link", "hard_link"]:
        result = shell(f"{line} {name}", exit_code=2)
        assert b"would replace the input" in result.stderr, result

        # After >, the shell has emptied the file before the program starts.
        assert dump.read_bytes() == (b"" if target == ">" else contents), result


dump.touch()
os.symlink("dump", "soft_link")
os.link("dump", "hard_link")
archive = shell("echo row | unwrap pack").stdout
for source in ["dump", "< dump", "- < dump", "<> dump", "/dev/stdin < dump", "/dev/fd/3 3< dump"]:
    for target in ["-o", ">", ">>", "1<>", "-o - >>", "-o /dev/stdout >>"]:
        never_writes_to_its_input("pack", b"row\n", source, target)
        never_writes_to_its_input("restore", archive, source, target)

# One device may be both streams, as a terminal or a socket often is.
shell("unwrap pack < /dev/null > /dev/null")
