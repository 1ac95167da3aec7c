#!/usr/bin/env python3
"""Checks who can read what the built program writes, under real umasks."""
import itertools
import pathlib
import random
import stat
import subprocess
import tempfile
import time

from program import TIME_LIMIT, run, shell, start, start_shell

UMASKS = [0o000, 0o022, 0o077, 0o277]


def mode_of(path):
    return stat.S_IMODE(path.stat().st_mode)


def make_file(path, contents, mode):
    path.write_bytes(contents)
    path.chmod(mode)


def new_folder():
    return pathlib.Path(tempfile.mkdtemp(dir="."))


def inputs_for(dump):
    return [("pack", dump), ("restore", run("pack", input=dump).stdout)]


def makes_a_private_file(command, contents, umask):
    lines = [f"unwrap {command} {source}" for source in ["input", "< input"]]
    lines.append(f"cat input | unwrap {command}")
    for line, name, input_mode in itertools.product(lines, ["new", "link"], [0o400, 0o600, 0o777]):
        folder = new_folder()
        make_file(folder / "input", contents, input_mode)
        (folder / "link").symlink_to("new")
        shell(f"{line} -o {name}", cwd=folder, umask=umask)

        case = (line, name, oct(input_mode), oct(umask))
        assert mode_of(folder / "new") == 0o600 & ~umask, case
        assert mode_of(folder / "input") == input_mode and (folder / "link").is_symlink(), case


def keeps_an_old_mode(command, contents, umask):
    targets = ["-o old", "-o link", "> old", "-o - > old", "-o /dev/stdout > old"]
    for target, mode in itertools.product(targets, [0o600, 0o640, 0o666]):
        folder = new_folder()
        make_file(folder / "input", contents, 0o600)
        make_file(folder / "old", b"", mode)
        (folder / "link").symlink_to("old")
        shell(f"unwrap {command} input {target}", cwd=folder, umask=umask)

        case = (command, target, oct(mode), oct(umask))
        assert mode_of(folder / "old") == mode and (folder / "old").read_bytes(), case


def lets_a_stream_change_its_mode(command, contents, target):
    folder = new_folder()
    line = f"unwrap {command} {target}"
    with start_shell(line, cwd=folder, umask=0, stdin=subprocess.PIPE) as process:
        process.stdin.write(contents)  # This is more than a pipe holds, so the run has begun.
        (folder / "out").chmod(0o600)
    assert process.returncode == 0 and mode_of(folder / "out") == 0o600, line


def leaves_a_private_file_if_killed(command, contents, umask):
    folder = new_folder()
    with start(command, "-o", "new", cwd=folder, umask=umask, stdin=subprocess.PIPE) as process:
        # It writes its first blocks, and then waits for the input to end.
        process.stdin.write(contents)
        process.stdin.flush()
        deadline = time.monotonic() + TIME_LIMIT
        while not any(path.stat().st_size for path in folder.iterdir()):
            assert time.monotonic() < deadline, f"{command} wrote nothing"
            time.sleep(0.01)
        process.kill()

    [left] = folder.iterdir()
    assert left.name.startswith(".") and mode_of(left) == 0o600 & ~umask, (command, oct(umask))
    left.unlink()


for (command, contents), umask in itertools.product(inputs_for(b"row\n"), UMASKS):
    makes_a_private_file(command, contents, umask)
    keeps_an_old_mode(command, contents, umask)

several_blocks = random.Random(1).randbytes(40_000_000)
for (command, contents), umask in itertools.product(inputs_for(several_blocks), UMASKS):
    leaves_a_private_file_if_killed(command, contents, umask)

streams = ["> out", "-o /dev/stdout > out", "-o /dev/fd/3 3> out"]
for (command, contents), target in itertools.product(inputs_for(several_blocks[:2**21]), streams):
    lets_a_stream_change_its_mode(command, contents, f"{target} 2> /dev/null")
