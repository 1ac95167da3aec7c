"""Starts the built program, for all of the scripts here.

`start` and `run` take its arguments. `start_shell` and `shell` take a line for the shell, in which
`unwrap` is the program. All four pass any other options on to `subprocess`.
"""
import os
import subprocess

PROGRAM = os.environ["PROGRAM"]

# A run takes seconds at most. This catches one that hangs, or a scan that has become quadratic.
TIME_LIMIT = 120


def start(*arguments, **options):
    return subprocess.Popen([PROGRAM, *arguments], **options)


def start_shell(line, **options):
    return subprocess.Popen(_in_shell(line), **options)


def run(*arguments, **options):
    return _run_to_end([PROGRAM, *arguments], **options)


def shell(line, **options):
    return _run_to_end(_in_shell(line), **options)


def _in_shell(line):
    return ["sh", "-c", 'unwrap() { "$PROGRAM" "$@"; }; ' + line]


def _run_to_end(command, exit_code=0, stdout=subprocess.PIPE, **options):
    """Checks the exit code, and returns a result that has what was printed."""
    result = subprocess.run(
        command, stdout=stdout, stderr=subprocess.PIPE, timeout=TIME_LIMIT, **options
    )
    assert result.returncode == exit_code, (command, result.returncode, result.stderr)
    return result


def check_cut_short(archive):
    """Checks that what a failed `pack` wrote doesn't restore."""
    message = run("restore", input=archive, exit_code=1).stderr
    assert b"cut short" in message, message
