"""Runs the built program, for the scripts in this folder."""
import os
import pathlib
import subprocess

PROGRAM = os.environ["PROGRAM"]


def on_cores(count):
    """Returns an environment in which the program uses this many cores."""
    return {**os.environ, "STET_CORES": str(count)}


def run(*arguments, given=None, cores=None):
    """Runs a command that has to succeed, with these bytes piped in, and returns what it printed."""
    env = on_cores(cores) if cores else None
    outcome = subprocess.run([PROGRAM, *arguments], input=given, capture_output=True, env=env)
    assert outcome.returncode == 0, (arguments, outcome.returncode, outcome.stderr)
    return outcome.stdout


def rows(*arguments):
    """Returns the rows of the table that a command prints, without its heading."""
    return [line.split("\t") for line in run(*arguments).decode().splitlines()[1:]]


def check_late_mistake(start, ending, complaint, options=()):
    """The line that follows a sound start is refused, from a file or a pipe, and no file is made."""
    line = start.count(b"\n") + 1
    pathlib.Path("mistaken").write_bytes(start + ending)
    for name, given in [("mistaken", None), ("-", start + ending)]:
        command = [PROGRAM, "pack", *options, name, "-o", "never"]
        outcome = subprocess.run(command, input=given, capture_output=True)
        assert outcome.returncode == 1 and not os.path.exists("never")
        assert f"line {line}, {complaint}" in outcome.stderr.decode(), outcome.stderr
