#!/usr/bin/env python3
"""Tries each way of giving a command its input with each way of giving it its output."""
import itertools
import os
import pathlib
import socket
import subprocess

PROGRAM = os.environ["PROGRAM"]
TREES = b"(a:1,b:2);\n"

# In these shell lines, the input is "in", and the output is $OUT.
INPUTS = [
    "{} in",
    "{} link",
    "{} < in",
    "{} - < in",
    "{} <> in",
    "{} /dev/stdin < in",
    "(read -r _; {}) < in",
]
OUTPUTS = ['-o "$OUT"', '>> "$OUT"', '1<> "$OUT"', '-o - >> "$OUT"', '-o /dev/stdout >> "$OUT"']


def run(line, **variables):
    return subprocess.run(line, shell=True, capture_output=True, env={**os.environ, **variables})


def answer(command, given):
    return subprocess.run([PROGRAM, command], input=given, capture_output=True, check=True).stdout


def check_files(command, given):
    """The input is never changed, and a command is refused only if its output is its input."""
    source, other, expected = pathlib.Path("in"), pathlib.Path("other"), answer(command, given)
    for reading, writing in itertools.product(INPUTS, OUTPUTS):
        line = reading.format(f'"$PROGRAM" {command} {writing}')
        contents = b"a header\n" + given if "read" in reading else given
        source.write_bytes(contents)
        other.write_bytes(b"")
        assert run(line, OUT="other").returncode == 0 and other.read_bytes() == expected, line
        for name in ["in", "link"]:
            outcome = run(line, OUT=name)
            assert source.read_bytes() == contents, f"{line} changed its input"
            assert outcome.returncode == 2, line
            assert outcome.stderr == b"treepack: the output would replace the input\n", line


def check_socket(packed):
    """One socket may be both streams, as it is under ssh."""
    ours, theirs = socket.socketpair()
    ours.sendall(packed)
    ours.shutdown(socket.SHUT_WR)
    subprocess.run([PROGRAM, "unpack"], stdin=theirs, stdout=theirs, check=True)
    assert ours.recv(100) == TREES


def check_terminal():
    """Packed bytes aren't printed on the terminal under any of standard output's names."""
    _screen, terminal = os.openpty()
    for name in ["-", "/dev/stdout", "/dev/fd/1", os.ttyname(terminal), "/dev/null", "other"]:
        outcome = subprocess.run([PROGRAM, "pack", "-o", name], input=TREES, stdout=terminal)
        assert outcome.returncode == (0 if name in ["/dev/null", "other"] else 2), name


os.symlink("in", "link")
packed = answer("pack", TREES)
check_files("pack", TREES)
for command in ["unpack", "clades", "shapes"]:
    check_files(command, packed)
check_socket(packed)
check_terminal()

# One device may be both streams too, so this gets as far as reading it.
outcome = run('"$PROGRAM" pack < /dev/null > /dev/null')
assert (outcome.returncode, outcome.stderr) == (1, b"treepack: the input has no trees\n")
