#!/usr/bin/env python3
"""Tries each way of giving a command its input with each way of giving it its output."""
import itertools
import os
import pathlib
import socket
import subprocess

from program import PROGRAM, run

TREES = b"(a:1,b:2);\n"

# In these shell lines, the input is "in", and the output is $OUT.
INPUTS = [
    "{} in",
    "{} link",
    "{} < in",
    "{} - < in",
    "{} <> in",
    "{} /dev/stdin < in",
    "(read -r _; {}) < in",
]
OUTPUTS = ['-o "$OUT"', '>> "$OUT"', '1<> "$OUT"', '-o - >> "$OUT"', '-o /dev/stdout >> "$OUT"']


def shell(line, **variables):
    return subprocess.run(line, shell=True, capture_output=True, env={**os.environ, **variables})


def check_files(command, given):
    """The input is never changed, and a command is refused only if its output is its input."""
    source, other, expected = pathlib.Path("in"), pathlib.Path("other"), run(command, given=given)
    for reading, writing in itertools.product(INPUTS, OUTPUTS):
        line = reading.format(f'"$PROGRAM" {command} {writing}')
        contents = b"a header\n" + given if "read" in reading else given
        source.write_bytes(contents)
        other.write_bytes(b"")
        assert shell(line, OUT="other").returncode == 0 and other.read_bytes() == expected, line
        for name in ["in", "link"]:
            outcome = shell(line, OUT=name)
            assert source.read_bytes() == contents, f"{line} changed its input"
            assert outcome.returncode == 2, line
            assert outcome.stderr == b"treepack: the output would replace the input\n", line


def check_other_kind(command, given, had):
    """A file of the other kind is never replaced, but a standard stream may still be added to it."""
    other, expected = pathlib.Path("other"), run(command, given=given)
    pathlib.Path("in").write_bytes(given)
    for writing in ["-o other", "-o alias", "-o other >> other"]:
        other.write_bytes(had)
        outcome = shell(f'"$PROGRAM" {command} in {writing}')
        assert outcome.returncode == 2 and b"a packed file" in outcome.stderr, (command, writing)
        assert other.read_bytes() == had, (command, writing)
    for writing in [">>", "-o - >>", "-o /dev/stdout >>", "-o /dev/fd/1 >>", "-o /dev/stderr 2>>"]:
        other.write_bytes(had)
        assert shell(f'"$PROGRAM" {command} in {writing} other').returncode == 0, (command, writing)
        assert other.read_bytes().startswith(had + expected), (command, writing)
    piped = shell(f'"$PROGRAM" {command} in -o fifo & cat fifo; wait $!')
    assert (piped.returncode, piped.stdout) == (0, expected), command


def check_output_filled_meanwhile():
    """As in `sampler | tee run.trees | treepack pack -o run.trees`, which starts with no file."""
    command = [PROGRAM, "pack", "-o", "late"]
    with subprocess.Popen(command, stdin=subprocess.PIPE, stderr=subprocess.PIPE) as pack:
        pack.stdin.write(TREES * 200_000)  # That's more than a pipe holds, so pack has begun.
        pathlib.Path("late").write_bytes(TREES)
        _, complaint = pack.communicate()
    assert pack.returncode == 2 and b"isn't a packed file" in complaint
    assert pathlib.Path("late").read_bytes() == TREES


def check_socket(packed):
    """One socket may be both streams, as it is under ssh."""
    ours, theirs = socket.socketpair()
    ours.sendall(packed)
    ours.shutdown(socket.SHUT_WR)
    subprocess.run([PROGRAM, "unpack"], stdin=theirs, stdout=theirs, check=True)
    assert ours.recv(100) == TREES


def check_terminal():
    """Packed bytes aren't printed on the terminal under any of standard output's names."""
    _screen, terminal = os.openpty()
    for name in ["-", "/dev/stdout", "/dev/fd/1", os.ttyname(terminal), "/dev/null", "new"]:
        outcome = subprocess.run([PROGRAM, "pack", "-o", name], input=TREES, stdout=terminal)
        assert outcome.returncode == (0 if name in ["/dev/null", "new"] else 2), name


os.symlink("in", "link")
os.symlink("other", "alias")
os.mkfifo("fifo")
packed = run("pack", given=TREES)
check_files("pack", TREES)
check_other_kind("pack", TREES, had=TREES)
for command in ["unpack", "clades", "shapes"]:
    check_files(command, packed)
    check_other_kind(command, packed, had=packed)
check_output_filled_meanwhile()
check_socket(packed)
check_terminal()

# One device may be both streams too, so this gets as far as reading it.
outcome = shell('"$PROGRAM" pack < /dev/null > /dev/null')
assert (outcome.returncode, outcome.stderr) == (1, b"treepack: the input has no trees\n")
