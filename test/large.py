#!/usr/bin/env python3
"""Runs samples of a realistic size through the built program, and checks every tree and count."""
import collections
import filecmp
import hashlib
import os
import subprocess

from chain import Chain
from program import PROGRAM, check_late_mistake, on_cores, rows, run


def unpacked_digest():
    digest = hashlib.sha1()
    with subprocess.Popen([PROGRAM, "unpack", "packed"], stdout=subprocess.PIPE) as unpack:
        while chunk := unpack.stdout.read(1 << 20):
            digest.update(chunk)
    assert unpack.returncode == 0
    return digest.digest()


def check_chain(tree_count, kind, max_bytes_per_tree):
    chain, expected, counts = Chain(100), hashlib.sha1(), collections.Counter()
    with subprocess.Popen([PROGRAM, "pack", "-o", "packed"], stdin=subprocess.PIPE) as pack:
        for _ in range(tree_count):
            chain.advance(kind)
            pack.stdin.write(f"{chain.root.text};\n".encode())
            expected.update(f"{chain.root.standard_text};\n".encode())
            counts.update([node.clade for node in chain.nodes])
    assert pack.returncode == 0

    assert unpacked_digest() == expected.digest()
    clades = rows("clades", "packed")
    listed = [(frozenset(names.split(",")), int(count)) for count, _, names in clades]
    assert len(listed) == len(counts) and dict(listed) == counts
    assert sum(int(count) for count, _, _ in rows("shapes", "packed")) == tree_count
    size = os.path.getsize("packed")
    assert size < tree_count * max_bytes_per_tree, size


def check_same_bytes(kind):
    """Packs three blocks from a pipe, and from a file on one core and on several."""
    chain, given, standard = Chain(100), [], []
    for _ in range(2000):
        chain.advance(kind)
        given.append(f"{chain.root.text};\n")
        standard.append(f"{chain.root.standard_text};\n")
    run("pack", "-o", "packed", given="".join(given).encode() * 8)
    with open("standard", "w") as file:
        file.write("".join(standard) * 8)
    for cores in [1, 3]:
        run("pack", "standard", "-o", "again", cores=cores)
        assert filecmp.cmp("packed", "again", shallow=False)


def check_late_mistakes():
    start = b"(a:1,b:2);\n" * 2_000_000
    check_late_mistake(start, b"(a:1,b);", "column 7:")
    check_late_mistake(start, b" [&U](a:1,b:2);", "column 2: this tree is marked as unrooted")
    check_late_mistake(start, b" [&W 2](a:1,b:2);", "column 2: this tree has a weight")


def check_change_while_unpacking():
    with subprocess.Popen([PROGRAM, "unpack", "packed"], stdout=subprocess.PIPE) as unpack:
        unpack.stdout.read(1)
        with open("packed", "ab") as file:
            file.write(b"more")
        unpack.stdout.read()
    assert unpack.returncode == 2


def run_while_overwritten(command, before, after):
    """Overwrites the input in place, while the command waits for its output to be read."""
    with open("busy", "wb") as file:
        file.write(before)
    with subprocess.Popen(
        [PROGRAM, command, "busy"],
        stdout=subprocess.PIPE,
        stderr=subprocess.PIPE,
        env=on_cores(1),
    ) as process:
        process.stdout.read(1)
        with open("busy", "r+b") as file:
            file.write(after)
        process.stdout.read()
        return process.wait(), process.stderr.read()


def check_overwritten_input():
    chain, trees = Chain(100), []
    for _ in range(200):
        chain.advance("dated")
        trees.append(f"{chain.root.text};\n")
    text = "".join(trees).encode() * 120  # That's four blocks.
    packed = run("pack", given=text)
    outcomes = [
        run_while_overwritten("pack", text, text.replace(b"Indri", b"Other")),
        run_while_overwritten("unpack", packed, bytes(len(packed))),
    ]
    assert outcomes == [(2, b'treepack: "busy": it has changed since it was read\n')] * 2, outcomes


def check_extreme_trees(species_count):
    names = [f"s{i:06}" for i in range(species_count)]
    ladder = "(" * (species_count - 1) + names[0] + "".join(f":1,{name}:2)" for name in names[1:])
    star = "(" + ",".join(f"{name}:3" for name in names) + ")"
    text = f"{ladder};\n{star};\n{ladder};\n"
    run("pack", "-o", "packed", given=text.encode())
    assert run("unpack", "packed").decode() == text


def check_scanner_limit(species_count):
    """The quick scanner numbers nodes in 16 bits, and has to leave a larger tree to the parser."""
    parts = [f"s{i:06}:{i}" for i in range(species_count)]
    while len(parts) > 2:
        pairs = [f"({left},{right}):1" for left, right in zip(parts[::2], parts[1::2])]
        parts = pairs + parts[2 * len(pairs):]
    tree = f"({parts[0]},{parts[1]});\n"
    text = tree * 2 + tree.replace(f":{species_count - 1})", ":7)")
    run("pack", "-o", "packed", given=text.encode())
    assert run("unpack", "packed").decode() == text


check_chain(200_000, kind="slow", max_bytes_per_tree=6)
check_chain(10_000, kind="thinned", max_bytes_per_tree=300)
check_chain(10_000, kind="dated", max_bytes_per_tree=300)
check_same_bytes("slow")
check_same_bytes("dated")
check_change_while_unpacking()
check_overwritten_input()
check_late_mistakes()
check_extreme_trees(20_000)
check_scanner_limit(32_600)
check_scanner_limit(32_800)
