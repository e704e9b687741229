#!/usr/bin/env python3
"""Runs samples of a realistic size through the built program, and checks every tree and count."""
import collections
import hashlib
import os
import subprocess

from chain import Chain

PROGRAM = os.environ["PROGRAM"]


def run(*arguments, text=None):
    return subprocess.run(
        [PROGRAM, *arguments], input=text, stdout=subprocess.PIPE, text=True, check=True
    ).stdout


def rows(command):
    return [line.split("\t") for line in run(command, "packed").splitlines()[1:]]


def unpacked_digest():
    digest = hashlib.sha1()
    with subprocess.Popen([PROGRAM, "unpack", "packed"], stdout=subprocess.PIPE) as unpack:
        while chunk := unpack.stdout.read(1 << 20):
            digest.update(chunk)
    assert unpack.returncode == 0
    return digest.digest()


def check_chain(tree_count, is_thinned, max_bytes_per_tree):
    chain, expected, counts = Chain(100), hashlib.sha1(), collections.Counter()
    with subprocess.Popen([PROGRAM, "pack", "-o", "packed"], stdin=subprocess.PIPE) as pack:
        for _ in range(tree_count):
            chain.advance(is_thinned)
            pack.stdin.write(f"{chain.root.text};\n".encode())
            expected.update(f"{chain.root.standard_text};\n".encode())
            counts.update([node.clade for node in chain.nodes])
    assert pack.returncode == 0

    assert unpacked_digest() == expected.digest()
    listed = [(frozenset(names.split(",")), int(count)) for count, _, names in rows("clades")]
    assert len(listed) == len(counts) and dict(listed) == counts
    assert sum(int(count) for count, _, _ in rows("shapes")) == tree_count
    size = os.path.getsize("packed")
    assert size < tree_count * max_bytes_per_tree, size


def check_extreme_trees(species_count):
    names = [f"s{i:06}" for i in range(species_count)]
    ladder = "(" * (species_count - 1) + names[0] + "".join(f":1,{name}:2)" for name in names[1:])
    star = "(" + ",".join(f"{name}:3" for name in names) + ")"
    text = f"{ladder};\n{star};\n"
    run("pack", "-o", "packed", text=text)
    assert run("unpack", "packed") == text


check_chain(200_000, is_thinned=False, max_bytes_per_tree=6)
check_chain(10_000, is_thinned=True, max_bytes_per_tree=300)
check_extreme_trees(20_000)
