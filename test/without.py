#!/usr/bin/env python3
"""Leaves species out of a gigabyte of trees, and checks every row and its place."""
import collections
import subprocess

from chain import Chain
from program import PROGRAM, run

TREES, REPEATS = 3000, 120


def check(kind):
    chain, texts, counts = Chain(100), [], collections.Counter()
    strays = {node.name for node in chain.nodes[:100:9]}
    for _ in range(TREES):
        chain.advance(kind)
        texts.append(f"{chain.root.text};\n")
        counts.update({node.clade - strays for node in chain.nodes} - {frozenset()})

    text = "".join(texts).encode()
    with subprocess.Popen([PROGRAM, "pack", "-o", "packed"], stdin=subprocess.PIPE) as pack:
        for _ in range(REPEATS):
            pack.stdin.write(text)
    assert pack.returncode == 0

    # No count out of 3,000 ends in exactly half a millionth, so a float rounds it as the program does.
    in_order = sorted(counts, key=lambda group: (-counts[group], -len(group), min(group)))
    expected = ["trees\tfrequency\tclade"] + [
        f"{counts[group] * REPEATS}\t{counts[group] / TREES:.6f}\t{','.join(sorted(group))}"
        for group in in_order
    ]
    options = [f"--without={name}" for name in strays]
    for cores in [1, 3]:
        listed = run("clades", "packed", *options, cores=cores).decode()
        assert listed.splitlines() == expected, (kind, cores)


check("slow")
check("dated")
