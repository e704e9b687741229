#!/usr/bin/env python3
"""Checks that a few odd trees, or ages that don't all change, add little to a dated sample's size."""
import os
import re
import subprocess

from chain import Chain

PROGRAM = os.environ["PROGRAM"]


def run(*arguments, given):
    return subprocess.run([PROGRAM, *arguments], input=given, capture_output=True, check=True).stdout


def trees_of(chain, count):
    trees = []
    for _ in range(count):
        chain.advance("dated")
        trees.append(f"{chain.root.standard_text};\n".encode())
    return trees


def check_growth(name, usual, odd):
    text = b"".join(odd)
    for options in [[], ["--places", "0"]]:
        usual_size = len(run("pack", *options, given=b"".join(usual)))
        packed = run("pack", *options, given=text)
        assert run("unpack", given=packed) == text, (name, options)
        assert len(packed) <= 1.25 * usual_size, (name, options, len(packed), usual_size)


def repeated(trees, numbers):
    return [tree * (1 + (number in numbers)) for number, tree in enumerate(trees, 1)]


def raised(tree):
    return re.sub(rb":(\d+)", lambda length: b":%d" % (int(length[1]) + 1), tree, count=1)


usual = trees_of(Chain(100), 4000)
assert len(run("pack", given=b"".join(usual))) <= 1_143_841
check_growth("every hundredth", usual, repeated(usual, range(100, 4001, 100)))
check_growth("six", usual, repeated(usual, [3, 10, 30, 100, 360, 1400]))
check_growth("raised", usual, [tree if i % 100 else raised(tree) for i, tree in enumerate(usual, 1)])
