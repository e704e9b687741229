#!/usr/bin/env python3
"""Checks that a few odd trees, or ages that don't all change, add little to a dated sample's size."""
import re

from chain import Chain
from program import run


class Drift(Chain):
    """Each age has some chance of taking a step, while the shape changes as in any chain."""

    def __init__(self, species_count, step, chance):
        self.step, self.chance = step, chance
        super().__init__(species_count)

    def redate(self, node):
        if node.children and node.age == 0:
            node.age = max(child.age for child in node.children) + 1000 * self.step
        elif node.children and self.rng.random() < self.chance:
            node.age += self.rng.choice([-1, 1]) * self.rng.randint(1, self.step)
        for child in node.children:
            child.length = node.age - child.age


def trees_of(chain, count):
    trees = []
    for _ in range(count):
        chain.advance("dated")
        trees.append(f"{chain.root.standard_text};\n".encode())
    return trees


def check_growth(name, usual, odd):
    text = b"".join(odd)
    for options in [[], ["--places", "0"]]:
        usual_size = len(run("pack", *options, given=b"".join(usual)))
        packed = run("pack", *options, given=text)
        assert run("unpack", given=packed) == text, (name, options)
        assert len(packed) <= 1.25 * usual_size, (name, options, len(packed), usual_size)


def repeated(trees, numbers):
    return [tree * (1 + (number in numbers)) for number, tree in enumerate(trees, 1)]


def raised(tree):
    return re.sub(rb":(\d+)", lambda length: b":%d" % (int(length[1]) + 1), tree, count=1)


usual = trees_of(Chain(100), 4000)
assert len(run("pack", given=b"".join(usual))) <= 1_143_841
check_growth("every hundredth", usual, repeated(usual, range(100, 4001, 100)))
check_growth("six", usual, repeated(usual, [3, 10, 30, 100, 360, 1400]))
check_growth("raised", usual, [tree if i % 100 else raised(tree) for i, tree in enumerate(usual, 1)])
check_growth("every tenth", usual, repeated(usual, range(1, 4001, 10)))
check_growth("first tenth", usual, repeated(usual, range(1, 401)))
check_growth("three blocks", usual * 3, repeated(usual * 3, range(1, 12001, 10)))

for step in [4, 1_000_000]:
    usual = trees_of(Drift(20, step, chance=1), 2000)
    check_growth(f"repeats, steps of {step}", usual, repeated(usual, range(1, 201)))
    for chance in [0.02, 0.1, 0.3, 0.5, 0.8, 0.95]:
        odd = trees_of(Drift(20, step, chance), 2000)
        check_growth(f"chance of {chance}, steps of {step}", usual, odd)
