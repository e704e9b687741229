#!/usr/bin/env python3
"""Runs samples like BEAST's, of a realistic size, through the built program."""
import decimal
import pathlib
import subprocess

from chain import Chain
from program import PROGRAM, check_late_mistake, rows, run


def newick(node, tip, length):
    """Writes a subtree in the standard order."""
    children = sorted(node.children, key=lambda child: child.first_name)
    branches = [f"{newick(child, tip, length)}:{length(child)}" for child in children]
    return f"({','.join(branches)})" if children else tip(node)


def rounded(text, places):
    return decimal.Decimal(text).quantize(decimal.Decimal(10) ** -places, decimal.ROUND_HALF_UP)


class Sample:
    """Dated trees of 100 species, whose lengths are floats that count years."""

    def __init__(self, tree_count):
        chain = Chain(100)
        names = [node.name for node in chain.nodes if node.name]
        chain.rng.shuffle(names)
        keys = {name: str(number + 1) for number, name in enumerate(names)}
        pairs = ",\n".join(f"\t\t{key} {name}" for name, key in keys.items())
        self.header = f"#NEXUS\nBegin taxa;\nTaxlabels {' '.join(names)};\nEnd;\n".encode()
        self.header += f"Begin trees;\n\tTranslate\n{pairs}\n;\n".encode()

        def by_name(length):
            return newick(chain.root, lambda node: node.name, length) + ";\n"

        def written(node):
            return repr(node.parent.age - node.age)

        commands, level, self.expected = [], [], {0: [], 6: []}
        for number in range(tree_count):
            chain.advance("dated")
            for node in [chain.root, *chain.ancestors]:
                node.age *= 1 + chain.rng.random() / 1e6
            tree = newick(
                chain.root,
                lambda node: keys[node.name],
                lambda node: f"[&rate={chain.rng.random()}]{written(node)}",
            )
            commands.append(f"tree STATE_{number} [&lnP=-5.1,joint=-5.1] = [&R] {tree};\n")
            level.append(by_name(lambda node: round(node.parent.age) - round(node.age)))
            for places, trees in self.expected.items():
                trees.append(by_name(lambda node: rounded(written(node), places)))
        self.commands, self.level = "".join(commands).encode(), "".join(level).encode()


def check_trees(sample):
    """Packs three blocks from a pipe, and from a file on one core and on several."""
    text = sample.header + sample.commands * 2 + b"End;\n"
    pathlib.Path("beast.trees").write_bytes(text)
    for places, trees in sample.expected.items():
        packed = run("pack", "--places", str(places), given=text)
        assert run("unpack", given=packed).decode() == "".join(trees) * 2
        for cores in [1, 3]:
            assert run("pack", "--places", str(places), "beast.trees", cores=cores) == packed


def check_size(sample):
    level = run("pack", given=sample.level * 6)
    rough = run("pack", "--places", "0", given=sample.header + sample.commands * 6)
    assert len(rough) <= 1.1 * len(level), (len(rough), len(level))


def check_late_mistakes(sample):
    start = sample.header + sample.commands * 2
    for ending, complaint in [
        (b"tree t = (1:1,101:1);", "column 15: this tip is not in the table"),
        (b"End; Begin trees;", "column 6: this is a second trees block"),
        (b"Endblock; Begin x; Begin trees;", "column 20: this is inside a block"),
    ]:
        check_late_mistake(start, ending, complaint, options=["--places", "2"])


def check_gigabyte(sample, tree_count):
    repeats = 10**9 // len(sample.commands) + 1
    command = [PROGRAM, "pack", "--places", "6", "-o", "packed"]
    with subprocess.Popen(command, stdin=subprocess.PIPE) as pack:
        pack.stdin.write(sample.header)
        for _ in range(repeats):
            pack.stdin.write(sample.commands)
    assert pack.returncode == 0
    assert sum(int(count) for count, _, _ in rows("shapes", "packed")) == repeats * tree_count


if __name__ == "__main__":
    sample = Sample(2000)
    check_trees(sample)
    check_size(sample)
    check_late_mistakes(sample)
    check_gigabyte(sample, 2000)
