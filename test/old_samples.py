"""The samples that earlier versions packed for old_files.py. They must never change.

    python3 test/old_samples.py NAME > sample.nwk

Their children are in the standard order. They only use `random()`, since Python promises that a
seed gives the same numbers from that in every release.
"""
import random
import sys


class Node:
    def __init__(self, length, name=None, children=()):
        self.length, self.name, self.children = length, name, list(children)
        self.height = length  # How far a dated tree usually has it above its older child.

    def nodes(self):
        order = [self]
        for node in order:
            order.extend(node.children)
        return order


class Search:
    def __init__(self, names):
        self.rng = random.Random(len(names))
        self.names = names
        self.start_over()

    def below(self, limit):
        return int(self.rng.random() * limit)

    def start_over(self):
        roots = [Node(1 + self.below(200), name) for name in self.names]
        while len(roots) > 1:
            pair = [roots.pop(self.below(len(roots))) for _ in range(2)]
            roots.append(Node(1 + self.below(200), children=pair))
        self.root = roots[0]
        self.root.length = None
        self.branches = self.root.nodes()[1:]

    def swap(self, among):
        """Swaps a grandchild of one of the highest nodes with its parent's sibling."""
        family, child, moved = self.branches[self.below(among)].children, self.below(2), self.below(2)
        if family and family[child].children:
            below = family[child].children
            family[1 - child], below[moved] = below[moved], family[1 - child]

    def nudge(self):
        self.branches[self.below(len(self.branches))].length += self.below(21) - 10

    def renew(self, spread):
        for node in self.branches:
            node.length = node.height + self.below(spread)

    def redate(self, spread):
        for node in reversed(self.root.nodes()):
            node.age = 0
            if node.children:
                node.age = max(child.age for child in node.children) + node.height + self.below(spread)
            for child in node.children:
                child.length = node.age - child.age


def long():
    """Several blocks of trees that change slowly."""
    search = Search([f"{'Propithecus_' * 14}{i}" for i in range(40)])
    for number in range(5000):
        search.swap(among=8) if number % 4 == 0 else search.nudge()
        yield search.root


def wide():
    """Over a thousand species, in each kind of run, and then with other species and no ancestors."""
    search = Search([f"Lemur_{i}" for i in range(1100)])
    for number in range(140):
        for _ in range(12):
            search.swap(among=1000)
        if number < 70:
            search.nudge()
        elif number < 105:
            search.redate(spread=2)
        else:
            search.renew(spread=4)
        yield search.root
    extremes = [-(2**63), 2**63 - 1, 0, -1]
    yield Node(7, children=[Node(extremes[i % 4], f"Lemur_{i}") for i in range(1090, 1130)])


def varied():
    """More clades than 16 bits can number."""
    search = Search([f"Avahi_{i}" for i in range(70)])
    for _ in range(2000):
        search.start_over()
        yield search.root


def noisy():
    """Several blocks of new lengths of every size, which pack to some megabytes."""
    search = Search([f"{'Varecia_' * 12}{i}" for i in range(100)])
    for number in range(3000):
        search.swap(among=60)
        spread = 2 << (number // 60)
        search.redate(spread) if number % 500 < 300 else search.renew(spread)
        yield search.root


def describe(root):
    """Returns a tree's text, its shape, and the names in each of its clades."""
    clades = []
    for node in reversed(root.nodes()):
        children = sorted(node.children, key=lambda child: child.names[0])
        if node.children:
            node.names = sorted(name for child in node.children for name in child.names)
            node.text = "(" + ",".join(child.text for child in children) + ")"
            node.shape = "(" + ",".join(child.shape for child in children) + ")"
        else:
            node.names, node.text, node.shape = [node.name], node.name, node.name
        if node.length is not None:
            node.text += f":{node.length}"
        clades.append(",".join(node.names))
    return root.text + ";\n", root.shape + ";", clades


SAMPLES = {sample.__name__: sample for sample in [long, wide, varied, noisy]}

if __name__ == "__main__":
    sys.stdout.writelines(describe(root)[0] for root in SAMPLES[sys.argv[1]]())
