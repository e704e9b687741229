"""Makes up a sample of trees, in the way that a Bayesian search wanders among them.

    python3 test/chain.py SPECIES TREES [thinned | dated] > sample.nwk

Each tree is one move from the last. In a thinned sample it's 30 moves, and every length is new.
A dated sample is a thinned one in years, with all its tips at the present.
"""
import math
import random
import sys


class Node:
    def __init__(self, name=None, children=()):
        self.name, self.children, self.parent, self.length = name, list(children), None, None
        self.age = 0
        self.refresh()

    def refresh(self):
        """Works out the clade, and the text in both the given order and the standard order."""
        suffix = "" if self.length is None else f":{self.length}"
        if self.name:
            self.clade, self.first_name = frozenset([self.name]), self.name
            self.text = self.standard_text = self.name + suffix
            return
        left, right = self.children
        left.parent = right.parent = self
        self.text = f"({left.text},{right.text}){suffix}"
        if right.first_name < left.first_name:
            left, right = right, left
        self.standard_text = f"({left.standard_text},{right.standard_text}){suffix}"
        self.first_name = left.first_name


class Chain:
    def __init__(self, species_count):
        self.rng = random.Random(1)
        genera = ["Avahi", "Eulemur", "Indri", "Lemur", "Microcebus", "Varecia"]
        roots = [Node(f"{self.rng.choice(genera)}_{i}") for i in range(species_count)]
        self.nodes = list(roots)
        while len(roots) > 1:
            self.rng.shuffle(roots)
            parent = Node(children=[roots.pop(), roots.pop()])
            parent.clade = parent.children[0].clade | parent.children[1].clade
            roots.append(parent)
            self.nodes.append(parent)
        self.root, self.branches = roots[0], self.nodes[:-1]
        self.ancestors = self.branches[species_count:]
        self.support = {node.clade: self.rng.uniform(0, 20) for node in self.ancestors}
        self.typical_length = {}
        self.redraw_all()

    def redraw(self, node):
        typical = self.typical_length.setdefault(node.clade, self.rng.uniform(200, 10000))
        node.length = round(self.rng.gauss(typical, typical / 10))

    def redraw_all(self, is_dated=False):
        order = [self.root]
        for node in order:
            order.extend(node.children)
        for node in reversed(order):
            if is_dated:
                self.redate(node)
            elif node.parent:
                self.redraw(node)
        for node in reversed(order):
            node.refresh()

    def redate(self, node):
        if node.children:
            node.age = max(child.age for child in node.children) + self.rng.randrange(3_000_000)
        for child in node.children:
            child.length = node.age - child.age

    def try_swap(self):
        """Proposes to swap a node's child with its sibling, and returns the node."""
        node = self.rng.choice(self.ancestors)
        family, moved = node.parent.children, self.rng.randrange(2)
        sibling = 1 - family.index(node)
        clade = node.children[1 - moved].clade | family[sibling].clade
        gain = self.support.get(clade, 0) - self.support.get(node.clade, 0)
        if self.rng.random() < math.exp(gain):
            family[sibling], node.children[moved] = node.children[moved], family[sibling]
            family[sibling].parent, node.children[moved].parent = node.parent, node
            node.clade = clade
        return node

    def advance(self, kind):
        if kind in ("thinned", "dated"):
            for _ in range(30):
                self.try_swap()
            self.redraw_all(is_dated=kind == "dated")
            return
        node = self.try_swap() if self.rng.random() < 0.5 else self.rng.choice(self.branches)
        self.redraw(node)
        while node:
            node.children.reverse()
            node.refresh()
            node = node.parent


if __name__ == "__main__":
    chain = Chain(int(sys.argv[1]))
    for _ in range(int(sys.argv[2])):
        chain.advance("".join(sys.argv[3:]))
        print(chain.root.text + ";")
