#!/usr/bin/env python3
"""Checks that large and wide files which earlier versions packed still give their trees and counts,
and that `pack` still writes the same bytes for those samples.

If an old file no longer opens, the change needs a new format version. Never make the old files or
their digests again with a later build.

Two of the old files lean on today's `pack`. They're 2.4 MB that hardly compress, which is more
generated data than this project commits, and the only other way to make them here is a second copy
of the whole encoder. So each is kept as the start in which it differs from what `pack` writes today.

A change to `pack` can't lose them. It fails at TODAYS_DIGESTS first, and the commit that wrote them
still makes them whole, from which to save new starts:

    mkdir -p tmp/old && git archive 26d4976 | tar -x -C tmp/old && (cd tmp/old && stet build)
    python3 test/old_samples.py noisy | tmp/old/tmp/main pack -o tmp/version2_noisy.tpak
"""
import collections
import hashlib
import pathlib
import zlib

from old_samples import SAMPLES, describe
from program import rows, run

GOLDEN = pathlib.Path(__file__).parent / "golden"

# Commit 8c2cb59 packed these as version 1, and commit 26d4976 as version 2.
KEPT = ["long", "wide"]

# Each of these files of version 2 is its start, and then enough of the end of today's file.
STARTS_AND_SIZES = {
    "varied": (b"TPAK\x02", 800_810),
    "noisy": ((GOLDEN / "version2_noisy.start").read_bytes(), 1_579_014),
}

# The SHA-256 of what commit 26d4976 wrote, which shows that a rebuilt file is just that.
VERSION2_DIGESTS = {
    "long": "ca2df94c25bdd39c261a8e0a4f67c40b7f7a0377dee9929de8e868d26a72e790",
    "wide": "4a86d8026a97f14d0d753e309f7c54b24bf81d457e0df64063d84f82dcd5bc9e",
    "varied": "2fd950ab96525081c52a8d4a297df6a462af211722d4e6b91aacdba69140e449",
    "noisy": "472573c28a48e065c94c01923dd430692ade61b09054688a08cf163334ed9895",
}

# The SHA-256 of all that `pack` writes today. Change one only if its bytes are meant to change.
TODAYS_DIGESTS = {
    "long": "7ba1932d621750e0899a9310da2276e39f9c57ef0fa17b02b278a060e9429e54",
    "wide": "3b579fac5fcb231a316d5060ed00295c2d7213e7f3ed77133b0f4ca298c7267e",
    "varied": "83c6c50622aa6d65b297ea72a4e0b33e61b64bc3a53a8ce68da86c393be54fa0",
    "noisy": "7534eeeff3ced289ff790455b60078e1a2f8cc39afc3edd172042bb8e1702c09",
}


def counts(*arguments):
    return sorted((item, int(count)) for count, _, item in rows(*arguments))


def digest(file):
    return hashlib.sha256(file.read_bytes()).hexdigest()


def version2_file(name, packed):
    if name in KEPT:
        return (GOLDEN / f"version2_{name}.tpak").read_bytes()
    start, size = STARTS_AND_SIZES[name]
    body = start + packed[len(start) - size : -4]
    return body + zlib.crc32(body).to_bytes(4, "little")


def check(name):
    texts, shapes, clades = [], collections.Counter(), collections.Counter()
    strays, without_strays = None, collections.Counter()
    for root in SAMPLES[name]():
        text, shape, groups = describe(root)
        texts.append(text)
        shapes[shape] += 1
        clades.update(groups)
        strays = strays or set(root.names[::7])
        left = (",".join(n for n in group.split(",") if n not in strays) for group in groups)
        without_strays.update(set(left) - {""})

    sample, packed = "".join(texts), pathlib.Path("packed")
    pathlib.Path("sample").write_text(sample)
    run("pack", "sample", "-o", packed)
    assert digest(packed) == TODAYS_DIGESTS[name], f"pack writes other bytes for {name}"

    version2 = pathlib.Path("version2")
    version2.write_bytes(version2_file(name, packed.read_bytes()))
    assert digest(version2) == VERSION2_DIGESTS[name], name

    version1 = [GOLDEN / f"version1_{name}.tpak"] if name in KEPT else []
    for file in [packed, version2, *version1]:
        assert run("unpack", file).decode() == sample, (name, file)
        assert counts("clades", file) == sorted(clades.items()), (name, file)
        options = [f"--without={stray}" for stray in strays]
        assert counts("clades", file, *options) == sorted(without_strays.items()), (name, file)
        assert counts("shapes", file) == sorted(shapes.items()), (name, file)


for name in SAMPLES:
    check(name)
