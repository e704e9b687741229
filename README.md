# treepack

Compresses large samples of evolutionary trees. It reads rooted Newick trees with integer branch
lengths, and stores each distinct clade (a group of species under one ancestor) once. Each tree is
coded as the clades dropped and added against a recent tree, and each length against the same
clade's past. The packed file gives exact clade counts without rebuilding a tree.

## Use

    stet build -o tmp/treepack

    $ tmp/treepack pack demo/lemurs.nwk -o tmp/lemurs.tpak
    4 trees, 5 species, 10 clades: 300 -> 118 bytes

    $ tmp/treepack unpack tmp/lemurs.tpak | head -n 2
    (Aye_aye:55,(((Indri:20,Sifaka:20):15,Ring_tail:35):3,Mouse_lemur:38):17);
    (Aye_aye:55,(((Indri:21,Sifaka:21):14,Ring_tail:35):3,Mouse_lemur:38):17);

    $ tmp/treepack clades tmp/lemurs.tpak | tail -n 2
    3	0.750000	Indri,Ring_tail,Sifaka
    1	0.250000	Indri,Mouse_lemur,Sifaka

    $ tmp/treepack shapes tmp/lemurs.tpak
    trees	frequency	shape
    3	0.750000	(Aye_aye,(((Indri,Sifaka),Ring_tail),Mouse_lemur));
    1	0.250000	(Aye_aye,(((Indri,Sifaka),Mouse_lemur),Ring_tail));

Each command reads a file or standard input, and writes to `-o FILE` or standard output. It exits
with 1 for a bad tree or a bad packed file, and with 2 for a wrong command line or a file that it
can't read or write.

Children come back ordered by the first of their species' names. Comments and the labels of
ancestors don't come back. [NOTES.md](NOTES.md) says just what's accepted, and the file format is
described from the top of [src/archive.stet](src/archive.stet).

## Size and speed

Both samples are made up by test/chain.py, and have 300,000 trees of 100 species, which is 663 MB of
text. These are the better times of a noisy four-core machine. No command took more than 360 MB.

| From one tree to the next | Packed | `xz`, in standard order | pack | unpack | clades |
|-|-:|-:|-:|-:|-:|
| one length changes, and at most one clade | 0.85 MB | 1.43 MB | 1.3 s | 0.5 s | under 0.01 s |
| every length changes, and a few clades | 81.5 MB | 134 MB | 2.1 s | 1.7 s | 0.04 s |

Memory grows with the distinct clades times the species, since each clade is a bitset: one tree of
100,000 species takes 3.6 GB. `pack` streams its input. The other commands hold the packed file in
memory, and `shapes` holds each distinct shape too.

## What's proved, and what's tested

Proved for every input:
- If a packed file opens, it's refused once any one of its bytes has changed.
- Given the costs of the recent trees, the lowest is chosen, and the latest of those that tie.
  Working out those costs is only tested.
- Merging a change into a reference's clades loses none that wasn't dropped, and makes none up.
  Finding the reference, and that the dropped clades are gone, are only tested.
- Any length can be recovered from its coded difference from any prediction.
- Updating the coder's odds never overflows, or makes an answer impossible.

Only tested, against slow and plain versions, and on 200,000 trees through the built program:
- Every tree comes back with the same groups and lengths, in the standard order.
- Each clade is stored once, and the counts of clades and shapes are exact.

Only tested, on smaller samples:
- Each tree uses the recent tree that needs the fewest changes.
- Reordering children changes no byte of the packed file.
- A refusal, a kill or a power cut leaves the output file whole, either old or new.
- A file that was forged to have a good checksum doesn't crash the program. It could still state
  wrong counts, or unpack to more text than fits in memory.

Checked at run time: the whole file's checksum, before any output, and that each decoded tree's
clades really nest.
