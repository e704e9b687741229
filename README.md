# treepack

Compresses large samples of evolutionary trees. It reads rooted Newick trees with integer branch
lengths, and stores each distinct clade (a group of species under one ancestor) once. Each tree is
coded as the clades dropped and added against a recent tree, and each length against the same
clade's past. Where all of a binary tree's tips are at the present, its lengths are coded as the ages
of its clades, which are half as many. The packed file gives exact clade counts without rebuilding a
tree.

## Use

    stet build -o tmp/treepack

    $ tmp/treepack pack demo/lemurs.nwk -o tmp/lemurs.tpak
    4 trees, 5 species, 10 clades: 300 -> 113 bytes

    $ tmp/treepack unpack tmp/lemurs.tpak | head -n 2
    (Aye_aye:55,(((Indri:20,Sifaka:20):15,Ring_tail:35):3,Mouse_lemur:38):17);
    (Aye_aye:55,(((Indri:21,Sifaka:21):14,Ring_tail:35):3,Mouse_lemur:38):17);

    $ tmp/treepack clades tmp/lemurs.tpak | tail -n 2
    3	0.750000	Indri,Ring_tail,Sifaka
    1	0.250000	Indri,Mouse_lemur,Sifaka

    $ tmp/treepack shapes tmp/lemurs.tpak
    trees	frequency	shape
    3	0.750000	(Aye_aye,(((Indri,Sifaka),Ring_tail),Mouse_lemur));
    1	0.250000	(Aye_aye,(((Indri,Sifaka),Mouse_lemur),Ring_tail));

Each command reads a file or standard input, and writes to `-o FILE` or standard output. It exits
with 1 for a bad tree or a bad packed file, and with 2 for a wrong command line or a file that it
can't read or write.

Children come back ordered by the first of their species' names. Comments and the labels of
ancestors don't come back. [NOTES.md](NOTES.md) says just what's accepted, and the file format is
described from the top of [src/archive.stet](src/archive.stet). `pack` writes version 2 of it, and
files of version 1 still open.

## Size and speed

These samples are made up, and each is about 1 GB of text:
- **slow** has 300,000 trees of 100 species. One length changes in each, and at most one clade.
- **dated** has 300,000 dated trees of 100 species. Every length is new, and a fifth of the clades vary.
- **wide** has 30,000 such trees of 1,000 species.

| | Packed | pack | unpack | clades | shapes | Most memory |
|-|-:|-:|-:|-:|-:|-:|
| slow | 1.1 MB | 0.09 s | 0.05 s | 2 ms | 0.03 s | 13 MB |
| dated | 81 MB | 0.32 s | 0.17 s | 5 ms | 0.12 s | 26 MB |
| wide | 82 MB | 0.35 s | 0.20 s | 7 ms | 0.11 s | 30 MB |

Those are the better times of a noisy four-core machine, with `pack` going from a file to a file, and
the others' output thrown away. Saving the unpacked text with `-o` takes 0.6 s, which is the disk's
limit. Packing from a pipe takes 0.6 s too, and 16 MB more for each core. test/chain.py makes similar
samples.

`pack` is quickest on binary trees with no blanks, quotes, comments or labels inside them. Every tree
takes at least three bits, even if it's the same as the last.

Memory grows with the distinct clades times the species, since each clade is a bitset, so 100,000
species take gigabytes. `shapes` also holds each distinct shape. A packed file is only held in memory
if it comes from a pipe.

## What's proved, and what's tested

Proved for every input:
- If a packed file's bytes pass their check, they fail it once any one of them has changed. Reading
  those bytes is only tested, and so is adding up the same checksum in parts, for a file over 1 MiB.
- Given the costs of the recent trees, the lowest is chosen, and the latest of those that tie.
  Working out those costs is only tested.
- Any length or age can be recovered from its coded difference from any prediction.
- Updating the odds that code the catalog never overflows, or makes an answer impossible.
- In a file of version 1, merging a change into a reference's clades loses none that wasn't dropped,
  and makes none up. In version 2 that's only tested.

Only tested, against slow and plain versions, and on 200,000 trees through the built program:
- Every tree comes back with the same groups and lengths, in the standard order.
- Each clade is stored once, and the counts of clades and shapes are exact.

Only tested, on smaller samples:
- The quick scanner reads a tree just as the plain parser does, or leaves it to that parser.
- Each tree uses the recent tree that needs the fewest changes.
- No byte of the packed file depends on the order of children, on the number of cores, or on whether
  the input is a pipe.
- A refusal, a kill or a power cut leaves the output file whole, either old or new.
- A file that was forged to have a good checksum doesn't crash the program. It could still state
  wrong counts, or unpack to more text than fits in memory.

Checked at run time: the whole file's checksum, before any output; that the file's size and time stay
the same while it's read; and that each decoded tree's clades really nest.
