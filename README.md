# treepack

Compresses large samples of evolutionary trees. It reads rooted trees in Newick or NEXUS, and stores
each distinct clade (a group of species under one ancestor) once. Each tree is coded as the clades
dropped and added against a recent tree, and each length against the same clade's past. Where all of a
binary tree's tips are at the present, its lengths are coded as the ages of its clades, which are half
as many. The packed file gives exact clade counts without rebuilding a tree.

## Use

    stet build -o tmp/treepack

    $ tmp/treepack pack demo/lemurs.nwk -o tmp/lemurs.tpak
    4 trees, 5 species, 10 clades: 300 -> 113 bytes

    $ tmp/treepack unpack tmp/lemurs.tpak | head -n 2
    (Aye_aye:55,(((Indri:20,Sifaka:20):15,Ring_tail:35):3,Mouse_lemur:38):17);
    (Aye_aye:55,(((Indri:21,Sifaka:21):14,Ring_tail:35):3,Mouse_lemur:38):17);

    $ tmp/treepack clades tmp/lemurs.tpak | tail -n 2
    3	0.750000	Indri,Ring_tail,Sifaka
    1	0.250000	Indri,Mouse_lemur,Sifaka

    $ tmp/treepack shapes tmp/lemurs.tpak
    trees	frequency	shape
    3	0.750000	(Aye_aye,(((Indri,Sifaka),Ring_tail),Mouse_lemur));
    1	0.250000	(Aye_aye,(((Indri,Sifaka),Mouse_lemur),Ring_tail));

`clades --without NAME` takes a species out of every clade, so that a wanderer or an outgroup doesn't
hide how firm the rest is. Give it once for each species, by its full name and without Newick's
quotes. Clades that are then the same group are one row, which counts each tree once:

    $ tmp/treepack clades tmp/lemurs.tpak --without Mouse_lemur | head -n 3
    trees	frequency	clade
    4	1.000000	Aye_aye,Indri,Ring_tail,Sifaka
    4	1.000000	Indri,Ring_tail,Sifaka

Branch lengths are integers, unless `pack` is given `--places N`, for N from 0 to 18. It then takes
decimals, and rounds each to N places, with a half going away from zero. So a file from BEAST or
MrBayes is packed as it comes, and comes back as Newick, under the species' full names:

    $ tmp/treepack pack --places 2 demo/lemurs.trees -o tmp/beast.tpak
    2 trees, 3 species, 5 clades: 244 -> 79 bytes
    comments and labels of ancestors left out: 7
    lengths rounded: 3

    $ tmp/treepack unpack tmp/beast.tpak | head -n 1
    (Aye_aye:55.00,(Indri:20.15,Sifaka:20.15):34.86);

Each command reads a file or standard input, and writes to `-o FILE` or standard output. It exits with
1 for a bad tree, bad NEXUS, an input with no trees or a bad packed file, and with 2 for a wrong
command line, a name after `--without` that no tree has, a file that it can't read or write, or an
input that changes while it's read. A tree that's marked as unrooted, by `[&U]` or `[&u]` ahead of it,
is a bad tree. So is one with a weight there, such as `[&W 0.99]`, unless that's written as `1`, or as
`1.` and zeros. So `[&W 1/1]` and `[&W 1e0]` are refused too, while `[&W=0.5]`, which has no blank, and
a weight inside a tree are ordinary comments.

Unrooted trees often have no mark. They're packed as rooted, so one of them can count as several
shapes. If every root has three or more children, `pack` ends its summary by asking whether the trees
are unrooted, even after `[&R]`. It doesn't if even one root has fewer.

`pack -o` won't replace a file that isn't a packed one, and the other commands' `-o` won't replace one
that is. They exit with 2, and leave it as it was. Either may replace an empty file. A file counts as
packed if it starts with `TPAK`, so text that starts that way isn't safe from `pack`. Text may still
replace text, and nothing here guards against the shell's `>`, or a file that's written in the instant
before it's replaced.

In NEXUS as in Newick, comments don't nest, so one ends at its first `]`. Only `'` quotes, so an
apostrophe opens a quote even inside double quotes, and double quotes are part of a name: `"A"` isn't
the species `A`. A default tree, written `tree * NAME = …;`, is refused.

A NEXUS block ends at `end;` or `endblock;`. One that's passed over is refused if it holds `begin`,
blanks and `trees`, since a missing end or a stray apostrophe may have drawn your trees into it. So is
one that only mentions those words in a quote or a comment. It isn't refused for `begin 'trees'`, or
for a comment between the two words, so a trees block that starts in that way can still be missed.

Children come back ordered by the first of their species' names. Comments and the labels of trees and
ancestors don't come back. [NOTES.md](NOTES.md) says just what's accepted, and the file format is
described from the top of [src/archive.stet](src/archive.stet). `pack` writes version 4 of it, or
version 5 with `--places`, and files of all earlier versions still open.

## Size and speed

These samples are made up, and each is about 1 GB of text:
- **slow** has 300,000 trees of 100 species. One length changes in each, and at most one clade.
- **dated** has 300,000 dated trees of 100 species. Every length is new, and a fifth of the clades vary.
- **wide** has 30,000 such trees of 1,000 species.

| | Packed | pack | unpack | clades | shapes | Most memory |
|-|-:|-:|-:|-:|-:|-:|
| slow | 1.1 MB | 0.09 s | 0.05 s | 2 ms | 0.03 s | 13 MB |
| dated | 81 MB | 0.32 s | 0.17 s | 5 ms | 0.12 s | 26 MB |
| wide | 82 MB | 0.35 s | 0.20 s | 7 ms | 0.11 s | 30 MB |

Those are the better times of a noisy four-core machine, with `pack` going from a file to a file, and
the others' output thrown away. Saving the unpacked text with `-o` takes 0.6 s, which is the disk's
limit. Packing from a pipe takes 0.6 s too, and 16 MB more for each core. test/chain.py makes similar
samples.

`clades --without` has to read every tree's shape. It takes under 0.1 s on samples like those, or
0.3 s if they're in version 1, and 2 s on a gigabyte of trees of four species. A million unrelated trees
of 100 species, with two million clades, take 8 s and 800 MB, or 20 s in version 1. It holds a second
bitset for each group.

`pack` is quickest on binary Newick trees with integer lengths, and no blanks, quotes, comments or
labels inside them. Every tree takes at least three bits, even if it's the same as the last.

A gigabyte of BEAST's output (108,000 trees of 100 species, with a comment on every branch) packs with
`--places 6` in 1.5 s and 13 MB from a file, or 1.9 s and 77 MB from a pipe. It unpacks in 0.5 s. A
gigabyte of much shorter branches takes 3 to 5 s. test/beast.py makes the first kind. Each NEXUS
command is held whole while it's read, even one that's passed over, such as a large matrix.

With `--places`, a dated tree whose tips were put out of level by rounding costs about 1.3 bits more
for each ancestor than a level one. In whole years that's 6% more, or 20% if every length is up to
four units out. The bound is a quarter, but it isn't meant for very coarse lengths, where a level
sample would take under about 5 bits for each ancestor. That happens when so few places are kept that
a branch is just a few units long, and it has cost 30%. Nor does the bound cover keeping more places
than the sampler wrote, which has cost 49%. The lengths are still exact.

Thousands of dated trees grow by at most a quarter if up to a tenth are written twice, if one in a
hundred has a length raised by 1, or if each age has only some chance of changing. For 4,000 trees of
100 species, repeating a tenth adds 1%. That bound has limits:
- It's for binary trees of the same species, with all their tips at the present. A tree that isn't like
  that, or is far out of level, has the rest of its run of about 40,000 branches coded by lengths.
- An odd tree adds two bits to each later tree of its block. That can be over a quarter where a tree
  takes only about a byte, as with two species whose age varies by a few units.

Memory grows with the distinct clades times the species, since each clade is a bitset, so 100,000
species take gigabytes: 5,000 trees of 20 tips, with no name in common, are 2 MB of text, and take
4 GB and 13 s to pack. One tree of that many species takes as much, and nothing warns of it. `shapes`
also holds each distinct shape. A packed file is only held in memory if it comes from a pipe.

## What's proved, and what's tested

No one proof runs from the text that's packed to the text that comes back. The steps below are proved
for every input, in calls that don't panic. For all of them, these are only tested: reading the text,
passing one step's answers to the next, laying them out in the packed file, and ordering and printing
the output.

A *block* is the trees in about 16 MiB of input, and the *catalog* is the packed file's list of clades.

### Proved
**A file with a wrong checksum is refused.** `unpack`, `clades` and `shapes` start only once the
checksum has passed, for a file of any size that nobody is writing to. A file with the right header
and checksum passes, and fails once any one byte has changed. Wider damage, such as a file cut short,
is only tested, and gets past a 32-bit checksum about once in four billion times.

**Each clade is stored once.** A catalog never has two clades with the same species. When clades are
joined under an ancestor, the result has just their species, and no other clade changes. The caches
of earlier joins are only tested, and so is refusing just the trees that have a species twice.

**Within a block, the counts are exact.** Given the clades that come and go from one tree to the next,
each clade is counted in just the trees that have it. Each of a block's counts is then added to the
catalog once. Finding what comes and goes, and adding each count to the right clade, are only tested.

**`--without` takes out just those species, and makes each group once.** Each clade becomes the group
of its other species, and no two groups are the same. Given the clades that come and go, a block
counts a group once in each tree that has any of its clades, and in no other. Finding the species by
name, matching a block's clades with their groups, adding up the blocks, and choosing which groups
get a row are only tested.

**A frequency is rounded exactly.** For any count out of any number of trees, it's the nearest
millionth, with a half rounded up.

**A decimal length is rounded exactly.** However many digits it has, it goes to the nearest value
with the places that you asked for, and a half goes away from zero. It's refused just when that
doesn't fit in 64 bits, and reported as rounded just when its value changed. Working out where the
point falls, from the text and `--places`, is only tested, and so is the total of rounded lengths.

**A NEXUS table gives each tip its own name.** A tip that's a key gets that key's name, which isn't
looked up again. Any other tip is kept if it's one of the table's names or there's no table, and is
otherwise refused. A pair is refused just when the table already has its key or its name. That every
block uses the file's table is only tested.

**The cache of names never takes one name for another.** `pack` reads plain Newick with a quick
scanner, which keeps such a cache. A lookup gives only what was stored under exactly that name, or
else nothing, and no name that needs quotes is stored. Storing the right species is only tested.

**Each tree is coded against the recent tree that needs the fewest changes.** That counts clades
dropped and added, and not bytes. None of the last 64 trees of its block needs fewer, and a tie goes
to the later tree. Applying the changes gives the tree's clades, and alters no other recent tree. All
of that starts from the clades in which a tree differs from the last, and finding those is only tested.

**What's coded comes back,** in each of these steps:
- Each bit, number and set in a block comes back, if it's read in the way that it was written. That
  the reader then accepts the end of the data is only tested.
- So does each choice and number in the catalog and in files of version 1, which use a range coder.
  Updating that coder's odds never overflows, or makes an answer impossible.
- A length or an age comes back from its difference from a prediction, one at a time or a whole tree's
  at once. That `pack` and `unpack` make the same predictions is only tested, also for ages that are
  predicted to stay as they were.
- If a binary tree's tips are level, the ages of its ancestors give back each length but the root's,
  however large. If they're only nearly level, the ages fix those lengths together with the *slacks*,
  which say how far out of level each ancestor is. Both suppose that each ancestor is read after its
  children, and that the tree is rebuilt with the same shape and each age at its own clade. That's
  only tested, as are the root's length, choosing which trees to code this way, and storing the slacks
  and putting them back.
- In a file of version 1, applying a tree's changes loses no clade that wasn't dropped, and makes none
  up. That the dropped ones do go is only tested.

### Checked at run time
- `pack` sets each block's counts against a 32-bit fingerprint of the clades that it read. If they
  differ, which takes a bug, it panics and replaces no file.
- `unpack`, `shapes` and `clades --without` count every clade in the trees, and refuse a file whose
  catalog has other counts. Plain `clades` reads no trees, so it doesn't. Run `shapes` to confirm its
  counts.
- The input file's size and time are compared after each read, and a command stops if they've changed.
- The clades of each tree or shape that's printed really nest, and no clade is in the catalog twice.

### Only tested
Against slow and plain versions, and on 200,000 trees through the built program:
- Every tree comes back with the same groups and lengths, in the standard order.
- `clades` and `shapes` list each clade or shape once, with its exact count.
- `clades --without` lists each group once, with its exact count and in its place. That's on 360,000
  trees, and on small samples in versions 1 and 2.

Against Python's decimals, on 4,000 trees like BEAST's through the built program:
- Each length comes back rounded once, from a file or a pipe. On 12,000, rounding's unlevel tips add at
  most a tenth to the size. A gigabyte packs from a pipe, and its time and memory were measured by hand.

On thousands of dated trees through the built program, and on smaller drawn samples:
- Repeats, raised lengths and ages that only sometimes change add at most a quarter, with or without
  `--places`, and the trees come back. No bound on size is proved.

Against what earlier builds wrote:
- Files of versions 1 and 2 still give their trees and counts, including ones of three blocks and of
  1,130 species. So do files of version 2 with 87,000 clades, and of over 1 MiB. No file of version 1
  is pinned at those last two sizes.
- A file of no trees, of version 1 or 2, still opens.
- One small file each of versions 3, 4 and 5 still gives its trees, and `pack` still writes the same
  bytes for those of versions 4 and 5.

On smaller samples:
- A NEXUS file gives the same trees, clades and shapes as those trees in Newick, however its table is
  numbered or ordered. A spoiled one gives the same trees or the same refusal, wherever its blocks are
  cut, from a file or a pipe.
- Whatever ends are missing and whatever quotes are stray, a block that starts `begin trees;` is read,
  or else the file is refused.
- Decimals of every form are rounded as long division rounds them.
- Every species comes back under its own name, among names of 1 to 70 bytes that begin one another,
  differ in one byte or need quotes.
- An input with no trees, or with a tree that's weighted or marked as unrooted, is refused, from a file
  or a pipe, and the output file stays as it was or isn't made.
- A name after `--without` that no tree has is refused, and nothing is written.
- The quick scanner reads a tree just as the plain parser does, or leaves it to that parser.
- The reference that a packed file names for each tree is the one that trying all 64 would choose.
- No byte of the packed file depends on the order of children, on the number of cores, or on whether
  the input is a pipe.
- A write to the input file, at any moment, never gives an answer that mixes its two versions.
- A refusal, a kill or a power cut leaves the output file whole, either old or new.
- No command writes to its own input file, by a name, a link or a redirection.
- `-o` replaces text only with text, and a packed file only with a packed file.
- A file that was forged to have a good checksum doesn't make the program panic. It could still give
  `clades` wrong counts, or take more memory than there is, even to open.
