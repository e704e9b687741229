# treepack

A search for an evolutionary tree leaves hundreds of thousands of candidate trees, each much like the
last. treepack packs such a sample into a small file, and gives every tree back with the same groups
and branch lengths. It also tells you exactly how many of the trees have each *clade*, which is a
group of species under one ancestor. It reads rooted trees in Newick or NEXUS.

## Using it

Build the program, pack a sample, and get its trees back:

    $ stet build -o tmp/treepack

    $ tmp/treepack pack demo/lemurs.nwk -o tmp/lemurs.tpak
    4 trees, 5 species, 10 clades: 300 -> 113 bytes

    $ tmp/treepack unpack tmp/lemurs.tpak | head -n 2
    (Aye_aye:55,(((Indri:20,Sifaka:20):15,Ring_tail:35):3,Mouse_lemur:38):17);
    (Aye_aye:55,(((Indri:21,Sifaka:21):14,Ring_tail:35):3,Mouse_lemur:38):17);

The trees come back as Newick, with children ordered by the first of their species' names.

### Counting clades and shapes

`clades` counts the trees that have each clade, and `shapes` counts those that have each shape.

    $ tmp/treepack clades tmp/lemurs.tpak | tail -n 2
    3	0.750000	Indri,Ring_tail,Sifaka
    1	0.250000	Indri,Mouse_lemur,Sifaka

    $ tmp/treepack shapes tmp/lemurs.tpak
    trees	frequency	shape
    3	0.750000	(Aye_aye,(((Indri,Sifaka),Ring_tail),Mouse_lemur));
    1	0.250000	(Aye_aye,(((Indri,Sifaka),Mouse_lemur),Ring_tail));

A species that wanders can hide how firm the rest of the tree is. `--without NAME` takes it out of
every clade. Give the option once for each species, with its full name and without Newick's quotes.
Clades that are then the same group share one row, which counts each tree once.

    $ tmp/treepack clades tmp/lemurs.tpak --without Mouse_lemur | head -n 3
    trees	frequency	clade
    4	1.000000	Aye_aye,Indri,Ring_tail,Sifaka
    4	1.000000	Indri,Ring_tail,Sifaka

### Packing a file from BEAST or MrBayes

Branch lengths have to be integers, unless you give `pack` the option `--places N`, for N from 0 to
18. It then rounds each length to N decimal places, and a half goes away from zero.

    $ tmp/treepack pack --places 2 demo/lemurs.trees -o tmp/beast.tpak
    2 trees, 3 species, 5 clades: 244 -> 79 bytes
    comments and labels of ancestors left out: 7
    lengths rounded: 3

    $ tmp/treepack unpack tmp/beast.tpak | head -n 1
    (Aye_aye:55.00,(Indri:20.15,Sifaka:20.15):34.86);

### Files and exit codes

Each command reads a file or standard input, and writes to `-o FILE` or standard output. `-o` won't
replace text with a packed file, or a packed file with text. Files that earlier versions packed still
open.

A command exits with 1 for a bad tree, bad NEXUS, an input with no trees or a bad packed file. It
exits with 2 for a wrong command line, a name after `--without` that no tree has, a file that it can't
read, write or replace, or an input that changes while it's read.

[NOTES.md](NOTES.md) has the finer rules, and [src/archive.stet](src/archive.stet) describes the
packed file.

## Size and speed

treepack stores each distinct clade once. It describes each tree by the clades that it drops and adds
against a recent tree, and predicts each length from the same clade's past. A *dated* tree has all
its tips at the present, so the ages of its ancestors are stored instead, and they're half as many.

Each of these made-up samples is about 1 GB of text. test/chain.py and test/beast.py make similar ones.

| Sample | Packed | pack | unpack | clades | shapes | Most memory |
|-|-:|-:|-:|-:|-:|-:|
| 300,000 trees of 100 species, each with one new length and at most one new clade | 1.1 MB | 0.09 s | 0.05 s | 2 ms | 0.03 s | 13 MB |
| 300,000 dated trees of 100 species, with all lengths new and a fifth of the clades varying | 81 MB | 0.32 s | 0.17 s | 5 ms | 0.12 s | 26 MB |
| 30,000 such trees of 1,000 species | 82 MB | 0.35 s | 0.20 s | 7 ms | 0.11 s | 30 MB |

Those are the better times of a noisy four-core machine, with `pack` going from a file to a file and
the other commands' output thrown away. Packing from a pipe takes 0.6 s, and so does saving the
unpacked text. `clades --without` takes under 0.1 s. A gigabyte of BEAST's output packs with
`--places 6` in 1.5 s and 13 MB, or 1.9 s and 77 MB from a pipe, and unpacks in 0.5 s.

## What's proved, and what's only tested

No one proof runs from the text that you pack to the text that comes back. The steps below are proved
for every input, in calls that don't panic. Reading the text, passing one step's answers to the next,
laying them out in the file, and ordering and printing the output are only tested.

A *block* is the trees in about 16 MiB of input, and the *catalog* is the packed file's list of clades.

### Proved

- **A packed file with a wrong checksum is refused** before anything is printed, so long as nobody is
  writing to it. A file with the right header and checksum passes that check, and fails it once any one
  byte has changed. Wider damage is only tested.
- **Each clade is stored once,** and an ancestor's clade has just its children's species. The caches of
  earlier clades are only tested, and so is refusing a tree that has a species twice.
- **A block's counts are exact,** given the clades that come and go between its trees, and each is
  added to the catalog once. Finding what comes and goes, and adding each count to the right clade,
  are only tested.
- **`--without` takes out just those species,** and makes each group once. Given the clades that come
  and go, a block counts a group once in each tree that has it. Finding the species by name, matching
  clades with groups, adding up the blocks and choosing the rows are only tested.
- **A frequency is the nearest millionth,** with a half rounded up.
- **A decimal length is rounded exactly,** however many digits it has. It's refused just when it doesn't
  fit in 64 bits, and reported as rounded just when it changed. Finding where the point falls, and the
  total of rounded lengths, are only tested.
- **A NEXUS table gives each tip its own name.** A tip that isn't in the table is refused, and so is a
  key or a name that's there twice. That every block uses the file's table is only tested.
- **The cache of names never takes one name for another.** That the right species is put in it is only
  tested.
- **Each tree is coded against the recent tree that needs the fewest changes,** and applying those
  changes gives its clades. Finding how a tree differs from the last is only tested.
- **Each bit, number and set comes back** if it's read in the way that it was written, in a block, in
  the catalog and in a file of version 1. That the reader accepts the end of the data is only tested.
- **A length or an age comes back from its difference from a prediction.** That `pack` and `unpack` make
  the same predictions is only tested.
- **A dated binary tree's ages give back each length but the root's.** If its tips are only nearly level,
  the ages fix those lengths together with a correction for each ancestor. Reading ancestors after
  their children, rebuilding the same shape with each age in its place, the root's length, choosing
  which trees to code this way, and storing and applying the corrections are only tested.
- **In a file of version 1, a tree's changes lose no clade that wasn't dropped,** and make none up. That
  the dropped ones do go is only tested.

### Checked as the program runs

- `pack` checks each block's counts against a 32-bit fingerprint of the clades that it read. If a bug
  makes them differ, it panics and replaces no file.
- `unpack`, `shapes` and `clades --without` refuse a file whose counts aren't those of its trees.
- A command stops if its input file's size or time has changed after any read.
- The clades of each printed tree or shape have to nest, and no clade may be in the catalog twice.

### Only tested

- Every tree comes back with the same groups, names and lengths, and every row of `clades` and `shapes`
  has its exact count. That's compared with slow, plain models, on small samples and on 200,000 trees
  or more. Rounding is compared with Python's decimals on 4,000 trees like BEAST's.
- A NEXUS file gives the same answers as its trees do in Newick. A spoiled one gives the same trees or
  the same refusal wherever it's cut into blocks, and a block that starts `begin trees;` is never
  skipped.
- The quick scanner for plain Newick reads a tree just as the full parser does, or leaves it to that
  parser. The recent tree that a file names is the one that trying them all would choose.
- No packed byte depends on the order of children, the number of cores or whether the input is a pipe.
- Weighted trees, trees marked as unrooted, inputs with no trees and unknown species are refused, and
  nothing is written.
- A refusal, a kill or a power cut leaves the output file whole, either old or new. No command writes
  to its own input or replaces a file of the other kind, and no answer mixes two versions of an input.
- A file that was forged to have a good checksum doesn't make the program panic.
- The bounds on size that are given below hold on the samples that were tried. None is proved.
- Saved files of all five versions of the format still give their trees. Those of versions 1 and 2 have
  up to three blocks and 1,130 species. Version 2 is also tried with 87,000 clades and at over 1 MiB,
  but version 1 isn't.
- `pack` still writes the same bytes for one small sample and four large ones.

Times and memory were measured by hand.

## Limits

### What can be packed

- Comments and the labels of trees and ancestors don't come back.
- A tree that has `[&U]` or `[&u]` ahead of it is refused as unrooted. Unrooted trees with no mark are
  packed as rooted, so one of them can count as several shapes. `pack` warns of that only if every
  root has three or more children, and then it does so even after `[&R]`.
- A tree with a weight ahead of it, such as `[&W 0.99]`, is refused unless the weight is written as
  `1`, or as `1.` and any zeros. So `[&W 1/1]` and `[&W 1e0]` are refused too. `[&W=0.5]`, which has no
  blank, and a weight inside a tree are ordinary comments.
- Comments don't nest, so one ends at its first `]`. Only `'` quotes, so an apostrophe opens a quote
  even inside double quotes, and `"A"` isn't the species `A`.
- NEXUS's default tree, written `tree * NAME = …;`, is refused.
- NEXUS blocks other than `trees` are passed over. One is refused if it holds `begin`, blanks and
  `trees`, even in a quote or a comment, since a missing end or a stray apostrophe may have drawn your
  trees into it. It isn't refused for `begin 'trees'` or `begin [note] trees`, so a trees block that
  starts in that way can still be missed.

### Keeping your files safe

- Any file that starts with `TPAK` counts as packed, so `pack -o` may replace text that starts that
  way. Text may replace text, and either kind may replace an empty file.
- Nothing guards against the shell's `>`, or a file that's written in the instant before it's replaced.
- A command can't tell that its output is its input if the input comes through a pipe. Nor can it tell
  that the input has changed if that's a pipe, or standard input that was already partly read.
- Damage to more than one byte gets past the checksum about once in four billion times.
- A forged file can take more memory than there is, even to open. It can also give plain `clades` wrong
  counts, since that command reads no trees. Run `shapes` to confirm the counts.

### Packed size

- Every tree takes at least three bits, even if it's the same as the last.
- Rounding puts a dated tree's tips out of level, which costs about 1.3 bits for each ancestor. In
  whole years that's 6% more, or 20% if every length is up to four units out. The bound is a quarter,
  with two exceptions, in which the lengths are still exact. Very coarse lengths, where a level sample
  would take under about 5 bits for each ancestor, have cost 30%. Keeping more places than the sampler
  wrote has cost 49%.
- Thousands of dated trees whose ages are all new grow by at most a quarter, with or without
  `--places`, if up to a tenth are written twice, if one in a hundred has a length raised by 1, or if
  each age has only some chance of changing. For 4,000 trees of 100 species, repeating a tenth adds 1%.
- That bound is for binary trees of the same species. After a tree that isn't like that, or is far out
  of level, up to about 40,000 branches are stored as lengths and not as ages.
- An odd tree adds two bits to each later tree of its block. That can be over a quarter where a tree
  takes only about a byte, as with two species whose age varies by a few units.

### Time and memory

- Memory grows with the distinct clades times the species, so 100,000 species take gigabytes, and
  nothing warns of it. 5,000 trees of 20 tips with no name in common are 2 MB of text, and take 4 GB
  and 13 s to pack. One tree of that many species takes as much.
- `shapes` also holds each distinct shape, and `clades --without` holds a second copy of each group.
- `clades --without` has to read every tree's shape. It takes 0.3 s on the samples above if they're in
  version 1, and 2 s on a gigabyte of trees of four species. A million unrelated trees of 100 species
  take 8 s and 800 MB, or 20 s in version 1.
- A packed file that comes from a pipe is held in memory. Packing from a pipe takes 16 MB more for
  each core.
- `pack` is quickest on binary Newick trees with integer lengths and no blanks, quotes, comments or
  labels. A gigabyte of NEXUS whose branches are much shorter than BEAST's takes 3 to 5 s.
- Each NEXUS command is held whole while it's read, even a large matrix that's passed over. Passing over
  a block is several times slower if it's full of the letter b.
