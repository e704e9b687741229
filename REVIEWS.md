# Reviews

## 2027-01-08, of d4beae6
**No bug was found.**

### What was tried, on the built program
- About 2,400 random samples against a separate model in Python, for `unpack`, `shapes`, `clades` and
  `clades --without`, byte for byte. They mixed Newick and NEXUS, slow, dated and unrelated trees,
  missing species, odd names, 64-bit extremes, `--places`, and comments across the ends of blocks. A
  file and a pipe packed to the same bytes. So did another order of children, tried within one block.
- 155,000 trees with a few bytes spoiled, each after good copies of itself, against a separate parser.
  Each was refused or came back just as that parser said.
- `--without` on the pinned files of all three versions, and with names that are empty, look like
  options or aren't UTF-8.
- Files that were cut short, joined, forged, linked, or replaced or added to while in use. Also two
  saves at once, signals, a full disk, closed streams, and piping the program into itself.
- Trees of up to 100,000 species, a ladder of 20,000, names of 100 KB, a matrix of 300 MB, and a
  gigabyte with 1.6 million clades, on which `--without` took 2.5 s.

### For the owner to decide
The first four follow from limits that README.md or NOTES.md gives. The worst is first.

1. **A block that's passed over can swallow a `trees` block, with no warning.** A second `trees` block
   is meant to be refused, since trees could be lost. But this packs tree `a` alone, and exits with 0:

       #NEXUS
       begin trees; tree a=(A:1,B:1); end;
       begin notes; endblock;
       begin trees; tree b=(A:2,C:2); end;

   `endblock;` is standard NEXUS. Tree `b` is lost in the same way if it's between two blocks like
   `begin figtree; set a="Bob's"; end;`. If the only `trees` block is swallowed, the file is refused,
   but as having "no trees". Should `endblock;` end a block, or `begin` inside one be refused?
2. **`cat run.trees | treepack pack --places 0 -o run.trees` replaces the original,** and exits with 0.
   Its comments and its unrounded lengths are then gone. Should `pack` replace a file that isn't a
   packed one?
3. **Very large trees take gigabytes.** One tree of 100,000 species is 2 MB of text, and took 4.3 GB to
   pack and 5.4 GB for `--without`. A hundred unrelated trees of 10,000 species are 21 MB, and took
   3.1 GB and 6.5 s for `--without`. Nothing warns of that beforehand.
4. **Double quotes become part of a name.** `translate 1 "A", 2 "B_c";` gives the species `"A"` and
   `"B_c"`, with their quotes. `"A b"` is refused.
5. **The bound of a quarter doesn't hold if `--places` keeps more places than the sampler wrote.** I
   wrote 600 dated trees of 100 species and height 1 as MrBayes does, like `1.234568e-02`. They packed
   15% larger than level ones with `--places 8`, 27% with 9, and 49% with 12. A user who wants no digit
   rounded would choose that many. The tips are then more than "a few units" out of level, which is
   all that the ticket asked for, but README.md and NOTES.md name only coarse lengths as an exception.

## 2027-01-08, of bb208dc
**One bug was found. It costs room, and loses no data.**

### Bug: a few repeated trees double the packed size of a dated sample
A search repeats a tree whenever it accepts no move between two samples. Here one tree in a hundred is
written twice:

    python3 test/chain.py 100 4000 dated > dated.nwk
    treepack pack dated.nwk -o a.tpak
    awk '{print} NR%100==0 {print}' dated.nwk | treepack pack -o b.tpak

**The right answer** is two files of nearly the same size. The 40 copies say nothing new, and version 1
took just 120 bytes for them. The other 4,000 trees are binary and level, with all their lengths new,
so NOTES.md and README.md both say that they're coded by their ages, "which are half as many".

**The program** wrote 1,143,841 bytes and then 2,251,553, which is what the sample takes when none of
its trees is level. The trees all come back. It's the same with `--places 0`, and on a gigabyte, which
goes from 103 MB to 206 MB. These also pack far larger than that rule gives:
- Repeating only trees 3, 10, 30, 100, 360 and 1,400 of dated.nwk gives 2,336,219 bytes.
- Adding 1 to one length in every hundredth tree, so that 99% are still level, gives 1,874,176 bytes.
- 10,000 level trees of 20 species and one shape take 599,114 bytes if every age is drawn again for each
  tree, but 1,013,558 if each has only a chance of 80% to be.

### What else was tried, on the built program
- 240 samples of 20 to 36 MiB against a separate model in Go, for all the commands, byte for byte, from
  a file and a pipe. Each kept switching among slow, dated, nearly level and undated trees, ancestors of
  many children and missing species.
- 40 more such samples that 8c2cb59 packed as version 1, with up to 120,000 clades and over 6 MB. Those
  are the sizes at which README.md says that none is pinned.
- A text file of 5 GB with a mistake on its last line, a packed file of 7 GB, and 4.3 billion trees.
- Series of trees around the quick scanner's limit of about 32,700 species, and ladders and stars of
  20,000 or more. The slowest was `pack` at 4 s for 100 MB.
- The bound of a quarter where 5% to 100% of the ages change in each tree. The worst was 11%.
- 1 to 256 cores, 12,000 runs on an overloaded machine, and valgrind's processor, which has no AVX-512.
- Named pipes, sockets, a terminal, streams that don't block or were partly read, odd file names and
  options, and runs that were cut off inside a tree and then resumed.

### For the owner to decide
Each follows from a rule in NOTES.md. The first two give misleading frequencies with exit 0.

1. **Unrooted trees with no `[&U]` are counted as rooted.** `(A:1,B:1,(C:1,D:1):1);` and
   `(C:1,D:1,(A:1,B:1):1);` are one unrooted tree, and `shapes` lists two. Plain Newick often has no
   mark. Should `pack` warn when every root has three children?
2. **A tree's weight is dropped as a comment.** Trees marked `[&W 0.99]` and `[&W 0.01]` each get a
   frequency of 0.500000, and the weights don't come back. Should such a tree be refused?
3. **`tree * NAME = …;` is refused,** with "expected '=' after the tree's label". The star is standard
   NEXUS for the default tree.
