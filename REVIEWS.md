# Reviews

## 2027-01-08, of d4beae6
**No bug was found.**

### What was tried, on the built program
- About 2,400 random samples against a separate model in Python, for `unpack`, `shapes`, `clades` and
  `clades --without`, byte for byte. They mixed Newick and NEXUS, slow, dated and unrelated trees,
  missing species, odd names, 64-bit extremes, `--places`, and comments across the ends of blocks. A
  file and a pipe packed to the same bytes. So did another order of children, tried within one block.
- 155,000 trees with a few bytes spoiled, each after good copies of itself, against a separate parser.
  Each was refused or came back just as that parser said.
- `--without` on the pinned files of all three versions, and with names that are empty, look like
  options or aren't UTF-8.
- Files that were cut short, joined, forged, linked, or replaced or added to while in use. Also two
  saves at once, signals, a full disk, closed streams, and piping the program into itself.
- Trees of up to 100,000 species, a ladder of 20,000, names of 100 KB, a matrix of 300 MB, and a
  gigabyte with 1.6 million clades, on which `--without` took 2.5 s.

### For the owner to decide
The first four follow from limits that README.md or NOTES.md gives. The worst is first.

1. **A block that's passed over can swallow a `trees` block, with no warning.** A second `trees` block
   is meant to be refused, since trees could be lost. But this packs tree `a` alone, and exits with 0:

       #NEXUS
       begin trees; tree a=(A:1,B:1); end;
       begin notes; endblock;
       begin trees; tree b=(A:2,C:2); end;

   `endblock;` is standard NEXUS. Tree `b` is lost in the same way if it's between two blocks like
   `begin figtree; set a="Bob's"; end;`. If the only `trees` block is swallowed, the file is refused,
   but as having "no trees". Should `endblock;` end a block, or `begin` inside one be refused?
2. **`cat run.trees | treepack pack --places 0 -o run.trees` replaces the original,** and exits with 0.
   Its comments and its unrounded lengths are then gone. Should `pack` replace a file that isn't a
   packed one?
3. **Very large trees take gigabytes.** One tree of 100,000 species is 2 MB of text, and took 4.3 GB to
   pack and 5.4 GB for `--without`. A hundred unrelated trees of 10,000 species are 21 MB, and took
   3.1 GB and 6.5 s for `--without`. Nothing warns of that beforehand.
4. **Double quotes become part of a name.** `translate 1 "A", 2 "B_c";` gives the species `"A"` and
   `"B_c"`, with their quotes. `"A b"` is refused.
5. **The bound of a quarter doesn't hold if `--places` keeps more places than the sampler wrote.** I
   wrote 600 dated trees of 100 species and height 1 as MrBayes does, like `1.234568e-02`. They packed
   15% larger than level ones with `--places 8`, 27% with 9, and 49% with 12. A user who wants no digit
   rounded would choose that many. The tips are then more than "a few units" out of level, which is
   all that the ticket asked for, but README.md and NOTES.md name only coarse lengths as an exception.
