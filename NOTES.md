# Notes

## Open questions
There are none.

## Rules that must always hold
1. Every tree comes back, in its place, with the same groups and the same branch lengths, and with
   each species under its own name, however long that is and whatever other names the sample has. With
   `--places`, each length comes back as exactly the decimal that I wrote, rounded once to those places.
2. The order in which I wrote a tree's children makes no difference to anything that comes out.
3. A NEXUS file gives the same trees, clades and shapes as those trees in Newick under their full
   names, however its table is numbered or ordered. No block that's passed over hides a `begin trees`
   from me.
4. Each distinct group of species is stored once.
5. No recent tree would have described a tree in fewer changes than the one that was used.
6. A clade's count is exactly the number of my trees that have it. Its frequency is that count over
   the total, to six places, with a half rounded up.
7. No row of `clades` names a species that I left out, and no group has two rows.
8. A tree that can't be stored, one that's weighted or marked as unrooted, an input with no trees and
   a damaged file are all refused, and cost me no file that I had.
9. `-o` never replaces my text with a packed file, or a packed file with text.
10. A file that an earlier version packed still opens.
11. Repeating a tenth of thousands of dated trees adds at most a quarter to their size.

## Other rules

### Trees
- An ancestor may have more than two children, but not just one, since one group would then have two
  lengths. The trees needn't all have the same species, and no tree may have a species twice.
- Every branch needs a length. The root's is optional, and kept. Without `--places`, a length is any
  signed 64-bit integer, and the refusal of a decimal mentions that option.
- With `--places`, a length may have a sign, a point and an exponent. The 64 bits that it has to fit
  are signed, and count its last place.
- Names are compared and ordered by their bytes, so `Z` comes before `a`, and `_` isn't a blank.
  A name can't be empty or have control characters. It's printed in quotes only if it needs them.
- A comment is ahead of a tree if it comes after the last semicolon. There it marks the tree as
  unrooted only if it's exactly `[&U]` or `[&u]`, and is a weight if it starts with `[&W` or `[&w` and
  a blank. Blanks around the weight don't matter. Inside a tree, or after the last one, these are
  ordinary comments, as `[&R]` is anywhere.
- `pack` stops at the first bad tree or NEXUS command, and gives its line, and its column in bytes.
  For a bad mark of either kind, that's the first one's `[`.
- An input has no trees if it's empty, or has only blanks, comments or a byte order mark, or is
  NEXUS with no `tree` command. `pack` then writes nothing, and for NEXUS gives the place where the
  file ends. A file of no trees that was packed earlier still opens.

### NEXUS
- The input is NEXUS if its first word, after any blanks and comments, is `#NEXUS` in any case, and a
  blank, a comment or the end follows that. Any other input is Newick.
- NEXUS is a series of blocks, each from `begin NAME;` to a command that's just `end;` or `endblock;`,
  with keywords in any case. The file may stop after any whole command. Text outside blocks and a
  second `trees` block are refused. A comment between blocks may hold anything.
- In a block that's passed over, a quote may run over several lines. The `begin trees` that gets such
  a block refused may be in any case, inside longer words, or in a block that never ends. The place
  given is that `begin`.
- The `trees` block has at most one `translate` of one or more pairs, then `tree LABEL = TREE;`
  commands, and nothing else. Keys, names and labels are written as names are, but `=` ends an
  unquoted label.
- With a table, a tip that's a key stands for that key's name, looked up once. Any other tip must be
  one of the table's names. A name that no tree uses isn't a species. A key or a name that the table
  has twice is refused at the second.

### What's printed
- `pack` counts as left out the comments in all of a NEXUS file, but not the labels of its trees.
- It says how many lengths rounding changed, if any. Dropping zeros or the sign of a zero isn't a
  change. `unpack` prints exactly N places, a digit before the point, and no minus on zero.
- The warning about unrooted trees is the summary's last line, and `pack` still exits with 0. No
  comment changes it, and a lone species has no children.
- A lone species counts as a clade, and so does a whole tree.
- `clades` lists the commonest first, then the largest, then by first name, and then by first
  appearance. `shapes` lists the commonest first, and then by first appearance.
- With `--without`, a clade with no species left has no row. A row's frequency is out of all the trees,
  even those with no species left. It's ordered by the species that are left, and first appears in
  the first tree that has any of its clades.
- The NAME after `--without` is the next argument, byte for byte, even if it starts with a dash. Of
  several names that no tree has, `clades` gives the first.

### The packed file
- `pack` writes version 4 of the format, or version 5 with `--places`.
- A tree's reference is the one that needs the fewest clades dropped plus added, and not the fewest
  bits, among the last 64 trees of its block. A tie goes to the later tree. A block starts with no
  references and no past lengths.
- Ages are stored where most lengths are new and a binary tree's tips are within a unit or so of level,
  or with `--places`, nearly level. No length is adjusted. Where most lengths are new, dated or not, a
  clade's past goes back only to the start of a run of about 40,000 branches.
- `clades` refuses as damaged a file that has clades but no trees.
- `unpack` only knows at the end that a file's counts are wrong, so it has printed the trees by then,
  though it leaves a file named by `-o` as it was.

### Files
- `pack` refuses a file that a sampler is adding to. `cat FILE | treepack pack` takes what's there,
  if that ends with a whole tree or NEXUS command.
- Ctrl-C leaves the unfinished output of `-o` beside the file, hidden, as `.NAME.….saving~`. The next
  save to that name removes it.
- A command exits with 2 if its output is its input file, whether by a name or by a redirection.
- `-o` exits with 2 if it names an ordinary file of the other kind, or one that it can't read. That
  comes before any fault in the input's trees, but after the refusal of an output that is the input
  file. The file is looked at again once the output is ready.
- A link to the file that standard output or standard error goes to, such as `/dev/stdout`, counts as
  that stream, so it's written whatever the file holds.
- `pack` won't write packed bytes to standard output, under any name, if that's a terminal. It
  doesn't recognize `/dev/tty`, or some other terminal that `-o` names.
