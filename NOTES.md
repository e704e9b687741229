# Notes

## Open questions
There are none.

## Rules that must always hold
1. Every tree comes back, in its place, with the same groups and the same branch lengths, and with
   each species under its own name, however long that is and whatever other names the sample has. With
   `--places`, each length comes back as exactly the decimal that I wrote, rounded once to those places.
2. The order in which I wrote a tree's children makes no difference to anything that comes out.
3. A NEXUS file gives the same trees, clades and shapes as those trees in Newick under their full
   names, however its table is numbered or ordered. No block that's passed over hides a `begin trees`
   from me.
4. Each distinct group of species is stored once.
5. No recent tree would have described a tree in fewer changes than the one that was used.
6. A clade's count is exactly the number of my trees that have it. Its frequency is that count over
   the total, to six places, with a half rounded up.
7. No row of `clades` names a species that I left out, and no group has two rows.
8. A tree that can't be stored, one that's weighted or marked as unrooted, an input with no trees and
   a damaged file are all refused, and cost me no file that I had.
9. `-o` never replaces my text with a packed file, or a packed file with text.
10. A file that an earlier version packed still opens.
11. Repeating a tenth of thousands of dated trees adds at most a quarter to their size.

## Other rules
- The input is NEXUS if its first word, after any blanks and comments, is `#NEXUS` in any case, and a
  blank, a comment or the end follows that. Any other input is Newick.
- NEXUS is a series of blocks, each from `begin NAME;` to `end;` or `endblock;`, with keywords in any
  case. The file may stop after any whole command. Text outside blocks and a second `trees` block are
  refused.
- A block other than `trees` is passed over, up to a command that's just `end;` or `endblock;`. A quote
  in it may run over several lines.
- Such a block is refused if it has `begin`, one or more blanks and `trees`, in any case, anywhere
  after its own `begin`. That's so in a quote, a comment or longer words, and in one that never ends.
  The place given is that `begin`. A comment between blocks may hold anything.
- The `trees` block has at most one `translate` of one or more pairs, then `tree LABEL = TREE;`
  commands, and nothing else. Keys, names and labels are written as names are, but `=` ends an
  unquoted label.
- With a table, a tip that's a key stands for that key's name, looked up once. Any other tip must be
  one of the table's names. A name that no tree uses isn't a species. A table with a key or a name
  twice is refused, at the second.
- An ancestor with only one child is refused, since one group would have two lengths.
- `pack` says how many comments and labels of ancestors it left out. That counts the comments in all of
  a NEXUS file, but not the labels of its trees.
- Every branch needs a length. The root's is optional, and kept. Without `--places`, it's any signed
  64-bit integer, and the refusal of a decimal mentions that option.
- With `pack --places N`, for N from 0 to 18, a length is a decimal with an optional sign, point and
  exponent, of any number of digits. It's rounded to N places, with a half going away from zero, and
  must then be a signed 64-bit integer when counted in its last place.
- `pack` says how many lengths rounding changed, if any. Dropping zeros or the sign of a zero isn't a
  change. `unpack` prints exactly N places, a digit before the point, and no minus on zero.
- An ancestor may have more than two children, and the trees needn't all have the same species. No
  tree may have a species twice.
- An input has no trees if it's empty, or has only blanks, comments or a byte order mark, or is
  NEXUS with no `tree` command. `pack` then writes nothing, and for NEXUS gives the place where the
  file ends. A file of no trees that was packed earlier still opens.
- A tree is marked as unrooted if any comment ahead of it, since the last semicolon, is exactly
  `[&U]` or `[&u]`. It's a bad tree, whose place is the first such comment's `[`. Inside a tree, or
  after the last one, that's an ordinary comment, as `[&R]` is anywhere.
- A comment in any such place is a weight if it starts with `[&W` or `[&w` and a blank. If the rest,
  less the blanks around it, is `1`, or `1.` and any number of zeros or none, it's an ordinary comment.
  Any other weight makes a bad tree. Of several bad marks of either kind, the first is reported.
- If every tree's root has three or more children, `pack` packs them as rooted, exits with 0, and adds
  a last line to its summary that asks whether they're unrooted. No comment changes that. A lone
  species has no children.
- Names are compared and ordered by their bytes, so `Z` comes before `a`, and `_` isn't a blank.
  A name can't be empty or have control characters. It's printed in quotes only if it needs them.
- A lone species counts as a clade, and so does a whole tree.
- A tree's reference is the one that needs the fewest clades dropped plus added, and not the fewest
  bits, among the last 64 trees of its block. A tie goes to the later tree. A block is the trees in
  about 16 MiB of input, and starts with no references and no past lengths.
- Where most lengths are new and a binary tree's tips are all level, each clade's age is predicted
  from its earlier ages, and the lengths follow. Where most lengths are new, dated or not, a clade's
  past goes back only to the start of a run of about 40,000 branches.
- With `--places`, ages are predicted where the tips are only nearly level too. Such a sample packs at
  most a quarter larger than if they were level, within the limits that README.md gives. Without it,
  they're predicted where the tips are within a unit or so of level. No length is adjusted.
- With or without `--places`, thousands of dated trees whose ages are all new grow by at most a quarter
  if up to one in ten is written twice, anywhere, or one in a hundred has a length raised by 1, or each
  age has only some chance of changing. README.md gives the limits of that.
- Plain `clades` reads only the catalog, so it doesn't check its counts against the trees. It refuses as
  damaged a file that has clades but no trees.
- `clades --without NAME` takes that species out of every clade, and may be given for several. Clades
  that are then the same group are one row, and a clade with no species left has none.
- Such a row counts the trees that have any of its clades, each tree once. Its frequency is out of all
  the trees, even those with no species left. It's ordered by the species that are left, and first
  appears in the first tree that has it.
- NAME is the next argument, byte for byte and without Newick's quotes, even if it starts with a dash.
  If no tree has that species, `clades` exits with 2, gives the first such name, and writes nothing.
- `clades` lists the commonest first, then the largest, then by first name, and then by first
  appearance. `shapes` lists the commonest first, and then by first appearance.
- `pack` stops at the first bad tree or NEXUS command, and gives its line, and its column in bytes.
- `unpack`, `shapes` and `clades --without` exit with 1 if a file's counts aren't those of its trees.
  `unpack` only knows at the end, so it has printed the trees by then, though it leaves a file named by
  `-o` as it was.
- If a command's input file is written to while it's being read, the command exits with 2. That goes
  by the file's size and time, and can't cover a pipe, or standard input that was already partly read.
- So `pack` refuses a file that a sampler is adding to. `cat FILE | treepack pack` takes what's there,
  if that ends with a whole tree or NEXUS command.
- `-o` replaces a file whole or not at all. Ctrl-C leaves the unfinished output beside it, hidden, as
  `.NAME.….saving~`. The next save to that name removes it.
- A command exits with 2 if its output is its input file, whether by a name or by a redirection. It
  can't tell if the file comes through a pipe, and the shell's `>` has emptied it by then.
- `-o` exits with 2 if it names an ordinary file that isn't empty and is of the other kind, or that it
  can't read. That comes before any fault in the input's trees, but after the refusal of an output that
  is the input file. The file is looked at again once the output is ready.
- A link to the file that standard output or standard error goes to, such as `/dev/stdout`, counts as
  that stream, so it's written whatever the file holds.
- `pack` won't write packed bytes to standard output, under any name, if that's a terminal. It
  doesn't recognize `/dev/tty`, or some other terminal that `-o` names.
