#!/bin/sh
# Runs the built program through real pipes and files.
set -e

printf '(c:4,(b:2,a:1):3);\n' > in
printf '((a:1,b:2):3,c:4);\n' > expected
cat in | "$PROGRAM" pack | "$PROGRAM" unpack - | cmp - expected

# A pipe whose writer died early gives no trees at all.
code=0
"$PROGRAM" pack in | head -c 30 | "$PROGRAM" unpack > out || code=$?
test "$code" = 1
test ! -s out

# One whose writer wrote nothing doesn't replace a packed file.
"$PROGRAM" pack in -o packed
code=0
true | "$PROGRAM" pack -o packed || code=$?
test "$code" = 1
"$PROGRAM" unpack packed | cmp - expected

# An input that comes by redirection isn't overwritten either.
"$PROGRAM" pack in -o packed
code=0
"$PROGRAM" clades -o packed < packed || code=$?
test "$code" = 2
"$PROGRAM" unpack < packed | cmp - expected

# A redirected input is read whole even if the output already exists.
"$PROGRAM" pack -o packed < in
"$PROGRAM" unpack -o out < packed
cmp out expected

# Nor is one whose first line has been passed over, or one that's standard output too.
printf 'a header\n(a:1,b:2);\n' > headed
cp headed kept
code=0
(read -r _; "$PROGRAM" pack -o headed) < headed || code=$?
test "$code" = 2
cmp headed kept
cp packed kept
code=0
"$PROGRAM" unpack packed >> packed || code=$?
test "$code" = 2
cmp packed kept

# A species can be left out of a piped file, even if its name isn't UTF-8.
printf 'trees\tfrequency\tclade\n1\t1.000000\tb\n' > expected
printf '(caf\351:1,b:2);\n' | "$PROGRAM" pack | "$PROGRAM" clades --without "$(printf 'caf\351')" > out
cmp out expected
