#!/bin/sh
# Tests the built program, $PROGRAM, on a real disk. It runs in an empty folder.
set -eu

printf 'task t\ninput\n line n\n tree t vertices n\ngroup 1 points 100\n n <= 500\n' > tree.pack
"$PROGRAM" tree.pack first
test "$(cat first/in/t001.in)" = 1

# An empty folder may be filled, and the same seed gives the same bytes.
mkdir second
"$PROGRAM" tree.pack second/
diff -r first second

if "$PROGRAM" tree.pack second --seed 1; then exit 1; fi
diff -r first second

"$PROGRAM" --help | grep -q DESCRIPTION
