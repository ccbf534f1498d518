#!/bin/sh
# Runs the built program, $PROGRAM, with the real Python. It starts in an empty folder.
set -eu

printf 'A {ref b}\n{chapter b} B\n' > book
printf '        #A\r\n  A #B\r\n\f        #B\r\n    B\r\n\f' > expected
"$PROGRAM" book --width 10 --out pages
cmp expected pages
"$PROGRAM" book --width 10 | cmp expected -

"$PROGRAM" --help | grep -q usage
