#!/bin/sh
# Runs the built program, $PROGRAM, with the real Python. It starts in an empty folder.
set -eu

printf 'A {ref b}\n{chapter b} B\n' > book
printf '        #A\r\n  A #B\r\n\f        #B\r\n    B\r\n\f' > expected
"$PROGRAM" book --width 10 --out pages
cmp expected pages
"$PROGRAM" book --width 10 | cmp expected -

"$PROGRAM" --help | grep -q usage

# The sample book, at the sizes that README.md gives.
sample=$(dirname "$0")/../sample/gull-rock.txt
"$PROGRAM" "$sample" --width 30 --height 10 --out pages 2> note
grep -qx '14 pages, settled in 2 passes.' note
grep -qx '  storm (line 23): page 7 -> 8' note
grep -q '^,THE ,STORM "* #H' pages

flipping='--width 28 --height 11 --numbering roman'
"$PROGRAM" "$sample" $flipping --out pages 2> note
grep -q 'room was reserved' note
grep -q '^    RULES "*  ;V' pages

code=0
"$PROGRAM" "$sample" $flipping --on-flip stop --out unwritten 2> note || code=$?
test "$code" = 4
test ! -e unwritten
grep -qx '  the contents entry for rules (line 16): page 4 or 5' note
