#!/bin/sh
# Runs the built program, $PROGRAM, with the real Python. It starts in an empty folder.
set -eu

printf 'A {ref b}\n{chapter b} B\n' > book
printf '        #A\r\n  A #B\r\n\f        #B\r\n    B\r\n\f' > expected
"$PROGRAM" book --width 10 --out pages
cmp expected pages
"$PROGRAM" book --width 10 | cmp expected -

"$PROGRAM" --help | grep -q usage

# The sample book, at the sizes that README.md gives.
sample=$(dirname "$0")/../sample/gull-rock.txt
"$PROGRAM" "$sample" --width 30 --height 10 --out pages 2> note
grep -qx '14 pages, settled in 2 passes.' note
grep -qx '  storm (line 23): page 7 -> 8' note
grep -q '^,THE ,STORM "* #H' pages

"$PROGRAM" "$sample" --width 30 --height 10 --volume-pages 5 --two-sided > pages 2> note
grep -qx 'Warning: emboss each volume by itself, or volume 3 will start on a back.' note

flipping='--width 28 --height 11 --numbering roman'
"$PROGRAM" "$sample" $flipping --out pages 2> note
grep -q 'room was reserved' note
grep -q '^    RULES "*  ;V' pages

code=0
"$PROGRAM" "$sample" $flipping --on-flip stop --out unwritten 2> note || code=$?
test "$code" = 4
test ! -e unwritten
grep -qx '  the contents entry for rules (line 16): page 4 or 5' note

# Volumes, in a folder that isn't the working one.
mkdir work shelf
cd work
printf '{chapter} ONE\nAA\n{chapter} TWO\nBB\n' > book
bind() { code=0; "$PROGRAM" book --volume-pages 1 --out ../shelf/gull.brf 2> note || code=$?; }

# Whatever is wrong with the second volume's file, the first is left alone.
refuses() {
  bind
  test "$code" = "$1"
  test "$(cat ../shelf/gull-1.brf)" = OLD
  test "$(ls -A ../shelf | wc -l)" = 2
  rm -r ../shelf/gull-2.brf
}

echo OLD > ../shelf/gull-1.brf
mkdir ../shelf/gull-2.brf; refuses 3
mkfifo ../shelf/gull-2.brf; refuses 3
ln -s /dev/full ../shelf/gull-2.brf; refuses 3
ln -s nowhere ../shelf/gull-2.brf; refuses 3
ln -s gull-1.brf ../shelf/gull-2.brf; refuses 3
ln -s ../work/book ../shelf/gull-2.brf; refuses 2
ln book ../shelf/gull-2.brf; refuses 2

echo OLD > linked
chmod 640 linked
ln -s ../work/linked ../shelf/gull-2.brf
bind
test "$code" = 0
test -L ../shelf/gull-2.brf
ls -l linked | grep -q '^-rw-r-----'
cat ../shelf/gull-1.brf linked > both
"$PROGRAM" book --volume-pages 1 | cmp both -
test "$(ls -A ../shelf | wc -l)" = 2

# A neighbor whose name isn't UTF-8 doesn't hide the stale volumes.
touch "../shelf/$(printf 'caf\351-5.brf')" ../shelf/gull-10.brf ../shelf/gull-9.brf
bind
test "$code" = 0
test "$(grep Warning note | cut -d ' ' -f 2 | tr '\n' ' ')" = '../shelf/gull-9.brf ../shelf/gull-10.brf '
