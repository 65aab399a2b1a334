#!/bin/sh
# Tries --out and --pens with real links and streams. It runs in an empty folder.
set -eu

printf '#00b0f0 cyan\n#f0209a magenta\n#ffe000 yellow\n' > typed.txt
cp typed.txt box.txt
ln -s box.txt link.txt
ln -s link.txt link-to-link.txt
ln box.txt hard.txt
ln -s . here

draw() { "$PROGRAM" --nested 0 --seed 11 "$@" 2> message; }

refused() {
  status=0
  draw "$@" > printed || status=$?
  test "$status" = 2
  test ! -s printed
  grep -q -e '--out and --pens name the same file' message
  cmp box.txt typed.txt
}

names="box.txt link.txt link-to-link.txt hard.txt here/box.txt"
for pens in $names; do
  for out in $names "$PWD/box.txt"; do
    refused --pens "$pens" --out "$out"
    refused --pens "$pens" --out "$out" --list
  done
done
refused --pens /dev/stdin --out box.txt < box.txt

# Anywhere else will do: a copy of the markers, a link to another file, or a stream.
draw --pens box.txt > expected.svg
cp box.txt copy.txt
ln -s verb.svg latest.svg
for out in copy.txt verb.svg latest.svg; do
  draw --pens box.txt --out "$out"
  cmp "$out" expected.svg
done
draw --pens box.txt --out /dev/null
draw --pens box.txt --out /dev/fd/3 3> opened.svg
cmp opened.svg expected.svg
cat box.txt | draw --pens /dev/stdin --out /dev/stdout | cmp - expected.svg
cmp box.txt typed.txt
