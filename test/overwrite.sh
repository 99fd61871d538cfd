#!/bin/sh
# However the input and --out name the same file, $PROGRAM refuses and leaves the file as it was.
# This is a script because a simulated standard input can't be a file.
set -eu

printf '10\n15\n15\n20\n' > original
cp original data
ln -s data soft
ln data hard

is_refused() {
  status=0
  "$PROGRAM" "$@" 2> message || status=$?
  cmp original data
  test "$status" = 2
  grep -Fx 'histogram: --out is the input file' message
}

for out in data ./data soft hard; do
  for input in data soft hard; do
    is_refused "$input" -o "$out"
    is_refused -o "$out" < "$input"
    is_refused - -o "$out" < "$input"
  done
done

# Any other file is saved, whether it's new or has the same contents.
"$PROGRAM" data > expected
cp original twin
for out in new twin; do
  "$PROGRAM" -o "$out" < data
  cmp expected "$out"
done

# An output that can't even be looked at is one that can't be written.
ln -s loop loop
for input in data -; do
  status=0
  "$PROGRAM" "$input" -o loop < data || status=$?
  test "$status" = 3
done
