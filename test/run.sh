#!/bin/sh
# Runs a million rows through the built program, $PROGRAM, from an empty folder.
set -eu

awk 'BEGIN { for (i = 0; i < 1000000; i++) print (i % 10 + i % 7) * 5; print 1e9 }' > large
"$PROGRAM" large --format text > report
grep -F '1,000,001 valid rows: 1,000,000 in 16 bins, 1 in overflow' report
grep -F 'The rounding step is 5:' report

# Values that are all different, with every digit of a float, are the slowest kind.
awk 'BEGIN { for (i = 1; i <= 1000000; i++) printf "%.17g\n", -log(i / 1000001) }' > floats
"$PROGRAM" floats --min 0 -o floats.svg
drawn=$(awk '/<\/title><\/rect>$/ { rows += $NF } END { print rows }' floats.svg)
test "$drawn" = 1000000
