#!/bin/sh
# Runs a million rows through the built program, $PROGRAM, from an empty folder.
set -eu

awk 'BEGIN { for (i = 0; i < 1000000; i++) print (i % 10 + i % 7) * 5; print 1e9 }' > large
"$PROGRAM" large --format text > report
grep -F '1,000,001 valid rows: 1,000,000 in 16 bins, 1 in overflow' report
grep -F 'The rounding step is 5:' report

"$PROGRAM" large --width 35 --format text > report
grep -F '1,000,001 valid rows: 1,000,000 in 3 bins, 1 in overflow' report

# Ten thousand codes, of which three are in the file.
zeros_and_fives=$(grep -cx '[05]' large)
"$PROGRAM" large --format text --missing "$(seq -s, -9992 5),1e9" > report 2> warnings
tr -d , < report | grep "^$((1000000 - zeros_and_fives)) valid rows in"
tr -d , < warnings | grep -F "Skipped $((zeros_and_fives + 1)) rows with a missing-value code"

# Values that are all different, with every digit of a float, are the slowest kind.
awk 'BEGIN { for (i = 1; i <= 1000000; i++) printf "%.17g\n", -log(i / 1000001) }' > floats
"$PROGRAM" floats --min 0 -o floats.svg
drawn=$(awk '/<\/title><\/rect>$/ { rows += $NF } END { print rows }' floats.svg)
test "$drawn" = 1000000

# Whole inches as centimeters. Every twentieth row is a stray with more digits, and most differ.
awk 'BEGIN {
  for (i = 0; i < 1000000; i++) {
    inches = 60 + i % 11 + i % 7
    if (i % 20) printf "%.1f\n", inches * 2.54
    else printf "%.6f\n", (inches + 0.2 + i / 2000000) * 2.54
  }
}' > heights
"$PROGRAM" heights --format text > report
grep -F '1,000,000 valid rows in' report
grep -F 'The rounding step is close to 2.54: 950,000 of 1,000,000 values' report

# Twelve groups, which round to 2, to 5 or not at all.
awk 'BEGIN {
  print "clinic,systolic"
  for (i = 0; i < 1000000; i++) {
    clinic = i % 12
    if (clinic == 11) printf "c11,%.17g\n", 90 + 60 * i / 1000001
    else if (clinic % 2) print "c" clinic "," 90 + 5 * (i % 5 + i % 7)
    else print "c" clinic "," 90 + 2 * (i % 13 + i % 17)
  }
}' > clinics
"$PROGRAM" clinics -c systolic --by clinic -o clinics.svg
grep -F 'The shared step is 10.' clinics.svg > /dev/null
test "$(grep -c "<g class='panel'>" clinics.svg)" = 12
drawn=$(awk '/<\/title><\/rect>$/ { rows += $NF } END { print rows }' clinics.svg)
test "$drawn" = 1000000

# Gaps between readings, which are 0.1 or 0.2 but for floating-point noise.
awk 'BEGIN {
  for (tick = 1; rows < 1000000; tick++) {
    if (tick % 20 == 7) continue
    printf "%.17g\n", tick / 10 - last
    last = tick / 10
    rows++
  }
}' > gaps
"$PROGRAM" gaps --format text > report
grep -Fx '1,000,000 valid rows in 2 bins' report
grep -F 'The rounding step is 0.1: all 1,000,000 values' report
