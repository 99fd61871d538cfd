# Notes

## Rules that must always hold
1. My bins are all equally wide, and that width is a whole multiple of the detected rounding step,
   so no bin has room for more of the rounded values than its neighbor. If I give a width and get a
   histogram, its bins are exactly that wide.
2. With `--by`, the width is a whole multiple of each group's step, and a converted group's steps
   fall evenly among the bins, or I'm told that the group may show false teeth.
3. Each valid row, even a stray, is counted in exactly one bin, whatever the width. Its exact digits
   decide which, and a value on an edge goes in the bin above. So the counts, including overflow,
   add up to my valid rows. With `--by` that holds for each group, on edges that all groups share,
   and rows with different group names are never counted as one group.
4. Every row of my file is counted, or reported as skipped, or is a heading that I named or was
   told of.
5. A row with a code that I named has no effect on the step, the bins, the counts or the curve.
   They're just as for the file without that row, except that it helps to give the table its shape.
6. A far outlier doesn't squash my picture, and doesn't vanish: it's in a marked overflow bin.
7. The density curve never crosses a limit that I stated, loses no area there, and doesn't show the
   teeth that the bins avoid.
8. Within the limit in README.md, a few stray rows don't hide the step of my converted column.
9. Floating-point noise, as README.md defines it, doesn't change my step or my far outliers.

## Other rules that a user would notice
Reading the rows:
- A decimal has a point, not a comma, and may have an exponent. One with over 400 digits on either
  side of its point stops the run, since 1e999999999 would fill the memory. Any 64-bit float fits.
- Blank lines aren't rows. An empty cell, NA, N/A, NaN or null is skipped as having no value.
- Limits and codes go by exact digits, even if a value has floating-point noise. So `--min 0` skips
  and reports -2.7755575615628914e-17.
- `--missing` allows no spaces or empty items, and may be given again to add codes. One sentence
  reports all the codes, but a row with extra cells is reported for those instead.
- A row with a code counts toward the guess at the separator, and if it's the first row, later rows
  with more cells are skipped and reported.
- The sentences on skipped rows are in the order of their first lines.
- A guess about the first cell comes first on standard error, even if the run then fails. It gives
  the cell without the spaces around it, with control characters escaped, and the line it starts on.
- A `--column` or `--by` that could be a position is one, even if a heading has that name.

Far outliers and the step:
- The outlier fences move outward if the quartiles are equal, or if more than a tenth of the rows
  (and more than three) lie beyond one, unless three in four of those are one value, such as -999.
- A value beyond a fence stays in an ordinary bin if one reaches it.
- If only some values were rounded, the step is the coarsest that clearly more of them lie on than
  chance would put there, since those values alone make a comb. About 5% of the rows are enough.
- A step that needs a prime other than 2, 3, 5, 7 or 127, as 1.852 and 2.2 do, always takes six
  heaps. They have to come one after another when the 48 commonest values are ranked by their rows,
  so equally tall heaps on some other step can hide them.
- A value is on a converted step if the second rounding could have put it there. Of two such values
  at one step, the rarer is a stray.
- Heaps set the step of a converted column too, as for pounds given to the nearest five and shown in
  kilograms.
- The note's count of the values on a step leaves out any far outliers, and then says "(far outliers
  aside)".
- If all values are the same, the step is their last decimal place, or 1, and there's no curve.

Widths and edges:
- The widths tried are 1 to 5 steps times a power of ten. They give at least 5 bins if the data
  spans that many steps, and at most 12 to 100, according to the number of rows.
- Edges lie halfway between steps, but on the steps themselves if a bin spans 100 or more.
- If a converted unit lies halfway between two heaps, the edges are half a unit lower. So too if a
  finer group's converted units would lie on them. If a third group's then do, it's warned of.
- One value with noise on an edge is enough to lower the edges, unless it's a far outlier or they
  lie on the steps themselves. They go by the finest step that has such a value, or a finer one if
  they would then land on noise again.
- Bins line up with the lower limit before the upper one, so values at the upper limit may get a
  thin bar. If that limit is an edge they're above it, so one 100 among percentages with two
  decimals and `--max 100` can get a bin of its own, [100, 120).

The picture:
- A bar that straddles a limit is drawn only up to it, and its height is still its count.
- A converted column's curve takes every value, even a stray, at its nearest converted unit.
- There's no curve if the limits are under a fifth of a bin apart. If they're too close for a float
  to tell apart, as with a width of 1e20, the picture shows the whole bin and doesn't mark them.
- The picture shortens a very long number or title with "…". Tooltips and `--format text` don't.

With `--width`:
- Its digits have no effect on the step that's found.
- The edges are placed first, and then the bins are counted against the limit. So with a width of 7,
  the rows 1, 350 and 700 are refused, since their bins start at -0.5 and there are 101. With
  `--min 1`, or a row for each number from 1 to 700, they start at 0.5 and there are 100.
- If a width isn't a multiple of the step, its refusal gives the limit on bins too if the values,
  far outliers aside, span 100 such widths or more.

With `--by`:
- A row is reported as having no group only if nothing else is wrong with it.
- The spaces that a name loses are ASCII ones, as for any cell. A control character in it is shown
  as U+FFFD.
- A larger group is one with more valid rows, or the earlier of two with equally many. A converted
  step's 2% is of the step that it counts as having. The note gives each group's own step.
- Of several groups with the coarsest step, the largest places the edges. If that one is converted,
  the group whose step stands for it does. They move onto the steps when a bin spans 100 of them.
- Whether a converted group's steps fall evenly goes by the values that it has on them, strays and
  far outliers aside. If it has heaps, the units between them have to fall evenly too.
- The most bins go by the rows of all the groups, and the sketches show those rows together. A group
  that has only far outliers adds nothing to the scores.
- The line of totals and the overflow sentences are about all the groups together. The table has a
  line for an overflow bin if any group has a row in it.
- A panel shortens a name that doesn't fit on its line, and adds its position, as in "(group 3)".
- In place of a step, a panel may say "too few to show a step", "too few differ to show a step" or
  "all the same".
- A small group's curve is smoothed by the spacing of its own values, if that's wider than a bin.
  That of a group that's nearly all one value is smoothed by the bins alone.
- A group has no curve if its values in ordinary bins are all the same, or if it has none there.
