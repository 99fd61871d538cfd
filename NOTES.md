# Notes

## Open questions about the spec
- Is a value beyond a stated limit a valid row? Here it isn't: with `--min 0`, a -999 is skipped and
  reported, and doesn't go in an overflow bin.
- What is the rounding step if only some values were rounded to it? Here it's the coarsest step that
  clearly more values lie on than chance would put there, since those values alone make a comb.

## Rules that must always hold
1. My bins are all equally wide, and that width is a whole multiple of the detected rounding step,
   so no bin has room for more of the rounded values than its neighbor.
2. Each of my values lands in exactly one bin. Its exact decimal digits decide which, and a value on
   an edge goes in the bin above.
3. The counts, including overflow, add up to my valid rows, and I'm told of the rows that were skipped.
4. A far outlier doesn't squash my picture, and doesn't vanish: it's in a marked overflow bin.
5. The density curve never crosses a limit that I stated, and loses no area there.
6. The curve doesn't show the teeth that the bins avoid.
