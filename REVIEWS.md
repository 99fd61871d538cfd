# Reviews

Bugs 1 to 5 below have since been fixed, bug 3 by a warning. The owner accepts 6 and 7, which
README.md lists.

## 2027-01-07, after `--width` (e9aa996)

### What I tried
- 4,000 drawn files with groups, limits, noise, far outliers and vast widths, recounted
  in exact fractions. Every count, total and given width was right, giving the chosen width gave the
  same edges, and no run crashed or made a broken SVG.
- The step of 15,600 drawn columns, and 952 flat files of two or three groups, in which any uneven
  bar is a false tooth.
- Other encodings, stray quotes, markup in names, a file given twice or cut short, its own output as
  input, `--out` by a link, and odd widths. A refused width leaves an older `--out` as it was.
- A million rows, with and without 12 groups: at most 2.2 seconds and 335 MB.

### Bugs, worst first
**1. Different groups are merged, without a word, if the file isn't UTF-8.** Excel's plain CSV on
Windows is such a file. Here 30 men and 30 women are named in Russian:

    python3 -c "print('sex,cm'); [print(f'М,{170+i%15}\nЖ,{155+i%15}') for i in range(30)]" |
      iconv -f utf-8 -t cp1251 | tmp/main -c cm --by sex --format text

- Right: two groups of 30, as without `iconv`, or a refusal that says why. Rule 11 in NOTES.md has
  every valid row counted in its own group.
- Seen: one group of 60, named `�`, with exit 0 and nothing on standard error. Müller and Möller
  merge too: `printf 'g,v\nM\374ller,1\nM\366ller,2\n' | tmp/main -c v --by g --format text`.

**2. Floating-point noise makes a comb when finer values lie on the edges.** These are temperatures
less 36.6, read to 0.2 in group a and to 0.1 in group b. Each of b's 20 values has 20 rows:

    python3 -c "print('g,v'); [print(f'a,{k//2*2/10-36.6}\nb,{k/10-36.6}')
      for k in list(range(360,380))*20]" | tmp/main -c v --by g --format text

- Right: 40 of b's rows in every inner bin, as when the values are written to one place, or a
  warning. Rule 1 says that no bin has room for more rounded values than its neighbor.
- Seen: b has 20, 60, 40, 20, 60, 20, 60, 40, 20, 60, with no warning. The note mentions the noise,
  and still says that each bin "has room for equally many rounded values".
- `--width 0.2` gives the same. So does one partly rounded column: without `--by g`, the counts are
  60, 100, 80, 60, 100 and so on, where the inner bins should all have 80.

**3. With three converted groups, the finest gets teeth without a warning.** These are lengths taken
to two inches, one inch and half an inch, all given in centimeters, and all flat:

    python3 -c "print('g,v'); [print(f'g{n},{k//n*n*1.27:.1f}')
      for n in (4,2,1) for k in list(range(80,160))*20]" | tmp/main -c v --by g --format text

- Right: 80 of g1's rows in every inner bin, as when either other group is left out and the width
  is 5.08, or a warning. See rule 1, and the line in NOTES.md on a finer group's converted units.
- Seen: bins of 5.08 in which g1 has 80, 100, 80, 60, 80, 100 and so on. There's no warning, and the
  note says that each bin has room for equally many.

### For the owner to decide
I saw each of these. All but the last two are named in README.md or NOTES.md, in some form.
- **`--width 1` is refused for thirds, sevenths and sixtieths,** though it makes no teeth. Minutes
  given in hours get "The nearest multiples are 0.983353 and 1.00002". Means of three ratings, and
  days given in weeks, are refused too. Those multiples rest on an estimate, so they suit no report.
- **One far value undoes the rule on constant groups.** A control group of 20 zeros and one 500 has
  a step of 500. Another group's values from 0 to 0.9 then share one bin, and `--width 0.1` is
  refused. The ticket's "far outliers aside" seems meant for this case.
- **A month with few rows can refuse the usual width.** 14 and 28 alone refuse `--width 7`, since
  their step is 14, and a lone 5 refuses `--width 0.5`.
- **1 to 700 doesn't always fit in 100 bins of 7,** as NOTES.md says it does. The rows 1, 350 and
  700 are refused as taking over 100 bins, and so is a bell from 1 to 700. With `--min 1`, the three
  rows fit.
- **A small group can be mostly "far outliers".** Beside 200 zeros, 8 of 15 values from 0.1 to 0.8
  went in overflow.
- **The combs that README.md lists come with no warning.** Marks out of 80 given in percent get bars
  of about 100 and 200 in turn, and heaps at five multiples of 5 stay. Groups with converted steps
  of 2.54 and 2.575 count as one step, which leaves a false empty bin.
- **An unnamed -999 in a third of the rows** squashes the rest into two bins.
- **`cat data.txt | tmp/main -o data.txt` replaces the data** with the picture.
- **Whole numbers that are mostly zero can pass for a conversion,** in 3 of 4,800 drawn columns.
  49 zeros with 2, 5, 5, 8, 11, 13, 17, 25, 38, 50 and 54 get a step of 2.8, and refuse `--width 7`.
- **Two ditto marks hide a row.** If another column has a lone `"` on two lines, CSV makes one cell
  of all that's between them. The second row, and any in between, isn't counted or reported.

## 2027-01-07, a second look at the same code (0a176a6)

### What I tried
- About 70 columns made as real ones are: mixed roundings, significant figures, 32-bit floats, prices,
  ratings, gaps between times, and mostly zeros.
- 1,500 flat columns in 27 conversions, of 12 to 1,024 steps, and 600 pairs of groups with one
  conversion over different ranges. Every column of up to 400 steps had even bars.
- The curve as it's drawn, in 769 pictures with two limits. It always ran from one limit to the
  other, with an area within 0.3% of the rows. I also looked at six pictures in a browser.
- 3,000 drawn files with sizes from 1e-390 to 1e390, groups, and limits at their very ends. None
  crashed or made a broken SVG, and the bars always added up.
- Byte-order marks, old Mac lines, decimal commas, separators inside cells, a named pipe, a folder
  and a full disk. A million awkward rows took at most 4.1 seconds.

### Bugs, worst first
The numbers go on from the review above, whose three bugs are still open.

**4. If most rows are one value but for floating-point noise, the histogram is of the noise.** These
are the gaps between readings taken every 0.1 seconds, of which one in twenty was lost:

    python3 -c "t=[k/10 for k in range(1000) if k%20!=7]; [print(b-a) for a,b in zip(t,t[1:])]" |
      tmp/main --format text

- Right: a step of 0.1, with 899 rows at 0.1 and 50 at 0.2, as when the gaps are written to one
  place. README.md says that the step is found through such noise.
- Seen: "The rounding step is 1e-17", and 48 bins from 0.099999999999994315 to 0.100000000000008715.
  Eight have rows, so there are false peaks of 245, 340 and 126. All the gaps of 0.2 are "far
  outliers". The note doesn't mention noise.
- `--width 0.1` splits the gaps of 0.1 into bars of 395 and 504, and puts half of the gaps of 0.2 in
  with the second and half in overflow. The note says "far too fine to make teeth".

**5. Two groups with the very same rounding can get a full comb, without a warning.** Both are whole
inches given in whole centimeters, and both are flat. The larger group has the narrower range:

    python3 -c "print('g,cm'); [print(f'{g},{k*2.54:.0f}') for g,r,n in
      (('a',range(61,75),100),('b',range(53,98),10)) for k in list(r)*n]" |
      tmp/main -c cm --by g --format text

- Right: even bars for b, as it has alone, or a warning. See rule 1 in NOTES.md.
- Seen: bins of 2.5, in which b has 10 each up to 221.25, and then 0, 20, 0, 20, 0, 20, 0, 20, 0, 20.
  The note gives b's step as 2.54, and still says that each bin has room for equally many.
- 46 of the 600 pairs had uneven bars and no warning, among them pounds, feet and degrees Fahrenheit.
  The rule of 2% allows this, as it does the case of 2.54 and 2.575 above. But here the steps are
  truly the same, which is what that rule is for.

**6. A column that mixes two roundings keeps its comb.** These are flat durations, half of them given
to the nearest 10 minutes and half to the nearest 15:

    python3 -c "[print(round(k/10/s)*s) for k in range(600,1800) for s in (10,15)]" |
      tmp/main --format text

- Right: even bars, such as the 599, 601, 599 that `--width 30` gives, or a warning. NOTES.md has
  the step as the coarsest that clearly more values lie on than chance would put there, and 42% of
  these are multiples of 30. README.md doesn't list this among the combs that can remain.
- Seen: bins of 15 with 248, 351, 250, 351, 248, 351, 250. The note says that each has room for
  equally many, and that the values look "converted from another unit", though all are multiples of
  5. Some drawn columns of this kind get a step "close to 7.5".
- Blood pressures to the nearest 2 and 5 have a comb too, if there's no column for `--by`. With
  `range(1000,1600)` and `(2,5)`, bins of 5 have 89, 112, 89, 110 and so on. `--width 10` is even.

**7. A conversion can be missed if it spans about 500 steps or more.** These are whole days given in
years, with 30 rows for each day, and 2,000 more at zero:

    python3 -c "[print(f'{k/365.25:.3f}') for k in list(range(700))*30+[0]*2000]" |
      tmp/main --format text

- Right: a step close to 0.00274 and even bars after the first, as with `range(400)`. The column has
  no strays, and is none of the kinds that README.md says are missed.
- Seen: a step of 0.001, and bars of 210, 210, 240, 210, 210, 240 and so on, with no warning.
- Flat columns of pounds in kilograms are missed at 500 steps, a 10-bit sensor's volts at 650, and
  minutes in hours at 1,000. On flat columns, the teeth were up to a seventh of a bar.

### For the owner to decide
- **Values kept to two significant figures get a comb past a power of ten.** A bell around 8 goes
  156, 135, 305, 0, 0, 0, 0, 189, 0, 0, 0, 0, 43 in bins of 0.2, so its tallest bar is a false one at
  10. README.md allows it, as fewer than six heaps, but laboratory results are often written so.
- **Past one stray in twenty, the whole comb is back, with no warning.** Heights in inches with a
  tenth measured in centimeters give 457, 20, 509, 22, 22, 527. README.md gives that limit.
- **A row with too few cells is counted without a word,** though one with too many is reported. Under
  `id,name,age,kg`, the row `2,41,80` has lost its name, and gives an age of 80.
- **One very small value takes much more memory.** A million p-values, one of them 1e-300, took
  540 MB, where README.md says about 200.
