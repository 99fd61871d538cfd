# Reviews

## 2027-01-07, after `--width` (e9aa996)

### What I tried
- 4,000 drawn files with groups, limits, noise, far outliers and vast widths, recounted
  in exact fractions. Every count, total and given width was right, giving the chosen width gave the
  same edges, and no run crashed or made a broken SVG.
- The step of 15,600 drawn columns, and 952 flat files of two or three groups, in which any uneven
  bar is a false tooth.
- Other encodings, stray quotes, markup in names, a file given twice or cut short, its own output as
  input, `--out` by a link, and odd widths. A refused width leaves an older `--out` as it was.
- A million rows, with and without 12 groups: at most 2.2 seconds and 335 MB.

### Bugs, worst first
**1. Different groups are merged, without a word, if the file isn't UTF-8.** Excel's plain CSV on
Windows is such a file. Here 30 men and 30 women are named in Russian:

    python3 -c "print('sex,cm'); [print(f'М,{170+i%15}\nЖ,{155+i%15}') for i in range(30)]" |
      iconv -f utf-8 -t cp1251 | tmp/main -c cm --by sex --format text

- Right: two groups of 30, as without `iconv`, or a refusal that says why. Rule 11 in NOTES.md has
  every valid row counted in its own group.
- Seen: one group of 60, named `�`, with exit 0 and nothing on standard error. Müller and Möller
  merge too: `printf 'g,v\nM\374ller,1\nM\366ller,2\n' | tmp/main -c v --by g --format text`.

**2. Floating-point noise makes a comb when finer values lie on the edges.** These are temperatures
less 36.6, read to 0.2 in group a and to 0.1 in group b. Each of b's 20 values has 20 rows:

    python3 -c "print('g,v'); [print(f'a,{k//2*2/10-36.6}\nb,{k/10-36.6}')
      for k in list(range(360,380))*20]" | tmp/main -c v --by g --format text

- Right: 40 of b's rows in every inner bin, as when the values are written to one place, or a
  warning. Rule 1 says that no bin has room for more rounded values than its neighbor.
- Seen: b has 20, 60, 40, 20, 60, 20, 60, 40, 20, 60, with no warning. The note mentions the noise,
  and still says that each bin "has room for equally many rounded values".
- `--width 0.2` gives the same. So does one partly rounded column: without `--by g`, the counts are
  60, 100, 80, 60, 100 and so on, where the inner bins should all have 80.

**3. With three converted groups, the finest gets teeth without a warning.** These are lengths taken
to two inches, one inch and half an inch, all given in centimeters, and all flat:

    python3 -c "print('g,v'); [print(f'g{n},{k//n*n*1.27:.1f}')
      for n in (4,2,1) for k in list(range(80,160))*20]" | tmp/main -c v --by g --format text

- Right: 80 of g1's rows in every inner bin, as when either other group is left out and the width
  is 5.08, or a warning. See rule 1, and the line in NOTES.md on a finer group's converted units.
- Seen: bins of 5.08 in which g1 has 80, 100, 80, 60, 80, 100 and so on. There's no warning, and the
  note says that each bin has room for equally many.

### For the owner to decide
I saw each of these. All but the last two are named in README.md or NOTES.md, in some form.
- **`--width 1` is refused for thirds, sevenths and sixtieths,** though it makes no teeth. Minutes
  given in hours get "The nearest multiples are 0.983353 and 1.00002". Means of three ratings, and
  days given in weeks, are refused too. Those multiples rest on an estimate, so they suit no report.
- **One far value undoes the rule on constant groups.** A control group of 20 zeros and one 500 has
  a step of 500. Another group's values from 0 to 0.9 then share one bin, and `--width 0.1` is
  refused. The ticket's "far outliers aside" seems meant for this case.
- **A month with few rows can refuse the usual width.** 14 and 28 alone refuse `--width 7`, since
  their step is 14, and a lone 5 refuses `--width 0.5`.
- **1 to 700 doesn't always fit in 100 bins of 7,** as NOTES.md says it does. The rows 1, 350 and
  700 are refused as taking over 100 bins, and so is a bell from 1 to 700. With `--min 1`, the three
  rows fit.
- **A small group can be mostly "far outliers".** Beside 200 zeros, 8 of 15 values from 0.1 to 0.8
  went in overflow.
- **The combs that README.md lists come with no warning.** Marks out of 80 given in percent get bars
  of about 100 and 200 in turn, and heaps at five multiples of 5 stay. Groups with converted steps
  of 2.54 and 2.575 count as one step, which leaves a false empty bin.
- **An unnamed -999 in a third of the rows** squashes the rest into two bins.
- **`cat data.txt | tmp/main -o data.txt` replaces the data** with the picture.
- **Whole numbers that are mostly zero can pass for a conversion,** in 3 of 4,800 drawn columns.
  49 zeros with 2, 5, 5, 8, 11, 13, 17, 25, 38, 50 and 54 get a step of 2.8, and refuse `--width 7`.
- **Two ditto marks hide a row.** If another column has a lone `"` on two lines, CSV makes one cell
  of all that's between them. The second row, and any in between, isn't counted or reported.
