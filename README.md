# Histograms Without False Teeth

This command makes a histogram of a column of decimals, with bins that suit the way the values were
rounded. That matters because measurements rounded to the nearest five look like a comb in bins four
wide: some bins have room for a rounded value, and others have room for none.

Here are eleven waiting times, each given to the nearest five minutes:

    stet build
    printf '%s\n' 5 10 10 15 15 15 15 20 20 25 600 | tmp/main --format text

The second command prints this:

    11 valid rows: 10 in 5 bins, 1 in overflow

    bin                count
    [2.5, 7.5)             1  ##########
    [7.5, 12.5)            2  ####################
    [12.5, 17.5)           4  ########################################
    [17.5, 22.5)           2  ####################
    [22.5, 27.5)           1  ##########
    ≥ 27.5 (overflow)      1  ##########

    width  bins  score
        5     5  chosen

    The rounding step is 5: all 10 values (far outliers aside) are multiples of it.
    Bins are 5 wide, exactly 1 step, so each has room for equally many rounded
    values. The other multiples that were tried give too few bins or too many. Edges
    lie halfway between steps, and a value on an edge goes in the bin above. The
    upper overflow bin has 1 far outlier, at 600.

## Running it

Its main job is to draw a picture. This command saves one of 400 waiting times, which can't be
below zero:

    tmp/main demo/waits.csv --min 0 -o tmp/waits.svg

The SVG has the counts, marked overflow bins for far outliers, a density curve that stays within the
limits you state, a sketch of each width that was compared, and a note that explains the choice.

The input has one value on each line, or is a table separated by commas, semicolons, tabs or bars.
It may have a heading. If you name no file, the program reads standard input.

| Option | Meaning |
|-|-|
| `-c`, `--column NAME` | The column's heading, or its position from 1. Needed if there are several. |
| `--by COLUMN` | A column of group names, by heading or position. See "Comparing groups". |
| `--min X`, `--max X` | The lowest and highest possible values. Rows beyond them are skipped and reported. |
| `--missing CODES` | Decimals that stand for no value, such as `-99,-98`. Their rows are skipped and reported. |
| `--width W` | The width of a bin, in place of the one it would choose. See "Setting the width". |
| `--title TEXT` | The picture's title, in place of the column's heading. |
| `--format text` | Tables with the exact edges, in place of the SVG. |
| `-o`, `--out FILE` | Where to save it, in place of standard output. |

A limit applies to the quantity before it was rounded: with `--min 0` and a step of 5, a recorded 0
stands for 0 to 2.5. For counts and ratings, which weren't rounded, give half a step more, such as
`--min 0.5 --max 6.5` for dice, or the curve will rise at the limits.

Rows that can't be used are skipped, and reported in the note and on standard error. That isn't a
failure. The program exits with 1 if the data can't be used or your width doesn't suit it, with 2
for a wrong option or an unreadable file, and with 3 if the output can't be written.

`--out` is refused if it's the input file, even by a link or after `<`. But a pipe hides its source,
so `cat data.txt | tmp/main -o data.txt` replaces your data with the picture.

A million rows take a few seconds. They need 160 to 240 MB, or up to 300 MB with `--by`, so long as
no value has more than about 20 decimal places. Every value is held to as many places as the longest
has, so a million p-values of which one is 1e-300 take 680 MB, and about three times as long.

## How it chooses

1. It sets aside the **far outliers,** which lie more than three interquartile ranges beyond a
   quartile, floating-point noise aside (src/outliers.stet).
2. It finds **the step,** which is the coarsest spacing that the other values share. That works even
   if only some were rounded, if they carry floating-point noise, or if they were converted from
   another unit, such as whole inches given in centimeters (src/rounding.stet).
3. It puts **the edges** halfway between steps, or a little lower if a value that isn't written
   exactly would lie on one (src/edges.stet).
4. It takes as **the width** the multiple of the step that has the best penalized likelihood
   (src/widths.stet).
5. It draws **the curve** as a Gaussian kernel estimate, reflected at the limits (src/density.stet).

## Setting the width

`--width` takes a decimal above zero, so that each month's report has the same width of bin:

    tmp/main demo/waits.csv --min 0 --width 15 --format text

Its table of counts is:

    bin                count
    [-2.5, 12.5)         102  ######################
    [12.5, 27.5)         188  ########################################
    [27.5, 42.5)          71  ################
    [42.5, 57.5)          32  #######
    [57.5, 72.5)           4  #
    ≥ 72.5 (overflow)      2  #

The edges lie where they would if the program had chosen that width, so they may move with the data.
Nothing is compared, so there's no table of widths and there are no sketches. The run exits with 1,
says why, and prints and saves no histogram, if:
- **The width isn't a whole multiple of the step,** or with `--by` of the shared step. These waits
  were rounded to 5, so `--width 7` would make false teeth. The message gives the nearest multiples.
- **It would take over 100 bins,** overflow bins aside. Any number from 1 to 100 will do, however
  few the rows.

The multiple has to be exact, even if the step is an estimate or rests on very few rows. So a width
that would make no teeth may still be refused. Minutes given in hours have a step close to 0.016667
and refuse 1, the two rows 14 and 28 refuse 7, and a column of zeros refuses 0.5.

## Comparing groups

`--by` makes a histogram for each group, on the same bins. Here one clinic rounds to 5 and the other
to 2, so the bins are 10 wide:

    tmp/main demo/clinics.csv -c systolic --by clinic --format text

Its table of counts is:

    bin                   Brook        Ashby
    [97.5, 107.5)      1 (4.2%)     2 (5.0%)
    [107.5, 117.5)     2 (8.3%)    7 (17.5%)
    [117.5, 127.5)    5 (20.8%)   14 (35.0%)
    [127.5, 137.5)    8 (33.3%)   10 (25.0%)
    [137.5, 147.5)    5 (20.8%)    5 (12.5%)
    [147.5, 157.5)    3 (12.5%)     2 (5.0%)
    total           24 (100.0%)  40 (100.0%)

A share is of the group's valid rows, overflow included. The picture has a panel for each group, all
with the same horizontal axis and the same scale in percent. Limits and codes apply to every group.

- **Names.** A name is its cell without the spaces around it. Case matters, and `NA` is a name. A
  row without one is skipped and reported. Groups come in the order of their first valid rows.
  Names must be UTF-8: if a valid row's has any other byte, or U+FFFD, the run exits with 1 and
  gives the first such line.
- **At most 12 groups** may have valid rows. It exits with 1 if there are more, or if the column
  doesn't exist or is the values' own.
- **From 20 valid rows,** a group has the step and the far outliers that it would have alone. A
  smaller one has no step, so its bars may show teeth without a warning, and its far outliers are
  those of all the rows together. So many of its rows may overflow beside a large, narrow group.
- **A group whose values are all the same** has no step, however many rows it has. If no group has a
  step, all the valid rows together give the shared one.
- **Nor has one that's nearly all one value:** at least nine in ten of its rows, with 1 to 19 that
  differ. That value is never a far outlier, and the others are just if they're so among all the
  valid rows together.
- **Converted steps within 2%** of each other count as one: that of the group whose values span the
  most steps, far outliers aside, or of the larger group if they span equally many.
- **The shared step** is the least common multiple of the groups' steps. They're taken from coarsest
  to finest, and any that would make it **over four times the coarsest** is left out
  (src/sharing.stet). If the width then isn't a whole multiple of a group's step, as with 2.54 and
  1, the note, that group's panel and standard error say that false teeth may show. It's no failure.
  They say so too if a converted group's steps fall unevenly among the bins, as 2.575 can beside
  2.54.
- **The width** is the multiple of the shared step with the best sum of the groups' scores, unless
  you set it. Edges go by the coarsest group's step (src/edges.stet).

## Missing-value codes

The program can't tell codes from a second group of values, so name them with `--missing`. A cell
matches by its exact value, so -99.0 is -99. Its row is reported as a code, even if it's beyond a
limit, and has no effect on the step, the bins, the counts or the curve.

A code that you haven't named is counted as a value. A far one goes in an overflow bin, but it can
still squash the picture if:
- The codes on one side have a quarter of the rows or more.
- Several codes on one side share over a tenth of the rows, and none has three in four of those.
- Half the rows or more are on one value, or there's a second group. Then a smaller share can do it.
- There are under five rows.

## What's proved and what's tested

The proofs hold for any input that's accepted, whenever the run doesn't crash or hang. They start
from your options as they were read, the columns that were chosen, and the rows and cells that the
csv library finds in UTF-8 text. Getting those from your command and your file is only tested.

These rules are proved:
- **Rows.** Each row but a heading is either a value or counted as skipped, for the right reason. A
  row is a value just if it has no extra cells, its cell is a decimal that's within your limits and
  isn't exactly equal to one of your codes, and with `--by` it has a group.
- **Digits.** A value is exactly the decimal that was written. The values are sorted, and there's at
  least one. src/written.stet says what a written decimal means.
- **Widths.** All bins have the same width, which is a whole multiple of the detected step, or with
  `--by` of the shared step. So each has room for equally many values that are exactly a step apart.
  For converted values and those with floating-point noise, even bins are only tested.
- **Your width.** If you give a width and get a histogram, its bins are exactly that wide, and all
  that's said here holds for them. A whole multiple of the step passes the check on widths if the
  values, far outliers aside, span at most 99 such widths. That nothing else refuses it is only
  tested.
- **Counts.** Every value is in exactly one bin or overflow bin, by its written digits, and a value
  on an edge is in the bin above. Each count is the number of values between its edges, and the
  counts, including overflow, add up to the number of values.
- **Groups.** Each valid row is in just the group that its cell names. All groups are counted on
  the same edges, and what's said of the counts above holds for each. Refusing names that aren't
  UTF-8 is only tested.
- **Teeth in a group.** A warning is made for each group whose step doesn't go into the width. That
  step is the group's own, or within 2% of it if it's converted. One is also made for each converted
  group whose steps were found to fall unevenly. Finding that is only tested, and so is showing the
  warning in the note, the panel and standard error. A group with no step gets no warning.
- **Outliers.** There are at most 100 bins, and only far outliers overflow. Without `--by`, far
  outliers lie beyond all the other values and are at most half of the column, and the bins run from
  the one with the lowest of the others to the one with the highest. If no value has floating-point
  noise, those others aren't all alike unless the whole column is. With `--by`, which values are a
  group's far outliers is only tested.
- **Printed edges.** An edge is written as exactly the decimal that was counted by. Each line of the
  table of counts has its own bin's edges and count, and only an empty overflow bin is left out.
  A group's share is worked out to the nearest tenth of a percent, with halves rounded up. Giving
  the table the column's scale, wording a group's cell, and lining up and printing the cells, are
  only tested.
- **The note's numbers.** Its overflow sentences are made from just the values in the overflow bins.
  Without `--by`, its count of values that are multiples of the step is exact, unless it mentions
  floating-point noise. This stops before the sentences are worded.

The rest is only tested:
- Tests check how the separator, the column and the heading are found, that you're told of each
  guess about the first cell, which inputs are refused, and the messages' words and line numbers.
- They check how `--missing` is read, and that the picture is just as for the file without the rows
  of codes.
- They check how `--width` is read, that its edges are those that the program would choose, whether
  values that span between 99 and 100 widths are refused, and that a refused run saves nothing.
- They check that the step is the one the data was rounded to, and the choice of outliers and of the
  width. These are statistical guesses, and a handful of rows can mislead them. The proofs would
  allow any step, and a picture that far outliers squash.
- They check the order of the groups and the choice of the shared step. They check that each large
  group has the step that it would have alone, or none if its values are all or nearly all the same,
  and that one group has the bins that it has without `--by`.
- Drawn columns show that each bin has room for equally many of a conversion's original units, and
  drawn flat groups show that a converted group's bars are even unless it's warned of.
- Drawn columns and groups with five kinds of noise show that noise changes neither the step nor the
  far outliers, and chooses no value's bin where edges lie between steps.
- Drawn columns show that strays within the limit below don't hide a converted step, and that the
  note's "810 of 811 values" is then exact. Exact conversions are tried with five steps.
- Tests check that the curve stays within the limits, keeps its area there and has no teeth.
- The pictures of drawn columns and groups are read against their own axes. Each bar's place, height
  and count, and the ends and area of the curve, are compared with the rows (src/drawing.tests).
- Tests check the line of totals above the table or the picture, and that `--out` is refused if it's
  the input file.
- They check that odd input doesn't crash or hang the program. Indexes and arithmetic are also
  checked as it runs.

## The fine print

### Headings and odd rows

**A heading is a guess, and asking for either column by name settles it.** Otherwise the values'
first cell is a row if it has no value, such as NA, or starts with a digit or one of
`+ - − . < > ≤ ≥`. Anything else, even `ND`, is taken for a heading, and standard error says so. It
also says so if you choose by position among several columns and the first cell is counted, since
that could be a heading such as 2024. Neither message is a failure, and neither is in the note or
the picture.

A row with more cells than the first is skipped and reported, so that 1,234 isn't read as 1. A row
with too few is counted without a word if it reaches your column, though its cells may have shifted.
Quotes work as in any CSV file, so a lone `"` on each of two lines, such as a ditto mark, makes one
cell of all that's between them. The rows inside that cell are neither counted nor reported.

### Floating-point noise

A gap of 0.1 that's written as 0.09999999999999964 has noise. The step and the far outliers are
those of the same values without it, and values that differ only by noise count as all the same.
They're still counted by their exact digits. So if finer values with noise would lie on edges that
are halfway between steps, the edges go half of that finer step lower (src/edges.stet).

A value has noise if it has **12 significant digits or more,** isn't a whole number, and is a
shorter decimal but for one of these errors (src/noise_by_digits.stet). Any digits past the 17th
have to be a float's own. Each group is judged by itself, and all the valid rows together are judged
as one column.
- **A slight one,** under a millionth of that decimal's last place, or of 1 if it has none, and
  under 1e-10 of the value. That's a run of six 0s or 9s, as in 0.30000000000000004. Some value with
  noise has to have 15 digits, so 10.000000000001 can be real detail.
- **One that leaves a binary fraction,** as in 0.09999990463256836, a gap between Unix times, or in
  36.599998474121094, a 32-bit float. It follows three 0s or 9s, and is at most 0.00001, or that
  share of a value above 1. The value is a multiple of a power of two that's at least 1/200 of the
  error and 1e-11 of the value. Nine in ten rows with 12 digits or more have to have noise.
- **The same around zero,** as in 5.551115123125783e-17. It's under 1e-9, and the power of two is at
  least a millionth of it.

Anything else is real detail, such as 10.000001, or the last digits of 1/30. A shorter error, as in
0.10000038, may still be seen through when the step is found, but not when far outliers are. That
takes nine in ten different values within a thousandth of one decimal place, digits that run on for
five more, and a range of half that place (src/noise_by_range.stet). It moves edges if most rows
have it.

### Stray rows in a converted column

Where a converted step is found without them, **up to one valid row in twenty** may lie off it, such
as a few heights measured in centimeters among those taken in inches. Strays may all differ or be
the same, have more digits than the rest, and lie among them or beyond either end. They're counted
as written, and the note says how many values are on the step (src/strays.stet). A conversion
that's exact, such as whole knots given as multiples of 1.852 km/h, bears them too, whatever its
step's digits (src/heaps.stet).

That takes **200 rows on a dozen steps or more**, far outliers aside, averaging five rows a step.
Less is often enough. Strays beyond an end can change the step's last digits. Three kinds of column
may take more data, or bear fewer strays:
- The step is under five times what the values were rounded to afterward, as with inches given in
  whole centimeters. Then many a stray passes for the next step.
- Most rows are on one value, or on heaps with little at the steps between them.
- Over two thirds of the rows are an exact number of round steps apart, as in a narrow range of
  kilograms given in pounds, which go up by just 2.2. Then the conversion hardly shows, and the
  step may be given as 2.2.

Past one stray in twenty, the whole comb can come back, with no warning.

### Where a comb can remain

The combs that are listed here can come with no warning.

A conversion is found even if the values heap up on some of its units, or come in groups with
nothing between them. It's missed, or its step is a few percent off, if:
- There are fewer than eight different values, as with sixths from 0 to 1, or under two rows each.
- The step is under one and a half times what the values were rounded to afterward, as with marks
  out of 80 given in whole percent. Under twice, it takes more rows, and at about twice it's missed.
- The groups are only a few steps wide, and many times as far apart.

Partial rounding is missed if it makes fewer than six heaps, unless they hold nine rows in ten.

Three other combs may remain:
- **Two roundings mixed in one column,** such as durations given to the nearest 10 or 15 minutes.
- **Values kept to a few significant figures,** whose step grows past each power of ten.
- **A conversion that spans about 500 steps or more,** which may be missed.

The opposite mistake is rare, but a short column of whole numbers that are mostly zero can pass for
a conversion, and get a step such as 2.8.
