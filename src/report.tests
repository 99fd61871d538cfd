import ./samples

fn written(text: Str) -> Text {
  source = column.read(text)
  write(source, analysis.analyze(source))
}

test "one stray height is one more row in the same bins" {
  expected = """
    811 valid rows in 17 bins

    bin               count
    [151.13, 153.67)     10  #####
    [153.67, 156.21)     20  #########
    [156.21, 158.75)     30  ##############
    [158.75, 161.29)     40  ##################
    [161.29, 163.83)     50  #######################
    [163.83, 166.37)     60  ###########################
    [166.37, 168.91)     70  ################################
    [168.91, 171.45)     81  ####################################
    [171.45, 173.99)     90  ########################################
    [173.99, 176.53)     80  ####################################
    [176.53, 179.07)     70  ################################
    [179.07, 181.61)     60  ###########################
    [181.61, 184.15)     50  #######################
    [184.15, 186.69)     40  ##################
    [186.69, 189.23)     30  ##############
    [189.23, 191.77)     20  #########
    [191.77, 194.31)     10  #####

    width  bins  score
     2.54    17  chosen
     5.08     9  3.0 worse
     7.62     6  16.1 worse
    10.16     5  24.5 worse

    The rounding step is close to 2.54: 810 of 811 values are spaced that far apart,
    as if they were converted from another unit and rounded again. Bins are 2.54
    wide, exactly 1 step, so each has room for equally many rounded values. Of the 4
    multiples compared, this one best balances detail against noise. Edges lie
    halfway between steps, and a value on an edge goes in the bin above.

    """
  expect written("{samples.heights()}171.3") == expected
}

// Returns the totals, the first bin, the counts and the start of the note.
fn outline(text: Str) -> List<Text> {
  source = column.read(text)
  found = analysis.analyze(source)
  [
    note.totals(found),
    describe_slot(found.histogram.layout, 1, source.scale),
    found.histogram.counts().map(count => "{count}").join(" "),
    note.sentences(source, found)[0].cut_text(" are spaced that far apart, as if").0,
  ]
}

test "a stray doesn't hide whole degrees Fahrenheit given in Celsius" {
  degrees = samples.triangle(50, 21, 10, fahrenheit => (fahrenheit - 32.0) / 1.8)
  expect outline("{degrees}15.3") == [
    "1,211 valid rows in 7 bins",
    "[9.7305, 11.3955)",
    "60 150 240 311 240 150 60",
    "The rounding step is close to 0.555: 1,210 of 1,211 values",
  ]
}

test "a stray doesn't make five inches the step" {
  expect outline("{samples.triangle(53, 31, 8, inches => inches * 2.54)}171.3") == [
    "2,049 valid rows in 16 bins",
    "[130.81, 135.89)",
    "8 40 72 104 136 168 200 233 248 216 184 152 120 88 56 24",
    "The rounding step is close to 2.54: 2,048 of 2,049 values",
  ]
}

test "strays may all differ" {
  strays = "160.5 161.0 161.6 162.1 163.1 163.6 164.2 164.7 165.6 166.1 166.7 167.2 168.1 168.6 "
    + "169.2 169.7 170.7 171.2 171.8 172.3 173.2 173.7 174.3 174.8 175.8 176.3 176.9 177.4 "
    + "178.3 178.8 179.4 179.9 180.8 181.3 181.9 182.4 183.4 183.9 184.5 185.0"
  expect outline(samples.heights() + strays.replace(" ", "\n")) == [
    "850 valid rows in 17 bins",
    "[151.13, 153.67)",
    "10 20 30 42 54 64 74 84 94 84 74 64 54 42 30 20 10",
    "The rounding step is close to 2.54: 810 of 850 values",
  ]
}

test "a stray may lie beyond an end" {
  expect outline("{samples.heights()}150.7") == [
    "811 valid rows in 9 bins",
    "[148.59, 153.67)",
    "11 50 90 130 170 150 110 70 30",
    "The rounding step is close to 2.54: 810 of 811 values",
  ]
}

test "one more row doesn't make a comb of whole knots given exactly in km/h" {
  speeds = samples.flat(5, 24, 25, 1.852, 3)
  expect outline("{speeds}25.0") == [
    "501 valid rows in 5 bins",
    "[8.334, 15.742)",
    "100 100 101 100 100",
    "The rounding step is 1.852: 500 of 501 values are multiples of it, too many for chance.",
  ]
}

test "a converted column with no strays has no count of them" {
  expect outline(samples.heights()) == [
    "810 valid rows in 17 bins",
    "[151.13, 153.67)",
    "10 20 30 40 50 60 70 80 90 80 70 60 50 40 30 20 10",
    "The rounding step is close to 2.54: the values",
  ]
}

test "thin tails aren't taken for strays" {
  expect outline(samples.triangle(355, 31, 2, tenths => tenths / 10.0)) == [
    "512 valid rows in 11 bins",
    "[35.45, 35.75)",
    "12 30 48 66 84 90 72 54 36 18 2",
    "The rounding step is 0.1: all 512 values are multiples of it.",
  ]
}

test "the heights of toddlers and adults make two peaks, and no comb" {
  in_cm = [(38, 9), (62, 13)].map(((first, steps)) => {
    samples.triangle(first, steps, 10, inches => inches * 2.54)
  })

  expect outline(in_cm.join("")) == [
    "740 valid rows in 19 bins",
    "[95.25, 100.33)",
    "30 70 90 50 10 0 0 0 0 0 0 0 30 70 110 130 90 50 10",
    "The rounding step is close to 2.54: the values",
  ]
}

test "whole numbers in two groups aren't taken for converted ones" {
  expect outline([1, 10].map(first => samples.triangle(first, 5, 10, whole => whole)).join("")) == [
    "180 valid rows in 14 bins",
    "[0.5, 1.5)",
    "10 20 30 20 10 0 0 0 0 10 20 30 20 10",
    "The rounding step is 1: all 180 values are multiples of it.",
  ]
}

test "weights that were often given to the nearest five pounds make no comb in kilograms" {
  whole = samples.triangle(128, 45, 2, pounds => pounds * 0.45359237)
  rounded = samples.triangle(26, 9, 30, fives => fives * 5.0 * 0.45359237)
  expect outline(whole + rounded)[2..] == [
    "60 140 220 300 368 300 220 140 60",
    "The rounding step is close to 2.27: 964 of 1,808 values",
  ]
}
