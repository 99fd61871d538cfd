import ./number
import ./samples

fn said(text: Str, highest: number.Number? = none) -> Text {
  source = column.read(text, limits: column.Limits { max: highest })
  sentences(source, analysis.analyze(source)).join(" ")
}

test "the note says what the step rests on" {
  expect said("7.25").contains("so 0.01 is assumed.")
  expect said("1\n3\n5").contains("is 2: all 3 values are multiples of it, plus 1.")
  expect said("{samples.bell(99, 15.0, 5.0)}99.9").contains("is 5: 99 of 100 values")
  expect said("0.1\n0.2\n0.30000000000000004").contains("but for floating-point noise")
  expect said("0\n3\n5\n8\n10\n13\n15\n18\n".repeat(2)).contains("converted from another unit")
  expect said(samples.lines(99, 1, (edit rng) => "{rng.normal()}")).contains("far too fine")
}

test "the count of values on a converted step leaves out the far outliers" {
  heights = samples.heights()
  expect said("{heights}171.3\n999")
    .contains("2.54: 810 of 811 values (far outliers aside) are spaced")
  expect said("{heights}999").contains("2.54: the values are spaced")
}

test "a stray counts as one if it's right beside a step, or has more digits" {
  stray = each("170.1", "170.3", "170.18", "195.61", "171.3456789012345")
  expect said(samples.heights() + stray).contains("2.54: 810 of 811 values are spaced")
}

test "one valid row in twenty may be a stray, far outliers included" {
  heights = samples.heights()
  expect said(heights + "171.3\n".repeat(42)).contains("2.54: 810 of 852 values are")
  expect not said(heights + "171.3\n".repeat(43)).contains("converted")
  expect said(heights + "171.3\n".repeat(43) + "508\n".repeat(7))
    .contains("2.54: 810 of 853 values")
}

test "edges are only about halfway between heaps if a converted unit lies just halfway" {
  evens = samples.triangle(30, 9, 20, twos => twos * 2.0 * 2.54)
  expect said(samples.heights()).contains("Edges lie halfway between steps")
  expect said(samples.heights() + evens).contains("Edges lie about halfway between steps")
}

test "each overflow bin's values are named, whatever order the rows came in" {
  expect said("900\n-500.5\n{samples.bell(99, 15.0, 5.0)}1e4\n-700\n950").ends_with(
    "The lower overflow bin has 2 far outliers, from -700 to -500.5. "
      + "The upper overflow bin has 3 far outliers, from 900 to 10000."
  )
}

test "a limit is mentioned only if it visibly cuts a bin" {
  expect said("1\n2\n3", number.parse("3")).contains("cuts the last bin short")
  expect not said("1.001\n2\n3", number.parse("3")).contains("limit")
}

fn said_of_groups(groups: [(Text, Text)]) -> Text {
  source = column.read(samples.grouped(groups), "x", grouped_by: "g")
  sentences(source, analysis.analyze(source)).join(" ")
}

test "each group gets the usual sentence on its step" {
  floats = samples.lines(99, 1, (edit rng) => (170.0 + rng.normal()).to_fixed(12))
  note =
    said_of_groups([("a", "170 ".repeat(20)), ("b", floats), ("c", samples.heights() + "171.3")])
  expect note.starts_with(
    "For a, one value can't show a rounding step. "
      + "For b, the rounding step is 1e-12, far too fine to make teeth. "
      + "For c, the rounding step is close to 2.54: 810 of 811 values are spaced"
  )
  expect said_of_groups([("b", floats)]).contains("wide, a whole multiple of it.")
}

test "the overflow sentences are about all the groups" {
  expect said_of_groups([("a", "{samples.bell(99, 15.0, 5.0)}950"), ("b", "100 900 -500")])
    .ends_with(
      "The lower overflow bin has 1 far outlier, at -500. "
        + "The upper overflow bin has 2 far outliers, from 900 to 950."
    )
}
