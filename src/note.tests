import ./number
import ./samples

fn said(text: Str, highest: number.Number? = none) -> Text {
  source = column.read(text, limits: column.Limits { max: highest })
  sentences(source, analysis.analyze(source)).join(" ")
}

test "the note says what the step rests on" {
  expect said("7.25").contains("so 0.01 is assumed.")
  expect said("1\n3\n5").contains("is 2: all 3 values are multiples of it, plus 1.")
  expect said("{samples.bell(99, 15.0, 5.0)}99.9").contains("is 5: 99 of 100 values")
  expect said("0.1\n0.2\n0.30000000000000004").contains("but for floating-point noise")
  expect said("0\n3\n5\n8\n10\n13\n15\n18\n".repeat(2)).contains("converted from another unit")
  expect said(samples.lines(99, 1, (edit rng) => "{rng.normal()}")).contains("far too fine")
}

test "a limit is mentioned only if it visibly cuts a bin" {
  expect said("1\n2\n3", number.parse("3")).contains("cuts the last bin short")
  expect not said("1.001\n2\n3", number.parse("3")).contains("limit")
}
