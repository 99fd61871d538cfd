fn layout_of(step: Int, steps_per_bin: Int, start: Int, bin_count: Size) -> Layout {
  Layout(
    Integer.from_int(step),
    Integer.from_int(steps_per_bin),
    Integer.from_int(start),
    bin_count,
  )
}

test "a value on an edge goes in the bin above, even at the last edge" {
  values = [-11, -10, -1, 0, 0, 9, 10, 500].map(value => Integer.from_int(value))
  histogram = count(layout_of(5, 2, -10, 2), values)
  expect histogram.below() == 1 and histogram.above() == 2
  expect histogram.counts() == [2, 3]
}

type Few = Int where 1 <= it <= 9

test "counting agrees with division" (
  values: List<i8>,
  step: Few,
  steps: Few,
  start: i8,
  bins: Few,
) {
  var expected = List.filled(bins + 2, 0)
  for value in values {
    bin = (Int(value) - start).floor_div(step * steps)
    expected[bin.clamp(-1, bins) + 1] += 1
  }

  exact = values.map(value => Integer.from_int(value))
  expect count(layout_of(step, steps, start, bins), exact).slots == expected
}
