import ./column { Limits }
import ./samples

fn edges(text: Str, limits: Limits = Limits {}) -> List<Text> {
  read = column.read(text, limits: limits)
  analyze(read).histogram.layout.edges.map(edge => read.scale.show(edge))
}

test "edges lie halfway between the recorded values" {
  expect edges("0.1\n0.2\n0.3\n0.3") == ["0.05", "0.15", "0.25", "0.35"]
  expect edges("-7") == ["-7.5", "-6.5"]
}

test "finely recorded values get round edges" {
  expect edges(samples.bell(500, 15.0, 0.001)).all(edge => edge.to_int() is not none)
}

test "a rounded bell has one peak" {
  step = each(0.25, 2.54, 5.0, 15.0)
  var text = ""
  for at in -24..=24 {
    rows = (30.0 * (-F64(at * at) / 128.0).exp()).to_int() else panic("it's at most 30")
    text.add("{samples.rounded(F64(at) * step, step)}\n".repeat(rows))
  }

  histogram = analyze(column.read(text)).histogram
  counts = histogram.counts()
  peak = counts.find_max_by(count => count) else panic("there's a bin")
  expect counts.size >= 5
  expect counts[..peak].is_sorted() and counts[peak..].reversed().is_sorted()
}

test "flat data stays flat to its ends" {
  histogram = analyze(column.read(samples.flat(1, 100, 4))).histogram
  expect histogram.slots == [0, 80, 80, 80, 80, 80, 0]
}

test "bins start or end at a stated limit" {
  expect edges(samples.flat(3, 25), Limits { min: number.parse(each("3", "2.2")) }).first() == "2.5"
  expect edges(samples.flat(3, 25), Limits { max: number.parse("25") }).last() == "25.5"
}

test "sharp detail gets narrower bins than the widest on offer" {
  text = samples.lines(600, 1, (edit rng) => {
    samples.rounded(F64(40 * rng.below(3)) + 3.0 * rng.normal(), 1.0)
  })

  steps = analyze(column.read(text)).histogram.layout.steps_per_bin.to_int()
  expect steps is some(2..=5)
}

test "far outliers go in the overflow bins, and leave the others as they were" {
  text = samples.bell(400, 15.0, 5.0)
  with_outliers = "{text}-999\n1e308\n5000.123\n"
  histogram = analyze(column.read(with_outliers)).histogram
  expect histogram.below() == 1 and histogram.above() == 2
  expect edges(with_outliers) == edges(text)
}

test "a stray is counted by its exact digits, even on an edge" {
  found = analyze(column.read("{samples.heights()}153.66999999999999999999\n153.67\n153.67"))
  expect found.histogram.slots[..4] == [0, 11, 22, 30]
}

test "fives in bins four wide are the comb that's avoided" {
  found = analyze(column.read("0\n5\n10\n15\n20\n25\n30\n35\n40\n".repeat(9)))
  expect found.histogram.counts() == [9, 9, 9, 9, 9, 9, 9, 9, 9]
  expect found.comparison?.toothed is some(comb)
    and comb.counts() == [9, 9, 9, 9, 0, 9, 9, 9, 9, 0, 9]
}

test "a precise value beside a limit doesn't get a sliver of a bin" {
  text = samples.flat(1, 29, 1, 5.0) + "1.1"
  expect edges(text, Limits { min: number.parse("1") }).first() == "-2.5"
}

test "a converted column takes just the multiples of its step" {
  source = column.read(samples.heights())
  expect analyze(source, number.parse("15.24")).histogram.counts() == [210, 450, 150]
  expect analyze(source, number.parse(each("2.5", "5", "5.1"))) fails :not_a_multiple(_)
}

test "values that weren't rounded take a round width, with round edges" {
  source = column.read(samples.lines(99, 1, (edit rng) => "{1.0 + rng.float()}"))
  layout = analyze(source, number.parse("0.25")).histogram.layout
  expect layout.edges.map(edge => source.scale.show(edge)) == ["1", "1.25", "1.5", "1.75", "2"]
}
