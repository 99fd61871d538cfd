import random
import ./column { Limits }
import ./outliers
import ./samples

data Outcome { source: Column, found: Analysis, grouping: Grouping }

fn Outcome.new(groups: [(Text, Text)], limits: Limits = Limits {}) -> Outcome {
  source = column.read(samples.grouped(groups), "x", limits, grouped_by: "g")
  found = analyze(source)
  Outcome { grouping: found.grouping else panic("there are groups"), source, found }
}

fn Outcome.shared_step(self) -> Text { @source.scale.show(@grouping.shared_step) }
fn Outcome.slots(self, group: Int) -> List<Int> { @grouping.groups[group].histogram.slots }

fn Outcome.candidates(self) -> List<Candidate> {
  @found.comparison?.candidates else panic("no width was asked for")
}

fn Outcome.edges(self) -> List<Text> {
  @found.histogram.layout.edges.map(edge => @source.scale.show(edge))
}

fn Outcome.toothed(self) -> List<Text> {
  @grouping.groups.filter(group => group.teeth() is not none).map(group => group.name)
}

test "flat groups that were rounded to 2 and to 5 both stay flat" {
  outcome = Outcome([("a", samples.flat(0, 29, 4, 2.0)), ("b", samples.flat(0, 11, 3, 5.0))])
  expect outcome.shared_step() == "10" and outcome.toothed().is_empty()
  expect outcome.edges() == ["-2.5", "7.5", "17.5", "27.5", "37.5", "47.5", "57.5", "67.5"]
  expect outcome.slots(0) == [0, 16, 20, 20, 20, 20, 20, 4, 0]
  expect outcome.slots(1) == [0, 6, 6, 6, 6, 6, 6, 0, 0]
}

test "a group has a step from 20 rows" {
  ones = samples.flat(0, 29)
  expect Outcome([("a", ones), ("b", samples.flat(0, 18, 1, 5.0))]).shared_step() == "1"
  expect Outcome([("a", ones), ("b", samples.flat(0, 19, 1, 5.0))]).shared_step() == "5"
}

test "and from 20 rows it's not in overflow for lying far from the others" {
  many = samples.flat(0, 2, 100)
  expect Outcome([("a", many), ("b", "9\n".repeat(19))]).slots(1) == [0, 0, 0, 0, 19]
  expect Outcome([("a", many), ("b", "9\n".repeat(20))]).found.histogram.above() == 0
}

test "a group whose values are all the same doesn't set the step, and isn't warned of" {
  outcome =
    Outcome([("same", "{each("0", "7", "0.123")} ".repeat(30)), ("b", samples.flat(0, 7, 3, 5.0))])
  expect outcome.shared_step() == "5" and outcome.toothed().is_empty()
  expect outcome.grouping.groups[0].step is :all_the_same
}

test "if no group has a step, all the rows together give one" {
  (zeros, sixes) = ("0 ".repeat(20), "6 ".repeat(20))
  expect Outcome([("a", zeros), ("b", sixes), ("few", "3 9")]).shared_step() == "3"
  expect Outcome([("a", zeros), ("b", sixes)]).shared_step() == "6"
  expect Outcome([("a", zeros), ("b", zeros)]).edges() == ["-0.5", "0.5"]
}

test "one value among 20 zeros isn't a far outlier if there are no other rows" {
  outcome = Outcome([("a", "0 ".repeat(20) + "500")])
  expect outcome.grouping.groups[0].step is :too_few_differ
  expect outcome.shared_step() == "500" and outcome.slots(0) == [0, 20, 1, 0]
}

test "a group's common value isn't a far outlier, though the odd ones beside it are" {
  outcome = Outcome([("a", samples.flat(0, 9, 40)), ("b", "50 ".repeat(18) + "3 60")])
  expect outcome.edges().last() == "59.5" and outcome.found.histogram.above() == 1
}

test "a group has a step again from 20 odd rows, or from more than one in ten" {
  (zeros, fives, has_step) = each((171, 19, false), (170, 19, true), (900, 20, true))
  outcome = Outcome([("a", "0 ".repeat(zeros) + "5 ".repeat(fives))])
  expect (outcome.grouping.groups[0].step is :own(_)) == has_step
}

test "a small group's value isn't a far outlier just for lying far from its own group" {
  outcome = Outcome([("a", samples.flat(0, 39)), ("b", "1 1 2 2 2 3 3 60")])
  expect outcome.found.histogram.above() == 0
}

test "a group with only far outliers leaves the bins and their scores as they were" {
  bell = samples.bell(400, 15.0, 1.0)
  (alone, both) = (Outcome([("a", bell)]), Outcome([("a", bell), ("b", "9000 9001")]))
  expect both.candidates() == alone.candidates()
}

test "a step that was left out only shows teeth if the width isn't a multiple of it" {
  expect Outcome([("a", samples.flat(0, 7, 5, 5.0)), ("b", samples.flat(0, 5, 5, 7.0))]).toothed()
    == ["a"]

  wide = Outcome([("a", samples.flat(0, 69, 1, 5.0)), ("b", samples.flat(0, 49, 1, 7.0))])
  expect wide.shared_step() == "7" and wide.edges()[..2] == ["-3.5", "66.5"]
  expect wide.toothed().is_empty()
}

test "two estimates of a converted step are one step" {
  narrow = samples.triangle(50, 9, 2, fahrenheit => (fahrenheit - 32.0) / 1.8)
  wide = samples.triangle(40, 61, 1, fahrenheit => (fahrenheit - 32.0) / 1.8)
  outcome = Outcome([("few", "20"), ("narrow", narrow), ("wide", wide)])
  steps = outcome.grouping.groups.filter_map(group => group.step.rounding()?.grid.step)
  expect steps[0] != steps[1]
  expect outcome.grouping.shared_step == steps[1]
  expect outcome.toothed().is_empty()
}

test "a stray beside a step that has no rows isn't taken for a step in the wrong bin" {
  // There is an edge at 168.91, between the step at 168.6 and the stray.
  drifting = samples.flat(58, 77, 10, 2.555, 1)
  rows = samples.grouped([
    ("a", samples.flat(50, 89, 10, 2.54, 1)),
    ("b", drifting.replace("168.6\n", "") + "169.3"),
  ])
  found = analyze(column.read(rows, "x", grouped_by: "g"), number.parse("2.54"))
  group = found.grouping?.groups[1] else panic("there are groups")
  expect group.step.rounding()?.conversion()?.rows_near_grid == 190 and group.teeth() is none
}

test "edges are lowered past a finer group's values that are finer still" {
  hundredths = List.filled_by(40, at => 10 * at).flat_map(at => [at, at, at, at + 5])
  outcome = Outcome([
    ("a", samples.flat(0, 19, 5, 0.2, 1)),
    ("b", hundredths.map(at => "{F64(at) / 100.0 + 36.6 - 36.6}").join(" ")),
  ])
  :own(finer) = outcome.grouping.groups[1].step else panic("it's large and varied")
  expect outcome.source.scale.show(finer.grid.step) == "0.1"
  expect outcome.edges().first() == "-0.125"
}

test "far outliers don't add to the steps that a group spans" {
  narrow = samples.flat(61, 74, 100, 2.54, 0) + "9000"
  expect Outcome([("a", narrow), ("b", samples.flat(53, 97, 10, 2.54, 0))]).shared_step() == "2.54"
}

test "each group is scored by itself, and the scores are added" {
  // Together these are flat, and would get the widest bins.
  stripes = [0.0, 2.0].map(shift => {
    samples.flat(0, 9, 9, 4.0, shift: shift) + samples.flat(0, 9, 9, 4.0, shift: shift + 1.0)
  })

  outcome = Outcome([("a", stripes[0]), ("b", stripes[1])])
  expect outcome.edges()[..2] == ["-0.5", "1.5"]

  bell = samples.bell(400, 15.0, 1.0)
  (once, twice) = (Outcome([("a", bell)]), Outcome([("a", bell), ("b", bell)]))
  for single in once.candidates() {
    width = single.histogram.layout.width
    double = twice.candidates().first_where(each => each.histogram.layout.width == width)
    expect double?.score == 2.0 * single.score
  }
}

test "a limit places the edges by the coarsest step" {
  groups: List<(Text, Text)> = [
    ("a", samples.flat(8, 37, 1, 2.0)),
    ("b", samples.flat(3, 14, 2, 5.0)),
  ]
  expect Outcome(groups, Limits { min: number.parse("15") }).edges().first() == "12.5"
  expect Outcome(groups, Limits { max: number.parse("75") }).edges().last() == "77.5"
}

type Kind = ones | twos | fives | quarters | inches | pounds | floats | constant
type Rows = Int where 1 <= it <= 120

data Drawn { kind: Kind, rows: Rows, center: i8, has_outlier: Bool, seed: u16 }

fn Drawn.lines(self) -> Text {
  lines = samples.lines(@rows, @seed, (edit rng) => {
    value = F64(@center) + 12.0 * rng.normal()
    match @kind {
      :ones => samples.rounded(value, 1.0)
      :twos => samples.rounded(value, 2.0)
      :fives => samples.rounded(value, 5.0)
      :quarters => samples.rounded(value, 0.25)
      :inches => ((value / 2.54).round() * 2.54).to_fixed(1)
      :pounds => ((value / 4.0).round() * 0.45359237).to_fixed(2)
      :floats => "{value}"
      :constant => "{@center}"
    }
  })

  if @has_outlier { "{lines}1e9\n" } else { lines }
}

test "one group has the bins and the counts that it has without groups" (
  drawn: Drawn,
  has_limit: Bool,
) {
  limits = Limits { min: if has_limit { number.parse("-200") } else { none } }
  alone = analyze(column.read(drawn.lines(), limits: limits))
  outcome = Outcome([("a", drawn.lines())], limits)
  expect Analysis { ..outcome.found, grouping: none } == alone
  expect outcome.grouping.groups[0].histogram == alone.histogram
}

test "beside any others, a large group has its own step, and only its own outliers overflow" (
  first: Drawn,
  others: [Drawn?; 3],
) {
  all = [first] + others.filter_map(other => other)
  outcome = Outcome(List.filled_by(all.size, at => ("g{at}", all[at].lines())))
  (scale, layout) = (outcome.source.scale, outcome.found.histogram.layout)
  expect Grid(outcome.grouping.shared_step).has(layout.width)

  for at, group in outcome.grouping.groups {
    source = column.read(all[at].lines())
    expect group.histogram.layout == layout and group.rows() == source.values.size
    odd_rows = source.values.count(value => value != source.values[source.values.size / 2])
    is_nearly_constant = odd_rows < 20 and 10 * odd_rows <= source.values.size
    expect (group.step is not :own(_)) == (source.values.size < 20 or is_nearly_constant)
    :own(own) = group.step else continue

    alone = analyze(source)
    expect scale.show(own.grid.step) == source.scale.show(alone.rounding.grid.step)
    expect scale.show(own.grid.origin) == source.scale.show(alone.rounding.grid.origin)
    expect group.inlier_rows == alone.inlier_rows <= group.histogram.counts().sum()
  }
}

test "an edge doesn't lie on a finer group's converted unit" {
  places = each(1, 2)
  even = samples.flat(30, 38, 20, 5.08, places)
  whole = samples.flat(59, 76, 20, 2.54, 1)
  outcome = Outcome([("even", even), ("whole", whole)])
  expect outcome.shared_step() == "5.08" and outcome.edges().first() == "148.59"
  expect outcome.slots(0) == [0, 20, 20, 20, 20, 20, 20, 20, 20, 20, 0]
  expect outcome.slots(1) == [0, 40, 40, 40, 40, 40, 40, 40, 40, 40, 0]
}

test "asking for a width that was compared gives that candidate's bins" (
  first: Drawn,
  second: Drawn?,
  has_min: Bool,
  has_max: Bool,
) {
  // The limits are the first group's ends, so that they move the edges.
  own = column.read(first.lines())
  ends =
    [own.values[0], own.values[own.values.size - 1]].map(end => number.parse(own.scale.show(end)))
  limits = Limits {
    min: if has_min { ends[0] } else { none },
    max: if has_max { ends[1] } else { none },
  }

  source = match second {
    some(other) => column.read(
      samples.grouped([("a", first.lines()), ("b", other.lines())]),
      "x",
      limits,
      grouped_by: "g",
    )
    none => column.read(first.lines(), limits: limits)
  }

  free = analyze(source)
  compared = free.comparison else panic("no width was asked for")
  for at, candidate in compared.candidates {
    layout = candidate.histogram.layout
    given = analyze(source, number.parse(source.scale.show(layout.width)))
    expect given.histogram.layout == layout
    if at == compared.chosen { expect given == Analysis { ..free, comparison: none } }
  }
}

test "a given width is warned of for just the groups whose step doesn't go into it" {
  rows =
    samples.grouped([("fives", samples.flat(0, 7, 5, 5.0)), ("sevens", samples.flat(0, 5, 5, 7.0))])
  source = column.read(rows, "x", grouped_by: "g")
  (width, cause) = each(("14", some(teeth.Cause.not_a_multiple)), ("35", none))
  groups = analyze(source, number.parse(width)).grouping?.groups else panic("there are two")
  expect groups.map(group => group.teeth()) == [cause, none]
}

// Whole numbers become `factor` times as much, written to so many `places`.
table Unit     | factor: F64 | places: Size {
  inches       | 2.54        | 1
  rough_inches | 2.54        | 0
  long_inches  | 2.575       | 1
  half_inches  | 1.27        | 1
  two_inches   | 5.08        | 1
}

data Flat { unit: Unit, first: Int, steps: Int, rows: Size }

fn Flat.new(unit: Unit, edit rng: random.Rng) -> Flat {
  Flat { unit, first: rng.below(40), steps: 12 + rng.below(60), rows: 3 + rng.below(20) }
}

fn Flat.lines(self) -> Text {
  samples.flat(@first, @first + @steps - 1, @rows, @unit.factor, @unit.places)
}

test "a converted group's steps fall evenly among the bins, or just then it's warned of" (
  others: (Unit, Unit?),
  seed: u16,
) {
  set_time_limit(120s)
  var rng = random.new(seed)
  units = [some(each(Unit.all)), some(others.0), others.1].filter_map(unit => unit)
  all = units.map(unit => Flat(unit, edit rng))
  source = column.read(
    samples.grouped(List.filled_by(all.size, at => ("g{at}", all[at].lines()))),
    "x",
    grouped_by: "g",
  )

  // Narrow bins show the most teeth, so this tries those and not just the best.
  compared = analyze(source).comparison else panic("no width was asked for")
  for candidate in compared.candidates.first_items(3) {
    layout = candidate.histogram.layout
    found = analyze(source, number.parse(source.scale.show(layout.width)))
    for at, group in found.grouping?.groups else panic("there are groups") {
      :own(own) = group.step else panic("each group is large")
      if own.evidence is not :converted(_) { continue }

      // The group is flat, so only its end bars may be lower than a full one.
      bars = group.histogram.counts().filter(count => count > 0)
      runs = group.histogram.counts().chunks_by(count => count > 0).count(run => run[0] > 0)
      full = number.ratio(layout.width, group.counted_step) * F64(all[at].rows)
      is_even = runs == 1
        and bars.all(count => F64(count) <= full)
        and (bars.size < 3 or bars[1..bars.size - 1].all(count => F64(count) == full))
      expect (group.teeth() is none) == (is_even and Grid(group.counted_step).has(layout.width))
    }
  }
}

type Usual = Int where 9 <= it <= 200

test "a group that's nearly all one value has no say in the step, and no outliers of its own" (
  common: i16,
  common_rows: Usual,
  first_odd: i16,
  more_odd: List<i16>,
  seed: u16,
) {
  odd = ([first_odd] + more_odd.first_items(21)).map(value => Int(value)).filter(x => x != common)
  odd_rows = odd + List.filled(each(0, 17, 18), common + 70_000)
  control = List.filled(common_rows, Int(common)) + odd_rows
  outcome = Outcome([
    ("control", control.map(value => "{value}").join(" ")),
    ("dosed", samples.bell(300, 3.0, 0.5, seed)),
  ])

  group = outcome.grouping.groups[0]
  is_nearly_one_value = 10 * common_rows >= 9 * control.size and odd_rows.size <= 19
  expect (group.step is not :own(_)) == (control.size < 20 or is_nearly_one_value)
  if control.size < 20 or not is_nearly_one_value { return }
  expect outcome.shared_step() == "0.5"

  // Its common value is in the sample that the bins cover, and so are just those of the others that
  // aren't far outliers among all the rows.
  scale = outcome.source.scale
  usual = outliers.inliers(outcome.source.values)
  kept = control.count(whole => {
    value = scale.units(number.parse("{whole}"))
    whole == common or usual.has(value)
  })

  dosed = outcome.grouping.groups[1]
  expect dosed.step is :own(_)
  expect outcome.found.inlier_rows == kept + dosed.inlier_rows
  expect group.histogram.counts().sum() >= kept
}
