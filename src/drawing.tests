// Reads the picture as an analyst would, against its own axes, and compares that with the rows.
import random
import ./analysis
import ./column { Limits }
import ./number
import ./picture
import ./read_svg { Chart, elements, float, labels, read_chart, spots, texts }
import ./samples

// Lengths are written to a tenth of a pixel, and reading one off an axis adds a few such errors.
const pixel_error = 0.3

fn limits_of(lowest: F64?, highest: F64?) -> Limits {
  Limits { min: lowest.map(x => number.parse("{x}")), max: highest.map(x => number.parse("{x}")) }
}

fn chart_of(rows: Str, lowest: F64? = none, highest: F64? = none, width: F64? = none) -> Chart {
  source = column.read(rows, limits: limits_of(lowest, highest))
  found = analysis.analyze(source, width.map(x => number.parse("{x}")))
  read_chart(picture.draw(source, found, "Test"))
}

type Shape = bell | flat | rising | spike
type End = open | outlier | limit_on_it | limit_at_half_a_step | limit_at_a_step

table Step | size: F64 {
  eighths  | 0.125
  ones     | 1.0
  fives    | 5.0
}

data Case { values: List<F64>, lowest: F64?, highest: F64? }

// `outward` is a step away from the other values.
fn limit_past(value: F64, outward: F64, end: End) -> F64? {
  match end {
    :open | :outlier => none
    :limit_on_it => value
    :limit_at_half_a_step => value + outward / 2.0
    :limit_at_a_step => value + outward
  }
}

fn Case.new(shape: Shape, step: Step, low: End, high: End, seed: Int) -> Case {
  var rng = random.new(seed)
  spread = 2.0 * F64(3.0).powi(rng.below(6))
  var values = List
    .filled_by(20 + rng.below(600), _ => {
      deviations = match shape {
        :bell => rng.normal()
        :flat => 4.0 * rng.float()
        :rising => -2.0 * rng.normal().abs()
        :spike => if rng.below(2) == 0 { 0.0 } else { 2.0 * rng.normal() }
      }

      (spread * deviations).round() * step.size
    })
    .sorted()

  lowest = limit_past(values[0], -step.size, low)
  highest = limit_past(values[values.size - 1], step.size, high)
  if low is :outlier { values.push(-1e6) }
  if high is :outlier { values.append([1e6, 2e6]) }
  Case { values, lowest, highest }
}

fn Case.chart(self) -> Chart {
  chart_of(@values.map(value => "{value}\n").join(""), @lowest, @highest)
}

fn check_axes(chart: Chart) {
  for (count, y) in chart.up.ticks {
    expect y.is_near(chart.up.pixel(count), pixel_error)
    expect chart.svg.contains("<path class='rule' d='M80 {y.round_to(1)}H920'/>")
  }

  for (value, x) in chart.across.ticks {
    expect x.is_near(chart.across.pixel(value), pixel_error)
    expect chart.svg.contains("<path class='axis' d='M{x} 440v5'/>")
  }

  expect chart.across.pixel(0.0) < chart.across.pixel(1.0) and chart.up.pixel(0.0) == 440.0
}

// The vertical axis is `height` pixels long, and one row is `per_row` on it.
fn check_bars(case: Case, chart: Chart, height: F64, per_row: F64) {
  // Together these put each row in just one bar.
  expect case.values.all(value => chart.bars.count(bar => bar.low <= value < bar.high) == 1)
  for bar in chart.bars {
    expect bar.count == F64(case.values.count(value => bar.low <= value < bar.high))

    // A bar stands on the axis and is as tall as its count, or else just tall enough to see.
    expect bar.bottom.is_near(chart.up.pixel(0.0), 1e-9)
    expect bar.top.is_near(min(chart.up.pixel(bar.count * per_row), bar.bottom - 2.5), pixel_error)
    expect bar.top >= chart.up.pixel(0.0) - height

    expect bar.is_overflow == (bar.high - bar.low == F64.infinity())
    if bar.is_overflow { continue }

    // It runs from edge to edge, but not past a limit, and is wide enough to see.
    left = chart.across.pixel(max(bar.low, case.lowest else bar.low))
    right = chart.across.pixel(min(bar.high, case.highest else bar.high))
    expect bar.center().is_near((left + right) / 2.0, pixel_error)
    expect (bar.right - bar.left).is_near(max(right - left, 5.0), pixel_error)
  }
}

// An overflow bar stands apart on its own side, and the others fill most of the plot.
fn check_overflow(chart: Chart) {
  for at, bar in chart.bars {
    if not bar.is_overflow { continue }
    is_lower = bar.low == -F64.infinity()
    expect at == if is_lower { 0 } else { chart.bars.size - 1 }
    if is_lower {
      expect 80.0 <= bar.left < bar.right < chart.curve[0].x - 20.0
    } else {
      expect chart.curve[chart.curve.size - 1].x + 20.0 < bar.left < bar.right <= 920.0
    }

    bound = if is_lower { "&lt; {bar.high}" } else { "≥ {bar.low}" }
    captions = labels(chart.svg, "middle", "warning")
      .filter(label => label.x == bar.center() and label.y < 500.0)
    expect captions.map(label => label.text) == ["overflow", bound]
  }

  ordinary = chart.bars.filter(bar => not bar.is_overflow)
  expect ordinary[ordinary.size - 1].right - ordinary[0].left >= 400.0
}

fn check_counts(chart: Chart) {
  // The ordinary bars go without their counts only if the longest wouldn't fit on one.
  ordinary = chart.bars.filter(bar => not bar.is_overflow)
  width = chart.across.pixel(ordinary[0].high) - chart.across.pixel(ordinary[0].low)
  room = width - (ordinary.map(bar => 7.0 * F64("{bar.count}".size)).max() else 0.0)
  counts = labels(chart.svg, "middle", "count")
  is_bare = counts.size < chart.bars.size
  expect if is_bare { room < pixel_error } else { room > -pixel_error }

  labeled = chart.bars.filter(bar => bar.is_overflow or not is_bare)
  expect counts.size == labeled.size
  for at, bar in labeled {
    expect float(counts[at].text) == bar.count
    expect counts[at].x.is_near(bar.center(), pixel_error)

    // It's just above the bar, or above the curve there.
    nearby = chart.curve.filter(spot => (spot.x - bar.center()).abs() <= 11.0).map(spot => spot.y)
    highest = min(bar.top, nearby.min() else bar.top)
    expect highest - 5.0 - pixel_error <= counts[at].y <= bar.top - 5.0 + pixel_error
  }
}

fn check_curve(case: Case, chart: Chart) {
  expect chart.curve.map(spot => spot.x).is_sorted()
  expect chart.curve.all(spot => 116.0 <= spot.y <= chart.up.pixel(0.0))
  if case.lowest is some(limit) {
    expect chart.curve[0].x >= chart.across.pixel(limit) - pixel_error
  }

  if case.highest is some(limit) {
    expect chart.curve[chart.curve.size - 1].x <= chart.across.pixel(limit) + pixel_error
  }

  ends = [
    (case.lowest, chart.curve[0].x, chart.bars[0]),
    (case.highest, chart.curve[chart.curve.size - 1].x, chart.bars[chart.bars.size - 1]),
  ]
  for (stated, x, bar) in ends {
    limit = stated else continue

    // Past an overflow bin, the limit is off the axis.
    if bar.is_overflow { continue }
    expect x.is_near(chart.across.pixel(limit), pixel_error)
    expect chart.svg.contains("<path class='limit' d='M{x} 440V")
      and chart.svg.contains(">limit {limit}<")
  }

  if case.lowest is not none
      and case.highest is not none
      and chart.bars.all(bar => not bar.is_overflow) {
    expect (chart.area() / F64(case.values.size)).is_near(1.0, 0.005)
  }
}

fn check_column(case: Case, chart: Chart) {
  check_axes(chart)
  check_bars(case, chart, height: 324.0, per_row: 1.0)
  check_overflow(chart)
  check_counts(chart)
  check_curve(case, chart)
}

fn check(case: Case) { check_column(case, case.chart()) }

test "the bars, their counts and the curve are where the axes say" (
  shape: Shape,
  step: Step,
  low: End,
  high: End,
  seed: u16,
) {
  check(Case(shape, step, low, high, seed))
}

test "that holds for each kind of end" {
  check(Case(:flat, :fives, each(End.all), each(End.all), 1))
}

test "it holds for a given width, from one bin to a hundred" {
  values = List.filled_by(150, at => F64(5 * (at * 7 % 100)))
  case = Case { values, lowest: 0.0, highest: 495.0 }
  width = each(5.0, 35.0, 250.0, 495.0, 1000.0)
  rows = case.values.map(value => "{value}\n").join("")
  chart = chart_of(rows, case.lowest, case.highest, width)
  check_column(case, chart)
  expect chart.bars.all(bar => bar.high - bar.low == width)
}

test "the drawn curve stops at an upper limit, and keeps the area that would have crossed it" {
  chart = chart_of("{"10\n".repeat(40)}{"9\n".repeat(20)}{"8\n".repeat(8)}7\n7\n6\n", highest: 10.0)
  expect chart.curve.last()?.x == 920.0 and chart.across.pixel(10.0).is_near(920.0, pixel_error)
  expect chart.curve.last()?.y == chart.curve.map(spot => spot.y).min()
  expect chart.area().is_near(71.0, 0.2)
}

test "values on an upper limit that's an edge get a bar that can be seen" {
  values = List.filled_by(400, at => F64(at * at * 7919 % 100_003 % 100_000) / 1000.0) + [100.0]
  case = Case { values, lowest: 0.0, highest: 100.0 }
  check(case)
  expect case.chart().bars.last()?.low == 100.0
}

test "one row beside thousands can be seen, and a long count isn't squeezed onto a narrow bar" {
  rows = List.filled_by(60, at => "{at}\n".repeat(if 20 <= at < 41 { 1200 } else { 1 })).join("")
  chart = chart_of("{rows}9999\n")
  check_counts(chart)
  expect texts(chart.svg, "middle", "count") == ["1"]
  expect chart.bars.all(bar => bar.count > 1.0 or bar.bottom - bar.top == 2.5)
}

test "the chosen sketch has the shape of the bars" {
  chart = chart_of("5\n10\n10\n15\n15\n15\n15\n25\n")
  outline = elements(chart.svg, "<polygon class='chosen'").flat_map(spots)
  expect outline[2..].map(spot => outline[0].y - spot.y)
    == [12.0, 12.0, 24.0, 24.0, 48.0, 48.0, 0.0, 0.0, 12.0, 12.0]
  expect outline[2..].map(spot => (spot.x - outline[1].x).round_to(1))
    == [0.0, 31.6, 31.6, 63.2, 63.2, 94.8, 94.8, 126.4, 126.4, 158.0]
}

fn panels(
  groups: [(Text, Text)],
  lowest: F64? = none,
  highest: F64? = none,
  width: F64? = none,
) -> List<Chart> {
  source = column.read(samples.grouped(groups), "x", limits_of(lowest, highest), grouped_by: "g")
  found = analysis.analyze(source, width.map(x => number.parse("{x}")))
  svg = picture.draw(source, found, "Test")
  expect svg.count(">Widths compared") == Int(width is none) and svg.count(">Why these bins<") == 1
  (plots, _) = svg.cut_text(if width is none { ">Widths compared" } else { ">Why these bins<" })
  plots.cut_last('\n').0
    .split_text("<g class='panel'>")
    .list()[1..]
    .map(panel => read_chart(panel, "%"))
}

fn check_panel(case: Case, chart: Chart) {
  check_bars(case, chart, height: 150.0, per_row: 100.0 / F64(case.values.size))

  counts = labels(chart.svg, "middle", "count")
  for bar in chart.bars {
    if bar.is_overflow or counts.size == chart.bars.size {
      expect counts.any(
        label => label.x.is_near(bar.center(), pixel_error) and float(label.text) == bar.count
      )
    }
  }

  expect chart.svg.count(">overflow<") == chart.bars.count(bar => bar.is_overflow)
  for spot in chart.curve {
    expect chart.up.pixel(0.0) - 150.0 <= spot.y <= chart.up.pixel(0.0)
    if case.lowest is some(limit) { expect spot.x >= chart.across.pixel(limit) - pixel_error }
    if case.highest is some(limit) { expect spot.x <= chart.across.pixel(limit) + pixel_error }
  }
}

// A small group has just the middle values of its case.
data Member { shape: Shape, step: Step, is_small: Bool, has_outliers: Bool, seed: u16 }

fn Member.values(self) -> List<F64> {
  values = Case(@shape, @step, :open, if @has_outliers { :outlier } else { :open }, @seed).values
  if @is_small { values[values.size / 2 - 5..values.size / 2 + 5] } else { values }
}

test "each panel has its own group's bars, on the same axes as the others" (
  members: [Member; 3],
  has_limits: Bool,
) {
  groups = members.map(member => member.values())
  all = groups.flat_map(values => values)
  (lowest, highest) = if has_limits {
    (all.min(), all.max().map(x => x + 1.0))
  } else {
    (none, none)
  }

  named = List.filled_by(3, at => ("g{at}", groups[at].map(value => "{value}").join(" ")))
  charts = panels(named, lowest, highest)
  expect charts.size == 3
  for at, chart in charts {
    check_panel(Case { values: groups[at], lowest, highest }, chart)
    expect chart.across == charts[0].across and chart.heights() == charts[0].heights()

    heading = labels(chart.svg, "start", "heading")[0]
    expect heading.text == "g{at}" and (at == 0 or heading.y > charts[at - 1].up.pixel(0.0) + 50.0)
    expect chart.svg.contains(">{groups[at].size} valid rows, ")
    if has_limits
        and all.all(value => value < 1e6)
        and charts.all(each => each.bars.all(bar => not bar.is_overflow))
        and not chart.curve.is_empty() {
      expect chart.area().is_near(100.0, 1.0)
    }
  }
}

test "40 rows and 4,000 of the same shape look the same" {
  shape = "5 10 10 15 15 15 15 20 20 25 "
  [few, many] =
    panels([("few", shape.repeat(4)), ("many", shape.repeat(400))]) else panic("there are two")
  shift = many.up.pixel(0.0) - few.up.pixel(0.0)
  expect texts(many.svg, "middle", "count") == ["400", "800", "1,600", "800", "400"]
  expect few.curve.size == many.curve.size and few.area().is_near(100.0, 0.5)
  for at, spot in few.curve {
    expect (spot.y + shift).is_near(many.curve[at].y, pixel_error)
  }

  for at, bar in few.bars {
    expect (bar.top + shift).is_near(many.bars[at].top, pixel_error)
  }
}

test "a panel gives its group's step, and says if it may show teeth" {
  charts = panels([
    ("inches", samples.heights()),
    ("whole", samples.triangle(160, 19, 1, cm => cm)),
    ("same", "170 ".repeat(20)),
    ("few", "171 175"),
    ("far", "9000"),
  ])
  expect charts.map(chart => texts(chart.svg, "start", "muted")[0]) == [
    "810 valid rows, step close to 2.54",
    "100 valid rows, step 1",
    "20 valid rows, all the same",
    "2 valid rows, too few to show a step",
    "1 valid row, too few to show a step",
  ]
  expect charts.map(chart => chart.svg.contains("false teeth may show"))
    == [false, true, false, false, false]
  expect charts.map(chart => not chart.curve.is_empty()) == [true, true, false, true, false]
}

test "a small group's curve has no teeth, though its step is wider than the bins" {
  sharp = samples.triangle(0, 41, 1, whole => whole) + "20\n".repeat(400)
  charts = panels([("sharp", sharp), ("tens", "0 10 10 20 20 20 30 30 40")], 0.0, 40.0)
  expect charts[1].bars.all(bar => bar.high - bar.low == 1.0)

  heights = charts[1].curve.map(spot => -spot.y)
  peak = heights.find_max_by(height => height) else panic("there's a curve")
  expect heights[..peak].is_sorted() and heights[peak..].reversed().is_sorted()
  expect charts[1].area().is_near(100.0, 1.0)
}

test "a few odd values don't flatten their group's curve" {
  spread = samples.triangle(0, 41, 1, whole => whole)
  chart = panels([("spread", spread), ("control", "10 ".repeat(19) + "40")], width: 1.0)[1]
  peak = chart.curve.min_by(spot => spot.y) else panic("there's a curve")
  expect peak.x.is_near(chart.across.pixel(10.0), 2.0) and peak.y < chart.up.pixel(60.0)
  expect chart.area().is_near(100.0, 1.0)
}

test "limits that are far closer than a bin is wide leave no room for a curve" {
  unit = each(1e-3, 1e-12)
  fine = List.filled_by(30, at => "{F64(at) * unit / 32.0}").join(" ")
  charts = panels([("zeros", "0 ".repeat(20)), ("fine", fine)], 0.0, unit, width: 1.0)
  expect charts.all(chart => chart.curve.is_empty() and chart.bars[0].top == chart.up.pixel(100.0))
}
