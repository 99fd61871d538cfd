import ./analysis
import ./column { Limits }
import ./samples

// Returns the curve with its positions in the data's own units, and its heights in rows per unit.
fn curve_of(text: Str, low: Str? = none, high: Str? = none) -> List<Point> {
  limits = Limits { min: low.map(x => number.parse(x)), max: high.map(x => number.parse(x)) }
  source = column.read(text, limits: limits)
  found = analysis.analyze(source)
  histogram = found.histogram
  one = source.scale.one()
  start = number.ratio(histogram.layout.start(), one)
  width = number.ratio(histogram.layout.width, one)
  smoothing = Smoothing.of(found.rounding)
  curve(source.values, histogram.layout, smoothing, Window(source, histogram)).map(point => {
    Point { at: start + point.at * width, height: point.height / width }
  })
}

fn area(points: [Point]) -> F64 {
  var total = 0.0
  for at in 1..points.size {
    (left, right) = (points[at - 1], points[at])
    total += (right.at - left.at) * (left.height + right.height) / 2.0
  }

  total
}

test "the curve starts at a limit, and keeps the area that would have crossed it" {
  points = curve_of("0\n0\n0\n0\n0\n1\n1\n1\n2\n2\n3\n4\n", "0")
  expect points[0].at == 0.0
  expect points.find_max_by(point => point.height) == 0
  expect area(points).is_near(12.0, 0.01)
}

test "an upper limit by itself gives the mirror image of a lower one" {
  rising = curve_of("0\n0\n0\n0\n0\n-1\n-1\n-1\n-2\n-2\n-3\n-4\n", high: "0")
  falling = curve_of("0\n0\n0\n0\n0\n1\n1\n1\n2\n2\n3\n4\n", "0")
  expect rising.size == falling.size
  for at, point in rising.reversed() {
    expect point.at.is_near(-falling[at].at, 1e-9)
      and point.height.is_near(falling[at].height, 1e-9)
  }
}

type Score = Int where 0 <= it <= 30

test "between two limits, the area is the number of rows" (scores: List<Score>, top: Score) {
  // Most of the rows are at the limits, so none is an outlier.
  high = top + 1
  text = "0\n{high}\n".repeat(scores.size + 1) + scores.map(score => "{score % high}\n").join("")
  points = curve_of(text, "0", "{high}")
  expect points.all(point => -1e-9 <= point.at <= F64(high) + 1e-9 and point.height >= 0.0)
  expect (area(points) / F64(3 * scores.size + 2)).is_near(1.0, 1e-4)
}

test "flat data that was rounded has a flat curve, however many rows it has" {
  text = samples.flat(0, 9, each(1, 1000), 5.0)
  heights = curve_of(text, "-2.5", "47.5").map(point => point.height)
  expect heights.all(height => (height / heights[0]).is_near(1.0, 0.004))
}

test "the curve follows the bell that the data came from" {
  for point in curve_of(samples.bell(5000, 15.0, 5.0)) {
    exact = (-0.5 * ((point.at - 100.0) / 15.0).powi(2)).exp() / (15.0 * math.tau.sqrt())
    expect (point.height / 5000.0).is_near(exact, 0.002)
  }
}

test "distant limits change nothing" {
  expect curve_of("1\n2\n4\n", "-1e390", "1e390") == curve_of("1\n2\n4\n")
}

test "one value has no curve" { expect curve_of("5\n5\n", "4.999", "5.001").is_empty() }

test "inches as whole centimeters don't make the curve ripple" {
  text = List.filled_by(20, at => "{(F64(at) * 2.54).round()}\n").join("").repeat(50)

  // A sharp peak at one end calls for the narrowest bins.
  middle = curve_of(text + "0\n".repeat(200)).filter(point => 12.0 < point.at < 36.0)
  expect middle.all(point => (point.height / middle[0].height).is_near(1.0, 0.01))
}
