// Reads a picture back, for the other tests: its labels, its bars and its curve, and the axes that
// they are measured against.

fn between(text: Str, before: Str, after: Str) -> Str {
  rest = text.cut_text(before).1 else panic("the picture lacks {before}")
  rest.cut_text(after).0
}

pub fn float(text: Str) -> F64 {
  text.replace(",", "").to_float() else panic("{text} isn't a number")
}

fn attribute(element: Str, name: Str) -> F64 { float(between(element, " {name}='", "'")) }

pub fn elements(svg: Str, start: Str) -> List<Text> {
  svg.replace(">\n<title>", "><title>")
    .lines()
    .filter(line => line.starts_with(start))
    .map(line => "{line}")
}

pub data Label { x: F64, y: F64, text: Text }

pub fn labels(svg: Str, anchor: Str, role: Str) -> List<Label> {
  elements(svg, "<text ")
    .filter(line => line.contains("text-anchor='{anchor}' class='{role}'"))
    .map(line => Label {
      x: attribute(line, "x"),
      y: attribute(line, "y"),
      text: between(line, ">", "<"),
    })
}

pub fn texts(svg: Str, anchor: Str, role: Str) -> List<Text> {
  labels(svg, anchor, role).map(label => label.text)
}

fn tooltip(element: Str) -> Str { between(element, "<title>", "</title>") }

// Returns what each bar says when it's pointed at. Its edges may be beyond a float's range.
pub fn tooltips(svg: Str) -> List<Text> {
  elements(svg, "<rect class=").map(element => "{tooltip(element)}")
}

pub fn rows_in_bars(svg: Str) -> Int {
  tooltips(svg).sum(tip => tip.cut_text(": ").1?.to_int() else panic("a tooltip ends in a count"))
}

pub data Spot { x: F64, y: F64 }

pub fn spots(element: Str) -> List<Spot> {
  between(element, "points='", "'").words().map(pair => {
    (x, y) = pair.cut(',')
    Spot { x: float(x), y: float(y else "") }
  })
}

// A bar holds the values from `low` up to `high`, by its tooltip.
pub data Bar {
  is_overflow: Bool,
  low: F64,
  high: F64,
  count: F64,
  left: F64,
  right: F64,
  top: F64,
  bottom: F64,
}

fn Bar.new(element: Str) -> Bar {
  tip = tooltip(element)
  (low, high) = if tip.starts_with("&lt;") {
    (-F64.infinity(), float(between(tip, " ", " ")))
  } else if tip.starts_with("≥") {
    (float(between(tip, " ", " ")), F64.infinity())
  } else {
    (float(between(tip, "[", ",")), float(between(tip, ", ", ")")))
  }

  (left, top) = (attribute(element, "x"), attribute(element, "y"))
  Bar {
    is_overflow: element.contains("class='overflow'"),
    low,
    high,
    count: float(between(element, ": ", "<")),
    left,
    right: left + attribute(element, "width"),
    top,
    bottom: top + attribute(element, "height"),
  }
}

pub fn Bar.center(self) -> F64 { (@left + @right) / 2.0 }

// Each tick is a number and its pixel.
pub data Axis { ticks: List<(F64, F64)> }

pub fn Axis.pixel(self, value: F64) -> F64 {
  [first, .., last] = @ticks else panic("an axis can't be read from under two ticks")
  first.1 + (value - first.0) * (last.1 - first.1) / (last.0 - first.0)
}

pub data Chart { svg: Text, across: Axis, up: Axis, bars: List<Bar>, curve: List<Spot> }

// `unit` follows each number on the vertical axis.
pub fn read_chart(take svg: Text, unit: Str = "") -> Chart {
  // A count is written 4 pixels below its rule, and a value 20 below the rule for 0.
  counts = labels(svg, "end", "muted").filter(label => label.text[0].is_digit())
  up = Axis {
    ticks: counts.map(label => (float(between("({label.text})", "(", "{unit})")), label.y - 4.0)),
  }

  values = labels(svg, "middle", "muted").filter(label => label.y == up.pixel(0.0) + 20.0)
  Chart {
    across: Axis { ticks: values.map(label => (float(label.text), label.x)) },
    up,
    bars: elements(svg, "<rect class=").map(element => Bar(element)),
    curve: elements(svg, "<polyline").flat_map(spots),
    svg,
  }
}

// Returns the area under the curve, in rows or in a panel's percent.
pub fn Chart.area(self) -> F64 {
  bar = @bars.first_where(each => not each.is_overflow) else panic("there's an ordinary bar")
  one_row = (@across.pixel(bar.high) - @across.pixel(bar.low)) * (@up.pixel(0.0) - @up.pixel(1.0))
  var pixels = 0.0
  for at in 1..@curve.size {
    (left, right) = (@curve[at - 1], @curve[at])
    pixels += (right.x - left.x) * (@up.pixel(0.0) - (left.y + right.y) / 2.0)
  }

  pixels / one_row
}

pub fn Chart.heights(self) -> List<(F64, F64)> {
  @up.ticks.map(((percent, y)) => (percent, (@up.pixel(0.0) - y).round_to(1)))
}
