// The bars, the curve and their axes.
part of picture

const plot_top = 116.0
const plot_bottom = 440.0

// An overflow bin stands apart from the axis, in a column of its own.
const overflow_column = 96.0
const overflow_width = 36.0

// No bar with a row in it is too small to see, even if a limit leaves it no width.
const least_bar_height = 2.5
const least_bar_width = 5.0

// What the vertical axis measures.
table Unit | caption: Str | suffix: Str | legend: Str {
  rows     | "rows"       | ""          | "density, in rows per full bin"
  percent  | "of group"   | "%"         | "density, in % per full bin"
}

// What one plot shows: the whole column, or a group. The curve's heights are in rows.
data Series { histogram: Histogram, curve: List<Point>, unit: Unit }

fn Series.in_units(self, rows: F64) -> F64 {
  match @unit {
    :rows => rows
    :percent => 100.0 * rows / F64(@histogram.slots.sum())
  }
}

fn Series.peak(self) -> F64 {
  var rows = 0.0
  for count in @histogram.slots { rows = max(rows, F64(count)) }
  for point in @curve { rows = max(rows, point.height) }
  @in_units(rows)
}

// The vertical axis runs from 0 at `bottom` to `peak` at `top`. The horizontal one goes by the
// whole column.
data Plot {
  source: read Column,
  found: read Analysis,
  series: read Series,
  window: Window,
  axis_left: F64,
  axis_right: F64,
  top: F64,
  bottom: F64,
  peak: F64,
}

// A vast bin can leave the limits too close together for a float to tell apart. The axis then has
// the whole bins.
fn window_to_draw(source: Column, histogram: Histogram) -> Window {
  window = Window(source, histogram)
  if ((right - left) / (window.high - window.low)).is_finite() { return window }
  Window { low: 0.0, high: F64(histogram.layout.bin_count()), floor: none, ceiling: none }
}

fn Plot.new(
  source: Column,
  found: Analysis,
  series: Series,
  top: F64,
  bottom: F64,
  peak: F64,
) -> Plot {
  all = found.histogram
  axis_left = if all.below() > 0 { left + overflow_column } else { left }
  axis_right = if all.above() > 0 { right - overflow_column } else { right }
  Plot {
    source,
    found,
    series,
    window: window_to_draw(source, all),
    axis_left,
    axis_right,
    top,
    bottom,
    peak,
  }
}

fn Plot.bin_width(self) -> F64 { (@axis_right - @axis_left) / (@window.high - @window.low) }
fn Plot.x(self, position: F64) -> F64 { @axis_left + (position - @window.low) * @bin_width() }
fn Plot.level(self, units: F64) -> F64 { @bottom - (@bottom - @top) * units / @peak }
fn Plot.y(self, rows: F64) -> F64 { @level(@series.in_units(rows)) }
fn Plot.bar_top(self, count: Int) -> F64 { min(@y(F64(count)), @bottom - least_bar_height) }

fn Plot.count_axis(self) -> Html {
  unit = @series.unit
  var parts: List<Html> = [label(left - 8.0, @top - 18.0, :end, :muted, unit.caption)]
  spacing = ticks.count_spacing(@peak)
  var tick = 0
  while F64(tick) <= @peak {
    y = @level(F64(tick))
    parts.push("<path class='rule' d='M{left} {px(y)}H{right}'/>\n")
    parts.push(label(left - 8.0, y + 4.0, :end, :muted, "{tick.with_commas()}{unit.suffix}"))
    tick += spacing
  }

  Html.join(parts)
}

fn Plot.value_axis(self) -> Html {
  layout = @found.histogram.layout
  axis = ticks.Axis {
    low: layout.start().add(number.scaled(layout.width, @window.low)),
    high: layout.start().add(number.scaled(layout.width, @window.high)),
    scale: @source.scale,
    characters: ((@axis_right - @axis_left) / character_width).to_int_clamped(),
  }

  var parts: List<Html> = ["<path class='axis' d='M{@axis_left} {@bottom}H{@axis_right}'/>\n"]
  for tick in axis.ticks(@found.rounding.grid) {
    x = @x(density.position(layout, tick))
    text = shortened(@source.scale.show(tick), longest_word)
    parts.push("<path class='axis' d='M{px(x)} {@bottom}v5'/>\n")
    parts.push(label(x, @bottom + 20.0, :middle, :muted, text))
  }

  Html.join(parts)
}

type BarKind = bar | overflow
data Bar { kind: BarKind, slot: Int, count: Int, center: F64, width: F64 }

fn Plot.bar(self, slot: Int) -> Bar {
  slots = @series.histogram.slots
  count = slots[slot]
  if slot == 0 or slot == slots.size - 1 {
    center = if slot == 0 { left + overflow_width * 0.75 } else { right - overflow_width * 0.75 }
    return Bar { kind: :overflow, slot, count, center, width: overflow_width }
  }

  low = @x(max(F64(slot - 1), @window.low))
  high = @x(min(F64(slot), @window.high))
  Bar {
    kind: :bar,
    slot,
    count,
    center: (low + high) / 2.0,
    width: max(high - low, least_bar_width),
  }
}

fn Plot.draw_bar(self, bar: Bar) -> Html {
  (x, y) = (px(bar.center - bar.width / 2.0), px(@bar_top(bar.count)))
  range = report.describe_slot(@found.histogram.layout, bar.slot, @source.scale)
  """
    <rect class='{bar.kind}' x='{x}' y='{y}' width='{px(bar.width)}' height='{px(@bottom - y)}'>
    <title>{range}: {bar.count}</title></rect>

    """
}

fn Plot.overflow_caption(self, bar: Bar) -> Html {
  layout = @found.histogram.layout
  (sign, edge) = if bar.slot == 0 { ("<", layout.start()) } else { ("≥", layout.end()) }
  bound = "{sign} {shortened(@source.scale.show(edge), 16)}"
  Html.join([
    label(bar.center, @bottom + 20.0, :middle, :warning, "overflow"),
    label(bar.center, @bottom + 36.0, :middle, :warning, bound),
  ])
}

// A count stands on its bar, or above the curve if that would run through it.
fn Plot.label_baseline(self, bar: Bar) -> F64 {
  top = @bar_top(bar.count)
  reach = text_width(bar.count.with_commas()) / 2.0
  heights = @series.curve
    .filter(point => (@x(point.at) - bar.center).abs() <= reach)
    .map(point => @y(point.height))
  is_crossed = heights.any(y => top - line_height < y < top)
  (if is_crossed and heights.min() is some(highest) { highest } else { top }) - 5.0
}

// Overflow bins always show their counts. The others do if there's room for all of them.
fn Plot.bar_labels(self, bars: [Bar]) -> Html {
  has_room =
    bars.all(bar => bar.kind is :overflow or text_width(bar.count.with_commas()) <= @bin_width())
  var parts = List<Html>()
  for bar in bars {
    if bar.kind is :overflow { parts.push(@overflow_caption(bar)) }
    if bar.kind is :overflow or has_room {
      parts.push(label(bar.center, @label_baseline(bar), :middle, :count, bar.count.with_commas()))
    }
  }

  Html.join(parts)
}

fn Plot.draw_curve(self) -> Html {
  if @series.curve.is_empty() { return "" }
  points = @series.curve.map(point => "{px(@x(point.at))},{px(@y(point.height))}").join(" ")
  "<polyline class='curve' points='{points}'/>\n"
}

// Explains the curves, if there are any.
fn draw_legend(all: [Series]) -> Html {
  series = all.first_where(each => not each.curve.is_empty()) else return ""
  x = right - 150.0
  "<path class='curve' d='M{x - 32.0} 62h24'/>\n{label(x, 66.0, :start, :muted, series.unit.legend)}"
}

fn Plot.draw_limit(self, x: F64, anchor: Anchor, limit: Integer) -> Html {
  text = "limit {shortened(@source.scale.show(limit), longest_word)}"
  caption =
    label(if anchor is :start { x + 5.0 } else { x - 5.0 }, @top - 22.0, anchor, :muted, text)
  "<path class='limit' d='M{x} {@bottom}V{@top - 32.0}'/>\n{caption}"
}

fn Plot.draw(self, legend: Html = "") -> Html {
  bars =
    List.filled_by(@found.histogram.slots.size, slot => @bar(slot)).filter(bar => bar.count > 0)
  var parts: List<Html> = [@count_axis()]
  parts.append(bars.map(bar => @draw_bar(bar)))
  if @source.min is some(limit) and @window.floor == @window.low {
    parts.push(@draw_limit(@axis_left, :start, limit))
  }

  if @source.max is some(limit) and @window.ceiling == @window.high {
    parts.push(@draw_limit(@axis_right, :end, limit))
  }

  "{parts}{@value_axis()}{@draw_curve()}{legend}{@bar_labels(bars)}"
}

// Returns the plot of the whole column, and where its axis is.
fn draw_column(source: Column, found: Analysis) -> (Html, F64) {
  histogram = found.histogram
  smoothing = Smoothing.of(found.rounding)
  curve = density.curve(source.values, histogram.layout, smoothing, Window(source, histogram))
  series = Series { histogram, curve, unit: :rows }
  plot = Plot(source, found, series, plot_top, plot_bottom, series.peak())
  (plot.draw(draw_legend([series])), plot_bottom)
}
