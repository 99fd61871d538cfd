// The bars, the curve and their axes.
part of picture

const plot_top = 116.0
const plot_bottom = 440.0

// An overflow bin stands apart from the axis, in a column of its own.
const overflow_column = 96.0
const overflow_width = 36.0

// No bar with a row in it is too small to see, even if a limit leaves it no width.
const least_bar_height = 2.5
const least_bar_width = 5.0

const curve_legend = "density, in rows per full bin"

data Plot {
  source: read Column,
  found: read Analysis,
  window: Window,
  curve: List<Point>,
  axis_left: F64,
  axis_right: F64,
  top_count: F64,
}

fn Plot.new(source: Column, found: Analysis) -> Plot {
  histogram = found.histogram
  window = Window(source, histogram)
  curve = density.curve(source.values, found, window)
  var top_count = 0.0
  for count in histogram.slots { top_count = max(top_count, F64(count)) }
  for point in curve { top_count = max(top_count, point.height) }

  axis_left = if histogram.below() > 0 { left + overflow_column } else { left }
  axis_right = if histogram.above() > 0 { right - overflow_column } else { right }
  Plot { source, found, window, curve, axis_left, axis_right, top_count }
}

fn Plot.bin_width(self) -> F64 { (@axis_right - @axis_left) / (@window.high - @window.low) }
fn Plot.x(self, position: F64) -> F64 { @axis_left + (position - @window.low) * @bin_width() }
fn Plot.y(self, count: F64) -> F64 { plot_bottom - (plot_bottom - plot_top) * count / @top_count }
fn Plot.bar_top(self, count: Int) -> F64 { min(@y(F64(count)), plot_bottom - least_bar_height) }

fn Plot.count_axis(self) -> Html {
  var parts: List<Html> = [label(left - 8.0, plot_top - 18.0, :end, :muted, "rows")]
  spacing = ticks.count_spacing(@top_count)
  var count = 0
  while F64(count) <= @top_count {
    y = @y(F64(count))
    parts.push("<path class='rule' d='M{left} {px(y)}H{right}'/>\n")
    parts.push(label(left - 8.0, y + 4.0, :end, :muted, count.with_commas()))
    count += spacing
  }

  Html.join(parts)
}

fn Plot.value_axis(self) -> Html {
  layout = @found.histogram.layout
  axis = ticks.Axis {
    low: layout.start().add(number.scaled(layout.width, @window.low)),
    high: layout.start().add(number.scaled(layout.width, @window.high)),
    scale: @source.scale,
    characters: ((@axis_right - @axis_left) / character_width).to_int_clamped(),
  }

  var parts: List<Html> = ["<path class='axis' d='M{@axis_left} {plot_bottom}H{@axis_right}'/>\n"]
  for tick in axis.ticks(@found.rounding.grid) {
    x = @x(density.position(layout, tick))
    text = shortened(@source.scale.show(tick), longest_word)
    parts.push("<path class='axis' d='M{px(x)} {plot_bottom}v5'/>\n")
    parts.push(label(x, plot_bottom + 20.0, :middle, :muted, text))
  }

  Html.join(parts)
}

type BarKind = bar | overflow
data Bar { kind: BarKind, slot: Int, count: Int, center: F64, width: F64 }

fn Plot.bar(self, slot: Int) -> Bar {
  slots = @found.histogram.slots
  count = slots[slot]
  if slot == 0 or slot == slots.size - 1 {
    center = if slot == 0 { left + overflow_width * 0.75 } else { right - overflow_width * 0.75 }
    return Bar { kind: :overflow, slot, count, center, width: overflow_width }
  }

  low = @x(max(F64(slot - 1), @window.low))
  high = @x(min(F64(slot), @window.high))
  Bar {
    kind: :bar,
    slot,
    count,
    center: (low + high) / 2.0,
    width: max(high - low, least_bar_width),
  }
}

fn Plot.draw_bar(self, bar: Bar) -> Html {
  (x, y) = (px(bar.center - bar.width / 2.0), px(@bar_top(bar.count)))
  range = report.describe_slot(@found.histogram.layout, bar.slot, @source.scale)
  """
    <rect class='{bar.kind}' x='{x}' y='{y}' width='{px(bar.width)}' height='{px(plot_bottom - y)}'>
    <title>{range}: {bar.count}</title></rect>

    """
}

fn Plot.overflow_caption(self, bar: Bar) -> Html {
  layout = @found.histogram.layout
  (sign, edge) = if bar.slot == 0 { ("<", layout.start()) } else { ("≥", layout.end()) }
  bound = "{sign} {shortened(@source.scale.show(edge), 16)}"
  Html.join([
    label(bar.center, plot_bottom + 20.0, :middle, :warning, "overflow"),
    label(bar.center, plot_bottom + 36.0, :middle, :warning, bound),
  ])
}

// A count stands on its bar, or above the curve if that would run through it.
fn Plot.label_baseline(self, bar: Bar) -> F64 {
  top = @bar_top(bar.count)
  reach = text_width(bar.count.with_commas()) / 2.0
  heights = @curve
    .filter(point => (@x(point.at) - bar.center).abs() <= reach)
    .map(point => @y(point.height))
  is_crossed = heights.any(y => top - line_height < y < top)
  (if is_crossed and heights.min() is some(highest) { highest } else { top }) - 5.0
}

// Overflow bins always show their counts. The others do if there's room for all of them.
fn Plot.bar_labels(self, bars: [Bar]) -> Html {
  has_room =
    bars.all(bar => bar.kind is :overflow or text_width(bar.count.with_commas()) <= @bin_width())
  var parts = List<Html>()
  for bar in bars {
    if bar.kind is :overflow { parts.push(@overflow_caption(bar)) }
    if bar.kind is :overflow or has_room {
      parts.push(label(bar.center, @label_baseline(bar), :middle, :count, bar.count.with_commas()))
    }
  }

  Html.join(parts)
}

fn Plot.draw_curve(self) -> Html {
  if @curve.is_empty() { return "" }
  points = @curve.map(point => "{px(@x(point.at))},{px(@y(point.height))}").join(" ")
  legend = right - 150.0
  """
    <polyline class='curve' points='{points}'/>
    <path class='curve' d='M{legend - 32.0} 62h24'/>
    {label(legend, 66.0, :start, :muted, curve_legend)}
    """
}

fn Plot.draw_limit(self, x: F64, anchor: Anchor, limit: Integer) -> Html {
  text = "limit {shortened(@source.scale.show(limit), longest_word)}"
  caption =
    label(if anchor is :start { x + 5.0 } else { x - 5.0 }, plot_top - 22.0, anchor, :muted, text)
  "<path class='limit' d='M{x} {plot_bottom}V{plot_top - 32.0}'/>\n{caption}"
}

fn Plot.draw(self) -> Html {
  bars =
    List.filled_by(@found.histogram.slots.size, slot => @bar(slot)).filter(bar => bar.count > 0)
  var parts: List<Html> = [@count_axis()]
  parts.append(bars.map(bar => @draw_bar(bar)))
  if @source.min is some(limit) and @window.floor == @window.low {
    parts.push(@draw_limit(@axis_left, :start, limit))
  }

  if @source.max is some(limit) and @window.ceiling == @window.high {
    parts.push(@draw_limit(@axis_right, :end, limit))
  }

  "{parts}{@value_axis()}{@draw_curve()}{@bar_labels(bars)}"
}
