// A plot for each group, one above another, on the same axes.
part of picture

const first_panel_top = 104.0
const room_above_plot = 40.0
const panel_plot_height = 150.0
const panel_gap = 70.0

// A heading is up to a quarter wider than the same text in the note.
const widest_name = (right - left) / 1.25
const longest_name = 86

// Returns the group's values that are in ordinary bins, without their noise, or none if there
// aren't two that differ.
fn varied_values(values: [Integer], histogram: Histogram, scale: number.Scale) -> List<Integer>? {
  proved require number.is_ranked(values)
  claim if result is some(cleaned) { number.is_ranked(cleaned) }

  shown = values[histogram.below()..values.size - histogram.above()]
  if shown.is_empty() { return none }
  cleaned = noise.ByDigits(values, scale.one()).removed_from(shown)
  if cleaned.first() == cleaned.last() { none } else { cleaned }
}

// Returns none if the group has no curve.
fn smoothing_for(values: [Integer], group: GroupCounts, scale: number.Scale) -> Smoothing? {
  proved require number.is_ranked(values)

  match group.step {
    :own(detected) => Smoothing.of(detected)
    // The bins don't go by its spacing, but the curve would have teeth if it didn't.
    :too_few_rows => {
      cleaned = try varied_values(values, group.histogram, scale)
      Smoothing.of(rounding.detect(cleaned, scale.one(), values.size))
    }
    // The distance to a few odd values says nothing of the rounding, and would flatten the curve.
    :too_few_differ => varied_values(values, group.histogram, scale).map(_ => Smoothing {})
    :all_the_same => none
  }
}

fn describe_step(group: GroupCounts, scale: number.Scale) -> Text {
  match group.step {
    :own(detected) => describe_own_step(detected, group.counted_step, scale)
    :too_few_rows => "too few to show a step"
    :too_few_differ => "too few differ to show a step"
    :all_the_same => "all the same"
  }
}

fn describe_own_step(detected: Rounding, counted_step: Integer, scale: number.Scale) -> Text {
  size = shortened(scale.show(detected.grid.step), longest_word)
  if detected.evidence is not :converted(_) { return "step {size}" }
  if detected.grid.step == counted_step { return "step close to {size}" }
  "step close to {size}, which counts as {shortened(scale.show(counted_step), longest_word)}"
}

// A name that's shortened gets its group's position, since others may differ only in the middle.
fn fitted_name(name: Str, position: Int) -> Text {
  var fitted: Text = name, most = longest_name
  while name_width(fitted) > widest_name {
    fitted = "{shortened(name, most)} (group {position})"
    most -= 1
  }

  fitted
}

// Returns the heading, and the baseline of its last line.
fn draw_panel_heading(
  group: GroupCounts,
  position: Int,
  scale: number.Scale,
  top: F64,
) -> (Html, F64) {
  name = group.shown_name()
  heading = label(left, top, :start, :heading, fitted_name(name, position))
  var parts: List<Html> = ["<g><title>{name}</title>\n{heading}</g>\n"]
  var y = top + line_height
  facts = "{group.rows().with_noun("valid row")}, {describe_step(group, scale)}"
  parts.push(label(left, y, :start, :muted, facts))
  if group.teeth() is some(cause) {
    y += line_height
    parts.push(label(left, y, :start, :warning, "Here {note.teeth_warning(cause)}."))
  }

  (Html.join(parts), y)
}

// Returns the panels, and where the last one's axis is.
fn draw_panels(source: Column, found: Analysis, groups: [GroupCounts]) -> (Html, F64) {
  window = Window(source, found.histogram)
  all = List.filled_by(groups.size, at => {
    (values, histogram) = (source.groups[at].values, groups[at].histogram)
    smoothing = smoothing_for(values, groups[at], source.scale)
    curve = density.curve(values, histogram.layout, smoothing, window)
    Series { histogram, curve, unit: :percent }
  })

  peak = all.map(series => series.peak()).max() else panic("there's a group")
  var parts: List<Html> = [draw_legend(all)], top = first_panel_top
  for at, group in groups {
    (heading, baseline) = draw_panel_heading(group, at + 1, source.scale, top)
    axis_top = baseline + room_above_plot
    plot = Plot(source, found, all[at], axis_top, axis_top + panel_plot_height, peak)
    parts.push("<g class='panel'>\n{heading}{plot.draw()}</g>\n")
    top = plot.bottom + panel_gap
  }

  (Html.join(parts), top - panel_gap)
}
