// A plot for each group, one above another, on the same axes.
part of picture

const first_panel_top = 104.0
const room_above_plot = 40.0
const panel_plot_height = 150.0
const panel_gap = 70.0

// A heading is up to a quarter wider than the same text in the note.
const widest_name = (right - left) / 1.25
const longest_name = 86

// A group may have no step for the bins to go by, but its curve needs to know how it was rounded.
// Returns none if none of its values is in an ordinary bin.
fn rounding_for_curve(values: [Integer], group: GroupCounts, scale: number.Scale) -> Rounding? {
  proved require number.is_ranked(values)

  if group.step is some(step) { return step.rounding }
  shown = values[group.histogram.below()..values.size - group.histogram.above()]
  if shown.is_empty() { return none }
  one = scale.one()
  detected = rounding.detect(noise.ByDigits(values, one).removed_from(shown), one, values.size)

  // The distance to a few odd values says nothing of the rounding, and would flatten the curve.
  if not group.few_differ or detected.evidence is :single_value { return detected }
  Rounding { grid: Grid(group.histogram.layout.step), evidence: :counted(shown.size) }
}

fn describe_step(group: GroupCounts, scale: number.Scale) -> Text {
  if group.is_small() { return "too few to show a step" }
  if group.few_differ { return "too few differ to show a step" }
  step = group.step else return "all the same"
  own = step.rounding.grid.step
  (size, counted) =
    (shortened(scale.show(own), longest_word), shortened(scale.show(step.counted), longest_word))
  match step.rounding.evidence {
    :single_value => panic("a group with one value has no step")
    :counted(_) => "step {size}"
    :converted(_) if own == step.counted => "step close to {size}"
    :converted(_) => "step close to {size}, which counts as {counted}"
  }
}

// A name that's shortened gets its group's position, since others may differ only in the middle.
fn fitted_name(name: Str, position: Int) -> Text {
  var fitted: Text = name, most = longest_name
  while name_width(fitted) > widest_name {
    fitted = "{shortened(name, most)} (group {position})"
    most -= 1
  }

  fitted
}

// Returns the heading, and the baseline of its last line.
fn draw_panel_heading(
  group: GroupCounts,
  position: Int,
  scale: number.Scale,
  top: F64,
) -> (Html, F64) {
  name = group.shown_name()
  heading = label(left, top, :start, :heading, fitted_name(name, position))
  var parts: List<Html> = ["<g><title>{name}</title>\n{heading}</g>\n"]
  var y = top + line_height
  facts = "{group.rows().with_noun("valid row")}, {describe_step(group, scale)}"
  parts.push(label(left, y, :start, :muted, facts))
  if group.may_show_teeth() {
    y += line_height
    parts.push(label(left, y, :start, :warning, "Here {note.teeth_warning(group)}."))
  }

  (Html.join(parts), y)
}

// Returns the panels, and where the last one's axis is.
fn draw_panels(source: Column, found: Analysis, groups: [GroupCounts]) -> (Html, F64) {
  window = Window(source, found.histogram)
  all = List.filled_by(groups.size, at => {
    (values, histogram) = (source.groups[at].values, groups[at].histogram)
    curve = match rounding_for_curve(values, groups[at], source.scale) {
      some(detected) => density.curve(values, histogram.layout, detected, window)
      none => []
    }

    Series { histogram, curve, unit: :percent }
  })

  peak = all.map(series => series.peak()).max() else panic("there's a group")
  var parts: List<Html> = [draw_legend(all)], top = first_panel_top
  for at, group in groups {
    (heading, baseline) = draw_panel_heading(group, at + 1, source.scale, top)
    axis_top = baseline + room_above_plot
    plot = Plot(source, found, all[at], axis_top, axis_top + panel_plot_height, peak)
    parts.push("<g class='panel'>\n{heading}{plot.draw()}</g>\n")
    top = plot.bottom + panel_gap
  }

  (Html.join(parts), top - panel_gap)
}
