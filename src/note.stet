// The sentences that explain a histogram.
import big { Integer }
import ./analysis { Analysis, GroupCounts, Grouping }
import ./bins { Histogram, Layout }
import ./column { Column }
import ./density
import ./edges
import ./grid { Grid }
import ./number { Scale }
import ./rounding { Rounding }
import ./teeth

// With this many steps in a bin, the "step" is only where the digits of a float run out.
const unrounded_steps_per_bin = 1_000_000_000

// The note mentions a limit that takes at least this share of a bin.
const visible_cut = 0.05

pub fn sentences(source: Column, found: Analysis) -> List<Text> {
  proved require found.histogram.is_of(source.values)

  var all = match found.grouping {
    some(grouping) => on_groups(grouping, found.histogram.layout, source.scale)
    none => on_column(source, found)
  }

  all.append(on_teeth(found))
  all.append([on_choice(found), on_edges(found)])
  all.append(on_limits(source, found))
  all.append(on_overflow(source, found))
  all.append(column.describe_skipped(source.skipped))
  all
}

pub fn totals(found: Analysis) -> Text {
  histogram = found.histogram
  rows = histogram.slots.sum().with_noun("valid row")
  bins = histogram.layout.bin_count().with_noun("bin")
  overflow = histogram.below() + histogram.above()
  if overflow == 0 { return "{rows} in {bins}" }
  "{rows}: {histogram.counts().sum().with_commas()} in {bins}, {overflow.with_commas()} in overflow"
}

// Returns a sentence without its capital, so that it can follow a group's name.
fn on_rounding(detected: Rounding, inlier_rows: Int, valid_rows: Int, scale: Scale) -> Text {
  grid = detected.grid
  step = scale.show(grid.step)
  aside = if inlier_rows < valid_rows { " (far outliers aside)" } else { "" }
  values = "{inlier_rows.with_commas()} values{aside}"
  match detected.evidence {
    :single_value => "one value can't show a rounding step, so {step} is assumed."
    :converted(conversion) => {
      rows = conversion.rows_near_grid
      spaced = if rows == inlier_rows { "the values" } else { "{rows.with_commas()} of {values}" }
      "the rounding step is close to {step}: {spaced} are spaced that far apart, "
        + "as if they were converted from another unit and rounded again."
    }
    :counted(rows) => {
      share = if rows == inlier_rows { "all" } else { "{rows.with_commas()} of" }
      offset = if grid.origin.is_zero() { "" } else { ", plus {scale.show(grid.origin)}" }
      odds = if rows < inlier_rows { ", too many for chance" } else { "" }
      noise = if detected.ignores_noise { " but for floating-point noise" } else { "" }
      "the rounding step is {step}: {share} {values} are multiples of it{noise}{offset}{odds}."
    }
  }
}

fn capitalized(sentence: Str) -> Text { "{sentence[..1].upper_ascii()}{sentence[1..]}" }

fn is_unrounded(step: Integer, layout: Layout) -> Bool {
  layout.width.compare(step.mul_int(unrounded_steps_per_bin)) >= 0
}

fn on_unrounded(step: Integer, scale: Scale) -> Text {
  "the rounding step is {scale.show(step)}, far too fine to make teeth."
}

fn on_width(step: Integer, layout: Layout, scale: Scale) -> Text {
  width = scale.show(layout.width)
  if is_unrounded(step, layout) { return "Bins are {width} wide, a whole multiple of it." }

  steps = Grid(step).index_of(layout.width).to_int() else panic("that many count as unrounded")
  "Bins are {width} wide, exactly {steps.with_noun("step")}, "
    + "so each has room for equally many rounded values."
}

fn on_column(source: Column, found: Analysis) -> List<Text> {
  (layout, scale) = (found.histogram.layout, source.scale)
  width = on_width(layout.step, layout, scale)
  if is_unrounded(layout.step, layout) {
    return ["{capitalized(on_unrounded(layout.step, scale))} {width}"]
  }

  [capitalized(on_rounding(found.rounding, found.inlier_rows, source.values.size, scale)), width]
}

fn on_group(group: GroupCounts, scale: Scale) -> Text {
  match group.step {
    :own(detected) if is_unrounded(detected.grid.step, group.histogram.layout) =>
      on_unrounded(detected.grid.step, scale)
    :own(detected) => on_rounding(detected, group.inlier_rows, group.rows(), scale)
    :too_few_rows => "there are too few rows to show a step."
    :too_few_differ => "too few values differ to show a rounding step."
    :all_the_same => "one value can't show a rounding step."
  }
}

fn on_groups(grouping: Grouping, layout: Layout, scale: Scale) -> List<Text> {
  var all = grouping.groups.map(group => "For {group.shown_name()}, {on_group(group, scale)}")
  all.push("The shared step is {scale.show(grouping.shared_step)}.")
  all.push(on_width(grouping.shared_step, layout, scale))
  all
}

// Returns the words for a group that may show teeth.
pub fn teeth_warning(cause: teeth.Cause) -> Text { "{cause.description}, so false teeth may show" }

fn warning_for(group: GroupCounts, cause: teeth.Cause) -> Text {
  "For {group.shown_name()}, {teeth_warning(cause)}."
}

// Returns a sentence for each group that may show teeth.
pub fn on_teeth(found: Analysis) -> List<Text> {
  claim if found.grouping is some(grouping) {
    every group in grouping.groups {
      if group.teeth() is some(cause) { result.has(warning_for(group, cause)) }
    }
  }

  grouping = found.grouping else return []
  grouping.groups.filter_map(group => group.teeth().map(cause => warning_for(group, cause)))
}

fn on_choice(found: Analysis) -> Text {
  count = found.comparison?.candidates.size else return "The width is the one you asked for."
  if count == 1 {
    return "The other multiples that were tried give too few bins or too many."
  }

  "Of the {count} multiples compared, this one best balances detail against noise."
}

fn on_edges(found: Analysis) -> Text {
  if edges.are_halfway(found.histogram.layout.steps_per_bin) {
    is_halfway = found.rounding.grid.halfway().has(found.histogram.layout.start())
    place = if is_halfway { "halfway" } else { "about halfway" }
    steps = if found.grouping is none { "steps" } else { "the coarsest steps" }
    "Edges lie {place} between {steps}, and a value on an edge goes in the bin above."
  } else {
    "A value on an edge goes in the bin above."
  }
}

fn on_limits(source: Column, found: Analysis) -> List<Text> {
  window = density.Window(source, found.histogram)
  cuts = [("first", window.low), ("last", F64(found.histogram.layout.bin_count()) - window.high)]
  cuts
    .filter(((_, share)) => share >= visible_cut)
    .map(((bin, _)) => "A stated limit cuts the {bin} bin short, so it may look low.")
}

// Returns the values in the lower overflow bin and those in the upper one, in order.
fn overflowing(source: Column, histogram: Histogram) -> ([Integer], [Integer]) {
  proved require histogram.is_of(source.values)
  claim result.0 == histogram.layout.in_slot(0, source.values)
  claim result.1 == histogram.layout.in_slot(histogram.slots.size - 1, source.values)

  proof bins.overflow_is_at_the_ends(histogram, source.values)
  (source.values.first_items(histogram.below()), source.values.last_items(histogram.above()))
}

fn on_overflow(source: Column, found: Analysis) -> List<Text> {
  proved require found.histogram.is_of(source.values)

  (lower, upper) = overflowing(source, found.histogram)
  sides = [("lower", lower), ("upper", upper)]
  sides.filter_map(((side, values)) => {
    low = source.scale.show(try values.first())
    high = source.scale.show(try values.last())
    place = if low == high { "at {low}" } else { "from {low} to {high}" }
    some("The {side} overflow bin has {values.size.with_noun("far outlier")}, {place}.")
  })
}
