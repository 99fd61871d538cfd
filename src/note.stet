// The sentences that explain a histogram.
import big { Integer }
import ./analysis { Analysis }
import ./bins { Histogram }
import ./column { Column }
import ./density
import ./widths

// With this many steps in a bin, the "step" is only where the digits of a float run out.
const unrounded_steps_per_bin = 1_000_000_000

// The note mentions a limit that takes at least this share of a bin.
const visible_cut = 0.05

pub fn sentences(source: Column, found: Analysis) -> List<Text> {
  proved require found.histogram.is_of(source.values)

  var all: List<Text> = if is_unrounded(found) {
    [on_unrounded(source, found)]
  } else {
    [on_rounding(source, found), on_width(source, found)]
  }

  all.append([on_choice(found), on_edges(found)])
  all.append(on_limits(source, found))
  all.append(on_overflow(source, found))
  all.append(column.describe_skipped(source.skipped))
  all
}

pub fn totals(found: Analysis) -> Text {
  histogram = found.histogram
  rows = histogram.slots.sum().with_noun("valid row")
  bins = histogram.layout.bin_count().with_noun("bin")
  overflow = histogram.below() + histogram.above()
  if overflow == 0 { return "{rows} in {bins}" }
  "{rows}: {histogram.counts().sum().with_commas()} in {bins}, {overflow.with_commas()} in overflow"
}

fn on_rounding(source: Column, found: Analysis) -> Text {
  grid = found.rounding.grid
  step = source.scale.show(grid.step)
  aside = if found.inlier_rows < source.values.size { " (far outliers aside)" } else { "" }
  values = "{found.inlier_rows.with_commas()} values{aside}"
  match found.rounding.evidence {
    :single_value => "One value can't show a rounding step, so {step} is assumed."
    :converted(rows, _) => {
      spaced = if rows == found.inlier_rows {
        "the values"
      } else {
        "{rows.with_commas()} of {values}"
      }

      "The rounding step is close to {step}: {spaced} are spaced that far apart, "
        + "as if they were converted from another unit and rounded again."
    }
    :counted(rows) => {
      share = if rows == found.inlier_rows { "all" } else { "{rows.with_commas()} of" }
      offset = if grid.origin.is_zero() { "" } else { ", plus {source.scale.show(grid.origin)}" }
      odds = if rows < found.inlier_rows { ", too many for chance" } else { "" }
      noise = if found.rounding.ignores_noise { " but for floating-point noise" } else { "" }
      "The rounding step is {step}: {share} {values} are multiples of it{noise}{offset}{odds}."
    }
  }
}

fn is_unrounded(found: Analysis) -> Bool {
  steps = found.histogram.layout.steps_per_bin.to_int() else return true
  steps >= unrounded_steps_per_bin
}

fn on_unrounded(source: Column, found: Analysis) -> Text {
  layout = found.histogram.layout
  "The rounding step is {source.scale.show(layout.step)}, far too fine to make teeth. "
    + "Bins are {source.scale.show(layout.width)} wide, a whole multiple of it."
}

fn on_width(source: Column, found: Analysis) -> Text {
  layout = found.histogram.layout
  steps = layout.steps_per_bin.to_int() else panic("more steps than that count as unrounded")
  "Bins are {source.scale.show(layout.width)} wide, exactly {steps.with_noun("step")}, "
    + "so each has room for equally many rounded values."
}

fn on_choice(found: Analysis) -> Text {
  if found.candidates.size == 1 {
    return "The other multiples that were tried give too few bins or too many."
  }

  "Of the {found.candidates.size} multiples compared, this one best balances detail against noise."
}

fn on_edges(found: Analysis) -> Text {
  if widths.has_halfway_edges(found.histogram.layout.steps_per_bin) {
    place = if found.rounding.centers() == found.rounding.grid {
      "halfway"
    } else {
      "about halfway"
    }

    "Edges lie {place} between steps, and a value on an edge goes in the bin above."
  } else {
    "A value on an edge goes in the bin above."
  }
}

fn on_limits(source: Column, found: Analysis) -> List<Text> {
  window = density.Window(source, found.histogram)
  cuts = [("first", window.low), ("last", F64(found.histogram.layout.bin_count()) - window.high)]
  cuts
    .filter(((_, share)) => share >= visible_cut)
    .map(((bin, _)) => "A stated limit cuts the {bin} bin short, so it may look low.")
}

// Returns the values in the lower overflow bin and those in the upper one, in order.
fn overflowing(source: Column, histogram: Histogram) -> ([Integer], [Integer]) {
  proved require histogram.is_of(source.values)
  claim result.0 == histogram.layout.in_slot(0, source.values)
  claim result.1 == histogram.layout.in_slot(histogram.slots.size - 1, source.values)

  proof bins.overflow_is_at_the_ends(histogram, source.values)
  (source.values.first_items(histogram.below()), source.values.last_items(histogram.above()))
}

fn on_overflow(source: Column, found: Analysis) -> List<Text> {
  proved require found.histogram.is_of(source.values)

  (lower, upper) = overflowing(source, found.histogram)
  sides = [("lower", lower), ("upper", upper)]
  sides.filter_map(((side, values)) => {
    low = source.scale.show(try values.first())
    high = source.scale.show(try values.last())
    place = if low == high { "at {low}" } else { "from {low} to {high}" }
    some("The {side} overflow bin has {values.size.with_noun("far outlier")}, {place}.")
  })
}
