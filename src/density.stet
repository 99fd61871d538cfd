// A Gaussian kernel density estimate, reflected at the stated limits. Positions are measured in
// bins from the first edge, and heights in rows per bin, so the curve shares the axes of the bars.
import big { Integer }
import math
import ./bins { Histogram, Layout }
import ./column { Column }
import ./grid { Grid }
import ./number
import ./rounding { Rounding }

// The deviation, in bins, or in rounding steps where those are wider, as a small group's may be.
// The rounding then leaves a ripple of under 0.2%. The usual rules shrink the kernel as rows are
// added, until it draws the comb.
const bandwidth = 0.6

// A kernel is too faint to see beyond this many bins.
const reach = 3

// The curve runs on for this many bins past an end that has no overflow.
const margin = 1

// A width that was asked for, or that groups share, can be far wider than the limits are apart. A
// curve between them would be flat, and so high that it squashed the bars.
const narrowest_window = 0.2

// Values that are close together share a kernel, so that long columns are quick.
const pools_per_bin = 16.0

const segments = 480

pub fn position(layout: Layout, value: Integer) -> F64 {
  number.ratio(value.sub(layout.start()), layout.width)
}

// Returns none if the value is too far away to change the curve.
fn nearby_position(layout: Layout, value: Integer) -> F64? {
  at = try value.sub(layout.start()).divide_to_float(layout.width)
  if -F64(margin + reach) <= at <= F64(layout.bin_count() + margin + reach) { at } else { none }
}

// The positions that the picture shows, and those of any limits in or near them.
pub data Window { low: F64, high: F64, floor: F64?, ceiling: F64? }

pub fn Window.new(source: Column, histogram: Histogram) -> Window {
  layout = histogram.layout
  floor = if source.min is some(limit) { nearby_position(layout, limit) } else { none }
  ceiling = if source.max is some(limit) { nearby_position(layout, limit) } else { none }
  low = F64(if histogram.below() > 0 { 0 } else { -margin })
  high = F64(layout.bin_count() + if histogram.above() > 0 { 0 } else { margin })
  Window { low: max(low, floor else low), high: min(high, ceiling else high), floor, ceiling }
}

data Kernel { center: F64, rows: F64 }

fn pooled(sorted: [Integer], layout: Layout) -> List<Kernel> {
  positions = sorted.filter_map(value => nearby_position(layout, value))
  positions.chunks_by(at => (at * pools_per_bin).floor()).map(pool => {
    Kernel { center: math.sum(pool) / F64(pool.size), rows: F64(pool.size) }
  })
}

// Returns `center` and its mirror images, which bring back what its kernel spills over the limits.
fn Window.images(self, center: F64, stretch: F64) -> List<F64> {
  mirror = @floor else @ceiling else return [center]
  pair = [center, 2.0 * mirror - center]
  (some(low), some(high)) = (@floor, @ceiling) else return copy pair[..]

  // Two mirrors face each other, so the pair repeats.
  period = 2.0 * (high - low)
  repeats =
    (F64(reach) * stretch / period + 1.0).to_int() else panic("two values lie between the limits")
  var all = List<F64>()
  for turn in -repeats..=repeats { all.append(pair.map(image => image + F64(turn) * period)) }
  all
}

fn Kernel.height(self, at: F64, deviation: F64) -> F64 {
  distance = (at - @center) / deviation
  @rows * (-0.5 * distance * distance).exp() / (deviation * math.tau.sqrt())
}

pub data Point { at: F64, height: F64 }

// What the curve has to allow for besides the bins: a rounding `step`, which may be wider than a
// bin, and the `units` of a conversion.
pub data Smoothing { step: Integer? = none, units: Grid? = none }

// Returns none if all the values are the same, since they have no curve.
pub fn Smoothing.of(detected: Rounding) -> Smoothing? {
  if detected.evidence is :single_value { return none }
  Smoothing { step: detected.grid.step, units: detected.conversion()?.units }
}

// Returns evenly spaced points across the window, or no points if there's no `smoothing`.
pub fn curve(
  sorted: [Integer],
  layout: Layout,
  smoothing: Smoothing?,
  window: Window,
) -> List<Point> {
  Smoothing { step, units } = smoothing else return []
  if window.high - window.low < narrowest_window { return [] }

  // The second rounding leaves uneven gaps, such as 2, 3, 2, 3, which would make the curve ripple.
  originals = match units {
    some(grid) => pooled(sorted.map(value => grid.round(value)), layout)
    none => pooled(sorted, layout)
  }

  stretch = if step is some(length) and length.compare(layout.width) > 0 {
    number.ratio(length, layout.width)
  } else {
    1.0
  }

  kernels = originals.flat_map(kernel => {
    window.images(kernel.center, stretch).map(center => Kernel { center, rows: kernel.rows })
  })

  List.filled_by(segments + 1, index => {
    share = F64(index) / F64(segments)
    at = window.low * (1.0 - share) + window.high * share
    Point { at, height: kernels.sum(kernel => kernel.height(at, bandwidth * stretch)) }
  })
}
