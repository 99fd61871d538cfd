// Lays out bins at several multiples of the rounding step, and scores each against the data.
import big { Integer }
import ./bins { Histogram, Layout }
import ./edges { Plan }
import ./grid { Grid }
import ./number
import ./profile { Profile }
import ./sharing { Sharing }

// Each of these, times a power of ten, is a number of steps that a bin may span.
const round_multiples = [1, 2, 3, 4, 5]

const fewest_bins = 5
pub const bin_limit = 100

// Bins start at the lowest value, in place of a round one, if that scores this much better.
const clear_gain = 3.0

// What the bins are fitted to: the inliers of a column, or of each of its groups. They run from
// `lowest` to `highest`, and a bin spans a multiple of `stride` steps.
pub type Sample {
  profiles: [Profile],
  pub readonly rows: Size,
  pub readonly lowest: Integer,
  pub readonly highest: Integer,
  pub readonly plan: Plan,
  pub readonly stride: Int,
  min: Integer?,
  max: Integer?,
}
  claim @lowest.value() <= @highest.value() and @stride >= 1

// Returns the lowest and the highest of all the inliers.
fn ends_of(profiles: [Profile]) -> (Integer, Integer) {
  claim profile.have_ends(profiles, result.0.value(), result.1.value())

  var ends: (Integer, Integer)? = none
  for at, each in profiles {
    invariant match ends {
      some((low, high)) => profile.have_ends(profiles[..at], low.value(), high.value())
      none => every done in profiles[..at] { done.inliers().is_empty() }
    }

    values = each.inliers()
    if values.is_empty() { continue }
    (first, last) = (values[0], values[values.size - 1])
    (low, high) = ends else (first, last)
    ends = (
      if first.compare(low) < 0 { first } else { low },
      if last.compare(high) > 0 { last } else { high },
    )
  }

  ends else panic("some group has a value that isn't a far outlier")
}

pub fn Sample.new(profiles: [Profile], shared: Sharing, min: Integer?, max: Integer?) -> Sample {
  from profiles
  require shared.stride >= 1
  claim profile.have_ends(profiles, result.lowest.value(), result.highest.value())
  claim result.plan.centers.step == shared.coarsest.grid.step and result.stride == shared.stride
  claim result.rows == profiles.sum(each => each.inliers().size)

  (lowest, highest) = ends_of(profiles)
  Sample {
    profiles,
    rows: profiles.sum(each => each.inliers().size),
    lowest,
    highest,
    plan: Plan(shared, profiles),
    stride: shared.stride,
    min,
    max,
  }
}

pub fn Sample.span(self) -> Integer { @highest.sub(@lowest) }

spec fn Sample.is_covered_by(self, layout: Layout, steps_per_bin: Integer, most: Int) -> Bool {
  layout.step == @plan.centers.step
    and layout.steps_per_bin == steps_per_bin
    and layout.is_in_slot(1, @lowest.value())
    and layout.is_in_slot(layout.edges.size - 1, @highest.value())
    and layout.edges.size - 1 <= most
}

pub spec fn Sample.suits(self, layout: Layout) -> Bool {
  @is_covered_by(layout, layout.steps_per_bin, 100)
}

// The highest value is at most `count` widths above the lowest.
pub spec fn Sample.fits_in(self, count: Int, width: Int) -> Bool {
  @highest.value() - @lowest.value() <= count * width
}

pub spec fn Sample.keeps_stride(self, layout: Layout) -> Bool {
  layout.steps_per_bin.value().floor_mod(@stride) == 0
}

pub data Candidate { histogram: Histogram, score: F64 }

fn most_bins(rows: Size) -> Int { (2 * rows.isqrt()).clamp(12, bin_limit) }

// Returns bins that cover the sample, one of which has `first` as its lowest point of the grid.
// Returns none if that takes more than `most` bins.
fn Sample.cover(self, steps_per_bin: Integer, first: Integer, most: Int) -> Layout? {
  claim if result is some(layout) { @is_covered_by(layout, steps_per_bin, most) }
  claim if @fits_in(most - 1, steps_per_bin.value() * @plan.centers.step.value()) {
    result is not none
  }

  points = @plan.edges(steps_per_bin, first)
  apart = points.index_of(@highest).sub(points.index_of(@lowest))
  prove (apart.value() - 1) * points.step.value() < @highest.value() - @lowest.value()
  prove if @fits_in(most - 1, points.step.value()) { apart.value() < most }
  last_bin = try apart.to_int()
  if last_bin >= most { return none }
  layout = Layout(@plan.centers.step, steps_per_bin, points.round_down(@lowest), last_bin + 1)
  spec width = layout.width.value()
  spec start = layout.edges[0].value()
  prove start == points.origin.value() + points.index_of(@lowest).value() * width
  layout
}

// A bin that straddles a limit would be a false dip. If `layout` has one, this returns the point to
// start a bin at instead.
fn Sample.start_for_limits(self, layout: Layout) -> Integer? {
  if @min is some(limit) and limit.compare(layout.start()) >= 0 {
    // A value that's off the grid may belong to a point just beyond the limit.
    inside = @plan.centers.round_down(limit.sub_int(1)).add(@plan.centers.step)
    used = @plan.centers.round(@lowest)
    return if used.compare(inside) < 0 { used } else { inside }
  }

  limit = try @max
  if limit.compare(layout.end()) > 0 { return none }
  (inside, used) = (@plan.centers.round_down(limit), @plan.centers.round(@highest))
  last = if used.compare(inside) > 0 { used } else { inside }
  needs_room = edges.are_halfway(layout.steps_per_bin) or @highest.compare(last) >= 0
  if needs_room { last.add(@plan.centers.step) } else { last }
}

// Where bins of one width may lie. `snug` starts at the lowest value, for data such as 1 to 100,
// which has limits that nobody stated.
data Placing { usual: Layout, snug: Layout? = none }

fn Sample.place(self, steps_per_bin: Integer, most: Int) -> Placing? {
  claim if result is some(placing) {
    @is_covered_by(placing.usual, steps_per_bin, most)
      and if placing.snug is some(snug) { @is_covered_by(snug, steps_per_bin, most) }
  }

  claim if @fits_in(most - 1, steps_per_bin.value() * @plan.centers.step.value()) {
    result is not none
  }

  round = try @cover(steps_per_bin, @plan.centers.origin, most)
  if @start_for_limits(round) is some(first) {
    return Placing { usual: try @cover(steps_per_bin, first, most) }
  }

  if not edges.are_halfway(steps_per_bin) { return Placing { usual: round } }
  Placing { usual: round, snug: @cover(steps_per_bin, @plan.centers.round(@lowest), most) }
}

// Where the data stops abruptly, an end bin that it only partly covers is a false dip. Each end bin
// costs its rows times the share of it that's beyond the data, which in a thin tail is very little.
fn overhang(sorted: [Integer], step: Integer, histogram: Histogram) -> F64 {
  layout = histogram.layout
  counts = histogram.counts()
  half_step = step.shr(1)
  below = number.ratio(sorted[0].sub(half_step).sub(layout.start()), layout.width)
  above = number.ratio(layout.end().sub(half_step).sub(sorted[sorted.size - 1]), layout.width)
  F64(counts[0]) * max(below, 0.0) + F64(counts[counts.size - 1]) * max(above, 0.0)
}

// Birgé and Rozenholc's penalized log-likelihood (2006), up to a constant. Higher is better.
// `width` is a bin's, in any unit that all the candidates share.
fn likelihood(histogram: Histogram, width: F64) -> F64 {
  var fit = 0.0
  for count in histogram.counts() {
    if count > 0 { fit += F64(count) * (F64(count) / width).ln() }
  }

  bin_count = F64(histogram.layout.bin_count())
  fit - (bin_count - 1.0 + bin_count.ln().pow(2.5))
}

// Each group is scored by itself, and the scores are added.
fn Sample.score(self, layout: Layout) -> Candidate {
  claim result.histogram.layout == layout

  step = @plan.centers.step
  width = number.ratio(layout.width, @span().add(step))
  var histogram = bins.count(layout, []), score = 0.0
  for each in @profiles {
    if each.inliers().is_empty() { continue }
    own = bins.count(layout, each.inliers())
    score += likelihood(own, width) - overhang(each.inliers(), each.step_or(step), own)
    histogram.add(own)
  }

  Candidate { histogram, score }
}

fn Sample.best_of(self, placing: Placing) -> Candidate {
  claim result.histogram.layout == placing.usual or result.histogram.layout == placing.snug

  usual = @score(placing.usual)
  snug = @score(placing.snug else return usual)
  if snug.score > usual.score + clear_gain { snug } else { usual }
}

fn Sample.candidate(self, steps_per_bin: Integer) -> Candidate? {
  claim if result is some(found) {
    @suits(found.histogram.layout) and found.histogram.layout.steps_per_bin == steps_per_bin
  }

  @best_of(try @place(steps_per_bin, most_bins(@rows)))
}

// Returns the bins that a candidate of this width would have, however few the rows, or none if
// they're over the limit.
pub fn Sample.lay_out(self, steps_per_bin: Integer) -> Layout? {
  claim if result is some(layout) { @suits(layout) and layout.steps_per_bin == steps_per_bin }
  claim if @fits_in(99, steps_per_bin.value() * @plan.centers.step.value()) { result is not none }

  // Round edges may take one bin more than the edges that replace them.
  placing = try @place(steps_per_bin, bin_limit + 1)

  // Without a rival there's no need for a score, which a vast width would overflow.
  layout = if placing.snug is none { placing.usual } else { @best_of(placing).histogram.layout }
  if layout.bin_count() <= bin_limit { layout } else { none }
}

// Returns at least one candidate, with the narrowest bins first.
pub fn Sample.candidates(self) -> List<Candidate> {
  claim result.size >= 1
  claim every found in result { @suits(found.histogram.layout) }
  claim every found in result { @keeps_stride(found.histogram.layout) }

  var found = List<Candidate>(), decade = Integer.from_int(@stride)
  spec var power = 1
  loop {
    invariant decade.value() == power * @stride

    for multiple in round_multiples {
      next = @candidate(decade.mul_int(multiple)) else continue

      // Each decade is a multiple of the stride, so each width is too.
      prove next.histogram.layout.steps_per_bin.value() == power * multiple * @stride
      prove @keeps_stride(next.histogram.layout)
      if not found.is_empty() and next.histogram.layout.bin_count() < fewest_bins { return found }
      found.push(next)
    }

    decade = decade.mul_int(10)
    spec power *= 10
  }
}

// Returns the counts in bins that are four fifths as wide as `chosen`, to show the comb that was
// avoided. From five steps in a bin, there's little to show.
pub fn Sample.toothed(self, chosen: Layout) -> Histogram? {
  if chosen.steps_per_bin.to_int() is not some(1..=4) or chosen.bin_count() < fewest_bins {
    return none
  }

  fifth = number.divided(chosen.width, 5)
  points = Grid(fifth.mul_int(4))
  bin_count = try points.index_of(@highest).sub(points.index_of(@lowest)).add_int(1).to_int()
  layout = Layout(fifth, Integer.from_int(4), points.round_down(@lowest), bin_count)
  var histogram = bins.count(layout, [])
  for each in @profiles { histogram.add(bins.count(layout, each.inliers())) }
  histogram
}
