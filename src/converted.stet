// Finds the step of values that were rounded, converted to another unit and rounded again. Whole
// inches as centimeters go 152.4, 154.9, 157.5, so their exact step is 0.1, but their comb's is
// 2.54.
part of rounding

// Fewer different values than this, or ones that seldom repeat, may be evenly spaced by chance.
const fewest_converted_levels = 8
const fewest_rows_per_level = 2

const most_step_digits = 8

// If the bands around the steps cover more of the axis than this, almost any values fit in them.
const widest_telling_band = 0.55

// At least this share of the rows have to be paired with one on the next step, a spike aside.
const least_paired_share = 0.2

// Returns the mean gap between neighbors. It leaves out the gaps that are over one and a half times
// the median, where some steps have no rows, as in a tail or between two groups.
fn typical_gap(levels: [Level]) -> Integer {
  var gaps = List.filled_by(levels.size - 1, at => levels[at + 1].value.sub(levels[at].value))
  number.sort(edit gaps)
  widest = divided(gaps[gaps.size / 2].mul_int(3), 2)
  gaps.retain(gap => gap.compare(widest) <= 0)

  var total = Integer.from_int(0)
  for gap in gaps { total = total.add(gap) }
  divided(total, gaps.size)
}

// Numbers the levels from 0, by how many gaps each is above the first. Returns none if two of them
// are too close to have different numbers, or too far apart to count the gaps between them.
fn ranks_of(levels: [Level], gap: Integer) -> List<Int>? {
  var ranks: List<Int> = [0]
  for at in 1..levels.size {
    gaps = try levels[at].value.sub(levels[at - 1].value).div_rounded(gap, :half_even)
    if gaps.is_zero() { return none }
    ranks.push(try gaps.add_int(ranks[at - 1]).to_int())
  }

  ranks
}

// Improves on `gap` by least squares.
fn fitted_gap(levels: [Level], ranks: [Int], gap: Integer) -> Integer {
  mean = ranks.sum(rank => F64(rank)) / F64(ranks.size)
  var covariance = 0.0, variance = 0.0
  for at, level in levels {
    distance = F64(ranks[at]) - mean
    covariance += distance * number.ratio(level.value.sub(levels[0].value), gap)
    variance += distance * distance
  }

  number.scaled(gap, covariance / variance)
}

// Returns the grid with this step that runs through the levels, if they fit in a band that's
// `tolerance` wide. Its origin is a point of `precision`.
fn grid_near(
  levels: [Level],
  ranks: [Int],
  step: Integer,
  tolerance: Integer,
  precision: Grid,
) -> Grid? {
  var offsets = List.filled_by(levels.size, at => levels[at].value.sub(step.mul_int(ranks[at])))
  number.sort(edit offsets)
  (low, high) = (offsets[0], offsets[offsets.size - 1])
  if high.sub(low).compare(tolerance) > 0 { return none }
  Grid(step, through: precision.round(low.add(high).shr(1)))
}

// Returns the grid through the levels whose step is `estimate` to the fewest digits.
fn roundest_grid(levels: [Level], ranks: [Int], estimate: Integer, written: Grid) -> Grid? {
  tolerance = tolerance_for(estimate, written)
  length = estimate.decimal().size
  for digits in 2..=min(length, most_step_digits) {
    precision = Grid(number.power_of_ten(length - digits))
    fitting =
      grid_near(levels, ranks, precision.round(estimate), tolerance, precision) else continue

    // Every written value is within half a written step of such a grid, so its fit shows nothing.
    return if fitting.step == written.step.mul_int(2) { none } else { fitting }
  }

  none
}

// The second rounding spreads the values over one step of `written`. The rest allows for a short
// estimate.
fn tolerance_for(gap: Integer, written: Grid) -> Integer {
  written.step.add(divided(written.step, 4)).add(divided(gap, 100))
}

fn can_show_conversion(levels: [Level]) -> Bool {
  levels.size >= fewest_converted_levels and rows_in(levels) >= fewest_rows_per_level * levels.size
}

fn are_well_paired(levels: [Level], paired_rows: Int) -> Bool {
  spike = levels.map(level => level.rows).max() else panic("there are several levels")
  F64(paired_rows) >= least_paired_share * F64(rows_in(levels) - spike)
}

// Where a fit alone shows little, the rows have to fill one step after another too.
fn is_believable(levels: [Level], ranks: [Int], step: Integer, written: Grid) -> Bool {
  chance = number.ratio(tolerance_for(step, written), step)
  if chance <= widest_telling_band { return true }

  var paired = 0
  for at in 1..levels.size {
    if ranks[at] - ranks[at - 1] == 1 { paired += min(levels[at - 1].rows, levels[at].rows) }
  }

  are_well_paired(levels, paired) and surprise(paired, 0, chance) >= least_surprise
}

// Returns the grid that all of the levels are near.
fn converted_grid(levels: [Level], exact: Grid) -> Grid? {
  if not can_show_conversion(levels) { return none }

  // With a gap of less than one and a half steps, the second rounding hides the first.
  gap = typical_gap(levels)
  if gap.mul_int(2).compare(exact.step.mul_int(3)) < 0 { return none }

  ranks = try ranks_of(levels, gap)
  step = fitted_gap(levels, ranks, gap)
  if not is_believable(levels, ranks, step, exact) { return none }
  roundest_grid(levels, ranks, step, exact)
}

// The levels are near `units`, and may heap up on some of them, as pounds do at the fives.
fn converted_rounding(levels: [Level], units: Grid) -> Rounding {
  claim result.evidence is :converted(_) and not result.ignores_noise

  originals = levels.map(level => Level { ..level, value: units.round(level.value) })
  grid = heaped_grid(originals, units)
  unit_values = levels.map(level => level.value)
  conversion = Conversion { rows_near_grid: rows_on(grid, originals), units, unit_values }
  Rounding { grid, evidence: :converted(conversion) }
}
