// Infers how the values were rounded.
part converted, heaps, strays

import big { Integer }
import random
import ./grid { Grid }
import ./noise { ByRange }
import ./number { divided }
import ./spacing

pub type Evidence =
  | single_value  // The step is only the place of that value's last digit.
  | counted(rows_on_grid: Int)
  | converted(Conversion)  // They were rounded again, as after a change of units.

// `units` has the whole numbers from before the change. The step is one of those, or several if the
// values heap up. `unit_values` has what was written for each unit that has rows, in order.
pub data Conversion { rows_near_grid: Int, units: Grid, unit_values: List<Integer> }

fn Conversion.times(self, factor: Integer) -> Conversion {
  unit_values = @unit_values.map(value => value.mul(factor))
  Conversion { rows_near_grid: @rows_near_grid, units: @units.times(factor), unit_values }
}

// If it `ignores_noise`, `meant` has the values that the noise was removed from, without it. Edges
// have to keep off those. There may be a million, so copies share them.
pub data Rounding {
  grid: Grid,
  evidence: Evidence,
  ignores_noise: Bool = false,
  meant: Frozen<List<Integer>> = Frozen.of([]),
}

pub spec fn Rounding.is_true_of(self, values: [Integer]) -> Bool {
  if @evidence is :counted(rows) and not @ignores_noise {
    rows == values.count(value => @grid.holds(value.value()))
  } else {
    true
  }
}

pub fn Rounding.conversion(self) -> read Conversion? {
  if @evidence is :converted(conversion) { conversion } else { none }
}

// Returns the same rounding, in units that are `factor` times finer.
pub fn Rounding.times(self, factor: Integer) -> Rounding {
  evidence = match @evidence {
    :single_value | :counted(_) => @evidence
    :converted(conversion) => Evidence.converted(conversion.times(factor))
  }

  Rounding {
    grid: @grid.times(factor),
    evidence,
    ignores_noise: @ignores_noise,
    meant: Frozen.of(@meant.map(value => value.mul(factor))),
  }
}

// Takes a rounding that was found once some noise was removed, and says so.
pub fn Rounding.ignoring_noise(take self, take meant: List<Integer>) -> Rounding {
  claim result.ignores_noise

  meant.extend(@meant)
  Rounding { ..self, ignores_noise: true, meant: Frozen.of(meant) }
}

pub fn Rounding.recounted(take self, values: [Integer]) -> Rounding {
  claim result.is_true_of(values)

  if @evidence is not :counted(_) or @ignores_noise { return self }
  rows = values.count(value => @grid.has(value))
  Rounding { ..self, evidence: :counted(rows) }
}

// A value, and how many rows have it.
data Level { value: Integer, rows: Int }

fn levels_of(sorted: [Integer]) -> List<Level> {
  sorted.chunks_by(value => value).map(run => Level { value: run[0], rows: run.size })
}

// This many rows are enough to show any pattern that would be seen in a histogram.
const enough_rows = 10_000

// And this many to show what nearly all rows have in common.
const enough_rows_for_noise = 1000

// Takes one row from each stretch of the column. It's picked at random, since every tenth row of
// 1, 2, 3 and so on would have a step of its own. The seed is fixed, so that runs agree.
fn thinned(sorted: [Integer], most_rows: Int = enough_rows) -> List<Integer> {
  var rng = random.new(1)
  sorted.chunks(sorted.size.ceil_div(most_rows)).map(chunk => chunk[rng.below(chunk.size)])
}

fn is_nearly_all(rows: Int, total: Int) -> Bool { 10 * rows >= 9 * total }

// Returns the coarsest grid that holds `anchor` and the values, one of which has to differ from it.
pub fn grid_through(anchor: Integer, values: [Integer]) -> Grid {
  var step = big.Nat.zero()
  for value in values { step = step.gcd(value.sub(anchor).magnitude) }
  Grid(step.to_integer(), through: anchor)
}

// Returns the coarsest grid that holds all the values, which mustn't all be the same.
fn exact_grid(sorted: [Integer]) -> Grid {
  // Any two values are evenly spaced, so it takes three to show a grid that misses zero.
  has_three = sorted.any(value => value != sorted[0] and value != sorted[sorted.size - 1])
  grid_through(if has_three { sorted[0] } else { Integer.from_int(0) }, sorted)
}

fn last_digit_grid(value: Integer, one: Integer) -> Grid {
  var step = Integer.from_int(1)
  while step != one and Grid(step.mul_int(10)).has(value) { step = step.mul_int(10) }
  Grid(step)
}

fn infer(sorted: [Integer], exact: Grid, valid_rows: Int) -> Rounding {
  claim result.is_true_of(sorted) and not result.ignores_noise

  heaped = heaped_grid(levels_of(thinned(sorted)), exact)
  levels = levels_of(sorted)
  is_settled = heaped != exact and is_nearly_all(rows_on(heaped, levels), sorted.size)
  if not is_settled and converted_grid(levels, exact) is some(units) {
    return converted_rounding(levels, units)
  }

  if converted_but_for_strays(sorted, levels, exact, valid_rows) is some(found) { return found }

  unusual = unusually_heaped_grid(sorted, exact)
  coarsest = if unusual is some(grid) and grid.step.compare(heaped.step) > 0 {
    grid
  } else {
    heaped
  }

  Rounding { grid: coarsest, evidence: :counted(sorted.count(value => coarsest.has(value))) }
}

fn infer_without_noise(sorted: [Integer], errors: ByRange, valid_rows: Int) -> Rounding {
  claim result.is_true_of(sorted)

  cleaned = errors.removed_from(sorted)
  found = infer(cleaned, exact_grid(cleaned), valid_rows)
  if cleaned == sorted { return found }
  found.ignoring_noise(ByRange.meant_if_common(sorted, cleaned))
}

// `one` is the number 1 in the values' units. `valid_rows` also counts the far outliers, which
// `sorted` leaves out. This finds noise by the range, but the caller removes any that's told by its
// digits.
pub fn detect(sorted: [Integer], one: Integer, valid_rows: Int) -> Rounding {
  proved require number.is_ranked(sorted)
  claim result.is_true_of(sorted)

  if sorted[0] == sorted[sorted.size - 1] {
    return Rounding { grid: last_digit_grid(sorted[0], one), evidence: :single_value }
  }

  exact = exact_grid(sorted)
  by_levels = ByRange.find(sorted, levels_of(thinned(sorted)).map(level => level.value), exact, one)
  found = match by_levels {
    some(errors) => infer_without_noise(sorted, errors, valid_rows)
    none => infer(sorted, exact, valid_rows)
  }

  if found.evidence is :converted(_) { return found }

  // A few long strays can be many of the different values, and so hide the noise in the rest.
  by_rows =
    ByRange.find(sorted, thinned(sorted, enough_rows_for_noise), exact, one) else return found
  if by_rows == by_levels { return found }
  retried = infer_without_noise(sorted, by_rows, valid_rows)
  if retried.conversion()?.rows_near_grid is some(rows) and rows < sorted.size {
    retried
  } else {
    found
  }
}
