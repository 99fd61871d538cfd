// Infers how the values were rounded.
part heaps

import big { Integer }
import ./grid { Grid }

pub type Evidence =
  | single_value  // The step is only the place of that value's last digit.
  | counted(rows_on_grid: Int)

pub data Rounding { grid: Grid, evidence: Evidence }

// A value, and how many rows have it.
data Level { value: Integer, rows: Int }

fn levels_of(sorted: [Integer]) -> List<Level> {
  var levels = List<Level>()
  for value in sorted { add_rows(edit levels, value, 1) }
  levels
}

fn add_rows(edit levels: List<Level>, value: Integer, rows: Int) {
  if levels.last() is some(last) and last.value == value {
    levels[levels.size - 1].rows += rows
  } else {
    levels.push(Level { value, rows })
  }
}

// Returns the coarsest grid that holds `anchor` and all the levels, one of which must differ from
// it.
fn common_grid(levels: [Level], anchor: Integer) -> Grid {
  var step = big.Nat.zero()
  for level in levels { step = step.gcd(level.value.sub(anchor).magnitude) }
  Grid(step.to_integer(), through: anchor)
}

// Any two values are evenly spaced, so it takes three to show a grid that misses zero.
fn exact_grid(levels: [Level]) -> Grid {
  common_grid(levels, if levels.size >= 3 { levels[0].value } else { Integer.from_int(0) })
}

fn last_digit_grid(value: Integer, one: Integer) -> Grid {
  var step = Integer.from_int(1)
  while step != one and Grid(step.mul_int(10)).has(value) { step = step.mul_int(10) }
  Grid(step)
}

// `one` is the number 1 in the values' units.
pub fn detect(sorted: [Integer], one: Integer) -> Rounding {
  levels = levels_of(sorted)
  if levels is [only] {
    return Rounding { grid: last_digit_grid(only.value, one), evidence: :single_value }
  }

  heaped = heaped_grid(sorted, exact_grid(levels))
  Rounding { grid: heaped, evidence: :counted(sorted.count(value => heaped.has(value))) }
}
