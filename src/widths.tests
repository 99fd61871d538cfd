import ./rounding { Rounding }

// Lays out bins for whole numbers, in tenths. Returns the first edge and the number of bins.
fn laid_out(values: [Int], steps: Int, lowest: Int? = none) -> (Int, Int)? {
  tenths = values.map(value => Integer.from_int(10 * value))
  limit = lowest.map(value => Integer.from_int(10 * value))
  whole = Rounding { grid: Grid(Integer.from_int(10)), evidence: :counted(values.size) }
  profiles = [profile.rounded_as(tenths, whole)]
  sample = Sample(profiles, Sharing.of_one(whole), limit, none)
  layout = try sample.lay_out(Integer.from_int(steps))
  (layout.start().to_int() else panic("the values are small"), layout.bin_count())
}

fn run_of(low: Int, high: Int) -> List<Int> { List.filled_by(high - low + 1, at => low + at) }

test "a given width has from 1 to 100 bins, however few the rows" {
  expect laid_out([0, 6], 7) == (-5, 1)
  expect laid_out([0, 99], 1) == (-5, 100)
  expect laid_out([0, each(100, 101, 1_000_000)], 1) is none
}

test "the limit is on the bins as they end up" {
  // Round edges would start at -0.5, and take 101 bins.
  expect laid_out(run_of(1, 700), 7) == (5, 100)
  expect laid_out([1, 700], 7, lowest: 1) == (5, 100)
  expect laid_out(run_of(1, 701), 7) is none

  // This limit is outside the first bin, so it doesn't move the edges.
  expect laid_out([1, 700], 7, lowest: -1) is none
}
