// Tells noise from real detail by how small it is beside the range of the values.
part of noise

// Noise is at most a thousandth of the place that a value was rounded to, and its digits run on
// for at least five places after that one.
const place_per_noise = 1000
const steps_per_noisy_place = 100_000

// The values were meant to stop at this decimal place.
pub type ByRange { place: Grid }

fn ByRange.is_near(self, value: Integer) -> Bool {
  value.sub(@place.round(value)).abs().mul_int(place_per_noise).compare(@place.step) <= 0
}

// Finds the first decimal place, from the ones down, at which nine in ten of `sample` stop but for
// noise. The values are all on `exact`.
pub fn ByRange.find(sorted: [Integer], sample: [Integer], exact: Grid, one: Integer) -> ByRange? {
  range = sorted[sorted.size - 1].sub(sorted[0])
  finest = exact.step.mul_int(steps_per_noisy_place)
  var size = one
  while size.compare(finest) >= 0 {
    found = ByRange { place: Grid(size) }

    // A place that's much larger than the range would take all the detail for noise.
    if size.compare(range.mul_int(2)) <= 0
        and 10 * sample.count(value => found.is_near(value)) >= 9 * sample.size {
      return found
    }

    size = number.divided(size, 10)
  }

  none
}

pub fn ByRange.removed_from(self, sorted: [Integer]) -> List<Integer> {
  sorted.map(value => if @is_near(value) { @place.round(value) } else { value })
}

// Returns the different `cleaned` values that weren't written so, if they're most of the rows. A
// few may really have been that near to the place.
pub fn ByRange.meant_if_common(sorted: [Integer], cleaned: [Integer]) -> List<Integer> {
  var meant = List<Integer>()
  for at, value in cleaned {
    if value != sorted[at] { meant.push(value) }
  }

  if 2 * meant.size <= sorted.size { return [] }
  meant.dedup()
  meant
}
