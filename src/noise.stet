// Sees through errors that floats.stet can't tell from real detail by their digits, as in
// 0.10000038, by how small they are beside the column's range. Only the detection of the step does
// so.
part of rounding

// Noise is at most a thousandth of the place that a value was rounded to, and its digits run on
// for at least five places after that one.
const place_per_noise = 1000
const steps_per_noisy_place = 100_000

fn is_noisy_point(place: Grid, value: Integer) -> Bool {
  value.sub(place.round(value)).abs().mul_int(place_per_noise).compare(place.step) <= 0
}

// Returns the first decimal place, from the ones down, at which nearly all of `sample` stop but for
// noise.
fn noisy_place(sorted: [Integer], sample: [Integer], exact: Grid, one: Integer) -> Grid? {
  range = sorted[sorted.size - 1].sub(sorted[0])
  finest = exact.step.mul_int(steps_per_noisy_place)
  var size = one
  while size.compare(finest) >= 0 {
    place = Grid(size)

    // A place that's much larger than the range would take all the detail for noise.
    if size.compare(range.mul_int(2)) <= 0
        and is_nearly_all(sample.count(value => is_noisy_point(place, value)), sample.size) {
      return place
    }

    size = divided(size, 10)
  }

  none
}

fn without_noise(sorted: [Integer], place: Grid) -> List<Integer> {
  sorted.map(value => if is_noisy_point(place, value) { place.round(value) } else { value })
}

// Returns the different `cleaned` values that weren't written so, if they're most of the rows. A
// few may really have been that near to the place.
fn widely_noisy(sorted: [Integer], cleaned: [Integer]) -> List<Integer> {
  var noisy = List<Integer>()
  for at, value in cleaned {
    if value != sorted[at] { noisy.push(value) }
  }

  if 2 * noisy.size <= sorted.size { return [] }
  noisy.dedup()
  noisy
}
