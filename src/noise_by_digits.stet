// Tells noise from real detail by the digits of each value.
part of noise

// A float is written with at least this many digits, or fewer if its last ones happen to be zeros.
const float_digits = 15
const fewest_digits = 12

// It takes no more than this many to tell any two floats apart.
const most_float_digits = 17

// An error that's this small beside both the value and its last place is slight.
const places_per_slight_error = 1_000_000
const values_per_slight_error = 10_000_000_000

// A larger one, as in a gap between timestamps, is told by the few binary digits that it leaves.
// It's at most this many of the last binary place, which is coarse enough not to fit by chance.
const most_binary_places = 200.0
const finest_binary_share = 1e-11
const largest_binary_error = 1e-5

// Nothing shows how small an error at zero is, so it has to be tiny, and have fewer binary digits
// than a 32-bit float.
const ones_per_error_at_zero = 1_000_000_000
const most_binary_places_at_zero = 1e6

// How far a value that's written to `float_digits` may be from its float, as a share of it.
const writing_error = 1e-14

// A value that may be a shorter decimal but for an error.
data Suspect { value: Integer, meant: Integer, is_slight: Bool, digits: Int, rows: Int }

// `size` and `error` are in the column's own terms, and not in units of its scale.
fn is_binary_error(size: F64, error: F64, most_places: F64) -> Bool {
  if error > largest_binary_error * max(size, 1.0) { return false }
  least = max(error / most_places, finest_binary_share * size)
  place = F64(2.0).pow(least.log2().ceil())
  distance = (size - (size / place).round() * place).abs()
  distance <= writing_error * size and distance < error / 2.0
}

// Returns the length as a float, unless it's too long or too short for one.
fn as_float(length: Integer, one: Integer) -> F64? {
  size = try length.abs().divide_to_float(one)
  if size > 1e-300 { size } else { none }
}

fn is_error_at_zero(value: Integer, one: Integer) -> Bool {
  value.abs().mul_int(ones_per_error_at_zero).compare(one) < 0
    and as_float(value, one) is some(size)
    and is_binary_error(size, size, most_binary_places_at_zero)
}

// A float may be written with more digits than it needs, but then they're its own, up to `place`.
fn is_a_float(value: Integer, place: Integer, one: Integer) -> Bool {
  size = as_float(value, one) else return false
  shift = max(64 - (size.log2().to_int() else panic("it's finite")), 0)
  exact = Integer.from_float(size.ldexp(shift)) else panic("it's finite")
  exact.mul(one).shr(shift).sub(value.abs()).abs().mul_int(3).compare(place.mul_int(2)) < 0
}

// Returns the decimal that was meant, and whether the error is slight. In units, the value has
// these significant `digits`, and `length` in all.
fn shortened(value: Integer, digits: [u8], length: Int, one: Integer) -> (Integer, Bool)? {
  if is_error_at_zero(value, one) { return (Integer.from_int(0), false) }

  for at in 0..digits.size - 3 {
    if digits[at..at + 3] is not ['0', '0', '0'] | ['9', '9', '9'] { continue }
    place = number.power_of_ten(length - at)
    if place.compare(one) > 0 { continue }

    meant = Grid(place).round(value)
    error = value.sub(meant).abs()
    if error.mul_int(places_per_slight_error).compare(place) < 0
        and error.mul_int(values_per_slight_error).compare(value.abs()) < 0 {
      return (meant, true)
    }

    (some(size), some(distance)) = (as_float(value, one), as_float(error, one)) else continue
    if is_binary_error(size, distance, most_binary_places) { return (meant, false) }
  }

  none
}

// The values that have noise, in order.
pub type ByDigits { found: List<Suspect> }

// `one` is the number 1 in the values' units.
pub fn ByDigits.new(sorted: [Integer], one: Integer) -> ByDigits {
  var suspects = List<Suspect>(), long_rows = 0
  for run in sorted.chunks_by(value => value) {
    text = run[0].magnitude.decimal()
    digits = text.trim_end_chars("0")
    if digits.size < fewest_digits { continue }

    long_rows += run.size
    (meant, is_slight) = shortened(run[0], digits, text.size, one) else continue
    last_place = number.power_of_ten(text.size - digits.size)
    if digits.size > most_float_digits and not is_a_float(run[0], last_place, one) { continue }
    suspects.push(Suspect { value: run[0], meant, is_slight, digits: digits.size, rows: run.size })
  }

  // Without a float's full digits anywhere, 10.000000000001 may be what was measured.
  if suspects.all(each => each.digits < float_digits) {
    suspects.retain(each => not each.is_slight)
  }

  // Among real binary fractions, such as a sensor's, a few are near a short decimal by chance.
  if 10 * suspects.sum(each => each.rows) < 9 * long_rows {
    suspects.retain(each => each.is_slight)
  }

  ByDigits { found: suspects }
}

pub fn ByDigits.is_empty(self) -> Bool { @found.is_empty() }

pub fn ByDigits.meant_by(self, value: Integer) -> Integer {
  at = @found.partition_point(each => each.value.compare(value) < 0)
  if @found.get(at) is some(noisy) and noisy.value == value { noisy.meant } else { value }
}

fn Suspect.is_among(self, sorted: [Integer]) -> Bool {
  at = sorted.partition_point(value => value.compare(@value) < 0)
  sorted.get(at) == @value
}

pub fn ByDigits.is_among(self, sorted: [Integer]) -> Bool {
  @found.any(each => each.is_among(sorted))
}

// Returns what those of the `sorted` values that have noise were meant to be.
pub fn ByDigits.meant_among(self, sorted: [Integer]) -> List<Integer> {
  @found.filter_map(each => if each.is_among(sorted) { each.meant } else { none })
}

pub fn ByDigits.removed_from(self, sorted: [Integer]) -> List<Integer> {
  proved require number.is_ranked(sorted)
  claim number.is_ranked(result) and result.size == sorted.size

  var cleaned = copy sorted
  for each in @found {
    var at = sorted.partition_point(value => value.compare(each.value) < 0)
    while at < sorted.size and sorted[at] == each.value {
      cleaned[at] = each.meant
      at += 1
    }
  }

  number.sort(edit cleaned)
  cleaned
}
