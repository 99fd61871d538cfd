// Exact decimals, as they're read and printed. In between, the program counts in whole units of a
// Scale, so that no float ever decides which side of an edge a value is on.
import big { Integer }
import ./written { Exact }

// The most digits on either side of the point. That's room for any 64-bit float written out in
// its shortest form, and it keeps a short cell such as 1e999999999 from filling the memory.
pub const max_digits = 400

// A Scale has this many more places than the data, for edges that fall between recorded values.
pub const spare_places = 3

// The decimal `digits` × 10^`exponent`. `digits` has no trailing zeros, so `==` compares values.
pub type Number { digits: Integer, exponent: Int }
  claim if @digits.value() == 0 { @exponent == 0 } else { @digits.value() % 10 != 0 }

pub spec fn Number.exact(self) -> Exact { Exact { digits: @digits.value(), exponent: @exponent } }

pub proof fn Number.equals_by_value(self, other: Number) {
  claim (self == other) == @exact().equals(other.exact())

  @digits.equals_by_value(other.digits)
}

pub type ParseError = not_a_number | too_long

fn split_sign(text: Str) -> (Bool, Str) {
  claim result.0 == (written.sign(text) < 0) and result.1 == written.unsigned(text)

  if text.strip_prefix("-") is some(rest) { (true, rest) } else { (false, text.trim_prefix("+")) }
}

fn is_digits(text: Str) -> Bool {
  not text.is_empty() and text.bytes.all(byte => byte.is_digit())
}

fn parse_exponent(text: Str) -> i32 {
  claim (fails :not_a_number)
    == not (written.unsigned(text).size > 0 and written.are_digits(written.unsigned(text)))
  claim if fails :too_long { value_of_digits(written.unsigned(text), 10) > max_digits }
  claim if succeeds {
    result == written.sign(text) * value_of_digits(written.unsigned(text), 10)
  }

  if not is_digits(split_sign(text).1) { fail ParseError.not_a_number }
  exponent = text.to_int() else fail ParseError.too_long
  i32.of(exponent) else fail ParseError.too_long
}

// Returns the digits without the zeros at either end, and how many zeros came after them.
fn trim_zeros(digits: Str) -> (Str, Int) {
  proved require written.are_digits(digits)
  claim result.0.size > 0 and written.are_digits(result.0)
  claim result.0 == "0" or value_of_digits(result.0, 10) % 10 != 0
  claim result.1 >= 0 and result.0.size + result.1 <= max(digits.size, 1)
  claim value_of_digits(digits, 10) == value_of_digits(result.0, 10) * Int(10).power(result.1)

  prove if every byte in digits.bytes { byte == '0' } { value_of_digits(digits, 10) == 0 } by {
    written.leading_zeros_add_nothing(digits, [])
  }

  last = digits.bytes.find_last_where(byte => byte != '0') else return ("0", 0)
  significant = digits.trim_chars("0")
  spec first = last + 1 - significant.size
  prove digits.bytes.trim_end_chars("0") == digits.bytes[..last + 1]
  proof written.leading_zeros_add_nothing(digits.bytes[..first], significant)
  proof written.trailing_zeros_multiply(digits.bytes[..last + 1], digits.bytes[last + 1..])
  (significant, digits.size - 1 - last)
}

// Reads a decimal such as 12, -0.50, .5 or 1.2e-3.
pub fn parse(text: Str) -> Number {
  // No digit is lost or changed, and no decimal is taken for something else.
  claim if succeeds { written.spells(text, result.exact()) }
  claim (fails :not_a_number) == not written.is_decimal(text)
  claim if fails :too_long {
    text.size + value_of_digits(written.unsigned(written.parts(text).power), 10) > max_digits
  }

  (is_negative, unsigned) = split_sign(text)
  (mantissa, power) = unsigned.cut(if unsigned.has('E') { 'E' } else { 'e' })
  (whole, after_point) = mantissa.cut('.')
  fraction = after_point else ""
  digits = "{whole}{fraction}"
  prove written.parts(text).whole == whole and written.parts(text).fraction == fraction
  prove written.parts(text).power == (power else "0")
  if not is_digits(digits) { fail ParseError.not_a_number }

  shift = if power is some(given) { parse_exponent(given) } else { 0 }
  (significant, zeros) = trim_zeros(digits)
  exponent = if significant == "0" { 0 } else { Int(shift) + zeros - fraction.size }
  if -exponent > max_digits or significant.size + exponent > max_digits { fail ParseError.too_long }

  magnitude = big.Nat.parse_decimal(significant) else panic("the digits were checked")
  prove written.meaning(text).exponent == Int(shift) - fraction.size
  Number { digits: Integer.from_sign_and_magnitude(is_negative, magnitude), exponent }
}

// Writes `digits` × 10^`exponent` exactly, with an exponent only if it saves a long run of zeros.
fn spell(digits: Integer, exponent: Int) -> Text {
  claim written.spells(result, Exact { digits: digits.value(), exponent })

  if digits.is_zero() { return "0" }
  sign = if digits.negative { "-" } else { "" }
  (significant, zeros) = trim_zeros(digits.magnitude.decimal())
  whole_digits = significant.size + zeros + exponent

  // Trimming the zeros doesn't change the value.
  spec size = Exact { digits: value_of_digits(significant, 10), exponent: zeros + exponent }
  spec trimmed = Exact { ..size, digits: written.sign(sign) * size.digits }
  spec wanted = Exact { digits: digits.value(), exponent }
  prove every other: Exact { other.equals(trimmed) == other.equals(wanted) } by {
    written.equals_can_stand_in(trimmed, wanted, other)
  }

  if whole_digits < -8 or whole_digits - significant.size > 12 {
    plain = with_point(significant, 1)
    spec mantissa = Exact { ..size, exponent: 1 - significant.size }
    proof written.a_power_shifts(sign, plain, whole_digits - 1, mantissa)
    "{sign}{plain}e{whole_digits - 1}"
  } else {
    plain = with_point(significant, whole_digits)
    proof written.a_sign_negates(sign, plain, size)
    "{sign}{plain}"
  }
}

fn with_point(digits: Str, whole_digits: Int) -> Text {
  proved require digits.size > 0 and written.are_digits(digits)
  claim written.is_plain(result)
  claim written.spells(result, Exact {
    digits: value_of_digits(digits, 10),
    exponent: whole_digits - digits.size,
  })

  if whole_digits <= 0 {
    zeros = "0".repeat(-whole_digits)
    proof written.a_point_divides("0", zeros.bytes + digits.bytes)
    proof written.leading_zeros_add_nothing("0".bytes + zeros.bytes, digits)
    return "0.{zeros}{digits}"
  }

  if whole_digits >= digits.size {
    spec zeros = repeated_byte('0', whole_digits - digits.size)
    proof written.each_digit_is_a_character(digits)
    proof written.trailing_zeros_multiply(digits, zeros)
    proof written.digits_spell_their_value(digits.bytes + zeros)
    return digits.pad_end(whole_digits, '0')
  }

  (whole, fraction) =
    (digits.first_bytes(whole_digits), digits.last_bytes(digits.size - whole_digits))
  proof written.a_point_divides(whole, fraction)
  "{whole}.{fraction}"
}

pub Number is Shown, FromText {
  misfit = "must be a decimal, such as 0 or -2.5"

  fn text(self) -> Text { spell(@digits, @exponent) }
  fn read(text: Str) -> Number? {
    some(parse(text)) catch _ { none }
  }
}

pub fn Number.is_positive(self) -> Bool { @digits.sign() > 0 }

pub fn Number.is_below(self, other: Number) -> Bool {
  claim result == @exact().is_below(other.exact())

  scale = Scale {}.holding(self).holding(other)
  proof written.units_compare_alike(@exact(), other.exact(), -scale.places)
  scale.units(self).compare(scale.units(other)) < 0
}

pub fn power_of_ten(exponent: Size) -> Integer {
  claim result.value() == Int(10).power(exponent)

  prove every n in 0..exponent + 1 { big.power(10, n) == Int(10).power(n) }
  Integer.from_int(10).pow(exponent)
}

// A unit of 10^-`places`.
pub data Scale { places: Size = spare_places }

pub spec fn Scale.exact(self, units: Integer) -> Exact {
  Exact { digits: units.value(), exponent: -@places }
}

// Returns the number 1 in this scale's units.
pub fn Scale.one(self) -> Integer { power_of_ten(@places) }

// Returns a scale that's fine enough for `number` too.
pub fn Scale.holding(self, number: Number) -> Scale {
  Scale { places: max(@places, spare_places - number.exponent) }
}

// The scale has to be one that's `holding` the number.
pub fn Scale.units(self, number: Number) -> Integer {
  claim @places + number.exponent >= 0 and result.value() == number.exact().in_units(-@places)
  claim number.exact().equals(@exact(result))

  number.digits.mul(power_of_ten(@places + number.exponent))
}

// A length is the same decimal in a finer scale's units.
pub proof fn Scale.agrees_with_finer(self, fine: Scale, units: Integer, number: Number) {
  require @places <= fine.places, fine.places + number.exact().exponent >= 0
  claim number.exact().equals(@exact(units))
    == (number.exact().in_units(-fine.places)
      == units.value() * Int(10).power(fine.places - @places))

  written.units_compare_alike(number.exact(), @exact(units), -fine.places)
}

pub fn Scale.show(self, units: Integer) -> Text {
  // What's printed is a decimal with exactly this value.
  claim written.spells(result, @exact(units))

  spell(units, -@places)
}

// There's at least one value, and they run from the lowest to the highest.
pub spec fn is_ranked(values: [Integer]) -> Bool {
  values.size >= 1 and every high in 0..values.size {
    every low in 0..high { values[low].value() <= values[high].value() }
  }
}

pub fn sort(edit values: List<Integer>) { values.sort_with((a, b) => a.compare(b) < 0) }

// A sorted list, in the three runs that a range cuts it into.
pub data Runs { below: [Integer], within: [Integer], above: [Integer] }

// The range has both `low` and `high` in it.
pub fn cut(sorted: [Integer], low: Integer, high: Integer) -> Runs {
  from sorted

  cut_by(sorted, low, high, value => value)
}

// Takes each value for its `key`.
pub fn cut_by(sorted: [Integer], low: Integer, high: Integer, key: fn(Integer) -> Integer) -> Runs {
  from sorted

  first = sorted.partition_point(value => key(value).compare(low) < 0)
  end = sorted.partition_point(value => key(value).compare(high) <= 0)
  Runs { below: sorted[..first], within: sorted[first..end], above: sorted[end..] }
}

// Returns `part` / `whole`, for statistics and drawing. It has to be within a float's range.
pub fn ratio(part: Integer, whole: Integer) -> F64 {
  part.divide_to_float(whole) else panic("a ratio is taken between lengths of a similar size")
}

// Returns `length` × `factor`, rounded down, for a factor that comes from statistics.
pub fn scaled(length: Integer, factor: F64) -> Integer {
  fixed_point = Integer.from_float(factor.ldexp(64)) else panic("the factor is finite")
  length.mul(fixed_point).shr(64)
}

pub fn divided(length: Integer, parts: Int) -> Integer {
  length.div_rounded(Integer.from_int(parts), :half_even) else panic("there's at least one part")
}
