// What a written decimal means, for the claims about reading and printing. None of this is built.

// The number `digits` × 10^`exponent`.
pub spec data Exact { digits: Int, exponent: Int }

// Returns the digits, with enough zeros after them to line up with those of `other`.
pub spec fn Exact.lined_up(self, other: Exact) -> Int {
  @digits * Int(10).power(max(@exponent - other.exponent, 0))
}

pub spec fn Exact.equals(self, other: Exact) -> Bool { @lined_up(other) == other.lined_up(self) }
pub spec fn Exact.is_below(self, other: Exact) -> Bool { @lined_up(other) < other.lined_up(self) }

pub spec fn are_digits(text: [u8]) -> Bool {
  every byte in text { '0' <= byte <= '9' }
}

pub spec fn unsigned(text: [u8]) -> [u8] {
  if text.size > 0 and (text[0] == '-' or text[0] == '+') { text[1..] } else { text }
}

pub spec fn sign(text: [u8]) -> Int {
  if text.size > 0 and text[0] == '-' { -1 } else { 1 }
}

// In -12.50e3, the `whole` is 12, the `fraction` is 50 and the `power` is 3.
pub spec data Parts { whole: List<u8>, fraction: List<u8>, power: List<u8> }

pub spec fn parts(text: [u8]) -> Parts {
  (mantissa, power) = unsigned(text).cut(if unsigned(text).has('E') { 'E' } else { 'e' })
  (whole, fraction) = mantissa.cut('.')
  Parts { whole, fraction: fraction else [], power: power else ['0'] }
}

pub spec fn is_decimal(text: [u8]) -> Bool {
  Parts { whole, fraction, power } = parts(text)
  (whole + fraction).size > 0
    and are_digits(whole + fraction)
    and unsigned(power).size > 0
    and are_digits(unsigned(power))
}

pub spec fn meaning(text: [u8]) -> Exact {
  Parts { whole, fraction, power } = parts(text)
  Exact {
    digits: sign(text) * value_of_digits(whole + fraction, 10),
    exponent: sign(power) * value_of_digits(unsigned(power), 10) - fraction.size,
  }
}

// The text is a decimal, and its value is exactly this number.
pub spec fn spells(text: [u8], number: Exact) -> Bool {
  is_decimal(text) and meaning(text).equals(number)
}

// Returns the number in units of 10^`place`, which mustn't be above its exponent.
pub spec fn Exact.in_units(self, place: Int) -> Int { @digits * Int(10).power(@exponent - place) }

// Two numbers compare as their units do, in any place that's fine enough for both.
pub proof fn units_compare_alike(a: Exact, b: Exact, place: Int) {
  require place <= a.exponent, place <= b.exponent
  claim a.equals(b) == (a.in_units(place) == b.in_units(place))
  claim a.is_below(b) == (a.in_units(place) < b.in_units(place))

  spec low = min(a.exponent, b.exponent)
  spec factor = Int(10).power(low - place)
  power_of_sum(10, a.exponent - low, low - place)
  power_of_sum(10, b.exponent - low, low - place)
  prove b.in_units(place) == b.lined_up(a) * factor
}

pub proof fn equals_can_stand_in(a: Exact, b: Exact, other: Exact) {
  require a.equals(b)
  claim a.equals(other) == b.equals(other)
  claim a.is_below(other) == b.is_below(other) and other.is_below(a) == other.is_below(b)

  spec place = min(min(a.exponent, b.exponent), other.exponent)
  units_compare_alike(a, b, place)
  units_compare_alike(a, other, place)
  units_compare_alike(b, other, place)
}

pub proof fn leading_zeros_add_nothing(zeros: [u8], digits: [u8]) {
  require every byte in zeros { byte == '0' }
  claim value_of_digits(zeros + digits, 10) == value_of_digits(digits, 10)
  decreases zeros.size + digits.size

  if digits.size > 0 {
    leading_zeros_add_nothing(zeros, digits[..digits.size - 1])
  } else if zeros.size > 0 {
    leading_zeros_add_nothing(zeros[..zeros.size - 1], digits)
  }
}

pub proof fn trailing_zeros_multiply(digits: [u8], zeros: [u8]) {
  require every byte in zeros { byte == '0' }
  claim value_of_digits(digits + zeros, 10)
    == value_of_digits(digits, 10) * Int(10).power(zeros.size)
  decreases zeros.size

  if zeros.size > 0 { trailing_zeros_multiply(digits, zeros[..zeros.size - 1]) }
}

// Digits and at most one point, with no sign or exponent.
pub spec fn is_plain(text: [u8]) -> Bool {
  every byte in text { '0' <= byte <= '9' or byte == '.' }
}

pub proof fn digits_spell_their_value(digits: [u8]) {
  require digits.size > 0, are_digits(digits)
  claim is_plain(digits) and is_decimal(digits)
  claim meaning(digits) == Exact { digits: value_of_digits(digits, 10), exponent: 0 }
}

pub proof fn a_point_divides(whole: [u8], fraction: [u8]) {
  require whole.size > 0, are_digits(whole), are_digits(fraction)

  spec text = whole + ['.'] + fraction
  claim is_plain(text) and is_decimal(text)
  claim meaning(text)
    == Exact { digits: value_of_digits(whole + fraction, 10), exponent: -fraction.size }
}

// `minus` is a minus sign or nothing.
pub proof fn a_sign_negates(minus: [u8], plain: [u8], number: Exact) {
  require minus == [] or minus == ['-'], is_plain(plain), spells(plain, number)
  claim spells(minus + plain, Exact { ..number, digits: sign(minus) * number.digits })

  prove sign(plain) == 1 and sign(minus + plain) == sign(minus)
}

pub proof fn a_power_shifts(minus: [u8], plain: [u8], power: Int, number: Exact) {
  require minus == [] or minus == ['-'], is_plain(plain), spells(plain, number)

  spec text = minus + plain + ['e'] + signed_decimal(power)
  claim spells(text, Exact {
    digits: sign(minus) * number.digits,
    exponent: number.exponent + power,
  })

  spec tail = signed_decimal(power)
  spec rest = plain + ['e'] + tail
  prove unsigned(tail) == decimal(if power < 0 { -power } else { power })
  prove sign(tail) * value_of_digits(unsigned(tail), 10) == power
  prove parts(plain).power == ['0']
  prove unsigned(text) == rest and sign(text) == sign(minus) and sign(plain) == 1
  prove not rest.has('E') and rest.find('e') == plain.size
  prove parts(text).whole == parts(plain).whole and parts(text).fraction == parts(plain).fraction
  prove parts(text).power == tail
  prove meaning(text).exponent == meaning(plain).exponent + power
}

pub proof fn each_digit_is_a_character(digits: [u8]) {
  require are_digits(digits)
  claim digits.char_count() == digits.size
  decreases digits.size

  if digits.size > 0 { each_digit_is_a_character(digits[..digits.size - 1]) }
}
