fn respelled(text: Str) -> Text { "{parse(text)}" }

test respelled {
  "12"                               => "12"
  "+012.500"                         => "12.5"
  "-.05"                             => "-0.05"
  "1200."                            => "1200"
  "-0.0e7"                           => "0"
  "1.25E+1"                          => "12.5"
  "125e-5"                           => "0.00125"
  "0.30000000000000004"              => "0.30000000000000004"
  "123456789012345678901234567890.5" => "123456789012345678901234567890.5"
  "1.7976931348623157e308"           => "1.7976931348623157e308"
  "-4.9406564584124654e-324"         => "-4.9406564584124654e-324"
}

test "other text isn't a number" {
  text = each("", ".", "-", "+-1", "-+1", "1.2.3", "1,5", "1e", "e5", "1e2.5", "0x10", "NaN", "inf")
  expect parse(text) fails :not_a_number
}

test "a number has at most 400 digits on each side of its point" {
  expect parse(each("9e399", "1e-400")) succeeds
  expect parse(each("1e400", "1e-401", "1e9999999999", "1e-99999999999999999999")) fails :too_long
}

test "a number's units are its exact value" (digits: i32, places: u8) {
  scale = Scale { places: Int(places) + 2 }
  number = parse("{digits}e-{places}")
  expect scale.units(number) == Integer.from_int(Int(digits) * 100)
  expect parse(scale.show(scale.units(number))) == number
}

test "what's printed reads back the same" (digits: Int, exponent: i8) {
  number = parse("{digits}e{exponent}")
  expect parse("{number}") == number
}

test "numbers that are the same float still compare exactly" {
  expect parse("0.3").is_below(parse("0.30000000000000000001"))
  expect not parse("0.3").is_below(parse("0.300"))
  expect parse("-1e3").is_below(parse("-999.9"))
}

test "a range cuts a sorted list into what's below it, within it and above it" (
  values: List<i8>,
  ends: [i8; 2],
) {
  (low, high) = (min(ends[0], ends[1]), max(ends[0], ends[1]))
  var exact = values.map(value => Integer.from_int(value))
  sort(edit exact)
  runs = cut(exact, Integer.from_int(low), Integer.from_int(high))
  expect runs.below + runs.within + runs.above
    == values.sorted().map(value => Integer.from_int(value))
  expect runs.below.size == values.count(value => value < low)
  expect runs.above.size == values.count(value => value > high)
}
