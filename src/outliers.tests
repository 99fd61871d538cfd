fn covered(values: [Int]) -> Text {
  sorted = values.sorted().map(value => Integer.from_int(value))
  kept = inliers(sorted)
  "{kept[0]} to {kept[kept.size - 1]}"
}

test covered {
  [7]                 => "7 to 7"
  [7, 7, 7, 7, 7, 7]  => "7 to 7"
  [4, 10, 11, 12, 18] => "4 to 18"
  [3, 10, 11, 12, 19] => "10 to 12"
}

test "a common code for a missing value is set aside" {
  expect covered(List.filled(20, -999) + List.filled_by(80, at => at)) == "0 to 79"
}

test "even if there's another far outlier on its side" {
  expect covered(List.filled(20, -999) + List.filled_by(80, at => at) + [-500]) == "0 to 79"
}

type Percent = Int where 0 <= it <= 20
type Far = Int where 2000 <= it <= 9999

test "a code and a few other far outliers never squash the rest" (
  percent: Percent,
  code: Far,
  others: [Far; 10],
  is_low: Bool,
) {
  far = List.filled(5 * percent, code) + others.first_items(each(0, 1, 10))
  ordinary = List.filled_by(500 - far.size, at => at % 80)
  expect covered(ordinary + far.map(value => if is_low { -value } else { value })) == "0 to 79"
}

test "a second group isn't set aside" {
  values = List.filled_by(80, at => at) + List.filled_by(20, at => 1000 + at) + [99_999]
  expect covered(values) == "0 to 1019"
}

test "a heap of zeros doesn't make outliers of the rest" {
  expect covered(List.filled(80, 0) + List.filled_by(20, at => at) + [5000]) == "0 to 19"
}

test "at least half the values stay, and they aren't all alike" (first: i16, rest: List<i16>) {
  sorted = (rest + [first]).sorted().map(value => Integer.from_int(value))
  kept = inliers(sorted)
  expect 2 * kept.size >= sorted.size
  expect (kept[0] == kept[kept.size - 1]) == rest.all(value => value == first)
}
