// Made-up measurements for the other tests, one on each line.
import random

pub fn lines(rows: Size, seed: Int, cell: fn(edit random.Rng) -> Text) -> Text {
  var rng = random.new(seed), text = ""
  for _ in 0..rows { text.add("{cell(edit rng)}\n") }
  text
}

pub fn rounded(value: F64, step: F64) -> Text { ((value / step).round() * step).to_fixed(6) }

// A bell curve around 100.
pub fn bell(rows: Size, deviation: F64, step: F64, seed: Int = 1) -> Text {
  lines(rows, seed, (edit rng) => rounded(100.0 + deviation * rng.normal(), step))
}

// Converts `steps` whole numbers from `first` up, and writes them to one decimal place. The ones at
// the ends have `rise` rows, and each has that many more than the last toward the middle.
pub fn triangle(first: Int, steps: Int, rise: Int, convert: fn(F64) -> F64) -> Text {
  var text = ""
  for at in 0..steps {
    text.add("{convert(F64(first + at)).to_fixed(1)}\n".repeat(rise * min(at + 1, steps - at)))
  }

  text
}

// 810 heights from 152.4 to 193.0, taken in whole inches and given in centimeters.
pub fn heights() -> Text { triangle(60, 17, 10, inches => inches * 2.54) }

// Returns a table with the columns g and x, in which each group has these lines.
pub fn grouped(groups: [(Text, Text)]) -> Text {
  var text = "g,x\n"
  for (name, rows) in groups {
    for row in rows.words() { text.add("\"{name}\",{row}\n") }
  }

  text
}

// Each whole number from `first` to `last` on so many `rows`, times `factor` and plus `shift`.
pub fn flat(
  first: Int,
  last: Int,
  rows: Size = 1,
  factor: F64 = 1.0,
  places: Size = 0,
  shift: F64 = 0.0,
) -> Text {
  values = List.filled_by(last - first + 1, at => F64(first + at) * factor + shift)
  values.map(value => "{value.to_fixed(places)}\n").join("").repeat(rows)
}
