// Made-up measurements for the other tests, one on each line.
import random

pub fn lines(rows: Size, seed: Int, cell: fn(edit random.Rng) -> Text) -> Text {
  var rng = random.new(seed), text = ""
  for _ in 0..rows { text.add("{cell(edit rng)}\n") }
  text
}

pub fn rounded(value: F64, step: F64) -> Text { ((value / step).round() * step).to_fixed(6) }

// A bell curve around 100.
pub fn bell(rows: Size, deviation: F64, step: F64, seed: Int = 1) -> Text {
  lines(rows, seed, (edit rng) => rounded(100.0 + deviation * rng.normal(), step))
}
