import ./column
import ./samples

// Returns the step, and the origin if it isn't 0. Values are separated by spaces or line breaks.
fn detected(values: Str) -> Text {
  read = column.read(values.replace(" ", "\n"))
  found = detect(read.values, read.scale.one(), read.values.size).grid
  step = read.scale.show(found.step)
  if found.origin.is_zero() { step } else { "{step} from {read.scale.show(found.origin)}" }
}

test detected {
  "10 15 25 40"         => "5"
  "-0.75 0.25 0.50"     => "0.25"
  "1200 1500 1600"      => "100"
  "2.5 7.5 17.5"        => "5 from 2.5"
  "152.4 154.94 160.02" => "2.54"
  "1.3 7.9"             => "0.1"
  "0 1 1 0"             => "1"
  "3.25 3.25"           => "0.01"
  "500"                 => "1"
  "0"                   => "1"
}

test "the step of a rounded sample is found" (seed: u16) {
  step = each(0.01, 0.125, 1.0, 2.0, 5.0, 15.0)
  expect detected(samples.bell(150, 4.0 * step, step, seed)) == "{step}"
}

test "a few precise values don't hide the step" {
  step = each(0.25, 2.0, 2.54, 5.0, 7.0, 15.0)
  text = samples.bell(200, 3.0 * step, step, each(0..5))
  expect detected("{text}100.137 99.9") == "{step}"
}

test "nor do they hide a grid that misses zero" {
  expect detected("{"2.5 7.5 12.5 17.5 ".repeat(20)}9.1") == "5 from 2.5"
}

test "a step that a third of the values were rounded to is found" {
  (fine, coarse) = each((1.0, 5.0), (2.0, 10.0), (0.1, 1.0))
  text = samples.lines(1500, each(0..3), (edit rng) => {
    step = if rng.below(3) == 0 { coarse } else { fine }
    samples.rounded(200.0 + 4.0 * coarse * rng.normal(), step)
  })

  expect detected(text) == "{coarse}"
}

// Whole knots in km/h, pounds in kilograms, kilograms in pounds, miles in kilometers, and a prime.
const unusual_steps = [1.852, 0.45359237, 2.2, 1.609344, 13.0]

fn whole_units(rows: Size, step: F64, seed: Int) -> Text {
  samples.lines(rows, seed, (edit rng) => ((30.0 + 4.0 * rng.normal()).round() * step).to_fixed(8))
}

test "strays don't hide an exact conversion, whatever its step's factors" (seed: u16) {
  step = each(unusual_steps)
  strays = each("25.0", "25.0 ".repeat(26), "25.0 31.37 0.{"3".repeat(60)} 26.1 26.1")
  found = detected(whole_units(500, step, seed) + strays)

  // A step with so many digits may also be found as a converted one, and then it's shortened.
  expect found == "{step}" or (step == 0.45359237 and found.starts_with("0.4536 "))
}

test "nor do twice as many values that weren't rounded to it" {
  step = each(unusual_steps)
  precise = samples.lines(600, 9, (edit rng) => ((30.0 + 4.0 * rng.normal()) * step).to_fixed(2))
  expect detected(whole_units(300, step, each(0..3)) + precise) == "{step}"
}

test "heaps at every fifth of such steps make that the step" {
  expect detected(
    "{whole_units(500, 1.852, 1)}{"37.04 46.3 55.56 64.82 74.08 83.34 ".repeat(50)}25"
  ) == "9.26"
}

test "such a step takes six heaps" {
  expect detected("{"11 22 33 44 55 66 ".repeat(50)}30") == "11"
  expect detected("{"11 22 33 44 55 ".repeat(50)}30") == "1"
  expect detected("{"89 100 111 ".repeat(100)}{samples.bell(500, 30.0, 1.0)}") == "1"
}

test "real peaks aren't taken for rounding" {
  ratings = "0 1 2 3 4 5 6 7 8 9 10 "
  expect detected(ratings.repeat(900)) == "1"
  expect detected("{ratings}0 5 10 ".repeat(100)) == "1"
  expect detected(samples.bell(5000, 0.6, 1.0)) == "1"
  expect detected("{"0 200 ".repeat(500)}{samples.bell(500, 30.0, 1.0)}") == "1"
}

test "a long run of whole numbers has a step of 1" {
  expect detected(List.filled_by(20_000, at => "{at + 1}").join(" ")) == "1"
}

// Returns the step of the whole numbers from 0 up, of which each multiple of 5 has `heap_rows` rows
// and each other one has `rows`.
fn step_of_even_column(length: Size, rows: Size, heap_rows: Size) -> Int? {
  one = number.Scale {}.one()
  var values = List<Integer>(), whole = 0
  while values.size < length {
    values.grow_by(if whole % 5 == 0 { heap_rows } else { rows }, one.mul_int(whole))
    whole += 1
  }

  Grid(one).index_of(detect(values, one, values.size).grid.step).to_int()
}

type Length = Int where 500 <= it <= 70_000

test "the step doesn't depend on how long the column is" (length: Length) {
  expect step_of_even_column(length, 1, 1) == 1
  expect step_of_even_column(length, 1, 2) == 5
}

test "not even if its rows repeat in step with the ones that are sampled" {
  length = each(2..=7) * enough_rows - 10
  rows = each(1, 2)
  expect step_of_even_column(length, rows, rows) == 1
  expect step_of_even_column(length, rows, 2 * rows) == 5
}

test "the noise in differences of floats is ignored" {
  text = samples.lines(300, 1, (edit rng) => {
    "{F64(1000 + rng.below(30)) / 10.0 - F64(1000 + rng.below(30)) / 10.0}"
  })

  expect text.contains("99999") and detected(text) == "0.1"
}

test "so is the noise of 32-bit floats" {
  expect detected("1013.2000122070312 1013.4000244140625 1013.7999877929688") == "0.2"
}

test "fine detail isn't noise" {
  expect detected("1.0000001 1.0000002 1.0000004") == "0.0000001"
  expect detected("1.001 2 3") == "0.001"
}

test "the step from before a change of units is found" {
  // Inches as centimeters, °F as °C, °C as °F, and thirds.
  (factor, places) = each((2.54, 1), (2.54, 0), (5.0 / 9.0, 1), (1.8, 0), (1.0 / 3.0, 15))
  text = samples.lines(800, each(0..4), (edit rng) => {
    ((68.0 + 5.0 * rng.normal()).round() * factor).to_fixed(places)
  })

  step = detected(text).cut(' ').0.to_float() else panic("a step is a number")
  expect (step / factor).is_near(1.0, 0.005)
}

test "kilograms as pounds get their step even if they go up by just 2.2" {
  pounds = samples.triangle(each(50..56), 15, 5, kilograms => kilograms * 2.20462)
  step = detected("{pounds}{each("", "130.7")}").cut(' ').0.to_float() else panic("it's a number")
  expect step.is_near(2.20462, 0.01)
}

test "a stray may have as many digits as any value can" {
  degrees = samples.triangle(22, 21, 10, fahrenheit => (fahrenheit - 32.0) / 1.8)
  expect detected("{degrees}0.{"3".repeat(400)}") == detected(degrees)
}

test "long strays don't hide a converted step behind the noise of floats" {
  text = samples.heights()
    .lines()
    .map(line => { "{F64(line.to_f32() else panic("a height is a number"))} " })
    .join("")

  expect text.starts_with("152.3999") and detected(text) == "2.54"
  expect detected("{text}171.3456789 161.2345678 181.6543219") == "2.54"
}

// Turns "7×2 8×1" into "7 7 8".
fn rows_of(tally: Str) -> Text {
  rows = tally.words().map(entry => {
    (value, some(count)) = entry.cut_text("×") else panic("each value has a count")
    "{value} ".repeat(count.to_int() else panic("a count is a number"))
  })

  rows.join("")
}

test "strays near the halfway points don't make a finer conversion" {
  degrees = "12.8×29 13.3×53 13.9×102 14.4×108 15.0×112 15.6×123 16.1×132 16.7×131 17.2×132 "
    + "17.8×42 18.3×36"
  strays = "13.6×1 13.7×1 14.1×5 14.2×3 14.7×2 15.2×4 15.3×7 15.4×2 15.8×6 15.9×2 16.3×3 16.4×6 "
    + "16.9×4 17.0×4 17.5×2"
  expect detected(rows_of("{degrees} {strays}")) == detected(rows_of(degrees))
}

test "whole numbers with a few heaps aren't taken for converted ones" {
  four_heaps = "100×189 101×2 102×3 105×91 107×1 108×1 110×12 115×1"
  six_heaps = "93×8 96×48 97×6 98×4 99×90 100×6 101×5 102×91 103×3 105×34 108×5"
  expect detected(rows_of(four_heaps)) == "1"
  expect detected(rows_of(six_heaps)) == "3"
}

test "uneven values aren't taken for converted ones" {
  expect detected("2 3 5 8 13 21 34 55 89 ".repeat(5)) == "1"
  expect detected("1.0 2.2 2.9 4.1 4.8 6.3 7.0 7.7 9.2 ".repeat(3)) == "0.1"
}
