// Draws converted columns within README.md's limit, and adds stray rows of every kind.
import big
import random
import ./analysis
import ./bins
import ./column
import ./note
import ./number
import ./outliers
import ./samples

// Whole numbers become `factor` × number + `shift`, written to so many `places`.
table Conversion | factor: F64 | shift: F64  | places: Size {
  inches         | 2.54        | 0.0         | 1
  fahrenheit     | 1.0 / 1.8   | -32.0 / 1.8 | 1
  pounds         | 0.45359237  | 0.0         | 2
  ounces         | 28.349523   | 0.0         | 0
  thirds         | 1.0 / 3.0   | 0.0         | 12
}

type Shape = bell | flat | skewed | two_peaks | two_groups | dozen_steps
type Placing = among | below | above | all_over | one_value | more_digits

fn draw(edit rng: random.Rng, shape: Shape, spread: F64) -> F64 {
  deviations = match shape {
    :bell => rng.normal()
    :flat => 4.0 * rng.float()
    :skewed => 1.5 * rng.normal().abs()
    :two_peaks => 3.0 * F64(rng.below(2)) + 0.7 * rng.normal()
    :two_groups => 8.0 * F64(rng.below(2)) + 0.7 * rng.normal()
    :dozen_steps => F64(rng.below(12)) / spread
  }

  (40.0 + spread * deviations).round()
}

fn Conversion.row(self, original: F64, extra_places: Size = 0) -> Text {
  "{(original * @factor + @shift).to_fixed(@places + extra_places)}\n"
}

data Drawn { clean: Text, strays: Text }

// Returns 200 to 1,000 rows, and either one stray or as many as make one row in twenty.
fn drawn(conversion: Conversion, shape: Shape, placing: Placing, seed: Int) -> Drawn {
  var rng = random.new(seed)
  rows = 200 + rng.below(801)
  spread = 3.5 + rng.float() * F64(rows) / 70.0
  originals = List.filled_by(rows, _ => draw(edit rng, shape, spread)).sorted()
  (low, high) = (originals[0], originals[rows - 1])
  count = if rng.below(3) == 0 { 1 } else { rows / 19 }
  strays = List.filled_by(count, _ => {
    whole = match placing {
      :among | :one_value => draw(edit rng, shape, spread)
      :below => low - 1.0 - spread * rng.float()
      :above => high + spread * rng.float()
      :all_over | :more_digits => low - spread + (high - low + 2.0 * spread) * rng.float()
    }

    extra_places = if placing is :more_digits { 2 } else { 0 }
    conversion.row(whole.floor() + 0.35 + 0.3 * rng.float(), extra_places)
  })

  Drawn {
    clean: originals.map(original => conversion.row(original)).join(""),
    strays: if placing is :one_value { strays[0].repeat(count) } else { strays.join("") },
  }
}

// Counts the rows that lie from the first of the `inliers` to the last.
fn count_among(rows: Str, inliers: [big.Integer], scale: number.Scale) -> Int {
  rows.lines().count(row => {
    value = scale.units(number.parse(row))
    inliers[0].compare(value) <= 0 and value.compare(inliers[inliers.size - 1]) <= 0
  })
}

fn step_of(source: column.Column, found: analysis.Analysis) -> F64 {
  source.scale.show(found.rounding.grid.step).to_float() else panic("a step is a number")
}

// Expects a step of one converted unit, with so many `rows` on it.
fn expect_converted(found: analysis.Analysis, rows: Int) {
  expect found.rounding.conversion()?.rows_near_grid == rows
  expect found.rounding.conversion()?.units == found.rounding.grid
}

fn check_strays_are_borne(conversion: Conversion, shape: Shape, placing: Placing, seed: Int) {
  rows = drawn(conversion, shape, placing, seed)
  source = column.read(rows.clean + rows.strays)
  found = analysis.analyze(source)
  expect (step_of(source, found) / conversion.factor).is_near(1.0, 0.015)

  // No row that was converted is taken for a stray, and no stray for a converted row.
  inliers = outliers.inliers(source.values)
  on_step = count_among(rows.clean, inliers, source.scale)
  strays = count_among(rows.strays, inliers, source.scale)
  expect_converted(found, on_step)

  aside = if on_step + strays < source.values.size { " (far outliers aside)" } else { "" }
  counted = "{on_step.with_commas()} of {(on_step + strays).with_commas()} values{aside}"
  spaced = if strays == 0 { "the values" } else { counted }
  expect note.sentences(source, found)[0].contains(": {spaced} are spaced that far apart")
}

test "up to one stray in twenty rows doesn't hide a converted step" (
  conversion: Conversion,
  shape: Shape,
  placing: Placing,
  seed: u16,
) {
  check_strays_are_borne(conversion, shape, placing, seed)
}

test "that holds for each conversion and each placing of the strays" {
  check_strays_are_borne(each(Conversion.all), :bell, each(Placing.all), 1)
}

test "and for strays that are far outliers, and move a fence past some of the other rows" {
  check_strays_are_borne(each(Conversion.all), :skewed, :above, 21)
}

test "and for strays that crowd the gaps of a narrow column" {
  check_strays_are_borne(each(Conversion.all), :dozen_steps, :among, each(0..20))
}

type GroupSteps = Int where 4 <= it <= 20
type EmptySteps = Int where 1 <= it <= 40

// Returns the whole numbers in two groups, with 10 rows each.
fn two_groups(lower: GroupSteps, empty: EmptySteps, upper: GroupSteps) -> List<F64> {
  wholes = List.filled_by(lower + upper, at => if at < lower { 40 + at } else { 40 + empty + at })
  wholes.flat_map(whole => List.filled(10, F64(whole)))
}

test "steps with no rows don't change the step of whole numbers" {
  (lower, empty, upper) = (each(4, 5, 6, 9, 20), each(1, 2, 3, 4, 5, 8, 13, 40), each(4, 5, 7, 20))
  source = column.read(two_groups(lower, empty, upper).map(whole => "{whole}\n").join(""))
  found = analysis.analyze(source)
  expect step_of(source, found) == 1.0 and found.rounding.evidence == :counted(found.inlier_rows)
}

test "nor do they hide a converted step" (
  conversion: Conversion,
  lower: GroupSteps,
  empty: EmptySteps,
  upper: GroupSteps,
) {
  source = column.read(two_groups(lower, empty, upper).map(whole => conversion.row(whole)).join(""))
  found = analysis.analyze(source)
  expect_converted(found, found.inlier_rows)

  // A long gap can't always be counted in steps. Then only the wider group shows the step. Its
  // width may be off by a last written place, and a fit may miss that by one and a quarter.
  place = F64(10.0).powi(-conversion.places) / conversion.factor
  doubt = if empty > 10 { 2.25 * place / F64(max(lower, upper) - 1) } else { 0.0 }
  expect (step_of(source, found) / conversion.factor).is_near(1.0, max(0.015, doubt))
}

test "nor does a lone value far past the rest, even if the second rounding is coarse" {
  (first, far) = (each(0..5), each(18..=30))
  celsius = List.filled_by(17, at => List.filled(10 * min(at + 1, 17 - at), first + at)).join([])
  fahrenheit = (celsius + [first + far]).map(degrees => (F64(degrees) * 1.8 + 32.0).to_fixed(0))
  source = column.read(fahrenheit.join("\n"))
  found = analysis.analyze(source)
  expect step_of(source, found).is_near(1.8, 0.03)
  expect_converted(found, found.inlier_rows)
}

table Heaps | units: F64 {
  twos      | 2.0
  fives     | 5.0
  tens      | 10.0
}

type Percent = Int where 30 <= it <= 60

test "heaps set the step of a converted column too" (
  conversion: Conversion,
  heaps: Heaps,
  percent: Percent,
  has_strays: Bool,
  seed: u16,
) {
  var rng = random.new(seed)
  originals = List.filled_by(2000, _ => {
    step = if rng.below(100) < percent { heaps.units } else { 1.0 }
    ((150.0 + 3.0 * heaps.units * rng.normal()) / step).round() * step
  })

  strays = originals.first_items(if has_strays { 10 } else { 0 }).map(whole => whole + 0.5)
  source = column.read((originals + strays).map(original => conversion.row(original)).join(""))
  found = analysis.analyze(source)
  expect (step_of(source, found) / (heaps.units * conversion.factor)).is_near(1.0, 0.015)

  // The note counts just the rows that are on the heaps.
  on_heaps = originals.filter(whole => (whole / heaps.units).round() * heaps.units == whole)
  rows = on_heaps.map(whole => conversion.row(whole)).join("")
  count = count_among(rows, outliers.inliers(source.values), source.scale)
  expect note.sentences(source, found)[0].contains(": {count.with_commas()} of ")

  // No bin has room for more of the original units than another, whichever way each was rounded.
  each_unit = List.filled_by(400, whole => {
    source.scale.units(number.parse(conversion.row(F64(whole - 50)).trim()))
  })

  room = bins.count(found.histogram.layout, each_unit)
  expect room.counts().all(units => units == room.counts()[0])
}

test "a few precise rows don't make a rounded column look converted" {
  (coarse, fine) = each((2.0, 1.0), (3.0, 1.0), (5.0, 1.0), (5.0, 0.1), (11.0, 1.0), (2.54, 0.01))
  percent = each(1, 4, 8)
  text = samples.lines(800, each(0..3), (edit rng) => {
    step = if rng.below(100) < percent { fine } else { coarse }
    samples.rounded(coarse * (68.0 + 10.0 * rng.normal()), step)
  })

  expect analysis.analyze(column.read(text)).rounding.evidence is :counted(_)
}

test "nor do they if it's narrow, with just a few heaps" {
  (coarse, deviation, percent) = (each(2.0, 3.0, 5.0), each(0.6, 1.0, 2.0), each(3, 8, 20))
  text = samples.lines(300, each(0..10), (edit rng) => {
    step = if rng.below(100) < percent { 1.0 } else { coarse }
    samples.rounded(coarse * (68.0 + deviation * rng.normal()), step)
  })

  expect analysis.analyze(column.read(text)).rounding.evidence is :counted(_)
}

test "nor do the gaps that chance leaves in a short column" {
  text = samples.bell(each(20, 40, 80), each(3.0, 6.0, 12.0), 1.0, each(0..10))
  expect analysis.analyze(column.read(text)).rounding.evidence is :counted(_)
}
