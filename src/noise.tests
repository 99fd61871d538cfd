import random
import ./analysis
import ./bins
import ./column { Column }
import ./note
import ./rounding { Rounding }
import ./samples

// Returns the values without their noise, in order.
fn meant(values: Str) -> Text {
  source = column.read(values.replace(" ", "\n"))
  errors = ByDigits(source.values, source.scale.one())
  errors.removed_from(source.values).map(value => source.scale.show(value)).join(" ")
}

test meant {
  "0.09999999999999964 0.30000000000000004"         => "0.1 0.3"
  "-12345678.900000002 99.9999999999986"            => "-12345678.9 100"
  "10.000001000000001 1.0000000000000002e-20"       => "1e-20 10.000001"
  "0.09999990463256836 0.100000143051147"           => "0.1 0.1"
  "99.99990463256836 1013.2000122070312"            => "100 1013.2"
  "-2.7755575615628914e-17 5.551115123125783e-17"   => "0 0"
  "2.273181642920008e-14 0"                         => "0 0"
  "1.000000000000000056e-01 0.29999999999999998890" => "0.1 0.3"
  "0.0999999999999996 0.10000000000001"             => "0.1 0.1"
}

test "real detail isn't noise, however fine or long" {
  detail = each(
    "10.000000000001 10.000000000002",
    "1700000000.000001 1700000000.000002",
    "1700000000000000001 1700000000000000002",
    "10.000000258916751 10.000000844421852",
    "1.2345678901234567e-17 1.6021766341234567e-16",
    "1.234567864605296e-10 7.654321065864167e-10",
    "2.4999999999999999999 153.66999999999999999999",
    "0.000020833333333333333 0.000041666666666666665",
    "0.99993896484375 1.00006103515625",
    "0.099945068359375 0.100006103515625 0.100067138671875",
  )
  expect meant(detail) == detail
}

test "slight noise is found among values that weren't rounded at all" {
  expect meant("0.30000000000000004 0.8444218515250481") == "0.3 0.8444218515250481"
}

type Shape = same | zeros | nearly_same | mostly_zero | on_the_fences | bell | heaped | converted

// Returns the values, written to two places.
fn drawn(shape: Shape, edit rng: random.Rng) -> List<Text> {
  usual = F64(1 + rng.below(400)) / 10.0
  List.filled_by(41 + 4 * rng.below(40), row => {
    value = match shape {
      :same => usual
      :zeros => 0.0
      :nearly_same => usual + if row % 20 == 0 { 0.1 } else { 0.0 }
      :mostly_zero => if row % 6 == 0 { F64(rng.below(9)) / 10.0 } else { 0.0 }
      // The quartiles are 0.1 apart, so the fences are at -0.3 and 0.4.
      :on_the_fences => usual + ([-0.4, -0.3, 0.4, 0.5].get(row) else F64(row % 2) / 10.0)
      :bell => usual + (5.0 * rng.normal()).round() / 20.0
      :heaped => usual + F64(rng.below(12) * if row % 2 == 0 { 5 } else { 1 }) / 10.0
      :converted => F64(rng.below(14)) * 0.45359237
    }

    value.round_to(2).to_fixed(2)
  })
}

type Cause = subtracted | from_timestamps | added_up | widened | fifteen_digits

fn to_fifteen_digits(value: F64) -> Text {
  if value == 0.0 { return "0" }
  value.to_fixed(14 - (value.abs().log10().floor().to_int() else panic("it's finite")))
}

fn Cause.blur(self, cell: Str, edit rng: random.Rng) -> Text {
  value = cell.to_float() else panic("a cell is a number")
  start = F64(rng.below(10_000)) / 10.0
  parts = 1 + rng.below(50)
  match self {
    :subtracted => "{start + value - (start - 0.1) - 0.1}"
    :from_timestamps => "{1.7e9 + start + value - (1.7e9 + start)}"
    :added_up => "{List.filled(parts, value / F64(parts)).sum()}"
    :widened => "{F64(cell.to_f32() else panic("a cell is a number"))}"
    :fifteen_digits => to_fifteen_digits(start + value - start)
  }
}

fn describe(source: Column, detected: Rounding, inlier_rows: Int) -> Text {
  (step, origin) = (source.scale.show(detected.grid.step), source.scale.show(detected.grid.origin))
  evidence = match detected.evidence {
    :single_value => "assumed"
    :counted(rows) => "{rows} multiples"
    :converted(conversion) => "{conversion.rows_near_grid} converted"
  }

  "{step} from {origin}, {evidence}, {inlier_rows} inliers"
}

// Returns what's found of the first group alone, of each group, and of them all together.
fn findings(groups: [List<Text>]) -> List<Text> {
  alone = column.read(groups[0].join("\n"))
  found = analysis.analyze(alone)
  var all: List<Text> = [describe(alone, found.rounding, found.inlier_rows)]

  named = List.filled_by(groups.size, at => ("g{at}", groups[at].join(" ")))
  source = column.read(samples.grouped(named), "x", grouped_by: "g")
  together = analysis.analyze(source)
  all.push(describe(source, together.rounding, together.inlier_rows))
  for group in together.grouping?.groups else panic("there are groups") {
    all.push(group.step.rounding().map(own => describe(source, own, group.inlier_rows)) else "none")
  }

  all
}

test "noise changes neither the step nor the far outliers, alone or in a group" (
  shapes: [Shape; 2],
  cause: Cause,
  seed: u16,
) {
  var rng = random.new(seed)
  var clean = [each(Shape.all), shapes[0], shapes[1]].map(shape => drawn(shape, edit rng))
  clean[2].truncate(10)
  noisy = clean.map(cells => cells.map(cell => cause.blur(cell, edit rng)))
  expect findings(noisy) == findings(clean)
}

// Steps in hundredths. Half of the `coarse` one is a multiple of the `fine` one.
table Pair       | coarse: Int | fine: Int {
  two_and_one    | 20          | 10
  ten_and_one    | 100         | 10
  two_and_a_half | 20          | 5
  four_and_two   | 40          | 20
}

type Mix = one_column | two_groups | small_group

fn read_mixed(mix: Mix, coarse: [Text], fine: [Text]) -> Column {
  if mix is :one_column { return column.read((coarse + fine).join("\n")) }
  column.read(
    samples.grouped([("a", coarse.join(" ")), ("b", fine.join(" "))]),
    "x",
    grouped_by: "g",
  )
}

type StepsPerBin = Int where 1 <= it <= 5

test "noise never chooses a value's bin, and edges only move if it could have" (
  pair: Pair,
  cause: Cause,
  steps_per_bin: StepsPerBin,
  seed: u16,
) {
  var rng = random.new(seed)
  (mix, first) = (each(Mix.all), pair.coarse * (rng.below(40) - 20))
  fine_rows = if mix is :small_group { 19 } else { 12 * pair.coarse / pair.fine * 4 }
  hundredths = [
    List.filled_by(400, row => first + row % 12 * pair.coarse),
    List.filled_by(fine_rows, row => first + row * pair.fine % (12 * pair.coarse)),
  ]
  clean = hundredths.map(list => list.map(value => (F64(value) / 100.0).to_fixed(2)))
  noisy = clean.map(cells => cells.map(cell => cause.blur(cell, edit rng)))
  width = (F64(steps_per_bin * pair.coarse) / 100.0).to_fixed(2)
  source = read_mixed(mix, noisy[0], noisy[1])
  found = analysis.analyze(source, number.parse(width))
  layout = found.histogram.layout
  in_units = clean.map(cells => cells.map(cell => source.scale.units(number.parse(cell))))
  expect found.histogram == bins.count(layout, in_units.join([]))

  // The edges lie halfway between steps, or else half of the finer step lower.
  halfway = Grid(layout.step, through: layout.step.shr(1))
  finer = source.scale.units(number.parse((F64(pair.fine) / 100.0).to_fixed(2)))
  is_lowered = not halfway.has(layout.start())
  if is_lowered and mix is not :small_group { expect halfway.has(layout.start().add(finer.shr(1))) }
  expect note.sentences(source, found).any(line => line.contains("about halfway")) == is_lowered

  has_noise_on_edge = List.filled_by(fine_rows, row => row).any(row => {
    source.scale.units(number.parse(noisy[1][row])) != in_units[1][row]
      and Grid(layout.width, through: halfway.round(layout.start())).has(in_units[1][row])
  })

  expect is_lowered == has_noise_on_edge
}

fn first_edge(values: Str, width: Str) -> Text {
  source = column.read(values.replace(" ", "\n"))
  source.scale.show(analysis.analyze(source, number.parse(width)).histogram.layout.start())
}

test "a value that's just near an edge doesn't move it" {
  expect first_edge("{"0 5 10 15 20 ".repeat(30)}12.499999", "5") == "-2.5"
}

test "but the short errors of 32-bit differences do, if most rows have them" {
  tenths = List.filled_by(20, at => at) + List.filled_by(20, at => at / 2 * 2)
  rows = tenths.map(at => "{F32(360 + at) / 10.0 - 36.6} ").join("").repeat(5)
  expect rows.starts_with("-0.5999985 ") and first_edge(rows, "0.2") == "-0.75"
}

test "edges that lie on the steps themselves stay there" {
  rows = List.filled_by(600, at => "{F64(at) * 0.1} {F64(at / 2) * 0.2} ").join("")
  expect first_edge(rows, "0.8") == "-0.15" and first_edge(rows, "20") == "0"
}
