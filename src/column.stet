// Reads one column of a list or a CSV file, and accounts for each row that it can't use.
import big { Integer }
import csv
import ./number { Number, Scale }

// What the analyst says that a value can be. Both limits are allowed values.
pub data Limits { min: Number? = none, max: Number? = none }

fn Limits.allow(self, value: Number) -> Bool {
  if @min is some(lowest) and value.is_below(lowest) { return false }
  not (@max is some(highest) and highest.is_below(value))
}

pub table Flaw  | description: Str {
  missing       | "with no value"
  not_a_number  | "with something other than a decimal"
  extra_cells   | "with more cells than the first row"
  beyond_limits | "beyond the stated limits"
}

pub data Skipped { rows: Int, first_line: Int }

// The values and the limits are in units of `scale`.
pub type Column {
  pub readonly name: Text?,
  pub readonly scale: Scale,
  pub readonly values: List<Integer>,
  pub readonly min: Integer?,
  pub readonly max: Integer?,
  pub readonly skipped: Map<Flaw, Skipped>,
}
  // The values are sorted, and there's at least one.
  claim number.is_ranked(@values)

pub type ReadError =
  | column_needed(first_row: List<Text>)
  | no_such_column(first_row: List<Text>)
  | repeated_name
  | too_long(line: Int)
  | no_values(skipped: Map<Flaw, Skipped>)

// Returns a sentence for each kind of row that was skipped.
pub fn describe_skipped(skipped: Map<Flaw, Skipped>) -> List<Text> {
  skipped.map((flaw, found) => {
    place = if found.rows == 1 { "on" } else { "the first on" }
    "Skipped {found.rows.with_noun("row")} {flaw.description}, {place} line {found.first_line}."
  })
}

pub fn ReadError.message(self) -> Text {
  match self {
    :column_needed(cells) => "choose a column with --column. The first row has: {cells.join(" | ")}"
    :no_such_column(cells) => "there's no such column. The first row has: {cells.join(" | ")}"
    :repeated_name => "several columns have that name, so choose one by its position"
    :too_long(line) =>
      "line {line}: a number can have at most {number.max_digits} digits on each side of its point"
    :no_values(skipped) => "there are no valid rows. {describe_skipped(skipped).join(" ")}".trim()
  }
}

fn is_missing(cell: Str) -> Bool { cell.lower_ascii() is "" | "na" | "n/a" | "nan" | "null" }

// A first cell that starts like a number is a row, so that a typo there is reported.
fn is_heading(cell: Str) -> Bool {
  not is_missing(cell) and cell[0] is not '0'..='9' | '+' | '-' | '.'
}

data Selection { index: Int, cell_count: Int, heading: Text? }

// `wanted` is a position from 1, or else a heading.
fn select(first_row: [Text], wanted: Str?) -> Selection {
  cell_count = first_row.size
  if wanted is none and cell_count > 1 { fail ReadError.column_needed(first_row) }

  name = wanted else "1"
  if name.to_int() is some(position) and 1 <= position <= cell_count {
    cell = first_row[position - 1].trim()
    heading: Text? = if is_heading(cell) { cell } else { none }
    return Selection { index: position - 1, cell_count, heading }
  }

  index =
    first_row.find_where(cell => cell.trim() == name) else fail ReadError.no_such_column(first_row)
  if first_row.count(cell => cell.trim() == name) > 1 { fail ReadError.repeated_name }
  Selection { index, cell_count, heading: name }
}

type Row = valid(Number) | flawed(Flaw)

fn judge(cells: [Text], line: Int, selection: Selection, limits: Limits) -> Row {
  // Otherwise 1,234 would count as 1.
  if cells.size > selection.cell_count { return :flawed(:extra_cells) }
  if selection.index >= cells.size { return :flawed(:missing) }

  cell = cells[selection.index].trim()
  value = number.parse(cell) catch problem {
    if problem is :too_long { fail ReadError.too_long(line) }
    return :flawed(if is_missing(cell) { :missing } else { :not_a_number })
  }

  if limits.allow(value) { :valid(value) } else { :flawed(:beyond_limits) }
}

pub fn read(text: Str, wanted: Str? = none, limits: Limits = Limits {}) -> Column {
  separator = csv.guess_separator(text)
  leniency = csv.Leniency { quotes: :allow_stray, trim_around_quotes: true, allow_lone_cr: true }
  repaired = csv.repair(text, separator, leniency)
  var rows = csv.reader(repaired, separator)
  var numbers = List<Number>(), skipped = Map<Flaw, Skipped>()
  if not rows.next() { fail ReadError.no_values(skipped) }

  selection = select(rows.row, wanted)
  var has_row = selection.heading is none or rows.next()
  while has_row {
    match judge(rows.row, rows.line, selection, limits) {
      :valid(value) => numbers.push(value)
      :flawed(flaw) =>
        skipped.get_or_insert(flaw, Skipped { rows: 0, first_line: rows.line }).rows += 1
    }

    has_row = rows.next()
  }

  if numbers.is_empty() { fail ReadError.no_values(skipped) }

  scale = common_scale(numbers, limits)
  var values = numbers.map(value => scale.units(value))
  values.sort_with((a, b) => a.compare(b) < 0)
  Column {
    name: selection.heading,
    scale,
    values,
    min: limits.min.map(limit => scale.units(limit)),
    max: limits.max.map(limit => scale.units(limit)),
    skipped,
  }
}

fn common_scale(numbers: [Number], limits: Limits) -> Scale {
  var scale = Scale {}
  for value in numbers { scale = scale.holding(value) }
  if limits.min is some(limit) { scale = scale.holding(limit) }
  if limits.max is some(limit) { scale = scale.holding(limit) }
  scale
}
