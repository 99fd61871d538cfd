// Reads one column of a list or a CSV file, and accounts for each row that it can't use. A second
// column may divide the rows into groups.
part accounting

import big { Integer }
import csv
import ./number { Number, Scale }
import ./written

pub const most_groups = 12

// Decoding puts this in place of any byte that isn't UTF-8, so names that have it may have
// differed.
const lost_letter = "\u{fffd}"

// What the analyst says that a value can be. Both limits are allowed values, and `codes` such as
// -99 stand for a missing one.
pub data Limits { min: Number? = none, max: Number? = none, codes: Set<Number> = Set() }

fn Limits.allow(self, value: Number) -> Bool {
  claim result == @include(value.exact())

  if @min is some(lowest) and value.is_below(lowest) { return false }
  not (@max is some(highest) and highest.is_below(value))
}

pub table Flaw  | description: Str {
  missing       | "with no value"
  code          | "with a missing-value code"
  not_a_number  | "with something other than a decimal"
  extra_cells   | "with more cells than the first row"
  beyond_limits | "beyond the stated limits"
  no_group      | "with no group"
}

pub data Skipped { rows: Int, first_line: Int }

// The valid rows that have one name. The values are in units of the whole column's scale.
pub type Group { pub readonly name: Text, pub readonly values: List<Integer> }
  claim number.is_ranked(@values)

// The values and the limits are in units of `scale`. `values` has those of all the groups, and
// `groups` is empty if none were asked for.
pub type Column {
  pub readonly name: Text?,
  pub readonly index: ProofOnly<Int>,  // of its cell in each row
  pub readonly group_index: ProofOnly<Int?>,
  pub readonly scale: Scale,
  pub readonly values: List<Integer>,
  pub readonly groups: List<Group>,
  pub readonly min: Integer?,
  pub readonly max: Integer?,
  pub readonly skipped: Map<Flaw, Skipped>,
}
  // The values are sorted, and there's at least one.
  claim number.is_ranked(@values)

// Each row of the table, a heading aside, is either one of the values or reported as skipped.
pub spec fn Column.accounts_for(self, table: [List<List<u8>>], limits: Limits) -> Bool {
  if table.size == 0 { return false }
  rows = table[Int(@name is not none)..]
  rule = Rule { index: @index, group_index: @group_index, cell_count: table[0].size, limits }
  @holds(rule.valid_cells(rows))
    and @is_grouped_as(rows, rule)
    and rule.reports(@skipped, rows)
    and @values.size + @skipped.values().sum(found => found.rows) == rows.size
}

pub type ReadError =
  | column_needed(first_row: List<Text>)
  | no_such_column(first_row: List<Text>)
  | no_such_group_column(first_row: List<Text>)
  | repeated_name
  | same_column
  | too_many_groups(line: Int)
  | unreadable_name(line: Int)
  | too_long(line: Int)
  | no_values(skipped: Map<Flaw, Skipped>)

// Returns a sentence for each kind of row that was skipped.
pub fn describe_skipped(skipped: Map<Flaw, Skipped>) -> List<Text> {
  skipped.map((flaw, found) => {
    place = if found.rows == 1 { "on" } else { "the first on" }
    "Skipped {found.rows.with_noun("row")} {flaw.description}, {place} line {found.first_line}."
  })
}

pub fn ReadError.message(self) -> Text {
  match self {
    :column_needed(cells) => "choose a column with --column. The first row has: {cells.join(" | ")}"
    :no_such_column(cells) => "there's no such column. The first row has: {cells.join(" | ")}"
    :no_such_group_column(cells) =>
      "there's no such column for --by. The first row has: {cells.join(" | ")}"
    :repeated_name => "several columns have that name, so choose one by its position"
    :same_column => "--by has to be a different column from the values"
    :too_many_groups(line) => "line {line}: at most {most_groups} groups can be compared"
    :unreadable_name(line) =>
      "line {line}: group names must be UTF-8, so save the file in that encoding"
    :too_long(line) =>
      "line {line}: a number can have at most {number.max_digits} digits on each side of its point"
    :no_values(skipped) => "there are no valid rows. {describe_skipped(skipped).join(" ")}".trim()
  }
}

fn is_missing(cell: Str) -> Bool {
  claim result == says_missing(cell)

  cell.lower_ascii() is "" | "na" | "n/a" | "nan" | "null"
}

// A first cell that starts like a number or a bound on one is a row, so that it's reported if it
// isn't valid.
fn is_heading(cell: Str) -> Bool {
  if is_missing(cell) { return false }
  cell.char_list()[0] is not '0'..='9' | '+' | '-' | '−' | '.' | '<' | '>' | '≤' | '≥'
}

// Where a column is, and how it was asked for.
data Place { index: Int, is_by_name: Bool }

// `wanted` is a position from 1, or else a heading.
fn locate(first_row: [Text], wanted: Str) -> Place? {
  claim if succeeds and result is some(place) {
    0 <= place.index < first_row.size
      and if place.is_by_name { first_row[place.index].trim() == wanted }
  }

  if wanted.to_int() is some(position) and 1 <= position <= first_row.size {
    return Place { index: position - 1, is_by_name: false }
  }

  index = try first_row.find_where(cell => cell.trim() == wanted)
  if first_row.count(cell => cell.trim() == wanted) > 1 { fail ReadError.repeated_name }
  Place { index, is_by_name: true }
}

data Selection { index: Int, group_index: Int?, cell_count: Int, heading: Text?, is_by_name: Bool }

spec fn Selection.rule(self, limits: Limits) -> Rule {
  Rule { index: @index, group_index: @group_index, cell_count: @cell_count, limits }
}

fn select(first_row: [Text], wanted: Str?, grouped_by: Str?) -> Selection {
  claim if succeeds {
    0 <= result.index < first_row.size and result.cell_count == first_row.size
  }

  claim if succeeds { (result.group_index is none) == (grouped_by is none) }
  claim if succeeds and result.group_index is some(index) {
    0 <= index < first_row.size and index != result.index
  }

  // A number is only taken for a heading if it, or the groups' column, was asked for by name.
  claim if succeeds and result.heading is some(heading) {
    heading == first_row[result.index].trim()
      and (wanted == heading
        or (result.group_index is some(index) and grouped_by == first_row[index].trim())
        or not written.is_decimal(heading))
  }

  cell_count = first_row.size
  if wanted is none and cell_count > 1 { fail ReadError.column_needed(first_row) }

  values = locate(first_row, wanted else "1") else fail ReadError.no_such_column(first_row)
  var group_index: Int? = none, is_by_name = values.is_by_name
  if grouped_by is some(name) {
    groups = locate(first_row, name) else fail ReadError.no_such_group_column(first_row)
    if groups.index == values.index { fail ReadError.same_column }
    group_index = groups.index
    is_by_name = is_by_name or groups.is_by_name
  }

  cell = first_row[values.index].trim()
  heading: Text? = if is_by_name or is_heading(cell) { cell } else { none }
  Selection { index: values.index, group_index, cell_count, heading, is_by_name }
}

type Row = valid(Number) | flawed(Flaw)

fn judge(cells: [Text], line: Int, selection: Selection, limits: Limits) -> Row {
  spec rule = selection.rule(limits)
  spec row = bytes_of(cells)
  claim if succeeds {
    match result {
      :valid(value) => rule.flaw(row) is none and written.spells(rule.cell(row), value.exact())
      :flawed(flaw) => rule.flaw(row) == flaw
    }
  }

  // Otherwise 1,234 would count as 1.
  if cells.size > selection.cell_count { return :flawed(:extra_cells) }
  if selection.index >= cells.size { return :flawed(:missing) }

  cell = cells[selection.index].trim()
  value = number.parse(cell) catch problem {
    if problem is :too_long { fail ReadError.too_long(line) }
    return :flawed(if is_missing(cell) { :missing } else { :not_a_number })
  }

  proof limits_go_by_value(limits, written.meaning(cell), value.exact())
  proof codes_go_by_value(limits, written.meaning(cell), value)
  if limits.codes.has(value) { return :flawed(:code) }
  if not limits.allow(value) { return :flawed(:beyond_limits) }
  if selection.group_index is some(index) and (index >= cells.size or cells[index].trim() == "") {
    return :flawed(:no_group)
  }

  :valid(value)
}

// What a first cell was taken for, though the input can't settle that.
pub type Guess { cell: Text, line: Int, role: Role }
type Role = heading | value

pub fn Guess.message(self) -> Text { "Took \"{@cell}\", on line {@line}, for a {@role.name}." }

// `line` is where the row starts. A quoted cell before the chosen one may have line breaks.
fn guess_at(first_row: [Text], line: Int, selection: Selection, limits: Limits) -> Guess? {
  if selection.is_by_name { return none }
  role = if selection.heading is not none {
    Role.heading
  } else if selection.cell_count > 1 and judge(first_row, line, selection, limits) is :valid(_) {
    Role.value
  } else {
    return none
  }

  line_breaks = first_row[..selection.index].sum(cell => cell.count("\n"))
  Guess { cell: first_row[selection.index].trim(), line: line + line_breaks, role }
}

data Tally {
  numbers: List<Number> = [],
  groups: Map<Text, List<Number>> = Map(),
  skipped: Map<Flaw, Skipped> = Map(),
}

spec fn Tally.accounts_for(self, rows: [List<List<u8>>], rule: Rule) -> Bool {
  are_read_from(@numbers, rule.valid_cells(rows))
    and rule.reports(@skipped, rows)
    and @numbers.size + @skipped.values().sum(found => found.rows) == rows.size
}

spec fn Tally.is_grouped_as(self, rows: [List<List<u8>>], rule: Rule) -> Bool {
  if rule.group_index is none { return @groups.size == 0 }
  (every name: Text {
    match @groups.get(name) {
      some(own) => own.size >= 1 and are_read_from(own, rule.cells_of(name, rows))
      none => rule.cells_of(name, rows).size == 0
    }
  }) and @groups.values().sum(own => own.size) == @numbers.size
}

fn Tally.add(
  edit self,
  cells: [Text],
  line: Int,
  selection: Selection,
  limits: Limits,
  earlier: ProofOnly<List<List<List<u8>>>>,
) {
  spec rule = selection.rule(limits)
  proved require @accounts_for(earlier, rule) and @is_grouped_as(earlier, rule)
  claim if succeeds { @accounts_for(earlier + [bytes_of(cells)], rule) }
  claim if succeeds { @is_grouped_as(earlier + [bytes_of(cells)], rule) }

  match judge(cells, line, selection, limits) {
    :valid(value) => {
      if selection.group_index is some(index) {
        name = cells[index].trim()
        if name.contains(lost_letter) { fail ReadError.unreadable_name(line) }
        @groups.get_or_insert(name, []).push(value)
        if @groups.size > most_groups { fail ReadError.too_many_groups(line) }
      }

      @numbers.push(value)
    }
    :flawed(flaw) => @skipped.get_or_insert(flaw, Skipped { rows: 0, first_line: line }).rows += 1
  }
}

// `cells` are those that the numbers were read from.
fn ranked_units(
  take numbers: List<Number>,
  scale: Scale,
  cells: ProofOnly<List<List<u8>>>,
) -> List<Integer> {
  proved require numbers.size >= 1 and are_read_from(numbers, cells)
  claim number.is_ranked(result) and result.size == numbers.size
  claim are_values_of(result, scale, cells)

  var values = numbers.map(value => scale.units(value))
  prove every at, value in numbers { written.spells(cells[at], scale.exact(values[at])) } by {
    written.equals_can_stand_in(value.exact(), scale.exact(values[at]), written.meaning(cells[at]))
  }

  number.sort(edit values)
  values
}

fn Group.new(
  name: Str,
  numbers: [Number],
  scale: Scale,
  selection: Selection,
  limits: Limits,
  rows: ProofOnly<List<List<List<u8>>>>,
) -> Group {
  spec cells = selection.rule(limits).cells_of(name, rows)
  proved require numbers.size >= 1 and are_read_from(numbers, cells)
  claim result.name == name and result.values.size == numbers.size
  claim are_values_of(result.values, scale, cells)

  Group { name, values: ranked_units(numbers, scale, proof_only(cells)) }
}

fn Column.new(
  selection: Selection,
  take tally: Tally,
  limits: Limits,
  rows: ProofOnly<List<List<List<u8>>>>,
) -> Column {
  spec rule = selection.rule(limits)
  require not tally.numbers.is_empty()
  proved require tally.accounts_for(rows, rule) and tally.is_grouped_as(rows, rule)
  claim result.name == selection.heading and result.index == selection.index
  claim result.group_index == selection.group_index
  claim identical(result.skipped, tally.skipped)
  claim result.holds(rule.valid_cells(rows)) and result.values.size == tally.numbers.size
  claim result.is_grouped_as(rows, rule)

  // Taking the tally apart frees the numbers before the sort needs its memory.
  Tally { numbers, groups, skipped } = take tally
  scale = common_scale(numbers, limits)
  values = ranked_units(numbers, scale, proof_only(rule.valid_cells(rows)))
  named = groups.map((name, own) => Group(name, own, scale, selection, limits, rows))
  prove named.map(group => group.values.size) == groups.values().map(own => own.size)
  Column {
    name: selection.heading,
    index: proof_only(selection.index),
    group_index: proof_only(selection.group_index),
    scale,
    values,
    groups: named,
    min: limits.min.map(limit => scale.units(limit)),
    max: limits.max.map(limit => scale.units(limit)),
    skipped,
  }
}

fn read_strict(
  text: Str,
  separator: csv.Separator,
  wanted: Str?,
  grouped_by: Str?,
  limits: Limits,
  tell: fn(Guess),
) -> Column {
  claim if succeeds { result.accounts_for(table_in(text, separator), limits) }
  claim if succeeds { (result.group_index is none) == (grouped_by is none) }

  spec table = table_in(text, separator)
  var rows = csv.reader(text, separator), tally = Tally {}
  if not rows.next() { fail ReadError.no_values(tally.skipped) }

  prove table.size >= 1 and table[0] == bytes_of(rows.row)
  selection = select(rows.row, wanted, grouped_by)
  if guess_at(rows.row, rows.line, selection, limits) is some(guess) { tell(guess) }

  spec first = Int(selection.heading is not none)
  spec var done = first
  var has_row = selection.heading is none or rows.next()
  while has_row {
    invariant first <= done <= table.size and has_row == (done < table.size)
    invariant rows.separator_byte() == separator and not rows.is_exact()
    invariant if has_row {
      table[done] == bytes_of(rows.row)
        and table[done + 1..] == csv.table_of(rows.remaining(), separator)
    }

    // The tally has all the rows before this one, each in its own group.
    invariant tally.accounts_for(table[first..done], selection.rule(limits))
    invariant tally.is_grouped_as(table[first..done], selection.rule(limits))

    tally.add(rows.row, rows.line, selection, limits, proof_only(table[first..done]))
    spec done += 1
    has_row = rows.next()
  }

  if tally.numbers.is_empty() { fail ReadError.no_values(tally.skipped) }
  Column(selection, tally, limits, proof_only(table[first..]))
}

const leniency = csv.Leniency {
  quotes: :allow_stray,
  trim_around_quotes: true,
  allow_lone_cr: true,
}

pub fn ignore_guess(_guess: Guess) {}

// Passes any guess about the first cell to `tell` at once, so that it's known even if this fails.
pub fn read(
  text: Str,
  wanted: Str? = none,
  limits: Limits = Limits {},
  tell: fn(Guess) = ignore_guess,
  grouped_by: Str? = none,
) -> Column {
  // Each row is either a value, with its exact digits, or reported as skipped for the right reason.
  // - How the text is split into rows and cells is left to the csv library.
  claim if succeeds {
    mark = csv.guess_separator(text)
    result.accounts_for(table_in(csv.repair(text, mark, leniency), mark), limits)
  }

  claim if succeeds { (result.group_index is none) == (grouped_by is none) }

  separator = csv.guess_separator(text)
  read_strict(csv.repair(text, separator, leniency), separator, wanted, grouped_by, limits, tell)
}

fn common_scale(numbers: [Number], limits: Limits) -> Scale {
  var scale = Scale {}
  for value in numbers { scale = scale.holding(value) }
  if limits.min is some(limit) { scale = scale.holding(limit) }
  if limits.max is some(limit) { scale = scale.holding(limit) }
  scale
}
