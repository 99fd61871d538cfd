// What has to become of each row, for the claims in column.stet. None of this is built.
part of column

pub spec fn table_in(text: [u8], separator: u8) -> List<List<List<u8>>> {
  csv.table_of(csv.without_bom(text, true), separator)
}

pub spec fn bytes_of(cells: [Text]) -> List<List<u8>> { cells.map(cell => cell.bytes) }

// Rows of `cell_count` cells, of which the one at `index` has to be a decimal within the limits,
// and not a code. The one at any `group_index` can't be blank.
pub spec data Rule { index: Int, group_index: Int?, cell_count: Int, limits: Limits }

pub spec fn Rule.cell(self, row: [List<u8>]) -> [u8] {
  if 0 <= @index < row.size { row[@index].trim() } else { [] }
}

pub spec fn Rule.group_name(self, row: [List<u8>]) -> [u8] {
  if @group_index is some(index) and 0 <= index < row.size { row[index].trim() } else { [] }
}

pub spec fn Limits.include(self, value: written.Exact) -> Bool {
  not (@min is some(lowest) and value.is_below(lowest.exact()))
    and not (@max is some(highest) and highest.exact().is_below(value))
}

pub spec fn Limits.have_code(self, value: written.Exact) -> Bool {
  any code in @codes { value.equals(code.exact()) }
}

pub spec fn says_missing(cell: [u8]) -> Bool {
  word = cell.lower_ascii()
  word == "" or word == "na" or word == "n/a" or word == "nan" or word == "null"
}

pub spec fn Rule.flaw(self, row: [List<u8>]) -> Flaw? {
  opaque

  cell = @cell(row)
  if row.size > @cell_count { return :extra_cells }
  if not written.is_decimal(cell) {
    return if says_missing(cell) { :missing } else { :not_a_number }
  }

  if @limits.have_code(written.meaning(cell)) { return :code }
  if not @limits.include(written.meaning(cell)) { return :beyond_limits }
  if @group_index is not none and @group_name(row).size == 0 { :no_group } else { none }
}

pub spec fn Rule.valid_cells(self, rows: [List<List<u8>>]) -> List<List<u8>> {
  rows.filter(row => @flaw(row) is none).map(row => @cell(row))
}

pub spec fn Rule.cells_of(self, name: [u8], rows: [List<List<u8>>]) -> List<List<u8>> {
  rows.filter(row => @flaw(row) is none and @group_name(row) == name).map(row => @cell(row))
}

pub spec fn rows_with(skipped: Map<Flaw, Skipped>, flaw: Flaw) -> Int {
  if skipped.get(flaw) is some(found) { found.rows } else { 0 }
}

// Each flaw is reported with the number of rows that have it.
pub spec fn Rule.reports(self, skipped: Map<Flaw, Skipped>, rows: [List<List<u8>>]) -> Bool {
  every flaw: Flaw {
    rows_with(skipped, flaw) == rows.count(row => @flaw(row) == flaw)
  }
}

pub spec fn are_read_from(numbers: [Number], cells: [List<u8>]) -> Bool {
  numbers.size == cells.size
    and every at, value in numbers { written.spells(cells[at], value.exact()) }
}

pub spec fn are_units_of(values: [Integer], scale: Scale, cells: [List<u8>]) -> Bool {
  values.size == cells.size
    and every at, value in values { written.spells(cells[at], scale.exact(value)) }
}

// In some order, the values are exactly the decimals in these cells.
pub spec fn are_values_of(values: [Integer], scale: Scale, cells: [List<u8>]) -> Bool {
  any unsorted: List<Integer> {
    is_permutation(values, unsorted) and are_units_of(unsorted, scale, cells)
  }
}

pub spec fn Column.holds(self, cells: [List<u8>]) -> Bool { are_values_of(@values, @scale, cells) }

// Each group has just the valid rows with its name, and each valid row is in one group.
pub spec fn Column.is_grouped_as(self, rows: [List<List<u8>>], rule: Rule) -> Bool {
  if rule.group_index is none { return @groups.size == 0 }
  (every group in @groups {
    are_values_of(group.values, @scale, rule.cells_of(group.name, rows))
  })
    and (every high in 0..@groups.size {
      every low in 0..high { @groups[low].name != @groups[high].name }
    })
    and @groups.sum(group => group.values.size) == @values.size
}

proof fn limits_go_by_value(limits: Limits, a: written.Exact, b: written.Exact) {
  require a.equals(b)
  claim limits.include(a) == limits.include(b)

  if limits.min is some(lowest) { written.equals_can_stand_in(a, b, lowest.exact()) }
  if limits.max is some(highest) { written.equals_can_stand_in(a, b, highest.exact()) }
}

proof fn codes_go_by_value(limits: Limits, cell: written.Exact, value: Number) {
  require cell.equals(value.exact())
  claim limits.have_code(cell) == limits.codes.has(value)

  prove every code: Number { cell.equals(code.exact()) == (value == code) } by {
    written.equals_can_stand_in(cell, value.exact(), code.exact())
    value.equals_by_value(code)
  }
}
