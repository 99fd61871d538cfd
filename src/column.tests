fn Column.shown(self) -> Text { @values.map(value => @scale.show(value)).join(" ") }

test "a plain list is sorted, and its heading names it" {
  column = read("\u{feff}weight\r\n 10.50 \r\n\r\n-2\r\n1e-2")
  expect column.name == "weight" and column.skipped.is_empty()
  expect column.shown() == "-2 0.01 10.5"
}

test "a column is chosen by its heading or its position" {
  text = "name,2024\n\"Lee, A\",61.5\nBo 5\",70\n".replace(",", each(",", ";", "\t"))
  expect read(text, "2024").shown() == "61.5 70"
  expect read("2,1\n3,4\n", "1").shown() == "2 3"
  expect read(text) fails ReadError.column_needed(_)
  expect read(text, each("age", "0", "3")) fails ReadError.no_such_column(_)
  expect read("a,a\n1,2\n", "a") fails ReadError.repeated_name
}

test "each skipped row is reported, even the first" {
  limits = Limits { min: number.parse("0"), max: number.parse("10") }
  column = read("1.2x\n0\nNA\n1,234\n10\n10.0000000000000000001\n-999\n", limits: limits)
  expect column.name is none and column.shown() == "0 10"
  expect describe_skipped(column.skipped) == [
    "Skipped 1 row with something other than a decimal, on line 1.",
    "Skipped 1 row with no value, on line 3.",
    "Skipped 1 row with more cells than the first row, on line 4.",
    "Skipped 2 rows beyond the stated limits, the first on line 6.",
  ]
}

test "input that can't be drawn is refused" {
  expect read(each("", "weight\n", "NA\nx\n")) fails ReadError.no_values(_)
  expect read("1\n1e400\n") fails ReadError.too_long(2)
}

table Cell | text: Str    | is_valid: Bool {
  whole    | "a,7"        | true
  quoted   | "a,\"0.25\"" | true
  short    | "a"          | false
  empty    | "a,"         | false
  word     | "a,seven"    | false
  long     | "a,7,8"      | false
  negative | "a,-1"       | false
}

test "every row is either a value or skipped" (cells: List<Cell>) {
  text = "id,x\na,0\n{cells.map(cell => cell.text).join("\n")}"
  column = read(text, "x", Limits { min: number.parse("0") })
  expect column.values.size == 1 + cells.count(cell => cell.is_valid)
  expect column.skipped.values().sum(found => found.rows) == cells.count(cell => not cell.is_valid)
}
