fn Column.shown(self) -> Text { @values.map(value => @scale.show(value)).join(" ") }

test "a plain list is sorted, and its heading names it" {
  column = read("\u{feff}weight\r\n 10.50 \r\n\r\n-2\r\n1e-2")
  expect column.name == "weight" and column.skipped.is_empty()
  expect column.shown() == "-2 0.01 10.5"
}

test "a column is chosen by its heading or its position" {
  text = "name,2024\n\"Lee, A\",61.5\nBo 5\",70\n".replace(",", each(",", ";", "\t"))
  expect read(text, "2024").shown() == "61.5 70"
  expect read("2,1\n3,4\n", "1").shown() == "2 3"
  expect read(text) fails ReadError.column_needed(_)
  expect read(text, each("age", "0", "3")) fails ReadError.no_such_column(_)
  expect read("a,a\n1,2\n", "a") fails ReadError.repeated_name
}

test "each skipped row is reported, even the first" {
  limits = Limits { min: number.parse("0"), max: number.parse("10") }
  column = read("1.2x\n0\nNA\n1,234\n10\n10.0000000000000000001\n-999\n", limits: limits)
  expect column.name is none and column.shown() == "0 10"
  expect describe_skipped(column.skipped) == [
    "Skipped 1 row with something other than a decimal, on line 1.",
    "Skipped 1 row with no value, on line 3.",
    "Skipped 1 row with more cells than the first row, on line 4.",
    "Skipped 2 rows beyond the stated limits, the first on line 6.",
  ]
}

test "input that can't be drawn is refused" {
  expect read(each("", "weight\n", "NA\nx\n")) fails ReadError.no_values(_)
  expect read("1\n1e400\n") fails ReadError.too_long(2)
}

table Cell | text: Str    | is_valid: Bool {
  whole    | "a,7"        | true
  quoted   | "a,\"0.25\"" | true
  short    | "a"          | false
  empty    | "a,"         | false
  word     | "a,seven"    | false
  long     | "a,7,8"      | false
  negative | "a,-1"       | false
}

test "every row is either a value or skipped" (cells: List<Cell>) {
  text = "id,x\na,0\n{cells.map(cell => cell.text).join("\n")}"
  column = read(text, "x", Limits { min: number.parse("0") })
  expect column.values.size == 1 + cells.count(cell => cell.is_valid)
  expect column.skipped.values().sum(found => found.rows) == cells.count(cell => not cell.is_valid)
}

// Returns each group's name and values.
fn Column.shown_by_group(self) -> List<Text> {
  @groups.map(group => "{group.name}: {group.values.map(value => @scale.show(value)).join(" ")}")
}

test "groups come in the order of their first valid rows, under their exact names" {
  column = read("x,g\nNA,a\n3,b\n2, NA \n1.5,b\n4,B\n5,NA\n6,a\n", "x", grouped_by: each("g", "2"))
  expect column.shown_by_group() == ["b: 1.5 3", "NA: 2 5", "B: 4", "a: 6"]
  expect column.shown() == "1.5 2 3 4 5 6"
}

test "a row has no group only if it's otherwise valid" {
  limits = Limits { min: number.parse("0") }
  column = read("x,g\n1,a\n2,a\n2\n3, \n-1,\nx,\n4,,\n,\n", "x", limits, grouped_by: "g")
  expect describe_skipped(column.skipped) == [
    "Skipped 2 rows with no group, the first on line 4.",
    "Skipped 1 row beyond the stated limits, on line 6.",
    "Skipped 1 row with something other than a decimal, on line 7.",
    "Skipped 1 row with more cells than the first row, on line 8.",
    "Skipped 1 row with no value, on line 9.",
  ]
}

test "the first row is a heading if either column is named, and otherwise the values decide" {
  expect read("site,2024\na,1\n", "2", grouped_by: "site").shown_by_group() == ["a: 1"]
  expect read("site,2024\na,1\n", "2024", grouped_by: "1").shown_by_group() == ["a: 1"]
  expect read("site,2024\na,1\n", "2", grouped_by: "1").shown_by_group() == ["site: 2024", "a: 1"]
  expect read("7,cm\na,1\n", "2", grouped_by: "1").shown_by_group() == ["a: 1"]
}

test "the groups need a column of their own" {
  text = "g,x,y,y\na,1,2,3\n"
  expect read(text, grouped_by: "g") fails ReadError.column_needed(_)
  expect read(text, "x", grouped_by: each("G", "0", "5")) fails ReadError.no_such_group_column(_)
  expect read(text, "x", grouped_by: "y") fails ReadError.repeated_name
  expect read(text, each("x", "2"), grouped_by: each("x", "2")) fails ReadError.same_column
  expect read("1\n2\n", grouped_by: "1") fails ReadError.same_column
}

test "only groups with valid rows count toward the limit of twelve" {
  twelve = "g,x\n{List.filled_by(12, at => "g{at},1\n").join("")}"
  expect read("{twelve}other,NA\ng0,2\n", "x", grouped_by: "g").groups.size == 12
  expect read("{twelve}other,2\n", "x", grouped_by: "g") fails ReadError.too_many_groups(14)
}
