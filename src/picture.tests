import ./column { Limits }
import ./read_svg { rows_in_bars, texts, tooltips }
import ./samples

fn drawn(text: Str, limits: Limits = Limits {}, title: Str = "Test", width: Str? = none) -> Text {
  source = column.read(text, limits: limits)
  draw(source, analysis.analyze(source, width.map(given => number.parse(given))), title)
}

test "each bar gives its exact edges, and overflow bins are marked" {
  svg = drawn("-999\n5\n5\n10\n10\n10\n15\n15\n999\n")
  expect tooltips(svg) == [
    "&lt; 2.5 (overflow): 1",
    "[2.5, 7.5): 2",
    "[7.5, 12.5): 3",
    "[12.5, 17.5): 2",
    "≥ 17.5 (overflow): 1",
  ]
  expect svg.count("<rect class='overflow'") == 2 and svg.count(">overflow</text>") == 2
  expect svg.contains("<polyline class='curve'") and svg.contains(">The rounding step is 5:")
}

test "a limit is marked, and the curve starts at it" {
  svg = drawn("0\n0\n1\n2\n", Limits { min: number.parse("0") })
  expect svg.contains(">limit 0</text>") and svg.contains("<path class='limit' d='M80 ")
  expect svg.contains("points='80,")
}

test "a title can't add markup" {
  expect not drawn("1", title: "<script>").contains("<script>")
}

test "any decimals can be drawn, and the bars add up" (first: i8, rest: List<(i16, i8)>) {
  text = "{first}\n" + rest.map(((digits, power)) => "{digits}e{3 * Int(power)}\n").join("")
  expect rows_in_bars(drawn(text)) == 1 + rest.size
}

test "between any two limits, each row is in a bar or is said to be skipped" (
  cells: List<(i16, i8)>,
  ends: ((i16, i8), (i16, i8)),
) {
  all = (cells + [ends.0, ends.1]).map(((digits, power)) => "{digits}e{Int(power) / 8}")
  (low, high) = (number.parse(all[all.size - 2]), number.parse(all[all.size - 1]))
  if low == high { return }
  (lowest, highest) = if low.is_below(high) { (low, high) } else { (high, low) }

  svg = drawn(all.join("\n"), Limits { min: lowest, max: highest })
  skipped = all.size - rows_in_bars(svg)
  expect svg.contains(">Skipped {skipped.with_noun("row")} beyond the stated limits")
    == (skipped != 0)
  expect not svg.contains("NaN") and not svg.contains("inf")
}

test "each width that was compared is sketched" {
  svg = drawn("0\n5\n10\n15\n20\n25\n30\n35\n40\n45\n")
  expect svg.count("<polygon class='{each("chosen", "rival", "toothed")}'") == 1
}

test "a width that was asked for has no sketches, and the note takes their place" {
  svg = drawn("0\n5\n10\n15\n20\n25\n", width: "15")
  expect tooltips(svg) == ["[-2.5, 12.5): 3", "[12.5, 27.5): 3"]
  expect not svg.contains("<polygon") and not svg.contains("compared")
  expect svg.contains("y='520' text-anchor='start' class='heading'>Why these bins<")
  expect svg.contains(">The width is the one you asked for.<")
}

test "a vast width can be drawn, even between limits" {
  width = each("1e3", "1e20", "1e305", "1e320", "9e399")
  limits = Limits {
    min: each(none, some("0"), some("-1")).map(limit => number.parse(limit)),
    max: each(none, some("10")).map(limit => number.parse(limit)),
  }

  svg = drawn("1\n2\n3\n7\n", limits, width: width)
  expect tooltips(svg).size == 1 and tooltips(svg)[0].ends_with(": 4")
  expect not svg.contains("NaN") and not svg.contains("inf")
}

fn drawn_by_name(names: [Text]) -> Text {
  rows = samples.grouped(names.map(name => (name, "5 10 15")))
  source = column.read(rows, "x", grouped_by: "g")
  draw(source, analysis.analyze(source), "Test")
}

test "twelve long names fit the page, and can be told apart" {
  // At most this many of each fit in 840 pixels, in a heading and in the note.
  (letter, in_heading, in_note) = each(("n", 98, 120), ("N", 83, 86), ("W", 63, 65), ("病", 60, 62))
  half = "{letter.repeat(20)} ".repeat(9)
  names = List.filled_by(12, at => "{half}{at} {half}end")
  svg = drawn_by_name(names)
  headings = texts(svg, "start", "heading")[..12]
  expect Set.of(headings).size == 12
  expect headings.all(heading => 20 <= heading.count(letter) and heading.char_count() <= in_heading)
  expect texts(svg, "start", "plain").all(line => line.count(letter) <= in_note)
  expect names.all(name => svg.contains("<title>{name}</title>"))
}

test "a name can't add markup, or turn the text around it" {
  svg = drawn_by_name(["</text><script>&", "a\u{202e}b\nc"])
  expect texts(svg, "start", "heading")[..2]
    == ["&lt;/text&gt;&lt;script&gt;&amp;", "a\u{fffd}b\u{fffd}c"]
  expect not svg.contains("<script>") and not svg.contains("\u{202e}")
}
