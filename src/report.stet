// The histogram as plain text, with each edge written exactly.
import unicode
import unicode/wrapping
import ./analysis { Analysis, Comparison, GroupCounts }
import ./bins { Histogram, Layout }
import ./column { Column }
import ./note
import ./number { Scale }

const longest_bar = 40
const line_length = 80.0

pub fn describe_slot(layout: Layout, slot: Int, scale: Scale) -> Text {
  // It names the edges that `Layout.is_in_slot` counts by, and says which of them is included.
  claim if slot == 0 { result == "< {scale.show(layout.edges[0])} (overflow)" }
  claim if slot == layout.edges.size {
    result == "≥ {scale.show(layout.edges[slot - 1])} (overflow)"
  }

  claim if 0 < slot < layout.edges.size {
    result == "[{scale.show(layout.edges[slot - 1])}, {scale.show(layout.edges[slot])})"
  }

  if slot == 0 { return "< {scale.show(layout.start())} (overflow)" }
  if slot == layout.edges.size { return "≥ {scale.show(layout.end())} (overflow)" }
  "[{scale.show(layout.edges[slot - 1])}, {scale.show(layout.edges[slot])})"
}

// Says how far a candidate's score is behind the best.
pub fn verdict(compared: Comparison, at: Int) -> Text {
  if at == compared.chosen { return "chosen" }
  best = compared.candidates[compared.chosen]
  "{(best.score - compared.candidates[at].score).to_fixed(1)} worse"
}

// Returns the cells of a line for each slot.
fn count_rows(histogram: Histogram, scale: Scale) -> List<List<Text>> {
  // Only an empty overflow bin is left out, and each line has its own slot's edges and count.
  spec first = Int(histogram.below() == 0)
  claim result.size == histogram.slots.size - first - Int(histogram.above() == 0)
  claim every at, row in result {
    row.size == 3
      and row[0] == describe_slot(histogram.layout, first + at, scale)
      and row[1] == signed_decimal(histogram.slots[first + at])
  }

  slots = histogram.slots
  tallest = slots.max() else panic("a histogram has slots")
  var rows = List<List<Text>>()
  for slot in Int(histogram.below() == 0)..slots.size - Int(histogram.above() == 0) {
    invariant rows.size == slot - first

    bar = "#".repeat((slots[slot] * longest_bar).ceil_div(tallest))
    rows.push([describe_slot(histogram.layout, slot, scale), "{slots[slot]}", bar])
  }

  rows
}

// Returns the share in tenths of a percent.
fn share_of(count: Int, rows: Int) -> Int {
  require 0 <= count <= rows, rows > 0

  // It's the nearest tenth, and the higher one of two that are equally near.
  claim (2 * result - 1) * rows <= 2000 * count < (2 * result + 1) * rows

  (2000 * count + rows) / (2 * rows)
}

fn with_share(count: Int, rows: Int) -> Text {
  tenths = share_of(count, rows)
  "{count} ({tenths / 10}.{tenths % 10}%)"
}

// Returns the cells of a line for each slot. `all` has the counts of the groups together.
fn group_rows(all: Histogram, groups: [GroupCounts], scale: Scale) -> List<List<Text>> {
  // Only an overflow bin that's empty in every group is left out, and each cell has the count of
  // its own slot and group.
  spec first = Int(all.below() == 0)
  claim result.size == all.slots.size - first - Int(all.above() == 0)
  claim every at, row in result {
    row.size == 1 + groups.size
      and row[0] == describe_slot(all.layout, first + at, scale)
      and every place, group in groups {
        row[1 + place] == with_share(group.histogram.slots[first + at], group.rows())
      }
  }

  var rows = List<List<Text>>()
  for slot in Int(all.below() == 0)..all.slots.size - Int(all.above() == 0) {
    counts = groups.map(group => with_share(group.histogram.slots[slot], group.rows()))
    rows.push([describe_slot(all.layout, slot, scale)] + counts)
  }

  rows
}

fn groups_table(all: Histogram, groups: [GroupCounts], scale: Scale) -> Text {
  var rows: List<List<Text>> = [["bin"] + groups.map(group => group.shown_name())]
  rows.append(group_rows(all, groups, scale))
  rows.push(["total"] + groups.map(group => with_share(group.rows(), group.rows())))
  unicode.format_table(rows, [:left] + List.filled(groups.size, unicode.Align.right))
}

fn counts_table(found: Analysis, scale: Scale) -> Text {
  if found.grouping is some(grouping) {
    return groups_table(found.histogram, grouping.groups, scale)
  }

  heading: List<List<Text>> = [["bin", "count"]]
  unicode.format_table(heading + count_rows(found.histogram, scale), [:left, :right])
}

fn candidates_table(compared: Comparison, scale: Scale) -> Text {
  var rows: List<List<Text>> = [["width", "bins", "score"]]
  for at, candidate in compared.candidates {
    layout = candidate.histogram.layout
    rows.push([scale.show(layout.width), "{layout.bin_count()}", verdict(compared, at)])
  }

  unicode.format_table(rows, [:right, :right])
}

pub fn write(source: Column, found: Analysis) -> Text {
  proved require found.histogram.is_of(source.values)

  explanation = note.sentences(source, found).join(" ")
  lines = wrapping.at_spaces(explanation, line_length, words => F64(words.char_count()))
  var sections: List<Text> = ["{note.totals(found)}\n", counts_table(found, source.scale)]
  if found.comparison is some(compared) { sections.push(candidates_table(compared, source.scale)) }
  sections.push("{lines.join("\n")}\n")
  sections.join("\n")
}
