// The histogram as plain text, with each edge written exactly.
import unicode
import unicode/wrapping
import ./analysis { Analysis }
import ./bins { Layout }
import ./column { Column }
import ./note
import ./number { Scale }

const longest_bar = 40
const line_length = 80.0

pub fn describe_slot(layout: Layout, slot: Int, scale: Scale) -> Text {
  if slot == 0 { return "< {scale.show(layout.start())} (overflow)" }
  if slot == layout.edges.size { return "≥ {scale.show(layout.end())} (overflow)" }
  "[{scale.show(layout.edges[slot - 1])}, {scale.show(layout.edges[slot])})"
}

// Says how far a candidate's score is behind the best.
pub fn verdict(found: Analysis, at: Int) -> Text {
  if at == found.chosen { return "chosen" }
  "{(found.candidates[found.chosen].score - found.candidates[at].score).to_fixed(1)} worse"
}

fn counts_table(found: Analysis, scale: Scale) -> Text {
  slots = found.histogram.slots
  tallest = slots.max() else panic("a histogram has slots")
  var rows: List<List<Text>> = [["bin", "count"]]
  for slot, count in slots {
    if count == 0 and (slot == 0 or slot == slots.size - 1) { continue }
    bar = "#".repeat((count * longest_bar).ceil_div(tallest))
    rows.push([describe_slot(found.histogram.layout, slot, scale), "{count}", bar])
  }

  unicode.format_table(rows, [:left, :right])
}

fn candidates_table(found: Analysis, scale: Scale) -> Text {
  var rows: List<List<Text>> = [["width", "bins", "score"]]
  for at, candidate in found.candidates {
    layout = candidate.histogram.layout
    rows.push([scale.show(layout.width), "{layout.bin_count()}", verdict(found, at)])
  }

  unicode.format_table(rows, [:right, :right])
}

pub fn write(source: Column, found: Analysis) -> Text {
  proved require found.histogram.is_of(source.values)

  explanation = note.sentences(source, found).join(" ")
  lines = wrapping.at_spaces(explanation, line_length, words => F64(words.char_count()))
  sections: List<Text> = [
    "{note.totals(found)}\n",
    counts_table(found, source.scale),
    candidates_table(found, source.scale),
    "{lines.join("\n")}\n",
  ]
  sections.join("\n")
}
