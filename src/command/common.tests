// What the tests of the command share: rows to give it, and ways to read what it prints.
import server/scenarios { CommandResult }

pub const fives = "10 20 10 10 10 10 15 5 15 15 0 10 5 15 5 10 5 10 20 5 0"

pub const clinics = """
  clinic,systolic Brook,135 Ashby,132 Ashby,136 Ashby,126 Ashby,154 Brook,105 Ashby,132
  Ashby,130 Brook,130 Brook,115 Brook,130 Ashby,126 Brook,135 Brook,120 Brook,140 Brook,125
  Ashby,100 Brook,140 Ashby,146 Ashby,108 Ashby,116 Ashby,122 Ashby,128 Ashby,134 Ashby,116
  Ashby,148 Ashby,142 Ashby,126 Brook,135 Brook,145 Ashby,130 Brook,140 Brook,125 Brook,130
  Brook,150 Ashby,118 Ashby,120 Brook,120 Brook,110 Brook,135 Ashby,120 Ashby,122 Brook,150
  Ashby,120 Ashby,124 Ashby,128 Ashby,138 Ashby,138 Ashby,122 Ashby,110 Brook,130 Ashby,124
  Ashby,140 Brook,145 Ashby,104 Ashby,112 Ashby,112 Ashby,118 Brook,155 Ashby,130 Brook,125
  Ashby,114 Ashby,124 Ashby,134
  """

// Returns each word as a row.
pub fn rows(words: Str) -> Text { "{words.words().list().join("\n")}\n" }

// Returns the words as a second column, beside the labels `prefix`1, `prefix`2 and so on.
pub fn labeled(prefix: Str, words: Str) -> Text {
  var text = ""
  for at, word in words.words().list() { text.add("{prefix}{at + 1},{word}\n") }
  text
}

pub fn refusal(exit_code: u8, message: Str) -> CommandResult {
  CommandResult { exit_code, stderr: "histogram: {message}\n" }
}

pub fn skipped_sentence(flaw: Str, lines: [Int]) -> Text {
  if lines.size == 1 { return "Skipped 1 row {flaw}, on line {lines[0]}." }
  "Skipped {lines.size} rows {flaw}, the first on line {lines[0]}."
}

// Expects a report that begins with `counts`. Standard error has the `guess`, if any, and then the
// `skipped` sentences, which also end the note.
pub fn expect_report(result: CommandResult, counts: Str, guess: Str? = none, skipped: [Str] = []) {
  told = if guess is some(sentence) { "histogram: {sentence}\n" } else { "" }
  expect result.stderr == told + skipped.map(sentence => "histogram: {sentence}\n").join("")
  expect result.exit_code == 0 and result.stdout.starts_with("{counts}\n\n")
  expect result.stdout.replace("\n", " ").trim().ends_with("above. {skipped.join(" ")}".trim())
}

pub fn cells_in(line: Str) -> List<Text> {
  line.split_text("  ").list().filter(cell => not cell.is_blank()).map(cell => "{cell.trim()}")
}

// `bin` is the first cell of a line of the table.
pub fn edges_of(bin: Str) -> List<F64> {
  bin.words().filter_map(word => word.trim_prefix("[").trim_suffix(",").trim_suffix(")").to_float())
}

pub fn is_in_bin(value: Int, bin: Str) -> Bool {
  edges = edges_of(bin)
  if bin == "total" { return true }
  if bin.starts_with("<") { return F64(value) < edges[0] }
  edges[0] <= F64(value) and (bin.starts_with("≥") or F64(value) < edges[1])
}
