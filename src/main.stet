// The command. This is the only module that reads or writes anything.
import cli
import csv
import io
import system
import ./analysis
import ./column { Column, Limits }
import ./note
import ./number { Number }
import ./picture
import ./report

// Makes a histogram of a column of decimals, with bins that suit how they were rounded.
data Options {
  file: cli.FileOrDash?,  // one value on each line, or CSV (default: standard input)
  column: Text?,          // the column's heading, or its position from 1
  grouped_by: Text?,      // a column of group names, to compare the groups on the same bins
  min: Number?,           // the lowest possible value, such as 0
  max: Number?,           // the highest possible value
  missing: List<Codes>,   // values that stand for no value, such as -99,-98
  width: Width?,          // the width of a bin (default: the one that suits the data best)
  title: Text?,           // the picture's title (default: the column's heading)
  format: Format = :svg,  // a picture, or tables with exact edges
  out: cli.File?,         // where to save it (default: standard output)
} where are_in_order(min, max), "--min has to be below --max"

type Format = svg | text

// The value of one --missing.
type Codes { numbers: List<Number> }

Codes is Shown, FromText {
  misfit = "must be decimals separated by commas, such as -99,-98"

  fn text(self) -> Text { @numbers.map(code => "{code}").join(",") }
  fn read(text: Str) -> Codes? {
    some(Codes { numbers: text.split(',').map(item => number.parse(item)) }) catch _ { none }
  }
}

// The value of --width.
type Width { number: Number }

Width is Shown, FromText {
  misfit = "must be a decimal above zero, such as 7 or 0.5"

  fn text(self) -> Text { "{@number}" }
  fn read(text: Str) -> Width? {
    width = try Number.read(text)
    if width.is_positive() { Width { number: width } } else { none }
  }
}

Options is cli.Cli {
  file as "FILE",
  column as "-c --column NAME",
  grouped_by as "--by COLUMN",
  min as "--min X",
  max as "--max X",
  missing as "--missing CODES",
  width as "--width W",
  format as "--format",
  out as "-o --out FILE"
}

fn are_in_order(low: Number?, high: Number?) -> Bool {
  if low is some(lowest) and high is some(highest) { lowest.is_below(highest) } else { true }
}

table Trouble  | exit_code: u8 {
  bad_data     | 1
  cannot_start | 2
  output_lost  | 3
}

type Failure { trouble: Trouble, message: Text }

fn refuse_to_overwrite(input: io.Stat?, out: cli.File?) {
  (some(source), some(path)) = (input, out?.path()) else return
  existing = io.stat(path) catch e { fail Failure { trouble: :output_lost, message: "{e}" } }
  if existing is some(target) and target.is_same_file(source) {
    fail Failure { trouble: :cannot_start, message: "--out is the input file" }
  }
}

fn open_input(options: Options) -> io.Reader {
  if options.file?.path() is some(path) {
    refuse_to_overwrite(io.stat(path), options.out)
    return io.reader(path)
  }

  // After `< data.csv`, standard input is a file too.
  file = io.open_stdin() else return io.stdin()
  refuse_to_overwrite(file.stat(), options.out)
  file.into_reader()
}

// A message may quote a cell, which mustn't break its line or act on the terminal.
fn warn(message: Str) { io.print_error("histogram: {system.unquoted_line(message)}") }

fn read_column(options: Options) -> Column {
  input = (open_input(options).read_all()) catch io.Error(e) {
    fail Failure { trouble: :cannot_start, message: "{e}" }
  }

  codes = Set.of(options.missing.flat_map(given => given.numbers))
  limits = Limits { min: options.min, max: options.max, codes }
  text = input.utf8_lossy()
  column.read(
    text,
    options.column,
    limits,
    guess => warn(guess.message()),
    options.grouped_by,
  ) catch e {
    message = match e {
      column.ReadError(problem) => problem.message()
      csv.ParseError(problem) => "{problem}"
    }

    fail Failure { trouble: :bad_data, message }
  }
}

fn run(options: Options) {
  source = read_column(options)
  for warning in column.describe_skipped(source.skipped) { warn(warning) }

  found = analysis.analyze(source, options.width?.number) catch e {
    reason = e.message(has_groups: not source.groups.is_empty())
    fail Failure { trouble: :bad_data, message: "--width {reason}" }
  }

  for warning in note.on_teeth(found) { warn(warning) }

  output = match options.format {
    :svg => picture.draw(source, found, options.title else source.name else "Histogram")
    :text => report.write(source, found)
  }

  io.save_or_print(options.out?.path(), add => add(output)) catch e {
    fail Failure { trouble: :output_lost, message: "{e}" }
  }
}

fn main() -> u8 {
  options = cli.read<Options>("histogram") catch e { return cli.report(e) }
  run(options) catch e {
    return io.report(e.trouble.exit_code, "histogram: {system.unquoted_line(e.message)}")
  }

  0
}
