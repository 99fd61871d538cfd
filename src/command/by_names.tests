// The column of names that --by takes.
import server/scenarios { CommandResult, read_file, run_command }
import ../main { with_tool }
import ./common { cells_in, refusal, rows }

fn unreadable_name(line: Int) -> CommandResult {
  refusal(1, "line {line}: group names must be UTF-8, so save the file in that encoding")
}

// One letter of a name, as a file may have it.
type Letter = plain | u_umlaut | o_umlaut | replacement | high_byte(u8)

fn Letter.bytes(self) -> List<u8> {
  match self {
    :plain => concat(["u"])
    :u_umlaut => concat(["ü"])
    :o_umlaut => concat(["ö"])
    :replacement => concat(["\u{fffd}"])
    :high_byte(byte) => [byte | 0x80]
  }
}

data Named { name: Letter, remark: Letter, is_valid: Bool }

test "a group's name can't break a line or act on the terminal" with scenarios {
  input = "g,v\n{"\"a\n\u{1b}[8m\",5\n\"a\n\u{1b}[8m\",10\nb,7\nb,14\n".repeat(10)}"
  with_tool(() => {
    result = run_command("-c v --by g --format text", input)
    expect result.stderr.starts_with("histogram: For a\u{fffd}\u{fffd}[8m, the width isn't")
    expect result.stdout.count("a\u{fffd}\u{fffd}[8m") == 3 and not result.stdout.contains("\u{1b}")
  })
}

test "names in Latin-1 are refused, and so are names whose letters were already lost"
    with scenarios {
  latin1 = concat(["name,cm\nBauer,168\nM", [0xfc], "ller,171\nM", [0xf6], "ller,180\n"])
  input = if each(true, false) { latin1 } else { latin1.utf8_lossy().into_bytes() }
  with_tool(() => {
    expect run_command("-c cm --by name --format text", input) == unreadable_name(3)
    expect run_command("-c cm --by name -o cm.svg", input).exit_code == 1
    expect read_file("cm.svg") is none
  })
}

test "whatever their bytes, names that differ are groups that differ, or the file is refused" (
  first: Named,
  others: [Named?; 5],
) with scenarios {
  all = [Named { ..first, is_valid: true }] + others.filter_map(other => other)
  var input = concat(["g,x,r", first.remark.bytes(), "\n"]), names = Map<List<u8>, Int>()
  for row in all {
    value = if row.is_valid { "1" } else { "NA" }
    input.extend(concat(["M", row.name.bytes(), ",{value},r", row.remark.bytes(), "\n"]))
    if row.is_valid { names.increment(row.name.bytes()) }
  }

  with_tool(() => {
    result = run_command("-c x --by g --format text", input)
    if all.find_where(row => row.is_valid and row.name is :replacement | :high_byte(_))
        is some(at) {
      expect result == unreadable_name(at + 2)
      return
    }

    lines = result.stdout.split_text("\n\n").list()[1].lines().map(cells_in)
    expect lines[0][1..] == names.keys().map(name => "M{name.utf8_lossy()}")
    expect lines[2][1..] == names.values().map(count => "{count} (100.0%)")
  })
}

test "naming the groups' column makes a heading of the first row" with scenarios {
  input = rows("""
    site;2024 south;1.50 north;1.2 south;2.50 north;250 north;1.0 south;2.25 north;1.8 north;2.2
    south;1.50 north;2.0 south;1.25 north;2.3 north;2.9 south;2.50 north;2.1 north;1.9 south;2.00
    south;1.75 south;3.25 south;2.25 south;2.75 north;2.3 north;2.4 south;2.00 south;2.25
    north;1.6 north;3.1 north;2.7 north;1.6 south;2.75 north;1.1 south;2.00 north;1.4 north;1.8
    south;2.50 south;1.75 north;2.1 south;1.75 north;1.7 south;2.25 north;2.6 south;3.00
    south;1.00 north;1.9
    """)
  stdout = """
    44 valid rows: 43 in 5 bins, 1 in overflow

    bin                       south        north
    [0.875, 1.375)         2 (9.5%)    3 (13.0%)
    [1.375, 1.875)        5 (23.8%)    6 (26.1%)
    [1.875, 2.375)        7 (33.3%)    8 (34.8%)
    [2.375, 2.875)        5 (23.8%)    3 (13.0%)
    [2.875, 3.375)         2 (9.5%)     2 (8.7%)
    ≥ 3.375 (overflow)     0 (0.0%)     1 (4.3%)
    total               21 (100.0%)  23 (100.0%)

    width  bins  score
      0.5     5  chosen

    For south, the rounding step is 0.25: all 21 values are multiples of it. For
    north, the rounding step is 0.1: all 22 values (far outliers aside) are
    multiples of it. The shared step is 0.5. Bins are 0.5 wide, exactly 1 step, so
    each has room for equally many rounded values. The other multiples that were
    tried give too few bins or too many. Edges lie halfway between the coarsest
    steps, and a value on an edge goes in the bin above. The upper overflow bin has
    1 far outlier, at 250.

    """
  with_tool(() => {
    expect run_command("-c 2 --by site --format text", input) == CommandResult { stdout }
  })
}
