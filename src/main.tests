// These tests run the real main on a simulated machine.
import server/scenarios { CommandResult, read_file, run_command, start_command }
import ./command/common { cells_in, clinics, is_in_bin, labeled, refusal, rows }
import ./samples

const waits = "id,minutes\na,0\nb,5\nc,5\nd,10\ne,10\nf,10\ng,15\nh,NA\ni,20\nj,600\nk,-1\n"

pub fn with_tool(scene: fn()) {
  scenarios.run(main, autostart: false, files: [("waits.csv", waits)], scene)
}

test "the report has the counts, the widths and the note" with scenarios {
  expected = """
    9 valid rows: 8 in 5 bins, 1 in overflow

    bin                count
    [-2.5, 2.5)            1  ##############
    [2.5, 7.5)             2  ###########################
    [7.5, 12.5)            3  ########################################
    [12.5, 17.5)           1  ##############
    [17.5, 22.5)           1  ##############
    ≥ 22.5 (overflow)      1  ##############

    width  bins  score
        5     5  chosen

    The rounding step is 5: all 8 values (far outliers aside) are multiples of it.
    Bins are 5 wide, exactly 1 step, so each has room for equally many rounded
    values. The other multiples that were tried give too few bins or too many. Edges
    lie halfway between steps, and a value on an edge goes in the bin above. A
    stated limit cuts the first bin short, so it may look low. The upper overflow
    bin has 1 far outlier, at 600. Skipped 1 row with no value, on line 9. Skipped 1
    row beyond the stated limits, on line 12.

    """
  warnings = """
    histogram: Skipped 1 row with no value, on line 9.
    histogram: Skipped 1 row beyond the stated limits, on line 12.

    """
  with_tool(() => {
    expect run_command("waits.csv -c minutes --min 0 --format text")
      == CommandResult { stdout: expected, stderr: warnings }
  })
}

test "each mistake has a message and an exit code" with scenarios {
  with_tool(() => {
    expect run_command("", input: "") == refusal(1, "there are no valid rows.")
    expect run_command("waits.csv")
      == refusal(1, "choose a column with --column. The first row has: id | minutes")
    expect run_command("-", input: "1\n\"2\n") == refusal(1, "a quote isn't closed, on line 2")
    expect run_command("waits.csv -c age")
      == refusal(1, "there's no such column. The first row has: id | minutes")
    expect run_command("-c a", input: "a,a\n1,2\n")
      == refusal(1, "several columns have that name, so choose one by its position")
    expect run_command("", input: "1\n1e400\n")
      == refusal(1, "line 2: a number can have at most 400 digits on each side of its point")
    expect run_command("--max 5", input: "6\n7\n") == refusal(
      1,
      "there are no valid rows. Skipped 2 rows beyond the stated limits, the first on line 1.",
    )
    expect run_command("x") == refusal(2, "\"x\": no such file or folder")
    expect run_command("--min -1 --max -1.0").stderr.contains("--min has to be below --max")
    expect run_command("--min zero").exit_code == 2
  })
}

test "a reader that goes away ends the tool with 141" with scenarios {
  with_tool(() => {
    process = start_command("waits.csv -c 2")
    process.close_output()
    expect process.wait_for_exit(1m) == 141
  })
}

test "the picture is printed or saved, but never over the input" with scenarios {
  with_tool(() => {
    svg = run_command("waits.csv -c minutes --max 600").stdout
    expect svg.starts_with("<svg ") and svg.contains("<title>minutes</title>")
    expect run_command("waits.csv -c minutes --max 600 -o waits.svg").stdout == ""
    expect read_file("waits.svg") == svg
    expect run_command("waits.csv -c 2 -o nowhere/waits.svg").exit_code == 3
    expect run_command("waits.csv -c 2 -o ./waits.csv") == refusal(2, "--out is the input file")
    expect read_file("waits.csv") == waits
  })
}

test "clinics that round to 2 and to 5 share bins 10 wide" with scenarios {
  input = rows(clinics)
  stdout = """
    64 valid rows in 6 bins

    bin                   Brook        Ashby
    [97.5, 107.5)      1 (4.2%)     2 (5.0%)
    [107.5, 117.5)     2 (8.3%)    7 (17.5%)
    [117.5, 127.5)    5 (20.8%)   14 (35.0%)
    [127.5, 137.5)    8 (33.3%)   10 (25.0%)
    [137.5, 147.5)    5 (20.8%)    5 (12.5%)
    [147.5, 157.5)    3 (12.5%)     2 (5.0%)
    total           24 (100.0%)  40 (100.0%)

    width  bins  score
       10     6  chosen

    For Brook, the rounding step is 5: all 24 values are multiples of it. For Ashby,
    the rounding step is 2: all 40 values are multiples of it. The shared step is
    10. Bins are 10 wide, exactly 1 step, so each has room for equally many rounded
    values. The other multiples that were tried give too few bins or too many. Edges
    lie halfway between the coarsest steps, and a value on an edge goes in the bin
    above.

    """
  with_tool(() => {
    expect run_command("-c systolic --by clinic --format text", input) == CommandResult { stdout }
  })
}

test "a group whose step doesn't go into the width is told of" with scenarios {
  input = rows("""
    site,cm Boston,172.72 Lyon,172 Lyon,174 Lyon,171 Lyon,173 Lyon,165 Lyon,175 Lyon,162 Lyon,177
    Boston,172.72 Boston,162.56 Boston,177.80 Lyon,170 Lyon,175 Boston,170.18 Boston,175.26
    Lyon,171 Boston,172.72 Boston,167.64 Boston,167.64 Boston,165.10 Boston,165.10 Lyon,170
    Boston,167.64 Lyon,168 Boston,175.26 Boston,170.18 Boston,172.72 Boston,177.80 Boston,170.18
    Lyon,168 Boston,170.18 Lyon,173 Lyon,166 Lyon,170 Lyon,164 Boston,167.64 Boston,170.18
    Boston,170.18 Boston,175.26 Lyon,167 Lyon,169 Lyon,169 Boston,172.72 Lyon,172 Lyon,167
    Lyon,178 Boston,167.64 Boston,165.10
    """)
  stdout = """
    49 valid rows in 7 bins

    bin                    Boston         Lyon
    [161.29, 163.83)     1 (4.0%)     1 (4.2%)
    [163.83, 166.37)    3 (12.0%)    3 (12.5%)
    [166.37, 168.91)    5 (20.0%)    4 (16.7%)
    [168.91, 171.45)    6 (24.0%)    7 (29.2%)
    [171.45, 173.99)    5 (20.0%)    4 (16.7%)
    [173.99, 176.53)    3 (12.0%)    3 (12.5%)
    [176.53, 179.07)     2 (8.0%)     2 (8.3%)
    total             25 (100.0%)  24 (100.0%)

    width  bins  score
     2.54     7  chosen

    For Boston, the rounding step is 2.54: all 25 values are multiples of it. For
    Lyon, the rounding step is 1: all 24 values are multiples of it. The shared step
    is 2.54. Bins are 2.54 wide, exactly 1 step, so each has room for equally many
    rounded values. For Lyon, the width isn't a whole multiple of the step, so false
    teeth may show. The other multiples that were tried give too few bins or too
    many. Edges lie halfway between the coarsest steps, and a value on an edge goes
    in the bin above.

    """
  stderr = """
    histogram: For Lyon, the width isn't a whole multiple of the step, so false teeth may show.

    """
  with_tool(() => {
    expect run_command("-c cm --by site --format text", input) == CommandResult { stdout, stderr }
  })
}

test "a small group has no step, and a row with no group is reported" with scenarios {
  input = rows("""
    region,wait APAC,-99 EU,25 EU,10 EU,15 NA,12 ,20 ,-99 EU,20 EU,10 EU,25 EU,20 EU,30 EU,20
    _NA_,19 ,25 EU,20 EU,25 EU,30 EU,20 EU,15 EU,25 EU,20 EU,15 EU,25 EU,15 EU,20 NA,26 EU,
    """)
    .replace("_", " ")
  stdout = """
    23 valid rows in 5 bins

    bin                    EU          NA
    [7.5, 12.5)     2 (10.0%)   1 (33.3%)
    [12.5, 17.5)    4 (20.0%)    0 (0.0%)
    [17.5, 22.5)    7 (35.0%)   1 (33.3%)
    [22.5, 27.5)    5 (25.0%)   1 (33.3%)
    [27.5, 32.5)    2 (10.0%)    0 (0.0%)
    total         20 (100.0%)  3 (100.0%)

    width  bins  score
        5     5  chosen

    For EU, the rounding step is 5: all 20 values are multiples of it. For NA, there
    are too few rows to show a step. The shared step is 5. Bins are 5 wide, exactly
    1 step, so each has room for equally many rounded values. The other multiples
    that were tried give too few bins or too many. Edges lie halfway between the
    coarsest steps, and a value on an edge goes in the bin above. Skipped 2 rows
    with a missing-value code, the first on line 2. Skipped 2 rows with no group,
    the first on line 7. Skipped 1 row with no value, on line 29.

    """
  stderr = """
    histogram: Skipped 2 rows with a missing-value code, the first on line 2.
    histogram: Skipped 2 rows with no group, the first on line 7.
    histogram: Skipped 1 row with no value, on line 29.

    """
  with_tool(() => {
    expect run_command("-c wait --by region --missing -99 --format text", input)
      == CommandResult { stdout, stderr }
  })
}

test "naming the groups' column makes a heading of the first row" with scenarios {
  input = rows("""
    site;2024 south;1.50 north;1.2 south;2.50 north;250 north;1.0 south;2.25 north;1.8 north;2.2
    south;1.50 north;2.0 south;1.25 north;2.3 north;2.9 south;2.50 north;2.1 north;1.9 south;2.00
    south;1.75 south;3.25 south;2.25 south;2.75 north;2.3 north;2.4 south;2.00 south;2.25
    north;1.6 north;3.1 north;2.7 north;1.6 south;2.75 north;1.1 south;2.00 north;1.4 north;1.8
    south;2.50 south;1.75 north;2.1 south;1.75 north;1.7 south;2.25 north;2.6 south;3.00
    south;1.00 north;1.9
    """)
  stdout = """
    44 valid rows: 43 in 5 bins, 1 in overflow

    bin                       south        north
    [0.875, 1.375)         2 (9.5%)    3 (13.0%)
    [1.375, 1.875)        5 (23.8%)    6 (26.1%)
    [1.875, 2.375)        7 (33.3%)    8 (34.8%)
    [2.375, 2.875)        5 (23.8%)    3 (13.0%)
    [2.875, 3.375)         2 (9.5%)     2 (8.7%)
    ≥ 3.375 (overflow)     0 (0.0%)     1 (4.3%)
    total               21 (100.0%)  23 (100.0%)

    width  bins  score
      0.5     5  chosen

    For south, the rounding step is 0.25: all 21 values are multiples of it. For
    north, the rounding step is 0.1: all 22 values (far outliers aside) are
    multiples of it. The shared step is 0.5. Bins are 0.5 wide, exactly 1 step, so
    each has room for equally many rounded values. The other multiples that were
    tried give too few bins or too many. Edges lie halfway between the coarsest
    steps, and a value on an edge goes in the bin above. The upper overflow bin has
    1 far outlier, at 250.

    """
  with_tool(() => {
    expect run_command("-c 2 --by site --format text", input) == CommandResult { stdout }
  })
}

test "a group that lies far from the others isn't in overflow" with scenarios {
  input = rows("faults,tool")
    + "0,good\n".repeat(90)
    + "1,good\n".repeat(80)
    + "2,good\n".repeat(30)
    + "5,worn\n".repeat(6)
    + "6,worn\n".repeat(9)
    + "7,worn\n".repeat(5)
  stdout = """
    220 valid rows in 8 bins

    bin                  good         worn
    [-0.5, 0.5)    90 (45.0%)     0 (0.0%)
    [0.5, 1.5)     80 (40.0%)     0 (0.0%)
    [1.5, 2.5)     30 (15.0%)     0 (0.0%)
    [2.5, 3.5)       0 (0.0%)     0 (0.0%)
    [3.5, 4.5)       0 (0.0%)     0 (0.0%)
    [4.5, 5.5)       0 (0.0%)    6 (30.0%)
    [5.5, 6.5)       0 (0.0%)    9 (45.0%)
    [6.5, 7.5)       0 (0.0%)    5 (25.0%)
    total        200 (100.0%)  20 (100.0%)

    width  bins  score
        1     8  chosen

    For good, the rounding step is 1: all 200 values are multiples of it. For worn,
    the rounding step is 1: all 20 values are multiples of it. The shared step is 1.
    Bins are 1 wide, exactly 1 step, so each has room for equally many rounded
    values. The other multiples that were tried give too few bins or too many. Edges
    lie halfway between the coarsest steps, and a value on an edge goes in the bin
    above.

    """
  with_tool(() => {
    expect run_command("-c faults --by tool --format text", input) == CommandResult { stdout }
  })
}

test "groups that are all small give the step together" with scenarios {
  input = rows("""
    2,0 2,10 2,5 2,15 2,15 1,20 2,10 2,10 1,15 2,10 1,20 1,10 1,15 1,5 2,15 2,15 2,10 2,10 2,20
    2,10 2,5 2,5 1,10 1,15
    """)
  stdout = """
    24 valid rows in 5 bins

    bin                     2           1
    [-2.5, 2.5)      1 (6.3%)    0 (0.0%)
    [2.5, 7.5)      3 (18.8%)   1 (12.5%)
    [7.5, 12.5)     7 (43.8%)   2 (25.0%)
    [12.5, 17.5)    4 (25.0%)   3 (37.5%)
    [17.5, 22.5)     1 (6.3%)   2 (25.0%)
    total         16 (100.0%)  8 (100.0%)

    width  bins  score
        5     5  chosen

    For 2, there are too few rows to show a step. For 1, there are too few rows to
    show a step. The shared step is 5. Bins are 5 wide, exactly 1 step, so each has
    room for equally many rounded values. The other multiples that were tried give
    too few bins or too many. Edges lie halfway between the coarsest steps, and a
    value on an edge goes in the bin above.

    """
  stderr = """
    histogram: Took "0", on line 1, for a value.

    """
  with_tool(() => {
    expect run_command("-c 2 --by 1 --format text", input) == CommandResult { stdout, stderr }
  })
}

test "a group whose values are all the same has no step" with scenarios {
  rises =
    "0 0.2 0.2 0.1 0.3 0.1 0.1 0.4 0.4 0 0.2 0.3 0.2 0.3 0.5 0.3 0.3 0.3 0.4 0.2 0.1 0.2 0.5 0.2"
  input =
    "arm,rise\n{"control,0\n".repeat(20)}{rises.words().map(rise => "dosed,{rise}\n").join("")}"
  stdout = """
    44 valid rows in 6 bins

    bin                control        dosed
    [-0.05, 0.05)  20 (100.0%)     2 (8.3%)
    [0.05, 0.15)      0 (0.0%)    4 (16.7%)
    [0.15, 0.25)      0 (0.0%)    7 (29.2%)
    [0.25, 0.35)      0 (0.0%)    6 (25.0%)
    [0.35, 0.45)      0 (0.0%)    3 (12.5%)
    [0.45, 0.55)      0 (0.0%)     2 (8.3%)
    total          20 (100.0%)  24 (100.0%)

    width  bins  score
      0.1     6  chosen

    For control, one value can't show a rounding step. For dosed, the rounding step
    is 0.1: all 24 values are multiples of it. The shared step is 0.1. Bins are 0.1
    wide, exactly 1 step, so each has room for equally many rounded values. The
    other multiples that were tried give too few bins or too many. Edges lie halfway
    between the coarsest steps, and a value on an edge goes in the bin above.

    """
  with_tool(() => {
    expect run_command("-c rise --by arm --format text", input) == CommandResult { stdout }
  })
}

test "each mistake with --by has a message, and exits with 1" with scenarios {
  thirteen = "g,v\n{labeled("g", "0 1 2 3 4 5 6 7 8 9 10 11 12")}"
  with_tool(() => {
    expect run_command("-c v --by g --format text", input: thirteen)
      == refusal(1, "line 14: at most 12 groups can be compared")
    expect run_command("-c v --by 2 --format text", input: "g,v\na,1\nb,2\n")
      == refusal(1, "--by has to be a different column from the values")
    expect run_command("waits.csv -c 2 --by age")
      == refusal(1, "there's no such column for --by. The first row has: id | minutes")
    expect run_command("waits.csv --by id")
      == refusal(1, "choose a column with --column. The first row has: id | minutes")
  })
}

test "a group's name can't break a line or act on the terminal" with scenarios {
  input = "g,v\n{"\"a\n\u{1b}[8m\",5\n\"a\n\u{1b}[8m\",10\nb,7\nb,14\n".repeat(10)}"
  with_tool(() => {
    result = run_command("-c v --by g --format text", input)
    expect result.stderr.starts_with("histogram: For a\u{fffd}\u{fffd}[8m, the width isn't")
    expect result.stdout.count("a\u{fffd}\u{fffd}[8m") == 3 and not result.stdout.contains("\u{1b}")
  })
}

// A group's cell, and the name that it gives.
table Site | text: Str | group: Str {
  lower    | "a"       | "a"
  padded   | " a "     | "a"
  upper    | "A"       | "A"
  na       | "NA"      | "NA"
  blank    | " "       | ""
}

type Times = Int where 1 <= it <= 12

// Rows that are all alike. Their value is one of the site's steps, or else the code -999.
data Visits { site: Site, steps: i8?, times: Times }

fn Visits.value(self) -> Int? {
  @steps.map(steps => Int(steps) * if @site is :upper { 5 } else { 2 })
}

test "the table has each valid row once, in its own group, with its share" (all: List<Visits>)
    with scenarios {
  var input = "site,x\n", groups = Map<Text, List<Int>>(), ungrouped = 0
  for visits in all {
    input.add("{visits.site.text},{visits.value() else -999}\n".repeat(visits.times))
    value = visits.value() else continue
    if visits.site is :blank {
      ungrouped += visits.times
    } else {
      groups.get_or_insert(visits.site.group, []).grow_by(visits.times, value)
    }
  }

  with_tool(() => {
    result = run_command("-c x --by site --missing -999 --format text", input)
    expect result.exit_code == if groups.is_empty() { 1 } else { 0 }
    expect result.stderr.contains("Skipped {ungrouped.with_noun("row")} with no group")
      == (ungrouped > 0)
    if groups.is_empty() { return }

    lines = result.stdout.split_text("\n\n").list()[1].lines().map(cells_in)
    expect lines[0] == ["bin"] + groups.keys() and lines[lines.size - 1][0] == "total"
    for at, values in groups.values() {
      expect values.all(
        value => lines[1..lines.size - 1].count(line => is_in_bin(value, line[0])) == 1
      )
      for line in lines[1..] {
        count = values.count(value => is_in_bin(value, line[0]))
        percent = (1000.0 * F64(count) / F64(values.size)).round() / 10.0
        expect line[1 + at] == "{count} ({percent.to_fixed(1)}%)"
      }
    }
  })
}

fn unreadable_name(line: Int) -> CommandResult {
  refusal(1, "line {line}: group names must be UTF-8, so save the file in that encoding")
}

test "names in Latin-1 are refused, and so are names whose letters were already lost"
    with scenarios {
  latin1 = concat(["name,cm\nBauer,168\nM", [0xfc], "ller,171\nM", [0xf6], "ller,180\n"])
  input = if each(true, false) { latin1 } else { latin1.utf8_lossy().into_bytes() }
  with_tool(() => {
    expect run_command("-c cm --by name --format text", input) == unreadable_name(3)
    expect run_command("-c cm --by name -o cm.svg", input).exit_code == 1
    expect read_file("cm.svg") is none
  })
}

// One letter of a name, as a file may have it.
type Letter = plain | u_umlaut | o_umlaut | replacement | high_byte(u8)

fn Letter.bytes(self) -> List<u8> {
  match self {
    :plain => concat(["u"])
    :u_umlaut => concat(["ü"])
    :o_umlaut => concat(["ö"])
    :replacement => concat(["\u{fffd}"])
    :high_byte(byte) => [byte | 0x80]
  }
}

data Named { name: Letter, remark: Letter, is_valid: Bool }

test "whatever their bytes, names that differ are groups that differ, or the file is refused" (
  first: Named,
  others: [Named?; 5],
) with scenarios {
  all = [Named { ..first, is_valid: true }] + others.filter_map(other => other)
  var input = concat(["g,x,r", first.remark.bytes(), "\n"]), names = Map<List<u8>, Int>()
  for row in all {
    value = if row.is_valid { "1" } else { "NA" }
    input.extend(concat(["M", row.name.bytes(), ",{value},r", row.remark.bytes(), "\n"]))
    if row.is_valid { names.increment(row.name.bytes()) }
  }

  with_tool(() => {
    result = run_command("-c x --by g --format text", input)
    if all.find_where(row => row.is_valid and row.name is :replacement | :high_byte(_))
        is some(at) {
      expect result == unreadable_name(at + 2)
      return
    }

    lines = result.stdout.split_text("\n\n").list()[1].lines().map(cells_in)
    expect lines[0][1..] == names.keys().map(name => "M{name.utf8_lossy()}")
    expect lines[2][1..] == names.values().map(count => "{count} (100.0%)")
  })
}

test "of two estimates of one step, the one from the wider range places the edges" with scenarios {
  input = samples.grouped([
    ("a", samples.flat(61, 74, 100, 2.54, 0)),
    ("b", samples.flat(53, 97, 10, 2.54, 0).replace("191", "190")),  // 190.5 went to even.
  ])
  stdout = """
    1,850 valid rows in 23 bins

    bin                           a             b
    [133.34, 138.42)       0 (0.0%)     20 (4.4%)
    [138.42, 143.5)        0 (0.0%)     20 (4.4%)
    [143.5, 148.58)        0 (0.0%)     20 (4.4%)
    [148.58, 153.66)       0 (0.0%)     20 (4.4%)
    [153.66, 158.74)    200 (14.3%)     20 (4.4%)
    [158.74, 163.82)    200 (14.3%)     20 (4.4%)
    [163.82, 168.9)     200 (14.3%)     20 (4.4%)
    [168.9, 173.98)     200 (14.3%)     20 (4.4%)
    [173.98, 179.06)    200 (14.3%)     20 (4.4%)
    [179.06, 184.14)    200 (14.3%)     20 (4.4%)
    [184.14, 189.22)    200 (14.3%)     20 (4.4%)
    [189.22, 194.3)        0 (0.0%)     20 (4.4%)
    [194.3, 199.38)        0 (0.0%)     20 (4.4%)
    [199.38, 204.46)       0 (0.0%)     20 (4.4%)
    [204.46, 209.54)       0 (0.0%)     20 (4.4%)
    [209.54, 214.62)       0 (0.0%)     20 (4.4%)
    [214.62, 219.7)        0 (0.0%)     20 (4.4%)
    [219.7, 224.78)        0 (0.0%)     20 (4.4%)
    [224.78, 229.86)       0 (0.0%)     20 (4.4%)
    [229.86, 234.94)       0 (0.0%)     20 (4.4%)
    [234.94, 240.02)       0 (0.0%)     20 (4.4%)
    [240.02, 245.1)        0 (0.0%)     20 (4.4%)
    [245.1, 250.18)        0 (0.0%)     10 (2.2%)
    total             1400 (100.0%)  450 (100.0%)

    width  bins  score
     2.54    45  54.5 worse
     5.08    23  chosen
     7.62    16  77.6 worse
    10.16    12  110.3 worse
     12.7    10  89.5 worse
     25.4     5  370.1 worse

    For a, the rounding step is close to 2.5: the values are spaced that far apart,
    as if they were converted from another unit and rounded again. For b, the
    rounding step is close to 2.54: the values are spaced that far apart, as if they
    were converted from another unit and rounded again. The shared step is 2.54.
    Bins are 5.08 wide, exactly 2 steps, so each has room for equally many rounded
    values. Of the 6 multiples compared, this one best balances detail against
    noise. Edges lie halfway between the coarsest steps, and a value on an edge goes
    in the bin above.

    """
  with_tool(() => {
    expect run_command("-c x --by g --format text", input) == CommandResult { stdout }
  })
}

// Expects this one warning, in the note, on standard error and in the last group's panel.
fn expect_teeth(groups: [(Text, Text)], width: Str, reason: Str) {
  warning = "{reason}, so false teeth may show."
  sentence = "For {groups[groups.size - 1].0}, {warning}"
  with_tool(() => {
    result = run_command("-c x --by g --width {width}", input: samples.grouped(groups))
    expect result.exit_code == 0 and result.stderr == "histogram: {sentence}\n"
    svg = result.stdout.replace("&#39;", "'")
    expect svg.contains(">{sentence}<") and svg.count(">Here ") == 1
    expect svg.split_text("<g class='panel'>").list()[groups.size].contains(">Here {warning}<")
  })
}

test "a step that counts as another, but drifts across the edges, is told of" with scenarios {
  expect_teeth(
    [("a", samples.flat(0, 79, 10, 2.54, 1)), ("b", samples.flat(0, 59, 10, 2.575, 1))],
    "2.54",
    "the width isn't a whole multiple of the step",
  )
}

test "so is a third conversion whose steps lie on the edges" with scenarios {
  expect_teeth(
    [
      ("twos", samples.flat(20, 39, 80, 5.08, 1)),
      ("ones", samples.flat(40, 79, 40, 2.54, 1)),
      ("halves", samples.flat(80, 159, 20, 1.27, 1)),
    ],
    "5.08",
    "the steps fall unevenly among the bins",
  )
}

const dosed = "1 1 2 2 2 2 3 3 3 3 3 3 3 4 4 4 4 4 4 5 5 5 6 6"

test "one odd value among a group's zeros doesn't squash another group" with scenarios {
  input = samples.grouped([("control", "0 ".repeat(20) + "500"), ("dosed", dosed)])
  stdout = """
    45 valid rows: 44 in 7 bins, 1 in overflow

    bin                   control        dosed
    [-0.5, 0.5)        20 (95.2%)     0 (0.0%)
    [0.5, 1.5)           0 (0.0%)     2 (8.3%)
    [1.5, 2.5)           0 (0.0%)    4 (16.7%)
    [2.5, 3.5)           0 (0.0%)    7 (29.2%)
    [3.5, 4.5)           0 (0.0%)    6 (25.0%)
    [4.5, 5.5)           0 (0.0%)    3 (12.5%)
    [5.5, 6.5)           0 (0.0%)     2 (8.3%)
    ≥ 6.5 (overflow)     1 (4.8%)     0 (0.0%)
    total             21 (100.0%)  24 (100.0%)

    width  bins  score
        1     7  chosen

    For control, too few values differ to show a rounding step. For dosed, the
    rounding step is 1: all 24 values are multiples of it. The shared step is 1.
    Bins are 1 wide, exactly 1 step, so each has room for equally many rounded
    values. The other multiples that were tried give too few bins or too many. Edges
    lie halfway between the coarsest steps, and a value on an edge goes in the bin
    above. The upper overflow bin has 1 far outlier, at 500.

    """
  with_tool(() => {
    expect run_command("-c x --by g --format text", input) == CommandResult { stdout }
    expect run_command("-c x --by g", input).stdout
      .contains(">21 valid rows, too few differ to show a step<")
  })
}

test "odd values that lie among the other rows stay in ordinary bins" with scenarios {
  input = samples.grouped([("control", "0 ".repeat(18) + "5 5"), ("dosed", dosed)])
  stdout = """
    44 valid rows in 7 bins

    bin              control        dosed
    [-0.5, 0.5)   18 (90.0%)     0 (0.0%)
    [0.5, 1.5)      0 (0.0%)     2 (8.3%)
    [1.5, 2.5)      0 (0.0%)    4 (16.7%)
    [2.5, 3.5)      0 (0.0%)    7 (29.2%)
    [3.5, 4.5)      0 (0.0%)    6 (25.0%)
    [4.5, 5.5)     2 (10.0%)    3 (12.5%)
    [5.5, 6.5)      0 (0.0%)     2 (8.3%)
    total        20 (100.0%)  24 (100.0%)

    width  bins  score
        1     7  chosen

    For control, too few values differ to show a rounding step. For dosed, the
    rounding step is 1: all 24 values are multiples of it. The shared step is 1.
    Bins are 1 wide, exactly 1 step, so each has room for equally many rounded
    values. The other multiples that were tried give too few bins or too many. Edges
    lie halfway between the coarsest steps, and a value on an edge goes in the bin
    above.

    """
  with_tool(() => {
    expect run_command("-c x --by g --format text", input) == CommandResult { stdout }
  })
}
