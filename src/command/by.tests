// The bins and the counts of the groups that --by compares.
import server/scenarios { CommandResult, run_command }
import ../main { with_tool }
import ../samples
import ./common { cells_in, clinics, is_in_bin, labeled, refusal, rows }

const dosed = "1 1 2 2 2 2 3 3 3 3 3 3 3 4 4 4 4 4 4 5 5 5 6 6"

// A group's cell, and the name that it gives.
table Site | text: Str | group: Str {
  lower    | "a"       | "a"
  padded   | " a "     | "a"
  upper    | "A"       | "A"
  na       | "NA"      | "NA"
  blank    | " "       | ""
}

type Times = Int where 1 <= it <= 12

// Rows that are all alike. Their value is one of the site's steps, or else the code -999.
data Visits { site: Site, steps: i8?, times: Times }

fn Visits.value(self) -> Int? {
  @steps.map(steps => Int(steps) * if @site is :upper { 5 } else { 2 })
}

test "clinics that round to 2 and to 5 share bins 10 wide" with scenarios {
  input = rows(clinics)
  stdout = """
    64 valid rows in 6 bins

    bin                   Brook        Ashby
    [97.5, 107.5)      1 (4.2%)     2 (5.0%)
    [107.5, 117.5)     2 (8.3%)    7 (17.5%)
    [117.5, 127.5)    5 (20.8%)   14 (35.0%)
    [127.5, 137.5)    8 (33.3%)   10 (25.0%)
    [137.5, 147.5)    5 (20.8%)    5 (12.5%)
    [147.5, 157.5)    3 (12.5%)     2 (5.0%)
    total           24 (100.0%)  40 (100.0%)

    width  bins  score
       10     6  chosen

    For Brook, the rounding step is 5: all 24 values are multiples of it. For Ashby,
    the rounding step is 2: all 40 values are multiples of it. The shared step is
    10. Bins are 10 wide, exactly 1 step, so each has room for equally many rounded
    values. The other multiples that were tried give too few bins or too many. Edges
    lie halfway between the coarsest steps, and a value on an edge goes in the bin
    above.

    """
  with_tool(() => {
    expect run_command("-c systolic --by clinic --format text", input) == CommandResult { stdout }
  })
}

test "a small group has no step, and a row with no group is reported" with scenarios {
  input = rows("""
    region,wait APAC,-99 EU,25 EU,10 EU,15 NA,12 ,20 ,-99 EU,20 EU,10 EU,25 EU,20 EU,30 EU,20
    _NA_,19 ,25 EU,20 EU,25 EU,30 EU,20 EU,15 EU,25 EU,20 EU,15 EU,25 EU,15 EU,20 NA,26 EU,
    """)
    .replace("_", " ")
  stdout = """
    23 valid rows in 5 bins

    bin                    EU          NA
    [7.5, 12.5)     2 (10.0%)   1 (33.3%)
    [12.5, 17.5)    4 (20.0%)    0 (0.0%)
    [17.5, 22.5)    7 (35.0%)   1 (33.3%)
    [22.5, 27.5)    5 (25.0%)   1 (33.3%)
    [27.5, 32.5)    2 (10.0%)    0 (0.0%)
    total         20 (100.0%)  3 (100.0%)

    width  bins  score
        5     5  chosen

    For EU, the rounding step is 5: all 20 values are multiples of it. For NA, there
    are too few rows to show a step. The shared step is 5. Bins are 5 wide, exactly
    1 step, so each has room for equally many rounded values. The other multiples
    that were tried give too few bins or too many. Edges lie halfway between the
    coarsest steps, and a value on an edge goes in the bin above. Skipped 2 rows
    with a missing-value code, the first on line 2. Skipped 2 rows with no group,
    the first on line 7. Skipped 1 row with no value, on line 29.

    """
  stderr = """
    histogram: Skipped 2 rows with a missing-value code, the first on line 2.
    histogram: Skipped 2 rows with no group, the first on line 7.
    histogram: Skipped 1 row with no value, on line 29.

    """
  with_tool(() => {
    expect run_command("-c wait --by region --missing -99 --format text", input)
      == CommandResult { stdout, stderr }
  })
}

test "a group that lies far from the others isn't in overflow" with scenarios {
  input = rows("faults,tool")
    + "0,good\n".repeat(90)
    + "1,good\n".repeat(80)
    + "2,good\n".repeat(30)
    + "5,worn\n".repeat(6)
    + "6,worn\n".repeat(9)
    + "7,worn\n".repeat(5)
  stdout = """
    220 valid rows in 8 bins

    bin                  good         worn
    [-0.5, 0.5)    90 (45.0%)     0 (0.0%)
    [0.5, 1.5)     80 (40.0%)     0 (0.0%)
    [1.5, 2.5)     30 (15.0%)     0 (0.0%)
    [2.5, 3.5)       0 (0.0%)     0 (0.0%)
    [3.5, 4.5)       0 (0.0%)     0 (0.0%)
    [4.5, 5.5)       0 (0.0%)    6 (30.0%)
    [5.5, 6.5)       0 (0.0%)    9 (45.0%)
    [6.5, 7.5)       0 (0.0%)    5 (25.0%)
    total        200 (100.0%)  20 (100.0%)

    width  bins  score
        1     8  chosen

    For good, the rounding step is 1: all 200 values are multiples of it. For worn,
    the rounding step is 1: all 20 values are multiples of it. The shared step is 1.
    Bins are 1 wide, exactly 1 step, so each has room for equally many rounded
    values. The other multiples that were tried give too few bins or too many. Edges
    lie halfway between the coarsest steps, and a value on an edge goes in the bin
    above.

    """
  with_tool(() => {
    expect run_command("-c faults --by tool --format text", input) == CommandResult { stdout }
  })
}

test "groups that are all small give the step together" with scenarios {
  input = rows("""
    2,0 2,10 2,5 2,15 2,15 1,20 2,10 2,10 1,15 2,10 1,20 1,10 1,15 1,5 2,15 2,15 2,10 2,10 2,20
    2,10 2,5 2,5 1,10 1,15
    """)
  stdout = """
    24 valid rows in 5 bins

    bin                     2           1
    [-2.5, 2.5)      1 (6.3%)    0 (0.0%)
    [2.5, 7.5)      3 (18.8%)   1 (12.5%)
    [7.5, 12.5)     7 (43.8%)   2 (25.0%)
    [12.5, 17.5)    4 (25.0%)   3 (37.5%)
    [17.5, 22.5)     1 (6.3%)   2 (25.0%)
    total         16 (100.0%)  8 (100.0%)

    width  bins  score
        5     5  chosen

    For 2, there are too few rows to show a step. For 1, there are too few rows to
    show a step. The shared step is 5. Bins are 5 wide, exactly 1 step, so each has
    room for equally many rounded values. The other multiples that were tried give
    too few bins or too many. Edges lie halfway between the coarsest steps, and a
    value on an edge goes in the bin above.

    """
  stderr = """
    histogram: Took "0", on line 1, for a value.

    """
  with_tool(() => {
    expect run_command("-c 2 --by 1 --format text", input) == CommandResult { stdout, stderr }
  })
}

test "a group whose values are all the same has no step" with scenarios {
  rises =
    "0 0.2 0.2 0.1 0.3 0.1 0.1 0.4 0.4 0 0.2 0.3 0.2 0.3 0.5 0.3 0.3 0.3 0.4 0.2 0.1 0.2 0.5 0.2"
  input =
    "arm,rise\n{"control,0\n".repeat(20)}{rises.words().map(rise => "dosed,{rise}\n").join("")}"
  stdout = """
    44 valid rows in 6 bins

    bin                control        dosed
    [-0.05, 0.05)  20 (100.0%)     2 (8.3%)
    [0.05, 0.15)      0 (0.0%)    4 (16.7%)
    [0.15, 0.25)      0 (0.0%)    7 (29.2%)
    [0.25, 0.35)      0 (0.0%)    6 (25.0%)
    [0.35, 0.45)      0 (0.0%)    3 (12.5%)
    [0.45, 0.55)      0 (0.0%)     2 (8.3%)
    total          20 (100.0%)  24 (100.0%)

    width  bins  score
      0.1     6  chosen

    For control, one value can't show a rounding step. For dosed, the rounding step
    is 0.1: all 24 values are multiples of it. The shared step is 0.1. Bins are 0.1
    wide, exactly 1 step, so each has room for equally many rounded values. The
    other multiples that were tried give too few bins or too many. Edges lie halfway
    between the coarsest steps, and a value on an edge goes in the bin above.

    """
  with_tool(() => {
    expect run_command("-c rise --by arm --format text", input) == CommandResult { stdout }
  })
}

test "one odd value among a group's zeros doesn't squash another group" with scenarios {
  input = samples.grouped([("control", "0 ".repeat(20) + "500"), ("dosed", dosed)])
  stdout = """
    45 valid rows: 44 in 7 bins, 1 in overflow

    bin                   control        dosed
    [-0.5, 0.5)        20 (95.2%)     0 (0.0%)
    [0.5, 1.5)           0 (0.0%)     2 (8.3%)
    [1.5, 2.5)           0 (0.0%)    4 (16.7%)
    [2.5, 3.5)           0 (0.0%)    7 (29.2%)
    [3.5, 4.5)           0 (0.0%)    6 (25.0%)
    [4.5, 5.5)           0 (0.0%)    3 (12.5%)
    [5.5, 6.5)           0 (0.0%)     2 (8.3%)
    ≥ 6.5 (overflow)     1 (4.8%)     0 (0.0%)
    total             21 (100.0%)  24 (100.0%)

    width  bins  score
        1     7  chosen

    For control, too few values differ to show a rounding step. For dosed, the
    rounding step is 1: all 24 values are multiples of it. The shared step is 1.
    Bins are 1 wide, exactly 1 step, so each has room for equally many rounded
    values. The other multiples that were tried give too few bins or too many. Edges
    lie halfway between the coarsest steps, and a value on an edge goes in the bin
    above. The upper overflow bin has 1 far outlier, at 500.

    """
  with_tool(() => {
    expect run_command("-c x --by g --format text", input) == CommandResult { stdout }
    expect run_command("-c x --by g", input).stdout
      .contains(">21 valid rows, too few differ to show a step<")
  })
}

test "odd values that lie among the other rows stay in ordinary bins" with scenarios {
  input = samples.grouped([("control", "0 ".repeat(18) + "5 5"), ("dosed", dosed)])
  stdout = """
    44 valid rows in 7 bins

    bin              control        dosed
    [-0.5, 0.5)   18 (90.0%)     0 (0.0%)
    [0.5, 1.5)      0 (0.0%)     2 (8.3%)
    [1.5, 2.5)      0 (0.0%)    4 (16.7%)
    [2.5, 3.5)      0 (0.0%)    7 (29.2%)
    [3.5, 4.5)      0 (0.0%)    6 (25.0%)
    [4.5, 5.5)     2 (10.0%)    3 (12.5%)
    [5.5, 6.5)      0 (0.0%)     2 (8.3%)
    total        20 (100.0%)  24 (100.0%)

    width  bins  score
        1     7  chosen

    For control, too few values differ to show a rounding step. For dosed, the
    rounding step is 1: all 24 values are multiples of it. The shared step is 1.
    Bins are 1 wide, exactly 1 step, so each has room for equally many rounded
    values. The other multiples that were tried give too few bins or too many. Edges
    lie halfway between the coarsest steps, and a value on an edge goes in the bin
    above.

    """
  with_tool(() => {
    expect run_command("-c x --by g --format text", input) == CommandResult { stdout }
  })
}

test "a group has a step if over one row in ten differs" with scenarios {
  input = samples.grouped([
    ("control", "0 ".repeat(17) + "2 2 4"),
    ("dosed", dosed.replace("6 6", "6 8")),
  ])
  stdout = """
    44 valid rows in 5 bins

    bin          control        dosed
    [-1, 1)   17 (85.0%)     0 (0.0%)
    [1, 3)     2 (10.0%)    6 (25.0%)
    [3, 5)      1 (5.0%)   13 (54.2%)
    [5, 7)      0 (0.0%)    4 (16.7%)
    [7, 9)      0 (0.0%)     1 (4.2%)
    total    20 (100.0%)  24 (100.0%)

    width  bins  score
        2     5  chosen

    For control, the rounding step is 2: all 20 values are multiples of it. For
    dosed, the rounding step is 1: all 24 values are multiples of it. The shared
    step is 2. Bins are 2 wide, exactly 1 step, so each has room for equally many
    rounded values. The other multiples that were tried give too few bins or too
    many. Edges lie halfway between the coarsest steps, and a value on an edge goes
    in the bin above.

    """
  with_tool(() => {
    expect run_command("-c x --by g --format text", input) == CommandResult { stdout }
  })
}

test "each mistake with --by has a message, and exits with 1" with scenarios {
  thirteen = "g,v\n{labeled("g", "0 1 2 3 4 5 6 7 8 9 10 11 12")}"
  with_tool(() => {
    expect run_command("-c v --by g --format text", input: thirteen)
      == refusal(1, "line 14: at most 12 groups can be compared")
    expect run_command("-c v --by 2 --format text", input: "g,v\na,1\nb,2\n")
      == refusal(1, "--by has to be a different column from the values")
    expect run_command("waits.csv -c 2 --by age")
      == refusal(1, "there's no such column for --by. The first row has: id | minutes")
    expect run_command("waits.csv --by id")
      == refusal(1, "choose a column with --column. The first row has: id | minutes")
  })
}

test "the table has each valid row once, in its own group, with its share" (all: List<Visits>)
    with scenarios {
  var input = "site,x\n", groups = Map<Text, List<Int>>(), ungrouped = 0
  for visits in all {
    input.add("{visits.site.text},{visits.value() else -999}\n".repeat(visits.times))
    value = visits.value() else continue
    if visits.site is :blank {
      ungrouped += visits.times
    } else {
      groups.get_or_insert(visits.site.group, []).grow_by(visits.times, value)
    }
  }

  with_tool(() => {
    result = run_command("-c x --by site --missing -999 --format text", input)
    expect result.exit_code == if groups.is_empty() { 1 } else { 0 }
    expect result.stderr.contains("Skipped {ungrouped.with_noun("row")} with no group")
      == (ungrouped > 0)
    if groups.is_empty() { return }

    lines = result.stdout.split_text("\n\n").list()[1].lines().map(cells_in)
    expect lines[0] == ["bin"] + groups.keys() and lines[lines.size - 1][0] == "total"
    for at, values in groups.values() {
      expect values.all(
        value => lines[1..lines.size - 1].count(line => is_in_bin(value, line[0])) == 1
      )
      for line in lines[1..] {
        count = values.count(value => is_in_bin(value, line[0]))
        percent = (1000.0 * F64(count) / F64(values.size)).round() / 10.0
        expect line[1 + at] == "{count} ({percent.to_fixed(1)}%)"
      }
    }
  })
}
