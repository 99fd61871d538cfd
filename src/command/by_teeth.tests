// Groups whose steps don't agree, and the warnings of false teeth.
import server/scenarios { CommandResult, run_command }
import ../main { with_tool }
import ../samples
import ./common { rows }

// Expects this one warning, in the note, on standard error and in the last group's panel.
fn expect_teeth(groups: [(Text, Text)], width: Str, reason: Str) {
  warning = "{reason}, so false teeth may show."
  sentence = "For {groups[groups.size - 1].0}, {warning}"
  with_tool(() => {
    result = run_command("-c x --by g --width {width}", input: samples.grouped(groups))
    expect result.exit_code == 0 and result.stderr == "histogram: {sentence}\n"
    svg = result.stdout.replace("&#39;", "'")
    expect svg.contains(">{sentence}<") and svg.count(">Here ") == 1
    expect svg.split_text("<g class='panel'>").list()[groups.size].contains(">Here {warning}<")
  })
}

test "a group whose step doesn't go into the width is told of" with scenarios {
  input = rows("""
    site,cm Boston,172.72 Lyon,172 Lyon,174 Lyon,171 Lyon,173 Lyon,165 Lyon,175 Lyon,162 Lyon,177
    Boston,172.72 Boston,162.56 Boston,177.80 Lyon,170 Lyon,175 Boston,170.18 Boston,175.26
    Lyon,171 Boston,172.72 Boston,167.64 Boston,167.64 Boston,165.10 Boston,165.10 Lyon,170
    Boston,167.64 Lyon,168 Boston,175.26 Boston,170.18 Boston,172.72 Boston,177.80 Boston,170.18
    Lyon,168 Boston,170.18 Lyon,173 Lyon,166 Lyon,170 Lyon,164 Boston,167.64 Boston,170.18
    Boston,170.18 Boston,175.26 Lyon,167 Lyon,169 Lyon,169 Boston,172.72 Lyon,172 Lyon,167
    Lyon,178 Boston,167.64 Boston,165.10
    """)
  stdout = """
    49 valid rows in 7 bins

    bin                    Boston         Lyon
    [161.29, 163.83)     1 (4.0%)     1 (4.2%)
    [163.83, 166.37)    3 (12.0%)    3 (12.5%)
    [166.37, 168.91)    5 (20.0%)    4 (16.7%)
    [168.91, 171.45)    6 (24.0%)    7 (29.2%)
    [171.45, 173.99)    5 (20.0%)    4 (16.7%)
    [173.99, 176.53)    3 (12.0%)    3 (12.5%)
    [176.53, 179.07)     2 (8.0%)     2 (8.3%)
    total             25 (100.0%)  24 (100.0%)

    width  bins  score
     2.54     7  chosen

    For Boston, the rounding step is 2.54: all 25 values are multiples of it. For
    Lyon, the rounding step is 1: all 24 values are multiples of it. The shared step
    is 2.54. Bins are 2.54 wide, exactly 1 step, so each has room for equally many
    rounded values. For Lyon, the width isn't a whole multiple of the step, so false
    teeth may show. The other multiples that were tried give too few bins or too
    many. Edges lie halfway between the coarsest steps, and a value on an edge goes
    in the bin above.

    """
  stderr = """
    histogram: For Lyon, the width isn't a whole multiple of the step, so false teeth may show.

    """
  with_tool(() => {
    expect run_command("-c cm --by site --format text", input) == CommandResult { stdout, stderr }
  })
}

test "of two estimates of one step, the one from the wider range places the edges" with scenarios {
  input = samples.grouped([
    ("a", samples.flat(61, 74, 100, 2.54, 0)),
    ("b", samples.flat(53, 97, 10, 2.54, 0).replace("191", "190")),  // 190.5 went to even.
  ])
  stdout = """
    1,850 valid rows in 23 bins

    bin                           a             b
    [133.34, 138.42)       0 (0.0%)     20 (4.4%)
    [138.42, 143.5)        0 (0.0%)     20 (4.4%)
    [143.5, 148.58)        0 (0.0%)     20 (4.4%)
    [148.58, 153.66)       0 (0.0%)     20 (4.4%)
    [153.66, 158.74)    200 (14.3%)     20 (4.4%)
    [158.74, 163.82)    200 (14.3%)     20 (4.4%)
    [163.82, 168.9)     200 (14.3%)     20 (4.4%)
    [168.9, 173.98)     200 (14.3%)     20 (4.4%)
    [173.98, 179.06)    200 (14.3%)     20 (4.4%)
    [179.06, 184.14)    200 (14.3%)     20 (4.4%)
    [184.14, 189.22)    200 (14.3%)     20 (4.4%)
    [189.22, 194.3)        0 (0.0%)     20 (4.4%)
    [194.3, 199.38)        0 (0.0%)     20 (4.4%)
    [199.38, 204.46)       0 (0.0%)     20 (4.4%)
    [204.46, 209.54)       0 (0.0%)     20 (4.4%)
    [209.54, 214.62)       0 (0.0%)     20 (4.4%)
    [214.62, 219.7)        0 (0.0%)     20 (4.4%)
    [219.7, 224.78)        0 (0.0%)     20 (4.4%)
    [224.78, 229.86)       0 (0.0%)     20 (4.4%)
    [229.86, 234.94)       0 (0.0%)     20 (4.4%)
    [234.94, 240.02)       0 (0.0%)     20 (4.4%)
    [240.02, 245.1)        0 (0.0%)     20 (4.4%)
    [245.1, 250.18)        0 (0.0%)     10 (2.2%)
    total             1400 (100.0%)  450 (100.0%)

    width  bins  score
     2.54    45  54.5 worse
     5.08    23  chosen
     7.62    16  77.6 worse
    10.16    12  110.3 worse
     12.7    10  89.5 worse
     25.4     5  370.1 worse

    For a, the rounding step is close to 2.5: the values are spaced that far apart,
    as if they were converted from another unit and rounded again. For b, the
    rounding step is close to 2.54: the values are spaced that far apart, as if they
    were converted from another unit and rounded again. The shared step is 2.54.
    Bins are 5.08 wide, exactly 2 steps, so each has room for equally many rounded
    values. Of the 6 multiples compared, this one best balances detail against
    noise. Edges lie halfway between the coarsest steps, and a value on an edge goes
    in the bin above.

    """
  with_tool(() => {
    expect run_command("-c x --by g --format text", input) == CommandResult { stdout }
  })
}

test "a step that counts as another, but drifts across the edges, is told of" with scenarios {
  expect_teeth(
    [("a", samples.flat(0, 79, 10, 2.54, 1)), ("b", samples.flat(0, 59, 10, 2.575, 1))],
    "2.54",
    "the width isn't a whole multiple of the step",
  )
}

test "so is a third conversion whose steps lie on the edges" with scenarios {
  expect_teeth(
    [
      ("twos", samples.flat(20, 39, 80, 5.08, 1)),
      ("ones", samples.flat(40, 79, 40, 2.54, 1)),
      ("halves", samples.flat(80, 159, 20, 1.27, 1)),
    ],
    "5.08",
    "the steps fall unevenly among the bins",
  )
}

test "the table shows the teeth that such a warning is of" with scenarios {
  input = samples.grouped([
    ("twos", samples.flat(20, 31, 16, 5.08, 1)),
    ("ones", samples.flat(40, 63, 8, 2.54, 1)),
    ("halves", samples.flat(80, 127, 4, 1.27, 1)),
  ])
  stdout = """
    576 valid rows in 13 bins

    bin                       twos          ones        halves
    [97.79, 102.87)      16 (8.3%)      8 (4.2%)      4 (2.1%)
    [102.87, 107.95)     16 (8.3%)     16 (8.3%)     16 (8.3%)
    [107.95, 113.03)     16 (8.3%)     16 (8.3%)    20 (10.4%)
    [113.03, 118.11)     16 (8.3%)     16 (8.3%)     16 (8.3%)
    [118.11, 123.19)     16 (8.3%)     16 (8.3%)     12 (6.3%)
    [123.19, 128.27)     16 (8.3%)     16 (8.3%)     16 (8.3%)
    [128.27, 133.35)     16 (8.3%)     16 (8.3%)    20 (10.4%)
    [133.35, 138.43)     16 (8.3%)     16 (8.3%)     16 (8.3%)
    [138.43, 143.51)     16 (8.3%)     16 (8.3%)     16 (8.3%)
    [143.51, 148.59)     16 (8.3%)     16 (8.3%)     12 (6.3%)
    [148.59, 153.67)     16 (8.3%)     16 (8.3%)     16 (8.3%)
    [153.67, 158.75)     16 (8.3%)     16 (8.3%)     16 (8.3%)
    [158.75, 163.83)      0 (0.0%)      8 (4.2%)     12 (6.3%)
    total             192 (100.0%)  192 (100.0%)  192 (100.0%)

    For twos, the rounding step is close to 5.08: the values are spaced that far
    apart, as if they were converted from another unit and rounded again. For ones,
    the rounding step is close to 2.54: the values are spaced that far apart, as if
    they were converted from another unit and rounded again. For halves, the
    rounding step is close to 1.27: the values are spaced that far apart, as if they
    were converted from another unit and rounded again. The shared step is 5.08.
    Bins are 5.08 wide, exactly 1 step, so each has room for equally many rounded
    values. For halves, the steps fall unevenly among the bins, so false teeth may
    show. The width is the one you asked for. Edges lie about halfway between the
    coarsest steps, and a value on an edge goes in the bin above.

    """
  stderr =
    "histogram: For halves, the steps fall unevenly among the bins, so false teeth may show.\n"
  with_tool(() => {
    expect run_command("-c x --by g --width 5.08 --format text", input)
      == CommandResult { stdout, stderr }
  })
}
