// Values with floating-point noise.
import server/scenarios { CommandResult, run_command }
import ../main { with_tool }
import ../samples
import ./common { rows }

// The gaps between 200 readings taken every 0.1 seconds from `start`, of which some were lost.
fn gaps(start: F64 = 0.0) -> Text {
  ticks = List.filled_by(200, tick => tick).filter(tick => tick % 20 != 7)
  times = ticks.map(tick => start + F64(tick) / 10.0)
  List.filled_by(times.size - 1, at => "{times[at + 1] - times[at]}\n").join("")
}

// Temperatures from 36 to 37.9, read to so many `tenths`, less 36.6.
fn differences(tenths: Int) -> Text {
  List.filled_by(20, at => "{F64(360 + at / tenths * tenths) / 10.0 - 36.6}\n").join("").repeat(5)
}

test "gaps that are mostly one value but for noise get their step, and no overflow" with scenarios {
  stdout = """
    189 valid rows in 2 bins

    bin           count
    [0.05, 0.15)    179  ########################################
    [0.15, 0.25)     10  ###

    width  bins  score
      0.1     2  chosen

    The rounding step is 0.1: all 189 values are multiples of it but for
    floating-point noise. Bins are 0.1 wide, exactly 1 step, so each has room for
    equally many rounded values. The other multiples that were tried give too few
    bins or too many. Edges lie halfway between steps, and a value on an edge goes
    in the bin above.

    """
  input = gaps(each(0.0, 86_400.0, 1_700_000_000.0))
  with_tool(() => {
    expect run_command("--format text", input) == CommandResult { stdout }
    expect run_command("--width 0.1 --format text", input).stdout.lines()[..5]
      == stdout.lines()[..5]
  })
}

test "values that are all the same but for noise count as all the same" with scenarios {
  noisy = gaps().lines().filter(gap => gap.to_float() is some(size) and size < 0.15).join("\n")
  clean = "0.1\n".repeat(noisy.lines().size)
  format = each("--format text", "--format svg")
  with_tool(() => {
    expect run_command(format, input: noisy) == run_command(format, input: clean)
    expect run_command("-c x --by g {format}", input: samples.grouped([("a", noisy)]))
      == run_command("-c x --by g {format}", input: samples.grouped([("a", clean)]))
  })
}

test "so do five whose only spread is their noise" with scenarios {
  input =
    rows("0.1 0.09999999999999964 0.10000000000000053 0.10000000000000142 0.09999999999999787")
  stdout = """
    5 valid rows in 1 bin

    bin           count
    [0.05, 0.15)      5  ########################################

    width  bins  score
      0.1     1  chosen

    One value can't show a rounding step, so 0.1 is assumed. Bins are 0.1 wide,
    exactly 1 step, so each has room for equally many rounded values. The other
    multiples that were tried give too few bins or too many. Edges lie halfway
    between steps, and a value on an edge goes in the bin above.

    """
  with_tool(() => {
    expect run_command("--format text", input) == CommandResult { stdout }
  })
}

test "errors too short to tell by their digits are told by the range" with scenarios {
  input = "0.10000229\n".repeat(2)
    + "0.20000076\n".repeat(4)
    + "0.30000305\n".repeat(6)
    + "0.40000153\n".repeat(6)
    + "0.5\n".repeat(4)
    + "0.6000023\n".repeat(2)
  stdout = """
    24 valid rows in 6 bins

    bin           count
    [0.05, 0.15)      2  ##############
    [0.15, 0.25)      4  ###########################
    [0.25, 0.35)      6  ########################################
    [0.35, 0.45)      6  ########################################
    [0.45, 0.55)      4  ###########################
    [0.55, 0.65)      2  ##############

    width  bins  score
      0.1     6  chosen

    The rounding step is 0.1: all 24 values are multiples of it but for
    floating-point noise. Bins are 0.1 wide, exactly 1 step, so each has room for
    equally many rounded values. The other multiples that were tried give too few
    bins or too many. Edges lie halfway between steps, and a value on an edge goes
    in the bin above.

    """
  with_tool(() => {
    expect run_command("--format text", input) == CommandResult { stdout }
  })
}

test "real fine detail stays, even beside a far outlier" with scenarios {
  detail = "1 5 5 4 7 4 7 4 3 2 4 4 5 3 3 3 1 6 4 2 5 3 3 6 4 3 5 4 5 6 5 4 6 2 2 2 3 5 4 3 4 4"
  input = detail.words().map(digit => "10.00000{digit}\n").join("")
  stdout = """
    42 valid rows in 7 bins

    bin                       count
    [10.0000005, 10.0000015)      2  #######
    [10.0000015, 10.0000025)      5  #################
    [10.0000025, 10.0000035)      9  ##############################
    [10.0000035, 10.0000045)     12  ########################################
    [10.0000045, 10.0000055)      8  ###########################
    [10.0000055, 10.0000065)      4  ##############
    [10.0000065, 10.0000075)      2  #######

       width  bins  score
    0.000001     7  chosen

    The rounding step is 0.000001: all 42 values are multiples of it. Bins are
    0.000001 wide, exactly 1 step, so each has room for equally many rounded values.
    The other multiples that were tried give too few bins or too many. Edges lie
    halfway between steps, and a value on an edge goes in the bin above.

    """
  with_tool(() => {
    expect run_command("--format text", input) == CommandResult { stdout }
    expect run_command("--format text", input: input + each("11", "0", "10.1")).stdout
      .starts_with("43 valid rows: 42 in 7 bins, 1 in overflow")
  })
}

test "a limit goes by exact digits, even if they are noise" with scenarios {
  input = rows("0 0.1 0.1 0.2 -2.7755575615628914e-17 0.2 0.2 0.30000000000000004 0.3 0.4 0")
  stdout = """
    10 valid rows in 5 bins

    bin            count
    [-0.05, 0.05)      2  ###########################
    [0.05, 0.15)       2  ###########################
    [0.15, 0.25)       3  ########################################
    [0.25, 0.35)       2  ###########################
    [0.35, 0.45)       1  ##############

    width  bins  score
      0.1     5  chosen

    The rounding step is 0.1: all 10 values are multiples of it but for
    floating-point noise. Bins are 0.1 wide, exactly 1 step, so each has room for
    equally many rounded values. The other multiples that were tried give too few
    bins or too many. Edges lie halfway between steps, and a value on an edge goes
    in the bin above. A stated limit cuts the first bin short, so it may look low.
    Skipped 1 row beyond the stated limits, on line 5.

    """
  stderr = "histogram: Skipped 1 row beyond the stated limits, on line 5.\n"
  with_tool(() => {
    expect run_command("--min 0 --format text", input) == CommandResult { stdout, stderr }
  })
}

test "edges are lowered if a finer group's values lie on them with noise" with scenarios {
  input = samples.grouped([("a", differences(2)), ("b", differences(1))])
  stdout = """
    200 valid rows in 11 bins

    bin                        a             b
    [-0.75, -0.55)    10 (10.0%)      5 (5.0%)
    [-0.55, -0.35)    10 (10.0%)    10 (10.0%)
    [-0.35, -0.15)    10 (10.0%)    10 (10.0%)
    [-0.15, 0.05)     10 (10.0%)    10 (10.0%)
    [0.05, 0.25)      10 (10.0%)    10 (10.0%)
    [0.25, 0.45)      10 (10.0%)    10 (10.0%)
    [0.45, 0.65)      10 (10.0%)    10 (10.0%)
    [0.65, 0.85)      10 (10.0%)    10 (10.0%)
    [0.85, 1.05)      10 (10.0%)    10 (10.0%)
    [1.05, 1.25)      10 (10.0%)    10 (10.0%)
    [1.25, 1.45)        0 (0.0%)      5 (5.0%)
    total           100 (100.0%)  100 (100.0%)

    For a, the rounding step is 0.2: all 100 values are multiples of it but for
    floating-point noise. For b, the rounding step is 0.1: all 100 values are
    multiples of it but for floating-point noise. The shared step is 0.2. Bins are
    0.2 wide, exactly 1 step, so each has room for equally many rounded values. The
    width is the one you asked for. Edges lie about halfway between the coarsest
    steps, and a value on an edge goes in the bin above.

    """
  with_tool(() => {
    expect run_command("-c x --by g --width 0.2 --format text", input) == CommandResult { stdout }
  })
}

test "and if those of a partly rounded column do" with scenarios {
  stdout = """
    200 valid rows in 11 bins

    bin             count
    [-0.75, -0.55)     15  ##############################
    [-0.55, -0.35)     20  ########################################
    [-0.35, -0.15)     20  ########################################
    [-0.15, 0.05)      20  ########################################
    [0.05, 0.25)       20  ########################################
    [0.25, 0.45)       20  ########################################
    [0.45, 0.65)       20  ########################################
    [0.65, 0.85)       20  ########################################
    [0.85, 1.05)       20  ########################################
    [1.05, 1.25)       20  ########################################
    [1.25, 1.45)        5  ##########

    The rounding step is 0.2: 150 of 200 values are multiples of it but for
    floating-point noise, too many for chance. Bins are 0.2 wide, exactly 1 step, so
    each has room for equally many rounded values. The width is the one you asked
    for. Edges lie about halfway between steps, and a value on an edge goes in the
    bin above.

    """
  with_tool(() => {
    expect run_command("--width 0.2 --format text", input: differences(2) + differences(1))
      == CommandResult { stdout }
  })
}

test "finer values on the edges don't lower them if they have no noise" with scenarios {
  input =
    samples.grouped([("a", samples.flat(0, 4, 8, 0.2, 1)), ("b", samples.flat(0, 9, 4, 0.1, 1))])
  stdout = """
    80 valid rows in 6 bins

    bin                    a            b
    [-0.1, 0.1)    8 (20.0%)    4 (10.0%)
    [0.1, 0.3)     8 (20.0%)    8 (20.0%)
    [0.3, 0.5)     8 (20.0%)    8 (20.0%)
    [0.5, 0.7)     8 (20.0%)    8 (20.0%)
    [0.7, 0.9)     8 (20.0%)    8 (20.0%)
    [0.9, 1.1)      0 (0.0%)    4 (10.0%)
    total        40 (100.0%)  40 (100.0%)

    For a, the rounding step is 0.2: all 40 values are multiples of it. For b, the
    rounding step is 0.1: all 40 values are multiples of it. The shared step is 0.2.
    Bins are 0.2 wide, exactly 1 step, so each has room for equally many rounded
    values. The width is the one you asked for. Edges lie halfway between the
    coarsest steps, and a value on an edge goes in the bin above.

    """
  with_tool(() => {
    expect run_command("-c x --by g --width 0.2 --format text", input) == CommandResult { stdout }
  })
}
