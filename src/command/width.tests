// The width that --width sets, and why one is refused.
import server/scenarios { CommandResult, read_file, run_command }
import ../main { with_tool }
import ./common { cells_in, clinics, edges_of, fives, is_in_bin, refusal, rows }

const spread_out = "0 13 27 38 51 62 74 89 100"

fn misfit(step: Str, advice: Str) -> CommandResult {
  refusal(1, "--width isn't a whole multiple of the {step}, so false teeth could show. {advice}")
}

type Halves = Int where 1 <= it <= 40

test "a width that's given is used, and nothing is compared" with scenarios {
  input = rows("""
    115 125 125 110 130 135 135 145 120 120 110 105 120 140 120 130 125 125 135 140 125 120 130
    130 135 155 130 115 115 125 145 150 100 115 135 130 120 140 150 125
    """)
  stdout = """
    40 valid rows in 3 bins

    bin             count
    [97.5, 117.5)       8  ##############
    [117.5, 137.5)     24  ########################################
    [137.5, 157.5)      8  ##############

    The rounding step is 5: all 40 values are multiples of it. Bins are 20 wide,
    exactly 4 steps, so each has room for equally many rounded values. The width is
    the one you asked for. Edges lie halfway between steps, and a value on an edge
    goes in the bin above.

    """
  with_tool(() => {
    expect run_command("--width 20 --format text", input) == CommandResult { stdout }
  })
}

test "days 1 to 28 in sevens start at day 1" with scenarios {
  input = rows("""
    16 19 27 3 13 6 1 28 22 6 3 21 4 20 27 7 28 12 5 24 17 25 24 23 18 2 21 9 26 15 14 9 5 8 1 10
    7 18 20 17 15 10 27 11 15 12 9 18 12 19 8 6 14 26 2 3 11 25 4 13 16 23 21 22 24
    """)
  stdout = """
    65 valid rows in 4 bins

    bin           count
    [0.5, 7.5)       16  ######################################
    [7.5, 14.5)      16  ######################################
    [14.5, 21.5)     17  ########################################
    [21.5, 28.5)     16  ######################################

    The rounding step is 1: all 65 values are multiples of it. Bins are 7 wide,
    exactly 7 steps, so each has room for equally many rounded values. The width is
    the one you asked for. Edges lie halfway between steps, and a value on an edge
    goes in the bin above.

    """
  with_tool(() => {
    expect run_command("--width 7 --format text", input) == CommandResult { stdout }
  })
}

test "a width is read as a limit is, and codes and outliers work as usual" with scenarios {
  input = rows("""
    dose 0.5 0.4 0.7 0.3 -99 0.5 0.2 1.0 0.3 0.5 0.7 0.4 0.8 0.6 0.1 0.3 0.8 0.4 0.6 0.4 0.6 0.5
    0.6 0.5 0.2 0.9 48.5 0.7
    """)
  stdout = """
    27 valid rows: 26 in 4 bins, 1 in overflow

    bin                count
    [-0.05, 0.25)          3  ##########
    [0.25, 0.55)          12  ########################################
    [0.55, 0.85)           9  ##############################
    [0.85, 1.15)           2  #######
    ≥ 1.15 (overflow)      1  ####

    The rounding step is 0.1: all 26 values (far outliers aside) are multiples of
    it. Bins are 0.3 wide, exactly 3 steps, so each has room for equally many
    rounded values. The width is the one you asked for. Edges lie halfway between
    steps, and a value on an edge goes in the bin above. The upper overflow bin has
    1 far outlier, at 48.5. Skipped 1 row with a missing-value code, on line 6.

    """
  stderr = "histogram: Skipped 1 row with a missing-value code, on line 6.\n"
  with_tool(() => {
    expect run_command("-c dose --width 0.30 --missing -99 --format text", input)
      == CommandResult { stdout, stderr }
  })
}

test "a width may give more bins than there are rows" with scenarios {
  input = rows("3 7 4 12 9 16 8 1 9 11")
  stdout = """
    10 valid rows in 16 bins

    bin           count
    [0.5, 1.5)        1  ####################
    [1.5, 2.5)        0
    [2.5, 3.5)        1  ####################
    [3.5, 4.5)        1  ####################
    [4.5, 5.5)        0
    [5.5, 6.5)        0
    [6.5, 7.5)        1  ####################
    [7.5, 8.5)        1  ####################
    [8.5, 9.5)        2  ########################################
    [9.5, 10.5)       0
    [10.5, 11.5)      1  ####################
    [11.5, 12.5)      1  ####################
    [12.5, 13.5)      0
    [13.5, 14.5)      0
    [14.5, 15.5)      0
    [15.5, 16.5)      1  ####################

    The rounding step is 1: all 10 values are multiples of it. Bins are 1 wide,
    exactly 1 step, so each has room for equally many rounded values. The width is
    the one you asked for. Edges lie halfway between steps, and a value on an edge
    goes in the bin above.

    """
  with_tool(() => {
    expect run_command("--width 1 --format text", input) == CommandResult { stdout }
  })
}

test "groups share the width that's given" with scenarios {
  input = rows(clinics)
  stdout = """
    64 valid rows in 3 bins

    bin                   Brook        Ashby
    [97.5, 117.5)     3 (12.5%)    9 (22.5%)
    [117.5, 137.5)   13 (54.2%)   24 (60.0%)
    [137.5, 157.5)    8 (33.3%)    7 (17.5%)
    total           24 (100.0%)  40 (100.0%)

    For Brook, the rounding step is 5: all 24 values are multiples of it. For Ashby,
    the rounding step is 2: all 40 values are multiples of it. The shared step is
    10. Bins are 20 wide, exactly 2 steps, so each has room for equally many rounded
    values. The width is the one you asked for. Edges lie halfway between the
    coarsest steps, and a value on an edge goes in the bin above.

    """
  with_tool(() => {
    expect run_command("-c systolic --by clinic --width 20 --format text", input)
      == CommandResult { stdout }
  })
}

test "a width has to be a decimal above zero" with scenarios {
  width = each("0", "-0.0", "-5", "", "wide", "0,5", "1/2", "inf", "1e400")
  with_tool(() => {
    expect run_command("--width '{width}' --format text", input: rows("1 2 3"))
      == refusal(2, "--width must be a decimal above zero, such as 7 or 0.5 (see --help)")
  })
}

test "a width that takes over 100 bins is refused" with scenarios {
  with_tool(() => {
    expect run_command("--width 1 --format text", input: rows(spread_out))
      == refusal(1, "--width would take more than 100 bins, which is the limit.")
  })
}

test "a width that isn't a multiple of the step is refused" with scenarios {
  with_tool(() => {
    expect run_command("--width 4", input: rows(fives))
      == misfit("rounding step, 5", "The nearest multiple is 5.")
    expect run_command("--width {each("7", "5.0000000001")}", input: rows(fives))
      == misfit("rounding step, 5", "The nearest multiples are 5 and 10.")
    expect run_command("--width 7 --format text", input: rows("0 5 5 10 10 10 15 15 20"))
      == misfit("rounding step, 5", "The nearest multiples are 5 and 10.")
    expect run_command("--width {each("0.2", "1e-400")}", input: rows(fives)) == misfit(
      "rounding step, 5",
      "It would also take more than 100 bins, which is the limit. The nearest multiple is 5.",
    )
    expect run_command("-c systolic --by clinic --width 15", input: rows(clinics))
      == misfit("shared step, 10", "The nearest multiples are 10 and 20.")
  })
}

test "a refused width saves nothing" with scenarios {
  width = each("1", "2.5")
  with_tool(() => {
    expect run_command("-o old.svg", input: rows(fives)).exit_code == 0
    saved = read_file("old.svg")
    for out in ["old.svg", "new.svg"] {
      expect run_command("--width {width} -o {out}", input: rows(spread_out)).exit_code == 1
    }

    expect read_file("old.svg") == saved and read_file("new.svg") is none
  })
}

test "a given width is refused for a reason, or is that of every bin, with each row in one" (
  others: List<i8>,
  has_outlier: Bool,
  halves: Halves,
) with scenarios {
  // Most rows are spread evenly over the even numbers, so the step is 2 and the rest aren't far.
  usual = (List.filled_by(81, at => at - 40) + others.first_items(9).map(other => Int(other))).map(
    half => 2 * half
  )
  values = usual + if has_outlier { [1_000_000] } else { [] }
  span = (usual.max() else 0) - (usual.min() else 0)
  width = F64(halves) / 2.0
  with_tool(() => {
    input = values.map(value => "{value}\n").join("")
    result = run_command("--width {width} --format text", input)

    // Between 99 and 100 widths, it depends on where the edges lie.
    is_too_narrow = result.stderr.contains("more than 100 bins")
    expect if is_too_narrow { F64(span) > 99.0 * width } else { F64(span) < 100.0 * width }
    expect result.stderr.contains("isn't a whole multiple") == (halves % 4 != 0)
    if is_too_narrow or halves % 4 != 0 {
      expect result.exit_code == 1 and result.stdout == ""
      return
    }

    lines = result.stdout.split_text("\n\n").list()[1].lines()[1..].map(cells_in)
    expect values.all(value => lines.count(line => is_in_bin(value, line[0])) == 1)
    for line in lines {
      expect line[1] == "{values.count(value => is_in_bin(value, line[0]))}"
      if edges_of(line[0]) is [low, high] {
        expect high - low == width
      } else {
        expect has_outlier and line[1] == "1"
      }
    }
  })
}
