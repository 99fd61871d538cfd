// These tests run the real main on a simulated machine. So do those in command/, which has a file
// for each further subject.
import server/scenarios { CommandResult, read_file, run_command, start_command }
import ./command/common { refusal, rows }

const waits = "id,minutes\na,0\nb,5\nc,5\nd,10\ne,10\nf,10\ng,15\nh,NA\ni,20\nj,600\nk,-1\n"

pub fn with_tool(scene: fn()) {
  scenarios.run(main, autostart: false, files: [("waits.csv", waits)], scene)
}

test "the report has the counts, the widths and the note" with scenarios {
  expected = """
    9 valid rows: 8 in 5 bins, 1 in overflow

    bin                count
    [-2.5, 2.5)            1  ##############
    [2.5, 7.5)             2  ###########################
    [7.5, 12.5)            3  ########################################
    [12.5, 17.5)           1  ##############
    [17.5, 22.5)           1  ##############
    ≥ 22.5 (overflow)      1  ##############

    width  bins  score
        5     5  chosen

    The rounding step is 5: all 8 values (far outliers aside) are multiples of it.
    Bins are 5 wide, exactly 1 step, so each has room for equally many rounded
    values. The other multiples that were tried give too few bins or too many. Edges
    lie halfway between steps, and a value on an edge goes in the bin above. A
    stated limit cuts the first bin short, so it may look low. The upper overflow
    bin has 1 far outlier, at 600. Skipped 1 row with no value, on line 9. Skipped 1
    row beyond the stated limits, on line 12.

    """
  warnings = """
    histogram: Skipped 1 row with no value, on line 9.
    histogram: Skipped 1 row beyond the stated limits, on line 12.

    """
  with_tool(() => {
    expect run_command("waits.csv -c minutes --min 0 --format text")
      == CommandResult { stdout: expected, stderr: warnings }
  })
}

test "a step may miss zero, and both overflow bins are described" with scenarios {
  input = rows("-999 2.5 7.5 7.5 12.5 12.5 12.5 12.5 17.5 17.5 22.5 400 900")
  stdout = """
    13 valid rows: 10 in 5 bins, 3 in overflow

    bin              count
    < 0 (overflow)       1  ##########
    [0, 5)               1  ##########
    [5, 10)              2  ####################
    [10, 15)             4  ########################################
    [15, 20)             2  ####################
    [20, 25)             1  ##########
    ≥ 25 (overflow)      2  ####################

    width  bins  score
        5     5  chosen

    The rounding step is 5: all 10 values (far outliers aside) are multiples of it,
    plus 2.5. Bins are 5 wide, exactly 1 step, so each has room for equally many
    rounded values. The other multiples that were tried give too few bins or too
    many. Edges lie halfway between steps, and a value on an edge goes in the bin
    above. The lower overflow bin has 1 far outlier, at -999. The upper overflow bin
    has 2 far outliers, from 400 to 900.

    """
  with_tool(() => {
    expect run_command("--format text", input) == CommandResult { stdout }
  })
}

test "each mistake has a message and an exit code" with scenarios {
  with_tool(() => {
    expect run_command("", input: "") == refusal(1, "there are no valid rows.")
    expect run_command("waits.csv")
      == refusal(1, "choose a column with --column. The first row has: id | minutes")
    expect run_command("-", input: "1\n\"2\n") == refusal(1, "a quote isn't closed, on line 2")
    expect run_command("waits.csv -c age")
      == refusal(1, "there's no such column. The first row has: id | minutes")
    expect run_command("-c a", input: "a,a\n1,2\n")
      == refusal(1, "several columns have that name, so choose one by its position")
    expect run_command("", input: "1\n1e400\n")
      == refusal(1, "line 2: a number can have at most 400 digits on each side of its point")
    expect run_command("--max 5", input: "6\n7\n") == refusal(
      1,
      "there are no valid rows. Skipped 2 rows beyond the stated limits, the first on line 1.",
    )
    expect run_command("x") == refusal(2, "\"x\": no such file or folder")
    expect run_command("--min -1 --max -1.0").stderr.contains("--min has to be below --max")
    expect run_command("--min zero").exit_code == 2
  })
}

test "a reader that goes away ends the tool with 141" with scenarios {
  with_tool(() => {
    process = start_command("waits.csv -c 2")
    process.close_output()
    expect process.wait_for_exit(1m) == 141
  })
}

test "the picture is printed or saved, but never over the input" with scenarios {
  with_tool(() => {
    svg = run_command("waits.csv -c minutes --max 600").stdout
    expect svg.starts_with("<svg ") and svg.contains("<title>minutes</title>")
    expect run_command("waits.csv -c minutes --max 600 -o waits.svg").stdout == ""
    expect read_file("waits.svg") == svg
    expect run_command("waits.csv -c 2 -o nowhere/waits.svg").exit_code == 3
    expect run_command("waits.csv -c 2 -o ./waits.csv") == refusal(2, "--out is the input file")
    expect read_file("waits.csv") == waits
  })
}
