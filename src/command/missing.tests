// Missing-value codes, which --missing names.
import server/scenarios { run_command }
import ../main { with_tool }
import ./common { expect_report, fives, refusal, rows, skipped_sentence }

const hours_counts = """
  45 valid rows in 7 bins

  bin           count
  [22.5, 27.5)      2  ######
  [27.5, 32.5)      5  ###############
  [32.5, 37.5)      9  ##########################
  [37.5, 42.5)     14  ########################################
  [42.5, 47.5)      8  #######################
  [47.5, 52.5)      5  ###############
  [52.5, 57.5)      2  ######
  """

type Hundredths = Int where -9999 <= it <= 9999
type Spelling = plain | padded | exponent

fn spelled(hundredths: Int, spelling: Spelling) -> Text {
  match spelling {
    :plain => (F64(hundredths) / 100.0).to_fixed(2)
    :padded => (F64(hundredths) / 100.0).to_fixed(5)
    :exponent => "{hundredths}e-2"
  }
}

// A row has one of three codes, a value that's the same float as a code, or a multiple of five.
type Answer = code(Which, Spelling) | near_code(Which) | fives(i8)
type Which = Int where 0 <= it <= 2

// Returns the totals, the bars, the curve and the widths.
fn above_note(svg: Str) -> Str {
  (_, some(page)) = svg.cut_text("</desc>") else panic("a picture has a description")
  page.cut_text("Why these bins").0
}

test "missing-value codes that are named don't squash the picture" with scenarios {
  survey = "hours 40 -99.0 -99 -98 30 55 -99 40 NA -99 40 40 50 -99 30 30 35 50 45 40 45 -98 40 35 "
    + "45 50 35 40 45 40 -98 45 50 45 35 45 -98 25 45 40 50 -99 35 25 40 35 30 -98 35 -99 40 55 30 "
    + "40 -98 -99 35 -99 40 -99 40 35"
  codes = each("-99,-98", "-98,-99,-9.9e1,7", "-99 --missing -98")
  with_tool(() => {
    expect_report(
      run_command("--format text -c hours --missing {codes}", input: rows(survey)),
      hours_counts,
      skipped: [
        "Skipped 16 rows with a missing-value code, the first on line 3.",
        "Skipped 1 row with no value, on line 10.",
      ],
    )
  })
}

test "a code beyond a limit is only reported as a code" with scenarios {
  survey = "999 45 55 45 30 35 35 45 40 40 55 450 35 45 40 35 45 35 40 50 40 40 40 45 40 25 50 50 "
    + "45 40 50 40 35 40 35 30 40 50 25 30 30 35 45 40 30 40 35 999"
  with_tool(() => {
    expect_report(
      run_command("--format text --max 168 --missing 999", input: rows(survey)),
      hours_counts,
      skipped: [
        "Skipped 2 rows with a missing-value code, the first on line 1.",
        "Skipped 1 row beyond the stated limits, on line 12.",
      ],
    )
  })
}

test "extra cells come before a code, and a file of codes is refused" with scenarios {
  with_tool(() => {
    expect run_command("-c 2 --missing 0", input: "a,-0.0\nb,0,c\n") == refusal(
      1,
      "there are no valid rows. Skipped 1 row with a missing-value code, on line 1. "
        + "Skipped 1 row with more cells than the first row, on line 2.",
    )
  })
}

test "codes have to be decimals, separated by commas" with scenarios {
  codes =
    each("-99,none", "", ",", "-99,", ",-99", "-99,,-98", "-99, -98", "1;2", "NA", "−99", "1e400")
  with_tool(() => {
    expect run_command("--format text --missing '{codes}'", input: rows(fives))
      == refusal(2, "--missing must be decimals separated by commas, such as -99,-98 (see --help)")
  })
}

test "rows with a named code are reported, and leave the picture as it is without them" (
  codes: [Hundredths; 3],
  answers: List<Answer>,
  has_limits: Bool,
) with scenarios {
  var whole = "", without = "", coded_lines = List<Int>()
  for at, answer in answers {
    cell = match answer {
      :code(which, spelling) => spelled(codes[which], spelling)
      :near_code(which) => "{spelled(codes[which], :plain)}00000000000000001"
      :fives(count) => "{5 * Int(count)}"
    }

    whole.add("{cell}\n")
    is_code = match answer {
      :code(_, _) => true
      :near_code(_) => false
      :fives(count) => codes.any(code => code == 500 * Int(count))
    }

    if is_code { coded_lines.push(at + 1) } else { without.add("{cell}\n") }
  }

  named = codes.map(code => spelled(code, :plain)).join(",")
  options = if has_limits { "--min -50 --max 500" } else { "" }
  with_tool(() => {
    result = run_command("{options} --missing {named}", input: whole)
    expected = run_command(options, input: without)
    expect result.exit_code == expected.exit_code
    if expected.exit_code == 0 {
      expect above_note(result.stdout) == above_note(expected.stdout)
    }

    if coded_lines.is_empty() {
      expect result == expected
    } else {
      sentence = skipped_sentence("with a missing-value code", coded_lines)
      expect result.stderr.count(sentence) == 1
      expect result.exit_code != 0 or result.stdout.contains(sentence)
    }
  })
}
