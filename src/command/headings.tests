// Whether the first row is a heading, and what's said of that guess.
import server/scenarios { CommandResult, run_command }
import ../main { with_tool }
import ./common { expect_report, fives, labeled, rows, skipped_sentence }

const lab_results = "0.9 0.6 0.8 0.7 0.9 1.0 0.7 0.7 0.5 <0.5 0.8 0.5 0.8 0.7 0.7 0.7 0.8 0.8 0.6 "
  + "0.7 0.6 0.9 0.6"

const lab_counts = """
  22 valid rows in 6 bins

  bin           count
  [0.45, 0.55)      2  ############
  [0.55, 0.65)      4  #######################
  [0.65, 0.75)      7  ########################################
  [0.75, 0.85)      5  #############################
  [0.85, 0.95)      3  ##################
  [0.95, 1.05)      1  ######
  """

const fives_counts = """
  21 valid rows in 5 bins

  bin           count
  [-2.5, 2.5)       2  ##########
  [2.5, 7.5)        5  #########################
  [7.5, 12.5)       8  ########################################
  [12.5, 17.5)      4  ####################
  [17.5, 22.5)      2  ##########
  """

const not_a_decimal = "with something other than a decimal"

// A word is a heading if it comes first. Otherwise a cell is valid unless it has a `flaw`.
table Cell | text: Str | is_word: Bool | flaw: Str? {
  whole    | "2024"    | false         | none
  signed   | "+2.50"   | false         | none
  blank    | "NA"      | false         | "with no value"
  typo     | "1.2x"    | false         | not_a_decimal
  below    | "<0.5"    | false         | not_a_decimal
  above    | "> 90"    | false         | not_a_decimal
  at_most  | "≤1"      | false         | not_a_decimal
  at_least | "≥1"      | false         | not_a_decimal
  minus    | "−5"      | false         | not_a_decimal
  word     | "ND"      | true          | not_a_decimal
  unit     | "µg/l"    | true          | not_a_decimal
  about    | "≈5"      | true          | not_a_decimal
}

type Choice = only_column | first_of_one | first_of_two | second_of_two | by_name
type BlankLines = Int where 0 <= it <= 2

// A file whose chosen column has these cells, each after some blank lines.
data Sheet { choice: Choice, first: (BlankLines, Cell), rest: List<(BlankLines, Cell)> }

fn Sheet.run(self, ending: Str = "") -> CommandResult {
  (option, before, after) = match @choice {
    :only_column => ("", "", "")
    :first_of_one => ("-c 1", "", "")
    :first_of_two => ("-c 1", "", ";a")
    :second_of_two => ("-c 2", "a,", "")
    :by_name => ("-c '{@first.1.text}'", "a,", "")
  }

  var input = ""
  for (blanks, cell) in [@first] + @rest {
    input.add("{"\n".repeat(blanks)}{before}{cell.text}{after}\n")
  }

  run_command("--format text {option}", input + ending)
}

// What has to be said of the rows. `guess` is a line of standard error, or empty.
data Account { guess: Text = "", valid_rows: Int = 0, skipped: Map<Text, List<Int>> = Map() }

fn Sheet.account(self) -> Account {
  var account = Account {}, line = 0
  for at, (blanks, cell) in [@first] + @rest {
    line += blanks + 1
    if at == 0 and @choice is :by_name { continue }
    if at == 0 and cell.is_word {
      account.guess = "histogram: Took \"{cell.text}\", on line {line}, for a heading.\n"
    } else if cell.flaw is some(flaw) {
      account.skipped.get_or_insert(flaw, []).push(line)
    } else {
      account.valid_rows += 1
      if at == 0 and @choice is :first_of_two | :second_of_two {
        account.guess = "histogram: Took \"{cell.text}\", on line {line}, for a value.\n"
      }
    }
  }

  account
}

test "a first row such as <0.5 or −5 is reported as skipped" with scenarios {
  with_tool(() => {
    expect_report(
      run_command("--format text", input: rows("<0.5 {lab_results}")),
      lab_counts,
      skipped: ["Skipped 2 rows with something other than a decimal, the first on line 1."],
    )
    expect_report(run_command("--format text", input: rows("−5 {fives}")), fives_counts, skipped: [
      "Skipped 1 row with something other than a decimal, on line 1.",
    ])
  })
}

test "but it's a heading if it's asked for by name" with scenarios {
  with_tool(() => {
    input = "town,<5\n{labeled("t", fives)}"
    expect_report(run_command("--format text -c '<5'", input), fives_counts)
  })
}

test "a word that's taken for a heading is told of" with scenarios {
  with_tool(() => {
    input = rows("ND {lab_results.replace("<0.5", "")}")
    expect_report(
      run_command("--format text", input),
      lab_counts,
      guess: `Took "ND", on line 1, for a heading.`,
    )
  })
}

test "each row is counted, reported as skipped, or a heading that was named or told of" (
  sheet: Sheet,
) with scenarios {
  account = sheet.account()
  sentences = account.skipped.map((flaw, lines) => skipped_sentence(flaw, lines))
  with_tool(() => {
    result = sheet.run()
    if account.valid_rows == 0 {
      message = "there are no valid rows. {sentences.join(" ")}"
      expect result
        == CommandResult { exit_code: 1, stderr: "{account.guess}histogram: {message.trim()}\n" }
    } else {
      warnings = sentences.map(sentence => "histogram: {sentence}\n")
      expect result.exit_code == 0 and result.stderr == account.guess + warnings.join("")
      expect result.stdout.starts_with(account.valid_rows.with_noun("valid row"))
      expect not result.stdout.contains("Took")
    }
  })
}

test "a guess is told of even if a later line stops the run" (sheet: Sheet) with scenarios {
  with_tool(() => {
    result = sheet.run(ending: "\"")
    expect result.exit_code == 1
    expect result.stderr.starts_with("{sheet.account().guess}histogram: a quote isn't closed")
  })
}

test "a guess gives the cell's own line, and stays on one line itself" with scenarios {
  input = "\u{feff}\r\n\"site\r\nname\",\" depth\n\u{1b}[8m\"\r\na,1"
  with_tool(() => {
    expect run_command("-c 2", input).stderr
      == "histogram: Took \"depth\\x0a\\x1b[8m\", on line 3, for a heading.\n"
  })
}

test "a heading that's counted as a value is told of" with scenarios {
  years =
    "2023 2022 2023 2023 2025 2025 2022 2024 2021 2022 2024 2024 2026 2023 2025 2024 2023 2023"
  counts = """
    19 valid rows in 6 bins

    bin               count
    [2020.5, 2021.5)      1  #######
    [2021.5, 2022.5)      3  ####################
    [2022.5, 2023.5)      6  ########################################
    [2023.5, 2024.5)      5  ##################################
    [2024.5, 2025.5)      3  ####################
    [2025.5, 2026.5)      1  #######
    """
  with_tool(() => {
    expect_report(
      run_command("--format text -c 2", input: "site,2024\n{labeled("s", years)}"),
      counts,
      guess: `Took "2024", on line 1, for a value.`,
    )
  })
}

test "but not if it's skipped, which is reported already" with scenarios {
  with_tool(() => {
    expect run_command("-c 2 --max 100", input: "site,2024\na,1\n").stderr
      == "histogram: Skipped 1 row beyond the stated limits, on line 1.\n"
  })
}
