// Tests of `datebench verify`. verify_model.tests also compares it with a slow model.
import big
import server/scenarios { CommandResult, run_command }
import ../calendar { Date, DayCount }
import ../eras
import ../main { mark, not_covered, with_tool }

type Digit = Int where 0 <= it <= 9

// A line for each date of a year whose February has 29 days, counting on from first_count.
fn leap_year_answers(year: Int, separator: Str, first_count: Int) -> List<Text> {
  var lines = List<Text>()
  for i, length in [31, 29, 31, 30, 31, 30, 31, 31, 30, 31, 30, 31] {
    for day in 1..=length {
      date = "{year}-{(i + 1).zero_pad(2)}-{day.zero_pad(2)}"
      lines.push("{date}{separator}{first_count + lines.size}")
    }
  }

  lines
}

test "verify accepts right answers in any order, and counts each" with scenarios {
  with_tool(() => {
    lines = "2024-02-29,19782\r\n\n -0044-03-15\t-735525 \n2024-02-29  +19782"
    expect run_command("verify", input: lines)
      == CommandResult { stdout: "Answers: 3. Wrong: 0.\n" }
  })
}

test "a right answer never cancels a wrong one" with scenarios {
  with_tool(() => {
    lines = each("1970-01-01 0\n1970-01-01 1", "1970-01-01 1\n1970-01-01 0")
    expect run_command("verify", input: lines)
      == CommandResult { exit_code: 1, stdout: "1970-01-01: 1 too high\nAnswers: 2. Wrong: 1.\n" }
  })
}

test "a count that's beyond every year is just a wrong answer" with scenarios {
  with_tool(() => {
    lines = "2147483647-12-31 -999999999999999999"
    expect run_command("verify --day-zero -2147483648-01-01", input: lines) == CommandResult {
      exit_code: 1,
      stdout: "2147483647-12-31: 1,000,001,568,704,592,608 too low\nAnswers: 1. Wrong: 1.\n",
    }
  })
}

test "an answer that wrapped around in 64 bits is a finding" with scenarios {
  with_tool(() => {
    lines = """
      1969-12-31 18446744073709551615
      1969-12-30 18446744073709551614
      1970-01-01 0
      1970-01-02 00000000000000000001
      1970-01-03 -9223372036854775808
      1970-01-04 4
      1970-02-30 99999999999999999999
      2147483647-12-31 -99999999999999999999
      """
    expect run_command("verify", input: lines) == CommandResult {
      exit_code: 1,
      stdout: """
        1969-12-30 to 1969-12-31: 18,446,744,073,709,551,616 too high
        1970-01-03: 9,223,372,036,854,775,810 too low
        1970-01-04: 1 too high
        1970-02-30: no such date
        2147483647-12-31: 100,000,000,784,351,576,775 too low
        Answers: 8. Wrong: 6.

        """,
    }
  })
}

test "a count of 21 digits stops verify, though one of 20 doesn't" with scenarios {
  with_tool(() => {
    lines = "1969-12-31 18446744073709551615\n1970-01-02 000000000000000000001\n"
    expect run_command("verify", input: lines)
      == CommandResult { exit_code: 2, stderr: "datebench: line 2: it can't be read\n" }
  })
}

test "any count of up to 20 digits gets its exact error, however the line is padded" (
  zero: DayCount,
  day: DayCount,
  is_negative: Bool,
  digits: [Digit; 20],
  left_out: Digit,
  is_short: Bool,
) with scenarios {
  size = (if is_short { 10 } else { 20 }) - left_out
  count = "{if is_negative { "-" } else { "+" }}{digits[..size].map(digit => "{digit}").join("")}"
  error = (big.Integer.parse_decimal(count) else panic("it's a number")).sub_int(day - zero)
  date = "{eras.to_date(day)}"
  padded_date =
    "{if date.starts_with("-") { "-" } else { "+" }}{"0".repeat(50)}{date.trim_prefix("-")}"
  line = [mark, padded_date, ",", count, "\r\n"].join(" \t")
  finding = "{date}: {error.abs().decimal().with_commas()} too {if error.negative { "low" } else { "high" }}"
  with_tool(() => {
    expect run_command("verify --day-zero {eras.to_date(zero)}", input: line)
      == if error.is_zero() {
        CommandResult { stdout: "Answers: 1. Wrong: 0.\n" }
      } else {
        CommandResult { exit_code: 1, stdout: "{finding}\nAnswers: 1. Wrong: 1.\n" }
      }
  })
}

test "verify shows the earliest 20 findings" with scenarios {
  with_tool(() => {
    counts = [
      -718738, -719103, -719468, -719833, -720198, -720563, -720928, -721294, -721659, -722024,
      -722389, -722755, -723120, -723485, -723850, -724216, -724581, -724946, -725311, -725677,
      -726042, -726407, -726772, -727138, -727503, -727868,
    ]
    lines = List.filled_by(counts.size, i => "{Date(2 - i, 3, 1)} {counts[i]}\n")
    shown = List.filled_by(20, i => "{Date(i - 23, 3, 1)}: 1 too high\n")
    expect run_command("verify", input: lines.join("")) == CommandResult {
      exit_code: 1,
      stdout: shown.join("") + "And 3 more.\nAnswers: 26. Wrong: 23.\n",
    }
  })
}

test "verify prints nothing if a line is bad, or if there are no answers" with scenarios {
  with_tool(() => {
    (lines, message) = each(
      ("1970-01-01 5\n\n1970-01-02\n", "line 3: it can't be read"),
      (
        "1970-01-01 5\n2147483648-01-01 0",
        "line 2: the year has to be from -2147483648 to 2147483647",
      ),
      ("\n \n", "there are no answers on standard input"),
      ("", "there are no answers on standard input"),
    )

    expect run_command(each("verify", "verify 2024 2024"), input: lines)
      == CommandResult { exit_code: 2, stderr: "datebench: {message}\n" }
  })
}

test "verify accepts a whole year backward, with a repeat and a date outside it" with scenarios {
  with_tool(() => {
    lines = leap_year_answers(2000, ",", 730_120).reversed().join("\r\n")
      + "\r\n2000-02-29\t730179\n0001-01-01  1\n"
    expect run_command("verify 2000 2000 --day-zero 0000-12-31", input: lines)
      == CommandResult { stdout: "Answers: 368. Wrong: 0. Missing dates: 0.\n" }
  })
}

test "verify shows where code that takes 1900 for a leap year goes wrong" with scenarios {
  with_tool(() => {
    lines = leap_year_answers(1900, " ", 0).join("\n") + "\n"
    expect run_command("verify 1900 1900 --day-zero 1900-01-01", input: lines) == CommandResult {
      exit_code: 1,
      stdout: """
        1900-02-29: no such date
        1900-03-01 to 1900-12-31: 1 too high
        Answers: 366. Wrong: 307. Missing dates: 0.

        """,
    }
  })
}

test "one missing date is enough for verify to fail" with scenarios {
  with_tool(() => {
    (position, date) = each((0, "2000-01-01"), (59, "2000-02-29"), (365, "2000-12-31"))
    var lines = leap_year_answers(2000, " ", 10_957)
    lines[position] = each("1999-12-31 10956", "2001-01-01 11323", "2000-01-02 10958")
    expect run_command("verify 2000 2000", input: lines.join("\n")) == CommandResult {
      exit_code: 1,
      stdout: "{date}: missing\nAnswers: 366. Wrong: 0. Missing dates: 1.\n",
    }
  })
}

test "dates that come again later don't hide the ones that were answered first" with scenarios {
  with_tool(() => {
    lines = leap_year_answers(2000, " ", 10_957)
    again = lines[100..] + lines[..100] + lines[200..210]
    expect run_command("verify 2000 2000", input: again.join("\n"))
      == CommandResult { stdout: "Answers: 376. Wrong: 0. Missing dates: 0.\n" }
  })
}

test "verify sorts every kind of finding, across all the years that there are" with scenarios {
  with_tool(() => {
    lines = "1970-01-03 2\n1970-01-02 4\n1970-01-01 0\n1970-01-01 3\n1970-01-01 -1000\n"
      + "1970-01-02 4\n1970-01-05 7\n1970-13-01 365\n1970-01-00 -1\n1970-13-01 0\n1970-01-03 5\n"
      + "2147483647-12-31 784351576776\n"
    expect run_command("verify -2147483648 2147483647", input: lines) == CommandResult {
      exit_code: 1,
      stdout: """
        -2147483648-01-01 to 1969-12-31: missing
        1970-01-00: no such date
        1970-01-01: 1,000 too low
        1970-01-01 to 1970-01-03: 3 too high
        1970-01-04: missing
        1970-01-05: 3 too high
        1970-01-06 to 2147483647-12-30: missing
        1970-13-01: no such date
        Answers: 12. Wrong: 9. Missing dates: 1,568,704,592,605.

        """,
    }
  })
}

test "verify refuses years or a day zero that make no sense" with scenarios {
  with_tool(() => {
    options = each("1970", "1971 1970", "0 2147483648", "1 2 3", "--day-zero 1900-02-29")
    result = run_command("verify {options}", input: "1970-01-01 0\n")
    expect result.exit_code == 2 and result.stdout == ""
  })
}

test "a byte-order mark anywhere else is unreadable" with scenarios {
  with_tool(() => {
    (lines, number): (Text, Int) = each(
      ("{mark}{mark}2024-02-29,19782", 1),
      (" {mark}2024-02-29,19782", 1),
      ("2024-02-29,19782{mark}", 1),
      ("\n{mark}2024-02-29,19782", 2),
      ("{mark}2024-02-29 , 19782\n{mark}2024-03-01,19783\n", 2),
    )

    expect run_command("verify", input: lines)
      == CommandResult { exit_code: 2, stderr: "datebench: line {number}: it can't be read\n" }
  })
}

test "an answer is read with every part at its longest" with scenarios {
  with_tool(() => {
    padding = " \t".repeat(50)
    date = "-{"0".repeat(50)}2000000000-01-01"
    line = [mark, date, ",", "-00000000730485719528", "\r\n"].join(padding)
    expect run_command("verify", input: line) == CommandResult { stdout: "Answers: 1. Wrong: 0.\n" }
  })
}

test "one input may separate its dates and counts in every way" with scenarios {
  with_tool(() => {
    padding = " ".repeat(80)
    lines = "1904-01-01,0\n1904-01-02 \t 1\n1904-01-03 ,2\n1904-01-04\t,\t+3\n"
      + "+{"0".repeat(40)}1904-01-05{padding},{padding}00000000000000000004\r\n1903-12-31,-0\n"
    expect run_command("verify --day-zero 1904-01-01", input: lines)
      == CommandResult { exit_code: 1, stdout: "1903-12-31: 1 too high\nAnswers: 6. Wrong: 1.\n" }
  })
}

test "verify accepts a spreadsheet's export" with scenarios {
  with_tool(() => {
    lines = "{mark}2024-02-29,45351\r\n2024-03-01, 45352\r\n1970-01-01 \t, 25569\r\n"
      + "9999-12-31\t2958465\r\n"
    expect run_command("verify --spreadsheet", input: lines)
      == CommandResult { stdout: "Answers: 4. Wrong: 0.\n" }
  })
}

test "verify has the same findings with a spreadsheet's numbers" with scenarios {
  with_tool(() => {
    lines = "2023-01-01,44927\n2023-02-28,43523\n2023-02-29,44986\n2023-03-01,43524\n2023-12-31,0\n"
    expect run_command("verify 2023 2023 --spreadsheet", input: lines) == CommandResult {
      exit_code: 1,
      stdout: """
        2023-01-02 to 2023-02-27: missing
        2023-02-28 to 2023-03-01: 1,462 too low
        2023-02-29: no such date
        2023-03-02 to 2023-12-30: missing
        2023-12-31: 45,291 too low
        Answers: 5. Wrong: 4. Missing dates: 361.

        """,
    }
  })
}

test "verify judges all that's written in the months that --spreadsheet covers" with scenarios {
  with_tool(() => {
    lines = "1900-03-00,60\n1900-03-01,60\n1900-03-02,62\n9999-12-31,2958466\n9999-13-01,2958466\n"
    expect run_command("verify 1901 9999 --spreadsheet", input: lines) == CommandResult {
      exit_code: 1,
      stdout: """
        1900-03-00: no such date
        1900-03-01: 1 too low
        1901-01-01 to 9999-12-30: missing
        9999-12-31: 1 too high
        9999-13-01: no such date
        Answers: 5. Wrong: 4. Missing dates: 2,958,098.

        """,
    }
  })
}

test "verify stops at a date that --spreadsheet doesn't cover" with scenarios {
  with_tool(() => {
    answer = each(
      "1850-06-01,-18109",
      "1899-12-31,1",
      "1899-13-01,2",
      "1900-01-01,1",
      "1900-02-28,60",
      "1900-02-29,60",
      "10000-00-01,45351",
      "10000-01-01,2958466",
    )

    expect run_command("verify --spreadsheet", input: "2024-02-29,45351\n\n{answer}\n")
      == CommandResult { exit_code: 2, stderr: "datebench: line 3: {not_covered}\n" }
  })
}

test "verify refuses years that --spreadsheet doesn't wholly cover" with scenarios {
  with_tool(() => {
    years = each("9999 10000", "1900 1900", "1900 2024", "1899 1901", "-2024 2024")
    line = each("9999-12-31,2958465\n", "2024-02-29,45351\n")
    expect run_command("verify {years} --spreadsheet", input: line) == CommandResult {
      exit_code: 2,
      stderr: "datebench: with --spreadsheet, the years have to be from 1901 to 9999 (see --help)\n",
    }
  })
}
