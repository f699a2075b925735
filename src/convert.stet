// The convert command, which prints each date or count that it reads with the other beside it.
import ./calendar { DayCount }
import ./eras
import ./input
import ./notation { Problem, WrittenDate, answer_text, parse_answer, parse_count, parse_date }
import ./numbering { Numbering }
import ./verify

pub fn converted(line: [u8], numbering: Numbering) -> Text fails Problem {
  // The result reads back as a right answer, for the count or the date that was given.
  claim if succeeds { verify.is_right(parse_answer(result), numbering) }
  claim if succeeds { numbering.covers(parse_answer(result).date) }
  claim if succeeds {
    if parse_count(line) is some(count) {
      parse_answer(result).count == count
    } else {
      parse_answer(result).date == parse_date(line)
    }
  }

  // Each of a spreadsheet's numbers from 1900-03-01 on is converted, and no other count is.
  claim if numbering is :spreadsheet and parse_count(line) is some(count) {
    succeeds == (61 <= count <= 2_958_465)
  }

  if parse_count(line) is some(count) {
    day = DayCount.of(numbering.zero() + count) else fail numbering.out_of_range()
    date = eras.to_date(day)
    if not numbering.covers(WrittenDate.of(date)) { fail numbering.out_of_range() }
    return answer_text(date, Int(count))
  }

  written = parse_date(line)
  if not numbering.covers(written) { fail numbering.out_of_range() }
  date = written.real() else fail Problem.no_such_date
  answer_text(date, eras.to_days(date) - numbering.zero())
}

pub fn convert(numbering: Numbering) {
  claim before Console.print(text) {
    verify.is_right(parse_answer(text), numbering) and numbering.covers(parse_answer(text).date)
  }

  var lines = input.Lines()
  while lines.next() is some(line) {
    text = converted(line, numbering) catch problem { fail lines.error(problem) }
    Console.print(text)
  }
}
