// The convert command, which prints each date or count that it reads with the other beside it.
import ./calendar { DayCount }
import ./eras
import ./input
import ./notation { Problem, answer_text, parse_answer, parse_count, parse_date, parse_real_date }
import ./verify

// `zero` is the day that's counted as 0.
pub fn converted(line: [u8], zero: DayCount) -> Text fails Problem {
  // The result reads back as a right answer, for the count or the date that was given.
  claim if succeeds { verify.is_right(parse_answer(result), zero) }
  claim if succeeds {
    if parse_count(line) is some(count) {
      parse_answer(result).count == count
    } else {
      parse_answer(result).date == parse_date(line)
    }
  }

  if parse_count(line) is some(count) {
    day = DayCount.of(zero + count) else fail Problem.beyond_limits
    return answer_text(eras.to_date(day), count)
  }

  date = parse_real_date(line)
  answer_text(date, eras.to_days(date) - zero)
}

pub fn convert(zero: DayCount) {
  claim before Console.print(text) { verify.is_right(parse_answer(text), zero) }

  var lines = input.Lines()
  while lines.next() is some(line) {
    text = converted(line, zero) catch problem { fail lines.error(problem) }
    Console.print(text)
  }
}
