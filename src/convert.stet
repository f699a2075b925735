// The convert command, which prints each date or count that it reads with the other beside it.
import ./calendar { DayCount }
import ./eras
import ./input
import ./notation { Problem, parse_count, parse_real_date }

// `zero` is the day that's counted as 0.
pub fn converted(line: [u8], zero: DayCount) -> Text fails Problem {
  if parse_count(line) is some(count) {
    day = DayCount.of(zero + count) else fail Problem.beyond_limits
    return "{eras.to_date(day)} {count}"
  }

  date = parse_real_date(line)
  "{date} {eras.to_days(date) - zero}"
}

pub fn convert(zero: DayCount) {
  var lines = input.Lines()
  while lines.next() is some(line) {
    text = converted(line, zero) catch problem { fail lines.error(problem) }
    Console.print(text)
  }
}
