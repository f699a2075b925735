// How dates and counts are written in the lines that `convert` and `verify` read.
import ./calendar { Date, Day, Month, Year, date_text, days_in_month }
import ./spreadsheet

pub const blanks = ascii_set(" \t")
const separators = ascii_set(", \t")

const min_year_digits = 4
pub const max_count_digits = 20

type TwoDigits = Int where 0 <= it <= 99
pub type Count = i128 where -99_999_999_999_999_999_999 <= it <= 99_999_999_999_999_999_999

// A date as someone wrote it, which may not exist.
pub data WrittenDate { year: Year, month: TwoDigits, day: TwoDigits }

pub WrittenDate is Shown {
  fn text(self) -> Text { date_text(@year, @month, @day) }
}

pub fn WrittenDate.of(date: Date) -> WrittenDate {
  WrittenDate { year: date.year, month: date.month, day: date.day }
}

// Returns none if there's no such date.
pub fn WrittenDate.real(self) -> Date? {
  month = try Month.of(@month)
  day = try Day.of(@day)
  if day <= days_in_month(@year, month) { Date(@year, month, day) } else { none }
}

// Why a line stops the command.
pub table Problem    | message: Str {
  unreadable         | "it can't be read"
  beyond_limits      | "the year has to be from -2147483648 to 2147483647"
  beyond_spreadsheet | spreadsheet.dates_message
  no_such_date       | "no such date"
}

// How many digits follow the optional sign. It's 0 if anything else does.
fn digit_count(text: [u8]) -> Int {
  digits = if text.first() is some('+' | '-') { text[1..] } else { text }
  if digits.all(byte => byte.is_digit()) { digits.size } else { 0 }
}

pub fn parse_count(text: [u8]) -> Count? {
  // A count is never read as some other number, however large it is.
  claim if result is some(count) { parsed_int(text) == count }

  if not (1 <= digit_count(text) <= max_count_digits) { return none }

  // Nearly every count fits in an Int, which is quicker to read.
  if text.to_int() is some(small) { return Count(small) }
  Count.of(i128.parse(try text.utf8()) catch _ { return none })
}

fn parse_two_digits(text: [u8]) -> TwoDigits? { TwoDigits.of(try text.parse_digits(10)) }

pub fn parse_date(text: [u8]) -> WrittenDate fails Problem {
  year_size = text.size - "-MM-DD".size
  if year_size < 0 or text[year_size] != '-' or text[year_size + 3] != '-' {
    fail Problem.unreadable
  }

  month = parse_two_digits(text[year_size + 1..year_size + 3]) else fail Problem.unreadable
  day = parse_two_digits(text[year_size + 4..]) else fail Problem.unreadable
  if digit_count(text[..year_size]) < min_year_digits { fail Problem.unreadable }
  number = text[..year_size].to_int() else fail Problem.beyond_limits
  year = Year.of(number) else fail Problem.beyond_limits
  WrittenDate { year, month, day }
}

pub fn parse_real_date(text: [u8]) -> Date fails Problem {
  parse_date(text).real() else fail Problem.no_such_date
}

pub data Answer { date: WrittenDate, count: Count }

// What may stand between a date and its count: spaces and tabs, one comma, or both.
spec fn is_gap(text: [u8]) -> Bool {
  text.size > 0 and every byte in text { byte is ' ' | '\t' | ',' } and every i in 0..text.size {
    every j in 0..i { not (text[i] == ',' and text[j] == ',') }
  }
}

pub fn parse_answer(line: [u8]) -> Answer fails Problem {
  // Any line that's a date, a gap and a count is read as that date and that count.
  claim every gap_start in 0..=line.size {
    every gap_end in gap_start..=line.size {
      if is_gap(line[gap_start..gap_end])
          and parse_date(line[..gap_start]) succeeds
          and parse_count(line[gap_end..]) is some(given) {
        succeeds and result == Answer { date: parse_date(line[..gap_start]), count: given }
      }
    }
  }

  // No other line is read.
  claim if succeeds {
    any gap_start in 0..=line.size {
      any gap_end in gap_start..=line.size {
        is_gap(line[gap_start..gap_end])
          and parse_date(line[..gap_start]) succeeds
          and parse_count(line[gap_end..]) is not none
      }
    }
  }

  date_end = line.find_in(separators) else fail Problem.unreadable
  var count_start = line.skip(date_end, blanks)
  if line.get(count_start) is some(',') { count_start = line.skip(count_start + 1, blanks) }
  count = parse_count(line[count_start..]) else fail Problem.unreadable
  Answer { date: parse_date(line[..date_end]), count }
}

// The line that `convert` prints.
pub fn answer_text(date: Date, count: Int) -> Text {
  claim parse_answer(result) == Answer { date: WrittenDate.of(date), count }

  (date_part, count_part) = ("{date}", "{count}")
  proof date_reads_back(date, date_part)
  proof count_reads_back(count, count_part)
  line = "{date_part} {count_part}"
  prove line.bytes.find_in(separators) == date_part.size
  prove line.bytes.skip(date_part.size, blanks) == date_part.size + 1
  line
}

spec fn has_no_separator(text: [u8]) -> Bool {
  every byte in text { not separators.has(byte) }
}

proof fn count_reads_back(count: Int, text: [u8]) {
  require text == signed_decimal(count), Int.min_value() <= count <= Int.max_value()
  claim parse_count(text) == count and text.size > 0 and has_no_separator(text)
}

proof fn date_reads_back(date: Date, text: [u8]) {
  require text == date_text(date.year, date.month, date.day).bytes
  claim parse_date(text) == WrittenDate.of(date) and has_no_separator(text)

  number_reads_back(date.year.abs(), 4)
  number_reads_back(date.month, 2)
  number_reads_back(date.day, 2)
  spec year = zero_padded(date.year.abs(), 4)
  spec year_size = text.size - 6
  prove text[year_size + 1..year_size + 3] == zero_padded(date.month, 2)
  prove text[year_size + 4..] == zero_padded(date.day, 2)
  prove text[Int(date.year < 0)..year_size] == year
  prove parsed_int(text[..year_size]) == date.year
}
