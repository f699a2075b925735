import ./calendar { DayCount, max_year, min_year }
import ./eras

test "a date has an optional sign, and a year of four or more digits" {
  expect parse_real_date("2024-02-29") == Date(2024, 2, 29)
  expect parse_real_date("-0044-03-15") == Date(-44, 3, 15)
  expect parse_real_date("+010000-01-01") == Date(10_000, 1, 1)
  expect parse_real_date("-0000-02-29") == Date(0, 2, 29)
  expect parse_real_date("0".repeat(40) + "1-01-01") == Date(1, 1, 1)
  expect parse_real_date("-2147483648-01-01") == Date(min_year, 1, 1)
  expect parse_real_date("2147483647-12-31") == Date(max_year, 12, 31)
}

test "anything else isn't a date" {
  expect parse_date(
    each("", "-01-01", "999-01-01", "-044-03-15", "+-2024-01-01", "2_024-01-01")
  ) fails :unreadable
  expect parse_date(
    each("2024-1-01", "2024-01-1", "2024-01-001", "2024-+1-01", "2024-01--1")
  ) fails :unreadable
  expect parse_date(
    each("2024/01-01", "2024-01/01", "2024 -01-01", "2024-01-01T", "20240101")
  ) fails :unreadable
}

test "a year beyond the limits is refused, even in a date that doesn't exist" {
  year = each("2147483648", "-2147483649", "18446744073709553640")
  expect parse_date(year + each("-01-01", "-13-00")) fails :beyond_limits
}

test "a date that doesn't exist can be read and printed" {
  text = each("1900-02-29", "-0100-02-29", "2024-04-31", "2024-13-01", "2024-00-01", "2024-01-00")
  expect "{parse_date(text)}" == text
  expect parse_real_date(text) fails :no_such_date
}

test "a count has an optional sign, and up to 20 digits" {
  expect parse_count(each("0", "+0", "-0", "0".repeat(20)[..])) == 0
  expect parse_count("+" + "9".repeat(20)) == 99_999_999_999_999_999_999
  expect parse_count("-" + "9".repeat(20)) == -99_999_999_999_999_999_999
  expect parse_count(each("", "+", "-") + "0".repeat(21)) is none
  expect parse_count("9".repeat(19) + each("x", ".", "_")) is none
  expect parse_count(each("", "+", "-", "--1", "1.0", "1,000", "1_000", "1e3", "0x1", "1 1"))
    is none
}

test "every date that's printed reads back" (day: DayCount) {
  expect parse_real_date("{eras.to_date(day)}") == eras.to_date(day)
}

test "an answer's date and count are separated by blanks, by one comma, or by both" {
  expect parse_answer("1900-02-29" + each(",", " ", "\t", " \t ", ", ", " ,", " \t,\t ") + "-5")
    == Answer { date: WrittenDate { year: 1900, month: 2, day: 29 }, count: -5 }
  expect parse_answer("1900-02-29" + each("", ",,", ", ,", " ,, ", ";") + "-5") fails :unreadable
  expect parse_answer(
    each("1970-01-01", "1970-01-01,", "0 1970-01-01", "1970-01-01 0 0", ",0")
  ) fails :unreadable
  expect parse_answer("1970-01-01" + each(" ", " ,", " , ", ", 0,", " 0 , 0")) fails :unreadable
}
