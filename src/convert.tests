import ./calendar { max_day_count, min_day_count }
import ./known_dates { known }

test "known dates and their counts give the same line" {
  (date, count) = each(known)
  expect converted(each("{date}", "{count}"), :from(0)) == "{date} {count}"
}

test "the limits are on the year, wherever day zero is" {
  expect converted("1568704592609", :from(min_day_count)) == "2147483647-12-31 1568704592609"
  expect converted("-2147483648-01-01", :from(max_day_count)) == "-2147483648-01-01 -1568704592609"
  expect converted(each("-1", "1568704592610"), :from(min_day_count)) fails :beyond_limits
  expect converted(each("1", "-1568704592610"), :from(max_day_count)) fails :beyond_limits
  expect converted(each("", "-") + "9".repeat(each(18, 19, 20)), :from(0)) fails :beyond_limits
}

test "a spreadsheet's dates and numbers give the same line" {
  (date, count) = each(
    ("1900-03-01", "61"),
    ("1900-12-31", "366"),
    ("1901-01-01", "367"),
    ("1904-01-01", "1462"),
    ("2024-02-29", "45351"),
    ("9999-12-31", "2958465"),
  )

  expect converted(each(date, count), :spreadsheet) == "{date} {count}"
}

test "a spreadsheet's numbers stop at Excel's false leap day, and at its last date" {
  date = each("-2024-06-01", "1899-12-31", "1900-01-01", "1900-02-28", "1900-02-29", "10000-01-01")
  expect converted(date, :spreadsheet) fails :beyond_spreadsheet
  count = each("-1", "0", "1", "59", "60", "2958466", "999999999999999999", "-999999999999999999")
  expect converted(count, :spreadsheet) fails :beyond_spreadsheet
  expect converted("18446744073709596967", :spreadsheet) fails :beyond_spreadsheet  // 2^64 + 45351
  expect converted("2023-02-29", :spreadsheet) fails :no_such_date
}
