import ./calendar { max_day_count, min_day_count }
import ./known_dates { known }

test "known dates and their counts give the same line" {
  (date, count) = each(known)
  expect converted(each("{date}", "{count}"), 0) == "{date} {count}"
}

test "the limits are on the year, wherever day zero is" {
  expect converted("1568704592609", min_day_count) == "2147483647-12-31 1568704592609"
  expect converted("-2147483648-01-01", max_day_count) == "-2147483648-01-01 -1568704592609"
  expect converted(each("-1", "1568704592610"), min_day_count) fails :beyond_limits
  expect converted(each("1", "-1568704592610"), max_day_count) fails :beyond_limits
  expect converted(each("", "-") + "9".repeat(18), 0) fails :beyond_limits
}
