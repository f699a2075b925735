// Counts off the calendar by whole eras from 1970, and then by years and months. The timed dates
// and their counts come from here and from no method, so that a method's mistake can't be blamed on
// the others.
import ./calendar {
  Date, Month, Year, days_in_era, days_in_month, days_in_year, epoch_year, is_leap,
}
import ./counting { count_of, days_before_month, new_year_count, year_length }
import ./packed { ShortCount }

// The day count of this year's January 1.
pub fn first_count(year: Year) -> Int {
  claim result == new_year_count(year)

  eras = (year - epoch_year).floor_div(400)
  var count = eras * days_in_era
  for passed in epoch_year + 400 * eras..year {
    proof year_length(passed)
    count += days_in_year(passed)
  }

  count
}

pub fn date_of(count: ShortCount) -> Date {
  claim count_of(result) == count and packed.min_year <= result.year <= packed.max_year

  var year = epoch_year + 400 * Int(count).floor_div(days_in_era)
  var days_left = Int(count).floor_mod(days_in_era)
  while days_left >= days_in_year(year) {
    // days_left is always measured from the January 1 that the tally has reached.
    invariant 0 <= days_left == count - new_year_count(year)

    proof year_length(year)
    days_left -= days_in_year(year)
    year += 1
  }

  var month: Month = 1
  while days_left >= days_in_month(year, month) {
    days_left -= days_in_month(year, month)
    month += 1
  }

  Date(year, month, days_left + 1)
}
