// How `convert` and `verify` number the days, and which dates have a number.
import ./calendar { Date, DayCount, Years }
import ./counting { count_of }
import ./notation { Problem, WrittenDate }
import ./spreadsheet

pub type Numbering = from(zero: DayCount) | spreadsheet

// The day that counts are measured from.
pub fn Numbering.zero(self) -> DayCount {
  match self {
    :from(zero) => zero
    :spreadsheet => spreadsheet.zero
  }
}

// The date needn't exist.
pub fn Numbering.covers(self, date: WrittenDate) -> Bool {
  match self {
    :from(_) => true
    :spreadsheet => spreadsheet.covers(date.year, date.month)
  }
}

pub fn Numbering.covers_years(self, years: Years) -> Bool {
  @covers(WrittenDate.of(Date(years.first, 1, 1)))
    and @covers(WrittenDate.of(Date(years.last, 12, 31)))
}

// What's wrong with a date or a count that isn't covered.
pub fn Numbering.out_of_range(self) -> Problem {
  match self {
    :from(_) => :beyond_limits
    :spreadsheet => :beyond_spreadsheet
  }
}

// Whether this is the date's count. For a spreadsheet, it counts as Excel does, and not as the code
// above does.
pub spec fn Numbering.gives(self, date: Date, count: Int) -> Bool {
  match self {
    :from(zero) => count == count_of(date) - zero
    :spreadsheet => {
      false_leap_days = if date.year == 1900 and date.month <= 2 { 0 } else { 1 }
      1900 <= date.year <= 9999
        and count == 1 + count_of(date) - count_of(Date(1900, 1, 1)) + false_leap_days
    }
  }
}

pub proof fn spreadsheet_has_excels_numbers() {
  claim Numbering.spreadsheet.gives(Date(1900, 1, 1), 1)
  claim Numbering.spreadsheet.gives(Date(2024, 2, 29), 45_351)
  claim Numbering.spreadsheet.gives(Date(9999, 12, 31), 2_958_465)
}

// The dates that are covered are Excel's, from just after its false leap day.
pub proof fn spreadsheet_covers_61_to_the_last(date: Date) {
  claim Numbering.spreadsheet.covers(WrittenDate.of(date))
    == any count in 61..=2_958_465 { Numbering.spreadsheet.gives(date, count) }

  spec count_given = count_of(date) - spreadsheet.zero
  prove if Numbering.spreadsheet.covers(WrittenDate.of(date)) {
    61 <= count_given <= 2_958_465 and Numbering.spreadsheet.gives(date, count_given)
  }
}

// Subtracting two counts gives the true number of days between their dates.
pub proof fn no_day_is_gained_or_lost(numbering: Numbering, a: Date, b: Date, m: Int, n: Int) {
  require numbering.covers(WrittenDate.of(a)), numbering.gives(a, m)
  require numbering.covers(WrittenDate.of(b)), numbering.gives(b, n)
  claim n - m == count_of(b) - count_of(a)
}
