// Day counts that come from outside this program, for every method's tests.
import ./calendar { Date, DayCount }

pub const known: List<(Date, DayCount)> = [
  (Date(1970, 1, 1), 0),
  (Date(1969, 12, 31), -1),
  (Date(1900, 2, 28), -25_509),
  (Date(1900, 3, 1), -25_508),
  (Date(2000, 2, 29), 11_016),
  (Date(2000, 3, 1), 11_017),
  (Date(2038, 1, 19), 24_855),     // The last day of a signed 32-bit Unix time.
  (Date(1858, 11, 17), -40_587),   // Modified Julian day 0.
  (Date(1582, 10, 15), -141_427),  // The first day of the Gregorian reform.
  (Date(9999, 12, 31), 2_932_896),
  (Date(1, 1, 1), -719_162),
  (Date(0, 12, 31), -719_163),
  (Date(0, 2, 29), -719_469),
  (Date(-1, 12, 31), -719_529),
  (Date(-4713, 11, 24), -2_440_588),      // Julian day 0.
  (Date(-271_821, 4, 20), -100_000_000),  // The two ends of JavaScript's Date.
  (Date(275_760, 9, 13), 100_000_000),
]
