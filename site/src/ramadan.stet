// When Ramadan is expected. This is the arithmetical Islamic calendar, which can be a day away from
// the sighting of the moon, so it's only used to mark calendars.
import time { Date }

// The first day of the year 1, counted from 1970-01-01.
const epoch = -492_148

// The eight months before Ramadan have 30 and 29 days in turn.
const days_before_ramadan = 236

pub fn includes(day: Date) -> Bool {
  elapsed = day.day_number() - epoch

  // Thirty years have 10,631 days, since eleven of them have 355 and the rest have 354.
  year = (30 * elapsed + 10_646).floor_div(10_631)
  start = 354 * (year - 1) + (11 * year + 3).floor_div(30) + days_before_ramadan
  start <= elapsed < start + 30
}

test "Ramadan has thirty days, and begins when the almanacs say" {
  first = Date.parse(each("2025-03-01", "2026-02-18", "2027-02-08", "2028-01-28")) else never
  offset = each(-1, 0, 29, 30)
  expect includes(first.plus_days(offset) else never) == (0 <= offset < 30)
}
