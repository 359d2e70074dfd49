// Days, as Egyptians write them. The server's refusals and mail use these too.
import time { Date, TimeOfDay }

const weekdays = ["Mon", "Tue", "Wed", "Thu", "Fri", "Sat", "Sun"]

pub fn weekday(day: Date) -> Str { weekdays[day.weekday() - 1] }

pub fn month(day: Date) -> Str { time.month_names[day.month - 1].first_bytes(3) }

pub fn day_and_month(day: Date) -> Text { "{day.day} {month(day)}" }

// As in "Mon 8 Mar".
pub fn short(day: Date) -> Text { "{weekday(day)} {day_and_month(day)}" }

// As in "Mon 8 Mar 2027".
pub fn long(day: Date) -> Text { "{short(day)} {day.year}" }

// Names a few days, as in "8 Mar, 9 Mar", and counts more than that.
pub fn summary(days: [Date]) -> Text {
  if days.size > 3 { return "{days.size} days, from {day_and_month(days[0])}" }
  days.map(day_and_month).join(", ")
}

pub fn clock(at: TimeOfDay) -> Text { "{at.hour.zero_pad(2)}:{at.minute.zero_pad(2)}" }

expect summary([8, 9, 11, 20].map(day => Date { year: 2027, month: 3, day }))
  == "4 days, from 8 Mar"

expect long(Date { year: 2027, month: 3, day: 8 }) == "Mon 8 Mar 2027"
expect short(Date { year: 2028, month: 12, day: 31 }) == "Sun 31 Dec"
