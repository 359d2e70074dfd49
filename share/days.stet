// Days, as Egyptians write them. The server's refusals and mail use these too.
import time { Date }

const weekdays = ["Mon", "Tue", "Wed", "Thu", "Fri", "Sat", "Sun"]

pub fn weekday(day: Date) -> Str { weekdays[day.weekday() - 1] }

pub fn month(day: Date) -> Str { time.month_names[day.month - 1].first_bytes(3) }

// As in "Mon 8 Mar".
pub fn short(day: Date) -> Text { "{weekday(day)} {day.day} {month(day)}" }

// As in "Mon 8 Mar 2027".
pub fn long(day: Date) -> Text { "{short(day)} {day.year}" }

expect long(Date { year: 2027, month: 3, day: 8 }) == "Mon 8 Mar 2027"
expect short(Date { year: 2028, month: 12, day: 31 }) == "Sun 31 Dec"
