// The agency's calendar. A day begins and ends in Cairo, wherever the server or the user is.
import time { Date }
import tzdata

pub fn today(now: Moment) -> Date {
  zone = tzdata.load("Africa/Cairo") else panic("the tz database has Cairo")
  zone.to_local(now).date
}

// The last day that an actor can be free on, or that a shoot can be planned for.
pub fn horizon(now: Moment) -> Date {
  today(now).plus_months(12) else panic("the year is below 9999")
}

test "Cairo is two hours ahead of UTC in winter, and three in summer" {
  (utc, in_cairo) = each(
    ("2027-03-01T21:59:00Z", "2027-03-01"),
    ("2027-03-01T22:00:00Z", "2027-03-02"),
    ("2027-07-01T21:00:00Z", "2027-07-02"),
  )
  expect "{today(time.parse(utc) else never)}" == in_cairo
}
