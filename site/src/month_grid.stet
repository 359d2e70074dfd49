// A calendar, whose caller draws each day.
import time { Date }
import ../../share/days
import ./ramadan

// The Egyptian week begins on Saturday.
const weekdays = ["Sat", "Sun", "Mon", "Tue", "Wed", "Thu", "Fri"]

fn column_of(day: Date) -> Int { (day.weekday() + 1) % 7 + 1 }

// Shows the days from `first` to `last`, which are in one month.
pub view MonthGrid(first: Date, last: Date, cell: view(Date)) {
  <div class="month-grid">
    for name in weekdays { <span class="weekday" aria-hidden="true">{name}</span> }
    for day in first.through(last) key day.day_number() {
      <div class="cell" style.grid-column="{column_of(day)}">
        cell(day)
        if ramadan.includes(day) { <span class="crescent"></span> }
      </div>
    }
  </div>
}

pub fn month_title(month: time.YearMonth) -> Text {
  "{time.month_names[month.month - 1]} {month.year}"
}

pub view RamadanKey() {
  <li><span class="crescent"></span>"Ramadan (expected)"</li>
}

test "Saturday is the first column, and Friday the last" {
  day = Date { year: 2027, month: 3, day: each(1..=7) }
  expect weekdays[column_of(day) - 1] == days.weekday(day)
}
