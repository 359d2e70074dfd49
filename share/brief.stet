// All that a director writes down about a commercial before casting it.
import time { Date, TimeOfDay }
import ./family { Family }

pub type Title = Text
  where not it.is_blank() and it.char_count() <= 80, "Enter a title of up to 80 characters."

pub type Line = Text where it.char_count() <= 120, "Keep this to 120 characters."
pub type Notes = Text where it.char_count() <= 1_000, "Keep the notes to 1,000 characters."

// The actors who get offers see all of this.
pub data Shoot {
  title: Title,
  client: Line = "",
  location: Line = "",
  call_time: TimeOfDay? = none,
  notes: Notes = "",
}

// The days that the shoot could be on. Each one is searched, which is the reason for the limit.
pub data Period { first: Date, last: Date }
  where first <= last, "The last day can't be before the first.",
    time.days_between(first, last) < 62, "Choose a period of up to 62 days."

pub fn Period.has(self, day: Date) -> Bool { @first <= day <= @last }

pub fn Period.days_from(self, today: Date) -> List<Date> {
  claim every day: Date { result.has(day) == (@first <= day <= @last and day >= today) }

  max(@first, today).through(@last)
}

pub data Brief { shoot: Shoot, period: Period, family: Family }
