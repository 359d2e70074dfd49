// Ages, as a part asks for them and as an actor can play them.

pub const youngest_age = 18
pub const oldest_age = 99

pub type Age = Int where youngest_age <= it <= oldest_age, "Enter an age from 18 to 99."

// Both ends are included.
pub data AgeRange { low: Age, high: Age }
  where low <= high, "The youngest age can't be above the oldest."

pub fn AgeRange.has(self, age: Int) -> Bool { @low <= age <= @high }

pub fn AgeRange.overlap(self, other: AgeRange) -> AgeRange? {
  (low, high) = (max(@low, other.low), min(@high, other.high))
  if low <= high { AgeRange { low, high } } else { none }
}

pub fn AgeRange.label(self) -> Text {
  if @low == @high { "{@low}" } else { "{@low}–{@high}" }
}

expect AgeRange { low: 30, high: 42 }.label() == "30–42"
expect AgeRange { low: 30, high: 30 }.label() == "30"
