// What an actor tells the directors about themselves.
import ./ages { AgeRange }

pub table Gender | label: Str {
  woman          | "Woman"
  man            | "Man"
}

pub type Phone = Text where it.char_count() <= 30, "Enter a number of up to 30 characters."
pub type About = Text where it.char_count() <= 300, "Keep this to 300 characters."

pub data Profile { gender: Gender, ages: AgeRange, phone: Phone = "", about: About = "" }
