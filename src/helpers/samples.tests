// Plain values that many tests use.
import calls
import codec
import time { Date }
import ../../share/ages { Age, AgeRange }
import ../../share/brief { Brief, Period, Shoot }
import ../../share/family { Family, Gap, Part }

// A scene starts on Monday 1 March 2027.
pub fn march(day: time.Day) -> Date { Date { year: 2027, month: 3, day } }

pub fn ages(low: Age, high: Age) -> AgeRange { AgeRange { low, high } }

// The parts' ids aren't their positions, so that mixing the two up would show.
pub const grandmother = 30
pub const mother = 10
pub const son = 20
pub const aunt = 40  // She isn't in `iftar`.

pub fn iftar(title: Str = "First iftar") -> Brief {
  Brief {
    shoot: Shoot { title, client: "Nile Ghee", location: "Studio Misr" },
    period: Period { first: march(6), last: march(12) },
    family: Family {
      parts: [
        Part {
          id: grandmother,
          name: "Grandmother",
          gender: :woman,
          ages: ages(60, 85),
          fee: 9_000,
        },
        Part { id: mother, name: "Mother", gender: :woman, ages: ages(38, 60), fee: 7_500 },
        Part { id: son, name: "Son", gender: :man, ages: ages(18, 30) },
      ],
      gaps: [
        Gap { id: 1, older: grandmother, younger: mother, least: 20, most: 25 },
        Gap { id: 2, older: mother, younger: son, least: 22, most: 28 },
      ],
    },
  }
}

// It has one pixel.
pub fn picture() -> calls.Upload<3_000_000> {
  png = "iVBORw0KGgoAAAANSUhEUgAAAAEAAAABCAYAAAAfFcSJAAAADUlEQVR42mNk+M9QDwADhgGAWjR9awAAAABJRU5ErkJggg=="
  calls.Upload {
    client_file_name: "me.png",
    client_content_type: "image/png",
    bytes: codec.from_base64(png) else never,
  }
}
