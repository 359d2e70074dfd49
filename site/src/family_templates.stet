// Families that a new casting can start from.
import ../../share/ages { Age, AgeRange }
import ../../share/family { Family, Gap, Part, PartName }
import ../../share/playing_ages { Years }
import ../../share/profile { Gender }

pub table Template     | label: Str {
  three_generations    | "Three generations"
  newlyweds            | "Newlyweds and her parents"
  mother_and_daughters | "A mother and two daughters"
}

pub fn Template.family(self) -> Family {
  match self {
    :three_generations => Family {
      parts: [
        part(1, "Grandmother", :woman, 62, 85),
        part(2, "Father", :man, 42, 62),
        part(3, "Mother", :woman, 40, 58),
        part(4, "Son", :man, 18, 32),
        part(5, "Daughter", :woman, 18, 30),
      ],
      gaps: [gap(1, 2, 20, 30), gap(2, 3, 0, 8), gap(3, 4, 21, 30), gap(4, 5, 1, 6)],
    }
    :newlyweds => Family {
      parts: [
        part(1, "Her father", :man, 50, 72),
        part(2, "Her mother", :woman, 45, 65),
        part(3, "Bride", :woman, 22, 34),
        part(4, "Groom", :man, 24, 38),
      ],
      gaps: [gap(1, 2, 0, 10), gap(2, 3, 21, 34), gap(4, 3, 0, 6)],
    }
    :mother_and_daughters => Family {
      parts: [
        part(1, "Mother", :woman, 45, 70),
        part(2, "Elder daughter", :woman, 22, 42),
        part(3, "Younger daughter", :woman, 18, 38),
      ],
      gaps: [gap(1, 2, 20, 32), gap(2, 3, 2, 8)],
    }
  }
}

fn part(id: Int, name: PartName, gender: Gender, low: Age, high: Age) -> Part {
  Part { id, name, gender, ages: AgeRange { low, high } }
}

fn gap(older: Int, younger: Int, least: Years, most: Years) -> Gap {
  Gap { id: 10 * older + younger, older, younger, least, most }
}

test "every template has ages that fit it" {
  expect Template.all.all(template => template.family().spans() is not none)
}
