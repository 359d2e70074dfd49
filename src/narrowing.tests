import ../share/ages { Age }
import ./matching { Player }

fn player(actor: Size, low: Age, high: Age) -> Player {
  Player { actor, ages: AgeRange { low, high } }
}

// A father is 25 to 30 years older than his son.
const links = [Link { older: 0, younger: 1, least: 25, most: 30 }]

const day = Day {
  date: Date { year: 2027, month: 3, day: 8 },
  pools: [[player(0, 44, 50), player(1, 58, 66)], [player(2, 18, 22), player(3, 30, 40)]],
}

test "a pick rules out those whom it leaves no ages for" {
  (father, son) = (each(0, 1), each(2, 3))
  expect is_possible(day, links, [father, none]) and is_possible(day, links, [none, son])
  expect is_possible(day, links, [father, son]) == (son - father == 2)
}

test "a pick who isn't in that day's pool rules the day out" {
  expect not is_possible(day, links, [7, none])
}

test "the ages that are offered are in the middle of what fits" {
  expect cast_to_offer(day, links, [0, 2])
    == [Role { actor: 0, age: 47 }, Role { actor: 2, age: 20 }]
  expect cast_to_offer(day, links, [0, 3]) is none
}
