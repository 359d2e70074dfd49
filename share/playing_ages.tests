fn range(low: Age, high: Age) -> AgeRange { AgeRange { low, high } }

// The parts are a grandmother, a mother and a daughter.
const generations = [
  Link { older: 0, younger: 1, least: 20, most: 25 },
  Link { older: 1, younger: 2, least: 20, most: 25 },
]

test "gaps that each fit alone may not fit together" {
  // The grandmother needs a mother of 50 or more, and the daughter needs one of 45 or less.
  expect middle([range(75, 80), range(40, 55), range(18, 20)], generations) is none
  expect middle([range(75, 80), range(40, 55), range(18, 25)], generations) == [75, 50, 25]
}

test "each part's span is narrowed by relatives two gaps away" {
  ranges = [range(60, 66), range(18, 99), range(20, 40)]
  expect spans(ranges, generations) == [range(60, 66), range(40, 46), range(20, 26)]
  expect middle(ranges, generations) == [63, 43, 23]
}

test "an age jumps over the years that nobody can play" {
  choices: List<List<AgeRange>> = [[range(60, 80)], [range(30, 32), range(48, 50)], [range(18, 30)]]
  expect youngest(choices, generations) == [68, 48, 23]
}

test "gaps that go round in a circle have no ages" {
  circle = generations[..] + [Link { older: 2, younger: 0, least: 1, most: 81 }]
  expect spans([range(18, 99); 3], circle) is none
}

type Few = Int where 0 <= it <= 5
type Position = Int where 0 <= it <= 2

test "the spans are those of every three ages that fit" (
  drawn_ranges: [(Few, Few); 3],
  drawn_links: List<(Position, Position, Few, Few)>,
) {
  ranges = drawn_ranges.map(((start, width)) => range(30 + start, 30 + start + width))
  links = drawn_links[..min(3, drawn_links.size)].map(((older, younger, start, width)) => Link {
    older,
    younger,
    least: start - 3,
    most: start - 3 + width,
  })

  var fitting = List<List<Age>>()
  for a in ranges[0].low..=ranges[0].high {
    for b in ranges[1].low..=ranges[1].high {
      for c in ranges[2].low..=ranges[2].high {
        tried: List<Age> = [a, b, c]
        if links.all(it => it.least <= tried[it.older] - tried[it.younger] <= it.most) {
          fitting.push(tried)
        }
      }
    }
  }

  expect (middle(ranges, links) is none) == fitting.is_empty()
  if middle(ranges, links) is some(chosen) { expect fitting.has(chosen) }
  for i, span in spans(ranges, links) else [] {
    expect fitting.map(it => it[i]).min() == span.low
    expect fitting.map(it => it[i]).max() == span.high
  }
}
