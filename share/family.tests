fn part(id: Int) -> Part {
  Part { id, name: "Cousin {id}", gender: none, ages: AgeRange { low: 20, high: 40 } }
}

test "no two parts share an id or a name" {
  expect are_distinct([part(1), part(2)])
  expect not are_distinct([part(1), each(Part { ..part(2), id: 1 }, Part { ..part(1), id: 2 })])
}

test "a gap's link has its parts' positions" {
  gap = Gap { id: 1, older: 9, younger: 4, least: -2, most: 3 }
  expect Family { parts: [part(4), part(9)], gaps: [gap] }.links()
    == [Link { older: 1, younger: 0, least: -2, most: 3 }]
}
