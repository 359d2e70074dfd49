fn player(actor: Size, low: Age, high: Age) -> Player {
  Player { actor, ages: AgeRange { low, high } }
}

test "the only actor who can play the mother isn't used up on her sister" {
  pools: List<Pool> = [[player(0, 40, 50), player(1, 48, 50)], [player(0, 40, 50)]]
  sisters = Link { older: 0, younger: 1, least: 0, most: 2 }
  expect find_family(pools, [sisters]) == [Role { actor: 1, age: 48 }, Role { actor: 0, age: 46 }]
}

test "five of one age aren't found among four of each age, and that doesn't take long" {
  pool = List.filled_by(4 * 82, actor => player(actor, 18 + actor / 4, 18 + actor / 4))
  same_age = List.filled_by(4, i => Link { older: i, younger: i + 1, least: 0, most: 0 })
  expect find_family(List.filled(5, pool), same_age) is none
}

test "an actor whom two parts want is left to the one that can use them" {
  // Only one actor can be 20, so the twins are 30, and then the first part can't have actor 1.
  twins = [player(0, 20, 20), player(1, 30, 30), player(2, 30, 30)]
  pools: List<Pool> = [[player(1, 30, 30), player(3, 35, 35)], twins, twins]
  cast = find_family(pools, [Link { older: 1, younger: 2, least: 0, most: 0 }]) else never
  expect cast.map(role => role.age) == [35, 30, 30]
  expect cast.map(role => role.actor).sorted() == [1, 2, 3]
}

type Few = Int where 0 <= it <= 3

// Tries every actor at every age, for each part in turn.
fn can_complete(cast: List<Role>, pools: [Pool], links: [Link]) -> Bool {
  if cast.size == pools.size {
    return links.all(it => it.least <= cast[it.older].age - cast[it.younger].age <= it.most)
  }

  for next in pools[cast.size].filter(it => cast.all(role => role.actor != it.actor)) {
    for age in next.ages.low..=next.ages.high {
      if can_complete(cast + [Role { actor: next.actor, age }], pools, links) { return true }
    }
  }

  false
}

test "a family is found just when trying everything finds one" (
  drawn_pools: [[(Few, Few, Bool); 3]; 4],
  drawn_links: [(Few, Few); 3],
) {
  pools = drawn_pools.map(pool => pool.map(((actor, start, is_wide)) => {
    player(actor, 30 + start, if is_wide { 33 + start } else { 30 + start })
  }))

  links = List.filled_by(3, i => Link {
    older: i + 1,
    younger: i / 2,
    least: drawn_links[i].0 - 2,
    most: drawn_links[i].0 - 2 + drawn_links[i].1,
  })

  expect (find_family(pools, links) is not none) == can_complete([], pools, links)
}
