// The search for a family among the actors who are free on one day.
import ../share/ages { Age, AgeRange, oldest_age, youngest_age }
import ../share/playing_ages { Link, are_within, fit_some, keep_gaps }

// An actor who could take a part, and the ages that suit both them and the part.
pub data Player { actor: Size, ages: AgeRange }

// Everyone who could take one part. An actor may be in several parts' pools.
pub type Pool = List<Player>

pub data Role { actor: Size, age: Age }

pub spec fn is_in(role: Role, pool: [Player]) -> Bool {
  any player in pool {
    player.actor == role.actor and player.ages.low <= role.age <= player.ages.high
  }
}

// Each part has an actor from its pool, nobody has two parts, and all the gaps hold.
pub spec fn is_family(cast: [Role], pools: [Pool], links: [Link]) -> Bool {
  cast.size == pools.size
    and (every i in 0..cast.size { is_in(cast[i], pools[i]) })
    and (every i in 0..cast.size {
      every j in 0..i { cast[i].actor != cast[j].actor }
    })
    and keep_gaps(cast.map(role => role.age), links)
}

// Gives a family, or none if there isn't any. Trying actors in turn would take far too long, so
// this finds ages that someone in each pool can play, and then seats those actors. It only has to
// try two ways when the same actor is wanted for two parts.
pub fn find_family(pools: [Pool], links: [Link]) -> List<Role>? {
  require are_within(links, pools.size)
  claim if result is some(cast) { is_family(cast, pools, links) }
  claim every other: List<Role> {
    if is_family(other, pools, links) { result is not none }
  }

  claim terminates
  decreases player_count(pools)

  ages = try youngest_ages(pools, links)
  wanted = match seat_everyone(pools, ages) {
    :seated(cast) => return cast
    :stuck(choice) => choice
  }

  choice = dead_end(pools, links, ages) else tightest_clash(pools, links, ages) else wanted
  (given, denied) = (giving(pools, choice), denying(pools, choice))

  // A family either gives the actor this part or it doesn't.
  prove every other: List<Role> {
    is_family(other, pools, links)
      == (is_family(other, given, links) or is_family(other, denied, links))
  } by {
    cases other.get(choice.part)?.actor == choice.actor
  }

  // allow(deep-input): each call takes an actor out of a pool, so it's five for each actor at most
  find_family(given, links) else find_family(denied, links)
}

pub spec fn can_have(actor: Size, part: Size, pools: [Pool], links: [Link]) -> Bool {
  any cast: List<Role> {
    is_family(cast, pools, links) and cast.get(part)?.actor == actor
  }
}

// Adds everyone who has this part in some family. It searches for each age and not for each actor,
// since one family will do for anyone who can play its age and isn't in it already.
pub fn add_candidates(edit found: Set<Size>, part: Size, pools: [Pool], links: [Link]) {
  require part < pools.size and are_within(links, pools.size)
  claim every actor: Size {
    found.has(actor) == ((old found).has(actor) or can_have(actor, part, pools, links))
  }

  claim terminates

  // Finding that there's no family is the slowest search, so this does it once for all the ages.
  var narrowed =
    List.filled_by(pools.size, i => pools[i].filter(it => i != part or not found.has(it.actor)))
  prove agree_apart_from(part, narrowed, pools)
  prove every cast: List<Role> {
    if is_family(cast, pools, links) and not found.has(cast[part].actor) {
      is_family(cast, narrowed, links)
    }
  }

  if find_family(narrowed, links) is none { return }

  for age in youngest_age..=oldest_age {
    invariant agree_apart_from(part, narrowed, pools)
    invariant has_only_gained_candidates(old found, found, part, pools, links)
    invariant every cast: List<Role> {
      if is_family(cast, pools, links) and cast[part].age < age { found.has(cast[part].actor) }
    }

    add_at_age(edit found, edit narrowed, age, part, pools, links)
  }
}

// `narrowed` is a copy of the pools, which is kept so that they aren't copied for each search.
fn add_at_age(
  edit found: Set<Size>,
  edit narrowed: List<Pool>,
  age: Age,
  part: Size,
  pools: [Pool],
  links: [Link],
) {
  require part < pools.size and are_within(links, pools.size)
  proved require agree_apart_from(part, narrowed, pools)
  claim agree_apart_from(part, narrowed, pools)
  claim has_only_gained_candidates(old found, found, part, pools, links)
  claim every cast: List<Role> {
    if is_family(cast, pools, links) and cast[part].age == age { found.has(cast[part].actor) }
  }

  claim terminates

  able = pools[part].filter(it => it.ages.has(age) and not found.has(it.actor))
  narrowed[part] = able.map(it => Player { ..it, ages: AgeRange { low: age, high: age } })
  while not narrowed[part].is_empty() {
    invariant agree_apart_from(part, narrowed, pools)
    invariant has_only_gained_candidates(old found, found, part, pools, links)
    invariant every role: Role {
      is_in(role, narrowed[part])
        == (is_in(role, pools[part]) and role.age == age and not found.has(role.actor))
    }

    decreases narrowed[part].size

    cast = find_family(narrowed, links) else return
    prove is_family(cast, pools, links) and cast[part].age == age
    stand_ins =
      narrowed[part].filter(it => it.actor == cast[part].actor or not is_cast(cast, it.actor))
    prove every it in stand_ins { can_have(it.actor, part, pools, links) } by {
      prove is_in(Role { actor: it.actor, age }, narrowed[part])
      can_stand_in(it.actor, part, cast, pools, links)
    }

    found.extend(stand_ins.map(it => it.actor))
    narrowed[part].retain(it => not found.has(it.actor))
  }
}

spec fn agree_apart_from(part: Size, some_pools: [Pool], pools: [Pool]) -> Bool {
  some_pools.size == pools.size and every i in 0..pools.size {
    every role: Role {
      i == part or is_in(role, some_pools[i]) == is_in(role, pools[i])
    }
  }
}

spec fn has_only_gained_candidates(
  before: Set<Size>,
  after: Set<Size>,
  part: Size,
  pools: [Pool],
  links: [Link],
) -> Bool {
  every actor: Size {
    after.has(actor) == before.has(actor)
      or (after.has(actor) and can_have(actor, part, pools, links))
  }
}

proof fn can_stand_in(actor: Size, part: Size, cast: List<Role>, pools: [Pool], links: [Link]) {
  require part < pools.size and is_family(cast, pools, links)
  require is_in(Role { ..cast[part], actor }, pools[part])
  require every i in 0..cast.size { i == part or cast[i].actor != actor }
  claim can_have(actor, part, pools, links)

  spec recast = cast.with_item_at(part, Role { ..cast[part], actor })
  prove recast.map(role => role.age) == cast.map(role => role.age)
  prove is_family(recast, pools, links) and recast.get(part)?.actor == actor
}

spec fn player_count(pools: [Pool]) -> Int { pools.sum(pool => pool.size) }

// The youngest ages that satisfy the gaps and that someone in each pool can play.
fn youngest_ages(pools: [Pool], links: [Link]) -> List<Age>? {
  require are_within(links, pools.size)
  claim if result is some(ages) { ages.size == pools.size and keep_gaps(ages, links) }
  claim every other: List<Role> {
    if is_family(other, pools, links) { result is not none }
  }

  choices = pools.map(pool => pool.map(player => player.ages))
  prove every other: List<Role> {
    if is_family(other, pools, links) { fit_some(other.map(role => role.age), choices, links) }
  }

  playing_ages.youngest(choices, links)
}

type Seating = seated(List<Role>) | stuck(Choice)

// Gives each part in turn to the first actor who can play its age and has no part yet.
fn seat_everyone(pools: [Pool], ages: [Age]) -> Seating {
  require ages.size == pools.size
  claim match result {
    :seated(cast) => cast.map(role => role.age) == ages and is_family(cast, pools, [])
    :stuck(choice) => is_contested(choice, pools)
  }

  var cast = List<Role>()
  for part, pool in pools {
    invariant cast.size == part
    invariant every i in 0..part { cast[i].age == ages[i] and is_in(cast[i], pools[i]) }
    invariant every i in 0..part {
      every j in 0..i { cast[i].actor != cast[j].actor }
    }

    age = ages[part]
    if pool.first_where(it => it.ages.has(age) and not is_cast(cast, it.actor)) is some(player) {
      cast.push(Role { actor: player.actor, age })
      continue
    }

    // Whoever can play this age already has a part. Either one of them moves here, or they don't.
    wanted = pool.first_where(it => it.ages.has(age)) else panic("the age came from this pool")
    return :stuck(Choice { part, actor: wanted.actor })
  }

  :seated(cast)
}

// Whether this actor has this part.
data Choice { part: Size, actor: Size }

// The actor is in that part's pool and in another's, so either answer takes them out of one.
spec fn is_contested(choice: Choice, pools: [Pool]) -> Bool {
  choice.part < pools.size
    and (any player in pools[choice.part] { player.actor == choice.actor })
    and any other in 0..pools.size {
      other != choice.part and any player in pools[other] { player.actor == choice.actor }
    }
}

// Finds an actor whom two parts want, and who would leave no ages that fit if they had one of them.
// Settling those first stops the search from looking for twins again for every pair of sisters.
fn dead_end(pools: [Pool], links: [Link], ages: [Age]) -> Choice? {
  claim if result is some(choice) { is_contested(choice, pools) }

  wanted = List.filled_by(pools.size, i => pools[i].first_where(it => it.ages.has(ages[i]))?.actor)
  for part in reverse 0..pools.size {
    choice = Choice { part, actor: wanted[part] else continue }
    for other in 0..pools.size {
      if other == part or wanted[other] != choice.actor { continue }
      if youngest_ages(giving(pools, choice), links) is none { return choice }
      break
    }
  }

  none
}

// Seats the parts that have the tightest gaps first, and finds one that's left with nobody. Those
// are the likeliest to be impossible, which is best found out before trying ways to fill the
// others.
fn tightest_clash(pools: [Pool], links: [Link], ages: [Age]) -> Choice? {
  claim if result is some(choice) { is_contested(choice, pools) }

  var seated = List<Choice>()
  for part in List.filled_by(pools.size, i => i).sorted_by(i => leeway(i, links)) {
    invariant every it in seated {
      it.part < pools.size and any player in pools[it.part] { player.actor == it.actor }
    }

    able = pools[part].filter(it => it.ages.has(ages[part]))
    if able.first_where(player => seated.all(it => it.actor != player.actor)) is some(player) {
      seated.push(Choice { part, actor: player.actor })
      continue
    }

    actor = try able.first()?.actor
    if seated.any(it => it.actor == actor and it.part != part) { return Choice { part, actor } }
  }

  none
}

// How many years the part's tightest gap can vary by.
fn leeway(part: Size, links: [Link]) -> Int {
  own = links.filter(it => it.older == part or it.younger == part)
  own.map(it => it.most - it.least).min() else Int.max_value()
}

fn is_cast(cast: [Role], actor: Size) -> Bool { cast.any(role => role.actor == actor) }

// The pools once the actor has this part, and so no other.
fn giving(pools: [Pool], choice: Choice) -> List<Pool> {
  claim result.size == pools.size and every i in 0..pools.size {
    every role: Role {
      is_in(role, result[i])
        == (is_in(role, pools[i]) and (role.actor == choice.actor) == (i == choice.part))
    }
  }

  claim if is_contested(choice, pools) { player_count(result) < player_count(pools) } by {
    fewer_players(result, pools)
  }

  Choice { part, actor } = choice
  List.filled_by(pools.size, i => pools[i].filter(it => (it.actor == actor) == (i == part)))
}

fn denying(pools: [Pool], choice: Choice) -> List<Pool> {
  claim result.size == pools.size and every i in 0..pools.size {
    every role: Role {
      is_in(role, result[i])
        == (is_in(role, pools[i]) and (role.actor != choice.actor or i != choice.part))
    }
  }

  claim if is_contested(choice, pools) { player_count(result) < player_count(pools) } by {
    fewer_players(result, pools)
  }

  Choice { part, actor } = choice
  List.filled_by(pools.size, i => pools[i].filter(it => it.actor != actor or i != part))
}

proof fn fewer_players(after: [Pool], before: [Pool]) {
  require after.size == before.size and every i in 0..after.size { after[i].size <= before[i].size }
  claim player_count(after) <= player_count(before)
  claim every i in 0..after.size {
    if after[i].size < before[i].size { player_count(after) < player_count(before) }
  }

  if after.size > 0 {
    fewer_players(after[..after.size - 1], before[..after.size - 1])
  }
}
