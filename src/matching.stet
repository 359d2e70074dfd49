// The search for a family among the actors who are free on one day.
import ../share/ages { Age, AgeRange }
import ../share/playing_ages { Link, are_within, keep_gaps }

// An actor who could take a part, and the ages that suit both them and the part.
pub data Player { actor: Size, ages: AgeRange }

// Everyone who could take one part. An actor may be in several parts' pools.
pub type Pool = List<Player>

pub data Role { actor: Size, age: Age }

pub spec fn is_in(role: Role, pool: [Player]) -> Bool {
  any player in pool {
    player.actor == role.actor and player.ages.low <= role.age <= player.ages.high
  }
}

// Each part has an actor from its pool, nobody has two parts, and all the gaps hold.
pub spec fn is_family(cast: [Role], pools: [Pool], links: [Link]) -> Bool {
  cast.size == pools.size
    and (every i in 0..cast.size { is_in(cast[i], pools[i]) })
    and (every i in 0..cast.size {
      every j in 0..i { cast[i].actor != cast[j].actor }
    })
    and keep_gaps(cast.map(role => role.age), links)
}

// Gives a family, or none if there isn't any. Trying actors in turn would take far too long, so
// this finds ages that someone in each pool can play, and then seats those actors. It only has to
// try two ways when the same actor is wanted for two parts.
pub fn find_family(pools: [Pool], links: [Link]) -> List<Role>? {
  require are_within(links, pools.size)
  claim if result is some(cast) { is_family(cast, pools, links) }
  claim every other: List<Role> {
    if is_family(other, pools, links) { result is not none }
  }

  claim terminates
  decreases player_count(pools)

  ages = try youngest_ages(pools, links)

  var cast = List<Role>()
  for part, pool in pools {
    age = ages[part]
    if pool.first_where(it => it.ages.has(age) and not is_cast(cast, it.actor)) is some(player) {
      cast.push(Role { actor: player.actor, age })
      continue
    }

    // Whoever can play this age already has a part. Either one of them moves here, or they don't.
    wanted = pool.first_where(it => it.ages.has(age)) else panic("the age came from this pool")
    choice = dead_end(pools, links, ages) else Choice { part, actor: wanted.actor }
    prove is_contested(choice, pools)

    // allow(deep-input): each call takes an actor out of a pool, so it's five for each actor at most
    return find_family(giving(pools, choice), links) else find_family(denying(pools, choice), links)
  }

  cast
}

spec fn player_count(pools: [Pool]) -> Int { pools.sum(pool => pool.size) }

fn youngest_ages(pools: [Pool], links: [Link]) -> List<Age>? {
  playing_ages.youngest(pools.map(pool => pool.map(player => player.ages)), links)
}

// Whether this actor has this part.
data Choice { part: Size, actor: Size }

// The actor is in that part's pool and in another's, so either answer takes them out of one.
spec fn is_contested(choice: Choice, pools: [Pool]) -> Bool {
  choice.part < pools.size
    and (any player in pools[choice.part] { player.actor == choice.actor })
    and any other in 0..pools.size {
      other != choice.part and any player in pools[other] { player.actor == choice.actor }
    }
}

// Finds an actor whom two parts want, and who would leave no ages that fit if they had one of them.
// Settling those first stops the search from looking for twins again for every pair of sisters.
fn dead_end(pools: [Pool], links: [Link], ages: [Age]) -> Choice? {
  claim if result is some(choice) { is_contested(choice, pools) }

  wanted = List.filled_by(pools.size, i => pools[i].first_where(it => it.ages.has(ages[i]))?.actor)
  for part in reverse 0..pools.size {
    choice = Choice { part, actor: wanted[part] else continue }
    for other in 0..pools.size {
      if other == part or wanted[other] != choice.actor { continue }
      if youngest_ages(giving(pools, choice), links) is none { return choice }
      break
    }
  }

  none
}

fn is_cast(cast: [Role], actor: Size) -> Bool { cast.any(role => role.actor == actor) }

// The pools once the actor has this part, and so no other.
fn giving(pools: [Pool], choice: Choice) -> List<Pool> {
  claim if is_contested(choice, pools) { player_count(result) < player_count(pools) } by {
    fewer_players(result, pools)
  }

  Choice { part, actor } = choice
  List.filled_by(pools.size, i => pools[i].filter(it => (it.actor == actor) == (i == part)))
}

fn denying(pools: [Pool], choice: Choice) -> List<Pool> {
  claim if is_contested(choice, pools) { player_count(result) < player_count(pools) } by {
    fewer_players(result, pools)
  }

  Choice { part, actor } = choice
  List.filled_by(pools.size, i => pools[i].filter(it => it.actor != actor or i != part))
}

proof fn fewer_players(after: [Pool], before: [Pool]) {
  require after.size == before.size and every i in 0..after.size { after[i].size <= before[i].size }
  claim player_count(after) <= player_count(before)
  claim every i in 0..after.size {
    if after[i].size < before[i].size { player_count(after) < player_count(before) }
  }

  if after.size > 0 {
    fewer_players(after[..after.size - 1], before[..after.size - 1])
  }
}
