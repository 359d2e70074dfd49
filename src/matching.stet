// The search for a family among the actors who are free on one day.
import ../share/ages { Age, AgeRange }
import ../share/playing_ages { Link, are_within, keep_gaps }

// An actor who could take a part, and the ages that suit both them and the part.
pub data Player { actor: Size, ages: AgeRange }

// Everyone who could take one part. An actor may be in several parts' pools.
pub type Pool = List<Player>

pub data Role { actor: Size, age: Age }

pub spec fn is_in(role: Role, pool: [Player]) -> Bool {
  any player in pool {
    player.actor == role.actor and player.ages.low <= role.age <= player.ages.high
  }
}

// Each part has an actor from its pool, nobody has two parts, and all the gaps hold.
pub spec fn is_family(cast: [Role], pools: [Pool], links: [Link]) -> Bool {
  cast.size == pools.size
    and (every i in 0..cast.size { is_in(cast[i], pools[i]) })
    and (every i in 0..cast.size {
      every j in 0..i { cast[i].actor != cast[j].actor }
    })
    and keep_gaps(cast.map(role => role.age), links)
}

// Gives a family, or none if there isn't any. Trying actors in turn would take far too long, so
// this finds ages that someone in each pool can play, and then seats those actors. It only has to
// try two ways when the same actor is wanted for two parts.
pub fn find_family(pools: [Pool], links: [Link]) -> List<Role>? {
  require are_within(links, pools.size)
  claim if result is some(cast) { is_family(cast, pools, links) }
  claim every other: List<Role> {
    if is_family(other, pools, links) { result is not none }
  }

  choices = pools.map(pool => pool.map(player => player.ages))
  ages = try playing_ages.youngest(choices, links)

  var cast = List<Role>()
  for part, pool in pools {
    age = ages[part]
    if pool.first_where(it => it.ages.has(age) and not is_cast(cast, it.actor)) is some(player) {
      cast.push(Role { actor: player.actor, age })
      continue
    }

    // Whoever can play this age already has a part. Either one of them moves here, or they don't.
    wanted = pool.first_where(it => it.ages.has(age)) else panic("the age came from this pool")

    // allow(may-not-terminate): each way takes that actor out of at least one pool
    return find_family(giving(pools, part, wanted.actor), links)
      else find_family(denying(pools, part, wanted.actor), links)
  }

  cast
}

fn is_cast(cast: [Role], actor: Size) -> Bool { cast.any(role => role.actor == actor) }

// The pools once `actor` has this part, and so no other.
fn giving(pools: [Pool], part: Size, actor: Size) -> List<Pool> {
  List.filled_by(pools.size, i => pools[i].filter(it => (it.actor == actor) == (i == part)))
}

fn denying(pools: [Pool], part: Size, actor: Size) -> List<Pool> {
  List.filled_by(pools.size, i => pools[i].filter(it => it.actor != actor or i != part))
}
