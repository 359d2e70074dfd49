// What's still possible once the director has picked actors for some of the parts.
import time { Date }
import ../share/ages { AgeRange }
import ../share/playing_ages { Link, are_within }
import ./matching { Pool, Role, is_family, is_in }

// Who could take each part on one day.
pub data Day { date: Date, pools: List<Pool> }

// For each part, the actor who has been picked for it.
pub type Picks = List<Size?>

// A whole family for this day, in which everyone who was picked has their part.
pub spec fn completes(cast: [Role], day: Day, links: [Link], picks: [Size?]) -> Bool {
  is_family(cast, day.pools, links) and every i in 0..cast.size {
    if picks[i] is some(actor) { cast[i].actor == actor }
  }
}

fn family_on(day: Day, links: [Link], picks: [Size?]) -> List<Role>? {
  require day.pools.size == picks.size and are_within(links, picks.size)
  claim if result is some(cast) { completes(cast, day, links, picks) }
  claim every other: List<Role> {
    if completes(other, day, links, picks) { result is not none }
  }

  // Most days are ruled out here, which saves copying their pools.
  for i, pick in picks {
    if pick is some(actor) and not day.pools[i].any(it => it.actor == actor) { return none }
  }

  matching.find_family(pools_with(picks, day), links)
}

// The day's pools, in which a part that has been picked has only its pick.
fn pools_with(picks: [Size?], day: Day) -> List<Pool> {
  require day.pools.size == picks.size
  claim result.size == picks.size and every i in 0..picks.size {
    every role: Role {
      is_in(role, result[i])
        == (is_in(role, day.pools[i]) and (picks[i] is none or picks[i] == role.actor))
    }
  }

  List.filled_by(
    picks.size,
    i => day.pools[i].filter(it => picks[i] is none or picks[i] == it.actor),
  )
}

// Whether the parts that are still open can all be filled on this day. Someone is a candidate for a
// part if that's true of any day once they're picked too.
pub fn is_possible(day: Day, links: [Link], picks: [Size?]) -> Bool {
  require day.pools.size == picks.size and are_within(links, picks.size)
  claim result == any cast: List<Role> { completes(cast, day, links, picks) }
  claim terminates

  family_on(day, links, picks) is not none
}

// Adds everyone who could be picked for this part on this day, in place of any pick that it has.
pub fn add_candidates(edit found: Set<Size>, part: Size, day: Day, links: [Link], picks: [Size?]) {
  require part < picks.size and day.pools.size == picks.size and are_within(links, picks.size)
  claim every actor: Size {
    found.has(actor)
      == ((old found).has(actor) or any cast: List<Role> {
        completes(cast, day, links, picks.with_item_at(part, some(actor)))
      })
  }

  claim terminates

  var others: Picks = copy picks
  others[part] = none
  matching.add_candidates(edit found, part, pools_with(others, day), links)
}

// Gives the actors and the playing ages to offer on this day, or none if they aren't a family.
pub fn cast_to_offer(day: Day, links: [Link], picks: [Size?]) -> List<Role>? {
  require day.pools.size == picks.size and are_within(links, picks.size)
  claim if result is some(cast) { completes(cast, day, links, picks) }
  claim every other: List<Role> {
    if completes(other, day, links, picks) { result is not none }
  }

  claim terminates

  found = try family_on(day, links, picks)
  ranges = List.filled_by(found.size, i => range_of(found[i], day.pools[i]))
  ages = playing_ages.middle(ranges, links) else panic("the ages that were found fit")
  List.filled_by(found.size, i => Role { actor: found[i].actor, age: ages[i] })
}

fn range_of(role: Role, pool: Pool) -> AgeRange {
  player = pool.first_where(it => it.actor == role.actor and it.ages.has(role.age))
  player?.ages else panic("the role came from this pool")
}
