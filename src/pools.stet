// Who could take a part, looking at that part alone.
import time { Date }
import ../share/ages { AgeRange }
import ../share/family { Part }
import ./access { Performer }
import ./matching { Player, Pool, Role, is_in }

// The ages at which this actor could play the part, if any.
pub fn ages_for(part: Part, performer: Performer) -> AgeRange? {
  if part.gender is some(gender) and gender != performer.profile.gender { return none }
  part.ages.overlap(performer.profile.ages)
}

pub spec fn is_suited(it: Performer, part: Part, age: Int, date: Date) -> Bool {
  it.is_listed
    and it.open_days.has(date)
    and (part.gender is none or part.gender == it.profile.gender)
    and it.profile.ages.low <= age <= it.profile.ages.high
    and part.ages.low <= age <= part.ages.high
}

// Everyone who could take the part on this day, by their positions in `performers`.
pub fn pool_for(part: Part, performers: [Performer], date: Date) -> Pool {
  claim every role: Role {
    is_in(role, result)
      == (performers.get(role.actor) is some(it) and is_suited(it, part, role.age, date))
  }

  var pool = List<Player>()
  for actor, performer in performers {
    ages = ages_for(part, performer) else continue
    if performer.is_listed and performer.open_days.has(date) { pool.push(Player { actor, ages }) }
  }

  pool
}
