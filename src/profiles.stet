// An actor's own profile.
import calls { Edit }
import server/backend { Now, Tx, User }
import ../share/days
import ../share/profile { Profile }
import ./access
import ./cairo
import ./offer { Terms }
import ./state { Actor, State }

export query mine(user: User, db: State) -> Profile? { access.own_profile(db, user) }

export mutation save(user: User, edit db: State, edit tx: Tx, change: Edit<Profile?>) -> Profile? {
  profile = change.over(access.own_profile(db, user))
    else fail calls.invalid("Say which ages you can play.")
  check_suits(profile, access.own_commitments(db, user, cairo.today(tx.now)))
  db.actors.put(user.id, Actor { profile })
  profile
}

fn check_suits(profile: Profile, commitments: [Terms]) {
  terms = commitments.first_where(it => not it.suit(profile)) else return
  fail calls.invalid(
    "You hold the part of {terms.part.name}, aged {terms.age}, on {days.short(terms.day)}. Give it up first, or keep your profile fit for it."
  )
}

pub type Task = profile | free_days

// What an actor has to do before a director can find them.
export query still_to_do(user: User, db: State, now: Now) -> List<Task> {
  if not access.is_actor(user) { return [] }
  today = cairo.today(now)
  Task.all.filter(step => match step {
    :profile => access.own_profile(db, user) is none
    :free_days => db.free_days_of(user.id).all(day => day < today)
  })
}
