// An actor's own profile.
import calls { Edit }
import server/backend { User }
import ../share/profile { Profile }
import ./access
import ./state { Actor, State }

export query mine(user: User, db: State) -> Profile? { access.own_profile(db, user) }

export mutation save(user: User, edit db: State, change: Edit<Profile?>) -> Profile? {
  profile = change.over(access.own_profile(db, user))
    else fail calls.invalid("Say which ages you can play.")
  db.actors.put(user.id, Actor { profile })
  profile
}
