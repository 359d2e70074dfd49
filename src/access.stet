// Who may see and do what. Queries and mutations get their rows from these functions, and don't
// test the user themselves.
import calls
import server/backend { User }
import ../share/profile { Profile }
import ./roles { Role }
import ./state { State }

pub fn check_is_actor(user: User) {
  if user.role != Role.actor.rank() { fail calls.forbidden("That's only for actors.") }
}

// It's none until they've filled it in.
pub fn own_profile(db: State, user: User) -> Profile? {
  check_is_actor(user)
  db.actors.get(user.id)?.profile
}
