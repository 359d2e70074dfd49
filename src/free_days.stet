// The days on which an actor can work.
import calls
import time { Date }
import server/backend { Now, Tx, User }
import ../share/days { short }
import ./access
import ./cairo
import ./promises
import ./state { State }

// On the `held` days the actor has a part, so those aren't among the `free` ones.
pub data Calendar { today: Date, last_day: Date, free: List<Date>, held: List<Date> }

export query calendar(user: User, db: State, now: Now) -> Calendar {
  access.check_is_actor(user)
  (today, last_day) = (cairo.today(now), cairo.horizon(now))
  held = access.own_commitments(db, user, today).map(terms => terms.day)
  free = db.free_days_of(user.id).filter(day => day >= today and not held.has(day))
  Calendar { today, last_day, free, held }
}

// This takes the new value and not a toggle, since the actor's screen may be out of date.
export mutation set(user: User, edit db: State, edit tx: Tx, days: List<Date>, is_free: Bool) {
  // Only the days that are named change, whatever the clock says.
  claim if succeeds {
    every day: Date {
      promises.is_free(db, user.id, day)
        == if days.has(day) { is_free } else { promises.is_free(old db, user.id, day) }
    }
  }

  access.check_is_actor(user)
  (today, last_day) = (cairo.today(tx.now), cairo.horizon(tx.now))
  if days.any(day => day < today) { fail calls.invalid("That day has passed.") }
  if days.any(day => day > last_day) {
    fail calls.invalid("You can only mark days up to a year ahead.")
  }

  if not is_free and days.first_where(day => db.holds_a_part(user.id, day)) is some(held) {
    fail calls.invalid("You hold a part on {short(held)}. Give it up first if you aren't free.")
  }

  named = Set.of(days)
  others = db.free_days_of(user.id).filter(day => not named.has(day))
  freed = today.through(last_day).filter(day => is_free and named.has(day))
  db.free_days.put(user.id, (others + freed).sorted())
}
