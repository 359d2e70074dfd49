// The days on which an actor can work.
import calls
import time { Date }
import server/backend { Now, Tx, User }
import ./access
import ./cairo
import ./state { State }

pub data Calendar { today: Date, last_day: Date, free: List<Date> }

export query calendar(user: User, db: State, now: Now) -> Calendar {
  access.check_is_actor(user)
  (today, last_day) = (cairo.today(now), cairo.horizon(now))
  Calendar { today, last_day, free: db.free_days_of(user.id, today, last_day) }
}

// This takes the new value and not a toggle, since the actor's screen may be out of date.
export mutation set(user: User, edit db: State, edit tx: Tx, days: List<Date>, is_free: Bool) {
  access.check_is_actor(user)
  (today, last_day) = (cairo.today(tx.now), cairo.horizon(tx.now))
  for day in days {
    if day < today { fail calls.invalid("That day has passed.") }
    if day > last_day {
      fail calls.invalid("You can only mark days up to a year ahead.")
    }

    if is_free {
      db.free_days.put((tx.user_id, day), ())
    } else {
      db.free_days.remove((tx.user_id, day))
    }
  }
}
