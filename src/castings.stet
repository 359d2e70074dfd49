// A director's castings, and their briefs.
import calls { Edit, Seen }
import time { Date }
import server/backend { Now, Tx, User }
import server/private_rows { Private }
import ../share/brief { Brief }
import ./access
import ./account
import ./cairo
import ./state { Casting, State }

pub data Summary { key id: Text, brief: Brief, director: Text }

// The newest are first.
export query list(user: User, db: State) -> List<Summary> {
  access.castings(db, user).map(open => Summary {
    id: open.id,
    brief: open.casting.brief,
    director: account.name_of(db, open.director_id),
  })
}

export query brief_of(user: User, db: State, id: Text) -> Brief {
  access.casting(db, user, id).casting.brief
}

export query today(user: User, now: Now) -> Date {
  access.check_is_director(user)
  cairo.today(now)
}

export mutation create(user: User, edit db: State, edit tx: Tx, brief: Brief) -> Text {
  access.check_is_director(user)
  check_brief(brief, tx.now)
  id = tx.new_id()
  db.castings.insert(id, Private(user.id, Casting { brief }))
  id
}

export mutation update(
  user: User,
  edit db: State,
  edit tx: Tx,
  id: Text,
  change: Edit<Brief>,
) -> Brief {
  var open = access.casting(db, user, id)
  brief = change.over(open.casting.brief)
  check_brief(brief, tx.now)
  open.casting.brief = brief
  open.casting.picks.retain((part_id, _) => brief.family.position_of(part_id) is not none)
  if open.casting.day is some(day) and not brief.period.has(day) { open.casting.day = none }
  open.save(edit db)
  brief
}

export mutation delete(user: User, edit db: State, id: Text, seen: Seen<Brief>) {
  open = access.casting(db, user, id)
  seen.check_unchanged(open.casting.brief)
  db.castings.remove(id)
}

fn check_brief(brief: Brief, now: Moment) {
  if brief.period.last < cairo.today(now) {
    fail calls.invalid("All of those days have passed.", field: "period.last")
  }

  if brief.period.last > cairo.horizon(now) {
    fail calls.invalid("Actors only give their days up to a year ahead.", field: "period.last")
  }

  if brief.family.spans() is none {
    fail calls.invalid("No ages satisfy all of these gaps together. Widen a gap or a part's ages.")
  }
}
