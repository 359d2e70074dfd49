// A director looks for another day for a shoot, and asks its cast about it.
import calls
import time { Date }
import server/backend { Now, User }
import ./access { OpenCasting }
import ./account
import ./cairo
import ./offer { Placed }
import ./state { State }

// The names of the cast who are free that day, who haven't marked it, and who hold another part.
pub data OtherDay { key day: Date, free: List<Text>, unmarked: List<Text>, taken: List<Text> }

// `day` is none if there's no shoot to move, because no offer is out or its day has passed.
pub data Outlook { title: Text, day: Date?, other_days: List<OtherDay> }

export query outlook(user: User, db: State, now: Now, id: Text) -> Outlook {
  (open, today) = (access.casting(db, user, id), cairo.today(now))
  (brief, cast) = (open.casting.brief, cast_of(db, open))
  day = shoot_day(cast, today)
  dates = brief.period.days_from(today).filter(date => day is not none and day != date)
  Outlook {
    title: brief.shoot.title,
    day,
    other_days: dates
      .map(date => OtherDay(db, cast, date))
      .sorted_by(it => (-it.free.size, it.day)),
  }
}

// The offers that are out, in the order of their parts.
fn cast_of(db: State, open: OpenCasting) -> List<Placed> {
  family = open.casting.brief.family
  open.held_offers(db).sorted_by(it => family.position_of(it.offer.terms.part.id) else 0)
}

fn shoot_day(cast: [Placed], today: Date) -> Date? {
  cast.first_where(it => it.offer.terms.day >= today)?.offer.terms.day
}

fn OtherDay.new(db: State, cast: [Placed], day: Date) -> OtherDay {
  var other = OtherDay { day, free: [], unmarked: [], taken: [] }
  for it in cast {
    name = account.name_of(db, it.actor_id)
    match db.availability(it.actor_id, day) {
      :free => other.free.push(name)
      :unmarked => other.unmarked.push(name)
      :taken => other.taken.push(name)
    }
  }

  other
}
