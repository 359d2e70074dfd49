// A director's castings at a glance.
import time { Date }
import server/backend { Now, User }
import ../share/brief { Period, Shoot }
import ../share/family { Part }
import ./access { OpenCasting }
import ./account
import ./cairo
import ./offer { Placed, Status, asked_day }
import ./photos { Photo }
import ./state { State }

// A casting is `short` when some parts are on offer and others aren't, as after a refusal. Those
// that need the director most come first.
pub type Stage = short | casting | waiting | confirmed | over

// An actor who has no `status` is only penciled in.
pub data Place { key part: Text, actor: Text?, photo: Photo?, status: Status? }

pub data Summary {
  key id: Text,
  shoot: Shoot,
  director: Text,
  period: Period,
  day: Date?,
  asked_day: Date?,
  stage: Stage,
  places: List<Place>,
}

export query castings(user: User, db: State, now: Now) -> List<Summary> {
  today = cairo.today(now)
  summaries = access.castings(db, user).map(open => summarize(db, open, today))
  summaries.sorted_by(summary => Int(summary.stage))
}

fn summarize(db: State, open: OpenCasting, today: Date) -> Summary {
  (brief, held) = (open.casting.brief, open.held_offers(db))
  places = brief.family.parts.map(part => place(db, open, held, part))
  is_over = open.is_over(db, today)
  Summary {
    id: open.id,
    shoot: brief.shoot,
    director: account.name_of(db, open.director_id),
    period: brief.period,
    day: if open.casting.day is some(day) and (is_over or day >= today) { day } else { none },
    asked_day: asked_day(held, today),
    stage: if is_over or brief.period.last < today { :over } else { stage_of(places) },
    places,
  }
}

fn place(db: State, open: OpenCasting, held: [Placed], part: Part) -> Place {
  offered = held.first_where(it => it.offer.terms.part.id == part.id)
  actor_id = offered?.actor_id() else open.casting.picks.get(part.id)
  Place {
    part: part.name,
    actor: actor_id.map(id => account.name_of(db, id)),
    photo: if actor_id is some(id) { photos.photo_of(db, id) } else { none },
    status: offered?.offer.status,
  }
}

fn stage_of(places: [Place]) -> Stage {
  if places.all(it => it.status is none) { return :casting }
  if places.any(it => it.status is none) { return :short }
  if places.all(it => it.status is some(:accepted)) { :confirmed } else { :waiting }
}
