// A director looks for another day for a shoot, and asks its cast about it.
import calls { Seen }
import time { Date }
import server/backend { Now, Tx, User }
import ../share/days
import ./access { OpenCasting }
import ./account
import ./cairo
import ./notices
import ./offer { Offer, Placed, Question, Reply, asked_day }
import ./offering { SentOffer }
import ./promises { Caller }
import ./state { Availability, State }

// The names of the cast who are free that day, who haven't marked it, and who hold another part.
pub data OtherDay { key day: Date, free: List<Text>, unmarked: List<Text>, taken: List<Text> }

// The last two said yes, and have since taken the day back or been offered another part on it.
pub type Standing = coming | not_answered | said_no | no_longer_free | now_taken

table standing(reply: Reply?, availability: Availability) -> Standing {
  none       | _         => :not_answered
  some(:no)  | _         => :said_no
  some(:yes) | :free     => :coming
  some(:yes) | :unmarked => :no_longer_free
  some(:yes) | :taken    => :now_taken
}

pub fn standing_of(db: State, placed: Placed, day: Date) -> Standing {
  reply = if placed.offer.question?.day == day { placed.offer.question?.reply } else { none }
  standing(reply, db.availability(placed.actor_id(), day))
}

pub data Response { offer: SentOffer, standing: Standing }

// An open question, and where each of the cast stands on it.
pub data Poll { day: Date, responses: List<Response> }

pub fn poll_of(db: State, open: OpenCasting, today: Date) -> Poll? {
  claim if result is some(poll) { poll.day >= today }

  cast = cast_of(db, open)
  day = try asked_day(cast, today)
  responses =
    cast.map(it => Response { offer: SentOffer(db, it), standing: standing_of(db, it, day) })
  Poll { day, responses }
}

// `day` is none if there's no shoot to move, because no offer is out or its day has passed.
pub data Outlook { title: Text, day: Date?, poll: Poll?, other_days: List<OtherDay> }

export query outlook(user: User, db: State, now: Now, id: Text) -> Outlook {
  (open, today) = (access.casting(db, user, id), cairo.today(now))
  (brief, cast) = (open.casting.brief, cast_of(db, open))
  day = shoot_day(cast, today)
  dates = brief.period.days_from(today).filter(date => day is not none and day != date)
  Outlook {
    title: brief.shoot.title,
    day,
    poll: poll_of(db, open, today),
    other_days: dates
      .map(date => OtherDay(db, cast, date))
      .sorted_by(it => (-it.free.size, it.day)),
  }
}

// The offers that are out, in the order of their parts.
fn cast_of(db: State, open: OpenCasting) -> List<Placed> {
  family = open.casting.brief.family
  open.held_offers(db).sorted_by(it => family.position_of(it.offer.terms.part.id) else 0)
}

fn shoot_day(cast: [Placed], today: Date) -> Date? {
  cast.first_where(it => it.offer.terms.day >= today)?.offer.terms.day
}

fn OtherDay.new(db: State, cast: [Placed], day: Date) -> OtherDay {
  var other = OtherDay { day, free: [], unmarked: [], taken: [] }
  for it in cast {
    name = account.name_of(db, it.actor_id())
    match db.availability(it.actor_id(), day) {
      :free => other.free.push(name)
      :unmarked => other.unmarked.push(name)
      :taken => other.taken.push(name)
    }
  }

  other
}

export mutation ask(user: User, edit db: State, edit tx: Tx, id: Text, day: Date) {
  claim if succeeds {
    promises.are_kept(old db, db, Caller.of(user), cairo.today(old tx.now))
  }

  (open, today) = (access.casting(db, user, id), cairo.today(tx.now))
  open.check_not_over(db, today)
  held = open.held_offers(db)
  current =
    shoot_day(held, today) else fail calls.invalid("No offers are out, so there's nobody to ask.")
  if asked_day(held, today) is some(asked) {
    fail calls.invalid("The cast has been asked about {days.short(asked)}. Cancel that first.")
  }

  if day == current {
    fail calls.invalid("The shoot is already on {days.short(day)}.")
  }

  if day < today { fail calls.invalid("That day has passed.") }
  if not open.casting.brief.period.has(day) {
    fail calls.invalid("{days.short(day)} isn't in this casting's period.")
  }

  set_question(edit db, held, day)
  proof promises.directors_edit_keeps_them(old db, db, held, Caller.of(user), today)
  for placed in held { notices.asked(edit tx, placed, day) }
}

// `seen` is the day that the question was about.
export mutation cancel(user: User, edit db: State, edit tx: Tx, id: Text, seen: Seen<Date>) {
  claim if succeeds {
    promises.are_kept(old db, db, Caller.of(user), cairo.today(old tx.now))
  }

  (open, today) = (access.casting(db, user, id), cairo.today(tx.now))
  open.check_not_over(db, today)
  held = open.held_offers(db)
  day = asked_day(held, today) else fail calls.invalid("That question is already over.")
  seen.check_unchanged(day)
  set_question(edit db, held, none)
  proof promises.directors_edit_keeps_them(old db, db, held, Caller.of(user), today)
  for placed in held { notices.question_canceled(edit tx, placed, day) }
}

fn set_question(edit db: State, held: [Placed], day: Date?) {
  proved require promises.are_out(held, db)
  claim promises.edits_only(old db, db, held)

  question = day.map(it => Question { day: it })
  for was in held {
    placed = Placed { ..was, offer: Offer { ..was.offer, question } }
    db.put_offer(placed)
  }
}
