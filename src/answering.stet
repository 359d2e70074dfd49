// An actor's own offers. Nothing here says who else has, had or might have had a part.
import calls { Seen }
import time { Date }
import server/backend { Now, Tx, User }
import ../share/ages { Age }
import ../share/brief { Shoot }
import ../share/days
import ./access
import ./account
import ./cairo
import ./notices
import ./offer { Offer, OfferKey, Placed, Question, Reply, Status }
import ./promises { Caller }
import ./questions { Standing }
import ./state { State }

// All that an actor's answer depends on.
pub data Details {
  number: Int,
  part: Text,
  day: Date,
  age: Age,
  fee: Int?,
  shoot: Shoot,
  status: Status,
}

// All that a reply to a question depends on. `number` is its offer's.
pub data Asked { number: Int, day: Date, shoot: Shoot }

pub data MyQuestion { asked: Asked, standing: Standing }

// `is_confirmed` means that this actor and the rest of the family have all accepted.
pub data MyOffer {
  details: Details,
  director: Text,
  is_past: Bool,
  is_confirmed: Bool,
  question: MyQuestion?,
}

pub type Answer = accept | decline | pull_out

spec fn Answer.status(self) -> Status {
  match self {
    :accept => :accepted
    :decline => :declined
    :pull_out => :pulled_out
  }
}

fn Details.new(placed: Placed) -> Details {
  (terms, shoot, status) = (placed.offer.terms, placed.offer.shoot, placed.offer.status)
  Details {
    number: placed.number(),
    part: terms.part.name,
    day: terms.day,
    age: terms.age,
    fee: terms.part.fee,
    shoot,
    status,
  }
}

// The actor's offer is out and has this question, and neither day has passed.
spec fn is_asked(db: State, actor_id: Text, asked: Asked, today: Date) -> Bool {
  key: OfferKey = (actor_id, asked.number)
  offer = promises.offer_at(db, key) else return false
  db.offers.row(key)?.owner == actor_id
    and offer.status is :waiting | :accepted
    and (offer.question?.day == asked.day and offer.shoot == asked.shoot)
    and (offer.terms.day >= today and asked.day >= today)
}

fn Asked.of(placed: Placed, today: Date) -> Asked? {
  day = try placed.offer.open_question(today)?.day
  Asked { number: placed.number(), day, shoot: placed.offer.shoot }
}

// They're in the order of their days.
export query mine(user: User, db: State, now: Now) -> List<MyOffer> {
  today = cairo.today(now)
  offers = access.own_offers(db, user).map(placed => MyOffer {
    details: Details(placed),
    director: account.name_of(db, placed.offer.terms.director_id),
    is_past: placed.offer.terms.day < today,
    is_confirmed: db.is_confirmed(placed.offer),
    question: Asked.of(placed, today)
      .map(asked => MyQuestion { asked, standing: questions.standing_of(db, placed, asked.day) }),
  })

  offers.sorted_by(it => it.details.day)
}

export mutation answer(
  user: User,
  edit db: State,
  edit tx: Tx,
  seen: Seen<Details>,
  answer: Answer,
) {
  claim if succeeds {
    promises.are_kept(old db, db, Caller.of(user), cairo.today(old tx.now))
  }

  // All that's saved is the answer, in the caller's own offer.
  claim if succeeds {
    key: OfferKey = (user.id, seen.value.number)
    status = answer.status()
    promises.offer_at(old db, key) is some(was)
      and promises.puts_offer(old db, db, Placed { key, offer: Offer { ..was, status } })
  }

  today = cairo.today(tx.now)
  own = access.own_offer(db, user, seen.value.number)
  (placed, was_confirmed) = (with_answer(own, seen, answer, today), db.is_confirmed(own.offer))
  db.put_offer(placed)
  proof promises.offer_edits_are_sound(old db, db, today)
  if placed.offer.status.is_turned_down() { notices.turned_down(db, edit tx, placed) }
  notices.confirmation(db, edit tx, placed, was_confirmed)
}

// This isn't given the State, so a refusal can only depend on the actor's own offer.
fn with_answer(placed: Placed, seen: Seen<Details>, answer: Answer, today: Date) -> Placed {
  (day, status) = (placed.offer.terms.day, placed.offer.status)
  if day < today {
    fail calls.invalid("That was for {days.short(day)}, which has passed.")
  }

  next = status_after(status, answer) else fail calls.invalid(too_late(status))
  seen.check_unchanged(Details(placed))
  Placed { ..placed, offer: Offer { ..placed.offer, status: next } }
}

table status_after(status: Status, answer: Answer) -> Status? {
  :waiting  | :accept   => :accepted
  :waiting  | :decline  => :declined
  :accepted | :pull_out => :pulled_out
  _         | _         => none
}

table too_late(status: Status) -> Str {
  :waiting    => "You haven't accepted this offer."
  :accepted   => "You've already accepted this offer."
  :declined   => "You've already declined this offer."
  :pulled_out => "You've already pulled out of this part."
  :withdrawn  => "The director has withdrawn this offer."
  :moved      => "This shoot has moved, and you have a new offer for it."
}

// Says whether the shoot can move. Repeating a reply marks or unmarks the day again, with no mail.
export mutation answer_question(
  user: User,
  edit db: State,
  edit tx: Tx,
  seen: Seen<Asked>,
  reply: Reply,
) {
  claim if succeeds {
    promises.are_kept(old db, db, Caller.of(user), cairo.today(old tx.now))
  }

  // The reply is saved for the day that the actor saw.
  claim if succeeds {
    Asked { number, day, .. } = seen.value
    promises.offer_at(old db, (user.id, number)) is some(was)
      and promises.offer_at(db, (user.id, number))
        == Offer { ..was, question: Question { day, reply } }
  }

  // Anyone who's asked can say no, and no reply ends an offer.
  claim if reply is :no and is_asked(old db, user.id, seen.value, cairo.today(old tx.now)) {
    succeeds
  }

  claim every key: OfferKey {
    promises.offer_at(db, key)?.status == promises.offer_at(old db, key)?.status
  }

  // No other day changes, and nobody else's.
  claim every actor_id: Text {
    every day: Date {
      (actor_id == user.id and day == seen.value.day)
        or promises.is_free(db, actor_id, day) == promises.is_free(old db, actor_id, day)
    }
  }

  // A yes marks that day free. A no takes it off, unless another shoot is counting on it.
  claim if succeeds and reply is :yes { promises.is_free(db, user.id, seen.value.day) }
  claim if succeeds and reply is :no {
    Asked { number, day, .. } = seen.value
    is_needed = promises.holds_a_part(old db, user.id, day)
      or promises.has_another_yes(old db, (user.id, number), day, cairo.today(old tx.now))
    promises.is_free(db, user.id, day) == (promises.is_free(old db, user.id, day) and is_needed)
  }

  today = cairo.today(tx.now)
  own = access.own_offer(db, user, seen.value.number)
  asked = Asked.of(own, today) else fail calls.invalid("That question is no longer open.")
  seen.check_unchanged(asked)
  free = db.free_days_of(user.id)
  if reply is :yes {
    if db.holds_a_part(user.id, asked.day) {
      fail calls.invalid("You hold another part on {days.short(asked.day)}, so you can't say yes.")
    }

    access.check_is_actor(user)
    if not free.has(asked.day) { db.free_days.put(user.id, (free + [asked.day]).sorted()) }
  } else if free.has(asked.day) and not is_needed_elsewhere(db, user, asked, today) {
    db.free_days.put(user.id, free.filter(day => day != asked.day))
  }

  proof promises.calendar_edit_is_sound(old db, db, today)
  spec marked = db
  question = Question { day: asked.day, reply }
  if own.offer.question == question { return }
  placed = Placed { ..own, offer: Offer { ..own.offer, question } }
  db.put_offer(placed)
  proof promises.offer_edits_are_sound(marked, db, today)
  notices.replied(db, edit tx, placed, asked.day, reply)
}

// Whether the actor holds a part that day, or has said yes to it in another question that's open.
fn is_needed_elsewhere(db: State, user: User, asked: Asked, today: Date) -> Bool {
  claim result
    == (promises.holds_a_part(db, user.id, asked.day)
      or promises.has_another_yes(db, (user.id, asked.number), asked.day, today))

  yes = Question { day: asked.day, reply: :yes }
  db.holds_a_part(user.id, asked.day)
    or access.own_offers(db, user)
      .any(it => it.number() != asked.number and it.offer.open_question(today) == yes)
}
