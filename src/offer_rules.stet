// What `State.rules` asks of offers. This is written apart from the search, so it would catch a
// mistake there.
import time { Date }
import server/private_rows { Private }
import server/saved_state { Tx }
import ./offer { Offer, Placed, Question, Status, Terms }
import ./state { Casting, State }

pub fn guard(before: State, after: State, edit tx: Tx, today: Date) {
  State { actors, free_days, castings, offers, .. } = after

  tx.guard_rule(
    "an offer keeps its terms, and is moved on only by the right person, in time",
    offers.all_changes(
      before.offers,
      (key, was, now) => is_proper_step(tx, today, key.0, was, now),
    ),
  )

  tx.guard_rule(
    "an offer begins as accepted only if its actor had accepted the part, and said yes to the day",
    offers.all_changes(before.offers, (key, was, now) => {
      offer = inside(now else return true)
      was is not none or offer.status is :waiting or was_agreed(before, key.0, offer.terms)
    }),
  )

  only_families = offers.all_changes(before.offers, (_, was, now) => {
    if was is not none { return true }
    casting_id = inside(now else return true).terms.casting_id
    is_whole_family(after, casting_id) and offers_agree(after, casting_id, today)
  })

  tx.guard_rule("only a whole family is offered, whose ages fit and who share a day", only_families)

  only_proper_questions = offers.all_changes(before.offers, (_, was, now) => {
    offer = inside(now else return true)
    offer.question?.day == was.map(it => copy inside(it))?.question?.day
      or has_a_proper_question(after, offer.terms.casting_id, today)
  })

  tx.guard_rule(
    "a casting has one open question at most, about a day in its period",
    only_proper_questions
      and castings.all_changes(
        before.castings,
        (id, _, _) => has_a_proper_question(after, id, today),
      ),
  )

  tx.guard_rule(
    "an actor stays able to play the parts that they hold",
    actors.all_changes(before.actors, (id, _, _) => {
      still_held(after, id, today).all(offer => fits_actor(after, id, offer))
    }),
  )

  // This leaves the profile out, so that one that was saved by a wrong clock can't stop a no.
  tx.guard_rule(
    "an actor stays free on the days that they hold",
    free_days.all_changes(before.free_days, (id, _, now) => {
      still_held(after, id, today).all(offer => now?.has(offer.terms.day) == true)
    }),
  )
  tx.guard_rule(
    "a casting stays true to the offers that are out",
    castings.all_changes(before.castings, (id, _, _) => offers_agree(after, id, today)),
  )
}

// Only the rules may call this, as main.stet claims.
pub fn inside<T>(stored: Private<T>) -> read T {
  from stored

  stored.read(private_rows.read_as(stored.owner)) else panic("a row's owner can read it")
}

type Party = actor | director

// Who can take an offer from one status to another. One that's being made has no status yet.
table who_may_take(from: Status?, to: Status) -> Party? {
  none                              | :waiting or :accepted  => :director  // see `was_agreed`
  some(:waiting)                    | :accepted or :declined => :actor
  some(:accepted)                   | :pulled_out            => :actor
  some(:waiting) or some(:accepted) | :withdrawn or :moved   => :director
  _                                 | _                      => none
}

// An offer is never removed, since it's the actor's record too.
fn is_proper_step(
  tx: Tx,
  today: Date,
  actor_id: Str,
  was: Private<Offer>?,
  now: Private<Offer>?,
) -> Bool {
  stored = now else return false
  (offer, previous) = (inside(stored), was.map(it => copy inside(it)))
  if stored.owner != actor_id or offer.terms.day < today { return false }
  if previous is some(earlier) and earlier.terms != offer.terms { return false }

  if offer.question?.reply is not none and offer.question != previous?.question {
    return tx.user_id == actor_id and only_replies(previous else return false, offer)
  }

  // With the same status, the brief has been edited, or a question asked or canceled.
  is_director = state.may_direct(tx, offer.terms.director_id)
  if previous?.status == offer.status { return is_director }
  match who_may_take(previous?.status, offer.status) {
    some(:actor) => tx.user_id == actor_id
    some(:director) => is_director
    none => false
  }
}

fn only_replies(was: Offer, now: Offer) -> Bool {
  was.question?.day == now.question?.day and was == Offer { ..now, question: was.question }
}

fn was_agreed(before: State, actor_id: Str, terms: Terms) -> Bool {
  held_offers(before, terms.casting_id).any(it => {
    it.key.0 == actor_id
      and it.offer.status is :accepted
      and it.offer.question == Question { day: terms.day, reply: :yes }
      and Terms { ..it.offer.terms, day: terms.day } == terms
  })
}

fn still_held(db: State, actor_id: Str, today: Date) -> List<Offer> {
  offers = db.offers.all().under(actor_id).values().map(stored => copy inside(stored))
  offers.filter(it => it.status.holds_day and it.terms.day >= today)
}

// Whether the casting's offers are for a whole family, with one actor to each part.
fn is_whole_family(db: State, casting_id: Str) -> Bool {
  casting = inside(db.castings.get(casting_id) else return false)
  held = held_offers(db, casting_id)
  casting.brief.family.parts.all(part => held.count(it => it.offer.terms.part.id == part.id) == 1)
}

// Whether the casting's offers that are still to be shot are for one day, on which each actor is
// free, and at ages that suit the actors, the parts and all the gaps.
fn offers_agree(db: State, casting_id: Str, today: Date) -> Bool {
  held = held_offers(db, casting_id).filter(it => it.offer.terms.day >= today)
  casting = inside(db.castings.get(casting_id) else return held.is_empty())
  held.all(it => fits_part(casting, it.offer) and fits_actor(db, it.key.0, it.offer))
    and casting.brief.family.gaps.all(gap => {
      older = age_of(held, gap.older) else return true
      younger = age_of(held, gap.younger) else return true
      gap.least <= older - younger <= gap.most
    })
}

fn has_a_proper_question(db: State, casting_id: Str, today: Date) -> Bool {
  period = inside(db.castings.get(casting_id) else return true).brief.period
  held = held_offers(db, casting_id).filter(it => it.offer.terms.day >= today)
  asked = held.filter_map(it => it.offer.question?.day).filter(day => day >= today)
  asked.all(day => day == asked[0] and period.first <= day <= period.last)
}

fn held_offers(db: State, casting_id: Str) -> List<Placed> {
  rows = db.offers.all_with_key(it => it.casting, casting_id).to_list()
  placed = rows.map(((key, stored)) => Placed { key, offer: inside(stored) })
  placed.filter(it => it.offer.status.holds_day)
}

fn age_of(held: [Placed], part_id: Int) -> Int? {
  held.first_where(it => it.offer.terms.part.id == part_id)?.offer.terms.age
}

fn fits_part(casting: Casting, offer: Offer) -> Bool {
  terms = offer.terms
  casting.day == terms.day
    and casting.brief.family.parts.has(terms.part)
    and terms.part.ages.low <= terms.age <= terms.part.ages.high
}

// Saving a profile asks `Terms.suit`, so this mustn't.
fn fits_actor(db: State, actor_id: Str, offer: Offer) -> Bool {
  (terms, profile) = (offer.terms, db.actors.get(actor_id)?.profile else return false)
  free_days = db.free_days.get(actor_id) else return false
  profile.ages.low <= terms.age <= profile.ages.high
    and (terms.part.gender else profile.gender) == profile.gender
    and free_days.has(terms.day)
}
