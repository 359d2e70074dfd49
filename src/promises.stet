// What's proved about the saved state. None of this runs. It reads the rows themselves, and calls
// nothing that the mutations or the checks in offer_rules.stet use to decide, such as an index.
part proofs/promises

import time { Date }
import server/backend { Tx, User }
import server/private_rows
import ../share/ages { Age }
import ../share/family { Family, Part, ids_differ }
import ../share/playing_ages { Link }
import ./families { Member }
import ./offer { Offer, OfferKey, Placed, Question, Terms }
import ./roles { Role }
import ./state { Casting, State }

// ## Reading the rows

pub spec fn offer_at(db: State, key: OfferKey) -> Offer? {
  stored = db.offers.row(key) else return none
  stored.read(private_rows.read_as(stored.owner))
}

// The terms of an offer that's out, which means that it's waiting or accepted.
pub spec fn held_at(db: State, key: OfferKey) -> Terms? {
  offer = offer_at(db, key) else return none
  if offer.status is :waiting | :accepted { offer.terms } else { none }
}

pub spec fn casting_at(db: State, id: Str) -> Casting? {
  stored = db.castings.row(id) else return none
  stored.read(private_rows.read_as(stored.owner))
}

pub spec fn is_free(db: State, actor_id: Str, day: Date) -> Bool {
  db.free_days.row(actor_id) is some(days) and days.has(day)
}

pub spec fn holds_a_part(db: State, actor_id: Str, day: Date) -> Bool {
  any key: OfferKey { key.0 == actor_id and held_at(db, key)?.day == day }
}

// The actor is free that day, and has the part's gender. The age is one that they can play, and
// that the part asks for.
pub spec fn can_play(db: State, actor_id: Str, part: Part, age: Int, day: Date) -> Bool {
  db.actors.row(actor_id) is some(actor)
    and (part.gender is none or part.gender == actor.profile.gender)
    and actor.profile.ages.low <= age <= actor.profile.ages.high
    and part.ages.low <= age <= part.ages.high
    and is_free(db, actor_id, day)
}

// ## What's always true

pub spec fn is_sound(db: State, today: Date) -> Bool {
  offers_are_their_actors(db)
    and nobody_holds_two_parts(db)
    and actors_can_play(db, today)
    and offers_fit_their_castings(db, today)
    and offers_fit_each_other(db)
    and offers_out_are_the_latest(db)
}

// A new server's state is sound, and time passing doesn't spoil it.
pub proof fn starts_and_stays_sound(db: State, today: Date, later: Date) {
  claim is_sound(State {}, today)
  claim if is_sound(db, today) and today <= later { is_sound(db, later) }
}

pub spec fn offers_are_their_actors(db: State) -> Bool {
  every key: OfferKey {
    if db.offers.row(key) is some(stored) { stored.owner == key.0 }
  }
}

pub spec fn nobody_holds_two_parts(db: State) -> Bool {
  every a: OfferKey {
    every b: OfferKey {
      if held_at(db, a) is some(one) and held_at(db, b) is some(other) {
        a == b or a.0 != b.0 or one.day != other.day
      }
    }
  }
}

pub spec fn actors_can_play(db: State, today: Date) -> Bool {
  every key: OfferKey {
    if held_at(db, key) is some(terms) and terms.day >= today {
      can_play(db, key.0, terms.part, terms.age, terms.day)
    }
  }
}

// An offer that's out is for its casting's day and one of its parts. The casting lasts until then.
pub spec fn offers_fit_their_castings(db: State, today: Date) -> Bool {
  every key: OfferKey {
    if held_at(db, key) is some(terms) {
      if casting_at(db, terms.casting_id) is some(casting) {
        casting.day == terms.day and casting.brief.family.parts.has(terms.part)
      } else {
        terms.day < today
      }
    }
  }
}

// No part is on offer twice, and the ages that are on offer satisfy every gap between them.
pub spec fn offers_fit_each_other(db: State) -> Bool {
  every a: OfferKey {
    every b: OfferKey {
      if held_at(db, a) is some(one)
          and held_at(db, b) is some(other)
          and one.casting_id == other.casting_id
          and casting_at(db, one.casting_id) is some(casting) {
        (a == b or one.part.id != other.part.id)
          and keep_gaps(casting.brief.family, one.part, one.age, other.part, other.age)
      }
    }
  }
}

// An offer that's out has a higher number than its actor's others in that casting. So the numbers
// say whether a refusal came before a move or after it.
pub spec fn offers_out_are_the_latest(db: State) -> Bool {
  every a: OfferKey {
    every b: OfferKey {
      if held_at(db, a) is some(one) and offer_at(db, b) is some(other) {
        a.0 != b.0 or one.casting_id != other.terms.casting_id or a.1 >= b.1
      }
    }
  }
}

// The key has a higher number than any of its actor's offers.
pub spec fn is_past_the_last(db: State, key: OfferKey) -> Bool {
  every other: OfferKey {
    if other.0 == key.0 and offer_at(db, other) is not none { other.1 < key.1 }
  }
}

pub spec fn keep_gaps(
  family: Family,
  older: Part,
  older_age: Int,
  younger: Part,
  younger_age: Int,
) -> Bool {
  every gap in family.gaps {
    if gap.older == older.id and gap.younger == younger.id {
      gap.least <= older_age - younger_age <= gap.most
    }
  }
}

// ## What's true of every change

// Whoever is making a change.
pub data Caller { id: Text, role: Int }

pub spec fn Caller.of(user: User) -> Caller { Caller { id: user.id, role: user.role } }

pub spec fn Caller.of_change(tx: Tx) -> Caller { Caller { id: tx.user_id, role: tx.role } }

pub spec fn are_kept(before: State, after: State, caller: Caller, today: Date) -> Bool {
  only_directors_edit(before, after, caller)
    and if is_sound(before, today) {
      is_sound(after, today)
        and offers_change_properly(before, after, caller, today)
        and only_families_are_offered(before, after, today)
        and leavers_hold_nothing(before, after, today)
        and acceptances_are_their_own(before, after, caller)
        and only_the_carried_show_as_moved(before, after)
    }
}

pub spec fn only_directors_edit(before: State, after: State, caller: Caller) -> Bool {
  every id: Text {
    identical(before.castings.row(id), after.castings.row(id))
      or ((before.castings.row(id) is none or directs(before, caller, id))
        and (after.castings.row(id) is none or directs(after, caller, id)))
  }
}

// Nobody who leaves the roster is left holding a part that's still to be shot.
pub spec fn leavers_hold_nothing(before: State, after: State, today: Date) -> Bool {
  every key: OfferKey {
    if before.unlisted.row(key.0) is none and after.unlisted.row(key.0) is not none {
      if held_at(after, key) is some(terms) { terms.day < today }
    }
  }
}

// An offer is never removed, and doesn't change after its day.
pub spec fn offers_change_properly(
  before: State,
  after: State,
  caller: Caller,
  today: Date,
) -> Bool {
  every key: OfferKey {
    if offer_at(after, key) is some(now) {
      offer_at(before, key) == now
        or (now.terms.day >= today
          and is_proper_change(
            offer_at(before, key),
            now,
            is_actor: key.0 == caller.id,
            is_director: directs(before, caller, now.terms.casting_id),
          ))
    } else {
      offer_at(before, key) is none
    }
  }
}

// An offer keeps its terms. Only its actor answers it or replies to its question. Only a director
// of its casting makes it, withdraws it, moves it, or changes what it says or asks about the shoot.
pub spec fn is_proper_change(
  previous: Offer?,
  now: Offer,
  is_actor: Bool,
  is_director: Bool,
) -> Bool {
  has_no_reply = now.question?.reply is none
  was = previous else return is_director and now.status is :waiting | :accepted and has_no_reply
  is_directors_doing = is_director and (has_no_reply or now.question == was.question)
  is_a_reply = now.question?.day == was.question?.day
    and now == Offer { ..was, question: now.question }
  was.terms == now.terms and match (was.status, now.status) {
    (:waiting, :accepted) | (:waiting, :declined) | (:accepted, :pulled_out) => is_actor
      and now == Offer { ..was, status: now.status }
    (:waiting | :accepted, :withdrawn | :moved) => is_directors_doing
    (:waiting, :waiting) | (:accepted, :accepted) => is_directors_doing or (is_actor and is_a_reply)
    else => false
  }
}

pub spec fn directs(db: State, caller: Caller, casting_id: Str) -> Bool {
  db.castings.row(casting_id) is some(stored)
    and caller.role >= Role.director.rank()
    and (stored.owner == caller.id or caller.role >= Role.admin.rank())
}

// Each new offer goes to someone who may have it, and completes a family.
pub spec fn only_families_are_offered(before: State, after: State, today: Date) -> Bool {
  every key: OfferKey {
    if offer_at(before, key) is none and offer_at(after, key) is some(offer) {
      Terms { casting_id, day, .. } = offer.terms
      if is_carried_over(before, after, key) {
        has_moved_whole(before, after, casting_id, day, today)
      } else {
        may_have(before, key.0, offer)
          and (has_offered_a_family(before, after, casting_id, day, today)
            or (has_moved_whole(before, after, casting_id, day, today)
              and not said_no_to_moving(before, key.0, offer.terms)))
      }
    }
  }
}

pub spec fn may_have(db: State, actor_id: Text, offer: Offer) -> Bool {
  Terms { casting_id, part, day, age, .. } = offer.terms
  offer.status is :waiting
    and families.may_be_offered(db, casting_id, part, Member { actor_id, age }, day)
}

// Each of the casting's parts is now on offer, to the actors of a family that could be cast that
// day.
pub spec fn has_offered_a_family(
  before: State,
  after: State,
  casting_id: Str,
  day: Date,
  today: Date,
) -> Bool {
  casting = casting_at(after, casting_id) else return false
  family = casting.brief.family
  families.is_open_day(before, casting_id, day, today) and any cast: List<Member> {
    families.is_family(before, casting_id, family, cast, day) and every i in 0..cast.size {
      families.has_offer(after, casting_id, family.parts[i].id, cast[i])
    }
  }
}

// ## Moving a shoot

// An offer only becomes accepted by its own actor's doing, or because they had accepted the same
// terms and said yes to its day.
pub spec fn acceptances_are_their_own(before: State, after: State, caller: Caller) -> Bool {
  every key: OfferKey {
    if offer_at(after, key) is some(now) and now.status is :accepted {
      if offer_at(before, key) is some(was) {
        was.status is :accepted or key.0 == caller.id
      } else {
        any old_key: OfferKey {
          old_key.0 == key.0
            and offer_at(before, old_key) is some(was)
            and was.status is :accepted
            and was.question == Question { day: now.terms.day, reply: :yes }
            and now.terms == Terms { ..was.terms, day: now.terms.day }
        }
      }
    }
  }
}

// This offer's actor has said yes to the day, has it marked free, and holds no part then.
pub spec fn is_coming(db: State, key: OfferKey, day: Date) -> Bool {
  held_at(db, key) is not none
    and offer_at(db, key)?.question == Question { day, reply: :yes }
    and is_free(db, key.0, day)
    and not holds_a_part(db, key.0, day)
}

// The actor holds this part for another day, and has said no to this one.
pub spec fn said_no_to_moving(db: State, actor_id: Text, terms: Terms) -> Bool {
  any key: OfferKey {
    key.0 == actor_id
      and held_at(db, key) is some(held)
      and held.casting_id == terms.casting_id
      and held.part.id == terms.part.id
      and offer_at(db, key)?.question == Question { day: terms.day, reply: :no }
  }
}

// This offer's actor has said yes to the day in another question, which is still open.
pub spec fn has_another_yes(db: State, key: OfferKey, day: Date, today: Date) -> Bool {
  any other: OfferKey {
    other.0 == key.0
      and other != key
      and db.offers.row(other)?.owner == key.0
      and held_at(db, other) is some(terms)
      and (terms.day >= today and day >= today)
      and offer_at(db, other)?.question == Question { day, reply: :yes }
  }
}

// The offer at `to` is new, and is the one at `from` but for its day.
pub spec fn is_carried(before: State, after: State, from: OfferKey, to: OfferKey) -> Bool {
  was = offer_at(before, from) else return false
  now = offer_at(after, to) else return false
  from.0 == to.0
    and offer_at(before, to) is none
    and is_coming(before, from, now.terms.day)
    and before.unlisted.row(from.0) is none
    and now.terms == Terms { ..was.terms, day: now.terms.day }
    and now.status == was.status
    and offer_at(after, from)?.status == :moved
}

pub spec fn is_carried_over(before: State, after: State, to: OfferKey) -> Bool {
  any from: OfferKey { is_carried(before, after, from, to) }
}

pub spec fn only_the_carried_show_as_moved(before: State, after: State) -> Bool {
  every from: OfferKey {
    if held_at(before, from) is not none and offer_at(after, from)?.status == :moved {
      any to: OfferKey { is_carried(before, after, from, to) }
    }
  }
}

// All of the casting's old offers have ended, and each of its parts is on offer for a day in its
// period. That they fit is a part of `is_sound`.
pub spec fn has_moved_whole(
  before: State,
  after: State,
  casting_id: Str,
  day: Date,
  today: Date,
) -> Bool {
  casting = casting_at(after, casting_id) else return false
  families.is_open_day(after, casting_id, day, today)
    and (every part in casting.brief.family.parts {
      families.is_on_offer(after, casting_id, part.id)
    })
    and every key: OfferKey {
      if held_at(before, key)?.casting_id == casting_id { held_at(after, key) is none }
    }
}
