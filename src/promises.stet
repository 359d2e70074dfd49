// What's proved about the saved state. None of this runs. It reads the rows themselves, and calls
// nothing that the mutations or the checks in offer_rules.stet use to decide, such as an index.
part proofs/promises

import time { Date }
import server/backend { Tx, User }
import server/private_rows
import ../share/ages { Age }
import ../share/family { Family, Part, ids_differ }
import ../share/playing_ages { Link }
import ./families { Member }
import ./offer { Offer, OfferKey, Placed, Terms }
import ./roles { Role }
import ./state { Casting, State }

// ## Reading the rows

pub spec fn offer_at(db: State, key: OfferKey) -> Offer? {
  stored = db.offers.row(key) else return none
  stored.read(private_rows.read_as(stored.owner))
}

// The terms of an offer that's out, which means that it's waiting or accepted.
pub spec fn held_at(db: State, key: OfferKey) -> Terms? {
  offer = offer_at(db, key) else return none
  if offer.status is :waiting | :accepted { offer.terms } else { none }
}

pub spec fn casting_at(db: State, id: Str) -> Casting? {
  stored = db.castings.row(id) else return none
  stored.read(private_rows.read_as(stored.owner))
}

pub spec fn is_free(db: State, actor_id: Str, day: Date) -> Bool {
  db.free_days.row(actor_id) is some(days) and days.has(day)
}

pub spec fn holds_a_part(db: State, actor_id: Str, day: Date) -> Bool {
  any key: OfferKey { key.0 == actor_id and held_at(db, key)?.day == day }
}

// The actor is free that day, and has the part's gender. The age is one that they can play, and
// that the part asks for.
pub spec fn can_play(db: State, actor_id: Str, part: Part, age: Int, day: Date) -> Bool {
  db.actors.row(actor_id) is some(actor)
    and (part.gender is none or part.gender == actor.profile.gender)
    and actor.profile.ages.low <= age <= actor.profile.ages.high
    and part.ages.low <= age <= part.ages.high
    and is_free(db, actor_id, day)
}

// ## What's always true

pub spec fn is_sound(db: State, today: Date) -> Bool {
  offers_are_their_actors(db)
    and nobody_holds_two_parts(db)
    and actors_can_play(db, today)
    and offers_fit_their_castings(db, today)
    and offers_fit_each_other(db)
}

// A new server's state is sound, and time passing doesn't spoil it.
pub proof fn starts_and_stays_sound(db: State, today: Date, later: Date) {
  claim is_sound(State {}, today)
  claim if is_sound(db, today) and today <= later { is_sound(db, later) }
}

pub spec fn offers_are_their_actors(db: State) -> Bool {
  every key: OfferKey {
    if db.offers.row(key) is some(stored) { stored.owner == key.0 }
  }
}

pub spec fn nobody_holds_two_parts(db: State) -> Bool {
  every a: OfferKey {
    every b: OfferKey {
      if held_at(db, a) is some(one) and held_at(db, b) is some(other) {
        a == b or a.0 != b.0 or one.day != other.day
      }
    }
  }
}

pub spec fn actors_can_play(db: State, today: Date) -> Bool {
  every key: OfferKey {
    if held_at(db, key) is some(terms) and terms.day >= today {
      can_play(db, key.0, terms.part, terms.age, terms.day)
    }
  }
}

// An offer that's out is for its casting's day and one of its parts. The casting lasts until then.
pub spec fn offers_fit_their_castings(db: State, today: Date) -> Bool {
  every key: OfferKey {
    if held_at(db, key) is some(terms) {
      if casting_at(db, terms.casting_id) is some(casting) {
        casting.day == terms.day and casting.brief.family.parts.has(terms.part)
      } else {
        terms.day < today
      }
    }
  }
}

// No part is on offer twice, and the ages that are on offer satisfy every gap between them.
pub spec fn offers_fit_each_other(db: State) -> Bool {
  every a: OfferKey {
    every b: OfferKey {
      if held_at(db, a) is some(one)
          and held_at(db, b) is some(other)
          and one.casting_id == other.casting_id
          and casting_at(db, one.casting_id) is some(casting) {
        (a == b or one.part.id != other.part.id)
          and keep_gaps(casting.brief.family, one.part, one.age, other.part, other.age)
      }
    }
  }
}

pub spec fn keep_gaps(
  family: Family,
  older: Part,
  older_age: Int,
  younger: Part,
  younger_age: Int,
) -> Bool {
  every gap in family.gaps {
    if gap.older == older.id and gap.younger == younger.id {
      gap.least <= older_age - younger_age <= gap.most
    }
  }
}

// ## What's true of every change

// Whoever is making a change.
pub data Caller { id: Text, role: Int }

pub spec fn Caller.of(user: User) -> Caller { Caller { id: user.id, role: user.role } }

pub spec fn Caller.of_change(tx: Tx) -> Caller { Caller { id: tx.user_id, role: tx.role } }

pub spec fn are_kept(before: State, after: State, caller: Caller, today: Date) -> Bool {
  only_directors_edit(before, after, caller)
    and if is_sound(before, today) {
      is_sound(after, today)
        and offers_move_properly(before, after, caller, today)
        and only_families_are_offered(before, after, today)
        and leavers_hold_nothing(before, after, today)
    }
}

pub spec fn only_directors_edit(before: State, after: State, caller: Caller) -> Bool {
  every id: Text {
    identical(before.castings.row(id), after.castings.row(id))
      or ((before.castings.row(id) is none or directs(before, caller, id))
        and (after.castings.row(id) is none or directs(after, caller, id)))
  }
}

// Nobody who leaves the roster is left holding a part that's still to be shot.
pub spec fn leavers_hold_nothing(before: State, after: State, today: Date) -> Bool {
  every key: OfferKey {
    if before.unlisted.row(key.0) is none and after.unlisted.row(key.0) is not none {
      if held_at(after, key) is some(terms) { terms.day < today }
    }
  }
}

// An offer is never removed, and doesn't change after its day.
pub spec fn offers_move_properly(before: State, after: State, caller: Caller, today: Date) -> Bool {
  every key: OfferKey {
    if offer_at(after, key) is some(now) {
      offer_at(before, key) == now
        or (now.terms.day >= today
          and is_proper_move(
            offer_at(before, key),
            now,
            is_actor: key.0 == caller.id,
            is_director: directs(before, caller, now.terms.casting_id),
          ))
    } else {
      offer_at(before, key) is none
    }
  }
}

// An offer keeps its terms. Only its actor answers it, and only a director of its casting makes it,
// withdraws it or changes what it says about the shoot.
pub spec fn is_proper_move(
  previous: Offer?,
  now: Offer,
  is_actor: Bool,
  is_director: Bool,
) -> Bool {
  was = previous else return is_director and now.status is :waiting
  was.terms == now.terms and match (was.status, now.status) {
    (:waiting, :accepted) | (:waiting, :declined) | (:accepted, :pulled_out) =>
      is_actor and was.shoot == now.shoot and was.family_size == now.family_size
    (:waiting, :withdrawn) | (:accepted, :withdrawn) => is_director
    (:waiting, :waiting) | (:accepted, :accepted) => is_director
    else => false
  }
}

pub spec fn directs(db: State, caller: Caller, casting_id: Str) -> Bool {
  db.castings.row(casting_id) is some(stored)
    and caller.role >= Role.director.rank()
    and (stored.owner == caller.id or caller.role >= Role.admin.rank())
}

// Each new offer goes to someone who may have it, and completes a family.
pub spec fn only_families_are_offered(before: State, after: State, today: Date) -> Bool {
  every key: OfferKey {
    if offer_at(before, key) is none and offer_at(after, key) is some(offer) {
      Terms { casting_id, part, day, age, .. } = offer.terms
      families.may_be_offered(before, casting_id, part, Member { actor_id: key.0, age }, day)
        and has_offered_a_family(before, after, casting_id, day, today)
    }
  }
}

// Each of the casting's parts is now on offer, to the actors of a family that could be cast that
// day.
pub spec fn has_offered_a_family(
  before: State,
  after: State,
  casting_id: Str,
  day: Date,
  today: Date,
) -> Bool {
  casting = casting_at(after, casting_id) else return false
  family = casting.brief.family
  families.is_open_day(before, casting_id, day, today) and any cast: List<Member> {
    families.is_family(before, casting_id, family, cast, day) and every i in 0..cast.size {
      families.has_offer(after, casting_id, family.parts[i].id, cast[i])
    }
  }
}
