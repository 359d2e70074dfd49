// What's proved about the saved state. None of this runs. It reads the rows themselves, and calls
// nothing that the mutations or the checks in offer_rules.stet use to decide, such as an index.
import time { Date }
import server/private_rows
import ../share/family { Family, Part }
import ./offer { Offer, OfferKey, Terms }
import ./state { Casting, State }

// ## Reading the rows

pub spec fn offer_at(db: State, key: OfferKey) -> Offer? {
  stored = db.offers.row(key) else return none
  stored.read(private_rows.read_as(stored.owner))
}

// The terms of an offer that's out, which means that it's waiting or accepted.
pub spec fn held_at(db: State, key: OfferKey) -> Terms? {
  offer = offer_at(db, key) else return none
  if offer.status is :waiting | :accepted { offer.terms } else { none }
}

pub spec fn casting_at(db: State, id: Str) -> Casting? {
  stored = db.castings.row(id) else return none
  stored.read(private_rows.read_as(stored.owner))
}

pub spec fn is_free(db: State, actor_id: Str, day: Date) -> Bool {
  db.free_days.row(actor_id) is some(days) and days.has(day)
}

pub spec fn holds_a_part(db: State, actor_id: Str, day: Date) -> Bool {
  any key: OfferKey { key.0 == actor_id and held_at(db, key)?.day == day }
}

// The actor is free that day, and has the part's gender. The age is one that they can play, and
// that the part asks for.
pub spec fn can_play(db: State, actor_id: Str, part: Part, age: Int, day: Date) -> Bool {
  db.actors.row(actor_id) is some(actor)
    and (part.gender is none or part.gender == actor.profile.gender)
    and actor.profile.ages.low <= age <= actor.profile.ages.high
    and part.ages.low <= age <= part.ages.high
    and is_free(db, actor_id, day)
}

// ## What's always true

pub spec fn is_sound(db: State, today: Date) -> Bool {
  offers_are_their_actors(db)
    and nobody_holds_two_parts(db)
    and actors_can_play(db, today)
    and offers_fit_their_castings(db, today)
    and offers_fit_each_other(db)
}

pub spec fn offers_are_their_actors(db: State) -> Bool {
  every key: OfferKey {
    if db.offers.row(key) is some(stored) { stored.owner == key.0 }
  }
}

pub spec fn nobody_holds_two_parts(db: State) -> Bool {
  every a: OfferKey {
    every b: OfferKey {
      if held_at(db, a) is some(one) and held_at(db, b) is some(other) {
        a == b or a.0 != b.0 or one.day != other.day
      }
    }
  }
}

pub spec fn actors_can_play(db: State, today: Date) -> Bool {
  every key: OfferKey {
    if held_at(db, key) is some(terms) and terms.day >= today {
      can_play(db, key.0, terms.part, terms.age, terms.day)
    }
  }
}

// An offer that's out is for its casting's day and one of its parts. The casting lasts until then.
pub spec fn offers_fit_their_castings(db: State, today: Date) -> Bool {
  every key: OfferKey {
    if held_at(db, key) is some(terms) {
      if casting_at(db, terms.casting_id) is some(casting) {
        casting.day == terms.day and casting.brief.family.parts.has(terms.part)
      } else {
        terms.day < today
      }
    }
  }
}

// No part is on offer twice, and the ages that are on offer satisfy every gap between them.
pub spec fn offers_fit_each_other(db: State) -> Bool {
  every a: OfferKey {
    every b: OfferKey {
      if held_at(db, a) is some(one)
          and held_at(db, b) is some(other)
          and one.casting_id == other.casting_id
          and casting_at(db, one.casting_id) is some(casting) {
        (a == b or one.part.id != other.part.id)
          and keep_gaps(casting.brief.family, one.part, one.age, other.part, other.age)
      }
    }
  }
}

pub spec fn keep_gaps(
  family: Family,
  older: Part,
  older_age: Int,
  younger: Part,
  younger_age: Int,
) -> Bool {
  every gap in family.gaps {
    if gap.older == older.id and gap.younger == younger.id {
      gap.least <= older_age - younger_age <= gap.most
    }
  }
}
