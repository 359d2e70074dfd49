// Which families can be cast, in terms of the saved rows alone. None of this runs: the board and
// the offers are proved to agree with it.
import time { Date }
import ../share/ages { Age }
import ../share/family { Family, Part }
import ./offer { OfferKey, Question }
import ./promises { can_play, casting_at, held_at, holds_a_part, keep_gaps, offer_at }
import ./state { Casting, State }

pub spec fn is_on_offer(db: State, casting_id: Str, part_id: Int) -> Bool {
  any key: OfferKey {
    held_at(db, key) is some(terms) and terms.casting_id == casting_id and terms.part.id == part_id
  }
}

// The actor has turned the part down for this day, and no move has carried them to it since.
pub spec fn has_turned_down(
  db: State,
  casting_id: Str,
  part_id: Int,
  actor_id: Str,
  day: Date,
) -> Bool {
  any key: OfferKey {
    key.0 == actor_id
      and offer_at(db, key) is some(offer)
      and offer.terms.casting_id == casting_id
      and offer.terms.part.id == part_id
      and ((offer.status is :declined | :pulled_out and offer.terms.day == day)
        or offer.refused_day == day)
      and not was_carried_since(db, casting_id, part_id, key, day)
  }
}

// A later offer of the part to the same actor has moved, on their yes to this day.
pub spec fn was_carried_since(
  db: State,
  casting_id: Str,
  part_id: Int,
  refused: OfferKey,
  day: Date,
) -> Bool {
  any key: OfferKey {
    (key.0 == refused.0 and key.1 > refused.1)
      and offer_at(db, key) is some(offer)
      and offer.terms.casting_id == casting_id
      and offer.terms.part.id == part_id
      and offer.status is :moved
      and offer.question == Question { day, reply: :yes }
  }
}

// An actor, at the age that they'd play.
pub data Member { actor_id: Text, age: Age }

pub spec fn has_offer(db: State, casting_id: Str, part_id: Int, member: Member) -> Bool {
  any key: OfferKey {
    key.0 == member.actor_id
      and held_at(db, key) is some(terms)
      and terms.casting_id == casting_id
      and terms.part.id == part_id
      and terms.age == member.age
  }
}

pub spec fn may_be_offered(
  db: State,
  casting_id: Str,
  part: Part,
  member: Member,
  day: Date,
) -> Bool {
  can_play(db, member.actor_id, part, member.age, day)
    and db.unlisted.row(member.actor_id) is none
    and not holds_a_part(db, member.actor_id, day)
    and not has_turned_down(db, casting_id, part.id, member.actor_id, day)
}

// A part that's on offer stays with its actor, at the age that they were offered.
pub spec fn may_take(db: State, casting_id: Str, part: Part, member: Member, day: Date) -> Bool {
  if is_on_offer(db, casting_id, part.id) {
    has_offer(db, casting_id, part.id, member)
  } else {
    may_be_offered(db, casting_id, part, member, day)
  }
}

// A different actor for each part, in order, at ages that satisfy all the gaps together.
pub spec fn is_family(
  db: State,
  casting_id: Str,
  family: Family,
  cast: [Member],
  day: Date,
) -> Bool {
  cast.size == family.parts.size
    and (every i in 0..cast.size { may_take(db, casting_id, family.parts[i], cast[i], day) })
    and every i in 0..cast.size {
      every j in 0..cast.size {
        (i == j or cast[i].actor_id != cast[j].actor_id)
          and keep_gaps(family, family.parts[i], cast[i].age, family.parts[j], cast[j].age)
      }
    }
}

// The day is in the period and hasn't passed, and no offers are out for another.
pub spec fn is_open_day(db: State, casting_id: Str, day: Date, today: Date) -> Bool {
  casting_at(db, casting_id) is some(casting)
    and casting.brief.period.first <= day <= casting.brief.period.last
    and day >= today
    and every key: OfferKey {
      if held_at(db, key) is some(terms) and terms.casting_id == casting_id { terms.day == day }
    }
}

// The director has chosen this day, or has chosen none that's still to come.
pub spec fn is_wanted_day(casting: Casting, day: Date, today: Date) -> Bool {
  if casting.day is some(chosen) and chosen >= today { chosen == day } else { true }
}

// Who is penciled in for a part. That doesn't count while the part is on offer.
pub spec fn penciled(db: State, casting_id: Str, part: Part) -> Text? {
  casting = casting_at(db, casting_id) else return none
  actor_id = casting.picks.get(part.id) else return none
  if is_on_offer(db, casting_id, part.id) or db.actors.row(actor_id) is none { return none }
  actor_id
}

pub spec fn has_picks(cast: [Member], picks: [Text?]) -> Bool {
  cast.size == picks.size and every i in 0..cast.size {
    if picks[i] is some(actor_id) { cast[i].actor_id == actor_id }
  }
}

// There's a whole family for this day, in which each of the picks has their part.
pub spec fn can_complete(
  db: State,
  casting_id: Str,
  family: Family,
  picks: [Text?],
  day: Date,
) -> Bool {
  any cast: List<Member> {
    is_family(db, casting_id, family, cast, day) and has_picks(cast, picks)
  }
}

pub spec fn picks_of(db: State, casting_id: Str, family: Family) -> [Text?] {
  family.parts.map(part => penciled(db, casting_id, part))
}

// The family can be completed on this day, whichever day has been chosen.
pub spec fn is_possible_day(db: State, casting_id: Str, day: Date, today: Date) -> Bool {
  casting = casting_at(db, casting_id) else return false
  family = casting.brief.family
  is_open_day(db, casting_id, day, today)
    and can_complete(db, casting_id, family, picks_of(db, casting_id, family), day)
}

// With this actor in the part at this position, the family can be completed on a day that's wanted.
pub spec fn is_candidate_on(
  db: State,
  casting_id: Str,
  part: Int,
  actor_id: Text,
  day: Date,
  today: Date,
) -> Bool {
  casting = casting_at(db, casting_id) else return false
  family = casting.brief.family
  0 <= part < family.parts.size
    and is_open_day(db, casting_id, day, today)
    and is_wanted_day(casting, day, today)
    and can_complete(
      db,
      casting_id,
      family,
      picks_of(db, casting_id, family).with_item_at(part, some(actor_id)),
      day,
    )
}

// With these picks, the family can be completed on some day that's wanted.
pub spec fn has_a_wanted_day(db: State, casting_id: Str, picks: [Text?], today: Date) -> Bool {
  casting = casting_at(db, casting_id) else return false
  any day: Date {
    is_open_day(db, casting_id, day, today)
      and is_wanted_day(casting, day, today)
      and can_complete(db, casting_id, casting.brief.family, picks, day)
  }
}

// The family can't be completed with those who are penciled in, but could be without them.
pub spec fn needs_other_picks(db: State, casting_id: Str, today: Date) -> Bool {
  family = casting_at(db, casting_id)?.brief.family else return false
  not has_a_wanted_day(db, casting_id, picks_of(db, casting_id, family), today)
    and has_a_wanted_day(db, casting_id, family.parts.map(_ => none), today)
}

// A possible day is chosen, and some parts aren't on offer, all of which have someone penciled in.
pub spec fn is_ready_to_offer(db: State, casting_id: Str, today: Date) -> Bool {
  casting = casting_at(db, casting_id) else return false
  parts = casting.brief.family.parts
  casting.day is some(day)
    and is_possible_day(db, casting_id, day, today)
    and (any part in parts { not is_on_offer(db, casting_id, part.id) })
    and every part in parts {
      is_on_offer(db, casting_id, part.id) or penciled(db, casting_id, part) is not none
    }
}
