// Why a move keeps the promises. Halfway through, the casting has its new day and only those who
// are coming have offers. That state is sound, so what's proved of sending covers the rest.
part of moving

// Each of the casting's offers has ended, and those who are coming have a copy for the new day.
spec fn ends_each_offer(before: State, after: State, id: Str, day: Date) -> Bool {
  every key: OfferKey {
    if held_at(before, key)?.casting_id == id {
      offer_at(after, key) is some(now)
        and is_ending(before, key, now, day)
        and if promises.is_coming(before, key, day) {
          any to: OfferKey { is_copy(before, after, key, to, day) }
        }
    }
  }
}

// An offer is moved if its actor is coming, and otherwise withdrawn. A no is kept as a refusal.
spec fn is_ending(before: State, key: OfferKey, now: Offer, day: Date) -> Bool {
  was = offer_at(before, key) else return false
  if promises.is_coming(before, key, day) {
    now == Offer { ..was, status: :moved }
  } else if was.question == Question { day, reply: :no } {
    now == Offer { ..was, status: :withdrawn, refused_day: day }
  } else {
    now == Offer { ..was, status: :withdrawn }
  }
}

spec fn is_copy(before: State, after: State, from: OfferKey, to: OfferKey, day: Date) -> Bool {
  was = offer_at(before, from) else return false
  from.0 == to.0
    and promises.is_past_the_last(before, to)
    and offer_at(after, to) == Offer { ..was, terms: Terms { ..was.terms, day }, question: none }
}

spec fn has_carried_offers(before: State, after: State, id: Str, day: Date) -> Bool {
  ends_each_offer(before, after, id, day)
    and (every key: OfferKey {
      identical(after.offers.row(key), before.offers.row(key))
        or (after.offers.row(key)?.owner == key.0
          and (held_at(before, key)?.casting_id == id or offer_at(before, key) is none))
    })
    and (every to: OfferKey {
      if is_new(before, after, to) {
        any from: OfferKey {
          held_at(before, from)?.casting_id == id
            and promises.is_coming(before, from, day)
            and is_copy(before, after, from, to, day)
        }
      }
    })
    and every a: OfferKey {
      every b: OfferKey {
        if is_new(before, after, a) and is_new(before, after, b) and a.0 == b.0 { a == b }
      }
    }
}

spec fn is_halfway(before: State, after: State, id: Text, day: Date) -> Bool {
  has_carried_offers(before, after, id, day)
    and promises.edits_casting(State { ..before, offers: after.offers }, after, id)
    and after.castings.row(id)?.owner == before.castings.row(id)?.owner
    and casting_at(before, id) is some(was)
    and casting_at(after, id) is some(now)
    and identical(was.brief, now.brief)
    and now.day == day
}

// ## From the lists to the rows

// All that has changed is that the offers in the list have been saved.
spec fn has_put(before: State, after: State, list: [Placed]) -> Bool {
  identical(after, State { ..before, offers: after.offers }) and every key: OfferKey {
    if (any it in list { it.key == key }) {
      after.offers.row(key)?.owner == key.0
        and any it in list { it.key == key and offer_at(after, key) == it.offer }
    } else {
      identical(after.offers.row(key), before.offers.row(key))
    }
  }
}

spec fn are_new(before: State, after: State, list: [Placed]) -> Bool {
  every it in list {
    offer_at(before, it.key) is none and offer_at(after, it.key) == it.offer
  }
}

spec fn is_copy_of(new: Placed, was: Placed, day: Date) -> Bool {
  new.key.0 == was.key.0
    and new.offer == Offer { ..was.offer, terms: Terms { ..was.offer.terms, day }, question: none }
}

proof fn carries_offers(
  before: State,
  emptied: State,
  after: State,
  id: Str,
  day: Date,
  held: [Placed],
  ended: [Placed],
  carried: [Placed],
) {
  require access.are_held_for(held, before, id)
  require has_put(before, emptied, ended)
    and has_put(emptied, after, carried)
    and are_new(emptied, after, carried)
  require every was in held {
    any it in ended { it.key == was.key }
  }

  require every it in ended {
    held_at(before, it.key)?.casting_id == id and is_ending(before, it.key, it.offer, day)
  }

  require every was in held {
    if promises.is_coming(before, was.key, day) {
      any it in carried { is_copy_of(it, was, day) }
    }
  }

  require every it in carried {
    any was in held {
      promises.is_coming(before, was.key, day) and is_copy_of(it, was, day)
    }
  }

  require every it in carried { promises.is_past_the_last(before, it.key) }
  require every a in carried {
    every b in carried { a.key.0 != b.key.0 or a.key.1 == b.key.1 }
  }

  claim has_carried_offers(before, after, id, day) and are_new(before, after, carried)
  claim every key: OfferKey {
    if is_new(before, after, key) {
      any it in carried { it.key == key }
    }
  }

  prove every key: OfferKey {
    if held_at(before, key)?.casting_id == id {
      emptied.offers.row(key)?.owner == key.0
        and offer_at(emptied, key) is some(now)
        and is_ending(before, key, now, day)
    } else {
      identical(emptied.offers.row(key), before.offers.row(key))
    }
  }

  prove every key: OfferKey {
    if offer_at(before, key) is not none {
      identical(after.offers.row(key), emptied.offers.row(key))
    }
  }

  prove are_new(before, after, carried)
  prove every key: OfferKey {
    if is_new(before, after, key) {
      any it in carried { it.key == key }
    }
  }

  prove every was in held {
    every it in carried {
      if is_copy_of(it, was, day) { is_copy(before, after, was.key, it.key, day) }
    }
  }

  prove ends_each_offer(before, after, id, day)
}

// ## From the rows to the promises

// The casting's offers are all for today or later, and not for the new day.
spec fn is_ahead(db: State, id: Str, day: Date, today: Date) -> Bool {
  every key: OfferKey {
    if held_at(db, key) is some(terms) and terms.casting_id == id {
      terms.day >= today and terms.day != day
    }
  }
}

proof fn carrying_is_sound(before: State, after: State, id: Text, day: Date, today: Date) {
  require is_halfway(before, after, id, day) and is_ahead(before, id, day, today)
  claim if promises.is_sound(before, today) { promises.is_sound(after, today) }

  if promises.is_sound(before, today) {
    prove every key: OfferKey {
      if held_at(after, key) is some(terms) {
        if is_new(before, after, key) {
          terms.casting_id == id
            and terms.day == day
            and not promises.holds_a_part(before, key.0, day)
        } else {
          terms.casting_id != id and held_at(before, key) == terms
        }
      }
    }

    prove every other: Text {
      other == id or identical(casting_at(after, other), casting_at(before, other))
    }

    prove promises.offers_are_their_actors(after)
    prove promises.actors_can_play(after, today)
    prove promises.offers_fit_their_castings(after, today)
    prove promises.nobody_holds_two_parts(after)
    prove promises.offers_fit_each_other(after)
    prove promises.offers_out_are_the_latest(after)
  }
}

proof fn moving_keeps_promises(
  before: State,
  halfway: State,
  after: State,
  id: Text,
  sent: Proposal,
  caller: Caller,
  today: Date,
) {
  require is_halfway(before, halfway, id, sent.day) and is_ahead(before, id, sent.day, today)
  require promises.directs(before, caller, id) and sent.day >= today
  require casting_at(before, id) is some(casting) and casting.brief.period.has(sent.day)
  require every key: OfferKey {
    if is_new(before, halfway, key) { before.unlisted.row(key.0) is none }
  }

  require if sent.offers.is_empty() {
    identical(after, halfway)
      and casting_at(before, id) is some(casting)
      and every part in casting.brief.family.parts { families.is_on_offer(halfway, id, part.id) }
  } else {
    offering.has_sent(halfway, after, id, sent)
      and if promises.is_sound(before, today) { sent.is_right_for(halfway, id, today) }
  }

  require if promises.is_sound(before, today) { promises.is_sound(after, today) }
  claim promises.are_kept(before, after, caller, today)
  claim if promises.is_sound(before, today) {
    promises.has_moved_whole(before, after, id, sent.day, today)
      and ends_each_offer(before, after, id, sent.day)
  }

  prove promises.only_directors_edit(before, after, caller)

  if promises.is_sound(before, today) {
    prove every key: OfferKey {
      if offer_at(halfway, key) is not none { offer_at(after, key) == offer_at(halfway, key) }
    }

    prove ends_each_offer(before, after, id, sent.day)
    prove promises.has_moved_whole(before, after, id, sent.day, today)
    prove promises.offers_change_properly(before, after, caller, today)
    prove promises.acceptances_are_their_own(before, after, caller)
    prove promises.only_the_carried_show_as_moved(before, after)
    prove every key: OfferKey {
      if is_new(before, halfway, key) {
        promises.is_carried_over(before, after, key)
          and offer_at(after, key) is some(offer)
          and offer.terms.casting_id == id
          and offer.terms.day == sent.day
      }
    }

    prove every key: OfferKey {
      if offer_at(halfway, key) is none and offer_at(after, key) is some(offer) {
        offer.terms.casting_id == id
          and offer.terms.day == sent.day
          and promises.may_have(before, key.0, offer)
          and not promises.said_no_to_moving(before, key.0, offer.terms)
      }
    } by {
      if offer_at(after, key) is some(offer) {
        prove promises.may_have(halfway, key.0, offer)
        replacement_was_eligible(before, halfway, id, key.0, offer, today)
      }
    }

    prove promises.only_families_are_offered(before, after, today)
  }
}

// Someone who can be offered a part halfway through could have had it before, and didn't say no.
proof fn replacement_was_eligible(
  before: State,
  halfway: State,
  id: Text,
  actor_id: Text,
  offer: Offer,
  today: Date,
) {
  require is_halfway(before, halfway, id, offer.terms.day) and offer.terms.casting_id == id
  require promises.may_have(halfway, actor_id, offer)
    and is_ahead(before, id, offer.terms.day, today)
  require promises.offers_out_are_the_latest(before)
  claim promises.may_have(before, actor_id, offer)
    and not promises.said_no_to_moving(before, actor_id, offer.terms)
}
