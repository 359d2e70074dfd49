// Why the changes that make no new offers keep the promises. Sending is in proofs/offering.stet.
part of promises

// Nothing has changed but this casting.
pub spec fn edits_casting(before: State, after: State, id: Text) -> Bool {
  identical(after, State { ..before, castings: after.castings })
    and after.castings.differs_only_at(before.castings, id)
}

// The casting could be saved under this id, given the offers that are out.
pub spec fn suits_offers(db: State, id: Str, casting: Casting) -> Bool {
  every a: OfferKey {
    if held_at(db, a) is some(one) and one.casting_id == id {
      casting.day == one.day and casting.brief.family.parts.has(one.part) and every b: OfferKey {
        if held_at(db, b) is some(other) and other.casting_id == id {
          (a == b or one.part.id != other.part.id)
            and keep_gaps(casting.brief.family, one.part, one.age, other.part, other.age)
        }
      }
    }
  }
}

// The casting can be changed to this, or deleted if it's none, without breaking an offer that's
// out.
pub spec fn casting_may_become(db: State, id: Str, replacement: Casting?, today: Date) -> Bool {
  if replacement is some(now) {
    suits_offers(db, id, now)
      or (casting_at(db, id) is some(was)
        and identical(was.brief.family, now.brief.family)
        and was.day == now.day)
  } else {
    every key: OfferKey {
      if held_at(db, key) is some(terms) and terms.casting_id == id { terms.day < today }
    }
  }
}

pub proof fn casting_edit_is_sound(before: State, after: State, id: Text, today: Date) {
  require edits_casting(before, after, id)
  claim if is_sound(before, today)
      and casting_may_become(before, id, casting_at(after, id), today) {
    is_sound(after, today)
  }

  prove every key: OfferKey { held_at(after, key) == held_at(before, key) }
  prove every other: Text {
    other == id or identical(casting_at(after, other), casting_at(before, other))
  }

  if is_sound(before, today) and casting_may_become(before, id, casting_at(after, id), today) {
    prove offers_are_their_actors(after) and nobody_holds_two_parts(after)
    prove actors_can_play(after, today)
    prove offers_fit_their_castings(after, today)
    prove offers_fit_each_other(after)
  }
}

// Free days can change, so long as nobody loses one on which they hold a part.
pub proof fn calendar_edit_is_sound(before: State, after: State, today: Date) {
  require identical(after, State { ..before, free_days: after.free_days })
  require every key: OfferKey {
    if held_at(before, key) is some(terms) and is_free(before, key.0, terms.day) {
      is_free(after, key.0, terms.day)
    }
  }

  claim if is_sound(before, today) { is_sound(after, today) }
}

pub spec fn is_new(before: State, after: State, key: OfferKey) -> Bool {
  offer_at(before, key) is none and offer_at(after, key) is not none
}

// Nothing has changed but this offer.
pub spec fn puts_offer(before: State, after: State, placed: Placed) -> Bool {
  key = placed.key
  identical(after, State { ..before, offers: after.offers })
    and (every other: OfferKey {
      other == key or identical(after.offers.row(other), before.offers.row(other))
    })
    and after.offers.row(key)?.owner == key.0
    and offer_at(after, key) == placed.offer
}

// Nothing has changed but offers that were out, which keep their terms.
pub spec fn edits_offers(before: State, after: State) -> Bool {
  identical(after, State { ..before, offers: after.offers }) and every key: OfferKey {
    identical(after.offers.row(key), before.offers.row(key))
      or (held_at(before, key) is some(terms)
        and offer_at(after, key)?.terms == terms
        and after.offers.row(key)?.owner == key.0)
  }
}

pub proof fn offer_edits_are_sound(before: State, after: State, today: Date) {
  require edits_offers(before, after)
  claim if is_sound(before, today) { is_sound(after, today) }
  claim every key: OfferKey {
    held_at(after, key) is none or held_at(after, key) == held_at(before, key)
  }

  prove every key: OfferKey {
    held_at(after, key) is none or held_at(after, key) == held_at(before, key)
  }

  if is_sound(before, today) {
    prove offers_are_their_actors(after) and nobody_holds_two_parts(after)
    prove actors_can_play(after, today)
    prove offers_fit_their_castings(after, today)
    prove offers_fit_each_other(after)
  }
}

pub spec fn are_out(list: [Placed], db: State) -> Bool {
  every it in list {
    offer_at(db, it.key) == it.offer and it.offer.status is :waiting | :accepted
  }
}

// Only the offers in the list have changed. Each is withdrawn or keeps its status, and has no new
// reply.
pub spec fn edits_only(before: State, after: State, list: [Placed]) -> Bool {
  edits_offers(before, after) and every key: OfferKey {
    offer_at(after, key) == offer_at(before, key)
      or (offer_at(after, key) is some(now)
        and (now.status == offer_at(before, key)?.status or now.status is :withdrawn)
        and (now.question == offer_at(before, key)?.question or now.question?.reply is none)
        and any it in list { it.key == key })
  }
}

pub proof fn edits_one_more(
  before: State,
  so_far: State,
  after: State,
  list: [Placed],
  was: Placed,
  now: Placed,
) {
  require are_out(list, before) and list.has(was) and edits_only(before, so_far, list)
  require puts_offer(so_far, after, now) and now.key == was.key
  require now.offer.terms == was.offer.terms
  require now.offer.status == was.offer.status or now.offer.status is :withdrawn
  require now.offer.question == was.offer.question or now.offer.question?.reply is none
  claim edits_only(before, after, list)

  prove held_at(before, now.key) == now.offer.terms
  prove edits_offers(before, after)
}

// Both steps of a director's change: what it does to the offers, and then saving the casting.
pub proof fn saving_keeps_them(
  before: State,
  middle: State,
  after: State,
  id: Text,
  caller: Caller,
  today: Date,
) {
  require identical(middle.castings, before.castings) and edits_casting(middle, after, id)
  require before.castings.row(id) is none or directs(before, caller, id)
  require after.castings.row(id) is none or directs(after, caller, id)
  require are_kept(before, middle, caller, today)
  require if is_sound(before, today) {
    casting_may_become(middle, id, casting_at(after, id), today)
  }

  require every key: OfferKey {
    offer_at(middle, key) is none or offer_at(before, key) is not none
  }

  claim are_kept(before, after, caller, today)

  casting_edit_is_sound(middle, after, id, today)
}

pub proof fn directors_edit_keeps_them(
  before: State,
  after: State,
  list: [Placed],
  caller: Caller,
  today: Date,
) {
  require are_out(list, before) and edits_only(before, after, list)
  require every it in list {
    directs(before, caller, it.offer.terms.casting_id) and it.offer.terms.day >= today
  }

  claim are_kept(before, after, caller, today)

  offer_edits_are_sound(before, after, today)
}

// Both steps of leaving the roster: withdrawing the actor's offers, and then saving that they've
// left.
pub proof fn leaving_keeps_them(
  before: State,
  middle: State,
  after: State,
  actor_id: Text,
  caller: Caller,
  today: Date,
) {
  require edits_offers(before, middle) and are_kept(before, middle, caller, today)
  require identical(after, State { ..middle, unlisted: after.unlisted })
  require after.unlisted.differs_only_at(middle.unlisted, actor_id)
  require if is_sound(before, today) and before.unlisted.row(actor_id) is none {
    every key: OfferKey {
      if key.0 == actor_id and held_at(middle, key) is some(terms) { terms.day < today }
    }
  }

  claim are_kept(before, after, caller, today)
}

// Gaps by the parts' ids say the same as links by their positions.
pub proof fn same_gaps(family: Family, links: [Link], ages: [Age]) {
  require family.has_links(links) and ages.size == family.parts.size
  claim playing_ages.keep_gaps(ages, links) == every i in 0..ages.size {
    every j in 0..ages.size {
      keep_gaps(family, family.parts[i], ages[i], family.parts[j], ages[j])
    }
  }

  ids_differ(family)
}
