// Why the offers that go out are a whole family, and leave the saved offers sound.
part of offering

// ## From the search's answer to a proposal

pub spec fn Proposal.follows(self, lineup: Lineup) -> Bool {
  lineup.chosen_day == @day and any cast: List<Role> {
    lineup.is_ready_with(cast) and lists_up_to(@offers, lineup, cast, cast.size)
  }
}

spec fn lists_up_to(offers: [ProposedOffer], lineup: Lineup, cast: [Role], done: Int) -> Bool {
  0 <= done <= cast.size
    and cast.size == lineup.held.size
    and (every it in offers {
      any i in 0..done {
        lineup.held[i] is none
          and it.part == lineup.family.parts[i]
          and lineup.performers.get(cast[i].actor)?.id == it.actor_id
          and it.age == cast[i].age
      }
    })
    and (every i in 0..done {
      lineup.held[i] is not none or any it in offers { it.part == lineup.family.parts[i] }
    })
    and are_for_different_parts(offers)
}

pub proof fn proposes_rightly(made: Proposal?, lineup: Lineup, db: State, id: Str, today: Date) {
  claim if made is some(proposed) and proposed.follows(lineup) and lineup.mirrors(db, id, today) {
    proposed.is_right_for(db, id, today)
  }

  if made is some(proposed) and proposed.follows(lineup) and lineup.mirrors(db, id, today) {
    prove every cast: List<Role> {
      if lineup.is_ready_with(cast) and lists_up_to(proposed.offers, lineup, cast, cast.size) {
        proposed.is_right_for(db, id, today)
      }
    } by {
      lineup.is_ready_as_saved(db, id, today, cast)
      prove proposed.lists_open_parts(db, id, lineup.family, lineup.members_of(cast))
    }
  }
}

// ## Sending

spec fn is_made_from(key: OfferKey, offer: Offer, line: ProposedOffer) -> Bool {
  key.0 == line.actor_id and offer.terms.part == line.part and offer.terms.age == line.age
}

// The only change is a new offer for each line.
spec fn has_added(before: State, after: State, id: Str, day: Date, lines: [ProposedOffer]) -> Bool {
  identical(after, State { ..before, offers: after.offers })
    and (every key: OfferKey {
      if before.offers.row(key) is not none {
        identical(after.offers.row(key), before.offers.row(key))
      }
    })
    and (every key: OfferKey {
      if offer_at(before, key) is none and offer_at(after, key) is some(offer) {
        after.offers.row(key)?.owner == key.0
          and promises.is_past_the_last(before, key)
          and offer.status is :waiting
          and offer.question?.reply is none
          and offer.terms.casting_id == id
          and offer.terms.day == day
          and any line in lines { is_made_from(key, offer, line) }
      }
    })
    and (every line in lines {
      any key: OfferKey {
        offer_at(before, key) is none
          and offer_at(after, key) is some(offer)
          and is_made_from(key, offer, line)
      }
    })
    and if are_for_different_parts(lines) {
      every a: OfferKey {
        every b: OfferKey {
          if is_new(before, after, a) and is_new(before, after, b) {
            a == b or offer_at(after, a)?.terms.part.id != offer_at(after, b)?.terms.part.id
          }
        }
      }
    }
}

// All that sending changes is to add these offers, and to clear the casting's picks.
pub spec fn has_sent(before: State, after: State, id: Text, proposed: Proposal) -> Bool {
  offered = State { ..before, offers: after.offers }
  has_added(before, offered, id, proposed.day, proposed.offers)
    and promises.edits_casting(offered, after, id)
    and after.castings.row(id)?.owner == before.castings.row(id)?.owner
    and casting_at(before, id) is some(was)
    and casting_at(after, id) is some(now)
    and identical(was.brief, now.brief)
    and was.day == now.day
}

proof fn adds_one(
  before: State,
  so_far: State,
  after: State,
  id: Str,
  day: Date,
  lines: [ProposedOffer],
  done: Int,
  placed: Placed,
) {
  require 0 <= done < lines.size and has_added(before, so_far, id, day, lines[..done])
  require promises.puts_offer(so_far, after, placed)
    and promises.is_past_the_last(so_far, placed.key)
  require is_made_from(placed.key, placed.offer, lines[done])
  require placed.offer.status is :waiting
    and placed.offer.question?.reply is none
    and placed.offer.terms.casting_id == id
    and placed.offer.terms.day == day
  claim has_added(before, after, id, day, lines[..done + 1])

  spec key = placed.key
  prove offer_at(before, key) is none and offer_at(after, key) == placed.offer
  prove every other: OfferKey {
    other == key or offer_at(after, other) == offer_at(so_far, other)
  }

  prove lines[..done + 1] == lines[..done] + [lines[done]]
}

proof fn sending_keeps_promises(
  before: State,
  offered: State,
  after: State,
  id: Text,
  proposed: Proposal,
  caller: Caller,
  today: Date,
) {
  require has_added(before, offered, id, proposed.day, proposed.offers)
    and promises.directs(before, caller, id)
  require if promises.is_sound(before, today) { proposed.is_right_for(before, id, today) }
  require promises.edits_casting(offered, after, id) and promises.directs(after, caller, id)
  require casting_at(before, id) is some(was)
    and casting_at(after, id) is some(now)
    and identical(was.brief, now.brief)
    and was.day == now.day
  claim promises.are_kept(before, after, caller, today)

  adding_keeps_promises(before, offered, id, proposed, caller, today)
  promises.casting_edit_is_sound(offered, after, id, today)
  if promises.is_sound(before, today) {
    prove promises.offers_change_properly(before, after, caller, today)
    prove every part_id: Int {
      every member: Member {
        families.has_offer(after, id, part_id, member)
          == families.has_offer(offered, id, part_id, member)
      }
    }

    prove promises.has_offered_a_family(before, after, id, proposed.day, today)
    prove promises.only_families_are_offered(before, after, today)
  }
}

proof fn adding_keeps_promises(
  before: State,
  after: State,
  id: Str,
  proposed: Proposal,
  caller: Caller,
  today: Date,
) {
  require has_added(before, after, id, proposed.day, proposed.offers)
    and promises.directs(before, caller, id)
  require if promises.is_sound(before, today) { proposed.is_right_for(before, id, today) }
  claim promises.are_kept(before, after, caller, today)
  claim if promises.is_sound(before, today) {
    promises.has_offered_a_family(before, after, id, proposed.day, today)
  }

  if promises.is_sound(before, today) and casting_at(before, id) is some(casting) {
    spec family = casting.brief.family
    prove every cast: List<Member> {
      if families.is_family(before, id, family, cast, proposed.day)
          and proposed.lists_open_parts(before, id, family, cast) {
        promises.is_sound(after, today)
          and promises.has_offered_a_family(before, after, id, proposed.day, today)
      }
    } by {
      offers_are_the_cast(before, after, id, casting, proposed, cast, today)
      cast_is_sound(before, after, id, casting, proposed, cast, today)
    }

    prove promises.offers_change_properly(before, after, caller, today)
  }
}

spec fn is_sending(
  before: State,
  after: State,
  id: Str,
  casting: Casting,
  proposed: Proposal,
  cast: [Member],
  today: Date,
) -> Bool {
  promises.is_sound(before, today)
    and identical(casting_at(before, id), some(casting))
    and casting.day == proposed.day
    and families.is_open_day(before, id, proposed.day, today)
    and families.is_family(before, id, casting.brief.family, cast, proposed.day)
    and proposed.lists_open_parts(before, id, casting.brief.family, cast)
    and has_added(before, after, id, proposed.day, proposed.offers)
}

// Each offer that's out for the casting, old or new, is for one of the cast.
spec fn has_only_the_cast(db: State, id: Str, family: Family, cast: [Member]) -> Bool {
  cast.size == family.parts.size and every key: OfferKey {
    if held_at(db, key) is some(terms) and terms.casting_id == id {
      any i in 0..cast.size {
        terms.part == family.parts[i] and key.0 == cast[i].actor_id and terms.age == cast[i].age
      }
    }
  }
}

proof fn offers_are_the_cast(
  before: State,
  after: State,
  id: Str,
  casting: Casting,
  proposed: Proposal,
  cast: List<Member>,
  today: Date,
) {
  require is_sending(before, after, id, casting, proposed, cast, today)
  claim has_only_the_cast(after, id, casting.brief.family, cast)
  claim promises.has_offered_a_family(before, after, id, proposed.day, today)

  spec family = casting.brief.family
  ids_differ(family)
  prove has_only_the_cast(before, id, family, cast)
  prove has_only_the_cast(after, id, family, cast)
  prove every i in 0..cast.size { families.has_offer(after, id, family.parts[i].id, cast[i]) } by {
    cases families.is_on_offer(before, id, family.parts[i].id)
  }
}

proof fn cast_is_sound(
  before: State,
  after: State,
  id: Str,
  casting: Casting,
  proposed: Proposal,
  cast: [Member],
  today: Date,
) {
  require is_sending(before, after, id, casting, proposed, cast, today)
  require has_only_the_cast(after, id, casting.brief.family, cast)
  claim promises.is_sound(after, today)

  prove every key: OfferKey {
    if offer_at(before, key) is none and held_at(after, key) is some(terms) {
      not families.is_on_offer(before, id, terms.part.id)
        and families.may_be_offered(
          before,
          id,
          terms.part,
          Member { actor_id: key.0, age: terms.age },
          proposed.day,
        )
    }
  }

  prove promises.offers_are_their_actors(after)
  prove promises.actors_can_play(after, today)
  prove promises.offers_fit_their_castings(after, today)
  prove promises.nobody_holds_two_parts(after)
  prove promises.offers_fit_each_other(after)
  prove promises.offers_out_are_the_latest(after)
}
