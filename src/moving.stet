// A director moves a shoot to the day that its cast was asked about. First the casting and those
// who are coming are carried over to that day. What's left is a casting with open parts like any
// other, so the board finds the replacements and `offering.send` makes their offers.
part proofs/moving

import calls { Seen }
import time { Date }
import server/backend { Now, Tx, User }
import ../share/days
import ./access { OpenCasting }
import ./account
import ./board { Board }
import ./cairo
import ./families { Member }
import ./notices
import ./offer { Offer, OfferKey, Placed, Question, Terms }
import ./offering { Proposal, ProposedOffer }
import ./promises { Caller, casting_at, held_at, is_new, offer_at }
import ./questions { Poll }
import ./state { State }

// A replacement. These aren't saved, since the casting's own picks are for the day that it has now.
pub data Pick { part_id: Int, actor_id: Text }

// What the director reviews. The `offers` are the replacements'.
pub data Plan { poll: Poll, offers: List<ProposedOffer> }

// `board` is as it would be on the new day. There's no `plan` until that has a whole family.
pub data Preview { board: Board, plan: Plan? }

// It's none if no question is open.
export query preview(
  user: User,
  db: State,
  now: Now,
  id: Text,
  picks: List<Pick>,
  part_id: Int?,
) -> Preview? {
  open = access.casting(db, user, id)
  poll = try questions.poll_of(db, open, cairo.today(now))
  moved = board.get(user, as_if_carried_over(copy db, open, poll.day, picks), now, id, part_id)
  offers = if moved.seats.all(it => it.offer is not none) {
    some([])
  } else {
    moved.proposal?.offers
  }

  Preview { board: moved, plan: offers.map(it => Plan { poll, offers: it }) }
}

fn as_if_carried_over(take db: State, open: OpenCasting, day: Date, picks: [Pick]) -> State {
  _ = carry_over(edit db, open, day, picks)
  db
}

// A refusal at any point saves nothing, so the shoot moves whole or not at all.
export mutation move(user: User, edit db: State, edit tx: Tx, id: Text, seen: Seen<Plan>) {
  claim if succeeds {
    promises.are_kept(old db, db, Caller.of(user), cairo.today(old tx.now))
  }

  // It moves to the day that the director saw, and everyone who is coming keeps their part.
  claim if succeeds and promises.is_sound(old db, cairo.today(old tx.now)) {
    promises.has_moved_whole(old db, db, id, seen.value.poll.day, cairo.today(old tx.now))
      and ends_each_offer(old db, db, id, seen.value.poll.day)
  }

  (open, today, offers) = (access.casting(db, user, id), cairo.today(tx.now), seen.value.offers)
  open.check_not_over(db, today)
  poll = questions.poll_of(db, open, today)
    else fail calls.invalid("The question is over, so nothing was moved.")

  // The replacements' offers are compared as they're sent.
  seen.check_unchanged(
    Plan { poll, offers },
    "The cast or their answers have changed since you looked, so nothing was moved.",
  )

  held = open.held_offers(db)
  if held.any(it => it.offer.terms.day == poll.day) { panic("a question is about another day") }
  was_confirmed = held.any(it => db.is_confirmed(it.offer))
  picks = offers.map(it => Pick { part_id: it.part.id, actor_id: it.actor_id })
  carried = carry_over(edit db, open, poll.day, picks)
  check_can_move(db, open, poll.day, carried, picks)
  spec (caller, halfway) = (Caller.of(user), db)
  prove promises.directs(old db, caller, id) and poll.day >= today
  proof carrying_is_sound(old db, halfway, id, poll.day, today)
  for was in held {
    if carried.first_where(it => it.actor_id() == was.actor_id()) is some(now) {
      notices.moved(edit tx, now, was.offer.terms.day)
    } else {
      notices.offer_withdrawn(edit tx, was)
    }
  }

  if not offers.is_empty() {
    offering.send(user, edit db, edit tx, id, Seen.of(Proposal { day: poll.day, offers }))
  }

  proof moving_keeps_promises(
    old db,
    halfway,
    db,
    id,
    Proposal { day: poll.day, offers },
    caller,
    today,
  )
  if carried.first() is some(placed) { notices.confirmation(db, edit tx, placed, was_confirmed) }
}

fn check_can_move(db: State, open: OpenCasting, day: Date, carried: [Placed], picks: [Pick]) {
  claim if succeeds {
    open.casting.brief.period.has(day)
      and (every it in carried { db.unlisted.row(it.key.0) is none })
      and every part in open.casting.brief.family.parts {
        not picks.is_empty() or any it in carried { it.offer.terms.part == part }
      }
  }

  for part in open.casting.brief.family.parts {
    if not carried.any(it => it.offer.terms.part == part)
        and not picks.any(it => it.part_id == part.id) {
      fail calls.invalid("Nobody is coming for {part.name}. Pick a replacement first.")
    }
  }

  // These two can only happen if the server's clock has been put back.
  if not open.casting.brief.period.has(day) {
    fail calls.invalid("{days.short(day)} isn't in this casting's period.")
  }

  if carried.first_where(it => db.unlisted.has(it.actor_id())) is some(left) {
    name = account.name_of(db, left.actor_id())
    fail calls.invalid("{name} is no longer on the roster. Withdraw their offer first.")
  }
}

// Ends all of the casting's offers and gives it the new day. Returns the new offers of those who
// are coming.
fn carry_over(edit db: State, take open: OpenCasting, day: Date, picks: [Pick]) -> List<Placed> {
  claim if open.is_saved_in(old db) { is_halfway(old db, db, open.id, day) }
  claim are_new(old db, db, result)
  claim every key: OfferKey {
    if is_new(old db, db, key) {
      any it in result { it.key.0 == key.0 }
    }
  }

  held = open.held_offers(db)
  ended = held.map(it => as_ended(db, it, day))
  carried = held.filter(it => is_coming(db, it, day)).map(it => as_carried(db, it, day))
  for done, placed in ended {
    invariant has_put(old db, db, ended[..done])

    db.put_offer(placed)
  }

  spec emptied = db
  for done, placed in carried {
    invariant has_put(emptied, db, carried[..done]) and are_new(emptied, db, carried[..done])

    db.add_offer(placed)
  }

  proof carries_offers(old db, emptied, db, open.id, day, held, ended, carried)
  open.casting.day = day
  open.casting.picks = Map.of(picks, it => (it.part_id, copy it.actor_id))
  open.save(edit db)
  carried
}

fn is_coming(db: State, placed: Placed, day: Date) -> Bool {
  claim if promises.are_out([placed], db) { result == promises.is_coming(db, placed.key, day) }

  questions.standing_of(db, placed, day) is :coming
}

fn as_ended(db: State, placed: Placed, day: Date) -> Placed {
  claim result.key == placed.key
  claim if promises.are_out([placed], db) { is_ending(db, placed.key, result.offer, day) }

  offer = match questions.standing_of(db, placed, day) {
    :coming => Offer { ..placed.offer, status: :moved }
    :said_no => Offer { ..placed.offer, status: :withdrawn, refused_day: day }
    else => Offer { ..placed.offer, status: :withdrawn }
  }

  Placed { ..placed, offer }
}

fn as_carried(db: State, placed: Placed, day: Date) -> Placed {
  Placed {
    key: db.next_offer_key(placed.actor_id()),
    offer: Offer { ..placed.offer, terms: Terms { ..placed.offer.terms, day }, question: none },
  }
}
