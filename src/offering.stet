// A director offers a family its parts.
part proofs/offering

import calls { Seen }
import time { Date }
import server/backend { Tx, User }
import ../share/ages { Age }
import ../share/family { Family, Part, ids_differ }
import ./access { OpenCasting }
import ./account
import ./cairo
import ./families { Member }
import ./lineup { Lineup }
import ./matching { Role }
import ./notices
import ./obstacles
import ./offer { Offer, OfferKey, Placed, Question, Status, Terms, asked_day }
import ./promises { Caller, casting_at, held_at, is_new, offer_at }
import ./state { Casting, State }

pub data ProposedOffer { part: Part, actor_id: Text, actor_name: Text, age: Age }

// The offers that would go out. It leaves out the parts that are on offer already.
pub data Proposal { day: Date, offers: List<ProposedOffer> }

// The offers are for the chosen day, and make a whole family with any that are out already. They go
// to the actors who are penciled in.
pub spec fn Proposal.is_right_for(self, db: State, id: Str, today: Date) -> Bool {
  casting = casting_at(db, id) else return false
  family = casting.brief.family
  casting.day == @day and families.is_open_day(db, id, @day, today) and any cast: List<Member> {
    families.is_family(db, id, family, cast, @day)
      and families.has_picks(cast, families.picks_of(db, id, family))
      and @lists_open_parts(db, id, family, cast)
  }
}

// There's one offer for each part that isn't on offer, with its actor and age from `cast`.
pub spec fn Proposal.lists_open_parts(
  self,
  db: State,
  id: Str,
  family: Family,
  cast: [Member],
) -> Bool {
  cast.size == family.parts.size
    and (every it in @offers {
      not families.is_on_offer(db, id, it.part.id) and any i in 0..cast.size {
        it.part == family.parts[i] and it.actor_id == cast[i].actor_id and it.age == cast[i].age
      }
    })
    and (every part in family.parts {
      families.is_on_offer(db, id, part.id) or any it in @offers { it.part == part }
    })
    and are_for_different_parts(@offers)
}

spec fn are_for_different_parts(offers: [ProposedOffer]) -> Bool {
  every i in 0..offers.size {
    every j in 0..i { offers[i].part.id != offers[j].part.id }
  }
}

// It's none until there's a day, and a whole family for it in which someone is only penciled in.
pub fn proposal(lineup: Lineup) -> Proposal? {
  claim if result is some(proposed) { proposed.follows(lineup) }
  claim if lineup.is_ready_to_offer() { result is not none }

  proof ids_differ(lineup.family)
  cast = try lineup.cast_to_offer()
  var offers = List<ProposedOffer>()
  for part, role in cast {
    invariant lists_up_to(offers, lineup, cast, part)

    if lineup.held[part] is not none { continue }
    performer = lineup.performers[role.actor]
    offers.push(ProposedOffer {
      part: lineup.family.parts[part],
      actor_id: performer.id,
      actor_name: performer.name,
      age: role.age,
    })
  }

  if offers.is_empty() { none } else { Proposal { day: try lineup.chosen_day, offers } }
}

// `seen` comes from the browser, so it's only compared. The offers are worked out again here.
export mutation send(user: User, edit db: State, edit tx: Tx, id: Text, seen: Seen<Proposal>) {
  claim if succeeds {
    promises.are_kept(old db, db, Caller.of(user), cairo.today(old tx.now))
  }

  // The offers that the director saw are right, and they go out.
  claim if succeeds and promises.is_sound(old db, cairo.today(old tx.now)) {
    seen.value.is_right_for(old db, id, cairo.today(old tx.now)) and every it in seen.value.offers {
      families.has_offer(db, id, it.part.id, Member { actor_id: it.actor_id, age: it.age })
    }
  }

  claim if succeeds { has_sent(old db, db, id, seen.value) }

  var open = access.casting(db, user, id)
  today = cairo.today(tx.now)
  lineup = Lineup.load(db, user, open, today)
  proposed = proposal(lineup) else fail calls.invalid(why_not(lineup))
  seen.check_unchanged(proposed)
  proof proposes_rightly(proposed, lineup, db, id, today)

  add_offers(edit db, edit tx, open, proposed, asked_day(lineup.offers, today))
  spec offered = db
  open.casting.picks.clear()
  open.save(edit db)
  proof sending_keeps_promises(old db, offered, db, id, proposed, Caller.of(user), today)
}

// If the cast has been `asked` about another day, so are these actors.
fn add_offers(edit db: State, edit tx: Tx, open: OpenCasting, proposed: Proposal, asked: Date?) {
  claim has_added(old db, db, open.id, proposed.day, proposed.offers)

  for done, line in proposed.offers {
    invariant has_added(old db, db, open.id, proposed.day, proposed.offers[..done])

    offer = offer_for(open, line, proposed.day, asked)
    placed = Placed { key: db.next_offer_key(line.actor_id), offer }
    spec so_far = db
    db.add_offer(placed)
    proof adds_one(old db, so_far, db, open.id, proposed.day, proposed.offers, done, placed)
    notices.offer_made(edit tx, placed)
    if asked is some(day) { notices.asked(edit tx, placed, day) }
  }
}

fn offer_for(open: OpenCasting, line: ProposedOffer, day: Date, asked: Date?) -> Offer {
  brief = open.casting.brief
  Offer {
    terms: Terms {
      casting_id: open.id,
      director_id: open.director_id,
      part: line.part,
      day,
      age: line.age,
    },
    shoot: brief.shoot,
    family_size: brief.family.parts.size,
    question: asked.map(it => Question { day: it }),
  }
}

fn why_not(lineup: Lineup) -> Text {
  if lineup.held.all(held => held is not none) { return "These offers have already been sent." }
  if lineup.picks.has(none) { return "Fill every part before you send the offers." }
  if lineup.chosen_day is none { return "Choose a shooting day before you send the offers." }
  for part, pick in lineup.picks {
    if pick is some(actor) and obstacles.personal(lineup, part, actor) is some(reason) {
      return "Nothing was sent, because of {lineup.performers[actor].name}. {reason}."
    }
  }

  "Nothing was sent, because these actors' ages no longer fit the gaps."
}

pub data SentOffer {
  actor_id: Text,
  number: Int,
  actor_name: Text,
  part_id: Int,
  part_name: Text,
  day: Date,
  age: Age,
  status: Status,
}

pub fn SentOffer.new(db: State, placed: Placed) -> SentOffer {
  offer = placed.offer
  SentOffer {
    actor_id: placed.actor_id(),
    number: placed.number(),
    actor_name: account.name_of(db, placed.actor_id()),
    part_id: offer.terms.part.id,
    part_name: offer.terms.part.name,
    day: offer.terms.day,
    age: offer.terms.age,
    status: offer.status,
  }
}

// Takes back the offers that the director was looking at. Their actors stay penciled in.
export mutation withdraw(
  user: User,
  edit db: State,
  edit tx: Tx,
  id: Text,
  seen: Seen<List<SentOffer>>,
) {
  claim if succeeds {
    promises.are_kept(old db, db, Caller.of(user), cairo.today(old tx.now))
  }

  var open = access.casting(db, user, id)
  today = cairo.today(tx.now)
  open.check_not_over(db, today)
  held = open.held_offers(db)
  chosen =
    seen.value.filter_map(it => held.first_where(placed => placed.key == (it.actor_id, it.number)))
  seen.check_unchanged(
    chosen.map(placed => SentOffer(db, placed)),
    "The offers have changed since you looked, so nothing was withdrawn.",
  )

  withdrawing = held.filter(it => chosen.has(it))
  withdraw_offers(edit db, edit tx, withdrawing)
  for placed in withdrawing {
    open.casting.picks[placed.offer.terms.part.id] = placed.actor_id()
  }

  spec (caller, withdrawn) = (Caller.of(user), db)
  proof promises.directors_edit_keeps_them(old db, db, withdrawing, caller, today)
  open.save(edit db)
  proof promises.saving_keeps_them(old db, withdrawn, db, id, caller, today)
}

pub fn withdraw_offers(edit db: State, edit tx: Tx, held: [Placed]) {
  proved require promises.are_out(held, db)
  claim promises.edits_only(old db, db, held)
  claim every it in held { held_at(db, it.key) is none }

  for done, placed in held {
    invariant promises.edits_only(old db, db, held)
    invariant every it in held[..done] { held_at(db, it.key) is none }

    withdrawn = Placed { ..placed, offer: Offer { ..placed.offer, status: :withdrawn } }
    was_confirmed = db.is_confirmed(placed.offer)
    spec so_far = db
    db.put_offer(withdrawn)
    proof promises.edits_one_more(old db, so_far, db, held, placed, withdrawn)
    notices.offer_withdrawn(edit tx, placed)
    notices.confirmation(db, edit tx, withdrawn, was_confirmed)
  }
}
