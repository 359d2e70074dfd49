// A director's castings, and their briefs.
import calls { Edit, Seen }
import time { Date }
import server/backend { Now, Tx, User }
import server/private_rows { Private }
import ../share/ages { AgeRange }
import ../share/brief { Brief }
import ../share/days
import ../share/playing_ages
import ./access
import ./cairo
import ./notices
import ./offer { Offer, Placed, Terms, asked_day }
import ./promises { Caller }
import ./state { Casting, State }

export query brief_of(user: User, db: State, id: Text) -> Brief {
  access.casting(db, user, id).casting.brief
}

pub data StartingPoint { today: Date, model: Brief? }

// What a new brief begins from. `like` is the id of a casting to copy.
export query starting_point(user: User, db: State, now: Now, like: Text?) -> StartingPoint {
  access.check_is_director(user)
  model = if like is some(id) { some(access.casting(db, user, id).casting.brief) } else { none }
  StartingPoint { today: cairo.today(now), model }
}

export mutation create(user: User, edit db: State, edit tx: Tx, brief: Brief) -> Text {
  claim if succeeds {
    promises.are_kept(old db, db, Caller.of(user), cairo.today(old tx.now))
  }

  access.check_is_director(user)
  today = cairo.today(tx.now)
  check_brief(brief, tx.now)
  id = tx.new_id()
  if db.has_offers_for(id) { panic("an id is never used twice") }
  db.castings.insert(id, Private(user.id, Casting { brief }))
  proof promises.saving_keeps_them(old db, old db, db, id, Caller.of(user), today)
  id
}

export mutation update(
  user: User,
  edit db: State,
  edit tx: Tx,
  id: Text,
  change: Edit<Brief>,
) -> Brief {
  claim if succeeds {
    promises.are_kept(old db, db, Caller.of(user), cairo.today(old tx.now))
  }

  var open = access.casting(db, user, id)
  today = cairo.today(tx.now)
  open.check_not_over(db, today)
  brief = change.over(open.casting.brief)
  check_brief(brief, tx.now)
  held = open.held_offers(db)
  check_offers_still_fit(brief, held.map(it => it.offer.terms))
  if asked_day(held, today) is some(asked) and not brief.period.has(asked) {
    fail calls.invalid(
      "The cast has been asked about {days.short(asked)}, so the period has to include it."
    )
  }

  update_offers(edit db, edit tx, held, brief)
  spec (caller, updated) = (Caller.of(user), db)
  proof promises.directors_edit_keeps_them(old db, db, held, caller, today)
  open.casting.brief = brief
  open.casting.picks.retain((part_id, _) => brief.family.position_of(part_id) is not none)
  if open.casting.day is some(day) and not brief.period.has(day) { open.casting.day = none }
  open.save(edit db)
  prove if promises.is_sound(old db, today) { promises.suits_offers(old db, id, open.casting) }
  proof promises.offer_edits_are_sound(old db, updated, today)
  proof promises.saving_keeps_them(old db, updated, db, id, caller, today)
  brief
}

export mutation delete(user: User, edit db: State, edit tx: Tx, id: Text, seen: Seen<Brief>) {
  claim if succeeds {
    promises.are_kept(old db, db, Caller.of(user), cairo.today(old tx.now))
  }

  (open, today) = (access.casting(db, user, id), cairo.today(tx.now))
  seen.check_unchanged(open.casting.brief)
  if not open.held_offers(db).is_empty() and not open.is_over(db, today) {
    fail calls.invalid("Actors are holding a day for this shoot. Withdraw their offers first.")
  }

  db.castings.remove(id)
  proof promises.saving_keeps_them(old db, old db, db, id, Caller.of(user), today)
}

fn check_brief(brief: Brief, now: Moment) {
  if brief.period.last < cairo.today(now) {
    fail calls.invalid("All of those days have passed.", field: "period.last")
  }

  if brief.period.last > cairo.horizon(now) {
    fail calls.invalid("Actors only give their days up to a year ahead.", field: "period.last")
  }

  if brief.family.spans() is none {
    fail calls.invalid("No ages satisfy all of these gaps together. Widen a gap or a part's ages.")
  }
}

fn update_offers(edit db: State, edit tx: Tx, held: [Placed], brief: Brief) {
  proved require promises.are_out(held, db)
  claim promises.edits_only(old db, db, held)

  for i, was in held {
    invariant promises.edits_only(old db, db, held)

    placed = Placed {
      ..was,
      offer: Offer { ..was.offer, shoot: brief.shoot, family_size: brief.family.parts.size },
    }

    spec so_far = db
    db.put_offer(placed)
    proof promises.edits_one_more(old db, so_far, db, held, was, placed)
    if brief.shoot != was.offer.shoot { notices.shoot_changed(edit tx, placed) }

    // Writing out the one part that was open confirms the rest, and adding a part undoes that.
    // `confirmation` mails the whole cast, so it's called for just one offer. Any would do, since
    // no status changes here, and each has its own copy of the family's old size and its new one.
    if i == 0 {
      notices.confirmation(db, edit tx, placed, was_confirmed: db.is_confirmed(was.offer))
    }
  }
}

// The open parts can be reshaped to find a replacement, but what's been offered stands.
fn check_offers_still_fit(brief: Brief, offered: [Terms]) {
  claim if succeeds {
    every terms in offered {
      brief.family.parts.has(terms.part) and brief.period.has(terms.day)
    }
  }

  claim if succeeds
      and (every a in offered {
        every b in offered { a.part.id != b.part.id or a.age == b.age }
      }) {
    every a in offered {
      every b in offered {
        promises.keep_gaps(brief.family, a.part, a.age, b.part, b.age)
      }
    }
  }

  for terms in offered {
    if not brief.family.parts.has(terms.part) {
      fail calls.invalid("{terms.part.name} is on offer. Withdraw that offer to change the part.")
    }

    if not brief.period.has(terms.day) {
      fail calls.invalid(
        "Offers are out for {days.short(terms.day)}, so the period has to include it."
      )
    }
  }

  ranges = brief.family.parts.map(part => {
    age = offered.first_where(it => it.part.id == part.id)?.age else return part.ages
    AgeRange { low: age, high: age }
  })

  links = brief.family.links()
  spans = playing_ages.spans(ranges, links)
    else fail calls.invalid("These gaps don't fit the ages that are on offer.")
  proof promises.same_gaps(brief.family, links, spans.map(span => span.low))
}
