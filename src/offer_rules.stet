// What `State.rules` asks of offers. This shares no code with the search, so it would catch a
// mistake there.
import time { Date }
import server/private_rows { Private }
import ./offer { Offer, Placed }
import ./state { Casting, State }

// Only the rules may call this, as main.stet claims.
pub fn inside<T>(stored: Private<T>) -> read T {
  from stored

  stored.read(private_rows.read_as(stored.owner)) else panic("a row's owner can read it")
}

// Whether the casting's offers are for a whole family, with one actor to each part.
pub fn is_whole_family(db: State, casting_id: Str) -> Bool {
  casting = inside(db.castings.get(casting_id) else return false)
  held = held_offers(db, casting_id)
  casting.brief.family.parts.all(part => held.count(it => it.offer.terms.part.id == part.id) == 1)
}

// Whether the casting's offers that are still to be shot are for one day, on which each actor is
// free, and at ages that suit the actors, the parts and all the gaps.
pub fn offers_agree(db: State, casting_id: Str, today: Date) -> Bool {
  held = held_offers(db, casting_id).filter(it => it.offer.terms.day >= today)
  casting = inside(db.castings.get(casting_id) else return held.is_empty())
  held.all(placed => fits_part(casting, placed.offer) and fits_actor(db, placed))
    and casting.brief.family.gaps.all(gap => {
      older = age_of(held, gap.older) else return true
      younger = age_of(held, gap.younger) else return true
      gap.least <= older - younger <= gap.most
    })
}

fn held_offers(db: State, casting_id: Str) -> List<Placed> {
  rows = db.offers.all_with_key(it => it.casting, casting_id).to_list()
  placed =
    rows.map(((key, stored)) => Placed { actor_id: key.0, number: key.1, offer: inside(stored) })
  placed.filter(it => it.offer.status.holds_day)
}

fn age_of(held: [Placed], part_id: Int) -> Int? {
  held.first_where(it => it.offer.terms.part.id == part_id)?.offer.terms.age
}

fn fits_part(casting: Casting, offer: Offer) -> Bool {
  terms = offer.terms
  casting.day == terms.day
    and casting.brief.family.parts.has(terms.part)
    and terms.part.ages.low <= terms.age <= terms.part.ages.high
}

fn fits_actor(db: State, placed: Placed) -> Bool {
  actor = db.actors.get(placed.actor_id) else return false
  placed.offer.terms.suit(actor.profile)
    and db.free_days_of(placed.actor_id).has(placed.offer.terms.day)
}
