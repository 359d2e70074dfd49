// Who may see and do what. Queries and mutations get their rows from these functions, and don't
// test the user themselves.
import calls
import time { Date }
import server/backend { User }
import server/private_rows { Private }
import ../share/profile { Profile }
import ./account
import ./offer { Offer, OfferKey, Placed, Terms }
import ./photos { Photo }
import ./promises { Caller, casting_at, held_at, holds_a_part, is_free, offer_at }
import ./roles { Role }
import ./state { Casting, Headshot, State }

// ## Actors

pub fn is_actor(user: User) -> Bool { user.role == Role.actor.rank() }

pub fn check_is_actor(user: User) {
  if not is_actor(user) { fail calls.forbidden("That's only for actors.") }
}

// It's none until they've filled it in.
pub fn own_profile(db: State, user: User) -> Profile? {
  check_is_actor(user)
  db.actors.get(user.id)?.profile
}

// Another actor is told just what they would be if there were none.
pub fn headshot(db: State, user: User, actor_id: Str) -> Headshot {
  if is_actor(user) and actor_id != user.id { fail calls.not_found() }
  db.headshots.get(actor_id) else fail calls.not_found()
}

// Returns none if the offer is someone else's.
pub fn read_own(user: User, stored: Private<Offer>) -> Offer? {
  claim if result is not none { stored.owner == user.id }

  stored.read(private_rows.read_as(user.id))
}

// The list has all of this actor's offers in order, and nothing else.
pub spec fn are_own(list: [Placed], db: State, actor_id: Text) -> Bool {
  list.strictly_sorted((a, b) => a.key.1 < b.key.1)
    and (every it in list { is_own(it, db, actor_id) })
    and every key: OfferKey {
      if key.0 == actor_id and db.offers.row(key)?.owner == actor_id {
        any it in list { it.key == key }
      }
    }
}

pub spec fn is_own(it: Placed, db: State, actor_id: Text) -> Bool {
  it.key.0 == actor_id
    and db.offers.row(it.key)?.owner == actor_id
    and offer_at(db, it.key) == it.offer
}

// Someone who has become a director keeps the offers that they had as an actor.
pub fn own_offers(db: State, user: User) -> List<Placed> {
  claim are_own(result, db, user.id)

  rows = db.offers.all().under(user.id).to_list()
  prove every j in 0..rows.size {
    every i in 0..j { rows[i].0.1 < rows[j].0.1 }
  }

  prove every row in rows {
    row.0.0 == user.id and identical(db.offers.row(row.0), some(row.1))
  }

  var own = List<Placed>()
  for done, (key, stored) in rows {
    invariant own.strictly_sorted((a, b) => a.key.1 < b.key.1)
    invariant every it in own {
      is_own(it, db, user.id) and any i in 0..done { it.key == rows[i].0 }
    }

    invariant every i in 0..done {
      rows[i].1.owner != user.id or any it in own { it.key == rows[i].0 }
    }

    offer = read_own(user, stored) else continue
    own.push(Placed { key, offer })
  }

  own
}

pub fn own_offer(db: State, user: User, number: Int) -> Placed {
  key: OfferKey = (user.id, number)
  if db.offers.get(key) is some(stored) and read_own(user, stored) is some(offer) {
    return Placed { key, offer }
  }

  fail calls.not_found("You have no such offer.")
}

// The terms of the parts that they hold from `today` on.
pub fn own_commitments(db: State, user: User, today: Date) -> List<Terms> {
  claim if promises.offers_are_their_actors(db) {
    every key: OfferKey {
      if key.0 == user.id and held_at(db, key) is some(terms) and terms.day >= today {
        result.has(terms)
      }
    }
  }

  held = own_offers(db, user).filter(it => it.offer.status.holds_day)
  held.map(it => it.offer.terms).filter(terms => terms.day >= today)
}

// ## Directors

// An actor who has a profile. Of their free days, they hold a part on the `taken_days`, and could
// take one on the `open_days`.
pub data Performer {
  id: Text,
  name: Text,
  photo: Photo?,
  profile: Profile,
  is_listed: Bool,
  open_days: List<Date>,
  taken_days: List<Date>,
}

// The list has each actor who has a profile just once, as the saved rows describe them.
pub spec fn is_roster(list: [Performer], db: State, first: Date, last: Date) -> Bool {
  (every it in list { describes(it, db, first, last) })
    and (every id: Text {
      if db.actors.row(id) is not none {
        any it in list { it.id == id }
      }
    })
    and every i in 0..list.size {
      every j in 0..list.size { i == j or list[i].id != list[j].id }
    }
}

pub spec fn describes(it: Performer, db: State, first: Date, last: Date) -> Bool {
  db.actors.row(it.id)?.profile == it.profile
    and it.is_listed == (db.unlisted.row(it.id) is none)
    and every day: Date {
      it.open_days.has(day)
        == (first <= day <= last and is_free(db, it.id, day) and not holds_a_part(db, it.id, day))
    }
}

// Everyone who has a profile, with their days from `first` to `last`.
pub fn performers(db: State, user: User, first: Date, last: Date) -> List<Performer> {
  claim if succeeds { is_roster(result, db, first, last) }

  check_is_director(user)
  db.actors.all().to_list().map(((id, actor)) => Performer(db, id, actor.profile, first, last))
}

fn Performer.new(db: State, id: Str, profile: Profile, first: Date, last: Date) -> Performer {
  claim result.id == id
  claim if db.actors.row(id)?.profile == profile { describes(result, db, first, last) }

  free = db.free_days_of(id).filter(day => first <= day <= last)
  taken_days = free.filter(day => db.holds_a_part(id, day))
  Performer {
    id,
    name: account.name_of(db, id),
    photo: photos.photo_of(db, id),
    profile,
    is_listed: not db.unlisted.has(id),
    open_days: free.filter(day => not taken_days.has(day)),
    taken_days,
  }
}

// A casting that the caller may see and change. Only this module can make one.
pub type OpenCasting { pub readonly id: Text, pub readonly director_id: Text, pub casting: Casting }

// It's as it was when it was opened.
pub spec fn OpenCasting.is_saved_in(self, db: State) -> Bool {
  db.castings.row(@id)?.owner == @director_id and identical(casting_at(db, @id), some(@casting))
}

pub fn OpenCasting.save(self, edit db: State) {
  claim promises.edits_casting(old db, db, @id) and @is_saved_in(db)
  claim every today: Date {
    if promises.is_sound(old db, today)
        and promises.casting_may_become(old db, @id, @casting, today) {
      promises.is_sound(db, today)
    }
  } by {
    promises.casting_edit_is_sound(old db, db, @id, today)
  }

  db.castings.put(@id, Private(@director_id, @casting))
}

fn is_director(user: User) -> Bool { user.role >= Role.director.rank() }

pub fn check_is_director(user: User) {
  if not is_director(user) { fail calls.forbidden("That's only for directors.") }
}

fn is_admin(user: User) -> Bool { user.role >= Role.admin.rank() }

// Returns none if there's no such casting, or if it isn't this user's to see.
pub fn open_casting(db: State, user: User, id: Str) -> OpenCasting? {
  claim if result is some(open) {
    user.role >= Role.director.rank()
      and db.castings.row(open.id) is some(saved)
      and (saved.owner == user.id or user.role >= Role.admin.rank())
  }

  claim if result is some(open) { open.id == id and open.is_saved_in(db) }

  stored = try db.castings.get(id)
  if not is_director(user) or (stored.owner != user.id and not is_admin(user)) { return none }
  OpenCasting {
    id,
    director_id: stored.owner,
    casting: try stored.read(private_rows.read_as(stored.owner)),
  }
}

pub fn casting(db: State, user: User, id: Str) -> OpenCasting {
  check_is_director(user)
  open_casting(db, user, id)
    else fail calls.not_found("There's no such casting. It may have been deleted.")
}

// The newest are first.
pub fn castings(db: State, user: User) -> List<OpenCasting> {
  claim if succeeds {
    every open in result { promises.directs(db, Caller.of(user), open.id) }
  }

  check_is_director(user)
  ids = if is_admin(user) {
    db.castings.all().keys()
  } else {
    db.castings.all_with_key(it => it.director, user.id).keys()
  }

  ids.reversed().filter_map(id => open_casting(db, user, id))
}

// Returns none if the offer is for some other casting.
pub fn offer_of_casting(open: OpenCasting, stored: Private<Offer>) -> Offer? {
  claim if result is some(offer) { offer.terms.casting_id == open.id }

  offer = try stored.read(private_rows.read_as(stored.owner))
  if offer.terms.casting_id == open.id { offer } else { none }
}

// The list has all of the casting's saved offers, and nothing else.
pub spec fn are_offers_of(list: [Placed], db: State, casting_id: Str) -> Bool {
  (every it in list {
    offer_at(db, it.key) == it.offer and it.offer.terms.casting_id == casting_id
  })
    and every key: OfferKey {
      if offer_at(db, key) is some(offer) and offer.terms.casting_id == casting_id {
        any it in list { it.key == key }
      }
    }
}

// Every offer that has been made for the casting, whatever became of it.
pub fn OpenCasting.offers(self, db: State) -> List<Placed> {
  claim are_offers_of(result, db, @id)

  rows = db.offers.all_with_key(it => it.casting, @id).to_list()
  prove every key: OfferKey {
    if offer_at(db, key) is some(offer) and offer.terms.casting_id == @id {
      db.offers.rows_with(it => it.casting, @id).has(key)
    }
  }

  prove every key: OfferKey {
    if offer_at(db, key) is some(offer) and offer.terms.casting_id == @id {
      rows.map(row => row.0).has(key)
    }
  }

  prove every key: OfferKey {
    if offer_at(db, key) is some(offer) and offer.terms.casting_id == @id {
      any row in rows { row.0 == key and offer_of_casting(self, row.1) == offer }
    }
  }

  rows.filter_map(((key, stored)) => { Placed { key, offer: try offer_of_casting(self, stored) } })
}

pub spec fn are_held_for(list: [Placed], db: State, casting_id: Str) -> Bool {
  (every it in list {
    offer_at(db, it.key) == it.offer
      and held_at(db, it.key) == it.offer.terms
      and it.offer.terms.casting_id == casting_id
  })
    and every key: OfferKey {
      if held_at(db, key)?.casting_id == casting_id {
        any it in list { it.key == key }
      }
    }
}

// The offers that are waiting or accepted.
pub fn OpenCasting.held_offers(self, db: State) -> List<Placed> {
  claim are_held_for(result, db, @id)

  @offers(db).filter(it => it.offer.status.holds_day)
}

// Once the day that was offered has passed, a casting is only a record.
pub fn OpenCasting.is_over(self, db: State, today: Date) -> Bool {
  claim result == any key: OfferKey {
    held_at(db, key) is some(terms) and terms.casting_id == @id and terms.day < today
  }

  @held_offers(db).any(it => it.offer.terms.day < today)
}

pub fn OpenCasting.check_not_over(self, db: State, today: Date) {
  if @is_over(db, today) {
    fail calls.invalid("This shoot's day has passed, so it can't be changed.")
  }
}

// The list has every offer that this actor holds from `today` on.
pub spec fn has_all_still_held(list: [Placed], db: State, actor_id: Str, today: Date) -> Bool {
  every key: OfferKey {
    if key.0 == actor_id and held_at(db, key) is some(terms) and terms.day >= today {
      any it in list { it.key == key }
    }
  }
}

// They're out, they're this actor's, they haven't been shot, and the user may withdraw them.
pub spec fn may_end(list: [Placed], db: State, user: User, actor_id: Str, today: Date) -> Bool {
  promises.are_out(list, db) and every it in list {
    it.key.0 == actor_id
      and it.offer.terms.day >= today
      and promises.directs(db, Caller.of(user), it.offer.terms.casting_id)
  }
}

// The offers that are withdrawn if this user takes someone off the roster. It fails if any of them
// isn't theirs to withdraw.
pub fn offers_at_stake(db: State, user: User, actor_id: Str, today: Date) -> List<Placed> {
  claim if succeeds { may_end(result, db, user, actor_id, today) }
  claim if succeeds and promises.is_sound(db, today) and db.unlisted.row(actor_id) is none {
    has_all_still_held(result, db, actor_id, today)
  }

  check_is_director(user)
  if db.unlisted.has(actor_id) { return [] }
  var ending = List<Placed>()
  for open in castings(db, user) {
    invariant may_end(ending, db, user, actor_id, today)

    held = open.held_offers(db)
    ending.append(held.filter(it => it.actor_id() == actor_id and it.offer.terms.day >= today))
  }

  // An actor can't take back a day that they hold, so it's among their free days.
  taken_days =
    db.free_days_of(actor_id).filter(day => day >= today and db.holds_a_part(actor_id, day))
  if not taken_days.all(day => ending.any(it => it.offer.terms.day == day)) {
    fail calls.forbidden(
      "They hold a part in a casting that isn't yours, so only an admin can disable them."
    )
  }

  prove if promises.is_sound(db, today) {
    every key: OfferKey {
      if key.0 == actor_id and held_at(db, key) is some(terms) and terms.day >= today {
        taken_days.has(terms.day)
      }
    }
  }

  prove every it in ending { held_at(db, it.key) == it.offer.terms }
  ending
}
