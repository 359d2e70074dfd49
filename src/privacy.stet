// Proves that what an actor is sent doesn't depend on any casting, or on any other actor. Nothing
// calls this code. Add each new query and each new mutation for actors to it.
import calls { Edit, Seen }
import time { Date }
import server/backend { Now, Tx, User }
import ../share/profile { Profile }
import ./access
import ./account
import ./answering { Answer, Asked, Details }
import ./board
import ./cairo
import ./castings
import ./free_days
import ./moving { Pick }
import ./offer { Offer, OfferKey, Placed, Reply }
import ./overview
import ./people
import ./photos
import ./profiles
import ./promises { offer_at }
import ./questions
import ./roles { Role }
import ./roster
import ./state { State }

// The two states agree on this actor's own rows, on the names of the directors who made their
// offers, and on whether each shoot that they've accepted is confirmed. All the rest may differ.
pub spec fn look_alike(a: State, b: State, actor_id: Text) -> Bool {
  have_the_same_rows(a, b, actor_id) and every key: OfferKey {
    if key.0 == actor_id and offer_at(a, key) is some(offer) { shows_alike(a, b, offer) }
  }
}

pub spec fn shows_alike(a: State, b: State, offer: Offer) -> Bool {
  a.names.row(offer.terms.director_id) == b.names.row(offer.terms.director_id)
    and if offer.status is :accepted { all_have_accepted(a, offer) == all_have_accepted(b, offer) }
}

// This doesn't call `is_confirmed`, or whatever that gave away would be let off.
pub spec fn all_have_accepted(db: State, offer: Offer) -> Bool {
  db.offers.count_by(it => it.accepted, offer.terms.casting_id) == offer.family_size
}

pub spec fn have_the_same_rows(a: State, b: State, actor_id: Text) -> Bool {
  a.names.row(actor_id) == b.names.row(actor_id)
    and a.actors.row(actor_id) == b.actors.row(actor_id)
    and a.headshots.row(actor_id) == b.headshots.row(actor_id)
    and a.free_days.row(actor_id) == b.free_days.row(actor_id)
    and every key: OfferKey {
      if key.0 == actor_id {
        offer_at(a, key) == offer_at(b, key)
          and a.offers.row(key)?.owner == b.offers.row(key)?.owner
      }
    }
}

type Outcome<T, E> = replied(T) | refused(E)

fn outcome<T, E>(call: fn() -> T fails E) -> Outcome<T, E> {
  :replied(call() catch refusal { return :refused(refusal) })
}

// The call gives the same reply in both states, or the same refusal.
fn agree<T, E>(a: State, b: State, call: fn(State) -> T fails E) -> ProofOnly<Bool> {
  (one, other) = (outcome(() => call(a)), outcome(() => call(b)))
  proof_only(identical(one, other))
}

// ## Queries

pub fn see_the_same_offers(a: State, b: State, user: User, now: Now) -> ProofOnly<Bool>
    fails nothing {
  claim if look_alike(a, b, user.id) { result }

  (one, other) = (access.own_offers(a, user), access.own_offers(b, user))
  proof same_offers(a, b, user.id, one, other)
  prove every it in one {
    if look_alike(a, b, user.id) { shows_alike(a, b, it.offer) }
  } by {
    prove offer_at(a, it.key) == it.offer
  }

  proof same_held_days(a, b, user.id)
  agree(a, b, db => answering.mine(user, db, now))
}

pub fn see_the_same_calendar(a: State, b: State, user: User, now: Now) -> ProofOnly<Bool>
    fails nothing {
  claim if look_alike(a, b, user.id) { result }

  (one, other) = (access.own_offers(a, user), access.own_offers(b, user))
  proof same_offers(a, b, user.id, one, other)
  agree(a, b, db => free_days.calendar(user, db, now))
}

// Every other query that's given the State. A headshot is sent by a route of its own.
pub type Query =
  | me
  | photo
  | headshot(id: Text)
  | profile
  | still_to_do
  | board(id: Text, part_id: Int?)
  | brief(id: Text)
  | starting_point(like: Text?)
  | castings
  | roster
  | offers_at_stake(id: Text)
  | outlook(id: Text)
  | preview(id: Text, picks: List<Pick>, part_id: Int?)

pub fn see_the_same(a: State, b: State, user: User, now: Now, query: Query) -> ProofOnly<Bool>
    fails nothing {
  claim if look_alike(a, b, user.id) and user.role == Role.actor.rank() { result }

  match query {
    :me => agree(a, b, db => account.me(user, db))
    :photo => agree(a, b, db => photos.mine(user, db))
    :headshot(id) => agree(a, b, db => access.headshot(db, user, id))
    :profile => agree(a, b, db => profiles.mine(user, db))
    :still_to_do => agree(a, b, db => profiles.still_to_do(user, db, now))
    :board(id, part_id) => agree(a, b, db => board.get(user, db, now, id, part_id))
    :brief(id) => agree(a, b, db => castings.brief_of(user, db, id))
    :starting_point(like) => agree(a, b, db => castings.starting_point(user, db, now, like))
    :castings => agree(a, b, db => overview.castings(user, db, now))
    :roster => agree(a, b, db => roster.list(user, db, now))
    :offers_at_stake(id) => agree(a, b, db => people.offers_at_stake(user, db, now, id))
    :outlook(id) => agree(a, b, db => questions.outlook(user, db, now, id))
    :preview(id, picks, part_id) =>
      agree(a, b, db => moving.preview(user, db, now, id, picks, part_id))
  }
}

// ## An actor's mutations are refused alike, and save the same in their own rows

pub fn answer_alike(
  edit a: State,
  edit b: State,
  user: User,
  edit tx_a: Tx,
  edit tx_b: Tx,
  seen: Seen<Details>,
  answer: Answer,
) -> ProofOnly<Bool> fails nothing {
  claim if look_alike(old a, old b, user.id) and old tx_a.now == old tx_b.now { result }

  one = outcome(() => answering.answer(user, edit a, edit tx_a, seen, answer))
  other = outcome(() => answering.answer(user, edit b, edit tx_b, seen, answer))
  prove if look_alike(old a, old b, user.id) and old tx_a.now == old tx_b.now {
    identical(one, other)
  }

  proof_only(identical(one, other) and (one is :refused(_) or have_the_same_rows(a, b, user.id)))
}

pub fn answer_questions_alike(
  edit a: State,
  edit b: State,
  user: User,
  edit tx_a: Tx,
  edit tx_b: Tx,
  seen: Seen<Asked>,
  reply: Reply,
) -> ProofOnly<Bool> fails nothing {
  claim if look_alike(old a, old b, user.id) and old tx_a.now == old tx_b.now { result }

  proof same_held_days(a, b, user.id)
  proof same_yeses(a, b, (user.id, seen.value.number), seen.value.day, cairo.today(tx_a.now))
  one = outcome(() => answering.answer_question(user, edit a, edit tx_a, seen, reply))
  other = outcome(() => answering.answer_question(user, edit b, edit tx_b, seen, reply))
  prove if look_alike(old a, old b, user.id) and old tx_a.now == old tx_b.now {
    identical(one, other)
  }

  proof_only(identical(one, other) and (one is :refused(_) or have_the_same_rows(a, b, user.id)))
}

pub fn save_profiles_alike(
  edit a: State,
  edit b: State,
  user: User,
  edit tx_a: Tx,
  edit tx_b: Tx,
  change: Edit<Profile?>,
) -> ProofOnly<Bool> fails nothing {
  claim if look_alike(old a, old b, user.id) and old tx_a.now == old tx_b.now { result }

  (mine, theirs) = (access.own_offers(a, user), access.own_offers(b, user))
  proof same_offers(a, b, user.id, mine, theirs)
  one = outcome(() => profiles.save(user, edit a, edit tx_a, change))
  other = outcome(() => profiles.save(user, edit b, edit tx_b, change))
  proof_only(identical(one, other) and (one is :refused(_) or have_the_same_rows(a, b, user.id)))
}

pub fn mark_days_alike(
  edit a: State,
  edit b: State,
  user: User,
  edit tx_a: Tx,
  edit tx_b: Tx,
  days: List<Date>,
  is_free: Bool,
) -> ProofOnly<Bool> fails nothing {
  claim if look_alike(old a, old b, user.id) and old tx_a.now == old tx_b.now { result }

  proof same_held_days(a, b, user.id)
  one = outcome(() => free_days.set(user, edit a, edit tx_a, days, is_free))
  other = outcome(() => free_days.set(user, edit b, edit tx_b, days, is_free))
  proof_only(identical(one, other) and (one is :refused(_) or have_the_same_rows(a, b, user.id)))
}

proof fn same_held_days(a: State, b: State, actor_id: Text) {
  claim if look_alike(a, b, actor_id) {
    every day: Date {
      promises.holds_a_part(a, actor_id, day) == promises.holds_a_part(b, actor_id, day)
    }
  }
}

proof fn same_yeses(a: State, b: State, key: OfferKey, day: Date, today: Date) {
  claim if look_alike(a, b, key.0) {
    promises.has_another_yes(a, key, day, today) == promises.has_another_yes(b, key, day, today)
  }
}

proof fn same_offers(a: State, b: State, actor_id: Text, one: [Placed], other: [Placed]) {
  require access.are_own(one, a, actor_id) and access.are_own(other, b, actor_id)
  claim if look_alike(a, b, actor_id) { identical(one, other) }

  if look_alike(a, b, actor_id) {
    prove every it in one { other.has(it) }
    prove every it in other { one.has(it) }
    same_members_sorted(one, other, (x, y) => x.key.1 < y.key.1)
  }
}
