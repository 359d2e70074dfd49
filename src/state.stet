// What the server saves, and the rules that it follows. Rows are held in memory, and each change is
// synced to a log on disk before the reply is sent.
import time { Date }
import server/attachments
import server/backend_uploads { SavedFile }
import server/members
import server/private_rows { Private }
import server/saved_state
import server/store
import ../share/brief { Brief }
import ../share/profile { Profile }
import ./cairo
import ./offer { Offer, OfferIndexes, OfferKey, Placed }
import ./offer_rules { inside }
import ./privacy
import ./promises { Caller }
import ./roles { Role }

pub type UserName = Text
  where not it.is_blank() and it.char_count() <= 100, "Enter a name of up to 100 characters."

pub data Actor { profile: Profile }
pub data Headshot { file: SavedFile, saved_at: Moment }

// `picks` has the ids of the actors who are penciled in, by part id.
pub data Casting { brief: Brief, picks: Map<Int, Text> = Map(), day: Date? = none }

pub data CastingIndexes { director: store.Index<Text> }

pub CastingIndexes is store.Indexes<Text, Private<Casting>> {
  fn add_keys(edit self, _id: Text, stored: Private<Casting>) { @director.add(stored.owner) }
}

pub type State {
  pub names: store.Table<Text, UserName> = store.Table(),        // by user id
  pub actors: store.Table<Text, Actor> = store.Table(),          // by user id
  pub headshots: store.Table<Text, Headshot> = store.Table(),    // by user id
  pub free_days: store.Table<Text, List<Date>> = store.Table(),  // by user id, in order

  // The ids of accounts that can't be cast, since they're disabled or are directors'.
  pub unlisted: store.Table<Text, ()> = store.Table(),

  // Each belongs to its director.
  pub castings: store.Table<Text, Private<Casting>, store.InMemory, CastingIndexes> = store.Table(),

  // Each belongs to its actor.
  pub offers: store.Table<OfferKey, Private<Offer>, store.InMemory, OfferIndexes> = store.Table(),
}

pub State is store.Tables

pub fn State.free_days_of(self, actor_id: Str) -> List<Date> { @free_days.get(actor_id) else [] }

pub fn State.holds_a_part(self, actor_id: Str, day: Date) -> Bool {
  claim result == promises.holds_a_part(self, actor_id, day)

  @offers.count_by(it => it.held_day, (actor_id, day)) > 0
}

pub type Availability = free | unmarked | taken

pub fn State.availability(self, actor_id: Str, day: Date) -> Availability {
  if @holds_a_part(actor_id, day) { return :taken }
  if @free_days_of(actor_id).has(day) { :free } else { :unmarked }
}

pub fn State.has_offers_for(self, casting_id: Str) -> Bool {
  claim every key: OfferKey {
    if promises.offer_at(self, key)?.terms.casting_id == casting_id { result }
  }

  @offers.count_by(it => it.casting, casting_id) > 0
}

// Whether this offer and the rest of its family's have all been accepted.
pub fn State.is_confirmed(self, offer: Offer) -> Bool {
  claim result == (offer.status is :accepted and privacy.all_have_accepted(self, offer))

  offer.status is :accepted
    and @offers.count_by(it => it.accepted, offer.terms.casting_id) == offer.family_size
}

pub fn State.put_offer(edit self, placed: Placed) {
  claim promises.puts_offer(old self, self, placed)

  @offers.put(placed.key, Private(placed.actor_id(), placed.offer))
}

pub fn State.next_offer_key(self, actor_id: Str) -> OfferKey {
  claim result.0 == actor_id and promises.is_past_the_last(self, result)

  (actor_id, (@offers.all().under(actor_id).keys().last()?.1 else 0) + 1)
}

// This panics if there's an offer with that key.
pub fn State.add_offer(edit self, placed: Placed) {
  claim promises.puts_offer(old self, self, placed)
  claim (old self).offers.row(placed.key) is none

  @offers.insert(placed.key, Private(placed.actor_id(), placed.offer))
}

pub const database = saved_state.Database<State>.new()

// Users sign in with an email address that they've shown is theirs. Their session is in a cookie.
pub const store_options: saved_state.Options = saved_state.Options {
  members: members.Options {
    token_transport: :cookie,
    names: :confirmed_emails,
    top_role: Role.admin.rank(),  // so that an admin who leaves can be removed by another
  },
  // That's room for a headshot and its replacement.
  files: attachments.Options { max_bytes_per_owner: 6_000_000, max_files_per_owner: 2 },
}

pub State is saved_state.Stored {
  keeps_members = true
  keeps_jobs = true
  keeps_files = true
  staff_role = Role.director.rank()

  // This runs after every change, whichever mutation, job or sign-up made it. If a rule is broken,
  // nothing is saved.
  fn rules(before: State, after: State, edit tx: saved_state.Tx) {
    State { names, actors, headshots, free_days, unlisted, castings, offers: _ } = after

    only_own_name = names.all_changes(before.names, (member_id, _, _) => member_id == tx.user_id)
    tx.guard_rule(
      "only a director can set someone else's name",
      only_own_name or tx.role >= Role.director.rank(),
    )

    is_unchanged = unlisted.all_changes(before.unlisted, (_, _, _) => false)
    tx.guard_rule(
      "only a director can take someone off the roster",
      is_unchanged or tx.role >= Role.director.rank(),
    )

    only_own_profile = actors.all_changes(before.actors, (id, _, _) => id == tx.user_id)
      and headshots.all_changes(before.headshots, (id, _, _) => id == tx.user_id)
      and free_days.all_changes(before.free_days, (id, _, _) => id == tx.user_id)
    kept_profiles =
      tx.keeps_rule("only an actor can change their profile or their free days", only_own_profile)
    proved require kept_profiles

    only_own_castings = castings.all_changes(before.castings, (_, was, now) => {
      (was is none or may_direct(tx, was?.owner)) and (now is none or may_direct(tx, now?.owner))
    })

    kept_castings =
      tx.keeps_rule("only its director or an admin can change a casting", only_own_castings)
    proved require kept_castings

    today = cairo.today(tx.now)
    offer_rules.guard(before, after, edit tx, today)

    // Tests skip this, so that they can break a rule on purpose. The limits stop any other code.
    if not tx.skips_proof {
      caller = Caller { id: tx.user_id, role: tx.role }
      proved require promises.are_kept(before, after, caller, today)
    }
  }

  // This runs after every change too, and a new release tests it on all the rows that it starts
  // with.
  fn invariants(before: State, after: State, edit checks: saved_state.Checks) {
    never_two_parts = after.offers.all_changes(before.offers, (key, _, now) => {
      offer = inside(now else return true)
      not offer.status.holds_day
        or after.offers.count_by(it => it.held_day, (key.0, offer.terms.day)) <= 1
    })

    checks.guard_rule("nobody holds two parts on one day", never_two_parts)
  }
}

pub fn may_direct(tx: saved_state.Tx, director_id: Text?) -> Bool {
  tx.role >= Role.admin.rank() or (tx.role >= Role.director.rank() and director_id == tx.user_id)
}
