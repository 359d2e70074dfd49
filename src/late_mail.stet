// What becomes of a mail by the time that it can be sent, which may be days after it was queued.
// `as_it_stands` has the whole rule.
import time { Date }
import ./offer { OfferKey }
import ./outbox { Notice }
import ./state { State }

// What a notice takes for granted. These are saved with it.
pub type Premise =
  | are_out(offers: List<OfferKey>, day: Date)
  | has_no_part(casting_id: Text, day: Date)
  | is_confirmed(casting_id: Text, offers: List<OfferKey>, day: Date)
  | is_unconfirmed(casting_id: Text, offer: OfferKey, day: Date)
  | is_asked(offer: OfferKey, day: Date, asked: Date)
  | is_not_asked(offer: OfferKey, day: Date, asked: Date)
  | has_moved(casting_id: Text, offer: OfferKey, day: Date)

// The day that a shoot has moved from, with a mail that only says that it's no longer held.
pub data OldDay { day: Date, text: Text }

// Whoever a notice is for, as they are when it's sent. `newer` has the premises of their later
// notices, and is only needed if this one's `can_recur`.
pub data Recipient { is_disabled: Bool, is_director: Bool, newer: List<Premise> = [] }

// It can be undone and then be true again, and then only the newest notice of it is sent.
pub fn Premise.can_recur(self) -> Bool {
  self is :is_unconfirmed(_, _, _) | :is_asked(_, _, _) | :is_not_asked(_, _, _)
}

// What's sent for this notice, or none if it's dropped.
pub fn as_it_stands(notice: Notice, to: Recipient, db: State, today: Date) -> Notice? {
  // A director's mail names actors, so it stops when they're no longer a director.
  if notice.casting_id is not none and not to.is_director { return none }

  // Someone who is disabled is only sent what stops them from turning up.
  is_wanted = not to.is_disabled
    or notice.premise is some(:has_no_part(_, _)) | some(:is_unconfirmed(_, _, _))
  premise = notice.premise else return if is_wanted { notice } else { none }
  if premise.can_recur() and to.newer.has(premise) { return none }

  is_still_true = match premise {
    :are_out(offers, day) => are_out(db, offers, day)
    :has_no_part(casting_id, day) => has_no_part(db, notice.user_id, casting_id, day)
    :is_confirmed(casting_id, offers, day) =>
      are_out(db, offers, day) and all_have_accepted(db, casting_id)
    :is_unconfirmed(casting_id, offer, day) =>
      are_out(db, [copy offer], day) and not all_have_accepted(db, casting_id)
    :is_asked(offer, day, asked) => is_asked(db, offer, asked) and min(day, asked) >= today
    :is_not_asked(offer, day, asked) =>
      are_out(db, [copy offer], day) and not is_asked(db, offer, asked)

    // This is the only notice that's reworded, and not just sent or dropped.
    :has_moved(casting_id, offer, day) => return if is_wanted and are_out(db, [copy offer], day) {
      with_the_latest(notice, db, casting_id, offer)
    } else {
      about_the_old_day(notice, db, casting_id)
    }
  }

  if is_wanted and is_still_true { notice } else { none }
}

// ## News of a move

// A move drops any held-up mail about the old offer, which may have said that the shoot is
// confirmed, or no longer is. So its own notice ends with how things stand when it's sent.
fn with_the_latest(notice: Notice, db: State, casting_id: Str, offer: OfferKey) -> Notice {
  ending: Str = if all_have_accepted(db, casting_id) {
    "The shoot is confirmed for the new day."
  } else if db.offers.all_with_key(it => it.accepted, casting_id).keys().has(offer) {
    "You've accepted the new day, but the shoot isn't confirmed yet."
  } else {
    "Your offer is waiting for your answer, so the shoot isn't confirmed yet."
  }

  Notice { ..notice, text: "{notice.text} {ending}" }
}

// No other mail lets go of the day that a shoot has moved from, so that much is still sent. An
// earlier release didn't save that day, so its notices are sent whole.
fn about_the_old_day(notice: Notice, db: State, casting_id: Str) -> Notice? {
  OldDay { day, text } = notice.old_day
    else return Notice { ..notice, text: "{notice.text} Since then, that offer has ended too." }
  if not has_no_part(db, notice.user_id, casting_id, day) { return none }
  Notice { ..notice, subject: "A day is no longer held", text }
}

// ## What the indexes say, since a job can't look inside an offer

fn are_out(db: State, offers: [OfferKey], day: Date) -> Bool {
  offers.all(key => held_by(db, key.0, day).has(key))
}

fn has_no_part(db: State, actor_id: Str, casting_id: Str, day: Date) -> Bool {
  castings_offers = db.offers.all_with_key(it => it.casting, casting_id).keys()
  not held_by(db, actor_id, day).any(key => castings_offers.has(key))
}

fn is_asked(db: State, offer: OfferKey, day: Date) -> Bool {
  db.offers.all_with_key(it => it.asked_day, (offer.0, day)).keys().has(offer)
}

fn all_have_accepted(db: State, casting_id: Str) -> Bool {
  accepted = db.offers.count_by(it => it.accepted, casting_id)
  db.offers.count_by(it => it.family_size, (casting_id, accepted)) > 0
}

fn held_by(db: State, actor_id: Str, day: Date) -> List<OfferKey> {
  db.offers.all_with_key(it => it.held_day, (actor_id, day)).keys()
}
