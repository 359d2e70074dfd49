// What each mail about an offer says, and whom it's for. Each is queued in the change that causes
// it. outbox.stet sends it afterward, if late_mail.stet finds that it still stands.
import time { Date }
import server/backend { Tx }
import ../share/days
import ../share/family { pounds }
import ./account
import ./late_mail { OldDay, Premise }
import ./offer { Placed, Reply, Terms }
import ./outbox { Notice }
import ./state { State }

fn tell_actor(edit tx: Tx, actor_id: Str, subject: Str, text: Str, premise: Premise) {
  outbox.add(edit tx, Notice { user_id: actor_id, subject, text, premise })
}

// With no premise, it's sent however late it is.
fn tell_director(edit tx: Tx, terms: Terms, subject: Str, text: Str, premise: Premise? = none) {
  Terms { director_id, casting_id, .. } = terms
  outbox.add(edit tx, Notice { user_id: director_id, subject, text, casting_id, premise })
}

// The premise of a notice that only matters while this offer is out.
fn while_out(placed: Placed) -> Premise { :are_out([copy placed.key], placed.offer.terms.day) }

// As in "Mother in First iftar, on Tue 9 Mar 2027".
fn describe(placed: Placed) -> Text {
  terms = placed.offer.terms
  "{terms.part.name} in {placed.offer.shoot.title}, on {days.long(terms.day)}"
}

pub fn offer_made(edit tx: Tx, placed: Placed) {
  terms = placed.offer.terms
  fee = if terms.part.fee is some(amount) { " The fee is {pounds(amount)}." } else { "" }
  text = "You're offered the part of {describe(placed)}. You'd play {terms.age}.{fee}"
  tell_actor(edit tx, placed.actor_id(), "You have an offer", text, while_out(placed))
}

pub fn offer_withdrawn(edit tx: Tx, placed: Placed) {
  text = "The offer of {describe(placed)}, has been withdrawn. It no longer holds that day."
  premise = Premise.has_no_part(placed.offer.terms.casting_id, placed.offer.terms.day)
  tell_actor(edit tx, placed.actor_id(), "An offer has been withdrawn", text, premise)
}

pub fn shoot_changed(edit tx: Tx, placed: Placed) {
  text = "There are new details for {describe(placed)}."
  tell_actor(edit tx, placed.actor_id(), "A shoot's details have changed", text, while_out(placed))
}

pub fn asked(edit tx: Tx, placed: Placed, other_day: Date) {
  (title, day) = (placed.offer.shoot.title, placed.offer.terms.day)
  text = "Could {title} move from {days.long(day)} to {days.long(other_day)}? Please answer yes or no on your offer. Nothing has changed yet."
  premise = Premise.is_asked(placed.key, day, other_day)
  tell_actor(edit tx, placed.actor_id(), "Can your shoot move?", text, premise)
}

pub fn replied(db: State, edit tx: Tx, placed: Placed, other_day: Date, reply: Reply) {
  (terms, name) = (placed.offer.terms, account.name_of(db, placed.actor_id()))
  text = "{name} said {reply.name} to moving {placed.offer.shoot.title} to {days.long(other_day)}."
  tell_director(edit tx, terms, "An answer about moving your shoot", text)
}

pub fn question_canceled(edit tx: Tx, placed: Placed, other_day: Date) {
  (title, day) = (placed.offer.shoot.title, placed.offer.terms.day)
  text = "{title} isn't moving to {days.long(other_day)}. Your offer stands, and still holds {days.long(day)}."
  premise = Premise.is_not_asked(placed.key, day, other_day)
  tell_actor(edit tx, placed.actor_id(), "Your shoot isn't moving", text, premise)
}

// `placed` is the offer for the new day. Whether the shoot is confirmed is added as this is sent.
pub fn moved(edit tx: Tx, placed: Placed, old_day: Date) {
  (terms, title) = (placed.offer.terms, placed.offer.shoot.title)
  text = "{title} has moved from {days.long(old_day)} to {days.long(terms.day)}. Your part, playing age and fee are the same, and the old day is no longer held. Check the place and the call time on your new offer."
  premise = Premise.has_moved(terms.casting_id, placed.key, terms.day)
  let_go = OldDay {
    day: old_day,
    text: "{days.long(old_day)} is no longer held for your part in {title}.",
  }

  outbox.add(edit tx, Notice {
    user_id: placed.actor_id(),
    subject: "Your shoot has moved",
    text,
    premise,
    old_day: let_go,
  })
}

pub fn turned_down(db: State, edit tx: Tx, placed: Placed) {
  verb = if placed.offer.status is :declined { "declined" } else { "pulled out of" }
  open_again(db, edit tx, placed, "has {verb}")
}

pub fn left_the_roster(db: State, edit tx: Tx, placed: Placed) {
  open_again(db, edit tx, placed, "has left the roster, and no longer has")
}

fn open_again(db: State, edit tx: Tx, placed: Placed, what_happened: Str) {
  (terms, name) = (placed.offer.terms, account.name_of(db, placed.actor_id()))
  text = "{name} {what_happened} the part of {describe(placed)}."
  tell_director(edit tx, terms, "A part is open again", text)
}

// Call this after a change to a family's offers, with any one that has changed.
pub fn confirmation(db: State, edit tx: Tx, placed: Placed, was_confirmed: Bool) {
  match (was_confirmed, db.is_confirmed(placed.offer)) {
    (false, true) => now_confirmed(db, edit tx, placed)
    (true, false) => now_unconfirmed(db, edit tx, placed)
    else => {}
  }
}

fn now_confirmed(db: State, edit tx: Tx, placed: Placed) {
  (terms, subject) = (placed.offer.terms, "Your shoot is confirmed")
  text = "{placed.offer.shoot.title} is confirmed for {days.long(terms.day)}."
  accepted = db.offers.all_with_key(it => it.accepted, terms.casting_id).keys()
  premise = Premise.is_confirmed(terms.casting_id, accepted, terms.day)
  for key in accepted { tell_actor(edit tx, key.0, subject, text, copy premise) }
  tell_director(edit tx, terms, subject, text, premise)
}

// Anyone whose own offer ends later in the same change has this dropped by its premise.
fn now_unconfirmed(db: State, edit tx: Tx, placed: Placed) {
  (terms, title) = (placed.offer.terms, placed.offer.shoot.title)
  text = "{title} is no longer confirmed for {days.long(terms.day)}. Your own offer stands, and still holds that day."
  for key in db.offers.all_with_key(it => it.accepted, terms.casting_id).keys() {
    premise = Premise.is_unconfirmed(terms.casting_id, key, terms.day)
    tell_actor(edit tx, key.0, "Your shoot is no longer confirmed", text, premise)
  }
}
