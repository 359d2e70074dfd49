// Mail about offers. Each is queued in the change that causes it, and sent afterward.
import error { Verdict }
import json { Json }
import smtp
import time { Date }
import server/backend { Tx }
import server/jobs { Job }
import server/mail
import server/rules
import ../share/days
import ../share/family { pounds }
import ./account
import ./cairo
import ./mail_settings { Mailer }
import ./offer { OfferKey, Placed, Reply }
import ./roles { Role }
import ./state { database, State }

// With a `casting_id` it's for that casting's director, and otherwise it's for an actor.
data Notice {
  user_id: Text,
  subject: Text,
  text: Text,
  casting_id: Text? = none,
  premise: Premise? = none,

  // How many of the same person's notices were waiting when this was added.
  queued_behind: Int = 0,

  // Only news of a move has this, and not if an earlier release queued it.
  old_day: OldDay? = none,
}

Notice is Json { is_saved = true }

// The day that a shoot has moved from, with a mail that only says that it's no longer held.
data OldDay { day: Date, text: Text }

// Notices that are added in one change all have the same time.
fn turn_of(job: Job<Notice>) -> (Moment, Int) { (job.added_at, job.value.queued_behind) }

// What a notice takes for granted. Mail that's held up can be sent days late, so it's dropped once
// that's no longer so.
type Premise =
  | are_out(offers: List<OfferKey>, day: Date)
  | has_no_part(casting_id: Text, day: Date)
  | is_confirmed(casting_id: Text, offers: List<OfferKey>, day: Date)
  | is_unconfirmed(casting_id: Text, offer: OfferKey, day: Date)
  | is_asked(offer: OfferKey, day: Date, asked: Date)
  | is_not_asked(offer: OfferKey, day: Date, asked: Date)
  | has_moved(casting_id: Text, offer: OfferKey, day: Date)

// This asks the indexes, since a job can't look inside an offer.
fn Notice.is_still_true(self, db: State, today: Date) -> Bool {
  match @premise else return true {
    :are_out(offers, day) => are_out(db, offers, day)
    :is_confirmed(casting_id, offers, day) =>
      are_out(db, offers, day) and all_have_accepted(db, casting_id)
    :is_unconfirmed(casting_id, offer, day) =>
      are_out(db, [copy offer], day) and not all_have_accepted(db, casting_id)
    :is_asked(offer, day, asked) => is_asked(db, offer, asked) and min(day, asked) >= today
    :is_not_asked(offer, day, asked) =>
      are_out(db, [copy offer], day) and not is_asked(db, offer, asked)
    :has_moved(_, offer, day) => are_out(db, [copy offer], day)
    :has_no_part(casting_id, day) => has_no_part(db, @user_id, casting_id, day)
  }
}

// What's sent for this notice as things stand, or none if it's dropped.
fn Notice.as_it_stands(self, db: State, today: Date, is_disabled: Bool) -> Notice? {
  // Someone who is disabled is only sent what stops them from turning up.
  is_a_warning = @premise is some(:has_no_part(_, _)) | some(:is_unconfirmed(_, _, _))
  if @is_still_true(db, today) and (is_a_warning or not is_disabled) {
    return Notice { ..self, text: @text_now(db) }
  }

  // No other mail lets go of the day that a shoot has moved from, so that much is still sent.
  some(:has_moved(casting_id, _, _)) = @premise else return none
  OldDay { day, text } = @old_day
    else return Notice { ..self, text: "{@text} Since then, that offer has ended too." }
  if not has_no_part(db, @user_id, casting_id, day) { return none }
  Notice { ..self, subject: "A day is no longer held", text }
}

// A move drops any held-up mail about the old offer, which may have said that the shoot is
// confirmed, or no longer is. So its own notice ends with how things stand when it's sent.
fn Notice.text_now(self, db: State) -> Text {
  some(:has_moved(casting_id, offer, _)) = @premise else return @text
  if all_have_accepted(db, casting_id) { return "{@text} The shoot is confirmed for the new day." }
  if db.offers.all_with_key(it => it.accepted, casting_id).keys().has(offer) {
    "{@text} You've accepted the new day, but the shoot isn't confirmed yet."
  } else {
    "{@text} Your offer is waiting for your answer, so the shoot isn't confirmed yet."
  }
}

fn are_out(db: State, offers: [OfferKey], day: Date) -> Bool {
  offers.all(key => held_by(db, key.0, day).has(key))
}

fn has_no_part(db: State, actor_id: Str, casting_id: Str, day: Date) -> Bool {
  castings_offers = db.offers.all_with_key(it => it.casting, casting_id).keys()
  not held_by(db, actor_id, day).any(key => castings_offers.has(key))
}

fn is_asked(db: State, offer: OfferKey, day: Date) -> Bool {
  db.offers.all_with_key(it => it.asked_day, (offer.0, day)).keys().has(offer)
}

fn all_have_accepted(db: State, casting_id: Str) -> Bool {
  accepted = db.offers.count_by(it => it.accepted, casting_id)
  db.offers.count_by(it => it.family_size, (casting_id, accepted)) > 0
}

fn held_by(db: State, actor_id: Str, day: Date) -> List<OfferKey> {
  db.offers.all_with_key(it => it.held_day, (actor_id, day)).keys()
}

fn is_out(placed: Placed) -> Premise {
  :are_out([(placed.actor_id, placed.number)], placed.offer.terms.day)
}

data Notices {}

Notices is jobs.Queue {
  name = "notices"
  Value = Notice
}

fn tell(
  edit tx: Tx,
  user_id: Str,
  subject: Str,
  text: Str,
  premise: Premise?,
  casting_id: Text? = none,
  old_day: OldDay? = none,
) {
  queued_behind = Notices {}.count_for(tx, user_id)
  Notices {}.add(edit tx, user_id, Notice {
    user_id,
    subject,
    text,
    casting_id,
    premise,
    queued_behind,
    old_day,
  })
}

// As in "Mother in First iftar, on Tue 9 Mar 2027".
fn describe(placed: Placed) -> Text {
  terms = placed.offer.terms
  "{terms.part.name} in {placed.offer.shoot.title}, on {days.long(terms.day)}"
}

pub fn offer_made(edit tx: Tx, placed: Placed) {
  terms = placed.offer.terms
  fee = if terms.part.fee is some(amount) { " The fee is {pounds(amount)}." } else { "" }
  text = "You're offered the part of {describe(placed)}. You'd play {terms.age}.{fee}"
  tell(edit tx, placed.actor_id, "You have an offer", text, is_out(placed))
}

pub fn offer_withdrawn(edit tx: Tx, placed: Placed) {
  text = "The offer of {describe(placed)}, has been withdrawn. It no longer holds that day."
  premise = Premise.has_no_part(placed.offer.terms.casting_id, placed.offer.terms.day)
  tell(edit tx, placed.actor_id, "An offer has been withdrawn", text, premise)
}

pub fn shoot_changed(edit tx: Tx, placed: Placed) {
  tell(
    edit tx,
    placed.actor_id,
    "A shoot's details have changed",
    "There are new details for {describe(placed)}.",
    is_out(placed),
  )
}

pub fn asked(edit tx: Tx, placed: Placed, other_day: Date) {
  (title, day) = (placed.offer.shoot.title, placed.offer.terms.day)
  text = "Could {title} move from {days.long(day)} to {days.long(other_day)}? Please answer yes or no on your offer. Nothing has changed yet."
  premise = Premise.is_asked((placed.actor_id, placed.number), day, other_day)
  tell(edit tx, placed.actor_id, "Can your shoot move?", text, premise)
}

pub fn replied(db: State, edit tx: Tx, placed: Placed, other_day: Date, reply: Reply) {
  (terms, name) = (placed.offer.terms, account.name_of(db, placed.actor_id))
  text = "{name} said {reply.name} to moving {placed.offer.shoot.title} to {days.long(other_day)}."
  tell(
    edit tx,
    terms.director_id,
    "An answer about moving your shoot",
    text,
    premise: none,
    casting_id: terms.casting_id,
  )
}

pub fn question_canceled(edit tx: Tx, placed: Placed, other_day: Date) {
  (title, day) = (placed.offer.shoot.title, placed.offer.terms.day)
  text = "{title} isn't moving to {days.long(other_day)}. Your offer stands, and still holds {days.long(day)}."
  premise = Premise.is_not_asked((placed.actor_id, placed.number), day, other_day)
  tell(edit tx, placed.actor_id, "Your shoot isn't moving", text, premise)
}

// `placed` is the offer for the new day.
pub fn moved(edit tx: Tx, placed: Placed, old_day: Date) {
  (terms, title) = (placed.offer.terms, placed.offer.shoot.title)
  text = "{title} has moved from {days.long(old_day)} to {days.long(terms.day)}. Your part, playing age and fee are the same, and the old day is no longer held. Check the place and the call time on your new offer."
  premise = Premise.has_moved(terms.casting_id, (placed.actor_id, placed.number), terms.day)
  let_go = OldDay {
    day: old_day,
    text: "{days.long(old_day)} is no longer held for your part in {title}.",
  }

  tell(edit tx, placed.actor_id, "Your shoot has moved", text, premise, old_day: let_go)
}

pub fn turned_down(db: State, edit tx: Tx, placed: Placed) {
  verb = if placed.offer.status is :declined { "declined" } else { "pulled out of" }
  open_again(db, edit tx, placed, "has {verb}")
}

pub fn left_the_roster(db: State, edit tx: Tx, placed: Placed) {
  open_again(db, edit tx, placed, "has left the roster, and no longer has")
}

fn open_again(db: State, edit tx: Tx, placed: Placed, what_happened: Str) {
  (terms, name) = (placed.offer.terms, account.name_of(db, placed.actor_id))
  text = "{name} {what_happened} the part of {describe(placed)}."
  tell(
    edit tx,
    terms.director_id,
    "A part is open again",
    text,
    premise: none,
    casting_id: terms.casting_id,
  )
}

// Call this after a change to a family's offers, with any one that has changed.
pub fn confirmation(db: State, edit tx: Tx, placed: Placed, was_confirmed: Bool) {
  match (was_confirmed, db.is_confirmed(placed.offer)) {
    (false, true) => now_confirmed(db, edit tx, placed)
    (true, false) => now_unconfirmed(db, edit tx, placed)
    else => {}
  }
}

fn now_confirmed(db: State, edit tx: Tx, placed: Placed) {
  (terms, subject) = (placed.offer.terms, "Your shoot is confirmed")
  text = "{placed.offer.shoot.title} is confirmed for {days.long(terms.day)}."
  accepted = db.offers.all_with_key(it => it.accepted, terms.casting_id).keys()
  premise = Premise.is_confirmed(terms.casting_id, accepted, terms.day)
  for key in accepted { tell(edit tx, key.0, subject, text, copy premise) }
  tell(edit tx, terms.director_id, subject, text, premise, terms.casting_id)
}

// Anyone whose own offer ends later in the same change has this dropped by its premise.
fn now_unconfirmed(db: State, edit tx: Tx, placed: Placed) {
  (terms, title) = (placed.offer.terms, placed.offer.shoot.title)
  text = "{title} is no longer confirmed for {days.long(terms.day)}. Your own offer stands, and still holds that day."
  for key in db.offers.all_with_key(it => it.accepted, terms.casting_id).keys() {
    premise = Premise.is_unconfirmed(terms.casting_id, key, terms.day)
    tell(edit tx, key.0, "Your shoot is no longer confirmed", text, premise)
  }
}

// Sends the notices until the server stops. account_mail logs what's wrong with the settings.
pub fn send_all() {
  (mailer, site_url) = (mail_settings.mailer(), mail_settings.site_url()) catch _ { return }

  // Someone's next notice mustn't overtake one that's on its way.
  options = jobs.Options { max_concurrent_per_owner: 1 }
  Notices {}.run_calls(database, :one_peer, job => send_in_turn(mailer, site_url, job), options)
}

// The queue lets a job pass one that has failed and is waiting for its next try. So any older
// notices for the same person are sent from here first.
fn send_in_turn(mailer: Mailer, site_url: Href, job: Job<Notice>) {
  for older in waiting_for(job.value.user_id).filter(it => turn_of(it) < turn_of(job)) {
    if try_send(mailer, site_url, older) is some(verdict) {
      // One that's refused for good is given up at its own next try, and doesn't stop the rest.
      if verdict is :give_up(_, _) { continue }
      jobs.require_sent(verdict)
    }

    _ = database.change(rules.no_caller(), (_, tx) => Notices {}.cancel(edit tx, older))
  }

  if try_send(mailer, site_url, job) is some(verdict) { jobs.require_sent(verdict) }
}

// The oldest is first. The queue only shows someone's next job, so this takes them all off it, in
// a change that isn't saved.
fn waiting_for(user_id: Str) -> List<Job<Notice>> {
  database.change(rules.no_caller(), (_, tx) => {
    var waiting = List<Job<Notice>>()
    while Notices {}.first_for(tx, user_id) is some(job) {
      Notices {}.cancel(edit tx, job)
      waiting.push(job)
    }

    tx.rollback()
    waiting.sorted_by(turn_of)
  })
}

// Whether it has since been undone and has happened again, which a newer notice tells them.
fn is_superseded(job: Job<Notice>) -> Bool {
  notice = job.value
  notice.premise is some(:is_unconfirmed(_, _, _) | :is_asked(_, _, _) | :is_not_asked(_, _, _))
    and waiting_for(notice.user_id)
      .any(it => turn_of(it) > turn_of(job) and it.value.premise == notice.premise)
}

// Returns none if the notice is dropped.
fn try_send(mailer: Mailer, site_url: Href, job: Job<Notice>) -> Verdict<Text>? {
  if is_superseded(job) { return none }
  member = try database.members().get(job.value.user_id)
  notice = try job.value.as_it_stands(database.state(), cairo.today(Clock.now()), member.disabled)

  // A director's mail names actors, so it stops when they're no longer a director.
  if notice.casting_id is not none and member.role < Role.director.rank() { return none }

  link: Href = if notice.casting_id is some(id) {
    "{site_url}/castings/{id}"
  } else {
    "{site_url}/offers"
  }

  message = smtp.Mail {
    sender: smtp.Mailbox { name: "Lamma", address: mailer.sender },
    to: [smtp.Mailbox { name: "", address: try smtp.Address.parse_international(member.name) }],
    subject: notice.subject,
    text: "{notice.text}\n\n{link}\n",
  }

  mail.try_send_smtp(mailer.relay, job.idempotency_key, message)
}
