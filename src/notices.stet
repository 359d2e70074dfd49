// Mail about offers. Each is queued in the change that causes it, and sent afterward.
import json { Json }
import smtp
import server/backend { Tx }
import server/jobs
import server/mail
import ../share/days
import ../share/family { pounds }
import ./account
import ./mail_settings { Mailer }
import ./offer { Placed }
import ./roles { Role }
import ./state { database, State }

// With a `casting_id` it's for that casting's director, and otherwise it's for an actor.
data Notice { user_id: Text, subject: Text, text: Text, casting_id: Text? = none }
Notice is Json { is_saved = true }

data Notices {}

Notices is jobs.Queue {
  name = "notices"
  Value = Notice
}

fn tell(edit tx: Tx, user_id: Str, subject: Str, text: Str, casting_id: Text? = none) {
  Notices {}.add(edit tx, user_id, Notice { user_id, subject, text, casting_id })
}

// As in "Mother in First iftar, on Tue 9 Mar 2027".
fn describe(placed: Placed) -> Text {
  terms = placed.offer.terms
  "{terms.part.name} in {placed.offer.shoot.title}, on {days.long(terms.day)}"
}

pub fn offer_made(edit tx: Tx, placed: Placed) {
  terms = placed.offer.terms
  fee = if terms.part.fee is some(amount) { " The fee is {pounds(amount)}." } else { "" }
  text = "You're offered the part of {describe(placed)}. You'd play {terms.age}.{fee}"
  tell(edit tx, placed.actor_id, "You have an offer", text)
}

pub fn offer_withdrawn(edit tx: Tx, placed: Placed) {
  text = "The offer of {describe(placed)}, has been withdrawn. That day is free again."
  tell(edit tx, placed.actor_id, "An offer has been withdrawn", text)
}

pub fn shoot_changed(edit tx: Tx, placed: Placed) {
  tell(
    edit tx,
    placed.actor_id,
    "A shoot's details have changed",
    "There are new details for {describe(placed)}.",
  )
}

pub fn turned_down(db: State, edit tx: Tx, placed: Placed) {
  (terms, name) = (placed.offer.terms, account.name_of(db, placed.actor_id))
  verb = if placed.offer.status is :declined { "declined" } else { "pulled out of" }
  text = "{name} has {verb} the part of {describe(placed)}."
  tell(edit tx, terms.director_id, "A part is open again", text, terms.casting_id)
}

// `placed` is any one of the family's offers, all of which have been accepted.
pub fn confirmed(db: State, edit tx: Tx, placed: Placed) {
  (terms, subject) = (placed.offer.terms, "Your shoot is confirmed")
  text = "{placed.offer.shoot.title} is confirmed for {days.long(terms.day)}."
  for key in db.offers.all_with_key(it => it.accepted, terms.casting_id).keys() {
    tell(edit tx, key.0, subject, text)
  }

  tell(edit tx, terms.director_id, subject, text, terms.casting_id)
}

// Sends the notices until the server stops. account_mail logs what's wrong with the settings.
pub fn send_all() {
  (mailer, site_url) = (mail_settings.mailer(), mail_settings.site_url()) catch _ { return }
  Notices {}.run_calls(database, :one_peer, job => send(mailer, site_url, job))
}

fn send(mailer: Mailer, site_url: Href, job: jobs.Job<Notice>) {
  notice = job.value
  member = database.members().get(notice.user_id) else return

  // A director's mail names actors, so it stops when they're no longer a director.
  if member.disabled or (notice.casting_id is not none and member.role < Role.director.rank()) {
    return
  }

  link: Href = if notice.casting_id is some(id) {
    "{site_url}/castings/{id}"
  } else {
    "{site_url}/offers"
  }

  message = smtp.Mail {
    sender: smtp.Mailbox { name: "Lamma", address: mailer.sender },
    to: [
      smtp.Mailbox { name: "", address: smtp.Address.parse_international(member.name) else return },
    ],
    subject: notice.subject,
    text: "{notice.text}\n\n{link}\n",
  }

  jobs.require_sent(mail.try_send_smtp(mailer.relay, job.idempotency_key, message))
}
