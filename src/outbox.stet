// The queue of mail about offers, and its delivery. One person's mails never overtake each other.
import error { Verdict }
import json { Json }
import smtp
import server/backend { Tx }
import server/jobs { Job }
import server/mail
import server/rules
import ./cairo
import ./late_mail { OldDay, Premise, Recipient }
import ./mail_settings { Mailer }
import ./roles { Role }
import ./state { database }

// With a `casting_id` it's for that casting's director, and otherwise it's for an actor.
pub data Notice {
  user_id: Text,
  subject: Text,
  text: Text,
  casting_id: Text? = none,
  premise: Premise? = none,

  // How many of the same person's notices were waiting when this was added.
  queued_behind: Int = 0,

  // Only news of a move has this, and not if an earlier release queued it.
  old_day: OldDay? = none,
}

pub Notice is Json { is_saved = true }

data Notices {}

Notices is jobs.Queue {
  name = "notices"
  Value = Notice
}

// It's sent once this change has been saved.
pub fn add(edit tx: Tx, take notice: Notice) {
  user_id = copy notice.user_id
  notice.queued_behind = Notices {}.count_for(tx, user_id)
  Notices {}.add(edit tx, user_id, notice)
}

// Notices that are added in one change all have the same time.
fn turn_of(job: Job<Notice>) -> (Moment, Int) { (job.added_at, job.value.queued_behind) }

// Sends the notices until the server stops. account_mail logs what's wrong with the settings.
pub fn send_all() {
  (mailer, site_url) = (mail_settings.mailer(), mail_settings.site_url()) catch _ { return }

  // Someone's next notice mustn't overtake one that's on its way.
  options = jobs.Options { max_concurrent_per_owner: 1 }
  Notices {}.run_calls(database, :one_peer, job => send_in_turn(mailer, site_url, job), options)
}

// The queue lets a job pass one that has failed and is waiting for its next try. So any older
// notices for the same person are sent from here first.
fn send_in_turn(mailer: Mailer, site_url: Href, job: Job<Notice>) {
  for older in waiting_for(job.value.user_id).filter(it => turn_of(it) < turn_of(job)) {
    if try_send(mailer, site_url, older) is some(verdict) {
      // One that's refused for good is given up at its own next try, and doesn't stop the rest.
      if verdict is :give_up(_, _) { continue }
      jobs.require_sent(verdict)
    }

    _ = database.change(rules.no_caller(), (_, tx) => Notices {}.cancel(edit tx, older))
  }

  if try_send(mailer, site_url, job) is some(verdict) { jobs.require_sent(verdict) }
}

// The oldest is first. The queue only shows someone's next job, so this takes them all off it, in
// a change that isn't saved.
fn waiting_for(user_id: Str) -> List<Job<Notice>> {
  database.change(rules.no_caller(), (_, tx) => {
    var waiting = List<Job<Notice>>()
    while Notices {}.first_for(tx, user_id) is some(job) {
      Notices {}.cancel(edit tx, job)
      waiting.push(job)
    }

    tx.rollback()
    waiting.sorted_by(turn_of)
  })
}

// The premises of the same person's later notices. Finding them is slow, so this gives none where
// they make no difference.
fn newer_premises(job: Job<Notice>) -> List<Premise> {
  if job.value.premise?.can_recur() != true { return [] }
  newer = waiting_for(job.value.user_id).filter(it => turn_of(it) > turn_of(job))
  newer.filter_map(it => it.value.premise)
}

// Returns none if the notice is dropped.
fn try_send(mailer: Mailer, site_url: Href, job: Job<Notice>) -> Verdict<Text>? {
  newer = newer_premises(job)
  member = try database.members().get(job.value.user_id)
  to = Recipient {
    is_disabled: member.disabled,
    is_director: member.role >= Role.director.rank(),
    newer,
  }

  notice = try late_mail.as_it_stands(job.value, to, database.state(), cairo.today(Clock.now()))
  link: Href = if notice.casting_id is some(id) {
    "{site_url}/castings/{id}"
  } else {
    "{site_url}/offers"
  }

  message = smtp.Mail {
    sender: smtp.Mailbox { name: "Lamma", address: mailer.sender },
    to: [smtp.Mailbox { name: "", address: try smtp.Address.parse_international(member.name) }],
    subject: notice.subject,
    text: "{notice.text}\n\n{link}\n",
  }

  mail.try_send_smtp(mailer.relay, job.idempotency_key, message)
}
