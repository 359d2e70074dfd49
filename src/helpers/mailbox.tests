// The mail that people get in a scene, and what some of it should say.
import server/scenarios { Checkpoint, last_as_reply, set_peer, wait }

pub fn subjects_for(name: Str, since: Checkpoint) -> List<Text> {
  since.outgoing_calls("MAIL {name}@example.com").map(mail => mail.header("Subject"))
}

// The first line of the one mail that someone has been sent, or "" if there's been none.
pub fn mail_to(name: Str, since: Checkpoint) -> Text {
  wait(30s)
  sent = since.outgoing_calls("MAIL {name}@example.com")
  expect sent.size <= 1
  if sent.is_empty() { "" } else { copy last_as_reply(sent).body.lines()[0] }
}

// The relay is up from then on, and has time for all that was held up.
pub fn bring_the_relay_back(after: Duration = 0s) {
  wait(after)
  set_peer("smtp", :ok, optional: true)
  wait(15m)
}

// The subjects of someone's mail, once all of it has got through.
pub fn mailed(name: Str, since: Checkpoint) -> List<Text> {
  bring_the_relay_back()
  subjects_for(name.lower_ascii(), since)
}

// `two_worlds` doesn't compare mail, so each scene expects the very same mail in both worlds. This
// gives every mail but the code for joining, and every line but its time, its id and its encoding.
pub fn whole_mail_to(name: Str, since: Checkpoint) -> List<List<Text>> {
  wait(30s)
  sent =
    since.outgoing_calls("MAIL {name}@example.com").filter(it => not it.contains("Enter that code"))
  sent.map(mail => {
    lines = mail.text.lines().map(line => Text(line.trim()))
    lines.filter(
      it => not ["Date: ", "Message-ID: ", "Content-"].any(header => it.starts_with(header))
    )
  })
}

pub fn mail_for(name: Str, subject: Str, text: Str) -> List<Text> {
  [
    "MAIL {name}@example.com from app@example.com",
    "From: Lamma <app@example.com>",
    "To: {name}@example.com",
    "Subject: {subject}",
    "MIME-Version: 1.0",
    "",
    text,
    "",
    "https://app.example/offers",
  ]
}

pub const no_longer_confirmed = "First iftar is no longer confirmed for Tue 9 Mar 2027. Your own offer stands, and still holds that day."

// What Samia and Omar are mailed if the shoot moves to the 10th with a replacement for Mona.
pub fn moved_without_mona(name: Str) -> List<List<Text>> {
  [
    mail_for(
      name,
      "Your shoot has moved",
      "First iftar has moved from Tue 9 Mar 2027 to Wed 10 Mar 2027. Your part, playing age and fee are the same, and the old day is no longer held. Check the place and the call time on your new offer. You've accepted the new day, but the shoot isn't confirmed yet.",
    ),
    mail_for(
      name,
      "Your shoot is no longer confirmed",
      "First iftar is no longer confirmed for Wed 10 Mar 2027. Your own offer stands, and still holds that day.",
    ),
  ]
}
