// One person's mails never overtake each other.
import server/scenarios { PeerResponse, checkpoint, close, listen_at, set_peer, start, wait, write }
import ./main { play }
import ./helpers/mailbox { subjects_for }
import ./helpers/scenes { nothing_picked, offered }

with scenarios

// The fake relay lists a mail as soon as it's given it, so this allows for how long it then takes.
test "a withdrawal doesn't overtake an offer that the relay is slow to accept" {
  play(() => {
    agency = nothing_picked()
    _ = agency.line_up()
    since = checkpoint()
    set_peer("smtp", :slow(5s))
    agency.send_offers()
    wait(1s)
    set_peer("smtp", :ok)
    agency.withdraw_all()
    wait(1m)

    as_accepted = since.outgoing_calls("MAIL mona@example.com").sorted_by(mail => {
      mail.at + if mail.header("Subject") == "You have an offer" { 5s.ms() } else { 0 }
    })

    expect as_accepted.map(mail => mail.header("Subject"))
      == ["You have an offer", "An offer has been withdrawn"]
  })
}

test "a confirmation doesn't overtake an offer that was held up by an outage" {
  play(() => {
    agency = nothing_picked()
    _ = agency.line_up()
    since = checkpoint()
    set_peer("smtp", :down)
    agency.send_offers()
    wait(20m)
    set_peer("smtp", :ok)
    for name in ["Samia", "Mona", "Omar"] { agency.answer_offer(name, :accept) }
    wait(30m)
    expect subjects_for("mona", since) == ["You have an offer", "Your shoot is confirmed"]
  })
}

// Each title goes out in a mail that stays true, so none of them is dropped.
test "mails arrive once and in order, after any three spells of a bad relay" {
  set_time_limit(2m)
  troubles = List.filled_by(3, _ => each(PeerResponse.down, :status(451), :slow(8s), :ok))
  pause = each(1s, 20m)
  play(() => {
    agency = offered()
    wait(1m)
    since = checkpoint()
    for take_number, trouble in troubles + [:ok] {
      set_peer("smtp", trouble, optional: true)
      agency.edit_brief(it => { it.shoot.title = "Take {take_number}" })
      wait(pause)
    }

    wait(30m)

    // If the relay goes down while it has a mail, that's sent again under the same id, and
    // mailboxes hide the copy.
    sent = since.outgoing_calls("MAIL mona@example.com")
    by_id = Map.of(sent, mail => (mail.header("Message-ID"), Text(mail.body.lines()[0])))
    expect by_id.values()
      == List.filled_by(4, n => "There are new details for Mother in Take {n}, on Tue 9 Mar 2027.")
  })
}

// Plays the relay by hand for one mail, and returns that mail.
fn answer_a_mail(connection: Str, verdict: Str) -> Text {
  var sent = ""
  for line in ["220 hello", "250 ok", "250 ok", "250 ok", "354 go on"] {
    sent = copy write(connection, "{line}\r\n", 2s)[0].body
  }

  _ = write(connection, "{verdict}\r\n", 1s)
  close(connection)
  sent
}

test "a held-up mail that the relay then refuses for good doesn't take the next one with it" {
  play(() => {
    agency = offered()
    for name in ["Samia", "Omar"] { agency.answer_offer(name, :decline) }
    wait(1m)
    start(["SMTP=127.0.0.1:2525"])
    agency.edit_brief(it => { it.shoot.title = "Spam" })
    wait(20m)
    for connection in ["first", "second"] { listen_at(connection, 2525) }
    agency.edit_brief(it => { it.shoot.title = "Suhoor" })
    expect answer_a_mail("first", "554 5.6.0 bad content").contains("Mother in Spam")
    expect answer_a_mail("second", "250 ok").contains("Mother in Suhoor")
  })
}
