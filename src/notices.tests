import calls { Seen }
import server/scenarios { Checkpoint, checkpoint, last_as_reply, set_peer, wait }
import ./account { signed_in }
import ./answering { reply }
import ./main { play }
import ./offering { edit_brief, line_up, offered, withdraw_all }
import ./people { id_of }
import ./picking { Agency }

with scenarios

// The first line of the one mail that someone has been sent, or "" if there's been none.
fn mail_to(name: Str, since: Checkpoint) -> Text {
  wait(30s)
  sent = since.outgoing_calls("MAIL {name}@example.com")
  expect sent.size <= 1
  if sent.is_empty() { "" } else { copy last_as_reply(sent).body.lines()[0] }
}

test "actors are mailed their own offers, and nothing while they're only penciled in" {
  play(() => {
    agency = Agency()
    since = checkpoint()
    proposed = line_up(agency)
    expect mail_to("mona", since) == ""
    agency.dina.send(Server.offering.send(agency.id, Seen.of(proposed)))
    expect mail_to("mona", since)
      == "You're offered the part of Mother in First iftar, on Tue 9 Mar 2027. You'd play 42. The fee is EGP 7,500."
    expect mail_to("laila", since) == ""
  })
}

test "everyone is told when the last actor accepts, and the director when one pulls out" {
  play(() => {
    agency = offered()
    wait(30s)
    var since = checkpoint()
    for name in ["Samia", "Mona", "Omar"] { reply(agency, name, :accept) }
    for name in ["samia", "mona", "omar", "dina"] {
      expect mail_to(name, since) == "First iftar is confirmed for Tue 9 Mar 2027."
    }

    since = checkpoint()
    reply(agency, "Omar", :pull_out)
    expect mail_to("dina", since)
      == "Omar has pulled out of the part of Son in First iftar, on Tue 9 Mar 2027."
    expect mail_to("mona", since) == ""
  })
}

test "actors are told of new details and of a withdrawal, but not of an edit that they can't see" {
  play(() => {
    agency = offered()
    wait(30s)
    var since = checkpoint()
    edit_brief(agency, it => { it.family.gaps[0].most = 26 })
    edit_brief(agency, it => { it.shoot.location = "Aswan" })
    expect mail_to("mona", since).starts_with("There are new details for Mother")

    since = checkpoint()
    withdraw_all(agency)
    expect mail_to("mona", since).ends_with("has been withdrawn. That day is free again.")
  })
}

test "a director who has become an actor isn't told who declined" {
  play(() => {
    (agency, admin) = (offered(), signed_in("admin"))
    admin.send(Server.people.set_role(id_of(admin, "dina"), :actor))
    since = checkpoint()
    reply(agency, "Mona", :decline)
    expect mail_to("dina", since) == ""
  })
}

// ## Mail that's held up

fn subjects_for(name: Str, since: Checkpoint) -> List<Text> {
  since.outgoing_calls("MAIL {name}@example.com").map(mail => mail.header("Subject"))
}

fn offer_again(agency: Agency) {
  agency.dina.send(Server.offering.send(agency.id, Seen.of(agency.board().proposal else never)))
}

test "an actor who has been offered a part again isn't then told that it's withdrawn" {
  play(() => {
    agency = offered()
    wait(1m)
    since = checkpoint()
    set_peer("smtp", :down)
    withdraw_all(agency)
    wait(20m)
    offer_again(agency)
    set_peer("smtp", :ok)
    wait(30m)
    expect subjects_for("mona", since).last() == "You have an offer"
  })
}
