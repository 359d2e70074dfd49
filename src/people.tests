import calls { Seen }
import tasks
import test_tabs { css }
import time
import server/scenarios { anonymous, checkpoint, wait }
import ./answering
import ./main { disable_as_before, play, play_with_old_data }
import ./reset
import ./helpers/agency { Agency }
import ./helpers/mailbox { mail_to, no_longer_confirmed, subjects_for }
import ./helpers/samples { march, mother }
import ./helpers/scenes { all_accepted, nothing_picked, offered, rival_of, with_understudies }
import ./helpers/users { director, disable, id_of, invited, mailed_code, signed_in }

test "an admin invites someone as a director, demotes them, and disables them"
    with scenarios, test_tabs {
  play(() => {
    (office, since) = (signed_in("admin").open_tab("/account"), checkpoint())
    office.click("People")
    office.type("Their name", "ann")
    office.type("Their email", "ann@example.com")
    office.type("Their role", "director")
    office.click("Invite")
    anonymous().send(Server.reset.set_password(mailed_code("ann", since), "a-password"))

    ann = signed_in("ann")
    expect ann.send(Server.people.list()).size == 2
    office.click("Change ann@example.com")
    office.click("Make actor")
    expect ann.send(Server.people.list()) fails e and e.kind is :forbidden
    office.click("Change ann@example.com")
    office.click("Disable")
    expect ann.send(Server.people.list()) fails e and e.kind is :signed_out
  })
}

test "a director can't give a role, or change their equals or an admin" with scenarios {
  play(() => {
    ((ann, _), _) = (invited("ann", :director), invited("bo", :director))
    inviting = Server.people.invite("cy", "cy@example.com", :director)
    expect ann.send(inviting) fails e and e.kind is :forbidden
    for person in ann.send(Server.people.list()) {
      expect ann.send(Server.people.set_disabled(person.id, true)) fails e and e.kind is :forbidden
    }
  })
}

test "an admin can disable another, even the first, but not themselves" with scenarios {
  play(() => {
    ((ann, ann_id), first) = (invited("ann", :admin), signed_in("admin"))
    ann.send(Server.people.set_disabled(id_of(ann, "admin"), true))
    expect first.send(Server.people.list()) fails e and e.kind is :signed_out
    expect ann.send(Server.people.set_disabled(ann_id, true)) fails e and e.kind is :forbidden
  })
}

// ## Leaving the roster

const monas_withdrawal = "The offer of Mother in First iftar, on Tue 9 Mar 2027, has been withdrawn. It no longer holds that day."

test "a disabled actor's part is open again, and enabling her brings no offer back" with scenarios {
  play(() => {
    agency = offered()
    for name in ["Samia", "Mona"] { agency.answer_offer(name, :accept) }
    wait(30s)
    since = checkpoint()
    disable(agency.director, "Mona")
    expect agency.statuses() == ["accepted", "-", "waiting"]
    expect agency.board().seats[1].actor is none
    expect mail_to("mona", since) == monas_withdrawal
    expect subjects_for("dina", since) == ["A part is open again"]
    expect mail_to("dina", since)
      == "Mona has left the roster, and no longer has the part of Mother in First iftar, on Tue 9 Mar 2027."

    agency.answer_offer("Omar", :accept)
    expect mail_to("samia", since) == "" and not agency.latest_offer("Omar").is_confirmed

    agency.director.send(Server.people.set_disabled(id_of(agency.director, "Mona"), false))
    mona = signed_in("mona")
    expect mona.send(Server.answering.mine()).map(it => it.details.status) == [:withdrawn]
    expect agency.board(mother).candidates.map(it => (it.card.name, it.days))
      == [("Mona", [march(9)])]
    agency.offer_the_mother("Mona")
    expect agency.statuses() == ["accepted", "waiting", "accepted"]
  })
}

// Mona has accepted Dina's offer for the 9th, and has one from Tarek waiting for the 8th.
fn offered_twice() -> (Agency, Agency) {
  agency = offered()
  agency.answer_offer("Mona", :accept)
  rival = rival_of(agency)
  rival.offer_the_trio(8)
  wait(30s)
  (agency, rival)
}

const only_an_admin =
  "They hold a part in a casting that isn't yours, so only an admin can disable them."

test "only an admin can disable an actor who holds a part in another director's casting"
    with scenarios {
  play(() => {
    ((agency, rival), since) = (offered_twice(), checkpoint())
    for staff in [agency.director, rival.director] {
      expect disable(staff, "Mona") fails e and e.kind is :forbidden and e.message == only_an_admin
    }

    expect signed_in("mona").send(Server.answering.mine()).map(it => it.details.status)
      == [:waiting, :accepted]
    expect mail_to("mona", since) == "" and mail_to("dina", since) == ""

    disable(signed_in("admin"), "Mona")
    for it in [agency, rival] { expect it.statuses() == ["waiting", "-", "waiting"] }
    expect mail_to("dina", since).ends_with("Mother in First iftar, on Tue 9 Mar 2027.")
    expect mail_to("tarek", since).ends_with("Mother in Suhoor, on Mon 8 Mar 2027.")
    expect subjects_for("mona", since) == List.filled(2, "An offer has been withdrawn")
  })
}

test "a replacement who is made a director or an admin loses her part" with scenarios {
  role = each(Role.admin, Role.director)
  play(() => {
    (agency, admin) = (with_understudies(offered()), signed_in("admin"))
    agency.answer_offer("Mona", :decline)
    agency.offer_the_mother("Nadia")
    for name in ["Samia", "Nadia", "Omar"] { agency.answer_offer(name, :accept) }
    wait(30s)
    since = checkpoint()
    admin.send(Server.people.set_role(id_of(admin, "Nadia"), role))
    expect agency.latest_offer("Nadia").details.status is :withdrawn
    expect mail_to("nadia", since) == monas_withdrawal
    for name in ["samia", "omar"] { expect mail_to(name, since) == no_longer_confirmed }
    expect subjects_for("dina", since) == ["A part is open again"]
  })
}

fn wait_until(utc: Str) {
  wait((time.parse(utc) else never) - (Moment.checked_from_ms(checkpoint().at) else never))
}

test "an offer is withdrawn until midnight in Cairo on its day, and then stays as the record"
    with scenarios {
  is_late = each(false, true)
  play(() => {
    (agency, tarek, admin) = (all_accepted(), director("Tarek"), signed_in("admin"))
    wait_until(if is_late { "2027-03-09T22:01:00Z" } else { "2027-03-09T21:59:00Z" })
    since = checkpoint()
    disable(if is_late { tarek } else { admin }, "Mona")
    wait(30s)
    expect agency.board().history.first_where(it => it.actor_name == "Mona")?.status
      == if is_late { :accepted } else { :withdrawn }
    expect since.outgoing_calls("MAIL").size == if is_late { 0 } else { 4 }
  })
}

test "an actor is disabled as the last one accepts, and nobody is left with a confirmed shoot"
    with scenarios {
  play(() => {
    (agency, admin) = (offered(), signed_in("admin"))
    for name in ["Samia", "Mona"] { agency.answer_offer(name, :accept) }
    (disabling, since) = (Server.people.set_disabled(id_of(admin, "Mona"), true), checkpoint())
    _ = simulate(
      only: [],
      () => tasks.all(() => admin.send(disabling), () => agency.answer_offer("Omar", :accept)),
    )
    wait(1m)
    expect agency.statuses() == ["accepted", "-", "accepted"]
    for name in ["samia", "omar"] {
      expect subjects_for(name, since).last() != "Your shoot is confirmed"
    }
  })
}

test "an actor is disabled as offers are sent, and is left with no part" with scenarios {
  play(() => {
    (agency, admin) = (nothing_picked(), signed_in("admin"))
    sending = Server.offering.send(agency.id, Seen.of(agency.line_up()))
    disabling = Server.people.set_disabled(id_of(admin, "Mona"), true)
    _ = simulate(
      only: [],
      () => tasks.all(() => admin.send(disabling), () => agency.director.post_call(sending)),
    )
    expect agency.statuses()[1] == "-"
  })
}

test "an offer that an earlier release left with a disabled actor stays, and she's told of its end"
    with scenarios {
  play_with_old_data(() => {
    (agency, admin) = (all_accepted(), signed_in("admin"))
    id = id_of(admin, "Mona")
    disable_as_before(id)
    admin.send(Server.people.set_role(id, :director))
    for is_disabled in [false, true] { admin.send(Server.people.set_disabled(id, is_disabled)) }
    expect agency.statuses() == ["accepted", "accepted", "accepted"]

    var since = checkpoint()
    agency.answer_offer("Omar", :pull_out)
    expect mail_to("mona", since) == no_longer_confirmed
    since = checkpoint()
    agency.edit_brief(it => { it.shoot.location = "Aswan" })
    expect mail_to("mona", since) == ""
    agency.withdraw_all()
    expect mail_to("mona", since) == monas_withdrawal
  })
}

// ## Asking first

test "the People screen says that an offer will be withdrawn, and canceling changes nothing"
    with scenarios, test_tabs {
  play(() => {
    agency = offered()
    for name in ["Samia", "Mona"] { agency.answer_offer(name, :accept) }
    wait(30s)
    (tab, since) = (agency.director.open_tab("/people"), checkpoint())
    tab.click("Change mona@example.com")
    tab.click("Disable")
    expect tab.is_visible("Disable Mona?")
    expect tab.is_visible("They'll leave the roster, and 1 offer will be withdrawn.")
    tab.click("Cancel")
    expect mail_to("mona", since) == "" and agency.latest_offer("Mona").details.status is :accepted

    tab.click("Change mona@example.com")
    tab.click("Disable")
    tab.click("Yes, disable")
    expect agency.statuses() == ["accepted", "-", "waiting"]
    expect tab.texts(css(".badge.danger")) == ["disabled"]
    tab.click("Change mona@example.com")
    tab.click("Enable")
    expect tab.count(css(".badge.danger")) == 0
  })
}

test "a director who may not disable someone is told so, and an admin is asked about every offer"
    with scenarios, test_tabs {
  (choice, question, yes) = each(
    ("Disable", "Disable Mona?", "Yes, disable"),
    ("Make director", "Make Mona a director?", "Yes, make director"),
    ("Make admin", "Make Mona an admin?", "Yes, make admin"),
  )
  play(() => {
    (agency, rival) = offered_twice()
    hers = agency.director.open_tab("/people")
    hers.click("Change mona@example.com")
    hers.click("Disable")
    expect hers.screen().contains(only_an_admin) and not hers.is_visible("Disable Mona?")

    tab = signed_in("admin").open_tab("/people")
    tab.click("Change mona@example.com")
    tab.click(choice)
    expect tab.is_visible(question)
    expect tab.is_visible("They'll leave the roster, and 2 offers will be withdrawn.")
    tab.click(yes)
    for it in [agency, rival] { expect it.statuses() == ["waiting", "-", "waiting"] }
  })
}

test "an offer that's made while the question is showing isn't withdrawn unasked"
    with scenarios, test_tabs {
  play(() => {
    agency = offered()
    (rival, tab) = (rival_of(agency), signed_in("admin").open_tab("/people"))
    tab.click("Change mona@example.com")
    tab.click("Disable")
    rival.offer_the_trio(8)
    tab.click("Yes, disable")
    expect tab.screen().contains("Their offers have changed since you looked, so nothing was done.")
    for it in [agency, rival] { expect it.statuses() == ["waiting", "waiting", "waiting"] }
    expect tab.count(css(".badge.danger")) == 0
  })
}
