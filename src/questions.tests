import tasks
import test_tabs { css }
import server/scenarios { checkpoint, kill, move_clock, set_peer, start, wait }
import ../share/profile { Profile }
import ./answering
import ./free_days
import ./main { disable_as_before, play, play_with_old_data }
import ./people
import ./helpers/agency { Agency, trio }
import ./helpers/mailbox { mail_for, mailed, whole_mail_to }
import ./helpers/samples { ages, aunt, march, mother, son }
import ./helpers/scenes { shoot_on_the_ninth, tarek_casts, tarek_offers }
import ./helpers/users { director, signed_in }

with scenarios

// ## Looking

test "the other days are listed with who is free, the most first and then the earliest"
    with test_tabs {
  play(() => {
    tab = shoot_on_the_ninth().open_move_screen()
    expect tab.texts(css(".other-days strong"))
      == ["Mon 8 Mar", "Wed 10 Mar", "Thu 11 Mar", "Sat 6 Mar", "Sun 7 Mar", "Fri 12 Mar"]
    expect tab.texts(css(".other-days .free"))
      == ["Free: Samia, Mona, Omar", "Free: Samia", "Free: Mona"]
    expect tab.texts(css(".other-days .unmarked"))
      == ["Not marked free: Mona, Omar", "Not marked free: Samia, Omar"]
        + List.filled(3, Text("Not marked free: Samia, Mona, Omar"))
  })
}

test "a day that another casting has taken says so, but not whose it is" with test_tabs {
  play(() => {
    agency = shoot_on_the_ninth()
    _ = tarek_offers(agency, "Omar", son, 8)
    expect agency.outlook().other_days[0]
      == OtherDay { day: march(8), free: ["Samia", "Mona"], unmarked: [], taken: ["Omar"] }
    tab = agency.open_move_screen()
    expect tab.texts(css(".other-days .taken")) == ["In another part: Omar"]
    expect not tab.screen().contains("Tarek") and not tab.screen().contains("Suhoor")
  })
}

test "only days that haven't passed are listed, for those who still hold a part" {
  play(() => {
    agency = shoot_on_the_ninth()
    agency.answer_offer("Samia", :pull_out)
    wait(7 * 24h)
    expect agency.outlook().other_days.map(it => (Int(it.day.day), it.free.join(" ")))
      == [(8, "Mona Omar"), (11, "Mona"), (10, ""), (12, "")]
  })
}

test "there's nothing to move once no offer is out, or its day has passed" with test_tabs {
  play(() => {
    agency = shoot_on_the_ninth()
    if each(true, false) { agency.withdraw_all() } else { wait(9 * 24h) }
    tab = agency.open_board()
    expect tab.is_visible("First iftar") and not tab.is_visible("Move the shoot")
    tab.visit("/castings/{agency.id}/move")
    expect tab.has_text(css(".empty"), "there's no shoot to move")
      and tab.count(css("main li")) == 0
  })
}

// ## Asking

test "the cast is asked and then told that it's off, and their offers stay as they were"
    with test_tabs {
  play(() => {
    (agency, since) = (shoot_on_the_ninth(), checkpoint())
    before = agency.latest_offer("Mona")
    (tab, hers) = (agency.open_move_screen(), agency.actor("Mona").open_tab("/offers"))
    tab.click("Ask about Wed 10 Mar")
    tab.click("Ask them")
    wait(30s)
    expect tab.is_visible("Can it move to Wed 10 Mar?")
      and not tab.is_visible("Ask about Mon 8 Mar")
    expect hers.is_visible("Can this shoot move to Wed 10 Mar 2027?")
    expect hers.is_visible("The shoot is confirmed.")
    expect agency.actor("Mona").send(Server.free_days.calendar()).held == [march(9)]

    tab.click("Cancel the question")
    tab.click("Yes, cancel it")
    for name in ["samia", "mona", "omar"] {
      expect whole_mail_to(name, since) == [
        mail_for(
          name,
          "Can your shoot move?",
          "Could First iftar move from Tue 9 Mar 2027 to Wed 10 Mar 2027? Please answer yes or no on your offer. Nothing has changed yet.",
        ),
        mail_for(
          name,
          "Your shoot isn't moving",
          "First iftar isn't moving to Wed 10 Mar 2027. Your offer stands, and still holds Tue 9 Mar 2027.",
        ),
      ]
    }

    expect agency.latest_offer("Mona") == before and hers.count(css(".question")) == 0
    expect tab.is_visible("Ask about Mon 8 Mar") and mailed("Nadia", since).is_empty()
  })
}

test "only another day of the period that hasn't passed can be asked about, while offers are out" {
  play(() => {
    agency = shoot_on_the_ninth()
    wait(6 * 24h)
    expect agency.ask_about(6) fails e and e.message == "That day has passed."
    expect agency.ask_about(9) fails e and e.message == "The shoot is already on Tue 9 Mar."
    expect agency.ask_about(13) fails e and e.message.ends_with("isn't in this casting's period.")
    if each(true, false) { agency.withdraw_all() } else { wait(3 * 24h) }
    expect agency.ask_about(12) fails e and e.kind is :invalid
  })
}

test "there's one question at a time, and the period keeps its day" {
  play(() => {
    agency = shoot_on_the_ninth()
    agency.ask_about(10)
    expect agency.ask_about(each(10, 11)) fails e
      and e.message == "The cast has been asked about Wed 10 Mar. Cancel that first."
    expect agency.edit_brief(it => { it.period.last = march(9) }) fails e
      and e.message.ends_with("Wed 10 Mar, so the period has to include it.")
    agency.edit_brief(it => { it.period.last = march(10) })
    expect agency.director.send(Server.questions.cancel(agency.id, Seen.of(march(8)))) fails e
      and e.code == "changed_elsewhere"
    expect agency.outlook().poll?.day == march(10)
    agency.call_off()
    agency.edit_brief(it => { it.period.last = march(9) })
  })
}

test "only the casting's director or an admin can look, ask or cancel" {
  play(() => {
    agency = shoot_on_the_ninth()
    (other, status) = if each(true, false) {
      (director("Tarek"), 404)
    } else {
      (agency.actor("Mona"), 403)
    }

    canceling = Server.questions.cancel(agency.id, Seen.of(march(10)))
    expect other.post_call(Server.questions.outlook(agency.id)).status() == status
    expect other.post_call(Server.questions.ask(agency.id, march(10))).status() == status
    admins = Agency { ..agency, director: signed_in("admin") }
    admins.ask_about(10)
    expect other.post_call(canceling).status() == status
    admins.call_off()
  })
}

test "a question ends once either day has passed in Cairo, and its held-up mail is dropped" {
  play(() => {
    (agency, asked) = (shoot_on_the_ninth(), each(8, 10))

    // It's then 23:00 on whichever day is the earlier.
    wait(min(asked, 9) * 24h - 12h)
    since = checkpoint()
    set_peer("smtp", :down)
    agency.ask_about(asked)
    wait(55m)
    expect agency.latest_offer("Mona").question is not none
    wait(5m)
    expect agency.latest_offer("Mona").question is none and agency.outlook().poll is none
    expect mailed("Mona", since).is_empty() and agency.statuses().all(it => it == "accepted")
    if asked == 8 {
      agency.edit_brief(it => { it.period.first = march(9) })
      agency.ask_about(11)
    }
  })
}

test "held-up mail about questions gives just how things stand" {
  play(() => {
    (agency, since) = (shoot_on_the_ninth(), checkpoint())
    set_peer("smtp", :down)
    turns = each(1..=4)
    for turn in 0..turns {
      if turn % 2 == 0 { agency.ask_about(10) } else { agency.call_off() }
      wait(1m)
    }

    expect mailed("Mona", since)
      == [if turns % 2 == 1 { "Can your shoot move?" } else { "Your shoot isn't moving" }]
  })
}

test "someone who is offered a part is asked too, and the question ends with the last offer" {
  play(() => {
    agency = shoot_on_the_ninth()
    agency.ask_about(10)
    agency.answer_offer("Mona", :pull_out)
    expect agency.latest_offer("Mona").question is none
    var since = checkpoint()
    agency.offer_the_mother("Nadia")
    expect mailed("Nadia", since) == ["You have an offer", "Can your shoot move?"]
    expect agency.latest_offer("Nadia").question?.asked.day == march(10)

    since = checkpoint()
    agency.withdraw_all()
    for name in ["Samia", "Nadia", "Omar"] {
      expect mailed(name, since) == ["An offer has been withdrawn"]
    }

    agency.send_offers()
    expect agency.outlook().poll is none and agency.latest_offer("Nadia").question is none
  })
}

test "a question doesn't overtake the offer that it went out with" {
  play(() => {
    agency = shoot_on_the_ninth()
    agency.ask_about(10)
    agency.answer_offer("Mona", :pull_out)
    wait(1m)
    since = checkpoint()
    set_peer("smtp", each(:down, :status(451)))
    agency.offer_the_mother("Nadia")
    wait(each(1..=20) * 1500ms)
    expect mailed("Nadia", since) == ["You have an offer", "Can your shoot move?"]
  })
}

// ## Answering

fn free_days_of(agency: Agency, name: Str) -> List<Int> {
  agency.actor(name).send(Server.free_days.calendar()).free.map(day => Int(day.day))
}

test "an actor answers and changes her mind, and the director sees and is mailed each answer"
    with test_tabs {
  play(() => {
    agency = shoot_on_the_ninth()
    agency.ask_about(12)
    (tab, hers) = (agency.open_move_screen(), agency.actor("Mona").open_tab("/offers"))
    since = checkpoint()
    hers.click("No, I can't")
    wait(5s)
    expect hers.is_visible("You said no.") and free_days_of(agency, "Mona") == [8, 11]
    expect tab.texts(css(".answers .badge")) == ["No answer yet", "Said no", "No answer yet"]

    hers.click("Yes, I can")
    wait(5s)
    expect hers.is_visible("You said yes.") and free_days_of(agency, "Mona") == [8, 11, 12]
    expect tab.texts(css(".answers .badge")) == ["No answer yet", "Coming", "No answer yet"]

    agency.actor("Mona").send(Server.free_days.set([march(12)], false))
    wait(5s)
    expect hers.is_visible("You said yes, but no longer have that day marked free.")
    expect tab.texts(css(".answers .badge"))[1] == "Said yes, but no longer free"
    hers.click("Yes, I can")
    wait(30s)
    expect agency.standings()[1] is :coming and hers.is_visible("The shoot is confirmed.")
    expect since.outgoing_calls("MAIL dina@example.com").map(mail => Text(mail.body.lines()[0]))
      == [
        "Mona said no to moving First iftar to Fri 12 Mar 2027.",
        "Mona said yes to moving First iftar to Fri 12 Mar 2027.",
      ]
  })
}

test "a yes is refused from someone who holds another part that day" {
  play(() => {
    agency = shoot_on_the_ninth()
    _ = tarek_offers(agency, "Omar", son, 8)
    agency.ask_about(8)
    expect agency.say("Omar", :yes) fails e
      and e.message == "You hold another part on Mon 8 Mar, so you can't say yes."
    expect agency.standings()[2] is :not_answered
    agency.say("Omar", :no)
  })
}

test "an actor who says yes and is then offered another part that day is told so" with test_tabs {
  play(() => {
    agency = shoot_on_the_ninth()
    agency.ask_about(8)
    his = agency.actor("Omar").open_tab("/offers")
    expect his.texts(css(".question [role=status]")) == ["You haven't answered yet."]
    his.click("Yes, I can")
    _ = tarek_offers(agency, "Omar", son, 8)
    wait(5s)
    expect his.texts(css(".question [role=status]"))
      == ["You said yes, but now hold another part that day."]
  })
}

test "a canceled question leaves the day marked free, and a new one starts with no answers" {
  play(() => {
    agency = shoot_on_the_ninth()
    agency.all_say_yes(10)
    agency.call_off()
    expect trio.all(name => free_days_of(agency, name).has(10))
    agency.ask_about(10)
    expect agency.standings() == [:not_answered, :not_answered, :not_answered]
  })
}

test "only the actor can answer, about the day that they saw, and while their offer is out" {
  play(() => {
    agency = shoot_on_the_ninth()
    agency.ask_about(10)
    asked = agency.latest_offer("Mona").question?.asked else never
    (mona, saying) = (agency.actor("Mona"), Server.answering.answer_question(Seen.of(asked), :yes))
    for other in [signed_in("admin"), copy agency.director, agency.actor("Nadia")] {
      expect other.send(saying) fails e and e.kind is :not_found
    }

    agency.call_off()
    agency.ask_about(12)
    expect mona.send(saying) fails e and e.code == "changed_elsewhere"
    expect agency.standings()[1] is :not_answered and free_days_of(agency, "Mona") == [8, 11]

    agency.call_off()
    agency.ask_about(10)
    mona.send(saying)
    agency.answer_offer("Mona", :pull_out)
    expect mona.send(saying) fails e and e.message == "That question is no longer open."
    expect agency.standings() == [:not_answered, :not_answered]
  })
}

test "an answer goes with its offer, even if the same actor is offered the part again" {
  play(() => {
    agency = shoot_on_the_ninth()
    agency.all_say_yes(10)
    agency.withdraw_part(mother)
    agency.offer_the_mother("Mona")
    expect agency.standings() == [:coming, :not_answered, :coming]
  })
}

// ## What a no does to free days

fn days_for_the_aunt(his: Agency) -> List<Int> {
  his.board(aunt).candidates.flat_map(it => it.days).map(day => Int(day.day))
}

// Her free days, with those on which she holds a part.
fn monas_days(agency: Agency) -> List<Int> {
  calendar = agency.actor("Mona").send(Server.free_days.calendar())
  (calendar.free + calendar.held).sorted().map(day => Int(day.day))
}

test "a no takes the day off for every director, and it stays off once the question is over"
    with test_tabs {
  play(() => {
    agency = shoot_on_the_ninth()
    his = tarek_casts(agency, aunt)
    expect days_for_the_aunt(his) == [8, 11]
    agency.ask_about(8)
    (hers, since) = (agency.actor("Mona").open_tab("/offers"), checkpoint())
    expect hers.has_text(css(".question"), "No takes that day off your free days, unless")
    hers.click("No, I can't")
    expect monas_days(agency) == [9, 11] and days_for_the_aunt(his) == [11]
    expect agency.outlook().other_days[0]
      == OtherDay { day: march(8), free: ["Samia", "Omar"], unmarked: ["Mona"], taken: [] }
    expect mailed("Dina", since) == ["An answer about moving your shoot"]
    offer = agency.latest_offer("Mona")
    expect offer.is_confirmed and offer.details.day == march(9)

    if each(true, false) { agency.call_off() } else { agency.withdraw_all() }
    expect monas_days(agency) == [9, 11]
  })
}

test "a no takes off a day that a yes marked, and another yes brings it back" {
  play(() => {
    (agency, since) = (shoot_on_the_ninth(), checkpoint())
    agency.ask_about(12)
    agency.say("Mona", :yes)
    expect monas_days(agency) == [8, 9, 11, 12]
    agency.say("Mona", :no)
    expect monas_days(agency) == [8, 9, 11]
    agency.say("Mona", :yes)
    expect monas_days(agency) == [8, 9, 11, 12] and agency.standings()[1] is :coming
    expect mailed("Dina", since) == List.filled(3, Text("An answer about moving your shoot"))
  })
}

test "a no to a day that isn't marked changes no free days, and nor does pulling out" {
  play(() => {
    agency = shoot_on_the_ninth()
    agency.ask_about(10)
    agency.say("Mona", :no)
    expect monas_days(agency) == [8, 9, 11] and free_days_of(agency, "Samia") == [8, 10]
    agency.answer_offer("Mona", :pull_out)
    expect free_days_of(agency, "Mona") == [8, 9, 11]
  })
}

test "marking the day doesn't change a no, and another no takes it off again with no mail" {
  play(() => {
    agency = shoot_on_the_ninth()
    (his, since) = (tarek_casts(agency, aunt), checkpoint())
    agency.ask_about(8)
    agency.say("Mona", :no)
    agency.actor("Mona").send(Server.free_days.set([march(8)], true))
    expect agency.standings()[1] is :said_no and days_for_the_aunt(his) == [8, 11]
    expect agency.preview(part_id: mother).board.candidates.is_empty()

    agency.say("Mona", :no)
    expect monas_days(agency) == [9, 11] and mailed("Dina", since).size == 1
  })
}

// The last release left these same rows after a no: the reply, with its day still marked.
test "a no that's already saved takes no day off when the server starts" {
  play(() => {
    agency = shoot_on_the_ninth()
    agency.ask_about(8)
    agency.say("Mona", :no)
    agency.actor("Mona").send(Server.free_days.set([march(8)], true))
    kill()
    start([])
    agency.say("Omar", :no)
    expect agency.standings()[1] is :said_no and monas_days(agency) == [8, 9, 11]
  })
}

// Mona is Tarek's Aunt on the 11th, and has said yes to Dina. Both have asked about the 10th.
fn asked_by_both() -> (Agency, Agency) {
  agency = shoot_on_the_ninth()
  his = tarek_offers(agency, "Mona", aunt, 11)
  for it in [agency, his] { it.ask_about(10) }
  agency.say("Mona", :yes)
  (agency, his)
}

test "a day stays marked for a yes in another open question, until that's a no too" {
  play(() => {
    (agency, his) = asked_by_both()
    his.say("Mona", :no)
    expect monas_days(agency) == [8, 9, 10, 11]
    expect agency.standings()[1] is :coming and his.standings() == [:said_no]
    agency.say("Mona", :no)
    expect monas_days(agency) == [8, 9, 11]
  })
}

test "a yes keeps no day once its question is over, and its ending takes no day off" {
  play(() => {
    (agency, his) = asked_by_both()
    if each(false, true) { his.say("Mona", :no) }
    match each(0..3) {
      0 => agency.call_off()
      1 => agency.withdraw_all()
      else => wait(9 * 24h)  // Dina's day has then passed.
    }

    expect free_days_of(agency, "Mona").has(10)
    his.say("Mona", :no)
    expect not free_days_of(agency, "Mona").has(10)
  })
}

test "a no doesn't mark a day for the sake of another yes" {
  play(() => {
    (agency, his) = asked_by_both()
    agency.actor("Mona").send(Server.free_days.set([march(10)], false))
    his.say("Mona", :no)
    expect monas_days(agency) == [8, 9, 11]
  })
}

test "a yes to another day, or a question that she hasn't answered, doesn't keep the day" {
  play(() => {
    agency = shoot_on_the_ninth()
    (his, is_another_day) = (tarek_offers(agency, "Mona", aunt, 11), each(true, false))
    his.ask_about(if is_another_day { 10 } else { 8 })
    if is_another_day { his.say("Mona", :yes) }
    agency.ask_about(8)
    agency.say("Samia", :yes)
    agency.say("Mona", :no)
    expect free_days_of(agency, "Mona") == if is_another_day { [10] } else { [] }
  })
}

test "someone who holds another part that day can say no, and keeps the part and its day" {
  play(() => {
    agency = shoot_on_the_ninth()
    (his, is_accepted) = (tarek_offers(agency, "Mona", aunt, 8), each(false, true))
    if is_accepted { his.answer_offer("Mona", :accept) }
    agency.ask_about(8)
    agency.say("Mona", :no)
    expect agency.standings()[1] is :said_no and agency.statuses().all(it => it == "accepted")
    expect his.statuses() == [if is_accepted { "accepted" } else { "waiting" }]

    his.answer_offer("Mona", if is_accepted { :pull_out } else { :decline })
    expect free_days_of(agency, "Mona") == [8, 11]
    agency.say("Mona", :no)
    expect free_days_of(agency, "Mona") == [11]
  })
}

test "someone whom an earlier release left with a part can say no, even once she's a director" {
  play_with_old_data(() => {
    (agency, admin) = (shoot_on_the_ninth(), signed_in("admin"))
    id = agency.id_of("Mona")
    disable_as_before(id)
    admin.send(Server.people.set_role(id, :director))
    admin.send(Server.people.set_disabled(id, false))
    agency.ask_about(8)
    asked = signed_in("Mona").send(Server.answering.mine())[0].question?.asked else never
    signed_in("Mona").send(Server.answering.answer_question(Seen.of(asked), :no))
    expect agency.standings()[1] is :said_no and agency.statuses().all(it => it == "accepted")
    expect agency.outlook().other_days[0].unmarked == ["Mona"]
  })
}

test "an actor can say no even if she outgrew her part while the server's clock was wrong" {
  play(() => {
    agency = shoot_on_the_ninth()
    agency.ask_about(8)
    move_clock(10 * 24h)
    agency.set_profile("Mona", Profile { gender: :woman, ages: ages(45, 50) })
    move_clock(-10 * 24h)
    agency.say("Mona", :no)
    expect agency.standings()[1] is :said_no and monas_days(agency) == [9, 11]
  })
}

test "an actor says no as another director offers her that day, and never holds it unmarked" {
  play(() => {
    agency = shoot_on_the_ninth()
    his = tarek_casts(agency, aunt)
    agency.ask_about(8)
    sending = Server.offering.send(his.id, Seen.of(his.line_up_alone("Mona", aunt, 8)))
    refusing = Server.answering.answer_question(Seen.of(agency.question_for("Mona").asked), :no)
    replies = simulate(only: [], () => tasks.map_index(2, i => {
      if i == 0 {
        agency.actor("Mona").post_call(refusing)
      } else {
        his.director.post_call(sending)
      }
    }))

    expect replies[0].status() == 200 and agency.standings()[1] is :said_no
    if replies[1].status() == 200 { his.answer_offer("Mona", :decline) }
    expect free_days_of(agency, "Mona") == if replies[1].status() == 200 { [8, 11] } else { [11] }
  })
}

test "a yes to one director and a no to another leave the day marked, whichever comes first" {
  play(() => {
    (agency, his) = asked_by_both()
    agency.say("Mona", :no)
    answers = [(agency, Reply.yes), (his, Reply.no)].map(((it, choice)) => {
      Server.answering.answer_question(Seen.of(it.question_for("Mona").asked), choice)
    })

    simulate(only: [], () => {
      _ = tasks.map_index(2, i => agency.actor("Mona").send(answers[i]))
    })

    expect agency.standings()[1] is :coming and his.standings() == [:said_no]
  })
}
