import tasks
import test_tabs { css }
import server/scenarios { checkpoint, kill, move_clock, set_peer, start, wait }
import ../share/profile { Profile }
import ./answering
import ./free_days
import ./main { disable_as_before, play, play_with_old_data }
import ./people
import ./helpers/agency { Agency, all_say_yes, answer_offer, ask_about, call_off, edit_brief, latest_offer, line_up_alone, offer_the_mother, open_move_screen, outlook_of, preview_of, question_for, say, send_offers, set_profile, standings, statuses, trio, withdraw_all, withdraw_part }
import ./helpers/mailbox { mail_for, mailed, whole_mail_to }
import ./helpers/samples { ages, aunt, march, mother, son }
import ./helpers/scenes { shoot_on_the_ninth, tarek_casts, tarek_offers }
import ./helpers/users { director, signed_in }

with scenarios

// ## Looking

test "the other days are listed with who is free, the most first and then the earliest"
    with test_tabs {
  play(() => {
    tab = open_move_screen(shoot_on_the_ninth())
    expect tab.texts(css(".other-days strong"))
      == ["Mon 8 Mar", "Wed 10 Mar", "Thu 11 Mar", "Sat 6 Mar", "Sun 7 Mar", "Fri 12 Mar"]
    expect tab.texts(css(".other-days .free"))
      == ["Free: Samia, Mona, Omar", "Free: Samia", "Free: Mona"]
    expect tab.texts(css(".other-days .unmarked"))
      == ["Not marked free: Mona, Omar", "Not marked free: Samia, Omar"]
        + List.filled(3, Text("Not marked free: Samia, Mona, Omar"))
  })
}

test "a day that another casting has taken says so, but not whose it is" with test_tabs {
  play(() => {
    agency = shoot_on_the_ninth()
    _ = tarek_offers(agency, "Omar", son, 8)
    expect outlook_of(agency).other_days[0]
      == OtherDay { day: march(8), free: ["Samia", "Mona"], unmarked: [], taken: ["Omar"] }
    tab = open_move_screen(agency)
    expect tab.texts(css(".other-days .taken")) == ["In another part: Omar"]
    expect not tab.screen().contains("Tarek") and not tab.screen().contains("Suhoor")
  })
}

test "only days that haven't passed are listed, for those who still hold a part" {
  play(() => {
    agency = shoot_on_the_ninth()
    answer_offer(agency, "Samia", :pull_out)
    wait(7 * 24h)
    expect outlook_of(agency).other_days.map(it => (Int(it.day.day), it.free.join(" ")))
      == [(8, "Mona Omar"), (11, "Mona"), (10, ""), (12, "")]
  })
}

test "there's nothing to move once no offer is out, or its day has passed" with test_tabs {
  play(() => {
    agency = shoot_on_the_ninth()
    if each(true, false) { withdraw_all(agency) } else { wait(9 * 24h) }
    tab = agency.open_board()
    expect tab.is_visible("First iftar") and not tab.is_visible("Move the shoot")
    tab.visit("/castings/{agency.id}/move")
    expect tab.has_text(css(".empty"), "there's no shoot to move")
      and tab.count(css("main li")) == 0
  })
}

// ## Asking

test "the cast is asked and then told that it's off, and their offers stay as they were"
    with test_tabs {
  play(() => {
    (agency, since) = (shoot_on_the_ninth(), checkpoint())
    before = latest_offer(agency, "Mona")
    (tab, hers) = (open_move_screen(agency), agency.actor("Mona").open_tab("/offers"))
    tab.click("Ask about Wed 10 Mar")
    tab.click("Ask them")
    wait(30s)
    expect tab.is_visible("Can it move to Wed 10 Mar?")
      and not tab.is_visible("Ask about Mon 8 Mar")
    expect hers.is_visible("Can this shoot move to Wed 10 Mar 2027?")
    expect hers.is_visible("The shoot is confirmed.")
    expect agency.actor("Mona").send(Server.free_days.calendar()).held == [march(9)]

    tab.click("Cancel the question")
    tab.click("Yes, cancel it")
    for name in ["samia", "mona", "omar"] {
      expect whole_mail_to(name, since) == [
        mail_for(
          name,
          "Can your shoot move?",
          "Could First iftar move from Tue 9 Mar 2027 to Wed 10 Mar 2027? Please answer yes or no on your offer. Nothing has changed yet.",
        ),
        mail_for(
          name,
          "Your shoot isn't moving",
          "First iftar isn't moving to Wed 10 Mar 2027. Your offer stands, and still holds Tue 9 Mar 2027.",
        ),
      ]
    }

    expect latest_offer(agency, "Mona") == before and hers.count(css(".question")) == 0
    expect tab.is_visible("Ask about Mon 8 Mar") and mailed("Nadia", since).is_empty()
  })
}

test "only another day of the period that hasn't passed can be asked about, while offers are out" {
  play(() => {
    agency = shoot_on_the_ninth()
    wait(6 * 24h)
    expect ask_about(agency, 6) fails e and e.message == "That day has passed."
    expect ask_about(agency, 9) fails e and e.message == "The shoot is already on Tue 9 Mar."
    expect ask_about(agency, 13) fails e and e.message.ends_with("isn't in this casting's period.")
    if each(true, false) { withdraw_all(agency) } else { wait(3 * 24h) }
    expect ask_about(agency, 12) fails e and e.kind is :invalid
  })
}

test "there's one question at a time, and the period keeps its day" {
  play(() => {
    agency = shoot_on_the_ninth()
    ask_about(agency, 10)
    expect ask_about(agency, each(10, 11)) fails e
      and e.message == "The cast has been asked about Wed 10 Mar. Cancel that first."
    expect edit_brief(agency, it => { it.period.last = march(9) }) fails e
      and e.message.ends_with("Wed 10 Mar, so the period has to include it.")
    edit_brief(agency, it => { it.period.last = march(10) })
    expect agency.director.send(Server.questions.cancel(agency.id, Seen.of(march(8)))) fails e
      and e.code == "changed_elsewhere"
    expect outlook_of(agency).poll?.day == march(10)
    call_off(agency)
    edit_brief(agency, it => { it.period.last = march(9) })
  })
}

test "only the casting's director or an admin can look, ask or cancel" {
  play(() => {
    agency = shoot_on_the_ninth()
    (other, status) = if each(true, false) {
      (director("Tarek"), 404)
    } else {
      (agency.actor("Mona"), 403)
    }

    canceling = Server.questions.cancel(agency.id, Seen.of(march(10)))
    expect other.post_call(Server.questions.outlook(agency.id)).status() == status
    expect other.post_call(Server.questions.ask(agency.id, march(10))).status() == status
    admins = Agency { ..agency, director: signed_in("admin") }
    ask_about(admins, 10)
    expect other.post_call(canceling).status() == status
    call_off(admins)
  })
}

test "a question ends once either day has passed in Cairo, and its held-up mail is dropped" {
  play(() => {
    (agency, asked) = (shoot_on_the_ninth(), each(8, 10))

    // It's then 23:00 on whichever day is the earlier.
    wait(min(asked, 9) * 24h - 12h)
    since = checkpoint()
    set_peer("smtp", :down)
    ask_about(agency, asked)
    wait(55m)
    expect latest_offer(agency, "Mona").question is not none
    wait(5m)
    expect latest_offer(agency, "Mona").question is none and outlook_of(agency).poll is none
    expect mailed("Mona", since).is_empty() and statuses(agency).all(it => it == "accepted")
    if asked == 8 {
      edit_brief(agency, it => { it.period.first = march(9) })
      ask_about(agency, 11)
    }
  })
}

test "held-up mail about questions gives just how things stand" {
  play(() => {
    (agency, since) = (shoot_on_the_ninth(), checkpoint())
    set_peer("smtp", :down)
    turns = each(1..=4)
    for turn in 0..turns {
      if turn % 2 == 0 { ask_about(agency, 10) } else { call_off(agency) }
      wait(1m)
    }

    expect mailed("Mona", since)
      == [if turns % 2 == 1 { "Can your shoot move?" } else { "Your shoot isn't moving" }]
  })
}

test "someone who is offered a part is asked too, and the question ends with the last offer" {
  play(() => {
    agency = shoot_on_the_ninth()
    ask_about(agency, 10)
    answer_offer(agency, "Mona", :pull_out)
    expect latest_offer(agency, "Mona").question is none
    var since = checkpoint()
    offer_the_mother(agency, "Nadia")
    expect mailed("Nadia", since) == ["You have an offer", "Can your shoot move?"]
    expect latest_offer(agency, "Nadia").question?.asked.day == march(10)

    since = checkpoint()
    withdraw_all(agency)
    for name in ["Samia", "Nadia", "Omar"] {
      expect mailed(name, since) == ["An offer has been withdrawn"]
    }

    send_offers(agency)
    expect outlook_of(agency).poll is none and latest_offer(agency, "Nadia").question is none
  })
}

test "a question doesn't overtake the offer that it went out with" {
  play(() => {
    agency = shoot_on_the_ninth()
    ask_about(agency, 10)
    answer_offer(agency, "Mona", :pull_out)
    wait(1m)
    since = checkpoint()
    set_peer("smtp", each(:down, :status(451)))
    offer_the_mother(agency, "Nadia")
    wait(each(1..=20) * 1500ms)
    expect mailed("Nadia", since) == ["You have an offer", "Can your shoot move?"]
  })
}

// ## Answering

fn free_days_of(agency: Agency, name: Str) -> List<Int> {
  agency.actor(name).send(Server.free_days.calendar()).free.map(day => Int(day.day))
}

test "an actor answers and changes her mind, and the director sees and is mailed each answer"
    with test_tabs {
  play(() => {
    agency = shoot_on_the_ninth()
    ask_about(agency, 12)
    (tab, hers) = (open_move_screen(agency), agency.actor("Mona").open_tab("/offers"))
    since = checkpoint()
    hers.click("No, I can't")
    wait(5s)
    expect hers.is_visible("You said no.") and free_days_of(agency, "Mona") == [8, 11]
    expect tab.texts(css(".answers .badge")) == ["No answer yet", "Said no", "No answer yet"]

    hers.click("Yes, I can")
    wait(5s)
    expect hers.is_visible("You said yes.") and free_days_of(agency, "Mona") == [8, 11, 12]
    expect tab.texts(css(".answers .badge")) == ["No answer yet", "Coming", "No answer yet"]

    agency.actor("Mona").send(Server.free_days.set([march(12)], false))
    wait(5s)
    expect hers.is_visible("You said yes, but no longer have that day marked free.")
    expect tab.texts(css(".answers .badge"))[1] == "Said yes, but no longer free"
    hers.click("Yes, I can")
    wait(30s)
    expect standings(agency)[1] is :coming and hers.is_visible("The shoot is confirmed.")
    expect since.outgoing_calls("MAIL dina@example.com").map(mail => Text(mail.body.lines()[0]))
      == [
        "Mona said no to moving First iftar to Fri 12 Mar 2027.",
        "Mona said yes to moving First iftar to Fri 12 Mar 2027.",
      ]
  })
}

test "a yes is refused from someone who holds another part that day" {
  play(() => {
    agency = shoot_on_the_ninth()
    _ = tarek_offers(agency, "Omar", son, 8)
    ask_about(agency, 8)
    expect say(agency, "Omar", :yes) fails e
      and e.message == "You hold another part on Mon 8 Mar, so you can't say yes."
    expect standings(agency)[2] is :not_answered
    say(agency, "Omar", :no)
  })
}

test "an actor who says yes and is then offered another part that day is told so" with test_tabs {
  play(() => {
    agency = shoot_on_the_ninth()
    ask_about(agency, 8)
    his = agency.actor("Omar").open_tab("/offers")
    expect his.texts(css(".question [role=status]")) == ["You haven't answered yet."]
    his.click("Yes, I can")
    _ = tarek_offers(agency, "Omar", son, 8)
    wait(5s)
    expect his.texts(css(".question [role=status]"))
      == ["You said yes, but now hold another part that day."]
  })
}

test "a canceled question leaves the day marked free, and a new one starts with no answers" {
  play(() => {
    agency = shoot_on_the_ninth()
    all_say_yes(agency, 10)
    call_off(agency)
    expect trio.all(name => free_days_of(agency, name).has(10))
    ask_about(agency, 10)
    expect standings(agency) == [:not_answered, :not_answered, :not_answered]
  })
}

test "only the actor can answer, about the day that they saw, and while their offer is out" {
  play(() => {
    agency = shoot_on_the_ninth()
    ask_about(agency, 10)
    asked = latest_offer(agency, "Mona").question?.asked else never
    (mona, saying) = (agency.actor("Mona"), Server.answering.answer_question(Seen.of(asked), :yes))
    for other in [signed_in("admin"), copy agency.director, agency.actor("Nadia")] {
      expect other.send(saying) fails e and e.kind is :not_found
    }

    call_off(agency)
    ask_about(agency, 12)
    expect mona.send(saying) fails e and e.code == "changed_elsewhere"
    expect standings(agency)[1] is :not_answered and free_days_of(agency, "Mona") == [8, 11]

    call_off(agency)
    ask_about(agency, 10)
    mona.send(saying)
    answer_offer(agency, "Mona", :pull_out)
    expect mona.send(saying) fails e and e.message == "That question is no longer open."
    expect standings(agency) == [:not_answered, :not_answered]
  })
}

test "an answer goes with its offer, even if the same actor is offered the part again" {
  play(() => {
    agency = shoot_on_the_ninth()
    all_say_yes(agency, 10)
    withdraw_part(agency, mother)
    offer_the_mother(agency, "Mona")
    expect standings(agency) == [:coming, :not_answered, :coming]
  })
}

// ## What a no does to free days

fn days_for_the_aunt(his: Agency) -> List<Int> {
  his.board(aunt).candidates.flat_map(it => it.days).map(day => Int(day.day))
}

// Her free days, with those on which she holds a part.
fn monas_days(agency: Agency) -> List<Int> {
  calendar = agency.actor("Mona").send(Server.free_days.calendar())
  (calendar.free + calendar.held).sorted().map(day => Int(day.day))
}

test "a no takes the day off for every director, and it stays off once the question is over"
    with test_tabs {
  play(() => {
    agency = shoot_on_the_ninth()
    his = tarek_casts(agency, aunt)
    expect days_for_the_aunt(his) == [8, 11]
    ask_about(agency, 8)
    (hers, since) = (agency.actor("Mona").open_tab("/offers"), checkpoint())
    expect hers.has_text(css(".question"), "No takes that day off your free days, unless")
    hers.click("No, I can't")
    expect monas_days(agency) == [9, 11] and days_for_the_aunt(his) == [11]
    expect outlook_of(agency).other_days[0]
      == OtherDay { day: march(8), free: ["Samia", "Omar"], unmarked: ["Mona"], taken: [] }
    expect mailed("Dina", since) == ["An answer about moving your shoot"]
    offer = latest_offer(agency, "Mona")
    expect offer.is_confirmed and offer.details.day == march(9)

    if each(true, false) { call_off(agency) } else { withdraw_all(agency) }
    expect monas_days(agency) == [9, 11]
  })
}

test "a no takes off a day that a yes marked, and another yes brings it back" {
  play(() => {
    (agency, since) = (shoot_on_the_ninth(), checkpoint())
    ask_about(agency, 12)
    say(agency, "Mona", :yes)
    expect monas_days(agency) == [8, 9, 11, 12]
    say(agency, "Mona", :no)
    expect monas_days(agency) == [8, 9, 11]
    say(agency, "Mona", :yes)
    expect monas_days(agency) == [8, 9, 11, 12] and standings(agency)[1] is :coming
    expect mailed("Dina", since) == List.filled(3, Text("An answer about moving your shoot"))
  })
}

test "a no to a day that isn't marked changes no free days, and nor does pulling out" {
  play(() => {
    agency = shoot_on_the_ninth()
    ask_about(agency, 10)
    say(agency, "Mona", :no)
    expect monas_days(agency) == [8, 9, 11] and free_days_of(agency, "Samia") == [8, 10]
    answer_offer(agency, "Mona", :pull_out)
    expect free_days_of(agency, "Mona") == [8, 9, 11]
  })
}

test "marking the day doesn't change a no, and another no takes it off again with no mail" {
  play(() => {
    agency = shoot_on_the_ninth()
    (his, since) = (tarek_casts(agency, aunt), checkpoint())
    ask_about(agency, 8)
    say(agency, "Mona", :no)
    agency.actor("Mona").send(Server.free_days.set([march(8)], true))
    expect standings(agency)[1] is :said_no and days_for_the_aunt(his) == [8, 11]
    expect preview_of(agency, part_id: mother).board.candidates.is_empty()

    say(agency, "Mona", :no)
    expect monas_days(agency) == [9, 11] and mailed("Dina", since).size == 1
  })
}

// The last release left these same rows after a no: the reply, with its day still marked.
test "a no that's already saved takes no day off when the server starts" {
  play(() => {
    agency = shoot_on_the_ninth()
    ask_about(agency, 8)
    say(agency, "Mona", :no)
    agency.actor("Mona").send(Server.free_days.set([march(8)], true))
    kill()
    start([])
    say(agency, "Omar", :no)
    expect standings(agency)[1] is :said_no and monas_days(agency) == [8, 9, 11]
  })
}

// Mona is Tarek's Aunt on the 11th, and has said yes to Dina. Both have asked about the 10th.
fn asked_by_both() -> (Agency, Agency) {
  agency = shoot_on_the_ninth()
  his = tarek_offers(agency, "Mona", aunt, 11)
  for it in [agency, his] { ask_about(it, 10) }
  say(agency, "Mona", :yes)
  (agency, his)
}

test "a day stays marked for a yes in another open question, until that's a no too" {
  play(() => {
    (agency, his) = asked_by_both()
    say(his, "Mona", :no)
    expect monas_days(agency) == [8, 9, 10, 11]
    expect standings(agency)[1] is :coming and standings(his) == [:said_no]
    say(agency, "Mona", :no)
    expect monas_days(agency) == [8, 9, 11]
  })
}

test "a yes keeps no day once its question is over, and its ending takes no day off" {
  play(() => {
    (agency, his) = asked_by_both()
    if each(false, true) { say(his, "Mona", :no) }
    match each(0..3) {
      0 => call_off(agency)
      1 => withdraw_all(agency)
      else => wait(9 * 24h)  // Dina's day has then passed.
    }

    expect free_days_of(agency, "Mona").has(10)
    say(his, "Mona", :no)
    expect not free_days_of(agency, "Mona").has(10)
  })
}

test "a no doesn't mark a day for the sake of another yes" {
  play(() => {
    (agency, his) = asked_by_both()
    agency.actor("Mona").send(Server.free_days.set([march(10)], false))
    say(his, "Mona", :no)
    expect monas_days(agency) == [8, 9, 11]
  })
}

test "a yes to another day, or a question that she hasn't answered, doesn't keep the day" {
  play(() => {
    agency = shoot_on_the_ninth()
    (his, is_another_day) = (tarek_offers(agency, "Mona", aunt, 11), each(true, false))
    ask_about(his, if is_another_day { 10 } else { 8 })
    if is_another_day { say(his, "Mona", :yes) }
    ask_about(agency, 8)
    say(agency, "Samia", :yes)
    say(agency, "Mona", :no)
    expect free_days_of(agency, "Mona") == if is_another_day { [10] } else { [] }
  })
}

test "someone who holds another part that day can say no, and keeps the part and its day" {
  play(() => {
    agency = shoot_on_the_ninth()
    (his, is_accepted) = (tarek_offers(agency, "Mona", aunt, 8), each(false, true))
    if is_accepted { answer_offer(his, "Mona", :accept) }
    ask_about(agency, 8)
    say(agency, "Mona", :no)
    expect standings(agency)[1] is :said_no and statuses(agency).all(it => it == "accepted")
    expect statuses(his) == [if is_accepted { "accepted" } else { "waiting" }]

    answer_offer(his, "Mona", if is_accepted { :pull_out } else { :decline })
    expect free_days_of(agency, "Mona") == [8, 11]
    say(agency, "Mona", :no)
    expect free_days_of(agency, "Mona") == [11]
  })
}

test "someone whom an earlier release left with a part can say no, even once she's a director" {
  play_with_old_data(() => {
    (agency, admin) = (shoot_on_the_ninth(), signed_in("admin"))
    id = agency.id_of("Mona")
    disable_as_before(id)
    admin.send(Server.people.set_role(id, :director))
    admin.send(Server.people.set_disabled(id, false))
    ask_about(agency, 8)
    asked = signed_in("Mona").send(Server.answering.mine())[0].question?.asked else never
    signed_in("Mona").send(Server.answering.answer_question(Seen.of(asked), :no))
    expect standings(agency)[1] is :said_no and statuses(agency).all(it => it == "accepted")
    expect outlook_of(agency).other_days[0].unmarked == ["Mona"]
  })
}

test "an actor can say no even if she outgrew her part while the server's clock was wrong" {
  play(() => {
    agency = shoot_on_the_ninth()
    ask_about(agency, 8)
    move_clock(10 * 24h)
    set_profile(agency, "Mona", Profile { gender: :woman, ages: ages(45, 50) })
    move_clock(-10 * 24h)
    say(agency, "Mona", :no)
    expect standings(agency)[1] is :said_no and monas_days(agency) == [9, 11]
  })
}

test "an actor says no as another director offers her that day, and never holds it unmarked" {
  play(() => {
    agency = shoot_on_the_ninth()
    his = tarek_casts(agency, aunt)
    ask_about(agency, 8)
    sending = Server.offering.send(his.id, Seen.of(line_up_alone(his, "Mona", aunt, 8)))
    refusing = Server.answering.answer_question(Seen.of(question_for(agency, "Mona").asked), :no)
    replies = simulate(only: [], () => tasks.map_index(2, i => {
      if i == 0 { agency.actor("Mona").post_call(refusing) } else { his.director.post_call(sending) }
    }))

    expect replies[0].status() == 200 and standings(agency)[1] is :said_no
    if replies[1].status() == 200 { answer_offer(his, "Mona", :decline) }
    expect free_days_of(agency, "Mona") == if replies[1].status() == 200 { [8, 11] } else { [11] }
  })
}

test "a yes to one director and a no to another leave the day marked, whichever comes first" {
  play(() => {
    (agency, his) = asked_by_both()
    say(agency, "Mona", :no)
    answers = [(agency, Reply.yes), (his, Reply.no)].map(((it, choice)) => {
      Server.answering.answer_question(Seen.of(question_for(it, "Mona").asked), choice)
    })

    simulate(only: [], () => {
      _ = tasks.map_index(2, i => agency.actor("Mona").send(answers[i]))
    })

    expect standings(agency)[1] is :coming and standings(his) == [:said_no]
  })
}
