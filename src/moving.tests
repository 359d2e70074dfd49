import tasks
import test_tabs { css }
import server/scenarios { checkpoint, kill, set_peer, start, wait }
import ../share/family { Family }
import ./answering
import ./free_days
import ./main { disable_as_before, play, play_with_old_data }
import ./offer { Status }
import ./picking
import ./helpers/agency { Agency, trio }
import ./helpers/mailbox {
  bring_the_relay_back, mail_for, mail_to, mailed, moved_without_mona, whole_mail_to,
}
import ./helpers/samples { grandmother, march, mother, son }
import ./helpers/scenes { rival_of, shoot_on_the_ninth, tarek_offers }
import ./helpers/users { director, signed_in }

with scenarios

// Each is its day, its playing age and its status, in the order that they were made.
fn offers_of(agency: Agency, name: Str) -> List<Text> {
  mine = agency.actor(name).send(Server.answering.mine()).map(it => it.details)
  mine.sorted_by(it => it.number).map(it => "{it.day.day} {it.age} {it.status.name}")
}

fn replacements(agency: Agency, part_id: Int, picks: [(Int, Str)] = []) -> List<Text> {
  agency.preview(picks, part_id).board.candidates.map(it => it.card.name)
}

fn is_confirmed_for(agency: Agency, day: time.Day) -> Bool {
  hers = agency.latest_offer("Samia")
  hers.is_confirmed and hers.details.day == march(day) and agency.board().chosen_day == march(day)
}

test "a confirmed shoot moves with its whole cast, frees its old day, and can move back" {
  play(() => {
    agency = shoot_on_the_ninth()
    var since = checkpoint()
    before = agency.latest_offer("Mona").details
    agency.all_say_yes(12)
    expect mailed("Dina", since) == List.filled(3, Text("An answer about moving your shoot"))
    expect agency.plan().offers.is_empty() and is_confirmed_for(agency, 9)

    since = checkpoint()
    agency.move_with()
    for (name, age) in [("Samia", 63), ("Mona", 42), ("Omar", 20)] {
      expect offers_of(agency, name) == ["9 {age} moved", "12 {age} accepted"]
      text = "First iftar has moved from Tue 9 Mar 2027 to Fri 12 Mar 2027. Your part, playing age and fee are the same, and the old day is no longer held. Check the place and the call time on your new offer. The shoot is confirmed for the new day."
      expect whole_mail_to(name.lower_ascii(), since)
        == [mail_for(name.lower_ascii(), "Your shoot has moved", text)]
    }

    after = agency.latest_offer("Mona").details
    expect after.part == before.part and after.fee == 7_500 and after.shoot == before.shoot
    expect is_confirmed_for(agency, 12) and agency.outlook().poll is none
    expect mailed("Dina", since).is_empty()

    // Tarek wants just a Mother, so only Mona's own days count.
    rival = rival_of(agency)
    rival.edit_brief(it => {
      it.family = Family { parts: [copy it.family.parts[1]], gaps: [] }
    })

    expect rival.board(mother).candidates.first_where(it => it.card.name == "Mona")?.days
      == [march(8), march(9), march(11)]

    agency.all_say_yes(9)
    agency.move_with()
    expect offers_of(agency, "Mona") == ["9 42 moved", "12 42 moved", "9 42 accepted"]
    expect is_confirmed_for(agency, 9)
  })
}

// Dina has asked about the 10th, and only Mona has said no.
fn mona_says_no() -> Agency {
  agency = shoot_on_the_ninth()
  agency.ask_about(10)
  for name in trio {
    agency.say(name, if name == "Mona" { :no } else { :yes })
  }

  wait(30s)
  agency
}

test "someone who says no is replaced, and isn't a candidate for that part on that day again" {
  play(() => {
    (agency, since) = (mona_says_no(), checkpoint())
    expect agency.preview().plan is none
    expect agency.move_by(Plan { poll: agency.outlook().poll else never, offers: [] }) fails e
      and e.message == "Nobody is coming for Mother. Pick a replacement first."
    expect is_confirmed_for(agency, 9) and replacements(agency, mother) == ["Nadia"]

    agency.move_with([(mother, "Nadia")])
    expect offers_of(agency, "Nadia") == ["10 43 waiting"]
    expect offers_of(agency, "Mona") == ["9 42 withdrawn"]
    expect mailed("Nadia", since) == ["You have an offer"]
    expect mailed("Mona", since) == ["An offer has been withdrawn"]
    for name in ["samia", "omar"] {
      expect whole_mail_to(name, since) == moved_without_mona(name)
    }

    agency.actor("Mona").send(Server.free_days.set([march(10)], true))
    agency.answer_offer("Nadia", :decline)
    expect agency.candidates(mother).is_empty() and agency.board().seats[1].actor is none
    expect agency.reasons(mother).has("Mona: Turned it down for Wed 10 Mar")
  })
}

test "a no rules its actor out at the move even if she's free, and not if the question is canceled" {
  play(() => {
    agency = mona_says_no()
    agency.actor("Mona").send(Server.free_days.set([march(10)], true))
    expect replacements(agency, mother) == ["Nadia"]
    agency.call_off()
    agency.ask_about(10)
    for name in ["Samia", "Omar"] { agency.say(name, :yes) }
    expect replacements(agency, mother) == ["Mona", "Nadia"]
  })
}

test "an offer that was waiting still waits, and someone who hasn't answered can be a replacement" {
  play(() => {
    agency = shoot_on_the_ninth(accepted_by: ["Samia", "Mona"])
    agency.ask_about(8)
    for name in ["Samia", "Omar"] { agency.say(name, :yes) }
    wait(30s)
    since = checkpoint()
    expect replacements(agency, mother) == ["Mona"]
    agency.move_with([(mother, "Mona")])
    expect offers_of(agency, "Samia") == ["9 63 moved", "8 63 accepted"]
    expect offers_of(agency, "Omar") == ["9 20 moved", "8 20 waiting"]
    expect offers_of(agency, "Mona") == ["9 42 withdrawn", "8 42 waiting"]
    expect mailed("Mona", since) == ["An offer has been withdrawn", "You have an offer"]
    for name in ["Samia", "Omar"] { expect mailed(name, since) == ["Your shoot has moved"] }
    expect mail_to("omar", since)
      .ends_with("Your offer is waiting for your answer, so the shoot isn't confirmed yet.")
  })
}

test "with nobody coming, each replacement has to fit the others, and the ages are worked out afresh" {
  play(() => {
    agency = shoot_on_the_ninth()
    agency.actor("Omar").send(Server.free_days.set([march(10)], true))
    agency.ask_about(10)
    expect replacements(agency, mother) == ["Laila", "Nadia"]
    expect agency.preview([(grandmother, "Samia"), (mother, "Laila")]).plan is none
    agency.move_with([(grandmother, "Samia"), (mother, "Laila"), (son, "Omar")])
    expect offers_of(agency, "Samia") == ["9 63 withdrawn", "10 65 waiting"]
    expect offers_of(agency, "Laila") == ["10 45 waiting"] and agency.outlook().poll is none
  })
}

test "a yes outweighs having declined that day before" {
  play(() => {
    agency = mona_says_no()
    agency.move_with([(mother, "Nadia")])
    agency.answer_offer("Nadia", :decline)
    agency.ask_about(9)
    for name in ["Samia", "Omar"] { agency.say(name, :yes) }
    agency.move_with([(mother, "Nadia")])
    agency.ask_about(10)
    for name in ["Samia", "Omar"] { agency.say(name, :yes) }
    expect replacements(agency, mother).is_empty()
    agency.say("Nadia", :yes)
    agency.move_with()
    expect offers_of(agency, "Nadia") == ["10 43 declined", "9 43 moved", "10 43 waiting"]
  })
}

fn start_again_on_the_eighth(agency: Agency) {
  agency.withdraw_all()
  agency.director.send(Server.picking.choose_day(agency.id, none))
  agency.offer_the_trio(8)
}

// Mona has pulled out of the 9th. The same three now hold the 8th, and have said yes to the 9th.
fn asked_back_to_the_ninth() -> Agency {
  agency = shoot_on_the_ninth()
  agency.answer_offer("Mona", :pull_out)
  start_again_on_the_eighth(agency)
  agency.all_say_yes(9)
  agency
}

test "a move that carries an actor to a day lifts her refusal of it, until she refuses again" {
  play(() => {
    agency = asked_back_to_the_ninth()
    agency.move_with()
    agency.withdraw_part(mother)
    expect agency.board().seats[1].trouble is none
    expect agency.candidates(mother) == ["Mona", "Nadia"]

    agency.offer_the_mother("Mona")
    expect offers_of(agency, "Mona")
      == ["9 42 pulled_out", "8 42 moved", "9 42 withdrawn", "9 42 waiting"]
    agency.answer_offer("Mona", :decline)
    expect agency.reasons(mother).has("Mona: Turned it down for Tue 9 Mar")
  })
}

test "a yes to a question that ends without a move lifts no refusal" {
  play(() => {
    agency = asked_back_to_the_ninth()
    if each(true, false) { agency.call_off() }
    agency.withdraw_all()
    agency.director.send(Server.picking.unpick(agency.id, mother))
    agency.director.send(Server.picking.choose_day(agency.id, march(9)))
    expect agency.reasons(mother).has("Mona: Turned it down for Tue 9 Mar")
    expect agency.candidates(mother) == ["Nadia"]
  })
}

test "a no that stood at one move is lifted by a later move to that day, and by no other" {
  play(() => {
    agency = mona_says_no()
    agency.move_with([(mother, "Nadia")])
    start_again_on_the_eighth(agency)
    day = each(10, 11)
    agency.all_say_yes(day)
    agency.move_with()
    agency.all_say_yes(12)
    agency.move_with()

    agency.withdraw_all()
    agency.actor("Mona").send(Server.free_days.set([march(10)], true))
    expect agency.board().possible_days.has(march(10)) == (day == 10)
  })
}

test "nothing moves if the review is no longer true" {
  play(() => {
    agency = shoot_on_the_ninth()
    agency.all_say_yes(8)
    (plan, change) = (agency.plan(), each(0..3))
    match change {
      0 => { _ = tarek_offers(agency, "Omar", son, 8) }
      1 => agency.actor("Mona").send(Server.free_days.set([march(8)], false))
      else => agency.say("Mona", :no)
    }

    wait(30s)
    (board, since) = (agency.board(), checkpoint())
    expect agency.move_by(plan) fails e and e.code == "changed_elsewhere"
    expect agency.board() == board and trio.all(name => mailed(name, since).is_empty())
    expect agency.standings() == match change {
      0 => [:coming, :coming, :now_taken]
      1 => [:coming, :no_longer_free, :coming]
      else => [:coming, :said_no, :coming]
    }

    if change == 0 { agency.answer_offer("Omar", :decline) } else { agency.say("Mona", :yes) }
    agency.move_by(plan)
    expect is_confirmed_for(agency, 8)
  })
}

test "nothing moves if a replacement is no longer free, or has an age that the page made up" {
  play(() => {
    agency = mona_says_no()
    var plan = agency.plan([(mother, "Nadia")])
    (board, since) = (agency.board(), checkpoint())
    match each(0..3) {
      0 => agency.actor("Nadia").send(Server.free_days.set([march(10)], false))
      1 => plan.offers[0].age = 44
      else => plan.offers[0].actor_id = agency.id_of("Laila")
    }

    expect agency.move_by(plan) fails _
    expect agency.board().history == board.history and is_confirmed_for(agency, 9)
    expect trio.all(name => mailed(name, since).is_empty())
  })
}

test "an actor can't pull out of an offer that has moved, from a screen that's behind" {
  play(() => {
    agency = shoot_on_the_ninth()
    agency.all_say_yes(8)
    pulling_out = Server.answering.answer(Seen.of(agency.latest_offer("Mona").details), :pull_out)
    agency.move_with()
    expect agency.actor("Mona").send(pulling_out) fails e
      and e.message == "This shoot has moved, and you have a new offer for it."
    expect agency.sent().map(it => (it.day, it.status))
      == List.filled(3, (march(8), Status.accepted))
  })
}

test "only the casting's director or an admin can move it" {
  play(() => {
    agency = shoot_on_the_ninth()
    agency.all_say_yes(10)
    plan = agency.plan()
    for (other, status) in [(director("Tarek"), 404), (agency.actor("Mona"), 403)] {
      expect other.post_call(Server.moving.preview(agency.id, [], none)).status() == status
      expect other.post_call(Server.moving.move(agency.id, Seen.of(plan))).status() == status
    }

    admins = Agency { ..agency, director: signed_in("admin") }
    admins.move_by(plan)
    expect is_confirmed_for(agency, 10) and agency.latest_offer("Mona").director == "Dina"
  })
}

test "a shoot can move to today until midnight in Cairo, and held-up mail then says just that" {
  play(() => {
    (agency, is_in_time) = (shoot_on_the_ninth(), each(true, false))
    midnight = time.parse("2027-03-08T22:00:00Z") else never
    wait(midnight - 3h - Clock.now())
    since = checkpoint()
    set_peer("smtp", :down)
    agency.all_say_yes(8)
    plan = agency.plan()
    wait(midnight + (if is_in_time { -1m } else { 1m }) - Clock.now())
    if is_in_time {
      agency.move_by(plan)
    } else {
      expect agency.move_by(plan) fails e
        and e.message == "The question is over, so nothing was moved."
    }

    wait(1h)
    for name in trio {
      expect mailed(name, since) == if is_in_time { ["Your shoot has moved"] } else { [] }
    }

    expect is_confirmed_for(agency, if is_in_time { 8 } else { 9 })
  })
}

test "an actor whom an earlier release left off the roster is replaced, and told just that" {
  play_with_old_data(() => {
    agency = shoot_on_the_ninth()
    disable_as_before(agency.id_of("Mona"))
    since = checkpoint()
    agency.ask_about(10)
    for name in ["Samia", "Omar"] { agency.say(name, :yes) }
    wait(30s)
    agency.move_with([(mother, "Nadia")])
    expect mailed("Mona", since) == ["An offer has been withdrawn"]
  })
}

// ## Races, crashes and held-up mail

test "an actor says no as the director moves the shoot, and just one of them succeeds" {
  play(() => {
    agency = shoot_on_the_ninth()
    agency.all_say_yes(8)
    moving = Server.moving.move(agency.id, Seen.of(agency.plan()))
    asked = agency.latest_offer("Mona").question?.asked else never
    refusing = Server.answering.answer_question(Seen.of(asked), :no)
    replies = simulate(only: [], () => tasks.map_index(2, i => {
      if i == 0 {
        agency.director.post_call(moving)
      } else {
        agency.actor("Mona").post_call(refusing)
      }
    }))

    expect replies.count(it => it.status() == 200) == 1
    expect is_confirmed_for(agency, if replies[0].status() == 200 { 8 } else { 9 })
  })
}

test "one director moves to a day as another offers it to the same actors, and just one succeeds" {
  play(() => {
    agency = shoot_on_the_ninth()
    agency.all_say_yes(8)
    rival = rival_of(agency)
    moving = Server.moving.move(agency.id, Seen.of(agency.plan()))
    sending = Server.offering.send(rival.id, Seen.of(rival.line_up(8)))
    replies = simulate(only: [], () => tasks.map_index(2, i => {
      if i == 0 { agency.director.post_call(moving) } else { rival.director.post_call(sending) }
    }))

    expect replies.count(it => it.status() == 200) == 1
    expect (agency.sent() + rival.sent()).count(it => it.day == march(8)) == 3
  })
}

test "a shoot moves whole or not at all, and once, even if the server crashes or its disk fails" {
  set_time_limit(2m)
  play(() => {
    agency = mona_says_no()
    moving = Server.moving.move(agency.id, Seen.of(agency.plan([(mother, "Nadia")])))
    same_call = agency.director.with_header("idempotency-key", "first-move")
    _ = simulate(() => same_call.post_call(moving))
    kill()
    start([])
    cast = agency.sent().map(it => "{it.actor_name} {it.day.day}").join(", ")
    expect cast is "Samia 9, Mona 9, Omar 9" | "Samia 10, Nadia 10, Omar 10"
    same_call.send(moving)
    expect agency.sent().all(it => it.day == march(10)) and agency.board().history.size == 6
  })
}

type Turn = mother_pulls_out | everyone_accepts | all_come | mother_is_replaced

// With the relay down, no mail gets through until after the last turn.
test "after any three turns, the last that the cast hear is their day, and whether it's confirmed" {
  set_time_limit(5m)
  turns = List.filled_by(3, _ => Turn.all[each(0..Turn.all.size)])
  is_relay_down = each(false, true)
  play(() => {
    (outset, agency) = (checkpoint(), shoot_on_the_ninth())
    for name in ["Mona", "Nadia"] {
      agency.actor(name).send(Server.free_days.set([march(10), march(11), march(12)], true))
    }

    if is_relay_down { set_peer("smtp", :down, optional: true) }
    for i, turn in turns {
      take_turn(agency, turn, time.Day(10 + i))
      wait(30s)
    }

    for it in agency.sent() {
      bring_the_relay_back()
      last = copy outset.outgoing_calls("MAIL {it.actor_name.lower_ascii()}@example.com").last()
        else never
      expect last.body.contains(days.long(it.day))
      is_confirmed = agency.latest_offer(it.actor_name).is_confirmed
      expect last.body.contains("is confirmed for") == is_confirmed
      if not is_confirmed and last.header("Subject") != "You have an offer" {
        expect last.body.contains("isn't confirmed") or last.body.contains("no longer confirmed")
      }
    }
  })
}

// A turn that can't be taken is skipped.
fn take_turn(agency: Agency, turn: Turn, day: time.Day) {
  cast = agency.sent()
  match turn {
    :mother_pulls_out => for it in cast {
      if it.part_id == mother and it.status is :accepted {
        agency.answer_offer(it.actor_name, :pull_out)
      }
    }
    :everyone_accepts => for it in cast {
      if it.status is :waiting { agency.answer_offer(it.actor_name, :accept) }
    }
    :all_come | :mother_is_replaced => {
      agency.ask_about(day)
      for it in cast {
        agency.say(
          it.actor_name,
          if turn is :all_come or it.part_id != mother { :yes } else { :no },
        )
      }

      preview = agency.preview(part_id: mother)
      if preview.plan is some(plan) { return agency.move_by(plan) }
      agency.move_with([(mother, preview.board.candidates[0].card.name[..])])
    }
  }
}

// ## Through the page

test "a director reviews who is coming and moves the shoot, and the old offers show as moved"
    with test_tabs {
  play(() => {
    agency = shoot_on_the_ninth()
    agency.all_say_yes(12)
    expect agency.open_board()
      .has_text(css(".cloth p"), "The cast has been asked about Fri 12 Mar.")
    tab = agency.open_move_screen()
    expect tab.count(css(".candidate")) == 0
    tab.click("Review the move")
    expect tab.texts(css("dialog li bdi:first-child")).has("Mona")
    expect tab.texts(css("dialog li .badge"))
      == ["Stays accepted", "Stays accepted", "Stays accepted"]
    tab.click("Move to Fri 12 Mar")
    expect tab.is_visible("Everyone has accepted. The family shoots on Fri 12 Mar.")
    expect tab.texts(css(".history .badge"))
      == ["Moved", "Accepted", "Moved", "Accepted", "Moved", "Accepted"]

    hers = agency.actor("Mona").open_tab("/offers")
    expect hers.texts(css("time > *")) == ["Fri", "12", "Mar 2027"]
      and hers.count(css(".question")) == 0
    expect hers.texts(css(".earlier .badge")) == ["Moved"]
      and hers.is_visible("The shoot is confirmed.")
  })
}

test "a yes accepts the new day only for those who had accepted, as the question and the review say"
    with test_tabs {
  play(() => {
    agency = shoot_on_the_ninth(accepted_by: ["Samia", "Mona"])
    agency.ask_about(8)
    (hers, his) =
      (agency.actor("Mona").open_tab("/offers"), agency.actor("Omar").open_tab("/offers"))
    expect hers.has_text(
      css(".question"),
      "Yes marks that day free, and accepts the part for it if the shoot moves.",
    )
    expect his.has_text(css(".question"), "Yes marks that day free.")
    expect not his.has_text(css(".question"), "accept")

    for name in trio { agency.say(name, :yes) }
    tab = agency.open_move_screen()
    tab.click("Review the move")
    expect tab.texts(css("dialog li div > bdi")) == trio
    expect tab.texts(css("dialog li .badge"))
      == ["Stays accepted", "Stays accepted", "Coming, yet to accept"]
  })
}

test "a director picks a replacement before the move can be reviewed" with test_tabs {
  play(() => {
    agency = mona_says_no()
    tab = agency.open_move_screen()
    expect tab.is_disabled("Review the move") and tab.texts(css(".candidate h3")) == ["Nadia"]
    expect tab.texts(css(".open-parts small")) == ["1 candidate"]
    tab.click("Pencil in Nadia")
    tab.click("Take Nadia out")
    expect tab.is_disabled("Review the move")
    tab.click("Pencil in Nadia")
    tab.click("Review the move")
    expect tab.texts(css("dialog li small")) == [
      "Grandmother, aged 63",
      "Son, aged 20",
      "Mother, aged 43, for EGP 7,500",
      "Mother, aged 42",
    ]
    expect tab.texts(css("dialog li .badge"))
      == ["Stays accepted", "Stays accepted", "New offer", "To be withdrawn"]
    tab.click("Move to Wed 10 Mar")
    expect tab.texts(css(".seat .who")) == ["Samia", "Nadia", "Omar"]
    expect tab.is_visible("Offers are out for Wed 10 Mar, and 2 of 3 accepted so far.")
  })
}

test "each replacement narrows the next, and one who stops being free is pointed out"
    with test_tabs {
  play(() => {
    agency = shoot_on_the_ninth()
    agency.ask_about(10)
    agency.say("Omar", :yes)
    tab = agency.open_move_screen()
    tab.click("Choose for Mother")
    expect tab.texts(css(".candidate h3")) == ["Laila", "Nadia"]
    tab.click("Pencil in Laila")
    expect tab.texts(css(".candidate .ages")) == ["Plays 61–66, and would be 65–66"]
    tab.click("Pencil in Samia")
    expect tab.is_enabled("Review the move")

    agency.actor("Laila").send(Server.free_days.set([march(10)], false))
    wait(5s)
    expect tab.is_disabled("Review the move")
    expect tab.texts(css(".open-parts .badge")) == ["Not free on Wed 10 Mar"]
  })
}

test "a replacement who stops fitting when a late yes fixes an age is pointed out" with test_tabs {
  play(() => {
    agency = shoot_on_the_ninth()
    agency.ask_about(10)
    agency.say("Omar", :yes)
    agency.say("Mona", :no)
    tab = agency.open_move_screen()
    tab.click("Pencil in Samia")
    tab.click("Pencil in Laila")
    expect tab.is_enabled("Review the move") and tab.count(css(".open-parts .badge")) == 0

    agency.say("Samia", :yes)
    wait(5s)
    expect tab.is_disabled("Review the move") and tab.texts(css(".open-parts small")) == ["Laila"]
    expect tab.texts(css(".open-parts .badge")) == ["No playing age fits the gaps"]

    tab.click("Pencil in Nadia")
    expect tab.count(css(".open-parts .badge")) == 0
    tab.click("Review the move")
    expect tab.texts(css("dialog li small")).has("Mother, aged 43, for EGP 7,500")
  })
}

test "an open review says when someone is no longer coming" with test_tabs {
  play(() => {
    agency = shoot_on_the_ninth()
    agency.all_say_yes(8)
    tab = agency.open_move_screen()
    tab.click("Review the move")
    _ = tarek_offers(agency, "Omar", son, 8)
    wait(5s)
    expect tab.has_text(css("dialog .alert"), "can't move")
      and not tab.is_visible("Move to Mon 8 Mar")
    expect tab.texts(css("dialog li .badge")) == ["Said yes, but in another part"]
    expect tab.has_text(css("dialog li"), "Omar")

    agency.answer_offer("Omar", :decline)
    wait(5s)
    tab.click("Move to Mon 8 Mar")
    expect is_confirmed_for(agency, 8)
  })
}
