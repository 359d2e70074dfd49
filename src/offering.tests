import tasks
import server/scenarios { kill, start, wait }
import ./answering
import ./castings
import ./free_days
import ./main { disable_as_before, play, play_with_old_data }
import ./picking
import ./roster
import ./helpers/samples { iftar, march, mother, son }
import ./helpers/scenes { nothing_picked, offered, rival_of }

with scenarios

test "a family is offered at ages that satisfy all its gaps, and is then fixed" {
  play(() => {
    agency = nothing_picked()
    proposed = agency.line_up()

    // Samia can be 61 to 66, Mona 40 to 44, and Omar 18 to 22.
    expect proposed.offers.map(it => "{it.actor_name} {it.age}")
      == ["Samia 63", "Mona 42", "Omar 20"]
    sending = Server.offering.send(agency.id, Seen.of(proposed))
    agency.director.send(sending)
    expect agency.statuses() == ["waiting", "waiting", "waiting"]
    expect agency.director.send(sending) fails e
      and e.message == "These offers have already been sent."
    expect agency.pick(mother, "Laila") fails e and e.message.starts_with("That part is on offer")
    expect agency.director.send(Server.picking.choose_day(agency.id, each(none, march(8)))) fails e
      and e.message.starts_with("Offers are out for Tue 9 Mar")
  })
}

test "nothing is sent without every part and a day, or with ages that the page made up" {
  play(() => {
    agency = nothing_picked()
    var proposed = agency.line_up()
    sending = Server.offering.send(agency.id, Seen.of(proposed))
    proposed.offers[2].age = 30
    expect agency.director.send(Server.offering.send(agency.id, Seen.of(proposed))) fails e
      and e.code == "changed_elsewhere"

    agency.director.send(Server.picking.choose_day(agency.id, none))
    expect agency.director.send(sending) fails e and e.message.starts_with("Choose a shooting day")
    agency.director.send(Server.picking.unpick(agency.id, son))
    expect agency.director.send(sending) fails e and e.message.starts_with("Fill every part")
    expect agency.statuses() == ["-", "-", "-"]
  })
}

test "nothing is sent from a screen that's behind an actor's calendar, or behind the date" {
  play(() => {
    agency = nothing_picked()
    sending = Server.offering.send(agency.id, Seen.of(agency.line_up()))
    agency.actor("Omar").send(Server.free_days.set([march(9)], false))
    expect agency.director.send(sending) fails e
      and e.message == "Nothing was sent, because of Omar. Not free on Tue 9 Mar."

    agency.actor("Omar").send(Server.free_days.set([march(9)], true))
    wait(9 * 24h)
    expect agency.director.send(sending) fails e and e.message.starts_with("Choose a shooting day")
    expect agency.statuses() == ["-", "-", "-"]
  })
}

test "an offer takes that day from other castings, and no other day" {
  play(() => {
    rival = rival_of(offered())
    expect rival.board().possible_days == [march(8), march(10)]
    rival.offer_the_trio(8)
    expect rival.statuses() == ["waiting", "waiting", "waiting"]
  })
}

test "two directors send offers to the same actors at once, and just one succeeds" {
  play(() => {
    agency = nothing_picked()
    both = [rival_of(agency), agency]
    sendings = both.map(it => Server.offering.send(it.id, Seen.of(it.line_up())))
    replies =
      simulate(only: [], () => tasks.map_index(2, i => both[i].director.post_call(sendings[i])))
    expect replies.count(reply => reply.status() == 200) == 1
    expect replies.any(reply => reply.contains("Samia. Holds another part on Tue 9 Mar."))
    expect both.flat_map(it => it.statuses()).count(status => status == "waiting") == 3
  })
}

test "offers are sent once, even if the server crashes or its disk fails" {
  play(() => {
    agency = nothing_picked()
    sending = Server.offering.send(agency.id, Seen.of(agency.line_up()))
    same_call = agency.director.with_header("idempotency-key", "first-offers")
    _ = simulate(() => same_call.post_call(sending))
    kill()
    start([])
    same_call.send(sending)
    expect agency.board().history.size == 3
  })
}

// ## Once offers are out

test "a family is moved to another day by withdrawing its offers, which frees the first" {
  play(() => {
    agency = offered()
    accepting = Server.answering.answer(Seen.of(agency.latest_offer("Mona").details), :accept)
    agency.withdraw_all()
    expect agency.actor("Mona").send(accepting) fails e
      and e.message == "The director has withdrawn this offer."
    expect agency.board().possible_days == [march(8), march(9)]

    agency.director.send(Server.picking.choose_day(agency.id, march(8)))
    agency.send_offers()
    expect agency.actor("Mona")
        .send(Server.answering.mine())
        .map(it => (it.details.day, it.details.status))
      == [(march(8), :waiting), (march(9), :withdrawn)]
  })
}

test "an actor accepts as the director withdraws, and just one of them succeeds" {
  play(() => {
    agency = offered()
    accepting = Server.answering.answer(Seen.of(agency.latest_offer("Mona").details), :accept)
    withdrawing = Server.offering.withdraw(agency.id, Seen.of([copy agency.sent()[1]]))
    replies = simulate(only: [], () => tasks.map_index(2, i => {
      if i == 0 {
        agency.actor("Mona").post_call(accepting)
      } else {
        agency.director.post_call(withdrawing)
      }
    }))

    expect replies.count(it => it.status() == 200) == 1
    expect agency.statuses()
      == ["waiting", if replies[0].status() == 200 { "accepted" } else { "-" }, "waiting"]
  })
}

test "a director can't withdraw another's offers, even through a casting of their own" {
  play(() => {
    agency = offered()
    (rival, seen) = (rival_of(agency), Seen.of(agency.sent()))
    expect rival.director.send(Server.offering.withdraw(each(agency.id, rival.id), seen)) fails _
    expect agency.statuses() == ["waiting", "waiting", "waiting"]
  })
}

test "the brief can change around the offers, but not under them" {
  play(() => {
    agency = offered()
    expect agency.edit_brief(it => { it.family.parts[1].fee = 1 }) fails e
      and e.message.starts_with("Mother is on offer.")
    expect agency.edit_brief(it => { it.period.first = march(10) }) fails e
      and e.message.starts_with("Offers are out")
    expect agency.edit_brief(it => { it.family.gaps[0].least = 22 }) fails e
      and e.message.starts_with("These gaps don't fit")
    expect agency.director.send(Server.castings.delete(agency.id, Seen.of(iftar()))) fails e
      and e.message.ends_with("Withdraw their offers first.")

    accepting = Server.answering.answer(Seen.of(agency.latest_offer("Mona").details), :accept)
    agency.edit_brief(it => { it.shoot.location = "Aswan" })
    expect agency.actor("Mona").send(accepting) fails e and e.code == "changed_elsewhere"
    expect agency.latest_offer("Mona").details.shoot.location == "Aswan"
  })
}

test "someone who declines can still be asked for another day, or for another part" {
  play(() => {
    agency = offered()
    agency.answer_offer("Mona", :decline)
    agency.withdraw_all()
    agency.director.send(Server.picking.choose_day(agency.id, none))
    expect agency.board(mother).candidates.map(it => (it.card.name, it.days))
      == [("Laila", [march(9)]), ("Mona", [march(8)])]

    agency.edit_brief(it => it.family.parts.push(Part {
      ..it.family.parts[1],
      id: 40,
      name: "Aunt",
    }))

    expect agency.board(40).candidates.map(it => (it.card.name, it.days)) == [("Mona", [march(9)])]
  })
}

test "a chosen day is dropped if the period no longer has it" {
  play(() => {
    agency = nothing_picked()
    _ = agency.line_up()
    agency.edit_brief(it => { it.period.last = march(8) })
    expect agency.board().chosen_day is none and agency.candidates(mother) == ["Mona"]
  })
}

test "an actor whom an earlier release disabled keeps their offer, is pointed out, and gets no other" {
  play_with_old_data(() => {
    agency = offered()
    expect agency.director.send(Server.roster.list())
        .first_where(it => it.name == "Omar")?.free_day_count
      == 2
    disable_as_before(agency.id_of("Omar"))
    expect agency.board().seats.map(it => it.trouble) == [none, none, "No longer on the roster"]
    expect agency.statuses() == ["waiting", "waiting", "waiting"]
    agency.withdraw_all()
    expect agency.board().proposal is none
  })
}

test "a family is confirmed when the one part that was declined is written out" {
  play(() => {
    agency = offered()
    for name in ["Samia", "Mona"] { agency.answer_offer(name, :accept) }
    agency.answer_offer("Omar", :decline)
    agency.edit_brief(it => {
      _ = it.family.gaps.pop()
      _ = it.family.parts.pop()
    })

    expect agency.latest_offer("Mona").is_confirmed
  })
}

test "a shoot whose day has passed can only be deleted, and its actors keep their record" {
  play(() => {
    agency = offered()
    wait(9 * 24h)
    refusal = "This shoot's day has passed, so it can't be changed."
    expect agency.withdraw_all() fails e and e.message == refusal
    expect agency.edit_brief(it => { it.shoot.location = "Aswan" }) fails e and e.message == refusal
    expect agency.director.send(Server.picking.unpick(agency.id, mother)) fails e
      and e.message == refusal
    agency.director.send(Server.castings.delete(agency.id, Seen.of(iftar())))
    expect agency.latest_offer("Mona").details.shoot.title == "First iftar"
  })
}
