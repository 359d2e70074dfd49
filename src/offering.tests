import tasks
import server/scenarios { kill, start, wait }
import ./castings { director, grandmother, iftar, mother, son }
import ./free_days { march }
import ./main { play }
import ./picking { Agency }

with scenarios

// Pencils in Samia, Mona and Omar for a day, and returns the offers that would go out.
pub fn line_up(agency: Agency, day: time.Day = 9) -> Proposal {
  for (part, name) in [(grandmother, "Samia"), (mother, "Mona"), (son, "Omar")] {
    agency.pick(part, name)
  }

  agency.dina.send(Server.picking.choose_day(agency.id, march(day)))
  agency.board().proposal else panic("that's a family")
}

// An agency whose offers are out to Samia, Mona and Omar, for the 9th.
pub fn offered() -> Agency {
  agency = Agency()
  agency.dina.send(Server.offering.send(agency.id, Seen.of(line_up(agency))))
  agency
}

// The same actors, with another director who is casting the same brief.
fn rival_of(agency: Agency) -> Agency {
  tarek = director("Tarek")
  Agency { ..agency, dina: tarek, id: tarek.send(Server.castings.create(iftar("Suhoor"))) }
}

pub fn statuses(agency: Agency) -> List<Text> {
  agency.board().seats.map(seat => Text(seat.offer?.status.name else "-"))
}

test "a family is offered at ages that satisfy all its gaps, and is then fixed" {
  play(() => {
    agency = Agency()
    proposed = line_up(agency)

    // Samia can be 61 to 66, Mona 40 to 44, and Omar 18 to 22.
    expect proposed.offers.map(it => "{it.actor_name} {it.age}")
      == ["Samia 63", "Mona 42", "Omar 20"]
    sending = Server.offering.send(agency.id, Seen.of(proposed))
    agency.dina.send(sending)
    expect statuses(agency) == ["waiting", "waiting", "waiting"]
    expect agency.dina.send(sending) fails e and e.message == "These offers have already been sent."
    expect agency.pick(mother, "Laila") fails e and e.message.starts_with("That part is on offer")
    expect agency.dina.send(Server.picking.choose_day(agency.id, each(none, march(8)))) fails e
      and e.message.starts_with("Offers are out for Tue 9 Mar")
  })
}

test "nothing is sent without every part and a day, or with ages that the page made up" {
  play(() => {
    agency = Agency()
    var proposed = line_up(agency)
    sending = Server.offering.send(agency.id, Seen.of(proposed))
    proposed.offers[2].age = 30
    expect agency.dina.send(Server.offering.send(agency.id, Seen.of(proposed))) fails e
      and e.code == "changed_elsewhere"

    agency.dina.send(Server.picking.choose_day(agency.id, none))
    expect agency.dina.send(sending) fails e and e.message.starts_with("Choose a shooting day")
    agency.dina.send(Server.picking.unpick(agency.id, son))
    expect agency.dina.send(sending) fails e and e.message.starts_with("Fill every part")
    expect statuses(agency) == ["-", "-", "-"]
  })
}

test "nothing is sent from a screen that's behind an actor's calendar, or behind the date" {
  play(() => {
    agency = Agency()
    sending = Server.offering.send(agency.id, Seen.of(line_up(agency)))
    agency.actor("Omar").send(Server.free_days.set([march(9)], false))
    expect agency.dina.send(sending) fails e
      and e.message == "Nothing was sent, because of Omar. Not free on Tue 9 Mar."

    agency.actor("Omar").send(Server.free_days.set([march(9)], true))
    wait(9 * 24h)
    expect agency.dina.send(sending) fails e and e.message.starts_with("Choose a shooting day")
    expect statuses(agency) == ["-", "-", "-"]
  })
}

test "an offer takes that day from other castings, and no other day" {
  play(() => {
    rival = rival_of(offered())
    expect rival.board().possible_days == [march(8), march(10)]
    rival.dina.send(Server.offering.send(rival.id, Seen.of(line_up(rival, 8))))
    expect statuses(rival) == ["waiting", "waiting", "waiting"]
  })
}

test "two directors send offers to the same actors at once, and just one succeeds" {
  play(() => {
    agency = Agency()
    both = [rival_of(agency), agency]
    sendings = both.map(it => Server.offering.send(it.id, Seen.of(line_up(it))))
    replies = simulate(only: [], () => tasks.map_index(2, i => both[i].dina.post_call(sendings[i])))
    expect replies.count(reply => reply.status() == 200) == 1
    expect replies.any(reply => reply.contains("Samia. Holds another part on Tue 9 Mar."))
    expect both.flat_map(statuses).count(status => status == "waiting") == 3
  })
}

test "offers are sent once, even if the server crashes or its disk fails" {
  play(() => {
    agency = Agency()
    sending = Server.offering.send(agency.id, Seen.of(line_up(agency)))
    same_call = agency.dina.with_header("idempotency-key", "first-offers")
    _ = simulate(() => same_call.post_call(sending))
    kill()
    start([])
    same_call.send(sending)
    expect agency.board().history.size == 3
  })
}
