import calls { Seen }
import test_tabs { BrowserTab, css }
import server/scenarios { becomes_true, wait }
import ../share/profile { Profile }
import ./free_days
import ./main { play }
import ./overview
import ./picking
import ./helpers/agency { Agency, seat_of }
import ./helpers/samples { ages, march, mother, son }
import ./helpers/scenes { nothing_picked, offered, shoot_on_the_ninth }

with scenarios, test_tabs

fn advice(tab: BrowserTab) -> Text { tab.texts(css(".cloth > p")).join("") }

fn possible_days(tab: BrowserTab) -> List<Text> { tab.texts(css(".day.is-possible")) }

test "the board follows each pick with its candidates, days and ages" {
  play(() => {
    tab = nothing_picked().open_board()
    expect tab.texts(css(".seat .who")) == ["2 candidates", "3 candidates", "2 candidates"]
    expect tab.texts(css(".candidate h3")) == ["Samia", "Fatma"]
    expect tab.texts(css(".candidate .ages"))
      == ["Plays 61–66, and would be 61–66", "Plays 76–90, and would be 76–83"]
    expect tab.texts(css(".candidate .days")) == ["8 Mar, 9 Mar", "10 Mar"]
    expect possible_days(tab) == ["8", "9", "10"] and tab.is_visible("3 days are possible.")
    expect tab.texts(css(".age-row strong")) == ["60–83", "40–58", "18–30"]
    tab.hover(css(".candidate h3", text: "Fatma"))
    expect lost_days(tab) == ["8", "9"]

    tab.click("Pencil in Samia")
    expect tab.texts(css(".seat .who")) == ["Samia", "2 candidates", "1 candidate"]
    expect advice(tab)
      == "2 parts to fill. Any candidate that you pick can still make a whole family."
    expect tab.texts(css(".candidate h3")) == ["Mona", "Laila"]
    expect possible_days(tab) == ["8", "9"] and tab.count(css(".is-lost")) == 0
    expect tab.texts(css(".age-row strong")) == ["61–66", "40–46", "18–24"]
    tab.click("1 ruled out")
    expect tab.texts(css(".ruled-out li span")) == ["No playing age fits the gaps"]

    tab.click("Mon 8 Mar")
    expect tab.texts(css(".candidate h3")) == ["Mona"] and tab.is_visible("Mon 8 Mar 2027")
    tab.click("Any day")
    tab.click("Fill the rest")
    expect tab.texts(css(".seat .who")) == ["Samia", "Mona", "Omar"]
    expect tab.is_visible("The family is complete. Now choose its shooting day.")

    tab.click(seat_of("Mother"))
    tab.click("Take Mona out")
    expect tab.texts(css(".seat .who")) == ["Samia", "2 candidates", "Omar"]
  })
}

fn lost_days(tab: BrowserTab) -> List<Text> { tab.texts(css(".day.is-possible.is-lost")) }

test "a director with only a keyboard sees which days a candidate would cost" {
  play(() => {
    tab = nothing_picked().open_board()
    tab.focus("Pencil in Fatma")
    expect lost_days(tab) == ["8", "9"]
  })
}

fn go_to(tab: BrowserTab, uses_pointer: Bool, target: Str) {
  if uses_pointer { tab.hover(target) } else { tab.focus(target) }
}

test "the calendar previews every candidate's days, for the pointer and the keyboard alike" {
  play(() => {
    (agency, uses_pointer) = (nothing_picked(), each(true, false))
    tab = agency.open_board()
    for seat in agency.board().seats {
      tab.click(seat_of(seat.part.name))
      board = agency.board(seat.part.id)
      for candidate in board.candidates {
        go_to(tab, uses_pointer, "Pencil in {candidate.card.name}")
        lost = board.possible_days.filter(day => not candidate.days.has(day))
        expect lost_days(tab) == lost.map(day => "{day.day}")
      }

      go_to(tab, uses_pointer, "Edit brief")
      expect lost_days(tab).is_empty()
    }
  })
}

test "the board shows at once when a pick stops being free" {
  play(() => {
    agency = nothing_picked()
    agency.pick(mother, "Hoda")
    tab = agency.open_board()
    agency.actor("Hoda").send(Server.free_days.set([march(10)], false))
    expect becomes_true(5s, () => tab.is_visible("Not free in this period"))
    expect possible_days(tab).is_empty() and tab.has_text(css(".cloth"), "No family can be made")
  })
}

test "a director deletes a casting" {
  play(() => {
    agency = nothing_picked()
    tab = agency.open_board()
    tab.click("Delete")
    tab.click("Delete casting")
    expect tab.address() == "/castings"
      and agency.director.send(Server.overview.castings()).is_empty()
  })
}

test "a director reviews the offers, sends them once on a bad network, and sees the answers" {
  play(() => {
    agency = nothing_picked()
    _ = agency.line_up()
    tab = agency.open_board()
    expect advice(tab) == "The ages fit, and everyone is free on Tue 9 Mar."
    tab.click("Review offers")
    expect tab.is_visible("Offers for Tue 9 Mar 2027")
    expect tab.texts(css("dialog li small"))
      == ["Grandmother, aged 63", "Mother, aged 42", "Son, aged 20"]
    expect tab.texts(css("dialog li .number")) == ["EGP 9,000", "EGP 7,500", "No fee given"]
    tab.set_network(each(:ok, :lost_reply(1)))
    tab.click("Send 3 offers")
    wait(45s)
    expect tab.count(css("dialog")) == 0 and agency.board().history.size == 3
    expect tab.texts(css(".age-row strong")) == ["63", "42", "20"]

    agency.answer_offer("Mona", :accept)
    expect becomes_true(
      5s,
      () => advice(tab) == "Offers are out for Tue 9 Mar, and 1 of 3 accepted so far.",
    )
    expect tab.texts(css(".seat .badge")) == ["Offered", "Accepted", "Offered"]
    tab.click(seat_of("Mother"))
    expect tab.texts(css(".held-part dd")) == ["42", "EGP 7,500", "0100 555 0135"]

    for name in ["Samia", "Omar"] { agency.answer_offer(name, :accept) }
    expect becomes_true(
      5s,
      () => advice(tab) == "Everyone has accepted. The family shoots on Tue 9 Mar.",
    )
  })
}

test "the review says so if an actor stops being free while it's open" {
  play(() => {
    agency = nothing_picked()
    _ = agency.line_up()
    tab = agency.open_board()
    tab.click("Review offers")
    agency.actor("Omar").send(Server.free_days.set([march(9)], false))
    expect becomes_true(
      5s,
      () => tab.is_visible("This family has just changed, so there's nothing to send."),
    )
    expect advice(tab) == "This family can no longer be completed on Tue 9 Mar. Choose another day."
  })
}

test "after a refusal, the director frees a relative's age to let a replacement in" {
  play(() => {
    agency = offered()
    agency.answer_offer("Mona", :decline)
    tab = agency.open_board()
    expect advice(tab).starts_with("Nobody completes the family on Tue 9 Mar.")
    expect tab.texts(css(".history .badge")) == ["Offered", "Declined", "Offered"]

    tab.click(seat_of("Grandmother"))
    tab.click("Withdraw offer")
    tab.click("Withdraw it")
    tab.click("Fill the rest")
    tab.click("Review offers")
    expect tab.texts(css("dialog li bdi:first-child"))
      == ["Samia", "Grandmother", "Laila", "Mother"]
    expect tab.texts(css("dialog li small")) == ["Grandmother, aged 65", "Mother, aged 45"]
    tab.click("Send 2 offers")
    tab.click("Withdraw all")
    tab.click("Withdraw them")
    expect agency.statuses() == ["-", "-", "-"]
  })
}

fn take_the_ninth_off(agency: Agency, name: Str) {
  agency.actor(name).send(Server.free_days.set([march(9)], false))
}

test "the director is told to change a pick if that's enough, and otherwise that nobody will do" {
  play(() => {
    agency = shoot_on_the_ninth()
    agency.withdraw_part(mother)
    take_the_ninth_off(agency, "Mona")
    is_nadia_free = each(true, false)
    if not is_nadia_free { take_the_ninth_off(agency, "Nadia") }
    tab = agency.open_board()
    if not is_nadia_free {
      expect advice(tab)
        == "Nobody completes the family on Tue 9 Mar. Widen the brief, withdraw an offer to free its age, or move the shoot."
      return
    }

    expect advice(tab)
      == "These picks don't complete the family on Tue 9 Mar, but others do. Change a pick."
    tab.click(seat_of("Mother"))
    tab.click("Pencil in Nadia")
    tab.click("Review offers")
    expect tab.texts(css("dialog li small")) == ["Mother, aged 43"]
    tab.click("Send 1 offer")
    expect agency.statuses() == ["accepted", "waiting", "accepted"]
  })
}

test "a part that has no candidates because of another part's pick says so" {
  play(() => {
    agency = shoot_on_the_ninth()
    for part in [mother, son] { agency.withdraw_part(part) }
    agency.director.send(Server.picking.unpick(agency.id, son))
    take_the_ninth_off(agency, "Mona")
    expect agency.open_board().texts(css("p.empty"))
      == ["Another part's pick is in the way. Change that pick to see who can take this part."]
    expect agency.director.send(Server.picking.fill_the_rest(agency.id)) fails e
      and e.message == "These picks don't complete the family, but others do. Change a pick."
  })
}

test "with no offers out, the director is told that another pick would keep the chosen day" {
  play(() => {
    agency = shoot_on_the_ninth()
    agency.withdraw_all()
    take_the_ninth_off(agency, "Mona")
    expect advice(agency.open_board())
      == "These picks don't complete the family on Tue 9 Mar, but others do. Change a pick, or choose another day."
  })
}

test "when the only actor who suits a part pulls out, the board says that nobody can take it" {
  play(() => {
    agency = shoot_on_the_ninth()
    agency.answer_offer("Omar", :pull_out)
    tab = agency.open_board()
    expect tab.texts(css(".seat .badge")) == ["Accepted", "Accepted", "Nobody who suits it is free"]
    expect tab.texts(css("p.empty")) == ["Nobody can take this part and still complete the family."]
    expect tab.texts(css(".ruled-out li > *")) == ["Omar", "Turned it down for Tue 9 Mar"]
    expect agency.director.send(Server.picking.fill_the_rest(agency.id)) fails e
      and e.message == "Nobody who is free can complete this family."
  })
}

test "if an actor's ages change after the review, nothing is sent and the board shows the clash" {
  play(() => {
    agency = shoot_on_the_ninth()
    agency.withdraw_all()
    reviewed = agency.board().proposal else never
    agency.set_profile("Mona", Profile { gender: :woman, ages: ages(48, 50) })
    expect agency.director.send(Server.offering.send(agency.id, Seen.of(reviewed))) fails e
      and e.message == "Nothing was sent, because these actors' ages no longer fit the gaps."

    tab = agency.open_board()
    expect tab.texts(css(".seat .badge"))
      == ["No playing age fits the gaps", "No playing age fits the gaps", "Penciled in"]
    expect advice(tab)
      == "No family can be made as things stand. Change a pick, or widen the brief."
    expect agency.candidates(mother) == ["Nadia"]
  })
}

test "a shoot that has passed can be cast again" {
  play(() => {
    agency = offered()
    wait(9 * 24h)
    tab = agency.open_board()
    expect advice(tab) == "The shooting day, Tue 9 Mar, has passed."
    expect not tab.is_visible("Withdraw offer") and not tab.is_visible("Edit brief")
    tab.click("Cast this family again")
    tab.click("Start casting")
    again =
      Agency { ..agency, id: agency.director.send(Server.overview.castings())[0].id }.board().brief
    expect again.family == agency.board().brief.family and again.period.first == march(11)
  })
}
