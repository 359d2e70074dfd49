import test_tabs { css }
import server/scenarios { becomes_true, move_clock, wait }
import ../share/profile { Profile }
import ./free_days { Calendar }
import ./main { play }
import ./profiles
import ./helpers/samples { ages, march, mother }
import ./helpers/scenes { offered }
import ./helpers/users { joined }

with scenarios

test "a family is confirmed once everyone has accepted, and until someone pulls out" {
  play(() => {
    agency = offered()
    Details { part, day, age, fee, .. } = agency.latest_offer("Mona").details
    expect part == "Mother" and day == march(9) and age == 42 and fee == 7_500
    for name in ["Mona", "Samia"] { agency.answer_offer(name, :accept) }
    expect not agency.latest_offer("Mona").is_confirmed
    agency.answer_offer("Omar", :accept)
    expect agency.latest_offer("Mona").is_confirmed

    agency.answer_offer("Omar", :pull_out)
    expect agency.statuses() == ["accepted", "accepted", "-"]
    expect not agency.latest_offer("Mona").is_confirmed
  })
}

test "a declined part opens again, for someone who fits the day and the ages that are on offer" {
  play(() => {
    agency = offered()
    agency.actor("Laila").send(Server.free_days.set([march(8)], true))
    agency.answer_offer("Mona", :decline)
    expect agency.statuses() == ["waiting", "-", "waiting"]
    expect agency.board().possible_days.is_empty()

    // With Samia at 63 and Omar at 20, the mother has to be 42 or 43.
    expect agency.reasons(mother) == [
      "Hoda: Not free on Tue 9 Mar",
      "Laila: No playing age fits the gaps",
      "Mona: Turned it down for Tue 9 Mar",
    ]
    agency.set_profile("Laila", Profile { gender: :woman, ages: ages(43, 49) })
    agency.pick(mother, "Laila")
    agency.send_offers()
    expect agency.latest_offer("Laila").details.age == 43
    expect agency.board().history.size == 4
  })
}

test "an offer is answered once, by its own actor, and not after its day" {
  play(() => {
    agency = offered()
    seen = Seen.of(agency.latest_offer("Mona").details)
    expect agency.actor("Laila").send(Server.answering.answer(seen, :accept)) fails e
      and e.kind is :not_found
    expect agency.actor("Omar").send(Server.answering.answer(seen, :accept)) fails e
      and e.code == "changed_elsewhere"
    expect agency.answer_offer("Mona", :pull_out) fails e
      and e.message == "You haven't accepted this offer."
    agency.answer_offer("Mona", :decline)
    expect agency.actor("Mona").send(Server.answering.answer(seen, :accept)) fails e
      and e.message == "You've already declined this offer."

    // It's then 23:00 on the 9th in Cairo, and an hour later it's the 10th.
    wait(8 * 24h + 12h)
    agency.answer_offer("Samia", :accept)
    wait(1h)
    expect agency.answer_offer("Omar", :accept) fails e
      and e.message == "That was for Tue 9 Mar, which has passed."
  })
}

test "an actor can't take back the day or the age of a part that they hold, until they decline" {
  play(() => {
    agency = offered()
    clearing = Server.free_days.set([march(8), march(9)], false)
    changed = each(
      Profile { gender: :woman, ages: ages(35, 41) },
      Profile { gender: :woman, ages: ages(43, 44) },
      Profile { gender: :man, ages: ages(35, 44) },
    )
    expect agency.actor("Mona").send(clearing) fails e
      and e.message.starts_with("You hold a part on Tue 9 Mar.")
    expect agency.set_profile("Mona", changed) fails e
      and e.message.starts_with("You hold the part of Mother, aged 42,")

    agency.answer_offer("Mona", :decline)
    agency.actor("Mona").send(clearing)
    agency.set_profile("Mona", changed)
  })
}

test "an actor who holds a part can make any change that leaves them fit for it" {
  play(() => {
    agency = offered()
    narrowed = Profile { gender: :woman, ages: ages(42, 42), about: "Sings" }
    agency.set_profile("Mona", narrowed)
    expect agency.actor("Mona").send(Server.profiles.mine()) == narrowed
  })
}

test "a part whose day has passed doesn't tie an actor down" {
  play(() => {
    agency = offered()
    agency.answer_offer("Mona", :accept)
    wait(9 * 24h)
    agency.set_profile("Mona", Profile { gender: :woman, ages: ages(45, 50) })
    agency.actor("Mona").send(Server.free_days.set([march(12)], true))
    expect agency.latest_offer("Mona").is_past
  })
}

test "an actor who holds a part can still mark days after the server's clock was wrong" {
  play(() => {
    mona = offered().actor("Mona")
    move_clock(10 * 24h)
    mona.send(Server.free_days.set([march(21)], true))
    move_clock(-10 * 24h)
    mona.send(Server.free_days.set([march(22)], true))
    Calendar { free, held, .. } = mona.send(Server.free_days.calendar())
    expect free == [8, 11, 20, 21, 22].map(day => march(day)) and held == [march(9)]
  })
}

// ## Through the page

test "a new actor is shown what to do first" with test_tabs {
  play(() => {
    tab = joined("Mona").open_tab("/offers")
    expect tab.count(css(".getting-started a")) == 2
    tab.click("Mark your free days")
    tab.click("Mon 8 Mar")
    tab.click("Offers")
    expect tab.texts(css(".getting-started a")) == ["Say which ages you can play"]
  })
}

test "an actor reads an offer, accepts it, sees it confirmed, and pulls out" with test_tabs {
  play(() => {
    agency = offered()
    tab = agency.actor("Mona").open_tab("/offers")
    expect tab.is_visible("Mother in First iftar") and tab.is_visible("Studio Misr")
    expect tab.texts(css("time > *")) == ["Tue", "9", "Mar 2027"]
    expect tab.texts(css("dd")) == ["42", "EGP 7,500", "Dina"]
    tab.click("Accept")
    expect tab.texts(css("h2")) == ["Coming up"]
    expect tab.is_visible("You've accepted. The shoot isn't confirmed yet.")

    for name in ["Samia", "Omar"] { agency.answer_offer(name, :accept) }
    expect becomes_true(5s, () => tab.is_visible("The shoot is confirmed."))
    wait(1s)
    tab.click("Pull out")
    tab.click("Yes, pull out")
    expect tab.texts(css(".earlier .badge")) == ["Pulled out"] and tab.count(css(".offer")) == 0
  })
}

test "an actor declines one offer, and another lapses unanswered" with test_tabs {
  play(() => {
    agency = offered()
    mona = agency.actor("Mona").open_tab("/offers")
    mona.click("Decline")
    mona.click("Yes, decline")
    expect mona.texts(css(".earlier .badge")) == ["Declined"]
    mona.close()

    wait(9 * 24h)
    omar = agency.actor("Omar").open_tab("/offers")
    expect omar.texts(css(".earlier .badge")) == ["Not answered"] and not omar.is_visible("Accept")
  })
}

test "a day that's held is marked on the calendar, and stays when the month is cleared"
    with test_tabs {
  play(() => {
    tab = offered().actor("Mona").open_tab("/days")
    expect tab.texts(css(".day.is-on")) == ["8", "11", "20"]
    tab.click("Free for none of March 2027")
    expect tab.count(css(".day.is-on")) == 0 and tab.is_disabled("Tue 9 Mar, held for a part")
  })
}
