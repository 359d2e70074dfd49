import test_tabs { css }
import server/scenarios { move_clock, wait }
import ./main { play }
import ./helpers/samples { march }
import ./helpers/users { joined }

with scenarios

test "an actor marks days one at a time, or a month at once" with test_tabs {
  play(() => {
    mona = joined("Mona")
    wait(48h)
    tab = mona.open_tab("/days")
    expect tab.is_disabled("Tue 2 Mar") and tab.is_enabled("Wed 3 Mar")
    for day in ["Wed 3 Mar", "Fri 5 Mar", "Sat 6 Mar", "Fri 5 Mar"] {
      tab.click(day)
      wait(1s)
    }

    expect tab.texts(css(".day.is-on")) == ["3", "6"]
    expect mona.send(Server.free_days.calendar()).free == [march(3), march(6)]

    tab.click("Free for all of March 2027")
    tab.click("Free for all of April 2027")
    expect tab.has_text(css("hgroup"), "You have 59 free days ahead.")
    tab.click("Free for none of March 2027")
    expect mona.send(Server.free_days.calendar()).free.size == 30

    tab.click("Later")
    expect tab.texts(css("h2")) == ["June 2027", "July 2027", "August 2027"]
    tab.visit("/days?ahead=99")
    expect tab.texts(css("h2")) == ["January 2028", "February 2028", "March 2028"]
  })
}

test "a free day that's a year ahead isn't lost if the server's clock is set back" {
  play(() => {
    mona = joined("Mona")
    last_day = mona.send(Server.free_days.calendar()).last_day
    mona.send(Server.free_days.set([last_day], true))
    move_clock(-48h)
    mona.send(Server.free_days.set([march(8)], true))
    expect mona.send(Server.free_days.calendar()).free == [march(8), last_day]
  })
}

test "a day shows as free at once, and goes back if that can't be saved" with test_tabs {
  play(() => {
    tab = joined("Mona").open_tab("/days")
    tab.set_network(:offline)
    tab.click("Wed 3 Mar")
    expect tab.texts(css(".day.is-on")) == ["3"]
    wait(1m)
    expect tab.count(css(".day.is-on")) == 0
  })
}

test "a day that has passed or is over a year away is refused, along with the rest" {
  play(() => {
    mona = joined("Mona")
    (day, refusal) = each(
      (Date { year: 2027, month: 2, day: 28 }, "That day has passed."),
      (Date { year: 2028, month: 3, day: 2 }, "You can only mark days up to a year ahead."),
    )
    expect mona.send(Server.free_days.set([march(5), day], true)) fails e and e.message == refusal
    expect mona.send(Server.free_days.calendar()).free.is_empty()
  })
}

test "each day is under its weekday, and Ramadan's are marked" with test_tabs {
  play(() => {
    tab = joined("Mona").open_tab("/days")
    expect tab.texts(css("article:first-child .weekday"))
      == ["Sat", "Sun", "Mon", "Tue", "Wed", "Thu", "Fri"]
    expect (tab.attribute(css(".cell:has([aria-label='Mon 1 Mar'])"), "style") else "").contains(
      "grid-column: 3"
    )
    expect tab.texts(css(".cell:has(.crescent)")) == List.filled_by(9, i => "{i + 1}")
  })
}
