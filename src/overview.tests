import test_tabs { css }
import server/scenarios { wait }
import ./castings
import ./main { play }
import ./helpers/samples { iftar, son }
import ./helpers/scenes { offered, shoot_on_the_ninth }
import ./helpers/users { director, joined, signed_in }

with scenarios, test_tabs

test "each person starts on their own screen" {
  play(() => {
    expect joined("Mona").open_tab("/").address() == "/offers"
    tab = director("Dina").open_tab("/")
    expect tab.address() == "/castings" and tab.count(css(".empty")) == 1
  })
}

test "the list shows each casting's stage, day and cast, with the most pressing first" {
  play(() => {
    agency = offered()
    second = agency.another_casting(agency.director, iftar("Suhoor"))
    second.pick(son, "Karim")
    tab = agency.director.open_tab("/castings")
    expect tab.texts(css("h2")) == ["Suhoor", "First iftar"]
    expect tab.texts(css(".badge")) == ["Casting", "Waiting for answers"]
    expect tab.texts(css("time")) == ["6 Mar to 12 Mar", "Tue 9 Mar 2027"]
    expect tab.count(css(".vacant")) == 2 and tab.count(css(".face.waiting")) == 3

    for name in ["Samia", "Mona", "Omar"] { agency.answer_offer(name, :accept) }
    tab.reload()
    expect tab.texts(css(".badge")) == ["Casting", "Confirmed"]
    agency.answer_offer("Omar", :pull_out)
    tab.reload()
    expect tab.texts(css(".badge")) == ["Needs an actor", "Casting"]
    expect tab.count(css(".face.accepted")) == 2
    tab.close()

    wait(9 * 24h)
    office = signed_in("admin").open_tab("/castings")
    expect office.texts(css(".badge")) == ["Casting", "Past"] and office.is_visible("Dina")
  })
}

test "a card names the day that its cast was asked about, until the question is over" {
  play(() => {
    agency = shoot_on_the_ninth()
    _ = agency.director.send(Server.castings.create(iftar("Suhoor")))
    agency.all_say_yes(10)
    tab = agency.director.open_tab("/castings")
    expect tab.texts(css(".casting:last-child :is(h2, time, .badge, .status)"))
      == ["First iftar", "Tue 9 Mar 2027", "Confirmed", "Asked about Wed 10 Mar"]
    expect tab.count(css(".casting .status")) == 1
    tab.close()

    match each(0..4) {
      0 => agency.call_off()
      1 => agency.move_with()
      2 => agency.withdraw_all()
      else => wait(9 * 24h)
    }

    later = agency.director.open_tab("/castings")
    expect later.is_visible("First iftar") and not later.screen().contains("Asked about")
  })
}

test "a card stops naming the day that was asked about at that day's midnight in Cairo" {
  play(() => {
    agency = shoot_on_the_ninth()
    agency.ask_about(8)
    midnight = time.parse("2027-03-08T22:00:00Z") else never
    card = css(".casting :is(time, .badge, .status)")
    wait(midnight - 1h - Clock.now())
    tab = agency.director.open_tab("/castings")
    expect tab.texts(card) == ["Tue 9 Mar 2027", "Confirmed", "Asked about Mon 8 Mar"]
    tab.close()

    wait(midnight + 1m - Clock.now())
    expect agency.director.open_tab("/castings").texts(card) == ["Tue 9 Mar 2027", "Confirmed"]
  })
}
