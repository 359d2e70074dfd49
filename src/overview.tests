import test_tabs { css }
import server/scenarios { wait }
import ./account { joined, signed_in }
import ./answering { reply }
import ./castings { director, iftar, son }
import ./main { play }
import ./offering { offered }
import ./picking { Agency }

with scenarios, test_tabs

test "each person starts on their own screen" {
  play(() => {
    expect joined("Mona").open_tab("/").address() == "/offers"
    tab = director("Dina").open_tab("/")
    expect tab.address() == "/castings" and tab.count(css(".empty")) == 1
  })
}

test "the list shows each casting's stage, day and cast, with the most pressing first" {
  play(() => {
    agency = offered()
    second = Agency { ..agency, id: agency.dina.send(Server.castings.create(iftar("Suhoor"))) }
    second.pick(son, "Karim")
    tab = agency.dina.open_tab("/castings")
    expect tab.texts(css("h2")) == ["Suhoor", "First iftar"]
    expect tab.texts(css(".badge")) == ["Casting", "Waiting for answers"]
    expect tab.texts(css("time")) == ["6 Mar to 12 Mar", "Tue 9 Mar 2027"]
    expect tab.count(css(".vacant")) == 2 and tab.count(css(".face.waiting")) == 3

    for name in ["Samia", "Mona", "Omar"] { reply(agency, name, :accept) }
    tab.reload()
    expect tab.texts(css(".badge")) == ["Casting", "Confirmed"]
    reply(agency, "Omar", :pull_out)
    tab.reload()
    expect tab.texts(css(".badge")) == ["Needs an actor", "Casting"]
    expect tab.count(css(".face.accepted")) == 2
    tab.close()

    wait(9 * 24h)
    office = signed_in("admin").open_tab("/castings")
    expect office.texts(css(".badge")) == ["Casting", "Past"] and office.is_visible("Dina")
  })
}
