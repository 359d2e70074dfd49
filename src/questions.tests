import calls { Seen }
import test_tabs { BrowserTab, css }
import server/scenarios { TestClient, wait }
import ../share/family { Family }
import ./answering { reply }
import ./castings { director, iftar, son }
import ./free_days { march }
import ./main { play }
import ./offering { line_up, withdraw_all }
import ./picking { Agency }
import ./roster { actor }

with scenarios

pub const trio: List<Text> = ["Samia", "Mona", "Omar"]

// Dina's shoot is on the 9th, with Samia playing 63, Mona 42 and Omar 20, and the mail about that
// has arrived. A replacement for Mona has to play 42 or 43, which Nadia can and Laila can't.
pub fn shoot_on_the_ninth(accepted_by: [Text] = trio) -> Agency {
  var actors = Map<Text, TestClient>()
  actors["Samia"] = actor("Samia", :woman, 61, 66, [8, 9, 10])
  actors["Mona"] = actor("Mona", :woman, 35, 44, [8, 9, 11])
  actors["Omar"] = actor("Omar", :man, 18, 22, [8, 9])
  actors["Nadia"] = actor("Nadia", :woman, 43, 47, [9, 10])
  actors["Laila"] = actor("Laila", :woman, 45, 49, [10])
  dina = director("Dina")
  agency = Agency { dina, id: dina.send(Server.castings.create(iftar())), actors }
  dina.send(Server.offering.send(agency.id, Seen.of(line_up(agency))))
  for name in accepted_by { reply(agency, name, :accept) }
  wait(30s)
  agency
}

// Tarek offers Omar the one part in a casting of his own.
pub fn tarek_offers_omar(agency: Agency, day: time.Day) {
  var brief = iftar("Suhoor")
  brief.family = Family { parts: [copy brief.family.parts[2]], gaps: [] }
  tarek = director("Tarek")
  his = Agency { ..agency, dina: tarek, id: tarek.send(Server.castings.create(brief)) }
  his.pick(son, "Omar")
  tarek.send(Server.picking.choose_day(his.id, march(day)))
  tarek.send(Server.offering.send(his.id, Seen.of(his.board().proposal else never)))
}

pub fn outlook_of(agency: Agency) -> Outlook {
  agency.dina.send(Server.questions.outlook(agency.id))
}

pub fn open_move_screen(agency: Agency) -> BrowserTab {
  tab = agency.open_board()
  tab.click("Move the shoot")
  tab
}

// ## Looking

test "the other days are listed with who is free, the most first and then the earliest"
    with test_tabs {
  play(() => {
    tab = open_move_screen(shoot_on_the_ninth())
    expect tab.texts(css(".other-days strong"))
      == ["Mon 8 Mar", "Wed 10 Mar", "Thu 11 Mar", "Sat 6 Mar", "Sun 7 Mar", "Fri 12 Mar"]
    expect tab.texts(css(".other-days .free"))
      == ["Free: Samia, Mona, Omar", "Free: Samia", "Free: Mona"]
    expect tab.texts(css(".other-days .unmarked"))
      == ["Not marked free: Mona, Omar", "Not marked free: Samia, Omar"]
        + List.filled(3, Text("Not marked free: Samia, Mona, Omar"))
  })
}

test "a day that another casting has taken says so, but not whose it is" with test_tabs {
  play(() => {
    agency = shoot_on_the_ninth()
    tarek_offers_omar(agency, 8)
    expect outlook_of(agency).other_days[0]
      == OtherDay { day: march(8), free: ["Samia", "Mona"], unmarked: [], taken: ["Omar"] }
    tab = open_move_screen(agency)
    expect tab.texts(css(".other-days .taken")) == ["In another part: Omar"]
    expect not tab.screen().contains("Tarek") and not tab.screen().contains("Suhoor")
  })
}

test "only days that haven't passed are listed, for those who still hold a part" {
  play(() => {
    agency = shoot_on_the_ninth()
    reply(agency, "Samia", :pull_out)
    wait(7 * 24h)
    expect outlook_of(agency).other_days.map(it => (Int(it.day.day), it.free.join(" ")))
      == [(8, "Mona Omar"), (11, "Mona"), (10, ""), (12, "")]
  })
}

test "there's nothing to move once no offer is out, or its day has passed" with test_tabs {
  play(() => {
    agency = shoot_on_the_ninth()
    if each(true, false) { withdraw_all(agency) } else { wait(9 * 24h) }
    tab = agency.open_board()
    expect tab.is_visible("First iftar") and not tab.is_visible("Move the shoot")
    tab.visit("/castings/{agency.id}/move")
    expect tab.has_text(css(".empty"), "there's no shoot to move")
      and tab.count(css("main li")) == 0
  })
}
