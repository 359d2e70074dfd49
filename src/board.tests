import test_tabs { BrowserTab, css }
import server/scenarios { becomes_true, wait }
import ./castings { mother }
import ./free_days { march }
import ./main { play }
import ./picking { Agency }

with scenarios, test_tabs

pub fn seat_of(part: Str) -> Text { css("[role=tab] strong", text: part) }

fn possible_days(tab: BrowserTab) -> List<Text> { tab.texts(css(".day.is-possible")) }

test "the board follows each pick with its candidates, days and ages" {
  play(() => {
    tab = Agency().open_board()
    expect tab.texts(css(".seat .who")) == ["2 candidates", "3 candidates", "2 candidates"]
    expect tab.texts(css(".candidate h3")) == ["Samia", "Fatma"]
    expect tab.texts(css(".candidate .ages"))
      == ["Plays 61–66, and would be 61–66", "Plays 76–90, and would be 76–83"]
    expect tab.texts(css(".candidate .days")) == ["8 Mar, 9 Mar", "10 Mar"]
    expect possible_days(tab) == ["8", "9", "10"] and tab.is_visible("3 days are possible.")
    expect tab.texts(css(".age-row strong")) == ["60–83", "40–58", "18–30"]
    tab.hover(css(".candidate h3", text: "Fatma"))
    expect tab.texts(css(".day.is-possible.is-lost")) == ["8", "9"]

    tab.click("Pencil in Samia")
    expect tab.texts(css(".seat .who")) == ["Samia", "2 candidates", "1 candidate"]
    expect tab.texts(css(".candidate h3")) == ["Mona", "Laila"]
    expect possible_days(tab) == ["8", "9"] and tab.count(css(".is-lost")) == 0
    expect tab.texts(css(".age-row strong")) == ["61–66", "40–46", "18–24"]
    tab.click("1 ruled out")
    expect tab.texts(css(".ruled-out li span")) == ["No playing age fits the gaps"]

    tab.click("Mon 8 Mar")
    expect tab.texts(css(".candidate h3")) == ["Mona"] and tab.is_visible("Mon 8 Mar 2027")
    tab.click("Any day")
    tab.click("Fill the rest")
    expect tab.texts(css(".seat .who")) == ["Samia", "Mona", "Omar"]
    expect tab.is_visible("The family is complete. Now choose its shooting day.")

    tab.click(seat_of("Mother"))
    tab.click("Take Mona out")
    expect tab.texts(css(".seat .who")) == ["Samia", "2 candidates", "Omar"]
  })
}

test "the board shows at once when a pick stops being free" {
  play(() => {
    agency = Agency()
    agency.pick(mother, "Hoda")
    tab = agency.open_board()
    agency.actor("Hoda").send(Server.free_days.set([march(10)], false))
    expect becomes_true(5s, () => tab.is_visible("Not free in this period"))
    expect possible_days(tab).is_empty() and tab.has_text(css(".cloth"), "No family can be made")
  })
}

test "a director deletes a casting" {
  play(() => {
    agency = Agency()
    tab = agency.open_board()
    tab.click("Delete")
    tab.click("Delete casting")
    expect tab.address() == "/" and agency.dina.send(Server.castings.list()).is_empty()
  })
}
