import test_tabs { css }
import server/scenarios
import ../share/brief { Period }
import ../share/family { Gap }
import ./main { play }
import ./overview
import ./helpers/samples { ages, grandmother, iftar, march, son }
import ./helpers/users { director, joined, signed_in }

with scenarios

test "a director runs their own castings, and an admin runs everyone's" {
  play(() => {
    (dina, tarek, admin) = (director("Dina"), director("Tarek"), signed_in("admin"))
    id = dina.send(Server.castings.create(iftar()))
    _ = tarek.send(Server.castings.create(iftar("Suhoor")))
    expect dina.send(Server.overview.castings()).map(it => it.shoot.title) == ["First iftar"]
    expect admin.send(Server.overview.castings()).map(it => it.director) == ["Tarek", "Dina"]

    renaming = Server.castings.update(id, Edit.of(iftar(), iftar("Last iftar")))
    expect tarek.send(Server.castings.brief_of(id)) fails e and e.kind is :not_found
    expect tarek.send(renaming) fails e and e.kind is :not_found
    expect tarek.send(Server.castings.delete(id, Seen.of(iftar()))) fails e and e.kind is :not_found
    expect joined("Mona").send(Server.castings.brief_of(id)) fails e and e.kind is :forbidden

    _ = admin.send(renaming)
    expect dina.send(Server.castings.delete(id, Seen.of(iftar()))) fails e
      and e.code == "changed_elsewhere"
    dina.send(Server.castings.delete(id, Seen.of(iftar("Last iftar"))))
    expect dina.send(Server.overview.castings()).is_empty()
  })
}

test "a brief is refused if no ages fit it, or if its days have passed" {
  play(() => {
    dina = director("Dina")
    var circular = iftar(), late = iftar()
    circular.family.gaps.push(Gap { id: 3, older: grandmother, younger: son, least: 30, most: 41 })
    expect dina.send(Server.castings.create(circular)) fails e and e.message.starts_with("No ages")

    february = Date { year: 2027, month: 2, day: 28 }
    late.period = Period { first: february, last: february }
    expect dina.send(Server.castings.create(late)) fails e
      and e.message == "All of those days have passed."
  })
}

// The page can't even build these, so they're written by hand, as a stranger to it would.
test "the server takes only a family of one to five adults" {
  play(() => {
    (count, youngest) = each((0, 18), (1, 17), (1, 18), (5, 18), (6, 18))
    parts = List.filled_by(count, i => {
      `{"gender":null,"id":`
        + "{i}"
        + `,"name":"`
        + "{i}"
        + `","ages":{"high":40,"low":`
        + "{youngest}"
        + "}}"
    })

    body =
      `{"brief":{"shoot":{"title":"Suhoor"},"period":{"first":"2027-03-06","last":"2027-03-06"},`
        + `"family":{"gaps":[],"parts":[`
        + parts.join(",")
        + "]}}}"
    reply = director("Dina").post("/_calls/castings/create", body)
    expect (reply.status() == 200) == (1 <= count <= 5 and youngest == 18)
  })
}

// ## Through the page

fn field(group: Str, position: Int) -> Text {
  css("[aria-label='{group}'] > :nth-child({position}) input")
}

test "a director reshapes a template, and the chart follows" with test_tabs {
  play(() => {
    dina = director("Dina")
    tab = dina.open_tab("/new")
    tab.click("A mother and two daughters")
    expect tab.texts(css(".age-row strong")) == ["45–70", "22–42", "18–38"]
    tab.type(field("Part 1", 4), "48")
    expect tab.texts(css(".age-row strong")) == ["45–48", "22–28", "18–26"]

    // On a scale from 10 to 50, the elder daughter's seven years begin 12 years along.
    bar = tab.attribute(css(".age-row:nth-child(2) .possible"), "style") else ""
    expect bar.contains("left: 30") and bar.contains("width: 17.5%")

    tab.type(field("Part 2", 3), "29")
    expect tab.is_visible("No ages satisfy all of these gaps together.")
    tab.click("Remove part 2")
    expect tab.count(css(".gap")) == 0
    tab.click("Add a gap")
    tab.type("Title", "Kunafa")
    tab.click("Start casting")

    saved = dina.send(Server.castings.brief_of(dina.send(Server.overview.castings())[0].id))
    expect saved.period == Period { first: march(2), last: march(22) }
    expect saved.family.parts.map(part => part.name) == ["Mother", "Younger daughter"]
    expect saved.family.spans() == [ages(45, 48), ages(18, 28)]
  })
}

test "a mistake in a brief is explained, and the brief is saved once it's mended" with test_tabs {
  play(() => {
    dina = director("Dina")
    id = dina.send(Server.castings.create(iftar()))
    tab = dina.open_tab("/castings/{id}/brief")
    (target, wrong, right, message) = each(
      (field("Part 2", 1), "Son", "Aunt", "Give each part a name of its own."),
      (
        css("[aria-label='Gap 1'] select:first-child"),
        "Mother",
        "Grandmother",
        "A gap is between two different parts.",
      ),
      (Text("Latest day"), "2027-05-07", "2027-05-06", "Choose a period of up to 62 days."),
    )
    tab.type(target, wrong)
    tab.click("Save brief")
    expect tab.has_text(css("form"), message)
    tab.type(target, right)
    tab.type("Call time", "07:30")
    tab.click("Save brief")
    expect dina.send(Server.castings.brief_of(id)).shoot.call_time == time.TimeOfDay.of(7, 30, 0)
    expect tab.texts(css(".facts > span")) == ["Nile Ghee", "Studio Misr", "Call at 07:30"]
  })
}

test "a brief that isn't saved yet is still there after a look at the roster" with test_tabs {
  play(() => {
    dina = director("Dina")
    id = dina.send(Server.castings.create(iftar()))
    (address, saving): (Text, Str) =
      each(("/new", "Start casting"), ("/castings/{id}/brief", "Save brief"))
    tab = dina.open_tab(address)
    tab.type("Title", "Kunafa")
    tab.click("Remove part 1")
    tab.type(field("Part 1", 5), "12000")
    part_count = tab.count(css(".part"))

    tab.click("Roster")
    tab.visit(address)
    expect tab.value("Title") == "Kunafa" and tab.count(css(".part")) == part_count
    tab.click(saving)
    newest = dina.send(Server.overview.castings())[0].id
    Brief { shoot, family, .. } = dina.send(Server.castings.brief_of(newest))
    expect shoot.title == "Kunafa"
      and family.parts.size == part_count
      and family.parts[0].fee == 12_000

    tab.visit("/new")
    expect tab.value("Title") == ""
  })
}

test "a brief that's canceled doesn't come back" with test_tabs {
  play(() => {
    dina = director("Dina")
    id = dina.send(Server.castings.create(iftar()))
    (address, title): (Text, Str) = each(("/new", ""), ("/castings/{id}/brief", "First iftar"))
    tab = dina.open_tab(address)
    tab.type("Title", "Kunafa")
    tab.click("Cancel")
    tab.visit(address)
    expect tab.value("Title") == title
  })
}
