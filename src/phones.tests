// These lay the screens out in Chromium, at the width of a small phone.
import test_tabs { BrowserTab, css }
import server/scenarios { TestClient }
import ../share/brief { Shoot }
import ../share/profile { Gender, Profile }
import ./castings
import ./main { play }
import ./picking
import ./helpers/agency { Agency, seat_of }
import ./helpers/samples { ages, iftar, march, mother }
import ./helpers/scenes { shoot_on_the_ninth }
import ./helpers/users { actor, director, signed_in }

with scenarios, test_tabs

const phone_width = 360

fn on_a_phone(client: TestClient, address: Str) -> BrowserTab {
  tab = client.open_tab(address)
  tab.resize(phone_width, 740)
  tab
}

// Nothing in the target is cut off, or lies beyond the edge of the screen.
fn shows_whole(tab: BrowserTab, target: Str) -> Bool {
  not tab.overflows_horizontally(target)
    and tab.bounding_boxes(target)
      .all(box => box.x >= 0.0 and box.x + box.width <= F64(phone_width))
}

test "a location that's a long link can all be read, and makes no screen wider than the phone" {
  link = "https://www.google.com/maps/place/Studio+Misr/@29.9876543,31.1456789,17z/data=!3m1!4b1!4m6!3m5!1s0x14584f"
  play(() => {
    agency = shoot_on_the_ninth()
    agency.edit_brief(it => { it.shoot.location = link })
    hers = on_a_phone(agency.actor("Mona"), "/offers")
    expect shows_whole(hers, css(".facts bdi", text: link)) and shows_whole(hers, css(".offer"))
    expect shows_whole(hers, css("html"))

    agency.withdraw_part(mother)
    tab = on_a_phone(agency.director, "/castings/{agency.id}")
    expect shows_whole(tab, css(".facts bdi", text: link)) and shows_whole(tab, css("html"))
    tab.click("Review offers")
    expect shows_whole(tab, css("dialog")) and shows_whole(tab, css("html"))
    tab.visit("/castings")
    expect tab.is_visible("First iftar") and shows_whole(tab, css("html"))

    // The brief's form quotes a location that someone else saves meanwhile.
    tab.visit("/castings/{agency.id}/brief")
    tab.type("Location", "Aswan")
    agency.edit_brief(it => { it.shoot.location = "{link}!" })
    tab.click("Save brief")
    expect tab.is_visible("Use theirs") and shows_whole(tab, css("html"))
  })
}

test "an ordinary part's name isn't broken in two on its seat" {
  play(() => {
    agency = shoot_on_the_ninth()
    tab = on_a_phone(agency.director, "/castings/{agency.id}")
    expect tab.bounding_box(seat_of("Grandmother")).height
      == tab.bounding_box(seat_of("Son")).height
  })
}

// ## Whatever people type

// One word, with nowhere to break a line.
fn word(start: Str, size: Int) -> Text { start.pad_end(size).replace(" ", "w") }

// A name is also the start of its owner's address, which can't be much longer.
fn long_name(start: Str) -> Text { word(start, 60) }

// Each text is a single word, as long as it may be. Offers are about to go out for the 9th.
fn agency_of_long_words() -> Agency {
  var actors = Map<Text, TestClient>()
  for (name, gender, low) in [
    ("Samia", Gender.woman, 60),
    ("Mona", :woman, 42),
    ("Nadia", :woman, 42),
    ("Laila", :woman, 55),
    ("Omar", :man, 20),
  ] {
    actors[long_name(name)] = actor(long_name(name), gender, low, low + 3, [8, 9])
  }

  var brief = iftar()
  brief.shoot = Shoot {
    title: word("Title", 80),
    client: word("Client", 120),
    location: word("Location", 120),
    notes: word("Notes", 1_000),
  }

  for edit part in brief.family.parts { part.name = word(part.name, 40) }
  dina = director(long_name("Dina"))
  agency = Agency { director: dina, id: dina.send(Server.castings.create(brief)), actors }
  agency.set_profile(long_name("Mona"), Profile {
    gender: :woman,
    ages: ages(42, 42),
    phone: word("Phone", 30),
    about: word("About", 300),
  })

  dina.send(Server.picking.fill_the_rest(agency.id))
  dina.send(Server.picking.choose_day(agency.id, march(9)))
  agency
}

// Gives those of the screen's boxes that are too wide for it, or that cut off what's in them.
fn too_wide(tab: BrowserTab) -> List<Text> {
  boxes: List<Text> = [
    "html", "hgroup", ".card", ".seat", ".list > li", ".badge", "dialog", "dialog h2",
  ]
  boxes.filter(it => tab.is_visible(css(it)) and not shows_whole(tab, css(it)))
}

test "no screen of a director's is wider than a phone, however long the words that were typed" {
  set_time_limit(2m)
  play(() => {
    agency = agency_of_long_words()
    board: Text = "/castings/{agency.id}"
    tab = on_a_phone(agency.director, "{board}?part={mother}")
    tab.click("2 ruled out")
    expect too_wide(tab) == []
    tab.click("Review offers")
    expect too_wide(tab) == []
    tab.click("Send 3 offers")
    tab.click("Withdraw offer")
    expect too_wide(tab) == []

    agency.ask_about(8)
    for name in ["Samia", "Omar"] { agency.say(long_name(name), :yes) }
    for address in [board, "{board}/brief", "/castings", "/roster", "/people", "{board}/move"] {
      tab.visit(address)
      expect (address, too_wide(tab)) == (address, [])
    }

    tab.click("Pencil in {long_name("Nadia")}")
    expect too_wide(tab) == []
    tab.click("Review the move")
    expect too_wide(tab) == []
    expect too_wide(on_a_phone(signed_in("admin"), "/castings")) == []
  })
}

test "no screen of an actor's is wider than a phone, however long the words that were typed" {
  set_time_limit(2m)
  play(() => {
    (agency, mona) = (agency_of_long_words(), long_name("Mona"))
    agency.send_offers()
    agency.ask_about(8)
    tab = on_a_phone(agency.actor(mona), "/offers")
    for address in ["/days", "/profile", "/account", "/offers"] {
      tab.visit(address)
      expect (address, too_wide(tab)) == (address, [])
    }

    tab.click("Decline")
    expect too_wide(tab) == []
    tab.click("Yes, decline")
    expect tab.is_visible("Earlier") and too_wide(tab) == []
  })
}
