// These lay the screens out in Chromium, at the width of a small phone.
import test_tabs { BrowserTab, css }
import server/scenarios { TestClient }
import ./board { withdraw_part }
import ./castings { mother }
import ./main { play }
import ./offering { edit_brief }
import ./questions { shoot_on_the_ninth }

with scenarios, test_tabs

const phone_width = 360

fn on_a_phone(client: TestClient, address: Str) -> BrowserTab {
  tab = client.open_tab(address)
  tab.resize(phone_width, 740)
  tab
}

// Nothing in the target is cut off, or lies beyond the edge of the screen.
fn shows_whole(tab: BrowserTab, target: Str) -> Bool {
  not tab.overflows_horizontally(target)
    and tab.bounding_boxes(target)
      .all(box => box.x >= 0.0 and box.x + box.width <= F64(phone_width))
}

test "a location that's a long link can all be read, and makes no screen wider than the phone" {
  link = "https://www.google.com/maps/place/Studio+Misr/@29.9876543,31.1456789,17z/data=!3m1!4b1!4m6!3m5!1s0x14584f"
  play(() => {
    agency = shoot_on_the_ninth()
    edit_brief(agency, it => { it.shoot.location = link })
    hers = on_a_phone(agency.actor("Mona"), "/offers")
    expect shows_whole(hers, css(".facts bdi", text: link)) and shows_whole(hers, css(".offer"))
    expect shows_whole(hers, css("html"))

    withdraw_part(agency, mother)
    tab = on_a_phone(agency.dina, "/castings/{agency.id}")
    expect shows_whole(tab, css(".facts bdi", text: link)) and shows_whole(tab, css("html"))
    tab.click("Review offers")
    expect shows_whole(tab, css("dialog")) and shows_whole(tab, css("html"))
    tab.visit("/castings")
    expect tab.is_visible("First iftar") and shows_whole(tab, css("html"))
  })
}
