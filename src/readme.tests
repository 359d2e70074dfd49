// Follows the example in README.md through the page, step by step.
import test_tabs { BrowserTab, css, open_tab }
import time
import server/scenarios { checkpoint, wait }
import ./main { play }
import ./helpers/mailbox { mailed }
import ./helpers/users { join_by_form, sign_in_by_form }

with scenarios, test_tabs

const actors: List<(Text, Int, Int)> = [("Mona", 50, 55), ("Laila", 26, 30), ("Nadia", 20, 24)]

fn join_as_an_actor(tab: BrowserTab, name: Str, youngest: Int, oldest: Int) {
  join_by_form(tab, name)
  tab.click("Profile")
  tab.click("Woman")
  tab.type("Youngest age I can play", "{youngest}")
  tab.type("Oldest age I can play", "{oldest}")
  tab.click("Save profile")
  tab.click("Free days")
  for month in tab.texts(css(".months h2"))[..2] { tab.click("Free for all of {month}") }
  tab.click("Sign out")
}

fn cast_the_family(tab: BrowserTab) {
  sign_in_by_form(tab, "admin", "a-password")
  tab.click("New casting")
  tab.type("Title", "First iftar")
  tab.click("A mother and two daughters")
  tab.click("Start casting")
  tab.click("Pencil in Mona")
  tab.click("Fill the rest")
  expect tab.texts(css(".seat .who")) == ["Mona", "Laila", "Nadia"]
  expect tab.is_visible("21 days are possible.")

  tab.click(css(".day.is-possible", text: tab.texts(css(".day.is-possible"))[each(0, 20)]))
  tab.click("Review offers")
  expect tab.texts(css("dialog li small"))
    == ["Mother, aged 52", "Elder daughter, aged 28", "Younger daughter, aged 22"]
  tab.click("Send 3 offers")
  tab.click("Sign out")
}

test "the README's example ends in a confirmed shoot, on any date" {
  set_time_limit(2m)

  // In Cairo these are a month's start, the new year while it's still the old one in UTC, and the
  // eve of the shortest month.
  start = each("2027-03-01T10:00:00Z", "2027-12-31T22:30:00Z", "2029-01-31T12:00:00Z")
  play(() => {
    wait((time.parse(start) else never) - Clock.now())
    tab = open_tab("/")
    for (name, youngest, oldest) in actors { join_as_an_actor(tab, name, youngest, oldest) }
    cast_the_family(tab)

    since = checkpoint()
    for (name, _, _) in actors {
      sign_in_by_form(tab, name, "a-password")
      tab.click("Accept")
      expect tab.is_visible("The shoot is confirmed.") == (name == "Nadia")
      tab.click("Sign out")
    }

    for name in ["Mona", "Laila", "Nadia", "admin"] {
      expect mailed(name, since).last() == "Your shoot is confirmed"
    }
  })
}
