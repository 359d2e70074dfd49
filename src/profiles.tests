import test_tabs { css }
import server/scenarios
import ../share/ages { AgeRange }
import ./main { play }
import ./helpers/users { actor, joined, signed_in }

with scenarios

test "an actor fills in their profile, and is told what's wrong with it" with test_tabs {
  play(() => {
    mona = joined("Mona")
    tab = mona.open_tab("/profile")
    tab.click("Woman")
    tab.type("Youngest age I can play", "17")
    tab.type("Oldest age I can play", "45")
    tab.click("Save profile")
    expect tab.is_visible("Enter an age from 18 to 99.")
    tab.type("Youngest age I can play", "46")
    tab.click("Save profile")
    expect tab.has_text(css("form"), "The youngest age can't be above the oldest.")
    expect mona.send(Server.profiles.mine()) is none

    tab.type("Youngest age I can play", "35")
    tab.click("Save profile")
    expect mona.send(Server.profiles.mine())
      == Profile { gender: :woman, ages: AgeRange { low: 35, high: 45 } }
  })
}

test "a profile that isn't saved yet is still there after a look at the calendar" with test_tabs {
  play(() => {
    tab = actor("Mona", :woman, 35, 45, []).open_tab("/profile")
    tab.type("About you", "Sings and rides")
    tab.click("Free days")
    tab.click("Profile")
    expect tab.value("About you") == "Sings and rides"
  })
}

test "a director has no profile" {
  play(() => {
    profile = Profile { gender: :man, ages: AgeRange { low: 35, high: 45 } }
    expect signed_in("admin").send(Server.profiles.save(Edit.of(none, some(profile)))) fails e
      and e.message == "That's only for actors."
  })
}
