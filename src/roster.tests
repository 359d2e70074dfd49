import calls { Edit }
import test_tabs { css }
import server/scenarios { TestClient, wait }
import ../share/profile { Profile }
import ./account { joined, signed_in }
import ./castings { ages, director }
import ./free_days { march }
import ./main { play }
import ./people { id_of, invited }
import ./profiles

with scenarios

// Someone who has joined, filled in a profile, and marked these days of March.
pub fn actor(name: Str, gender: Gender, low: Age, high: Age, days: [time.Day]) -> TestClient {
  client = joined(name)
  profile = Profile {
    gender,
    ages: ages(low, high),
    phone: "0100 555 01{low}",
    about: "{name} sings.",
  }

  _ = client.send(Server.profiles.save(Edit.of(none, some(profile))))
  client.send(Server.free_days.set(days.map(march), true))
  client
}

test "the roster has each actor's ages and the free days that are still to come" with test_tabs {
  play(() => {
    _ = (
      actor("Omar", :man, 20, 28, [2]),
      actor("Mona", :woman, 28, 45, [2, 8, 9]),
      joined("Nobody"),
    )
    wait(48h)
    tab = director("Dina").open_tab("/roster")
    expect tab.texts(css("tbody strong")) == ["Mona", "Omar"]
    expect tab.texts(css("tbody td:not(:first-child)")) == [
      "Woman", "28–45", "2", "Mon 8 Mar", "0100 555 0128", "Man", "20–28", "0", "None",
      "0100 555 0120",
    ]

    tab.type("Can play age", "28")
    expect tab.count(css("tbody strong")) == 2
    tab.type("Can play age", "29")
    expect tab.texts(css("tbody strong")) == ["Mona"]
  })
}

test "an actor is off the roster while they're disabled, or are a director" {
  play(() => {
    (admin, mona) = (signed_in("admin"), actor("Mona", :woman, 28, 45, [8]))
    expect mona.send(Server.roster.list()) fails e and e.kind is :forbidden

    id = id_of(admin, "Mona")
    admin.send(Server.people.set_disabled(id, true))
    expect admin.send(Server.roster.list()).is_empty()
    admin.send(Server.people.set_role(id, :director))
    admin.send(Server.people.set_disabled(id, false))
    expect admin.send(Server.roster.list()).is_empty()
    admin.send(Server.people.set_role(id, :actor))
    expect admin.send(Server.roster.list()).size == 1
  })
}

test "someone who was to be a director, and is invited again as an actor, can be cast" {
  play(() => {
    admin = signed_in("admin")
    admin.send(Server.people.invite("Mona", "mona@example.com", :actor))
    admin.send(Server.people.set_role(id_of(admin, "Mona"), :director))
    wait(1m)  // The first link arrives.
    save_a_profile(invited("Mona", :actor).0)
    expect admin.send(Server.roster.list()).map(it => it.name) == ["Mona"]
  })
}

fn save_a_profile(client: TestClient) {
  profile = Profile { gender: :woman, ages: ages(28, 45) }
  _ = client.send(Server.profiles.save(Edit.of(none, some(profile))))
}
