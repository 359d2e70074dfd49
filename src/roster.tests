import calls { Edit }
import test_tabs { css }
import server/scenarios { Checkpoint, TestClient, anonymous, checkpoint, wait }
import ../share/profile { Profile }
import ./main { play }
import ./people
import ./profiles
import ./reset
import ./roles { Role }
import ./helpers/samples { ages }
import ./helpers/users { actor, director, id_of, invited, joined, mailed_code, signed_in }

with scenarios

test "the roster has each actor's ages and the free days that are still to come" with test_tabs {
  play(() => {
    _ = (
      actor("Omar", :man, 20, 28, [2]),
      actor("Mona", :woman, 28, 45, [2, 8, 9]),
      joined("Nobody"),
    )
    wait(48h)
    tab = director("Dina").open_tab("/roster")
    expect tab.texts(css("tbody strong")) == ["Mona", "Omar"]
    expect tab.texts(css("tbody td:not(:first-child)")) == [
      "Woman", "28–45", "2", "Mon 8 Mar", "0100 555 0128", "Man", "20–28", "0", "None",
      "0100 555 0120",
    ]

    tab.type("Can play age", "28")
    expect tab.count(css("tbody strong")) == 2
    tab.type("Can play age", "29")
    expect tab.texts(css("tbody strong")) == ["Mona"]
  })
}

test "an actor is off the roster while they're disabled, or are a director" {
  play(() => {
    (admin, mona) = (signed_in("admin"), actor("Mona", :woman, 28, 45, [8]))
    expect mona.send(Server.roster.list()) fails e and e.kind is :forbidden

    id = id_of(admin, "Mona")
    admin.send(Server.people.set_disabled(id, true))
    expect admin.send(Server.roster.list()).is_empty()
    admin.send(Server.people.set_role(id, :director))
    admin.send(Server.people.set_disabled(id, false))
    expect admin.send(Server.roster.list()).is_empty()
    admin.send(Server.people.set_role(id, :actor))
    expect admin.send(Server.roster.list()).size == 1
  })
}

test "someone who was to be a director, and is invited again as an actor, can be cast" {
  play(() => {
    admin = signed_in("admin")
    admin.send(Server.people.invite("Mona", "mona@example.com", :actor))
    admin.send(Server.people.set_role(id_of(admin, "Mona"), :director))
    wait(1m)  // The first link arrives.
    save_a_profile(invited("Mona", :actor).0)
    expect admin.send(Server.roster.list()).map(it => it.name) == ["Mona"]
  })
}

fn save_a_profile(client: TestClient) {
  profile = Profile { gender: :woman, ages: ages(28, 45) }
  _ = client.send(Server.profiles.save(Edit.of(none, some(profile))))
}

// Everything that the People screen can do to an account.
type AccountChange = invite(Role) | set_role(Role) | set_disabled(Bool) | withdraw

const account_changes: List<AccountChange> = [
  :invite(:actor), :invite(:director), :set_disabled(true), :set_role(:director),
  :set_disabled(false), :set_role(:admin), :set_role(:actor), :withdraw,
]

// Any two changes are made before she can join, and then all of them.
test "the roster has just those whom the People screen shows as enabled actors" {
  set_time_limit(2m)
  early = List.filled_by(2, _ => account_changes[each(0..account_changes.size)])
  play(() => {
    (admin, since) = (signed_in("admin"), checkpoint())
    change_mona(admin, :invite(:actor))
    var has_profile = false
    for step, change in early + account_changes {
      change_mona(admin, change)
      if step > 0 and not has_profile { has_profile = mona_joins(admin, since) }
      is_castable = has_profile and monas_account(admin) is some(it) and is_enabled_actor(it)
      expect admin.send(Server.roster.list()).size == if is_castable { 1 } else { 0 }
    }
  })
}

fn monas_account(admin: TestClient) -> people.Person? {
  admin.send(Server.people.list()).first_where(it => it.name == "Mona")
}

fn is_enabled_actor(it: people.Person) -> Bool { it.role is :actor and not it.is_disabled }

// Some changes are refused, such as inviting someone who has joined.
fn change_mona(admin: TestClient, change: AccountChange) {
  id = monas_account(admin)?.id else "nobody"
  reply = match change {
    :invite(role) => admin.post_call(Server.people.invite("Mona", "mona@example.com", role))
    :set_role(role) => admin.post_call(Server.people.set_role(id, role))
    :set_disabled(is_disabled) => admin.post_call(Server.people.set_disabled(id, is_disabled))
    :withdraw => admin.post_call(Server.people.withdraw(id))
  }

  expect reply.status() < 500
  wait(1m)  // Any link arrives.
}

// She uses her latest link and fills in a profile. Returns false if she can't yet.
fn mona_joins(admin: TestClient, since: Checkpoint) -> Bool {
  if monas_account(admin).map(is_enabled_actor) != true { return false }
  choosing = Server.reset.set_password(mailed_code("Mona", since), "a-password")
  if anonymous().post_call(choosing).status() != 200 { return false }
  save_a_profile(signed_in("Mona"))
  true
}
