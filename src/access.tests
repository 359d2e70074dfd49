import calls { Edit, Seen }
import time
import server/access_test { Customer }
import server/scenarios { TestClient, anonymous }
import server/two_worlds
import ../share/family { Family }
import ./account { joined, signed_in }
import ./answering { reply }
import ./castings { ages, iftar, mother }
import ./free_days { march }
import ./offering { Proposal, line_up }
import ./photos { picture }
import ./picking { Agency }
import ./profiles
import ./main { play }
import ./people { id_of, invited }
import ./board

// This fails if a user can see or change what's another's, or use what's only for directors. It
// finds each export by itself.
test "each route keeps users apart" with scenarios {
  set_time_limit(5m)
  access_test.run(play, set_up_users, [
    :shared("/_calls/account/join"),
    :shared("/_calls/reset/*"),
  ])
}

// The test above lets a `:shared` route send anything. This one plays a scene twice, changing only
// a secret, and fails if any route then sends an outsider something different.
test "only directors can tell what an actor's email address is" with scenarios {
  set_time_limit(5m)
  two_worlds.run(play, worlds => {
    (admin, (bo, _)) = (signed_in("admin"), invited("bo"))
    _ = worlds.secretly_either(
      owner: admin,
      outsiders: [bo, anonymous()],
      () => admin.post_call(Server.people.invite("Ann", "ann@example.com", :actor)),
      () => admin.post_call(Server.people.invite("Ann", "amy@example.com", :actor)),
    )
  })
}

// List what a lower role may use after `except`, so that a route that's added later is refused too.
const only_for_admins = """
  /_calls/people/* except /_calls/people/list /_calls/people/invite /_calls/people/withdraw
  /_calls/people/set_disabled
  """

// This is called for each of two users, on one server. If the test can't make an export work, it
// prints a line to add here, and a release waits for that.
fn set_up_users(name: Str) -> Customer {
  (user, signed_out, admin) = (joined(name), joined("old-{name}"), signed_in("admin"))
  expect signed_out.post("/_calls/sign_out", "").status() == 204
  ((clerk, _), (leaver, leaver_id)) =
    (invited("clerk-{name}", :director), invited("left-{name}", :director))
  offer_a_part(clerk, user, name)
  Customer {
    people: [user],
    staff: [copy admin, copy clerk],  // They may see every user's data.
    staff_only: [
      "/_calls/board/*", "/_calls/castings/*", "/_calls/offering/*", "/_calls/overview/*",
      "/_calls/picking/*", "/_calls/people/*", "/_calls/roster/*",
    ],
    refused: [(signed_out, "/_calls/account/me"), (clerk, only_for_admins)],
    leavers: [(leaver, admin.new_call(Server.people.set_disabled(leaver_id, true)))],
  }
}

// Gives the test a profile, a casting and an offer to try its requests on.
fn offer_a_part(clerk: TestClient, user: TestClient, name: Str) {
  profile = Profile {
    gender: :woman,
    ages: ages(38, 45),
    phone: "{name}'s phone",
    about: "{name} sings",
  }

  _ = user.send(Server.profiles.save(Edit.of(none, some(profile))))
  user.send(Server.photos.replace(picture()))
  user.send(Server.free_days.set([march(8), march(9)], true))

  var brief = iftar("{name}'s iftar")
  brief.shoot.call_time = time.TimeOfDay.of(7, 30, 0)
  brief.family = Family { parts: [copy brief.family.parts[1]], gaps: [] }
  id = clerk.send(Server.castings.create(brief))
  _ = clerk.send(Server.castings.update(id, Edit.of(brief, brief)))
  clerk.send(Server.picking.pick(id, mother, id_of(clerk, name)))
  clerk.send(Server.picking.choose_day(id, march(9)))
  proposal = clerk.send(Server.board.get(id, none)).proposal else panic("she's free")
  clerk.send(Server.offering.send(id, Seen.of(proposal)))
}

// ## Actors never see who else was considered

test "an actor can't tell that she was penciled in, or that anyone else was" with scenarios {
  set_time_limit(5m)
  two_worlds.run(play, worlds => {
    agency = Agency()
    picking = Server.picking.pick(agency.id, mother, agency.id_of("Laila"))
    _ = worlds.secretly(
      owner: agency.dina,
      outsiders: [agency.actor("Laila"), agency.actor("Mona")],
      () => agency.dina.post_call(picking),
    )
  })
}

test "an actor can't tell that her part was offered to someone else first" with scenarios {
  set_time_limit(5m)
  two_worlds.run(play, worlds => {
    agency = Agency()
    (proposed, laila) = (line_up(agency), agency.id_of("Laila"))
    _ = worlds.secretly(owner: agency.dina, outsiders: [agency.actor("Mona")], () => {
      agency.dina.send(Server.picking.pick(agency.id, mother, laila))
      agency.dina.send(Server.offering.send(agency.id, Seen.of(agency.board().proposal else never)))
      reply(agency, "Laila", :decline)
      withdrawing = Seen.of(agency.board().seats.filter_map(seat => seat.offer))
      agency.dina.post_call(Server.offering.withdraw(agency.id, withdrawing))
    })

    agency.pick(mother, "Mona")
    agency.dina.send(Server.offering.send(agency.id, Seen.of(proposed)))
    reply(agency, "Mona", :accept)
    expect_refused_as_director(agency.actor("Mona"), agency.id, proposed)
  })
}

// The test can't make up arguments for these, so they're sent by hand.
fn expect_refused_as_director(actor: TestClient, id: Str, proposed: Proposal) {
  replies = [
    actor.post_call(Server.castings.update(id, Edit.of(iftar(), iftar("Mine")))),
    actor.post_call(Server.castings.delete(id, Seen.of(iftar()))),
    actor.post_call(Server.offering.send(id, Seen.of(proposed))),
    actor.post_call(Server.offering.withdraw(id, Seen.of([]))),
  ]

  expect replies.all(it => it.status() == 403)
}
