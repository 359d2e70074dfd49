import calls { Edit, Seen }
import server/access_test { Customer }
import server/scenarios { TestClient, anonymous, checkpoint, wait }
import server/two_worlds
import ../share/family { Family }
import ./answering { Answer }
import ./board
import ./castings
import ./free_days
import ./main { play }
import ./moving { Plan }
import ./offer { Status }
import ./offering { Proposal }
import ./people
import ./picking
import ./profiles
import ./questions { Poll }
import ./helpers/agency { Agency }
import ./helpers/mailbox { mail_for, moved_without_mona, whole_mail_to }
import ./helpers/samples { ages, iftar, march, mother, picture }
import ./helpers/scenes { nothing_picked, offered, shoot_on_the_ninth, with_understudies }
import ./helpers/users { director, id_of, invited, joined, signed_in }

// This fails if a user can see or change what's another's, or use what's only for directors. It
// finds each export by itself.
test "each route keeps users apart" with scenarios {
  set_time_limit(5m)
  access_test.run(play, set_up_users, [
    :shared("/_calls/account/join"),
    :shared("/_calls/reset/*"),
  ])
}

// The test above lets a `:shared` route send anything. This one plays a scene twice, changing only
// a secret, and fails if any route then sends an outsider something different.
test "only directors can tell what an actor's email address is" with scenarios {
  set_time_limit(5m)
  two_worlds.run(play, worlds => {
    (admin, (bo, _)) = (signed_in("admin"), invited("bo"))
    _ = worlds.secretly_either(
      owner: admin,
      outsiders: [bo, anonymous()],
      () => admin.post_call(Server.people.invite("Ann", "ann@example.com", :actor)),
      () => admin.post_call(Server.people.invite("Ann", "amy@example.com", :actor)),
    )
  })
}

// List what a lower role may use after `except`, so that a route that's added later is refused too.
const only_for_admins = """
  /_calls/people/* except /_calls/people/list /_calls/people/invite /_calls/people/withdraw
  /_calls/people/set_disabled /_calls/people/offers_at_stake
  """

// This is called for each of two users, on one server. If the test can't make an export work, it
// prints a line to add here, and a release waits for that.
fn set_up_users(name: Str) -> Customer {
  (user, signed_out, admin) = (joined(name), joined("old-{name}"), signed_in("admin"))
  expect signed_out.post("/_calls/sign_out", "").status() == 204
  ((clerk, _), (leaver, leaver_id)) =
    (invited("clerk-{name}", :director), invited("left-{name}", :director))
  offer_a_part(clerk, user, name)
  Customer {
    people: [user],
    staff: [copy admin, copy clerk],  // They may see every user's data.
    staff_only: [
      "/_calls/board/*", "/_calls/castings/*", "/_calls/moving/*", "/_calls/offering/*",
      "/_calls/overview/*", "/_calls/picking/*", "/_calls/people/*", "/_calls/questions/*",
      "/_calls/roster/*",
    ],
    refused: [(signed_out, "/_calls/account/me"), (clerk, only_for_admins)],
    leavers: [(leaver, admin.new_call(Server.people.set_disabled(leaver_id, true)))],
  }
}

// Gives the test a profile, a casting, a move, an offer and a question to try its requests on.
fn offer_a_part(clerk: TestClient, user: TestClient, name: Str) {
  profile = Profile {
    gender: :woman,
    ages: ages(38, 45),
    phone: "{name}'s phone",
    about: "{name} sings",
  }

  _ = user.send(Server.profiles.save(Edit.of(none, some(profile))))
  user.send(Server.photos.replace(picture()))
  user.send(Server.free_days.set([march(8), march(9)], true))
  user.send(Server.free_days.set([march(20)], false))

  var brief = iftar("{name}'s iftar")
  brief.shoot.call_time = time.TimeOfDay.of(7, 30, 0)
  brief.family = Family { parts: [copy brief.family.parts[1]], gaps: [] }
  id = clerk.send(Server.castings.create(brief))
  _ = clerk.send(Server.castings.update(id, Edit.of(brief, brief)))
  clerk.send(Server.picking.pick(id, mother, id_of(clerk, name)))
  clerk.send(Server.picking.choose_day(id, march(9)))
  proposal = clerk.send(Server.board.get(id, none)).proposal else panic("she's free")
  clerk.send(Server.offering.send(id, Seen.of(proposal)))

  clerk.send(Server.questions.ask(id, march(8)))
  question = user.send(Server.answering.mine())[0].question else panic("she's been asked")
  user.send(Server.answering.answer_question(Seen.of(question.asked), :yes))
  plan = clerk.send(Server.moving.preview(id, [], none))?.plan else panic("she's coming")
  clerk.send(Server.moving.move(id, Seen.of(plan)))
  clerk.send(Server.questions.ask(id, march(9)))
}

// "each route keeps users apart" can't try this, since its set-up goes on to use the offers.
test "a director can't send another's offers" with scenarios {
  play(() => {
    agency = nothing_picked()
    sending = Server.offering.send(agency.id, Seen.of(agency.line_up()))
    expect director("Tarek").send(sending) fails e and e.kind is :not_found
  })
}

test "a director can tell that an actor's day is taken, but not by which casting" with scenarios {
  set_time_limit(5m)
  two_worlds.run(play, worlds => {
    (agency, tarek) = (nothing_picked(), director("Tarek"))
    suhoor = agency.another_casting(agency.director, iftar("Suhoor"))
    _ = agency.another_casting(tarek, iftar()).line_up()
    sendings = [agency, suhoor].map(it => Server.offering.send(it.id, Seen.of(it.line_up())))
    _ = worlds.secretly_either(
      owner: agency.director,
      outsiders: [tarek],
      () => agency.director.post_call(sendings[0]),
      () => agency.director.post_call(sendings[1]),
    )
  })
}

// ## Actors never see who else was considered

test "an actor can't tell that she was penciled in, or that anyone else was" with scenarios {
  set_time_limit(5m)
  two_worlds.run(play, worlds => {
    agency = nothing_picked()
    picking = Server.picking.pick(agency.id, mother, agency.id_of("Laila"))
    since = checkpoint()
    _ = worlds.secretly(
      owner: agency.director,
      outsiders: [agency.actor("Laila"), agency.actor("Mona")],
      () => agency.director.post_call(picking),
    )

    expect whole_mail_to("laila", since).is_empty() and whole_mail_to("mona", since).is_empty()
  })
}

test "an actor can't tell that her part was offered to someone else first" with scenarios {
  set_time_limit(5m)
  two_worlds.run(play, worlds => {
    agency = nothing_picked()
    (proposed, laila) = (agency.line_up(), agency.id_of("Laila"))
    since = checkpoint()
    _ = worlds.secretly(owner: agency.director, outsiders: [agency.actor("Mona")], () => {
      agency.director.send(Server.picking.pick(agency.id, mother, laila))
      agency.send_offers()
      agency.answer_offer("Laila", :decline)
      withdrawing = Seen.of(agency.board().seats.filter_map(seat => seat.offer))
      agency.director.post_call(Server.offering.withdraw(agency.id, withdrawing))
    })

    agency.pick(mother, "Mona")
    agency.director.send(Server.offering.send(agency.id, Seen.of(proposed)))
    agency.answer_offer("Mona", :accept)
    expect_refused_as_director(agency.actor("Mona"), agency.id, proposed)
    expect whole_mail_to("mona", since) == [mail_for("mona", "You have an offer", mothers_offer)]
  })
}

test "an actor can't tell that her part went to someone else once it was no longer hers"
    with scenarios {
  set_time_limit(15m)
  ending = each(Status.declined, Status.pulled_out, Status.withdrawn)
  two_worlds.run(play, worlds => {
    since = checkpoint()
    agency = with_understudies(offered())
    end_monas_offer(agency, ending)
    for name in ["Samia", "Omar"] { agency.answer_offer(name, :accept) }
    _ = worlds.secretly(
      owner: agency.director,
      outsiders: [agency.actor("Mona"), agency.actor("Salma")],
      () => {
        agency.offer_the_mother("Nadia")
        agency.answer_offer("Nadia", :accept)
        agency.director.post_call(Server.board.get(agency.id, none))
      },
    )

    var mail: List<List<Text>> = [mail_for("mona", "You have an offer", mothers_offer)]
    if ending is :withdrawn {
      text = "The offer of Mother in First iftar, on Tue 9 Mar 2027, has been withdrawn. It no longer holds that day."
      mail.push(mail_for("mona", "An offer has been withdrawn", text))
    }

    expect whole_mail_to("mona", since) == mail and whole_mail_to("salma", since).is_empty()
  })
}

test "a replacement can't tell who had her part before her, or how many did" with scenarios {
  set_time_limit(5m)
  two_worlds.run(play, worlds => {
    since = checkpoint()
    agency = with_understudies(offered())
    for name in ["Samia", "Omar"] { agency.answer_offer(name, :accept) }
    agency.answer_offer("Mona", :decline)
    _ = worlds.secretly(
      owner: agency.director,
      outsiders: [agency.actor("Nadia"), agency.actor("Mona")],
      () => {
        agency.offer_the_mother("Salma")
        for answer in [Answer.accept, :pull_out] { agency.answer_offer("Salma", answer) }
        agency.director.post_call(Server.board.get(agency.id, none))
      },
    )

    agency.offer_the_mother("Nadia")
    agency.answer_offer("Nadia", :accept)
    expect whole_mail_to("nadia", since) == [
      mail_for("nadia", "You have an offer", mothers_offer),
      mail_for("nadia", "Your shoot is confirmed", "First iftar is confirmed for Tue 9 Mar 2027."),
    ]
  })
}

// ## Nor who else was asked about a move, or what they said

test "an actor can't tell what anyone else answered" with scenarios {
  set_time_limit(5m)
  two_worlds.run(play, worlds => {
    agency = shoot_on_the_ninth()
    agency.ask_about(10)
    agency.say("Samia", :yes)
    asked = agency.latest_offer("Mona").question?.asked else never
    wait(30s)
    (mona, since) = (agency.actor("Mona"), checkpoint())
    _ = worlds.secretly_either(
      owner: mona,
      outsiders: [agency.actor("Samia"), agency.actor("Nadia")],
      () => mona.post_call(Server.answering.answer_question(Seen.of(asked), :yes)),
      () => mona.post_call(Server.answering.answer_question(Seen.of(asked), :no)),
    )

    expect whole_mail_to("samia", since).is_empty() and whole_mail_to("nadia", since).is_empty()
  })
}

test "after a move, an actor can't tell whether the one who was replaced had answered"
    with scenarios {
  set_time_limit(5m)
  two_worlds.run(play, worlds => {
    agency = shoot_on_the_ninth()
    agency.ask_about(10)
    for name in ["Samia", "Omar"] { agency.say(name, :yes) }
    asked = agency.latest_offer("Mona").question?.asked else never
    wait(30s)
    (mona, since) = (agency.actor("Mona"), checkpoint())
    _ = worlds.secretly(
      owner: agency.director,
      outsiders: [agency.actor("Samia"), agency.actor("Nadia")],
      () => mona.post_call(Server.answering.answer_question(Seen.of(asked), :no)),
    )

    agency.move_with([(mother, "Nadia")])
    text = "You're offered the part of Mother in First iftar, on Wed 10 Mar 2027. You'd play 43. The fee is EGP 7,500."
    expect whole_mail_to("nadia", since) == [mail_for("nadia", "You have an offer", text)]
    expect whole_mail_to("samia", since) == moved_without_mona("samia")
  })
}

fn end_monas_offer(agency: Agency, ending: Status) {
  if ending is :declined { return agency.answer_offer("Mona", :decline) }
  agency.answer_offer("Mona", :accept)
  if ending is :pulled_out { return agency.answer_offer("Mona", :pull_out) }
  agency.withdraw_part(mother)
}

const mothers_offer = "You're offered the part of Mother in First iftar, on Tue 9 Mar 2027. You'd play 42. The fee is EGP 7,500."

// The test can't make up arguments for these, so they're sent by hand.
fn expect_refused_as_director(actor: TestClient, id: Str, proposed: Proposal) {
  replies = [
    actor.post_call(Server.castings.update(id, Edit.of(iftar(), iftar("Mine")))),
    actor.post_call(Server.castings.delete(id, Seen.of(iftar()))),
    actor.post_call(Server.offering.send(id, Seen.of(proposed))),
    actor.post_call(Server.offering.withdraw(id, Seen.of([]))),
    actor.post_call(Server.questions.ask(id, march(8))),
    actor.post_call(Server.questions.cancel(id, Seen.of(march(8)))),
    actor.post_call(Server.moving.move(id, Seen.of(Plan {
      poll: Poll { day: march(8), responses: [] },
      offers: [],
    }))),
  ]

  expect replies.all(it => it.status() == 403)
}
