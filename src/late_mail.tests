import random
import server/scenarios { Checkpoint, PeerResponse, checkpoint, set_peer, wait }
import ../share/days
import ./free_days
import ./main { play }
import ./people
import ./picking
import ./helpers/agency { Agency }
import ./helpers/mailbox { bring_the_relay_back, mail_for, subjects_for, whole_mail_to }
import ./helpers/samples { march }
import ./helpers/scenes { offered, shoot_on_the_ninth }
import ./helpers/users { disable, signed_in }

with scenarios

test "an actor who has been offered a part again isn't then told that it's withdrawn" {
  play(() => {
    agency = offered()
    wait(1m)
    since = checkpoint()
    set_peer("smtp", :down)
    agency.withdraw_all()
    wait(20m)
    agency.send_offers()
    set_peer("smtp", :ok)
    wait(30m)
    expect subjects_for("mona", since).last() == "You have an offer"
  })
}

type Step = withdraw_or_offer | everyone_accepts | omar_pulls_out | new_location

// The relay is down or slow during any two steps, and has just recovered at the third.
test "however mail is held up, the last that anyone hears agrees with how things stand" {
  set_time_limit(2m)
  steps = List.filled_by(3, _ => Step.all[each(0..Step.all.size)])
  (trouble, pause) = each((PeerResponse.down, 20m), (PeerResponse.slow(8s), 1s))
  play(() => {
    (since, agency) = (checkpoint(), offered())
    set_peer("smtp", trouble, optional: true)
    for step in steps[..2] {
      take_step(agency, step)
      wait(pause)
    }

    set_peer("smtp", :ok, optional: true)
    take_step(agency, steps[2])
    wait(1h)

    (hers, subjects) = (agency.latest_offer("Mona"), subjects_for("mona", since))
    is_withdrawn = hers.details.status is :withdrawn
    expect (subjects.last() == "An offer has been withdrawn") == is_withdrawn
    news = subjects.filter(it => it != "A shoot's details have changed")
    if hers.details.status is :waiting { expect news.last() == "You have an offer" }
    if hers.is_confirmed { expect news.has("Your shoot is confirmed") }

    to_dina = subjects_for("dina", since).last()
    if hers.is_confirmed { expect to_dina == "Your shoot is confirmed" }
    if agency.latest_offer("Omar").details.status is :pulled_out {
      expect to_dina == "A part is open again"
    }
  })
}

// A step that can't be taken is skipped.
fn take_step(agency: Agency, step: Step) {
  before = agency.statuses()
  match step {
    :withdraw_or_offer => if agency.board().proposal is none {
      agency.withdraw_all()
    } else {
      agency.send_offers()
    }
    :everyone_accepts => for part, name in ["Samia", "Mona", "Omar"] {
      if before[part] == "waiting" { agency.answer_offer(name, :accept) }
    }
    :omar_pulls_out => if before[2] == "accepted" { agency.answer_offer("Omar", :pull_out) }
    :new_location => agency.edit_brief(it => { it.shoot.location += "!" })
  }
}

// ## Nobody is left believing that a day is held

fn day_let_go(name: Str, day: Str) -> List<Text> {
  mail_for(name, "A day is no longer held", "{day} is no longer held for your part in First iftar.")
}

fn withdrawal(name: Str, part: Str, day: Str) -> List<Text> {
  text =
    "The offer of {part} in First iftar, on {day}, has been withdrawn. It no longer holds that day."
  mail_for(name, "An offer has been withdrawn", text)
}

// The cast has had the question, and the relay has been down since just before the move.
fn moved_to_the_eighth_unheard(after: Duration = 30s) -> (Agency, Checkpoint) {
  agency = shoot_on_the_ninth()
  agency.all_say_yes(8)
  wait(after)
  since = checkpoint()
  set_peer("smtp", :down)
  agency.move_with()
  (agency, since)
}

test "if news of a move is held up until the offers are withdrawn, the cast hear of both days" {
  play(() => {
    (agency, since) = moved_to_the_eighth_unheard()
    agency.withdraw_all()
    bring_the_relay_back(after: 10m)
    for (name, part) in [("samia", "Grandmother"), ("mona", "Mother"), ("omar", "Son")] {
      expect whole_mail_to(name, since)
        == [day_let_go(name, "Tue 9 Mar 2027"), withdrawal(name, part, "Mon 8 Mar 2027")]
    }
  })
}

test "an actor who is disabled before she hears of a move is told that her old day is off" {
  play(() => {
    (agency, since) = moved_to_the_eighth_unheard(after: 7 * 24h)

    // Once the 8th has passed, there's no offer to withdraw.
    is_too_late = each(false, true)
    if is_too_late { wait(14h) }
    disable(signed_in("admin"), "Mona")
    bring_the_relay_back(after: 10m)
    var due: List<List<Text>> = [day_let_go("mona", "Tue 9 Mar 2027")]
    if not is_too_late { due.push(withdrawal("mona", "Mother", "Mon 8 Mar 2027")) }
    expect whole_mail_to("mona", since) == due
  })
}

test "if a shoot moves twice while mail is held up, the cast hear of each day that it has left" {
  play(() => {
    (agency, since) = moved_to_the_eighth_unheard()
    agency.all_say_yes(12)
    agency.move_with()
    is_withdrawn = each(true, false)
    if is_withdrawn { agency.withdraw_all() }
    bring_the_relay_back(after: 10m)

    hers = whole_mail_to("mona", since)
    expect hers[0] == day_let_go("mona", "Tue 9 Mar 2027")
    if is_withdrawn {
      expect hers[1..]
        == [day_let_go("mona", "Mon 8 Mar 2027"), withdrawal("mona", "Mother", "Fri 12 Mar 2027")]
    } else {
      expect hers.size == 2 and hers[1].any(it => it.contains("from Mon 8 Mar 2027 to Fri 12 Mar"))
    }
  })
}

fn news_of_a_move(name: Str, from: Str, to: Str, ending: Str) -> List<Text> {
  text = "First iftar has moved from {from} to {to}. Your part, playing age and fee are the same, and the old day is no longer held. Check the place and the call time on your new offer. {ending}"
  mail_for(name, "Your shoot has moved", text)
}

test "if a shoot moves and moves back while mail is held up, the cast hear only of the second move" {
  play(() => {
    (agency, since) = moved_to_the_eighth_unheard()
    agency.all_say_yes(9)
    agency.move_with()
    bring_the_relay_back(after: 10m)
    ending = "The shoot is confirmed for the new day."
    expect whole_mail_to("mona", since)
      == [news_of_a_move("mona", "Mon 8 Mar 2027", "Tue 9 Mar 2027", ending)]
  })
}

test "if an actor pulls out before news of a move gets through, only the rest hear of the new day" {
  play(() => {
    (agency, since) = moved_to_the_eighth_unheard()
    agency.answer_offer("Mona", :pull_out)
    bring_the_relay_back(after: 10m)
    expect whole_mail_to("mona", since) == [day_let_go("mona", "Tue 9 Mar 2027")]

    ending = "You've accepted the new day, but the shoot isn't confirmed yet."
    expect whole_mail_to("samia", since) == [
      news_of_a_move("samia", "Tue 9 Mar 2027", "Mon 8 Mar 2027", ending),
      mail_for(
        "samia",
        "Your shoot is no longer confirmed",
        "First iftar is no longer confirmed for Mon 8 Mar 2027. Your own offer stands, and still holds that day.",
      ),
    ]
  })
}

test "an actor who has been offered her old day again isn't told that it's no longer held" {
  play(() => {
    (agency, since) = moved_to_the_eighth_unheard()
    agency.withdraw_all()
    agency.offer_the_trio(9)
    bring_the_relay_back(after: 10m)
    expect subjects_for("mona", since) == ["An offer has been withdrawn", "You have an offer"]
  })
}

test "news of a move that an earlier release queued is sent even if its offer has ended" {
  premise = Premise.has_moved("iftar", ("mona", 2), march(8))
  queued = Notice {
    user_id: "mona",
    subject: "Your shoot has moved",
    text: "It has moved.",
    premise,
  }

  mona = Recipient { is_disabled: each(false, true), is_director: false }
  expect as_it_stands(queued, mona, State {}, march(1))?.text
    == "It has moved. Since then, that offer has ended too."
}

test "with the relay up, a move and then a withdrawal are one mail each" {
  play(() => {
    agency = shoot_on_the_ninth()
    agency.all_say_yes(8)
    wait(30s)
    since = checkpoint()
    agency.move_with()
    wait(1m)
    agency.withdraw_all()
    text = "First iftar has moved from Tue 9 Mar 2027 to Mon 8 Mar 2027. Your part, playing age and fee are the same, and the old day is no longer held. Check the place and the call time on your new offer. The shoot is confirmed for the new day."
    expect whole_mail_to("mona", since) == [
      mail_for("mona", "Your shoot has moved", text),
      withdrawal("mona", "Mother", "Mon 8 Mar 2027"),
    ]
  })
}

const shooting_days: List<time.Day> = [8, 9, 12]

// The days that someone would keep for the shoot, going by all their mail. A mail that names a day
// is taken to hold it, unless it lets that day go or is only about whether to move to it.
fn days_believed(name: Str, since: Checkpoint) -> List<Date> {
  mails = since.outgoing_calls("MAIL {name.lower_ascii()}@example.com")
  shooting_days.map(march).filter(date => {
    day = days.long(date)
    last = mails.last_where(mail => {
      mail.body.contains(day)
        and not ["to {day}?", "isn't moving to {day}"].any(words => mail.body.contains(words))
    }) else return false

    not ["{day}, has been withdrawn", "has moved from {day}", "{day} is no longer held"].any(
      words => last.body.contains(words)
    )
  })
}

type Event =
  | moves
  | is_recast
  | all_are_withdrawn
  | one_is_withdrawn
  | one_answers
  | one_is_disabled

// `given_up` has the days that actors have let go themselves, and so need no mail about.
data Story { rng: random.Rng, agency: Agency, given_up: List<(Text, Date)> = [] }

// An event that can't happen is skipped.
fn Story.go_on(edit self, event: Event) {
  (agency, day) = (copy @agency, @rng.choice(shooting_days) else never)
  if event is :is_recast { return recast(agency, day) }
  one = @rng.choice(agency.sent()) else return
  match event {
    :moves => if one.day != march(day) { move_if_whole(agency, day) }
    :all_are_withdrawn => agency.withdraw_all()
    :one_is_withdrawn => agency.withdraw_part(one.part_id)
    :one_answers => if one.status is :waiting {
      agency.answer_offer(one.actor_name, :accept)
    } else {
      agency.answer_offer(one.actor_name, :pull_out)
      @given_up.push((one.actor_name, one.day))
    }
    else => agency.director.send(Server.people.set_disabled(one.actor_id, true))
  }
}

fn recast(agency: Agency, day: time.Day) {
  _ = agency.director.post_call(Server.picking.choose_day(agency.id, march(day)))
  _ = agency.director.post_call(Server.picking.fill_the_rest(agency.id))
  if agency.board().proposal is not none { agency.send_offers() }
}

fn move_if_whole(agency: Agency, day: time.Day) {
  agency.ask_about(day)
  for it in agency.sent() { agency.say(it.actor_name, :yes) }
  if agency.preview().plan is none { agency.call_off() } else { agency.move_with() }
}

test "once mail has got through, it has left each actor with just the day that they hold" (
  seed: u64,
) {
  set_time_limit(2m)
  play(() => {
    outset = checkpoint()
    var story = Story { rng: random.new(seed), agency: shoot_on_the_ninth() }
    for _, actor in story.agency.actors {
      actor.send(Server.free_days.set(shooting_days.map(march), true))
    }

    for _ in 0..4 {
      trouble =
        story.rng.choice([PeerResponse.down, :down, :status(451), :slow(8s), :ok]) else never
      set_peer("smtp", trouble, optional: true)
      story.go_on(:is_recast)
      for _ in 0..=story.rng.below(4) {
        story.go_on(
          if story.rng.below(3) == 0 { :moves } else { story.rng.choice(Event.all) else never }
        )
        wait(story.rng.choice([1s, 12m]) else never)
      }

      bring_the_relay_back()
      cast = story.agency.sent()
      story.given_up.retain(
        ((name, day)) => not cast.any(it => it.actor_name == name and it.day == day)
      )
      for name, _ in story.agency.actors {
        expect days_believed(name, outset).filter(day => not story.given_up.has((name, day)))
          == cast.filter(it => it.actor_name == name).map(it => it.day)
      }
    }
  })
}
