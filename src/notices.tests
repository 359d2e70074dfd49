import server/scenarios { checkpoint, set_peer, wait }
import ../share/family { Part }
import ./main { play }
import ./offering { SentOffer }
import ./people
import ./picking
import ./helpers/agency { Agency }
import ./helpers/mailbox { mail_for, mail_to, no_longer_confirmed, subjects_for, whole_mail_to }
import ./helpers/samples { mother }
import ./helpers/scenes { all_accepted, nothing_picked, offered }
import ./helpers/users { id_of, signed_in }

with scenarios

test "actors are mailed their own offers, and nothing while they're only penciled in" {
  play(() => {
    agency = nothing_picked()
    since = checkpoint()
    _ = agency.line_up()
    expect mail_to("mona", since) == ""
    agency.send_offers()
    expect mail_to("mona", since)
      == "You're offered the part of Mother in First iftar, on Tue 9 Mar 2027. You'd play 42. The fee is EGP 7,500."
    expect mail_to("laila", since) == ""
  })
}

test "everyone is told when the last actor accepts, and when one pulls out" {
  play(() => {
    agency = offered()
    wait(30s)
    var since = checkpoint()
    for name in ["Samia", "Mona", "Omar"] { agency.answer_offer(name, :accept) }
    for name in ["samia", "mona", "omar", "dina"] {
      expect mail_to(name, since) == "First iftar is confirmed for Tue 9 Mar 2027."
    }

    since = checkpoint()
    agency.answer_offer("Omar", :pull_out)
    expect mail_to("dina", since)
      == "Omar has pulled out of the part of Son in First iftar, on Tue 9 Mar 2027."
    expect mail_to("mona", since) == no_longer_confirmed
  })
}

test "actors are told of new details and of a withdrawal, but not of an edit that they can't see" {
  play(() => {
    agency = offered()
    wait(30s)
    var since = checkpoint()
    agency.edit_brief(it => { it.family.gaps[0].most = 26 })
    agency.edit_brief(it => { it.shoot.location = "Aswan" })
    expect mail_to("mona", since).starts_with("There are new details for Mother")

    since = checkpoint()
    agency.withdraw_all()
    expect mail_to("mona", since).ends_with("has been withdrawn. It no longer holds that day.")
  })
}

test "a director who has become an actor isn't told who declined" {
  play(() => {
    (agency, admin) = (offered(), signed_in("admin"))
    admin.send(Server.people.set_role(id_of(admin, "dina"), :actor))
    since = checkpoint()
    agency.answer_offer("Mona", :decline)
    expect mail_to("dina", since) == ""
  })
}

// ## A shoot that's no longer confirmed

fn add_an_uncle(agency: Agency) {
  agency.edit_brief(it => it.family.parts.push(Part {
    ..it.family.parts[2],
    id: 40,
    name: "Uncle",
  }))
}

fn cut_the_uncle(agency: Agency) {
  agency.edit_brief(it => it.family.parts.retain(part => part.name != "Uncle"))
}

test "the rest of the cast are told once when someone pulls out, and not who it was" {
  play(() => {
    (agency, since) = (all_accepted(), checkpoint())
    agency.answer_offer("Mona", :pull_out)
    for name in ["samia", "omar"] {
      expect whole_mail_to(name, since)
        == [mail_for(name, "Your shoot is no longer confirmed", no_longer_confirmed)]
    }

    expect subjects_for("mona", since).is_empty()
    expect subjects_for("dina", since) == ["A part is open again"]
    agency.answer_offer("Omar", :pull_out)
    expect mail_to("samia", since) == no_longer_confirmed
  })
}

test "the cast are told when a part is added and when it's cut, and then only of their withdrawal" {
  play(() => {
    (agency, cast) = (all_accepted(), ["samia", "mona", "omar"])
    var since = checkpoint()
    add_an_uncle(agency)
    for name in cast { expect mail_to(name, since) == no_longer_confirmed }
    since = checkpoint()
    cut_the_uncle(agency)
    for name in cast {
      expect mail_to(name, since) == "First iftar is confirmed for Tue 9 Mar 2027."
    }

    since = checkpoint()
    agency.withdraw_all()
    wait(30s)
    for name in cast {
      expect subjects_for(name, since) == ["An offer has been withdrawn"]
    }
  })
}

test "an actor isn't told that a shoot is no longer confirmed once it's confirmed again" {
  play(() => {
    (agency, since) = (all_accepted(), checkpoint())
    set_peer("smtp", :down)
    agency.answer_offer("Mona", :pull_out)
    wait(each(1s, 20m))
    agency.offer_the_mother("Nadia")
    agency.answer_offer("Nadia", :accept)
    set_peer("smtp", :ok)
    wait(30m)
    expect subjects_for("samia", since) == ["Your shoot is confirmed"]
  })
}

test "a confirmation that's held up is dropped once a part has been added" {
  play(() => {
    agency = offered()
    wait(30s)
    since = checkpoint()
    set_peer("smtp", :down)
    for name in ["Samia", "Mona", "Omar"] { agency.answer_offer(name, :accept) }
    add_an_uncle(agency)
    wait(20m)
    set_peer("smtp", :ok)
    wait(30m)
    expect subjects_for("samia", since) == ["Your shoot is no longer confirmed"]
    expect subjects_for("dina", since).is_empty()
  })
}

// ## Nobody is left believing in a shoot that isn't confirmed

type Turn =
  | add_or_cut_uncle
  | mother_pulls_out
  | mother_is_promoted
  | withdraw_mother
  | withdraw_everyone
  | recast

// With the relay down, no mail gets through until after the last turn.
test "after any three turns, the cast have been told just once that a shoot isn't confirmed" {
  set_time_limit(5m)
  turns = List.filled_by(3, _ => Turn.all[each(0..Turn.all.size)])
  is_relay_down = each(false, true)
  play(() => {
    (outset, agency) = (checkpoint(), all_accepted())
    if is_relay_down { set_peer("smtp", :down, optional: true) }

    // `owed` has the offers whose actors should be told, when mail next gets through.
    var since = checkpoint(), owed = List<SentOffer>()
    for i, turn in turns {
      was_confirmed = is_confirmed(agency)
      take_turn(agency, turn)
      (held, is_still_on) = (agency.sent(), is_confirmed(agency))
      owed = held.filter(it => not is_still_on and (was_confirmed or owed.has(it)))
      if is_relay_down and i < turns.size - 1 { continue }

      set_peer("smtp", :ok, optional: true)
      wait(if is_relay_down { 5m } else { 30s })
      for name, _ in agency.actors {
        expect subjects_for(name.lower_ascii(), since)
            .count(it => it == "Your shoot is no longer confirmed")
          == owed.count(it => it.actor_name == name)
      }

      for it in held {
        last_heard = subjects_for(it.actor_name.lower_ascii(), outset).last()
        expect (last_heard == "Your shoot is confirmed") == is_still_on
      }

      since = checkpoint()
      owed.clear()
    }
  })
}

fn is_confirmed(agency: Agency) -> Bool {
  agency.board().seats.all(seat => seat.offer?.status == :accepted)
}

// A turn that can't be taken is skipped.
fn take_turn(agency: Agency, turn: Turn) {
  seats = agency.board().seats
  match turn {
    :add_or_cut_uncle => if seats.get(3) is some(uncle) {
      if uncle.offer is none { cut_the_uncle(agency) }
    } else {
      add_an_uncle(agency)
    }
    :mother_pulls_out => if seats[1].offer is some(hers) {
      agency.answer_offer(hers.actor_name, :pull_out)
    }
    :mother_is_promoted => if seats[1].offer is some(hers) {
      signed_in("admin").send(Server.people.set_role(hers.actor_id, :director))
    }
    :withdraw_mother => if seats[1].offer is not none { agency.withdraw_part(mother) }
    :withdraw_everyone => agency.withdraw_all()
    :recast => {
      _ = agency.director.post_call(Server.picking.fill_the_rest(agency.id))
      proposed = agency.board().proposal else return
      agency.send_offers()
      for it in proposed.offers { agency.answer_offer(it.actor_name, :accept) }
    }
  }
}
