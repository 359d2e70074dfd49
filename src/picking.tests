import server/scenarios { wait }
import ../share/profile { Profile }
import ./free_days
import ./main { play }
import ./helpers/samples { ages, grandmother, march, mother, son }
import ./helpers/scenes { nothing_picked }

with scenarios

test "each pick narrows the other parts and the days, and taking it back widens them" {
  play(() => {
    agency = nothing_picked()
    expect agency.board().possible_days == [march(8), march(9), march(10)]
    expect agency.candidates(mother) == ["Mona", "Hoda", "Laila"]

    expect agency.board().seats.map(seat => seat.candidate_count) == [2, 3, 2]

    agency.pick(grandmother, "Samia")
    expect agency.board().possible_days == [march(8), march(9)]
    expect agency.candidates(mother) == ["Mona", "Laila"] and agency.candidates(son) == ["Omar"]

    // Karim is free with Samia and Laila, and each gap has ages that fit it. But Laila would have
    // to be 46 at most for Samia, and 50 at least for him.
    expect agency.reasons(son) == ["Karim: No playing age fits the gaps"]

    agency.pick(mother, "Laila")
    expect agency.board().possible_days == [march(9)]
    agency.director.send(Server.picking.unpick(agency.id, grandmother))
    agency.director.send(Server.picking.unpick(agency.id, mother))
    expect agency.candidates(son) == ["Omar", "Karim"]
  })
}

test "the director is told why each actor is ruled out, and can't pick them" {
  play(() => {
    agency = nothing_picked()

    // Hoda can play 60, but no mother of 40 is free on her only day.
    expect agency.reasons(grandmother) == ["Hoda: Leaves nobody for another part"]
    agency.pick(son, "Omar")
    expect agency.reasons(grandmother)
      == ["Fatma: No playing age fits the gaps", "Hoda: No free day in common with the others"]
    expect agency.pick(grandmother, "Fatma") fails e
      and e.message == "Fatma can't take this part now. No playing age fits the gaps."
    expect agency.pick(mother, "Karim") fails e and e.message.ends_with("Doesn't suit this part.")

    agency.director.send(Server.picking.unpick(agency.id, son))
    agency.pick(mother, "Hoda")
    expect agency.pick(grandmother, "Hoda") fails e
      and e.message.ends_with("Already cast as Mother.")
  })
}

test "a chosen day narrows the candidates, until it has passed" {
  play(() => {
    agency = nothing_picked()
    expect agency.director.send(Server.picking.choose_day(agency.id, march(11))) fails e
      and e.message == "This family can't be completed on Thu 11 Mar."
    agency.director.send(Server.picking.choose_day(agency.id, march(8)))
    expect agency.candidates(mother) == ["Mona"]
    expect agency.reasons(mother).has("Laila: Not free on Mon 8 Mar")

    wait(8 * 24h)
    expect agency.board().chosen_day is none
    expect agency.board().possible_days == [march(9), march(10)]
  })
}

test "a pick who is no longer free is pointed out, and can be swapped" {
  play(() => {
    agency = nothing_picked()
    agency.pick(mother, "Laila")
    agency.actor("Laila").send(Server.free_days.set([march(9), march(10)], false))
    expect agency.board().possible_days.is_empty()
    expect agency.board().seats.map(seat => seat.trouble) == [none, "Not free in this period", none]
    expect agency.candidates(mother) == ["Mona", "Hoda"]
  })
}

test "picks whose ages stop fitting are pointed out, and the other picks aren't" {
  play(() => {
    agency = nothing_picked()
    for (part, name) in [(grandmother, "Samia"), (mother, "Mona"), (son, "Omar")] {
      agency.pick(part, name)
    }

    // In turn, she's too old for Samia, too young for any son, and too young for the part.
    gaps = some(Text("No playing age fits the gaps"))
    (age, troubles): (Int, List<Text?>) = each(
      (48, [gaps, gaps, none]),
      (39, [none, gaps, none]),
      (30, [none, "Doesn't suit this part", none]),
    )

    agency.set_profile("Mona", Profile { gender: :woman, ages: ages(age, age) })
    expect agency.board().seats.map(seat => seat.trouble) == troubles
  })
}

test "filling the rest keeps the picks, and as many days as it can" {
  play(() => {
    agency = nothing_picked()
    (picked, cast) = each(("Omar", "Samia Mona Omar"), ("Karim", "Fatma Hoda Karim"))
    agency.pick(son, picked)
    agency.director.send(Server.picking.fill_the_rest(agency.id))
    expect agency.board().seats.filter_map(seat => seat.actor?.name).join(" ") == cast
  })
}
