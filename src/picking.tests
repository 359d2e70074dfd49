import test_tabs { BrowserTab }
import server/scenarios { TestClient, wait }
import ../share/profile { Profile }
import ./answering { set_profile }
import ./board { Board }
import ./castings
import ./free_days
import ./main { play }
import ./roster
import ./helpers/samples { ages, grandmother, iftar, march, mother, son }
import ./helpers/users { actor, director }

with scenarios

// Dina is casting `iftar`, whose grandmother is 20 to 25 years older than its mother, who is 22 to
// 28 years older than its son. These are all the families that can be made:
//
//     Samia, Mona and Omar on the 8th or the 9th
//     Samia, Laila and Omar on the 9th
//     Fatma, Hoda and Karim on the 10th
pub data Agency { dina: TestClient, id: Text, actors: Map<Text, TestClient> }

pub fn Agency.new() -> Agency {
  var actors = Map<Text, TestClient>()
  actors["Samia"] = actor("Samia", :woman, 61, 66, [8, 9, 10])
  actors["Fatma"] = actor("Fatma", :woman, 76, 90, [8, 10, 11])
  actors["Mona"] = actor("Mona", :woman, 35, 44, [8, 9, 11, 20])
  actors["Laila"] = actor("Laila", :woman, 45, 49, [9, 10])
  actors["Hoda"] = actor("Hoda", :woman, 52, 60, [10])
  actors["Omar"] = actor("Omar", :man, 18, 22, [7, 8, 9])
  actors["Karim"] = actor("Karim", :man, 28, 36, [9, 10, 11])
  dina = director("Dina")
  Agency { dina, id: dina.send(Server.castings.create(iftar())), actors }
}

pub fn Agency.actor(self, name: Str) -> TestClient { @actors.get(name) else panic("no such actor") }

pub fn Agency.id_of(self, name: Str) -> Text {
  @dina.send(Server.roster.list()).first_where(it => it.name == name)?.id else panic("not listed")
}

pub fn Agency.pick(self, part_id: Int, name: Str) {
  @dina.send(Server.picking.pick(@id, part_id, @id_of(name)))
}

pub fn Agency.board(self, part_id: Int? = none) -> Board {
  @dina.send(Server.board.get(@id, part_id))
}

pub fn Agency.open_board(self) -> BrowserTab { @dina.open_tab("/castings/{@id}") }

pub fn Agency.candidates(self, part_id: Int) -> List<Text> {
  @board(part_id).candidates.map(it => it.card.name)
}

pub fn Agency.reasons(self, part_id: Int) -> List<Text> {
  @board(part_id).ruled_out.map(it => "{it.name}: {it.reason}")
}

test "each pick narrows the other parts and the days, and taking it back widens them" {
  play(() => {
    agency = Agency()
    expect agency.board().possible_days == [march(8), march(9), march(10)]
    expect agency.candidates(mother) == ["Mona", "Hoda", "Laila"]

    expect agency.board().seats.map(seat => seat.candidate_count) == [2, 3, 2]

    agency.pick(grandmother, "Samia")
    expect agency.board().possible_days == [march(8), march(9)]
    expect agency.candidates(mother) == ["Mona", "Laila"] and agency.candidates(son) == ["Omar"]

    // Karim is free with Samia and Laila, and each gap has ages that fit it. But Laila would have
    // to be 46 at most for Samia, and 50 at least for him.
    expect agency.reasons(son) == ["Karim: No playing age fits the gaps"]

    agency.pick(mother, "Laila")
    expect agency.board().possible_days == [march(9)]
    agency.dina.send(Server.picking.unpick(agency.id, grandmother))
    agency.dina.send(Server.picking.unpick(agency.id, mother))
    expect agency.candidates(son) == ["Omar", "Karim"]
  })
}

test "the director is told why each actor is ruled out, and can't pick them" {
  play(() => {
    agency = Agency()

    // Hoda can play 60, but no mother of 40 is free on her only day.
    expect agency.reasons(grandmother) == ["Hoda: Leaves nobody for another part"]
    agency.pick(son, "Omar")
    expect agency.reasons(grandmother)
      == ["Fatma: No playing age fits the gaps", "Hoda: No free day in common with the others"]
    expect agency.pick(grandmother, "Fatma") fails e
      and e.message == "Fatma can't take this part now. No playing age fits the gaps."
    expect agency.pick(mother, "Karim") fails e and e.message.ends_with("Doesn't suit this part.")

    agency.dina.send(Server.picking.unpick(agency.id, son))
    agency.pick(mother, "Hoda")
    expect agency.pick(grandmother, "Hoda") fails e
      and e.message.ends_with("Already cast as Mother.")
  })
}

test "a chosen day narrows the candidates, until it has passed" {
  play(() => {
    agency = Agency()
    expect agency.dina.send(Server.picking.choose_day(agency.id, march(11))) fails e
      and e.message == "This family can't be completed on Thu 11 Mar."
    agency.dina.send(Server.picking.choose_day(agency.id, march(8)))
    expect agency.candidates(mother) == ["Mona"]
    expect agency.reasons(mother).has("Laila: Not free on Mon 8 Mar")

    wait(8 * 24h)
    expect agency.board().chosen_day is none
    expect agency.board().possible_days == [march(9), march(10)]
  })
}

test "a pick who is no longer free is pointed out, and can be swapped" {
  play(() => {
    agency = Agency()
    agency.pick(mother, "Laila")
    agency.actor("Laila").send(Server.free_days.set([march(9), march(10)], false))
    expect agency.board().possible_days.is_empty()
    expect agency.board().seats.map(seat => seat.trouble) == [none, "Not free in this period", none]
    expect agency.candidates(mother) == ["Mona", "Hoda"]
  })
}

test "picks whose ages stop fitting are pointed out, and the other picks aren't" {
  play(() => {
    agency = Agency()
    for (part, name) in [(grandmother, "Samia"), (mother, "Mona"), (son, "Omar")] {
      agency.pick(part, name)
    }

    // In turn, she's too old for Samia, too young for any son, and too young for the part.
    gaps = some(Text("No playing age fits the gaps"))
    (age, troubles): (Int, List<Text?>) = each(
      (48, [gaps, gaps, none]),
      (39, [none, gaps, none]),
      (30, [none, "Doesn't suit this part", none]),
    )

    set_profile(agency, "Mona", Profile { gender: :woman, ages: ages(age, age) })
    expect agency.board().seats.map(seat => seat.trouble) == troubles
  })
}

test "filling the rest keeps the picks, and as many days as it can" {
  play(() => {
    agency = Agency()
    (picked, cast) = each(("Omar", "Samia Mona Omar"), ("Karim", "Fatma Hoda Karim"))
    agency.pick(son, picked)
    agency.dina.send(Server.picking.fill_the_rest(agency.id))
    expect agency.board().seats.filter_map(seat => seat.actor?.name).join(" ") == cast
  })
}
