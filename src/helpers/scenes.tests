// The agencies that scenes start from. Their families have been worked out by hand.
import time
import server/scenarios { TestClient, wait }
import ../../share/family { Family, Part }
import ../castings
import ./agency { Agency, trio }
import ./samples { ages, aunt, iftar }
import ./users { actor, director }

// Dina is casting `iftar`, whose grandmother is 20 to 25 years older than its mother, who is 22 to
// 28 years older than its son. These are all the families that can be made:
//
//     Samia, Mona and Omar on the 8th or the 9th
//     Samia, Laila and Omar on the 9th
//     Fatma, Hoda and Karim on the 10th
pub fn nothing_picked() -> Agency {
  var actors = Map<Text, TestClient>()
  actors["Samia"] = actor("Samia", :woman, 61, 66, [8, 9, 10])
  actors["Fatma"] = actor("Fatma", :woman, 76, 90, [8, 10, 11])
  actors["Mona"] = actor("Mona", :woman, 35, 44, [8, 9, 11, 20])
  actors["Laila"] = actor("Laila", :woman, 45, 49, [9, 10])
  actors["Hoda"] = actor("Hoda", :woman, 52, 60, [10])
  actors["Omar"] = actor("Omar", :man, 18, 22, [7, 8, 9])
  actors["Karim"] = actor("Karim", :man, 28, 36, [9, 10, 11])
  dina = director("Dina")
  Agency { director: dina, id: dina.send(Server.castings.create(iftar())), actors }
}

// An agency whose offers are out to Samia, Mona and Omar, for the 9th.
pub fn offered() -> Agency {
  agency = nothing_picked()
  agency.offer_the_trio()
  agency
}

// Adds two actors who could take over from Mona.
pub fn with_understudies(take agency: Agency) -> Agency {
  for name in ["Nadia", "Salma"] { agency.actors[name] = actor(name, :woman, 40, 44, [9]) }
  agency
}

// Samia, Mona and Omar have accepted, and have had their mail. Nadia could take over from Mona.
pub fn all_accepted() -> Agency {
  agency = with_understudies(offered())
  for name in ["Samia", "Mona", "Omar"] { agency.answer_offer(name, :accept) }
  wait(30s)
  agency
}

// Dina's shoot is on the 9th, with Samia playing 63, Mona 42 and Omar 20, and the mail about that
// has arrived. A replacement for Mona has to play 42 or 43, which Nadia can and Laila can't.
pub fn shoot_on_the_ninth(accepted_by: [Text] = trio) -> Agency {
  var actors = Map<Text, TestClient>()
  actors["Samia"] = actor("Samia", :woman, 61, 66, [8, 9, 10])
  actors["Mona"] = actor("Mona", :woman, 35, 44, [8, 9, 11])
  actors["Omar"] = actor("Omar", :man, 18, 22, [8, 9])
  actors["Nadia"] = actor("Nadia", :woman, 43, 47, [9, 10])
  actors["Laila"] = actor("Laila", :woman, 45, 49, [10])
  dina = director("Dina")
  agency = Agency { director: dina, id: dina.send(Server.castings.create(iftar())), actors }
  agency.offer_the_trio()
  for name in accepted_by { agency.answer_offer(name, :accept) }
  wait(30s)
  agency
}

// ## Another director

// Tarek is casting the same family from the same actors.
pub fn rival_of(agency: Agency) -> Agency {
  agency.another_casting(director("Tarek"), iftar("Suhoor"))
}

// Tarek is casting just one part: one of `iftar`'s, or an aunt whom only Mona suits.
pub fn tarek_casts(agency: Agency, part_id: Int) -> Agency {
  var brief = iftar("Suhoor")
  parts = brief.family.parts + [Part { id: aunt, name: "Aunt", gender: :woman, ages: ages(35, 40) }]
  brief.family = Family { parts: parts.filter(it => it.id == part_id), gaps: [] }
  agency.another_casting(director("Tarek"), brief)
}

// He has offered that part to this actor.
pub fn tarek_offers(agency: Agency, name: Str, part_id: Int, day: time.Day) -> Agency {
  his = tarek_casts(agency, part_id)
  _ = his.line_up_alone(name, part_id, day)
  his.send_offers()
  his
}
