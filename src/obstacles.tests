import server/scenarios
import ../share/profile { Profile }
import ./main { play }
import ./helpers/samples { ages, grandmother, mother }
import ./helpers/scenes { shoot_on_the_ninth }

with scenarios

test "of an actor's two seats, the one that she doesn't suit says so" {
  play(() => {
    agency = shoot_on_the_ninth()
    agency.ask_about(8)
    seats = agency.preview([(grandmother, "Mona"), (mother, "Mona")]).board.seats
    expect seats.map(it => it.trouble)
      == ["Doesn't suit this part", "Already cast as Grandmother", none]
  })
}

test "an actor who has an offer for another part of the family is ruled out by that part's name" {
  play(() => {
    agency = shoot_on_the_ninth()
    agency.withdraw_part(grandmother)
    expect agency.pick(grandmother, "Mona") fails e
      and e.message.ends_with("Already cast as Mother.")
    agency.set_profile("Mona", Profile { gender: :woman, ages: ages(35, 65) })
    expect agency.reasons(grandmother) == ["Mona: Already cast as Mother"]
  })
}
