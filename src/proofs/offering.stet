// Why the offers that go out are a whole family, and leave the saved offers sound.
part of offering

// ## From the search's answer to a proposal

pub spec fn Proposal.follows(self, lineup: Lineup) -> Bool {
  lineup.chosen_day == @day and any cast: List<Role> {
    lineup.is_ready_with(cast) and lists_up_to(@offers, lineup, cast, cast.size)
  }
}

spec fn lists_up_to(offers: [ProposedOffer], lineup: Lineup, cast: [Role], done: Int) -> Bool {
  0 <= done <= cast.size
    and cast.size == lineup.held.size
    and (every it in offers {
      any i in 0..done {
        lineup.held[i] is none
          and it.part == lineup.family.parts[i]
          and lineup.performers.get(cast[i].actor)?.id == it.actor_id
          and it.age == cast[i].age
      }
    })
    and (every i in 0..done {
      lineup.held[i] is not none or any it in offers { it.part == lineup.family.parts[i] }
    })
    and are_for_different_parts(offers)
}

pub proof fn proposes_rightly(made: Proposal?, lineup: Lineup, db: State, id: Str, today: Date) {
  claim if made is some(proposed) and proposed.follows(lineup) and lineup.mirrors(db, id, today) {
    proposed.is_right_for(db, id, today)
  }

  if made is some(proposed) and proposed.follows(lineup) and lineup.mirrors(db, id, today) {
    prove every cast: List<Role> {
      if lineup.is_ready_with(cast) and lists_up_to(proposed.offers, lineup, cast, cast.size) {
        proposed.is_right_for(db, id, today)
      }
    } by {
      lineup.is_ready_as_saved(db, id, today, cast)
      prove proposed.lists_open_parts(db, id, lineup.family, lineup.members_of(cast))
    }
  }
}
