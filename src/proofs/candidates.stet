// Why the families that the search finds in a lineup are just those that families.stet describes.
part of lineup

pub proof fn Lineup.agrees_with_rows(self, db: State, id: Str, today: Date, part: Size) {
  claim if @mirrors(db, id, today) and promises.is_sound(db, today) and part < @picks.size {
    (every date: Date {
      @allows(@picks, date) == families.is_possible_day(db, id, date, today)
    })
      and (every actor in 0..@performers.size {
        every date: Date {
          @leaves(part, actor, date)
            == families.is_candidate_on(db, id, part, @performers[actor].id, date, today)
        }
      })
      and every actor_id: Text {
        every date: Date {
          if families.is_candidate_on(db, id, part, actor_id, date, today) {
            any actor in 0..@performers.size {
              @performers[actor].id == actor_id and @leaves(part, actor, date)
            }
          }
        }
      }
  }

  if @mirrors(db, id, today) and promises.is_sound(db, today) and part < @picks.size {
    spec named = families.picks_of(db, id, @family)
    prove @stand_for(@picks, named)
    prove every date: Date {
      @allows(@picks, date) == families.is_possible_day(db, id, date, today)
    } by {
      same_days(self, db, id, today, @picks, named, date)
    }

    prove every actor in 0..@performers.size {
      every date: Date {
        @leaves(part, actor, date)
          == families.is_candidate_on(db, id, part, @performers[actor].id, date, today)
      }
    } by {
      same_days(
        self,
        db,
        id,
        today,
        @picks.with_item_at(part, some(actor)),
        named.with_item_at(part, some(@performers[actor].id)),
        date,
      )
    }

    prove every actor_id: Text {
      every date: Date {
        if families.is_candidate_on(db, id, part, actor_id, date, today) {
          any it in @performers { it.id == actor_id }
        }
      }
    } by {
      prove every cast: List<Member> {
        if families.is_open_day(db, id, date, today)
            and families.is_family(db, id, @family, cast, date) {
          any it in @performers { it.id == cast[part].actor_id }
        }
      } by {
        is_a_performer(self, db, id, today, @family.parts[part], cast[part], date)
      }
    }
  }
}

pub proof fn Lineup.needs_picks_as_rows_do(self, db: State, id: Str, today: Date) {
  claim if @mirrors(db, id, today) and promises.is_sound(db, today) {
    (not @allows_a_day(@picks) and @allows_a_day(@picks.map(_ => none)))
      == families.needs_other_picks(db, id, today)
  }

  if @mirrors(db, id, today) and promises.is_sound(db, today) {
    same_wanted_days(self, db, id, today, @picks, families.picks_of(db, id, @family))
    same_wanted_days(self, db, id, today, @picks.map(_ => none), @family.parts.map(_ => none))
  }
}

proof fn same_wanted_days(
  lineup: Lineup,
  db: State,
  id: Str,
  today: Date,
  picks: [Size?],
  named: [Text?],
) {
  require lineup.mirrors(db, id, today)
    and promises.is_sound(db, today)
    and lineup.stand_for(picks, named)
  claim lineup.allows_a_day(picks) == families.has_a_wanted_day(db, id, named, today)

  prove every date: Date {
    lineup.allows(picks, date)
      == (families.is_open_day(db, id, date, today)
        and families.can_complete(db, id, lineup.family, named, date))
  } by {
    same_days(lineup, db, id, today, picks, named, date)
  }
}

// The picks are the same actors, by their positions and by their ids. The actor of a part that's on
// offer needn't be named.
spec fn Lineup.stand_for(self, picks: [Size?], named: [Text?]) -> Bool {
  picks.size == @held.size and named.size == @held.size and every part in 0..picks.size {
    if named[part] is some(actor_id) {
      @id_of(picks[part]) == actor_id
    } else {
      picks[part] is none or (@held[part] is not none and picks[part] == @picks[part])
    }
  }
}

spec fn Lineup.is_same_cast(self, roles: [Role], members: [Member]) -> Bool {
  roles.size == members.size and every i in 0..roles.size {
    @performers.get(roles[i].actor)?.id == members[i].actor_id and roles[i].age == members[i].age
  }
}

proof fn same_days(
  lineup: Lineup,
  db: State,
  id: Str,
  today: Date,
  picks: [Size?],
  named: [Text?],
  date: Date,
) {
  require lineup.mirrors(db, id, today)
    and promises.is_sound(db, today)
    and lineup.stand_for(picks, named)
  claim lineup.allows(picks, date)
    == (families.is_open_day(db, id, date, today)
      and families.can_complete(db, id, lineup.family, named, date))

  prove every day in lineup.days {
    lineup.allows_on(picks, day) == families.can_complete(db, id, lineup.family, named, day.date)
  } by {
    prove families.is_open_day(db, id, day.date, today)
    prove every roles: List<Role> {
      if completes(roles, day, lineup.links, picks) {
        families.can_complete(db, id, lineup.family, named, day.date)
      }
    } by {
      names_a_family(lineup, db, id, today, day, picks, named, roles)
    }

    prove every members: List<Member> {
      if families.is_family(db, id, lineup.family, members, day.date)
          and families.has_picks(members, named) {
        lineup.allows_on(picks, day)
      }
    } by {
      finds_a_family(lineup, db, id, today, day, picks, named, members)
    }
  }
}

pub spec fn Lineup.members_of(self, roles: [Role]) -> [Member] {
  roles.map(role => Member { actor_id: @performers.get(role.actor)?.id else "", age: role.age })
}

proof fn names_a_family(
  lineup: Lineup,
  db: State,
  id: Str,
  today: Date,
  day: Day,
  picks: [Size?],
  named: [Text?],
  roles: List<Role>,
) {
  require lineup.mirrors(db, id, today)
    and lineup.has_true_pools(day, db, id)
    and lineup.stand_for(picks, named)
  require completes(roles, day, lineup.links, picks)
  claim lineup.is_same_cast(roles, lineup.members_of(roles))
  claim families.is_family(db, id, lineup.family, lineup.members_of(roles), day.date)
  claim families.has_picks(lineup.members_of(roles), named)
  claim families.can_complete(db, id, lineup.family, named, day.date)

  spec members = lineup.members_of(roles)
  prove every i in 0..roles.size {
    is_in(roles[i], day.pools[i]) and roles[i].actor < lineup.performers.size
  }

  prove lineup.is_same_cast(roles, members)
  same_family(lineup, db, id, today, day, roles, members)
  prove families.has_picks(members, named)
}

proof fn finds_a_family(
  lineup: Lineup,
  db: State,
  id: Str,
  today: Date,
  day: Day,
  picks: [Size?],
  named: [Text?],
  members: List<Member>,
) {
  require lineup.mirrors(db, id, today)
    and lineup.has_true_pools(day, db, id)
    and lineup.stand_for(picks, named)
  require promises.is_sound(db, today) and families.is_open_day(db, id, day.date, today)
  require families.is_family(db, id, lineup.family, members, day.date)
    and families.has_picks(members, named)
  claim lineup.allows_on(picks, day)

  prove every i in 0..members.size {
    any it in lineup.performers { it.id == members[i].actor_id }
  } by {
    is_a_performer(lineup, db, id, today, lineup.family.parts[i], members[i], day.date)
  }

  spec roles = members.map(member => Role {
    actor: lineup.performers.find_where(it => it.id == member.actor_id) else 0,
    age: member.age,
  })

  prove lineup.is_same_cast(roles, members)
  same_family(lineup, db, id, today, day, roles, members)
  prove every i in 0..roles.size { is_in(roles[i], day.pools[i]) }
  prove completes(roles, day, lineup.links, picks)
}

proof fn is_a_performer(
  lineup: Lineup,
  db: State,
  id: Str,
  today: Date,
  part: Part,
  member: Member,
  date: Date,
) {
  require lineup.mirrors(db, id, today) and promises.actors_can_play(db, today)
  require families.is_open_day(db, id, date, today)
    and families.may_take(db, id, part, member, date)
  claim any it in lineup.performers { it.id == member.actor_id }

  prove db.actors.row(member.actor_id) is not none
}

proof fn same_family(
  lineup: Lineup,
  db: State,
  id: Str,
  today: Date,
  day: Day,
  roles: [Role],
  members: [Member],
) {
  require lineup.mirrors(db, id, today) and lineup.has_true_pools(day, db, id)
  require lineup.is_same_cast(roles, members) and roles.size == lineup.held.size
  claim matching.is_family(roles, day.pools, lineup.links)
    == families.is_family(db, id, lineup.family, members, day.date)

  prove every i in 0..roles.size {
    is_in(roles[i], day.pools[i])
      == families.may_take(db, id, lineup.family.parts[i], members[i], day.date)
  }

  prove every i in 0..roles.size {
    every j in 0..roles.size {
      (roles[i].actor == roles[j].actor) == (members[i].actor_id == members[j].actor_id)
    }
  }

  promises.same_gaps(lineup.family, lineup.links, roles.map(role => role.age))
}

// ## The cast that's offered

pub proof fn Lineup.is_ready_as_saved(self, db: State, id: Str, today: Date, cast: List<Role>) {
  require @mirrors(db, id, today) and @is_ready_with(cast)
  claim @chosen_day is some(date)
    and families.is_open_day(db, id, date, today)
    and families.is_family(db, id, @family, @members_of(cast), date)
    and families.has_picks(@members_of(cast), families.picks_of(db, id, @family))

  prove every day in @days {
    if completes(cast, day, @links, @picks) {
      families.is_family(db, id, @family, @members_of(cast), day.date)
        and families.has_picks(@members_of(cast), families.picks_of(db, id, @family))
    }
  } by {
    names_a_family(self, db, id, today, day, @picks, families.picks_of(db, id, @family), cast)
  }
}

pub proof fn Lineup.is_ready_if_rows_are(self, db: State, id: Str, today: Date) {
  claim if @mirrors(db, id, today)
      and promises.is_sound(db, today)
      and families.is_ready_to_offer(db, id, today) {
    @is_ready_to_offer()
  }

  if @mirrors(db, id, today)
      and promises.is_sound(db, today)
      and families.is_ready_to_offer(db, id, today) {
    @agrees_with_rows(db, id, today, 0)
    prove @chosen_day is some(date) and @allows(@picks, date)
    prove @held.has(none)
    prove every day in @days {
      every cast: List<Role> {
        if completes(cast, day, @links, @picks) { not @picks.has(none) }
      }
    } by {
      prove every part in 0..@picks.size {
        is_in(cast[part], day.pools[part]) and @picks[part] is not none
      }
    }
  }
}
