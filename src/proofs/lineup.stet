// Why a lineup is a true picture of the saved rows. The first half says what `Lineup.new` makes of
// its lists, and the second that those lists say what the rows do.
part of lineup

spec fn is_out(placed: Placed) -> Bool { placed.offer.status is :waiting | :accepted }

spec fn Lineup.lays_out(self, casting: Casting, today: Date) -> Bool {
  identical(@family, casting.brief.family)
    and (every part in 0..@held.size { @has_held(part) and @has_pick(part, casting) })
    and @has_days(casting, today)
    and every day in @days { @has_pools(day) }
}

spec fn Lineup.has_held(self, part: Int) -> Bool {
  require 0 <= part < @held.size

  if @held[part] is some(it) {
    @offers.has(it) and is_out(it) and it.offer.terms.part.id == @family.parts[part].id
  } else {
    every it in @offers {
      not is_out(it) or it.offer.terms.part.id != @family.parts[part].id
    }
  }
}

spec fn Lineup.has_pick(self, part: Int, casting: Casting) -> Bool {
  require 0 <= part < @held.size

  wanted = if @held[part] is some(it) {
    some(it.key.0)
  } else {
    casting.picks.get(@family.parts[part].id)
  }

  if @picks[part] is some(actor) {
    wanted == @performers[actor].id
  } else {
    every it in @performers { wanted != it.id }
  }
}

spec fn Lineup.has_days(self, casting: Casting, today: Date) -> Bool {
  is_fixed = any it in @offers { is_out(it) }
  period = casting.brief.period
  @chosen_day
      == (if casting.day is some(day) and (is_fixed or day >= today) { casting.day } else { none })
    and every date: Date {
      (any day in @days { day.date == date })
        == (period.first <= date <= period.last
          and date >= today
          and (not is_fixed or casting.day == date))
    }
}

spec fn Lineup.has_pools(self, day: Day) -> Bool {
  day.pools.size == @held.size and every part in 0..@held.size {
    every role: Role {
      is_in(role, day.pools[part]) == @belongs(role, part, day.date)
    }
  }
}

spec fn Lineup.belongs(self, role: Role, part: Int, date: Date) -> Bool {
  require 0 <= part < @held.size

  if @held[part] is some(it) {
    return @picks[part] == role.actor and role.age == it.offer.terms.age
  }

  performer = @performers.get(role.actor) else return false
  pools.is_suited(performer, @family.parts[part], role.age, date)
    and not refusal_still_counts(@offers, performer.id, @family.parts[part].id, date)
}

// This is `families.has_turned_down`, over a list of one casting's offers.
spec fn refusal_still_counts(offers: [Placed], actor_id: Str, part_id: Int, date: Date) -> Bool {
  any it in offers {
    it.key.0 == actor_id
      and it.offer.terms.part.id == part_id
      and ((it.offer.status is :declined | :pulled_out and it.offer.terms.day == date)
        or it.offer.refused_day == date)
      and not was_carried_since(offers, it, date)
  }
}

spec fn was_carried_since(offers: [Placed], refused: Placed, date: Date) -> Bool {
  any it in offers {
    (it.key.0 == refused.key.0 and it.key.1 > refused.key.1)
      and it.offer.terms.part.id == refused.offer.terms.part.id
      and it.offer.status is :moved
      and it.offer.question == Question { day: date, reply: :yes }
  }
}

// ## From the lists to the rows

spec fn Lineup.is_read_from(self, db: State, id: Str, casting: Casting, today: Date) -> Bool {
  identical(casting_at(db, id), some(casting))
    and promises.is_sound(db, today)
    and access.is_roster(
      @performers,
      db,
      max(today, casting.brief.period.first),
      casting.brief.period.last,
    )
    and access.are_offers_of(@offers, db, id)
    and @lays_out(casting, today)
}

proof fn reads_truly(lineup: Lineup, db: State, id: Str, casting: Casting, today: Date) {
  require lineup.is_read_from(db, id, casting, today)
  claim lineup.mirrors(db, id, today)

  prove every part in 0..lineup.held.size {
    (lineup.held[part] is not none) == families.is_on_offer(db, id, lineup.family.parts[part].id)
  } by {
    reads_held(lineup, db, id, part)
  }

  prove every part in 0..lineup.held.size {
    if lineup.held[part] is none {
      lineup.id_of(lineup.picks[part]) == families.penciled(db, id, lineup.family.parts[part])
    }
  }

  reads_days(lineup, db, id, casting, today)
  prove every day in lineup.days { lineup.has_true_pools(day, db, id) } by {
    prove families.is_open_day(db, id, day.date, today)
    prove every part in 0..lineup.held.size {
      every role: Role {
        lineup.belongs(role, part, day.date) == lineup.may_take(db, id, role, part, day.date)
      }
    } by {
      reads_role(lineup, db, id, casting, today, role, part, day.date)
    }
  }
}

spec fn Lineup.may_take(self, db: State, id: Str, role: Role, part: Int, date: Date) -> Bool {
  require 0 <= part < @held.size

  performer = @performers.get(role.actor) else return false
  families.may_take(
    db,
    id,
    @family.parts[part],
    Member { actor_id: performer.id, age: role.age },
    date,
  )
}

proof fn reads_held(lineup: Lineup, db: State, id: Str, part: Int) {
  require 0 <= part < lineup.held.size and lineup.has_held(part)
  require access.are_offers_of(lineup.offers, db, id)
  claim (lineup.held[part] is not none)
    == families.is_on_offer(db, id, lineup.family.parts[part].id)
  claim if lineup.held[part] is some(it) {
    promises.held_at(db, it.key) == it.offer.terms and it.offer.terms.casting_id == id
  }

  prove if lineup.held[part] is some(it) { promises.held_at(db, it.key) == it.offer.terms }
}

proof fn reads_days(lineup: Lineup, db: State, id: Str, casting: Casting, today: Date) {
  require identical(casting_at(db, id), some(casting)) and lineup.has_days(casting, today)
  require access.are_offers_of(lineup.offers, db, id)
    and promises.offers_fit_their_castings(db, today)
  claim every date: Date {
    (any day in lineup.days { day.date == date }) == families.is_open_day(db, id, date, today)
  }

  claim every day in lineup.days {
    lineup.counts(day.date) == families.is_wanted_day(casting, day.date, today)
  }

  if lineup.offers.first_where(it => is_out(it)) is some(it) {
    prove promises.held_at(db, it.key) == it.offer.terms
    prove casting.day == it.offer.terms.day
  } else {
    prove every key: OfferKey { promises.held_at(db, key)?.casting_id != id }
  }
}

proof fn reads_role(
  lineup: Lineup,
  db: State,
  id: Str,
  casting: Casting,
  today: Date,
  role: Role,
  part: Int,
  date: Date,
) {
  require lineup.is_read_from(db, id, casting, today) and 0 <= part < lineup.held.size
  require casting.brief.period.first <= date <= casting.brief.period.last and date >= today
  claim lineup.belongs(role, part, date) == lineup.may_take(db, id, role, part, date)

  reads_held(lineup, db, id, part)
  prove lineup.has_pick(part, casting)
  if lineup.performers.get(role.actor) is some(performer) {
    spec part_id = lineup.family.parts[part].id
    spec member = Member { actor_id: performer.id, age: role.age }
    if lineup.held[part] is some(it) {
      prove (lineup.picks[part] == role.actor) == (performer.id == it.key.0)
      prove every key: OfferKey {
        if promises.held_at(db, key) is some(terms)
            and terms.casting_id == id
            and terms.part.id == part_id {
          key == it.key
        }
      }

      prove families.has_offer(db, id, part_id, member)
        == (performer.id == it.key.0 and role.age == it.offer.terms.age)
    } else {
      reads_refusals(lineup.offers, db, id, part_id, performer.id, date)
      prove access.describes(
        performer,
        db,
        max(today, casting.brief.period.first),
        casting.brief.period.last,
      )
    }
  }
}

proof fn reads_refusals(
  offers: [Placed],
  db: State,
  id: Str,
  part_id: Int,
  actor_id: Str,
  date: Date,
) {
  require access.are_offers_of(offers, db, id)
  claim refusal_still_counts(offers, actor_id, part_id, date)
    == families.has_turned_down(db, id, part_id, actor_id, date)
}
