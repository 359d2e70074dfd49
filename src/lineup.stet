// A casting as it stands, laid out for the search. Here a part is its position in the family, and
// an actor is their position in `performers`.
part proofs/lineup
part proofs/candidates

import calls
import time { Date }
import server/backend { User }
import ../share/ages { Age, AgeRange }
import ../share/family { Family, Part, ids_differ }
import ../share/playing_ages { Link }
import ./access { OpenCasting, Performer }
import ./families { Member }
import ./matching { Player, Pool, Role, is_in }
import ./narrowing { Day, Picks, completes }
import ./offer { OfferKey, Placed, Question }
import ./pools
import ./promises { casting_at }
import ./state { Casting, State }

pub type Lineup {
  pub readonly family: Family,
  pub readonly performers: List<Performer>,
  pub readonly offers: List<Placed>,

  // For each part, the offer that's waiting or accepted. Its actor is that part's pick.
  pub readonly held: List<Placed?>,
  pub readonly picks: Picks,
  pub readonly chosen_day: Date?,
  days: List<Day> = [],
  links: List<Link>,
}
  claim @held.size == @family.parts.size and @picks.size == @family.parts.size
  claim @family.has_links(@links)
  claim every day in @days { day.pools.size == @family.parts.size }
  claim every one in @days {
    every other in @days { one.date != other.date or one == other }
  }
  claim every pick in @picks {
    if pick is some(actor) { actor < @performers.size }
  }

// The lineup is a true picture of this casting, and of the actors that it could have.
pub spec fn Lineup.mirrors(self, db: State, id: Str, today: Date) -> Bool {
  casting_at(db, id) is some(casting)
    and identical(@family, casting.brief.family)
    and access.is_roster(
      @performers,
      db,
      max(today, casting.brief.period.first),
      casting.brief.period.last,
    )
    and (every part in 0..@held.size {
      (@held[part] is not none) == families.is_on_offer(db, id, @family.parts[part].id)
    })
    and (every part in 0..@held.size {
      if @held[part] is none {
        @id_of(@picks[part]) == families.penciled(db, id, @family.parts[part])
      }
    })
    and (every date: Date {
      (any day in @days { day.date == date }) == families.is_open_day(db, id, date, today)
    })
    and (every day in @days {
      @counts(day.date) == families.is_wanted_day(casting, day.date, today)
    })
    and @chosen_day
      == (if casting.day is some(day) and day < today and not @has_offers_out() {
        none
      } else {
        casting.day
      })
    and every day in @days { @has_true_pools(day, db, id) }
}

pub spec fn Lineup.id_of(self, pick: Size?) -> Text? {
  actor = pick else return none
  @performers.get(actor)?.id
}

spec fn Lineup.has_true_pools(self, day: Day, db: State, id: Str) -> Bool {
  day.pools.size == @held.size and every part in 0..@held.size {
    every role: Role {
      is_in(role, day.pools[part])
          == (@performers.get(role.actor) is some(it)
            and families.may_take(
              db,
              id,
              @family.parts[part],
              Member { actor_id: it.id, age: role.age },
              day.date,
            ))
        and if is_in(role, day.pools[part]) and @held[part] is not none {
          @picks[part] == role.actor
        }
    }
  }
}

pub fn Lineup.load(db: State, user: User, open: OpenCasting, today: Date) -> Lineup {
  claim if succeeds and open.is_saved_in(db) and promises.is_sound(db, today) {
    result.mirrors(db, open.id, today)
  }

  period = open.casting.brief.period
  performers = access.performers(db, user, max(today, period.first), period.last)
  lineup = Lineup(open.casting, performers, open.offers(db), today)
  prove if open.is_saved_in(db) and promises.is_sound(db, today) {
    lineup.mirrors(db, open.id, today)
  } by {
    reads_truly(lineup, db, open.id, open.casting, today)
  }

  lineup
}

fn Lineup.new(
  casting: Casting,
  performers: List<Performer>,
  offers: List<Placed>,
  today: Date,
) -> Lineup {
  claim identical(result.performers, performers) and identical(result.offers, offers)
  claim result.lays_out(casting, today)

  (family, period) = (casting.brief.family, casting.brief.period)
  holding = offers.filter(it => it.offer.status.holds_day)
  held = family.parts.map(part => holding.first_where(it => it.offer.terms.part.id == part.id))
  picks: Picks = List.filled_by(held.size, part => {
    actor_id = held[part]?.actor_id() else try casting.picks.get(family.parts[part].id)
    performers.find_where(it => it.id == actor_id)
  })

  // A day that has passed is forgotten, unless it was the day of the shoot.
  is_fixed = not holding.is_empty()
  chosen_day = if casting.day is some(day) and (is_fixed or day >= today) { day } else { none }
  lineup = Lineup { family, performers, offers, held, picks, chosen_day, links: family.links() }
  dates = period.days_from(today).filter(date => not is_fixed or chosen_day == date)
  days = dates.map(date => lineup.day_on(date))
  Lineup { ..lineup, days }
}

fn Lineup.day_on(self, date: Date) -> Day {
  claim result.date == date and @has_pools(result)

  Day { date, pools: List.filled_by(@picks.size, part => @pool(part, date)) }
}

fn Lineup.pool(self, part: Size, date: Date) -> Pool {
  require part < @picks.size
  claim every role: Role { is_in(role, result) == @belongs(role, part, date) }

  if @offered_age(part) is some(ages) {
    return if @picks[part] is some(actor) { [Player { actor, ages }] } else { [] }
  }

  var pool = pools.pool_for(@family.parts[part], @performers, date)
  pool.retain(player => not @has_turned_down(part, player.actor, date))
  pool
}

// Someone who has said no isn't asked again for the same part on the same day, unless a move has
// since carried them to it.
pub fn Lineup.has_turned_down(self, part: Size, actor: Size, date: Date) -> Bool {
  actor_id = @performers[actor].id
  part_id = @family.parts[part].id
  @offers.any(refused => {
    refused.offer.turns_down(date) and refused.is_for(actor_id, part_id) and not @offers.any(it => {
      it.is_for(actor_id, part_id)
        and it.number() > refused.number()
        and it.offer.has_moved_to(date)
    })
  })
}

// An actor who has an offer keeps the age that's in it.
fn Lineup.offered_age(self, part: Size) -> AgeRange? {
  age = try @held[part]?.offer.terms.age
  AgeRange { low: age, high: age }
}

pub fn Lineup.has_offers_out(self) -> Bool { @held.any(it => it is not none) }

// Finds a part that the director may still pick an actor for.
pub fn Lineup.open_part(self, id: Int) -> Size {
  part = @family.position_of(id) else fail calls.invalid("That part is no longer in the family.")
  if @held[part] is not none {
    fail calls.invalid("That part is on offer. Withdraw the offer first.")
  }

  part
}

pub fn Lineup.pencil_in(edit self, part: Size, actor: Size) {
  require actor < @performers.size

  @picks[part] = actor
}

// The pools for this date have a whole family that keeps the picks.
pub spec fn Lineup.allows(self, picks: [Size?], date: Date) -> Bool {
  any day in @days { day.date == date and @allows_on(picks, day) }
}

spec fn Lineup.allows_on(self, picks: [Size?], day: Day) -> Bool {
  picks.size == day.pools.size and any cast: List<Role> { completes(cast, day, @links, picks) }
}

pub spec fn Lineup.allows_a_day(self, picks: [Size?]) -> Bool {
  any date: Date { @counts(date) and @allows(picks, date) }
}

pub spec fn Lineup.leaves(self, part: Size, actor: Size, date: Date) -> Bool {
  part < @picks.size and @counts(date) and @allows(@picks.with_item_at(part, some(actor)), date)
}

// The days on which the picks can be made into a whole family, whichever day is chosen.
pub fn Lineup.possible_days(self) -> List<Date> {
  claim every date: Date { result.has(date) == @allows(@picks, date) }

  @days.filter_map(day => if @is_possible(day, @picks) { day.date } else { none })
}

// The days that would be left if this part's pick were `actor`.
pub fn Lineup.days_with(self, part: Size, actor: Size) -> List<Date> {
  require part < @picks.size
  claim every date: Date { result.has(date) == @leaves(part, actor, date) }

  picks = @picks_with(part, actor)
  @days.filter_map(day => if @counts(day.date) and @is_possible(day, picks) {
    day.date
  } else {
    none
  })
}

// Whether the picks make no family on any day that counts, though other picks would.
pub fn Lineup.needs_other_picks(self) -> Bool {
  claim result == (not @allows_a_day(@picks) and @allows_a_day(@picks.map(_ => none)))

  nobody: Picks = @picks.map(_ => none)
  @picks != nobody and not @has_a_day(@picks) and @has_a_day(nobody)
}

fn Lineup.has_a_day(self, picks: Picks) -> Bool {
  claim result == @allows_a_day(picks)

  @days.any(day => @counts(day.date) and @is_possible(day, picks))
}

fn Lineup.is_possible(self, day: Day, picks: Picks) -> Bool {
  claim result == @allows_on(picks, day)

  narrowing.is_possible(day, @links, picks)
}

// Once a day is chosen, no other counts.
pub fn Lineup.counts(self, date: Date) -> Bool { @chosen_day is none or @chosen_day == date }

fn Lineup.picks_with(self, part: Size, pick: Size?) -> Picks {
  claim part < @picks.size and result == @picks.with_item_at(part, pick)

  var picks = copy @picks
  picks[part] = pick
  picks
}

// Someone who can still complete the family, and the days on which they can.
pub data Prospect { actor: Size, days: List<Date> }

// Those who leave the most days open are first.
pub fn Lineup.prospects(self, part: Size) -> List<Prospect> {
  require part < @picks.size
  claim every it in result {
    it.actor < @performers.size
      and not it.days.is_empty()
      and every date: Date { it.days.has(date) == @leaves(part, it.actor, date) }
  }

  claim every actor in 0..@performers.size {
    every date: Date {
      if @leaves(part, actor, date) {
        any it in result { it.actor == actor }
      }
    }
  }

  by_day = @days.map(day => (day.date, @candidates_on(day, part)))
  everyone = List.filled_by(@performers.size, actor => Prospect {
    actor,
    days: by_day.filter_map(((date, actors)) => if actors.has(actor) { date } else { none }),
  })

  prove every it in everyone {
    every date: Date { it.days.has(date) == @leaves(part, it.actor, date) }
  }

  everyone
    .filter(it => not it.days.is_empty())
    .sorted_by(it => (-it.days.size, @performers[it.actor].name))
}

fn Lineup.candidates_on(self, day: Day, part: Size) -> Set<Size> {
  require part < @picks.size and day.pools.size == @picks.size
  claim every actor: Size {
    result.has(actor)
      == (@counts(day.date) and @allows_on(@picks.with_item_at(part, some(actor)), day))
  }

  var found = Set<Size>()
  if @counts(day.date) {
    narrowing.add_candidates(edit found, part, day, @links, @picks)
  }

  found
}

// This is the size of `prospects`, but much quicker, since one day is enough for each actor.
pub fn Lineup.prospect_count(self, part: Size) -> Int {
  var found = Set<Size>()
  for day in @days {
    if @counts(day.date) {
      narrowing.add_candidates(edit found, part, day, @links, @picks)
    }
  }

  found.size
}

// The ages that the gaps leave for each part, given the picks.
pub fn Lineup.spans(self) -> List<AgeRange>? { @spans_of(@picks) }

// The same, for other picks.
pub fn Lineup.spans_of(self, picks: Picks) -> List<AgeRange>? {
  var ranges = List<AgeRange>()
  for i, part in @family.parts {
    ranges.push(match picks[i] {
      some(actor) => @offered_age(i) else try pools.ages_for(part, @performers[actor])
      none => part.ages
    })
  }

  playing_ages.spans(ranges, @links)
}

// The ages that the gaps would leave for this actor in this part.
pub fn Lineup.span_with(self, part: Size, actor: Size) -> AgeRange? {
  (try @spans_of(@picks_with(part, actor)))[part]
}

// Whether anyone at all could take this part, whoever has the others.
pub fn Lineup.has_anyone_for(self, part: Size) -> Bool {
  @days.any(day => @counts(day.date) and not day.pools[part].is_empty())
}

pub spec fn Lineup.is_ready_to_offer(self) -> Bool {
  @chosen_day is some(date) and @held.has(none) and not @picks.has(none) and @allows(@picks, date)
}

pub spec fn Lineup.is_ready_with(self, cast: [Role]) -> Bool {
  cast.size == @picks.size
    and (every part in 0..cast.size { @picks[part] == cast[part].actor })
    and any day in @days {
      @chosen_day == day.date and completes(cast, day, @links, @picks)
    }
}

// The actors and their playing ages, once there's a day and the picks are a family on it.
pub fn Lineup.cast_to_offer(self) -> List<Role>? {
  claim if result is some(cast) { @is_ready_with(cast) }
  claim if @chosen_day is some(date) and not @picks.has(none) and @allows(@picks, date) {
    result is not none
  }

  if @picks.has(none) { return none }
  narrowing.cast_to_offer(try @days.first_where(day => @chosen_day == day.date), @links, @picks)
}
