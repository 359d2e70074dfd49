// A director pencils actors in, and chooses a day. None of this holds an actor or is shown to them.
import calls
import time { Date }
import server/backend { Now, User }
import ../share/days
import ./access
import ./cairo
import ./lineup { Lineup }
import ./obstacles
import ./offer { OfferKey }
import ./promises { Caller }
import ./state { State }

export mutation pick(user: User, edit db: State, now: Now, id: Text, part_id: Int, actor_id: Text) {
  var open = access.casting(db, user, id)
  lineup = Lineup.load(db, user, open, cairo.today(now))
  part = lineup.open_part(part_id)
  actor = lineup.performers.find_where(it => it.id == actor_id)
    else fail calls.not_found("There's no such actor.")
  if lineup.days_with(part, actor).is_empty() {
    reason = obstacles.why_ruled_out(lineup, part, actor)
    fail calls.invalid("{lineup.performers[actor].name} can't take this part now. {reason}.")
  }

  open.casting.picks[part_id] = actor_id
  open.save(edit db)
}

export mutation unpick(user: User, edit db: State, now: Now, id: Text, part_id: Int) {
  var open = access.casting(db, user, id)
  open.check_not_over(db, cairo.today(now))
  _ = open.casting.picks.swap_remove(part_id)
  open.save(edit db)
}

// Gives each open part in turn to whoever leaves the most days open.
export mutation fill_the_rest(user: User, edit db: State, now: Now, id: Text) {
  var open = access.casting(db, user, id)
  var lineup = Lineup.load(db, user, open, cairo.today(now))
  if lineup.picks.has(none) and lineup.needs_other_picks() {
    fail calls.invalid("These picks don't complete the family, but others do. Change a pick.")
  }

  for part in 0..lineup.picks.size {
    if lineup.picks[part] is not none { continue }
    actor = lineup.prospects(part).first()?.actor
      else fail calls.invalid("Nobody who is free can complete this family.")
    lineup.pencil_in(part, actor)
    open.casting.picks[lineup.family.parts[part].id] = lineup.performers[actor].id
  }

  open.save(edit db)
}

// With none, every day of the period counts again.
export mutation choose_day(user: User, edit db: State, now: Now, id: Text, day: Date?) {
  claim if succeeds {
    promises.are_kept(old db, db, Caller.of(user), cairo.today(now))
  }

  var open = access.casting(db, user, id)
  today = cairo.today(now)
  lineup = Lineup.load(db, user, open, today)
  if lineup.has_offers_out() and lineup.chosen_day is some(fixed) {
    fail calls.invalid("Offers are out for {days.short(fixed)}. Withdraw them to change the day.")
  }

  if day is some(date) and not lineup.possible_days().has(date) {
    fail calls.invalid("This family can't be completed on {days.short(date)}.")
  }

  prove if promises.is_sound(db, today) {
    every key: OfferKey { promises.held_at(db, key)?.casting_id != id }
  }

  open.casting.day = day
  open.save(edit db)
  proof promises.saving_keeps_them(old db, old db, db, id, Caller.of(user), today)
}
