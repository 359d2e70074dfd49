// Why an actor isn't a candidate for a part, in words for the director.
import ../share/days
import ./lineup { Lineup }
import ./pools

// Gives what rules the actor out by themselves, whoever has the other parts.
pub fn personal(lineup: Lineup, part: Size, actor: Size) -> Text? {
  performer = lineup.performers[actor]
  if not performer.is_listed { return "No longer on the roster" }
  if lineup.held[part] is not none { return none }
  if pools.ages_for(lineup.family.parts[part], performer) is none {
    return "Doesn't suit this part"
  }

  if lineup.chosen_day is some(day) and not performer.open_days.has(day) {
    reason = if performer.taken_days.has(day) { "Holds another part" } else { "Not free" }
    return "{reason} on {days.short(day)}"
  }

  days_left = performer.open_days.filter(day => lineup.counts(day))
  if days_left.first() is some(day)
      and days_left.all(it => lineup.has_turned_down(part, actor, it)) {
    return "Turned it down for {days.short(day)}"
  }

  if performer.open_days.is_empty() { "Not free in this period" } else { none }
}

const no_age_fits = "No playing age fits the gaps"

// Gives what's wrong with the actor who has this part, by themselves or beside the other picks.
pub fn of_pick(lineup: Lineup, part: Size, actor: Size) -> Text? {
  if personal(lineup, part, actor) is some(reason) { return reason }
  if lineup.held[part] is not none { return none }
  if already_cast(lineup, part, actor) is some(reason) { return reason }
  if lineup.breaks_the_gaps(part) { no_age_fits } else { none }
}

// Gives the reason for someone who is known not to be a candidate.
pub fn explain(lineup: Lineup, part: Size, actor: Size) -> Text {
  if already_cast(lineup, part, actor) is some(reason) { return reason }
  if personal(lineup, part, actor) is some(reason) { return reason }
  if lineup.span_with(part, actor) is none { return no_age_fits }
  if not shares_a_day(lineup, part, actor) { return "No free day in common with the others" }
  "Leaves nobody for another part"
}

fn already_cast(lineup: Lineup, part: Size, actor: Size) -> Text? {
  for other, pick in lineup.picks {
    if other != part and pick == actor {
      return "Already cast as {lineup.family.parts[other].name}"
    }
  }

  none
}

fn shares_a_day(lineup: Lineup, part: Size, actor: Size) -> Bool {
  var shared = copy lineup.performers[actor].open_days
  for other, pick in lineup.picks {
    if other != part and lineup.held[other] is none and pick is some(relative) {
      shared.retain(day => lineup.performers[relative].open_days.has(day))
    }
  }

  not shared.is_empty()
}
