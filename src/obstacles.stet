// Why a seat is stuck, or an actor isn't a candidate, in words for the director. None of this is
// proved, and none of it decides who can be cast.
import ../share/days
import ./lineup { Lineup }
import ./narrowing { Picks }
import ./pools

const no_age_fits = "No playing age fits the gaps"

// Gives what's wrong with this part's pick, or with the part if it has none.
//
// An actor who is picked twice has two seats, and `personal` may show which one to change. So here
// that comes before `already_cast`, which would be true of both.
pub fn seat_warning(lineup: Lineup, part: Size) -> Text? {
  actor = lineup.picks[part]
    else return if lineup.has_anyone_for(part) { none } else { "Nobody who suits it is free" }
  if personal(lineup, part, actor) is some(reason) { return reason }
  if lineup.held[part] is not none { return none }
  if already_cast(lineup, part, actor) is some(reason) { return reason }
  if breaks_the_gaps(lineup, part) { no_age_fits } else { none }
}

// Gives the reason for someone who is known not to be a candidate.
//
// Here `already_cast` comes first, since it names the part. Of an actor whose offer for another of
// these parts is out, `personal` would only say that they hold some part that day.
pub fn why_ruled_out(lineup: Lineup, part: Size, actor: Size) -> Text {
  if already_cast(lineup, part, actor) is some(reason) { return reason }
  if personal(lineup, part, actor) is some(reason) { return reason }
  if lineup.span_with(part, actor) is none { return no_age_fits }
  if not shares_a_day(lineup, part, actor) { return "No free day in common with the others" }
  "Leaves nobody for another part"
}

// Gives what rules the actor out by themselves, whoever has the other parts.
pub fn personal(lineup: Lineup, part: Size, actor: Size) -> Text? {
  performer = lineup.performers[actor]
  if not performer.is_listed { return "No longer on the roster" }
  if lineup.held[part] is not none { return none }
  if pools.ages_for(lineup.family.parts[part], performer) is none {
    return "Doesn't suit this part"
  }

  if lineup.chosen_day is some(day) and not performer.open_days.has(day) {
    reason = if performer.taken_days.has(day) { "Holds another part" } else { "Not free" }
    return "{reason} on {days.short(day)}"
  }

  days_left = performer.open_days.filter(day => lineup.counts(day))
  if days_left.first() is some(day)
      and days_left.all(it => lineup.has_turned_down(part, actor, it)) {
    return "Turned it down for {days.short(day)}"
  }

  if performer.open_days.is_empty() { "Not free in this period" } else { none }
}

fn already_cast(lineup: Lineup, part: Size, actor: Size) -> Text? {
  for other, pick in lineup.picks {
    if other != part and pick == actor {
      return "Already cast as {lineup.family.parts[other].name}"
    }
  }

  none
}

fn shares_a_day(lineup: Lineup, part: Size, actor: Size) -> Bool {
  var shared = copy lineup.performers[actor].open_days
  for other, pick in lineup.picks {
    if other != part and lineup.held[other] is none and pick is some(relative) {
      shared.retain(day => lineup.performers[relative].open_days.has(day))
    }
  }

  not shared.is_empty()
}

// Whether the offers and some of the other picks have ages that fit, but none with this part's
// pick. Trying every such group finds each pick that's in a clash, and none that's only beside one.
fn breaks_the_gaps(lineup: Lineup, part: Size) -> Bool {
  offered: Picks = List.filled_by(lineup.picks.size, i => if lineup.held[i] is none {
    none
  } else {
    lineup.picks[i]
  })

  var groups: List<Picks> = [offered]
  for other in 0..lineup.picks.size {
    if other != part {
      groups.append(groups.map(group => with_pick(lineup, other, group)))
    }
  }

  groups.any(group => {
    lineup.spans_of(group) is not none and lineup.spans_of(with_pick(lineup, part, group)) is none
  })
}

fn with_pick(lineup: Lineup, part: Size, take group: Picks) -> Picks {
  group[part] = lineup.picks[part]
  group
}
