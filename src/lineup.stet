// A casting as it stands, laid out for the search. Here a part is its position in the family, and
// an actor is their position in `performers`.
import calls
import time { Date }
import server/backend { User }
import ../share/ages { AgeRange }
import ../share/family { Family }
import ../share/playing_ages { Link }
import ./access { OpenCasting, Performer }
import ./narrowing { Day, Picks }
import ./pools
import ./state { State }

pub type Lineup {
  pub readonly family: Family,
  pub readonly performers: List<Performer>,
  pub readonly picks: Picks,
  pub readonly chosen_day: Date?,
  days: List<Day>,
  links: List<Link>,
}

pub fn Lineup.new(db: State, user: User, open: OpenCasting, today: Date) -> Lineup {
  (family, period) = (open.casting.brief.family, open.casting.brief.period)
  performers = access.performers(db, user, max(today, period.first), period.last)
  Lineup {
    family,
    performers,
    picks: family.parts.map(
      part => performers.find_where(it => open.casting.picks.get(part.id) == it.id)
    ),
    chosen_day: if open.casting.day is some(day) and day >= today { day } else { none },
    days: period.days_from(today).map(date => Day {
      date,
      pools: family.parts.map(part => pools.pool_for(part, performers, date)),
    }),
    links: family.links(),
  }
}

pub fn Lineup.part_with(self, id: Int) -> Size {
  @family.position_of(id) else fail calls.invalid("That part is no longer in the family.")
}

pub fn Lineup.pencil_in(edit self, part: Size, actor: Size) { @picks[part] = actor }

// The days on which the picks can be made into a whole family, whichever day is chosen.
pub fn Lineup.possible_days(self) -> List<Date> {
  @days.filter(day => narrowing.is_possible(day, @links, @picks)).map(day => day.date)
}

// The days that would be left if this part's pick were `actor`, or were taken away. Once a day is
// chosen, no other counts.
pub fn Lineup.days_with(self, part: Size, actor: Size?) -> List<Date> {
  picks = @picks_with(part, actor)
  @days.filter_map(day => {
    if @counts(day.date) and narrowing.is_possible(day, @links, picks) { day.date } else { none }
  })
}

fn Lineup.counts(self, date: Date) -> Bool { @chosen_day is none or @chosen_day == date }

fn Lineup.picks_with(self, part: Size, actor: Size?) -> Picks {
  var picks = copy @picks
  picks[part] = actor
  picks
}

// Someone who can still complete the family, and the days on which they can.
pub data Prospect { actor: Size, days: List<Date> }

// Those who leave the most days open are first.
pub fn Lineup.prospects(self, part: Size) -> List<Prospect> {
  everyone =
    List.filled_by(@performers.size, actor => Prospect { actor, days: @days_with(part, actor) })
  everyone
    .filter(it => not it.days.is_empty())
    .sorted_by(it => (-it.days.size, @performers[it.actor].name))
}

// The ages that the gaps leave for each part, given the picks.
pub fn Lineup.spans(self) -> List<AgeRange>? { @spans_of(@picks) }

// The ages that the gaps would leave for this actor in this part.
pub fn Lineup.span_with(self, part: Size, actor: Size) -> AgeRange? {
  (try @spans_of(@picks_with(part, actor)))[part]
}

fn Lineup.spans_of(self, picks: Picks) -> List<AgeRange>? {
  var ranges = List<AgeRange>()
  for i, part in @family.parts {
    ranges.push(
      if picks[i] is some(actor) { try pools.ages_for(part, @performers[actor]) } else { part.ages }
    )
  }

  playing_ages.spans(ranges, @links)
}

// Whether anyone at all could take this part, whoever has the others.
pub fn Lineup.has_anyone_for(self, part: Size) -> Bool {
  @days.any(day => @counts(day.date) and not day.pools[part].is_empty())
}
