// All that a director sees while casting a family.
import time { Date }
import server/backend { Now, User }
import ../share/ages { AgeRange }
import ../share/brief { Brief }
import ../share/family { Part }
import ./access { Performer }
import ./cairo
import ./families { is_candidate_on, is_possible_day }
import ./lineup { Lineup, Prospect }
import ./obstacles
import ./offer { asked_day }
import ./offering { Proposal, SentOffer }
import ./photos { Photo }
import ./pools
import ./promises
import ./state { State }

pub data Card { id: Text, name: Text, photo: Photo?, ages: AgeRange, phone: Text, about: Text }

// `span` is the ages that the gaps leave for the part, and `trouble` says why it's stuck.
pub data Seat {
  part: Part,
  actor: Card?,
  offer: SentOffer?,
  span: AgeRange?,
  candidate_count: Int,
  trouble: Text?,
}

// `days` are those that would be left with this actor in the part.
pub data Candidate { card: Card, span: AgeRange, days: List<Date> }

// Someone who suits the part by itself, but not this family.
pub data RuledOut { key id: Text, name: Text, reason: Text }

pub data Board {
  brief: Brief,
  is_over: Bool,
  chosen_day: Date?,
  asked_day: Date?,
  possible_days: List<Date>,

  // There's no family with these picks, but changing them is all that it would take.
  needs_other_picks: Bool,
  seats: List<Seat>,
  proposal: Proposal?,
  history: List<SentOffer>,

  // The position of the seat that the rest is about.
  focus: Size,
  candidates: List<Candidate>,
  ruled_out: List<RuledOut>,
}

spec fn Board.is_true_to(self, db: State, id: Str, today: Date) -> Bool {
  (every day: Date {
    @possible_days.has(day) == is_possible_day(db, id, day, today)
  })
    and (every it in @candidates {
      not it.days.is_empty() and every day: Date {
        it.days.has(day) == is_candidate_on(db, id, @focus, it.card.id, day, today)
      }
    })
    and every actor_id: Text {
      every day: Date {
        if is_candidate_on(db, id, @focus, actor_id, day, today) {
          any it in @candidates { it.card.id == actor_id }
        }
      }
    }
}

// With no `part_id`, the focus is on the first part that's open.
export query get(user: User, db: State, now: Now, id: Text, part_id: Int?) -> Board {
  // The days and the candidates are just those with which the family can be completed.
  claim if succeeds and promises.is_sound(db, cairo.today(now)) {
    result.is_true_to(db, id, cairo.today(now))
  }

  // The offers that it proposes are right, and it does propose some once there are any to make.
  claim if succeeds and promises.is_sound(db, cairo.today(now)) {
    if result.proposal is some(proposed) {
      proposed.is_right_for(db, id, cairo.today(now))
    } else {
      not families.is_ready_to_offer(db, id, cairo.today(now))
    }
  }

  // It asks for other picks whenever that's enough, and only then.
  claim if succeeds and promises.is_sound(db, cairo.today(now)) {
    result.needs_other_picks == families.needs_other_picks(db, id, cairo.today(now))
  }

  (open, today) = (access.casting(db, user, id), cairo.today(now))
  lineup = Lineup.load(db, user, open, today)
  focus = lineup.family.parts.find_where(part => part_id == part.id)
    else lineup.picks.find_where(pick => pick is none)
    else 0
  prospects = lineup.prospects(focus)
  candidates = prospects.map(prospect => candidate(lineup, focus, prospect))
  proposal = offering.proposal(lineup)
  proof lineup.agrees_with_rows(db, id, today, focus)
  proof lineup.is_ready_if_rows_are(db, id, today)
  proof lineup.needs_picks_as_rows_do(db, id, today)
  proof offering.proposes_rightly(proposal, lineup, db, id, today)
  prove every prospect in prospects {
    any it in candidates { lineup.id_of(prospect.actor) == it.card.id }
  }

  Board {
    brief: open.casting.brief,
    is_over: open.is_over(db, today),
    chosen_day: lineup.chosen_day,
    asked_day: asked_day(lineup.offers, today),
    possible_days: lineup.possible_days(),
    needs_other_picks: lineup.needs_other_picks(),
    seats: List.filled_by(lineup.picks.size, part => seat(db, lineup, part)),
    proposal,
    history: lineup.offers.map(placed => SentOffer(db, placed)),
    focus,
    candidates,
    ruled_out: ruled_out(lineup, focus, prospects),
  }
}

fn Card.new(performer: Performer) -> Card {
  Performer { id, name, photo, profile, .. } = performer
  Card { id, name, photo, ages: profile.ages, phone: profile.phone, about: profile.about }
}

fn seat(db: State, lineup: Lineup, part: Size) -> Seat {
  Seat {
    part: lineup.family.parts[part],
    actor: lineup.picks[part].map(actor => Card(lineup.performers[actor])),
    offer: lineup.held[part].map(placed => SentOffer(db, placed)),
    span: lineup.spans().map(spans => spans[part]),
    candidate_count: lineup.prospect_count(part),
    trouble: obstacles.seat_warning(lineup, part),
  }
}

fn candidate(lineup: Lineup, part: Size, prospect: Prospect) -> Candidate {
  claim lineup.id_of(prospect.actor) == result.card.id and result.days == prospect.days

  Candidate {
    card: Card(lineup.performers[prospect.actor]),
    span: lineup.span_with(part, prospect.actor) else panic("a prospect has an age that fits"),
    days: prospect.days,
  }
}

fn ruled_out(lineup: Lineup, part: Size, prospects: [Prospect]) -> List<RuledOut> {
  var rest = List<RuledOut>()
  for actor, performer in lineup.performers {
    suits = performer.is_listed and pools.ages_for(lineup.family.parts[part], performer) is not none
    if suits and not prospects.any(it => it.actor == actor) {
      rest.push(RuledOut {
        id: performer.id,
        name: performer.name,
        reason: obstacles.why_ruled_out(lineup, part, actor),
      })
    }
  }

  rest.sorted_by(it => it.name)
}
