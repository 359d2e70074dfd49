// Compares the whole of the narrowing with a slow model, on small made-up agencies.
import random
import tasks
import ../share/brief { Brief, Period, Shoot }
import ../share/family { Gap }
import ../share/profile { Gender, Profile }
import ./helpers/samples { ages, march }

fn casting_of(family: Family, period: Period) -> Casting {
  Casting { brief: Brief { shoot: Shoot { title: "Suhoor" }, period, family } }
}

fn performer(
  number: Int,
  profile: Profile,
  open_days: List<Date>,
  is_listed: Bool = true,
) -> Performer {
  Performer {
    id: "{number}",
    name: "{number}",
    photo: none,
    profile,
    is_listed,
    open_days,
    taken_days: [],
  }
}

// Ages are kept close together, so that actors often suit several parts and gaps are often tight.
fn small_agency(seed: u64) -> (Casting, List<Performer>) {
  var rng = random.new(seed)
  var parts = List<Part>()
  var gaps = List<Gap>()
  var performers = List<Performer>()
  for id in [7, 5, 9] {
    gender: Gender? = if rng.below(2) == 0 { none } else { Gender.all[rng.below(2)] }
    parts.push(Part { id, name: "{id}", gender, ages: ages(30 + rng.below(3), 35 + rng.below(3)) })
  }

  for (older, younger) in [(7, 5), (5, 9), (7, 9)][..1 + rng.below(3)] {
    least = rng.below(4) - 1
    gaps.push(Gap { id: gaps.size, older, younger, least, most: least + rng.below(3) })
  }

  for number in 0..7 {
    low = 29 + rng.below(8)
    profile = Profile { gender: Gender.all[rng.below(2)], ages: ages(low, low + rng.below(4)) }
    var days = List<Date>()
    for day in [6, 7, 8] {
      if rng.below(4) > 0 { days.push(march(day)) }
    }

    performers.push(performer(number, profile, days, is_listed: rng.below(10) > 0))
  }

  var casting = casting_of(Family { parts, gaps }, Period { first: march(6), last: march(8) })
  if rng.below(2) == 0 { casting.picks[parts[rng.below(3)].id] = "{rng.below(7)}" }
  if rng.below(4) == 0 { casting.day = march(7) }
  (casting, performers)
}

// Every way to cast the parts after `cast` on this day, by trying each actor at each age.
fn every_family(
  family: Family,
  performers: [Performer],
  day: Date,
  cast: List<Role>,
) -> List<List<Role>> {
  if cast.size == family.parts.size {
    age_of = Map.of(List.filled_by(cast.size, i => i), i => (family.parts[i].id, cast[i].age))
    holds = family.gaps.all(
      gap => gap.least
        <= (age_of.get(gap.older) else never) - (age_of.get(gap.younger) else never)
        <= gap.most
    )
    return if holds { [cast] } else { [] }
  }

  var found = List<List<Role>>()
  part = family.parts[cast.size]
  for actor, it in performers {
    if not it.is_listed or not it.open_days.has(day) or cast.any(role => role.actor == actor) {
      continue
    }

    if part.gender is some(gender) and gender != it.profile.gender { continue }
    for age in max(part.ages.low, it.profile.ages.low)..=min(part.ages.high, it.profile.ages.high) {
      found.append(every_family(family, performers, day, cast + [Role { actor, age }]))
    }
  }

  found
}

fn has_picks(cast: [Role], picks: [Size?]) -> Bool {
  List.filled_by(cast.size, i => picks[i] is none or picks[i] == cast[i].actor).all(it => it)
}

test "the days and the candidates are just those of the families that keep the picks" (seed: u64) {
  (casting, performers) = small_agency(seed)
  lineup = Lineup(casting, performers, [], march(1))
  days = march(6).through(march(8))
  families = days.map(day => every_family(casting.brief.family, performers, day, []))
  expect lineup.possible_days()
    == days.filter(day => families[day.day - 6].any(cast => has_picks(cast, lineup.picks)))

  for part in 0..3 {
    prospects = lineup.prospects(part)
    expect lineup.prospect_count(part) == prospects.size
    for actor in 0..performers.size {
      var picks = copy lineup.picks
      picks[part] = actor
      left = days.filter(
        day => (casting.day is none or casting.day == day)
          and families[day.day - 6].any(cast => has_picks(cast, picks))
      )
      expect (prospects.first_where(it => it.actor == actor)?.days else []) == left
    }
  }
}

test "a large roster is narrowed for five parts over the longest period" {
  set_time_limit(2m)
  period = Period { first: march(1), last: march(1).plus_days(61) else never }
  parts = List.filled_by(5, id => Part {
    id,
    name: "{id}",
    gender: Gender.all[id % 2],
    ages: ages(18, 99),
  })

  gaps = List.filled_by(4, id => Gap { id, older: id / 2, younger: id + 1, least: 20, most: 30 })
  performers = List.filled_by(500, number => {
    low = 18 + number * 7 % 65
    performer(
      number,
      Profile { gender: Gender.all[number % 2], ages: ages(low, low + 10) },
      period.days_from(march(1)),
    )
  })

  lineup = Lineup(casting_of(Family { parts, gaps }, period), performers, [], march(1))
  found = List.filled_by(5, part => lineup.prospects(part))

  // The eldest is two generations above someone of 18, so has to be able to play 58.
  expect found[0].size
    == performers.count(it => it.profile.gender is :woman and it.profile.ages.high >= 58)
  expect found.all(prospects => prospects.all(it => it.days.size == 62))
}

// Searching once for each actor would take many times this limit.
test "a day's candidates are found quickly for any brief, however many actors there are" {
  set_time_limit(2m)
  var rng = random.new(u64(each(1..=6)))
  var parts = List<Part>(), gaps = List<Gap>(), performers = List<Performer>()
  for id in 0..5 {
    gender: Gender? = if rng.below(2) == 0 { none } else { Gender.all[rng.below(2)] }
    parts.push(Part {
      id,
      name: "{id}",
      gender,
      ages: ages(18 + rng.below(20), 99 - rng.below(20)),
    })

    if id == 0 { continue }
    least = rng.below(20) - 5
    gaps.push(Gap { id, older: rng.below(id), younger: id, least, most: least + rng.below(10) })
  }

  for number in 0..40_000 {
    low = 18 + rng.below(70)
    profile = Profile { gender: Gender.all[rng.below(2)], ages: ages(low, low + rng.below(12)) }
    performers.push(performer(number, profile, [march(8)]))
  }

  casting = casting_of(Family { parts, gaps }, Period { first: march(8), last: march(8) })
  lineup = Lineup(casting, performers, [], march(1))
  for part in 0..5 {
    (listed, counted) = tasks.isolated(limits: tasks.Limits { cpu: :total(5s) }, () => {
      (lineup.prospects(part).size, lineup.prospect_count(part))
    })

    expect listed > 0 and listed == counted
  }
}
