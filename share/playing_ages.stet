// Finds one age for each part so that all the gaps hold together. Testing each gap by itself isn't
// enough: a mother may have to be 40 for her daughter's sake, and 50 for her own mother's.
import ./ages { Age, AgeRange, oldest_age, youngest_age }

pub type Years = Int where -81 <= it <= 81, "Two adults are at most 81 years apart."

// The part at position `older` is from `least` to `most` years older than the one at `younger`.
pub data Link { older: Size, younger: Size, least: Years, most: Years }

pub fn are_within(links: [Link], part_count: Int) -> Bool {
  links.all(link => link.older < part_count and link.younger < part_count)
}

pub spec fn keep_gaps(ages: [Age], links: [Link]) -> Bool {
  every link in links {
    link.older < ages.size
      and link.younger < ages.size
      and link.least <= ages[link.older] - ages[link.younger] <= link.most
  }
}

// Each part's age is in one of that part's ranges, and all the gaps hold.
pub spec fn fit_some(ages: [Age], choices: [List<AgeRange>], links: [Link]) -> Bool {
  ages.size == choices.size
    and (every i in 0..ages.size {
      any range in choices[i] { range.low <= ages[i] <= range.high }
    })
    and keep_gaps(ages, links)
}

// The same, where each part has just one range.
pub spec fn fit(ages: [Age], ranges: [AgeRange], links: [Link]) -> Bool {
  ages.size == ranges.size
    and (every i in 0..ages.size { ranges[i].low <= ages[i] <= ranges[i].high })
    and keep_gaps(ages, links)
}

// Gives the youngest ages that fit, or none if no ages do. Everyone starts as young as they can be,
// and whoever is too young for a gap grows just old enough. That never skips an answer.
pub fn youngest(choices: [List<AgeRange>], links: [Link]) -> List<Age>? {
  require are_within(links, choices.size)
  claim if result is some(found) { fit_some(found, choices, links) }
  claim every other: List<Age> {
    if fit_some(other, choices, links) {
      result is some(found) and every i in 0..other.size { found[i] <= other[i] }
    }
  }

  claim terminates

  var ages = List<Age>()
  for ranges in choices { ages.push(try first_age(ranges, youngest_age)) }

  while links.first_where(link => is_broken(link, ages)) is some(link) {
    decreases ages.sum(age => oldest_age - age)

    (part, needed) = if ages[link.older] - ages[link.younger] < link.least {
      (link.older, ages[link.younger] + link.least)
    } else {
      (link.younger, ages[link.older] - link.most)
    }

    ages[part] = try first_age(choices[part], needed)
  }

  ages
}

fn is_broken(link: Link, ages: [Age]) -> Bool {
  not (link.least <= ages[link.older] - ages[link.younger] <= link.most)
}

// The lowest age that's at least `needed` and is in one of the ranges.
fn first_age(ranges: [AgeRange], needed: Int) -> Age? {
  claim if result is some(age) {
    age >= needed and any range in ranges { range.low <= age <= range.high }
  }

  claim every range in ranges {
    if range.high >= needed { result is some(age) and age <= max(range.low, needed) }
  }

  var lowest: Age? = none
  for range in ranges {
    if range.high < needed { continue }
    if range.low <= needed { return needed }
    lowest = min(range.low, lowest else oldest_age)
  }

  lowest
}

// Gives the youngest and the oldest that each part can be, or none if no ages fit.
pub fn spans(ranges: [AgeRange], links: [Link]) -> List<AgeRange>? {
  require are_within(links, ranges.size)

  claim if result is some(found) {
    fit(found.map(span => span.low), ranges, links)
      and fit(found.map(span => span.high), ranges, links)
  }

  claim every other: List<Age> {
    if fit(other, ranges, links) {
      result is some(found)
        and every i in 0..other.size { found[i].low <= other[i] <= found[i].high }
    }
  }

  lows = try youngest(ranges.map(range => [range]), links)
  highs = try oldest(ranges, links)
  List.filled_by(ranges.size, i => AgeRange { low: lows[i], high: highs[i] })
}

// With the scale of ages turned upside down, the youngest are the oldest.
fn oldest(ranges: [AgeRange], links: [Link]) -> List<Age>? {
  require are_within(links, ranges.size)
  claim if result is some(found) { fit(found, ranges, links) }
  claim every other: List<Age> {
    if fit(other, ranges, links) {
      result is some(found) and every i in 0..other.size { other[i] <= found[i] }
    }
  }

  choices: List<List<AgeRange>> =
    ranges.map(range => [AgeRange { low: turn(range.high), high: turn(range.low) }])
  turned_links = links.map(link => Link { ..link, older: link.younger, younger: link.older })
  prove every other: List<Age> {
    if fit(other, ranges, links) { fit_some(other.map(turn), choices, turned_links) }
  }

  (try youngest(choices, turned_links)).map(turn)
}

fn turn(age: Age) -> Age { youngest_age + oldest_age - age }

// Gives the ages to offer, which are halfway between the youngest that fit and the oldest. Actors
// are then well inside their ranges, and there's room on both sides for a replacement.
pub fn middle(ranges: [AgeRange], links: [Link]) -> List<Age>? {
  require are_within(links, ranges.size)

  claim if result is some(found) { fit(found, ranges, links) }
  claim every other: List<Age> {
    if fit(other, ranges, links) { result is not none }
  }

  (try spans(ranges, links)).map(span => (span.low + span.high) / 2)
}
