// The family that a director wants: its parts, and the age gaps between them.
import ./ages { AgeRange }
import ./playing_ages { Link, Years }
import ./profile { Gender }

pub const max_parts = 5

// That's one for each pair of five parts.
pub const max_gaps = 10

pub type PartName = Text
  where not it.is_blank() and it.char_count() <= 40, "Name the part, in up to 40 characters."

// In Egyptian pounds.
pub type Fee = Int where it >= 0, "A fee can't be negative."

pub fn pounds(fee: Int) -> Text { "EGP {fee.with_commas()}" }

// With no gender, anyone can play it.
pub data Part { key id: Int, name: PartName, gender: Gender?, ages: AgeRange, fee: Fee? = none }

// `older` and `younger` are parts' ids. A negative number of years lets them be the other way
// round.
pub data Gap { key id: Int, older: Int, younger: Int, least: Years, most: Years }
  where older != younger, "A gap is between two different parts.",
    least <= most, "Put the smaller number of years first."

pub data Family { parts: List<Part>, gaps: List<Gap> }
  where 1 <= parts.size <= max_parts, "A family has from one to five parts.",
    gaps.size <= max_gaps, "A family has up to ten gaps.",
    are_distinct(parts), "Give each part a name of its own.",
    gaps.all(gap => has_id(parts, gap.older) and has_id(parts, gap.younger)),
    "A gap names a part that isn't in the family."

fn has_id(parts: [Part], id: Int) -> Bool { parts.any(part => part.id == id) }

fn are_distinct(parts: [Part]) -> Bool {
  parts.all(part => parts.count(it => it.id == part.id or it.name.trim() == part.name.trim()) == 1)
}

pub proof fn ids_differ(family: Family) {
  claim every i in 0..family.parts.size {
    every j in 0..family.parts.size { i == j or family.parts[i].id != family.parts[j].id }
  }
}

pub fn Family.position_of(self, part_id: Int) -> Size? { @parts.find_where(it => it.id == part_id) }

// The links are the gaps, by the parts' positions.
pub spec fn Family.has_links(self, links: [Link]) -> Bool {
  links.size == @gaps.size and every i in 0..links.size {
    @parts.get(links[i].older)?.id == @gaps[i].older
      and @parts.get(links[i].younger)?.id == @gaps[i].younger
      and (links[i].least, links[i].most) == (@gaps[i].least, @gaps[i].most)
  }
}

pub fn Family.links(self) -> List<Link> {
  claim @has_links(result)

  @gaps.map(gap => Link {
    older: @position_of(gap.older) else panic("a gap's parts are in its family"),
    younger: @position_of(gap.younger) else panic("a gap's parts are in its family"),
    least: gap.least,
    most: gap.most,
  })
}

// The ages that each part can have before anyone is cast, or none if the gaps can't all hold.
pub fn Family.spans(self) -> List<AgeRange>? {
  playing_ages.spans(@parts.map(part => part.ages), @links())
}
