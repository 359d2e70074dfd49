// An offer of one part to one actor, as it's saved. It has a copy of all that the actor may know,
// so that nothing they call needs to look at a casting.
import time { Date }
import server/private_rows { Private }
import server/store
import ../share/ages { Age }
import ../share/brief { Shoot }
import ../share/family { Part }
import ../share/profile { Profile }

// An offer holds the actor's day from when it's made, so that two directors can't both get a yes.
pub table Status | holds_day: Bool {
  waiting        | true
  accepted       | true
  declined       | false
  pulled_out     | false
  withdrawn      | false
  moved          | false
}

pub fn Status.is_turned_down(self) -> Bool { self is :declined | :pulled_out }

// What the actor is asked to agree to.
pub data Terms { casting_id: Text, director_id: Text, part: Part, day: Date, age: Age }

pub fn Terms.suit(self, profile: Profile) -> Bool {
  profile.ages.has(@age) and (@part.gender is none or @part.gender == profile.gender)
}

pub type Reply = yes | no

// Whether the shoot can move to this day. Each of a casting's offers has its own copy, with its own
// actor's reply, so there's no question once none is out.
pub data Question { day: Date, reply: Reply? = none }

// `shoot` and `family_size` follow the brief.
pub data Offer {
  terms: Terms,
  shoot: Shoot,
  family_size: Int,
  status: Status = :waiting,
  question: Question? = none,

  // The shoot moved to this day, though the actor had said no to it.
  refused_day: Date? = none,
}

pub fn Offer.turns_down(self, day: Date) -> Bool {
  (@status.is_turned_down() and @terms.day == day) or @refused_day == day
}

// An offer that has moved keeps the yes that carried its actor.
pub fn Offer.has_moved_to(self, day: Date) -> Bool {
  @status is :moved and @question == Question { day, reply: :yes }
}

// A question ends with its offer, or when either day has passed.
pub fn Offer.open_question(self, today: Date) -> Question? {
  question = try @question
  if @status.holds_day and @terms.day >= today and question.day >= today { question } else { none }
}

// The day that a casting's open question is about, given its offers.
pub fn asked_day(offers: [Placed], today: Date) -> Date? {
  offers.filter_map(it => it.offer.open_question(today)).first()?.day
}

// The actor's id, and a count of their own offers. An id that all actors shared would let them
// count each other's.
pub type OfferKey = (Text, Int)

// An offer, with the key that it's saved under.
pub data Placed { key: OfferKey, offer: Offer }

pub fn Placed.actor_id(self) -> Str { @key.0 }
pub fn Placed.number(self) -> Int { @key.1 }

pub fn Placed.is_for(self, actor_id: Str, part_id: Int) -> Bool {
  @actor_id() == actor_id and @offer.terms.part.id == part_id
}

pub data OfferIndexes {
  // also by casting
  casting: store.Index<Text>,
  accepted: store.Index<Text>,
  held_day: store.Index<(Text, Date)>,
  family_size: store.Index<(Text, Int)>,  // of a casting's accepted offers
  asked_day: store.Index<(Text, Date)>,
}

pub OfferIndexes is store.Indexes<OfferKey, Private<Offer>> {
  fn add_keys(edit self, key: OfferKey, stored: Private<Offer>) {
    offer = stored.read_for_index(@casting)
    (casting_id, day, status) = (copy offer.terms.casting_id, offer.terms.day, offer.status)
    (family_size, question) = (offer.family_size, offer.question)
    @casting.add(casting_id)
    if status is :accepted {
      @accepted.add(casting_id)
      @family_size.add((casting_id, family_size))
    }

    if status.holds_day { @held_day.add((key.0, day)) }
    if status.holds_day and question is some(asked) { @asked_day.add((key.0, asked.day)) }
  }
}
