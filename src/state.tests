// These tests break each rule in `State.rules` on purpose. The mutations never do, so nothing else
// would notice if a rule were weakened or removed.
import ../share/profile { Gender }
import ./offer { Question, Reply, Status, Terms }
import ./helpers/samples { ages, iftar, march }

const shoot_day = Date { year: 2027, month: 3, day: 8 }
const woman = Profile { gender: :woman, ages: ages(30, 45) }

// Dina has two castings of `iftar` for the same day, and three actors are free on it.
fn sample_state() -> State {
  var sample = State {}
  sample.actors.put("samia", Actor { profile: Profile { gender: :woman, ages: ages(55, 70) } })
  sample.actors.put("mona", Actor { profile: woman })
  sample.actors.put("omar", Actor { profile: Profile { gender: :man, ages: ages(18, 22) } })
  for id in ["samia", "mona", "omar"] { sample.free_days.put(id, [shoot_day]) }
  for id in ["iftar", "suhoor"] {
    sample.castings.put(id, Private("dina", Casting { brief: iftar(), day: shoot_day }))
  }

  sample
}

// Saves an offer for each part in turn, without any of the checks that sending makes.
fn force_offers(edit db: State, casting_id: Str, cast: [(Str, Int)], day: Date = shoot_day) {
  for i, (actor_id, age) in cast {
    terms = Terms { casting_id, director_id: "dina", part: iftar().family.parts[i % 3], day, age }
    offer = Offer { terms, shoot: iftar().shoot, family_size: 3 }
    db.offers.insert((actor_id, db.offers.count_under(actor_id) + 1), Private(actor_id, offer))
  }
}

const family: [(Str, Int)] = [("samia", 63), ("mona", 42), ("omar", 20)]

// Gives the first rule that's broken if `user_id` makes this edit.
fn broken_by(
  before: State,
  user_id: Str,
  role: Role,
  make_edit: fn(edit State),
  today: Date = march(1),
) -> Text? {
  var after = copy before, tx = saved_state.fake_tx(user_id, today.start_of_day(), role.rank())
  make_edit(edit after)
  saved_state.run_rules(before, after, edit tx)
  tx.broken_rule.map(rule => "{rule.text()}")
}

fn is_allowed(user_id: Str, role: Role = :actor, make_edit: fn(edit State)) -> Bool {
  broken_by(sample_state(), user_id, role, make_edit) is none
}

test "only a director can set someone else's name" {
  expect is_allowed("mona", db => db.names.put("mona", "Mona"))
  expect not is_allowed("omar", db => db.names.put("mona", "Mona"))
  expect is_allowed("dina", :director, db => db.names.put("mona", "Mona"))
}

test "only an actor can change their profile or their free days" {
  changed = Actor { profile: Profile { ..woman, about: "Sings" } }
  expect is_allowed("mona", db => db.actors.put("mona", changed))
  expect not is_allowed("omar", each(:actor, :admin), db => db.actors.put("mona", changed))
  expect is_allowed("mona", db => db.free_days.put("mona", []))
  expect not is_allowed("dina", :admin, db => db.free_days.put("mona", []))
}

test "only its director or an admin can change a casting" {
  expect is_allowed("dina", :director, db => db.castings.remove("iftar"))
  expect is_allowed("boss", :admin, db => db.castings.remove("iftar"))
  expect not is_allowed("dina", :actor, db => db.castings.remove("iftar"))
  expect not is_allowed("tarek", :director, db => db.castings.remove("iftar"))

  (id, owner) = each(("iftar", "tarek"), ("new", "dina"))
  expect not is_allowed("tarek", :director, db => db.castings.put(id, Private(owner, Casting {
    brief: iftar(),
  })))
}

test "only a director can take someone off the roster" {
  expect is_allowed("dina", :director, db => db.unlisted.put("mona", ()))
  expect not is_allowed("omar", db => db.unlisted.put("mona", ()))
}

fn is_offerable(before: State, cast: [(Str, Int)], day: Date = shoot_day) -> Bool {
  broken_by(before, "dina", :director, db => force_offers(edit db, "iftar", cast, day)) is none
}

test "a family is offered only at ages that satisfy all the gaps, the parts and the actors" {
  expect is_offerable(sample_state(), family)

  // In turn these break the first gap at each end, the second gap, and Mona's range.
  (samia, mona, omar) = each((61, 42, 20), (68, 42, 20), (63, 42, 21), (67, 46, 20))
  expect not is_offerable(sample_state(), [("samia", samia), ("mona", mona), ("omar", omar)])
}

test "a family is offered only whole, with one suitable actor to each part" {
  var before = sample_state()
  before.actors.put("nadia", Actor { profile: Profile { gender: :woman, ages: ages(18, 70) } })
  before.free_days.put("nadia", [shoot_day])
  expect not is_offerable(before, family[..2])
  expect not is_offerable(before, family + [("nadia", 63)])
  expect not is_offerable(before, family[..2] + [("nadia", 20)])
}

test "a family is offered only for the casting's day, and only if everyone is free on it" {
  var before = sample_state()
  for id in ["samia", "mona", "omar"] { before.free_days.put(id, [shoot_day, march(9)]) }
  expect not is_offerable(before, family, march(9))
  before.free_days.put("omar", [march(9)])
  expect not is_offerable(before, family)
}

test "nobody holds two parts on one day, in one family or in two" {
  var before = sample_state()
  before.actors.put("mona", Actor { profile: Profile { gender: :woman, ages: ages(30, 70) } })
  expect not is_offerable(before, [("mona", 63), ("mona", 42), ("omar", 20)])
  force_offers(edit before, "suhoor", family)
  expect not is_offerable(before, family)
}

fn with_offers() -> State {
  var sample = sample_state()
  force_offers(edit sample, "iftar", family)
  sample
}

fn change_offer(edit db: State, actor_id: Str, change: fn(edit Offer)) {
  var offer = copy inside(db.offers.get((actor_id, 1)) else never)
  change(edit offer)
  db.put_offer(Placed { key: (actor_id, 1), offer })
}

fn change_monas_offer(edit db: State, change: fn(edit Offer)) {
  change_offer(edit db, "mona", change)
}

test "only the actor answers an offer, and only its director or an admin withdraws it" {
  (user_id, role) = each(
    ("mona", Role.actor),
    ("omar", Role.actor),
    ("dina", Role.director),
    ("tarek", Role.director),
    ("boss", Role.admin),
  )
  status = each(Status.accepted, Status.declined, Status.pulled_out, Status.withdrawn)
  is_proper = match status {
    :accepted | :declined => user_id == "mona"
    :withdrawn => user_id is "dina" | "boss"
    else => false
  }

  expect is_proper
    == (broken_by(with_offers(), user_id, role, db => change_monas_offer(edit db, it => {
      it.status = status
    })) is none)
}

test "an offer keeps its terms, is never removed, and doesn't change after its day" {
  before = with_offers()
  expect broken_by(before, "dina", :director, db => change_monas_offer(edit db, it => {
    it.terms.part.fee = 1
  })) is not none

  expect broken_by(before, "boss", :admin, db => db.offers.remove(("mona", 1))) is not none

  today = march(each(8, 9))
  broken = broken_by(
    before,
    "mona",
    :actor,
    db => change_monas_offer(edit db, it => { it.status = :accepted }),
    today,
  )
  expect (broken is none) == (today == shoot_day)
}

test "an actor stays free and able to play the parts that they hold" {
  younger = Actor { profile: Profile { gender: :woman, ages: ages(30, 41) } }
  expect broken_by(with_offers(), "mona", :actor, db => db.actors.put("mona", younger)) is not none
  expect broken_by(with_offers(), "mona", :actor, db => db.free_days.put("mona", [])) is not none
  expect broken_by(with_offers(), "mona", :actor, db => db.free_days.put("mona", [march(9)]))
    == "an actor stays free on the days that they hold"
}

test "an actor who holds a part can narrow their ages to its age, but not change their gender" {
  (gender, low, high) = (each(Gender.woman, Gender.man), each(41, 42, 43), each(41, 42, 43))
  if low > high { return }
  changed = Actor { profile: Profile { gender, ages: ages(low, high) } }
  broken = broken_by(with_offers(), "mona", :actor, db => db.actors.put("mona", changed))
  expect (broken is none) == (gender is :woman and low <= 42 <= high)
}

test "a casting stays true to the offers that are out" {
  var changed = Casting { brief: iftar(), day: shoot_day }
  match each(0..3) {
    0 => changed.day = march(9)
    1 => changed.brief.family.gaps[0].least = 22
    else => changed.brief.family.parts[1].fee = 1
  }

  expect broken_by(
    with_offers(),
    "dina",
    :director,
    db => db.castings.put("iftar", Private("dina", changed)),
  ) is not none
  expect broken_by(with_offers(), "dina", :director, db => db.castings.remove("iftar")) is not none
}

test "an age that suits the actor and the gaps still has to suit the part" {
  var before = sample_state(), brief = iftar()
  brief.family.gaps.clear()
  before.castings.put("iftar", Private("dina", Casting { brief, day: shoot_day }))
  age = each(59, 60)
  expect is_offerable(before, [("samia", age), ("mona", 42), ("omar", 20)]) == (age == 60)
}

test "an offer stays its own actor's, who can't rewrite the shoot in it" {
  before = with_offers()
  handed_over = Private("omar", copy inside(before.offers.get(("mona", 1)) else never))
  expect broken_by(before, "dina", :director, db => db.offers.put(("mona", 1), handed_over))
    is not none
  expect broken_by(before, "mona", :actor, db => change_monas_offer(edit db, it => {
    it.shoot.location = "Aswan"
  })) is not none
}

// ## Moving a shoot

fn put_question(edit db: State, actor_id: Str, question: Question) {
  change_offer(edit db, actor_id, it => { it.question = question })
}

test "only the actor replies to a question, and only about the day that was asked" {
  var before = with_offers()
  put_question(edit before, "mona", Question { day: march(10) })
  (user_id, role) =
    each(("mona", Role.actor), ("omar", Role.actor), ("dina", Role.director), ("boss", Role.admin))
  replied = Question { day: march(each(10, 11)), reply: each(:yes, :no) }
  expect (broken_by(before, user_id, role, db => put_question(edit db, "mona", replied)) is none)
    == (user_id == "mona" and replied.day == march(10))
}

test "a casting has one open question at most, and its period keeps that day" {
  var before = with_offers()
  day = march(each(10, 11, 13))
  asking = Question { day }
  expect (broken_by(before, "dina", :director, db => put_question(edit db, "omar", asking)) is none)
    == (day != march(13))

  put_question(edit before, "mona", Question { day: march(10) })
  expect (broken_by(before, "dina", :director, db => put_question(edit db, "omar", asking)) is none)
    == (day == march(10))

  var shorter = Casting { brief: iftar(), day: shoot_day }
  shorter.brief.period.last = march(9)
  expect broken_by(
    before,
    "dina",
    :director,
    db => db.castings.put("iftar", Private("dina", shorter)),
  ) is not none
}

// Moves the casting and these actors to the 10th, without any of the checks that moving makes.
fn force_move(edit db: State, actor_ids: [Str]) {
  db.castings.put("iftar", Private("dina", Casting { brief: iftar(), day: march(10) }))
  for actor_id in actor_ids {
    was = copy inside(db.offers.get((actor_id, 1)) else never)
    change_offer(edit db, actor_id, it => { it.status = :moved })
    offer = Offer { ..was, terms: Terms { ..was.terms, day: march(10) }, question: none }
    db.add_offer(Placed { key: (actor_id, 2), offer })
  }
}

// Everyone has accepted, is free on the 10th, and has said yes to it.
fn ready_to_move() -> State {
  var sample = with_offers()
  for (id, _) in family {
    sample.free_days.put(id, [shoot_day, march(10)])
    change_offer(edit sample, id, it => { it.status = :accepted })
    put_question(edit sample, id, Question { day: march(10), reply: :yes })
  }

  sample
}

test "an acceptance is carried only to a day that its own actor said yes to" {
  var before = ready_to_move()
  hers = Question { day: march(each(10, 11)), reply: each(none, some(Reply.no), some(Reply.yes)) }
  put_question(edit before, "mona", hers)
  broken =
    broken_by(before, "dina", :director, db => force_move(edit db, ["samia", "mona", "omar"]))
  expect (broken is none) == (hers == Question { day: march(10), reply: :yes })
}

test "a move can't accept an offer that was waiting, leave someone behind, or be another's doing" {
  var before = ready_to_move()
  everyone: [Str] = ["samia", "mona", "omar"]
  expect broken_by(before, "dina", :director, db => force_move(edit db, everyone[..2])) is not none
  expect broken_by(before, "tarek", :director, db => force_move(edit db, everyone)) is not none

  change_offer(edit before, "mona", it => { it.status = :waiting })
  expect broken_by(before, "dina", :director, db => force_move(edit db, everyone)) is none
  expect broken_by(before, "dina", :director, db => {
    force_move(edit db, everyone)
    hers = copy inside(db.offers.get(("mona", 2)) else never)
    db.put_offer(Placed { key: ("mona", 2), offer: Offer { ..hers, status: :accepted } })
  }) is not none
}
