// Plays made-up agencies through the real server, and compares each board with a slow model that
// tries every family. The model keeps its own lists, and shares no code with the server.
import calls { Seen }
import random { Rng }
import test_tabs { css }
import server/scenarios { TestClient }
import ../share/brief { Brief, Period, Shoot }
import ../share/family { Gap }
import ../share/profile { Gender, Profile }
import ./answering { Answer }
import ./castings
import ./free_days
import ./main { play }
import ./moving { Pick }
import ./offer { Status }
import ./offering { Proposal }
import ./people
import ./picking
import ./questions
import ./helpers/agency { Agency }
import ./helpers/samples { ages, march }
import ./helpers/users { director, signed_in }

with scenarios

// ## The model

// Actors, parts and castings are all known by their positions, and days by their number in March.
data ModelActor { profile: Profile, free_days: List<Int>, is_listed: Bool }
data ModelCasting { family: Family, picks: List<Int?>, day: Int? = none }
data ModelOffer { casting: Int, part: Int, actor: Int, day: Int, age: Int, status: Status }
data Seat { actor: Int, age: Int }

// `refusals` has the casting, the part, the actor and the day of each refusal that still counts.
data Model {
  actors: List<ModelActor>,
  castings: List<ModelCasting>,
  offers: List<ModelOffer> = [],
  refusals: List<(Int, Int, Int, Int)> = [],
}

const shooting_days: List<Int> = [6, 7, 8]

fn ModelOffer.is_out(self) -> Bool { @status is :waiting | :accepted }

fn Model.offer_for(self, casting: Int, part: Int) -> ModelOffer? {
  @offers.first_where(it => it.is_out() and it.casting == casting and it.part == part)
}

fn Model.holds_day(self, actor: Int, day: Int) -> Bool {
  @offers.any(it => it.is_out() and it.actor == actor and it.day == day)
}

fn Model.is_confirmed(self, offer: ModelOffer) -> Bool {
  accepted = @offers.count(it => it.casting == offer.casting and it.status is :accepted)
  offer.status is :accepted and accepted == @castings[offer.casting].picks.size
}

// Everyone who could have one part on this day, at each of their ages.
fn Model.seats(self, casting: Int, part: Int, day: Int) -> List<Seat> {
  if @offer_for(casting, part) is some(offer) {
    return if offer.day == day { [Seat { actor: offer.actor, age: offer.age }] } else { [] }
  }

  var seats = List<Seat>()
  wanted = @castings[casting].family.parts[part]
  for actor, it in @actors {
    if @refusals.has((casting, part, actor, day)) { continue }
    if not it.is_listed or not it.free_days.has(day) or @holds_day(actor, day) { continue }
    if wanted.gender is some(gender) and gender != it.profile.gender { continue }
    for age in wanted.ages.low..=wanted.ages.high {
      if it.profile.ages.low <= age <= it.profile.ages.high { seats.push(Seat { actor, age }) }
    }
  }

  seats
}

// Every family that has these picks on this day.
fn Model.families(self, casting: Int, picks: [Int?], day: Int) -> List<List<Seat>> {
  var casts: List<List<Seat>> = [[]]
  for part, pick in picks {
    seats = @seats(casting, part, day).filter(it => pick is none or pick == it.actor)
    casts = casts.flat_map(cast => {
      seats.filter(seat => cast.all(it => it.actor != seat.actor)).map(seat => cast + [seat])
    })

    casts.retain(cast => keeps_gaps(@castings[casting].family, cast))
  }

  casts
}

// It passes over the gaps of parts that haven't been cast yet.
fn keeps_gaps(family: Family, cast: [Seat]) -> Bool {
  family.gaps.all(gap => {
    older = cast.get(position(gap.older)) else return true
    younger = cast.get(position(gap.younger)) else return true
    gap.least <= older.age - younger.age <= gap.most
  })
}

// The days that this actor would leave in this part, from all the families in which it's open.
fn Model.days_by_actor(self, casting: Int, part: Int) -> List<List<Int>> {
  var picks = copy @castings[casting].picks, days = List.filled(@actors.size, List<Int>())
  picks[part] = none
  for day in shooting_days.filter(day => (@castings[casting].day else day) == day) {
    families = @families(casting, picks, day)
    for actor in 0..@actors.size {
      if families.any(cast => cast[part].actor == actor) { days[actor].push(day) }
    }
  }

  days
}

fn Model.possible_days(self, casting: Int) -> List<Int> {
  shooting_days.filter(day => not @families(casting, @castings[casting].picks, day).is_empty())
}

// The families that could be offered now, which differ only in their ages.
fn Model.ready_families(self, casting: Int) -> List<List<Seat>> {
  ModelCasting { picks, day, .. } = @castings[casting]
  open = List.filled_by(picks.size, i => i).filter(part => @offer_for(casting, part) is none)
  if open.is_empty() or open.any(part => picks[part] is none) { return [] }
  @families(casting, picks, day else return [])
}

// The agency once a shoot has moved, but before its replacements have offers. `replies` says, by
// actor, whether they said yes.
fn Model.after_move(self, casting: Int, day: Int, replies: Map<Int, Bool>) -> Model {
  var after = copy self
  after.castings[casting].day = day
  after.castings[casting].picks.fill(none)
  for i, it in @offers {
    if not it.is_out() or it.casting != casting { continue }
    is_coming = replies.get(it.actor) == true
      and @actors[it.actor].free_days.has(day)
      and not @holds_day(it.actor, day)
    after.offers[i].status = if is_coming { :moved } else { :withdrawn }
    refusal = (casting, it.part, it.actor, day)
    if replies.get(it.actor) == false { after.refusals.push(refusal) }
    if is_coming {
      after.offers.push(ModelOffer { ..it, day })
      after.refusals.retain(earlier => earlier != refusal)
    }
  }

  after
}

// ## A made-up agency

// The parts' ids run the other way from their positions, so that mixing the two up would show.
fn part_id(part: Int) -> Int { 9 - part }
fn position(id: Int) -> Int { 9 - id }

// Ages are kept close together, so that actors often suit several parts and gaps are often tight.
fn made_up_family(edit rng: Rng, size: Int) -> Family {
  var parts = List<Part>(), gaps = List<Gap>(), fitting = List<Int>()
  for part in 0..size {
    gender: Gender? = if rng.below(3) > 0 { none } else { Gender.all[rng.below(2)] }
    age = 31 + rng.below(5)
    range = ages(age - rng.below(3), age + rng.below(3))
    parts.push(Part { id: part_id(part), name: "{part}", gender, ages: range })
    for other, other_age in fitting {
      if other + 1 < part and rng.below(4) > 0 { continue }
      (least, most) = (age - other_age - rng.below(2), age - other_age + rng.below(2))
      gaps.push(Gap { id: gaps.size, older: part_id(part), younger: part_id(other), least, most })
    }

    fitting.push(age)
  }

  Family { parts, gaps }
}

// Two directors share ten actors. `reached` names the kinds of case that have come up.
data Trial {
  rng: Rng,
  model: Model,
  agencies: List<Agency>,
  actor_ids: List<Text>,
  reached: Set<Text> = Set(),
}

fn Trial.new(seed: u64) -> Trial {
  var rng = random.new(seed), model = Model { actors: [], castings: [] }
  var actors = Map<Text, TestClient>(), agencies = List<Agency>()
  for actor in 0..10 {
    low = 29 + rng.below(7)
    profile = Profile { gender: Gender.all[rng.below(2)], ages: ages(low, low + 1 + rng.below(3)) }
    var free_days = List<Int>()
    for day in shooting_days {
      if rng.below(6) > 0 { free_days.push(day) }
    }

    actors["a{actor}"] = users.actor(
      "a{actor}",
      profile.gender,
      low,
      profile.ages.high,
      free_days.map(day => time.Day(day)),
    )
    model.actors.push(ModelActor { profile, free_days, is_listed: rng.below(12) > 0 })
  }

  for (name, size) in [("Dina", 4 + rng.below(2)), ("Tarek", 1 + rng.below(5))] {
    (family, client) = (made_up_family(edit rng, size), director(name))
    period = Period { first: march(6), last: march(8) }
    id = client.send(Server.castings.create(Brief {
      shoot: Shoot { title: "Suhoor" },
      period,
      family,
    }))

    agencies.push(Agency { director: client, id, actors })
    model.castings.push(ModelCasting { family, picks: List.filled(size, none) })
  }

  actor_ids = actors.keys().map(name => agencies[0].id_of(name))
  for actor, it in model.actors {
    if not it.is_listed {
      agencies[0].director.send(Server.people.set_disabled(actor_ids[actor], true))
    }
  }

  Trial { rng, model, agencies, actor_ids }
}

// ## Taking the same steps in both

// Mostly this moves a casting on, since steps that were all random would seldom get to an offer.
fn Trial.take_a_step(edit self) {
  casting = @rng.below(2)
  picks = copy @model.castings[casting].picks
  open = List.filled_by(picks.size, i => i).filter(part => @model.offer_for(casting, part) is none)
  part = @rng.choice(open.filter(it => picks[it] is none)) else @rng.choice(open) else 0
  @compare_board(casting, part)

  if open.is_empty() or @rng.below(10) == 0 { return @end_or_accept_an_offer(casting) }
  if not @model.ready_families(casting).is_empty() { return @send(casting) }
  days = @model.days_by_actor(casting, part)
  candidates = List.filled_by(days.size, actor => actor).filter(actor => not days[actor].is_empty())
  possible_days = @model.possible_days(casting)
  if @rng.below(8) == 0 { return @pick(casting, part, @rng.below(@actor_ids.size)) }
  if not picks.has(none) and @rng.choice(possible_days) is some(day) {
    return @choose_day(casting, day)
  }

  if @rng.choice(candidates) is some(actor) { return @pick(casting, part, actor) }
  if open.size < picks.size { return @end_or_accept_an_offer(casting) }
  @start_again(casting)
}

fn Trial.compare_board(edit self, casting: Int, part: Int) {
  board = @agencies[casting].board(part_id(part))
  expect board.possible_days.map(day => Int(day.day)) == @model.possible_days(casting)
  expect (board.proposal is none) == @model.ready_families(casting).is_empty()

  days_by_actor = @model.days_by_actor(casting, part)
  count = days_by_actor.count(days => not days.is_empty())
  expect board.candidates.size == count and board.seats[part].candidate_count == count
  for actor, days in days_by_actor {
    listed = board.candidates.first_where(it => it.card.id == @actor_ids[actor])?.days else []
    expect listed.map(day => Int(day.day)) == days
  }

  if count > 0 and @model.offers.any(it => it.is_out() and it.casting != casting) {
    @reached.add("candidates beside another casting's offers")
  }
}

fn Trial.pick(edit self, casting: Int, part: Int, actor: Int) {
  agency = @agencies[casting]
  reply =
    agency.director.post_call(Server.picking.pick(agency.id, part_id(part), @actor_ids[actor]))
  is_candidate = not @model.days_by_actor(casting, part)[actor].is_empty()
  expect reply.status() == if is_candidate { 200 } else { 400 }
  if is_candidate { @model.castings[casting].picks[part] = actor }
}

fn Trial.choose_day(edit self, casting: Int, day: Int?) {
  agency = @agencies[casting]
  agency.director.send(Server.picking.choose_day(agency.id, day.map(it => march(it))))
  @model.castings[casting].day = day
}

fn Trial.start_again(edit self, casting: Int) {
  @choose_day(casting, none)
  agency = @agencies[casting]
  for part in 0..@model.castings[casting].picks.size {
    agency.director.send(Server.picking.unpick(agency.id, part_id(part)))
    @model.castings[casting].picks[part] = none
  }
}

// The server chooses the ages, which have to make one of the model's families.
fn Trial.send(edit self, casting: Int) {
  (agency, families) = (@agencies[casting], @model.ready_families(casting))
  proposed = agency.board().proposal else never
  agency.director.send(Server.offering.send(agency.id, Seen.of(proposed)))
  @add_offers(casting, proposed, families)
}

fn Trial.add_offers(edit self, casting: Int, proposed: Proposal, families: [List<Seat>]) {
  for it in proposed.offers {
    (part, actor) = (position(it.part.id), @actor_ids.find(it.actor_id) else never)
    @model.offers.push(ModelOffer {
      casting,
      part,
      actor,
      day: proposed.day.day,
      age: it.age,
      status: :waiting,
    })

    @model.castings[casting].picks[part] = none
  }

  size = families[0].size
  offers = List.filled_by(size, part => @model.offer_for(casting, part) else never)
  expect families.has(offers.map(it => Seat { actor: it.actor, age: it.age }))
  expect offers.all(it => it.day == @model.castings[casting].day)
  @reached.add(
    "{if proposed.offers.size < size { "a replacement among" } else { "a family of" }} {size}"
  )
}

fn Trial.end_or_accept_an_offer(edit self, casting: Int) {
  out = @model.offers.filter(it => it.is_out() and it.casting == casting)
  offer = copy @rng.choice(out) else return
  (agency, at) = (copy @agencies[casting], @model.offers.find(offer) else never)
  if @rng.below(4) == 0 { return @withdraw(offer) }

  (answer, status): (Answer, Status) = if offer.status is :accepted {
    (:pull_out, :pulled_out)
  } else if @rng.below(3) == 0 {
    (:accept, :accepted)
  } else {
    (:decline, :declined)
  }

  client = agency.actor("a{offer.actor}")
  number = @model.offers[..at + 1].count(it => it.actor == offer.actor)
  mine =
    client.send(Server.answering.mine()).first_where(it => it.details.number == number) else never
  client.send(Server.answering.answer(Seen.of(mine.details), answer))
  @model.offers[at].status = status
  if answer is not :accept {
    @model.refusals.push((casting, offer.part, offer.actor, offer.day))
  }
}

fn Trial.withdraw(edit self, offer: ModelOffer) {
  @agencies[offer.casting].withdraw_part(part_id(offer.part))
  @model.offers[@model.offers.find(offer) else never].status = :withdrawn
  @model.castings[offer.casting].picks[offer.part] = offer.actor
}

// A director can do this unless the actor holds a part in the other's casting. Half of those who
// leave come straight back.
fn Trial.disable_an_actor(edit self) {
  actor = @rng.choice(@model.offers.filter(it => it.is_out()))?.actor else return
  (casting, id) = (@rng.below(2), copy @actor_ids[actor])
  is_allowed =
    @model.offers.all(it => it.actor != actor or not it.is_out() or it.casting == casting)
  reply = @agencies[casting].director.post_call(Server.people.set_disabled(id, true))
  expect reply.status() == if is_allowed { 200 } else { 403 }
  if not is_allowed { return }

  for edit offer in @model.offers {
    if offer.actor == actor and offer.is_out() { offer.status = :withdrawn }
  }

  @model.actors[actor].is_listed = @rng.below(2) == 0
  if @model.actors[actor].is_listed {
    @agencies[casting].director.send(Server.people.set_disabled(id, false))
    client = signed_in("a{actor}")
    for edit agency in @agencies { agency.actors["a{actor}"] = client }
  }
}

// Asks the cast about another day, and gives their replies. A few then take that day back.
fn Trial.ask(edit self, casting: Int, day: Int) -> Map<Int, Bool> {
  agency = copy @agencies[casting]
  agency.director.send(Server.questions.ask(agency.id, march(day)))
  var replies = Map<Int, Bool>()
  all_are_keen = @rng.below(2) == 0
  for it in @model.offers.filter(it => it.is_out() and it.casting == casting) {
    if not all_are_keen and @rng.below(4) == 0 { continue }
    (client, is_yes) = (agency.actor("a{it.actor}"), all_are_keen or @rng.below(3) > 0)
    asked = client.send(Server.answering.mine())
        .first_where(
          mine => mine.details.day == march(it.day) and mine.question is not none
        )?.question?.asked
      else never
    reply = client.post_call(
      Server.answering.answer_question(Seen.of(asked), if is_yes { :yes } else { :no })
    )
    is_refused = is_yes and @model.holds_day(it.actor, day)
    expect reply.status() == if is_refused { 400 } else { 200 }
    if is_refused { continue }
    replies[it.actor] = is_yes

    // A no takes the day off, unless they hold it. Only one question is ever open here.
    if @model.holds_day(it.actor, day) { continue }
    @model.actors[it.actor].free_days.retain(free => free != day)
    if not is_yes { continue }
    if @rng.below(8) == 0 {
      client.send(Server.free_days.set([march(day)], false))
    } else {
      @model.actors[it.actor].free_days.push(day)
    }
  }

  replies
}

// The question is canceled if no family can be made on its day.
fn Trial.try_a_move(edit self, casting: Int) {
  old_day = @model.offers.first_where(it => it.is_out() and it.casting == casting)?.day else return
  day = @rng.choice(shooting_days.filter(it => it != old_day)) else never
  (agency, replies) = (copy @agencies[casting], @ask(casting, day))
  var after = @model.after_move(casting, day, replies), picks = List<Pick>()
  for part in 0..after.castings[casting].picks.size {
    if after.offer_for(casting, part) is not none { continue }
    preview =
      agency.director.send(Server.moving.preview(agency.id, picks, part_id(part))) else never
    days = after.days_by_actor(casting, part)
    candidates = List.filled_by(days.size, actor => actor).filter(it => not days[it].is_empty())
    expect preview.plan is none
    expect preview.board.candidates.map(it => it.card.id).sorted()
      == candidates.map(actor => copy @actor_ids[actor]).sorted()

    actor = @rng.choice(candidates) else return agency.call_off()
    after.castings[casting].picks[part] = actor
    picks.push(Pick { part_id: part_id(part), actor_id: @actor_ids[actor] })
  }

  plan = agency.director.send(Server.moving.preview(agency.id, picks, none))?.plan else never
  agency.director.send(Server.moving.move(agency.id, Seen.of(plan)))
  families = after.families(casting, after.castings[casting].picks, day)
  @model = after
  @add_offers(casting, Proposal { day: march(day), offers: plan.offers }, families)
  @reached.add(if picks.is_empty() { "a move of everyone" } else { "a move with replacements" })
}

// Each actor is shown just the offers that they've had, and which of their shoots are confirmed.
fn Trial.compare_offers(self) {
  for actor in 0..@actor_ids.size {
    if not @model.actors[actor].is_listed { continue }
    mine = @agencies[0].actor("a{actor}").send(Server.answering.mine())
    offers = @model.offers.filter(it => it.actor == actor).sorted_by(it => it.day)
    expect mine.map(
      it => (Int(it.details.day.day), Int(it.details.age), it.details.status, it.is_confirmed)
    ) == offers.map(it => (it.day, it.age, it.status, @model.is_confirmed(it)))
  }
}

fn run_trial(seed: u64) -> Set<Text> {
  var trial = Trial(seed)
  for _ in 0..60 { trial.take_a_step() }
  for _ in 0..3 {
    trial.disable_an_actor()
    for _ in 0..4 { trial.take_a_step() }
  }

  trial.compare_offers()
  trial.reached
}

test "the board agrees with trying every family, as offers are made, refused and replaced" (
  seed: u64,
) {
  set_time_limit(2m)
  play(() => { _ = run_trial(seed) })
}

test "the made-up agencies do get as far as replacements, in families of four and five" {
  play(() => {
    reached = run_trial(9)
    expect reached.has("a replacement among 4") and reached.has("a replacement among 5")
    expect reached.has("candidates beside another casting's offers")
  })
}

fn run_moves(seed: u64) -> Set<Text> {
  var trial = Trial(seed)
  for _ in 0..20 { trial.take_a_step() }
  for turn in 0..10 {
    trial.try_a_move(turn % 2)
    for _ in 0..3 { trial.take_a_step() }
  }

  trial.compare_offers()
  trial.reached
}

test "replacements and moves agree with trying every family" (seed: u64) {
  set_time_limit(2m)
  play(() => { _ = run_moves(seed) })
}

test "the made-up agencies do get as far as moves, with replacements and without" {
  play(() => {
    reached = run_moves(2)
    expect reached.has("a move of everyone") and reached.has("a move with replacements")
  })
}

// ## What the director is told

// Leaves a part penciled in, and then has one of the picks take a day off.
fn Trial.upset_a_pick(edit self, casting: Int) {
  offer = @rng.choice(@model.offers.filter(it => it.is_out() and it.casting == casting))
  if offer is some(it) { @withdraw(it) }
  actor = @rng.choice(@model.castings[casting].picks.filter_map(it => it)) else return
  day = @model.castings[casting].day else @rng.choice(shooting_days) else never
  if not @model.actors[actor].is_listed or @model.holds_day(actor, day) { return }
  @agencies[0].actor("a{actor}").send(Server.free_days.set([march(day)], false))
  @model.actors[actor].free_days.retain(free => free != day)
}

fn Trial.compare_advice(edit self, casting: Int) {
  ModelCasting { picks, day, .. } = copy @model.castings[casting]
  wanted = shooting_days.filter(it => (day else it) == it)
  nobody: List<Int?> = List.filled(picks.size, none)
  works = wanted.any(it => not @model.families(casting, picks, it).is_empty())
  could_work = wanted.any(it => not @model.families(casting, nobody, it).is_empty())
  has_offers = @model.offers.any(it => it.is_out() and it.casting == casting)

  tab = @agencies[casting].open_board()
  advice = tab.texts(css(".cloth > p")).join("")
  expect advice.starts_with("Nobody completes") == (has_offers and not could_work)
  if could_work {
    expect advice.contains("Change a pick") == not works
    expect not tab.screen().contains("Nobody")
  }

  tab.close()
  if has_offers and not works {
    @reached.add(if could_work { "a bad pick" } else { "a dead end" })
  }
}

fn run_upsets(seed: u64) -> Set<Text> {
  var trial = Trial(seed)
  for turn in 0..6 {
    for _ in 0..8 { trial.take_a_step() }
    trial.upset_a_pick(turn % 2)
    trial.compare_advice(turn % 2)
  }

  trial.reached
}

test "the board says to change a pick whenever that's enough, and gives up only when it isn't" (
  seed: u64,
) with test_tabs {
  set_time_limit(5m)
  play(() => { _ = run_upsets(seed) })
}

test "the made-up agencies do get stuck with offers out, both by a pick and for good"
    with test_tabs {
  play(() => {
    reached = run_upsets(0)
    expect reached.has("a bad pick") and reached.has("a dead end")
  })
}

// Picks someone for each part that has nobody coming. They mostly suit it, but needn't fit the
// rest.
fn Trial.pick_carelessly(edit self, after: Model, casting: Int, day: Int) -> List<Int?> {
  var picks = copy after.castings[casting].picks
  for part in 0..picks.size {
    if after.offer_for(casting, part) is not none { continue }
    picks[part] = @rng.choice(after.seats(casting, part, day))?.actor else @rng.below(10)
    if @rng.below(10) == 0 { picks[part] = @rng.below(10) }
  }

  picks
}

fn Trial.compare_warnings(edit self, casting: Int) {
  old_day = @model.offers.first_where(it => it.is_out() and it.casting == casting)?.day else return
  day = @rng.choice(shooting_days.filter(it => it != old_day)) else never
  (agency, replies) = (copy @agencies[casting], @ask(casting, day))
  after = @model.after_move(casting, day, replies)
  for _ in 0..6 {
    picks = @pick_carelessly(after, casting, day)
    var chosen = List<Pick>()
    for part, pick in picks {
      if pick is some(actor) {
        chosen.push(Pick { part_id: part_id(part), actor_id: @actor_ids[actor] })
      }
    }

    preview = agency.director.send(Server.moving.preview(agency.id, chosen, none)) else never
    (seats, works) = (preview.board.seats, not after.families(casting, picks, day).is_empty())
    expect (preview.plan is not none) == works
    expect seats.any(it => it.offer is none and it.trouble is not none) == not works
    if works { continue }

    // If changing one pick would do, that pick has a warning.
    for part, seat in seats {
      var others = copy picks
      others[part] = none
      expect seat.trouble is not none or after.families(casting, others, day).is_empty()
    }
  }

  agency.call_off()
}

test "whenever each part has someone and a move can't be reviewed, the picks at fault say why" (
  seed: u64,
) {
  set_time_limit(2m)
  play(() => {
    var trial = Trial(seed)
    for _ in 0..24 { trial.take_a_step() }
    for turn in 0..6 { trial.compare_warnings(turn % 2) }
  })
}
