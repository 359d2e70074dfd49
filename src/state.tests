// These tests break each rule in `State.rules` on purpose. The mutations never do, so nothing else
// would notice if a rule were weakened or removed.
import ../share/ages { AgeRange }
import ./castings { iftar }

const shoot_day = Date { year: 2027, month: 3, day: 8 }
const woman = Profile { gender: :woman, ages: AgeRange { low: 30, high: 45 } }

fn sample_state() -> State {
  var sample = State {}
  sample.actors.put("mona", Actor { profile: woman })
  sample.castings.put("iftar", Private("dina", Casting { brief: iftar() }))
  sample
}

// Returns whether the rules let `user_id` make this edit to the sample.
fn is_allowed(user_id: Str, role: Role = :actor, make_edit: fn(edit State)) -> Bool {
  before = sample_state()
  var after = copy before, tx = saved_state.fake_tx(user_id, Moment.epoch(), role.rank())
  make_edit(edit after)
  saved_state.run_rules(before, after, edit tx)
  tx.broken_rule is none
}

test "only a director can set someone else's name" {
  expect is_allowed("mona", db => db.names.put("mona", "Mona"))
  expect not is_allowed("omar", db => db.names.put("mona", "Mona"))
  expect is_allowed("dina", :director, db => db.names.put("mona", "Mona"))
}

test "only an actor can change their profile or their free days" {
  changed = Actor { profile: Profile { ..woman, about: "Sings" } }
  expect is_allowed("mona", db => db.actors.put("mona", changed))
  expect not is_allowed("omar", each(:actor, :admin), db => db.actors.put("mona", changed))
  expect is_allowed("mona", db => db.free_days.put("mona", [shoot_day]))
  expect not is_allowed("dina", :admin, db => db.free_days.put("mona", [shoot_day]))
}

test "only its director or an admin can change a casting" {
  expect is_allowed("dina", :director, db => db.castings.remove("iftar"))
  expect is_allowed("boss", :admin, db => db.castings.remove("iftar"))
  expect not is_allowed("dina", :actor, db => db.castings.remove("iftar"))
  expect not is_allowed("tarek", :director, db => db.castings.remove("iftar"))

  (id, owner) = each(("iftar", "tarek"), ("new", "dina"))
  expect not is_allowed("tarek", :director, db => db.castings.put(id, Private(owner, Casting {
    brief: iftar(),
  })))
}

test "only a director can take someone off the roster" {
  expect is_allowed("dina", :director, db => db.unlisted.put("mona", ()))
  expect not is_allowed("omar", db => db.unlisted.put("mona", ()))
}
