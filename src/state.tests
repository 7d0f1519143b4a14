// These tests break each rule on purpose. The mutations never do, so nothing else would notice if
// a rule were weakened or removed.

fn named(kind: Kind, name: Str) -> SavedChoice {
  SavedChoice { kind, label: Label { name }, position: 0 }
}

fn sample_state() -> State {
  var sample = State {}
  sample.choices.insert(1, named(:pass, "Gold"))
  sample
}

// Returns the name of the first rule that the edit breaks. Sam is the supervisor, Ada is an
// attendant, and anyone else is a lot leader.
fn broken_by(user_id: Str, make_edit: fn(edit State)) -> Text? {
  role: Role = match user_id {
    "sam" => :supervisor
    "ada" => :attendant
    else => :leader
  }

  before = sample_state()
  var after = copy before, tx = saved_state.fake_tx(user_id, Moment.epoch(), role.rank)
  make_edit(edit after)
  saved_state.run_rules(before, after, edit tx)
  tx.broken_rule.map(broken => "{broken.text()}")
}

test "only a supervisor sets someone else's name" {
  expect broken_by(each("ada", "sam"), db => db.names.put("ada", "Ada")) is none
  expect broken_by("lee", db => db.names.put("ada", "Ada"))
    == "only a supervisor sets someone else's name"
}

test "only a supervisor changes the lists" {
  (other, rule) = (each("ada", "lee"), "only a supervisor changes what attendants see")
  expect broken_by("sam", db => db.choices.put(9, named(:pass, "Blue"))) is none
  expect broken_by(other, db => db.choices.put(9, named(:pass, "Blue"))) == rule
  expect broken_by(other, db => db.choices.put(1, named(:pass, "Blue"))) == rule
}
