// These tests break each rule on purpose. The mutations never do, so nothing else would notice if
// a rule were weakened or removed.

// Ann and Bo are members, and Cy is a coordinator.
fn sample_state() -> State {
  var sample = State {}
  for id in ["ann", "bo", "cy"] { sample.people.insert(id, Person { name: "Someone" }) }
  sample
}

fn is_allowed(user_id: Str, make_edit: fn(edit State)) -> Bool {
  before = sample_state()
  role: Role = if user_id == "cy" { :coordinator } else { :member }
  var after = copy before, tx = saved_state.fake_tx(user_id, Moment.epoch(), role.rank())
  make_edit(edit after)
  saved_state.run_rules(before, after, edit tx)
  tx.broken_rule is none
}

// Returns those of Ann, Bo and Cy whom the rules let make this edit.
fn who_may(make_edit: fn(edit State)) -> List<Text> {
  everyone: List<Text> = ["ann", "bo", "cy"]
  everyone.filter(id => is_allowed(id, make_edit))
}

test "only a coordinator adds or changes someone else" {
  expect who_may(db => db.people.put("ann", Person { name: "Anna" })) == ["ann", "cy"]
  expect who_may(db => db.people.put("di", Person { name: "Di" })) == ["cy"]
}

test "only you say how many seats your car has" {
  expect who_may(db => db.people.put("ann", Person { name: "Someone", seats: 4 })) == ["ann"]
}

test "only a coordinator changes the settings" {
  expect who_may(db => { db.settings.has_weekends = true }) == ["cy"]
}
