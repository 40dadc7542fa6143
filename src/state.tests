// These tests break each rule on purpose. The mutations never do, so nothing else would notice if
// one were weakened.

const seal = Part { code: "MS-200", name: "Seal" }

fn sample_state() -> State {
  var sample = State {}
  sample.parts.insert("seal", seal)
  sample
}

fn is_allowed(user_id: Str, role: Role, make_edit: fn(edit State)) -> Bool {
  before = sample_state()
  var after = copy before, tx = saved_state.fake_tx(user_id, Moment.epoch(), role.rank)
  make_edit(edit after)
  saved_state.run_rules(before, after, edit tx)
  tx.broken_rule is none
}

test "only an admin sets someone else's name" {
  expect is_allowed("ann", :reader, db => db.names.put("ann", "Ann"))
  expect is_allowed("bo", :admin, db => db.names.put("ann", "Ann"))
  expect not is_allowed("bo", :engineer_writer, db => db.names.put("ann", "Ann"))
}

test "a reader can't change a part, and nobody removes one" {
  expect is_allowed("ann", each(Role.writer, Role.engineer), db => db.parts.put("seal", Part {
    ..seal,
    name: "Shaft seal",
  }))

  expect not is_allowed("ann", :reader, db => db.parts.put("seal", Part {
    ..seal,
    name: "Shaft seal",
  }))

  expect not is_allowed("ann", :admin, db => db.parts.remove("seal"))
}
