// These tests break each rule in `State.rules` on purpose. The mutations never do, so nothing else
// would notice if a rule were weakened or removed.

fn sample_state() -> State {
  var db = State {}
  db.labels.insert("acme", Label { kind: :client, name: "Acme" })
  db.labels.insert("de", Label { kind: :language, name: "German" })
  db
}

fn is_allowed(user_id: Str, role: Role, make_edit: fn(edit State)) -> Bool {
  before = sample_state()
  var after = copy before, tx = saved_state.fake_tx(user_id, Moment.epoch(), role.rank())
  make_edit(edit after)
  saved_state.run_rules(before, after, edit tx)
  tx.broken_rule is none
}

test "only a lead can set someone else's name" {
  expect is_allowed("ann", :translator, db => db.names.put("ann", "Ann"))
  expect not is_allowed("bo", :reviewer, db => db.names.put("ann", "Ann"))
  expect is_allowed("lea", :lead, db => db.names.put("ann", "Ann"))
}

test "reviewers add clients and languages, only leads change them, and nobody removes one" {
  zenith = Label { kind: :client, name: "Zenith" }
  expect is_allowed("ann", :reviewer, db => db.labels.put("zenith", zenith))
  expect not is_allowed("tom", :translator, db => db.labels.put("zenith", zenith))
  expect is_allowed("lea", :lead, db => db.labels.put("acme", zenith))
  expect not is_allowed("ann", :reviewer, db => db.labels.put("acme", zenith))
  expect not is_allowed("lea", :lead, db => db.labels.put("de", zenith))
  expect not is_allowed("lea", :lead, db => db.labels.remove("acme"))
}
