// These tests break each rule in `State.rules` on purpose. The mutations never do, so nothing else
// would notice if a rule were weakened or removed.
import ./model/correction { Move, Scope }
import ./model/examples { correction_at, decision_at, moved_in_at, ruling_at }

const standing = ruling_at(5, ["du", "Sie"], "Sie")

// One circle is unsettled, and another has the ruling above.
fn sample_state() -> State {
  var db = State {}
  db.labels.insert("acme", Label { kind: :client, name: "Acme" })
  db.labels.insert("de", Label { kind: :language, name: "German" })
  db.labels.insert("fr", Label { kind: :language, name: "French" })
  add(edit db, correction_at(1, "Korb", "Wagen", author: "ann"))
  add(edit db, correction_at(2, "Wagen", "Korb", author: "bo"))
  add(edit db, correction_at(3, "du", "Sie", author: "ann"))
  add(edit db, correction_at(4, "Sie", "du", author: "bo"))
  save(edit db, standing)
  db
}

fn save(edit db: State, row: Ruling) { db.rulings.put(row.id, row) }

fn add(edit db: State, row: Correction) { db.corrections.put(row.id, row) }

fn is_allowed(user_id: Str, role: Role, make_edit: fn(edit State)) -> Bool {
  before = sample_state()
  var after = copy before, tx = saved_state.fake_tx(user_id, Moment.epoch(), role.rank())
  make_edit(edit after)
  saved_state.run_rules(before, after, edit tx)
  tx.broken_rule is none
}

test "only a lead can set someone else's name" {
  expect is_allowed("ann", :translator, db => db.names.put("ann", "Ann"))
  expect not is_allowed("bo", :reviewer, db => db.names.put("ann", "Ann"))
  expect is_allowed("lea", :lead, db => db.names.put("ann", "Ann"))
}

test "nobody takes a colleague's name" {
  expect not is_allowed("lea", :lead, db => {
    db.names.put("ann", "Ann")
    db.names.put("bo", each("Ann", " ANN", "An\u{200c}n"))
  })
}

test "reviewers add clients and languages, only leads change them, and nobody removes one" {
  zenith = Label { kind: :client, name: "Zenith" }
  expect is_allowed("ann", :reviewer, db => db.labels.put("zenith", zenith))
  expect not is_allowed("tom", :translator, db => db.labels.put("zenith", zenith))
  expect is_allowed("lea", :lead, db => db.labels.put("acme", zenith))
  expect not is_allowed("ann", :reviewer, db => db.labels.put("acme", zenith))
  expect not is_allowed("lea", :lead, db => db.labels.put("de", zenith))
  expect not is_allowed("lea", :lead, db => db.labels.remove("acme"))
}

test "no client or language takes another's name, but two that share one can still be archived" {
  twin = Label { kind: :client, name: "ACME" }
  expect not is_allowed("lea", :lead, db => db.labels.put("twin", twin))
  expect is_allowed("lea", :lead, db => db.labels.put("twin", Label { ..twin, kind: :language }))

  var before = sample_state()
  before.labels.put("twin", twin)
  var after = copy before
  after.labels.put("twin", Label { ..twin, is_archived: true })
  expect rules.new_labels_are_distinct(before, after)
}

test "only a reviewer logs a correction, in their own name, and nobody rewrites one" {
  anns = correction_at(9, "Tasche", "Korb", author: "ann")
  expect is_allowed("ann", :reviewer, db => add(edit db, anns))
  expect not is_allowed("ann", :translator, db => add(edit db, anns))
  expect not is_allowed("bo", each(Role.reviewer, Role.lead), db => add(edit db, anns))
  expect not is_allowed("ann", :reviewer, db => add(edit db, Correction {
    ..anns,
    author: :sample("Bo"),
  }))

  expect not is_allowed("ann", :lead, db => add(edit db, correction_at(1, "Korb", "Tasche")))
}

test "only its reviewer or a lead withdraws a correction" {
  expect is_allowed("ann", :reviewer, db => db.corrections.remove("0001"))
  expect is_allowed("lea", :lead, db => db.corrections.remove("0001"))
  expect not is_allowed("bo", :reviewer, db => db.corrections.remove("0001"))
  expect not is_allowed("ann", :translator, db => db.corrections.remove("0001"))
}

// The saved correction with this id, as a fair move to French would leave it.
fn moved(id: Str, mover_id: Str) -> Correction {
  logged = sample_state().corrections.get(id) else never
  last_move = Move { id: "0009", origin: logged.scope, mover_id, at: Moment.epoch() }
  Correction { ..logged, scope: Scope { ..logged.scope, language_id: "fr" }, last_move }
}

test "only its reviewer or a lead moves a correction, and never from beneath a ruling" {
  expect is_allowed("ann", :reviewer, db => add(edit db, moved("0001", "ann")))
  expect is_allowed("lea", :lead, db => add(edit db, moved("0001", "lea")))
  expect not is_allowed("bo", :reviewer, db => add(edit db, moved("0001", "bo")))
  expect not is_allowed("ann", :translator, db => add(edit db, moved("0001", "ann")))
  expect not is_allowed("lea", :lead, db => add(edit db, moved("0003", "lea")))
}

test "a move changes only a correction's place and spelling, and says who made it" {
  fair = moved("0001", "lea")
  move = fair.last_move else never
  expect is_allowed("lea", :lead, db => add(edit db, Correction { ..fair, replaced: "korb" }))
  unfair = each(
    Correction { ..fair, author: :member("lea") },
    Correction { ..fair, replaced: "Tasche" },
    Correction { ..fair, replacement: "Tasche" },
    Correction { ..fair, source_term: "cart" },
    Correction { ..fair, reason: "Why not?" },
    Correction { ..fair, at: fair.at + 1s },
    Correction { ..fair, scope: move.origin },
    Correction { ..fair, last_move: none },
    Correction { ..fair, last_move: Move { ..move, mover_id: "ann" } },
    Correction { ..fair, last_move: Move { ..move, origin: fair.scope } },
    Correction { ..fair, last_move: Move { ..move, at: move.at + 1s } },
  )
  expect not is_allowed("lea", :lead, db => add(edit db, unfair))
}

test "a move doesn't leave a copy, even for the correction's own reviewer" {
  expect not is_allowed("ann", :reviewer, db => add(edit db, Correction {
    ..moved("0001", "ann"),
    id: "0009",
  }))
}

test "a moved correction comes after every decision in its new place" {
  var before = sample_state()
  add(edit before, moved("0001", "ann"))
  var after = copy before
  order = each(4, 10)
  add(edit after, moved_in_at(order, correction_at(1, "Korb", "Wagen")))
  expect rules.moves_come_last(before, after) == (order == 10)
}

test "each row is filed under its id, with a real client and language" {
  anns = correction_at(9, "Tasche", "Korb")
  id = each("acme", "de", "missing")
  misfiled = Correction { ..anns, scope: Scope { client_id: id, language_id: id } }
  expect not is_allowed("ann", :reviewer, db => add(edit db, misfiled))
  expect not is_allowed("ann", :reviewer, db => db.corrections.put("other", anns))
}

test "only a lead makes or changes a ruling, in their own name" {
  decided =
    each(ruling_at(9, ["Korb", "Wagen"], "Korb"), standing.followed_by(decision_at(9, "du")))
  expect is_allowed("lea", :lead, db => save(edit db, decided))
  expect not is_allowed("lea", :reviewer, db => save(edit db, decided))
  expect not is_allowed("max", :lead, db => save(edit db, decided))
}

test "a ruling is never removed, and keeps its earlier decisions and its disagreement" {
  expect not is_allowed("lea", :lead, db => db.rulings.remove(standing.id))
  expect not is_allowed("lea", :lead, db => save(edit db, Ruling {
    ..standing,
    latest: decision_at(9, "du"),
  }))

  expect not is_allowed("lea", :lead, db => db.corrections.remove("0003"))
}

// Another rule would refuse these too, so this asks the one that's proved.
test "a ruling can't get away from its disagreement by moving, or by dropping a wording" {
  upheld = standing.followed_by(decision_at(9, "Sie"))
  elsewhere = Scope { ..upheld.scope, client_id: "zenith" }
  saved =
    each(upheld, Ruling { ..upheld, scope: elsewhere }, Ruling { ..upheld, wordings: ["Sie"] })
  var after = sample_state()
  save(edit after, saved)
  expect rules.decisions_are_kept(sample_state(), after) == (saved == upheld)
}

test "a ruling settles one whole circle, and takes no wording from another dispute" {
  unfit = each(
    ruling_at(9, ["Korb"], "Korb"),
    ruling_at(9, ["Korb", "Wagen", "Tasche"], "Tasche"),
    ruling_at(9, ["du", "Sie"], "du"),
    standing.followed_by(decision_at(9, "Korb")),
    standing.followed_by(decision_at(9, "du for you, Korb for cart")),
    Ruling { ..standing.followed_by(decision_at(9, "du")), wordings: ["du"] },
  )
  expect not is_allowed("lea", :lead, db => save(edit db, unfit))
}

test "a ruling without a circle has a replaced wording, and only the replacements that it chose" {
  var before = sample_state()
  for i, replacement in ["Beutel", "Tüte", "korb"] {
    add(edit before, correction_at(6 + i, "Tasche", replacement))
  }

  fit: List<Ruling> = [
    ruling_at(9, ["Tasche"], "Tasche"),
    ruling_at(9, ["Tasche", "Tüte", "Beutel"], "Tüte for paper, Beutel for cloth"),
  ]
  unfit: List<Ruling> = [
    ruling_at(9, ["Beutel"], "Beutel"),
    ruling_at(9, ["Tasche", "Beutel", "Tüte"], "Beutel"),
    ruling_at(9, ["Tasche", "Sack"], "Sack"),
    ruling_at(9, ["Tasche", "korb"], "korb"),
  ]
  for ruling in fit + unfit {
    var after = copy before
    save(edit after, ruling)
    expect rules.rulings_fit_disputes(before, after) == fit.has(ruling)
  }
}

test "a ruling has at most six meanings, with different names and not all one choice" {
  six = "du for 1, Sie for 2, du for 3, du for 4, du for 5, du for 6"
  answers = each(six, "{six}, du for 7", "du for map, Sie for Map", "du for map, du for ticket")
  expect is_allowed(
    "lea",
    :lead,
    db => save(edit db, standing.followed_by(decision_at(9, answers))),
  ) == (answers == six)
}

// The proof says that this refuses bad rows. If it refused good ones, a release wouldn't start.
test "saved rulings may share a wording only across clients or languages" {
  var db = sample_state()
  second = ruling_at(9, ["du", "ihr"], "ihr")
  for scope in [
    Scope { ..second.scope, client_id: "zenith" },
    Scope { ..second.scope, language_id: "fr" },
    second.scope,
  ] {
    save(edit db, Ruling { ..second, scope })
    expect rules.rulings_are_separate(db) == (scope != standing.scope)
  }
}
