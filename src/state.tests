// These tests break each rule in `State.rules` on purpose. The mutations never do, so nothing else
// would notice if a rule were weakened or removed.

fn wording(title: Title) -> Wording {
  Wording { title, text: "As agreed.", written_at: Moment.epoch() }
}

fn position(titles: [Title], clause_id: Str = "cap") -> Position {
  Position { clause_id, rank: 0, wordings: titles.map(title => wording(title)) }
}

// The clause "cap" has one position, "low", which has been reworded once.
fn sample_state() -> State {
  var db = State {}
  db.clauses.insert("cap", Clause { name: "Liability cap" })
  db.positions.insert("low", position(["First", "Second"]))
  db
}

// Returns whether the rules let `user_id` make this edit. Everyone but "head" is a lawyer.
fn is_allowed(user_id: Str, make_edit: fn(edit State)) -> Bool {
  (before, role) = (sample_state(), Role.from_name(user_id) else Role.lawyer)
  var after = copy before, tx = saved_state.fake_tx(user_id, Moment.epoch(), role.rank())
  make_edit(edit after)
  saved_state.run_rules(before, after, edit tx)
  tx.broken_rule is none
}

test "only the head can set someone else's name" {
  expect is_allowed("ann", db => db.names.put("ann", "Ann"))
  expect not is_allowed("bo", db => db.names.put("ann", "Ann"))
  expect is_allowed("head", db => db.names.put("ann", "Ann"))
}

test "only the head changes the playbook" {
  clause = Clause { name: "Indemnity" }
  expect is_allowed("head", db => db.clauses.put("new", clause))
  expect not is_allowed("ann", db => db.clauses.put(each("new", "cap"), clause))
  expect not is_allowed("ann", db => db.clauses.remove("cap"))
  expect not is_allowed("ann", db => db.positions.put("new", position(["First"])))
}

test "no wording is ever changed or removed" {
  expect is_allowed("head", db => db.positions.put("low", position(["First", "Second", "Third"])))
  expect not is_allowed("head", db => db.positions.put("low", position(["First", "Other"])))
  expect not is_allowed("head", db => db.positions.put("low", position(["First"])))
  expect not is_allowed("head", db => db.positions.put("low", position(["First", "Second"], "law")))
  expect not is_allowed("head", db => db.positions.remove("low"))
}
