// These tests break each rule in `State.rules` on purpose. The mutations never do, so nothing else
// would notice if a rule were weakened or removed.

fn wording(title: Title) -> Wording {
  Wording { title, text: "As agreed.", written_at: Moment.epoch() }
}

fn position(titles: [Title], clause_id: Str = "cap") -> Position {
  Position { clause_id, rank: 0, wordings: titles.map(title => wording(title)) }
}

// The clause "cap" has one position, "low", which has been reworded once. Ann offered it in the
// deals "acme" and "early", whose status isn't recorded. Only Cy has a name.
fn sample_state() -> State {
  var db = State {}
  db.names.insert("cy", "Cy")
  db.clauses.insert("cap", Clause { name: "Liability cap" })
  db.positions.insert("low", position(["First", "Second"]))
  put_deal(edit db, "acme", "ann")
  put_deal(edit db, "early", "ann", status: :not_recorded)
  db
}

// Saves a deal without any of the mutations' checks.
fn put_deal(
  edit db: State,
  id: Str,
  lawyer_id: Str,
  clause_id: Str = "cap",
  version: Int = 1,
  ended_at: Moment = Moment.epoch(),
  status: Status = :signed,
) {
  offer = Offer { position_id: "low", version }
  negotiation = Negotiation { clause_id, offers: [offer], accepted: offer }

  db.deals.put(id, Deal {
    lawyer_id,
    ended_on: time.date(ended_at),
    negotiations: [negotiation],
    status,
  })

  db.labels.put(id, label(lawyer_id, "Acme"))
}

fn label(owner: Str, name: DealName) -> Private<DealLabel> {
  Private(owner, DealLabel { name, note: "" })
}

fn remove_acme(edit db: State) {
  db.deals.remove("acme")
  db.labels.remove("acme")
}

// Returns whether the rules let `user_id` make this edit. Everyone but "head" is a lawyer.
fn is_allowed(user_id: Str, make_edit: fn(edit State)) -> Bool {
  (before, role) = (sample_state(), Role.from_name(user_id) else Role.lawyer)
  var after = copy before, tx = saved_state.fake_tx(user_id, Moment.epoch(), role.rank())
  make_edit(edit after)
  saved_state.run_rules(before, after, edit tx)
  tx.broken_rule is none
}

test "only the head can set someone else's name" {
  expect is_allowed("ann", db => db.names.put("ann", "Ann"))
  expect not is_allowed("bo", db => db.names.put("ann", "Ann"))
  expect is_allowed("head", db => db.names.put("ann", "Ann"))
}

test "nobody is given a name that someone else has" {
  expect is_allowed("cy", db => db.names.put("cy", "CY"))
  expect not is_allowed(each("ann", "head"), db => db.names.put("ann", each("Cy", "CY")))
}

test "only the head changes who sent an invitation" {
  expect is_allowed("head", db => db.inviters.put("bo", "head"))
  expect not is_allowed("ann", db => db.inviters.put("bo", "head"))
}

test "only the head changes the playbook" {
  clause = Clause { name: "Indemnity" }
  expect is_allowed("head", db => db.clauses.put("new", clause))
  expect not is_allowed("ann", db => db.clauses.put(each("new", "cap"), clause))
  expect not is_allowed("ann", db => db.clauses.remove("cap"))
  expect not is_allowed("ann", db => { db.often = 2 })
  expect not is_allowed("ann", db => db.positions.put("new", position(["First"])))
}

test "no wording is ever changed or removed" {
  expect is_allowed("head", db => db.positions.put("low", position(["First", "Second", "Third"])))
  expect not is_allowed("head", db => db.positions.put("low", position(["First", "Other"])))
  expect not is_allowed("head", db => db.positions.put("low", position(["First"])))
  expect not is_allowed("head", db => db.positions.put("low", position(["First", "Second"], "law")))
  expect not is_allowed("head", db => db.positions.remove("low"))
}

test "only its lawyer writes a report" {
  expect is_allowed("ann", db => put_deal(edit db, each("new", "acme"), "ann", version: 2))
  other = each("bo", "head")
  expect not is_allowed(other, db => put_deal(edit db, each("new", "acme"), "ann", version: 2))
  expect not is_allowed(other, db => put_deal(edit db, "acme", other))
  expect not is_allowed(other, db => db.labels.put("acme", label("ann", "Renamed")))
  expect not is_allowed("ann", db => put_deal(edit db, "acme", other))
}

test "only its lawyer or the head deletes a report" {
  expect is_allowed(each("ann", "head"), remove_acme)
  expect not is_allowed("bo", remove_acme)
}

test "nobody reports a deal that hasn't ended yet" {
  expect not is_allowed(
    "ann",
    db => put_deal(edit db, each("new", "acme"), "ann", ended_at: Moment.epoch() + 24h),
  )
}

test "a new report says signed or lost, and none goes back" {
  expect is_allowed(
    "ann",
    db => put_deal(edit db, "early", "ann", version: 2, status: each(Status.all)),
  )
  expect is_allowed("ann", db => put_deal(edit db, each("new", "acme"), "ann", status: :lost))
  expect not is_allowed(
    "ann",
    db => put_deal(edit db, each("new", "acme"), "ann", status: :not_recorded),
  )
}

test "a report names only wordings that its clause has had" {
  expect not is_allowed("ann", db => put_deal(edit db, "new", "ann", version: each(0, 3)))
  expect not is_allowed("ann", db => put_deal(edit db, "new", "ann", clause_id: "law"))
}

test "a report's clauses exist, and no clause is ever removed" {
  expect not is_allowed("head", db => db.clauses.remove("cap"))

  var db = sample_state(), tx = saved_state.fake_tx("ann", Moment.epoch())
  has_clause = each(true, false)
  if not has_clause { db.clauses.remove("cap") }
  before = copy db
  put_deal(edit db, "new", "ann")
  saved_state.run_rules(before, db, edit tx)
  expect (tx.broken_rule is none) == has_clause
}

test "a deal's name belongs to its lawyer, and goes when it does" {
  expect not is_allowed("ann", db => db.deals.remove("acme"))
  expect not is_allowed("ann", db => db.labels.remove("acme"))
  expect not is_allowed("ann", db => db.labels.put("new", label("ann", "Stray")))
}
