// Reporting a deal, and correcting or deleting a report.
import calls { Edit, Seen }
import time
import server/backend { Tx, User }
import server/private_rows { Private }
import ../share/end_dates { not_ended_yet }
import ./access
import ../share/names
import ./negotiations { Negotiation, Offer, are_distinct, is_among }
import ./state { Deal, DealLabel, DealName, DealNote, State }

// A form starts out `undecided`, which is refused. Otherwise a forgotten answer would count against
// every position that was offered.
pub type Outcome = undecided | accepted(Offer) | none_accepted

pub data ClauseReport { key clause_id: Text, offers: List<Offer>, outcome: Outcome }

pub data Report {
  name: DealName,
  note: DealNote = "",
  ended_on: time.Date,
  clauses: List<ClauseReport>,
}

// An earlier year is a slip of the keyboard.
const first_year = 2000

export mutation add(user: User, edit db: State, edit tx: Tx, report: Report) -> Text {
  // A report is saved just if it makes sense, and its lawyer hasn't already sent it.
  claim if (old db).is_valid() {
    succeeds
      == (report.makes_sense(old db, old tx.now, none)
        and not report.repeats(old db, user.id, none))
  }

  // It adds just the deal that was sent, and replaces none.
  claim if succeeds {
    is_saved(db, result, user.id, report)
      and (old db).deals.row(result) is none
      and differs_only_in_deal(db, old db, result)
  }

  id = tx.new_id()
  db.deals.insert(id, checked_deal(db, user, tx.now, id, report))
  db.labels.insert(id, private_label(user, report))
  id
}

export query to_correct(user: User, db: State, id: Text) -> Report {
  // A lawyer can begin a correction of just their own reports, each as it was saved.
  claim if db.is_valid() { succeeds == (db.deals.row(id)?.lawyer_id == user.id) }
  claim if succeeds { is_saved(db, id, user.id, result) }

  Report(access.deal(db, user, id, :correct), access.label(db, user, id, :correct))
}

export mutation correct(
  user: User,
  edit db: State,
  edit tx: Tx,
  id: Text,
  change: Edit<Report>,
) -> Report {
  // Unless its form is out of date, a correction is saved on the same terms as a new report.
  claim if (old db).is_valid()
      and to_correct(user, old db, id) returns saved
      and change.over(saved) returns wanted {
    succeeds
      == (wanted.makes_sense(old db, old tx.now, (old db).deals.row(id))
        and not wanted.repeats(old db, user.id, id))
  }

  // The deal becomes just what the lawyer made of it, and no other deal changes.
  claim if succeeds {
    result == change.over(to_correct(user, old db, id))
      and is_saved(db, id, user.id, result)
      and differs_only_in_deal(db, old db, id)
  }

  report = change.over(to_correct(user, db, id))
  db.deals.put(id, checked_deal(db, user, tx.now, id, report))
  db.labels.put(id, private_label(user, report))
  report
}

export mutation delete(user: User, edit db: State, id: Text, seen: Seen<Report>) {
  // Its lawyer and the head can delete it, unless it has changed since they looked.
  claim if (old db).is_valid()
      and access.is_open_to(old db, id, user)
      and (old db).deals.row(id) is some(saved)
      and is_saved(old db, id, saved.lawyer_id, seen.value) {
    succeeds
  }

  // The deal goes with its name, and no other deal does.
  claim if succeeds {
    db.deals.row(id) is none and db.labels.row(id) is none and differs_only_in_deal(db, old db, id)
  }

  seen.check_unchanged(
    Report(access.deal(db, user, id, :delete), access.label(db, user, id, :delete))
  )
  db.deals.remove(id)
  db.labels.remove(id)
}

pub fn Report.new(deal: Deal, label: DealLabel) -> Report {
  clauses = deal.negotiations.map(it => ClauseReport {
    clause_id: it.clause_id,
    offers: it.offers,
    outcome: if it.accepted is some(offer) { :accepted(offer) } else { :none_accepted },
  })

  Report { name: label.name, note: label.note, ended_on: deal.ended_on, clauses }
}

fn private_label(user: User, report: Report) -> Private<DealLabel> {
  Private(user.id, DealLabel { name: report.name, note: report.note })
}

fn checked_deal(db: State, user: User, now: Moment, id: Str, report: Report) -> Deal {
  claim if db.is_valid() {
    succeeds
      == (report.makes_sense(db, now, db.deals.row(id)) and not report.repeats(db, user.id, id))
  }

  claim if succeeds {
    report.describes(result)
      and result.lawyer_id == user.id
      and state.has_begun(result.ended_on, now)
  }

  claim if succeeds {
    every it in result.negotiations { db.has_wordings(it.clause_id, it.offers) }
  }

  check_date(report.ended_on, now)
  if is_repeated(db, user, id, report) {
    fail calls.invalid(
      "You've already reported this deal. You can correct it under Deals.",
      field: "name",
    )
  }

  negotiations = report.clauses.map(clause => checked_negotiation(db, id, clause))
  if negotiations.is_empty() {
    fail calls.invalid("Add at least one clause that you negotiated.")
  }

  if not are_distinct(negotiations.map(it => it.clause_id)) {
    fail calls.invalid("A clause can only be in a report once.")
  }

  Deal { lawyer_id: user.id, ended_on: report.ended_on, negotiations }
}

fn check_date(ended_on: time.Date, now: Moment) {
  if not state.has_begun(ended_on, now) { fail calls.invalid(not_ended_yet, field: "ended_on") }

  if ended_on.year < first_year {
    fail calls.invalid("Choose a day in {first_year} or later.", field: "ended_on")
  }
}

// A deal that's reported twice would count twice. This only looks at the lawyer's own deals, since
// a refusal would give away the name of anyone else's.
fn is_repeated(db: State, user: User, id: Str, report: Report) -> Bool {
  claim if db.is_valid() { succeeds and result == report.repeats(db, user.id, id) }

  for (other_id, other) in access.own_deals(db, user) {
    if other_id == id or other.ended_on != report.ended_on { continue }
    other_name = access.label(db, user, other_id, :open).name
    if names.key_of(other_name) == names.key_of(report.name) { return true }
  }

  false
}

fn checked_negotiation(db: State, deal_id: Str, report: ClauseReport) -> Negotiation {
  claim succeeds == report.makes_sense(db, db.deals.row(deal_id))
  claim if succeeds { report.describes(result) }

  ClauseReport { clause_id, offers, outcome } = report
  clause = access.clause(db, clause_id)
  name = clause.name
  if clause.is_archived and not has_clause(db, deal_id, clause_id) {
    fail calls.invalid("{name} has been archived. Remove it from this report.")
  }

  if offers.is_empty() {
    fail calls.invalid("{name}: choose the positions that you offered.")
  }

  if not db.has_wordings(clause_id, offers) { fail calls.invalid("{name} has no such position.") }
  if not are_distinct(offers) { fail calls.invalid("{name}: list each offer only once.") }
  accepted = match outcome {
    :undecided => fail calls.invalid("{name}: say which offer was accepted, or that none was.")
    :accepted(offer) => some(copy offer)
    :none_accepted => none
  }

  if not is_among(accepted, offers) {
    fail calls.invalid("{name}: only a position that you offered can be accepted.")
  }

  Negotiation { clause_id, offers, accepted }
}

fn has_clause(db: State, deal_id: Str, clause_id: Str) -> Bool {
  db.deals.get(deal_id) is some(deal) and deal.negotiation_of(clause_id) is not none
}

// ## What the claims mean

pub spec fn is_saved(db: State, id: Str, lawyer_id: Str, report: Report) -> Bool {
  db.deals.row(id) is some(deal)
    and deal.lawyer_id == lawyer_id
    and report.describes(deal)
    and db.labels.row(id) == Private(lawyer_id, DealLabel { name: report.name, note: report.note })
}

spec fn Report.describes(self, deal: Deal) -> Bool {
  @ended_on == deal.ended_on
    and @clauses.size == deal.negotiations.size
    and every i in 0..@clauses.size { @clauses[i].describes(deal.negotiations[i]) }
}

// Lists are equal only if their items are in the same order.
spec fn ClauseReport.describes(self, saved: Negotiation) -> Bool {
  has_outcome = match @outcome {
    :accepted(offer) => saved.accepted == offer
    :none_accepted => saved.accepted is none
    :undecided => false
  }

  @clause_id == saved.clause_id and @offers == saved.offers and has_outcome
}

spec fn differs_only_in_deal(db: State, was: State, id: Str) -> Bool {
  db.deals.differs_only_at(was.deals, id)
    and db.labels.differs_only_at(was.labels, id)
    and identical(db, State { ..was, deals: db.deals, labels: db.labels })
}

// `corrected` is the deal that the report would replace, if any.
spec fn Report.makes_sense(self, db: State, now: Moment, corrected: Deal?) -> Bool {
  opaque
  @ended_on.year >= 2000
    and state.has_begun(@ended_on, now)
    and @clauses.size > 0
    and (every i in 0..@clauses.size {
      every j in 0..i { @clauses[j].clause_id != @clauses[i].clause_id }
    })
    and every clause in @clauses { clause.makes_sense(db, corrected) }
}

spec fn ClauseReport.makes_sense(self, db: State, corrected: Deal?) -> Bool {
  clause = db.clauses.row(@clause_id) else return false
  was_reported = corrected is some(deal)
    and any it in deal.negotiations { it.clause_id == @clause_id }
  has_outcome = match @outcome {
    :accepted(offer) => @offers.has(offer)
    :none_accepted => true
    :undecided => false
  }

  (was_reported or not clause.is_archived)
    and @offers.size > 0
    and (every i in 0..@offers.size {
      every j in 0..i { @offers[j] != @offers[i] }
    })
    and db.has_wordings(@clause_id, @offers)
    and has_outcome
}

pub spec fn Report.repeats(self, db: State, lawyer_id: Str, corrected_id: Str?) -> Bool {
  opaque
  any id: Text {
    corrected_id != id
      and db.deals.row(id) is some(deal)
      and deal.lawyer_id == lawyer_id
      and deal.ended_on == @ended_on
      and db.labels.row(id)?.read(private_rows.read_as(lawyer_id)) is some(label)
      and names.key_of(label.name) == names.key_of(@name)
  }
}
