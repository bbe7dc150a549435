// Reporting a deal, and correcting or deleting a report.
import calls { Edit, Seen }
import time
import server/backend { Tx, User }
import server/private_rows { Private }
import ../share/end_dates { not_ended_yet }
import ../share/endings { Ending, Reason, Status, fits }
import ../share/terms_limit { check_total_terms }
import ./access
import ../share/names
import ./deals
import ./negotiations { Negotiation, Offer, are_distinct, is_among }
import ./state { ContractText, Deal, DealLabel, DealName, DealNote, State }

// A form starts out `undecided`, which is refused. Otherwise a forgotten answer would count against
// every position that was offered.
pub type Outcome = undecided | accepted(Offer) | none_accepted

// An unfinished report on someone's device loses its clauses if this type or Outcome changes. So
// what has been asked since is in a ClauseReason.
pub data ClauseReport { key clause_id: Text, offers: List<Offer>, outcome: Outcome }

// This only counts while its clause is `none_accepted`, and `terms` only while that's off the
// ladder. So a form can keep both when the lawyer tries another ending.
pub data ClauseReason { key clause_id: Text, reason: Reason, terms: Text = "" }

// Where a form keeps typed terms that aren't to be saved. The server ignores these.
pub data AsideTerms { key clause_id: Text, terms: Text? }

pub data Report {
  name: DealName,
  note: DealNote = "",
  ended_on: time.Date,
  status: Status = :not_recorded,
  clauses: List<ClauseReport>,
  reasons: List<ClauseReason> = [],
  set_aside: List<AsideTerms> = [],
}

// An earlier year is a slip of the keyboard.
const first_year = 2000

export mutation add(user: User, edit db: State, edit tx: Tx, report: Report) -> Text {
  // A report is saved just if it makes sense, and its lawyer hasn't already sent it.
  claim if (old db).is_valid() {
    succeeds
      == (report.makes_sense(old db, old tx.now, none)
        and not report.repeats(old db, user.id, none))
  }

  // It adds just the deal that was sent, and replaces none.
  claim if succeeds {
    is_saved(db, result, user.id, report)
      and has_no_other_terms(db, result)
      and (old db).deals.row(result) is none
      and differs_only_in_deal(db, old db, result)
  }

  claim if succeeds { has_few_enough_terms(db, result) }

  id = tx.new_id()
  deal = checked_deal(db, user, tx.now, id, report)
  db.deals.insert(id, deal)
  db.labels.insert(id, Private(user.id, label_of(report, deal)))
  id
}

export query to_correct(user: User, db: State, id: Text) -> Report {
  // A lawyer can begin a correction of just their own reports, each as it was saved.
  claim if db.is_valid() { succeeds == (db.deals.row(id)?.lawyer_id == user.id) }
  claim if succeeds { is_saved(db, id, user.id, result) }

  Report(access.deal(db, user, id, :correct), access.label(db, user, id, :correct))
}

export mutation correct(
  user: User,
  edit db: State,
  edit tx: Tx,
  id: Text,
  change: Edit<Report>,
) -> Report {
  // Unless its form is out of date, a correction is saved on the same terms as a new report.
  claim if (old db).is_valid()
      and to_correct(user, old db, id) returns saved
      and change.over(saved) returns wanted {
    succeeds
      == (wanted.makes_sense(old db, old tx.now, (old db).deals.row(id))
        and not wanted.repeats(old db, user.id, id))
  }

  // The deal becomes just what the lawyer made of it, and no other deal changes.
  claim if succeeds {
    is_saved(db, id, user.id, change.over(to_correct(user, old db, id)))
      and is_saved(db, id, user.id, result)
      and has_no_other_terms(db, id)
      and differs_only_in_deal(db, old db, id)
  }

  claim if succeeds { has_few_enough_terms(db, id) }

  report = change.over(to_correct(user, db, id))
  deal = checked_deal(db, user, tx.now, id, report)
  label = label_of(report, deal)
  db.deals.put(id, deal)
  db.labels.put(id, Private(user.id, label))
  Report(deal, label)
}

export mutation delete(user: User, edit db: State, id: Text, seen: Seen<Report>) {
  // Its lawyer and the head can delete it, unless it has changed since they looked.
  claim if (old db).is_valid()
      and deals.one(user, old db, id) returns opened
      and opened.report == seen.value {
    succeeds
  }

  // The deal goes with its name, and no other deal does.
  claim if succeeds {
    db.deals.row(id) is none and db.labels.row(id) is none and differs_only_in_deal(db, old db, id)
  }

  seen.check_unchanged(
    Report(access.deal(db, user, id, :delete), access.label(db, user, id, :delete))
  )
  db.deals.remove(id)
  db.labels.remove(id)
}

pub fn Report.new(deal: Deal, label: DealLabel) -> Report {
  claim result.describes(deal) and result.is_labeled(label)

  clauses = deal.negotiations.map(it => ClauseReport {
    clause_id: it.clause_id,
    offers: it.offers,
    outcome: if it.accepted is some(offer) { :accepted(offer) } else { :none_accepted },
  })

  reasons = deal.negotiations.filter_map(it => {
    reason = try it.reason
    terms = if reason == :off_ladder { Text(label.terms[it.clause_id]) } else { "" }
    ClauseReason { clause_id: it.clause_id, reason, terms }
  })

  Report {
    name: label.name,
    note: label.note,
    ended_on: deal.ended_on,
    status: deal.status,
    clauses,
    reasons,
  }
}

fn Report.reason_for(self, clause: ClauseReport) -> ClauseReason? {
  if clause.outcome != :none_accepted { return none }
  copy try @reasons.first_where(it => it.clause_id == clause.clause_id)
}

// Counts the characters of the terms that would be saved.
fn Report.total_terms(self) -> Int {
  claim result == @clauses.sum(it => it.terms_length(self))

  @clauses.sum(clause => {
    given = @reason_for(clause) else return 0
    if given.reason == :off_ladder { given.terms.char_count() } else { 0 }
  })
}

// `deal` is what checked_deal made of the report.
fn label_of(report: Report, deal: Deal) -> DealLabel {
  claim if report.describes(deal) { report.is_labeled(result) }
  claim every id, _ in result.terms { deal.is_off_ladder(id) }
  claim if report.describes(deal) and report.is_short_enough() { are_short_enough(result.terms) }

  var terms = Map<Text, ContractText>()
  for at, negotiation in deal.negotiations {
    invariant if report.describes(deal) {
      every i in 0..at { report.clauses[i].has_terms_in(terms, report) }
    }

    invariant if report.describes(deal) {
      length_of(terms) <= report.clauses[..at].sum(it => it.terms_length(report))
    }

    if negotiation.reason != :off_ladder { continue }
    typed = report.reason_for(report.clauses[at])?.terms else panic("it has a reason")
    terms[negotiation.clause_id] = ContractText.of(typed) else panic("the terms were checked")
  }

  DealLabel { name: report.name, note: report.note, terms }
}

fn checked_deal(db: State, user: User, now: Moment, id: Str, report: Report) -> Deal {
  claim if db.is_valid() {
    succeeds
      == (report.makes_sense(db, now, db.deals.row(id)) and not report.repeats(db, user.id, id))
  }

  claim if succeeds {
    report.describes(result)
      and result.lawyer_id == user.id
      and state.has_begun(result.ended_on, now)
  }

  claim if succeeds {
    every it in result.negotiations { db.has_wordings(it.clause_id, it.offers) }
  }

  claim if succeeds { report.is_short_enough() }

  check_date(report.ended_on, now)
  check_total_terms(report.total_terms())
  if is_repeated(db, user, id, report) {
    fail calls.invalid(
      "You've already reported this deal. You can correct it under Deals.",
      field: "name",
    )
  }

  if report.status == :not_recorded and db.deals.get(id)?.status != :not_recorded {
    fail calls.invalid("Say whether the deal was signed or lost.", field: "status")
  }

  negotiations = report.clauses.map(clause => checked_negotiation(db, id, report, clause))
  if negotiations.is_empty() {
    fail calls.invalid("Add at least one clause that you negotiated.")
  }

  if not are_distinct(negotiations.map(it => it.clause_id)) {
    fail calls.invalid("A clause can only be in a report once.")
  }

  Deal { lawyer_id: user.id, ended_on: report.ended_on, negotiations, status: report.status }
}

fn check_date(ended_on: time.Date, now: Moment) {
  if not state.has_begun(ended_on, now) { fail calls.invalid(not_ended_yet, field: "ended_on") }

  if ended_on.year < first_year {
    fail calls.invalid("Choose a day in {first_year} or later.", field: "ended_on")
  }
}

// A deal that's reported twice would count twice. This only looks at the lawyer's own deals, since
// a refusal would give away the name of anyone else's.
fn is_repeated(db: State, user: User, id: Str, report: Report) -> Bool {
  claim if db.is_valid() { succeeds and result == report.repeats(db, user.id, id) }

  for (other_id, other) in access.own_deals(db, user) {
    if other_id == id or other.ended_on != report.ended_on { continue }
    other_name = access.label(db, user, other_id, :open).name
    if names.key_of(other_name) == names.key_of(report.name) { return true }
  }

  false
}

fn checked_negotiation(db: State, deal_id: Str, report: Report, part: ClauseReport) -> Negotiation {
  claim succeeds == part.makes_sense(report, db, db.deals.row(deal_id))
  claim if succeeds {
    part.describes(report, result) and fits(report.status, result.ending())
  }

  ClauseReport { clause_id, offers, outcome } = part
  clause = access.clause(db, clause_id)
  name = clause.name
  if clause.is_archived and not has_clause(db, deal_id, clause_id) {
    fail calls.invalid("{name} has been archived. Remove it from this report.")
  }

  if offers.is_empty() {
    fail calls.invalid("{name}: choose the positions that you offered.")
  }

  if not db.has_wordings(clause_id, offers) { fail calls.invalid("{name} has no such position.") }
  if not are_distinct(offers) { fail calls.invalid("{name}: list each offer only once.") }
  accepted = match outcome {
    :undecided => fail calls.invalid("{name}: say how this clause ended.")
    :accepted(offer) => some(copy offer)
    :none_accepted => none
  }

  if not is_among(accepted, offers) {
    fail calls.invalid("{name}: only a position that you offered can be accepted.")
  }

  given = report.reason_for(part)
  negotiation = Negotiation { clause_id, offers, accepted, reason: given?.reason }
  if not fits(report.status, negotiation.ending()) {
    fail calls.invalid("{name}: {misfit(report.status)}")
  }

  if given is some(it) and it.reason == :off_ladder and ContractText.of(it.terms) is none {
    fail calls.invalid("{name}: enter the terms that you agreed, in up to 10,000 characters.")
  }

  negotiation
}

table misfit(status: Status) -> Str {
  :signed       => "the deal was signed, so say what was agreed, on the ladder or off it."
  :lost         => "say how this clause ended."
  :not_recorded => "that ending needs a deal that was signed or lost."
}

fn has_clause(db: State, deal_id: Str, clause_id: Str) -> Bool {
  db.deals.get(deal_id) is some(deal) and deal.negotiation_of(clause_id) is not none
}

// ## What the claims mean

pub spec fn is_saved(db: State, id: Str, lawyer_id: Str, report: Report) -> Bool {
  db.deals.row(id) is some(deal)
    and deal.lawyer_id == lawyer_id
    and report.describes(deal)
    and db.labels.row(id)?.read(private_rows.read_as(lawyer_id)) is some(label)
    and report.is_labeled(label)
}

spec fn Report.is_labeled(self, label: DealLabel) -> Bool {
  @name == label.name
    and @note == label.note
    and every clause in @clauses { clause.has_terms_in(label.terms, self) }
}

spec fn ClauseReport.has_terms_in(self, terms: Map<Text, ContractText>, report: Report) -> Bool {
  if @reason_in(report) is some(given) and given.reason == :off_ladder {
    terms.get(@clause_id) == given.terms
  }
}

// Whether the deal's only saved terms are those of its clauses that ended off the ladder.
spec fn has_no_other_terms(db: State, id: Str) -> Bool {
  deal = db.deals.row(id) else return false
  label = db.labels.row(id)?.read(private_rows.read_as(deal.lawyer_id)) else return false
  every clause_id, _ in label.terms { deal.is_off_ladder(clause_id) }
}

// A correction sends the saved terms and the new ones, and both have to fit in one request.
spec fn has_few_enough_terms(db: State, id: Str) -> Bool {
  stored = db.labels.row(id) else return false
  label = stored.read(private_rows.read_as(stored.owner)) else return false
  are_short_enough(label.terms)
}

spec fn are_short_enough(terms: Map<Text, ContractText>) -> Bool {
  opaque
  length_of(terms) <= 100_000
}

spec fn Report.is_short_enough(self) -> Bool {
  opaque
  @clauses.sum(it => it.terms_length(self)) <= 100_000
}

spec fn length_of(terms: Map<Text, ContractText>) -> Int {
  terms.values().sum(it => it.char_count())
}

spec fn ClauseReport.terms_length(self, report: Report) -> Int {
  if @reason_in(report) is some(it) and it.reason == :off_ladder {
    it.terms.char_count()
  } else {
    0
  }
}

spec fn Report.describes(self, deal: Deal) -> Bool {
  @ended_on == deal.ended_on
    and @status == deal.status
    and @clauses.size == deal.negotiations.size
    and every i in 0..@clauses.size { @clauses[i].describes(self, deal.negotiations[i]) }
}

spec fn ClauseReport.reason_in(self, report: Report) -> ClauseReason? {
  if @outcome == :none_accepted {
    report.reasons.first_where(it => it.clause_id == @clause_id)
  } else {
    none
  }
}

// Lists are equal only if their items are in the same order.
spec fn ClauseReport.describes(self, report: Report, saved: Negotiation) -> Bool {
  has_outcome = match @outcome {
    :accepted(offer) => saved.accepted == offer
    :none_accepted => saved.accepted is none
    :undecided => false
  }

  @clause_id == saved.clause_id
    and @offers == saved.offers
    and has_outcome
    and @reason_in(report)?.reason == saved.reason
}

spec fn differs_only_in_deal(db: State, was: State, id: Str) -> Bool {
  db.deals.differs_only_at(was.deals, id)
    and db.labels.differs_only_at(was.labels, id)
    and identical(db, State { ..was, deals: db.deals, labels: db.labels })
}

// `corrected` is the deal that the report would replace, if any.
spec fn Report.makes_sense(self, db: State, now: Moment, corrected: Deal?) -> Bool {
  opaque
  @ended_on.year >= 2000
    and state.has_begun(@ended_on, now)
    and (@status != :not_recorded or corrected?.status == :not_recorded)
    and @clauses.size > 0
    and @is_short_enough()
    and (every i in 0..@clauses.size {
      every j in 0..i { @clauses[j].clause_id != @clauses[i].clause_id }
    })
    and every clause in @clauses { clause.makes_sense(self, db, corrected) }
}

spec fn ClauseReport.makes_sense(self, report: Report, db: State, corrected: Deal?) -> Bool {
  clause = db.clauses.row(@clause_id) else return false
  was_reported = corrected is some(deal)
    and any it in deal.negotiations { it.clause_id == @clause_id }
  has_outcome = match @outcome {
    :accepted(offer) => @offers.has(offer)
    :none_accepted => explains(@reason_in(report), report.status)
    :undecided => false
  }

  (was_reported or not clause.is_archived)
    and @offers.size > 0
    and (every i in 0..@offers.size {
      every j in 0..i { @offers[j] != @offers[i] }
    })
    and db.has_wordings(@clause_id, @offers)
    and has_outcome
}

// Whether that's enough to say of a clause in which no offer was accepted.
spec fn explains(given: ClauseReason?, status: Status) -> Bool {
  it = given else return status == :not_recorded
  match it.reason {
    :off_ladder =>
      status != :not_recorded and not it.terms.is_blank() and it.terms.char_count() <= 10_000
    :broke_deal | :left_open => status == :lost
  }
}

pub spec fn Report.repeats(self, db: State, lawyer_id: Str, corrected_id: Str?) -> Bool {
  opaque
  any id: Text {
    corrected_id != id
      and db.deals.row(id) is some(deal)
      and deal.lawyer_id == lawyer_id
      and deal.ended_on == @ended_on
      and db.labels.row(id)?.read(private_rows.read_as(lawyer_id)) is some(label)
      and names.key_of(label.name) == names.key_of(@name)
  }
}
