// Every check of a new or corrected report. The first that fails gives the refusal.
part of reports

// An earlier year is a slip of the keyboard.
const first_year = 2000

fn checked_deal(db: State, user: User, now: Moment, id: Str, report: Report) -> Deal {
  claim if db.is_valid() {
    succeeds
      == (report.makes_sense(db, now, db.deals.row(id)) and not report.repeats(db, user.id, id))
  }

  claim if succeeds {
    report.describes(result)
      and result.lawyer_id == user.id
      and state.has_begun(result.ended_on, now)
  }

  claim if succeeds {
    every it in result.negotiations { db.has_wordings(it.clause_id, it.offers) }
  }

  claim if succeeds { characters_sent(report, report.clauses) <= 100_000 }

  check_date(report.ended_on, now)
  check_total_terms(report.total_terms())
  if is_repeated(db, user, id, report) {
    fail calls.invalid(
      "You've already reported this deal. You can correct it under Deals.",
      field: "name",
    )
  }

  if report.status == :not_recorded and db.deals.get(id)?.status != :not_recorded {
    fail calls.invalid("Say whether the deal was signed or lost.", field: "status")
  }

  negotiations = report.clauses.map(clause => checked_negotiation(db, id, report, clause))
  if negotiations.is_empty() {
    fail calls.invalid("Add at least one clause that you negotiated.")
  }

  if not are_distinct(negotiations.map(it => it.clause_id)) {
    fail calls.invalid("A clause can only be in a report once.")
  }

  Deal { lawyer_id: user.id, ended_on: report.ended_on, negotiations, status: report.status }
}

fn check_date(ended_on: time.Date, now: Moment) {
  if not state.has_begun(ended_on, now) { fail calls.invalid(not_ended_yet, field: "ended_on") }

  if ended_on.year < first_year {
    fail calls.invalid("Choose a day in {first_year} or later.", field: "ended_on")
  }
}

// Counts the characters of the terms that would be saved.
fn Report.total_terms(self) -> Int {
  claim result == characters_sent(self, @clauses)

  @clauses.sum(clause => {
    given = @reason_for(clause) else return 0
    if given.reason == :off_ladder { given.terms.char_count() } else { 0 }
  })
}

// A deal that's reported twice would count twice. This only looks at the lawyer's own deals, since
// a refusal would give away the name of anyone else's.
fn is_repeated(db: State, user: User, id: Str, report: Report) -> Bool {
  claim if db.is_valid() { succeeds and result == report.repeats(db, user.id, id) }

  for (other_id, other) in access.own_deals(db, user) {
    if other_id == id or other.ended_on != report.ended_on { continue }
    other_name = access.label(db, user, other_id, :open).name
    if names.key_of(other_name) == names.key_of(report.name) { return true }
  }

  false
}

fn checked_negotiation(db: State, deal_id: Str, report: Report, part: ClauseReport) -> Negotiation {
  claim succeeds == part.makes_sense(report, db, db.deals.row(deal_id))
  claim if succeeds {
    part.describes(report, result) and fits(report.status, result.ending())
  }

  ClauseReport { clause_id, offers, outcome } = part
  clause = access.clause(db, clause_id)
  name = clause.name
  if clause.is_archived and not has_clause(db, deal_id, clause_id) {
    fail calls.invalid("{name} has been archived. Remove it from this report.")
  }

  if offers.is_empty() {
    fail calls.invalid("{name}: choose the positions that you offered.")
  }

  if not db.has_wordings(clause_id, offers) { fail calls.invalid("{name} has no such position.") }
  if not are_distinct(offers) { fail calls.invalid("{name}: list each offer only once.") }
  accepted = match outcome {
    :undecided => fail calls.invalid("{name}: say how this clause ended.")
    :accepted(offer) => some(copy offer)
    :none_accepted => none
  }

  if not is_among(accepted, offers) {
    fail calls.invalid("{name}: only a position that you offered can be accepted.")
  }

  given = report.reason_for(part)
  negotiation = Negotiation { clause_id, offers, accepted, reason: given?.reason }
  if not fits(report.status, negotiation.ending()) {
    fail calls.invalid("{name}: {misfit(report.status)}")
  }

  if given is some(it) and it.reason == :off_ladder and ContractText.of(it.terms) is none {
    fail calls.invalid("{name}: enter the terms that you agreed, in up to 10,000 characters.")
  }

  negotiation
}

table misfit(status: Status) -> Str {
  :signed       => "the deal was signed, so say what was agreed, on the ladder or off it."
  :lost         => "say how this clause ended."
  :not_recorded => "that ending needs a deal that was signed or lost."
}

fn has_clause(db: State, deal_id: Str, clause_id: Str) -> Bool {
  db.deals.get(deal_id) is some(deal) and deal.negotiation_of(clause_id) is not none
}
