// How the draft of a report holds its clauses' endings and terms. Three lists have a row for a
// clause, and only this file adds or removes those rows, or moves terms between them.
//
// - `clauses` has the offers, and which was accepted, if any.
// - `reasons` has the latest other ending that was chosen. That stays if an offer is then accepted,
//   and goes only with "None was accepted", which is the ending that has no reason.
// - `set_aside` has terms that are kept on the device, and never sent.
//
// A clause's terms are typed into its row of `reasons`, and wait there under any ending. They move
// to `set_aside` when that row goes, or when the report is sent with another ending. "Off the
// ladder" moves them back, and removing the clause forgets them.
import editing { Draft }
import ../../share/endings { Reason }
import ../../share/terms_limit { check_total_terms }
import ../../src/reports { AsideTerms, ClauseReason, ClauseReport, Report }

pub fn add_clause(edit report: Draft<Report>, clause_id: Str) {
  report.clauses.push(Draft.of(ClauseReport { clause_id, offers: [], outcome: :undecided }))
}

pub fn remove_clause(edit report: Draft<Report>, clause_id: Str) {
  report.clauses.retain(it => it.clause_id.value() != clause_id)
  report.reasons.retain(it => it.clause_id.value() != clause_id)
  report.set_aside.retain(it => it.clause_id.value() != clause_id)
}

// Returns the clause's place in `reasons`. The box for its terms is tied to that row.
pub fn reason_row(report: Draft<Report>, clause_id: Str) -> Int? {
  report.reasons.find_where(it => it.clause_id.value() == clause_id)
}

pub fn reason_of(report: Draft<Report>, clause_id: Str) -> Reason? {
  row = try reason_row(report, clause_id)
  report.reasons[row].reason.value()
}

// Says that none of the clause's offers was accepted, and why.
pub fn choose_reason(edit report: Draft<Report>, clause_id: Str, choice: Reason?) {
  match (choice, reason_row(report, clause_id)) {
    (some(reason), some(row)) => report.reasons[row].reason.set(reason)
    (some(reason), none) => report.reasons.push(Draft.of(ClauseReason { clause_id, reason }))
    (none, some(row)) => {
      set_terms_aside(edit report, row)
      _ = report.reasons.remove(row)
    }
    (none, none) => {}
  }

  if choice == :off_ladder { bring_terms_back(edit report, clause_id) }
  if report.clauses.find_where(it => it.clause_id.value() == clause_id) is some(row) {
    report.clauses[row].outcome.set(:none_accepted)
  }
}

// Leaves the report with just the terms that it saves, and refuses it if those are too long. Either
// kind could otherwise make the request too large for the server to read.
pub fn prepare_to_send(edit report: Draft<Report>) {
  for row in 0..report.reasons.size {
    if not is_off_ladder(report, row) { set_terms_aside(edit report, row) }
  }

  check_total_terms(report.reasons.sum(it => it.terms.text().char_count()))
}

fn is_off_ladder(report: Draft<Report>, row: Int) -> Bool {
  given = report.reasons[row]
  given.reason.value() == :off_ladder and report.clauses.any(it => {
    it.clause_id.value() == given.clause_id.value() and it.outcome.value() == :none_accepted
  })
}

fn set_terms_aside(edit report: Draft<Report>, row: Int) {
  reason = report.reasons[row].value() else return
  if reason.terms.is_empty() { return }
  var kept = Draft.of(AsideTerms { clause_id: reason.clause_id, terms: reason.terms })
  kept.terms.switch(false)  // The draft still has them, but a save doesn't send them.
  report.set_aside.retain(it => it.clause_id.value() != reason.clause_id)
  report.set_aside.push(kept)
  report.reasons[row].terms.set("")
}

fn bring_terms_back(edit report: Draft<Report>, clause_id: Str) {
  row = reason_row(report, clause_id) else return
  kept = report.set_aside.first_where(it => it.clause_id.value() == clause_id) else return
  report.reasons[row].terms.set(Text(kept.terms.text()))
  report.set_aside.retain(it => it.clause_id.value() != clause_id)
}
