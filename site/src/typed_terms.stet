// Keeping the terms that were typed for a clause while it has another ending.
import editing { Draft }
import ../../share/terms_limit { check_total_terms }
import ../../src/reports { AsideTerms, Report }

// Leaves the report with just the terms that it saves, and refuses it if those are too long. Either
// kind could otherwise make the request too large for the server to read.
pub fn prepare_to_send(edit report: Draft<Report>) {
  for row in 0..report.reasons.size {
    if not is_off_ladder(report, row) { set_aside(edit report, row) }
  }

  check_total_terms(report.reasons.sum(it => it.terms.text().char_count()))
}

fn is_off_ladder(report: Draft<Report>, row: Int) -> Bool {
  given = report.reasons[row]
  given.reason.value() == :off_ladder and report.clauses.any(it => {
    it.clause_id.value() == given.clause_id.value() and it.outcome.value() == :none_accepted
  })
}

// `row` is a place in the report's `reasons`.
pub fn set_aside(edit report: Draft<Report>, row: Int) {
  reason = report.reasons[row].value() else return
  if reason.terms.is_empty() { return }
  var kept = Draft.of(AsideTerms { clause_id: reason.clause_id, terms: reason.terms })
  kept.terms.switch(false)  // The draft still has them, but a save doesn't send them.
  forget(edit report, reason.clause_id)
  report.set_aside.push(kept)
  report.reasons[row].terms.set("")
}

pub fn bring_back(edit report: Draft<Report>, row: Int) {
  clause_id = report.reasons[row].clause_id.value() else return
  kept = report.set_aside.first_where(it => it.clause_id.value() == clause_id) else return
  report.reasons[row].terms.set(Text(kept.terms.text()))
  forget(edit report, clause_id)
}

pub fn forget(edit report: Draft<Report>, clause_id: Str) {
  report.set_aside.retain(it => it.clause_id.value() != clause_id)
}
