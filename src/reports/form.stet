// A report as its form edits it, and how that's made from a saved deal and into its label.
//
// An unfinished report on someone's device names these types and their module, and loses its rows
// if either changes. That's why this file is a part, and why ClauseReport has gained no fields.
part of reports

// A form starts out `undecided`, which is refused. Otherwise a forgotten answer would count against
// every position that was offered.
pub type Outcome = undecided | accepted(Offer) | none_accepted

pub data ClauseReport { key clause_id: Text, offers: List<Offer>, outcome: Outcome }

// The server reads this only if its clause is `none_accepted`, and `terms` only if that's off the
// ladder. Terms that were typed under another ending wait in the form, either here or in an
// AsideTerms. site/src/report_draft.stet says which, and is the only code that moves them.
pub data ClauseReason { key clause_id: Text, reason: Reason, terms: Text = "" }

// The server ignores these.
pub data AsideTerms { key clause_id: Text, terms: Text? }

pub data Report {
  name: DealName,
  note: DealNote = "",
  ended_on: time.Date,
  status: Status = :not_recorded,
  clauses: List<ClauseReport>,
  reasons: List<ClauseReason> = [],
  set_aside: List<AsideTerms> = [],
}

pub fn Report.new(deal: Deal, label: DealLabel) -> Report {
  claim result.describes(deal) and result.is_labeled(label)

  clauses = deal.negotiations.map(it => ClauseReport {
    clause_id: it.clause_id,
    offers: it.offers,
    outcome: if it.accepted is some(offer) { :accepted(offer) } else { :none_accepted },
  })

  reasons = deal.negotiations.filter_map(it => {
    reason = try it.reason
    terms = if reason == :off_ladder { Text(label.terms[it.clause_id]) } else { "" }
    ClauseReason { clause_id: it.clause_id, reason, terms }
  })

  Report {
    name: label.name,
    note: label.note,
    ended_on: deal.ended_on,
    status: deal.status,
    clauses,
    reasons,
  }
}

fn Report.reason_for(self, clause: ClauseReport) -> ClauseReason? {
  if clause.outcome != :none_accepted { return none }
  copy try @reasons.first_where(it => it.clause_id == clause.clause_id)
}

// `deal` is what checked_deal made of the report.
fn label_of(report: Report, deal: Deal) -> DealLabel {
  claim if report.describes(deal) { report.is_labeled(result) }
  claim every id, _ in result.terms { deal.is_off_ladder(id) }
  claim if report.describes(deal) {
    characters_saved(result.terms) <= characters_sent(report, report.clauses)
  }

  var terms = Map<Text, ContractText>()
  for at, negotiation in deal.negotiations {
    invariant if report.describes(deal) {
      every i in 0..at { report.clauses[i].has_terms_in(terms, report) }
    }

    invariant if report.describes(deal) {
      characters_saved(terms) <= characters_sent(report, report.clauses[..at])
    }

    if negotiation.reason != :off_ladder { continue }
    typed = report.reason_for(report.clauses[at])?.terms else panic("it has a reason")
    terms[negotiation.clause_id] = ContractText.of(typed) else panic("the terms were checked")
  }

  DealLabel { name: report.name, note: report.note, terms }
}
