// What the claims about reports mean. None of this runs, and it's written apart from the checks so
// that one slip can't change both.
part of reports

pub spec fn is_saved(db: State, id: Str, lawyer_id: Str, report: Report) -> Bool {
  db.deals.row(id) is some(deal)
    and deal.lawyer_id == lawyer_id
    and report.describes(deal)
    and db.labels.row(id)?.read(private_rows.read_as(lawyer_id)) is some(label)
    and report.is_labeled(label)
}

spec fn Report.is_labeled(self, label: DealLabel) -> Bool {
  @name == label.name
    and @note == label.note
    and every clause in @clauses { clause.has_terms_in(label.terms, self) }
}

spec fn ClauseReport.has_terms_in(self, terms: Map<Text, ContractText>, report: Report) -> Bool {
  if @reason_in(report) is some(given) and given.reason == :off_ladder {
    terms.get(@clause_id) == given.terms
  }
}

// Whether the deal's only saved terms are those of its clauses that ended off the ladder.
spec fn has_no_other_terms(db: State, id: Str) -> Bool {
  deal = db.deals.row(id) else return false
  label = db.labels.row(id)?.read(private_rows.read_as(deal.lawyer_id)) else return false
  every clause_id, _ in label.terms { deal.is_off_ladder(clause_id) }
}

// The limit on terms is checked on what's sent, and promised of what's saved. Only an ending off
// the ladder sends any.
spec fn characters_sent(report: Report, clauses: [ClauseReport]) -> Int {
  clauses.sum(clause => {
    if clause.reason_in(report) is some(it) and it.reason == :off_ladder {
      it.terms.char_count()
    } else {
      0
    }
  })
}

spec fn characters_saved(terms: Map<Text, ContractText>) -> Int {
  terms.values().sum(it => it.char_count())
}

spec fn saved_label(db: State, id: Str) -> DealLabel? {
  stored = try db.labels.row(id)
  stored.read(private_rows.read_as(stored.owner))
}

spec fn Report.describes(self, deal: Deal) -> Bool {
  @ended_on == deal.ended_on
    and @status == deal.status
    and @clauses.size == deal.negotiations.size
    and every i in 0..@clauses.size { @clauses[i].describes(self, deal.negotiations[i]) }
}

spec fn ClauseReport.reason_in(self, report: Report) -> ClauseReason? {
  if @outcome == :none_accepted {
    report.reasons.first_where(it => it.clause_id == @clause_id)
  } else {
    none
  }
}

// Lists are equal only if their items are in the same order.
spec fn ClauseReport.describes(self, report: Report, saved: Negotiation) -> Bool {
  has_outcome = match @outcome {
    :accepted(offer) => saved.accepted == offer
    :none_accepted => saved.accepted is none
    :undecided => false
  }

  @clause_id == saved.clause_id
    and @offers == saved.offers
    and has_outcome
    and @reason_in(report)?.reason == saved.reason
}

spec fn differs_only_in_deal(db: State, was: State, id: Str) -> Bool {
  db.deals.differs_only_at(was.deals, id)
    and db.labels.differs_only_at(was.labels, id)
    and identical(db, State { ..was, deals: db.deals, labels: db.labels })
}

// `corrected` is the deal that the report would replace, if any.
spec fn Report.makes_sense(self, db: State, now: Moment, corrected: Deal?) -> Bool {
  opaque
  @ended_on.year >= 2000
    and state.has_begun(@ended_on, now)
    and (@status != :not_recorded or corrected?.status == :not_recorded)
    and @clauses.size > 0
    and characters_sent(self, @clauses) <= 100_000
    and (every i in 0..@clauses.size {
      every j in 0..i { @clauses[j].clause_id != @clauses[i].clause_id }
    })
    and every clause in @clauses { clause.makes_sense(self, db, corrected) }
}

spec fn ClauseReport.makes_sense(self, report: Report, db: State, corrected: Deal?) -> Bool {
  clause = db.clauses.row(@clause_id) else return false
  was_reported = corrected is some(deal)
    and any it in deal.negotiations { it.clause_id == @clause_id }
  has_outcome = match @outcome {
    :accepted(offer) => @offers.has(offer)
    :none_accepted => explains(@reason_in(report), report.status)
    :undecided => false
  }

  (was_reported or not clause.is_archived)
    and @offers.size > 0
    and (every i in 0..@offers.size {
      every j in 0..i { @offers[j] != @offers[i] }
    })
    and db.has_wordings(@clause_id, @offers)
    and has_outcome
}

// Whether that's enough to say of a clause in which no offer was accepted.
spec fn explains(given: ClauseReason?, status: Status) -> Bool {
  it = given else return status == :not_recorded
  match it.reason {
    :off_ladder =>
      status != :not_recorded and not it.terms.is_blank() and it.terms.char_count() <= 10_000
    :broke_deal | :left_open => status == :lost
  }
}

pub spec fn Report.repeats(self, db: State, lawyer_id: Str, corrected_id: Str?) -> Bool {
  opaque
  any id: Text {
    corrected_id != id
      and db.deals.row(id) is some(deal)
      and deal.lawyer_id == lawyer_id
      and deal.ended_on == @ended_on
      and db.labels.row(id)?.read(private_rows.read_as(lawyer_id)) is some(label)
      and names.key_of(label.name) == names.key_of(@name)
  }
}
