// The steps that lead from one tally to a funnel, and on to the overview. What's claimed is in
// funnels.stet.
part of funnels

spec fn negotiations_in(deals: [(Text, Deal)], clause_id: Str) -> [Negotiation] {
  deals.filter_map(row => row.1.negotiation_of(clause_id))
}

// Whether counting `negotiations` comes to the same as counting `deals`.
spec fn stand_for(negotiations: [Negotiation], deals: [(Text, Deal)], clause_id: Str) -> Bool {
  every offer: Offer {
    negotiations.count(it => it.answered(offer)) == deals.count(
      row => row.1.negotiations.any(it => it.clause_id == clause_id and it.answered(offer))
    )
      and negotiations.count(it => it.left_unanswered(offer)) == deals.count(
        row => row.1.negotiations.any(it => it.clause_id == clause_id and it.left_unanswered(offer))
      )
      and negotiations.count(it => it.accepted == offer) == deals.count(
        row => row.1.negotiations.any(it => it.clause_id == clause_id and it.accepted == offer)
      )
  }
}

// A deal has a clause only once.
proof fn each_deal_counts_once(deals: [(Text, Deal)], clause_id: Str) {
  claim stand_for(negotiations_in(deals, clause_id), deals, clause_id)
}

proof fn each_deal_ends_once(deals: [(Text, Deal)], clause_id: Str) {
  claim negotiations_in(deals, clause_id).size
    == deals.count(row => row.1.negotiations.any(it => it.clause_id == clause_id))
  claim every ending: Ending {
    negotiations_in(deals, clause_id).count(it => it.ending() == ending) == deals.count(
      row => row.1.negotiations.any(it => it.clause_id == clause_id and it.ending() == ending)
    )
  }
}

spec fn Step.is_tallied_from(
  self,
  negotiations: [Negotiation],
  often: Often,
  latest: LastAccepted,
) -> Bool {
  current = Offer { position_id: @position.id, version: @position.current.version }
  @tally.counts(negotiations, current, often, latest.get(current))
    and @earlier.size == @position.earlier.size
    and every i in 0..@earlier.size {
      offer = Offer { ..current, version: @position.earlier[i].version }
      @earlier[i].counts(negotiations, offer, often, latest.get(offer))
    }
}

spec fn Funnel.is_made_from(
  self,
  clause: Clause,
  negotiations: [Negotiation],
  often: Often,
  latest: LastAccepted,
) -> Bool {
  @clause_id == clause.id
    and @details == clause.details
    and @summary.negotiated == negotiations.size
    and tallies.total_of(@endings) == negotiations.size
    and (every ending: Ending {
      @endings.count(ending) == negotiations.count(it => it.ending() == ending)
    })
    and @steps.map(step => step.position) == clause.positions.filter(it => it.standing != :retired)
    and @retired.map(step => step.position)
      == clause.positions.filter(it => it.standing == :retired)
    and every step in @steps + @retired { step.is_tallied_from(negotiations, often, latest) }
}

proof fn made_funnel_is_true(
  funnel: Funnel,
  clause: Clause,
  db: State,
  deals: [(Text, Deal)],
  latest: LastAccepted,
) {
  require clause.is_saved_in(db) and every row in deals { db.deals.row(row.0) == row.1 }
  require every offer: Offer { is_last_acceptance(latest.get(offer), db, offer) }
  require funnel.is_made_from(clause, negotiations_in(deals, clause.id), db.often, latest)
  claim funnel.is_true_of(db, deals)

  each_deal_counts_once(deals, clause.id)
  each_deal_ends_once(deals, clause.id)
  prove every step in funnel.steps + funnel.retired { step.counts(db, deals, clause.id) } by {
    tallied_step_counts(step, db, deals, clause.id, latest)
  }
}

proof fn tallied_step_counts(
  step: Step,
  db: State,
  deals: [(Text, Deal)],
  clause_id: Str,
  latest: LastAccepted,
) {
  require every row in deals { db.deals.row(row.0) == row.1 }
  require every offer: Offer { is_last_acceptance(latest.get(offer), db, offer) }
  require step.is_tallied_from(negotiations_in(deals, clause_id), db.often, latest)
  claim step.counts(db, deals, clause_id)

  each_deal_counts_once(deals, clause_id)
  prove every offer: Offer {
    if latest.get(offer) is none {
      deals.count(
        row => row.1.negotiations.any(it => it.clause_id == clause_id and it.accepted == offer)
      ) == 0
    }
  }
}

proof fn true_flags_closed_nothing(funnel: Funnel, db: State, deals: [(Text, Deal)]) {
  require funnel.is_true_of(db, deals)
  claim funnel.flags_nothing_that_closed(db)
}

proof fn filter_keeps_positions(steps: [Step], keep: fn(Position) -> Bool) {
  claim steps.filter(step => keep(step.position)).map(step => step.position)
    == steps.map(step => step.position).filter(keep)
}

spec fn as_list(found: Negotiation?) -> [Negotiation] {
  if found is some(it) { [it] } else { [] }
}

spec fn has_any(deal: Deal, clauses: [Clause]) -> Bool {
  deal.negotiations.any(it => clauses.any(clause => clause.id == it.clause_id))
}

spec fn statuses_in(deals: [(Text, Deal)], clauses: [Clause]) -> [Status] {
  deals.filter(row => has_any(row.1, clauses)).map(row => row.1.status)
}

proof fn statuses_are_counted(deals: [(Text, Deal)], clauses: [Clause], db: State, status: Status) {
  require every id: Text { is_in_use(db, id) == clauses.any(clause => clause.id == id) }
  claim statuses_in(deals, clauses).count(it => it == status)
    == count_with_status(db, deals, status)
}

proof fn are_those_in_use(
  clauses: [Clause],
  all_clauses: [Clause],
  db: State,
  deals: [(Text, Deal)],
) {
  require all_clauses.size == db.clauses.entries().size
  require every i in 0..all_clauses.size {
    all_clauses[i].id == db.clauses.entries()[i].0 and all_clauses[i].is_saved_in(db)
  }

  require clauses == all_clauses.filter(clause => not clause.is_archived)
  claim every i in 0..clauses.size {
    every j in 0..i { clauses[j].id != clauses[i].id }
  }

  claim every id: Text { is_in_use(db, id) == clauses.any(clause => clause.id == id) }
  claim deals.count(row => has_any(row.1, clauses))
    == deals.count(row => row.1.negotiations.any(it => is_in_use(db, it.clause_id)))

  prove every i in 0..all_clauses.size {
    every j in 0..i { all_clauses[j].id != all_clauses[i].id }
  }
}

spec fn Overview.is_made_from(
  self,
  clauses: [Clause],
  deals: [(Text, Deal)],
  often: Often,
  latest: LastAccepted,
) -> Bool {
  statuses = statuses_in(deals, clauses)
  @deal_count == statuses.size
    and @statuses.signed == statuses.count(it => it == :signed)
    and @statuses.lost == statuses.count(it => it == :lost)
    and @statuses.not_recorded == statuses.count(it => it == :not_recorded)
    and @often == often
    and @funnels.size == clauses.size
    and every i in 0..clauses.size {
      @funnels[i].is_made_from(clauses[i], negotiations_in(deals, clauses[i].id), often, latest)
    }
}

proof fn made_overview_is_true(
  shown: Overview,
  clauses: [Clause],
  all_clauses: [Clause],
  db: State,
  deals: [(Text, Deal)],
  latest: LastAccepted,
) {
  require all_clauses.size == db.clauses.entries().size
  require every i in 0..all_clauses.size {
    all_clauses[i].id == db.clauses.entries()[i].0 and all_clauses[i].is_saved_in(db)
  }

  require clauses == all_clauses.filter(clause => not clause.is_archived)
  require every row in deals { db.deals.row(row.0) == row.1 }
  require every offer: Offer { is_last_acceptance(latest.get(offer), db, offer) }
  require shown.is_made_from(clauses, deals, db.often, latest)
  claim shown.is_true_of(db, deals)
  claim every funnel in shown.funnels { funnel.flags_nothing_that_closed(db) }

  are_those_in_use(clauses, all_clauses, db, deals)
  statuses_are_counted(deals, clauses, db, :signed)
  statuses_are_counted(deals, clauses, db, :lost)
  statuses_are_counted(deals, clauses, db, :not_recorded)
  prove every i in 0..clauses.size { shown.funnels[i].is_true_of(db, deals) } by {
    made_funnel_is_true(shown.funnels[i], clauses[i], db, deals, latest)
  }

  prove every funnel in shown.funnels { funnel.flags_nothing_that_closed(db) } by {
    true_flags_closed_nothing(funnel, db, deals)
  }
}

// A position's id settles both its clause and its current wording.
proof fn listed_steps_are_flagged(
  shown: Overview,
  clauses: [Clause],
  db: State,
  deals: [(Text, Deal)],
  now: Moment,
  latest: LastAccepted,
) {
  spec all_deals = access.deals_in(db, :all_time, now)

  require every clause in clauses { clause.is_saved_in(db) }
  require every offer: Offer { is_last_acceptance(latest.get(offer), db, offer) }
  require shown.is_made_from(clauses, deals, db.often, latest)
  require flags.lists_flagged(shown.flagged_in_all_time, clauses, all_deals, db.often, latest)

  claim are_flagged_by(shown.flagged_in_all_time, shown.funnels, db, all_deals)

  prove every offer: Offer { latest.has(offer) != is_never_accepted(db, offer) }
  prove every i in 0..clauses.size {
    every step in shown.funnels[i].steps {
      clauses[i].positions.has(step.position) and step.position.standing != :retired
    }
  }

  prove every clause in clauses {
    every position in clause.positions { position.is_saved_in(db, clause.id) }
  }
}
