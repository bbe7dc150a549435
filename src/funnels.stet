// Each clause's funnel, which counts the whole team's deals. Nothing here reads a deal's name.
part proofs/funnels

import calls { Edit }
import server/backend { Now, Staff, User }
import ../share/endings { Ending, EndingCounts, Status, StatusCounts }
import ./access
import ./acceptances { LastAccepted, is_last_acceptance, is_never_accepted }
import ./flags
import ./ladders { Position }
import ./negotiations { Negotiation, Offer }
import ./periods { Period }
import ./playbook { Clause, ClauseDetails }
import ./state { Deal, State }
import ./tallies { Often, Summary, Tally, count_endings, summarize, tally }

// `tally` is for the position's current wording, and `earlier` has one for each of its others.
pub data Step { position: Position, tally: Tally, earlier: List<Tally> }

pub data Funnel {
  key clause_id: Text,
  details: ClauseDetails,
  is_archived: Bool,
  summary: Summary,
  endings: EndingCounts,
  steps: List<Step>,
  retired: List<Step>,
}

// Archived clauses are left out, and so is a deal that has no others. Whatever the period,
// `flagged_in_all_time` has the positions' ids of the steps that "All time" flags.
pub data Overview {
  deal_count: Int,
  statuses: StatusCounts,
  summary: Summary,
  funnels: List<Funnel>,
  often: Often,
  flagged_in_all_time: List<Text>,
}

export query overview(user: User, db: State, now: Now, period: Period) -> Overview {
  // Whoever asks gets a funnel for each clause in use, which counts just the period's saved deals.
  claim succeeds and result.is_true_of(db, access.deals_in(db, period, now))

  // Whatever the period, nobody is told to skip a wording that has closed a deal.
  claim succeeds and every funnel in result.funnels { funnel.flags_nothing_that_closed(db) }

  // Whatever the period, the advice is told just which steps "All time" flags.
  claim succeeds
    and are_flagged_by(
      result.flagged_in_all_time,
      result.funnels,
      db,
      access.deals_in(db, :all_time, now),
    )

  all_clauses = playbook.clauses(user, db)
  clauses = all_clauses.filter(clause => not clause.is_archived)
  latest = acceptances.last_accepted(db)

  // Reading the table copies every deal, so the period's deals come from this same reading.
  all_deals = access.nameless_deals(db, :all_time, now)
  flagged_in_all_time = flags.in_all_time(clauses, all_deals, db.often, latest)
  deals = access.in_period(all_deals, period, now)

  shown = Overview(clauses, deals, db.often, latest, flagged_in_all_time)
  proof made_overview_is_true(shown, clauses, all_clauses, db, deals, latest)
  proof listed_steps_are_flagged(shown, clauses, db, deals, now, latest)
  shown
}

fn Overview.new(
  clauses: [Clause],
  deals: [(Text, Deal)],
  often: Often,
  latest: LastAccepted,
  take flagged_in_all_time: List<Text>,
) -> Overview {
  claim result.is_made_from(clauses, deals, often, latest)
  claim result.flagged_in_all_time == old flagged_in_all_time

  (by_clause, statuses) = group_by_clause(deals, clauses)
  funnels = clauses.map(clause => Funnel(clause, by_clause[clause.id], often, latest))
  Overview {
    deal_count: statuses.size,
    statuses: StatusCounts {
      signed: statuses.count(it => it == :signed),
      lost: statuses.count(it => it == :lost),
      not_recorded: statuses.count(it => it == :not_recorded),
    },
    summary: summarize(clauses.flat_map(clause => by_clause[clause.id])),
    funnels,
    often,
    flagged_in_all_time,
  }
}

// Returns each clause's negotiations under its id, and the status of each deal that has any of the
// clauses.
fn group_by_clause(
  deals: [(Text, Deal)],
  clauses: [Clause],
) -> (Map<Text, List<Negotiation>>, List<Status>) {
  claim every clause in clauses {
    result.0.get(clause.id) is some(found) and found == negotiations_in(deals, clause.id)
  }

  claim result.1 == statuses_in(deals, clauses)

  var by_clause = Map.of(clauses, clause => (clause.id, List<Negotiation>()))
  var statuses = List<Status>()
  for at, (_, deal) in deals {
    invariant every id: Text { by_clause.has(id) == clauses.any(clause => clause.id == id) }
    invariant every id, found in by_clause { found == negotiations_in(deals[..at], id) }
    invariant statuses == statuses_in(deals[..at], clauses)

    if deal.negotiations.any(it => by_clause.has(it.clause_id)) { statuses.push(deal.status) }
    add_deal(edit by_clause, deal)
  }

  (by_clause, statuses)
}

fn add_deal(edit by_clause: Map<Text, List<Negotiation>>, deal: Deal) {
  claim every id: Text { by_clause.has(id) == (old by_clause).has(id) }
  claim every id, found in by_clause {
    found == (old by_clause)[id] + as_list(deal.negotiation_of(id))
  }

  for at, negotiation in deal.negotiations {
    invariant every id: Text { by_clause.has(id) == (old by_clause).has(id) }
    invariant every id, found in by_clause {
      found
        == (old by_clause)[id]
          + as_list(deal.negotiations[..at].first_where(it => it.clause_id == id))
    }

    if edit by_clause.get(negotiation.clause_id) is some(found) { found.push(negotiation) }
  }
}

export query one(user: User, db: State, now: Now, clause_id: Text, period: Period) -> Funnel {
  // Whoever asks gets the clause's funnel, which counts just the period's saved deals.
  claim succeeds == (db.clauses.row(clause_id) is not none)
  claim if succeeds {
    result.clause_id == clause_id and result.is_true_of(db, access.deals_in(db, period, now))
  }

  claim if succeeds { result.flags_nothing_that_closed(db) }

  clause = playbook.clause(user, db, clause_id)
  deals = access.nameless_deals(db, period, now)
  latest = acceptances.last_accepted(db)
  funnel =
    Funnel(clause, deals.filter_map(row => row.1.negotiation_of(clause_id)), db.often, latest)
  proof made_funnel_is_true(funnel, clause, db, deals, latest)
  funnel
}

export mutation set_often(_: Staff, edit db: State, change: Edit<Often>) -> Often {
  db.often = change.over(db.often)
  db.often
}

fn Funnel.new(
  clause: Clause,
  negotiations: [Negotiation],
  often: Often,
  latest: LastAccepted,
) -> Funnel {
  claim result.is_made_from(clause, negotiations, often, latest)

  steps = clause.positions.map(position => Step(position, negotiations, often, latest))
  prove steps.map(step => step.position) == clause.positions
  proof filter_keeps_positions(steps, it => it.standing != :retired)
  proof filter_keeps_positions(steps, it => it.standing == :retired)
  Funnel {
    clause_id: clause.id,
    details: clause.details,
    is_archived: clause.is_archived,
    summary: summarize(negotiations),
    endings: count_endings(negotiations),
    steps: steps.filter(step => step.position.standing != :retired),
    retired: steps.filter(step => step.position.standing == :retired),
  }
}

fn Step.new(
  position: Position,
  negotiations: [Negotiation],
  often: Often,
  latest: LastAccepted,
) -> Step {
  claim result.position == position and result.is_tallied_from(negotiations, often, latest)

  current = position.offer()
  Step {
    position,
    tally: tally(negotiations, current, often, latest.get(current)),
    earlier: position.earlier.map(it => {
      offer = Offer { ..current, version: it.version }
      tally(negotiations, offer, often, latest.get(offer))
    }),
  }
}

// ## What the claims mean

spec fn Overview.is_true_of(self, db: State, deals: [(Text, Deal)]) -> Bool {
  are_true = every funnel in @funnels {
    is_in_use(db, funnel.clause_id) and funnel.is_true_of(db, deals)
  }

  none_is_missing = every id: Text {
    if is_in_use(db, id) {
      any funnel in @funnels { funnel.clause_id == id }
    }
  }

  none_is_repeated = every i in 0..@funnels.size {
    every j in 0..i { @funnels[j].clause_id != @funnels[i].clause_id }
  }

  are_true
    and none_is_missing
    and none_is_repeated
    and @deal_count == deals.count(row => row.1.negotiations.any(it => is_in_use(db, it.clause_id)))
    and @statuses.signed == count_with_status(db, deals, :signed)
    and @statuses.lost == count_with_status(db, deals, :lost)
    and @statuses.not_recorded == count_with_status(db, deals, :not_recorded)
    and @often == db.often
}

spec fn count_with_status(db: State, deals: [(Text, Deal)], status: Status) -> Int {
  deals.count(
    row => row.1.status == status and row.1.negotiations.any(it => is_in_use(db, it.clause_id))
  )
}

spec fn Funnel.flags_nothing_that_closed(self, db: State) -> Bool {
  every step in @steps + @retired {
    (not step.tally.is_flagged or closed_none(db, step.position.id, step.position.current.version))
      and every i in 0..step.earlier.size {
        not step.earlier[i].is_flagged
          or closed_none(db, step.position.id, step.position.earlier[i].version)
      }
  }
}

spec fn closed_none(db: State, position_id: Text, version: Int) -> Bool {
  every id: Text {
    if db.deals.row(id) is some(deal) {
      every it in deal.negotiations { it.accepted != Offer { position_id, version } }
    }
  }
}

// Whether `ids` has just those of the funnels' steps that a period with `deals` flags.
pub spec fn are_flagged_by(
  ids: [Text],
  funnels: [Funnel],
  db: State,
  deals: [(Text, Deal)],
) -> Bool {
  every funnel in funnels {
    every step in funnel.steps {
      offer = Offer { position_id: step.position.id, version: step.position.current.version }
      is_often = flags.times_answered(deals, funnel.clause_id, offer) >= db.often
      ids.has(step.position.id) == (is_often and is_never_accepted(db, offer))
    }
  }
}

spec fn is_in_use(db: State, clause_id: Str) -> Bool {
  db.clauses.row(clause_id)?.is_archived == false
}

// Whether the funnel has the clause's name and whole ladder, and gives each wording its tally and
// each ending its count over `deals`.
pub spec fn Funnel.is_true_of(self, db: State, deals: [(Text, Deal)]) -> Bool {
  db.clauses.row(@clause_id)?.name == @details.name
    and @has_ladder(db)
    and @counts_endings(deals)
    and every step in @steps + @retired { step.counts(db, deals, @clause_id) }
}

spec fn Funnel.counts_endings(self, deals: [(Text, Deal)]) -> Bool {
  are_right = every ending: Ending {
    @endings.count(ending) == deals.count(
      row => row.1.negotiations.any(it => it.clause_id == @clause_id and it.ending() == ending)
    )
  }

  // The endings add up to the clause's deals.
  are_right
    and tallies.total_of(@endings) == @summary.negotiated
    and @summary.negotiated
      == deals.count(row => row.1.negotiations.any(it => it.clause_id == @clause_id))
}

spec fn Funnel.has_ladder(self, db: State) -> Bool {
  are_saved = every step in @steps + @retired { step.position.is_saved_in(db, @clause_id) }
  none_is_missing = every id: Text {
    if db.positions.row(id)?.clause_id == @clause_id {
      any step in @steps + @retired { step.position.id == id }
    }
  }

  are_apart = @steps.all(step => step.position.standing != :retired)
    and @retired.all(step => step.position.standing == :retired)
  are_in_order = every i in 0..@steps.size {
    every j in 0..i {
      ladders.comes_before(db, @steps[j].position.id, @steps[i].position.id)
    }
  }

  are_saved and none_is_missing and are_apart and are_in_order
}

spec fn Step.counts(self, db: State, deals: [(Text, Deal)], clause_id: Str) -> Bool {
  position_id = @position.id
  is_tally_of(@tally, db, deals, clause_id, Offer {
    position_id,
    version: @position.current.version,
  })
    and @earlier.size == @position.earlier.size
    and every i in 0..@earlier.size {
      is_tally_of(@earlier[i], db, deals, clause_id, Offer {
        position_id,
        version: @position.earlier[i].version,
      })
    }
}

spec fn is_tally_of(
  shown: Tally,
  db: State,
  deals: [(Text, Deal)],
  clause_id: Str,
  offer: Offer,
) -> Bool {
  answering = deals.count(
    row => row.1.negotiations.any(it => it.clause_id == clause_id and it.answered(offer))
  )
  unanswered = deals.count(
    row => row.1.negotiations.any(it => it.clause_id == clause_id and it.left_unanswered(offer))
  )
  accepting = deals.count(
    row => row.1.negotiations.any(it => it.clause_id == clause_id and it.accepted == offer)
  )
  shown.answered == answering
    and shown.accepted == accepting
    and shown.unanswered == unanswered
    and tallies.is_rate_of(shown.rate, accepting, answering)
    and shown.is_flagged == (answering >= db.often and is_never_accepted(db, offer))
    and (shown.cold_since is not none)
      == (answering >= db.often and accepting == 0 and not is_never_accepted(db, offer))
    and (shown.cold_since is none or is_last_acceptance(shown.cold_since, db, offer))
}
