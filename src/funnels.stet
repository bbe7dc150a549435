// Each clause's funnel, which counts the whole team's deals. Nothing here reads a deal's name.
import calls { Edit }
import server/backend { Now, Staff, User }
import ./access
import ./ladders { Position }
import ./negotiations { Negotiation, Offer }
import ./periods { Period }
import ./playbook { Clause, ClauseDetails }
import ./state { State }
import ./tallies { Often, Summary, Tally, summarize, tally }

// `tally` is for the position's current wording, and `earlier` has one for each of its others.
pub data Step { position: Position, tally: Tally, earlier: List<Tally> }

pub data Funnel {
  key clause_id: Text,
  details: ClauseDetails,
  is_archived: Bool,
  summary: Summary,
  steps: List<Step>,
  retired: List<Step>,
}

// Archived clauses are left out, and so is a deal that has no others.
pub data Overview { deal_count: Int, summary: Summary, funnels: List<Funnel>, often: Often }

export query overview(user: User, db: State, now: Now, period: Period) -> Overview {
  clauses = playbook.clauses(user, db).filter(clause => not clause.is_archived)
  var by_clause = Map.of(clauses, clause => (clause.id, List<Negotiation>())), deal_count = 0
  for (_, deal) in access.nameless_deals(db, period, now) {
    if deal.negotiations.any(it => by_clause.has(it.clause_id)) { deal_count += 1 }
    for negotiation in deal.negotiations {
      if edit by_clause.get(negotiation.clause_id) is some(found) { found.push(negotiation) }
    }
  }

  Overview {
    deal_count,
    summary: summarize(by_clause.values().flat_map(found => found)),
    funnels: clauses.map(clause => Funnel(clause, by_clause[clause.id], db.often)),
    often: db.often,
  }
}

export query one(user: User, db: State, now: Now, clause_id: Text, period: Period) -> Funnel {
  clause = playbook.clause(user, db, clause_id)
  deals = access.nameless_deals(db, period, now)
  Funnel(clause, deals.filter_map(((_, deal)) => deal.negotiation_of(clause_id)), db.often)
}

export mutation set_often(_: Staff, edit db: State, change: Edit<Often>) -> Often {
  db.often = change.over(db.often)
  db.often
}

fn Funnel.new(clause: Clause, negotiations: [Negotiation], often: Often) -> Funnel {
  steps = clause.positions.map(position => Step(position, negotiations, often))
  Funnel {
    clause_id: clause.id,
    details: clause.details,
    is_archived: clause.is_archived,
    summary: summarize(negotiations),
    steps: steps.filter(step => step.position.standing != :retired),
    retired: steps.filter(step => step.position.standing == :retired),
  }
}

fn Step.new(position: Position, negotiations: [Negotiation], often: Often) -> Step {
  position_id = position.id
  Step {
    position,
    tally: tally(negotiations, Offer { position_id, version: position.current.version }, often),
    earlier: position.earlier.map(
      it => tally(negotiations, Offer { position_id, version: it.version }, often)
    ),
  }
}
