// The deals that a user may see by name: a lawyer's own, or all of them for the head.
import fields
import time
import server/backend { User }
import ./access
import ./account
import ./reports { Report }
import ./rounds { Round, rounds_of }
import ./state { State }

pub data ListedDeal {
  key id: Text,
  name: Text,
  lawyer: Text,
  ended_on: time.Date,
  clause_count: Int,
  agreed_count: Int,
  offer_count: Int,
}

pub ListedDeal is fields.Fields

pub data NegotiatedClause { key id: Text, name: Text, rounds: List<Round> }

pub data OpenDeal {
  report: Report,
  lawyer: Text,
  clauses: List<NegotiatedClause>,
  may_correct: Bool,
}

export query list(user: User, db: State) -> List<ListedDeal> {
  access.deals(db, user).map(((id, deal)) => ListedDeal {
    id,
    name: access.label(db, user, id, :open).name,
    lawyer: account.name_of(db, deal.lawyer_id),
    ended_on: deal.ended_on,
    clause_count: deal.negotiations.size,
    agreed_count: deal.negotiations.count(it => it.accepted is not none),
    offer_count: deal.negotiations.sum(it => it.offers.size),
  })
}

export query one(user: User, db: State, id: Text) -> OpenDeal {
  deal = access.deal(db, user, id, :open)
  OpenDeal {
    report: Report(deal, access.label(db, user, id, :open)),
    lawyer: account.name_of(db, deal.lawyer_id),
    clauses: deal.negotiations.map(it => NegotiatedClause {
      id: it.clause_id,
      name: access.clause(db, it.clause_id).name,
      rounds: rounds_of(db, it),
    }),
    may_correct: access.may(user, :correct, deal.lawyer_id),
  }
}
