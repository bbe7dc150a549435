// The deals that a user may see by name: a lawyer's own, or all of them for the head.
import fields
import time
import server/backend { User }
import ../share/endings { Ending, Status }
import ../share/names { key_of }
import ../share/namesakes { OwnDeal }
import ./access
import ./account
import ./duplicates { Match }
import ./reports { Report }
import ./rounds { Round, are_rounds_of, rounds_of }
import ./state { State }

// `on_ladder_count` is how many of its clauses ended on the ladder, and `is_marked` is whether it's
// a possible duplicate.
pub data ListedDeal {
  key id: Text,
  name: Text,
  lawyer: Text,
  ended_on: time.Date,
  status: Status,
  clause_count: Int,
  on_ladder_count: Int,
  offer_count: Int,
  is_marked: Bool,
}

pub ListedDeal is fields.Fields

pub data NegotiatedClause { key id: Text, name: Text, rounds: List<Round>, ending: Ending }

pub data OpenDeal {
  report: Report,
  lawyer: Text,
  clauses: List<NegotiatedClause>,
  may_correct: Bool,
  matches: List<Match>,
}

export query list(user: User, db: State) -> List<ListedDeal> {
  // It has just the deals that the user may open, each under its own name.
  claim if db.is_valid() {
    succeeds
      and (every id: Text {
        access.is_open_to(db, id, user) == result.any(it => it.id == id)
      })
      and every it in result { access.saved_name(db, it.id) == it.name }
  }

  claim if succeeds {
    every it in result {
      access.reporter_name(db, it.id) == it.lawyer and db.deals.row(it.id)?.status == it.status
    }
  }

  // A deal is marked just if the user may open a match of it.
  claim if db.is_valid() and succeeds {
    every it in result { it.is_marked == duplicates.is_marked_for(db, it.id, user) }
  }

  marked = duplicates.marked_ids(db, user)
  access.deals(db, user).map(((id, deal)) => ListedDeal {
    id,
    name: access.label(db, user, id, :open).name,
    lawyer: account.name_of(db, deal.lawyer_id),
    ended_on: deal.ended_on,
    status: deal.status,
    clause_count: deal.negotiations.size,
    on_ladder_count: deal.negotiations.count(it => it.accepted is not none),
    offer_count: deal.negotiations.sum(it => it.offers.size),
    is_marked: marked.has(id),
  })
}

// What a report's form needs, to warn of a name that the user has already reported.
export query own(user: User, db: State) -> List<OwnDeal> {
  // It has just the deals that the user reported, even if they're the head.
  claim if db.is_valid() {
    succeeds
      and (every id: Text {
        (db.deals.row(id)?.lawyer_id == user.id) == result.any(it => it.id == id)
      })
      and every it in result {
        db.deals.row(it.id)?.ended_on == it.ended_on
          and access.saved_name(db, it.id) is some(name)
          and it.name_key == key_of(name)
      }
  }

  access.own_deals(db, user).map(((id, deal)) => OwnDeal {
    id,
    name_key: key_of(access.label(db, user, id, :open).name),
    ended_on: deal.ended_on,
  })
}

export query one(user: User, db: State, id: Text) -> OpenDeal {
  // A report opens for its lawyer and the head, and for nobody else.
  claim if db.is_valid() { succeeds == access.is_open_to(db, id, user) }

  // It's shown as it was saved, with each offer in the words that it had then.
  claim if db.is_valid() and succeeds {
    db.deals.row(id) is some(saved)
      and reports.is_saved(db, id, saved.lawyer_id, result.report)
      and result.clauses.size == saved.negotiations.size
      and every i in 0..result.clauses.size {
        result.clauses[i].id == saved.negotiations[i].clause_id
          and result.clauses[i].ending == saved.negotiations[i].ending()
          and are_rounds_of(result.clauses[i].rounds, db, saved.negotiations[i])
      }
  }

  claim if succeeds { access.reporter_name(db, id) == result.lawyer }

  // It lists just its own matches that the user may open, in order.
  claim if db.is_valid() and succeeds {
    duplicates.are_matches_of(result.matches, db, id, user)
      and duplicates.are_in_order(result.matches)
  }

  deal = access.deal(db, user, id, :open)
  OpenDeal {
    report: Report(deal, access.label(db, user, id, :open)),
    lawyer: account.name_of(db, deal.lawyer_id),
    clauses: deal.negotiations.map(it => NegotiatedClause {
      id: it.clause_id,
      name: access.clause(db, it.clause_id).name,
      rounds: rounds_of(db, it),
      ending: it.ending(),
    }),
    may_correct: access.may(user, :correct, deal.lawyer_id),
    matches: duplicates.matches_of(db, user, id, deal.ended_on),
  }
}
