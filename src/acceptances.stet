// When each wording last closed a deal, or how often it has failed to, whatever period is being
// shown.
import time { YearMonth }
import ./negotiations { Negotiation, Offer }
import ./state { Deal, State }

// Only the month is kept, so that it doesn't tell the day that a colleague's deal ended.
pub type LastAccepted = Map<Offer, YearMonth>

// Everyone may know this, since it holds no names or notes.
pub fn last_accepted(db: State) -> LastAccepted {
  claim every offer: Offer { is_last_acceptance(result.get(offer), db, offer) }

  var latest = LastAccepted()
  for row in db.deals.all() {
    invariant every offer, month in latest { was_accepted_in(month, db, offer) }
    invariant every id: Text {
      _rest.rows_left().has(id) or every offer: Offer { covers(latest.get(offer), db, id, offer) }
    }

    add_deal(edit latest, row.value())
  }

  latest
}

fn add_deal(edit latest: LastAccepted, deal: Deal) {
  claim has_added(latest, old latest, deal.negotiations, deal.ended_on.year_month())

  month = deal.ended_on.year_month()
  for at, negotiation in deal.negotiations {
    invariant has_added(latest, old latest, deal.negotiations[..at], month)

    offer = negotiation.accepted else continue
    if latest.get(offer) is some(known) and known >= month { continue }
    latest[offer] = month
  }
}

// How many deals have refused each wording that none has accepted, by its clause's id and itself.
pub type Refusals = Map<(Text, Offer), Int>

pub fn count_refusals(deals: [(Text, Deal)], latest: LastAccepted) -> Refusals {
  claim are_refusals_in(result, deals, latest)

  var refusals = Refusals()
  for (_, deal) in deals { add_refusals(edit refusals, deal, latest) }

  refusals
}

fn add_refusals(edit refusals: Refusals, deal: Deal, latest: LastAccepted) {
  claim has_added_refusals(refusals, old refusals, deal.negotiations, latest)

  for at, negotiation in deal.negotiations {
    invariant has_added_refusals(refusals, old refusals, deal.negotiations[..at], latest)

    spec before = refusals
    for round, offer in negotiation.offers {
      invariant every id: Text {
        every it: Offer {
          is_added = id == negotiation.clause_id
            and negotiation.offers[..round].has(it)
            and not (latest.has(it) or negotiation.left_unanswered(it))
          (refusals.get((id, it)) else 0) == (before.get((id, it)) else 0) + Int(is_added)
        }
      }

      if latest.has(offer) or negotiation.left_unanswered(offer) { continue }
      refusals.get_or_insert((negotiation.clause_id, offer), 0) += 1
    }
  }
}

// ## What the claims mean

pub spec fn times_answered(deals: [(Text, Deal)], clause_id: Str, offer: Offer) -> Int {
  deals.count(row => row.1.negotiations.any(it => it.clause_id == clause_id and it.answered(offer)))
}

// Whether `month` is the latest in which a saved deal that accepted the wording ended, or is none
// if there's no such deal.
pub spec fn is_last_acceptance(month: YearMonth?, db: State, offer: Offer) -> Bool {
  (if month is some(last) { was_accepted_in(last, db, offer) })
    and every id: Text { covers(month, db, id, offer) }
}

pub spec fn is_never_accepted(db: State, offer: Offer) -> Bool {
  every id: Text {
    if db.deals.row(id) is some(deal) { not accepts(deal.negotiations, offer) }
  }
}

spec fn was_accepted_in(month: YearMonth, db: State, offer: Offer) -> Bool {
  any id: Text {
    db.deals.row(id) is some(deal)
      and accepts(deal.negotiations, offer)
      and deal.ended_on.year_month() == month
  }
}

// If this deal accepted the wording, it ended no later than `month`.
spec fn covers(month: YearMonth?, db: State, id: Str, offer: Offer) -> Bool {
  if db.deals.row(id) is some(deal) and accepts(deal.negotiations, offer) {
    month is some(last) and deal.ended_on.year_month() <= last
  }
}

spec fn accepts(negotiations: [Negotiation], offer: Offer) -> Bool {
  any it in negotiations { it.accepted == offer }
}

spec fn has_added(
  latest: LastAccepted,
  before: LastAccepted,
  added: [Negotiation],
  month: YearMonth,
) -> Bool {
  every offer: Offer {
    is_later = accepts(added, offer) and not (before.get(offer) is some(known) and known >= month)
    latest.get(offer) == if is_later { some(month) } else { before.get(offer) }
  }
}

pub spec fn are_refusals_in(
  refusals: Refusals,
  deals: [(Text, Deal)],
  latest: LastAccepted,
) -> Bool {
  opaque
  every clause_id: Text {
    every offer: Offer {
      (refusals.get((clause_id, offer)) else 0)
        == if latest.has(offer) { 0 } else { times_answered(deals, clause_id, offer) }
    }
  }
}

spec fn has_added_refusals(
  refusals: Refusals,
  before: Refusals,
  added: [Negotiation],
  latest: LastAccepted,
) -> Bool {
  every id: Text {
    every offer: Offer {
      is_added =
        not latest.has(offer) and added.any(it => it.clause_id == id and it.answered(offer))
      (refusals.get((id, offer)) else 0) == (before.get((id, offer)) else 0) + Int(is_added)
    }
  }
}
