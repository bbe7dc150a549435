// When each wording last closed a deal, whatever period is being shown.
import time { YearMonth }
import ./negotiations { Negotiation, Offer }
import ./state { Deal, State }

// Only the month is kept, so that it doesn't tell the day that a colleague's deal ended.
pub type LastAccepted = Map<Offer, YearMonth>

// Everyone may know this, since it holds no names or notes.
pub fn last_accepted(db: State) -> LastAccepted {
  claim every offer: Offer { is_last_acceptance(result.get(offer), db, offer) }

  var latest = LastAccepted()
  for row in db.deals.all() {
    invariant every offer, month in latest { was_accepted_in(month, db, offer) }
    invariant every id: Text {
      _rest.rows_left().has(id) or every offer: Offer { covers(latest.get(offer), db, id, offer) }
    }

    add_deal(edit latest, row.value())
  }

  latest
}

fn add_deal(edit latest: LastAccepted, deal: Deal) {
  claim has_added(latest, old latest, deal.negotiations, deal.ended_on.year_month())

  month = deal.ended_on.year_month()
  for at, negotiation in deal.negotiations {
    invariant has_added(latest, old latest, deal.negotiations[..at], month)

    offer = negotiation.accepted else continue
    if latest.get(offer) is some(known) and known >= month { continue }
    latest[offer] = month
  }
}

// ## What the claims mean

// Whether `month` is the latest in which a saved deal that accepted the wording ended, or is none
// if there's no such deal.
pub spec fn is_last_acceptance(month: YearMonth?, db: State, offer: Offer) -> Bool {
  (if month is some(last) { was_accepted_in(last, db, offer) })
    and every id: Text { covers(month, db, id, offer) }
}

pub spec fn is_never_accepted(db: State, offer: Offer) -> Bool {
  every id: Text {
    if db.deals.row(id) is some(deal) { not accepts(deal.negotiations, offer) }
  }
}

spec fn was_accepted_in(month: YearMonth, db: State, offer: Offer) -> Bool {
  any id: Text {
    db.deals.row(id) is some(deal)
      and accepts(deal.negotiations, offer)
      and deal.ended_on.year_month() == month
  }
}

// If this deal accepted the wording, it ended no later than `month`.
spec fn covers(month: YearMonth?, db: State, id: Str, offer: Offer) -> Bool {
  if db.deals.row(id) is some(deal) and accepts(deal.negotiations, offer) {
    month is some(last) and deal.ended_on.year_month() <= last
  }
}

spec fn accepts(negotiations: [Negotiation], offer: Offer) -> Bool {
  any it in negotiations { it.accepted == offer }
}

spec fn has_added(
  latest: LastAccepted,
  before: LastAccepted,
  added: [Negotiation],
  month: YearMonth,
) -> Bool {
  every offer: Offer {
    is_later = accepts(added, offer) and not (before.get(offer) is some(known) and known >= month)
    latest.get(offer) == if is_later { some(month) } else { before.get(offer) }
  }
}
