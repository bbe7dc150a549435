// The deals behind a clause's funnel, each with the trail of offers that it took.
import time
import server/backend { Now, User }
import ../share/endings { Ending, Status }
import ./access
import ./account
import ./duplicates
import ./negotiations { Negotiation, Offer }
import ./periods { Period }
import ./rounds { rounds_of }
import ./state { Deal, State }

pub data Stop { offer: Offer, title: Text, is_accepted: Bool, is_reworded: Bool }

// `is_marked` is whether it's a possible duplicate.
pub data NamedDeal { id: Text, name: Text, lawyer: Text, is_marked: Bool }

// `deal` is none for a colleague's.
pub data Trail {
  deal: NamedDeal?,
  month: time.YearMonth,
  status: Status,
  stops: List<Stop>,
  ending: Ending,
}

export query list(user: User, db: State, now: Now, clause_id: Text, period: Period) -> List<Trail> {
  // There's a trail for each of the period's deals with the clause, under the titles that it
  // offered.
  spec behind =
    access.deals_in(db, period, now).filter(row => row.1.negotiation_of(clause_id) is not none)
  claim if db.is_valid() { succeeds }
  claim if succeeds {
    result.size == behind.size
      and every i in 0..behind.size { result[i].follows(behind[i].1, db, clause_id) }
  }

  // Its deal is named to its lawyer and the head. Nobody else gets even its id.
  claim if db.is_valid() and succeeds {
    every i in 0..behind.size { is_named_rightly(result[i].deal, db, behind[i].0, user) }
  }

  // It's marked just if the user may open both it and a match.
  claim if db.is_valid() and succeeds {
    every i in 0..behind.size {
      if result[i].deal is some(named) {
        named.is_marked == duplicates.is_marked_for(db, behind[i].0, user)
      }
    }
  }

  deals = access.nameless_deals(db, period, now)
    .filter(row => row.1.negotiation_of(clause_id) is not none)
  marked = duplicates.marked_ids(db, user)
  deals.map(((id, deal)) => Trail(named_deal(db, user, id, deal, marked), db, deal, clause_id))
}

fn Trail.new(named: NamedDeal?, db: State, deal: Deal, clause_id: Str) -> Trail {
  claim if deal.negotiation_of(clause_id) is some(it) and db.has_wordings(it.clause_id, it.offers) {
    succeeds
  }

  claim if succeeds { result.deal == named and result.follows(deal, db, clause_id) }

  negotiation = deal.negotiation_of(clause_id) else panic("only deals with the clause are listed")
  Trail {
    deal: named,
    month: deal.ended_on.year_month(),
    status: deal.status,
    stops: stops_of(db, negotiation),
    ending: negotiation.ending(),
  }
}

fn named_deal(db: State, user: User, id: Str, deal: Deal, marked: Set<Text>) -> NamedDeal? {
  claim if db.is_valid() and db.deals.row(id) == deal { is_named_rightly(result, db, id, user) }
  claim if result is some(named) { named.is_marked == marked.has(id) }

  label = try access.find_label(db, user, id)
  NamedDeal {
    id,
    name: label.name,
    lawyer: account.name_of(db, deal.lawyer_id),
    is_marked: marked.has(id),
  }
}

fn stops_of(db: State, negotiation: Negotiation) -> List<Stop> {
  claim if succeeds { are_stops_of(result, db, negotiation) }

  rounds = rounds_of(db, negotiation)
  List.filled_by(rounds.size, i => Stop {
    offer: negotiation.offers[i],
    title: rounds[i].wording.words.title,
    is_accepted: rounds[i].is_accepted,
    is_reworded: rounds[i].is_reworded,
  })
}

// ## What the claims mean

spec fn Trail.follows(self, deal: Deal, db: State, clause_id: Str) -> Bool {
  @month == deal.ended_on.year_month()
    and @status == deal.status
    and deal.negotiation_of(clause_id) is some(negotiation)
    and @ending == negotiation.ending()
    and are_stops_of(@stops, db, negotiation)
}

spec fn are_stops_of(stops: [Stop], db: State, negotiation: Negotiation) -> Bool {
  stops.size == negotiation.offers.size and every i in 0..stops.size {
    stops[i].shows(negotiation.offers[i], db, negotiation.accepted)
  }
}

spec fn Stop.shows(self, offer: Offer, db: State, accepted: Offer?) -> Bool {
  position = db.positions.row(offer.position_id) else return false
  @offer == offer
    and position.wordings.get(offer.version - 1)?.title == @title
    and @is_accepted == (accepted == offer)
    and @is_reworded == (offer.version != position.wordings.size)
}

spec fn is_named_rightly(deal: NamedDeal?, db: State, id: Str, user: User) -> Bool {
  named = deal else return not access.is_open_to(db, id, user)
  access.is_open_to(db, id, user)
    and named.id == id
    and access.saved_name(db, id) == named.name
    and access.reporter_name(db, id) == named.lawyer
}
