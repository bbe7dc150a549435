// A negotiation as people read it, with each offer in the words that it had at the time.
import ./access
import ./ladders { Wording }
import ./negotiations { Negotiation, Offer }
import ./state { State }

// `is_reworded` says that the position has had a newer wording since.
pub data Round { wording: Wording, is_accepted: Bool, is_reworded: Bool }

pub fn rounds_of(db: State, negotiation: Negotiation) -> List<Round> {
  claim if db.has_wordings(negotiation.clause_id, negotiation.offers) { succeeds }
  claim if succeeds { are_rounds_of(result, db, negotiation) }

  negotiation.offers.map(offer => {
    position = access.position(db, offer.position_id)
    Round {
      wording: Wording(offer.version, position.wordings[offer.version - 1]),
      is_accepted: negotiation.accepted == offer,
      is_reworded: offer.version < position.wordings.size,
    }
  })
}

// Whether each round is the offer that was made in it, in the version that the report names.
pub spec fn are_rounds_of(rounds: [Round], db: State, negotiation: Negotiation) -> Bool {
  rounds.size == negotiation.offers.size and every i in 0..rounds.size {
    rounds[i].shows(negotiation.offers[i], db, negotiation.accepted)
  }
}

spec fn Round.shows(self, offer: Offer, db: State, accepted: Offer?) -> Bool {
  position = db.positions.row(offer.position_id) else return false
  @wording.is_version_of(position, offer.version)
    and @is_accepted == (accepted == offer)
    and @is_reworded == (offer.version != position.wordings.size)
}
