// A negotiation as people read it, with each offer in the words that it had at the time.
import ./access
import ./ladders { Wording }
import ./negotiations { Negotiation }
import ./state { State }

// `is_reworded` says that the position has had a newer wording since.
pub data Round { wording: Wording, is_accepted: Bool, is_reworded: Bool }

pub fn rounds_of(db: State, negotiation: Negotiation) -> List<Round> {
  negotiation.offers.map(offer => {
    position = access.position(db, offer.position_id)
    Round {
      wording: Wording(offer.version, position.wordings[offer.version - 1]),
      is_accepted: negotiation.accepted == offer,
      is_reworded: offer.version < position.wordings.size,
    }
  })
}
