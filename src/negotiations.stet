// How one clause of one deal was negotiated.
import ../share/endings { Ending, Reason, ending_of }

// One wording of one position. Its first wording is version 1.
pub data Offer { position_id: Text, version: Int }

// `offers` are in the order that they were made. What was accepted has to be one of them. If none
// was, `reason` says why, unless the deal's status isn't recorded.
pub data Negotiation {
  clause_id: Text,
  offers: List<Offer>,
  accepted: Offer?,
  reason: Reason? = none,
}
  where offers.size > 0
    and are_distinct(offers)
    and is_among(accepted, offers)
    and (accepted is none or reason is none)

pub fn Negotiation.ending(self) -> Ending {
  claim (result == :on_ladder) == (@accepted is not none)
  claim (result == :off_ladder) == (@reason == :off_ladder)
  claim (result == :broke_deal) == (@reason == :broke_deal)
  claim (result == :left_open) == (@reason == :left_open)

  ending_of(@accepted is not none, @reason)
}

// Whether the deal was lost while this offer was waiting for an answer.
pub fn Negotiation.left_unanswered(self, offer: Offer) -> Bool {
  claim result == (@reason == :left_open and @offers[@offers.size - 1] == offer)

  @reason == :left_open and @offers.last() == offer
}

// Whether the offer was made, and counts toward its wording's rate.
pub spec fn Negotiation.answered(self, offer: Offer) -> Bool {
  @offers.has(offer) and not @left_unanswered(offer)
}

pub fn is_among(accepted: Offer?, offers: [Offer]) -> Bool {
  if accepted is some(offer) { offers.has(offer) } else { true }
}

pub fn are_distinct<T: Equal>(items: [T]) -> Bool {
  claim result == (every i in 0..items.size {
    every j in 0..i { items[j] != items[i] }
  })

  for i, item in items {
    if items[..i].has(item) { return false }
  }

  true
}
