// How one clause of one deal was negotiated.

// One wording of one position. Its first wording is version 1.
pub data Offer { position_id: Text, version: Int }

// `offers` are in the order that they were made. What was accepted has to be one of them.
pub data Negotiation { clause_id: Text, offers: List<Offer>, accepted: Offer? }
  where offers.size > 0 and are_distinct(offers) and is_among(accepted, offers)

pub fn is_among(accepted: Offer?, offers: [Offer]) -> Bool {
  if accepted is some(offer) { offers.has(offer) } else { true }
}

pub fn are_distinct<T: Equal>(items: [T]) -> Bool {
  claim result == (every i in 0..items.size {
    every j in 0..i { items[j] != items[i] }
  })

  for i, item in items {
    if items[..i].has(item) { return false }
  }

  true
}
