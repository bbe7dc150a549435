// The arithmetic behind the funnels.
import time { YearMonth }
import ../share/endings { Ending, EndingCounts }
import ./flags
import ./negotiations { Negotiation, Offer }

// How many deals have to have offered a step for that to count as often.
pub type Often = Int where 1 <= it <= 1_000, "Choose a number from 1 to 1,000."

// The record of one wording in a period. Each offer of it was either `answered` or `unanswered`.
// `rate` is the percentage of the answered that were `accepted`, if there were any. `is_flagged`
// and `cold_since` show its `flags.Verdict`.
pub data Tally {
  answered: Size,
  accepted: Size,
  rate: Int?,
  is_flagged: Bool,
  cold_since: YearMonth? = none,
  unanswered: Size = 0,
}

// `negotiations` are the period's, and `last_accepted` goes by all of the team's deals.
pub fn tally(
  negotiations: [Negotiation],
  offer: Offer,
  often: Often,
  last_accepted: YearMonth?,
) -> Tally {
  spec answering = negotiations.count(it => it.answered(offer))
  spec accepting = negotiations.count(it => it.accepted == offer)
  claim result.answered == answering and result.accepted == accepting
  claim result.unanswered == negotiations.count(it => it.left_unanswered(offer))
  claim result.answered + result.unanswered == negotiations.count(it => it.offers.has(offer))
  claim result.accepted <= result.answered
    and result.rate == percent(result.accepted, result.answered)
  claim is_rate_of(result.rate, accepting, answering)
  claim result.is_flagged == (answering >= often and accepting == 0 and last_accepted is none)
  claim result.cold_since
    == if answering >= often and accepting == 0 { last_accepted } else { none }

  // A wording is never flagged if it closed one of these deals, or if none of them refused it.
  claim if result.is_flagged {
    every it in negotiations { it.accepted != offer }
  }

  claim if result.is_flagged {
    any it in negotiations {
      it.offers.has(offer) and (it.reason != :left_open or it.offers.last() != offer)
    }
  }

  var answered = 0, accepted = 0, unanswered = 0
  for negotiation in negotiations {
    if not negotiation.offers.has(offer) { continue }
    if negotiation.left_unanswered(offer) { unanswered += 1 } else { answered += 1 }
    if negotiation.accepted == offer { accepted += 1 }
  }

  verdict = flags.verdict(answered, accepted, often, last_accepted)
  Tally {
    answered,
    accepted,
    rate: percent(accepted, answered),
    is_flagged: verdict == :flagged,
    cold_since: if verdict is :cold(month) { some(month) } else { none },
    unanswered,
  }
}

// A deal in which a wording wasn't offered makes no difference to its tally, however it ended.
pub proof fn other_deals_dont_count(
  negotiations: [Negotiation],
  with_other: [Negotiation],
  other: Negotiation,
  offer: Offer,
  often: Often,
  last_accepted: YearMonth?,
) {
  require with_other == negotiations + [other] and not other.offers.has(offer)
  claim tally(with_other, offer, often, last_accepted)
    == tally(negotiations, offer, often, last_accepted)
}

// An offer that nobody answered changes nothing in its wording's tally but the count of those.
pub proof fn unanswered_offers_dont_count(
  negotiations: [Negotiation],
  with_open: [Negotiation],
  open: Negotiation,
  offer: Offer,
  often: Often,
  last_accepted: YearMonth?,
) {
  require with_open == negotiations + [open]
  require open.reason == :left_open and open.offers.last() == offer

  spec before = tally(negotiations, offer, often, last_accepted)
  spec after = tally(with_open, offer, often, last_accepted)
  claim Tally { ..after, unanswered: before.unanswered } == before
  claim after.unanswered == before.unanswered + 1
}

// Rounds to the nearest percent, except that 0 is kept for "never" and 100 for "always".
fn percent(part: Size, whole: Size) -> Int? {
  require part <= whole
  claim is_rate_of(result, part, whole)

  if whole == 0 { return none }
  if part == 0 { return 0 }
  if part == whole { return 100 }
  ((100 * part + whole / 2) / whole).clamp(1, 99)
}

// A rate is less than one point from the truth. It's 0 just for never, and 100 just for always.
pub spec fn is_rate_of(rate: Int?, part: Int, whole: Int) -> Bool {
  shown = rate else return whole == 0
  (shown - 1) * whole < 100 * part < (shown + 1) * whole
    and (shown == 0) == (part == 0)
    and (shown == 100) == (part == whole)
}

// The record of some negotiations as a whole, whichever wordings they offered. `on_ladder`
// counts those in which an offer was accepted.
pub data Summary { negotiated: Int, on_ladder: Int, on_ladder_rate: Int?, offers: Int }

pub fn summarize(negotiations: [Negotiation]) -> Summary {
  (negotiated, on_ladder) = (negotiations.size, negotiations.count(it => it.accepted is not none))
  offers = negotiations.sum(it => it.offers.size)
  Summary { negotiated, on_ladder, on_ladder_rate: percent(on_ladder, negotiated), offers }
}

pub fn count_endings(negotiations: [Negotiation]) -> EndingCounts {
  claim every ending: Ending {
    result.count(ending) == negotiations.count(it => it.ending() == ending)
  }

  claim total_of(result) == negotiations.size

  EndingCounts {
    on_ladder: negotiations.count(it => it.ending() == :on_ladder),
    off_ladder: negotiations.count(it => it.ending() == :off_ladder),
    broke_deal: negotiations.count(it => it.ending() == :broke_deal),
    left_open: negotiations.count(it => it.ending() == :left_open),
    not_recorded: negotiations.count(it => it.ending() == :not_recorded),
  }
}

pub spec fn total_of(counts: EndingCounts) -> Int {
  EndingCounts { on_ladder, off_ladder, broke_deal, left_open, not_recorded } = counts
  on_ladder + off_ladder + broke_deal + left_open + not_recorded
}

pub spec fn Tally.counts(
  self,
  negotiations: [Negotiation],
  offer: Offer,
  often: Often,
  last_accepted: YearMonth?,
) -> Bool {
  @answered == negotiations.count(it => it.answered(offer))
    and @unanswered == negotiations.count(it => it.left_unanswered(offer))
    and @accepted == negotiations.count(it => it.accepted == offer)
    and is_rate_of(@rate, @accepted, @answered)
    and @is_flagged == (@answered >= often and @accepted == 0 and last_accepted is none)
    and @cold_since == if @answered >= often and @accepted == 0 { last_accepted } else { none }
}
