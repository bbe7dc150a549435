// When a wording is flagged, and which steps "All time" flags.
import time { YearMonth }
import ./acceptances { LastAccepted }
import ./negotiations { Negotiation, Offer }
import ./playbook { Clause }
import ./state { Deal }
import ./tallies { Often }

// A wording is only `cold` if it once closed a deal, and that case has the month when it last did.
pub type Verdict = unmarked | cold(YearMonth) | flagged

// The rule, for the funnels and the advice alike. `answered` and `accepted` count a period's deals,
// and `last_accepted` goes by all of the team's.
pub fn verdict(answered: Int, accepted: Int, often: Often, last_accepted: YearMonth?) -> Verdict {
  if answered < often or accepted > 0 { return :unmarked }
  if last_accepted is some(month) { :cold(month) } else { :flagged }
}

// Returns the ids of the positions on the clauses' ladders that "All time" flags. The advice needs
// these in every period.
//
// They could be read from the funnels of all time, but those take over twice as long to make as the
// funnels of three months. So this counts again, and only the wordings that were never accepted.
pub fn in_all_time(
  clauses: [Clause],
  all_deals: [(Text, Deal)],
  often: Often,
  latest: LastAccepted,
) -> List<Text> {
  claim lists_flagged(result, clauses, all_deals, often, latest)

  counts = count_answers(all_deals, latest)
  clauses.flat_map(clause => {
    clause.positions
      .filter(position => {
        answered = counts.get((clause.id, position.offer())) else 0
        position.standing != :retired
          and verdict(answered, 0, often, latest.get(position.offer())) == :flagged
      })
      .map(position => position.id)
  })
}

// How many deals answered each wording that none has accepted, by its clause's id and itself.
type AnswerCounts = Map<(Text, Offer), Int>

fn count_answers(deals: [(Text, Deal)], latest: LastAccepted) -> AnswerCounts {
  claim are_answers_in(result, deals, latest)

  var counts = AnswerCounts()
  for (_, deal) in deals { add_answers(edit counts, deal, latest) }

  counts
}

fn add_answers(edit counts: AnswerCounts, deal: Deal, latest: LastAccepted) {
  claim has_added_answers(counts, old counts, deal.negotiations, latest)

  for at, negotiation in deal.negotiations {
    invariant has_added_answers(counts, old counts, deal.negotiations[..at], latest)

    spec before = counts
    for round, offer in negotiation.offers {
      invariant every id: Text {
        every it: Offer {
          is_added = id == negotiation.clause_id
            and negotiation.offers[..round].has(it)
            and not (latest.has(it) or negotiation.left_unanswered(it))
          (counts.get((id, it)) else 0) == (before.get((id, it)) else 0) + Int(is_added)
        }
      }

      if latest.has(offer) or negotiation.left_unanswered(offer) { continue }
      counts.get_or_insert((negotiation.clause_id, offer), 0) += 1
    }
  }
}

// ## What the claims mean
// These don't call `verdict`, or a mistake there would change the claims along with the code.

pub spec fn times_answered(deals: [(Text, Deal)], clause_id: Str, offer: Offer) -> Int {
  deals.count(row => row.1.negotiations.any(it => it.clause_id == clause_id and it.answered(offer)))
}

pub spec fn lists_flagged(
  ids: [Text],
  clauses: [Clause],
  deals: [(Text, Deal)],
  often: Often,
  latest: LastAccepted,
) -> Bool {
  opaque
  every id: Text {
    ids.has(id) == (any clause in clauses {
      any position in clause.positions {
        position.id == id
          and position.standing != :retired
          and not latest.has(position.offer())
          and times_answered(deals, clause.id, position.offer()) >= often
      }
    })
  }
}

spec fn are_answers_in(counts: AnswerCounts, deals: [(Text, Deal)], latest: LastAccepted) -> Bool {
  opaque
  every clause_id: Text {
    every offer: Offer {
      (counts.get((clause_id, offer)) else 0)
        == if latest.has(offer) { 0 } else { times_answered(deals, clause_id, offer) }
    }
  }
}

spec fn has_added_answers(
  counts: AnswerCounts,
  before: AnswerCounts,
  added: [Negotiation],
  latest: LastAccepted,
) -> Bool {
  every id: Text {
    every offer: Offer {
      is_added =
        not latest.has(offer) and added.any(it => it.clause_id == id and it.answered(offer))
      (counts.get((id, offer)) else 0) == (before.get((id, offer)) else 0) + Int(is_added)
    }
  }
}
