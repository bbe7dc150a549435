// Proofs of the promises that span several files. Nothing calls these functions.
import server/backend { Now, User }
import server/private_rows { Private }
import ./deals
import ./negotiations { Negotiation, Offer }
import ./periods { Period }
import ./reports
import ./roles { Role }
import ./state { DealLabel, State }
import ./tallies { Often, tally }
import ./trails

// Reports name only wordings that exist, so a position's next version starts from nothing.
pub proof fn next_wording_starts_afresh(
  db: State,
  reported: [Negotiation],
  next: Offer,
  often: Often,
) {
  require every it in reported { db.has_wordings(it.clause_id, it.offers) }
  require db.positions.row(next.position_id) is some(position)
    and next.version == position.wordings.size + 1

  spec fresh = tally(reported, next, often)
  claim fresh.offered == 0 and fresh.rate is none and not fresh.is_flagged
}

// Whatever a colleague's deal is called, and whatever its note says, a lawyer gets the same answer
// from each query that sends names.
pub fn names_are_secret(
  edit db: State,
  lawyer: User,
  now: Now,
  asked_id: Text,
  period: Period,
  deal_id: Str,
  other: DealLabel,
) -> ProofOnly<Bool> fails nothing {
  claim result

  stored = db.labels.get(deal_id) else return proof_only(true)
  if stored.owner == lawyer.id or lawyer.role != Role.lawyer.rank() { return proof_only(true) }
  before = copy db
  db.labels.put(deal_id, Private(stored.owner, other))
  same_list = answers_alike(before, db, it => deals.list(lawyer, it))
  same_deal = answers_alike(before, db, it => deals.one(lawyer, it, asked_id))
  same_report = answers_alike(before, db, it => reports.to_correct(lawyer, it, asked_id))
  same_trails = answers_alike(before, db, it => trails.list(lawyer, it, now, asked_id, period))
  proof_only(same_list and same_deal and same_report and same_trails)
}

fn answers_alike<T, E>(
  first: State,
  second: State,
  ask: fn(State) -> T fails E,
) -> ProofOnly<Bool> {
  (one, other) = (answer(() => ask(first)), answer(() => ask(second)))
  proof_only(identical(one, other))
}

// A refusal could give a name away too.
type Answer<T, E> = sent(T) | refused(E)

fn answer<T, E>(ask: fn() -> T fails E) -> Answer<T, E> {
  :sent(ask() catch refusal { return :refused(refusal) })
}
