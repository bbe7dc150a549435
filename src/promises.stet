// Proofs of the promises that span several files. Nothing calls these functions.
import calls { Edit, Seen }
import time
import server/backend { Now, Staff, Tx, User }
import server/private_rows { Private }
import ./access
import ./deals
import ./duplicates
import ./flags { times_answered }
import ./funnels { Funnel, Overview }
import ./ladders { Words }
import ./negotiations { Negotiation, Offer, are_distinct }
import ./periods { Period }
import ./reports { Report }
import ./roles { Role }
import ./rounds { Round }
import ./state { Deal, DealLabel, State }
import ./tallies { Often, Tally, tally }
import ./terms
import ./trails

// ## Reports and rewordings

// A deal's type rules these mistakes out, whichever call saves it.
pub proof fn every_deal_makes_sense(deal: Deal) {
  claim are_distinct(deal.negotiations.map(it => it.clause_id))
  claim every it in deal.negotiations {
    are_distinct(it.offers) and if it.accepted is some(offer) { it.offers.has(offer) }
  }
}

// Every clause of a signed deal was agreed, on the ladder or off it.
pub proof fn signed_deals_were_agreed(deal: Deal) {
  claim if deal.status == :signed {
    every it in deal.negotiations { it.accepted is not none or it.reason == :off_ladder }
  }
}

// Reports name only wordings that exist, so a position's next version starts from nothing.
pub proof fn next_wording_starts_afresh(
  db: State,
  reported: [Negotiation],
  next: Offer,
  often: Often,
  last_accepted: time.YearMonth?,
) {
  require every it in reported { db.has_wordings(it.clause_id, it.offers) }
  require db.positions.row(next.position_id) is some(position)
    and next.version == position.wordings.size + 1

  spec fresh = tally(reported, next, often, last_accepted)
  claim fresh.answered == 0
    and fresh.unanswered == 0
    and fresh.rate is none
    and not fresh.is_flagged
    and fresh.cold_since is none
}

// Once the head has changed a position's words, both screens are sent the new ones with an empty
// tally, whatever deals have been saved.
pub fn rewording_starts_afresh(
  head: Staff,
  edit db: State,
  edit tx: Tx,
  id: Text,
  change: Edit<Words>,
  reader: User,
  now: Now,
  period: Period,
) -> ProofOnly<Bool> {
  claim if (old db).is_valid() and succeeds { result }

  was = access.position(db, id)
  words = ladders.reword(head, edit db, edit tx, id, change)
  on_its_screen = funnels.one(reader, db, now, was.clause_id, period)
  overview = funnels.overview(reader, db, now, period)
  spec is_new = (old db).is_valid() and words != ladders.current_words(was)
  prove every funnel in overview.funnels + [on_its_screen] {
    if is_new { shows_afresh(funnel, id, words) }
  } by {
    no_deal_has_new_words(old db, db, id, words, funnel, access.deals_in(db, period, now))
  }

  proof_only(
    if words != ladders.current_words(was) {
      shows_afresh(on_its_screen, id, words)
        and every funnel in overview.funnels { shows_afresh(funnel, id, words) }
    }
  )
}

spec fn shows_afresh(funnel: Funnel, position_id: Str, words: Words) -> Bool {
  every step in funnel.steps + funnel.retired {
    if step.position.id == position_id {
      step.position.current.words == words
        and step.tally == Tally { answered: 0, accepted: 0, rate: none, is_flagged: false }
    }
  }
}

proof fn no_deal_has_new_words(
  before: State,
  db: State,
  id: Text,
  words: Words,
  funnel: Funnel,
  counted: [(Text, Deal)],
) {
  require before.is_valid() and every row in counted { before.deals.row(row.0) == row.1 }
  require before.positions.row(id) is some(was)
    and db.positions.row(id) is some(saved)
    and saved.wordings.size == was.wordings.size + 1
    and ladders.current_words(saved) == words
  require funnel.is_true_of(db, counted)
  claim shows_afresh(funnel, id, words)

  saved = db.positions.row(id) else return
  fresh = Offer { position_id: id, version: saved.wordings.size }
  prove every row in counted {
    every it in row.1.negotiations {
      not it.offers.has(fresh) and not it.left_unanswered(fresh) and it.accepted != fresh
    }
  }
}

// No rewording puts words into a report that its lawyer didn't offer, or keeps it from opening.
pub fn rewording_leaves_reports_alone(
  head: Staff,
  edit db: State,
  edit tx: Tx,
  position_id: Text,
  change: Edit<Words>,
  reader: User,
  deal_id: Text,
) -> ProofOnly<Bool> fails nothing {
  claim if (old db).is_valid() { result }

  before = deals.one(reader, db, deal_id) catch _ { return proof_only(true) }
  _ = ladders.reword(head, edit db, edit tx, position_id, change) catch _ {
    return proof_only(true)
  }

  after = deals.one(reader, db, deal_id) catch _ { return proof_only(false) }
  proof_only(
    after.clauses.size == before.clauses.size and every i in 0..after.clauses.size {
      read_alike(before.clauses[i].rounds, after.clauses[i].rounds)
    }
  )
}

spec fn read_alike(before: [Round], after: [Round]) -> Bool {
  after.size == before.size and every i in 0..after.size {
    after[i].wording == before[i].wording and after[i].is_accepted == before[i].is_accepted
  }
}

// ## Advice

// A step on the overview that any period flags is among those that the advice passes over.
pub fn advice_avoids_every_flag(
  db: State,
  user: User,
  now: Now,
  shown: Period,
  other: Period,
) -> ProofOnly<Bool> {
  claim succeeds and result

  here = funnels.overview(user, db, now, shown)
  there = funnels.overview(user, db, now, other)
  prove every funnel in there.funnels { avoids_flags_of(here, funnel) } by {
    flags_are_avoided(here, funnel, db, now, other)
  }

  proof_only(every funnel in there.funnels { avoids_flags_of(here, funnel) })
}

// Whether the advice passes over each of the overview's steps that `other` flags.
spec fn avoids_flags_of(overview: Overview, other: Funnel) -> Bool {
  every funnel in overview.funnels {
    every step in funnel.steps {
      if other.steps.any(it => it.position.id == step.position.id and it.tally.is_flagged) {
        overview.flagged_in_all_time.has(step.position.id)
      }
    }
  }
}

// A period has no more offers of a wording than all time has.
proof fn flags_are_avoided(overview: Overview, other: Funnel, db: State, now: Now, period: Period) {
  require other.is_true_of(db, access.deals_in(db, period, now))
  require every funnel in overview.funnels {
    every step in funnel.steps { step.position.is_saved_in(db, funnel.clause_id) }
  }

  require funnels.are_flagged_by(
    overview.flagged_in_all_time,
    overview.funnels,
    db,
    access.deals_in(db, :all_time, now),
  )
  claim avoids_flags_of(overview, other)

  prove every offer: Offer {
    times_answered(access.deals_in(db, period, now), other.clause_id, offer)
      <= times_answered(access.deals_in(db, :all_time, now), other.clause_id, offer)
  }
}

// ## Possible duplicates

// A match that's listed on a deal's screen is another deal. Its link opens for the same person, and
// its own screen lists the first.
pub fn matching_goes_both_ways(db: State, user: User, id: Text, other_id: Text) -> ProofOnly<Bool>
    fails nothing {
  claim if db.is_valid() { result }

  opened = deals.one(user, db, id) catch _ { return proof_only(true) }
  if not opened.matches.any(it => it.id == other_id) { return proof_only(true) }
  other = deals.one(user, db, other_id) catch _ { return proof_only(false) }
  proof_only(other_id != id and other.matches.any(it => it.id == id))
}

// ## Deals' names, notes and terms
// Those three are a deal's label. Each of these proofs makes the same call on the store as it is
// and `with_other_label`, and shows that a lawyer can't tell the two apart.

// Returns the store as it would be if a colleague's deal had another name, note and terms, or none
// if the deal isn't a colleague's, or the user isn't a plain lawyer.
fn with_other_label(db: State, lawyer: User, deal_id: Str, other: DealLabel) -> State? {
  // If this returned none too often, the proofs below would say nothing.
  claim (result is not none)
    == (lawyer.role == Role.lawyer.rank()
      and db.labels.row(deal_id) is some(it)
      and it.owner != lawyer.id)

  // Nothing else differs, so the store is still valid, and the lawyer's own reports repeat no more
  // and no less than they did.
  claim if result is some(changed) {
    identical(changed, State { ..db, labels: changed.labels }) and every id: Text {
      changed.labels.row(id)?.owner == db.labels.row(id)?.owner
        and (id == deal_id or identical(changed.labels.row(id), db.labels.row(id)))
    }
  }

  claim if result is some(changed) and db.is_valid() { changed.is_valid() }
  claim if result is some(changed) {
    every sent: Report {
      every id: Text {
        sent.repeats(db, lawyer.id, id) == sent.repeats(changed, lawyer.id, id)
      }
    }
  }

  stored = try db.labels.get(deal_id)
  if stored.owner == lawyer.id or lawyer.role != Role.lawyer.rank() { return none }
  var relabeled = copy db
  relabeled.labels.put(deal_id, Private(stored.owner, other))
  relabeled
}

// A lawyer gets the same answer from each query that lists or opens deals.
pub fn deal_queries_keep_labels_secret(
  db: State,
  lawyer: User,
  asked_id: Text,
  deal_id: Str,
  other: DealLabel,
) -> ProofOnly<Bool> fails nothing {
  claim result

  relabeled = with_other_label(db, lawyer, deal_id, other) else return proof_only(true)

  // Marks and matches are worked out from names, so those come first.
  same_candidates = answers_alike(db, relabeled, it => duplicates.candidates(it, lawyer, none))
  prove same_candidates
  same_marks = answers_alike(db, relabeled, it => duplicates.marked_ids(it, lawyer))
  prove same_marks
  if db.deals.get(asked_id) is some(asked) {
    same_nearby =
      answers_alike(db, relabeled, it => duplicates.candidates(it, lawyer, asked.ended_on))
    prove same_nearby
    same_matches = answers_alike(
      db,
      relabeled,
      it => duplicates.matches_of(it, lawyer, asked_id, asked.ended_on),
    )
    prove same_matches
  }

  same_list = answers_alike(db, relabeled, it => deals.list(lawyer, it))
  same_own = answers_alike(db, relabeled, it => deals.own(lawyer, it))
  same_deal = answers_alike(db, relabeled, it => deals.one(lawyer, it, asked_id))
  same_report = answers_alike(db, relabeled, it => reports.to_correct(lawyer, it, asked_id))
  prove same_list
  prove same_own
  prove same_deal
  prove same_report
  proof_only(same_list and same_own and same_deal and same_report)
}

// So they do from the query for a clause's deals.
pub fn deal_by_deal_keeps_labels_secret(
  db: State,
  lawyer: User,
  now: Now,
  clause_id: Text,
  period: Period,
  deal_id: Str,
  other: DealLabel,
) -> ProofOnly<Bool> fails nothing {
  claim result

  relabeled = with_other_label(db, lawyer, deal_id, other) else return proof_only(true)
  same_candidates = answers_alike(db, relabeled, it => duplicates.candidates(it, lawyer, none))
  prove same_candidates
  same_marks = answers_alike(db, relabeled, it => duplicates.marked_ids(it, lawyer))
  prove same_marks
  same_deals = answers_alike(db, relabeled, it => access.nameless_deals(it, period, now))
  prove same_deals
  prove every id: Text {
    access.find_label(db, lawyer, id) == access.find_label(relabeled, lawyer, id)
  }

  answers_alike(db, relabeled, it => trails.list(lawyer, it, now, clause_id, period))
}

// So they do from the query for a clause's terms.
pub fn terms_tab_keeps_labels_secret(
  db: State,
  lawyer: User,
  now: Now,
  clause_id: Text,
  period: Period,
  deal_id: Str,
  other: DealLabel,
) -> ProofOnly<Bool> fails nothing {
  claim result

  relabeled = with_other_label(db, lawyer, deal_id, other) else return proof_only(true)
  answers_alike(db, relabeled, it => terms.list(lawyer, it, now, clause_id, period))
}

// The same goes for the three mutations that read labels. Afterward the two stores still differ
// only in that deal's label, so it hasn't been copied to where a later call could see it.
pub fn adding_keeps_labels_secret(
  db: State,
  tx: Tx,
  lawyer: User,
  report: Report,
  deal_id: Str,
  other: DealLabel,
) -> ProofOnly<Bool> fails nothing {
  claim if db.is_valid() { result }

  relabeled = with_other_label(db, lawyer, deal_id, other) else return proof_only(true)
  writes_alike(db, relabeled, tx, deal_id, (it, its_tx) => {
    reports.add(lawyer, edit it, edit its_tx, report)
  })
}

pub fn correcting_keeps_labels_secret(
  db: State,
  tx: Tx,
  lawyer: User,
  id: Text,
  change: Edit<Report>,
  deal_id: Str,
  other: DealLabel,
) -> ProofOnly<Bool> fails nothing {
  claim if db.is_valid() { result }

  relabeled = with_other_label(db, lawyer, deal_id, other) else return proof_only(true)
  begins_alike = answers_alike(db, relabeled, it => reports.to_correct(lawyer, it, id))
  prove begins_alike
  writes_alike(db, relabeled, tx, deal_id, (it, its_tx) => {
    reports.correct(lawyer, edit it, edit its_tx, id, change)
  })
}

pub fn deleting_keeps_labels_secret(
  db: State,
  tx: Tx,
  lawyer: User,
  id: Text,
  seen: Seen<Report>,
  deal_id: Str,
  other: DealLabel,
) -> ProofOnly<Bool> fails nothing {
  claim if db.is_valid() { result }

  relabeled = with_other_label(db, lawyer, deal_id, other) else return proof_only(true)
  writes_alike(db, relabeled, tx, deal_id, (it, _) => reports.delete(lawyer, edit it, id, seen))
}

fn writes_alike<T, E>(
  first: State,
  second: State,
  tx: Tx,
  deal_id: Str,
  write: fn(edit State, edit Tx) -> T fails E,
) -> ProofOnly<Bool> {
  (one, after_one) = attempt(copy first, copy tx, write)
  (other, after_other) = attempt(copy second, copy tx, write)
  proof_only(identical(one, other) and differ_only_in_label(after_one, after_other, deal_id))
}

// Returns the answer, and what the store has afterward.
fn attempt<T, E>(
  take db: State,
  take tx: Tx,
  write: fn(edit State, edit Tx) -> T fails E,
) -> (Answer<T, E>, State) {
  // allow(lost-edit): this is a dry run.
  written = write(edit db, edit tx) catch refusal { return (:refused(refusal), db) }
  (:sent(written), db)
}

spec fn differ_only_in_label(first: State, second: State, deal_id: Str) -> Bool {
  identical(first, State { ..second, deals: first.deals, labels: first.labels })
    and every id: Text {
      first.deals.row(id) == second.deals.row(id)
        and first.labels.row(id)?.owner == second.labels.row(id)?.owner
        and (id == deal_id or first.labels.row(id) == second.labels.row(id))
    }
}

fn answers_alike<T, E>(
  first: State,
  second: State,
  ask: fn(State) -> T fails E,
) -> ProofOnly<Bool> {
  (one, other) = (answer(() => ask(first)), answer(() => ask(second)))
  proof_only(identical(one, other))
}

// A refusal could give a label away too.
type Answer<T, E> = sent(T) | refused(E)

fn answer<T, E>(ask: fn() -> T fails E) -> Answer<T, E> {
  :sent(ask() catch refusal { return :refused(refusal) })
}
