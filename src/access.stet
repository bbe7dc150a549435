// Who may do what. Queries and mutations get their rows from these functions, and don't test the
// user themselves.

import calls
import server/backend { User }
import server/private_rows { Private }
import ./periods { Period }
import ./roles
import ./state { Clause, ContractText, Deal, DealLabel, DealName, Position, State }

// ## The playbook
// Everyone who is signed in may read it. The mutations that change it take `Staff`.

// Returns the clauses and their ids, in the order that they were added.
pub fn clauses(db: State) -> List<(Text, Clause)> { db.clauses.all().to_list() }

pub fn clause(db: State, id: Str) -> Clause {
  db.clauses.get(id) else fail calls.not_found("That clause isn't in the playbook.")
}

// Returns a clause's positions and their ids, from the favorite to the last resort.
pub fn positions(db: State, clause_id: Str) -> List<(Text, Position)> {
  claim every (id, saved) in result {
    db.positions.row(id) == saved and saved.clause_id == clause_id
  }

  claim every id: Text {
    if db.positions.row(id)?.clause_id == clause_id {
      any row in result { row.0 == id }
    }
  }

  claim every i in 0..result.size {
    every j in 0..i {
      result[j].0 != result[i].0 and result[j].1.rank <= result[i].1.rank
    }
  }

  db.positions.all_with_key(it => it.clause, clause_id).to_list().sorted_by(row => row.1.rank)
}

pub fn position(db: State, id: Str) -> Position {
  db.positions.get(id) else fail calls.not_found("That position isn't in the playbook.")
}

// ## Deals

pub type DealAction = open | correct | delete

// The first row that matches wins.
table deal_rules(action: DealAction, is_author: Bool, is_head: Bool) -> Bool {
  _                | true | _    => true
  :open or :delete | _    | true => true
  _                | _    | _    => false
}

pub fn may(user: User, action: DealAction, lawyer_id: Str) -> Bool {
  deal_rules(action, is_author: lawyer_id == user.id, is_head: roles.is_head(user.role))
}

const no_such_deal = "That report has been deleted, or isn't yours."

fn permit(user: User, action: DealAction, lawyer_id: Str) {
  if not may(user, :open, lawyer_id) { fail calls.not_found(no_such_deal) }
  if not may(user, action, lawyer_id) {
    fail calls.forbidden("Only the lawyer who reported a deal can correct it.")
  }
}

// Returns the deal if `user` may do `action` to it.
pub fn deal(db: State, user: User, id: Str, action: DealAction) -> Deal {
  saved = db.deals.get(id) else fail calls.not_found(no_such_deal)
  permit(user, action, saved.lawyer_id)
  saved
}

pub fn own_deals(db: State, user: User) -> List<(Text, Deal)> {
  claim every (id, saved) in result { db.deals.row(id) == saved and saved.lawyer_id == user.id }
  claim every id: Text {
    if db.deals.row(id)?.lawyer_id == user.id {
      any row in result { row.0 == id }
    }
  }

  claim every i in 0..result.size {
    every j in 0..i { result[j].0 != result[i].0 }
  }

  db.deals.all_with_key(it => it.lawyer, user.id).to_list()
}

// Returns the deals that the user may open, and their ids.
pub fn deals(db: State, user: User) -> List<(Text, Deal)> {
  claim every (id, saved) in result { db.deals.row(id) == saved and is_open_to(db, id, user) }
  claim every id: Text {
    if is_open_to(db, id, user) {
      any row in result { row.0 == id }
    }
  }

  if roles.is_head(user.role) { db.deals.all().to_list() } else { own_deals(db, user) }
}

// Everyone may count the team's deals, which hold no names, notes or terms.
pub fn nameless_deals(db: State, period: Period, now: Moment) -> List<(Text, Deal)> {
  claim result == deals_in(db, period, now)

  in_period(db.deals.all().to_list(), period, now)
}

pub fn in_period(
  take found: List<(Text, Deal)>,
  period: Period,
  now: Moment,
) -> List<(Text, Deal)> {
  claim result == (old found).filter(row => period.includes(row.1.ended_on, now))

  found.retain(row => period.includes(row.1.ended_on, now))
  found
}

pub spec fn deals_in(db: State, period: Period, now: Moment) -> [(Text, Deal)] {
  db.deals.entries().filter(row => period.includes(row.1.ended_on, now))
}

// ## Deals' names, notes and terms

// This is the only function that can look inside a label, as main.stet claims.
pub fn open_label(user: User, stored: Private<DealLabel>) -> read DealLabel? {
  from stored

  claim (result is not none) == (stored.owner == user.id or roles.is_head(user.role))

  if not may(user, :open, stored.owner) { return none }
  stored.read(private_rows.read_as(stored.owner))
}

// Returns none if the user may not see it.
pub fn find_label(db: State, user: User, deal_id: Str) -> DealLabel? {
  stored = try db.labels.get(deal_id)
  copy try open_label(user, stored)
}

// Returns the label if `user` may do `action` to it.
pub fn label(db: State, user: User, deal_id: Str, action: DealAction) -> DealLabel {
  stored = db.labels.get(deal_id) else fail calls.not_found(no_such_deal)
  permit(user, action, stored.owner)
  open_label(user, stored) else fail calls.not_found(no_such_deal)
}

// ## What the claims mean
// These don't call `may`, or a mistake there would change the claims along with the code.

pub spec fn is_open_to(db: State, deal_id: Str, user: User) -> Bool {
  db.deals.row(deal_id) is some(saved) and (saved.lawyer_id == user.id or roles.is_head(user.role))
}

pub spec fn saved_name(db: State, deal_id: Str) -> DealName? {
  stored = try db.labels.row(deal_id)
  stored.read(private_rows.read_as(stored.owner))?.name
}

pub spec fn saved_terms(db: State, deal_id: Str, clause_id: Str) -> ContractText? {
  stored = try db.labels.row(deal_id)
  label = try stored.read(private_rows.read_as(stored.owner))
  label.terms.get(clause_id)
}

pub spec fn reporter_name(db: State, deal_id: Str) -> Text? {
  deal = try db.deals.row(deal_id)
  some(db.names.row(deal.lawyer_id) else "")
}
