// Who may do what. Queries and mutations get their rows from these functions, and don't test the
// user themselves.

import calls
import ./state { Clause, Position, State }

// ## The playbook
// Everyone who is signed in may read it. The mutations that change it take `Staff`.

// Returns the clauses and their ids, in the order that they were added.
pub fn clauses(db: State) -> List<(Text, Clause)> { db.clauses.all().to_list() }

pub fn clause(db: State, id: Str) -> Clause {
  db.clauses.get(id) else fail calls.not_found("That clause isn't in the playbook.")
}

// Returns a clause's positions and their ids, from the favorite to the last resort.
pub fn positions(db: State, clause_id: Str) -> List<(Text, Position)> {
  db.positions.all_with_key(it => it.clause, clause_id).to_list().sorted_by(row => row.1.rank)
}

pub fn position(db: State, id: Str) -> Position {
  db.positions.get(id) else fail calls.not_found("That position isn't in the playbook.")
}
