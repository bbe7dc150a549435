// Who may do what. Queries and mutations get their rows from these functions, and don't test the
// user themselves.

import server/backend { User }
import ./state { Clause, State }

// The whole team reads the playbook. The clauses come by id, in the order that they were added.
pub fn clauses(db: State, _user: User) -> List<(Text, Clause)> { db.clauses.all().to_list() }
