// The playbook's clauses, which the whole team reads and the head writes.
import server/backend { User }
import ./access
import ./state { ClauseName, Guidance, State }

pub data ClauseDetails { name: ClauseName, guidance: Guidance = "" }
pub data Clause { key id: Text, details: ClauseDetails, is_archived: Bool }

fn Clause.new(id: Str, saved: state.Clause) -> Clause {
  details = ClauseDetails { name: saved.name, guidance: saved.guidance }
  Clause { id, details, is_archived: saved.is_archived }
}

export query clauses(user: User, db: State) -> List<Clause> {
  access.clauses(db, user).map(((id, saved)) => Clause(id, saved))
}
