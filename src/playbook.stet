// The playbook's clauses, which the whole team reads and the head writes.
import calls { Edit }
import server/backend { Staff, Tx, User }
import ./access
import ./ladders { Position }
import ../share/names
import ./state { ClauseName, Guidance, State }

pub data ClauseDetails { name: ClauseName, guidance: Guidance = "" }

// `positions` run from the favorite to the last resort, and include the retired ones.
pub data Clause {
  key id: Text,
  details: ClauseDetails,
  is_archived: Bool,
  positions: List<Position>,
}

fn ClauseDetails.new(saved: state.Clause) -> ClauseDetails {
  ClauseDetails { name: saved.name, guidance: saved.guidance }
}

fn Clause.new(db: State, id: Str, saved: state.Clause) -> Clause {
  positions = ladders.positions_of(db, id)
  Clause { id, details: ClauseDetails(saved), is_archived: saved.is_archived, positions }
}

export query clauses(_: User, db: State) -> List<Clause> {
  // Whoever asks gets every clause, with every wording.
  spec rows = db.clauses.entries()
  claim succeeds
    and result.size == rows.size
    and every i in 0..result.size { result[i].id == rows[i].0 and result[i].is_saved_in(db) }

  access.clauses(db).map(((id, saved)) => Clause(db, id, saved))
}

export query clause(_: User, db: State, id: Text) -> Clause {
  claim succeeds == (db.clauses.row(id) is not none)
  claim if succeeds { result.id == id and result.is_saved_in(db) }

  Clause(db, id, access.clause(db, id))
}

export mutation add(_: Staff, edit db: State, edit tx: Tx, details: ClauseDetails) -> Text {
  id = tx.new_id()
  check_name_is_free(db, id, details.name)
  db.clauses.insert(id, state.Clause { name: details.name, guidance: details.guidance })
  id
}

export mutation describe(
  _: Staff,
  edit db: State,
  id: Text,
  change: Edit<ClauseDetails>,
) -> ClauseDetails {
  saved = access.clause(db, id)
  details = change.over(ClauseDetails(saved))
  check_name_is_free(db, id, details.name)
  db.clauses.put(id, state.Clause { ..saved, name: details.name, guidance: details.guidance })
  details
}

export mutation set_archived(_: Staff, edit db: State, id: Text, is_archived: Bool) {
  saved = access.clause(db, id)
  db.clauses.put(id, state.Clause { ..saved, is_archived })
}

// Two clauses of one name would split their reports between them.
fn check_name_is_free(db: State, id: Str, name: Str) {
  for (other_id, other) in access.clauses(db) {
    if other_id != id and names.key_of(other.name) == names.key_of(name) {
      fail calls.invalid("The playbook already has a clause with that name.", field: "name")
    }
  }
}

pub spec fn Clause.is_saved_in(self, db: State) -> Bool {
  saved = db.clauses.row(@id) else return false
  @details == ClauseDetails { name: saved.name, guidance: saved.guidance }
    and @is_archived == saved.is_archived
    and ladders.is_ladder_of(@positions, db, @id)
}
