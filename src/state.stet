// What the server saves, and the rules that it follows. Rows are held in memory, and each change is
// synced to a log on disk before the reply is sent.
import server/members
import server/saved_state
import server/store
import ./roles { Role }

// A form shows the message that follows each `where`.
pub type UserName = Text
  where not it.is_blank() and it.char_count() <= 100, "Enter a name of up to 100 characters."

pub type ClauseName = Text
  where not it.is_blank() and it.char_count() <= 80, "Name the clause, in up to 80 characters."

pub type Guidance = Text where it.char_count() <= 1_000, "Keep the guidance to 1,000 characters."

pub data Clause { name: ClauseName, guidance: Guidance = "", is_archived: Bool = false }

pub type Title = Text
  where not it.is_blank() and it.char_count() <= 80, "Give it a title of up to 80 characters."

pub type ContractText = Text
  where not it.is_blank() and it.char_count() <= 10_000,
    "Enter the wording, in up to 10,000 characters."

pub data Wording { title: Title, text: ContractText, written_at: Moment }

// A skipped position stays on its ladder, and a retired one doesn't.
pub type Standing = in_use | skipped | retired

// One rung of a clause's ladder, on which the lowest `rank` is the company's favorite. `wordings`
// has all that it has ever said, oldest first.
pub data Position {
  clause_id: Text,
  rank: Int,
  wordings: List<Wording>,
  standing: Standing = :in_use,
} where wordings.size > 0

pub data PositionIndexes { clause: store.Index<Text> }

pub PositionIndexes is store.Indexes<Text, Position> {
  fn add_keys(edit self, _id: Text, position: Position) { @clause.add(position.clause_id) }
}

pub type State {
  // By user id. Show these to others, and not email addresses.
  pub names: store.Table<Text, UserName> = store.Table(),
  pub clauses: store.Table<Text, Clause> = store.Table(),  // by id
  pub positions: store.Table<Text, Position, store.InMemory, PositionIndexes> = store.Table(),
}

pub State is store.Tables

pub const database = saved_state.Database<State>.new()

// Users sign in with an email address that they've shown is theirs. Their session is in a cookie.
pub const store_options: saved_state.Options = saved_state.Options {
  members: members.Options {
    token_transport: :cookie,
    names: :confirmed_emails,
    // So that a head who leaves can be removed by another.
    top_role: Role.head.rank(),
  },
}

pub State is saved_state.Stored {
  keeps_members = true
  keeps_jobs = true
  staff_role = Role.head.rank()  // The lowest rank for an export that takes `Staff`.

  // This runs after every change. If a rule is broken, nothing is saved.
  fn rules(before: State, after: State, edit tx: saved_state.Tx) {
    State { names, clauses, positions } = after
    is_head = roles.is_head(tx.role)

    only_own_name = names.all_changes(before.names, (member_id, _, _) => member_id == tx.user_id)
    tx.guard_rule("only the head can set someone else's name", only_own_name or is_head)

    is_same_playbook = clauses.all_changes(before.clauses, (_, _, _) => false)
      and positions.all_changes(before.positions, (_, _, _) => false)
    tx.guard_rule("only the head changes the playbook", is_same_playbook or is_head)

    wordings_stay = positions.all_changes(before.positions, (_, old_position, new_position) => {
      earlier = old_position else return true
      new_position is some(position) and position.keeps_wordings_of(earlier)
    })

    tx.guard_rule("no wording is ever changed or removed", wordings_stay)
  }
}

fn Position.keeps_wordings_of(self, earlier: Position) -> Bool {
  count = earlier.wordings.size
  @clause_id == earlier.clause_id
    and count <= @wordings.size
    and @wordings[..count] == earlier.wordings
}
