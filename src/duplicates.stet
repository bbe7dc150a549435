// Deals that may have been reported twice. Only those that the user may open are compared, since a
// match with a colleague's deal would give away its name.
import time
import extra/text_order
import server/backend { User }
import ../share/end_dates { max_days_apart }
import ../share/names { key_of }
import ./access
import ./account
import ./state { State }

pub data Match { key id: Text, lawyer: Text, ended_on: time.Date }

// `id` and `ended_on` are those of a deal that the user may open.
pub fn matches_of(db: State, user: User, id: Str, ended_on: time.Date) -> List<Match> {
  name_key = name_key_of(db, user, id)
  nearby = access.deals(db, user).filter(row => row.0 != id and are_close(row.1.ended_on, ended_on))
  nearby
    .filter(row => name_key_of(db, user, row.0) == name_key)
    .map(((other_id, other)) => Match {
      id: other_id,
      lawyer: account.name_of(db, other.lawyer_id),
      ended_on: other.ended_on,
    })
    .sorted_by(it => (-it.ended_on.day_number(), alphabetical_key(it.lawyer)))
}

data Candidate { id: Text, name_key: Text, ended_on: time.Date }

// Returns the ids of the deals that the user may open, and that have a match.
pub fn marked_ids(db: State, user: User) -> Set<Text> {
  candidates = access.deals(db, user).map(((id, deal)) => Candidate {
    id,
    name_key: name_key_of(db, user, id),
    ended_on: deal.ended_on,
  })

  with_matching_neighbors(candidates.sorted_by(it => (it.name_key[..], it.ended_on.day_number())))
}

// In order of name and then date, a deal's nearest namesakes are beside it. So there's no need to
// compare every pair, even if thousands of deals have one name.
fn with_matching_neighbors(sorted: [Candidate]) -> Set<Text> {
  var ids = Set<Text>()
  for at in 1..sorted.size {
    (earlier, later) = (sorted[at - 1], sorted[at])
    if earlier.name_key == later.name_key and are_close(earlier.ended_on, later.ended_on) {
      ids.add(earlier.id)
      ids.add(later.id)
    }
  }

  ids
}

fn name_key_of(db: State, user: User, id: Str) -> Text {
  key_of(access.label(db, user, id, :open).name)
}

fn are_close(one: time.Date, other: time.Date) -> Bool {
  (Int(one.day_number()) - other.day_number()).abs() <= max_days_apart
}

fn alphabetical_key(name: Str) -> Text { text_order.sort_key(key_of(name)) }
