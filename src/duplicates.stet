// Deals that may have been reported twice. Only those that the user may open are compared, since a
// match with a colleague's deal would give away its name.
import time
import extra/text_order
import server/backend { User }
import ../share/matching { max_days_apart }
import ../share/names { key_of }
import ./access
import ./account
import ./state { State }

pub data Match { key id: Text, lawyer: Text, ended_on: time.Date }

// A deal as it's compared.
pub data Candidate { id: Text, lawyer_id: Text, name_key: Text, ended_on: time.Date }

// `id` and `ended_on` are those of a deal that the user may open.
pub fn matches_of(db: State, user: User, id: Str, ended_on: time.Date) -> List<Match> {
  spec is_open =
    db.is_valid() and access.is_open_to(db, id, user) and db.deals.row(id)?.ended_on == ended_on
  claim if is_open { succeeds and are_matches_of(result, db, id, user) }
  claim if succeeds { are_in_order(result) }

  name_key = key_of(access.label(db, user, id, :open).name)
  matching = candidates(db, user, ended_on).filter(it => it.id != id and it.name_key == name_key)
  prove if is_open {
    every it in matching {
      it.is_saved_in(db) and access.is_open_to(db, it.id, user) and are_matching(db, id, it.id)
    }
  }

  prove if is_open {
    every other_id: Text {
      if access.is_open_to(db, other_id, user) and are_matching(db, id, other_id) {
        any it in matching { it.id == other_id }
      }
    }
  }

  found = matching.map(it => Match {
    id: it.id,
    lawyer: account.name_of(db, it.lawyer_id),
    ended_on: it.ended_on,
  })

  prove if is_open { are_matches_of(found, db, id, user) }

  in_order(found)
}

fn in_order(matches: [Match]) -> List<Match> {
  claim is_permutation(result, matches) and are_in_order(result)

  matches.sorted_by(it => (-it.ended_on.day_number(), alphabetical_key(it.lawyer)))
}

// Returns the ids of the deals that the user may open, and that have a match.
pub fn marked_ids(db: State, user: User) -> Set<Text> {
  claim if db.is_valid() {
    succeeds and every id: Text { result.has(id) == is_marked_for(db, id, user) }
  }

  marked_among(candidates(db, user, none))
}

// In order of name and then date, a deal's nearest namesakes are beside it. So there's no need to
// compare every pair, even if thousands of deals have one name.
fn marked_among(deals: [Candidate]) -> Set<Text> {
  claim if have_distinct_ids(deals) {
    every id: Text {
      result.has(id) == (any it in deals {
        it.id == id and any other in deals { other.id != id and it.is_like(other) }
      })
    }
  }

  sorted = deals.sorted_by(it => (it.name_key[..], it.ended_on.day_number()))
  prove if have_distinct_ids(deals) { have_distinct_ids(sorted) }
  var ids = Set<Text>()
  for at in 1..sorted.size {
    (earlier, later) = (sorted[at - 1], sorted[at])
    if earlier.name_key == later.name_key and are_close(earlier.ended_on, later.ended_on) {
      ids.add(earlier.id)
      ids.add(later.id)
    }
  }

  prove every id: Text {
    ids.has(id) == (any i in 0..sorted.size {
      sorted[i].id == id and any j in 0..sorted.size { j != i and sorted[i].is_like(sorted[j]) }
    })
  }

  ids
}

// Returns the deals that the user may open. `near` leaves out those that ended too far from that
// day to match, which spares a deal's screen from opening every name.
pub fn candidates(db: State, user: User, near: time.Date?) -> List<Candidate> {
  claim if db.is_valid() { succeeds }
  claim if succeeds { have_distinct_ids(result) }
  claim if succeeds {
    every it in result {
      it.is_saved_in(db) and access.is_open_to(db, it.id, user) and is_near(it.ended_on, near)
    }
  }

  claim if succeeds {
    every id: Text {
      if access.is_open_to(db, id, user)
          and db.deals.row(id) is some(deal)
          and is_near(deal.ended_on, near) {
        any it in result { it.id == id }
      }
    }
  }

  deals = access.deals(db, user).filter(row => is_near(row.1.ended_on, near))
  prove every row in deals {
    access.is_open_to(db, row.0, user) and db.deals.row(row.0) == row.1
  }

  deals.map(((id, deal)) => Candidate {
    id,
    lawyer_id: deal.lawyer_id,
    name_key: key_of(access.label(db, user, id, :open).name),
    ended_on: deal.ended_on,
  })
}

fn is_near(day: time.Date, other: time.Date?) -> Bool { are_close(day, other else return true) }

fn are_close(one: time.Date, other: time.Date) -> Bool {
  (Int(one.day_number()) - other.day_number()).abs() <= max_days_apart
}

// key_of drops the space and invisible characters that a name may begin with.
fn alphabetical_key(name: Str) -> Text { text_order.sort_key(key_of(name)) }

// ## What the claims mean

spec fn are_matching(db: State, id: Str, other_id: Str) -> Bool {
  id != other_id
    and db.deals.row(id) is some(deal)
    and db.deals.row(other_id) is some(other)
    and access.saved_name(db, id) is some(name)
    and access.saved_name(db, other_id) is some(other_name)
    and key_of(name) == key_of(other_name)
    and -30 <= deal.ended_on.day_number() - other.ended_on.day_number() <= 30
}

pub spec fn is_marked_for(db: State, id: Str, user: User) -> Bool {
  opaque
  access.is_open_to(db, id, user) and any other_id: Text {
    access.is_open_to(db, other_id, user) and are_matching(db, id, other_id)
  }
}

// Whether `listed` has just the deal's matches that the user may open, each as it was saved.
pub spec fn are_matches_of(listed: [Match], db: State, id: Str, user: User) -> Bool {
  opaque
  (every other_id: Text {
    listed.any(it => it.id == other_id)
      == (access.is_open_to(db, other_id, user) and are_matching(db, id, other_id))
  })
    and every it in listed {
      access.reporter_name(db, it.id) == it.lawyer and db.deals.row(it.id)?.ended_on == it.ended_on
    }
}

// The latest end date comes first, and ties go by the lawyer's name.
pub spec fn are_in_order(listed: [Match]) -> Bool {
  every i in 0..listed.size {
    every j in 0..i {
      (first, later) = (listed[j], listed[i])
      if first.ended_on.day_number() != later.ended_on.day_number() {
        first.ended_on.day_number() > later.ended_on.day_number()
      } else {
        alphabetical_key(first.lawyer) <= alphabetical_key(later.lawyer)
      }
    }
  }
}

spec fn Candidate.is_like(self, other: Candidate) -> Bool {
  @name_key == other.name_key and -30 <= @ended_on.day_number() - other.ended_on.day_number() <= 30
}

spec fn have_distinct_ids(deals: [Candidate]) -> Bool {
  every i in 0..deals.size {
    every j in 0..i { deals[j].id != deals[i].id }
  }
}

spec fn Candidate.is_saved_in(self, db: State) -> Bool {
  db.deals.row(@id)?.ended_on == @ended_on
    and db.deals.row(@id)?.lawyer_id == @lawyer_id
    and access.saved_name(db, @id) is some(name)
    and @name_key == key_of(name)
}
