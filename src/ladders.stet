// The positions on a clause's ladder, and how the head changes them.
import calls { Edit, Seen }
import unicode
import server/backend { Staff, Tx }
import ./access
import ./negotiations { Offer }
import ./state { ContractText, Standing, State, Title }

pub data Words { title: Title, text: ContractText }

// A position's first wording is version 1.
pub data Wording { key version: Int, words: Words, written_at: Moment }

// `step` counts from 1 at the favorite, and is none for a retired position. `earlier` has the
// wordings that have been replaced, oldest first.
pub data Position {
  key id: Text,
  step: Int?,
  standing: Standing,
  current: Wording,
  earlier: List<Wording>,
}

pub fn Position.offer(self) -> Offer { Offer { position_id: @id, version: @current.version } }

// What the head was looking at when they chose to skip a position, retire it or bring it back.
pub data Decision { position_id: Text, version: Int, standing: Standing }

pub fn positions_of(db: State, clause_id: Str) -> List<Position> {
  claim is_ladder_of(result, db, clause_id)

  rows = access.positions(db, clause_id)
  var positions = List<Position>(), steps = 0
  for at, (id, saved) in rows {
    invariant positions.size == at and every i in 0..at { positions[i].id == rows[i].0 }
    invariant every it in positions { it.is_saved_in(db, clause_id) }

    is_on_ladder = saved.standing != :retired
    if is_on_ladder { steps += 1 }
    var earlier = List.filled_by(saved.wordings.size, i => Wording(i + 1, saved.wordings[i]))
    current = earlier.pop() else panic("a position has a wording")
    step = if is_on_ladder { some(steps) } else { none }
    positions.push(Position { id, step, standing: saved.standing, current, earlier })
  }

  positions
}

pub fn Wording.new(version: Int, saved: state.Wording) -> Wording {
  Wording { version, words: Words(saved), written_at: saved.written_at }
}

fn Words.new(saved: state.Wording) -> Words { Words { title: saved.title, text: saved.text } }

// A stray space mustn't cost a position its tally.
fn Words.trimmed(self) -> Words {
  claim succeeds
    == (Title.of(Text(unicode.trim(@title))) is not none
      and ContractText.of(Text(unicode.trim(@text))) is not none)
  claim if succeeds {
    result.title == unicode.trim(@title) and result.text == unicode.trim(@text)
  }

  title = Title.of(Text(unicode.trim(@title))) else fail calls.invalid("Give it a title.")
  text = ContractText.of(Text(unicode.trim(@text))) else fail calls.invalid("Enter the wording.")
  Words { title, text }
}

fn Words.written(self, now: Moment) -> state.Wording {
  state.Wording { title: @title, text: @text, written_at: now }
}

// Adds a position as the ladder's last resort, and returns its id.
export mutation add(_: Staff, edit db: State, edit tx: Tx, clause_id: Text, words: Words) -> Text {
  _ = access.clause(db, clause_id)
  (id, rank) = (tx.new_id(), access.positions(db, clause_id).size)
  wording = words.trimmed().written(tx.now)
  db.positions.insert(id, state.Position { clause_id, rank, wordings: [wording] })
  id
}

// Reports name a version, so adding one starts a fresh tally and leaves them as they were.
export mutation reword(
  _: Staff,
  edit db: State,
  edit tx: Tx,
  id: Text,
  change: Edit<Words>,
) -> Words {
  // It takes the head's words without the space around them, unless they're blank or their form is
  // out of date. Only this position changes, and only if the words are new.
  claim if (old db).positions.row(id) is some(was)
      and change.over(current_words(was)) returns typed
      and typed.trimmed() returns wanted {
    succeeds and result == wanted
  }

  claim if succeeds and (old db).positions.row(id) is some(was) {
    db.positions.differs_only_at((old db).positions, id)
      and identical(db, State { ..old db, positions: db.positions })
      and if result == current_words(was) { identical(db, old db) }
  }

  // New words always become the next version, whose tally promises.stet shows to be empty.
  claim if succeeds
      and (old db).positions.row(id) is some(was)
      and Words(was.wordings[was.wordings.size - 1]) != result {
    db.positions.row(id) is some(saved)
      and saved.wordings.size == was.wordings.size + 1
      and Words(saved.wordings[was.wordings.size]) == result
  }

  var position = access.position(db, id)
  current = Words(position.wordings[position.wordings.size - 1])
  words = change.over(current).trimmed()
  if words != current {
    position.wordings.push(words.written(tx.now))
    db.positions.put(id, position)
  }

  words
}

export mutation set_standing(_: Staff, edit db: State, seen: Seen<Decision>, standing: Standing) {
  position_id = seen.value.position_id
  var position = access.position(db, position_id)
  seen.check_unchanged(Decision {
    position_id,
    version: position.wordings.size,
    standing: position.standing,
  })

  position.standing = standing
  db.positions.put(position_id, position)
}

// Puts a position just before another on its ladder, or last if `before_id` is none.
export mutation move(_: Staff, edit db: State, id: Text, before_id: Text?) {
  clause_id = access.position(db, id).clause_id
  var order = access.positions(db, clause_id).map(row => row.0).filter(other => other != id)
  place = if before_id is some(next) { order.find(next) } else { some(order.size) }
  order.insert(place else fail calls.invalid("A position can only move on its own ladder."), id)
  for rank, position_id in order {
    _ = db.positions.update(position_id, position => { position.rank = rank })
  }
}

// ## What the claims mean

// Whether `positions` has each of the clause's saved positions once, in order, and no others.
pub spec fn is_ladder_of(positions: [Position], db: State, clause_id: Str) -> Bool {
  are_saved = every it in positions { it.is_saved_in(db, clause_id) }
  none_is_missing = every id: Text {
    if db.positions.row(id)?.clause_id == clause_id {
      any it in positions { it.id == id }
    }
  }

  are_in_order = every i in 0..positions.size {
    every j in 0..i { comes_before(db, positions[j].id, positions[i].id) }
  }

  are_saved and none_is_missing and are_in_order
}

pub spec fn comes_before(db: State, id: Str, later_id: Str) -> Bool {
  id != later_id
    and db.positions.row(id) is some(first)
    and db.positions.row(later_id) is some(later)
    and first.rank <= later.rank
}

pub spec fn Position.is_saved_in(self, db: State, clause_id: Str) -> Bool {
  saved = db.positions.row(@id) else return false
  saved.clause_id == clause_id
    and @standing == saved.standing
    and @current.is_version_of(saved, saved.wordings.size)
    and @earlier.size == saved.wordings.size - 1
    and every i in 0..@earlier.size { @earlier[i].is_version_of(saved, i + 1) }
}

pub spec fn Wording.is_version_of(self, position: state.Position, version: Int) -> Bool {
  saved = position.wordings.get(version - 1) else return false
  @version == version
    and @words.title == saved.title
    and @words.text == saved.text
    and @written_at == saved.written_at
}

pub spec fn current_words(position: state.Position) -> Words {
  latest = position.wordings[position.wordings.size - 1]
  Words { title: latest.title, text: latest.text }
}
