// What the server saves, and the rules that it follows. Rows are held in memory, and each change is
// synced to a log on disk before the reply is sent.
import time
import server/members
import server/private_rows { Private }
import server/saved_state
import server/store
import ../share/endings { Status, fits }
import ../share/names { key_of }
import ./negotiations { Negotiation, Offer, are_distinct }
import ./roles { Role }
import ./tallies { Often }

// A form shows the message that follows each `where`.
pub type UserName = Text
  where not it.is_blank() and it.char_count() <= 100, "Enter a name of up to 100 characters."

pub type ClauseName = Text
  where not it.is_blank() and it.char_count() <= 80, "Name the clause, in up to 80 characters."

pub type Guidance = Text where it.char_count() <= 1_000, "Keep the guidance to 1,000 characters."

pub data Clause { name: ClauseName, guidance: Guidance = "", is_archived: Bool = false }

pub type Title = Text
  where not it.is_blank() and it.char_count() <= 80, "Give it a title of up to 80 characters."

pub type ContractText = Text
  where not it.is_blank() and it.char_count() <= 10_000,
    "Enter the wording, in up to 10,000 characters."

pub data Wording { title: Title, text: ContractText, written_at: Moment }

// A skipped position stays on its ladder, and a retired one doesn't.
pub type Standing = in_use | skipped | retired

// One rung of a clause's ladder, on which the lowest `rank` is the company's favorite. `wordings`
// has all that it has ever said, oldest first.
pub data Position {
  clause_id: Text,
  rank: Int,
  wordings: List<Wording>,
  standing: Standing = :in_use,
} where wordings.size > 0

pub data PositionIndexes { clause: store.Index<Text> }

pub PositionIndexes is store.Indexes<Text, Position> {
  fn add_keys(edit self, _id: Text, position: Position) { @clause.add(position.clause_id) }
}

pub type DealName = Text
  where not it.is_blank() and it.char_count() <= 120, "Name the deal, in up to 120 characters."

pub type DealNote = Text where it.char_count() <= 2_000, "Keep the note to 2,000 characters."

// All that a lawyer types about a deal. It's kept apart from the Deal, which the funnels count.
// `terms` has what was agreed in each clause that ended off the ladder, by the clause's id.
pub data DealLabel { name: DealName, note: DealNote, terms: Map<Text, ContractText> = Map() }

pub data Deal {
  lawyer_id: Text,
  ended_on: time.Date,
  negotiations: List<Negotiation>,
  status: Status = :not_recorded,
}
  where negotiations.size > 0
    and are_distinct(negotiations.map(it => it.clause_id))
    and negotiations.all(it => fits(status, it.ending()))

pub fn Deal.negotiation_of(self, clause_id: Str) -> Negotiation? {
  claim every it in @negotiations { (result == it) == (it.clause_id == clause_id) }
  claim if result is some(found) { @negotiations.has(found) }

  @negotiations.first_where(it => it.clause_id == clause_id)
}

pub fn Deal.is_off_ladder(self, clause_id: Str) -> Bool {
  claim result
    == (any it in @negotiations { it.clause_id == clause_id and it.reason == :off_ladder })

  @negotiations.any(it => it.clause_id == clause_id and it.ending() == :off_ladder)
}

pub data DealIndexes { lawyer: store.Index<Text> }

pub DealIndexes is store.Indexes<Text, Deal> {
  fn add_keys(edit self, _id: Text, deal: Deal) { @lawyer.add(deal.lawyer_id) }
}

pub type State {
  // By user id. Show these to others, and not email addresses.
  pub names: store.Table<Text, UserName> = store.Table(),
  // The id of the head who last invited each user, by user id.
  pub inviters: store.Table<Text, Text> = store.Table(),
  pub clauses: store.Table<Text, Clause> = store.Table(),  // by id
  pub positions: store.Table<Text, Position, store.InMemory, PositionIndexes> = store.Table(),
  pub deals: store.Table<Text, Deal, store.InMemory, DealIndexes> = store.Table(),
  pub labels: store.Table<Text, Private<DealLabel>> = store.Table(),  // by deal id
  pub often: Often = 5,
}

pub State is store.Tables

pub const database = saved_state.Database<State>.new()

// Users sign in with an email address that they've shown is theirs. Their session is in a cookie.
pub const store_options: saved_state.Options = saved_state.Options {
  members: members.Options {
    token_transport: :cookie,
    names: :confirmed_emails,
    // So that a head who leaves can be removed by another.
    top_role: Role.head.rank(),
  },
}

pub State is saved_state.Stored {
  keeps_members = true
  keeps_jobs = true
  staff_role = Role.head.rank()  // The lowest rank for an export that takes `Staff`.

  // These are proved for every mutation. They also run after each, and nothing is saved if one is
  // broken.
  fn rules(before: State, after: State, edit tx: saved_state.Tx) {
    State { names, inviters, clauses, positions, deals, labels, often } = after
    is_head = roles.is_head(tx.role)

    only_own_name = names.all_changes(before.names, (member_id, _, _) => member_id == tx.user_id)
    kept_names =
      tx.keeps_rule("only the head can set someone else's name", only_own_name or is_head)
    proved require kept_names

    // A name is all that tells the head who reported a deal.
    names_differ = names.all_changes(before.names, (user_id, _, new_name) => {
      not after.is_name_taken(new_name else return true, user_id)
    })

    kept_apart = tx.keeps_rule("nobody is given a name that someone else has", names_differ)
    proved require kept_apart

    are_same_inviters = inviters.all_changes(before.inviters, (_, _, _) => false)
    kept_inviters =
      tx.keeps_rule("only the head changes who sent an invitation", are_same_inviters or is_head)
    proved require kept_inviters

    is_same_playbook = clauses.all_changes(before.clauses, (_, _, _) => false)
      and positions.all_changes(before.positions, (_, _, _) => false)
      and often == before.often
    kept_playbook = tx.keeps_rule("only the head changes the playbook", is_same_playbook or is_head)
    proved require kept_playbook

    wordings_stay = positions.all_changes(before.positions, (_, old_position, new_position) => {
      earlier = old_position else return true
      new_position is some(position) and position.keeps_wordings_of(earlier)
    })

    kept_wordings = tx.keeps_rule("no wording is ever changed or removed", wordings_stay)
    proved require kept_wordings

    only_own_reports = deals.all_changes(before.deals, (_, old_deal, new_deal) => {
      may_change_report(tx.user_id, is_head, old_deal?.lawyer_id, new_deal?.lawyer_id)
    })

    only_own_labels = labels.all_changes(before.labels, (_, old_label, new_label) => {
      may_change_report(tx.user_id, is_head, old_label?.owner, new_label?.owner)
    })

    kept_reports = tx.keeps_rule(
      "only its lawyer writes a report, and only they or the head delete it",
      only_own_reports and only_own_labels,
    )
    proved require kept_reports

    have_ended =
      deals.all_new_values(before.deals, deal => deal.ended_on, day => has_begun(day, tx.now))
    kept_dates = tx.keeps_rule("nobody reports a deal that hasn't ended yet", have_ended)
    proved require kept_dates

    are_recorded = deals.all_changes(before.deals, (_, old_deal, new_deal) => {
      new_deal?.status != :not_recorded or old_deal?.status == :not_recorded
    })

    kept_statuses =
      tx.keeps_rule("a new report says signed or lost, and none goes back", are_recorded)
    proved require kept_statuses
  }

  // These are proved and run in the same way, and a new release tests them on the rows that it
  // finds.
  fn invariants(before: State, after: State, edit checks: saved_state.Checks) {
    State { clauses, deals, labels, .. } = after

    offers_exist = deals.all_changes(before.deals, (_, _, new_deal) => {
      deal = new_deal else return true
      deal.negotiations.all(it => after.has_wordings(it.clause_id, it.offers))
    })

    kept_offers =
      checks.keeps_rule("a report names only wordings that its clause has had", offers_exist)
    proved require kept_offers

    // Without its clause, an old report couldn't be opened.
    clauses_exist = clauses.all_changes(
      before.clauses,
      (_, _, new_clause) => new_clause is not none,
    )
      and deals.all_changes(before.deals, (_, _, new_deal) => {
        deal = new_deal else return true
        deal.negotiations.all(it => clauses.has(it.clause_id))
      })

    kept_clauses =
      checks.keeps_rule("a report's clauses exist, and no clause is ever removed", clauses_exist)
    proved require kept_clauses

    are_labeled = deals.all_changes(before.deals, (id, _, _) => after.label_matches(id))
      and labels.all_changes(before.labels, (id, _, _) => after.label_matches(id))
    kept_labels =
      checks.keeps_rule("a deal's name belongs to its lawyer, and goes when it does", are_labeled)
    proved require kept_labels

    // The first line is only a step toward the second.
    proved require if checks.have_passed() { offers_exist and clauses_exist and are_labeled }
    proved require if before.is_valid() and checks.have_passed() { after.is_valid() }
  }
}

// The rules above look at the rows that a change touches. This is about all of the rows, and is
// proved of a start and of every change, so a claim that supposes it covers every real call.
pub spec fn State.is_valid(self) -> Bool {
  opaque
  are_labeled = every id: Text { @deals.row(id)?.lawyer_id == @labels.row(id)?.owner }
  offers_exist = every id: Text {
    if @deals.row(id) is some(deal) {
      every it in deal.negotiations {
        @clauses.row(it.clause_id) is not none and @has_wordings(it.clause_id, it.offers)
      }
    }
  }

  are_labeled and offers_exist
}

pub proof fn new_state_is_valid() { claim State {}.is_valid() }

// Whether anyone but this user has a name that reads like `name`.
pub fn State.is_name_taken(self, name: Str, user_id: Str) -> Bool {
  claim result == (any id: Text {
    id != user_id and @names.row(id) is some(other) and key_of(other) == key_of(name)
  })

  key = key_of(name)
  @names.all().to_list().any(((id, other)) => id != user_id and key_of(other) == key)
}

fn Position.keeps_wordings_of(self, earlier: Position) -> Bool {
  count = earlier.wordings.size
  @clause_id == earlier.clause_id
    and count <= @wordings.size
    and @wordings[..count] == earlier.wordings
}

// A lawyer's id is none before their report is added, and after it's deleted.
fn may_change_report(user_id: Str, is_head: Bool, old_lawyer: Text?, new_lawyer: Text?) -> Bool {
  if new_lawyer is none { return is_head or old_lawyer == user_id }
  new_lawyer == user_id and (old_lawyer is none or old_lawyer == user_id)
}

// The server doesn't know a lawyer's time zone, and the earliest is 14 hours ahead of UTC.
pub fn has_begun(day: time.Date, now: Moment) -> Bool {
  // Today can always be reported, and the day after tomorrow never can.
  claim if day <= time.date(now) { result }
  claim if day > time.date(now + 24h) { not result }

  day <= time.date(now + 14h)
}

pub fn State.has_wordings(self, clause_id: Str, offers: [Offer]) -> Bool {
  claim result == (every offer in offers { @has_wording(clause_id, offer) })

  offers.all(offer => @has_wording(clause_id, offer))
}

fn State.has_wording(self, clause_id: Str, offer: Offer) -> Bool {
  // The rule and the mutations both call this, so only this claim would notice a mistake in it.
  claim result
    == (@positions.row(offer.position_id) is some(row)
      and row.clause_id == clause_id
      and 0 <= offer.version - 1 < row.wordings.size)

  position = @positions.get(offer.position_id) else return false
  position.clause_id == clause_id and 1 <= offer.version <= position.wordings.size
}

fn State.label_matches(self, deal_id: Str) -> Bool {
  @deals.get(deal_id)?.lawyer_id == @labels.get(deal_id)?.owner
}
