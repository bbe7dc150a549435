// The terms that were agreed off a clause's ladder, which are as private as a deal's name.
import fields
import time
import server/backend { Now, User }
import ./access
import ./account
import ./periods { Period }
import ./state { ContractText, Deal, State }

pub data AgreedTerms {
  key deal_id: Text,
  deal_name: Text,
  lawyer: Text,
  ended_on: time.Date,
  text: ContractText,
}

pub AgreedTerms is fields.Fields

export query list(
  user: User,
  db: State,
  now: Now,
  clause_id: Text,
  period: Period,
) -> List<AgreedTerms> {
  // It has just the period's deals that the user may open, and in which the clause ended off the
  // ladder.
  claim if db.is_valid() {
    succeeds and every id: Text {
      result.any(it => it.deal_id == id)
        == (access.is_open_to(db, id, user)
          and db.deals.row(id) is some(deal)
          and period.includes(deal.ended_on, now)
          and deal.is_off_ladder(clause_id))
    }
  }

  // Each comes with its own terms for that clause.
  claim if db.is_valid() and succeeds {
    every it in result { it.is_saved_in(db, clause_id) }
  }

  deals = access.deals(db, user)
    .filter(row => period.includes(row.1.ended_on, now) and row.1.is_off_ladder(clause_id))
  deals.map(((id, deal)) => agreed_terms(db, user, id, deal, clause_id))
}

fn agreed_terms(db: State, user: User, id: Str, deal: Deal, clause_id: Str) -> AgreedTerms {
  claim if db.is_valid() and db.deals.row(id) == deal and access.is_open_to(db, id, user) {
    succeeds and result.deal_id == id and result.is_saved_in(db, clause_id)
  }

  label = access.label(db, user, id, :open)
  AgreedTerms {
    deal_id: id,
    deal_name: label.name,
    lawyer: account.name_of(db, deal.lawyer_id),
    ended_on: deal.ended_on,
    text: label.terms[clause_id],
  }
}

spec fn AgreedTerms.is_saved_in(self, db: State, clause_id: Str) -> Bool {
  access.saved_terms(db, @deal_id, clause_id) == @text
    and access.saved_name(db, @deal_id) == @deal_name
    and access.reporter_name(db, @deal_id) == @lawyer
    and db.deals.row(@deal_id)?.ended_on == @ended_on
}
