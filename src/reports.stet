// Reporting a deal, and correcting or deleting a report.
part reports/form, reports/checks, reports/meanings

import calls { Edit, Seen }
import time
import server/backend { Tx, User }
import server/private_rows { Private }
import ../share/end_dates { not_ended_yet }
import ../share/endings { Ending, Reason, Status, fits }
import ../share/terms_limit { check_total_terms }
import ./access
import ../share/names
import ./deals
import ./negotiations { Negotiation, Offer, are_distinct, is_among }
import ./state { ContractText, Deal, DealLabel, DealName, DealNote, State }

export mutation add(user: User, edit db: State, edit tx: Tx, report: Report) -> Text {
  // A report is saved just if it makes sense, and its lawyer hasn't already sent it.
  claim if (old db).is_valid() {
    succeeds
      == (report.makes_sense(old db, old tx.now, none)
        and not report.repeats(old db, user.id, none))
  }

  // It adds just the deal that was sent, and replaces none.
  claim if succeeds {
    is_saved(db, result, user.id, report)
      and has_no_other_terms(db, result)
      and (old db).deals.row(result) is none
      and differs_only_in_deal(db, old db, result)
  }

  // A correction sends the saved terms and the new ones, and both have to fit in one request.
  claim if succeeds {
    saved_label(db, result) is some(it) and characters_saved(it.terms) <= 100_000
  }

  id = tx.new_id()
  deal = checked_deal(db, user, tx.now, id, report)
  db.deals.insert(id, deal)
  db.labels.insert(id, Private(user.id, label_of(report, deal)))
  id
}

export query to_correct(user: User, db: State, id: Text) -> Report {
  // A lawyer can begin a correction of just their own reports, each as it was saved.
  claim if db.is_valid() { succeeds == (db.deals.row(id)?.lawyer_id == user.id) }
  claim if succeeds { is_saved(db, id, user.id, result) }

  Report(access.deal(db, user, id, :correct), access.label(db, user, id, :correct))
}

export mutation correct(
  user: User,
  edit db: State,
  edit tx: Tx,
  id: Text,
  change: Edit<Report>,
) -> Report {
  // Unless its form is out of date, a correction is saved on the same terms as a new report.
  claim if (old db).is_valid()
      and to_correct(user, old db, id) returns saved
      and change.over(saved) returns wanted {
    succeeds
      == (wanted.makes_sense(old db, old tx.now, (old db).deals.row(id))
        and not wanted.repeats(old db, user.id, id))
  }

  // The deal becomes just what the lawyer made of it, and no other deal changes.
  claim if succeeds {
    is_saved(db, id, user.id, change.over(to_correct(user, old db, id)))
      and is_saved(db, id, user.id, result)
      and has_no_other_terms(db, id)
      and differs_only_in_deal(db, old db, id)
  }

  claim if succeeds {
    saved_label(db, id) is some(it) and characters_saved(it.terms) <= 100_000
  }

  report = change.over(to_correct(user, db, id))
  deal = checked_deal(db, user, tx.now, id, report)
  label = label_of(report, deal)
  db.deals.put(id, deal)
  db.labels.put(id, Private(user.id, label))
  Report(deal, label)
}

export mutation delete(user: User, edit db: State, id: Text, seen: Seen<Report>) {
  // Its lawyer and the head can delete it, unless it has changed since they looked.
  claim if (old db).is_valid()
      and deals.one(user, old db, id) returns opened
      and opened.report == seen.value {
    succeeds
  }

  // The deal goes with its name, and no other deal does.
  claim if succeeds {
    db.deals.row(id) is none and db.labels.row(id) is none and differs_only_in_deal(db, old db, id)
  }

  seen.check_unchanged(
    Report(access.deal(db, user, id, :delete), access.label(db, user, id, :delete))
  )
  db.deals.remove(id)
  db.labels.remove(id)
}
