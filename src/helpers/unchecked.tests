// Saves what an earlier release allowed, and today's mutations refuse.
import server/private_rows { Private }
import server/rules
import server/saved_state
import server/scenarios { kill, main_host, start }
import ../negotiations { Negotiation }
import ../reports { Report }
import ../state { Deal, DealLabel, database }

// Restarts the server with the deal in its store, and returns the deal's id. Each clause has to
// have a reason, in the same order.
pub fn save_unchecked(lawyer_id: Text, report: Report) -> Text {
  deal = Deal {
    lawyer_id,
    ended_on: report.ended_on,
    status: report.status,
    negotiations: List.filled_by(report.clauses.size, i => Negotiation {
      clause_id: report.clauses[i].clause_id,
      offers: report.clauses[i].offers,
      accepted: none,
      reason: report.reasons[i].reason,
    }),
  }

  var label = DealLabel { name: report.name, note: report.note }
  for it in report.reasons {
    if it.reason == :off_ladder { label.terms[it.clause_id] = it.terms }
  }

  kill()
  id = main_host().run_function(() => {
    with saved_state.Store = database.open_in("data", state.store_options) {
      database.change(rules.no_caller(), (db, tx) => {
        saved_state.act_as(edit tx, lawyer_id)
        new_id = tx.new_id()
        db.deals.insert(new_id, deal)
        db.labels.insert(new_id, Private(lawyer_id, label))
        new_id
      })
    }
  })

  start([])
  id
}
