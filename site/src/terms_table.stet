// The terms that were agreed off a clause's ladder, as far as the viewer may read them.
import icons { Icon }
import locale
import extra/data_table
import ../../src/periods { Period }
import ../../src/terms { AgreedTerms }
import ./playbook_forms { NewPositionDialog }

// Terms can be long, so they're only fetched while their tab is open.
pub view TermsTable(clause_id: Text, period: Period, is_head: Bool) {
  live listed = Server.terms.list(clause_id, period)
  live columns = [
    data_table.column("deal_name", "Deal", cell_class: "wrap", also_shows: ["lawyer"]),
    data_table.column("ended_on", "Ended", searchable: false),
    data_table.column("text", "Terms", sortable: false, cell_class: "wrap"),
  ]
  live table = data_table.table(@listed, it => it.deal_id, @columns, default_sort: "-ended_on")

  // It's a copy, so the head's form stays open if the deal is corrected or deleted meanwhile.
  var adding: AgreedTerms? = none

  <small class="muted with-icon">
    <Icon name={icons.lock}/>
    if is_head {
      "What we agreed off the ladder. A deal's terms are seen only by you and its lawyer."
    } else {
      "What you agreed off the ladder. Only you and the head of the team see these terms."
    }
  </small>
  <data_table.DataTable table={@table} label="Terms off the ladder" empty="No terms to show.">
    view cell(agreed, field) {
      match field {
        "deal_name" => {
          <a href="/deals/{agreed.deal_id}">{agreed.deal_name}</a>
          <small class="muted">" by {agreed.lawyer}"</small>
        }
        "ended_on" => "{locale.date(agreed.ended_on)}"
        "text" => {
          <div class="stack terms">
            <p class="contract-text">{agreed.text}</p>
            if is_head {
              <button
                class="small"
                aria-label="Add to the ladder, from {agreed.deal_name}"
                on.click={@adding = agreed}
              >
                <Icon name={icons.plus}/>"Add to the ladder"
              </button>
            }
          </div>
        }
        else => "{@table.cell_text(agreed, field)}"
      }
    }
  </data_table.DataTable>
  if is_head and @adding is some(agreed) {
    <NewPositionDialog clause_id={clause_id} agreed={agreed} on.close={@adding = none}/>
  }
}
