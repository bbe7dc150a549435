// The parts of a report's form that ask how the deal ended, and how a clause did if no offer was
// accepted.
import editing { Draft }
import icons { Icon }
import ../../share/endings { Reason, Status, ending_of, fits }
import ../../src/reports { ClauseReport, Report }
import ./ending_parts { ending_label, status_label }
import ./report_draft

pub view StatusChoice(edit status: Draft<Status>, may_stay_unrecorded: Bool) {
  <fieldset name="status" class="deal-status">
    <legend>"Was the deal signed or lost?"</legend>
    <div class="row">
      for choice in Status.all if choice != :not_recorded or may_stay_unrecorded {
        <label>
          <input type="radio" value={choice.name} checked={edit @status}/>
          {status_label(choice)}
        </label>
      }
    </div>
  </fieldset>
}

// No reason is the choice that there was before deals were signed or lost.
const reasons: List<Reason?> = [:off_ladder, :broke_deal, :left_open, none]

fn label_of(reason: Reason?) -> Str {
  if reason is none { "None was accepted" } else { ending_label(ending_of(false, reason)) }
}

table meaning(reason: Reason) -> Str {
  :off_ladder => "We agreed to something else."
  :broke_deal => "It was lost over this clause."
  :left_open  => "It was lost before our last offer was answered."
}

// Offers the endings that fit `status`. One that no longer does stays in the draft, so it's back if
// the status is, and until then the server refuses it.
pub view OtherEndings(edit report: Draft<Report>, clause: ClauseReport, name: Str, status: Status) {
  live row = report_draft.reason_row(@report, clause.clause_id)
  live given = report_draft.reason_of(@report, clause.clause_id)
  live is_unaccepted = clause.outcome == :none_accepted

  for reason in reasons if fits(status, ending_of(false, reason)) key label_of(reason) {
    <label class="other-ending">
      <input
        type="radio"
        checked={@is_unaccepted and @given == reason}
        aria-label="{label_of(reason)} for {name}"
        on.change={report_draft.choose_reason(edit @report, clause.clause_id, reason)}
      />
      <span>
        <b>{label_of(reason)}</b>
        if reason is some(it) { <small class="muted">{meaning(it)}</small> }
      </span>
    </label>
    if @is_unaccepted and @given == reason and reason == :off_ladder and @row is some(i) {
      <TermsField terms={edit @report.reasons[i].terms} name={name}/>
    }
  }
  <div role="status">
    if @is_unaccepted and not fits(status, ending_of(false, @given)) {
      <small class="warning misfit">
        "“{label_of(@given)}” no longer fits. Say again how this clause ended."
      </small>
    }
  </div>
}

view TermsField(edit terms: Draft<Text>, name: Str) {
  <label>
    "Terms that we agreed"
    <textarea
      class="contract-text"
      aria-label="Terms that we agreed for {name}"
      value={edit @terms}
    ></textarea>
  </label>
  <small class="muted with-icon">
    <Icon name={icons.lock}/>
    "Only you and the head of the team see these terms. Colleagues see just “Off the ladder”."
  </small>
}
