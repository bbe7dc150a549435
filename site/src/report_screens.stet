// The forms in which a lawyer reports a deal, and corrects a report.
import calls
import drafts
import editing { Draft }
import icons { Icon }
import locale
import router
import time
import widgets/combobox { Combobox }
import widgets/dialog
import widgets/toasts
import ../../share/end_dates { not_ended_yet }
import ../../share/endings { Status }
import ../../share/names { is_found_by }
import ../../share/namesakes { OwnDeal, latest_namesake }
import ../../src/deals
import ../../src/playbook { Clause }
import ../../src/reports { Report }
import ./ending_choices { OtherEndings, StatusChoice }
import ./layout { Field, FormButtons, Shell }
import ./offer_picker { OfferPicker }
import ./report_draft

view NewReportScreen() at "/report" in Shell {
  live clauses = await Server.playbook.clauses()
  live own = await Server.deals.own()
  var today = locale.local_date(Clock.now())
  var draft =
    Draft<Report>.blank().preset((edit new) => if @today is some(day) { new.ended_on.set(day) })

  <title>"Report a deal"</title>
  <h1>"Report a deal"</h1>
  <form
    class="report"
    edits={edit @draft}
    key={1}
    on.submit={
      check_has_ended(@draft.ended_on.value())
      report_draft.prepare_to_send(edit @draft)
      id = await Server.reports.add(form)
      form.reset()
      toasts.show("Thank you. The funnels now count this deal.", kind: :success)
      router.push("/deals/{id}")
    }
  >
    <drafts.Autosave name="report"/>
    <ReportFields report={edit @draft} clauses={@clauses} own={@own}/>
    <footer>
      <button
        type="button"
        on.click={
          if await dialog.confirm(
            "Discard this report?",
            accept: "Discard it",
            is_destructive: true,
          ) {
            form.reset()
            router.push("/deals")
          }
        }
      >
        "Discard"
      </button>
      <button class="primary">"Save report"</button>
    </footer>
  </form>
}

view CorrectReportScreen(id: Text) at "/deals/{id}/correct" in Shell {
  live clauses = await Server.playbook.clauses()
  live own = await Server.deals.own()
  live saved = await Server.reports.to_correct(id)
  var draft = Draft.of(@saved)

  <title>"Correct a report"</title>
  <h1>"Correct a report"</h1>
  <form
    class="report"
    edits={edit @draft}
    key={id}
    on.submit={
      ended_on = @draft.ended_on.value()
      if ended_on != @saved.ended_on { check_has_ended(ended_on) }
      report_draft.prepare_to_send(edit @draft)
      await Server.reports.correct(id, form)
      router.push("/deals/{id}")
    }
  >
    <drafts.Autosave name="correction"/>
    <ReportFields
      report={edit @draft}
      clauses={@clauses}
      own={@own}
      corrected_id={id}
      may_stay_unrecorded={@saved.status == :not_recorded}
    />
    <FormButtons save="Save report" on.cancel={router.push("/deals/{id}")}/>
  </form>
}

// Only the device knows the lawyer's today. If it doesn't either, the server's limit still holds.
fn check_has_ended(ended_on: time.Date?) {
  if ended_on is some(day) and locale.local_date(Clock.now()) is some(today) and day > today {
    fail calls.invalid(not_ended_yet, field: "ended_on")
  }
}

view ReportFields(
  edit report: Draft<Report>,
  clauses: List<Clause>,
  own: List<OwnDeal>,
  corrected_id: Text? = none,
  may_stay_unrecorded: Bool = false,
) {
  live unused = clauses.filter(clause => {
    is_reportable(clause) and not @report.clauses.any(it => it.clause_id.value() == clause.id)
  })

  // Until a new report says signed or lost, it's offered all four endings, as a lost deal is.
  live status = match @report.status.value() {
    some(:signed) => Status.signed
    some(:not_recorded) if may_stay_unrecorded => Status.not_recorded
    else => Status.lost
  }

  <div class="name-and-date">
    <div>
      <Field label="Deal name" value={edit @report.name} required autocomplete="off"/>
      <div role="status">
        if @report.name.value() is some(name)
            and latest_namesake(own, name, corrected_id) is some(deal) {
          <NamesakeWarning deal={deal}/>
        }
      </div>
    </div>
    <Field label="Ended on" type="date" value={edit @report.ended_on} required/>
  </div>
  <label>"Note (optional)" <textarea value={edit @report.note}></textarea></label>
  <small class="muted with-icon">
    <Icon name={icons.lock}/>"Only you and the head of the team see the name and the note."
  </small>
  <StatusChoice status={edit @report.status} may_stay_unrecorded={may_stay_unrecorded}/>
  for i, part in @report.clauses {
    reported = part.value() else continue
    clause = clauses.first_where(it => it.id == reported.clause_id) else continue
    <OfferPicker
      clause={clause}
      report={reported}
      ended_on={@report.ended_on.value()}
      on.change={@report.clauses[i].set(value)}
      on.remove={report_draft.remove_clause(edit @report, clause.id)}
    >
      <OtherEndings
        report={edit @report}
        clause={reported}
        name={clause.details.name}
        status={@status}
      />
    </OfferPicker>
  }
  if not @unused.is_empty() {
    <ClauseChooser clauses={@unused} on.choose={report_draft.add_clause(edit @report, value)}/>
  } else if @report.clauses.is_empty() {
    <p class="empty">
      "There's nothing to report on until the head adds a clause and its positions."
    </p>
  }
}

view NamesakeWarning(deal: OwnDeal) {
  <small class="warning namesake">
    "You have a deal with this name that "
    <a href="/deals/{deal.id}">"ended on {locale.date(deal.ended_on, :long)}"</a>
    ". Save this one only if it's a different deal, such as a renewal."
  </small>
}

fn is_reportable(clause: Clause) -> Bool {
  not clause.is_archived and not clause.positions.is_empty()
}

// `on.choose` is given the clause's id.
view ClauseChooser(clauses: List<Clause>, on.choose: Text) {
  var typed = ""

  // An Enter that picks nothing would otherwise save the report before it's finished.
  <div class="clause-chooser" on.keydown={if event.key == "Enter" { event.prevent_default() }}>
    <label for="add-clause">"Add a clause that you negotiated"</label>
    <Combobox
      id="add-clause"
      placeholder="Search the playbook"
      mode={:auto_highlight}
      text={@typed}
      options={clauses.filter(it => is_found_by(it.details.name, @typed))}
      on.input={@typed = value}
      on.pick={
        @typed = ""
        on.choose(value.id)
      }
    >
      view row(clause) { {clause.details.name} }
    </Combobox>
  </div>
}
