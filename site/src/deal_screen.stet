// One deal's report, in the words that were offered at the time.
import calls
import locale
import router
import widgets/dialog
import widgets/toasts
import ../../src/deals { NegotiatedClause }
import ../../src/reports { Report }
import ../../src/rounds { Round }
import ./layout { BackLink, Shell }

view DealScreen(id: Text) at "/deals/{id}" in Shell {
  live deal = await Server.deals.one(id)
  live report = @deal.report

  // A title stays in the browser's history, so it leaves out the deal's name.
  <title>"Deal report"</title>
  <BackLink href="/deals" label="All deals"/>
  <header>
    <hgroup>
      <h1>{@report.name}</h1>
      <p>"Ended {locale.date(@report.ended_on)} · Reported by {@deal.lawyer}"</p>
    </hgroup>
    if @deal.may_correct { <a class="button" href="/deals/{id}/correct">"Correct"</a> }
    <DeleteButton id={id} report={@report}/>
  </header>
  if not @report.note.is_blank() { <p class="prose">{@report.note}</p> }
  for clause in @deal.clauses { <ClauseRounds clause={clause}/> }
}

view DeleteButton(id: Str, report: Report) {
  live decision = calls.deciding_on(report)

  <button
    on.click={
      detail = "Its offers will no longer count in any funnel."
      if await dialog.confirm(
        "Delete the report on {report.name}?",
        detail: detail,
        accept: "Delete report",
        is_destructive: true,
      ) {
        await Server.reports.delete(id, @decision.seen)
        toasts.show("The report has been deleted.")
        router.replace("/deals")
      }
    }
  >
    "Delete"
  </button>
}

view ClauseRounds(clause: NegotiatedClause) {
  <section>
    <header>
      <h2><a class="quiet" href="/clauses/{clause.id}">{clause.name}</a></h2>
      if not clause.rounds.any(round => round.is_accepted) {
        <span class="badge">"None accepted"</span>
      }
    </header>
    <ol class="rounds">
      for i, round in clause.rounds key i { <RoundRow number={i + 1} round={round}/> }
    </ol>
  </section>
}

view RoundRow(number: Int, round: Round) {
  <li class.accepted={round.is_accepted}>
    <small class="muted">"Round {number}"</small>
    <div>
      <div class="row">
        <h3>{round.wording.words.title}</h3>
        if round.is_accepted { <span class="badge success">"Accepted"</span> }
        if round.is_reworded { <span class="badge">"Earlier wording"</span> }
      </div>
      <p class="contract-text">{round.wording.words.text}</p>
    </div>
  </li>
}
