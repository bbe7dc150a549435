// One deal's report, in the words that were offered at the time.
import calls
import locale
import router
import widgets/dialog
import widgets/toasts
import ../../src/deals { NegotiatedClause }
import ../../src/reports { Report }
import ../../src/rounds { Round }
import ./duplicate_parts { DuplicateBadge, MatchList }
import ./ending_parts { EndingBadge, status_label }
import ./layout { BackLink, Shell }

view DealScreen(id: Text) at "/deals/{id}" in Shell {
  live deal = await Server.deals.one(id)
  live report = @deal.report

  // A title stays in the browser's history, so it leaves out the deal's name.
  <title>"Deal report"</title>
  <BackLink href="/deals" label="All deals"/>
  <header>
    <hgroup>
      <h1>{@report.name}</h1>
      <p class="row">
        <span class="badge">{status_label(@report.status)}</span>
        if not @deal.matches.is_empty() { <DuplicateBadge/> }
        <span>"Ended {locale.date(@report.ended_on)} · Reported by {@deal.lawyer}"</span>
      </p>
    </hgroup>
    if @deal.may_correct { <a class="button" href="/deals/{id}/correct">"Correct"</a> }
    <DeleteButton id={id} report={@report}/>
  </header>
  if not @report.note.is_blank() { <p class="prose">{@report.note}</p> }
  if not @deal.matches.is_empty() { <MatchList matches={@deal.matches}/> }
  for clause in @deal.clauses {
    <ClauseRounds
      clause={clause}
      terms={@report.reasons.first_where(it => it.clause_id == clause.id)?.terms else ""}
    />
  }
}

view DeleteButton(id: Str, report: Report) {
  live decision = calls.deciding_on(report)

  <button
    on.click={
      detail = "Its offers will no longer count in any funnel."
      if await dialog.confirm(
        "Delete the report on {report.name}?",
        detail: detail,
        accept: "Delete report",
        is_destructive: true,
      ) {
        await Server.reports.delete(id, @decision.seen)
        toasts.show("The report has been deleted.")
        router.replace("/deals")
      }
    }
  >
    "Delete"
  </button>
}

view ClauseRounds(clause: NegotiatedClause, terms: Str) {
  <section>
    <header>
      <h2><a class="quiet" href="/clauses/{clause.id}">{clause.name}</a></h2>
      if clause.ending == :not_recorded { <span class="badge">"None accepted"</span> }
      <EndingBadge ending={clause.ending}/>
    </header>
    <ol class="rounds">
      for i, round in clause.rounds key i { <RoundRow number={i + 1} round={round}/> }
    </ol>
    if clause.ending == :off_ladder {
      <div class="agreed-terms">
        <h3>"Terms that we agreed"</h3>
        <p class="contract-text">{terms}</p>
      </div>
    }
  </section>
}

view RoundRow(number: Int, round: Round) {
  <li class.accepted={round.is_accepted}>
    <small class="muted">"Round {number}"</small>
    <div>
      <div class="row">
        <h3>{round.wording.words.title}</h3>
        if round.is_accepted { <span class="badge success">"Accepted"</span> }
        if round.is_reworded { <span class="badge">"Earlier wording"</span> }
      </div>
      <p class="contract-text">{round.wording.words.text}</p>
    </div>
  </li>
}
