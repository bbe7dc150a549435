// The first screen, which has a funnel for every clause that's in use.
import icons { Icon }
import ../../src/account
import ../../src/funnels { Funnel }
import ../../src/periods { Period }
import ./bend_or_lose { BendOrLose }
import ./ending_parts { EndingTotals }
import ./figures { Figures, PeriodSelect }
import ./flagged_steps { FlaggedSteps }
import ./funnel_chart { FunnelChart, Legend }
import ./layout { ReportLink, Shell }

view OverviewScreen(edit period: Period = :all_time) at "/" in Shell {
  live me = await Server.account.me()
  live overview = await Server.funnels.overview(@period)

  <title>"Funnels"</title>
  <header>
    <hgroup>
      <h1>"Where our deals close"</h1>
      <p>"Each step's rate counts only the deals in which it was offered and answered."</p>
    </hgroup>
    if not @overview.funnels.is_empty() {
      <PeriodSelect period={edit @period}/>
      <ReportLink/>
    }
  </header>
  if @overview.funnels.is_empty() {
    <NoClauses is_head={@me.is_head}/>
  } else {
    <Figures
      deal_count={@overview.deal_count}
      summary={@overview.summary}
      statuses={@overview.statuses}
    />
    <FlaggedSteps overview={@overview} period={@period} is_head={@me.is_head}/>
    <BendOrLose funnels={@overview.funnels} period={@period}/>
    <section>
      <header><h2>"Funnels"</h2><Legend/></header>
      <div class="funnel-cards">
        for funnel in @overview.funnels { <FunnelCard funnel={funnel} period={@period}/> }
      </div>
    </section>
  }
}

view NoClauses(is_head: Bool) {
  <div class="empty">
    <h2>"There are no clauses yet"</h2>
    if is_head {
      <p>
        "List a clause and its positions, and its funnel will fill as your lawyers report their deals."
      </p>
      <a class="button primary" href="/playbook">"Write the playbook"</a>
    } else {
      <p>"You can report deals once the head of your team has written the playbook."</p>
    }
  </div>
}

view FunnelCard(funnel: Funnel, period: Period) {
  <article class="card stack">
    <div class="row">
      <h3>
        <a class="quiet with-icon" href="/clauses/{funnel.clause_id}?period={period.name}">
          {funnel.details.name}<Icon name={icons.chevron_right}/>
        </a>
      </h3>
      <small class="muted end">{funnel.summary.negotiated.with_noun("deal", "deals")}</small>
    </div>
    <FunnelChart steps={funnel.steps}/>
    <EndingTotals counts={funnel.endings}/>
  </article>
}
