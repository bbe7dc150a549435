// One clause in full: its funnel with each step's words, and what lies behind the numbers.
import icons { Icon }
import locale
import widgets/tabs
import widgets/toasts
import ../../src/account
import ../../src/funnels { Funnel, Step }
import ../../src/periods { Period }
import ../../src/trails
import ./ending_parts { EndingTotals }
import ./figures { Figures, PeriodSelect }
import ./funnel_chart { FunnelChart, Legend }
import ./layout { BackLink, Shell }
import ./terms_table { TermsTable }
import ./trail_table { TrailTable }
import ./wording_history { WordingHistory }

table Tab | label: Str {
  funnel  | "Funnel"
  deals   | "Deal by deal"
  terms   | "Terms"
  history | "Wording history"
}

view ClauseScreen(
  id: Text,
  edit period: Period = :all_time,
  edit tab: Tab = :funnel,
) at "/clauses/{id}" in Shell {
  live me = await Server.account.me()
  live funnel = await Server.funnels.one(id, @period)
  live listed = await Server.trails.list(id, @period)

  <title>{@funnel.details.name}</title>
  <BackLink href="/?period={@period.name}" label="All funnels"/>
  <header>
    <hgroup>
      <h1>{@funnel.details.name}</h1>
      <p class="prose">{@funnel.details.guidance}</p>
    </hgroup>
    <PeriodSelect period={edit @period}/>
    if @me.is_head {
      <a class="button" href="/playbook/{id}">"Edit the ladder"</a>
    }
  </header>
  if @funnel.is_archived { <p class="alert">"This clause is archived."</p> }
  <Figures deal_count={@funnel.summary.negotiated} summary={@funnel.summary}/>
  <tabs.Tabs
    id="clause"
    aria-label="About this clause"
    items={Tab.all}
    selected={@tab}
    on.select={@tab = value}
  >
    view label(item) { {item.label} }
  </tabs.Tabs>
  <tabs.Panel id="clause" class="stack">
    match @tab {
      :funnel => <FullFunnel funnel={@funnel}/>
      :deals => <TrailTable trails={@listed}/>
      :terms => <TermsTable clause_id={id} period={@period} is_head={@me.is_head}/>
      :history => <WordingHistory steps={@funnel.steps + @funnel.retired}/>
    }
  </tabs.Panel>
}

view FullFunnel(funnel: Funnel) {
  <div class="card stack full-funnel">
    <FunnelChart steps={funnel.steps}>
      view details(step) {
        <StepDetails step={step} step_count={funnel.steps.size}/>
      }
    </FunnelChart>
    <EndingTotals counts={funnel.endings}/>
  </div>
  <Legend/>
}

view StepDetails(step: Step, step_count: Int) {
  live wording = step.position.current

  <p class="contract-text">{@wording.words.text}</p>
  <div class="row">
    <button
      class="small"
      aria-label="Copy {@wording.words.title}"
      on.click={copy_wording(@wording.words.text)}
    >
      <Icon name={icons.clipboard}/>"Copy"
    </button>
    if step.position.step == 1 {
      <small class="muted">"Our favorite."</small>
    } else if step.position.step == step_count {
      <small class="muted">"Our last resort."</small>
    }
    if @wording.version > 1 {
      <small class="muted">
        "Counted afresh since it was reworded on {locale.moment_date(@wording.written_at)}."
      </small>
    }
  </div>
}

action copy_wording(text: Text) {
  skip if running

  if await Clipboard.write(text) {
    toasts.show("The wording has been copied.")
  } else {
    toasts.show("Your browser didn't allow that. Select the wording to copy it.", kind: :warning)
  }
}
