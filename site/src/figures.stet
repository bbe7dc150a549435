// The figures above a screen's funnels, and the choice of the period that they cover.
import ../../share/endings { StatusCounts }
import ../../src/periods { Period }
import ../../src/tallies { Summary }

table period_label(period: Period) -> Str {
  :all_time       => "All time"
  :last_12_months => "Last 12 months"
  :last_3_months  => "Last 3 months"
}

pub view PeriodSelect(edit period: Period) {
  <select class="period" aria-label="Period" value={edit @period}>
    for choice in Period.all {
      <option value={choice.name}>{period_label(choice)}</option>
    }
  </select>
}

pub view Figures(deal_count: Int, summary: Summary, statuses: StatusCounts? = none) {
  <dl class="stats">
    <div>
      <dt>"Deals reported"</dt>
      <dd>{deal_count.with_commas()}</dd>
      if statuses is some(counts) and deal_count > 0 {
        <dd class="statuses">{describe(counts)}</dd>
      }
    </div>
    if summary.on_ladder_rate is some(rate) {
      <div>
        <dt>"Closed on our ladder"</dt>
        <dd>"{rate}%"</dd>
        <dd>
          "{summary.on_ladder.with_commas()} of {summary.negotiated.with_noun("negotiation", "negotiations")}"
        </dd>
      </div>
      <div>
        <dt>"Rounds on average"</dt>
        <dd>{(F64(summary.offers) / F64(summary.negotiated)).to_fixed(1)}</dd>
        <dd>"{summary.offers.with_noun("offer", "offers")} in all"</dd>
      </div>
    }
  </dl>
}

fn describe(counts: StatusCounts) -> Text {
  recorded = "{counts.signed.with_commas()} signed, {counts.lost.with_commas()} lost"
  if counts.not_recorded == 0 { return recorded }
  "{recorded}, {counts.not_recorded.with_commas()} not recorded"
}
