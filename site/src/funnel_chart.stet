// The drawing of a funnel. A step's bar is as wide as the number of deals that answered an offer
// of it, and the part that's filled is those that accepted it.
import icons { Icon }
import locale
import ../../src/funnels { Step }
import ../../src/tallies { Tally }
import ./position_parts { StandingBadge, StepNumber }

// `details` is drawn under each step's title.
pub view FunnelChart(steps: List<Step>, details: view(Step)) {
  live widest = max(1, steps.map(step => step.tally.answered).max() else 0)
  live widths = steps.map(step => 100.0 * F64(step.tally.answered) / F64(@widest))

  if steps.is_empty() { <p class="empty">"This clause has no positions yet."</p> }
  <ol class="funnel">
    for i, step in steps key step.position.id {
      <li class.flagged={step.tally.is_flagged} class.skipped={step.position.standing == :skipped}>
        <StepNumber position={step.position}/>
        <div class="step-text">
          <StepTitle step={step}/>
          details(step)
        </div>
        <Stage tally={step.tally} width={@widths[i]} next_width={@widths.get(i + 1)}/>
        <Rate tally={step.tally}/>
      </li>
    }
  </ol>
}

view StepTitle(step: Step) {
  <div class="row">
    <strong>{step.position.current.words.title}</strong>
    <StandingBadge position={step.position}/>
    if not step.earlier.is_empty() { <span class="badge">"Reworded"</span> }
    if step.tally.is_flagged {
      <span class="badge warning"><Icon name={icons.flag}/>"Never accepted"</span>
    }
    if step.tally.cold_since is some(month) {
      <small class="muted last-accepted">
        "Last accepted in {locale.date(month.first_day(), :month_and_year)}"
      </small>
    }
  </div>
}

// A step's bar, and the slope that joins it to the next. Widths are in percent.
view Stage(tally: Tally, width: F64, next_width: F64?) {
  <div class="stage">
    if tally.rate is some(rate) {
      <div class="bar" style.width="{width.round_to(1)}%">
        <div class="fill" style.width="{rate}%"></div>
      </div>
    } else {
      <div class="no-bar"></div>
    }
    if next_width is some(next) {
      (top, bottom) = (width / 2.0, next / 2.0)
      <svg viewBox="-50 0 100 1" preserveAspectRatio="none" aria-hidden="true">
        <polygon points="{-top},0 {top},0 {bottom},1 {-bottom},1"/>
      </svg>
    }
  </div>
}

pub view Rate(tally: Tally) {
  <div class="rate">
    if tally.rate is some(rate) {
      <b>"{rate}%"</b>
      <small>" {tally.accepted} of {tally.answered}"</small>
    } else if tally.unanswered == 0 {
      <small>"Not offered"</small>
    }
    if tally.unanswered > 0 { <small>" {tally.unanswered} unanswered"</small> }
  </div>
}

pub view Legend() {
  <div class="row legend">
    <span><i class="swatch-accepted"></i>"Accepted"</span>
    <span><i></i>"Offered, not accepted"</span>
    <span><i class="swatch-flagged"></i>"Often offered, never accepted"</span>
  </div>
}
