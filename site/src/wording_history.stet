// Every wording that a clause's reworded or retired positions have had, each with its own tally.
import locale
import extra/diff_view
import extra/prose_diff
import ../../src/funnels { Step }
import ../../src/ladders { Wording }
import ../../src/tallies { Tally }
import ./funnel_chart { Rate }
import ./position_parts { StandingBadge, StepNumber }

pub view WordingHistory(steps: List<Step>) {
  live changed =
    steps.filter(step => not step.earlier.is_empty() or step.position.standing == :retired)

  if @changed.is_empty() {
    <p class="empty">"No position has been reworded or retired."</p>
  }
  for step in @changed key step.position.id { <PositionHistory step={step}/> }
}

view PositionHistory(step: Step) {
  live wordings = step.position.earlier + [step.position.current]
  live counts = step.earlier + [step.tally]

  <article class="card stack">
    <div class="row">
      <StepNumber position={step.position}/>
      <h2>{step.position.current.words.title}</h2>
      <StandingBadge position={step.position}/>
    </div>
    for i, wording in @wordings {
      <Version wording={wording} previous={@wordings[..i].last()} tally={@counts[i]}/>
    }
  </article>
}

view Version(wording: Wording, previous: Wording?, tally: Tally) {
  <div class="version">
    <div>
      <h3>"Version {wording.version}: {wording.words.title}"</h3>
      <small class="muted">"Written on {locale.moment_date(wording.written_at)}"</small>
      if previous is some(earlier) and earlier.words.text != wording.words.text {
        <diff_view.Prose
          class="contract-text"
          before={prose_diff.from_text(earlier.words.text)}
          after={prose_diff.from_text(wording.words.text)}
          whole_text={true}
        />
      } else {
        <p class="contract-text">{wording.words.text}</p>
      }
    </div>
    <Rate tally={tally}/>
  </div>
}
