// The steps that are often offered and never accepted, and what the team might do about each.
import editing { Draft }
import icons { Icon }
import widgets/dialog
import ../../src/funnels { Funnel, Overview, Step }
import ../../src/periods { Period }
import ../../src/tallies { Often }
import ./layout { Field, FormButtons }
import ./position_parts { StandingButton }

// A step that's already being skipped needs no more attention.
fn needs_attention(step: Step) -> Bool {
  step.tally.is_flagged and step.position.standing == :in_use
}

pub view FlaggedSteps(overview: Overview, period: Period, is_head: Bool) {
  live rest = if period == :all_time {
    " and never accepted"
  } else {
    " in this period, and never accepted in it or before it"
  }

  var is_changing = false

  <section>
    <header>
      <hgroup>
        <h2>"Steps that only add a round"</h2>
        <p>"Offered in at least {overview.often.with_noun("deal", "deals")}{@rest}."</p>
      </hgroup>
      if is_head {
        <button class="ghost" on.click={@is_changing = true}>"Change the threshold"</button>
      }
    </header>
    if overview.funnels.any(funnel => funnel.steps.any(needs_attention)) {
      <ul class="flags">
        for funnel in overview.funnels {
          for i, step in funnel.steps if needs_attention(step) key step.position.id {
            what_next = advice(funnel.steps[i + 1..], overview.flagged_in_all_time)
            <Flag funnel={funnel} step={step} advice={what_next} is_head={is_head}/>
          }
        }
      </ul>
    } else {
      <p class="status success">"No step that's in use is flagged."</p>
    }
  </section>
  if @is_changing {
    <ThresholdDialog often={overview.often} on.close={@is_changing = false}/>
  }
}

view Flag(funnel: Funnel, step: Step, advice: Str, is_head: Bool) {
  <li>
    <Icon name={icons.flag}/>
    <div>
      <h3>"{funnel.details.name}: {step.position.current.words.title}"</h3>
      <p>
        "It took a round in {step.tally.answered.with_noun("deal", "deals")}, and closed none. {advice}"
      </p>
    </div>
    if is_head { <StandingButton position={step.position} to={:skipped}/> }
  </li>
}

// A short period may have too few offers of a later step to flag it, so this goes by all time.
fn advice(later_steps: [Step], flagged_in_all_time: [Text]) -> Text {
  next = later_steps.first_where(
    it => it.position.standing == :in_use and not flagged_in_all_time.has(it.position.id)
  ) else return "There's no better step after it, so it may need new words."
  "The team might go straight to “{next.position.current.words.title}”."
}

view ThresholdDialog(often: Often, on.close) {
  var draft = Draft.of(often)

  <dialog.Dialog aria-label="Threshold" on.close={on.close()}>
    <form
      edits={edit @draft}
      key={1}
      on.submit={
        await Server.funnels.set_often(form)
        on.close()
      }
    >
      <h2>"How often is often?"</h2>
      <p>
        "A step that's never been accepted is flagged once this many deals have offered it. An offer that went unanswered doesn't count."
      </p>
      <Field label="Number of deals" type="number" value={edit @draft} required/>
      <FormButtons save="Save" on.cancel={on.close()}/>
    </form>
  </dialog.Dialog>
}
