// The pieces that several screens use to show a position.
import calls
import ../../src/ladders { Decision, Position, Wording }
import ../../src/state { Standing }

pub view StepNumber(position: Position) {
  <span class="step-number">
    if position.step is some(step) { "{step}" } else { "–" }
  </span>
}

pub view StandingBadge(position: Position) {
  if position.standing == :skipped { <span class="badge">"Skipped"</span> }
  if position.standing == :retired { <span class="badge">"Retired"</span> }
}

table verb(to: Standing) -> Str {
  :in_use  => "Bring back"
  :skipped => "Skip"
  :retired => "Retire"
}

table effect(to: Standing) -> Str {
  :in_use  => "Have the team offer it again"
  :skipped => "Keep it on the ladder, but tell the team to pass over it"
  :retired => "Take it off the ladder, and keep its history"
}

// The head's button that gives a position another standing.
pub view StandingButton(position: Position, to: Standing) {
  live decision = calls.deciding_on(Decision {
    position_id: position.id,
    version: position.current.version,
    standing: position.standing,
  })

  <button
    class="small"
    aria-label="{verb(to)} {position.current.words.title}"
    data-tip={effect(to)}
    on.click={await Server.ladders.set_standing(@decision.seen, to)}
  >
    {verb(to)}
  </button>
}

// A rewording often keeps its title, so an earlier one is told apart by its version.
pub fn title_of(position: Position, wording: Wording) -> Text {
  if wording == position.current {
    wording.words.title
  } else {
    "{wording.words.title} (version {wording.version})"
  }
}
