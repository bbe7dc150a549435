// The part of a report's form that's about one clause: what was offered, and how it ended.
import icons { Icon }
import time
import ../../src/ladders { Position, Wording }
import ../../src/negotiations { Offer }
import ../../src/playbook { Clause }
import ../../src/reports { ClauseReport }
import ./offers_made { OffersMade, toggled }
import ./position_parts { StandingBadge, StepNumber, title_of }

pub view OfferPicker(
  clause: Clause,
  report: ClauseReport,
  ended_on: time.Date?,
  children: view(),
  on.change: ClauseReport,
  on.remove,
) {
  live name = clause.details.name

  <div class="card stack" role="group" aria-label={@name}>
    <div class="row">
      <h2>{@name}</h2>
      <button
        type="button"
        class="ghost small end"
        aria-label="Remove {@name}"
        on.click={on.remove()}
      >
        "Remove"
      </button>
    </div>
    <div class="columns">
      <Choices
        positions={clause.positions}
        offers={report.offers}
        on.toggle={on.change(toggled(report, value))}
      />
      <OffersMade clause={clause} report={report} ended_on={ended_on} on.change={on.change(value)}>
        children()
      </OffersMade>
    </div>
  </div>
}

view Choices(positions: List<Position>, offers: List<Offer>, on.toggle: Offer) {
  <div class="stack choices">
    <h3>"Pick each position that you offered, in order"</h3>
    for position in positions if position.standing != :retired {
      <Choice
        position={position}
        wording={position.current}
        offers={offers}
        on.toggle={on.toggle(value)}
      />
    }
    if positions.any(it => not past_wordings(it).is_empty()) {
      <details>
        <summary>"Earlier wordings and retired positions"</summary>
        for position in positions {
          for wording in past_wordings(position) {
            <Choice
              position={position}
              wording={wording}
              offers={offers}
              on.toggle={on.toggle(value)}
            />
          }
        }
      </details>
    }
  </div>
}

fn past_wordings(position: Position) -> List<Wording> {
  if position.standing == :retired {
    position.earlier + [position.current]
  } else {
    position.earlier
  }
}

view Choice(position: Position, wording: Wording, offers: List<Offer>, on.toggle: Offer) {
  live offer = Offer { position_id: position.id, version: wording.version }

  <button
    type="button"
    class="plain choice"
    aria-label="Offered {title_of(position, wording)}"
    aria-pressed={offers.has(@offer)}
    on.click={on.toggle(@offer)}
  >
    <StepNumber position={position}/>
    <span>
      <strong>{title_of(position, wording)}</strong>
      <small>{wording.words.text}</small>
    </span>
    <StandingBadge position={position}/>
    <Icon name={if offers.has(@offer) { icons.check } else { icons.plus }}/>
  </button>
}
