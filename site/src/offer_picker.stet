// The part of a report's form that's about one clause: what was offered, and what was accepted.
import icons { Icon }
import locale
import time
import extra/sortable { Sortable }
import ../../src/ladders { Position, Wording }
import ../../src/negotiations { Offer }
import ../../src/playbook { Clause }
import ../../src/reports { ClauseReport }
import ./position_parts { StandingBadge, StepNumber }

pub view OfferPicker(
  clause: Clause,
  report: ClauseReport,
  ended_on: time.Date?,
  on.change: ClauseReport,
  on.remove,
) {
  live name = clause.details.name

  <div class="card stack" role="group" aria-label={@name}>
    <div class="row">
      <h2>{@name}</h2>
      <button
        type="button"
        class="ghost small end"
        aria-label="Remove {@name}"
        on.click={on.remove()}
      >
        "Remove"
      </button>
    </div>
    <div class="columns">
      <Choices
        positions={clause.positions}
        offers={report.offers}
        on.offer={on.change(ClauseReport { ..report, offers: report.offers + [value] })}
      />
      <OffersMade clause={clause} report={report} ended_on={ended_on} on.change={on.change(value)}/>
    </div>
  </div>
}

view Choices(positions: List<Position>, offers: List<Offer>, on.offer: Offer) {
  <div class="stack choices">
    <h3>"Pick each position that you offered, in order"</h3>
    for position in positions if position.standing != :retired {
      <Choice
        position={position}
        wording={position.current}
        offers={offers}
        on.offer={on.offer(value)}
      />
    }
    if positions.any(it => not past_wordings(it).is_empty()) {
      <details>
        <summary>"Earlier wordings and retired positions"</summary>
        for position in positions {
          for wording in past_wordings(position) {
            <Choice
              position={position}
              wording={wording}
              offers={offers}
              on.offer={on.offer(value)}
            />
          }
        }
      </details>
    }
  </div>
}

fn past_wordings(position: Position) -> List<Wording> {
  if position.standing == :retired {
    position.earlier + [position.current]
  } else {
    position.earlier
  }
}

view Choice(position: Position, wording: Wording, offers: List<Offer>, on.offer: Offer) {
  live offer = Offer { position_id: position.id, version: wording.version }

  <button
    type="button"
    class="plain choice"
    aria-label="Offered {title_of(position, wording)}"
    disabled={offers.has(@offer)}
    on.click={on.offer(@offer)}
  >
    <StepNumber position={position}/>
    <span>
      <strong>{title_of(position, wording)}</strong>
      <small>{wording.words.text}</small>
    </span>
    <StandingBadge position={position}/>
    <Icon name={if offers.has(@offer) { icons.check } else { icons.plus }}/>
  </button>
}

// A rewording often keeps its title, so an earlier one is told apart by its version.
fn title_of(position: Position, wording: Wording) -> Text {
  if wording == position.current {
    wording.words.title
  } else {
    "{wording.words.title} (version {wording.version})"
  }
}

view OffersMade(
  clause: Clause,
  report: ClauseReport,
  ended_on: time.Date?,
  on.change: ClauseReport,
) {
  live made = report.offers.filter_map(offer => describe(clause, offer, ended_on))

  fn take_back(offer: Offer) {
    outcome = if report.outcome == :accepted(offer) {
      reports.Outcome.undecided
    } else {
      report.outcome
    }

    on.change(ClauseReport { ..report, offers: report.offers.filter(it => it != offer), outcome })
  }

  fn reorder(move: sortable.Move<Offer>) {
    var offers = report.offers
    move.apply(edit offers, offer => offer)
    on.change(ClauseReport { ..report, offers })
  }

  <div class="stack offers-made">
    <h3>"Then say which was accepted"</h3>
    if @made.is_empty() {
      <p class="empty">"Your offers will be listed here."</p>
    } else {
      <Sortable
        label="Offers"
        items={@made}
        id={it => it.offer}
        name={it => it.title}
        by_handle_only={true}
        on.move={reorder(value)}
      >
        view row(made_offer) {
          <label>
            <input
              type="radio"
              checked={report.outcome == :accepted(made_offer.offer)}
              aria-label="{made_offer.title} was accepted"
              on.change={on.change(ClauseReport { ..report, outcome: :accepted(made_offer.offer) })}
            />
            <OfferText made={made_offer} round={(report.offers.find(made_offer.offer) else 0) + 1}/>
          </label>
          <button
            type="button"
            class="ghost icon small"
            aria-label="Take back {made_offer.title}"
            on.click={take_back(made_offer.offer)}
          >
            <Icon name={icons.x}/>
          </button>
        }
      </Sortable>
      <label class="none-accepted">
        <input
          type="radio"
          checked={report.outcome is :none_accepted}
          aria-label="None was accepted for {clause.details.name}"
          on.change={on.change(ClauseReport { ..report, outcome: :none_accepted })}
        />
        "None was accepted"
      </label>
    }
  </div>
}

// `is_too_new` says that the position was only given this wording after the deal had ended.
data MadeOffer { offer: Offer, title: Text, is_too_new: Bool }

fn describe(clause: Clause, offer: Offer, ended_on: time.Date?) -> MadeOffer? {
  position = try clause.positions.first_where(it => it.id == offer.position_id)
  wording = position.earlier.first_where(it => it.version == offer.version) else position.current

  // A first wording may well be older than the playbook that it was typed into.
  is_too_new = wording.version > 1
    and ended_on is some(day)
    and locale.local_date(wording.written_at) is some(written_on)
    and day < written_on
  MadeOffer { offer, title: title_of(position, wording), is_too_new }
}

view OfferText(made: MadeOffer, round: Int) {
  <span>
    <small class="muted">"Round {round}"</small>
    <strong>{made.title}</strong>
    if made.is_too_new {
      <small class="warning">
        "This was reworded after the deal ended. Did you offer an earlier wording?"
      </small>
    }
  </span>
}
