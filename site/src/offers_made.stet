// The offers that a lawyer has picked for one clause, to put in order and mark as accepted.
import icons { Icon }
import locale
import time
import extra/sortable { Sortable }
import ../../src/negotiations { Offer }
import ../../src/playbook { Clause }
import ../../src/reports { ClauseReport }
import ./position_parts { title_of }

// Adds the offer as the latest round, or takes it back if it's already there.
pub fn toggled(take report: ClauseReport, offer: Offer) -> ClauseReport {
  if report.offers.has(offer) {
    report.offers.retain(it => it != offer)
    if report.outcome == :accepted(offer) { report.outcome = :undecided }
  } else {
    report.offers.push(offer)
  }

  report
}

// `children` has the endings in which no offer was accepted.
pub view OffersMade(
  clause: Clause,
  report: ClauseReport,
  ended_on: time.Date?,
  children: view(),
  on.change: ClauseReport,
) {
  live made = report.offers.filter_map(offer => describe(clause, offer, ended_on))

  fn reorder(move: sortable.Move<Offer>) {
    var offers = report.offers
    move.apply(edit offers, offer => offer)
    on.change(ClauseReport { ..report, offers })
  }

  <div class="stack offers-made">
    <h3>"Then say how it ended"</h3>
    if @made.is_empty() {
      <p class="empty">"Your offers will be listed here."</p>
    } else {
      <p><b>"On the ladder"</b><small class="muted">" Pick the offer that was accepted."</small></p>
      <Sortable
        label="Offers"
        items={@made}
        id={it => it.offer}
        name={it => it.title}
        by_handle_only={true}
        on.move={reorder(value)}
      >
        view row(made_offer) {
          <label>
            <input
              type="radio"
              checked={report.outcome == :accepted(made_offer.offer)}
              aria-label="{made_offer.title} was accepted"
              on.change={on.change(ClauseReport { ..report, outcome: :accepted(made_offer.offer) })}
            />
            <OfferText made={made_offer} round={(report.offers.find(made_offer.offer) else 0) + 1}/>
          </label>
          <button
            type="button"
            class="ghost icon small"
            aria-label="Take back {made_offer.title}"
            on.click={on.change(toggled(report, made_offer.offer))}
          >
            <Icon name={icons.x}/>
          </button>
        }
      </Sortable>
      children()
    }
  </div>
}

// `is_too_new` says that the position was only given this wording after the deal had ended.
data MadeOffer { offer: Offer, title: Text, is_too_new: Bool }

fn describe(clause: Clause, offer: Offer, ended_on: time.Date?) -> MadeOffer? {
  position = try clause.positions.first_where(it => it.id == offer.position_id)
  wording = position.earlier.first_where(it => it.version == offer.version) else position.current

  // A first wording may well be older than the playbook that it was typed into.
  is_too_new = wording.version > 1
    and ended_on is some(day)
    and locale.local_date(wording.written_at) is some(written_on)
    and day < written_on
  MadeOffer { offer, title: title_of(position, wording), is_too_new }
}

view OfferText(made: MadeOffer, round: Int) {
  <span>
    <small class="muted">"Round {round}"</small>
    <strong>{made.title}</strong>
    if made.is_too_new {
      <small class="warning">
        "This was reworded after the deal ended. Did you offer an earlier wording?"
      </small>
    }
  </span>
}
