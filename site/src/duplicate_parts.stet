// Pointing out a deal that may have been reported twice.
import locale
import ../../share/matching { max_days_apart }
import ../../src/duplicates { Match }

pub const duplicate_label = "Possible duplicate"

pub view DuplicateBadge() { <span class="badge duplicate">{duplicate_label}</span> }

pub view MatchList(matches: List<Match>) {
  <section>
    <header>
      <hgroup>
        <h2>"Matching deals"</h2>
        <p>
          "These have the same name, and ended within {max_days_apart} days of this one. "
          "Each counts until it's deleted. If they're different deals, one can be renamed."
        </p>
      </hgroup>
    </header>
    <ol class="matches">
      for deal in matches {
        <li>
          <a href="/deals/{deal.id}">
            "Ended {locale.date(deal.ended_on)} · Reported by {deal.lawyer}"
          </a>
        </li>
      }
    </ol>
  </section>
}
