// The step that the overview suggests in place of a flagged one.
import test_tabs { BrowserTab, css }
import server/scenarios { TestClient }
import ../share/endings { Status }
import ./account { signed_in }
import ./main { play }
import ./periods { Period }
import ./playbook { add_ladder }
import ./reports { ClauseReport, report }

with scenarios, test_tabs

const no_better_step = "There's no better step after it, so it may need new words."

fn go_to(title: Str) -> Text { "The team might go straight to “{title}”." }

// A deal is signed if an offer was accepted, and otherwise its clause broke it.
fn add_deals(lawyer: TestClient, count: Int, went: ClauseReport, ended_on: Str) {
  status = if went.outcome == :none_accepted { Status.lost } else { Status.signed }
  for i in 0..count {
    _ = lawyer.send(Server.reports.add(report("Deal {i}", [went], ended_on, status: status)))
  }
}

// Returns each flagged step that the overview lists, with its advice.
fn flags(tab: BrowserTab, period: Period) -> List<Text> {
  tab.type("Period", period.name)
  steps = tab.texts(css(".flags h3"))
  advice = tab.texts(css(".flags p")).map(it => Text(it.cut_text("closed none. ").1 else it))
  List.filled_by(steps.size, i => "{steps[i]}. {advice[i]}")
}

test "the advice passes over a step that only a longer period flags" {
  play(() => {
    head = signed_in("head")
    law = add_ladder(head, "Law", ["A", "B", "C"])
    add_deals(head, 20, law.offered([1, 2, 3], accepted: 3), "2026-05-10")
    add_deals(head, 5, law.offered([1, 3], accepted: 3), "2027-03-01")
    tab = head.open_tab("/")
    for period in [Period.all_time, :last_12_months] {
      expect flags(tab, period) == ["Law: A. {go_to("C")}", "Law: B. {go_to("C")}"]
    }

    expect flags(tab, :last_3_months) == ["Law: A. {go_to("C")}"]
  })
}

test "the advice may name a step that was never accepted, if it was seldom offered" {
  play(() => {
    head = signed_in("head")
    law = add_ladder(head, "Law", ["A", "B", "C"])
    add_deals(head, 4, law.offered([1, 2, 3], accepted: 3), "2026-05-10")
    add_deals(head, 5, law.offered([1, 3], accepted: 3), "2027-03-01")
    tab = head.open_tab("/")
    for period in Period.all { expect flags(tab, period) == ["Law: A. {go_to("B")}"] }
  })
}

test "there's no better step if a longer period flags the only one that's left" {
  play(() => {
    head = signed_in("head")
    law = add_ladder(head, "Law", ["A", "B"])
    add_deals(head, 5, law.offered([1, 2]), "2026-05-10")
    add_deals(head, 5, law.offered([1]), "2027-03-01")
    expect flags(head.open_tab("/"), :last_3_months) == ["Law: A. {no_better_step}"]
  })
}
