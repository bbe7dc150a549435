// The step that the overview suggests in place of a flagged one.
import calls { Edit }
import test_tabs { BrowserTab, css }
import server/scenarios { TestClient, becomes_true }
import ./funnels
import ./helpers/accounts { joined, signed_in }
import ./helpers/clauses { add_ladder, deciding, rewording }
import ./helpers/reporting { add_deals, report, with_ending }
import ./main { play }
import ./periods { Period }
import ./reports

with scenarios, test_tabs

const no_better_step = "There's no better step after it, so it may need new words."

fn go_to(title: Str) -> Text { "The team might go straight to “{title}”." }

// Returns each flagged step that the overview lists, with its advice.
fn flags(tab: BrowserTab, period: Period) -> List<Text> {
  tab.type("Period", period.name)
  steps = tab.texts(css(".flags h3"))
  advice = tab.texts(css(".flags p")).map(it => Text(it.cut_text("closed none. ").1 else it))
  List.filled_by(steps.size, i => "{steps[i]}. {advice[i]}")
}

test "the advice passes over a step that only a longer period flags" {
  play(() => {
    head = signed_in("head")
    law = add_ladder(head, "Law", ["A", "B", "C"])
    _ = add_deals(head, 20, law.offered([1, 2, 3], accepted: 3), "2026-05-10", :signed)
    _ = add_deals(head, 5, law.offered([1, 3], accepted: 3), "2027-03-01", :signed)
    tab = head.open_tab("/")
    for period in [Period.all_time, :last_12_months] {
      expect flags(tab, period) == ["Law: A. {go_to("C")}", "Law: B. {go_to("C")}"]
    }

    expect flags(tab, :last_3_months) == ["Law: A. {go_to("C")}"]
  })
}

test "the advice may name a step that was never accepted, if it was seldom offered" {
  play(() => {
    head = signed_in("head")
    law = add_ladder(head, "Law", ["A", "B", "C"])
    _ = add_deals(head, 4, law.offered([1, 2, 3], accepted: 3), "2026-05-10", :signed)
    _ = add_deals(head, 5, law.offered([1, 3], accepted: 3), "2027-03-01", :signed)
    tab = head.open_tab("/")
    for period in Period.all { expect flags(tab, period) == ["Law: A. {go_to("B")}"] }
  })
}

test "there's no better step if a longer period flags the only one that's left" {
  play(() => {
    head = signed_in("head")
    law = add_ladder(head, "Law", ["A", "B"])
    _ = add_deals(head, 5, law.offered([1, 2]), "2026-05-10")
    _ = add_deals(head, 5, law.offered([1]), "2027-03-01")
    expect flags(head.open_tab("/"), :last_3_months) == ["Law: A. {no_better_step}"]
  })
}

test "an open overview's advice follows deals that ended long before its period" {
  play(() => {
    (head, ann) = (signed_in("head"), joined("ann"))
    law = add_ladder(head, "Law", ["A", "B", "C"])
    _ = add_deals(ann, 4, law.offered([1, 2, 3], accepted: 3), "2026-05-10", :signed)
    _ = add_deals(ann, 5, law.offered([1, 3], accepted: 3), "2027-03-01", :signed)
    tab = ann.open_tab("/")
    expect flags(tab, :last_3_months) == ["Law: A. {go_to("B")}"]

    _ = add_deals(head, 1, law.offered([2]), "2024-05-10")
    expect becomes_true(20s, () => tab.has_text(css(".flags p"), go_to("C")))
    _ = add_deals(head, 1, law.offered([2], accepted: 2), "2023-05-10", :signed)
    expect becomes_true(20s, () => tab.has_text(css(".flags p"), go_to("B")))
  })
}

// ## Any deals

table Day   | text: Str {
  years_ago | "2024-05-10"
  last_may  | "2026-05-10"
  today     | "2027-03-01"
}

type Rung = a | b | c | d

// What became of a deal's last offer.
type Answer = refused | unanswered | accepted

// `passed` says which steps before the last one weren't offered.
data PastDeal { day: Day, last: Rung, passed: [Bool; 3], answer: Answer }

// What the head does to one step afterward.
type Change = skip(Rung) | retire(Rung) | reword(Rung)

data History { deals: [PastDeal; 4], change: Change? }

fn History.play(self, head: TestClient, name: Str) {
  ladder = add_ladder(head, name, Rung.all.map(it => it.name))
  for i, deal in @deals {
    last = Int(deal.last) + 1
    steps = [1, 2, 3].filter(step => step < last and not deal.passed[step - 1]) + [last]
    went = ladder.offered(steps, accepted: if deal.answer == :accepted { some(last) } else { none })
    var sent = report("{name}, deal {i}", [went], deal.day.text)
    if deal.answer == :unanswered { sent = with_ending(sent, ladder, :left_open) }
    _ = head.send(Server.reports.add(sent))
  }

  match @change {
    some(:skip(it)) => head.send(deciding(ladder.position_ids[Int(it)], :skipped))
    some(:retire(it)) => head.send(deciding(ladder.position_ids[Int(it)], :retired))
    some(:reword(it)) => _ = head.send(rewording(ladder.position_ids[Int(it)], it.name, "new"))
    none => {}
  }
}

// Returns the titles of some of the steps in each funnel.
fn titles(tab: BrowserTab, period: Period, which: Str) -> List<List<Text>> {
  tab.type("Period", period.name)
  List.filled_by(tab.count(css("article")), i => {
    tab.texts(css("article:nth-child({i + 1}) .funnel > li{which} strong"))
  })
}

test "in every period, the advice names the first later step in use that no period flags" (
  clauses: [History; 12],
  is_twice_often: Bool,
) {
  set_time_limit(5m)
  play(() => {
    head = signed_in("head")
    _ = head.send(Server.funnels.set_often(Edit.of(5, if is_twice_often { 2 } else { 1 })))
    for i, history in clauses { history.play(head, "Clause {i}") }

    tab = head.open_tab("/")
    in_use = titles(tab, :all_time, ":not(.skipped)")
    flagged = Period.all.map(period => titles(tab, period, ".flagged"))
    for period in Period.all {
      var expected = List<Text>()
      for i, steps in in_use {
        for at, title in steps {
          if not flagged[Int(period)][i].has(title) { continue }
          better = steps[at + 1..].first_where(later => not flagged.any(it => it[i].has(later)))
          advice = if better is some(it) { go_to(it) } else { no_better_step }
          expected.push("Clause {i}: {title}. {advice}")
        }
      }

      expect flags(tab, period) == expected
    }
  })
}
