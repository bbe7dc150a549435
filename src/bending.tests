// Counting how deals and their clauses ended.
import calls { Edit }
import test_tabs { BrowserTab, css }
import server/scenarios
import ./helpers/accounts { joined, signed_in }
import ./helpers/clauses { add_ladder }
import ./helpers/reporting { correct_to_broken, deal_id, leave_open, report, with_ending }
import ./helpers/screens { figures, rates, totals }
import ./helpers/teams { Team, birch_terms, five_deals, small_team }
import ./main { play }
import ./playbook
import ./reports

with scenarios, test_tabs

fn statuses(tab: BrowserTab) -> Text { tab.texts(css(".stats > :first-child dd")).join(": ") }

fn bends(tab: BrowserTab) -> List<Text> { tab.texts(css(".bends li")) }

test "the overview and a clause's screen count each ending, and leave out an unanswered offer" {
  play(() => {
    tab = five_deals().ann.open_tab("/")
    one_each: Text = "On the ladder 1, Off the ladder 1, Broke the deal 1, Left open 1"
    expect statuses(tab) == "5: 2 signed, 3 lost"
    expect totals(tab)
      == [one_each, "On the ladder 2, Off the ladder 0, Broke the deal 2, Left open 0"]
    expect rates(tab)
      == ["0% 0 of 4", "33% 1 of 3 1 unanswered", "0% 0 of 2", "50% 2 of 4", "0% 0 of 2"]
    expect bends(tab) == ["Law Broke 2 deals 0 off the ladder", "Cap Broke 1 deal 1 off the ladder"]

    tab.click(css(".bends li:last-child a"))
    expect totals(tab) == [one_each]
    expect figures(tab) == "4 | 25% | 1 of 4 negotiations | 2.5 | 10 offers in all"
  })
}

test "only a clause that ended on the ladder counts as closed on it, even in a lost deal" {
  play(() => {
    (_, ann, cap) = small_team()
    birch = report("Birch", [cap.offered([1, 2])], "2027-02-20", status: :signed)
    for sent in [
      report("Acme", [cap.offered([1], accepted: 1)], status: :signed),
      with_ending(birch, cap, :off_ladder, birch_terms),
      report("Cedar", [cap.offered([1, 2], accepted: 2)], "2027-02-10"),
    ] {
      _ = ann.send(Server.reports.add(sent))
    }

    tab = ann.open_tab("/")
    expect figures(tab)
      == "3 | 2 signed, 1 lost | 67% | 2 of 3 negotiations | 1.7 | 5 offers in all"
    tab.click("Deals")
    expect tab.texts(css("th"))[3] == "Clauses accepted"
    expect tab.texts(css("td:first-child, td:nth-child(4)"))
      == ["Acme", "1 of 1", "Birch", "0 of 1", "Cedar", "1 of 1"]
  })
}

test "the counts follow a deal that's corrected to Signed" {
  play(() => {
    Team { ann, .. } = five_deals()
    tab = ann.open_tab("/deals/{deal_id(ann, "Dune")}/correct")
    tab.click("Signed")
    expect tab.texts(css(".offers-made strong")) == ["Low", "Middle", "Ours", "Theirs"]
    for answer in ["Middle was accepted", "Theirs was accepted"] {
      tab.click("Save report")
      expect tab.has_text(css(".form-error"), "the deal was signed")
      tab.click(answer)
    }

    tab.click("Save report")
    tab.click("Funnels")
    expect statuses(tab) == "5: 3 signed, 2 lost" and rates(tab)[1] == "50% 2 of 4"
    expect totals(tab) == [
      "On the ladder 2, Off the ladder 1, Broke the deal 1, Left open 0",
      "On the ladder 3, Off the ladder 0, Broke the deal 1, Left open 0",
    ]

    expect bends(tab) == ["Cap Broke 1 deal 1 off the ladder", "Law Broke 1 deal 0 off the ladder"]
  })
}

test "the counts go by the period, and leave out an archived clause" {
  play(() => {
    Team { head, ann, law, .. } = five_deals()
    id = deal_id(ann, "Elm")
    elm = ann.send(Server.reports.to_correct(id))
    in_june = report("Elm", elm.clauses, "2026-06-15")
    _ = ann.send(Server.reports.correct(id, Edit.of(elm, in_june)))
    tab = ann.open_tab("/?period=last_3_months")
    expect statuses(tab) == "4: 2 signed, 2 lost"
    expect totals(tab)[1] == "On the ladder 2, Off the ladder 0, Broke the deal 1, Left open 0"
    expect tab.texts(css(".bends b")) == ["Cap", "Law"]
    expect tab.attribute(css(".bends li:last-child a"), "href")
      == "/clauses/{law.id}?period=last_3_months"
    tab.type("Period", "all_time")
    expect statuses(tab) == "5: 2 signed, 3 lost" and tab.texts(css(".bends b")) == ["Law", "Cap"]

    head.send(Server.playbook.set_archived(law.id, true))
    tab.reload()
    expect statuses(tab) == "4: 2 signed, 2 lost" and totals(tab).size == 1
    expect tab.texts(css(".bends b")) == ["Cap"]
  })
}

test "a clause that was only left open isn't where we bend or lose, until it has broken a deal" {
  play(() => {
    (_, ann, cap) = small_team()
    ids = leave_open(ann, cap)
    tab = ann.open_tab("/")
    expect bends(tab).is_empty()
      and tab.is_visible("No clause broke a deal or ended off the ladder.")
    for id in ids { correct_to_broken(ann, cap, id) }
    tab.reload()
    expect bends(tab) == ["Cap Broke 5 deals 0 off the ladder"]
  })
}

test "one broken deal outranks any number off the ladder, and a tie goes by the funnels' order" {
  play(() => {
    (head, ann) = (signed_in("head"), joined("ann"))
    ladders = ["Term", "Audit", "Law", "Cap"].map(name => add_ladder(head, name, ["Low"]))
    for i, at in [1, 0, 2, 2, 3] {
      sent = report("Deal {i}", [ladders[at].offered([1])])
      bent = with_ending(sent, ladders[at], :off_ladder, "More.")
      _ = ann.send(Server.reports.add(if at == 3 { sent } else { bent }))
    }

    expect ann.open_tab("/").texts(css(".bends b")) == ["Cap", "Law", "Term", "Audit"]
  })
}
