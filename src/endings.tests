// Saying whether a deal was signed or lost, and how each of its clauses ended.
import calls { Edit }
import test_tabs { css }
import server/scenarios
import ./helpers/clauses { add_ladder }
import ./helpers/reporting { refusal, report, unaccepted, with_ending }
import ./helpers/screens { cap_terms, other_endings, pick_clause, shown_endings }
import ./helpers/teams { small_team }
import ./main { play }
import ./reports { Report }

with scenarios, test_tabs

test "a lost deal is saved with any of the four endings, and a signed one with either that's agreed" {
  play(() => {
    (_, ann, cap) = small_team()
    accepted = report("Acme", [cap.offered([1], accepted: 1)])
    reports = [
      Report { ..accepted, status: :signed },
      Report { ..accepted, status: :lost },
      unaccepted(cap, :signed, :off_ladder, " Twice the fees.\n"),
      unaccepted(cap, :lost, :off_ladder, "é".repeat(10_000)),
      unaccepted(cap, :lost, :broke_deal),
      unaccepted(cap, :lost, :left_open),
    ]

    for i, sample in reports {
      sent = Report { ..sample, name: "Deal {i}" }
      expect ann.send(Server.reports.to_correct(ann.send(Server.reports.add(sent)))) == sent
    }
  })
}

test "an ending that doesn't fit is refused in a report or a correction, and so are bad terms" {
  play(() => {
    (_, ann, cap) = small_team()
    not_agreed = "Cap: the deal was signed, so say what was agreed, on the ladder or off it."
    bad_terms = "Cap: enter the terms that you agreed, in up to 10,000 characters."
    no_status = "Say whether the deal was signed or lost."
    mistakes: List<(Report, Text)> = [
      (report("Acme", [cap.offered([1], accepted: 1)], status: :not_recorded), no_status),
      (unaccepted(cap, :not_recorded, none), no_status),
      (unaccepted(cap, :signed, :broke_deal), not_agreed),
      (unaccepted(cap, :signed, :left_open), not_agreed),
      (unaccepted(cap, :signed, none), not_agreed),
      (unaccepted(cap, :lost, none), "Cap: say how this clause ended."),
      (unaccepted(cap, :signed, :off_ladder, ""), bad_terms),
      (unaccepted(cap, :signed, :off_ladder, "   "), bad_terms),
      (unaccepted(cap, :lost, :off_ladder, "\u{a0}\n\u{200b}"), bad_terms),
      (unaccepted(cap, :lost, :off_ladder, "W".repeat(10_001)), bad_terms),
    ]

    for (sent, reason) in mistakes { expect refusal(ann, sent) == reason }

    saved = unaccepted(cap, :lost, :left_open)
    id = ann.send(Server.reports.add(saved))
    for (sent, reason) in mistakes {
      expect ann.send(Server.reports.correct(id, Edit.of(saved, sent))) fails e
        and e.message == reason
    }
  })
}

// ## Through the page

test "neither choice has a default, and a signed deal is offered only the endings that are agreed" {
  play(() => {
    tab = small_team().1.open_tab("/report")
    pick_clause(tab, "Cap")
    tab.click("Offered Low")
    expect tab.count(css("input:checked")) == 0 and not tab.is_visible("Not recorded")
    expect other_endings(tab) == ["Off the ladder", "Broke the deal", "Left open"]
    tab.type("Deal name", "Acme")
    tab.click("Low was accepted")
    tab.click("Save report")
    expect tab.is_visible("Say whether the deal was signed or lost.")
    expect tab.is_checked("Low was accepted")
    tab.click("Signed")
    expect other_endings(tab) == ["Off the ladder"] and not tab.is_visible(cap_terms)
    tab.click("Lost")
    expect other_endings(tab) == ["Off the ladder", "Broke the deal", "Left open"]
  })
}

test "switching to Signed keeps what was entered, and asks again for each ending that doesn't fit" {
  play(() => {
    (head, ann, cap) = small_team()
    (law, fee) = (add_ladder(head, "Law", ["Ours"]), add_ladder(head, "Fee", ["Full"]))
    var sent = report("Acme", [cap.offered([1, 2]), law.offered([1]), fee.offered([1])])
    sent = with_ending(with_ending(sent, cap, :left_open), fee, :off_ladder, "Half.")
    tab = ann.open_tab("/deals/{ann.send(Server.reports.add(sent))}/correct")
    expect tab.is_checked("Lost") and not tab.is_visible("Not recorded")
    tab.click("Signed")
    expect tab.texts(css(".misfit")) == [
      "“Left open” no longer fits. Say again how this clause ended.",
      "“Broke the deal” no longer fits. Say again how this clause ended.",
    ]

    tab.click("Lost")
    expect tab.is_checked("Left open for Cap") and tab.count(css(".misfit")) == 0

    tab.click("Signed")
    for (name, answer) in [("Cap", "Middle was accepted"), ("Law", "Ours was accepted")] {
      tab.click("Save report")
      expect tab.has_text(css(".form-error"), "{name}: the deal was signed")
      tab.click(answer)
    }

    tab.click("Save report")
    expect shown_endings(tab) == ["Signed", "On the ladder", "On the ladder", "Off the ladder"]
    expect tab.texts(css(".rounds h3, .agreed-terms p"))
      == ["Low", "Middle", "Ours", "Full", "Half."]
  })
}
