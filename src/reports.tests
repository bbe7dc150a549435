import tasks
import test_tabs { BrowserTab, css }
import server/scenarios { kill, start }
import ./helpers/accounts { joined }
import ./helpers/clauses { add_ladder, deciding, rewording }
import ./helpers/reporting { refusal, report }
import ./helpers/screens { begin_report, pick_clause }
import ./helpers/teams { small_team }
import ./ladders
import ./main { play }
import ./playbook

with scenarios

test "offers are kept in the order that they were made, and any of them may be the accepted one" {
  play(() => {
    (_, ann, cap) = small_team()
    sent = report("Acme", [cap.offered([2, 1, 3], accepted: 1)])
    id = ann.send(Server.reports.add(sent))
    expect ann.send(Server.reports.to_correct(id)) == sent
  })
}

test "a report that makes no sense is refused, with the reason" {
  play(() => {
    (head, ann, cap) = small_team()
    (law, fine) = (add_ladder(head, "Law", ["Ours"]), cap.offered([1]))
    mistakes: List<(List<ClauseReport>, Text)> = [
      ([], "Add at least one clause that you negotiated."),
      ([fine, fine], "A clause can only be in a report once."),
      ([cap.offered([])], "Cap: choose the positions that you offered."),
      ([cap.offered([1, 2, 1])], "Cap: list each offer only once."),
      ([cap.offered([1], accepted: 2)], "Cap: only a position that you offered can be accepted."),
      ([ClauseReport { ..fine, outcome: :undecided }], "Cap: say how this clause ended."),
      ([ClauseReport { ..fine, offers: [law.offer(1)] }], "Cap has no such position."),
      ([ClauseReport { ..fine, offers: [cap.offer(1, version: 2)] }], "Cap has no such position."),
      ([ClauseReport { ..fine, clause_id: "nowhere" }], "That clause isn't in the playbook."),
    ]

    for (clauses, reason) in mistakes { expect refusal(ann, report("Acme", clauses)) == reason }
  })
}

test "a deal may have ended long ago, or on a day that has begun somewhere" {
  play(() => {
    (_, ann, cap) = small_team()
    (clauses, saved): (List<ClauseReport>, Text) = ([cap.offered([1])], "It was saved.")
    expect refusal(ann, report("Old", clauses, "2000-01-01")) == saved
    expect refusal(ann, report("Slip", clauses, "1999-12-31")) == "Choose a day in 2000 or later."
    expect refusal(ann, report("Far", clauses, "9999-12-31")).contains("hasn't come yet")
    expect refusal(ann, report("Soon", clauses, "2027-03-02")).contains("hasn't come yet")
    scenarios.wait(1h)
    expect refusal(ann, report("Soon", clauses, "2027-03-02")) == saved
  })
}

test "a lawyer can't report a deal twice, even at the same moment, but a colleague isn't told" {
  play(() => {
    (_, ann, cap) = small_team()
    sent = ["Acme", "ACME", "acme "].map(name => report(name, [cap.offered([1])]))
    replies = tasks.map_index(3, i => ann.post_call(Server.reports.add(sent[i])))
    expect replies.count(reply => reply.status() == 200) == 1
    expect refusal(ann, sent[0]).contains("already reported")
    _ = ann.send(Server.reports.add(report("Acme", [cap.offered([1])], "2026-03-01")))
    _ = joined("bo").send(Server.reports.add(sent[0]))
  })
}

test "a deal isn't counted twice because its name was pasted with a no-break space" {
  play(() => {
    (_, ann, cap) = small_team()
    _ = ann.send(Server.reports.add(report("Acme Corp", [cap.offered([1])])))
    expect refusal(ann, report("Acme\u{a0}Corp", [cap.offered([1])])).contains("already reported")
  })
}

test "a position can be reported after it's reworded, skipped or retired" {
  play(() => {
    (head, ann, cap) = small_team()
    _ = head.send(rewording(cap.position_ids[0], "Low", "Lower"))
    head.send(deciding(cap.position_ids[1], :skipped))
    head.send(deciding(cap.position_ids[2], :retired))
    _ = ann.send(Server.reports.add(report("Acme", [cap.offered([1, 2, 3])])))
  })
}

test "an archived clause stays in its reports, but can't be added to one" {
  play(() => {
    (head, ann, cap) = small_team()
    (sent, fixed) = (report("Acme", [cap.offered([1])]), report("Acme", [cap.offered([1, 2])]))
    id = ann.send(Server.reports.add(sent))
    head.send(Server.playbook.set_archived(cap.id, true))
    expect ann.send(Server.reports.correct(id, Edit.of(sent, fixed))) == fixed
    expect refusal(ann, report("Birch", [cap.offered([1])])).contains("has been archived")
  })
}

test "only its lawyer corrects a report, and only they or the head delete it" {
  play(() => {
    ((head, ann, cap), bo) = (small_team(), joined("bo"))
    (sent, fixed) = (report("Acme", [cap.offered([1])]), report("Acme", [cap.offered([2])]))
    id = ann.send(Server.reports.add(sent))
    correcting = Server.reports.correct(id, Edit.of(sent, fixed))
    expect bo.send(correcting) fails e and e.kind is :not_found
    expect head.send(correcting) fails e and e.kind is :forbidden
    _ = ann.send(correcting)

    expect bo.send(Server.reports.delete(id, Seen.of(fixed))) fails e and e.kind is :not_found
    deleter = if each(true, false) { copy ann } else { head }
    expect deleter.send(Server.reports.delete(id, Seen.of(sent))) fails e
      and e.code == "changed_elsewhere"
    deleter.send(Server.reports.delete(id, Seen.of(fixed)))
    expect ann.send(correcting) fails e and e.kind is :not_found
  })
}

test "a report is saved once through a crash or a failing disk, and lasts through a restart" {
  play(() => {
    (_, ann, cap) = small_team()
    sent = report("Acme", [cap.offered([1, 2], accepted: 2)])
    same_call = ann.with_header("idempotency-key", "acme")
    _ = simulate(() => same_call.post_call(Server.reports.add(sent)))
    id = same_call.send(Server.reports.add(sent))
    kill()
    start([])
    expect same_call.send(Server.reports.add(sent)) == id
    expect ann.send(Server.deals.list()).size == 1
    expect ann.send(Server.reports.to_correct(id)) == sent
  })
}

// ## Through the page

fn saved_rounds(tab: BrowserTab) -> List<Text> { tab.texts(css(".rounds h3, .rounds .badge")) }

test "a lawyer reports two clauses, and then corrects one" with test_tabs {
  play(() => {
    (head, ann, _) = small_team()
    _ = add_ladder(head, "Law", ["Ours"])
    tab = begin_report(ann, ["Middle", "Low"])
    tab.click("Low was accepted")
    pick_clause(tab, "Law")
    tab.click("Offered Ours")
    tab.click("Broke the deal for Law")
    tab.click("Save report")
    expect saved_rounds(tab) == ["Middle", "Low", "Accepted", "Ours"]
    expect tab.texts(css(".ending")) == ["On the ladder", "Broke the deal"]
    expect tab.texts(css("main h2")) == ["Cap", "Law"]
    expect tab.title() == "Deal report"  // The browser's history mustn't keep the deal's name.
    expect tab.is_visible("Ended Mar 1, 2027 · Reported by ann")
    expect not head.open_tab(tab.address()).is_visible("Correct")

    tab.click("Correct")
    tab.click("Remove Law")
    tab.click("Offered High")
    tab.click("High was accepted")
    tab.click("Save report")
    expect saved_rounds(tab) == ["Middle", "Low", "High", "Accepted"]
  })
}

test "Enter after a misspelled clause doesn't save the report without it" with test_tabs {
  play(() => {
    (head, ann, _) = small_team()
    _ = add_ladder(head, "Law", ["Ours"])
    tab = begin_report(ann, ["Low"])
    tab.click("Low was accepted")
    tab.type("Add a clause that you negotiated", "Lwa")
    tab.press("enter")
    expect ann.send(Server.deals.list()).is_empty()
  })
}

test "Enter in the search for a clause picks the one that's listed, and never saves"
    with test_tabs {
  play(() => {
    (head, ann, _) = small_team()
    _ = add_ladder(head, "Law", ["Ours"])
    tab = begin_report(ann, ["Low"])
    tab.click("Low was accepted")
    tab.type("Add a clause that you negotiated", each("la", "Cap", "Lwa", ""))
    if each(false, true) { tab.press("escape") }
    (listed, key) = (tab.texts(css("[role=option]")), each("enter", "shift+enter"))
    tab.press(key)
    expect ann.send(Server.deals.list()).is_empty()
    if key == "enter" { expect tab.texts(css("form h2")) == ["Cap"] + listed }
  })
}

test "offers can be put in another order" with test_tabs {
  play(() => {
    tab = begin_report(small_team().1, ["Middle", "Low"])
    tab.click("Middle was accepted")
    tab.click("Move Low")
    tab.press("arrowup")
    tab.press("enter")
    tab.click("Save report")
    expect saved_rounds(tab) == ["Low", "Middle", "Accepted"]
  })
}

test "taking back the accepted offer makes the lawyer say again how it ended" with test_tabs {
  play(() => {
    tab = begin_report(small_team().1, ["Low", "High"])
    tab.click("High was accepted")
    tab.click("Take back High")
    tab.click("Save report")
    expect tab.is_visible("Cap: say how this clause ended.")
    expect tab.value("Deal name") == "Acme" and tab.texts(css(".offers-made strong")) == ["Low"]
  })
}

test "a rewording while the form is open doesn't change what's reported" with test_tabs {
  play(() => {
    (head, ann, cap) = small_team()
    tab = begin_report(ann, ["Low"])
    tab.click("Low was accepted")
    _ = head.send(rewording(cap.position_ids[0], "Low", "Lower"))
    scenarios.wait(each(0s, 20s))
    tab.click("Save report")
    expect saved_rounds(tab) == ["Low", "Accepted", "Earlier wording"]
  })
}

test "a late report is warned off a wording that's newer than its deal" with test_tabs {
  play(() => {
    (head, ann, cap) = small_team()
    _ = head.send(rewording(cap.position_ids[0], "Low", "Lower"))
    tab = begin_report(ann, ["Lower", "High"])
    expect tab.count(css(".offers-made .warning")) == 0
    tab.type("Ended on", "2027-02-28")
    expect tab.count(css(".offers-made .warning")) == 1
    tab.click("Take back Lower")
    tab.click("Earlier wordings and retired positions")
    tab.click("Offered Low (version 1)")
    tab.click("High was accepted")
    tab.click("Save report")
    expect saved_rounds(tab) == ["High", "Accepted", "Low", "Earlier wording"]
  })
}

test "an unfinished report lasts through a reload, and is saved once whatever the network does"
    with test_tabs {
  play(() => {
    (_, ann, _) = small_team()
    tab = begin_report(ann, ["Low", "High"])
    tab.click("High was accepted")
    tab.reload()
    tab.set_network(each(:lost_request(1), :lost_reply(1), :repeat(5s)))
    tab.click("Save report")
    scenarios.wait(45s)
    expect saved_rounds(tab) == ["Low", "High", "Accepted"]
    expect ann.send(Server.deals.list()).size == 1
  })
}

test "a second press takes an offer back, and a discarded report doesn't come back" with test_tabs {
  play(() => {
    tab = begin_report(small_team().1, ["Low", "High", "Low"])
    expect tab.texts(css(".offers-made strong")) == ["High"]
    tab.click("High was accepted")
    tab.click("Broke the deal for Cap")
    expect not tab.is_checked("High was accepted")
    tab.click("Discard")
    tab.click("Discard it")
    tab.click("Report a deal")
    expect tab.value("Deal name") == "" and tab.count(css(".offers-made")) == 0
  })
}

test "an unfinished correction lasts through a look at the funnels" with test_tabs {
  play(() => {
    (_, ann, cap) = small_team()
    id = ann.send(Server.reports.add(report("Acme", [cap.offered([1])])))
    tab = ann.open_tab("/deals/{id}/correct")
    tab.click("Offered High")
    tab.click("High was accepted")
    tab.click("Funnels")
    tab.back()
    tab.click("Save report")
    expect saved_rounds(tab) == ["Low", "High", "Accepted"]
  })
}

test "a correction doesn't undo one that was made on another device" with test_tabs {
  play(() => {
    (_, ann, cap) = small_team()
    id = ann.send(Server.reports.add(report("Acme", [cap.offered([1])])))
    address = "/deals/{id}/correct"
    (laptop, phone) = (ann.open_tab(address), ann.open_tab(address, browser: "phone"))
    laptop.type("Deal name", "Acme Inc.")
    phone.click("Offered High")
    phone.click("High was accepted")
    phone.click("Save report")

    // The first press is stopped, to show what has changed.
    laptop.click("Save report")
    expect laptop.address() == address
    laptop.click("Save report")
    expect ann.send(Server.reports.to_correct(id))
      == report("Acme Inc.", [cap.offered([1, 3], accepted: 3)])
  })
}

test "a wrong date or a repeated name is explained at its field" with test_tabs {
  play(() => {
    (_, ann, cap) = small_team()
    _ = ann.send(Server.reports.add(report("Acme", [cap.offered([1])])))
    tab = begin_report(ann, ["Low"])
    tab.click("Low was accepted")
    tab.click("Save report")
    expect tab.has_text(css(".name-and-date"), "You've already reported this deal.")
    tab.type("Ended on", "2027-04-01")
    tab.click("Save report")
    expect tab.has_text(css(".name-and-date"), "That day hasn't come yet.")
  })
}

test "a report can have a note, a new wording and a retired position, but no archived clause"
    with test_tabs {
  play(() => {
    (head, ann, cap) = small_team()
    _ = head.send(rewording(cap.position_ids[0], "Low", "Lower"))
    head.send(deciding(cap.position_ids[1], :retired))
    head.send(Server.playbook.set_archived(add_ladder(head, "Audit", ["Yearly"]).id, true))
    _ = (add_ladder(head, "Law", ["Ours"]), add_ladder(head, "Unwritten", []))

    tab = begin_report(ann, ["Lower"])
    tab.click("Add a clause that you negotiated")
    expect tab.texts(css("[role=option]")) == ["Law"]
    tab.type("Note (optional)", "They were in a hurry.")
    tab.click("Earlier wordings and retired positions")
    tab.click("Offered Middle")
    tab.click("Middle was accepted")
    tab.click("Save report")
    expect saved_rounds(tab) == ["Lower", "Middle", "Accepted"]
    expect tab.is_visible("They were in a hurry.")
  })
}

test "any of three wordings can be reported, even once their position is retired" with test_tabs {
  play(() => {
    (head, ann, cap) = small_team()
    position_id = cap.position_ids[0]
    _ = head.send(rewording(position_id, "Low", "Lower"))
    _ = head.send(rewording(position_id, "Lower", "Least"))
    seen = Seen.of(ladders.Decision { position_id, version: 3, standing: :in_use })
    head.send(Server.ladders.set_standing(seen, each(:in_use, :retired)))

    tab = begin_report(ann, [])
    tab.click("Earlier wordings and retired positions")
    titles: List<Text> = ["Lower (version 2)", "Least", "Low (version 1)"]
    for title in titles { tab.click("Offered {title}") }
    expect tab.texts(css(".offers-made strong")) == titles
    tab.click("Lower (version 2) was accepted")
    tab.click("Save report")
    expect saved_rounds(tab)
      == ["Lower", "Accepted", "Earlier wording", "Least", "Low", "Earlier wording"]
  })
}
