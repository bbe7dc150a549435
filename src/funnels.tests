import calls { Seen }
import tasks
import test_tabs { BrowserTab, css }
import server/scenarios { TestClient, becomes_true, kill, start }
import ./helpers/accounts { invited, joined, signed_in }
import ./helpers/clauses { Ladder, add_ladder, deciding, rewording }
import ./helpers/reporting {
  add_deals, correct_to_broken, deal_id, delete_deal, leave_open, report, score, scores,
}
import ./helpers/screens { figures, rates }
import ./helpers/teams { Team, small_team }
import ./main { play }
import ./people
import ./reports { ClauseReport }

with scenarios

// In all, Low is accepted in 1 of the 6 deals that offered it, Middle in 0 of 5 and High in 3 of 4.
// Ours is accepted in 1 of 2, and Theirs is never offered.
fn team_with_deals() -> Team {
  team = Team()
  Team { ann, bo, cap, law, .. } = team
  anns = [
    report("Acme", [cap.offered([1], accepted: 1), law.offered([1])], "2025-06-10"),
    report("Birch", [cap.offered([1, 2, 3], accepted: 3)], "2026-08-10"),
    report("Cedar", [cap.offered([1, 2, 3], accepted: 3)]),
  ]
  bos = [
    report("Dune", [cap.offered([2, 3], accepted: 3)], "2027-02-10"),
    report("Elm", [cap.offered([1, 2])], "2027-01-10"),
    report("Fern", [cap.offered([1, 2])], "2026-12-10"),
    report("Grove", [cap.offered([3, 1])], "2026-11-10"),
    report("Heath", [law.offered([1], accepted: 1)]),
  ]

  for sent in anns { _ = ann.send(Server.reports.add(sent)) }
  for sent in bos { _ = bo.send(Server.reports.add(sent)) }
  team
}

test "everyone's funnel counts the whole team's deals, in the period that they choose" {
  play(() => {
    Team { head, ann, cap, .. } = team_with_deals()
    expect scores(head, cap) == ["1/6", "0/5", "3/4"] and scores(ann, cap) == scores(head, cap)
    expect scores(ann, cap, :last_12_months) == ["0/5", "0/5", "3/4"]
    expect scores(ann, cap, :last_3_months) == ["0/2", "0/3", "2/2"]
  })
}

test "a deal leaves a period as a month begins in UTC, and not before" {
  play(() => {
    cap = team_with_deals().cap
    scenarios.move_clock(24h * 30 + 14h + 50m)  // to 23:50 on March 31
    expect scores(signed_in("ann"), cap, :last_3_months) == ["0/2", "0/3", "2/2"]
    scenarios.move_clock(10m)
    expect scores(signed_in("ann"), cap, :last_3_months) == ["0/1", "0/2", "2/2"]
  })
}

test "rewording starts a fresh tally, even if it goes back to the old words" {
  play(() => {
    Team { head, ann, cap, .. } = team_with_deals()
    _ = head.send(rewording(cap.position_ids[0], "Low", "Lower"))
    expect scores(ann, cap) == ["0/0", "0/5", "3/4"]

    (first, second) = (cap.offer(1), cap.offer(1, version: 2))
    both = ClauseReport { clause_id: cap.id, offers: [first, second], outcome: :accepted(second) }

    _ = ann.send(Server.reports.add(report("Ivy", [both])))
    expect scores(ann, cap)[0] == "1/1"

    _ = head.send(rewording(cap.position_ids[0], "Lower", "Low"))
    kill()
    start([])
    step = copy ann.send(Server.funnels.one(cap.id, :all_time)).steps[0]
    expect score(step.tally) == "0/0" and step.earlier.map(score) == ["1/7", "1/1"]
  })
}

test "a tally follows its position when that's moved or skipped" {
  play(() => {
    Team { head, cap, .. } = team_with_deals()
    head.send(Server.ladders.move(cap.position_ids[0], none))
    head.send(deciding(cap.position_ids[1], :skipped))
    expect scores(head, cap) == ["0/5", "3/4", "1/6"]
  })
}

test "a tally follows a correction and a deletion, but not a lawyer's leaving" {
  play(() => {
    ((head, _, cap), (cy, cy_id)) = (small_team(), invited("cy"))
    sent = report("Acme", [cap.offered([1, 2])])
    fixed = report("Acme", [cap.offered([1, 3], accepted: 3)])
    id = cy.send(Server.reports.add(sent))
    _ = cy.send(Server.reports.correct(id, Edit.of(sent, fixed)))
    head.send(Server.people.set_disabled(cy_id, true))
    expect scores(head, cap) == ["0/1", "0/0", "1/1"]
    head.send(Server.reports.delete(id, Seen.of(fixed)))
    expect scores(head, cap) == ["0/0", "0/0", "0/0"]
  })
}

test "through a crash or a failing disk, a rewording and a correction are each saved whole and once" {
  play(() => {
    (head, ann, cap) = small_team()
    sent = report("Acme", [cap.offered([1])])
    fixed = report("Acme Inc.", [cap.offered([1], accepted: 1)])
    id = ann.send(Server.reports.add(sent))
    (office, desk) =
      (head.with_header("idempotency-key", "a"), ann.with_header("idempotency-key", "b"))
    (lowering, correcting) = (
      rewording(cap.position_ids[0], "Low", "Lower"),
      Server.reports.correct(id, Edit.of(sent, fixed)),
    )
    (_, reply) =
      simulate(() => tasks.all(() => office.post_call(lowering), () => desk.post_call(correcting)))
    saved = ann.send(Server.reports.to_correct(id))
    expect saved == fixed or (saved == sent and reply.end is not :status(200))

    _ = (office.send(lowering), desk.send(correcting))
    step = copy head.send(Server.funnels.one(cap.id, :all_time)).steps[0]
    expect score(step.tally) == "0/0" and step.earlier.map(score) == ["1/1"]
  })
}

test "only the head says how often is often" {
  play(() => {
    (head, ann, _) = small_team()
    expect ann.send(Server.funnels.set_often(Edit.of(5, 3))) fails e and e.kind is :forbidden
    expect head.send(Server.funnels.set_often(Edit.of(5, 3))) == 3
  })
}

// ## Through the page

// Returns an attribute of one part of the drawing of a step, in the first funnel.
fn drawn(tab: BrowserTab, step: Int, part: Str, attribute: Str) -> Text {
  tab.attribute(css("article:first-child li:nth-child({step}) {part}"), attribute) else ""
}

test "the overview draws each clause's funnel to scale, with its rates" with test_tabs {
  play(() => {
    tab = team_with_deals().ann.open_tab("/")
    expect rates(tab) == ["17% 1 of 6", "0% 0 of 5", "75% 3 of 4", "50% 1 of 2", "Not offered"]
    expect tab.texts(css("article .end")) == ["7 deals", "2 deals"]
    expect figures(tab)
      == "8 | 0 signed, 8 lost | 56% | 5 of 9 negotiations | 1.9 | 17 offers in all"
    expect [1, 2, 3].map(step => drawn(tab, step, ".bar", "style"))
      == ["width: 100%;", "width: 83.3%;", "width: 66.7%;"]
    expect [1, 2, 3].map(step => drawn(tab, step, ".fill", "style"))
      == ["width: 17%;", "width: 0%;", "width: 75%;"]

    tab.type("Period", "last_12_months")
    expect rates(tab) == ["0% 0 of 5", "0% 0 of 5", "75% 3 of 4", "100% 1 of 1", "Not offered"]
    expect drawn(tab, 2, "polygon", "points") == "-50,0 50,0 40,1 -40,1"
  })
}

test "an open overview follows a colleague's report, and what the head puts away" with test_tabs {
  play(() => {
    Team { head, ann, bo, cap, law } = team_with_deals()
    tab = ann.open_tab("/")
    _ = bo.send(Server.reports.add(report("Ivy", [cap.offered([3])])))
    head.send(deciding(cap.position_ids[1], :retired))
    head.send(Server.playbook.set_archived(law.id, true))
    expect becomes_true(20s, () => rates(tab) == ["17% 1 of 6", "60% 3 of 5"])
    expect figures(tab)
      == "8 | 0 signed, 8 lost | 50% | 4 of 8 negotiations | 2.0 | 16 offers in all"
  })
}

test "the overview says what's missing before there are clauses, positions or deals"
    with test_tabs {
  play(() => {
    head = signed_in("head")
    expect head.open_tab("/").is_visible("Write the playbook")
    expect not joined("ann").open_tab("/").is_visible("Write the playbook")
    _ = (add_ladder(head, "Cap", []), add_ladder(head, "Law", ["Ours"]))
    tab = head.open_tab("/")
    expect tab.is_visible("This clause has no positions yet.")
    expect rates(tab) == ["Not offered"] and figures(tab) == "0"
  })
}

test "a step that's often offered and never accepted is flagged, and the head can skip it"
    with test_tabs {
  play(() => {
    Team { head, ann, .. } = team_with_deals()
    (office, desk) = (head.open_tab("/"), ann.open_tab("/"))
    expect desk.texts(css(".flagged strong")) == ["Middle"] and not desk.is_visible("Skip Middle")
    expect desk.texts(css(".flags h3, .flags p")) == [
      "Cap: Middle",
      "It took a round in 5 deals, and closed none. The team might go straight to “High”.",
    ]

    office.click("Skip Middle")
    expect becomes_true(20s, () => desk.is_visible("No step that's in use is flagged."))
    expect desk.texts(css(".funnel .badge")) == ["Skipped", "Never accepted"]
  })
}

test "flags follow the period and the threshold, and never point to another flagged step"
    with test_tabs {
  play(() => {
    Team { head, ann, cap, .. } = team_with_deals()
    tab = head.open_tab("/?period=last_12_months")
    expect tab.texts(css(".flags h3")) == ["Cap: Middle"]

    // Acme is the only deal that accepted Low.
    delete_deal(ann, deal_id(ann, "Acme"))
    tab.reload()
    expect tab.texts(css(".flags h3")) == ["Cap: Low", "Cap: Middle"]
    expect tab.texts(css(".flags p")).all(text => text.ends_with("straight to “High”."))
    head.send(deciding(cap.position_ids[2], :skipped))
    tab.reload()
    expect tab.texts(css(".flags p")).count(text => text.ends_with("may need new words.")) == 2

    tab.click("Change the threshold")
    tab.type("Number of deals", "0")
    tab.click("Save")
    expect tab.is_visible("Choose a number from 1 to 1,000.")
    tab.type("Number of deals", "6")
    tab.click("Save")
    expect tab.is_visible(
      "Offered in at least 6 deals in this period, and never accepted in it or before it."
    )
    expect tab.count(css(".flagged, .flags")) == 0
    tab.type("Period", "all_time")
    expect tab.is_visible("Offered in at least 6 deals and never accepted.")
  })
}

test "a clause's screen has each step's words, and the tallies of those that have gone"
    with test_tabs {
  play(() => {
    Team { head, ann, cap, .. } = team_with_deals()
    _ = head.send(rewording(cap.position_ids[0], "Low", "Lower"))
    head.send(deciding(cap.position_ids[1], :retired))
    tab = ann.open_tab("/")
    tab.click("Cap")
    expect figures(tab) == "7 | 57% | 4 of 7 negotiations | 2.1 | 15 offers in all"
    expect tab.texts(css(".contract-text"))
      == ["The parties agree: Lower.", "The parties agree: High."]
    expect rates(tab) == ["Not offered", "75% 3 of 4"] and not tab.is_visible("Edit the ladder")
    tab.click("Copy Lower")
    expect tab.copied() == "The parties agree: Lower."

    tab.click("Wording history")
    expect tab.texts(css(".version h3"))
      == ["Version 1: Low", "Version 2: Lower", "Version 1: Middle"]
    expect rates(tab) == ["17% 1 of 6", "Not offered", "0% 0 of 5"]
    expect tab.texts(css("del")) == ["Low"] and tab.texts(css("ins")) == ["Lower"]
    tab.type("Period", "last_3_months")
    expect rates(tab) == ["0% 0 of 2", "Not offered", "0% 0 of 3"]
  })
}

test "a clause's screen marks the ends of the ladder, and flags by the head's threshold"
    with test_tabs {
  play(() => {
    Team { head, ann, cap, .. } = team_with_deals()
    _ = head.send(Server.funnels.set_often(Edit.of(5, 3)))
    tab = ann.open_tab("/?period=last_3_months")
    tab.click("Cap")
    expect tab.texts(css(".flagged strong")) == ["Middle"]
    expect tab.texts(css(".step-text strong, .step-text small"))
      == ["Low", "Our favorite.", "Middle", "High", "Our last resort."]
  })
}

test "each of three wordings is shown with its own tally, and compared with the one before"
    with test_tabs {
  play(() => {
    Team { head, ann, cap, .. } = team_with_deals()
    _ = head.send(rewording(cap.position_ids[0], "Low", "Lower"))
    _ = ann.send(Server.reports.add(report("Ivy", [cap.offered([1], accepted: 1, version: 2)])))
    _ = head.send(rewording(cap.position_ids[0], "Lower", "Least"))
    head.send(Server.playbook.set_archived(cap.id, true))
    tab = ann.open_tab("/clauses/{cap.id}?tab=history")
    expect tab.texts(css(".version h3"))
      == ["Version 1: Low", "Version 2: Lower", "Version 3: Least"]
    expect rates(tab) == ["17% 1 of 6", "100% 1 of 1", "Not offered"]
    expect tab.texts(css("del")) == ["Low", "Lower"] and tab.is_visible("This clause is archived.")
  })
}

test "a flag names the clause and the wording that earned it" with test_tabs {
  play(() => {
    Team { head, ann, law, .. } = team_with_deals()
    _ = head.send(Server.funnels.set_often(Edit.of(5, 1)))
    _ = head.send(rewording(law.position_ids[0], "Ours", "Neutral"))
    _ = ann.send(Server.reports.add(report("Ivy", [law.offered([1], version: 2)])))
    tab = ann.open_tab("/")
    expect tab.texts(css(".flags h3")) == ["Cap: Middle", "Law: Neutral"]
    expect tab.texts(css(".flagged strong")) == ["Middle", "Neutral"]
  })
}

// ## Flags and periods

// Low closed ten deals in June, whose ids are returned, and was refused in five in January.
fn team_with_cold_step() -> (TestClient, TestClient, Ladder, List<Text>) {
  (head, ann, cap) = small_team()
  june_ids = add_deals(ann, 10, cap.offered([1], accepted: 1), "2026-06-15")
  _ = add_deals(ann, 5, cap.offered([1]), "2027-01-15")
  (head, ann, cap, june_ids)
}

// Returns what the head is told of a step, which has to be the same on the overview and on the
// clause's screen.
fn told_of(head: TestClient, ladder: Ladder, step: Int, period: Period) -> Text {
  row = ".funnel > li:nth-child({step})"
  parts = css("{row} .badge, {row} .last-accepted, {row} .rate")
  tab = head.open_tab("/clauses/{ladder.id}?period={period.name}")
  (told, title) = (tab.texts(parts), tab.texts(css("{row} strong")).join(""))
  is_flagged = told.has("Never accepted")
  expect tab.is_visible(css("{row}.flagged")) == is_flagged

  tab.click("All funnels")
  expect tab.texts(parts) == told and tab.is_visible(css("{row}.flagged")) == is_flagged
  expect tab.is_visible("Cap: {title}") == is_flagged
    and tab.is_visible("Skip {title}") == is_flagged
  tab.close()
  told.join(" | ")
}

test "a step that closed deals before the period isn't called never accepted" with test_tabs {
  play(() => {
    (head, _, cap, _) = team_with_cold_step()
    expect told_of(head, cap, 1, :last_3_months) == "Last accepted in June 2026 | 0% 0 of 5"
    expect told_of(head, cap, 1, :last_12_months) == "67% 10 of 15"
    expect told_of(head, cap, 1, :all_time) == "67% 10 of 15"
  })
}

test "a step is flagged once the deals that it closed are deleted" with test_tabs {
  play(() => {
    (head, ann, cap, june_ids) = team_with_cold_step()
    for id in june_ids { delete_deal(ann, id) }
    for period in Period.all {
      expect told_of(head, cap, 1, period) == "Never accepted | 0% 0 of 5"
    }
  })
}

test "a deal that accepted an earlier wording doesn't clear the current one" with test_tabs {
  play(() => {
    (head, ann, cap, _) = team_with_cold_step()
    _ = head.send(rewording(cap.position_ids[0], "Low", "Lower"))
    _ = add_deals(ann, 5, cap.offered([1], version: 2), "2027-03-01")
    for period in Period.all {
      expect told_of(head, cap, 1, period) == "Reworded | Never accepted | 0% 0 of 5"
    }
  })
}

test "only the period's offers count toward often" with test_tabs {
  play(() => {
    (head, ann, cap) = small_team()
    _ = add_deals(ann, 4, cap.offered([2]), "2026-06-15")
    _ = add_deals(ann, 2, cap.offered([2]), "2027-02-15")
    expect told_of(head, cap, 2, :all_time) == "Never accepted | 0% 0 of 6"
    expect told_of(head, cap, 2, :last_3_months) == "0% 0 of 2"
  })
}

test "a cold step's note has the latest month that accepted it, whenever that was reported"
    with test_tabs {
  play(() => {
    (head, ann, cap, _) = team_with_cold_step()
    for day in ["2026-12-31", "2025-12-01"] {
      _ = add_deals(ann, 1, cap.offered([1], accepted: 1), day)
    }

    expect told_of(head, cap, 1, :last_3_months) == "Last accepted in December 2026 | 0% 0 of 5"

    // There's no note unless it was offered often.
    _ = head.send(Server.funnels.set_often(Edit.of(5, 6)))
    expect told_of(head, cap, 1, :last_3_months) == "0% 0 of 5"
  })
}

test "the advice on a flagged step doesn't pass over one that has only gone cold" with test_tabs {
  play(() => {
    (head, ann, cap) = small_team()
    _ = add_deals(ann, 1, cap.offered([2], accepted: 2), "2026-06-15")
    _ = add_deals(ann, 5, cap.offered([1, 2, 3], accepted: 3), "2027-01-15")
    expect head.open_tab("/?period=last_3_months").texts(css(".flags h3, .flags p")) == [
      "Cap: Low",
      "It took a round in 5 deals, and closed none. The team might go straight to “Middle”.",
    ]
  })
}

// ## Unanswered offers

test "a step that nobody answered has no rate and no flag, until those offers were refusals"
    with test_tabs {
  play(() => {
    (head, ann, cap) = small_team()
    ids = leave_open(ann, cap)
    expect told_of(head, cap, 1, :all_time) == "5 unanswered"
    for id in ids[..4] { correct_to_broken(ann, cap, id) }
    expect told_of(head, cap, 1, :all_time) == "0% 0 of 4 1 unanswered"
    correct_to_broken(ann, cap, ids[4])
    expect told_of(head, cap, 1, :all_time) == "Never accepted | 0% 0 of 5"
  })
}

test "unanswered offers don't turn a step cold, and stay with their wording" with test_tabs {
  play(() => {
    (head, ann, cap) = small_team()
    _ = add_deals(ann, 1, cap.offered([1], accepted: 1), "2026-06-15")
    _ = leave_open(ann, cap)
    expect told_of(head, cap, 1, :last_3_months) == "5 unanswered"

    _ = head.send(rewording(cap.position_ids[0], "Low", "Lower"))
    expect rates(ann.open_tab("/clauses/{cap.id}?tab=history"))
      == ["100% 1 of 1 5 unanswered", "Not offered"]
  })
}
