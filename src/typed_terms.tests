// The terms that are typed for a clause, which a form keeps under any ending and saves under one.
import calls { Edit }
import test_tabs { css }
import server/scenarios { count_files_containing }
import ./deals
import ./helpers/clauses { add_ladder }
import ./helpers/old_data { aside_draft, open_with_draft, play_on_old_data, terms_draft }
import ./helpers/reporting { report, unaccepted, with_ending }
import ./helpers/screens { begin_report, cap_terms, pick_clause, shown_endings }
import ./helpers/teams { Team, small_team }
import ./main { play }
import ./reports { AsideTerms, Report }

with scenarios, test_tabs

test "terms are saved only with an ending off the ladder" {
  play(() => {
    (_, ann, cap) = small_team()
    typed = unaccepted(cap, :lost, :off_ladder, "Second thoughts")
    (broken, accepted) = (unaccepted(cap, :lost, :broke_deal), cap.offered([1], accepted: 1))
    (sent, saved) = each(
      (unaccepted(cap, :lost, :broke_deal, "Second thoughts"), broken),
      (
        Report { ..typed, clauses: [accepted] },
        Report { ..typed, clauses: [accepted], reasons: [] },
      ),
    )

    id = ann.send(Server.reports.add(sent))
    expect ann.send(Server.reports.to_correct(id)) == saved
    expect ann.send(Server.reports.correct(id, Edit.of(saved, sent))) == saved
    expect count_files_containing("Second thoughts") == 0

    _ = ann.send(Server.reports.correct(id, Edit.of(saved, typed)))
    expect count_files_containing("Second thoughts") > 0
  })
}

test "terms that a hand-made report has set aside aren't saved, or sent to the head" {
  play(() => {
    (head, ann, cap) = small_team()
    broken = unaccepted(cap, :lost, :broke_deal)
    aside = AsideTerms { clause_id: cap.id, terms: "Second thoughts" }
    id = ann.send(Server.reports.add(Report { ..broken, set_aside: [aside] }))
    expect head.send(Server.deals.one(id)).report == broken

    tab = head.open_tab("/deals/{id}")
    expect shown_endings(tab) == ["Lost", "Broke the deal"]
    expect not tab.received_text().contains("Second thoughts")
    expect count_files_containing("Second thoughts") == 0
  })
}

test "a lawyer reports terms off the ladder, which outlast a refusal, a reload and another ending" {
  play(() => {
    (head, ann, _) = small_team()
    _ = add_ladder(head, "Law", ["Ours"])
    tab = begin_report(ann, ["Low", "High"])
    tab.click("Off the ladder for Cap")
    expect tab.screen().contains("Only you and the head of the team see these terms.")
    pick_clause(tab, "Law")
    tab.click("Offered Ours")
    tab.click("Left open for Law")
    for terms in ["   ", "W".repeat(10_001)] {
      tab.paste(cap_terms, terms)
      typed = tab.value(cap_terms)
      tab.click("Save report")
      expect tab.is_visible("Cap: enter the terms that you agreed, in up to 10,000 characters.")
      expect tab.value(cap_terms) == typed and tab.value("Deal name") == "Acme"
    }

    tab.type(cap_terms, "Twice the fees.")
    tab.click(each("High was accepted", "Broke the deal for Cap"))
    expect not tab.is_visible(cap_terms) and not tab.is_checked("Off the ladder for Cap")
    tab.reload()
    tab.click("Off the ladder for Cap")
    tab.click("Save report")
    for desk in [head.open_tab(tab.address()), tab] {
      expect shown_endings(desk) == ["Lost", "Off the ladder", "Left open"]
      expect desk.texts(css(".agreed-terms p")) == ["Twice the fees."]
    }
  })
}

test "after a refusal and a reload, removing a clause forgets just its own terms" {
  play(() => {
    law_terms = "Terms that we agreed for Law"
    tab = begin_report(Team().ann, ["Low"])
    tab.click("Off the ladder for Cap")
    tab.type(cap_terms, "Five times.")
    pick_clause(tab, "Law")
    for label in ["Offered Ours", "Off the ladder for Law"] { tab.click(label) }
    tab.type(law_terms, "Swiss law.")
    for label in ["Broke the deal for Cap", "Ours was accepted"] { tab.click(label) }
    tab.type("Ended on", "1999-12-31")
    tab.click("Save report")
    expect tab.has_text(css(".name-and-date"), "Choose a day in 2000 or later.")

    tab.reload()
    for label in ["Remove Cap", "Off the ladder for Law"] { tab.click(label) }
    expect tab.value(law_terms) == "Swiss law."
    pick_clause(tab, "Cap")
    for label in ["Offered Low", "Off the ladder for Cap"] { tab.click(label) }
    expect tab.value(cap_terms) == ""
  })
}

test "terms under another ending leave no draft once the report is saved" {
  play(() => {
    (_, ann, cap) = small_team()
    id = ann.send(Server.reports.add(unaccepted(cap, :lost, :off_ladder, "Twice.")))
    is_new = each(false, true)
    tab = if is_new { begin_report(ann, ["Low"]) } else { ann.open_tab("/deals/{id}/correct") }
    tab.type("Deal name", "Birch")
    tab.click("Off the ladder for Cap")
    tab.type(cap_terms, "Second thoughts")
    tab.click("Broke the deal for Cap")
    tab.set_network(each(:ok, :lost_reply(1)))
    tab.click("Save report")
    scenarios.wait(45s)
    expect shown_endings(tab) == ["Lost", "Broke the deal"] and tab.stored_keys(:unsent) == []
    expect ann.send(Server.deals.list()).size == if is_new { 2 } else { 1 }
  })
}

test "a correction of the terms doesn't undo one that another device made to another clause" {
  play(() => {
    (head, ann, cap) = small_team()
    law = add_ladder(head, "Law", ["Ours"])
    sent =
      with_ending(report("Acme", [law.offered([1]), cap.offered([1])]), cap, :off_ladder, "Twice.")
    id = ann.send(Server.reports.add(sent))
    address = "/deals/{id}/correct"
    (laptop, phone) = (ann.open_tab(address), ann.open_tab(address, browser: "phone"))
    laptop.type(cap_terms, "Three times.")
    phone.click("Ours was accepted")
    phone.click("Save report")

    // The first press is stopped, to show what has changed.
    laptop.click("Save report")
    laptop.click("Save report")
    both = report("Acme", [law.offered([1], accepted: 1), cap.offered([1])])
    expect ann.send(Server.reports.to_correct(id))
      == with_ending(both, cap, :off_ladder, "Three times.")
  })
}

test "typed terms wait in the form when another device saves another ending" {
  play(() => {
    (_, ann, cap) = small_team()
    saved = unaccepted(cap, :lost, :off_ladder, "Twice.")
    id = ann.send(Server.reports.add(saved))
    tab = ann.open_tab("/deals/{id}/correct")
    tab.type(cap_terms, "Three times.")
    _ = ann.send(Server.reports.correct(id, Edit.of(saved, unaccepted(cap, :lost, :broke_deal))))
    scenarios.wait(30s)
    expect tab.is_checked("Broke the deal for Cap")
    expect not tab.screen().contains("may not have been saved")
    tab.click("Off the ladder for Cap")
    expect tab.value(cap_terms) == "Three times."
  })
}

// ## In a deal that was neither signed nor lost

test "typed terms outlast a try of “None was accepted”, and aren't saved with it" {
  play_on_old_data((ann, cap, fir_id) => {
    before = ann.send(Server.reports.to_correct(fir_id))
    tab = ann.open_tab("/deals/{fir_id}/correct")
    for label in ["Signed", "Off the ladder for Cap"] { tab.click(label) }
    tab.type(cap_terms, "Five times.")
    for label in ["Not recorded", "None was accepted for Cap"] { tab.click(label) }
    if each(true, false) {
      for label in ["Signed", "Off the ladder for Cap"] { tab.click(label) }
      expect tab.value(cap_terms) == "Five times."
      tab.click("Save report")
      signed = report("Fir", [cap.offered([1, 2])], "2027-02-10", status: :signed)
      expect ann.send(Server.reports.to_correct(fir_id))
        == Report { ..with_ending(signed, cap, :off_ladder, "Five times."), note: before.note }
    } else {
      tab.click("Save report")
      expect shown_endings(tab) == ["Not recorded", "None accepted", "Not recorded"]
      expect ann.send(Server.reports.to_correct(fir_id)) == before
      expect count_files_containing("Five times.") == 0
    }
  })
}

// Only an unrecorded deal's form has every ending. Each of these is a few presses in it.
table Detour  | presses: List<Text> {
  accepted    | ["Mid was accepted"]
  off_ladder  | ["Signed", "Off the ladder for Cap"]
  broke_deal  | ["Lost", "Broke the deal for Cap"]
  left_open   | ["Lost", "Left open for Cap"]
  unexplained | ["Not recorded", "None was accepted for Cap"]
  taken_back  | ["Offered High", "High was accepted", "Take back High"]
  refused     | ["Lost", "Left open for Cap", "Signed", "Save report"]
  reloaded    | []
}

// Opens Fir's correction, types terms, and comes back to them after each tour.
fn expect_terms_outlast(tours: [List<Detour>]) {
  play_on_old_data((ann, _, fir_id) => {
    tab = ann.open_tab("/deals/{fir_id}/correct")
    for label in Detour.off_ladder.presses { tab.click(label) }
    for i, tour in tours {
      tab.type(cap_terms, "Terms {i}.")
      for detour in tour {
        if detour == :reloaded { tab.reload() }
        for label in detour.presses { tab.click(label) }
      }

      for label in Detour.off_ladder.presses { tab.click(label) }
      expect tab.value(cap_terms) == "Terms {i}."
    }
  })
}

test "the terms that were last typed are there after any other ending, even with a reload" {
  detour = each(Detour.all)
  expect_terms_outlast([[detour], [detour, :reloaded]])
}

test "typed terms are there after endings in any order" (detours: [Detour; 6]) {
  set_time_limit(5m)
  expect_terms_outlast([detours.map(it => it)])
}

test "removing a clause forgets its terms, whichever ending it had" {
  play_on_old_data((ann, _, fir_id) => {
    tab = ann.open_tab("/deals/{fir_id}/correct")
    for label in Detour.off_ladder.presses { tab.click(label) }
    tab.type(cap_terms, "Five times.")
    for label in each(Detour.broke_deal, :unexplained).presses { tab.click(label) }
    tab.click("Remove Cap")
    pick_clause(tab, "Cap")
    tab.click("Offered Low")
    for label in Detour.off_ladder.presses { tab.click(label) }
    expect tab.value(cap_terms) == ""
  })
}

// ## In the drafts of earlier releases

test "an unfinished correction keeps its ending, and the terms that were typed under another" {
  play_on_old_data((ann, _, _) => {
    tab = open_with_draft(ann, terms_draft)
    expect tab.is_checked("Broke the deal for Cap")
    tab.click("Off the ladder for Cap")
    tab.click("Save report")
    expect tab.texts(css(".agreed-terms p")) == ["Five times."]
  })
}

test "an unfinished correction keeps the terms that were set aside" {
  play_on_old_data((ann, _, _) => {
    tab = open_with_draft(ann, aside_draft)
    expect tab.is_checked("None was accepted for Cap")
    for label in Detour.off_ladder.presses { tab.click(label) }
    expect tab.value(cap_terms) == "Five times."
  })
}
