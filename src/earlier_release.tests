// What the release before signed and lost deals left behind. It wrote the files in earlier_release/
// during a scene, so don't edit them.
//
// On the server, Cap has Low, Mid and High, and Law has Ours and Theirs. Ann has two deals: Fir
// offered Low and Mid with none accepted, and Gum offered Low, which was accepted. On her device
// are an unfinished report on Acme and an unfinished correction of Fir. A later release
// wrote terms_draft.json, in which she typed terms for Fir and then chose "Broke the deal".
import calls { Edit }
import json
import test_tabs { BrowserTab, css }
import server/scenarios { TestClient }
import ./deals
import ./helpers/accounts { signed_in }
import ./helpers/clauses { Ladder }
import ./helpers/reporting { report, scores, with_ending }
import ./helpers/screens { cap_terms, other_endings, pick_clause, rates, shown_endings, totals }
import ./main { play_on }
import ./playbook
import ./reports { Report }

with scenarios, test_tabs

const first_file: [u8] = embed "earlier_release/state.0"
const journal: [u8] = embed "earlier_release/state.1"
const end_mark: [u8] = embed "earlier_release/state.end"
const report_draft: [u8] = embed "earlier_release/report_draft.json"
const correction_draft: [u8] = embed "earlier_release/correction_draft.json"
const terms_draft: [u8] = embed "earlier_release/terms_draft.json"

// The scene is given Ann, Cap and Fir's id.
fn play_on_old_data(scene: fn(TestClient, Ladder, Text)) {
  files: [(Str, [u8])] = [
    ("data/state.0", first_file),
    ("data/state.1", journal),
    ("data/state.end", end_mark),
  ]
  play_on(files, () => {
    ann = signed_in("ann")
    cap = copy ann.send(Server.playbook.clauses())[0]
    fir_id = copy ann.send(Server.deals.list())[0].id
    scene(ann, Ladder { id: cap.id, position_ids: cap.positions.map(it => it.id) }, fir_id)
  })
}

fn open_with_draft(lawyer: TestClient, draft: [u8]) -> BrowserTab {
  (tab, fields) = (lawyer.open_tab("/"), json.parse(draft))
  tab.store(:unsent, "stet-draft/{fields.at("id").text()}", Text(draft.utf8_lossy()))
  tab.reload()
  tab.visit(fields.at("path").text())
  tab
}

test "saved deals open, with the tallies that they had" {
  play_on_old_data((ann, cap, fir_id) => {
    expect scores(ann, cap) == ["1/2", "0/1", "0/0"]
    tab = ann.open_tab("/")
    expect tab.is_visible("0 signed, 0 lost, 2 not recorded")
    expect totals(tab)[0]
      == "On the ladder 1, Off the ladder 0, Broke the deal 0, Left open 0, Not recorded 1"

    tab.visit("/deals/{fir_id}")
    expect tab.texts(css("h1, .rounds h3")) == ["Fir", "Low", "Mid"]
    expect shown_endings(tab) == ["Not recorded", "None accepted", "Not recorded"]
    tab.click("All deals")
    expect tab.texts(css("td:nth-child(3)")) == ["Not recorded", "Not recorded"]
    tab.click("Gum")
    expect shown_endings(tab) == ["Not recorded", "On the ladder"]

    tab.visit("/clauses/{cap.id}?tab=deals")
    tab.type("Search", "None accepted")
    scenarios.wait(2s)
    expect tab.texts(css("td a, td:nth-child(3), .trail li, .ending"))
      == ["Fir", "Not recorded", "Low", "Mid", "None accepted", "Not recorded"]
  })
}

test "a deal that was already saved is marked once it has a match" {
  play_on_old_data((ann, cap, fir_id) => {
    scenarios.move_clock(25h)  // The last test says why.
    _ = ann.send(Server.reports.add(report("fir", [cap.offered([1])])))
    tab = ann.open_tab("/deals")
    expect tab.texts(css("td:has(.duplicate) a")) == ["fir", "Fir"]
    tab.visit("/deals/{fir_id}")
    expect tab.texts(css(".matches a")) == ["Ended Mar 1, 2027 · Reported by ann"]
  })
}

test "an unfinished report keeps what was typed and picked" {
  play_on_old_data((ann, _, _) => {
    tab = open_with_draft(ann, report_draft)
    expect tab.value("Deal name") == "Acme" and tab.value("Note (optional)") == "Half done."
    expect tab.texts(css(".offers-made strong")) == ["Low", "Mid", "Ours"]
    expect tab.is_checked("Ours was accepted")
    expect tab.is_visible("“None was accepted” no longer fits. Say again how this clause ended.")
    tab.click("Lost")
    tab.click("Broke the deal for Cap")
    tab.click("Save report")
    expect shown_endings(tab) == ["Lost", "Broke the deal", "On the ladder"]
  })
}

test "an unfinished correction keeps what was typed and picked" {
  play_on_old_data((ann, cap, _) => {
    tab = open_with_draft(ann, correction_draft)
    tab.click("Save report")
    expect tab.is_visible("Half corrected.") and scores(ann, cap) == ["1/2", "0/1", "0/1"]
  })
}

test "an unfinished correction keeps its ending, and the terms that were typed under another" {
  play_on_old_data((ann, _, _) => {
    tab = open_with_draft(ann, terms_draft)
    expect tab.is_checked("Broke the deal for Cap")
    tab.click("Off the ladder for Cap")
    tab.click("Save report")
    expect tab.texts(css(".agreed-terms p")) == ["Five times."]
  })
}

test "a correction may leave a deal unrecorded, and otherwise needs a new ending for each clause" {
  play_on_old_data((ann, _, fir_id) => {
    tab = ann.open_tab("/deals/{fir_id}/correct")
    expect tab.is_checked("Not recorded") and other_endings(tab) == ["None was accepted"]
    tab.type("Note (optional)", "They went quiet.")

    // She can think better of it until she saves.
    if each(false, true) {
      for label in ["Lost", "Left open for Cap", "Not recorded", "None was accepted for Cap"] {
        tab.click(label)
      }
    }

    tab.click("Save report")
    expect tab.is_visible("They went quiet.") and shown_endings(tab)[0] == "Not recorded"

    tab.click("Correct")
    tab.click("Lost")
    tab.click("Save report")
    expect tab.is_visible("Cap: say how this clause ended.")
    tab.click("Left open for Cap")
    tab.click("Save report")
    expect shown_endings(tab) == ["Lost", "Left open"]
    expect rates(ann.open_tab("/"))[..2] == ["50% 1 of 2", "1 unanswered"]

    tab.click("Correct")
    expect not tab.is_visible("Not recorded") and not other_endings(tab).has("None was accepted")
  })
}

test "typed terms outlast a try of “None was accepted”, and aren't saved with it" {
  play_on_old_data((ann, cap, fir_id) => {
    before = ann.send(Server.reports.to_correct(fir_id))
    tab = ann.open_tab("/deals/{fir_id}/correct")
    for label in ["Signed", "Off the ladder for Cap"] { tab.click(label) }
    tab.type(cap_terms, "Five times.")
    for label in ["Not recorded", "None was accepted for Cap"] { tab.click(label) }
    if each(true, false) {
      for label in ["Signed", "Off the ladder for Cap"] { tab.click(label) }
      expect tab.value(cap_terms) == "Five times."
      tab.click("Save report")
      signed = report("Fir", [cap.offered([1, 2])], "2027-02-10", status: :signed)
      expect ann.send(Server.reports.to_correct(fir_id))
        == Report { ..with_ending(signed, cap, :off_ladder, "Five times."), note: before.note }
    } else {
      tab.click("Save report")
      expect shown_endings(tab) == ["Not recorded", "None accepted", "Not recorded"]
      expect ann.send(Server.reports.to_correct(fir_id)) == before
      expect scenarios.count_files_containing("Five times.") == 0
    }
  })
}

// Only an unrecorded deal's form has every ending. Each of these is a few presses in it.
table Detour  | presses: List<Text> {
  accepted    | ["Mid was accepted"]
  off_ladder  | ["Signed", "Off the ladder for Cap"]
  broke_deal  | ["Lost", "Broke the deal for Cap"]
  left_open   | ["Lost", "Left open for Cap"]
  unexplained | ["Not recorded", "None was accepted for Cap"]
  taken_back  | ["Offered High", "High was accepted", "Take back High"]
  refused     | ["Lost", "Left open for Cap", "Signed", "Save report"]
  reloaded    | []
}

// Opens Fir's correction, types terms, and comes back to them after each tour.
fn expect_terms_outlast(tours: [List<Detour>]) {
  play_on_old_data((ann, _, fir_id) => {
    tab = ann.open_tab("/deals/{fir_id}/correct")
    for label in Detour.off_ladder.presses { tab.click(label) }
    for i, tour in tours {
      tab.type(cap_terms, "Terms {i}.")
      for detour in tour {
        if detour == :reloaded { tab.reload() }
        for label in detour.presses { tab.click(label) }
      }

      for label in Detour.off_ladder.presses { tab.click(label) }
      expect tab.value(cap_terms) == "Terms {i}."
    }
  })
}

test "the terms that were last typed are there after any other ending, even with a reload" {
  detour = each(Detour.all)
  expect_terms_outlast([[detour], [detour, :reloaded]])
}

test "typed terms are there after endings in any order" (detours: [Detour; 6]) {
  set_time_limit(5m)
  expect_terms_outlast([detours.map(it => it)])
}

test "removing a clause forgets its terms, whichever ending it had" {
  play_on_old_data((ann, _, fir_id) => {
    tab = ann.open_tab("/deals/{fir_id}/correct")
    for label in Detour.off_ladder.presses { tab.click(label) }
    tab.type(cap_terms, "Five times.")
    for label in each(Detour.broke_deal, :unexplained).presses { tab.click(label) }
    tab.click("Remove Cap")
    pick_clause(tab, "Cap")
    tab.click("Offered Low")
    for label in Detour.off_ladder.presses { tab.click(label) }
    expect tab.value(cap_terms) == ""
  })
}

test "an unrecorded deal has only the old choices, and can't go back once it's recorded" {
  play_on_old_data((ann, cap, fir_id) => {
    // A scene's clients draw the idempotency keys that the old scene's did, which last for a day.
    scenarios.move_clock(25h)
    unrecorded = ann.send(Server.reports.to_correct(fir_id))
    lost = report("Fir", [cap.offered([1, 2])], "2027-02-10")
    mixed = Report { ..lost, status: :not_recorded }
    expect ann.send(Server.reports.correct(fir_id, Edit.of(unrecorded, mixed))) fails e
      and e.message == "Cap: that ending needs a deal that was signed or lost."

    _ = ann.send(Server.reports.correct(fir_id, Edit.of(unrecorded, lost)))
    expect ann.send(Server.reports.correct(fir_id, Edit.of(lost, unrecorded))) fails e
      and e.message == "Say whether the deal was signed or lost."
  })
}
