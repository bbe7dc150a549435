// The deals and the unfinished work that earlier releases left behind.
import calls { Edit }
import test_tabs { css }
import server/scenarios
import ./helpers/old_data {
  correction_draft, open_with_draft, outlast_old_keys, play_on_old_data, report_draft,
}
import ./helpers/reporting { report, scores }
import ./helpers/screens { other_endings, rates, shown_endings, totals }
import ./reports { Report }

with scenarios, test_tabs

test "saved deals open, with the tallies that they had" {
  play_on_old_data((ann, cap, fir_id) => {
    expect scores(ann, cap) == ["1/2", "0/1", "0/0"]
    tab = ann.open_tab("/")
    expect tab.is_visible("0 signed, 0 lost, 2 not recorded")
    expect totals(tab)[0]
      == "On the ladder 1, Off the ladder 0, Broke the deal 0, Left open 0, Not recorded 1"

    tab.visit("/deals/{fir_id}")
    expect tab.texts(css("h1, .rounds h3")) == ["Fir", "Low", "Mid"]
    expect shown_endings(tab) == ["Not recorded", "None accepted", "Not recorded"]
    tab.click("All deals")
    expect tab.texts(css("td:nth-child(3)")) == ["Not recorded", "Not recorded"]
    tab.click("Gum")
    expect shown_endings(tab) == ["Not recorded", "On the ladder"]

    tab.visit("/clauses/{cap.id}?tab=deals")
    tab.type("Search", "None accepted")
    scenarios.wait(2s)
    expect tab.texts(css("td a, td:nth-child(3), .trail li, .ending"))
      == ["Fir", "Not recorded", "Low", "Mid", "None accepted", "Not recorded"]
  })
}

test "a deal that was already saved is marked once it has a match" {
  play_on_old_data((ann, cap, fir_id) => {
    outlast_old_keys()
    _ = ann.send(Server.reports.add(report("fir", [cap.offered([1])])))
    tab = ann.open_tab("/deals")
    expect tab.texts(css("td:has(.duplicate) a")) == ["fir", "Fir"]
    tab.visit("/deals/{fir_id}")
    expect tab.texts(css(".matches a")) == ["Ended Mar 1, 2027 · Reported by ann"]
  })
}

test "an unfinished report keeps what was typed and picked" {
  play_on_old_data((ann, _, _) => {
    tab = open_with_draft(ann, report_draft)
    expect tab.value("Deal name") == "Acme" and tab.value("Note (optional)") == "Half done."
    expect tab.texts(css(".offers-made strong")) == ["Low", "Mid", "Ours"]
    expect tab.is_checked("Ours was accepted")
    expect tab.is_visible("“None was accepted” no longer fits. Say again how this clause ended.")
    tab.click("Lost")
    tab.click("Broke the deal for Cap")
    tab.click("Save report")
    expect shown_endings(tab) == ["Lost", "Broke the deal", "On the ladder"]
  })
}

test "an unfinished correction keeps what was typed and picked" {
  play_on_old_data((ann, cap, _) => {
    tab = open_with_draft(ann, correction_draft)
    tab.click("Save report")
    expect tab.is_visible("Half corrected.") and scores(ann, cap) == ["1/2", "0/1", "0/1"]
  })
}

test "a correction may leave a deal unrecorded, and otherwise needs a new ending for each clause" {
  play_on_old_data((ann, _, fir_id) => {
    tab = ann.open_tab("/deals/{fir_id}/correct")
    expect tab.is_checked("Not recorded") and other_endings(tab) == ["None was accepted"]
    tab.type("Note (optional)", "They went quiet.")

    // She can think better of it until she saves.
    if each(false, true) {
      for label in ["Lost", "Left open for Cap", "Not recorded", "None was accepted for Cap"] {
        tab.click(label)
      }
    }

    tab.click("Save report")
    expect tab.is_visible("They went quiet.") and shown_endings(tab)[0] == "Not recorded"

    tab.click("Correct")
    tab.click("Lost")
    tab.click("Save report")
    expect tab.is_visible("Cap: say how this clause ended.")
    tab.click("Left open for Cap")
    tab.click("Save report")
    expect shown_endings(tab) == ["Lost", "Left open"]
    expect rates(ann.open_tab("/"))[..2] == ["50% 1 of 2", "1 unanswered"]

    tab.click("Correct")
    expect not tab.is_visible("Not recorded") and not other_endings(tab).has("None was accepted")
  })
}

test "an unrecorded deal has only the old choices, and can't go back once it's recorded" {
  play_on_old_data((ann, cap, fir_id) => {
    outlast_old_keys()
    unrecorded = ann.send(Server.reports.to_correct(fir_id))
    lost = report("Fir", [cap.offered([1, 2])], "2027-02-10")
    mixed = Report { ..lost, status: :not_recorded }
    expect ann.send(Server.reports.correct(fir_id, Edit.of(unrecorded, mixed))) fails e
      and e.message == "Cap: that ending needs a deal that was signed or lost."

    _ = ann.send(Server.reports.correct(fir_id, Edit.of(unrecorded, lost)))
    expect ann.send(Server.reports.correct(fir_id, Edit.of(lost, unrecorded))) fails e
      and e.message == "Say whether the deal was signed or lost."
  })
}
