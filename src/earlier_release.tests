// What the release before signed and lost deals left behind. It wrote the files in earlier_release/
// during a scene, so don't edit them.
//
// On the server, Cap has Low, Mid and High, and Law has Ours and Theirs. Ann has two deals: Fir
// offered Low and Mid with none accepted, and Gum offered Low, which was accepted. On her device
// are an unfinished report on Acme and an unfinished correction of Fir.
import json
import test_tabs { BrowserTab, css }
import server/scenarios { TestClient }
import ./account { signed_in }
import ./deals
import ./funnels { scores }
import ./main { play_on }
import ./playbook { Ladder }

with scenarios, test_tabs

const first_file: [u8] = embed "earlier_release/state.0"
const journal: [u8] = embed "earlier_release/state.1"
const end_mark: [u8] = embed "earlier_release/state.end"
const report_draft: [u8] = embed "earlier_release/report_draft.json"
const correction_draft: [u8] = embed "earlier_release/correction_draft.json"

// The scene is given Ann, Cap and Fir's id.
fn play_on_old_data(scene: fn(TestClient, Ladder, Text)) {
  files: [(Str, [u8])] = [
    ("data/state.0", first_file),
    ("data/state.1", journal),
    ("data/state.end", end_mark),
  ]
  play_on(files, () => {
    ann = signed_in("ann")
    cap = copy ann.send(Server.playbook.clauses())[0]
    fir_id = copy ann.send(Server.deals.list())[0].id
    scene(ann, Ladder { id: cap.id, position_ids: cap.positions.map(it => it.id) }, fir_id)
  })
}

fn open_with_draft(lawyer: TestClient, draft: [u8]) -> BrowserTab {
  (tab, fields) = (lawyer.open_tab("/"), json.parse(draft))
  tab.store(:unsent, "stet-draft/{fields.at("id").text()}", Text(draft.utf8_lossy()))
  tab.reload()
  tab.visit(fields.at("path").text())
  tab
}

test "saved deals open, with the tallies that they had" {
  play_on_old_data((ann, cap, fir_id) => {
    expect scores(ann, cap) == ["1/2", "0/1", "0/0"]
    expect ann.open_tab("/deals/{fir_id}").texts(css("h1, .rounds h3")) == ["Fir", "Low", "Mid"]
  })
}

test "an unfinished report keeps what was typed and picked" {
  play_on_old_data((ann, _, _) => {
    tab = open_with_draft(ann, report_draft)
    expect tab.value("Deal name") == "Acme" and tab.value("Note (optional)") == "Half done."
    expect tab.texts(css(".offers-made strong")) == ["Low", "Mid", "Ours"]
    expect tab.is_checked("Ours was accepted")
  })
}

test "an unfinished correction keeps what was typed and picked" {
  play_on_old_data((ann, cap, _) => {
    tab = open_with_draft(ann, correction_draft)
    tab.click("Save report")
    expect tab.is_visible("Half corrected.") and scores(ann, cap) == ["1/2", "0/1", "0/1"]
  })
}
