// What the release before signed and lost deals left behind. It wrote the files in
// ../earlier_release/ during a scene, so don't edit them.
//
// On the server, Cap has Low, Mid and High, and Law has Ours and Theirs. Ann has two deals: Fir
// offered Low and Mid with none accepted, and Gum offered Low, which was accepted.
import json
import test_tabs { BrowserTab }
import server/scenarios { TestClient }
import ../deals
import ../main { play_on }
import ../playbook
import ./accounts { signed_in }
import ./clauses { Ladder }

const first_file: [u8] = embed "../earlier_release/state.0"
const journal: [u8] = embed "../earlier_release/state.1"
const end_mark: [u8] = embed "../earlier_release/state.end"

// On Ann's device are an unfinished report on Acme and an unfinished correction of Fir.
pub const report_draft: [u8] = embed "../earlier_release/report_draft.json"
pub const correction_draft: [u8] = embed "../earlier_release/correction_draft.json"

// A later release wrote this one, after she typed terms for Fir and chose "Broke the deal".
pub const terms_draft: [u8] = embed "../earlier_release/terms_draft.json"

// In this one, from the release that began to set terms aside, she chose "None was accepted".
pub const aside_draft: [u8] = embed "../earlier_release/aside_draft.json"

// The scene is given Ann, Cap and Fir's id.
pub fn play_on_old_data(scene: fn(TestClient, Ladder, Text)) {
  files: [(Str, [u8])] = [
    ("data/state.0", first_file),
    ("data/state.1", journal),
    ("data/state.end", end_mark),
  ]
  play_on(files, () => {
    ann = signed_in("ann")
    cap = copy ann.send(Server.playbook.clauses())[0]
    fir_id = copy ann.send(Server.deals.list())[0].id
    scene(ann, Ladder { id: cap.id, position_ids: cap.positions.map(it => it.id) }, fir_id)
  })
}

// Call this before a client saves anything. Clients draw the same idempotency keys in every scene,
// and for a day the server takes those of the old scene for repeats.
pub fn outlast_old_keys() { scenarios.move_clock(25h) }

pub fn open_with_draft(lawyer: TestClient, draft: [u8]) -> BrowserTab {
  (tab, fields) = (lawyer.open_tab("/"), json.parse(draft))
  tab.store(:unsent, "stet-draft/{fields.at("id").text()}", Text(draft.utf8_lossy()))
  tab.reload()
  tab.visit(fields.at("path").text())
  tab
}
