// Writing a scene's playbook, and naming its steps.
import calls { Edit, Seen }
import server/scenarios { TestClient }
import ../ladders { Decision, Words }
import ../negotiations { Offer }
import ../playbook { ClauseDetails }
import ../reports { ClauseReport }
import ../state { Standing }

// A clause's id, and those of its positions.
pub data Ladder { id: Text, position_ids: List<Text> }

// Steps count from 1.
pub fn Ladder.offer(self, step: Int, version: Int = 1) -> Offer {
  Offer { position_id: @position_ids[step - 1], version }
}

// Describes a negotiation in which each of `steps` was offered in that version of its wording.
pub fn Ladder.offered(self, steps: [Int], accepted: Int? = none, version: Int = 1) -> ClauseReport {
  ClauseReport {
    clause_id: @id,
    offers: steps.map(step => @offer(step, version: version)),
    outcome: if accepted is some(step) {
      :accepted(@offer(step, version: version))
    } else {
      :none_accepted
    },
  }
}

pub fn words(title: Str) -> Words { Words { title, text: "The parties agree: {title}." } }

pub fn add_ladder(head: TestClient, name: Str, titles: [Str]) -> Ladder {
  add_worded_ladder(head, ClauseDetails { name }, titles.map(title => words(title)))
}

pub fn add_worded_ladder(head: TestClient, details: ClauseDetails, positions: [Words]) -> Ladder {
  id = head.send(Server.playbook.add(details))
  Ladder { id, position_ids: positions.map(it => head.send(Server.ladders.add(id, it))) }
}

pub fn rewording(position_id: Str, was: Str, now: Str) -> calls.ExportCall<Words> {
  Server.ladders.reword(position_id, Edit.of(words(was), words(now)))
}

// Changes the standing of a position that's in use, and has its first wording.
pub fn deciding(position_id: Str, standing: Standing) -> calls.ExportCall<()> {
  Server.ladders.set_standing(
    Seen.of(Decision { position_id, version: 1, standing: :in_use }),
    standing,
  )
}
