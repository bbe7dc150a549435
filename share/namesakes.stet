// Finding a deal that a report may be repeating. The page does this itself, so that its warning
// doesn't wait for the network.
import time
import ./names { key_of }

pub data OwnDeal { id: Text, name_key: Text, ended_on: time.Date }

// `corrected_id` is the deal that the report would replace, if any.
pub fn latest_namesake(own: [OwnDeal], name: Str, corrected_id: Str?) -> OwnDeal? {
  claim (result is none)
    == (every it in own { corrected_id == it.id or it.name_key != key_of(name) })
  claim if result is some(found) {
    own.has(found)
      and corrected_id != found.id
      and found.name_key == key_of(name)
      and every it in own {
        if corrected_id != it.id and it.name_key == key_of(name) { it.ended_on <= found.ended_on }
      }
  }

  key = key_of(name)
  namesakes = own.filter(it => corrected_id != it.id and it.name_key == key)
  copy try namesakes.max_by(it => it.ended_on)
}
