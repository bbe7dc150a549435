import server/scenarios { Reply }
import ./main { play }
import ./playbook { ClauseDetails }
import ./reports { report, small_team }

with scenarios

// Each of these reads the same as the others, but for its case.
table Word   | text: Str {
  plain      | "Caf\u{e9}"
  capitals   | "CAF\u{c9}"
  decomposed | "Cafe\u{301}"
  hyphenated | "Ca\u{ad}f\u{e9}"
  marked     | "\u{200e}Caf\u{e9}\u{200b}"
}

table Gap  | text: Str {
  space    | " "
  double   | "  "
  no_break | "\u{a0}"
  tab      | "\t"
  padded   | " \u{200b} "
}

// One way of writing "Café Café".
data Spelling { margin: Gap?, first: Word, gap: Gap, second: Word }

fn Spelling.text(self) -> Text {
  margin = @margin?.text else ""
  "{margin}{@first.text}{@gap.text}{@second.text}{margin}"
}

fn expect_taken_once(first: Spelling, second: Spelling, use_name: fn(Text) -> Reply) {
  expect use_name(first.text()).status() == 200
  refusal = use_name(second.text())
  expect refusal.status() == 400 and refusal.contains("already")
  for different in ["Cafe Cafe", "CaféCafé", "Café-Café", "Café Café 2"] {
    expect use_name(different).status() == 200
  }
}

test "a name is taken just if it reads like another" (first: Spelling, second: Spelling) {
  play(() => {
    (head, ann, cap) = small_team()
    expect_taken_once(first, second, name => {
      ann.post_call(Server.reports.add(report(name, [cap.offered([1])])))
    })

    expect_taken_once(first, second, name => {
      head.post_call(Server.playbook.add(ClauseDetails { name }))
    })
  })
}
