import calls { Edit }
import test_tabs { css }
import server/scenarios { Reply }
import ../share/names { key_of }
import ./account
import ./helpers/clauses { add_ladder }
import ./helpers/reporting { report }
import ./helpers/teams { small_team }
import ./main { play }
import ./people
import ./playbook { ClauseDetails }
import ./reports

with scenarios

// Each of these reads the same as the others, but for its case.
table Word   | text: Str {
  plain      | "Caf\u{e9}"
  capitals   | "CAF\u{c9}"
  decomposed | "Cafe\u{301}"
  hyphenated | "Ca\u{ad}f\u{e9}"
  marked     | "\u{200e}Caf\u{e9}\u{200b}"
}

table Gap  | text: Str {
  space    | " "
  double   | "  "
  no_break | "\u{a0}"
  tab      | "\t"
  padded   | " \u{200b} "
}

// One way of writing "Café Café".
data Spelling { margin: Gap?, first: Word, gap: Gap, second: Word }

fn Spelling.text(self) -> Text {
  margin = @margin?.text else ""
  "{margin}{@first.text}{@gap.text}{@second.text}{margin}"
}

fn expect_taken_once(first: Spelling, second: Spelling, use_name: fn(Text) -> Reply) {
  expect use_name(first.text()).status() == 200
  refusal = use_name(second.text())
  expect refusal.status() == 400 and refusal.contains("already")
  for different in ["Cafe Cafe", "CaféCafé", "Café-Café", "Café Café 2"] {
    expect use_name(different).status() == 200
  }
}

test "a name is taken just if it reads like another" (first: Spelling, second: Spelling) {
  play(() => {
    (head, ann, cap) = small_team()
    expect_taken_once(first, second, name => {
      ann.post_call(Server.reports.add(report(name, [cap.offered([1])])))
    })

    expect_taken_once(first, second, name => {
      head.post_call(Server.playbook.add(ClauseDetails { name }))
    })
  })
}

// ## Quotes and dashes

// Each begins with the mark on the keyboard, which the others count as.
const spellings: List<Text> = [
  "'\u{2018}\u{2019}",
  "\"\u{201c}\u{201d}",
  "-\u{2010}\u{2011}\u{2012}\u{2013}\u{2014}\u{2015}",
]

test "of all of Unicode, just those count as a typed quote or hyphen" {
  set_time_limit(2m)
  for marks in spellings {
    typed = key_of("O{Char(marks[0])}Neil")
    var alike = ""
    for code in 0..=0x10ffff {
      char = Char.of(code) else continue
      if key_of("O{char}Neil") == typed { alike.push_char(char) }
    }

    expect alike == marks
  }
}

test "every comparison and search of names takes a pasted mark for the typed one" with test_tabs {
  play(() => {
    (head, ann, cap) = small_team()
    marks = each(spellings)
    pasted: Text = "A{marks[1..]}Z"
    typed: Text = "A{marks[..1].repeat(marks.char_count() - 1)}Z"
    (first, second) = each((pasted, typed), (typed, pasted))

    clause = add_ladder(head, first, ["Only"])
    _ = head.send(Server.account.rename(Edit.of("Head of Legal", first)))
    _ = ann.send(Server.reports.add(report(first, [clause.offered([1])])))
    other_deal = report("Other", [cap.offered([1])])
    other_id = ann.send(Server.reports.add(other_deal))
    (cap_details, renamed_deal) =
      (ClauseDetails { name: "Cap" }, report(second, other_deal.clauses))
    for reply in [
      head.post_call(Server.playbook.add(ClauseDetails { name: second })),
      head.post_call(Server.playbook.describe(cap.id, Edit.of(cap_details, ClauseDetails {
        name: second,
      }))),
      head.post_call(Server.people.invite(second, "cy@example.com", :lawyer)),
      ann.post_call(Server.account.rename(Edit.of("ann", second))),
      ann.post_call(Server.reports.add(renamed_deal)),
      ann.post_call(Server.reports.correct(other_id, Edit.of(other_deal, renamed_deal))),
    ] {
      expect reply.status() == 400 and reply.contains("already")
    }

    tab = ann.open_tab("/report")
    tab.type("Deal name", second)
    expect tab.count(css(".namesake")) == 1
    tab.type("Add a clause that you negotiated", second)
    expect tab.texts(css("[role=option]")) == [first]

    // A table's search box is Stet's own, and finds U+2015 only as itself (README.md, Limits).
    tab.visit("/deals")
    up_to_bar = if second == pasted { pasted.cut_text("\u{2015}").0 } else { typed.first_bytes(6) }
    tab.type("Search", up_to_bar)
    scenarios.wait(2s)
    expect tab.texts(css("td a")) == [first]
  })
}
