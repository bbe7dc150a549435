// What people type has to wrap on a phone. These tests need a layout, so they run in Chromium. Add
// each new screen or dialog to one of the tours.
import calls { Edit }
import test_tabs { BrowserTab, css }
import server/scenarios { TestClient }
import ./account
import ./funnels
import ./helpers/accounts { joined, signed_in }
import ./helpers/clauses { Ladder, add_worded_ladder, deciding }
import ./helpers/reporting { report, with_ending }
import ./helpers/teams { small_team }
import ./ladders { Words }
import ./main { play }
import ./people
import ./playbook { ClauseDetails }
import ./reports { Report }

with scenarios, test_tabs

test "a deal that's named after a file fits a phone" {
  play(() => {
    (_, ann, cap) = small_team()
    name = "Northwind_Logistics_Master_Services_Agreement_2027_Renewal_FINAL_signed_v12.docx"
    tab = ann.open_tab("/deals/{ann.send(Server.reports.add(report(name, [cap.offered([1])])))}")
    tab.resize(390, 800)
    expect tab.is_visible(name) and not tab.overflows_horizontally(css("html"))
  })
}

// W is the widest letter. Names that have to differ end in another.
fn wide(size: Int, last: Str = "W") -> Text { "W".repeat(size - 1) + last }

data LongestText { head: TestClient, ann: TestClient, clause: Ladder, deal_id: Text, bent_id: Text }

// All that can be typed is as long as it may be. The clause has a reworded step, a flagged one, a
// skipped one and a retired one. Of Ann's two deals, one was lost off the ladder.
fn longest_text() -> LongestText {
  (head, ann) = (signed_in("head"), joined("ann"))
  _ = ann.send(Server.account.rename(Edit.of("ann", wide(100))))
  _ = head.send(Server.account.rename(Edit.of("Head of Legal", wide(100, "H"))))
  head.send(Server.people.invite(wide(100, "I"), "{wide(64)}@{wide(63)}.example", :lawyer))
  _ = head.send(Server.funnels.set_often(Edit.of(5, 1)))

  words =
    ["V", "F", "S", "R"].map(last => Words { title: wide(80, last), text: wide(10_000, last) })
  clause = add_worded_ladder(head, ClauseDetails { name: wide(80), guidance: wide(1_000) }, words)
  sent = Report {
    ..report(wide(120), [clause.offered([1, 2, 3, 4], accepted: 1)]),
    note: wide(2_000),
  }

  deal_id = ann.send(Server.reports.add(sent))

  bent = report(wide(120, "T"), [clause.offered([1])])
  bent_id = ann.send(Server.reports.add(with_ending(bent, clause, :off_ladder, wide(10_000))))
  open = report(wide(120, "O"), [clause.offered([2])])
  _ = head.send(Server.reports.add(with_ending(open, clause, :left_open)))

  reworded = Words { title: wide(80), text: wide(10_000) }
  _ = head.send(Server.ladders.reword(clause.position_ids[0], Edit.of(words[0], reworded)))
  _ = head.send(
    Server.reports.add(
      report(wide(120), [clause.offered([1], accepted: 1, version: 2)], "2026-06-15")
    )
  )
  _ = head.send(Server.ladders.add(clause.id, Words { title: wide(80, "L"), text: wide(10_000) }))
  head.send(deciding(clause.position_ids[2], :skipped))
  head.send(deciding(clause.position_ids[3], :retired))
  LongestText { head, ann, clause, deal_id, bent_id }
}

// A phone, and the places where something hasn't fit it so far.
type Tour { tab: BrowserTab, misfits: List<Text> = [] }

fn Tour.new(person: TestClient) -> Tour {
  tab = person.open_tab("/")
  tab.resize(390, 800)
  Tour { tab }
}

// Nothing may scroll sideways or be cut off at its side, apart from a field and what only a screen
// reader gets. A table's menu button sticks out of its cell, whatever has been typed.
const boxes = "html, dialog, [popover], [role=listbox], [role=tablist], main, main :is(section, h1, h2, h3, p, li, label, button, small, .badge, td:not(:has(button))):not(.sr-only)"

fn Tour.look(edit self, place: Str) {
  if @tab.overflows_horizontally(css(boxes)) { @misfits.push(place.first_bytes(50)) }
}

fn Tour.visit(edit self, address: Str) {
  @tab.visit(address)
  @look(address)
}

fn Tour.click(edit self, label: Str) {
  @tab.click(label)
  @look(label)
}

// Opens a dialog or a menu, and closes it again.
fn Tour.open(edit self, label: Str) {
  @click(label)
  @tab.press("escape")
}

test "the longest text fits a phone on each screen that everyone has" {
  set_time_limit(5m)
  play(() => {
    LongestText { head, ann, clause, deal_id, bent_id } = longest_text()
    var tour = Tour(each(head, ann))
    for address in ["/", "/account", "/deals", "/deals/{bent_id}", "/deals/{deal_id}"] {
      tour.visit(address)
    }

    tour.open("Account")
    tour.open("Delete")
    tour.visit("/clauses/{clause.id}")
    tour.click("Wording history")
    tour.click("Terms")
    expect tour.tab.is_visible(wide(10_000))
    tour.click("Deal by deal")
    for filter in ["Signed or lost", "Ending"] { tour.open("Filter by {filter}") }
    tour.click("Filter by Accepted")
    tour.open(wide(80))
    tour.tab.paste("Search", wide(200))
    tour.look("a search that finds nothing")
    expect tour.misfits == []
  })
}

test "the longest names fit a phone with their marks" {
  set_time_limit(5m)
  play(() => {
    (head, ann, cap) = small_team()
    _ = ann.send(Server.account.rename(Edit.of("ann", wide(100))))
    ids = ["2027-02-10", "2027-02-11"].map(day => {
      ann.send(Server.reports.add(report(wide(120), [cap.offered([1], accepted: 1)], day)))
    })

    var tour = Tour(each(ann, head))
    for id in ids {
      tour.visit("/deals/{id}")
      expect tour.tab.is_visible(css(".duplicate")) and tour.tab.count(css(".matches a")) == 1
    }

    for address in ["/clauses/{cap.id}?tab=deals", "/deals"] {
      tour.visit(address)
      expect tour.tab.texts(css(".duplicate")) == ["Possible duplicate", "Possible duplicate"]
    }

    tour.click("Filter by Duplicates")
    tour.open("Possible duplicate")
    tour.look("just the marked deals")
    expect tour.misfits == []
  })
}

test "the longest text fits a phone in a report's forms" {
  set_time_limit(5m)
  play(() => {
    LongestText { ann, deal_id, bent_id, .. } = longest_text()
    var tour = Tour(ann)
    for id in [deal_id, bent_id] { tour.visit("/deals/{id}/correct") }
    tour.visit("/report")
    tour.tab.paste("Deal name", wide(120))
    tour.tab.type("Ended on", "2027-02-01")
    tour.click("Lost")
    tour.click("Add a clause that you negotiated")
    tour.tab.click(css("[role=option]"))
    tour.click("Offered {wide(80)}")
    tour.click("Earlier wordings and retired positions")
    tour.click("Save report")  // The refusal has the clause's name.
    expect tour.tab.has_text(css(".form-error"), wide(80))
    tour.open("Discard")
    expect tour.misfits == []
  })
}

test "the longest text fits a phone on the head's own screens" {
  set_time_limit(5m)
  play(() => {
    LongestText { head, clause, .. } = longest_text()
    var tour = Tour(head)
    tour.open("Change the threshold")
    tour.visit("/deals")
    tour.click("Filter by Lawyer")
    tour.open(wide(100))
    tour.open("Filter by Signed or lost")
    tour.visit("/clauses/{clause.id}?tab=terms")
    tour.click("Add to the ladder, from {wide(120, "T")}")
    tour.tab.type("Title", wide(80))
    tour.tab.press("escape")
    tour.look("a draft from terms")
    tour.visit("/playbook")
    tour.open("Add a clause")
    tour.visit("/playbook/{clause.id}")
    for label in ["Edit details", "Add a position", "Reword {wide(80)}"] { tour.open(label) }
    tour.visit("/people")
    tour.open("Invite someone")
    tour.click("Manage ann@example.com")
    tour.click("Make a head")
    expect tour.misfits == []
  })
}

test "the longest text fits a phone where a form quotes it" {
  set_time_limit(5m)
  play(() => {
    LongestText { ann, deal_id, .. } = longest_text()
    (address, saved) = ("/deals/{deal_id}/correct", ann.send(Server.reports.to_correct(deal_id)))
    var tour = Tour(ann)
    tour.visit(address)
    tour.tab.type("Deal name", wide(120, "A"))
    elsewhere = Report { ..saved, name: wide(120, "B"), note: wide(2_000, "B") }
    _ = ann.send(Server.reports.correct(deal_id, Edit.of(saved, elsewhere)))
    tour.click("Save report")  // It's stopped, to ask which name to keep.
    expect tour.tab.has_text(css("form"), wide(120, "B"))

    var second = Tour(ann)
    second.visit(address)  // It lists the first tab's draft.
    expect tour.misfits + second.misfits == []
  })
}
