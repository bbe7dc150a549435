import calls { Edit }
import test_tabs { BrowserTab, css }
import server/scenarios { TestClient }
import ./account { joined }
import ./bending { Team, birch_terms, five_deals }
import ./main { play }
import ./people { invited }
import ./playbook { Ladder }
import ./reports { report, with_ending }

with scenarios, test_tabs

fn open_terms(reader: TestClient, ladder: Ladder) -> BrowserTab {
  tab = reader.open_tab("/clauses/{ladder.id}")
  tab.click("Terms off the ladder")
  tab
}

fn shown_terms(tab: BrowserTab) -> List<Text> { tab.texts(css(".terms p")) }

fn add_terms(lawyer: TestClient, ladder: Ladder, name: Str, ended_on: Str) {
  sent = report(name, [ladder.offered([1])], ended_on)
  _ = lawyer.send(Server.reports.add(with_ending(sent, ladder, :off_ladder, "For {name}.")))
}

test "terms are read by their lawyer and the head, and by no colleague" {
  play(() => {
    Team { head, ann, cap, .. } = five_deals()
    bos = open_terms(joined("bo"), cap)
    expect bos.is_visible("No terms to show.") and not bos.received_text().contains("five times")

    tab = open_terms(each(ann, head), cap)
    expect shown_terms(tab) == [birch_terms]
    tab.click("Birch")
    expect tab.texts(css("h1, .agreed-terms p")) == ["Birch", birch_terms]
  })
}

test "a clause's tab has its own terms of the period, with the latest end date first" {
  play(() => {
    (Team { head, ann, cap, law, .. }, bo) = (five_deals(), joined("bo"))
    add_terms(bo, cap, "Fern", "2027-02-16")
    add_terms(ann, cap, "Grove", "2026-12-31")
    add_terms(ann, cap, "Heath", "2027-02-20")
    add_terms(ann, law, "Ivy", "2027-02-20")
    expect shown_terms(open_terms(ann, cap)) == ["For Heath.", birch_terms, "For Grove."]

    tab = open_terms(head, cap)
    expect shown_terms(tab) == ["For Heath.", "For Fern.", birch_terms, "For Grove."]
    expect tab.texts(css("td:first-child"))[..2] == ["Heath by ann", "Fern by bo"]
    tab.type("Period", "last_3_months")
    expect shown_terms(tab) == ["For Heath.", "For Fern.", birch_terms]
  })
}

test "terms leave the tab when their clause is given another ending" {
  play(() => {
    Team { head, ann, cap, ids, .. } = five_deals()
    saved = ann.send(Server.reports.to_correct(ids["Birch"]))
    fixed = report("Birch", [cap.offered([1], accepted: 1)])
    _ = ann.send(Server.reports.correct(ids["Birch"], Edit.of(saved, fixed)))
    expect head.send(Server.terms.list(cap.id, :all_time)).is_empty()
  })
}

test "a head who is made a lawyer no longer reads the team's terms" {
  play(() => {
    (Team { head, cap, .. }, (deputy, deputy_id)) = (five_deals(), invited("deputy", :head))
    expect deputy.send(Server.terms.list(cap.id, :all_time)).size == 1
    head.send(Server.people.set_role(deputy_id, :lawyer))
    expect deputy.send(Server.terms.list(cap.id, :all_time)).is_empty()
  })
}
