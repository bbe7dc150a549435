import calls { Edit }
import test_tabs { BrowserTab, css }
import server/scenarios { TestClient, becomes_true }
import ./helpers/accounts { invited }
import ./helpers/clauses { Ladder }
import ./helpers/reporting { deal_id, delete_deal, report, with_ending }
import ./helpers/screens { totals }
import ./helpers/teams { Team, birch_terms, five_deals }
import ./main { play }
import ./people
import ./reports

with scenarios, test_tabs

fn open_terms(reader: TestClient, ladder: Ladder) -> BrowserTab {
  tab = reader.open_tab("/clauses/{ladder.id}")
  tab.click("Terms")
  tab
}

fn shown_terms(tab: BrowserTab) -> List<Text> { tab.texts(css(".terms p")) }

fn add_terms(lawyer: TestClient, ladder: Ladder, name: Str, ended_on: Str) {
  sent = report(name, [ladder.offered([1])], ended_on)
  _ = lawyer.send(Server.reports.add(with_ending(sent, ladder, :off_ladder, "For {name}.")))
}

test "terms are read by their lawyer and the head, and by no colleague" {
  play(() => {
    Team { head, ann, bo, cap, .. } = five_deals()
    bos = open_terms(bo, cap)
    expect bos.is_visible("No terms to show.") and not bos.received_text().contains("five times")

    tab = open_terms(each(ann, head), cap)
    expect shown_terms(tab) == [birch_terms]
    tab.click("Birch")
    expect tab.texts(css("h1, .agreed-terms p")) == ["Birch", birch_terms]
  })
}

test "a clause's tab has its own terms of the period, with the latest end date first" {
  play(() => {
    Team { head, ann, bo, cap, law } = five_deals()
    add_terms(bo, cap, "Fern", "2027-02-16")
    add_terms(ann, cap, "Grove", "2026-12-31")
    add_terms(ann, cap, "Heath", "2027-02-20")
    add_terms(ann, law, "Ivy", "2027-02-20")
    expect shown_terms(open_terms(ann, cap)) == ["For Heath.", birch_terms, "For Grove."]

    tab = open_terms(head, cap)
    expect shown_terms(tab) == ["For Heath.", "For Fern.", birch_terms, "For Grove."]
    expect tab.texts(css("td:first-child"))[..2] == ["Heath by ann", "Fern by bo"]
    tab.type("Period", "last_3_months")
    expect shown_terms(tab) == ["For Heath.", "For Fern.", birch_terms]
  })
}

test "terms leave the tab when their clause is given another ending" {
  play(() => {
    Team { head, ann, cap, .. } = five_deals()
    birch = deal_id(ann, "Birch")
    saved = ann.send(Server.reports.to_correct(birch))
    fixed = report("Birch", [cap.offered([1], accepted: 1)])
    _ = ann.send(Server.reports.correct(birch, Edit.of(saved, fixed)))
    expect head.send(Server.terms.list(cap.id, :all_time)).is_empty()
  })
}

test "a head who is made a lawyer no longer reads the team's terms" {
  play(() => {
    (Team { head, cap, .. }, (deputy, deputy_id)) = (five_deals(), invited("deputy", :head))
    expect deputy.send(Server.terms.list(cap.id, :all_time)).size == 1
    head.send(Server.people.set_role(deputy_id, :lawyer))
    expect deputy.send(Server.terms.list(cap.id, :all_time)).is_empty()
  })
}

// ## Adding terms to the ladder

const add_birch = "Add to the ladder, from Birch"

fn last_step(reader: TestClient, ladder: Ladder) -> List<Text> {
  tab = reader.open_tab("/clauses/{ladder.id}")
  tab.texts(css(".funnel > li:last-child :is(.step-number, strong, .contract-text, .rate)"))
}

test "the head adds terms to the ladder in words of their own, which then have no tie to the deal" {
  play(() => {
    Team { head, ann, bo, cap, .. } = five_deals()
    birch = deal_id(ann, "Birch")
    desk = open_terms(ann, cap)
    expect not desk.screen().contains("Add to the ladder")

    tab = open_terms(head, cap)
    tab.click(add_birch)
    expect tab.value("Title") == "" and tab.value("Wording") == birch_terms
    expect tab.has_text(css("dialog .alert"), "Everyone on the team will see this")
    tab.type("Title", "Five times")
    tab.type("Wording", "The cap is five times the fees.")
    expect last_step(bo, cap)[1] == "High"
    tab.click("Add position")

    added: List<Text> = ["4", "Five times", "The cap is five times the fees.", "Not offered"]
    for reader in [head, ann, bo] { expect last_step(reader, cap) == added }
    expect shown_terms(tab) == [birch_terms]
    tab.click("Funnel")
    expect totals(tab)[0].contains("Off the ladder 1")

    saved = ann.send(Server.reports.to_correct(birch))
    fixed = with_ending(saved, cap, :off_ladder, "Six times.")
    _ = ann.send(Server.reports.correct(birch, Edit.of(saved, fixed)))
    expect last_step(bo, cap) == added

    delete_deal(ann, birch)
    tab.reload()
    expect totals(tab)[0].contains("Off the ladder 0") and last_step(bo, cap) == added
  })
}

test "terms can be added as they are, even if their deal is deleted while the form is open" {
  play(() => {
    team = five_deals()
    tab = open_terms(team.head, team.cap)
    tab.click(add_birch)
    tab.type("Title", "Five times")
    delete_deal(team.ann, deal_id(team.ann, "Birch"))
    expect becomes_true(20s, () => tab.count(css(".terms")) == 0)
    tab.click("Add position")
    expect last_step(team.ann, team.cap) == ["4", "Five times", birch_terms, "Not offered"]
  })
}

test "a draft from one deal's terms is only for those terms" {
  play(() => {
    Team { head, ann, cap, .. } = five_deals()
    add_terms(ann, cap, "Fern", "2027-02-16")
    tab = open_terms(head, cap)
    tab.click(add_birch)
    tab.type("Title", "Five times")
    tab.press("escape")
    tab.click("Add to the ladder, from Fern")
    expect tab.value("Title") == "" and tab.value("Wording") == "For Fern."
    tab.click("Cancel")
    tab.click(add_birch)
    expect tab.value("Title") == "Five times" and tab.value("Wording") == birch_terms

    tab.visit("/playbook/{cap.id}")
    tab.click("Add a position")
    expect tab.value("Wording") == "" and not tab.is_visible(css("dialog .alert"))
  })
}
