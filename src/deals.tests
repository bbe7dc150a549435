import test_tabs { css }
import server/scenarios
import ./helpers/accounts { joined }
import ./helpers/clauses { add_ladder, rewording }
import ./helpers/reporting { report }
import ./helpers/teams { five_deals, small_team }
import ./main { play }

with scenarios

test "a lawyer's list has their own deals, and the head's has everyone's" with test_tabs {
  play(() => {
    ((head, ann, cap), bo) = (small_team(), joined("bo"))
    law = add_ladder(head, "Law", ["Ours"])
    expect ann.open_tab("/deals").is_visible("No deals have been reported yet.")
    acme = report("Acme", [cap.offered([1, 3], accepted: 3), law.offered([1])], "2027-01-05")
    _ = ann.send(Server.reports.add(acme))
    _ = bo.send(Server.reports.add(report("Birch", [cap.offered([1, 2])], "2027-02-10")))

    expect ann.open_tab("/deals").texts(css("td")) == ["Acme", "Jan 5, 2027", "Lost", "1 of 2", "3"]
    expect head.open_tab("/deals").texts(css("td")).join("|")
      == "Birch|bo|Feb 10, 2027|Lost|0 of 1|2|Acme|ann|Jan 5, 2027|Lost|1 of 2|3"
  })
}

test "the list shows and filters by signed or lost" with test_tabs {
  play(() => {
    tab = five_deals().ann.open_tab("/deals")
    (status, names): (Text, List<Text>) =
      each(("Signed", ["Acme", "Birch"]), ("Lost", ["Cedar", "Dune", "Elm"]))
    tab.click("Filter by Signed or lost")
    tab.click(status)
    expect tab.texts(css("td:first-child")).sorted() == names
    expect tab.texts(css("td:nth-child(3)")) == names.map(_ => status)
  })
}

test "an old report keeps the old wording" with test_tabs {
  play(() => {
    (head, ann, cap) = small_team()
    id = ann.send(Server.reports.add(report("Acme", [cap.offered([3, 1], accepted: 3)])))
    _ = head.send(rewording(cap.position_ids[0], "Low", "Lower"))
    tab = ann.open_tab("/deals/{id}")
    expect tab.texts(css(".rounds h3, .rounds .badge"))
      == ["High", "Accepted", "Low", "Earlier wording"]
    expect tab.texts(css(".contract-text"))
      == ["The parties agree: High.", "The parties agree: Low."]
  })
}

test "a colleague who is sent a report's address sees nothing of it" with test_tabs {
  play(() => {
    (_, ann, cap) = small_team()
    id = ann.send(Server.reports.add(report("Acme", [cap.offered([1])])))
    tab = joined("bo").open_tab("/deals/{id}")
    expect tab.is_visible("That report has been deleted, or isn't yours.")
    expect not tab.screen().contains("Acme")
  })
}

test "the head deletes a lawyer's report, after being asked" with test_tabs {
  play(() => {
    (head, ann, cap) = small_team()
    _ = ann.send(Server.reports.add(report("Acme", [cap.offered([1])])))
    tab = head.open_tab("/deals")
    tab.click("Acme")
    expect tab.is_visible("Ended Mar 1, 2027 · Reported by ann")
      and tab.is_visible("Broke the deal")
    tab.click("Delete")
    tab.click("Cancel")
    expect ann.send(Server.deals.list()).size == 1
    tab.click("Delete")
    tab.click("Delete report")
    expect tab.address() == "/deals" and ann.send(Server.deals.list()).is_empty()
  })
}
