import calls { Edit }
import test_tabs { css }
import server/scenarios
import ./helpers/accounts { invited, joined }
import ./helpers/clauses { add_ladder, rewording, words }
import ./helpers/reporting { report }
import ./helpers/teams { Team, five_deals, small_team }
import ./ladders { Words }
import ./main { play }
import ./people
import ./reports

with scenarios

test "a clause lists everyone's offers, but names a deal only to its lawyer and the head"
    with test_tabs {
  play(() => {
    ((head, ann, cap), bo) = (small_team(), joined("bo"))
    law = add_ladder(head, "Law", ["Ours"])
    _ = ann.send(
      Server.reports.add(report("Acme", [cap.offered([3, 2], accepted: 3)], "2026-11-05"))
    )
    _ = ann.send(Server.reports.add(report("Cedar", [law.offered([1])])))
    _ = bo.send(Server.reports.add(report("Birch", [law.offered([1]), cap.offered([1])])))
    _ = head.send(rewording(cap.position_ids[0], "Low", "Lower"))

    address = "/clauses/{cap.id}?tab=deals"
    office = head.open_tab(address)
    expect office.texts(css("td:first-child")) == ["Birch by bo", "Acme by ann"]
    office.click("Filter by Accepted")
    office.click("High")
    expect office.texts(css("td:first-child")) == ["Acme by ann"]

    tab = ann.open_tab(address)
    expect tab.texts(css("td:first-child")) == ["A colleague's deal", "Acme by ann"]
    expect tab.texts(css("td:nth-child(2)")) == ["March 2027", "November 2026"]
    expect tab.texts(css(".trail li")) == ["Low (version 1)", "Accepted: High", "Middle"]
    expect tab.texts(css(".ending")) == ["Broke the deal", "On the ladder"]

    tab.type("Period", "last_3_months")
    expect tab.texts(css("td:first-child")) == ["A colleague's deal"]
  })
}

test "a head who is made a lawyer no longer sees the names" {
  play(() => {
    ((head, ann, cap), (deputy, deputy_id)) = (small_team(), invited("deputy", :head))
    _ = ann.send(Server.reports.add(report("Acme", [cap.offered([1])])))
    expect deputy.send(Server.trails.list(cap.id, :all_time))[0].deal?.name == "Acme"
    head.send(Server.people.set_role(deputy_id, :lawyer))
    expect deputy.send(Server.trails.list(cap.id, :all_time))[0].deal is none
  })
}

test "filtering by a wording leaves out the deals that accepted an earlier one" with test_tabs {
  play(() => {
    (head, ann, cap) = small_team()
    _ = ann.send(Server.reports.add(report("Acme", [cap.offered([1], accepted: 1)])))
    change = Edit.of(words("Low"), Words { title: "Low", text: "Much less." })
    _ = head.send(Server.ladders.reword(cap.position_ids[0], change))
    _ = ann.send(Server.reports.add(report("Birch", [cap.offered([1], accepted: 1, version: 2)])))
    tab = ann.open_tab("/clauses/{cap.id}?tab=deals")
    tab.click("Filter by Accepted")
    tab.click("Low")
    expect tab.texts(css("td:first-child")) == ["Birch by ann"]
  })
}

test "the filter has a choice for each wording that was accepted, whatever it's called"
    with test_tabs {
  play(() => {
    (head, ann, _) = small_team()
    law = add_ladder(head, "Law", ["Ours", each("Theirs", "Ours", "None accepted")])
    var was = words("Ours")
    for text in ["Second.", "Third."] {
      now = Words { title: each("Ours", "Neutral"), text }
      was = head.send(Server.ladders.reword(law.position_ids[0], Edit.of(was, now)))
    }

    // The first ending has one deal, the second has two, and so on.
    endings = [1, 2, 3].map(version => law.offered([1], accepted: 1, version: version))
      + [law.offered([2], accepted: 2), law.offered([1, 2])]
    for i, ending in endings {
      for n in 0..=i {
        _ = ann.send(Server.reports.add(report("Deal {i}.{n}", [ending])))
      }
    }

    tab = ann.open_tab("/clauses/{law.id}?tab=deals")
    tab.click("Filter by Accepted")
    counts = tab.texts(css("label:has([type=checkbox])")).map(it => it.cut_last(' ').1?.to_int())
    expect counts.map(it => it else 0).sorted() == [1, 2, 3, 4, 5]
  })
}

test "a search for a month finds its deals" with test_tabs {
  play(() => {
    (_, ann, cap) = small_team()
    _ = ann.send(Server.reports.add(report("Acme", [cap.offered([1])], "2027-01-20")))
    _ = ann.send(Server.reports.add(report("Birch", [cap.offered([1])])))
    tab = ann.open_tab("/clauses/{cap.id}?tab=deals")
    tab.type("Search", "January 2027")
    scenarios.wait(2s)
    expect tab.texts(css("td:first-child")) == ["Acme by ann"]
  })
}

test "a search goes by the name, month, offers and endings that a row shows" with test_tabs {
  play(() => {
    ((head, ann, cap), bo) = (small_team(), joined("bo"))
    _ = head.send(rewording(cap.position_ids[0], "Low", "Lower"))
    _ = ann.send(Server.reports.add(report("Acme", [cap.offered([1, 2])], "2026-11-20")))
    _ = bo.send(Server.reports.add(report("Birch", [cap.offered([3], accepted: 3)])))
    tab = each(head, ann).open_tab("/clauses/{cap.id}?tab=deals")
    rows = tab.texts(css("tbody tr"))
    hidden: List<Text> = ["Birch", "None accepted", "2026-11-01", cap.position_ids[2]]
    for text in tab.texts(css("td a, td:nth-child(2), td:nth-child(3), .trail li, .ending"))
        + hidden {
      sought = text.replace("Accepted: ", "")
      tab.type("Search", sought)
      scenarios.wait(2s)
      expect tab.texts(css("tbody tr:has(.trail)")) == rows.filter(row => row.contains(sought))
    }
  })
}

test "a clause's deals are filtered by signed or lost, by ending, or by both" with test_tabs {
  play(() => {
    Team { ann, cap, .. } = five_deals()
    tab = ann.open_tab("/clauses/{cap.id}?tab=deals")
    tab.click("Filter by Signed or lost")
    tab.click("Lost")
    tab.press("escape")
    expect tab.texts(css("td a")).sorted() == ["Cedar", "Dune"]
    tab.click("Filter by Ending")
    tab.click("Left open")
    expect tab.texts(css("td a")) == ["Dune"]

    tab.reload()
    tab.click("Filter by Ending")
    for ending in ["Off the ladder", "Broke the deal"] { tab.click(ending) }
    expect tab.texts(css("td a")).sorted() == ["Birch", "Cedar"]
  })
}

test "a colleague sees that a deal was signed off the ladder, and can't search its terms"
    with test_tabs {
  play(() => {
    Team { bo, cap, .. } = five_deals()
    tab = bo.open_tab("/clauses/{cap.id}?tab=deals")
    tab.type("Search", "Off the ladder")
    scenarios.wait(2s)
    expect tab.texts(css("td:not(:has(.trail)), .trail li")) == [
      "A colleague's deal", "February 2027", "Signed", "Low", "Middle", "High", "Off the ladder",
    ]
    tab.type("Search", "five times")
    scenarios.wait(2s)
    expect tab.count(css(".trail")) == 0
  })
}
