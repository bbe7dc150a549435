import test_tabs { css }
import server/scenarios { anonymous }
import ./helpers/accounts { joined, signed_in }
import ./helpers/clauses { add_ladder }
import ./main { play }

with scenarios

test "the playbook starts empty, and is closed to visitors" {
  play(() => {
    expect joined("ann").send(Server.playbook.clauses()).is_empty()
    expect anonymous().send(Server.playbook.clauses()) fails e and e.kind is :signed_out
  })
}

test "a lawyer reads a clause, but can't add, rename or archive one" {
  play(() => {
    (cap, ann) = (add_ladder(signed_in("head"), "Cap", ["Low"]), joined("ann"))
    (shown, other) = (ann.send(Server.playbook.clause(cap.id)), ClauseDetails { name: "Law" })
    expect shown.details.name == "Cap"
    expect ann.send(Server.playbook.add(other)) fails e and e.kind is :forbidden
    expect ann.send(Server.playbook.describe(cap.id, Edit.of(shown.details, other))) fails e
      and e.kind is :forbidden
    expect ann.send(Server.playbook.set_archived(cap.id, true)) fails e and e.kind is :forbidden
  })
}

test "no two clauses have the same name" {
  play(() => {
    head = signed_in("head")
    (_, law) = (add_ladder(head, "Cap", []), add_ladder(head, "Law", []))
    (shown, taken) = (ClauseDetails { name: "Law" }, ClauseDetails { name: " CAP " })
    expect head.send(Server.playbook.add(taken)) fails e and e.message.contains("already has")
    expect head.send(Server.playbook.describe(law.id, Edit.of(shown, taken))) fails e
      and e.message.contains("already has")
    _ = head.send(Server.playbook.describe(law.id, Edit.of(shown, ClauseDetails { name: "LAW" })))
  })
}

// ## Through the page

test "the head renames a clause, but not to a name that's taken, and archives it" with test_tabs {
  play(() => {
    head = signed_in("head")
    _ = (add_ladder(head, "Cap", ["Low", "High"]), add_ladder(head, "Law", []))
    tab = head.open_tab("/playbook")
    tab.click("Edit Cap")
    tab.click("Edit details")
    tab.type("Name", "law")
    tab.click("Save")
    expect tab.is_visible("The playbook already has a clause with that name.")
    tab.type("Name", "Liability")
    tab.click("Save")
    tab.click("Archive")
    tab.click("All clauses")
    expect tab.texts(css("li h2")) == ["Law", "Liability"] and tab.is_visible("Archived")
    expect tab.texts(css("li small")) == ["No positions yet", "Low → High"]
  })
}

test "a lawyer isn't offered the playbook's buttons" with test_tabs {
  play(() => {
    tab = joined("ann").open_tab("/playbook")
    expect tab.is_visible("Only the head can edit the playbook.")
    expect not tab.is_visible("Add a clause")
  })
}
