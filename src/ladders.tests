import tasks
import test_tabs { css }
import server/scenarios { TestClient }
import ./helpers/accounts { joined, signed_in }
import ./helpers/clauses { Ladder, add_ladder, deciding, rewording, words }
import ./main { play }
import ./playbook

with scenarios

// Describes each position as its step, its title and its version.
fn rungs(reader: TestClient, ladder: Ladder) -> List<Text> {
  positions = reader.send(Server.playbook.clause(ladder.id)).positions
  positions.map(it => "{it.step else 0} {it.current.words.title} v{it.current.version}")
}

test "positions are added at the end, and move only on their own ladder" {
  play(() => {
    head = signed_in("head")
    (cap, law) = (add_ladder(head, "Cap", ["A", "B", "C"]), add_ladder(head, "Law", ["X"]))
    [a, b, c] = cap.position_ids else never
    head.send(Server.ladders.move(c, a))
    expect rungs(head, cap) == ["1 C v1", "2 A v1", "3 B v1"]
    head.send(Server.ladders.move(a, none))
    _ = head.send(Server.ladders.add(cap.id, words("D")))
    expect rungs(head, cap) == ["1 C v1", "2 B v1", "3 A v1", "4 D v1"]
    expect head.send(Server.ladders.move(b, law.position_ids[0])) fails e
      and e.message.contains("its own ladder")
    expect head.send(Server.ladders.add("nowhere", words("E"))) fails e and e.kind is :not_found
  })
}

test "a skipped position keeps its step, and a retired one gives it up" {
  play(() => {
    head = signed_in("head")
    cap = add_ladder(head, "Cap", ["A", "B", "C"])
    head.send(deciding(cap.position_ids[0], :skipped))
    head.send(deciding(cap.position_ids[1], :retired))
    expect rungs(head, cap) == ["1 A v1", "0 B v1", "2 C v1"]
  })
}

test "only a real change of words makes a new version" {
  play(() => {
    head = signed_in("head")
    cap = add_ladder(head, "Cap", ["A"])
    id = cap.position_ids[0]
    spaced = Words { title: " A", text: "{words("A").text}\n" }
    _ = head.send(Server.ladders.reword(id, Edit.of(words("A"), spaced)))
    expect rungs(head, cap) == ["1 A v1"]
    _ = head.send(Server.ladders.reword(id, Edit.of(words("A"), Words {
      title: "A",
      text: "New.",
    })))

    expect rungs(head, cap) == ["1 A v2"]
  })
}

test "space around a first wording doesn't make saving it again a rewording" {
  play(() => {
    head = signed_in("head")
    cap = add_ladder(head, "Cap", [])
    id = head.send(Server.ladders.add(cap.id, Words { title: " A", text: "Agreed.\n" }))
    shown = copy head.send(Server.playbook.clause(cap.id)).positions[0].current.words
    _ = head.send(Server.ladders.reword(id, Edit.of(shown, shown)))
    expect rungs(head, cap) == ["1 A v1"]
  })
}

test "of three rewordings at once, one is saved" {
  play(() => {
    head = signed_in("head")
    cap = add_ladder(head, "Cap", ["A"])
    replies = tasks.map_index(3, i => head.post_call(rewording(cap.position_ids[0], "A", "B{i}")))
    expect replies.count(reply => reply.status() == 200) == 1
    expect rungs(head, cap)[0].ends_with("v2")
  })
}

test "a position isn't skipped for the record of a wording that has since been replaced" {
  play(() => {
    head = signed_in("head")
    cap = add_ladder(head, "Cap", ["A"])
    _ = head.send(rewording(cap.position_ids[0], "A", "B"))
    expect head.send(deciding(cap.position_ids[0], :skipped)) fails e
      and e.code == "changed_elsewhere"
  })
}

test "a lawyer can't change a ladder" {
  play(() => {
    (cap, ann) = (add_ladder(signed_in("head"), "Cap", ["A", "B"]), joined("ann"))
    id = cap.position_ids[0]
    expect ann.send(Server.ladders.add(cap.id, words("C"))) fails e and e.kind is :forbidden
    expect ann.send(rewording(id, "A", "C")) fails e and e.kind is :forbidden
    expect ann.send(deciding(id, :retired)) fails e and e.kind is :forbidden
    expect ann.send(Server.ladders.move(id, none)) fails e and e.kind is :forbidden
  })
}

// ## Through the page

test "the head builds a ladder, rewords a step, and changes its standing" with test_tabs {
  play(() => {
    tab = signed_in("head").open_tab("/playbook")
    tab.click("Add a clause")
    tab.type("Name", "Cap")
    tab.click("Add clause")
    for title in ["Low", "High"] {
      tab.click("Add a position")
      tab.type("Title", title)
      tab.type("Wording", "The cap is {title}.")
      tab.click("Add position")
    }

    tab.click("Reword Low")
    tab.type("Wording", "The cap is lower.")
    tab.click("Save and start a fresh tally")
    tab.click("Skip High")
    expect tab.texts(css(".ladder .contract-text")) == ["The cap is lower.", "The cap is High."]
    expect tab.texts(css(".ladder .badge")) == ["Version 2", "Skipped"]

    tab.click("Retire Low")
    expect tab.texts(css(".ladder h3")) == ["High"]
    tab.click("Bring back Low")
    expect tab.texts(css(".ladder h3")) == ["Low", "High"]
  })
}

test "a step that's moved stays there while the move is on its way" with test_tabs {
  play(() => {
    head = signed_in("head")
    cap = add_ladder(head, "Cap", ["A", "B", "C"])
    tab = head.open_tab("/playbook/{cap.id}")
    tab.set_network(:late_request(5s))
    tab.click("Move C")
    tab.press("arrowup")
    tab.press("enter")
    expect tab.texts(css(".ladder h3")) == ["A", "C", "B"]
    scenarios.wait(20s)
    expect rungs(head, cap) == ["1 A v1", "2 C v1", "3 B v1"]
  })
}
