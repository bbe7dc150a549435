// The mark on a deal that may have been reported twice.
import calls { Edit, Seen }
import test_tabs { BrowserTab, css }
import server/scenarios { becomes_true }
import ./deals
import ./helpers/accounts { id_of, invited, joined }
import ./helpers/clauses { Ladder, add_ladder }
import ./helpers/reporting { add_deal, report, scores }
import ./helpers/screens { begin_report }
import ./helpers/teams { Team }
import ./helpers/unchecked { save_unchecked }
import ./main { play }
import ./people
import ./reports { Report }
import ./trails

with scenarios, test_tabs

// Returns the ids of Ann's Acme and Bo's.
fn add_acmes(team: Team) -> (Text, Text) {
  anns = add_deal(team.ann, team.cap, "Acme MSA", "2027-02-10")
  bos = add_deal(team.bo, team.cap, "acme  msa", "2027-02-12")
  _ = add_deal(team.bo, team.cap, "Birch", "2027-02-10")
  (anns, bos)
}

// Opens a deal's screen, which has to be marked just if it lists a match.
fn shown_matches(tab: BrowserTab, id: Str) -> List<Text> {
  tab.visit("/deals/{id}")
  listed = tab.texts(css(".matches a"))
  expect tab.is_visible("Delete")
  expect tab.is_visible("Possible duplicate") == not listed.is_empty()
  expect tab.is_visible("Matching deals") == not listed.is_empty()
  listed
}

// Opens a table of deals, and returns the names that have the mark beside them.
fn marked_in(tab: BrowserTab, address: Str) -> List<Text> {
  tab.visit(address)
  expect tab.is_visible(css("table"))
  tab.texts(css("td:first-child:has(.duplicate) a"))
}

fn deal_by_deal(clause: Ladder) -> Text { "/clauses/{clause.id}?tab=deals" }

fn line(day: Str, lawyer: Str) -> Text { "Ended {day} · Reported by {lawyer}" }

test "the head finds a deal that two lawyers reported, which counts twice until one is deleted" {
  play(() => {
    team = Team()
    (anns, bos) = add_acmes(team)
    tab = team.head.open_tab("/deals")
    expect marked_in(tab, "/deals") == ["acme msa", "Acme MSA"] and tab.is_visible("Birch")
    tab.click("Filter by Duplicates")
    tab.click("Possible duplicate")
    expect tab.texts(css("td:first-child"))
      == ["acme msa Possible duplicate", "Acme MSA Possible duplicate"]

    expect marked_in(tab, deal_by_deal(team.cap)) == ["Acme MSA", "acme msa"]
    expect shown_matches(tab, anns) == [line("Feb 12, 2027", "bo")]
    tab.click(line("Feb 12, 2027", "bo"))
    expect tab.address() == "/deals/{bos}"
    expect scores(team.head, team.cap)[0] == "3/3"

    tab.click("Delete")
    tab.click("Delete report")
    expect marked_in(tab, "/deals") == [] and shown_matches(tab, anns) == []
    expect marked_in(tab, deal_by_deal(team.cap)) == []
    expect scores(team.head, team.cap)[0] == "2/2"

    tab.visit("/deals")
    tab.click("Filter by Duplicates")
    tab.click("Possible duplicate")
    expect tab.count(css("td a")) == 0
  })
}

test "a lawyer isn't told that their deal matches a colleague's" {
  play(() => {
    team = Team()
    (anns, bos) = add_acmes(team)
    (lawyer, id) = each((team.ann, anns), (team.bo, bos))
    tab = lawyer.open_tab("/deals")
    expect marked_in(tab, "/deals") == [] and shown_matches(tab, id) == []
    expect marked_in(tab, deal_by_deal(team.cap)) == [] and tab.count(css(".duplicate")) == 0
  })
}

test "30 days apart is a match and 31 isn't, and a match of a match isn't listed" {
  play(() => {
    Team { head, ann, cap, .. } = Team()
    ids = ["2027-01-01", "2027-01-31", "2027-03-01"].map(day => add_deal(ann, cap, "Cedar", day))
    tab = each(ann, head).open_tab("/deals")
    expect marked_in(tab, "/deals") == ["Cedar", "Cedar", "Cedar"]
    expect shown_matches(tab, ids[1]) == [line("Mar 1, 2027", "ann"), line("Jan 1, 2027", "ann")]
    for id in [ids[0], ids[2]] {
      expect shown_matches(tab, id) == [line("Jan 31, 2027", "ann")]
    }

    desk = ann.open_tab("/deals/{ids[1]}/correct")
    desk.type("Ended on", "2027-02-01")
    desk.click("Save report")
    tab.visit("/deals")
    expect tab.texts(css("td:first-child"))
      == ["Cedar Possible duplicate", "Cedar Possible duplicate", "Cedar"]
    expect shown_matches(tab, ids[0]) == []
    expect shown_matches(tab, ids[1]) == [line("Mar 1, 2027", "ann")]
    expect shown_matches(tab, ids[2]) == [line("Feb 1, 2027", "ann")]
  })
}

test "a lawyer sees no mark on colleagues' deals that match each other, and sees their own" {
  play(() => {
    Team { ann, bo, cap, .. } = Team()
    for day in ["2027-02-10", "2027-02-11"] { _ = add_deal(bo, cap, "Acme", day) }
    for day in ["2027-01-20", "2027-01-21"] { _ = add_deal(ann, cap, "Acme", day) }
    tab = ann.open_tab(deal_by_deal(cap))
    (colleagues, own): (Text, Text) = ("A colleague's deal", "Acme by ann Possible duplicate")
    expect tab.texts(css("td:first-child")) == [colleagues, colleagues, own, own]
  })
}

test "a match counts in Deal by deal even if it's outside the period, or lacks the clause" {
  play(() => {
    Team { ann, cap, law, .. } = Team()
    _ = ann.send(Server.reports.add(report("Dune", [law.offered([1])], "2026-12-20")))
    id = add_deal(ann, cap, "Dune", "2027-01-05")
    (tab, address) = (ann.open_tab("/deals"), "{deal_by_deal(cap)}&period=last_3_months")
    expect marked_in(tab, address) == ["Dune"] and tab.count(css("tbody tr")) == 1

    tab.visit("/deals/{id}/correct")
    tab.type("Deal name", "Dune pilot")
    tab.click("Save report")
    expect marked_in(tab, address) == [] and tab.is_visible("Dune pilot")
    expect marked_in(tab, "/deals") == []
  })
}

test "a renewal isn't marked, and nor is a name with an accent, though the form still warns" {
  play(() => {
    Team { head, ann, cap, .. } = Team()
    first = add_deal(ann, cap, "Elm", "2026-02-10")
    desk = ann.open_tab("/report")
    desk.type("Deal name", "Elm")
    expect desk.texts(css(".namesake a")) == ["ended on February 10, 2026"]

    ids = [first, add_deal(ann, cap, "Elm", "2027-02-10"), add_deal(ann, cap, "Élm", "2027-02-11")]
    tab = each(ann, head).open_tab("/deals")
    expect marked_in(tab, "/deals") == []
    for id in ids { expect shown_matches(tab, id) == [] }
  })
}

test "matches of one day go by the lawyer's name, and a disabled lawyer's still count" {
  play(() => {
    Team { head, ann, bo, cap, .. } = Team()
    ids = [joined("cy"), bo, ann].map(lawyer => add_deal(lawyer, cap, "Fir", "2027-02-10"))
    if each(false, true) {
      head.send(Server.people.set_disabled(id_of(head, "cy"), true))
    }

    tab = head.open_tab("/deals")
    expect marked_in(tab, "/deals") == ["Fir", "Fir", "Fir"]
    expect shown_matches(tab, ids[1]) == [line("Feb 10, 2027", "ann"), line("Feb 10, 2027", "cy")]
  })
}

test "A to Z takes no notice of case, accents or space, and comes after the date" {
  play(() => {
    Team { head, cap, .. } = Team()
    id = add_deal(head, cap, "Fir", "2027-02-10")
    for i, name in [" zed", "Fay", "Émile", "dee", "Cy"] {
      lawyer = joined("lawyer{i}")
      _ = lawyer.send(Server.account.rename(Edit.of("lawyer{i}", Text(name))))
      _ = add_deal(lawyer, cap, "Fir", if name == "Cy" { "2027-02-09" } else { "2027-02-10" })
    }

    listed = head.send(Server.deals.one(id)).matches
    expect listed.map(it => it.lawyer) == ["dee", "Émile", "Fay", " zed", "Cy"]
  })
}

test "an open screen follows the marks, and a head who is made a lawyer loses a colleague's" {
  play(() => {
    (Team { head, ann, cap, .. }, (deputy, deputy_id)) = (Team(), invited("deputy", :head))
    id = add_deal(deputy, cap, "Acme", "2027-02-10")
    tab = deputy.open_tab(each("/deals", "/deals/{id}", deal_by_deal(cap)))
    _ = add_deal(ann, cap, "Acme", "2027-02-11")
    expect becomes_true(20s, () => tab.count(css(".duplicate")) > 0)

    head.send(Server.people.set_role(deputy_id, :lawyer))
    tab.reload()
    expect tab.screen().contains("Acme") and tab.count(css(".duplicate, .matches")) == 0
  })
}

test "a name that's typed once and pasted once is one name, and each is shown as it came" {
  play(() => {
    Team { head, ann, cap, .. } = Team()
    _ = add_deal(ann, cap, "O'Neil MSA", "2027-02-10")
    tab = begin_report(ann, ["Low"])
    tab.click("Low was accepted")
    tab.type("Deal name", "ONeil MSA")
    expect tab.count(css(".namesake")) == 0
    tab.type("Deal name", "O’Neil MSA")
    expect tab.texts(css(".namesake a")) == ["ended on February 10, 2027"]
    tab.type("Ended on", "2027-02-10")
    tab.click("Save report")
    expect tab.has_text(css(".name-and-date"), "You've already reported this deal.")
    tab.type("Ended on", "2027-02-20")
    tab.click("Save report")
    _ = add_deal(ann, cap, "ONeil MSA", "2027-02-10")
    expect marked_in(tab, "/deals") == ["O’Neil MSA", "O'Neil MSA"]

    _ = add_ladder(head, "Non-solicitation", [])
    expect add_ladder(head, "Non\u{2011}solicitation", []) fails e
      and e.message == "The playbook already has a clause with that name."
  })
}

test "saved deals whose names differ only in a dash stay, are marked, and are refused an edit" {
  play(() => {
    Team { head, ann, bo, cap, .. } = Team()
    (typed, pasted, bos): (Text, Text, Text) = ("Acme - MSA", "Acme – MSA", "Acme — MSA")
    ids = [("ann", typed), ("ann", pasted), ("bo", bos)].map(((lawyer, name)) => {
      save_unchecked(id_of(head, lawyer), report(name, [cap.offered([1])], "2027-02-10"))
    })

    (office, desk) = (head.open_tab("/"), ann.open_tab("/"))
    expect scores(head, cap)[0] == "0/3"
    expect ids.map(id => head.send(Server.deals.one(id)).report.name) == [typed, pasted, bos]
    expect marked_in(office, "/deals") == [typed, pasted, bos]
    expect marked_in(desk, "/deals") == [typed, pasted]
    expect marked_in(bo.open_tab("/"), "/deals") == []

    saved = ann.send(Server.reports.to_correct(ids[1]))
    noted = Report { ..saved, note: "By phone." }
    expect ann.send(Server.reports.correct(ids[1], Edit.of(saved, noted))) fails e
      and e.message.contains("already reported")

    ann.send(Server.reports.delete(ids[1], Seen.of(saved)))
    expect marked_in(desk, "/deals") == [] and marked_in(office, "/deals") == [typed, bos]
  })
}

// ## A plain model

// In order from A to Z.
type Person = ann | bo | head

// Names with the same `deal` read alike.
table Name | text: Str                  | deal: Int {
  plain    | "Acme Corp"                | 1
  spaced   | " ACME\u{a0} corp\u{200b}" | 1
  longer   | "Acme Corp 2"              | 2
}

// These are 30 and 31 days apart, across a year's end and a leap day. `number` counts the days.
table Day | text: Str    | number: Int {
  first   | "2023-12-31" | 0
  second  | "2024-01-30" | 30
  third   | "2024-01-31" | 31
  fourth  | "2024-03-01" | 61
  fifth   | "2024-03-02" | 62
}

data Sent { lawyer: Person, name: Name, day: Day }

// Returns the ids of the matches that `viewer` is shown, in order.
fn plain_matches(saved: Map<Text, Sent>, viewer: Person, id: Str) -> List<Text> {
  var ids = List<Text>()
  for day in reverse Day.all {
    for lawyer in Person.all {
      if viewer != :head and viewer != lawyer { continue }
      if (day.number - saved[id].day.number).abs() > 30 { continue }
      for other_id, it in saved {
        is_namesake = other_id != id and it.name.deal == saved[id].name.deal
        if is_namesake and it.day == day and it.lawyer == lawyer { ids.push(other_id) }
      }
    }
  }

  ids
}

test "everyone's marks and matches are those of a plain model, and every deal still counts" (
  sent: [Sent; 8],
) {
  set_time_limit(5m)
  play(() => {
    Team { head, ann, bo, cap, .. } = Team()
    people = [ann, bo, head]
    var saved = Map<Text, Sent>()
    for it in sent {
      is_repeat = saved.any((_, other) => {
        other.lawyer == it.lawyer and other.day == it.day and other.name.deal == it.name.deal
      })

      if is_repeat { continue }
      saved[add_deal(people[Int(it.lawyer)], cap, it.name.text, it.day.text)] = it
    }

    expect scores(head, cap)[0] == "{saved.size}/{saved.size}"
    for viewer in Person.all {
      client = people[Int(viewer)]
      ids = saved.keys().filter(id => viewer == :head or viewer == saved[id].lawyer)
      for id in ids {
        listed = client.send(Server.deals.one(id)).matches
        expect listed.map(it => it.id) == plain_matches(saved, viewer, id)
      }

      marks = ids.map(id => (id, not plain_matches(saved, viewer, id).is_empty()))
      expect client.send(Server.deals.list()).map(it => (it.id, it.is_marked)) == marks
      named = client.send(Server.trails.list(cap.id, :all_time)).filter_map(it => it.deal)
      expect named.map(it => (it.id, it.is_marked)) == marks
    }
  })
}
