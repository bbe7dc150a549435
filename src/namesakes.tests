// The warning that a deal's name is that of another of the same person's deals.
import test_tabs { BrowserTab, css }
import server/scenarios { becomes_true }
import ./deals
import ./helpers/accounts { joined }
import ./helpers/reporting { add_deal, delete_deal }
import ./helpers/screens { begin_report }
import ./helpers/teams { small_team }
import ./main { play }
import ./reports

with scenarios, test_tabs

// Returns the date that the warning gives and where its link leads, or none if there's no warning.
fn warning(tab: BrowserTab) -> (Text, Text)? {
  if not tab.is_visible(css(".name-and-date .namesake")) { return none }
  link = css(".namesake a")
  (tab.texts(link).join(""), tab.attribute(link, "href") else "")
}

fn warning_of(id: Str, day: Str) -> (Text, Text)? { ("ended on {day}", "/deals/{id}") }

test "a lawyer is warned of their latest deal with that name, and can still save" {
  play(() => {
    (head, ann, cap) = small_team()
    latest = add_deal(ann, cap, "Acme Corp", "2027-01-05", :lost)
    _ = add_deal(ann, cap, "Acme Corp", "2026-01-05", :lost)
    tab = begin_report(ann, ["Low"])
    tab.click("Low was accepted")
    expect warning(tab) is none
    tab.type("Deal name", "acme  corp")
    expect warning(tab) == warning_of(latest, "January 5, 2027")
    tab.click("Save report")
    expect ann.send(Server.deals.list()).size == 3

    for colleague in [joined("bo"), head] {
      desk = colleague.open_tab("/report")
      desk.type("Deal name", "Acme Corp")
      expect warning(desk) is none
    }
  })
}

test "a correction warns of another deal, and never of itself" {
  play(() => {
    (_, ann, cap) = small_team()
    acme = add_deal(ann, cap, "Acme Corp", "2027-01-05", :lost)
    birch = add_deal(ann, cap, "Birch", "2027-02-05", :lost)
    tab = ann.open_tab("/deals/{acme}/correct")
    expect warning(tab) is none
    tab.visit("/deals/{birch}/correct")
    tab.type("Deal name", "Acme Corp")
    expect warning(tab) == warning_of(acme, "January 5, 2027")
    tab.click("Save report")
    expect ann.send(Server.reports.to_correct(birch)).name == "Acme Corp"
  })
}

// Names with the same `deal` read alike.
table Name | text: Str                  | deal: Int {
  plain    | "Acme Corp"                | 1
  spaced   | " ACME\u{a0} corp\u{200b}" | 1
  longer   | "Acme Corp 2"              | 2
}

// In order of time, which isn't that of their text.
table Day | text: Str    | shown: Str {
  first   | "2025-12-31" | "December 31, 2025"
  second  | "2026-02-01" | "February 1, 2026"
  third   | "2027-01-05" | "January 5, 2027"
}

data Sent { is_heads: Bool, name: Name, day: Day }

test "each form warns just of the latest of that person's other deals with the name" (
  sent: [Sent; 6],
  is_head: Bool,
  form: u8,
) {
  set_time_limit(5m)
  play(() => {
    (head, ann, cap) = small_team()
    var own = List<(Text, Sent)>()
    for i, it in sent {
      is_repeat = sent[..i].any(
        other => other.is_heads == it.is_heads
          and other.day == it.day
          and other.name.deal == it.name.deal
      )
      if is_repeat { continue }
      id = add_deal(if it.is_heads { head } else { ann }, cap, it.name.text, it.day.text, :lost)
      if it.is_heads == is_head { own.push((id, it)) }
    }

    addresses = ["/report"] + own.map(it => "/deals/{it.0}/correct")
    address = addresses[Int(form) % addresses.size]
    tab = (if is_head { head } else { ann }).open_tab(address)
    for name in Name.all {
      tab.type("Deal name", name.text)
      others = own.filter(it => it.1.name.deal == name.deal and not address.contains(it.0))
      latest = others.max_by(it => Int(it.1.day))
      expect warning(tab)
        == if latest is some((id, it)) { warning_of(id, it.day.shown) } else { none }
    }
  })
}

test "the warning doesn't wait for the network, and its link doesn't lose the report" {
  play(() => {
    (_, ann, cap) = small_team()
    id = add_deal(ann, cap, "Birch", "2027-01-05", :lost)
    tab = begin_report(ann, ["High"])
    tab.set_network(:offline)
    tab.type("Deal name", "birch")
    expect warning(tab) == warning_of(id, "January 5, 2027")

    tab.set_network(:ok)
    tab.click("ended on January 5, 2027")
    expect tab.texts(css("h1")) == ["Birch"]
    tab.back()
    expect tab.value("Deal name") == "birch" and tab.texts(css(".offers-made strong")) == ["High"]
  })
}

test "an open form follows what the person does on another device" {
  play(() => {
    (_, ann, cap) = small_team()
    tab = begin_report(ann, [])
    id = add_deal(ann, cap, "Acme", "2027-01-05", :lost)
    expect becomes_true(20s, () => warning(tab) == warning_of(id, "January 5, 2027"))
    delete_deal(ann, id)
    expect becomes_true(20s, () => warning(tab) is none)
  })
}

test "a new report doesn't warn of itself while its answer is on the way" {
  play(() => {
    (_, ann, _) = small_team()
    tab = begin_report(ann, ["Low"])
    tab.click("Low was accepted")
    tab.set_network(each(:lost_reply(1), :lost_reply(3), :late_reply(5s)))
    tab.click("Save report")
    for _ in 0..100 {
      expect warning(tab) is none
      scenarios.wait(200ms)
    }

    expect tab.texts(css("h1")) == ["Acme"]
  })
}
