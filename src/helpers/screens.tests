// Filling in a report's form, and reading what the screens show.
import test_tabs { BrowserTab, css }
import server/scenarios { TestClient }

// ## A report's form

pub const cap_terms = "Terms that we agreed for Cap"

// Fills in a report on the lost deal "Acme" as far as its offers.
pub fn begin_report(lawyer: TestClient, titles: [Str]) -> BrowserTab {
  tab = lawyer.open_tab("/report")
  tab.type("Deal name", "Acme")
  tab.click("Lost")
  pick_clause(tab, "Cap")
  for title in titles { tab.click("Offered {title}") }
  tab
}

pub fn pick_clause(tab: BrowserTab, name: Str) {
  tab.type("Add a clause that you negotiated", name)
  tab.click(css("[role=option]", text: name))
}

pub fn other_endings(tab: BrowserTab) -> List<Text> { tab.texts(css(".other-ending b")) }

// ## A deal's screen

// Returns the deal's status, and then each clause's ending.
pub fn shown_endings(tab: BrowserTab) -> List<Text> { tab.texts(css("main header .badge")) }

// ## Funnels

pub fn rates(tab: BrowserTab) -> List<Text> { tab.texts(css(".rate")) }

pub fn figures(tab: BrowserTab) -> Text { tab.texts(css(".stats dd")).join(" | ") }

// Returns what's under each funnel on the screen.
pub fn totals(tab: BrowserTab) -> List<Text> {
  (names, counts) = (tab.texts(css(".ending-totals dt")), tab.texts(css(".ending-totals dd")))
  var funnels = List<Text>()
  for i, name in names {
    total = "{name} {counts[i]}"
    if name == "On the ladder" {
      funnels.push(total)
    } else {
      funnels[funnels.size - 1].add(", {total}")
    }
  }

  funnels
}
