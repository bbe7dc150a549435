// A form refuses a day that hasn't come yet on the lawyer's own device.
import test_tabs { BrowserTab, css, open_blank_tab }
import time
import server/scenarios { TestClient, wait }
import ./account { joined }
import ./deals
import ./main { play }
import ./reports { report, small_team }

with scenarios, test_tabs

const too_soon = "That day hasn't come yet. Report a deal once it has ended."

fn open_in(zone: Str, lawyer: TestClient, address: Str) -> BrowserTab {
  open_blank_tab(browser: zone).set_time_zone(zone)
  lawyer.open_tab(address, browser: zone)
}

fn fill_in(tab: BrowserTab, ended_on: Str) {
  tab.type("Deal name", "Acme")
  tab.type("Ended on", ended_on)
  tab.type("Add a clause that you negotiated", "Cap")
  tab.click(css("[role=option]", text: "Cap"))
  tab.click("Offered High")
  tab.click("High was accepted")
}

fn saved_dates(lawyer: TestClient) -> List<Text> {
  lawyer.send(Server.deals.list()).map(deal => "{deal.ended_on}")
}

test "a report of tomorrow's deal is refused, and can be saved as it is once that day comes" {
  play(() => {
    ((_, ann, cap), bo) = (small_team(), joined("bo"))
    wait(6h)  // to 15:00 UTC
    (anns, bos) = (open_in("UTC", ann, "/report"), open_in("Pacific/Tongatapu", bo, "/report"))
    for tab in [anns, bos] {
      fill_in(tab, "2027-03-02")
      tab.click("Save report")
    }

    expect saved_dates(ann).is_empty() and saved_dates(bo) == ["2027-03-02"]
    expect anns.has_text(css(".name-and-date"), too_soon)
    expect anns.texts(css(".offers-made strong")) == ["High"]

    wait(9h + 5m)
    anns.click("Save report")
    expect ann.send(Server.deals.list()).map(it => ann.send(Server.reports.to_correct(it.id)))
      == [report("Acme", [cap.offered([3], accepted: 3)], "2027-03-02")]
  })
}
