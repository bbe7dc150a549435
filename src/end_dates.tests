// A form refuses a day that hasn't come yet on the lawyer's own device.
import test_tabs { BrowserTab, css, open_blank_tab }
import server/scenarios { TestClient, wait }
import ./deals
import ./helpers/accounts { joined }
import ./helpers/reporting { report }
import ./helpers/screens { pick_clause }
import ./helpers/teams { small_team }
import ./main { play }
import ./reports

with scenarios, test_tabs

const too_soon = "That day hasn't come yet. Report a deal once it has ended."

fn open_in(zone: Str, lawyer: TestClient, address: Str) -> BrowserTab {
  open_blank_tab(browser: zone).set_time_zone(zone)
  lawyer.open_tab(address, browser: zone)
}

fn fill_in(tab: BrowserTab, ended_on: Str) {
  tab.type("Deal name", "Acme")
  tab.type("Ended on", ended_on)
  tab.click("Lost")
  pick_clause(tab, "Cap")
  tab.click("Offered High")
  tab.click("High was accepted")
}

fn saved_dates(lawyer: TestClient) -> List<Text> {
  lawyer.send(Server.deals.list()).map(deal => "{deal.ended_on}")
}

test "a report of tomorrow's deal is refused, and can be saved as it is once that day comes" {
  set_time_limit(5m)
  play(() => {
    ((_, ann, cap), bo) = (small_team(), joined("bo"))
    wait(6h)  // to 15:00 UTC
    (anns, bos) = (open_in("UTC", ann, "/report"), open_in("Pacific/Tongatapu", bo, "/report"))
    for tab in [anns, bos] {
      fill_in(tab, "2027-03-02")
      tab.click("Save report")
    }

    expect saved_dates(ann).is_empty() and saved_dates(bo) == ["2027-03-02"]
    expect anns.has_text(css(".name-and-date"), too_soon)
    expect anns.texts(css(".offers-made strong")) == ["High"]

    bos.close()  // Hours pass slowly in a tab whose pointer rests on a toast.
    wait(9h + 5m)
    anns.click("Save report")
    expect ann.send(Server.deals.list()).map(it => ann.send(Server.reports.to_correct(it.id)))
      == [report("Acme", [cap.offered([3], accepted: 3)], "2027-03-02")]
  })
}

// Each form is opened at 09:00 UTC on March 1, and saved this much later.
table Device      | zone: Str             | later: Duration | today: Str   | tomorrow: Str {
  still_february  | "Pacific/Pago_Pago"   | 0s              | "2027-02-28" | "2027-03-01"
  behind_utc      | "America/Los_Angeles" | 18h             | "2027-03-01" | "2027-03-02"
  before_midnight | "Asia/Kolkata"        | 565m            | "2027-03-01" | "2027-03-02"
  after_midnight  | "Asia/Kolkata"        | 575m            | "2027-03-02" | "2027-03-03"
  earliest        | "Pacific/Kiritimati"  | 65m             | "2027-03-02" | "2027-03-03"
}

test "each form takes the day on which it's saved, wherever that is, and refuses the next" {
  set_time_limit(5m)
  play(() => {
    ((_, ann, cap), device, is_correction) = (small_team(), each(Device.all), each(false, true))
    id = ann.send(Server.reports.add(report("Birch", [cap.offered([1])], "2026-05-01")))
    tab = open_in(device.zone, ann, if is_correction { "/deals/{id}/correct" } else { "/report" })
    if not is_correction { fill_in(tab, device.today) }
    tab.type("Note (optional)", "Signed at last.")
    wait(device.later)

    tab.type("Ended on", device.tomorrow)
    tab.click("Save report")
    expect saved_dates(ann) == ["2026-05-01"] and tab.has_text(css(".name-and-date"), too_soon)
    expect tab.value("Ended on") == device.tomorrow

    tab.type("Ended on", device.today)
    tab.click("Save report")
    expect saved_dates(ann).last() == device.today and tab.is_visible("Signed at last.")
  })
}

test "a correction isn't refused for a date that it leaves alone" {
  play(() => {
    (_, ann, cap) = small_team()
    wait(1h + 5m)

    // It's March 2 where she reports it, and still February 28 where she corrects it.
    id = ann.send(Server.reports.add(report("Acme", [cap.offered([1])], "2027-03-02")))
    tab = open_in("Pacific/Pago_Pago", ann, "/deals/{id}/correct")
    tab.type("Deal name", "Acme Inc.")
    tab.type("Ended on", "2027-03-01")
    tab.click("Save report")
    expect tab.has_text(css(".name-and-date"), too_soon)

    tab.type("Ended on", "2027-03-02")
    tab.click("Save report")
    expect ann.send(Server.reports.to_correct(id))
      == report("Acme Inc.", [cap.offered([1])], "2027-03-02")
  })
}
