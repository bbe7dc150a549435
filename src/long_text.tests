// What people type has to wrap on a phone. These tests need a layout, so they run in Chromium.
import test_tabs { css }
import server/scenarios
import ./main { play }
import ./reports { report, small_team }

with scenarios, test_tabs

test "a deal that's named after a file fits a phone" {
  play(() => {
    (_, ann, cap) = small_team()
    name = "Northwind_Logistics_Master_Services_Agreement_2027_Renewal_FINAL_signed_v12.docx"
    tab = ann.open_tab("/deals/{ann.send(Server.reports.add(report(name, [cap.offered([1])])))}")
    tab.resize(390, 800)
    expect tab.is_visible(name) and not tab.overflows_horizontally(css("html"))
  })
}
