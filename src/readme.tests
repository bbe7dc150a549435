// The example in README.md, step by step. Change the two together.
import test_tabs { css, open_tab }
import server/scenarios
import ./helpers/accounts { sign_in_by_form }
import ./helpers/screens { pick_clause, rates }
import ./main { play }

test "the README's example leads from an empty start to a flagged step" with scenarios, test_tabs {
  play(() => {
    tab = open_tab("/")
    sign_in_by_form(tab, "head", "a-password")

    for label in ["Playbook", "Add a clause"] { tab.click(label) }
    tab.type("Name", "Liability cap")
    tab.click("Add clause")

    for (title, cap) in [("One year", "one year's fees"), ("Two years", "two years' fees")] {
      tab.click("Add a position")
      tab.type("Title", title)
      tab.type("Wording", "Liability is capped at {cap}.")
      tab.click("Add position")
    }

    for label in ["Funnels", "Change the threshold"] { tab.click(label) }
    expect tab.value("Number of deals") == "5"
    tab.type("Number of deals", "1")
    tab.click("Save")

    tab.click("Report a deal")
    tab.type("Deal name", "Acme")
    tab.click("Signed")
    pick_clause(tab, "Liability cap")

    for label in ["Offered One year", "Offered Two years", "Two years was accepted"] {
      tab.click(label)
    }

    tab.click("Save report")

    tab.click("Funnels")
    expect rates(tab) == ["0% 0 of 1", "100% 1 of 1"]
    expect tab.texts(css(".flags h3, .flags p")) == [
      "Liability cap: One year",
      "It took a round in 1 deal, and closed none. The team might go straight to “Two years”.",
    ]
  })
}
