import test_tabs { css, open_tab }
import server/scenarios { anonymous }
import ./helpers/accounts { joined, sign_in_by_form, signed_in }
import ./main { play }

test "a visitor can only sign in, or ask for a new password" with scenarios, test_tabs {
  play(() => {
    tab = open_tab("/")
    expect tab.texts(css("button, a")) == ["Sign in", "Forgot your password?"]
    expect tab.is_visible("New here? Ask the head of your team to invite you.")
  })
}

test "signing in takes the right password, which its owner can change" with scenarios, test_tabs {
  play(() => {
    (_, tab) = (joined("ann"), open_tab("/"))
    sign_in_by_form(tab, "ann", "a-wrong-one")
    expect tab.is_visible("Those details don't match an account.")
    sign_in_by_form(tab, "ann", "a-password")
    tab.visit("/account")
    tab.type("Current password", "a-password")
    tab.type("New password", "another-password")
    tab.click("Change password")
    expect tab.is_visible("Your password has been changed.")
  })
}

test "nobody joins without an invitation" with scenarios {
  play(() => {
    code: Text? = each(none, some(""), some("k7qm-2x9d-ht4b"))
    joining = Server.account.join("eve", "eve@example.com", "a-password", code)
    expect anonymous().send(joining) fails e
      and e.kind is :forbidden
      and e.message == "You need an invitation to join."
    expect anonymous().send(Server.account.sign_in("eve@example.com", "a-password")) fails _
  })
}

test "a person changes the name that the team sees" with scenarios, test_tabs {
  play(() => {
    tab = signed_in("head").open_tab("/account")
    _ = joined("ann")
    tab.type("Your name", "Ann")
    tab.click("Save name")
    expect tab.is_visible("Someone on the team already has that name. Add an initial.")
    tab.type("Your name", "Helen Okafor")
    tab.click("Save name")
    expect tab.has_text(css(".shell > header"), "Helen Okafor")
  })
}

test "a lawyer can't put a colleague's name on their own deals" with scenarios {
  play(() => {
    (ann, _) = (joined("ann"), joined("bo"))
    expect ann.send(Server.account.rename(Edit.of("ann", "Bo"))) fails e
      and e.message.contains("already has that name")
    expect ann.send(Server.account.rename(Edit.of("ann", "Ann"))) == "Ann"
  })
}
