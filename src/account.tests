import test_tabs { css, open_tab }
import server/scenarios { Reply, anonymous, checkpoint }
import ./helpers/accounts { joined, mailed_code, sign_in_by_form, signed_in }
import ./main { play }

fn post_join(name: Str, code: Text?) -> Reply {
  anonymous().post_call(Server.account.join(name, "{name}@example.com", "a-password", code))
}

test "a visitor can only sign in, or ask for a new password" with scenarios, test_tabs {
  play(() => {
    tab = open_tab("/")
    expect tab.texts(css("button, a")) == ["Sign in", "Forgot your password?"]
    expect tab.is_visible("New here? Ask the head of your team to invite you.")
  })
}

test "signing in takes the right password, which its owner can change" with scenarios, test_tabs {
  play(() => {
    (_, tab) = (joined("ann"), open_tab("/"))
    sign_in_by_form(tab, "ann", "a-wrong-one")
    expect tab.is_visible("Those details don't match an account.")
    sign_in_by_form(tab, "ann", "a-password")
    tab.visit("/account")
    tab.type("Current password", "a-password")
    tab.type("New password", "another-password")
    tab.click("Change password")
    expect tab.is_visible("Your password has been changed.")
  })
}

test "nobody joins without the code that was mailed to their address" with scenarios {
  play(() => {
    since = checkpoint()
    _ = post_join("ann", none)
    code = if anyone_may_join { mailed_code("ann", since) } else { "" }
    refusal = if anyone_may_join { "That code is wrong" } else { "You need an invitation" }
    expect post_join("bo", code).contains(refusal)
    expect anonymous().send(Server.account.sign_in("bo@example.com", "a-password")) fails _
  })
}

// The test above and the helpers follow `anyone_may_join`, so they'd pass if it were turned on.
test "nobody joins without an invitation" with scenarios {
  play(() => {
    joining = Server.account.join("eve", "eve@example.com", "a-password", none)
    expect anonymous().send(joining) fails e and e.message == "You need an invitation to join."
  })
}

test "a person changes the name that the team sees" with scenarios, test_tabs {
  play(() => {
    tab = signed_in("head").open_tab("/account")
    _ = joined("ann")
    tab.type("Your name", "Ann")
    tab.click("Save name")
    expect tab.is_visible("Someone on the team already has that name. Add an initial.")
    tab.type("Your name", "Helen Okafor")
    tab.click("Save name")
    expect tab.has_text(css(".shell > header"), "Helen Okafor")
  })
}

test "a lawyer can't put a colleague's name on their own deals" with scenarios {
  play(() => {
    (ann, _) = (joined("ann"), joined("bo"))
    expect ann.send(Server.account.rename(Edit.of("ann", "Bo"))) fails e
      and e.message.contains("already has that name")
    expect ann.send(Server.account.rename(Edit.of("ann", "Ann"))) == "Ann"
  })
}
