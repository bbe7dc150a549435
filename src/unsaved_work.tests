// What becomes of a form's work when the person is interrupted. Add each new form that takes a
// while to fill in to `Form`.
import test_tabs { BrowserTab, css }
import server/scenarios { TestClient, anonymous, checkpoint }
import ./account
import ./helpers/accounts {
  id_of, invited, joined, mailed_code, sign_in_by_form, sign_out_by_menu, signed_in,
}
import ./helpers/clauses { add_ladder }
import ./helpers/reporting { report, with_ending }
import ./helpers/screens { begin_report, cap_terms, pick_clause }
import ./helpers/teams { Team, small_team }
import ./main { play }
import ./people
import ./reports
import ./reset

with scenarios, test_tabs

// `opener` is the button for a form that's in a dialog.
table Form       | opener: Str?                   | field: Str                        | cancel: Str {
  new_report     | none                           | "Note (optional)"                 | "Discard"
  correction     | none                           | "Note (optional)"                 | "Cancel"
  new_clause     | "Add a clause"                 | "Guidance for lawyers (optional)" | "Cancel"
  clause_details | "Edit details"                 | "Guidance for lawyers (optional)" | "Cancel"
  new_position   | "Add a position"               | "Wording"                         | "Cancel"
  agreed_terms   | none                           | "Terms that we agreed for Cap"    | "Cancel"
  from_terms     | "Add to the ladder, from Acme" | "Wording"                         | "Cancel"
  rewording      | "Reword Low"                   | "Wording"                         | "Cancel"
}

type Interruption = reload | link_and_back | escape | closed_tab
type Ending = cancel | sign_out

const work = "An hour's careful work."

fn Form.open(self, tab: BrowserTab) {
  if @opener is some(button) { tab.click(button) }
}

// Returns all that the form holds.
fn Form.contents(self, tab: BrowserTab) -> List<Text> {
  [tab.value(@field)] + tab.texts(css(".offers-made strong"))
}

// What the forms are about.
data Subjects { clause_id: Text, deal_id: Text }

fn Subjects.new(head: TestClient) -> Subjects {
  cap = add_ladder(head, "Cap", ["Low", "High"])
  sent = with_ending(report("Acme", [cap.offered([1])]), cap, :off_ladder, "Twice the fees.")
  Subjects { clause_id: cap.id, deal_id: head.send(Server.reports.add(sent)) }
}

fn Form.address(self, subjects: Subjects) -> Text {
  match self {
    :new_report => "/report"
    :correction | :agreed_terms => "/deals/{subjects.deal_id}/correct"
    :new_clause => "/playbook"
    :from_terms => "/clauses/{subjects.clause_id}?tab=terms"
    else => "/playbook/{subjects.clause_id}"
  }
}

// Returns a tab with the form open, and nothing entered yet.
fn Form.begin(self, head: TestClient) -> BrowserTab {
  tab = head.open_tab(@address(Subjects(head)))
  @open(tab)
  tab
}

fn Form.fill_in(self, tab: BrowserTab) {
  tab.type(@field, work)
  if self == :new_report { pick_clause(tab, "Cap") }

  if self is :new_report | :correction { tab.click("Offered High") }
}

test "a form has all of its work after any interruption" {
  play(() => {
    (form, head) = (each(Form.all), signed_in("head"))
    var tab = form.begin(head)
    form.fill_in(tab)
    (entered, address) = (form.contents(tab), tab.address())
    match each(Interruption.all) {
      :reload => tab.reload()
      :escape => tab.press("escape")
      :link_and_back => {
        tab.visit("/")
        tab.back()
      }
      :closed_tab => {
        tab.close()
        tab = head.open_tab(address)
      }
    }

    form.open(tab)
    expect form.contents(tab) == entered
  })
}

test "a form's work is gone once it's canceled, or the person signs out" {
  play(() => {
    form = each(Form.all)
    tab = form.begin(signed_in("head"))
    (at_first, address) = (form.contents(tab), tab.address())
    form.fill_in(tab)
    match each(Ending.all) {
      :cancel => {
        tab.click(form.cancel)
        if form == :new_report { tab.click("Discard it") }
      }
      :sign_out => {
        tab.press("escape")
        tab.set_allowed(:dialogs, true)
        sign_out_by_menu(tab)
        sign_in_by_form(tab, "head", "a-password")
      }
    }

    tab.visit(address)
    form.open(tab)
    expect form.contents(tab) == at_first and not tab.screen().contains(work)
  })
}

test "a wording's draft is only for its own position, and goes once it's saved" {
  play(() => {
    tab = Form.rewording.begin(signed_in("head"))
    Form.rewording.fill_in(tab)
    tab.press("escape")
    tab.click("Reword High")
    expect tab.value("Wording") == "The parties agree: High."
    tab.click("Cancel")
    tab.click("Reword Low")
    expect tab.is_focused("Title")
    tab.click("Save and start a fresh tally")

    tab.click("Add a position")
    tab.type("Title", "Higher")
    tab.type("Wording", "More.")
    tab.click("Add position")
    expect tab.texts(css(".ladder .contract-text")) == [work, "The parties agree: High.", "More."]
    tab.click("Add a position")
    expect tab.value("Wording") == "" and not tab.screen().contains("hasn't been saved")
  })
}

// ## When a sign-in ends

// Ann begins a report on March 30 at 17:00, and closes the tab. Returns a new tab at 10:00 the next
// day, when her sign-in of March 1 has expired.
fn overnight(ann: TestClient) -> BrowserTab {
  scenarios.move_clock(24h * 29 + 8h)
  begin_acme(ann).close()
  scenarios.move_clock(17h)
  ann.open_tab("/")
}

fn begin_acme(ann: TestClient) -> BrowserTab {
  tab = begin_report(ann, ["Low", "Middle"])
  tab.click("Off the ladder for Cap")
  tab.type(cap_terms, "Five times the fees.")
  tab
}

fn expect_acme(tab: BrowserTab) {
  expect tab.value("Deal name") == "Acme" and tab.is_checked("Lost")
  expect tab.texts(css(".offers-made strong")) == ["Low", "Middle"]
  expect tab.is_checked("Off the ladder for Cap")
  expect tab.value(cap_terms) == "Five times the fees."
}

test "an unfinished report is there to continue after its lawyer's sign-in expires" {
  play(() => {
    tab = overnight(small_team().1)
    sign_in_by_form(tab, "ann", "a-password")
    tab.click("Report a deal")
    tab.click("Continue here")
    expect_acme(tab)
    expect tab.value("Ended on") == "2027-03-30"
  })
}

test "an unfinished report outlasts a change of password on another device" {
  play(() => {
    ann = small_team().1
    begin_acme(ann).close()
    _ = signed_in("ann").send(Server.account.change_password("a-password", "another-password"))
    tab = ann.open_tab("/")
    sign_in_by_form(tab, "ann", "another-password")
    tab.click("Report a deal")
    expect_acme(tab)
  })
}

test "whoever signs in next on the device is shown none of an unfinished report" {
  play(() => {
    ((_, ann, cap), _) = (small_team(), joined("bo"))
    tab = overnight(ann)
    expect not shows_acme(tab)
    sign_in_by_form(tab, "bo", "a-password")
    for address in ["/", "/deals", "/clauses/{cap.id}?tab=terms", "/account", "/report"] {
      tab.visit(address)
      expect not shows_acme(tab)
    }

    expect tab.value("Deal name") == "" and tab.count(css(".offers-made")) == 0
  })
}

test "a colleague who signs out on the device erases only their own work" {
  play(() => {
    tab = overnight(Team().ann)
    sign_in_by_form(tab, "bo", "a-password")
    tab.click("Report a deal")
    tab.type("Deal name", "Birch")
    sign_out_by_menu(tab)

    sign_in_by_form(tab, "ann", "a-password")
    tab.click("Report a deal")
    expect not tab.screen().contains("Birch")
    tab.click("Continue here")
    expect_acme(tab)
    expect not tab.screen().contains("Birch")
  })
}

fn shows_acme(tab: BrowserTab) -> Bool {
  tab.screen().contains("Acme") or tab.screen().contains("Five times")
}

test "signing out from the overview erases the work of every form" {
  play(() => {
    tab = Form.rewording.begin(signed_in("head"))
    ladder = tab.address()
    Form.rewording.fill_in(tab)
    tab.visit("/report")
    Form.new_report.fill_in(tab)
    tab.click("Funnels")
    expect tab.stored_keys(:unsent).size == 2
    sign_out_by_menu(tab)

    sign_in_by_form(tab, "head", "a-password")
    expect tab.stored_keys(:unsent) == []
    tab.click("Report a deal")
    expect Form.new_report.contents(tab) == [""]
    tab.visit(ladder)
    Form.rewording.open(tab)
    expect Form.rewording.contents(tab) == ["The parties agree: Low."]
  })
}

// Each way for a sign-in to end without "Sign out". A mailed link is opened on the device itself.
type Lapse = expired | new_password | mailed_link | disabled_for_a_while

type TabLeft = closed | reloaded | open

// Opens each form in turn, and returns what `look` gives for it.
fn tour<T>(tab: BrowserTab, subjects: Subjects, look: fn(Form) -> T) -> List<T> {
  Form.all.map(form => {
    tab.visit(form.address(subjects))
    form.open(tab)
    look(form)
  })
}

// Returns a tab of the head's device that asks for a sign-in, and the password that now works.
fn Lapse.happen(self, head: TestClient, deputy: TestClient, tab: BrowserTab) -> (BrowserTab, Text) {
  left = each(TabLeft.all)
  if left == :closed { tab.close() }
  match self {
    :expired => scenarios.move_clock(2h)
    :new_password =>
      _ = signed_in("head").send(Server.account.change_password("a-password", "a-new-password"))
    :mailed_link => {
      since = checkpoint()
      anonymous().send(Server.reset.send_link("head@example.com"))
      from_mail = head.open_tab("/reset#{mailed_code("head", since)}")
      from_mail.type("Password", "a-new-password")
      from_mail.click("Set password")
      from_mail.click("Sign in with it")
      from_mail.close()
    }
    :disabled_for_a_while => for is_disabled in [true, false] {
      deputy.send(Server.people.set_disabled(id_of(deputy, "head"), is_disabled))
    }
  }

  if left == :reloaded { tab.reload() }
  asking = if left == :closed { head.open_tab("/") } else { copy tab }
  expect scenarios.becomes_true(2m, () => asking.is_visible("Sign in"))
  (asking, if self is :new_password | :mailed_link { "a-new-password" } else { "a-password" })
}

test "however a sign-in ends by itself, every form's work waits for its author and nobody else" {
  set_time_limit(10m)
  play(() => {
    head = signed_in("head")
    subjects = Subjects(head)
    scenarios.move_clock(24h * 30 - 1h)
    deputy = invited("deputy", :head).0
    first_tab = head.open_tab("/")
    entered = tour(first_tab, subjects, form => {
      form.fill_in(first_tab)
      form.contents(first_tab)
    })

    expect entered.all(it => it.has(work))

    (tab, password) = each(Lapse.all).happen(head, deputy, first_tab)
    expect not tab.screen().contains(work)
    if each(true, false) {
      sign_in_by_form(tab, "head", password)
      expect tour(tab, subjects, form => form.contents(tab)) == entered
    } else {
      // Another head can open every form but the correction.
      sign_in_by_form(tab, "deputy", "a-password")
      expect not tab.screen().contains(work)
      for form in Form.all {
        tab.visit(form.address(subjects))
        form.open(tab)
        expect not tab.screen().contains(work)
      }
    }
  })
}

// What's going on in the report's tab, when its lawyer signs out there or in another.
type Busy = typing | offline | saving_offline | saving_slowly | refused | refused_slowly

test "signing out leaves no work on the device, whatever any of its tabs is doing" {
  set_time_limit(5m)
  play(() => {
    ann = small_team().1
    (desk, other_tab) = (begin_acme(ann), ann.open_tab("/"))
    busy = each(Busy.all)
    if busy is :refused | :refused_slowly { desk.type("Ended on", "1999-01-01") }
    match busy {
      :offline | :saving_offline => desk.set_network(:offline)
      :saving_slowly => desk.set_network(:late_request(50s), only: "/_calls/reports/add")
      :refused_slowly => desk.set_network(:late_reply(5s), only: "/_calls/reports/add")
      :typing | :refused => {}
    }

    if busy is not (:typing | :offline) { desk.click("Save report") }

    tab = each(desk, other_tab)
    sign_out_by_menu(tab)
    scenarios.wait(1m)
    desk.set_network(:ok)
    tab.visit("/")
    sign_in_by_form(tab, "ann", "a-password")
    expect tab.stored_keys(:unsent) == []
    for it in [desk, other_tab] {
      it.visit("/report")
      expect it.value("Deal name") == "" and not shows_acme(it)
    }
  })
}
