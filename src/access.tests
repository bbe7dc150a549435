import calls { Edit, Seen }
import json
import test_tabs
import server/access_test { Customer }
import server/scenarios { anonymous, checkpoint }
import server/two_worlds
import ./funnels
import ./helpers/accounts { invited, joined, signed_in }
import ./helpers/clauses { add_ladder }
import ./helpers/reporting { report, with_ending }
import ./helpers/teams { small_team }
import ./ladders
import ./main { play }
import ./people
import ./playbook
import ./reports { Report }
import ./terms
import ./trails

// This fails if a user can see or change what's another's, or use what's only for the head. It
// finds each export by itself. What the app is meant to share is listed here.
test "each route keeps users apart" with scenarios {
  set_time_limit(5m)
  access_test.run(play, set_up_users, [
    :shared("/_calls/account/join"),
    :shared("/_calls/reset/*"),
    :shared("/_calls/playbook/clauses"),
    :shared("/_calls/playbook/clause"),
    :shared("/_calls/funnels/overview"),
    :shared("/_calls/funnels/one"),
    :shared("/_calls/trails/list"),
    // Every lawyer reports on the same playbook.
    :shared_input("POST /_calls/reports/*", "clause_id"),
    :shared_input("POST /_calls/reports/*", "position_id"),
  ])
}

// The test above lets a `:shared` route send anything. This one plays a scene twice, changing only
// a secret, and fails if any route then sends an outsider something different.
test "only the head can tell what a lawyer's email address is" with scenarios {
  set_time_limit(5m)
  two_worlds.run(play, worlds => {
    (head, (bo, _)) = (signed_in("head"), invited("bo"))
    _ = worlds.secretly_either(
      owner: head,
      outsiders: [bo, anonymous()],
      () => head.post_call(Server.people.invite("Ann", "ann@example.com", :lawyer)),
      () => head.post_call(Server.people.invite("Ann", "amy@example.com", :lawyer)),
    )

    _ = bo.send(Server.reports.add(report("Acme", [add_ladder(head, "Cap", ["Low"]).offered([1])])))
  })
}

test "a colleague can't tell what a deal's name, note or terms are, even by guessing"
    with scenarios {
  set_time_limit(5m)
  two_worlds.run(play, worlds => {
    ((_, ann, cap), bo) = (small_team(), joined("bo"))
    plain = report("Acme", [cap.offered([1, 2])])
    acme = Report { ..with_ending(plain, cap, :off_ladder, "Twice the fees."), note: "A merger" }
    zenith = Report { ..with_ending(plain, cap, :off_ladder, "No cap."), name: "Zenith Holdings" }
    added = worlds.secretly_either(
      owner: ann,
      outsiders: [copy bo, anonymous()],
      () => ann.post_call(Server.reports.add(acme)),
      () => ann.post_call(Server.reports.add(zenith)),
    )

    // Each of these guesses is right in just one of the worlds.
    (anns_id, draft) = (json.decode<Text>(added.body), Report { ..acme, name: "Draft" })
    _ = bo.post_call(Server.reports.correct(anns_id, Edit.of(acme, draft)))
    _ = bo.post_call(Server.reports.delete(anns_id, Seen.of(acme)))
    own_id = bo.send(Server.reports.add(acme))
    _ = bo.send(Server.reports.correct(own_id, Edit.of(acme, zenith)))
  })
}

test "a deal's name, note and terms reach no log, no mail and no colleague's browser"
    with scenarios, test_tabs {
  play(() => {
    ((head, ann, cap), bo, since) = (small_team(), joined("bo"), checkpoint())
    bent = with_ending(report("Zenith", [cap.offered([1])]), cap, :off_ladder, "Twice the fees")
    sent = Report { ..bent, note: "A hostile bid" }
    id = ann.send(Server.reports.add(sent))
    expect ann.send(Server.reports.add(sent)) fails e and e.message.contains("already reported")
    (office, desk) = (head.open_tab("/"), bo.open_tab("/"))
    tabs = ["deals", "terms"].map(tab => "/clauses/{cap.id}?tab={tab}")
    for address in tabs + ["/deals", "/deals/{id}", "/deals/{id}/correct"] {
      office.visit(address)
      desk.visit(address)
    }

    head.send(Server.reports.delete(id, Seen.of(sent)))
    scenarios.wait(1m)
    expect since.places_reached(id) == [:log]
    for secret in ["Zenith", "A hostile bid", "Twice the fees"] {
      expect since.places_reached(secret).is_empty()
      expect office.received_text().contains(secret) and not desk.received_text().contains(secret)
    }
  })
}

test "a visitor is refused all that the team shares" with scenarios {
  play(() => {
    ((_, _, cap), visitor) = (small_team(), anonymous())
    replies = [
      visitor.post_call(Server.playbook.clauses()),
      visitor.post_call(Server.playbook.clause(cap.id)),
      visitor.post_call(Server.funnels.overview(:all_time)),
      visitor.post_call(Server.funnels.one(cap.id, :all_time)),
      visitor.post_call(Server.trails.list(cap.id, :all_time)),
      visitor.post_call(Server.terms.list(cap.id, :all_time)),
    ]

    expect replies.all(reply => reply.status() == 401)
  })
}

// This is called for each of two users, on one server. If the test can't make an export work, it
// prints a line to add here, and a release waits for that.
fn set_up_users(name: Str) -> Customer {
  (user, signed_out, head) = (joined(name), joined("old-{name}"), signed_in("head"))
  expect signed_out.post("/_calls/sign_out", "").status() == 204
  (leaver, leaver_id) = invited("left-{name}", :head)
  ladder = add_ladder(head, "Clause {name}", ["Low", "High"])
  head.send(Server.ladders.move(ladder.position_ids[1], ladder.position_ids[0]))
  sent = report("Deal {name}", [ladder.offered([1, 2], accepted: 2)])
  id = user.send(Server.reports.add(sent))
  fixed = Report {
    ..with_ending(report(sent.name, [ladder.offered([1])]), ladder, :off_ladder, "Terms {name}"),
    note: "Note {name}",
  }

  _ = user.send(Server.reports.correct(id, Edit.of(sent, fixed)))
  _ = user.send(Server.reports.add(Report { ..fixed, name: "Other deal {name}" }))
  Customer {
    people: [user],
    staff: [copy head],  // They may see every user's data.
    staff_only: [
      "/_calls/people/*",
      "/_calls/ladders/*",
      "/_calls/funnels/set_often",
      "/_calls/playbook/* except /_calls/playbook/clauses /_calls/playbook/clause",
    ],
    refused: [(signed_out, "/_calls/account/me")],
    leavers: [(leaver, head.new_call(Server.people.set_disabled(leaver_id, true)))],
  }
}
