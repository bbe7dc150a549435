// Calls that touch the same rows at the same time.
import calls { Edit, Seen }
import sim
import tasks
import server/scenarios { Reply, anonymous, checkpoint, set_disk_fault, wait }
import ./account
import ./deals
import ./funnels
import ./helpers/accounts { id_of, invited, joined, mailed_code, signed_in }
import ./helpers/clauses { rewording, words }
import ./helpers/reporting { report, score, scores, with_ending }
import ./helpers/teams { small_team }
import ./ladders
import ./main { play }
import ./people
import ./playbook
import ./reports { ClauseReport, Report }
import ./reset
import ./terms

with scenarios

// `order` has the calls' numbers as they were started. If `is_staggered`, they also reached the
// server in that order, each while the one before was still waiting for the disk.
data Race { replies: List<Reply>, order: List<Int>, is_staggered: Bool }

// A simulation that starts a server gets only about ten runs, however short its scene is. But
// that's for each choice of `each`, so this has it begin from every order of the calls.
fn race(count: Int, call: concurrent fn(Int) -> Reply) -> Race {
  var order = List<Int>()
  for i in 0..count { order.insert(each(0..i + 1), i) }
  is_staggered = each(false, true)
  if is_staggered {
    sim.set_max_delay(1ms)
    set_disk_fault(:slow(500ms))
  }

  replies = simulate(only: [], () => tasks.map_index(count, place => {
    if is_staggered { wait(50ms * place) }
    (order[place], call(order[place]))
  }))

  set_disk_fault(:ok)
  Race { replies: replies.sorted_by(it => it.0).map(it => it.1), order, is_staggered }
}

fn Race.statuses(self) -> List<Int> { @replies.map(reply => reply.status()) }

test "reports that race a rewording all count for the words that were offered" {
  set_time_limit(5m)
  play(() => {
    (head, ann, cap) = small_team()
    lawyers = [ann, joined("bo"), joined("cy")]
    reporting = Server.reports.add(report("Acme", [cap.offered([1], accepted: 1)]))
    raced = race(4, i => {
      lawyer =
        lawyers.get(i) else return head.post_call(rewording(cap.position_ids[0], "Low", "Lower"))
      lawyer.post_call(reporting)
    })

    expect raced.statuses() == [200, 200, 200, 200]
    step = copy head.send(Server.funnels.one(cap.id, :all_time)).steps[0]
    expect score(step.tally) == "0/0" and step.earlier.map(score) == ["3/3"]

    // Later ids sort after earlier ones, so this shows that each order really is tried.
    ids = raced.order.filter(i => i < 3).map(i => raced.replies[i].body)
    if raced.is_staggered { expect ids == ids.sorted() }
  })
}

test "a correction to the next wording is saved only after the rewording, and moves the deal's count" {
  play(() => {
    (head, ann, cap) = small_team()
    (sent, next) = (report("Acme", [cap.offered([1])]), cap.offer(1, version: 2))
    fixed =
      report("Acme", [ClauseReport { clause_id: cap.id, offers: [next], outcome: :accepted(next) }])
    id = ann.send(Server.reports.add(sent))
    raced = race(2, i => match i {
      0 => head.post_call(rewording(cap.position_ids[0], "Low", "Lower"))
      else => ann.post_call(Server.reports.correct(id, Edit.of(sent, fixed)))
    })

    step = copy head.send(Server.funnels.one(cap.id, :all_time)).steps[0]
    is_corrected = ann.send(Server.reports.to_correct(id)) == fixed
    if raced.is_staggered { expect is_corrected == (raced.order[0] == 0) }
    if is_corrected {
      expect raced.statuses() == [200, 200]
      expect score(step.tally) == "1/1" and step.earlier.map(score) == ["0/0"]
    } else {
      expect raced.statuses() == [200, 400] and raced.replies[1].contains("no such position")
      expect score(step.tally) == "0/0" and step.earlier.map(score) == ["0/1"]
    }
  })
}

test "of two corrections and a deletion at once, one is saved, and the tally follows it" {
  play(() => {
    (head, ann, cap) = small_team()
    sent = report("Acme", [cap.offered([1])])
    fixes = [
      report("Acme Inc.", [cap.offered([2])]),
      report("Acme Ltd.", [cap.offered([3], accepted: 3)]),
    ]
    id = ann.send(Server.reports.add(sent))
    raced = race(3, i => {
      fixed = fixes.get(i) else return head.post_call(Server.reports.delete(id, Seen.of(sent)))
      ann.post_call(Server.reports.correct(id, Edit.of(sent, fixed)))
    })

    winner = raced.statuses().find(200) else panic("none was saved")
    if raced.is_staggered { expect winner == raced.order[0] }
    expect raced.replies.all(it => it.status() != 400 or it.text_at("code") == "changed_elsewhere")
    names = head.send(Server.deals.list()).map(deal => deal.name).join(", ")
    ending =
      "{raced.statuses().map(it => "{it}").join(" ")} | {scores(head, cap).join(" ")} | {names}"
    expect ending == match winner {
      0 => "200 400 400 | 0/0 0/1 0/0 | Acme Inc."
      1 => "400 200 400 | 0/0 0/0 1/1 | Acme Ltd."
      else => "404 404 200 | 0/0 0/0 0/0 | "
    }
  })
}

test "of two endings at once, one is saved with just its own terms, and the head's new step stays" {
  play(() => {
    (head, ann, cap) = small_team()
    sent = with_ending(report("Acme", [cap.offered([1])]), cap, :off_ladder, "Twice.")
    fixes = [
      Report { ..with_ending(sent, cap, :off_ladder, "Three times."), status: :signed },
      with_ending(sent, cap, :left_open),
    ]
    id = ann.send(Server.reports.add(sent))
    raced = race(3, i => {
      fixed = fixes.get(i) else return head.post_call(Server.ladders.add(cap.id, words("Twice")))
      ann.post_call(Server.reports.correct(id, Edit.of(sent, fixed)))
    })

    is_signed = raced.statuses()[0] == 200
    expect raced.statuses() == if is_signed { [200, 400, 200] } else { [400, 200, 200] }
    expect ann.send(Server.reports.to_correct(id)) == fixes[if is_signed { 0 } else { 1 }]
    listed = head.send(Server.terms.list(cap.id, :all_time)).map(it => it.text).join(" ")
    ending = "{scores(head, cap).join(" ")} | {listed}"
    expect ending == if is_signed { "0/1 0/0 0/0 0/0 | Three times." } else { "0/0 0/0 0/0 0/0 | " }
  })
}

test "two lawyers who report one deal at once are both saved, and marked just for the head" {
  play(() => {
    (head, ann, cap) = small_team()
    (lawyers, sent) = ([ann, joined("bo")], report("Acme", [cap.offered([1])]))
    first = ann.send(Server.reports.add(report("Acme", [cap.offered([1])], "2027-02-20")))
    seen = Seen.of(ann.send(Server.reports.to_correct(first)))
    raced = race(3, i => {
      lawyer = lawyers.get(i) else return head.post_call(Server.reports.delete(first, seen))
      lawyer.post_call(Server.reports.add(sent))
    })

    expect raced.statuses() == [200, 200, 200] and scores(head, cap)[0] == "0/2"
    expect head.send(Server.deals.list()).map(it => it.is_marked) == [true, true]
    for lawyer in lawyers {
      expect lawyer.send(Server.deals.list()).map(it => it.is_marked) == [false]
    }
  })
}

test "a report that races the archiving of its clause counts just if it was accepted" {
  play(() => {
    (head, ann, cap) = small_team()
    raced = race(2, i => match i {
      0 => ann.post_call(Server.reports.add(report("Acme", [cap.offered([1])])))
      else => head.post_call(Server.playbook.set_archived(cap.id, true))
    })

    is_counted = scores(head, cap)[0] == "0/1"
    if raced.is_staggered { expect is_counted == (raced.order[0] == 0) }
    expect raced.statuses() == [if is_counted { 200 } else { 400 }, 200]
  })
}

test "when two heads demote or disable each other at once, one is left" {
  play(() => {
    ((deputy, deputy_id), first) = (invited("deputy", :head), signed_in("head"))
    (other_ids, is_demotion) = ([deputy_id, id_of(first, "head")], each(true, false))
    heads = [first, deputy]
    raced = race(
      2,
      i => heads[i].post_call(
        if is_demotion {
          Server.people.set_role(other_ids[i], :lawyer)
        } else {
          Server.people.set_disabled(other_ids[i], true)
        }
      ),
    )

    expect raced.statuses().sorted() == [200, if is_demotion { 403 } else { 401 }]
    expect heads.map(head => head.post_call(Server.people.list()).status()) == raced.statuses()
  })
}

test "no invitation is left open by a head who is being disabled" {
  play(() => {
    ((deputy, deputy_id), first, since) =
      (invited("deputy", :head), signed_in("head"), checkpoint())
    deputy.send(Server.people.invite("Gil", "gil@example.com", :lawyer))
    code = mailed_code("gil", since)
    raced = race(3, i => match i {
      0 => first.post_call(Server.people.set_disabled(deputy_id, true))
      1 => anonymous().post_call(Server.reset.set_password(code, "a-password"))
      else => deputy.post_call(Server.people.invite("Hal", "hal@example.com", :head))
    })

    everyone = first.send(Server.people.list())
    expect raced.statuses()[0] == 200 and not everyone.any(it => it.is_invited)
    expect raced.statuses()[1] == if everyone.any(it => it.name == "Gil") { 200 } else { 400 }
  })
}

test "when two people are given one name at once, only one gets it" {
  play(() => {
    (head, ann) = (signed_in("head"), joined("ann"))
    raced = race(2, i => match i {
      0 => ann.post_call(Server.account.rename(Edit.of("ann", "Bo")))
      else => head.post_call(Server.people.invite("Bo", "bo@example.com", :lawyer))
    })

    expect raced.statuses().sorted() == [200, 400]
    expect head.send(Server.people.list()).count(it => it.name == "Bo") == 1
  })
}
