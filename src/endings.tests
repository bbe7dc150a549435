// Saying whether a deal was signed or lost, and how each of its clauses ended.
import calls { Edit }
import server/scenarios { count_files_containing }
import ../share/endings { Reason, Status }
import ./main { play }
import ./playbook { Ladder }
import ./reports { ClauseReason, Report, refusal, report, small_team }

with scenarios

// A report in which the clause's first step was offered, and wasn't accepted.
fn unaccepted(cap: Ladder, status: Status, reason: Reason?, terms: Str = "") -> Report {
  var sent = Report { ..report("Acme", [cap.offered([1])]), status, reasons: [] }
  if reason is some(given) {
    sent.reasons.push(ClauseReason { clause_id: cap.id, reason: given, terms })
  }

  sent
}

test "a lost deal is saved with any of the four endings, and a signed one with either that's agreed" {
  play(() => {
    (_, ann, cap) = small_team()
    accepted = report("Acme", [cap.offered([1], accepted: 1)])
    reports = [
      Report { ..accepted, status: :signed },
      Report { ..accepted, status: :lost },
      unaccepted(cap, :signed, :off_ladder, " Twice the fees.\n"),
      unaccepted(cap, :lost, :off_ladder, "é".repeat(10_000)),
      unaccepted(cap, :lost, :broke_deal),
      unaccepted(cap, :lost, :left_open),
    ]

    for i, sample in reports {
      sent = Report { ..sample, name: "Deal {i}" }
      expect ann.send(Server.reports.to_correct(ann.send(Server.reports.add(sent)))) == sent
    }
  })
}

test "an ending that doesn't fit is refused in a report or a correction, and so are bad terms" {
  play(() => {
    (_, ann, cap) = small_team()
    not_agreed = "Cap: the deal was signed, so say what was agreed, on the ladder or off it."
    bad_terms = "Cap: enter the terms that you agreed, in up to 10,000 characters."
    mistakes: List<(Report, Text)> = [
      (unaccepted(cap, :signed, :broke_deal), not_agreed),
      (unaccepted(cap, :signed, :left_open), not_agreed),
      (unaccepted(cap, :signed, none), not_agreed),
      (unaccepted(cap, :lost, none), "Cap: say how this clause ended."),
      (unaccepted(cap, :signed, :off_ladder, ""), bad_terms),
      (unaccepted(cap, :signed, :off_ladder, "   "), bad_terms),
      (unaccepted(cap, :lost, :off_ladder, "\u{a0}\n\u{200b}"), bad_terms),
      (unaccepted(cap, :lost, :off_ladder, "W".repeat(10_001)), bad_terms),
    ]

    for (sent, reason) in mistakes { expect refusal(ann, sent) == reason }

    saved = unaccepted(cap, :lost, :left_open)
    id = ann.send(Server.reports.add(saved))
    for (sent, reason) in mistakes {
      expect ann.send(Server.reports.correct(id, Edit.of(saved, sent))) fails e
        and e.message == reason
    }
  })
}

test "terms are saved only with an ending off the ladder" {
  play(() => {
    (_, ann, cap) = small_team()
    typed = unaccepted(cap, :lost, :off_ladder, "Second thoughts")
    (broken, accepted) = (unaccepted(cap, :lost, :broke_deal), cap.offered([1], accepted: 1))
    (sent, saved) = each(
      (unaccepted(cap, :lost, :broke_deal, "Second thoughts"), broken),
      (
        Report { ..typed, clauses: [accepted] },
        Report { ..typed, clauses: [accepted], reasons: [] },
      ),
    )

    id = ann.send(Server.reports.add(sent))
    expect ann.send(Server.reports.to_correct(id)) == saved
    expect ann.send(Server.reports.correct(id, Edit.of(saved, sent))) == saved
    expect count_files_containing("Second thoughts") == 0

    _ = ann.send(Server.reports.correct(id, Edit.of(saved, typed)))
    expect count_files_containing("Second thoughts") > 0
  })
}
