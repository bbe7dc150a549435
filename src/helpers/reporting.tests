// Reporting deals straight to the server, and reading back how they count.
import calls { Edit, Seen }
import time
import server/scenarios { TestClient }
import ../../share/endings { Reason, Status }
import ../deals
import ../funnels
import ../periods { Period }
import ../reports { ClauseReason, ClauseReport, Report }
import ../tallies { Tally }
import ./clauses { Ladder }

// A scene starts on 2027-03-01. Each clause with no accepted offer broke the deal.
pub fn report(
  name: Str,
  clauses: List<ClauseReport>,
  ended_on: Str = "2027-03-01",
  status: Status = :lost,
) -> Report {
  unaccepted = clauses.filter(it => it.outcome == :none_accepted)
  Report {
    name,
    ended_on: time.Date.parse(ended_on) else panic("not a date"),
    status,
    clauses,
    reasons: unaccepted.map(it => ClauseReason { clause_id: it.clause_id, reason: :broke_deal }),
  }
}

// Gives a clause with no accepted offer another ending.
pub fn with_ending(take sent: Report, ladder: Ladder, reason: Reason, terms: Str = "") -> Report {
  at = sent.reasons.find_where(it => it.clause_id == ladder.id) else panic("an offer was accepted")
  sent.reasons[at] = ClauseReason { clause_id: ladder.id, reason, terms }
  sent
}

// A report in which the clause's first step was offered, and wasn't accepted.
pub fn unaccepted(cap: Ladder, status: Status, reason: Reason?, terms: Str = "") -> Report {
  var sent = Report { ..report("Acme", [cap.offered([1])]), status, reasons: [] }
  if reason is some(given) {
    sent.reasons.push(ClauseReason { clause_id: cap.id, reason: given, terms })
  }

  sent
}

pub fn refusal(lawyer: TestClient, sent: Report) -> Text {
  _ = lawyer.send(Server.reports.add(sent)) catch e { return e.message }
  "It was saved."
}

// Offers only the first step, which a signed deal accepted and a lost one broke over. Returns the
// deal's id.
pub fn add_deal(
  lawyer: TestClient,
  ladder: Ladder,
  name: Str,
  ended_on: Str,
  status: Status = :signed,
) -> Text {
  went = ladder.offered([1], accepted: if status == :signed { some(1) } else { none })
  lawyer.send(Server.reports.add(report(name, [went], ended_on, status: status)))
}

// Reports `count` deals that went the same way, and returns their ids.
pub fn add_deals(
  lawyer: TestClient,
  count: Int,
  went: ClauseReport,
  ended_on: Str,
  status: Status = :lost,
) -> List<Text> {
  List.filled_by(count, i => {
    lawyer.send(Server.reports.add(report("Deal {i}", [went], ended_on, status: status)))
  })
}

// Reports five deals that were lost before Low was answered, and returns their ids.
pub fn leave_open(lawyer: TestClient, cap: Ladder) -> List<Text> {
  List.filled_by(5, i => {
    sent = with_ending(report("Open {i}", [cap.offered([1])]), cap, :left_open)
    lawyer.send(Server.reports.add(sent))
  })
}

pub fn correct_to_broken(lawyer: TestClient, cap: Ladder, id: Str) {
  saved = lawyer.send(Server.reports.to_correct(id))
  _ = lawyer.send(Server.reports.correct(id, Edit.of(saved, with_ending(saved, cap, :broke_deal))))
}

pub fn deal_id(reader: TestClient, name: Str) -> Text {
  listed = reader.send(Server.deals.list())
  copy (listed.first_where(it => it.name == name) else panic("not listed")).id
}

pub fn delete_deal(lawyer: TestClient, id: Str) {
  lawyer.send(Server.reports.delete(id, Seen.of(lawyer.send(Server.reports.to_correct(id)))))
}

// Returns each step's tally, as "accepted/offered".
pub fn scores(reader: TestClient, ladder: Ladder, period: Period = :all_time) -> List<Text> {
  reader.send(Server.funnels.one(ladder.id, period)).steps.map(step => score(step.tally))
}

pub fn score(counted: Tally) -> Text { "{counted.accepted}/{counted.answered}" }
