// The teams that scenes begin with.
import server/scenarios { TestClient }
import ../reports
import ./accounts { joined, signed_in }
import ./clauses { Ladder, add_ladder }
import ./reporting { report, with_ending }

// The head, the lawyer Ann, and a clause with three positions.
pub fn small_team() -> (TestClient, TestClient, Ladder) {
  head = signed_in("head")
  cap = add_ladder(head, "Cap", ["Low", "Middle", "High"])
  (head, joined("ann"), cap)
}

// The small team, with a second lawyer and a second clause.
pub data Team { head: TestClient, ann: TestClient, bo: TestClient, cap: Ladder, law: Ladder }

pub fn Team.new() -> Team {
  ((head, ann, cap), bo) = (small_team(), joined("bo"))
  Team { head, ann, bo, cap, law: add_ladder(head, "Law", ["Ours", "Theirs"]) }
}

pub const birch_terms = "Birch's cap is five times the fees."

// Ann's five deals of February have every ending between them.
pub fn five_deals() -> Team {
  team = Team()
  Team { ann, cap, law, .. } = team
  (day, ours) = ("2027-02-15", law.offered([1], accepted: 1))
  birch = report("Birch", [cap.offered([1, 2, 3])], day, status: :signed)
  reports = [
    report("Acme", [cap.offered([1, 2], accepted: 2), ours], day, status: :signed),
    with_ending(birch, cap, :off_ladder, birch_terms),
    report("Cedar", [cap.offered([1, 2, 3]), ours], day),
    with_ending(report("Dune", [cap.offered([1, 2]), law.offered([1, 2])], day), cap, :left_open),
    report("Elm", [law.offered([1, 2])], day),
  ]

  for sent in reports { _ = ann.send(Server.reports.add(sent)) }
  team
}
