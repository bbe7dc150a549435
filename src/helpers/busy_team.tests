// A team with a realistic playbook and more than a year of deals, for looking at the screens.
import calls
import time
import server/scenarios { TestClient }
import ../ladders { Words }
import ../playbook { ClauseDetails }
import ../reports { ClauseReport }
import ./accounts { joined, signed_in }
import ./clauses { Ladder, add_worded_ladder, deciding }
import ./reporting { report, with_ending }

const deal_names: [Str] = [
  "Northwind Logistics MSA",
  "Halcyon Health renewal",
  "Brightwater Bank pilot",
  "Kestrel Air order",
  "Orchard Foods MSA",
  "Tamarack Energy expansion",
  "Lumen Retail renewal",
  "Pinecrest University",
  "Ardent Insurance MSA",
  "Cobalt Mining pilot",
  "Meridian Hotels order",
  "Foxglove Pharma MSA",
  "Harbor Freightways",
  "Juniper Telecom renewal",
  "Sable Motors pilot",
  "Wren Media order",
]

// Returns the head, a lawyer and the first clause.
pub fn busy_team() -> (TestClient, TestClient, Ladder) {
  (head, lawyers) = (signed_in("head"), [joined("priya"), joined("marcus")])
  (cap, payment, law) = (liability(head), payment_terms(head), governing_law(head))
  caps = [
    cap.offered([1, 2, 3], accepted: 3),
    cap.offered([1], accepted: 1),
    cap.offered([1, 2, 3, 4], accepted: 4),
    cap.offered([1, 3], accepted: 3),
    cap.offered([1, 2, 3], accepted: 3),
    cap.offered([1, 2, 3, 4]),
    cap.offered([1], accepted: 1),
  ]
  payments = [
    payment.offered([1], accepted: 1),
    payment.offered([1, 2], accepted: 2),
    payment.offered([1], accepted: 1),
    payment.offered([1, 2], accepted: 2),
    payment.offered([1, 2, 3], accepted: 3),
  ]
  laws = [
    law.offered([1], accepted: 1),
    law.offered([1, 2, 3], accepted: 3),
    law.offered([1, 3], accepted: 3),
  ]
  for i, name in deal_names {
    ended_on = time.date(Clock.now()).plus_days(-27 * i) else never
    var clauses: List<ClauseReport> = [caps[i % caps.size], payments[i % payments.size]]
    if i % 2 == 0 { clauses.push(laws[i % laws.size]) }
    var sent = report(name, clauses, "{ended_on}", status: :signed)
    if not sent.reasons.is_empty() {
      sent = with_ending(
        sent,
        cap,
        :off_ladder,
        "Liability under the {name} is capped at five times the annual fees.",
      )
    }

    _ = lawyers[i % 2].send(Server.reports.add(sent))
  }

  lost = [
    report("Alder Shipping pilot", [cap.offered([1, 3]), law.offered([1], accepted: 1)]),
    with_ending(
      report("Bexley Steel MSA", [cap.offered([1, 2]), law.offered([1, 3])]),
      cap,
      :left_open,
    ),
  ]

  for sent in lost { _ = lawyers[0].send(Server.reports.add(sent)) }

  head.send(deciding(law.position_ids[1], :skipped))
  stricter = Words {
    title: "Net 60, with interest",
    text: "Invoices are due within 60 days of their date, and bear interest at 1% a month after that.",
  }

  _ = head.send(Server.ladders.reword(payment.position_ids[2], calls.Edit.of(net(60), stricter)))
  (head, lawyers[0], cap)
}

fn liability(head: TestClient) -> Ladder {
  guidance = "Ask Finance before you offer the last resort."
  add_worded_ladder(head, ClauseDetails { name: "Limitation of liability", guidance }, [
    Words {
      title: "Cap at 12 months' fees",
      text: "Neither party's total liability will exceed the fees paid or payable in the 12 months before the claim arose.",
    },
    Words {
      title: "Cap at 18 months' fees",
      text: "Neither party's total liability will exceed the fees paid or payable in the 18 months before the claim arose.",
    },
    Words {
      title: "Higher cap for data breaches",
      text: "Liability for a breach of the Data Protection Terms will not exceed three times the annual fees. All other liability is capped at 12 months' fees.",
    },
    Words {
      title: "No cap for confidentiality",
      text: "Nothing in this Agreement limits liability for a breach of confidentiality.",
    },
  ])
}

fn net(days: Int) -> Words {
  Words { title: "Net {days}", text: "Invoices are due within {days} days of receipt." }
}

fn payment_terms(head: TestClient) -> Ladder {
  add_worded_ladder(head, ClauseDetails { name: "Payment terms" }, [net(30), net(45), net(60)])
}

fn governing_law(head: TestClient) -> Ladder {
  positions = ["Delaware", "California", "New York"].map(place => Words {
    title: place,
    text: "This Agreement is governed by the laws of {place}.",
  })

  add_worded_ladder(head, ClauseDetails { name: "Governing law" }, positions)
}
