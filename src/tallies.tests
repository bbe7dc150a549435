fn offer(position_id: Str, version: Int = 1) -> Offer { Offer { position_id, version } }

fn negotiation(ids: [Str], accepted: Str? = none) -> Negotiation {
  Negotiation {
    clause_id: "cap",
    offers: ids.map(id => offer(id)),
    accepted: accepted.map(id => offer(id)),
  }
}

fn four_deals() -> List<Negotiation> {
  [
    negotiation(["low"], accepted: "low"),
    negotiation(["low", "middle", "high"], accepted: "high"),
    negotiation(["high"], accepted: "high"),
    negotiation(["middle", "low", "high"]),
  ]
}

fn june() -> YearMonth { YearMonth { year: 2026, month: 6 } }

test "a rate leaves out the deals that ended before a step, or passed over it" {
  expect tally(four_deals(), offer("low"), 2, june())
    == Tally { answered: 3, accepted: 1, rate: 33, is_flagged: false }
  expect tally(four_deals(), offer("high"), 2, june())
    == Tally { answered: 3, accepted: 2, rate: 67, is_flagged: false }
}

test "a step that's never accepted is flagged once it has been offered often" {
  expect tally(four_deals(), offer("middle"), 2, none).is_flagged
  expect not tally(four_deals(), offer("middle"), 3, none).is_flagged
}

test "a step that was accepted before these deals has gone cold, once it has been offered often" {
  expect tally(four_deals(), offer("middle"), 2, june())
    == Tally { answered: 2, accepted: 0, rate: 0, is_flagged: false, cold_since: june() }
  expect tally(four_deals(), offer("middle"), 3, june())
    == Tally { answered: 2, accepted: 0, rate: 0, is_flagged: false, cold_since: none }
}

test "only the last offer of a clause that was left open goes unanswered" {
  open = Negotiation { ..negotiation(["high", "middle"]), reason: :left_open }
  expect tally(four_deals() + [open], offer("high"), 2, june())
    == Tally { answered: 4, accepted: 2, rate: 50, is_flagged: false }

  // Middle has been refused twice, which isn't yet often.
  expect tally(four_deals() + [open], offer("middle"), 3, each(none, some(june())))
    == Tally { answered: 2, accepted: 0, rate: 0, is_flagged: false, unanswered: 1 }
}

test "a new version has no rate" {
  expect tally(four_deals(), offer("low", version: 2), 1, none)
    == Tally { answered: 0, accepted: 0, rate: none, is_flagged: false }
}

expect percent(1, 1_000) == 1 and percent(999, 1_000) == 99 and percent(1, 8) == 13

expect summarize(four_deals())
  == Summary { negotiated: 4, on_ladder: 3, on_ladder_rate: 75, offers: 8 }

expect summarize([]).on_ladder_rate is none
