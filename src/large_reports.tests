// The limit on all of a report's terms together.
import calls { Edit }
import test_tabs { BrowserTab, css }
import time
import server/scenarios { TestClient }
import ./helpers/accounts { invited, joined, signed_in }
import ./helpers/clauses { Ladder, add_ladder }
import ./helpers/reporting { add_deal, refusal, report, scores, with_ending }
import ./helpers/screens { pick_clause }
import ./helpers/unchecked { save_unchecked }
import ./main { play }
import ./reports { Report }

with scenarios, test_tabs

const too_long = "Keep a report's terms to 100,000 characters in all."

// Clause N has one step, which is Step N. They count from 1.
fn add_clauses(head: TestClient, count: Int) -> List<Ladder> {
  List.filled_by(count, i => add_ladder(head, "Clause {i + 1}", ["Step {i + 1}"]))
}

// A lost deal in which each clause ended off the ladder, with 10,000 of the letter.
fn with_full_terms(name: Str, clauses: [Ladder], letter: Str) -> Report {
  var sent = report(name, clauses.map(it => it.offered([1])))
  for clause in clauses {
    sent = with_ending(sent, clause, :off_ladder, letter.repeat(10_000))
  }

  sent
}

fn terms_box(number: Int) -> Text { "Terms that we agreed for Clause {number}" }

fn add_off_ladder(tab: BrowserTab, number: Int, terms: Str) {
  pick_clause(tab, "Clause {number}")
  tab.click("Offered Step {number}")
  tab.click("Off the ladder for Clause {number}")
  tab.paste(terms_box(number), terms)
}

test "a report that would be too large to correct is refused" {
  play(() => {
    (clauses, ann) = (add_clauses(signed_in("head"), 100), joined("ann"))
    expect refusal(ann, with_full_terms("Acme", clauses, "W")) == too_long
    expect refusal(ann, with_full_terms("Birch", clauses[..40], "合")) == too_long
  })
}

test "a report with 100,000 characters of terms can be corrected, but not given one more" {
  play(() => {
    (clauses, ann) = (add_clauses(signed_in("head"), 11), joined("ann"))
    sent = with_full_terms("Acme", clauses[..10], "合")
    id = ann.send(Server.reports.add(sent))
    tab = ann.open_tab("/deals/{id}/correct")
    tab.type("Note (optional)", "By phone.")
    tab.click("Save report")
    noted = Report { ..sent, note: "By phone." }
    expect ann.send(Server.reports.to_correct(id)) == noted

    eleven = with_ending(with_full_terms("Birch", clauses, "合"), clauses[10], :off_ladder, "x")
    expect refusal(ann, eleven) == too_long
    expect ann.send(Server.reports.correct(id, Edit.of(noted, eleven))) fails e
      and e.message == too_long

    tab.click("Correct")
    add_off_ladder(tab, 11, "x")
    tab.click("Save report")
    expect tab.is_visible(too_long) and tab.value(terms_box(11)) == "x"
    expect tab.value(terms_box(1)) == "合".repeat(10_000)

    tab.click("Broke the deal for Clause 11")
    tab.click("Save report")
    expect tab.texts(css(".ending")).last() == "Broke the deal"
    expect refusal(ann, with_ending(eleven, clauses[10], :broke_deal, "x")) == "It was saved."
  })
}

test "a report with many mistakes is told of its date, size, name, status and clauses, in order" {
  play(() => {
    (clauses, ann) = (add_clauses(signed_in("head"), 11), joined("ann"))
    _ = add_deal(ann, clauses[0], "Acme", "2027-02-10")
    var sent = Report { ..with_full_terms("Acme", clauses, "W"), status: :not_recorded }
    sent.ended_on = time.Date { year: 1999, month: 12, day: 31 }
    expect refusal(ann, sent) == "Choose a day in 2000 or later."
    sent.ended_on = time.Date { year: 2027, month: 2, day: 10 }
    expect refusal(ann, sent) == too_long
    sent.reasons[10].reason = :broke_deal
    expect refusal(ann, sent)
      == "You've already reported this deal. You can correct it under Deals."
    sent.name = "Birch"
    expect refusal(ann, sent) == "Say whether the deal was signed or lost."
    sent.status = :signed
    expect refusal(ann, sent)
      == "Clause 11: the deal was signed, so say what was agreed, on the ladder or off it."
  })
}

// In a request, these take 1, 2, 3, 4 and 6 bytes.
const letters: List<Text> = ["W", "é", "合", "𝐖", "\u{1}"]

test "in any alphabet, a report is saved just if it's within the limit, and can then be corrected" {
  set_time_limit(2m)
  play(() => {
    (clauses, ann) = (add_clauses(signed_in("head"), 11), joined("ann"))
    (letter, excess) = (each(letters), each(-1, 0, 1))
    var sent = with_full_terms("Acme", clauses, letter)
    sent.reasons[0].terms = letter.repeat(4_000)
    sent.reasons[1].terms = letter.repeat(6_000 + excess)
    if excess > 0 {
      expect refusal(ann, sent) == too_long
      return
    }

    tab = ann.open_tab("/deals/{ann.send(Server.reports.add(sent))}/correct")
    tab.type("Note (optional)", "By phone.")
    tab.click("Save report")
    expect tab.is_visible("By phone.") and tab.is_visible("Correct")
  })
}

test "however much was typed, the form gives the limit, and only counts the terms that it saves" {
  set_time_limit(2m)
  play(() => {
    (clauses, ann) = (add_clauses(signed_in("head"), 2), joined("ann"))
    id = ann.send(Server.reports.add(with_full_terms("Acme", clauses[..1], "W")))
    tab = ann.open_tab(each("/report", "/deals/{id}/correct"))
    tab.type("Deal name", "Birch")
    tab.click("Lost")
    flood = "合".repeat(2_000_000)
    add_off_ladder(tab, 2, flood)
    tab.click("Save report")
    expect tab.is_visible(too_long) and tab.value(terms_box(2)).size == flood.size

    tab.click(each("Broke the deal for Clause 2", "Step 2 was accepted"))
    tab.click("Save report")
    expect tab.texts(css("h1")) == ["Birch"]
  })
}

type Remedy = delete | shorten

test "the largest report that was ever saved opens and counts, and can be deleted or shortened" {
  set_time_limit(5m)
  play(() => {
    (clauses, (ann, ann_id)) = (add_clauses(signed_in("head"), 50), invited("ann"))
    id = save_unchecked(ann_id, with_full_terms("Acme", clauses, "𝐖"))  // just over 2 MB
    tab = ann.open_tab("/deals/{id}")
    expect tab.count(css(".agreed-terms")) == 50 and scores(ann, clauses[49]) == ["0/1"]

    saved = ann.send(Server.reports.to_correct(id))
    expect ann.send(Server.reports.correct(id, Edit.of(saved, Report {
      ..saved,
      note: "Hi.",
    }))) fails e and e.message == too_long

    match each(Remedy.all) {
      :delete => {
        tab.click("Delete")
        tab.click("Delete report")
        expect scores(ann, clauses[49]) == ["0/0"]
      }
      :shorten => {
        tab.click("Correct")
        tab.click("Save report")
        expect tab.is_visible(too_long)
        for number in 11..=50 { tab.click("Broke the deal for Clause {number}") }
        tab.click("Save report")
        expect tab.count(css(".agreed-terms")) == 10
      }
    }
  })
}
