// The server and the forms each refuse a report whose terms are too long, in the same words.
import calls

// `total` counts the characters of the terms that the report would save.
pub fn check_total_terms(total: Int) {
  claim succeeds == (total <= 100_000)

  if total > 100_000 {
    fail calls.invalid("Keep a report's terms to 100,000 characters in all.")
  }
}
