fn periods_with(day: Str) -> List<Period> {
  now = time.parse("2027-03-31T23:00:00Z") else never
  Period.all.filter(period => period.includes(time.Date.parse(day) else never, now))
}

test "a period is whole months, which include this one" {
  expect periods_with("2026-03-31") == [:all_time]
  expect periods_with(each("2026-04-01", "2026-12-31")) == [:all_time, :last_12_months]
  expect periods_with(each("2027-01-01", "2027-03-31")) == Period.all
}

test "a deal counts at once if it's already next month where its lawyer is" {
  expect periods_with("2027-04-01") == Period.all
}
