// How far back a funnel looks.
import time

pub type Period = all_time | last_12_months | last_3_months

// A period is made of whole months, so that it doesn't tell the day that a colleague's deal ended.
pub fn Period.includes(self, day: time.Date, now: Moment) -> Bool {
  // It has this month and those just before it. A deal can also be in next month, by its time zone.
  spec today = time.date(now)
  claim result == match self {
    :all_time => true
    :last_12_months => month_number(day) >= month_number(today) - 11
    :last_3_months => month_number(day) >= month_number(today) - 2
  }

  months_ago = day.year_month().months_until(time.date(now).year_month())
  match self {
    :all_time => true
    :last_12_months => months_ago < 12
    :last_3_months => months_ago < 3
  }
}

spec fn month_number(day: time.Date) -> Int { 12 * day.year + day.month }
