// How far back a funnel looks.
import time

pub type Period = all_time | last_12_months | last_3_months

// A period is made of whole months, so that it doesn't tell the day that a colleague's deal ended.
pub fn Period.includes(self, day: time.Date, now: Moment) -> Bool {
  months_ago = day.year_month().months_until(time.date(now).year_month())
  match self {
    :all_time => true
    :last_12_months => months_ago < 12
    :last_3_months => months_ago < 3
  }
}
