// Clients send and get dates. Everything else counts whole days.
import error
import json { Json }
import time { Date }
import server/http

// Days since 1970-01-01.
pub type Day = Int

const days_until_year_10000 = 2_932_897

pub fn day_of(now: Moment) -> Day {
  // The routes and the rule on the stored past both call this. A day begins at midnight in UTC.
  claim if 0 <= now.seconds() < days_until_year_10000 * 86_400 { result == now.seconds() / 86_400 }

  time.date(now).day_number()
}

pub fn date_of(day: Day) -> Date { Date.from_day_number(day) }

// Returns none for a day after the year 9999, which a show on its last day would need.
pub fn date_if_any(day: Day) -> Date? { Date.from_day_number(try time.DayNumber.of(day)) }

const max_period_days = 366

// Both ends are included.
pub data Period is Json { from: Date, through: Date }

// The same in a query string.
pub data PeriodQuery is http.Query { from: Date, through: Date }

pub fn PeriodQuery.days(self) -> (Day, Day) { Period { from: @from, through: @through }.days() }

// Returns the first day and the last, or fails if a request mayn't cover this period.
pub fn Period.days(self) -> (Day, Day) {
  (first, last) = (@from.day_number(), @through.day_number())
  if first > last {
    fail error.bad_request("`from` is after `through`.", code: "bad_period")
  }

  if last - first >= max_period_days {
    fail error.bad_request("A period has at most {max_period_days} days.", code: "bad_period")
  }

  (first, last)
}
