// Where a date stands in relation to month's end.
import time { Date }

// How many of a month's last days count as its end.
pub type MonthEndDays = Int where 0 <= it <= max_month_end_days
pub const max_month_end_days = 7

// A stretch of days that's too short to touch two month ends.
pub type Horizon = Int where 1 <= it <= max_horizon
pub const max_horizon = 28 - max_month_end_days

// Includes the date itself, so it's 1 on a month's last day.
pub fn days_left_in_month(date: Date) -> Int { date.year_month().last_day().day - date.day + 1 }

pub fn is_month_end(date: Date, length: MonthEndDays) -> Bool { days_left_in_month(date) <= length }

// Counts the month-end days among the `days` that start with `first`.
pub fn month_end_days_within(first: Date, days: Horizon, length: MonthEndDays) -> Int {
  left = days_left_in_month(first)
  max(min(days, left) - max(left - length, 0), 0)
}
