import ./helpers { date, days_after }

test "month's end follows the length of the month" {
  expect is_month_end(date("2027-01-29"), 3) and not is_month_end(date("2027-01-28"), 3)
  expect is_month_end(date("2027-02-26"), 3) and not is_month_end(date("2028-02-26"), 3)
  expect not is_month_end(date("2027-12-31"), 0)
}

test "counting month-end days agrees with looking at each day" {
  for first in date("2027-01-01").through(date("2028-03-01")) {
    ahead = first.through(days_after(first, 20))
    for days in 1..=21 {
      for length in [0, 1, 3, 7] {
        expect month_end_days_within(first, days, length)
          == ahead[..days].count(day => is_month_end(day, length))
      }
    }
  }
}
