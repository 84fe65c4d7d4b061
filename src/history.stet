// Remembers each extent's random reads, and predicts those to come.
//
// Ordinary days feed a moving average. Month-end days are kept apart, as a peak above that average,
// or they would be forgotten by the time that they come again.
//
// This module has what's the same for every extent. The sums themselves are done a block at a time,
// by faint.stet where they fit in 16 bits, and otherwise by busy.stet.
import bytes { Bytes }
import time { Date }
import ./calendar { Horizon, MonthEndDays }

// One extent's random reads in one day. The limit lets all that's remembered fit in 16 bytes.
pub const max_daily_reads = 50_000_000
pub type Reads = u32 where it <= max_daily_reads

// Most extents get so few reads that their arithmetic fits in 16 bits.
pub const max_faint_reads = 15
pub type FaintReads = u16 where it <= max_faint_reads

// Averages and predictions count in these parts of a read, since most extents get only a few.
pub const parts_per_read = 64

// Each ordinary day makes up this fraction of the average, once there have been that many.
pub const averaged_days = 8

// How much of the average a day makes up, in 256ths.
pub type Weight = Int where 0 < it <= 256

// How a day's reads are taken in. A month's end that comes before any ordinary day has no average
// to be measured against, so the first ordinary day takes its own reads out of that peak.
pub type Lesson =
  | first(Opening)  // the first ordinary day
  | early(Weight)   // an ordinary day, of the next few
  | ordinary
  | month_end
  | last_day(MonthEndDays)  // ends a month's end, of which this many days were seen

// How many days each remembered peak was seen for, before the first ordinary day. There can be two
// such peaks if the days between them were skipped.
pub data Opening { last_peak: MonthEndDays = 0, peak_before: MonthEndDays = 0 }

pub type History {
  month_end: MonthEndDays,
  pub readonly latest: Date? = none,  // the last day that was seen
  ordinary_days: Size = 0,
  opening: Opening = Opening {},
  month_end_days_seen: MonthEndDays = 0,  // in a month's end that's under way
}

pub History is Bytes

pub fn History.new(month_end: MonthEndDays) -> History { History { month_end } }

// The days have to come in order. If any are left out, call `skip_to` first.
pub fn History.pass(edit self, date: Date) -> Lesson {
  @latest = date
  if not calendar.is_month_end(date, @month_end) {
    @ordinary_days += 1
    if @ordinary_days == 1 { return :first(@opening) }
    return if @ordinary_days < averaged_days { :early(256 / @ordinary_days) } else { :ordinary }
  }

  @month_end_days_seen += 1
  if calendar.days_left_in_month(date) > 1 { :month_end } else { @end_month() }
}

// Leaves out the days before `date`. If a month's end was under way and its last day is among them,
// this returns the lesson that ends it, which has to be taken in with no reads.
pub fn History.skip_to(edit self, date: Date) -> Lesson? {
  if @month_end_days_seen == 0 or @latest?.year_month() == date.year_month() { return none }
  @end_month()
}

fn History.end_month(edit self) -> Lesson {
  seen = replace(edit @month_end_days_seen, 0)
  if @ordinary_days == 0 {
    @opening = Opening { last_peak: seen, peak_before: @opening.last_peak }
  }

  :last_day(seen)
}

// What a prediction needs from the calendar. An extent is expected to get its usual reads on each
// of the days. If any of them is at month's end, it also gets the larger of these:
// - What's left of the peak that it remembers, spread over the days to come. That peak is the mean
//   of the last two, so one that has come once is half believed.
// - The peak so far, at the pace of the days seen. So one that's under way counts even if it's new.
pub data Outlook {
  days: Horizon,
  month_end_days: MonthEndDays,  // how many of those days are at month's end
  seen: MonthEndDays,            // how many days of that month's end have been seen
  to_come: MonthEndDays,         // and how many are still to come, even if they aren't among `days`
}

// What's remembered of one extent. The fields mean what a busy block's do.
pub spec data Memory { usual: Int, so_far: Int, last_peak: Int, peak_before: Int }

// The reads that an extent is expected to get, by the rule above, in parts.
pub spec fn Memory.expected(self, outlook: Outlook) -> Int {
  usual = @usual * outlook.days
  if outlook.month_end_days == 0 { return usual }
  remembered = (@last_peak + @peak_before) * (parts_per_read / 2)
  if outlook.seen == 0 {
    return usual + share(remembered, outlook.month_end_days, outlook.to_come)
  }

  so_far = max(@so_far * parts_per_read - @usual * outlook.seen, 0)
  still_due = share(max(remembered - so_far, 0), outlook.month_end_days, outlook.to_come)
  usual + max(still_due, share(so_far, outlook.month_end_days, outlook.seen))
}

pub spec fn share(peak: Int, days: Int, out_of: Int) -> Int {
  opaque
  peak * days / max(out_of, 1)
}

// `tomorrow` is the day after the last one passed or skipped.
pub fn History.outlook(self, tomorrow: Date, days: Horizon) -> Outlook {
  Outlook {
    days,
    month_end_days: calendar.month_end_days_within(tomorrow, days, @month_end),
    seen: @month_end_days_seen,
    to_come: min(calendar.days_left_in_month(tomorrow), @month_end),
  }
}
