// Remembers each extent's random reads, and predicts those to come.
//
// Ordinary days feed a moving average. Month-end days are kept apart, as a peak above that average,
// or they would be forgotten by the time that they come again.
import time { Date }
import ./calendar { Horizon, MonthEndDays }
import ./tiers { Score }

// One extent's random reads in one day. The limit lets all that's remembered fit in 16 bytes.
pub const max_daily_reads = 50_000_000
pub type Reads = u32 where it <= max_daily_reads

// Most extents get so few reads that their arithmetic fits in 16 bits.
pub const max_faint_reads = 15
pub type FaintReads = u16 where it <= max_faint_reads

// Averages and predictions count in these parts of a read, since most extents get only a few.
pub const parts_per_read = 64

// Each ordinary day makes up this fraction of the average, once there have been that many.
const averaged_days = 8

const chunk_size = 1 << 15

type Memory {
  usual: u32 = 0,        // the reads of an ordinary day, in parts
  so_far: u32 = 0,       // all the reads of a month's end that's under way
  last_peak: u32 = 0,    // how many more reads than usual the last month's end had
  peak_before: u32 = 0,  // the same, a month earlier
}

pub type History {
  month_end: MonthEndDays,
  memories: List<Memory>,
  ordinary_days: Size = 0,
  month_end_days_seen: Size = 0,  // in a month's end that's under way
}

pub fn History.new(extents: Size, month_end: MonthEndDays) -> History {
  History { month_end, memories: List.filled(extents, Memory {}) }
}

// Takes in one day's reads. The days have to come in order, with none left out.
pub fn History.observe(edit self, date: Date, reads: [Reads]) {
  require reads.size == @memories.size

  if not calendar.is_month_end(date, @month_end) {
    @ordinary_days += 1
    weight = 256 / min(@ordinary_days, averaged_days)
    update(edit @memories, reads, (edit memory, today) => {
      memory.usual = u32((memory.usual * (256 - weight) + today * parts_per_read * weight) >> 8)
    })

    return
  }

  @month_end_days_seen += 1
  seen = @month_end_days_seen
  is_last_day = calendar.days_left_in_month(date) == 1
  update(edit @memories, reads, (edit memory, today) => {
    memory.so_far += u32(today)
    if is_last_day {
      last_peak = u32(memory.peak_so_far(seen) / parts_per_read)
      memory = Memory { usual: memory.usual, last_peak, peak_before: memory.last_peak }
    }
  })

  if is_last_day { @month_end_days_seen = 0 }
}

inline fn update(edit memories: [Memory], reads: [Reads], change: pure fn(edit Memory, Int)) {
  memories.parallel_chunks(chunk_size, (start, edit chunk) => {
    for i, today in reads[start..start + chunk.size] { change(edit chunk[i], today) }
  })
}

// In parts of a read.
inline fn Memory.peak_so_far(self, days: Int) -> Int {
  max(Int(@so_far) * parts_per_read - @usual * days, 0)
}

// What a prediction needs from the calendar, which is the same for every extent.
pub type Outlook {
  days: Int,
  month_end_days: Int,  // how many of those days are at month's end
  seen: Int,            // how many days of that month's end have passed
  to_come: Int,         // and how many are still to come, whether or not they're among `days`
}

// `tomorrow` is the day after the last one observed.
pub fn History.outlook(self, tomorrow: Date, days: Horizon) -> Outlook {
  Outlook {
    days,
    month_end_days: calendar.month_end_days_within(tomorrow, days, @month_end),
    seen: @month_end_days_seen,
    to_come: min(calendar.days_left_in_month(tomorrow), @month_end),
  }
}

// Returns the reads that an extent is expected to get, in parts.
pub inline fn History.predict(self, extent: Int, outlook: Outlook) -> Int {
  memory = @memories[extent]
  usual = memory.usual * outlook.days
  if outlook.month_end_days == 0 { return usual }

  // A peak that has come once is half believed, and one that has come twice running is believed.
  remembered = (Int(memory.last_peak) + memory.peak_before) * parts_per_read / 2
  so_far = memory.peak_so_far(outlook.seen)
  still_due = (remembered - so_far) * outlook.month_end_days / outlook.to_come
  if outlook.seen == 0 { return usual + still_due }

  // A peak that's under way is expected to keep its pace, even if it's new.
  usual + max(still_due, so_far * outlook.month_end_days / outlook.seen)
}

pub fn History.score(self, outlook: Outlook, edit scores: [Score]) {
  require scores.size == @memories.size

  scores.parallel_chunks(chunk_size, (start, edit chunk) => {
    for i in 0..chunk.size {
      chunk[i] = Score(@predict(start + i, outlook) / parts_per_read)
    }
  })
}
