// The history of a block with any amount of traffic, in 16 bytes for each extent.
import ./blocks { block_size, lanes }
import ./calendar { MonthEndDays }
import ./faint { Faint }
import ./history { Lesson, Memory, Outlook, Reads, averaged_days, max_daily_reads, parts_per_read }

type Usual = u32 where it <= max_daily_reads * parts_per_read
type Peak = u32 where it <= max_peak
const max_peak = max_daily_reads * calendar.max_month_end_days

pub data Busy {
  // The reads of an ordinary day, in parts.
  usual: [Usual; block_size] = [0; block_size],

  // All the reads of a month's end that's under way.
  so_far: [Peak; block_size] = [0; block_size],

  // How many more reads than usual the last month's end had, and the one before it.
  last_peak: [Peak; block_size] = [0; block_size],
  peak_before: [Peak; block_size] = [0; block_size],
}

pub spec fn Busy.memory(self, i: Int) -> Memory {
  require 0 <= i < block_size

  Memory {
    usual: @usual[i],
    so_far: @so_far[i],
    last_peak: @last_peak[i],
    peak_before: @peak_before[i],
  }
}

pub simd fn Busy.copy_from(edit self, faint: Faint) {
  for i in 0..block_size {
    @usual[i] = Usual(faint.usual[i])
    @so_far[i] = Peak(faint.so_far[i])
    @last_peak[i] = Peak(faint.last_peak[i])
    @peak_before[i] = Peak(faint.peak_before[i])
  }
}

// How many of this module's numbers are worked on at once.
const width = 16

pub simd fn Busy.observe(edit self, lesson: Lesson, reads: [Reads; block_size]) {
  match lesson {
    :first(opening) => for i in 0..block_size {
      @usual[i] = reads[i] * parts_per_read
      @last_peak[i] = Peak(max(Int(@last_peak[i]) - Int(reads[i]) * opening.last_peak, 0))
      @peak_before[i] = Peak(max(Int(@peak_before[i]) - Int(reads[i]) * opening.peak_before, 0))
    }
    :early(weight) => for i in 0..block_size {
      today = u64(reads[i] * parts_per_read)
      @usual[i] = Usual((@usual[i] * u64(256 - weight) + today * u64(weight)) >> 8)
    }
    :ordinary => for at in 0..block_size by width {
      var kept = [u32(0); width]
      for k in 0..width {
        kept[k] = @usual[at + k] - (@usual[at + k] + (averaged_days - 1)) / averaged_days
      }

      for k in 0..width {
        @usual[at + k] = kept[k] + reads[at + k] * (parts_per_read / averaged_days)
      }
    }
    :month_end => for i in 0..block_size { @so_far[i] += reads[i] }
    :last_day(seen) => for i in 0..block_size {
      parts = Int(@so_far[i] + reads[i]) * parts_per_read - Int(@usual[i]) * seen
      @peak_before[i] = @last_peak[i]
      @last_peak[i] = Peak(max(parts, 0) >> 6)
      @so_far[i] = 0
    }
  }
}

// Vectors can't divide, and multiply 32 bits at a time. So a peak, which is below 2^35, is split at
// bit 18. What its high part gives in whole numbers is exact. The rest is in fractions of 2^28,
// which are rounded up, but by too little to reach the next whole number.
data Ratio { high_whole: u32, high_fraction: u32, low_fraction: u32 }

inline fn Ratio.new(days: MonthEndDays, out_of: MonthEndDays) -> Ratio {
  claim every peak in 0..=max_peak * parts_per_read {
    result.exactly_of(peak) == history.share(peak, days, out_of)
  } by {
    cases days, out_of
  }

  divisor = max(out_of, 1)
  fraction = (1 << 28).ceil_div(divisor)
  Ratio {
    high_whole: u32((days << 18) / divisor),
    high_fraction: u32((days << 18) % divisor * fraction),
    low_fraction: u32(days * fraction),
  }
}

spec fn Ratio.exactly_of(self, peak: Int) -> Int {
  (high, low) = (peak / (1 << 18), peak % (1 << 18))
  high * @high_whole + (high * @high_fraction + low * @low_fraction) / (1 << 28)
}

inline fn Ratio.of(self, peak: u64) -> u64 {
  claim result == @exactly_of(peak)

  (high, low) = (peak >> 18, peak % (1 << 18))
  high * @high_whole + ((high * @high_fraction + low * @low_fraction) >> 28)
}

// Passes `use` a function that gives the reads that an extent is expected to get, in parts. Each
// case has its own, so that a loop over it does no more than the day calls for.
pub inline fn Busy.predict<R>(self, outlook: Outlook, use: fn(fn(Int) -> u64) -> R) -> R {
  (days, seen) = (u32(outlook.days), u32(outlook.seen))
  if outlook.month_end_days == 0 { return use(i => @usual_for(i, days)) }
  if seen == 0 and outlook.month_end_days == outlook.to_come {
    return use(i => @usual_for(i, days) + @remembered(i))
  }

  due = Ratio(outlook.month_end_days, outlook.to_come)
  if seen == 0 {
    return use(i => @usual_for(i, days) + due.of(@remembered(i)))
  }

  pace = Ratio(outlook.month_end_days, outlook.seen)
  use(i => {
    so_far = excess(u64(@so_far[i]) * parts_per_read, @usual_for(i, seen))
    @usual_for(i, days) + max(due.of(excess(@remembered(i), so_far)), pace.of(so_far))
  })
}

inline fn Busy.usual_for(self, i: Int, days: u32) -> u64 { u64(@usual[i]) * u64(days) }

inline fn Busy.remembered(self, i: Int) -> u64 {
  u64(@last_peak[i] + @peak_before[i]) * (parts_per_read / 2)
}

inline fn excess(a: u64, b: u64) -> u64 { max(a, b) - b }

pub inline fn Busy.prefetch(self, row: Int, needs_peaks: Bool) {
  for at in 0..lanes by width {
    @usual.prefetch(row * lanes + at)
    if needs_peaks {
      @last_peak.prefetch(row * lanes + at)
      @peak_before.prefetch(row * lanes + at)
    }
  }
}
