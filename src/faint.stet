// The history of a block that has only had faint traffic, in five bytes for each extent.
import ./blocks { block_size, high_half, lanes }
import ./calendar { MonthEndDays }
import ./history {
  FaintReads, Lesson, Memory, Outlook, averaged_days, max_faint_reads, parts_per_read,
}

pub type Usual = u16 where it <= max_faint_reads * parts_per_read
type Peak = u8 where it <= max_peak
const max_peak = max_faint_reads * calendar.max_month_end_days

// The fields mean what a busy block's do.
pub data Faint {
  usual: [Usual; block_size] = [0; block_size],
  so_far: [Peak; block_size] = [0; block_size],
  last_peak: [Peak; block_size] = [0; block_size],
  peak_before: [Peak; block_size] = [0; block_size],
}

pub spec fn Faint.memory(self, i: Int) -> Memory {
  require 0 <= i < block_size

  Memory {
    usual: @usual[i],
    so_far: @so_far[i],
    last_peak: @last_peak[i],
    peak_before: @peak_before[i],
  }
}

pub simd fn Faint.observe(edit self, lesson: Lesson, reads: [FaintReads]) {
  require reads.size == block_size

  match lesson {
    :first(opening) => for i in 0..block_size {
      @usual[i] = reads[i] * parts_per_read
      @last_peak[i] = Peak(excess(@last_peak[i], @usual[i], opening.last_peak) / parts_per_read)
      @peak_before[i] =
        Peak(excess(@peak_before[i], @usual[i], opening.peak_before) / parts_per_read)
    }
    :early(weight) => for i in 0..block_size {
      today = u32(reads[i]) * parts_per_read
      @usual[i] = Usual((@usual[i] * u32(256 - weight) + today * u32(weight)) >> 8)
    }
    :ordinary => for at in 0..block_size by lanes {
      var sums = [u16(0); lanes]
      for k in 0..lanes {
        sums[k] = @usual[at + k] * (averaged_days - 1) + reads[at + k] * parts_per_read
      }

      for k in 0..lanes { @usual[at + k] = sums[k] / averaged_days }
    }
    :month_end => for i in 0..block_size { @so_far[i] += u8(reads[i]) }
    :last_day(seen) => for i in 0..block_size {
      @peak_before[i] = @last_peak[i]
      @last_peak[i] = Peak(excess(@so_far[i] + u8(reads[i]), @usual[i], seen) / parts_per_read)
      @so_far[i] = 0
    }
  }
}

// How far some days' reads are above the usual, in parts.
inline fn excess(reads: u8, usual: Usual, days: MonthEndDays) -> u16 {
  (u16(reads) * parts_per_read).saturating_sub(usual * u16(days))
}

// Vectors can't divide, so a ratio of days is a whole number plus 65,536ths, rounded up. For a
// peak, that's too high by less than a seventh, which never reaches the next whole number.
data Ratio<most> { whole: u16 where it <= most, fraction: u16 }

inline fn Ratio.new(days: MonthEndDays, out_of: MonthEndDays) -> Ratio<most> {
  claim every peak in 0..=max_peak * parts_per_read {
    peak * result.whole + peak * result.fraction / 65_536 == history.share(peak, days, out_of)
  }

  scaled = (days << 16).ceil_div(max(out_of, 1))
  Ratio { whole: u16(scaled >> 16), fraction: u16.wrap(scaled) }
}

inline fn Ratio.of(self, peak: u16) -> u16 { peak * @whole + high_half(peak, @fraction) }

// Passes `use` a function that gives the reads that an extent is expected to get, in parts. Each
// case has its own, so that a loop over it does no more than the day calls for.
pub inline fn Faint.predict<R>(self, outlook: Outlook, use: fn(fn(Int) -> u16) -> R) -> R {
  days = u16(outlook.days)
  if outlook.month_end_days == 0 { return use(i => @usual[i] * days) }
  due = Ratio<1>.new(outlook.month_end_days, outlook.to_come)
  if outlook.seen == 0 { return use(i => @usual[i] * days + due.of(@remembered(i))) }
  pace = Ratio<calendar.max_month_end_days>.new(outlook.month_end_days, outlook.seen)
  use(i => {
    so_far = excess(@so_far[i], @usual[i], outlook.seen)
    @usual[i] * days + max(due.of(@remembered(i).saturating_sub(so_far)), pace.of(so_far))
  })
}

inline fn Faint.remembered(self, i: Int) -> u16 {
  (u16(@last_peak[i]) + u16(@peak_before[i])) * (parts_per_read / 2)
}

pub inline fn Faint.prefetch(self, row: Int, needs_peaks: Bool) {
  @usual.prefetch(row * lanes)
  if needs_peaks {
    @last_peak.prefetch(row * lanes)
    @peak_before.prefetch(row * lanes)
  }
}
