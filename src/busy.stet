// The history of a block with any amount of traffic, in 16 bytes for each extent.
import ./blocks { block_size }
import ./calendar { MonthEndDays }
import ./faint { Faint }
import ./history { Lesson, Outlook, Reads, averaged_days, max_daily_reads, parts_per_read }

type Usual = u32 where it <= max_daily_reads * parts_per_read
type Peak = u32 where it <= max_daily_reads * calendar.max_month_end_days

pub data Busy {
  // The reads of an ordinary day, in parts.
  usual: [Usual; block_size] = [0; block_size],

  // All the reads of a month's end that's under way.
  so_far: [Peak; block_size] = [0; block_size],

  // How many more reads than usual the last month's end had, and the one before it.
  last_peak: [Peak; block_size] = [0; block_size],
  peak_before: [Peak; block_size] = [0; block_size],
}

pub simd fn Busy.copy_from(edit self, faint: Faint) {
  for i in 0..block_size {
    @usual[i] = Usual(faint.usual[i])
    @so_far[i] = Peak(faint.so_far[i])
    @last_peak[i] = Peak(faint.last_peak[i])
    @peak_before[i] = Peak(faint.peak_before[i])
  }
}

// How many of this module's numbers are worked on at once.
pub const width = 16

pub simd fn Busy.observe(edit self, lesson: Lesson, reads: [Reads; block_size]) {
  match lesson {
    :early(weight) => for i in 0..block_size {
      today = u64(reads[i] * parts_per_read)
      @usual[i] = Usual((@usual[i] * u64(256 - weight) + today * u64(weight)) >> 8)
    }
    :ordinary => for at in 0..block_size by width {
      var kept = [u32(0); width]
      for k in 0..width {
        kept[k] = @usual[at + k] - (@usual[at + k] + (averaged_days - 1)) / averaged_days
      }

      for k in 0..width {
        @usual[at + k] = kept[k] + reads[at + k] * (parts_per_read / averaged_days)
      }
    }
    :month_end => for i in 0..block_size { @so_far[i] += reads[i] }
    :last_day(seen) => for i in 0..block_size {
      parts = Int(@so_far[i] + reads[i]) * parts_per_read - Int(@usual[i]) * seen
      @peak_before[i] = @last_peak[i]
      @last_peak[i] = Peak(max(parts, 0) >> 6)
      @so_far[i] = 0
    }
  }
}

// Vectors can't divide whole numbers. But a float holds these exactly, and adding half of the least
// fraction keeps a product that should be whole from falling just short.
data Ratio { factor: F64, nudge: F64 }

inline fn Ratio.new(days: MonthEndDays, out_of: MonthEndDays) -> Ratio {
  divisor = F64(max(out_of, 1))
  Ratio { factor: F64(days) / divisor, nudge: 0.5 / divisor }
}

inline fn Ratio.of(self, peak: F64) -> F64 { peak * @factor + @nudge }

const max_prediction = (1 << 38) - 1

// Passes on the reads that extents are expected to get, in parts, with the first one's position.
pub inline fn Busy.predict(self, outlook: Outlook, visit: fn(Int, [Int; width])) {
  var parts = [0; width]
  if outlook.month_end_days == 0 {
    for at in 0..block_size by width {
      for k in 0..width { parts[k] = Int(@usual[at + k]) * outlook.days }
      visit(at, parts)
    }

    return
  }

  due = Ratio(outlook.month_end_days, outlook.to_come)
  pace = Ratio(outlook.month_end_days, outlook.seen)
  for at in 0..block_size by width {
    var peaks = [0.0; width]
    for k in 0..width {
      peaks[k] = F64(@last_peak[at + k] + @peak_before[at + k]) * F64(parts_per_read / 2)
    }

    if outlook.seen == 0 {
      for k in 0..width { peaks[k] = due.of(peaks[k]) }
    } else {
      for k in 0..width {
        excess =
          F64(@so_far[at + k]) * F64(parts_per_read) - F64(@usual[at + k]) * F64(outlook.seen)
        so_far = if excess > 0.0 { excess } else { 0.0 }
        (left, paced) = (due.of(peaks[k] - so_far), pace.of(so_far))
        peaks[k] = if left > paced { left } else { paced }
      }
    }

    for k in 0..width {
      parts[k] = Int(@usual[at + k]) * outlook.days + peaks[k].to_int_clamped(0, max_prediction)
    }

    visit(at, parts)
  }
}
