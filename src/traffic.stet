// Simulates a day's random reads. They depend only on the workloads, the seed and the date, so runs
// that plan differently see the same traffic.
import time { Date }
import ./calendar { MonthEndDays }
import ./history { Reads }

// A run of extents, from `start` up to but not including `end`.
pub data Span { start: Size, end: Size } where start < end

pub fn Span.size(self) -> Int { @end - @start }

pub type Days = every_day | weekdays | month_end

// No extent gets more than five times its workload's mean, rounded up. So this is the most that the
// means of one extent's workloads may add up to.
pub const max_mean_reads = history.max_daily_reads / 5

pub data Workload {
  volume: Span,
  extents: Span,    // where it is on the first day, within the volume
  mean_reads: F64,  // of one extent in one day
  on: Days = :every_day,
  drift: u32 = 0,  // how many extents it slides each day, wrapping around the volume
  from: Date? = none,
  until: Date? = none,
}

pub data Traffic { workloads: List<Workload>, start: Date, month_end: MonthEndDays }

// Fractions are whole numbers with this many bits after the point.
const point = 16
const one = 1 << point

const chunk_size = 1 << 15

// A part of a workload that doesn't wrap, on one day.
data Patch { extents: Span, mean: u64, popularity_salt: u64, luck_salt: u64 }

pub fn Traffic.fill(self, date: Date, seed: u64, edit reads: [Reads]) {
  patches = @patches(date, seed)
  reads.parallel_chunks(chunk_size, (start, edit chunk) => {
    chunk.fill(0)
    for patch in patches {
      for extent in max(patch.extents.start, start)..min(patch.extents.end, start + chunk.size) {
        chunk[extent - start] += patch.reads(extent)
      }
    }
  })
}

fn Traffic.patches(self, date: Date, seed: u64) -> List<Patch> {
  day = time.days_between(@start, date)
  var patches = List<Patch>()
  for i, workload in @workloads {
    if not workload.is_active(date, @month_end) { continue }
    mean = (workload.mean_reads * F64(one)).round().to_int() else panic("a mean is in range")
    popularity_salt = mix(mix(seed) +% u64(i))
    luck_salt = mix(popularity_salt +% u64(day))
    for extents in workload.spans(day) {
      patches.push(Patch { extents, mean: u64(mean), popularity_salt, luck_salt })
    }
  }

  patches
}

fn Workload.is_active(self, date: Date, month_end: MonthEndDays) -> Bool {
  if @from is some(first) and date.is_before(first) { return false }
  if @until is some(last) and date.is_after(last) { return false }
  match @on {
    :every_day => true
    :weekdays => date.weekday() <= 5
    :month_end => calendar.is_month_end(date, month_end)
  }
}

// Returns the extents that it has drifted to, in two parts if they wrap around.
fn Workload.spans(self, day: Int) -> List<Span> {
  start = @volume.start + (@extents.start + @drift * day) % @volume.size()
  end = start + @extents.size()
  if end <= @volume.end { return [Span { start, end }] }
  [Span { start, end: @volume.end }, Span { start: @volume.start, end: end - @volume.size() }]
}

// An extent has a lasting popularity of 0 to 4, and each day's luck of 0.8 to 1.2. Both average 1.
inline fn Patch.reads(self, extent: Int) -> u32 {
  draw = mix(@popularity_salt +% u64(extent)) % one
  popularity = (4 * draw * draw * draw) >> (2 * point)
  dice = mix(@luck_salt +% u64(extent))
  luck = (4 * one + 2 * (dice % one)) / 5
  exact = (@mean * ((popularity * luck) >> point)) >> point

  // Rounding at random keeps the mean of a workload that has less than one read a day.
  u32((exact + (dice >> (64 - point))) >> point)
}

// SplitMix64's step, which makes each bit of its input affect all of its output.
inline fn mix(input: u64) -> u64 {
  var x = input +% 0x9e37_79b9_7f4a_7c15
  x = (x ^ (x >> 30)) *% 0xbf58_476d_1ce4_e5b9
  x = (x ^ (x >> 27)) *% 0x94d0_49bb_1331_11eb
  x ^ (x >> 31)
}
