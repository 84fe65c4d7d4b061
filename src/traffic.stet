// Simulates a day's random reads. They depend only on the workloads, the seed and the date, so runs
// that plan differently see the same traffic.
import parallel
import time { Date }
import ./blocks { Span, block_size }
import ./calendar { MonthEndDays }
import ./patch { BlockReads, Patch, Rates }

pub type Days = every_day | weekdays | month_end

pub data Workload {
  volume: Span,
  extents: Span,    // where it is on the first day, within the volume
  mean_reads: F64,  // of one extent in one day
  on: Days = :every_day,
  drift: u32 = 0,  // how many extents it slides each day, wrapping around the volume
  from: Date? = none,
  until: Date? = none,
}

pub data Traffic { workloads: List<Workload>, start: Date, month_end: MonthEndDays }

// The traffic for one seed, with what's the same every day worked out once.
pub type Simulation { traffic: Traffic, seed: u64, backgrounds: List<Rates?> }

pub fn Simulation.new(traffic: Traffic, seed: u64) -> Simulation {
  var chosen = List.filled(traffic.workloads.size, false), first = 0
  for workloads in traffic.workloads.chunks_by(workload => workload.volume) {
    if find_background(workloads) is some(i) { chosen[first + i] = true }
    first += workloads.size
  }

  backgrounds = parallel.filled_by(chosen.size, i => {
    workload = traffic.workloads[i]
    if chosen[i] { Rates(workload.patch(i, seed, 0, workload.spans(0)[0])) } else { none }
  })

  Simulation { traffic, seed, backgrounds }
}

// A volume's background is its widest workload that's faint and stays in one place. One that's
// shorter than a row is quicker to work out directly.
fn find_background(workloads: [Workload]) -> Int? {
  widths = workloads.map(workload => {
    is_steady = workload.drift == 0 and workload.mean_reads <= F64(patch.max_faint_mean)
    if is_steady { workload.extents.size() } else { 0 }
  })

  widest = try widths.find_max_by(width => width)
  if widths[widest] >= blocks.lanes { widest } else { none }
}

// Where a workload is on one day. `workload` is its position in the site's list.
data ActivePatch { patch: Patch, workload: Size, volume: Span }

// The workloads that are active on one day, in the order of their volumes.
pub type Today { patches: List<ActivePatch> }

pub fn Simulation.on(self, date: Date) -> Today {
  day = time.days_between(@traffic.start, date)
  var patches = List<ActivePatch>()
  for i, workload in @traffic.workloads {
    if not workload.is_active(date, @traffic.month_end) { continue }
    for extents in workload.spans(day) {
      patch = workload.patch(i, @seed, day, extents)
      patches.push(ActivePatch { patch, workload: i, volume: workload.volume })
    }
  }

  Today { patches }
}

// Returns the part of the day's traffic that touches these extents.
pub fn Today.near(self, extents: Span) -> Today {
  Today {
    patches: @in_volumes_of(extents).filter(active => active.patch.extents.overlaps(extents)),
  }
}

inline fn Today.in_volumes_of(self, extents: Span) -> [ActivePatch] {
  later = @patches[@patches.partition_point(active => active.volume.end <= extents.start)..]
  later[..later.partition_point(active => active.volume.start < extents.end)]
}

// Simulates the reads of the block that begins with extent `start`.
pub inline fn Simulation.fill(
  self,
  today: Today,
  start: Size,
  edit reads: BlockReads,
  meanwhile: fn(Int),
) {
  block = Span { start, end: start + block_size }
  patches = today.in_volumes_of(block)
  reads.begin()
  for active in patches {
    if active.patch.extents.overlaps(block) and @backgrounds[active.workload] is some(rates) {
      reads.add_faint(start, active.patch, rates, meanwhile)
    }
  }

  reads.end_faint()
  for active in patches {
    if active.patch.extents.overlaps(block) and @backgrounds[active.workload] is none {
      reads.add(start, active.patch)
    }
  }
}

fn Workload.patch(self, number: Int, seed: u64, day: Int, extents: Span) -> Patch {
  popularity_salt = patch.mix(patch.mix(seed) +% u64(number))
  luck_salt = patch.mix(popularity_salt +% u64(day))
  Patch { extents, mean: patch.mean_of(@mean_reads), popularity_salt, luck_salt }
}

fn Workload.is_active(self, date: Date, month_end: MonthEndDays) -> Bool {
  if @from is some(first) and date.is_before(first) { return false }
  if @until is some(last) and date.is_after(last) { return false }
  match @on {
    :every_day => true
    :weekdays => date.weekday() <= 5
    :month_end => calendar.is_month_end(date, month_end)
  }
}

// Returns the extents that it has drifted to, in two parts if they wrap around.
fn Workload.spans(self, day: Int) -> List<Span> {
  start = @volume.start + (@extents.start + @drift * day) % @volume.size()
  end = start + @extents.size()
  if end <= @volume.end { return [Span { start, end }] }
  [Span { start, end: @volume.end }, Span { start: @volume.start, end: end - @volume.size() }]
}
