// The plain version of a whole replay, for tests to compare the real one with. It takes one extent
// at a time, sorts everything every night, and shares none of the real one's arithmetic.
import time { Date }
import ./calendar
import ./helpers { days_after }
import ./queues { Passenger }
import ./replay { Settings }
import ./routes { Route }
import ./site { Site }
import ./tally { Tally }
import ./tiers { Tier, Tiers }
import ./traffic { Traffic, Workload }

// `copies` has the lines that --plan would save for the night before.
pub data PlainDay { copies: Text, by_volume: List<Tally> }

pub fn plain_days(site: Site, settings: Settings, last: Date) -> List<PlainDay> {
  var disks = starting_disks(site), days = List<PlainDay>()
  starting_tiers = disks.places.map(place => place.tier)
  month_end = if settings.remembers_peaks { site.traffic.month_end } else { 0 }
  var past = PlainHistory(starting_tiers.size, month_end)
  for date in site.traffic.start.through(last) {
    scores = past.predictions(date, site.horizon).map(parts => parts / 64)
    copies = disks.night(site, date, scores, settings.budget)
    reads = plain_reads(site.traffic, date, settings.seed, starting_tiers.size)
    by_volume = disks.tallies(site, starting_tiers, reads, past.predictions(date, 1))
    past.observe(date, reads)
    days.push(PlainDay { copies, by_volume })
  }

  days
}

// Real nights. The disks change only by the copies that were made, as the plan's lines give them.
pub type PlainNights { disks: Disks, past: PlainHistory, plan: Text = "" }

pub fn PlainNights.new(site: Site) -> PlainNights {
  PlainNights {
    disks: starting_disks(site),
    past: PlainHistory(site.extents(), site.traffic.month_end),
  }
}

// Makes the plan's first copies, and returns how many exchanges that began.
pub fn PlainNights.make_copies(edit self, site: Site, count: Size) -> Int {
  var exchanges = Set<Text>()
  for line in @plan.lines()[..count] {
    [_, exchange, _, _, name, number, from, from_slot, to, to_slot] =
      line.words().list() else panic("a line has ten fields")
    volume = site.volumes.first_where(it => it.name == name) else panic("the volume exists")
    extent = volume.extents.start + (number.to_int() else panic("an extent is a number"))
    tier = Tier.from_name(to) else panic("the tier exists")
    was = @disks.places[extent]
    slot = @disks.occupy(tier)
    expect "{was.tier.name} {was.slot} {slot}" == "{from} {from_slot} {to_slot}"
    expect slot < site.tiers.of(tier).slots
    expect not @disks.places.any(place => place.tier == tier and place.slot == slot)
    @disks.vacated[Int(was.tier)].push(was.slot)
    @disks.places[extent] = Place { tier, slot, is_pinned: false }
    exchanges.add(exchange)
  }

  exchanges.size
}

pub fn PlainNights.last_day(self) -> Date? { @past.days.last() }
pub fn PlainNights.tier(self, extent: Int) -> Tier { @disks.places[extent].tier }

pub fn PlainNights.room(self, site: Site, tier: Tier) -> Int {
  site.tiers.of(tier).slots - @disks.places.count(place => place.tier == tier)
}

// Here `copies` is for the night after the day.
pub fn PlainNights.run(edit self, site: Site, date: Date, reads: [Int]) -> PlainDay {
  start = starting_disks(site).places
  for place in start[@disks.places.size..] {
    @disks.add_extent(place.tier)
    @past.memories.push(Memory {})
  }

  for i, edit place in @disks.places { place.is_pinned = start[i].is_pinned }
  @past.skip_to(date)
  by_volume = @disks.tallies(site, start.map(it => it.tier), reads, @past.predictions(date, 1))
  @past.observe(date, reads)
  tomorrow = days_after(date, 1)
  scores = @past.predictions(tomorrow, site.horizon).map(parts => parts / 64)
  var on_paper = copy @disks
  @plan = on_paper.night(site, tomorrow, scores, site.budget)
  PlainDay { copies: @plan, by_volume }
}

fn Disks.tallies(
  self,
  site: Site,
  starting_tiers: [Tier],
  reads: [Int],
  predicted: [Int],
) -> List<Tally> {
  site.volumes.map(volume => {
    var tally = Tally {}
    for extent in volume.extents.start..volume.extents.end {
      tier = Int(@places[extent].tier)
      tally.actual.by_tier[tier] += reads[extent]
      tally.predicted.by_tier[tier] += predicted[extent]
      tally.unmoved.by_tier[Int(starting_tiers[extent])] += reads[extent]
    }

    tally
  })
}

pub fn plain_reads(traffic: Traffic, date: Date, seed: u64, extents: Size) -> List<Int> {
  day = time.days_between(traffic.start, date)
  var reads = List.filled(extents, 0)
  for i, workload in traffic.workloads {
    if not is_active(workload, date, traffic) { continue }
    mean = (workload.mean_reads * 65536.0).round().to_int() else panic("a mean is in range")
    popularity_salt = mix(mix(seed) +% u64(i))
    luck_salt = mix(popularity_salt +% u64(day))
    for first_day in workload.extents.start..workload.extents.end {
      extent = workload.volume.start + (first_day + workload.drift * day) % workload.volume.size()
      draw = Int(mix(popularity_salt +% u64(extent)) % 65536)
      popularity = (4 * draw * draw * draw) >> 32
      dice = mix(luck_salt +% u64(extent))
      luck = (4 * 65536 + 2 * Int(dice % 65536)) / 5
      exact = (mean * ((popularity * luck) >> 16)) >> 16
      reads[extent] += (exact + Int(dice >> 48)) >> 16
    }
  }

  reads
}

fn is_active(workload: Workload, date: Date, traffic: Traffic) -> Bool {
  if workload.from is some(first) and date.is_before(first) { return false }
  if workload.until is some(last) and date.is_after(last) { return false }
  match workload.on {
    :every_day => true
    :weekdays => date.weekday() <= 5
    :month_end => calendar.is_month_end(date, traffic.month_end)
  }
}

fn mix(input: u64) -> u64 {
  var x = input +% 0x9e37_79b9_7f4a_7c15
  x = (x ^ (x >> 30)) *% 0xbf58_476d_1ce4_e5b9
  x = (x ^ (x >> 27)) *% 0x94d0_49bb_1331_11eb
  x ^ (x >> 31)
}

data Memory { usual: Int = 0, so_far: Int = 0, last_peak: Int = 0, peak_before: Int = 0 }

pub type PlainHistory {
  month_end: calendar.MonthEndDays,
  memories: List<Memory>,
  days: List<Date> = [],
  ordinary_days: Int = 0,
  seen: Int = 0,
}

pub fn PlainHistory.new(extents: Size, month_end: calendar.MonthEndDays) -> PlainHistory {
  PlainHistory { month_end, memories: List.filled(extents, Memory {}) }
}

pub fn PlainHistory.observe(edit self, date: Date, reads: [Int]) {
  days_by_month =
    @days.chunks_by(day => day.year_month()).map(days => days.size).reversed() + [0, 0]
  @days.push(date)
  if not calendar.is_month_end(date, @month_end) {
    @ordinary_days += 1
    weight = 256 / min(@ordinary_days, 8)
    for i, edit memory in @memories {
      memory.usual = (memory.usual * (256 - weight) + reads[i] * 64 * weight) >> 8
      if @ordinary_days == 1 {
        memory.last_peak = max(memory.last_peak - reads[i] * days_by_month[0], 0)
        memory.peak_before = max(memory.peak_before - reads[i] * days_by_month[1], 0)
      }
    }

    return
  }

  @seen += 1
  for i, edit memory in @memories { memory.so_far += reads[i] }
  if calendar.days_left_in_month(date) == 1 { @remember_peaks() }
}

// A month's end is remembered from the days seen, even without its last.
pub fn PlainHistory.skip_to(edit self, date: Date) {
  last = @days.last() else return
  if @seen > 0 and date > last.year_month().last_day() { @remember_peaks() }
}

fn PlainHistory.remember_peaks(edit self) {
  for edit memory in @memories {
    last_peak = max(memory.so_far * 64 - memory.usual * @seen, 0) / 64
    memory = Memory { usual: memory.usual, last_peak, peak_before: memory.last_peak }
  }

  @seen = 0
}

// In 64ths of a read.
pub fn PlainHistory.predictions(self, tomorrow: Date, days: calendar.Horizon) -> List<Int> {
  peak_days = calendar.month_end_days_within(tomorrow, days, @month_end)
  to_come = min(calendar.days_left_in_month(tomorrow), @month_end)
  @memories.map(memory => {
    usual = memory.usual * days
    if peak_days == 0 { return usual }
    so_far = max(memory.so_far * 64 - memory.usual * @seen, 0)
    still_due = ((memory.last_peak + memory.peak_before) * 32 - so_far) * peak_days / to_come
    usual + if @seen == 0 { still_due } else { max(still_due, so_far * peak_days / @seen) }
  })
}

data Place { tier: Tier, slot: Int, is_pinned: Bool }

// The slot that was left last is the first to be used again.
type Disks { places: List<Place> = [], untouched: [Int; 3] = [0; 3], vacated: [List<Int>; 3] }

fn Disks.occupy(edit self, tier: Tier) -> Int {
  if @vacated[Int(tier)].pop() is some(slot) { return slot }
  @untouched[Int(tier)] += 1
  @untouched[Int(tier)] - 1
}

// A new volume's extent takes the lowest slot that no extent is in.
fn Disks.add_extent(edit self, tier: Tier) {
  taken = @places.filter(place => place.tier == tier).map(place => place.slot).sorted()
  var slot = 0
  while taken.get(slot) == slot { slot += 1 }
  @vacated[Int(tier)].retain(other => other != slot)
  @untouched[Int(tier)] = max(@untouched[Int(tier)], slot + 1)
  @places.push(Place { tier, slot, is_pinned: false })
}

fn starting_disks(site: Site) -> Disks {
  var disks = Disks { vacated: [[], [], []] }
  for volume in site.volumes {
    for extent in volume.extents.start..volume.extents.end {
      pin = volume.pins.first_where(pin => pin.extents.start <= extent < pin.extents.end)
      tier = pin?.tier else volume.tier
      slot = disks.occupy(tier)
      disks.places.push(Place { tier, slot, is_pinned: pin is not none })
    }
  }

  disks
}

fn Disks.is_open(self, route: Route, tiers: Tiers) -> Bool {
  start = route.legs[0].to
  room = tiers.of(start).slots - @untouched[Int(start)] + @vacated[Int(start)].size
  room > if route.legs[route.legs.size - 1].from == start { 0 } else { Int(tiers.of(start).spare) }
}

// A tier's movable extents, with the first in line at the end.
fn Disks.queue(self, tier: Tier, key: fn(Int) -> Int) -> List<Int> {
  var extents = List.filled_by(@places.size, i => i)
  extents.retain(i => @places[i].tier == tier and not @places[i].is_pinned)
  extents.sort_by_int(key)
  extents.reversed()
}

fn queue_number(passenger: Passenger) -> Int {
  Int(passenger.tier) + if passenger.is_busiest { 0 } else { 3 }
}

data Choice { route: Route, extents: List<Int>, saving: Int, cost: Int }

fn choice(route: Route, queues: [List<Int>], scores: [Int], tiers: Tiers) -> Choice? {
  var extents = List<Int>(), saving = 0, cost = 0
  for leg in route.legs {
    extent = try queues[queue_number(leg.passenger)].last()
    extents.push(extent)
    saving += (tiers.of(leg.from).read_us - tiers.of(leg.to).read_us) * scores[extent]
    cost += tiers.of(leg.from).copy_us + tiers.of(leg.to).copy_us
  }

  if saving > cost { Choice { route, extents, saving, cost } } else { none }
}

fn Disks.night(edit self, site: Site, date: Date, scores: [Int], budget: Int) -> Text {
  var queues = Tier.all.map(tier => @queue(tier, i => -scores[i]))
    + Tier.all.map(tier => @queue(tier, i => scores[i]))
  var lines = "", copies_left = budget, number = 0
  loop {
    choices = routes.all
      .filter(route => route.legs.size <= copies_left and @is_open(route, site.tiers))
      .filter_map(route => choice(route, queues, scores, site.tiers))
    best = choices.min_by(it => (it.cost - it.saving) * (6 / it.extents.size)) else return lines
    number += 1
    for i, leg in best.route.legs {
      extent = best.extents[i]
      volume = site.volumes.first_where(it => extent < it.extents.end) else panic("it has one")
      from_slot = @places[extent].slot
      slot = @occupy(leg.to)
      @vacated[Int(leg.from)].push(from_slot)
      @places[extent] = Place { tier: leg.to, slot, is_pinned: false }
      lines.add("{date}\t{number}\t{best.saving}\t{best.cost}\t")
      lines.add("{volume.name}\t{extent - volume.extents.start}\t")
      lines.add("{leg.from.name}\t{from_slot}\t{leg.to.name}\t{slot}\n")
      copies_left -= 1
    }

    for i, edit queue in queues {
      while queue.last() is some(extent) and Int(@places[extent].tier) != i % 3 { queue.pop() }
    }
  }
}
