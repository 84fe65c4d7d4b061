// Reads the description of a site: its tiers, its budget, and its volumes with their traffic.
import time { Date }
import ./blocks { Span }
import ./calendar { Horizon, MonthEndDays }
import ./layout { Layout }
import ./patch
import ./statement { Mistake, Statement, Word }
import ./tiers { Disks, Tier, Tiers }
import ./traffic { Days, Traffic, Workload }

pub data Pin { extents: Span, tier: Tier, line: Int }

// Its extents start on `tier`, apart from the pinned ones. In a Site, the pins are in order and
// don't overlap.
pub data Volume { name: Text, extents: Span, tier: Tier, pins: List<Pin> = [] }

// The volumes follow one another from extent 0, and fit the tiers that they start on.
pub type Site {
  pub readonly tiers: Tiers,
  pub readonly budget: u32,
  pub readonly horizon: Horizon,
  pub readonly volumes: List<Volume>,
  pub readonly traffic: Traffic,
}

const max_count = Int(u32.max_value())

pub fn parse(text: Str) -> Site {
  var draft = Draft {}
  for index, line in text.lines() {
    var next = statement.parse(index + 1, line) else continue
    draft.add(edit next)
    next.finish()
  }

  draft.finish()
}

pub fn Site.extents(self) -> Size { @volumes[@volumes.size - 1].extents.end }

pub fn Site.starting_layout(self) -> Layout {
  claim every tier: Tier { result.slots[Int(tier)] == @tiers.of(tier).slots }

  var layout = Layout(@tiers)
  for run in @runs() { layout.add(run.extents.size(), run.tier, run.is_pinned) }
  layout
}

// Extents of one volume that start out alike.
pub data Run { volume: Size, extents: Span, tier: Tier, is_pinned: Bool }

// Returns all of the extents, in order.
pub fn Site.runs(self) -> List<Run> {
  var runs = List<Run>()
  for i, volume in @volumes {
    var at = volume.extents.start
    for pin in volume.pins {
      if at < pin.extents.start { runs.push(volume.unpinned(i, at, pin.extents.start)) }
      runs.push(Run { volume: i, extents: pin.extents, tier: pin.tier, is_pinned: true })
      at = pin.extents.end
    }

    if at < volume.extents.end { runs.push(volume.unpinned(i, at, volume.extents.end)) }
  }

  runs
}

fn Volume.unpinned(self, number: Size, start: Size, end: Size) -> Run {
  Run { volume: number, extents: Span { start, end }, tier: @tier, is_pinned: false }
}

// What the lines so far have said.
type Draft {
  named: Set<Text> = Set(),  // whatever may be given only once
  start: Date? = none,
  budget: u32? = none,
  horizon: Horizon = 7,
  month_end: MonthEndDays = 3,
  disks: Map<Tier, Disks> = Map(),
  volumes: List<Volume> = [],
  workloads: List<Workload> = [],
  mean_reads: F64 = 0.0,  // the total for the last volume, with each mean rounded up
}

fn Draft.add(edit self, edit line: Statement) {
  match line.keyword {
    "tier" | "volume" => @allow_once("{line.keyword} {line.value.text}", line)
    "reads" | "pin" => {}
    else => @allow_once(line.keyword, line)
  }

  match line.keyword {
    "start" => @start = line.value.date()
    "budget" => @budget = u32(line.value.whole_number(0, max_count))
    "horizon" => @horizon = line.value.whole_number(1, calendar.max_horizon)
    "month_end" => @month_end = line.value.whole_number(1, calendar.max_month_end_days)
    "tier" => @add_tier(edit line)
    "volume" => @add_volume(edit line)
    "reads" => @add_workload(edit line)
    "pin" => @add_pin(edit line)
    else => fail line.mistake("a line can't start with {line.keyword}")
  }
}

fn Draft.allow_once(edit self, name: Str, line: Statement) {
  if @named.has(name) { fail line.mistake("{name} is given twice") }
  @named.add(name)
}

fn Draft.add_tier(edit self, edit line: Statement) {
  tier = tier_named(line.value)
  var disks = Disks {
    slots: u32(line.required("slots").whole_number(0, max_count)),
    read_us: line.required("read_us").whole_number(0, tiers.max_micros),
    copy_us: line.required("copy_us").whole_number(0, tiers.max_micros),
  }

  if line.optional("spare") is some(word) { disks.spare = u32(word.whole_number(0, disks.slots)) }
  @disks[tier] = disks
}

fn Draft.add_volume(edit self, edit line: Statement) {
  start = @volumes.last()?.extents.end else 0
  end = start + line.required("extents").whole_number(1, max_count)
  if end > max_count {
    fail line.mistake("a site can have at most {max_count} extents")
  }

  tier: Tier = if line.optional("tier") is some(word) { tier_named(word) } else { :slow }
  @volumes.push(Volume { name: line.value.text, extents: Span { start, end }, tier })
  @mean_reads = 0.0
}

fn Draft.add_workload(edit self, edit line: Statement) {
  volume = @volumes.last() else fail line.mistake("reads has to follow a volume")
  mean_reads = line.value.amount()
  @mean_reads += mean_reads.ceil()
  if @mean_reads > F64(patch.max_mean_reads) {
    fail line.mistake("a volume's reads can add up to at most {patch.max_mean_reads}")
  }

  var workload = Workload {
    volume: volume.extents,
    extents: chosen_extents(edit line, volume),
    mean_reads,
    from: line.optional("from")?.date(),
    until: line.optional("until")?.date(),
  }

  if line.optional("on") is some(word) {
    workload.on =
      Days.from_name(word.text) else fail word.should_be("every_day, weekdays or month_end")
  }

  if line.optional("drift") is some(word) { workload.drift = u32(word.whole_number(0, max_count)) }
  if workload.from is some(first) and workload.until is some(last) and last.is_before(first) {
    fail line.mistake("until is before from")
  }

  @workloads.push(workload)
}

fn Draft.add_pin(edit self, edit line: Statement) {
  edit volume = @volumes.last() else fail line.mistake("pin has to follow a volume")
  within = chosen_extents(edit line, volume)
  offset = volume.extents.start
  extents = Span { start: offset + within.start, end: offset + within.end }
  volume.pins.push(Pin { extents, tier: tier_named(line.value), line: line.line })
}

fn Volume.sort_pins(edit self) {
  @pins.sort_by_int(pin => pin.extents.start)
  for i in 1..@pins.size {
    if @pins[i].extents.start < @pins[i - 1].extents.end {
      line = max(@pins[i].line, @pins[i - 1].line)
      fail Mistake { line, message: "some of these extents are already pinned" }
    }
  }
}

// Reads `extents=FIRST-LAST` or `extents=N`, which count from the start of the volume.
fn chosen_extents(edit line: Statement, volume: Volume) -> Span {
  size = volume.extents.size()
  word = line.optional("extents") else return Span { start: 0, end: size }
  (before, after) = word.text.cut('-')
  if before.to_int() is some(first)
      and (after else before).to_int() is some(last)
      and 0 <= first <= last < size {
    return Span { start: first, end: last + 1 }
  }

  fail word.should_be("a range within 0-{size - 1}")
}

fn tier_named(word: Word) -> Tier {
  Tier.from_name(word.text) else fail word.should_be("fast, middling or slow")
}

fn Draft.finish(edit self) -> Site {
  start = @start else fail missing("start")
  budget = @budget else fail missing("budget")
  fast = @disks.get(:fast) else fail missing("tier fast")
  middling = @disks.get(:middling) else fail missing("tier middling")
  slow = @disks.get(:slow) else fail missing("tier slow")
  if @volumes.is_empty() { fail missing("volume") }
  if not fast.read_us < middling.read_us < slow.read_us {
    fail Mistake { line: none, message: "read_us has to rise from fast to middling to slow" }
  }

  for edit volume in @volumes { volume.sort_pins() }
  site = Site {
    tiers: Tiers { fast, middling, slow },
    budget,
    horizon: @horizon,
    volumes: @volumes,
    traffic: Traffic { workloads: @workloads, start, month_end: @month_end },
  }

  site.check_fit()
  site
}

fn missing(keyword: Str) -> Mistake { Mistake { line: none, message: "there's no {keyword} line" } }

fn Site.check_fit(self) {
  var held = [0; 3]
  for run in @runs() { held[Int(run.tier)] += run.extents.size() }
  for i, tier in Tier.all {
    slots = @tiers.of(tier).slots
    if held[i] > slots {
      fail Mistake {
        line: none,
        message: "{held[i]} extents start on the {tier.name} tier, which has {slots} slots",
      }
    }
  }
}
