// Reads the description of a site: its tiers, its budget, and its volumes with their traffic.
part site_terms, proofs/site

import time { Date }
import ./blocks { Span }
import ./calendar { Horizon, MonthEndDays }
import ./layout { Layout }
import ./patch
import ./places { Place }
import ./refusal { Mistake }
import ./statement { Statement, Word }
import ./tiers { Disks, Tier, Tiers }
import ./traffic { Days, Traffic, Workload }

pub data Pin { extents: Span, tier: Tier, line: Int }

// Its extents start on `tier`, apart from the pinned ones.
pub data Volume { name: Text, extents: Span, tier: Tier, pins: List<Pin> = [] }

pub type Site {
  pub readonly tiers: Tiers,
  pub readonly budget: u32,
  pub readonly horizon: Horizon,
  pub readonly volumes: List<Volume>,
  pub readonly traffic: Traffic,
  pub readonly lines: ProofOnly<List<Statement?>>,  // those of its file
}
  // The pins are those of the file's pin lines.
  claim are_pinned_by(@volumes, @lines)

  claim not @volumes.is_empty() and follow_one_another(@volumes)
  claim every volume in @volumes { volume.holds_its_pins() and volume.has_pins_in_order() }

const max_count = Int(u32.max_value())

// Refuses a site whose volumes don't fit the tiers that they start on.
pub fn parse(text: Str) -> Site {
  claim if succeeds { are_read_from(result.lines, text.lines()) }

  site = parse_without_fitting(text)
  site.check_fit()
  site
}

// After the first real night, the starting layout is only something to compare with.
pub fn parse_without_fitting(text: Str) -> Site {
  claim if succeeds { are_read_from(result.lines, text.lines()) }

  var draft = Draft {}, seen: ProofOnly<List<Statement?>> = proof_only([])
  lines = text.lines()
  for index, line in lines {
    // The draft has the pins of the lines so far, and no others.
    invariant are_read_from(seen, lines[..index]) and are_pinned_by(draft.volumes, seen)

    found = statement.parse(index + 1, line)
    if found is some(given) { draft.add(given) }
    seen = proof_only(seen + [found])
  }

  draft.finish(seen)
}

pub fn Site.extents(self) -> Size { @volumes[@volumes.size - 1].extents.end }

pub fn Site.is_full(self) -> Bool {
  Tier.all.sum(tier => Int(@tiers.of(tier).slots)) <= @extents()
}

// The site has to have passed `check_fit`.
pub fn Site.starting_layout(self) -> Layout {
  claim every tier: Tier { result.slots[Int(tier)] == @tiers.of(tier).slots }
  claim start_in(@volumes, result.places)
  claim result.places == places_in(@runs())

  runs = @runs()
  var layout = Layout(@tiers)
  for i, run in runs {
    invariant layout.places == places_in(runs[..i])

    layout.add(run.extents.size(), run.tier, run.is_pinned)
  }

  layout
}

// Extents of one volume that start out alike.
pub data Run { volume: Size, extents: Span, tier: Tier, is_pinned: Bool }

pub spec fn Run.place(self) -> Place { Place { tier: @tier, is_pinned: @is_pinned } }

pub spec fn places_in(runs: [Run]) -> [Place] {
  run = runs.last() else return []
  places_in(runs[..runs.size - 1]) + places.alike(run.extents.end - run.extents.start, run.place())
}

// Each run begins where the ones before it end.
pub spec fn leave_no_gap(runs: [Run]) -> Bool {
  every i, run in runs { run.extents.start == places_in(runs[..i]).size }
}

// Returns all of the extents, in order.
pub fn Site.runs(self) -> List<Run> {
  claim leave_no_gap(result) and start_in(@volumes, places_in(result))

  var runs = List<Run>()
  for i, volume in @volumes {
    invariant leave_no_gap(runs) and start_in(@volumes[..i], places_in(runs))

    volume.add_runs(i, edit runs)
  }

  runs
}

fn Volume.add_runs(self, number: Size, edit runs: List<Run>) {
  proved require @holds_its_pins() and @has_pins_in_order()
  proved require leave_no_gap(runs) and places_in(runs).size == @extents.start
  claim leave_no_gap(runs) and places_in(runs).size == @extents.end
  claim every extent in 0..@extents.start {
    places_in(runs).get(extent) == places_in(old runs).get(extent)
  }

  claim every extent in @extents.start..@extents.end {
    @starts(extent, places_in(runs).get(extent))
  }

  var at = @extents.start
  for i, pin in @pins {
    invariant at == if i == 0 { @extents.start } else { @pins[i - 1].extents.end }
    invariant every extent in @extents.start..at { @starts(extent, places_in(runs).get(extent)) }

    if at < pin.extents.start { add_run(edit runs, @unpinned(number, at, pin.extents.start)) }
    add_run(edit runs, Run {
      volume: number,
      extents: pin.extents,
      tier: pin.tier,
      is_pinned: true,
    })

    at = pin.extents.end
  }

  if at < @extents.end { add_run(edit runs, @unpinned(number, at, @extents.end)) }
}

fn add_run(edit runs: List<Run>, run: Run) {
  proved require leave_no_gap(runs) and places_in(runs).size == run.extents.start
  claim leave_no_gap(runs) and places_in(runs).size == run.extents.end
  claim every extent in 0..run.extents.end {
    places_in(runs).get(extent)
      == if run.extents.has(extent) { run.place() } else { places_in(old runs).get(extent) }
  }

  runs.push(run)
}

fn Volume.unpinned(self, number: Size, start: Size, end: Size) -> Run {
  Run { volume: number, extents: Span { start, end }, tier: @tier, is_pinned: false }
}

// What the lines so far have said.
type Draft {
  named: Set<Text> = Set(),  // whatever may be given only once
  start: Date? = none,
  budget: u32? = none,
  horizon: Horizon = 7,
  month_end: MonthEndDays = 3,
  disks: Map<Tier, Disks> = Map(),
  volumes: List<Volume> = [],
  workloads: List<Workload> = [],
  mean_reads: F64 = 0.0,  // the total for the last volume, with each mean rounded up
}
  claim follow_one_another(@volumes)
  claim every volume in @volumes { volume.holds_its_pins() }

fn Draft.add(edit self, take line: Statement) {
  claim if succeeds { takes_in(old @volumes, @volumes, line) }

  match line.keyword {
    "tier" | "volume" => @allow_once("{line.keyword} {line.value.text}", line)
    "reads" | "pin" => {}
    else => @allow_once(line.keyword, line)
  }

  match line.keyword {
    "start" => @start = line.value.date()
    "budget" => @budget = u32(line.value.whole_number(0, max_count))
    "horizon" => @horizon = line.value.whole_number(1, calendar.max_horizon)
    "month_end" => @month_end = line.value.whole_number(1, calendar.max_month_end_days)
    "tier" => @add_tier(edit line)
    "volume" => @add_volume(edit line)
    "reads" => @add_workload(edit line)
    "pin" => @add_pin(edit line)
    else => fail line.mistake("a line can't start with {line.keyword}")
  }

  line.finish()
}

fn Draft.allow_once(edit self, name: Str, line: Statement) {
  if @named.has(name) { fail line.mistake("{name} is given twice") }
  @named.add(name)
}

fn Draft.add_tier(edit self, edit line: Statement) {
  tier = tier_named(line.value)
  var disks = Disks {
    slots: u32(line.required("slots").whole_number(0, max_count)),
    read_us: line.required("read_us").whole_number(0, tiers.max_micros),
    copy_us: line.required("copy_us").whole_number(0, tiers.max_micros),
  }

  if line.optional("spare") is some(word) { disks.spare = u32(word.whole_number(0, disks.slots)) }
  @disks[tier] = disks
}

fn Draft.add_volume(edit self, edit line: Statement) {
  start = @volumes.last()?.extents.end else 0
  end = start + line.required("extents").whole_number(1, max_count)
  if end > max_count {
    fail line.mistake("a site can have at most {max_count} extents")
  }

  tier: Tier = if line.optional("tier") is some(word) { tier_named(word) } else { :slow }
  @volumes.push(Volume { name: line.value.text, extents: Span { start, end }, tier })
  @mean_reads = 0.0
}

fn Draft.add_workload(edit self, edit line: Statement) {
  volume = @volumes.last() else fail line.mistake("reads has to follow a volume")
  mean_reads = line.value.amount()
  @mean_reads += mean_reads.ceil()
  if @mean_reads > F64(patch.max_mean_reads) {
    fail line.mistake("a volume's reads can add up to at most {patch.max_mean_reads}")
  }

  var workload = Workload {
    volume: volume.extents,
    extents: chosen_extents(edit line, volume),
    mean_reads,
    from: line.optional("from")?.date(),
    until: line.optional("until")?.date(),
  }

  if line.optional("on") is some(word) {
    workload.on =
      Days.from_name(word.text) else fail word.should_be("every_day, weekdays or month_end")
  }

  if line.optional("drift") is some(word) { workload.drift = u32(word.whole_number(0, max_count)) }
  if workload.from is some(first) and workload.until is some(last) and last.is_before(first) {
    fail line.mistake("until is before from")
  }

  @workloads.push(workload)
}

fn Draft.add_pin(edit self, edit line: Statement) {
  claim if succeeds and old line.keyword == "pin" { takes_in(old @volumes, @volumes, old line) }

  edit volume = @volumes.last() else fail line.mistake("pin has to follow a volume")
  within = chosen_extents(edit line, volume)
  offset = volume.extents.start
  extents = Span { start: offset + within.start, end: offset + within.end }
  volume.pins.push(Pin { extents, tier: tier_named(line.value), line: line.line })
}

fn Volume.sort_pins(edit self) {
  claim @extents == old @extents and is_permutation(@pins, old @pins)
  claim if (old self).holds_its_pins() { @holds_its_pins() }
  claim if succeeds { @has_pins_in_order() }

  @pins.sort_by_int(pin => pin.extents.start)
  for i in 1..@pins.size {
    if @pins[i].extents.start < @pins[i - 1].extents.end {
      line = max(@pins[i].line, @pins[i - 1].line)
      fail Mistake { line, message: "some of these extents are already pinned" }
    }
  }
}

// Reads `extents=FIRST-LAST` or `extents=N`, which count from the start of the volume.
fn chosen_extents(edit line: Statement, volume: Volume) -> Span {
  claim if succeeds {
    names_range((old line).option("extents"), result.start, result.end - 1, volume.extents.size())
      and result.end <= volume.extents.size()
  }

  size = volume.extents.size()
  word = line.optional("extents") else return Span { start: 0, end: size }
  parse_range(word.text, size) else fail word.should_be("a range within 0-{size - 1}")
}

// Reads `FIRST-LAST` or `N`, in a volume of this size.
pub fn parse_range(text: Str, size: Int) -> Span? {
  (before, after) = text.cut('-')
  if before.to_int() is some(first)
      and (after else before).to_int() is some(last)
      and 0 <= first <= last < size {
    return Span { start: first, end: last + 1 }
  }

  none
}

fn tier_named(word: Word) -> Tier {
  Tier.from_name(word.text) else fail word.should_be("fast, middling or slow")
}

fn Draft.finish(edit self, lines: ProofOnly<List<Statement?>>) -> Site {
  proved require are_pinned_by(@volumes, lines)
  claim if succeeds { identical(result.lines, lines) }

  start = @start else fail missing("start")
  budget = @budget else fail missing("budget")
  fast = @disks.get(:fast) else fail missing("tier fast")
  middling = @disks.get(:middling) else fail missing("tier middling")
  slow = @disks.get(:slow) else fail missing("tier slow")
  if @volumes.is_empty() { fail missing("volume") }
  if not fast.read_us < middling.read_us < slow.read_us {
    fail Mistake { line: none, message: "read_us has to rise from fast to middling to slow" }
  }

  for edit volume in @volumes { volume.sort_pins() }
  proof order_is_ignored(old @volumes, @volumes, lines)
  Site {
    tiers: Tiers { fast, middling, slow },
    budget,
    horizon: @horizon,
    volumes: @volumes,
    traffic: Traffic { workloads: @workloads, start, month_end: @month_end },
    lines,
  }
}

fn missing(keyword: Str) -> Mistake { Mistake { line: none, message: "there's no {keyword} line" } }

pub fn Site.check_fit(self) {
  var held = [0; 3]
  for run in @runs() { held[Int(run.tier)] += run.extents.size() }
  for i, tier in Tier.all {
    slots = @tiers.of(tier).slots
    if held[i] > slots {
      fail Mistake {
        line: none,
        message: "{held[i]} extents start on the {tier.name} tier, which has {slots} slots",
      }
    }
  }
}
