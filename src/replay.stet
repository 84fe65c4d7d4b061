// Lives through a site's nights and days. The planner sees only the traffic of days that are over.
import parallel
import time { Date }
import ./blocks { Span }
import ./history { History, Outlook, Reads }
import ./layout { Layout }
import ./patch { BlockReads }
import ./plan { Plan }
import ./planner
import ./site { Site }
import ./tiers { Score }
import ./traffic { Simulation }

const block_size = 1 << 15

pub data Settings { seed: u64, budget: u32, remembers_peaks: Bool }

// Random reads, by the tier that serves them.
pub data Load { by_tier: [i128; 3] = [0; 3] }

pub fn Load.reads(self) -> i128 { @by_tier[0] + @by_tier[1] + @by_tier[2] }

fn Load.add(edit self, other: Load) {
  for i in 0..3 { @by_tier[i] += other.by_tier[i] }
}

pub data Tally {
  actual: Load = Load {},
  predicted: Load = Load {},  // what was expected the night before, in parts of a read
  unmoved: Load = Load {},    // the same reads, had no extent ever been moved
}

pub fn Tally.add(edit self, other: Tally) {
  @actual.add(other.actual)
  @predicted.add(other.predicted)
  @unmoved.add(other.unmoved)
}

// A day, and the plan that was carried out in the night before it.
pub data Day { date: Date, plan: Plan, by_volume: List<Tally> }

// Calls `visit` for each day from the site's start to `last`.
pub fn run<E>(site: Site, settings: Settings, last: Date, visit: fn(Day) fails E) fails E {
  var replay = Replay(site, settings)
  for date in site.traffic.start.through(last) {
    plan = replay.night_before(date, site, settings.budget)
    visit(Day { date, plan, by_volume: replay.day(date, site) })
  }
}

// Each list has an item for each extent, and is reused from day to day.
type Replay {
  simulation: Simulation,
  layout: Layout,
  history: History,
  starting_layout: Layout,
  reads: List<Reads>,
  scores: List<Score>,
}
  // From one day to the next, no extent is lost.
  claim every method { @layout.size == old @layout.size }

fn Replay.new(site: Site, settings: Settings) -> Replay {
  layout = site.starting_layout()
  size = layout.size
  Replay {
    simulation: Simulation(site.traffic, settings.seed),
    layout,
    history: History(size, if settings.remembers_peaks { site.traffic.month_end } else { 0 }),
    starting_layout: layout,
    reads: List.filled(size, Reads(0)),
    scores: List.filled(size, Score(0)),
  }
}

fn Replay.night_before(edit self, date: Date, site: Site, budget: u32) -> Plan {
  claim result.copies <= budget
  claim every exchange in result.exchanges { exchange.is_priced_by(@scores, site.tiers) }

  @history.score(@history.outlook(date, site.horizon), edit @scores)
  planner.plan_night(edit @layout, @scores, site.tiers, budget)
}

// Returns a tally for each volume.
fn Replay.day(edit self, date: Date, site: Site) -> List<Tally> {
  today = @simulation.on(date)
  @reads.parallel_chunks(block_size, (start, edit chunk) => {
    nearby = today.near(Span { start, end: start + chunk.size })
    var reads = BlockReads()
    for at in 0..chunk.size by blocks.block_size {
      @simulation.fill(nearby, start + at, edit reads)
      size = min(blocks.block_size, chunk.size - at)
      reads.widen()
      chunk[at..at + size].copy_from(reads.wide[..size])
    }
  })

  outlook = @history.outlook(date, 1)
  by_volume = parallel.map(site.volumes, volume => @tally(volume.extents, outlook))
  @history.observe(date, @reads)
  by_volume
}

fn Replay.tally(self, extents: Span, outlook: Outlook) -> Tally {
  parts = parallel.filled_by(extents.size().ceil_div(block_size), block => {
    start = extents.start + block * block_size
    @tally_block(Span { start, end: min(start + block_size, extents.end) }, outlook)
  })

  var total = Tally {}
  for block in parts { total.add(block) }
  total
}

// A block is small enough for its sums to fit in Ints.
fn Replay.tally_block(self, extents: Span, outlook: Outlook) -> Tally {
  var actual = [0; 3], predicted = [0; 3], unmoved = [0; 3]
  for extent in extents.start..extents.end {
    tier = Int(@layout.tier(extent))
    actual[tier] += @reads[extent]
    predicted[tier] += @history.predict(extent, outlook)
    unmoved[Int(@starting_layout.tier(extent))] += @reads[extent]
  }

  Tally { actual: load_of(actual), predicted: load_of(predicted), unmoved: load_of(unmoved) }
}

fn load_of(sums: [Int; 3]) -> Load { Load { by_tier: [sums[0], sums[1], sums[2]] } }
