// Lives through a site's nights and days. The planner sees only the traffic of days that are over.
import parallel
import time { Date }
import ./blocks { Span, block_size }
import ./history { History, Lesson, Outlook }
import ./layout { Layout }
import ./memories { Memories }
import ./patch { BlockReads }
import ./plan { Plan }
import ./planner
import ./site { Run, Site }
import ./tally { BlockDay, Tally }
import ./tiers { Score }
import ./traffic { Simulation, Today }

pub data Settings { seed: u64, budget: u32, remembers_peaks: Bool }

// A day, and the plan that was carried out in the night before it.
pub data Day { date: Date, plan: Plan, by_volume: List<Tally> }

// Calls `visit` for each day from the site's start to `last`.
pub fn run<E>(site: Site, settings: Settings, last: Date, visit: fn(Day) fails E) fails E {
  var replay = Replay(site, settings)
  for date in site.traffic.start.through(last) {
    plan = replay.night_before(date, site, settings.budget)
    visit(Day { date, plan, by_volume: replay.day(date, site) })
  }
}

// How many blocks a core takes at a time.
const batch_size = 32

type Replay {
  simulation: Simulation,
  runs: List<Run>,
  layout: Layout,
  history: History,
  memories: List<Memories>,  // for each block
  scores: List<Score>,
}

fn Replay.new(site: Site, settings: Settings) -> Replay {
  Replay {
    simulation: Simulation(site.traffic, settings.seed),
    runs: site.runs(),
    layout: site.starting_layout(),
    history: History(if settings.remembers_peaks { site.traffic.month_end } else { 0 }),
    memories: parallel.filled_by(site.extents().ceil_div(block_size), _ => Memories()),
    scores: List.filled(site.extents(), Score(0)),
  }
}

fn Replay.night_before(edit self, date: Date, site: Site, budget: u32) -> Plan {
  claim result.copies <= budget

  outlook = @history.outlook(date, site.horizon)
  @scores.parallel_chunks(block_size, (start, edit chunk) => {
    var scores = [Score(0); block_size]
    @memories[start / block_size].score(outlook, edit scores)
    chunk.copy_from(scores[..chunk.size])
  })

  planner.plan_night(edit @layout, @scores, site.tiers, budget)
}

// What every block needs to live through one day.
data Daytime {
  simulation: read Simulation,
  traffic: Today,
  runs: [Run],
  layout: read Layout,
  outlook: Outlook,
  lesson: Lesson,
}

// Returns a tally for each volume.
fn Replay.day(edit self, date: Date, site: Site) -> List<Tally> {
  outlook = @history.outlook(date, 1)
  lesson = @history.pass(date)
  traffic = @simulation.on(date)
  day = Daytime { simulation: @simulation, traffic, runs: @runs, layout: @layout, outlook, lesson }
  batches = @memories.size.ceil_div(batch_size)
  bounds = List.filled_by(batches + 1, i => min(i * batch_size, @memories.size))
  parts = parallel.map_parts(edit @memories, bounds, (i, edit batch) => {
    day.live_through(i * batch_size, edit batch)
  })

  var by_volume = List.filled(site.volumes.size, Tally {})
  for part in parts {
    for i, tally in part.tallies { by_volume[part.first_volume + i].add(tally) }
  }

  by_volume
}

data Part { first_volume: Size, tallies: List<Tally> }

// Each block is finished before the next is begun, so its reads never leave the cache.
fn Daytime.live_through(self, first_block: Size, edit batch: [Memories]) -> Part {
  extents = Span { start: first_block * block_size, end: (first_block + batch.size) * block_size }
  traffic = @traffic.near(extents)
  var next_run = @runs.partition_point(run => run.extents.end <= extents.start)
  var part = Part { first_volume: @runs[next_run].volume, tallies: [] }, reads = BlockReads()
  for i, edit memories in batch {
    start = extents.start + i * block_size
    @simulation.fill(traffic, start, edit reads)
    memories.match_width(edit reads)
    block = BlockDay { layout: @layout.block(first_block + i), reads, memories, outlook: @outlook }
    for run in @runs[next_run..] {
      if run.extents.start >= start + block_size { break }
      part.tallies.grow_to(run.volume - part.first_volume + 1, Tally {})
      part.tallies[run.volume - part.first_volume].count(
        block,
        run.extents.in_block(start),
        run.tier,
      )
      if run.extents.end <= start + block_size { next_run += 1 }
    }

    memories.observe(@lesson, edit reads)
  }

  part
}
