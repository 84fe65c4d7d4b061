// Lives through a site's nights and days. The planner sees only the traffic of days that are over.
part real_night

import parallel
import time { Date }
import ./blocks { Span, block_size }
import ./history { History, Lesson, Outlook }
import ./layout { Layout }
import ./listing { Listing }
import ./measured { Measured }
import ./memories { Forecast, Memories, scores_of }
import ./page { Page }
import ./patch { BlockReads }
import ./places
import ./plan { Plan }
import ./planner
import ./queues { Key }
import ./refusal
import ./site { Run, Site, places_in, start_in }
import ./slots { Slots }
import ./source { Source }
import ./state { LastPlan, Progress, Shape, State }
import ./survey { BlockScores, Survey }
import ./tally { BlockDay, Tally }
import ./tiers { Tier, Tiers }
import ./traffic { Simulation }

pub data Settings { seed: u64, budget: u32, remembers_peaks: Bool, lists_copies: Bool = false }

// A day, and the plan that was carried out in the night before it.
pub data Day {
  date: Date,
  plan: Plan = Plan(0),
  by_volume: List<Tally> = [],
  copies: Page = Page(),  // the plan's lines, if the settings ask for them
}

// Calls `visit` for each day from the site's start to `last`.
pub fn run<E>(site: Site, settings: Settings, last: Date, visit: fn(Day) fails E) fails E {
  simulation = Simulation(site.traffic, settings.seed)
  var replay = Replay(site, settings), day = Day { date: last }
  for date in site.traffic.start.through(last) {
    replay.advance(date, site, simulation, edit day)
    visit(day)
  }
}

// The same, but each day is worked out while the one before it is visited.
pub fn run_ahead<E>(site: Site, settings: Settings, last: Date, visit: nonblocking fn(Day) fails E)
    fails E {
  dates = site.traffic.start.through(last)
  simulation = Simulation(site.traffic, settings.seed)
  var replay = Replay(site, settings), days = List.filled(2, Day { date: last })
  _ = days.pipeline(
    dates.size,
    (i, edit day) => {
      replay.advance(dates[i], site, simulation, edit day)
      true
    },
    (_, edit day) => visit(day),
  )
}

// How many blocks a core takes at a time.
const batch_size = 32

type Replay {
  budget: u32,
  listing: Listing?,
  runs: List<Run>,
  layout: Layout,
  history: History,
  memories: List<Memories>,  // for each block
  tonight: Outlook,
  surveys: List<Survey> = [],  // for each batch, from the end of a day until the night after it
  guesses: [Key; 4] = [0; 4],  // how far along each queue the surveys look
}
  // The surveys are never out of date.
  claim every survey in @surveys { survey.is_of(@layout.places, scores_of(@memories, @tonight)) }

  // The slots that a saved plan names are kept for the same tiers as the layout has.
  claim if @listing is some(listing) { listing.slots.places == @layout.places }

  // From one day to the next, a pinned extent keeps its tier and no tier grows.
  claim every method {
    places.keeps_pins(old @layout.places, @layout.places)
      and @layout.slots == old @layout.slots
      and @budget == old @budget
  }

fn Replay.new(site: Site, settings: Settings) -> Replay {
  claim start_in(site.volumes, result.layout.places) and result.budget == settings.budget
  claim every tier: Tier { result.layout.slots[Int(tier)] == site.tiers.of(tier).slots }

  layout = site.starting_layout()
  history = History(if settings.remembers_peaks { site.traffic.month_end } else { 0 })
  Replay {
    budget: settings.budget,
    listing: if settings.lists_copies { Listing(site, Slots(site)) } else { none },
    runs: site.runs(),
    memories: parallel.filled_by(layout.size.ceil_div(block_size), _ => Memories()),
    layout,
    history,
    tonight: history.outlook(site.traffic.start, site.horizon),
  }
}

// Lives through a night and the day after it. `day` is reused for the sake of its memory.
fn Replay.advance(edit self, date: Date, site: Site, simulation: Simulation, edit day: Day) {
  claim day.plan.copies <= @budget
  claim day.plan.is_priced_by(scores_of(old @memories, old @tonight), site.tiers)
  claim day.plan.leads(old @layout.places, @layout.places, @layout.slots)

  // The listing is a night behind the layout until it has been written.
  behind = @listing.take()
  day.date = date
  day.plan = Plan(0)  // The old plan is freed before the new one is made.
  day.plan = @night_before(site.tiers)
  source: Source = :simulated(simulation, simulation.on(date))
  var listing = take behind else {
    day.by_volume = @day(date, site, source)
    return
  }

  day.copies.clear()
  (day.by_volume, _) = parallel.both_complete(
    () => @day(date, site, source),
    () => listing.write(date, day.plan, edit day.copies),
  )

  @listing = listing
}

// Nothing has been surveyed before the first day, so nothing moves then.
fn Replay.night_before(edit self, tiers: Tiers) -> Plan {
  proved require @listing is none
  claim result.copies <= @budget
  claim result.is_priced_by(scores_of(@memories, @tonight), tiers)
  claim result.leads(old @layout.places, @layout.places, @layout.slots)
  claim places.are_movable(old @layout.places, result.moves())

  surveys = replace(edit @surveys, [])
  forecast = Forecast { blocks: @memories, outlook: @tonight }
  planner.plan_night(edit @layout, edit @guesses, surveys, forecast, tiers, @budget)
}

// What every block needs to live through one day.
data Daytime {
  source: read Source,
  runs: [Run],
  layout: read Layout,
  outlook: Outlook,
  lesson: Lesson,
  tonight: Outlook,
  guesses: [Key; 4],
}

// Returns a tally for each volume.
fn Replay.day(edit self, date: Date, site: Site, source: Source) -> List<Tally> {
  claim identical(@layout, old @layout)

  outlook = @history.outlook(date, 1)
  lesson = @history.pass(date)

  // The calendar's last day has no night after it, so any outlook will do.
  tonight = @history.outlook(date.plus_days(1) else date, site.horizon)
  day = Daytime {
    source,
    runs: @runs,
    layout: @layout,
    outlook,
    lesson,
    tonight,
    guesses: @guesses,
  }

  var parts = List<Part?>.filled(@memories.size.ceil_div(batch_size), none)
  edit memories = @memories[..]
  parallel.each_index(parts.size, i => {
    invariant every done in 0..i {
      has_surveyed(parts[done], done, day.layout, memories, tonight)
    }

    edit batch = memories.chunk_up_to(i, batch_size)
    parts[i] = day.live_through(i * batch_size, edit batch)
  })

  prove every i, part in parts {
    if part is some(it) {
      it.survey.is_of(@layout.places, scores_of(@memories, tonight))
    }
  } by {
    batch_has_own_scores(@memories, i, tonight)
  }

  var by_volume = List.filled(site.volumes.size, Tally {})
  @tonight = tonight
  @surveys.clear()
  for found in take parts {
    part = take found else panic("every batch was lived through")
    for i, tally in part.tallies { by_volume[part.first_volume + i].add(tally) }
    @surveys.push(part.survey)
  }

  by_volume
}

spec fn batch_of(memories: [Memories], number: Int) -> [Memories] {
  require 0 <= number * batch_size <= memories.size

  memories[number * batch_size..min((number + 1) * batch_size, memories.size)]
}

spec fn has_surveyed(
  part: Part?,
  number: Int,
  layout: Layout,
  memories: [Memories],
  outlook: Outlook,
) -> Bool {
  0 <= number * batch_size <= memories.size
    and part is some(Part { survey, .. })
    and survey.first_block == number * batch_size
    and survey.places == layout.places
    and survey.scores == scores_of(batch_of(memories, number), outlook)
}

proof fn batch_has_own_scores(memories: [Memories], number: Int, outlook: Outlook) {
  require 0 <= number * batch_size <= memories.size
  claim every i, score in scores_of(batch_of(memories, number), outlook) {
    scores_of(memories, outlook).get(number * batch_size * block_size + i) == score
  }
}

// What a batch of blocks found. It has a tally for each volume that it touches.
data Part { first_volume: Size, tallies: List<Tally>, survey: Survey }

// Each block is finished before the next is begun, so its reads never leave the cache.
fn Daytime.live_through(self, first_block: Size, edit batch: [Memories]) -> Part {
  claim result.survey.first_block == first_block and result.survey.places == @layout.places
  claim result.survey.scores == scores_of(batch, @tonight)

  extents = Span { start: first_block * block_size, end: (first_block + batch.size) * block_size }
  source = @source.near(extents)
  var next_run = @runs.partition_point(run => run.extents.end <= extents.start)
  var part = Part {
    first_volume: @runs[next_run].volume,
    tallies: [],
    survey: Survey(@layout, first_block, @guesses),
  }

  var reads = BlockReads(), scores = BlockScores {}
  needs_peaks = @outlook.month_end_days > 0 or @tonight.month_end_days > 0
  for i, edit memories in batch {
    invariant part.survey.scores == scores_of(batch[..i], @tonight)

    start = extents.start + i * block_size
    layout = @layout.block(first_block + i)
    layout.prefetch()
    memories.prefetch(needs_peaks, fetch => source.fill(start, edit reads, fetch))
    memories.match_width(edit reads)
    block = BlockDay { layout, reads, memories, outlook: @outlook }
    for run in @runs[next_run..] {
      if run.extents.start >= start + block_size { break }
      volume = run.volume - part.first_volume
      part.tallies.grow_to(volume + 1, Tally {})
      part.tallies[volume].count(block, run.extents.in_block(start), run.tier)
      if run.extents.end <= start + block_size { next_run += 1 }
    }

    memories.observe(@lesson, edit reads)
    memories.score(@tonight, edit scores)
    part.survey.add(layout, scores)
  }

  part
}
