// What one real night leaves for the next.
import bytes { Bytes }
import time { Date }
import ./blocks { block_size }
import ./calendar { MonthEndDays }
import ./history { History }
import ./measured { Measured }
import ./memories { Memories }
import ./places { Move }
import ./plan { Plan }
import ./refusal { Mistake, Refusal }
import ./site { Site }
import ./slots { Slots }
import ./tiers { Tier }
import ./whereabouts { Whereabouts }

pub data State {
  shape: Shape,
  history: History,
  memories: List<Memories>,  // for each block
  whereabouts: Whereabouts,  // once all of the last plan has been carried out
  last_plan: LastPlan,
}

State is Bytes { is_saved = true }

pub fn State.starting(site: Site) -> State {
  site.check_fit() catch e { fail Refusal.site(e) }
  State {
    shape: Shape.of(site),
    history: History(site.traffic.month_end),
    memories: List.filled_by(site.extents().ceil_div(block_size), _ => Memories()),
    whereabouts: Slots(site).whereabouts(site.starting_layout()),
    last_plan: LastPlan {},
  }
}

// All of a site that may not change between runs, except by gaining slots or volumes.
pub data Shape {
  month_end: MonthEndDays,
  slots: [u32; 3],
  volumes: List<(Text, Int)>,
  starting_tiers: List<Tier> = [],  // for each volume, or empty if an older version saved it
}

pub fn Shape.of(site: Site) -> Shape {
  Shape {
    month_end: site.traffic.month_end,
    slots: [site.tiers.fast.slots, site.tiers.middling.slots, site.tiers.slow.slots],
    volumes: site.volumes.map(volume => (volume.name, volume.extents.size())),
    starting_tiers: site.volumes.map(volume => volume.tier),
  }
}

pub spec fn Shape.agrees_on_tiers(self, site: Site) -> Bool {
  every i, volume in site.volumes {
    if @starting_tiers.get(i) is some(tier) { volume.tier == tier }
  }
}

pub fn State.check_site(self, site: Site) {
  claim if succeeds { @shape.agrees_on_tiers(site) }

  now = Shape.of(site)
  if now.month_end != @shape.month_end { fail changed("month_end") }
  for i, tier in Tier.all {
    if now.slots[i] < @shape.slots[i] {
      fail refusal.of_site("the {tier.name} tier's slots can't shrink from {@shape.slots[i]}")
    }
  }

  if now.volumes.first_items(@shape.volumes.size) != @shape.volumes {
    fail changed("the volumes' names, sizes and order")
  }

  for i, volume in site.volumes {
    if @shape.starting_tiers.get(i) is some(tier) and tier != volume.tier {
      fail changed("the starting tier of {volume.name}, which was {tier.name},")
    }
  }
}

fn changed(what: Str) -> Refusal { refusal.of_site("{what} can't change between runs") }

// Returns the date of tonight's plan.
pub fn State.check_day(self, site: Site, reads: Measured) -> Date {
  if @history.latest is some(last) {
    if reads.date <= last { fail wrong_day(reads, "later than the last run's, {last}") }
  } else if reads.date != site.traffic.start {
    fail wrong_day(reads, "the site's start, {site.traffic.start}, as there's no state yet")
  }

  reads.date.plus_days(1) else fail wrong_day(reads, "before the end of the calendar")
}

fn wrong_day(reads: Measured, expected: Str) -> Refusal {
  :reads(Mistake { line: reads.date_line, message: "day should be {expected}" })
}

// Skipped days may mean a mistyped date, or an older state that knows nothing of later copies. So
// the operator has to confirm the last run's day.
pub fn State.check_gap(self, reads: Measured, after: Date?) {
  if after is not none {
    last = @history.latest else fail Refusal.other("--after can't be given on a first run")
    if after != last {
      fail Refusal.other("--after should be the last run's day, {last}")
    }
  } else if @history.latest is some(last) and time.days_between(last, reads.date) > 1 {
    advice = "If there's been no later run, add --after {last}"
    message = "this skips days since the last run's, {last}. {advice}"
    fail Refusal.reads(Mistake { line: reads.date_line, message })
  }
}

// `starts` has the position of each exchange's first copy.
pub data LastPlan { copies: List<Move> = [], starts: List<Size> = [] }

pub fn LastPlan.of(plan: Plan) -> LastPlan {
  var last = LastPlan {}
  for exchange in plan.exchanges {
    last.starts.push(last.copies.size)
    for k, leg in exchange.legs() {
      last.copies.push(Move { extent: exchange.extents[k], from: leg.from, to: leg.to })
    }
  }

  last
}

// The exchanges that a night began, and the copies that it made.
pub data Progress { exchanges: Size, copies: Size }

// Keeps the last plan's first `done` copies, or else all of them, and drops the rest.
pub fn State.end_last_night(edit self, done: Size?) -> Progress {
  last = replace(edit @last_plan, LastPlan {})
  copies = done else last.copies.size
  if copies > last.copies.size {
    fail Refusal.other("--done can be at most {last.copies.size}, the length of the last plan")
  }

  @whereabouts.take_back(last.copies[copies..])
  Progress { exchanges: last.starts.count(start => start < copies), copies }
}

// Adds the volumes that the site has gained. They're made in the morning, so the last night has to
// have been ended. The last block's unused memories have had no reads, and so suit new extents.
pub fn State.add_volumes(edit self, site: Site) {
  // Nothing that's remembered is lost, and the earlier extents stay where they are.
  claim identical(@history, old @history)
  claim identical(@memories.first_items(old @memories.size), old @memories[..])
  claim @whereabouts.keeps(old @whereabouts)

  added = site.runs().filter(run => run.volume >= @shape.volumes.size)
  first = added.first() else return
  @whereabouts.add(added, site.tiers)
  new_blocks = site.extents().ceil_div(block_size) - first.extents.start.ceil_div(block_size)
  @memories.grow_by(new_blocks, Memories())
}
