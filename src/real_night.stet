// A real night resumes a replay from the state, for one measured day and the night after it.
part of replay

pub data RealNight {
  last_night: Progress,
  date: Date,
  by_volume: List<Tally>,
  plan: Plan,
  copies: Page,  // the plan's lines
  state: State,  // for the next run
}

// `done` is how many of the last plan's copies were made, if not all. `after` is the day that the
// operator gives as the last run's.
pub fn real_night(
  site: Site,
  take state: State,
  reads: Measured,
  done: Size?,
  budget: u32,
  after: Date? = none,
) -> RealNight {
  claim if succeeds { result.plan.copies <= budget }

  // A night is planned only from the state that the operator expects, which is yesterday's unless
  // they say otherwise.
  claim if succeeds {
    match old state.history.latest {
      some(last) if after is none => time.days_between(last, reads.date) == 1
      else => after == old state.history.latest
    }
  }

  // The site agrees with each starting tier that's remembered, and all of its own are remembered.
  claim if succeeds { (old state.shape).agrees_on_tiers(site) }
  claim if succeeds {
    result.state.shape.starting_tiers == site.volumes.map(volume => volume.tier)
  }

  // An extent that the site now pins is on that tier, and no copy moves it.
  spec start = places_in(site.runs())
  claim if succeeds { places.are_movable(start, result.plan.moves()) }
  claim if succeeds {
    every extent, place in start {
      if place.is_pinned { result.state.whereabouts.tiers.get(extent) == place.tier }
    }
  }

  state.check_site(site)
  tomorrow = state.check_day(site, reads)
  state.check_gap(reads, after)
  last_night = state.end_last_night(done)
  state.add_volumes(site)
  State { history, memories, whereabouts, .. } = take state
  layout = whereabouts.layout(site)
  var listing = Listing(site, Slots.resume(whereabouts, layout)), copies = Page()
  if memories.size != layout.size.ceil_div(block_size) { fail refusal.damaged }
  var replay = Replay {
    budget,
    listing: none,
    runs: site.runs(),
    layout,
    history,
    memories,
    tonight: history.outlook(reads.date, site.horizon),
  }

  replay.skip_to(reads.date)
  by_volume = replay.day(reads.date, site, :measured(reads))
  plan = replay.night_before(site.tiers)
  listing.write(tomorrow, plan, edit copies)
  next = State {
    shape: Shape.of(site),
    history: replay.history,
    whereabouts: listing.slots.whereabouts(replay.layout),
    memories: take replay.memories,
    last_plan: LastPlan.of(plan),
  }

  RealNight { last_night, date: reads.date, by_volume, plan, copies, state: next }
}

fn Replay.skip_to(edit self, date: Date) {
  proved require @surveys.is_empty()

  lesson = @history.skip_to(date) else return
  @memories.parallel_each((_, edit block) => {
    var no_reads = BlockReads()
    block.observe(lesson, edit no_reads)
  })
}
