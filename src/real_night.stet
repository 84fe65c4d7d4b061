// A real night resumes a replay from the state, for one measured day and the night after it. It
// uses no files, which are left to night_command.stet.
part of replay

pub data RealNight {
  last_night: Progress,
  date: Date,
  by_volume: List<Tally>,
  plan: Plan,
  copies: Page,  // the plan's lines
  state: State,  // for the next run
}

// What the operator has said about this run.
pub data Request {
  done: Size?,   // how many of the last plan's copies were made, if not all
  after: Date?,  // the last run's day
  budget: u32?,  // in place of the site's
}

// It takes the reads so that their memory is free by the time that the state is saved.
pub fn real_night(
  site: Site,
  take state: State,
  take reads: Measured,
  request: Request,
) -> RealNight {
  claim if succeeds { result.plan.copies <= (request.budget else site.budget) }

  // A night is planned only from the state that the operator expects, which is yesterday's unless
  // they say otherwise.
  claim if succeeds {
    match old state.history.latest {
      some(last) if request.after is none => time.days_between(last, old reads.date) == 1
      else => request.after == old state.history.latest
    }
  }

  // The site agrees with each starting tier that's remembered, and all of its own are remembered.
  claim if succeeds { (old state.shape).agrees_on_tiers(site) }
  claim if succeeds {
    result.state.shape.starting_tiers == site.volumes.map(volume => volume.tier)
  }

  // An extent that the site now pins is on that tier, and no copy moves it.
  spec start = places_in(site.runs())
  claim if succeeds { places.are_movable(start, result.plan.moves()) }
  claim if succeeds {
    every extent, place in start {
      if place.is_pinned { result.state.whereabouts.tiers.get(extent) == place.tier }
    }
  }

  state.check_site(site)
  tomorrow = state.check_day(site, reads)
  state.check_gap(reads, request.after)
  last_night = state.end_last_night(request.done)
  state.add_volumes(site)
  State { history, memories, whereabouts, .. } = take state
  layout = whereabouts.layout(site)
  var listing = Listing(site, Slots.resume(whereabouts, layout)), copies = Page()
  if memories.size != layout.size.ceil_div(block_size) { fail refusal.damaged }
  var replay = Replay {
    budget: request.budget else site.budget,
    listing: none,
    runs: site.runs(),
    layout,
    history,
    memories,
    tonight: history.outlook(reads.date, site.horizon),
  }

  replay.skip_to(reads.date)
  by_volume = replay.day(reads.date, site, :measured(reads))
  plan = replay.night_before(site.tiers)
  listing.write(tomorrow, plan, edit copies)
  next = State {
    shape: Shape.of(site),
    history: replay.history,
    whereabouts: listing.slots.whereabouts(replay.layout),
    memories: take replay.memories,
    last_plan: LastPlan.of(plan),
  }

  RealNight { last_night, date: reads.date, by_volume, plan, copies, state: next }
}

fn Replay.skip_to(edit self, date: Date) {
  proved require @surveys.is_empty()

  lesson = @history.skip_to(date) else return
  @memories.parallel_each((_, edit block) => {
    var no_reads = BlockReads()
    block.observe(lesson, edit no_reads)
  })
}
