import random
import ./helpers { date, days_after, no_options }
import ./plain { PlainDay, PlainNights }
import ./refusal { Refusal }
import ./sample_sites { any_site, contested }
import ./state_file { StateFile }

fn measured_on(day: Date, parsed: Site, reads: [Int]) -> Measured {
  var text = "day {day}\n"
  for volume in parsed.volumes {
    for i, count in reads[volume.extents.start..volume.extents.end] {
      if count > 0 { text.add("{volume.name} {i} {count}\n") }
    }
  }

  helpers.measured_from(text, parsed)
}

fn read_back(latest: State) -> State {
  StateFile.decode(StateFile { latest, earlier: :kept(none) }.encode()).latest
}

fn expect_real_nights_like_replay(seed: u64, largest_volume: Int) {
  var rng = random.new(seed)
  parsed = site.parse(any_site(edit rng, largest_volume))
  settings = Settings { seed, budget: parsed.budget, remembers_peaks: true, lists_copies: true }
  var state = State.starting(parsed), planned = Page()
  run(parsed, settings, date("2027-03-02"), day => {
    reads = plain.plain_reads(parsed.traffic, day.date, seed, parsed.extents())
    night = real_night(parsed, state, measured_on(day.date, parsed, reads), no_options)
    expect planned.bytes() == day.copies.bytes() and night.by_volume == day.by_volume
    expect night.last_night
      == Progress { exchanges: day.plan.exchanges.size, copies: day.plan.copies }
    planned = night.copies
    state = read_back(night.state)
  })
}

test "given a replay's reads, real nights give its rows and copies" (seed: u64) {
  set_time_limit(120s)
  expect_real_nights_like_replay(seed, 40)
}

// A site's real nights, side by side with the plain version's.
type Twins {
  state: State,
  plain: PlainNights,
  made: Progress = Progress { exchanges: 0, copies: 0 },  // of the last plan
}

fn Twins.new(first: Site) -> Twins {
  Twins { state: State.starting(first), plain: PlainNights(first) }
}

// Runs a night on both, expects the same answers, and returns how many copies it planned.
fn Twins.compare(edit self, parsed: Site, day: Date, reads: [Int], done: Size?) -> Size {
  request = Request { ..no_options, done, after: @plain.last_day() }
  night = real_night(parsed, @state, measured_on(day, parsed, reads), request)
  found = PlainDay { copies: night.copies.bytes().utf8_lossy(), by_volume: night.by_volume }
  expect found == @plain.run(parsed, day, reads) and night.last_night == @made
  @state = read_back(night.state)
  night.plan.copies
}

fn Twins.make_copies(edit self, parsed: Site, copies: Size) {
  @made = Progress { exchanges: @plain.make_copies(parsed, copies), copies }
}

// There are 300 extents before `wide`. The last block is faint or busy, and may be just full.
test "a volume that shares a block or needs more starts with no reads, and the others keep theirs" {
  set_time_limit(120s)
  text = contested.replace("slots=400", "slots=9000") + "\nvolume wide extents={each(3790, 3796)}"
  grown = site.parse("{text}\nvolume new extents={each(6, 2100)}")
  most_reads = each(15, 9000)
  var parsed = site.parse(text), twins = Twins(parsed), rng = random.new(1)
  for i, day in ["01-01", "01-31", "02-26", "02-27", "03-02", "03-29"] {
    if i == 3 { parsed = grown }
    reads = List.filled_by(parsed.extents(), _ => rng.between(0, most_reads))
    planned = twins.compare(parsed, date("2027-{day}"), reads, done: none)
    twins.make_copies(parsed, planned)
  }
}

// A generated site that lives through random nights, and changes between them.
type Trial {
  rng: random.Rng,
  may_gain_volumes: Bool,
  first: Site,
  last: Site,  // as the last night had it
  text: Text,  // the next night's site
  day: Date,   // the next night's
  twins: Twins,
}

fn Trial.new(seed: u64, largest_volume: Int, may_gain_volumes: Bool) -> Trial {
  var rng = random.new(seed)
  text = any_site(edit rng, largest_volume)
  first = site.parse(text)
  day = first.traffic.start
  Trial { rng, may_gain_volumes, first, last: first, text, day, twins: Twins(first) }
}

// Compares a night. It's then often cut short, and days are often skipped.
fn Trial.run_night(edit self) {
  @last = site.parse_without_fitting(@text)
  reads = @any_reads()
  planned = @twins.compare(@last, @day, reads, done: @twins.made.copies)
  @twins.make_copies(@last, @rng.below(planned + 1))
  @day = days_after(@day, [1, 1, 2, 7, 29, 61][@rng.below(6)])
}

// The first site's extents get its simulated traffic, and later ones get counts of every size.
fn Trial.any_reads(edit self) -> List<Int> {
  added = @last.extents() - @first.extents()
  plain.plain_reads(@first.traffic, @day, u64(@rng.below(3)), @first.extents())
    + List.filled_by(added, _ => @rng.below(10.pow(@rng.below(6))))
}

fn Trial.maybe_change_site(edit self) {
  if @rng.below(4) == 0 { @change_site(@last.volumes.map(volume => volume.tier)) }
}

// An older version's state has no starting tiers, so the next site may give any.
fn Trial.pretend_older_version_ran(edit self) {
  @twins.state.shape.starting_tiers = []
  if @rng.below(4) == 0 {
    starting_tiers = List.filled_by(@last.volumes.size, _ => Tier.all[@rng.below(3)])
    @change_site(starting_tiers)
  }
}

// Changes all that may change. The new starting layout often doesn't fit.
fn Trial.change_site(edit self, starting_tiers: [Tier]) {
  @text = "start 2030-01-01\nmonth_end {@last.traffic.month_end}\n"
  @text.add("horizon {@rng.between(1, 21)}\nbudget {@rng.below(60)}\n")
  new_slots = Tier.all.map(_ => [0, 0, 1, 5][@rng.below(4)])
  for i, tier in Tier.all {
    slots = @last.tiers.of(tier).slots + new_slots[i]
    @text.add("tier {tier.name} slots={slots} spare={min(@rng.below(3), slots)} ")
    @text.add("read_us={3000 * i + @rng.below(3000)} copy_us={@rng.below(2000)}\n")
  }

  for i, volume in @last.volumes {
    size = volume.extents.size()
    @text.add("volume {volume.name} extents={size} tier={starting_tiers[i].name}\n")
    pinned = @rng.below(size)
    @text.add("pin {@twins.plain.tier(volume.extents.start + pinned).name} extents={pinned}\n")
  }

  if @may_gain_volumes { @add_volumes(new_slots) }
}

// Up to three volumes that fit the empty slots, and often fill them.
fn Trial.add_volumes(edit self, new_slots: [Int]) {
  var room = Tier.all.map(tier => @twins.plain.room(@last, tier) + new_slots[Int(tier)])
  for i in 0..@rng.between(1, 3) {
    (tier, pinned_to) = (@rng.below(3), @rng.below(3))
    if room[tier] == 0 { continue }
    unpinned = @rng.between(1, room[tier])
    room[tier] -= unpinned
    pinned = min(@rng.below(2), room[pinned_to])
    room[pinned_to] -= pinned
    name = "n{@last.extents()}_{i}"
    @text.add("volume {name} extents={unpinned + pinned} tier={Tier.all[tier].name}\n")
    if pinned > 0 {
      @text.add("pin {Tier.all[pinned_to].name} extents={@rng.below(unpinned + 1)}\n")
    }
  }
}

// Runs 30 nights, and calls `check` before each one whose state has the starting tiers.
fn Trial.run(take self, check: fn(edit Trial)) {
  for _ in 0..30 {
    @run_night()
    if @rng.below(3) == 0 {
      @pretend_older_version_ran()
    } else {
      @maybe_change_site()
      check(edit self)
    }
  }
}

fn expect_plain_real_nights(seed: u64, largest_volume: Int, may_gain_volumes: Bool = false) {
  Trial(seed, largest_volume, may_gain_volumes).run((edit _) => {})
}

test "real nights give the plain answers when cut short, skipped or on a changed site" (seed: u64) {
  set_time_limit(120s)
  expect_plain_real_nights(seed, 40)
}

test "real nights give the plain answers as a site gains volumes" (seed: u64) {
  set_time_limit(120s)
  expect_plain_real_nights(seed, 40, may_gain_volumes: true)
}

fn Trial.expect_refused(self, text: Str, reason: Str) {
  parsed = site.parse_without_fitting(text)
  reads = helpers.measured_from("day {@day}", parsed)
  request = Request { ..no_options, after: @twins.plain.last_day() }
  message = {
    _ = real_night(parsed, @twins.state, reads, request)
    "accepted"
  } catch Refusal(:site(mistake)) {
    mistake.message
  }

  expect message.contains(reason)
}

fn Trial.expect_other_starting_tier_refused(edit self) {
  volume = @last.volumes[@rng.below(@last.volumes.size)]
  line = "volume {volume.name} extents={volume.extents.size()}"
  other = Tier.all.filter(tier => tier != volume.tier)[@rng.below(2)]
  option = if other == :slow and @rng.below(2) == 0 { "" } else { "tier={other.name}" }
  moved = @text.replace("{line} tier={volume.tier.name}", "{line} {option}")
  @expect_refused(moved, "starting tier of {volume.name},")
}

fn Trial.expect_fewer_slots_refused(edit self) {
  tier = Tier.all[@rng.below(3)]
  if @last.tiers.of(tier).slots == 0 { return }
  now = site.parse_without_fitting(@text).tiers.of(tier)
  shrunk = @text.replace(
    "tier {tier.name} slots={now.slots} spare={now.spare}",
    "tier {tier.name} slots={@last.tiers.of(tier).slots - 1} spare=0",
  )

  @expect_refused(shrunk, "the {tier.name} tier's slots can't shrink")
}

// The state was made from the last site, so one that says otherwise about the disks can't be right.
fn expect_contradictions_refused(seed: u64, largest_volume: Int, may_gain_volumes: Bool = false) {
  Trial(seed, largest_volume, may_gain_volumes).run((edit trial) => {
    trial.expect_other_starting_tier_refused()
    trial.expect_fewer_slots_refused()
  })
}

test "no later site may change where a volume started, or take slots away" (seed: u64) {
  set_time_limit(120s)
  expect_contradictions_refused(seed, 40, may_gain_volumes: each(false, true))
}

// Each of a trial's nights is also compared with the plain version's.
test "all of that holds for real nights with thousands of extents" {
  set_time_limit(120s)
  seed = u64(each(0..3))
  expect_real_nights_like_replay(seed, 4000)
  expect_contradictions_refused(seed, 4000)
}
