import random
import ./helpers { date, days_after, no_options }
import ./plain { PlainDay, PlainNights }
import ./refusal { Refusal }
import ./sample_sites { any_site, contested }
import ./state_file { StateFile }

fn measured_on(day: Date, parsed: Site, reads: [Int]) -> Measured {
  var text = "day {day}\n"
  for volume in parsed.volumes {
    for i, count in reads[volume.extents.start..volume.extents.end] {
      if count > 0 { text.add("{volume.name} {i} {count}\n") }
    }
  }

  helpers.measured_from(text, parsed)
}

fn read_back(latest: State) -> State {
  StateFile.decode(StateFile { latest, earlier: :kept(none) }.encode()).latest
}

fn expect_real_nights_like_replay(seed: u64, largest_volume: Int) {
  var rng = random.new(seed)
  parsed = site.parse(any_site(edit rng, largest_volume))
  settings = Settings { seed, budget: parsed.budget, remembers_peaks: true, lists_copies: true }
  var state = State.starting(parsed), planned = Page()
  run(parsed, settings, date("2027-03-02"), day => {
    reads = plain.plain_reads(parsed.traffic, day.date, seed, parsed.extents())
    night = real_night(parsed, state, measured_on(day.date, parsed, reads), no_options)
    expect planned.bytes() == day.copies.bytes() and night.by_volume == day.by_volume
    expect night.last_night
      == Progress { exchanges: day.plan.exchanges.size, copies: day.plan.copies }
    planned = night.copies
    state = read_back(night.state)
  })
}

test "given a replay's reads, real nights give its rows and copies" (seed: u64) {
  set_time_limit(120s)
  expect_real_nights_like_replay(seed, 40)
}

// Up to three volumes that fit the empty slots, and often fill them.
fn new_volumes(edit rng: random.Rng, was: Site, real: PlainNights, new_slots: [Int]) -> Text {
  var text = "", room = Tier.all.map(tier => real.room(was, tier) + new_slots[Int(tier)])
  for i in 0..rng.between(1, 3) {
    (tier, pinned_to) = (rng.below(3), rng.below(3))
    if room[tier] == 0 { continue }
    unpinned = rng.between(1, room[tier])
    room[tier] -= unpinned
    pinned = min(rng.below(2), room[pinned_to])
    room[pinned_to] -= pinned
    text.add("volume n{was.extents()}_{i} extents={unpinned + pinned} tier={Tier.all[tier].name}\n")
    if pinned > 0 {
      text.add("pin {Tier.all[pinned_to].name} extents={rng.below(unpinned + 1)}\n")
    }
  }

  text
}

// Changes all that may change. The new starting layout often doesn't fit.
fn changed_site(
  edit rng: random.Rng,
  was: Site,
  real: PlainNights,
  grows: Bool,
  changes_tiers: Bool,
) -> Text {
  var text = "start 2030-01-01\nmonth_end {was.traffic.month_end}\n"
  text.add("horizon {rng.between(1, 21)}\nbudget {rng.below(60)}\n")
  new_slots = Tier.all.map(_ => [0, 0, 1, 5][rng.below(4)])
  for i, tier in Tier.all {
    slots = was.tiers.of(tier).slots + new_slots[i]
    text.add("tier {tier.name} slots={slots} spare={min(rng.below(3), slots)} ")
    text.add("read_us={3000 * i + rng.below(3000)} copy_us={rng.below(2000)}\n")
  }

  for volume in was.volumes {
    size = volume.extents.size()
    tier = if changes_tiers { Tier.all[rng.below(3)] } else { volume.tier }
    text.add("volume {volume.name} extents={size} tier={tier.name}\n")
    pinned = rng.below(size)
    text.add("pin {real.tier(volume.extents.start + pinned).name} extents={pinned}\n")
  }

  if grows { text.add(new_volumes(edit rng, was, real, new_slots)) }
  text
}

fn expect_site_refused(text: Str, state: State, day: Date, reason: Str) {
  parsed = site.parse_without_fitting(text)
  reads = helpers.measured_from("day {day}", parsed)
  message = {
    _ = real_night(parsed, state, reads, Request { ..no_options, after: state.history.latest })
    "accepted"
  } catch Refusal(:site(mistake)) {
    mistake.message
  }

  expect message.contains(reason)
}

// The state was made from `was`, so a site that says otherwise about the disks can't be right too.
fn expect_contradictions_refused(
  edit rng: random.Rng,
  was: Site,
  text: Str,
  state: State,
  day: Date,
) {
  volume = was.volumes[rng.below(was.volumes.size)]
  line = "volume {volume.name} extents={volume.extents.size()}"
  other = Tier.all.filter(tier => tier != volume.tier)[rng.below(2)]
  option = if other == :slow and rng.below(2) == 0 { "" } else { "tier={other.name}" }
  moved = text.replace("{line} tier={volume.tier.name}", "{line} {option}")
  expect_site_refused(moved, state, day, "starting tier of {volume.name},")

  tier = Tier.all[rng.below(3)]
  if was.tiers.of(tier).slots == 0 { return }
  now = site.parse_without_fitting(text).tiers.of(tier)
  shrunk = text.replace(
    "tier {tier.name} slots={now.slots} spare={now.spare}",
    "tier {tier.name} slots={was.tiers.of(tier).slots - 1} spare=0",
  )

  expect_site_refused(shrunk, state, day, "the {tier.name} tier's slots can't shrink")
}

fn expect_plain_real_nights(seed: u64, largest_volume: Int, grows: Bool = false) {
  var rng = random.new(seed)
  var text = any_site(edit rng, largest_volume)
  first = site.parse(text)
  var parsed = first, state = State.starting(first), real = PlainNights(first)
  var day = first.traffic.start, made = Progress { exchanges: 0, copies: 0 }
  for _ in 0..30 {
    reads = plain.plain_reads(first.traffic, day, u64(rng.below(3)), first.extents())
      + List.filled_by(parsed.extents() - first.extents(), _ => rng.below(10.pow(rng.below(6))))
    today = measured_on(day, parsed, reads)
    night = real_night(parsed, state, today, Request {
      ..no_options,
      done: made.copies,
      after: real.last_day(),
    })

    found = PlainDay { copies: night.copies.bytes().utf8_lossy(), by_volume: night.by_volume }
    expect found == real.run(parsed, day, reads) and night.last_night == made
    state = read_back(night.state)
    copies = rng.below(night.plan.copies + 1)
    made = Progress { exchanges: real.make_copies(parsed, copies), copies }
    day = days_after(day, [1, 1, 2, 7, 29, 61][rng.below(6)])
    is_older_version = rng.below(3) == 0
    if rng.below(4) == 0 {
      text = changed_site(edit rng, parsed, real, grows, is_older_version)
    }

    if is_older_version {
      state.shape.starting_tiers = []
    } else {
      expect_contradictions_refused(edit rng, parsed, text, state, day)
    }

    parsed = site.parse_without_fitting(text)
  }
}

test "real nights give the plain answers when cut short, skipped or on a changed site" (seed: u64) {
  set_time_limit(120s)
  expect_plain_real_nights(seed, 40)
}

test "both hold for real nights with thousands of extents" {
  set_time_limit(120s)
  seed = u64(each(0..3))
  expect_real_nights_like_replay(seed, 4000)
  expect_plain_real_nights(seed, 4000)
}

test "real nights give the plain answers as a site gains volumes" (seed: u64) {
  set_time_limit(120s)
  expect_plain_real_nights(seed, 40, grows: true)
}

// There are 300 extents before `wide`. The last block is faint or busy, and may be just full.
test "a volume that shares a block or needs more starts with no reads, and the others keep theirs" {
  set_time_limit(120s)
  text = contested.replace("slots=400", "slots=9000") + "\nvolume wide extents={each(3790, 3796)}"
  grown = site.parse("{text}\nvolume new extents={each(6, 2100)}")
  most_reads = each(15, 9000)
  var parsed = site.parse(text), state = State.starting(parsed), real = PlainNights(parsed)
  var rng = random.new(1)
  for i, day in ["01-01", "01-31", "02-26", "02-27", "03-02", "03-29"].map(
    it => date("2027-{it}")
  ) {
    if i == 3 { parsed = grown }
    reads = List.filled_by(parsed.extents(), _ => rng.between(0, most_reads))
    today = measured_on(day, parsed, reads)
    night = real_night(parsed, state, today, Request { ..no_options, after: real.last_day() })
    found = PlainDay { copies: night.copies.bytes().utf8_lossy(), by_volume: night.by_volume }
    expect found == real.run(parsed, day, reads)
    state = read_back(night.state)
    _ = real.make_copies(parsed, night.plan.copies)
  }
}
