import random
import ./helpers { date, days_after, no_options, steps_of }
import ./plain { PlainDay, PlainNights, plain_days }
import ./refusal { Refusal }
import ./state_file { StateFile }
import ./tally { Load }
import ./tiers { Tier }

// The fast tier fits either the shop or the ledger, and a night can trade only a fifth of it.
const contested = """
  start 2027-01-01
  budget 40
  tier fast slots=101 read_us=100 copy_us=1000
  tier middling slots=0 read_us=1000 copy_us=1000
  tier slow slots=400 read_us=8000 copy_us=1000
  volume shop extents=100
    reads 50
  volume ledger extents=100
    reads 20000 on=month_end
  volume archive extents=100
    reads 9000 extents=0-9
    pin slow
  """

fn days_of(text: Str, last: Str, remembers_peaks: Bool = true) -> List<Day> {
  parsed = site.parse(text)
  var days = List<Day>()
  run(parsed, Settings { seed: 1, budget: parsed.budget, remembers_peaks }, date(last), day => {
    days.push(day)
  })

  days
}

fn fast_percent(days: [Day], on: Str, volume: Int) -> Int {
  day = days.first_where(day => day.date == date(on)) else panic("that day was replayed")
  load = day.by_volume[volume].actual
  Int(100 * load.by_tier[0] / load.reads())
}

test "a month-end workload is on the fast tier before it returns, and makes way afterward" {
  days = days_of(contested, "2027-03-31")
  expect fast_percent(days, "2027-01-29", 1) == 0  // Nothing could have foreseen the first.
  expect fast_percent(days, "2027-02-26", 1) >= 99 and fast_percent(days, "2027-03-29", 1) >= 99
  expect fast_percent(days, "2027-02-15", 0) >= 99 and fast_percent(days, "2027-03-15", 0) >= 99
}

test "without the memory of peaks, it lingers after month's end, and isn't ready for the next" {
  remembering = days_of(contested, "2027-02-26")
  forgetting = days_of(contested, "2027-02-26", remembers_peaks: false)
  expect fast_percent(forgetting, "2027-02-15", 0) < fast_percent(remembering, "2027-02-15", 0)
  expect fast_percent(forgetting, "2027-02-26", 1) < fast_percent(remembering, "2027-02-26", 1)
}

test "a busy volume that's pinned to the slow tier stays there" {
  for day in days_of(contested, "2027-02-05") {
    expect day.by_volume[2].actual == day.by_volume[2].unmoved
    expect day.plan.copies <= 40
  }
}

test "the first night has nothing to go on" {
  [first, second] = days_of(contested, "2027-01-02") else panic("two days were replayed")
  expect first.plan.copies == 0 and first.by_volume[0].predicted.reads() == 0
  expect second.plan.copies == 40
  expect second.by_volume[0].predicted.reads()
    == first.by_volume[0].actual.reads() * history.parts_per_read
}

test "a tally counts each read once, where its extent is that day" {
  text = contested.replace("slots=400", "slots=80000") + "\nvolume big extents=70000\nreads 30"
  parsed = site.parse(text)
  var layout = parsed.starting_layout()
  for day in days_of(text, "2027-01-03") {
    for exchange in day.plan.exchanges {
      for move in steps_of(exchange) {
        helpers.make_move(edit layout, move.extent, move.from, move.to)
      }
    }

    reads = plain.plain_reads(parsed.traffic, day.date, 1, 70_300)
    for i, volume in parsed.volumes {
      var expected = Load {}
      for extent in volume.extents.start..volume.extents.end {
        expected.by_tier[Int(layout.tier(extent))] += reads[extent]
      }

      expect day.by_volume[i].actual == expected
      expect day.by_volume[i].unmoved.by_tier == [0, 0, expected.reads()]
    }
  }
}

fn expect_plain_answers(text: Str, days: Int, seed: u64 = 1, remembers_peaks: Bool = true) {
  parsed = site.parse(text)
  settings = Settings { seed, budget: parsed.budget, remembers_peaks, lists_copies: true }
  last = days_after(parsed.traffic.start, days - 1)
  var found = List<PlainDay>()
  run(parsed, settings, last, day => {
    found.push(PlainDay { copies: day.copies.bytes().utf8_lossy(), by_volume: day.by_volume })
  })

  expected = plain_days(parsed, settings, last)
  expect found.size == days
  for i, day in found { expect day == expected[i] }
}

test "a replay gives the plain version's answers" {
  expect_plain_answers(contested, 62, remembers_peaks: each(true, false))
}

fn any_range(edit rng: random.Rng, size: Int) -> (Int, Int) {
  first = rng.below(size)
  (first, first + rng.below(size - first))
}

fn pick(edit rng: random.Rng, words: [Str]) -> Text { words[rng.below(words.size)] }

// A valid site, with tiers that are full, nearly full or roomy, and traffic of every size.
fn any_site(edit rng: random.Rng, largest_volume: Int) -> Text {
  var text = "start 2027-01-{rng.between(20, 31)}\n", held = [0; 3]
  text.add("month_end {rng.between(1, 7)}\nhorizon {rng.between(1, 21)}\n")
  text.add("budget {pick(edit rng, ["1", "7", "60", "500", "4294967295"])}\n")
  for volume in 0..rng.between(1, 4) {
    size = rng.between(1, largest_volume)
    tier = min(rng.below(5), 2)
    held[tier] += size
    text.add("volume v{volume} extents={size} tier={Tier.all[tier].name}\n")
    text.add("reads {pick(edit rng, ["0", "0.05", "0.7", "2", "2.9", "3.4", "30"])}\n")
    for _ in 0..rng.below(3) {
      (first, last) = any_range(edit rng, size)
      mean = pick(edit rng, ["0.5", "150", "6000", "4999000"])
      when = pick(edit rng, ["", "drift=37", "on=weekdays", "on=month_end", "from=2027-02-03"])
      text.add("reads {mean} extents={first}-{last} {when}\n")
    }

    if rng.below(3) == 0 {
      (first, last) = any_range(edit rng, size)
      pinned_to = rng.below(3)
      held[tier] -= last - first + 1
      held[pinned_to] += last - first + 1
      text.add("pin {Tier.all[pinned_to].name} extents={first}-{last}\n")
    }
  }

  for i, tier in Tier.all {
    slots = held[i] + [0, 0, 1, 4, largest_volume / 4][rng.below(5)]
    text.add("tier {tier.name} slots={slots} spare={min(rng.below(5), slots)} ")
    text.add("read_us={[100, 1500, 9000][i]} copy_us={pick(edit rng, ["0", "900", "40000"])}\n")
  }

  text
}

test "so does a replay of any small site" (seed: u64, remembers_peaks: Bool) {
  set_time_limit(120s)
  var rng = random.new(seed)
  expect_plain_answers(any_site(edit rng, 40), 42, seed, remembers_peaks)
}

test "and of sites with thousands of extents" {
  set_time_limit(120s)
  seed = each(0..4)
  var rng = random.new(seed)
  expect_plain_answers(any_site(edit rng, 5000), 42, u64(seed))
}

test "a faint block keeps its history when a burst widens it, even during month's end" {
  set_time_limit(120s)
  text = contested.replace("slots=400", "slots=9000") + """

    volume wide extents=6000
      reads 2.9
      reads 800 extents=2000-2010 from=2027-02-27
    """

  expect_plain_answers(text.replace("2027-01-01", "2027-01-27"), 34)
}

fn measured_on(day: Date, parsed: Site, reads: [Int]) -> Measured {
  var text = "day {day}\n"
  for volume in parsed.volumes {
    for i, count in reads[volume.extents.start..volume.extents.end] {
      if count > 0 { text.add("{volume.name} {i} {count}\n") }
    }
  }

  helpers.measured_from(text, parsed)
}

fn read_back(latest: State) -> State {
  StateFile.decode(StateFile { latest, earlier: :kept(none) }.encode()).latest
}

fn expect_real_nights_like_replay(seed: u64, largest_volume: Int) {
  var rng = random.new(seed)
  parsed = site.parse(any_site(edit rng, largest_volume))
  settings = Settings { seed, budget: parsed.budget, remembers_peaks: true, lists_copies: true }
  var state = State.starting(parsed), planned = Page()
  run(parsed, settings, date("2027-03-02"), day => {
    reads = plain.plain_reads(parsed.traffic, day.date, seed, parsed.extents())
    night = real_night(parsed, state, measured_on(day.date, parsed, reads), no_options)
    expect planned.bytes() == day.copies.bytes() and night.by_volume == day.by_volume
    expect night.last_night
      == Progress { exchanges: day.plan.exchanges.size, copies: day.plan.copies }
    planned = night.copies
    state = read_back(night.state)
  })
}

test "given a replay's reads, real nights give its rows and copies" (seed: u64) {
  set_time_limit(120s)
  expect_real_nights_like_replay(seed, 40)
}

// Up to three volumes that fit the empty slots, and often fill them.
fn new_volumes(edit rng: random.Rng, was: Site, real: PlainNights, new_slots: [Int]) -> Text {
  var text = "", room = Tier.all.map(tier => real.room(was, tier) + new_slots[Int(tier)])
  for i in 0..rng.between(1, 3) {
    (tier, pinned_to) = (rng.below(3), rng.below(3))
    if room[tier] == 0 { continue }
    unpinned = rng.between(1, room[tier])
    room[tier] -= unpinned
    pinned = min(rng.below(2), room[pinned_to])
    room[pinned_to] -= pinned
    text.add("volume n{was.extents()}_{i} extents={unpinned + pinned} tier={Tier.all[tier].name}\n")
    if pinned > 0 {
      text.add("pin {Tier.all[pinned_to].name} extents={rng.below(unpinned + 1)}\n")
    }
  }

  text
}

// Changes all that may change. The new starting layout often doesn't fit.
fn changed_site(
  edit rng: random.Rng,
  was: Site,
  real: PlainNights,
  grows: Bool,
  changes_tiers: Bool,
) -> Text {
  var text = "start 2030-01-01\nmonth_end {was.traffic.month_end}\n"
  text.add("horizon {rng.between(1, 21)}\nbudget {rng.below(60)}\n")
  new_slots = Tier.all.map(_ => [0, 0, 1, 5][rng.below(4)])
  for i, tier in Tier.all {
    slots = was.tiers.of(tier).slots + new_slots[i]
    text.add("tier {tier.name} slots={slots} spare={min(rng.below(3), slots)} ")
    text.add("read_us={3000 * i + rng.below(3000)} copy_us={rng.below(2000)}\n")
  }

  for volume in was.volumes {
    size = volume.extents.size()
    tier = if changes_tiers { Tier.all[rng.below(3)] } else { volume.tier }
    text.add("volume {volume.name} extents={size} tier={tier.name}\n")
    pinned = rng.below(size)
    text.add("pin {real.tier(volume.extents.start + pinned).name} extents={pinned}\n")
  }

  if grows { text.add(new_volumes(edit rng, was, real, new_slots)) }
  text
}

fn expect_site_refused(text: Str, state: State, day: Date, reason: Str) {
  parsed = site.parse_without_fitting(text)
  reads = helpers.measured_from("day {day}", parsed)
  message = {
    _ = real_night(parsed, state, reads, Request { ..no_options, after: state.history.latest })
    "accepted"
  } catch Refusal(:site(mistake)) {
    mistake.message
  }

  expect message.contains(reason)
}

// The state was made from `was`, so a site that says otherwise about the disks can't be right too.
fn expect_contradictions_refused(
  edit rng: random.Rng,
  was: Site,
  text: Str,
  state: State,
  day: Date,
) {
  volume = was.volumes[rng.below(was.volumes.size)]
  line = "volume {volume.name} extents={volume.extents.size()}"
  other = Tier.all.filter(tier => tier != volume.tier)[rng.below(2)]
  option = if other == :slow and rng.below(2) == 0 { "" } else { "tier={other.name}" }
  moved = text.replace("{line} tier={volume.tier.name}", "{line} {option}")
  expect_site_refused(moved, state, day, "starting tier of {volume.name},")

  tier = Tier.all[rng.below(3)]
  if was.tiers.of(tier).slots == 0 { return }
  now = site.parse_without_fitting(text).tiers.of(tier)
  shrunk = text.replace(
    "tier {tier.name} slots={now.slots} spare={now.spare}",
    "tier {tier.name} slots={was.tiers.of(tier).slots - 1} spare=0",
  )

  expect_site_refused(shrunk, state, day, "the {tier.name} tier's slots can't shrink")
}

fn expect_plain_real_nights(seed: u64, largest_volume: Int, grows: Bool = false) {
  var rng = random.new(seed)
  var text = any_site(edit rng, largest_volume)
  first = site.parse(text)
  var parsed = first, state = State.starting(first), real = PlainNights(first)
  var day = first.traffic.start, made = Progress { exchanges: 0, copies: 0 }
  for _ in 0..30 {
    reads = plain.plain_reads(first.traffic, day, u64(rng.below(3)), first.extents())
      + List.filled_by(parsed.extents() - first.extents(), _ => rng.below(10.pow(rng.below(6))))
    today = measured_on(day, parsed, reads)
    night = real_night(parsed, state, today, Request {
      ..no_options,
      done: made.copies,
      after: real.last_day(),
    })

    found = PlainDay { copies: night.copies.bytes().utf8_lossy(), by_volume: night.by_volume }
    expect found == real.run(parsed, day, reads) and night.last_night == made
    state = read_back(night.state)
    copies = rng.below(night.plan.copies + 1)
    made = Progress { exchanges: real.make_copies(parsed, copies), copies }
    day = days_after(day, [1, 1, 2, 7, 29, 61][rng.below(6)])
    is_older_version = rng.below(3) == 0
    if rng.below(4) == 0 {
      text = changed_site(edit rng, parsed, real, grows, is_older_version)
    }

    if is_older_version {
      state.shape.starting_tiers = []
    } else {
      expect_contradictions_refused(edit rng, parsed, text, state, day)
    }

    parsed = site.parse_without_fitting(text)
  }
}

test "real nights give the plain answers when cut short, skipped or on a changed site" (seed: u64) {
  set_time_limit(120s)
  expect_plain_real_nights(seed, 40)
}

test "both hold for real nights with thousands of extents" {
  set_time_limit(120s)
  seed = u64(each(0..3))
  expect_real_nights_like_replay(seed, 4000)
  expect_plain_real_nights(seed, 4000)
}

test "real nights give the plain answers as a site gains volumes" (seed: u64) {
  set_time_limit(120s)
  expect_plain_real_nights(seed, 40, grows: true)
}

// There are 300 extents before `wide`. The last block is faint or busy, and may be just full.
test "a volume that shares a block or needs more starts with no reads, and the others keep theirs" {
  set_time_limit(120s)
  text = contested.replace("slots=400", "slots=9000") + "\nvolume wide extents={each(3790, 3796)}"
  grown = site.parse("{text}\nvolume new extents={each(6, 2100)}")
  most_reads = each(15, 9000)
  var parsed = site.parse(text), state = State.starting(parsed), real = PlainNights(parsed)
  var rng = random.new(1)
  for i, day in ["01-01", "01-31", "02-26", "02-27", "03-02", "03-29"].map(
    it => date("2027-{it}")
  ) {
    if i == 3 { parsed = grown }
    reads = List.filled_by(parsed.extents(), _ => rng.between(0, most_reads))
    today = measured_on(day, parsed, reads)
    night = real_night(parsed, state, today, Request { ..no_options, after: real.last_day() })
    found = PlainDay { copies: night.copies.bytes().utf8_lossy(), by_volume: night.by_volume }
    expect found == real.run(parsed, day, reads)
    state = read_back(night.state)
    _ = real.make_copies(parsed, night.plan.copies)
  }
}
