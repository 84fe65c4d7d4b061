import random
import ./helpers { date, days_after, steps_of }
import ./plain { PlainDay, plain_days }
import ./sample_sites { any_site, contested }
import ./tally { Load }

fn days_of(text: Str, last: Str, remembers_peaks: Bool = true) -> List<Day> {
  parsed = site.parse(text)
  var days = List<Day>()
  run(parsed, Settings { seed: 1, budget: parsed.budget, remembers_peaks }, date(last), day => {
    days.push(day)
  })

  days
}

fn fast_percent(days: [Day], on: Str, volume: Int) -> Int {
  day = days.first_where(day => day.date == date(on)) else panic("that day was replayed")
  load = day.by_volume[volume].actual
  Int(100 * load.by_tier[0] / load.reads())
}

test "a month-end workload is on the fast tier before it returns, and makes way afterward" {
  days = days_of(contested, "2027-03-31")
  expect fast_percent(days, "2027-01-29", 1) == 0  // Nothing could have foreseen the first.
  expect fast_percent(days, "2027-02-26", 1) >= 99 and fast_percent(days, "2027-03-29", 1) >= 99
  expect fast_percent(days, "2027-02-15", 0) >= 99 and fast_percent(days, "2027-03-15", 0) >= 99
}

test "without the memory of peaks, it lingers after month's end, and isn't ready for the next" {
  remembering = days_of(contested, "2027-02-26")
  forgetting = days_of(contested, "2027-02-26", remembers_peaks: false)
  expect fast_percent(forgetting, "2027-02-15", 0) < fast_percent(remembering, "2027-02-15", 0)
  expect fast_percent(forgetting, "2027-02-26", 1) < fast_percent(remembering, "2027-02-26", 1)
}

test "a busy volume that's pinned to the slow tier stays there" {
  for day in days_of(contested, "2027-02-05") {
    expect day.by_volume[2].actual == day.by_volume[2].unmoved
    expect day.plan.copies <= 40
  }
}

test "the first night has nothing to go on" {
  [first, second] = days_of(contested, "2027-01-02") else panic("two days were replayed")
  expect first.plan.copies == 0 and first.by_volume[0].predicted.reads() == 0
  expect second.plan.copies == 40
  expect second.by_volume[0].predicted.reads()
    == first.by_volume[0].actual.reads() * history.parts_per_read
}

test "a tally counts each read once, where its extent is that day" {
  text = contested.replace("slots=400", "slots=80000") + "\nvolume big extents=70000\nreads 30"
  parsed = site.parse(text)
  var layout = parsed.starting_layout()
  for day in days_of(text, "2027-01-03") {
    for exchange in day.plan.exchanges {
      for move in steps_of(exchange) {
        helpers.make_move(edit layout, move.extent, move.from, move.to)
      }
    }

    reads = plain.plain_reads(parsed.traffic, day.date, 1, 70_300)
    for i, volume in parsed.volumes {
      var expected = Load {}
      for extent in volume.extents.start..volume.extents.end {
        expected.by_tier[Int(layout.tier(extent))] += reads[extent]
      }

      expect day.by_volume[i].actual == expected
      expect day.by_volume[i].unmoved.by_tier == [0, 0, expected.reads()]
    }
  }
}

fn expect_plain_answers(text: Str, days: Int, seed: u64 = 1, remembers_peaks: Bool = true) {
  parsed = site.parse(text)
  settings = Settings { seed, budget: parsed.budget, remembers_peaks, lists_copies: true }
  last = days_after(parsed.traffic.start, days - 1)
  var found = List<PlainDay>()
  run(parsed, settings, last, day => {
    found.push(PlainDay { copies: day.copies.bytes().utf8_lossy(), by_volume: day.by_volume })
  })

  expected = plain_days(parsed, settings, last)
  expect found.size == days
  for i, day in found { expect day == expected[i] }
}

test "a replay gives the plain version's answers" {
  expect_plain_answers(contested, 62, remembers_peaks: each(true, false))
}

test "so does a replay of any small site" (seed: u64, remembers_peaks: Bool) {
  set_time_limit(120s)
  var rng = random.new(seed)
  expect_plain_answers(any_site(edit rng, 40), 42, seed, remembers_peaks)
}

test "and of sites with thousands of extents" {
  set_time_limit(120s)
  seed = each(0..4)
  var rng = random.new(seed)
  expect_plain_answers(any_site(edit rng, 5000), 42, u64(seed))
}

test "a faint block keeps its history when a burst widens it, even during month's end" {
  set_time_limit(120s)
  text = contested.replace("slots=400", "slots=9000") + """

    volume wide extents=6000
      reads 2.9
      reads 800 extents=2000-2010 from=2027-02-27
    """

  expect_plain_answers(text.replace("2027-01-01", "2027-01-27"), 34)
}
