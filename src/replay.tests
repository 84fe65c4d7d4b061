import ./helpers { date }

// The fast tier fits either the shop or the ledger, and a night can trade only a fifth of it.
const contested = """
  start 2027-01-01
  budget 40
  tier fast slots=101 read_us=100 copy_us=1000
  tier middling slots=0 read_us=1000 copy_us=1000
  tier slow slots=400 read_us=8000 copy_us=1000
  volume shop extents=100
    reads 50
  volume ledger extents=100
    reads 20000 on=month_end
  volume archive extents=100
    reads 9000 extents=0-9
    pin slow
  """

fn days_of(text: Str, last: Str, remembers_peaks: Bool = true) -> List<Day> {
  parsed = site.parse(text)
  var days = List<Day>()
  run(parsed, Settings { seed: 1, budget: parsed.budget, remembers_peaks }, date(last), day => {
    days.push(day)
  })

  days
}

fn fast_percent(days: [Day], on: Str, volume: Int) -> Int {
  day = days.first_where(day => day.date == date(on)) else panic("that day was replayed")
  load = day.by_volume[volume].actual
  Int(100 * load.by_tier[0] / load.reads())
}

test "a month-end workload is on the fast tier before it returns, and makes way afterward" {
  days = days_of(contested, "2027-03-31")
  expect fast_percent(days, "2027-01-29", 1) == 0  // Nothing could have foreseen the first.
  expect fast_percent(days, "2027-02-26", 1) >= 99 and fast_percent(days, "2027-03-29", 1) >= 99
  expect fast_percent(days, "2027-02-15", 0) >= 99 and fast_percent(days, "2027-03-15", 0) >= 99
}

test "without the memory of peaks, it lingers after month's end, and isn't ready for the next" {
  remembering = days_of(contested, "2027-02-26")
  forgetting = days_of(contested, "2027-02-26", remembers_peaks: false)
  expect fast_percent(forgetting, "2027-02-15", 0) < fast_percent(remembering, "2027-02-15", 0)
  expect fast_percent(forgetting, "2027-02-26", 1) < fast_percent(remembering, "2027-02-26", 1)
}

test "a busy volume that's pinned to the slow tier stays there" {
  for day in days_of(contested, "2027-02-05") {
    expect day.by_volume[2].actual == day.by_volume[2].unmoved
    expect day.plan.steps.size <= 40
  }
}

test "the first night has nothing to go on" {
  [first, second] = days_of(contested, "2027-01-02") else panic("two days were replayed")
  expect first.plan.steps.is_empty() and first.by_volume[0].predicted.reads() == 0
  expect second.plan.steps.size == 40
  expect second.by_volume[0].predicted.reads()
    == first.by_volume[0].actual.reads() * history.parts_per_read
}

test "a tally counts each read once, where its extent is that day" {
  text = contested.replace("slots=400", "slots=80000") + "\nvolume big extents=70000\nreads 30"
  parsed = site.parse(text)
  var layout = parsed.starting_layout(), reads = List.filled(70_300, Reads(0))
  for day in days_of(text, "2027-01-03") {
    for step in day.plan.steps { layout.move(step.extent, step.to.tier) }
    parsed.traffic.fill(day.date, 1, edit reads)
    for i, volume in parsed.volumes {
      var expected = Load {}
      for extent in volume.extents.start..volume.extents.end {
        expected.by_tier[Int(layout.places[extent].tier)] += reads[extent]
      }

      expect day.by_volume[i].actual == expected
      expect day.by_volume[i].unmoved.by_tier == [0, 0, expected.reads()]
    }
  }
}
