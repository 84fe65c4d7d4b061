import ./helpers { date, mistake_in, places_of }

// The lines that a test adds start at line 6.
const head = """
  start 2027-01-01
  budget 10
  tier fast slots=3 read_us=100 copy_us=5
  tier middling slots=4 read_us=900 copy_us=6 spare=2
  tier slow slots=20 read_us=8000 copy_us=7

  """

const whole = head + """
  horizon 5  # a comment
  month_end 2

  volume a extents=2 tier=middling
  volume b extents=6
    reads 0.5 extents=1-3 on=weekdays drift=2 from=2027-02-01 until=2027-02-09
    pin slow extents=4
    pin fast extents=1-2
  """

test "every part of a site file is read" {
  site = parse(whole)
  expect (site.budget, site.horizon, site.traffic.month_end) == (10, 5, 2)
  expect site.tiers.fast == Disks { slots: 3, read_us: 100, copy_us: 5, spare: 1 }
  expect site.tiers.middling.spare == 2 and site.traffic.start == date("2027-01-01")
  expect site.traffic.workloads == [
    Workload {
      volume: Span { start: 2, end: 8 },
      extents: Span { start: 1, end: 4 },
      mean_reads: 0.5,
      on: :weekdays,
      drift: 2,
      from: date("2027-02-01"),
      until: date("2027-02-09"),
    },
  ]
}

test "pinned extents start on their own tier" {
  places = places_of(parse(whole).starting_layout())
  expect places.map(place => place.tier.name + if place.is_pinned { "!" } else { "" }).join(" ")
    == "middling middling slow fast! fast! slow slow! slow"
}

fn complaint(text: Str) -> Text {
  mistake_in(() => { _ = parse(text) })
}

test "a mistake is refused, with its line" {
  (lines, expected) = each([
    ("volume", "6: volume needs a value"),
    ("volume extents=3", "6: volume needs a value before extents=3"),
    ("volume a 3", "6: expected NAME=VALUE, but found 3"),
    ("volume a", "6: volume needs extents="),
    ("volume a extents=1 extents=2", "6: extents is given twice"),
    ("volume a extents=1 teir=fast", "6: volume has no option teir"),
    ("volume a extents=1 tier=ssd", "6: tier should be fast, middling or slow, not ssd"),
    ("volume a extents=0", "6: extents should be a whole number from 1 to 4294967295, not 0"),
    (
      "volume a extents=4294967295\nvolume b extents=1",
      "7: a site can have at most 4294967295 extents",
    ),
    ("volume a extents=1\nvolume a extents=1", "7: volume a is given twice"),
    ("budget 3", "6: budget is given twice"),
    ("horizon 22", "6: horizon should be a whole number from 1 to 21, not 22"),
    ("disk a", "6: a line can't start with disk"),
    ("reads 4", "6: reads has to follow a volume"),
    ("pin fast", "6: pin has to follow a volume"),
    ("", "there's no volume line"),
    ("volume a extents=21", "21 extents start on the slow tier, which has 20 slots"),
  ])

  expect complaint(head + lines) == expected
}

test "a mistake in a volume's reads or pins is refused" {
  (lines, expected) = each([
    ("reads -1", "7: reads should be a number that isn't negative, not -1"),
    ("reads nan", "7: reads should be a number that isn't negative, not nan"),
    ("reads 1e300", "7: a volume's reads can add up to at most 10000000"),
    ("reads 10000000\nreads 0.1", "8: a volume's reads can add up to at most 10000000"),
    ("reads 1 on=mondays", "7: on should be every_day, weekdays or month_end, not mondays"),
    ("reads 1 from=2027-02-30", "7: from should be a date like 2027-01-31, not 2027-02-30"),
    ("reads 1 from=2027-02-02 until=2027-02-01", "7: until is before from"),
    ("reads 1 extents=3-2", "7: extents should be a range within 0-4, not 3-2"),
    ("pin fast extents=4-5", "7: extents should be a range within 0-4, not 4-5"),
    ("pin fast extents=0-2\npin slow extents=2-3", "8: some of these extents are already pinned"),
    ("pin fast", "5 extents start on the fast tier, which has 3 slots"),
  ])

  expect complaint(head + "volume a extents=5\n" + lines) == expected
}

test "all three tiers are needed, in order of speed" {
  expect complaint(whole.replace("tier slow", "#")) == "there's no tier slow line"
  expect complaint(whole.replace("900", "100"))
    == "read_us has to rise from fast to middling to slow"
}

test "a damaged file is either refused, or has a layout" (position: u16, byte: u8) {
  var bytes = copy whole.bytes
  bytes[Int(position) % bytes.size] = byte
  site = parse(bytes.utf8_lossy()) catch _ { return }
  expect site.starting_layout().size == site.volumes.sum(volume => volume.extents.size())
}

test "a volume can have very many pins, in any order" {
  var text = head.replace("slots=20", "slots=60000") + "volume a extents=60000\n"
  for i in reverse 0..30_000 { text.add("pin slow extents={2 * i}\n") }
  for i, place in places_of(parse(text).starting_layout()) {
    expect place.is_pinned == (i % 2 == 0)
  }
}
