import random
import ./blocks { block_size }
import ./busy { Busy }
import ./faint { Faint }
import ./helpers { date, days_after }
import ./memories { Memories }
import ./plain { PlainHistory }
import ./survey { BlockScores }
import ./tiers { Score }

fn scores_of(memories: Memories, outlook: Outlook) -> [Score; block_size] {
  var scores = BlockScores {}
  memories.score(outlook, edit scores)
  scores.wide
}

// Watches one extent from `first` until the night before `tomorrow`, and scores the days ahead.
fn score_after(
  first: Str,
  tomorrow: Str,
  days: Horizon,
  reads_on: fn(Date) -> Reads,
  month_end: MonthEndDays = 3,
) -> Score {
  var history = History(month_end), block = Box.of(Busy {})
  dates = date(first).through(date(tomorrow))
  for day in dates[..dates.size - 1] {
    block.observe(history.pass(day), [reads_on(day); block_size])
  }

  scores_of(:busy(block), history.outlook(date(tomorrow), days))[0]
}

// 10 reads a day, and 1,000 more on the last three days of the given months.
fn closing_books(day: Date, months: [Int]) -> Reads {
  if calendar.is_month_end(day, 3) and months.has(day.month) { 1010 } else { 10 }
}

fn week_from(tomorrow: Str, months: [Int]) -> Score {
  score_after("2027-01-01", tomorrow, 7, day => closing_books(day, months))
}

test "steady traffic is predicted from its first day, and month's end adds nothing to it" {
  tomorrow = each("2027-01-02", "2027-01-30", "2027-02-01", "2027-03-28")
  expect week_from(tomorrow, []) == 70
}

test "steady traffic isn't taken for a peak when the replay starts at month's end" {
  tomorrow = each("2027-02-26", "2027-03-29")
  expect score_after("2027-01-29", tomorrow, 7, _ => 100) == 700
}

test "a real peak is still remembered when the replay starts with it" {
  expect score_after("2027-01-29", "2027-02-25", 7, day => closing_books(day, [1, 2])) == 70 + 1500
}

test "a peak is half believed after one month's end, and believed after two" {
  expect week_from("2027-01-28", [1, 2]) == 70
  expect week_from("2027-02-25", [1, 2]) == 70 + 1500
  expect week_from("2027-03-28", [1, 2]) == 70 + 3000
}

test "a peak counts only for its days that are within the horizon" {
  expect week_from("2027-03-01", [1, 2]) == 70
  expect week_from("2027-03-22", [1, 2]) == 70
  expect week_from("2027-03-23", [1, 2]) == 70 + 1000
  expect week_from("2027-03-31", [1, 2, 3]) == 70 + 1000
}

test "a peak that misses two month ends is forgotten" {
  expect week_from("2027-04-27", [1, 2]) == 70 + 1500
  expect week_from("2027-05-28", [1, 2]) == 70
}

test "a new peak is followed from its second day" {
  expect week_from("2027-01-30", [1]) == 70 + 2000
}

test "a peak on the last day alone is still due after two quiet days" {
  expect score_after("2027-01-01", "2027-03-31", 1, day => {
    if calendar.is_month_end(day, 1) { 900 } else { 0 }
  }) == 900
}

test "a burst in mid-month fades, and isn't expected at month's end" {
  expect score_after("2027-01-01", "2027-01-11", 1, day => if day.day == 10 { 800 } else { 0 })
    == 100
  expect score_after("2027-01-01", "2027-03-29", 7, day => {
    if day == date("2027-01-10") { 800 } else { 0 }
  }) == 0
}

test "with no month's end, a peak is only averaged in" {
  expect score_after("2027-01-01", "2027-03-28", 7, day => closing_books(day, [1, 2]), 0) < 150
}

// The same extent, seen only on these days of 2027, with a peak at each month's end.
fn week_after_seeing(days: Str, tomorrow: Str) -> Score {
  var history = History(3), block = Box.of(Busy {})
  for day in days.words().map(day => date("2027-{day}")) {
    if history.skip_to(day) is some(lesson) { block.observe(lesson, [0; block_size]) }
    block.observe(history.pass(day), [closing_books(day, [day.month]); block_size])
  }

  scores_of(:busy(block), history.outlook(date("2027-{tomorrow}"), 7))[0]
}

test "skipped days teach nothing" { expect week_after_seeing("01-01 01-20", "01-21") == 70 }

test "a month's end that's partly skipped is remembered from the days seen, even without its last" {
  seen = each("01-29 01-30", "01-29 01-31", "01-30 01-31")
  expect week_after_seeing("01-28 {seen} 02-24", "02-25") == 70 + 2000 / 2
}

test "a month's end that's wholly skipped leaves the peaks alone" {
  expect week_after_seeing("01-28 01-29 01-30 01-31 05-27", "05-28") == 70 + 3000 / 2
}

test "two month ends are kept apart, even with no day seen between them" {
  expect week_after_seeing("01-28 01-29 01-30 02-26 03-29 04-26", "04-27") == 70 + 1000
}

test "steady reads are taken out of both peaks that came before any ordinary day" {
  expect week_after_seeing("01-29 01-30 02-26 03-27", "03-28") == 70 + (2000 + 1000) / 2
}

test "the most reads that are allowed don't overflow a score" {
  is_only_at_month_end = each(false, true)
  tomorrow = each("2027-01-27", "2027-02-01", "2027-03-25", "2027-03-26", "2027-03-31")
  score = score_after("2027-01-01", tomorrow, 21, day => {
    if is_only_at_month_end and not calendar.is_month_end(day, 7) { 0 } else { max_daily_reads }
  }, 7)

  expect if is_only_at_month_end {
    score <= 7 * max_daily_reads
  } else {
    score == 21 * max_daily_reads
  }
}

test "each extent has its own memory" {
  var history = History(3), block = Box.of(Busy {}), reads = [Reads(0); block_size]
  for i in 0..block_size { reads[i] = Reads(i) }
  block.observe(history.pass(date("2027-01-01")), reads)
  expect scores_of(:busy(block), history.outlook(date("2027-01-02"), 2))[..]
    == reads.map(n => 2 * n)
}

// Some extents always get the most, some get it only at month's end, and the rest vary.
fn any_reads(edit rng: random.Rng, most: Int, is_month_end: Bool) -> List<Int> {
  List.filled_by(block_size, i => match i % 8 {
    0 => most
    1 => if is_month_end { most } else { 0 }
    2 => if is_month_end { rng.below(most + 1) } else { rng.below(2) }
    else => rng.below(most + 1)
  })
}

test "both widths predict exactly what the plain version does" {
  set_time_limit(120s)
  month_end: MonthEndDays = each(1, 3, 5, 6, 7)
  var rng = random.new(month_end), history = History(month_end)
  var narrow = Box.of(Faint {}), plain_narrow = PlainHistory(block_size, month_end)
  var wide = Box.of(Busy {}), plain_wide = PlainHistory(block_size, month_end)
  for day in date("2027-01-20").through(date("2027-03-31")) {
    for days in [1, rng.between(2, 21)] {
      outlook = history.outlook(day, days)
      found = narrow.predict(outlook, parts => List.filled_by(block_size, i => Int(parts(i))))
        + wide.predict(outlook, parts => List.filled_by(block_size, i => Int(parts(i))))
      expect found == plain_narrow.predictions(day, days) + plain_wide.predictions(day, days)
    }

    lesson = history.pass(day)
    few = any_reads(edit rng, max_faint_reads, calendar.is_month_end(day, month_end))
    many = any_reads(edit rng, max_daily_reads, calendar.is_month_end(day, month_end))
    var reads = [Reads(0); block_size]
    for i, n in many { reads[i] = Reads(n) }
    narrow.observe(lesson, few.map(n => FaintReads(n)))
    wide.observe(lesson, reads)
    plain_narrow.observe(day, few)
    plain_wide.observe(day, many)
  }
}

// This doesn't depend on how the rest is predicted, so the plain version can't share a mistake with
// it. Until an ordinary day has been seen, nothing tells steady reads from a peak.
test "whatever the start, steady reads add just themselves to any prediction" (
  seed: u64,
  month_end: MonthEndDays,
  skips_days: Bool,
) {
  set_time_limit(120s)
  var rng = random.new(seed), history = History(month_end), has_seen_ordinary_day = false
  var narrow = Box.of(Faint {}), wide = Box.of(Busy {})
  first = days_after(date("2028-01-22"), rng.below(42))
  last = days_after(first, 70)
  (few, many) = (rng.between(1, 7), rng.between(1, max_daily_reads / 2))
  for day in first.through(last) {
    odds = if calendar.is_month_end(day, month_end) { 2 } else { 15 }
    if skips_days and rng.below(odds) > 0 { continue }
    if history.skip_to(day) is some(lesson) {
      narrow.observe(lesson, [FaintReads(0); block_size])
      wide.observe(lesson, [0; block_size])
    }

    outlook = history.outlook(day, rng.between(1, 21))
    if has_seen_ordinary_day {
      expect narrow.predict(outlook, parts => Int(parts(1)) - Int(parts(0)))
        == few * outlook.days * parts_per_read
      expect wide.predict(outlook, parts => Int(parts(1)) - Int(parts(0)))
        == many * outlook.days * parts_per_read
    }

    // Extent 1 gets whatever extent 0 does, and the steady reads too.
    var narrow_reads = [FaintReads(0); block_size], wide_reads = [Reads(0); block_size]
    narrow_reads[0] = FaintReads(rng.below(max_faint_reads - few + 1))
    narrow_reads[1] = FaintReads(narrow_reads[0] + few)
    wide_reads[0] = Reads(rng.below(max_daily_reads - many + 1))
    wide_reads[1] = Reads(wide_reads[0] + many)
    lesson = history.pass(day)
    narrow.observe(lesson, narrow_reads)
    wide.observe(lesson, wide_reads)
    if not calendar.is_month_end(day, month_end) { has_seen_ordinary_day = true }
  }
}
