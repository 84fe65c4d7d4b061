import random
import ./helpers { date, measured_from, mistake_in }

const three_volumes = """
  start 2027-01-01
  budget 0
  tier fast slots=0 read_us=1 copy_us=0
  tier middling slots=0 read_us=2 copy_us=0
  tier slow slots=9000 read_us=3 copy_us=0
  volume a extents=3
    reads 500
  volume day extents=2
  volume big extents=8000
  """

fn reads_in(text: [u8]) -> List<Int> {
  parsed = site.parse(three_volumes)
  measured = measured_from(text, parsed)
  var all = List<Int>(), reads = BlockReads()
  for start in 0..parsed.extents() by block_size {
    measured.fill(start, edit reads)
    reads.widen()
    all.append(reads.wide.map(count => Int(count)))
  }

  all
}

test "lines come in any order and add up, among comments and blank lines" {
  text = "# Two collectors\n\nday 2027-01-05 # Tuesday\nday 1 7\n  a\t0-1  20#more\n\na 1 3\na 2 0"
  expect measured_from(text, site.parse(three_volumes)).date == date("2027-01-05")
  expect reads_in(text)[..5] == [20, 23, 0, 0, 7] and reads_in(text).sum() == 50
}

fn complaint(text: [u8]) -> Text {
  mistake_in(() => { _ = reads_in(text) })
}

test "the day has to come first" {
  expect complaint("# nothing\n") == "there's no day line"
  expect complaint("\na 0 1\nday 2027-01-05") == "2: expected day DATE"
  expect complaint(each("day", "day 2027-01-05 noon")) == "1: expected day DATE"
  expect complaint("day 2027-02-30") == "1: day should be a date like 2027-01-31, not 2027-02-30"
  expect complaint([0xff]) == "1: this line isn't UTF-8"
}

const too_many = "an extent's reads can add up to at most 50000000"

test "a mistake is refused, with its line" {
  (lines, expected) = each([
    ("day 2027-01-06", "2: expected VOLUME A COUNT or VOLUME A-B COUNT"),
    ("a 0 1 2", "2: expected VOLUME A COUNT or VOLUME A-B COUNT"),
    ("b 0 1", "2: the site has no volume b"),
    ("a 3 1", "2: extents should be a range within 0-2, not 3"),
    ("a 2-1 0", "2: extents should be a range within 0-2, not 2-1"),
    ("a 0 1.5", "2: the count should be a whole number from 0 to 50000000, not 1.5"),
    ("a 0 -1", "2: the count should be a whole number from 0 to 50000000, not -1"),
    ("a 0 50000001", "2: the count should be a whole number from 0 to 50000000, not 50000001"),
    ("a 0 50000000\na 1 50000000\na 0-2 0", "none"),
    ("a 0 50000000\n\na 0-2 1", "4: {too_many}"),
    ("big 3000 50000000\nbig 0-7999 1", "3: {too_many}"),
    ("big 0-7999 50000000\nbig 3000 1", "3: {too_many}"),
  ])

  expect complaint("day 2027-01-05\n{lines}") == expected
}

test "ranges of any length add up as they would one extent at a time" (seed: u64) {
  var rng = random.new(seed), text = "day 2027-01-05\n", expected = List.filled(4 * block_size, 0)
  most = [6, 1000, max_daily_reads / 2][rng.below(3)]
  for line in 2..12 {
    first = rng.below(8000)
    last = if rng.below(3) == 0 { first } else { rng.between(first, 7999) }
    count = rng.below(most)
    text.add("big {first}-{last} {count}\n")
    for extent in first..=last { expected[5 + extent] += count }
    if expected.any(reads => reads > max_daily_reads) {
      expect complaint(text) == "{line}: {too_many}"
      return
    }
  }

  expect reads_in(text) == expected
}
