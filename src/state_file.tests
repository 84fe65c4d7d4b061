import ./helpers { measured_from, no_options }
import ./replay
import ./site

const two_blocks = """
  start 2027-01-29
  budget 9
  tier fast slots=3 read_us=1 copy_us=0
  tier middling slots=3 read_us=2 copy_us=0
  tier slow slots=3000 read_us=3 copy_us=0
  volume a extents=3000
  """

// Its latest state has a busy block and a faint one, a month's end under way, and a plan.
fn some_file() -> StateFile {
  parsed = site.parse(two_blocks)
  reads = measured_from("day 2027-01-29\na 0-9 50000000\na 2500-2999 15", parsed)
  first = State.starting(parsed)
  StateFile {
    latest: replay.real_night(parsed, first, reads, no_options).state,
    earlier: :kept(first),
  }
}

test "a state reads back as it was" { expect StateFile.decode(some_file().encode()) == some_file() }

test "a state is refused if a bit is flipped, or if it's cut short or added to" (position: u32) {
  saved = some_file().encode()
  at = each(Int(position) % saved.size, saved.size - 1 - Int(position) % 16)
  var flipped = copy saved
  flipped[at] ^= u8(1) << (position % 8)
  expect StateFile.decode(flipped) fails refusal.damaged
  expect StateFile.decode(saved[..at]) fails refusal.damaged
  expect StateFile.decode(saved + [0]) fails refusal.damaged
}
