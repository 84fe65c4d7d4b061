import ./helpers { measured_from }
import ./replay

const two_blocks = """
  start 2027-01-29
  budget 9
  tier fast slots=3 read_us=1 copy_us=0
  tier middling slots=3 read_us=2 copy_us=0
  tier slow slots=3000 read_us=3 copy_us=0
  volume a extents=3000
  """

// It has a busy block and a faint one, a month's end under way, and a plan.
fn some_state() -> State {
  parsed = site.parse(two_blocks)
  reads = measured_from("day 2027-01-29\na 0-9 50000000\na 2500-2999 15", parsed)
  replay.real_night(parsed, State.starting(parsed), reads, none, 9).state
}

test "a state reads back as it was" { expect State.decode(some_state().encode()) == some_state() }

test "a state is refused if a bit is flipped, or if it's cut short or added to" (position: u32) {
  saved = some_state().encode()
  at = each(Int(position) % saved.size, saved.size - 1 - Int(position) % 16)
  var flipped = copy saved
  flipped[at] ^= u8(1) << (position % 8)
  expect State.decode(flipped) fails Damaged {}
  expect State.decode(saved[..at]) fails Damaged {}
  expect State.decode(saved + [0]) fails Damaged {}
}
