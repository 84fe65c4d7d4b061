import random
import ./helpers { places_of }
import ./slots { Slots }
import ./tiers { Extent }

const two_blocks = """
  start 2027-01-01
  budget 0
  tier fast slots=3 read_us=1 copy_us=0
  tier middling slots=4 read_us=2 copy_us=0
  tier slow slots=4000000000 read_us=3 copy_us=0
  volume a extents=2046
  volume b extents=4 tier=middling

  """

fn resumed(found: Whereabouts, parsed: Site) -> Slots { Slots.resume(found, found.layout(parsed)) }

fn starting(parsed: Site) -> Whereabouts { Slots(parsed).whereabouts(parsed.starting_layout()) }

test "copies that are taken back leave the slots as if they'd never been planned" (seed: u64) {
  parsed = site.parse(two_blocks)
  var rng = random.new(seed), layout = parsed.starting_layout(), slots = Slots(parsed)
  var moves = List<Move>(), used = List<(u32, u32)>(), earlier = starting(parsed)
  done = rng.below(31)
  while moves.size < 30 {
    extent = Extent(rng.between(2040, 2049))
    (from, to) = (layout.tier(extent), Tier.all[rng.below(3)])
    if from == to or layout.room(to) == 0 { continue }
    helpers.make_move(edit layout, extent, from, to)
    moves.push(Move { extent, from, to })
    used.push(slots.move(extent, from, to))
    if moves.size == done { earlier = slots.whereabouts(layout) }
  }

  var found = slots.whereabouts(layout)
  found.take_back(moves[done..])
  expect found.tiers == earlier.tiers and found.slots == earlier.slots
  slots = resumed(found, parsed)
  for i in done..30 {
    expect slots.move(moves[i].extent, moves[i].from, moves[i].to) == used[i]
  }
}

// Slow slots 5, 1, 6 and 3 were left in that order, and 7 and 8 have never been used.
fn scattered() -> Whereabouts {
  Whereabouts {
    tiers: [:slow, :fast, :slow, :slow],
    slots: [4, 1, 0, 2],
    vacated: [[0], [], [5, 1, 6, 3]],
  }
}

fn scattered_with(volumes: Str) -> Whereabouts {
  parsed = site.parse_without_fitting(two_blocks + volumes) catch _ { panic("the site is valid") }
  var found = scattered()
  found.add(parsed.runs()[2..], helpers.small_tiers([3, 0, 9], spare: 1))
  found
}

test "new extents take the lowest empty slots, and leave the others in their order" {
  found = scattered_with("volume c extents=1")
  expect found.slots == [4, 1, 0, 2, 1] and found.vacated == [[0], [], [5, 6, 3]]
  expect scattered_with("") == scattered()
}

test "new extents go in the file's order, pinned or not, and may take the spare slots" {
  found = scattered_with(
    "volume c extents=4\npin fast extents=1\nvolume d extents=4 tier=fast\npin slow extents=0-2"
  )
  expect found.tiers[4..] == [:slow, :fast, :slow, :slow, :slow, :slow, :slow, :fast]
  expect found.slots[4..] == [1, 0, 3, 5, 6, 7, 8, 2] and found.vacated == [[], [], []]
}

test "new volumes are refused unless they all fit" {
  expect scattered_with("volume c extents=4\nvolume d extents=3") fails refusal.of_site(
    "new volumes need 7 slots on the slow tier, which has 6 empty"
  )

  expect scattered_with("volume c extents=1\npin middling") fails refusal.of_site(
    "new volumes need 1 slot on the middling tier, which has 0 empty"
  )
}

test "a pin is accepted only where its extents are now" {
  var found = starting(site.parse(two_blocks))
  found.tiers[2048] = :fast
  places = places_of(found.layout(site.parse(two_blocks + "pin fast extents=2")))
  expect places.map(place => place.tier) == found.tiers
  expect places[2048].is_pinned and places.count(place => place.is_pinned) == 1
  misplaced = site.parse(two_blocks + "pin middling extents=0\npin middling extents=1-3")
  message = "b extent 2 is now on the fast tier, so it can't be pinned to middling"
  expect found.layout(misplaced) fails refusal.of_site(message, line: 9)
}

test "whereabouts that can't be true are refused" {
  parsed = site.parse(two_blocks)
  var found = starting(parsed)
  match each(0..7) {
    0 => found.slots[1] = 0
    1 => found.slots[2049] = 4
    2 => found.vacated[Int(Tier.slow)].push(7)
    3 => found.vacated[Int(Tier.middling)].push(4)
    4 => found.tiers[0] = :middling
    5 => found.tiers.truncate(5)
    else => found.slots.truncate(5)
  }

  expect resumed(found, parsed) fails refusal.damaged
}
