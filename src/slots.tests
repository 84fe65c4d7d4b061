import random
import ./helpers

const crowded = """
  start 2027-01-01
  budget 0
  tier fast slots=12 read_us=1 copy_us=0
  tier middling slots=2100 read_us=2 copy_us=0
  tier slow slots=4000000000 read_us=3 copy_us=0
  volume a extents=2040 tier=middling
    pin slow extents=5-9
  volume b extents=2100
    pin fast extents=4-13
  """

test "a slot that an extent leaves is the next to be used" {
  var slots = Slots(site.parse(crowded))
  expect slots.move(2054, :slow, :fast) == (9, 10)
  expect slots.move(10, :middling, :slow) == (5, 9)
  expect slots.move(4139, :slow, :middling) == (2094, 5)
  expect slots.move(2054, :fast, :slow) == (10, 2094)
}

test "no copy overwrites an extent, or reads one from the wrong slot" (seed: u64) {
  parsed = site.parse(crowded)
  var rng = random.new(seed), layout = parsed.starting_layout(), slots = Slots(parsed)
  var holders = Map<(Tier, u32), Int>(), filled = [u32(0); 3]
  for extent in 0..layout.size {
    tier = layout.tier(extent)
    holders[(tier, filled[Int(tier)])] = extent
    filled[Int(tier)] += 1
  }

  for _ in 0..2000 {
    extent = Extent(rng.below(layout.size))
    (from, to) = (layout.tier(extent), Tier.all[rng.below(3)])
    if layout.is_pinned(extent) or layout.room(to) == 0 { continue }
    helpers.make_move(edit layout, extent, from, to)
    (from_slot, to_slot) = slots.move(extent, from, to)
    expect to_slot < parsed.tiers.of(to).slots and not holders.has((to, to_slot))
    expect holders.swap_remove((from, from_slot)) == Int(extent)
    holders[(to, to_slot)] = extent
  }
}
