// Which slot of its tier holds each extent. Only a saved plan names slots, so only it needs this.
import ./blocks { block_size }
import ./site { Run, Site }
import ./tiers { Extent, Tier }

// One tier's empty slots: those in `vacated`, and all from `untouched` on. So a huge tier that is
// mostly empty takes no memory.
type EmptySlots { capacity: u32, untouched: u32 = 0, vacated: List<u32> = [] }
  claim @untouched <= @capacity
  claim every slot in @vacated { slot < @untouched }

// The slot that was left last is the first to be used again.
inline fn EmptySlots.occupy(edit self) -> u32 {
  require not @vacated.is_empty() or @untouched < @capacity
  claim result < @capacity and @capacity == old @capacity

  if @vacated.pop() is some(slot) { return slot }
  @untouched += 1
  @untouched - 1
}

inline fn EmptySlots.vacate(edit self, slot: u32) {
  require slot < @untouched

  @vacated.push(slot)
}

// Returns the first of some slots that have never been used.
fn EmptySlots.occupy_many(edit self, count: Size) -> u32 {
  require @untouched + count <= @capacity

  @untouched += u32(count)
  @untouched - u32(count)
}

data Start { run: Run, first_slot: u32 }

pub type Slots {
  empty: [EmptySlots; 3],
  starts: List<Start>,
  by_block: List<List<u32>>,  // empty until one of the block's extents moves
}
  claim every method {
    every tier: Tier { @capacity(tier) == (old self).capacity(tier) }
  }

spec fn Slots.capacity(self, tier: Tier) -> Int { @empty[Int(tier)].capacity }

pub fn Slots.new(site: Site) -> Slots {
  claim every tier: Tier { result.capacity(tier) == site.tiers.of(tier).slots }

  var empty = [
    EmptySlots { capacity: site.tiers.fast.slots },
    EmptySlots { capacity: site.tiers.middling.slots },
    EmptySlots { capacity: site.tiers.slow.slots },
  ]

  starts = site.runs().map(run => {
    Start { run, first_slot: empty[Int(run.tier)].occupy_many(run.extents.size()) }
  })

  Slots { empty, starts, by_block: List.filled(site.extents().ceil_div(block_size), []) }
}

pub inline fn Slots.prefetch(self, extent: Extent) {
  @by_block[extent / block_size].prefetch(extent % block_size)
}

// Copies an extent to an empty slot, and only then frees the one that it was in. Returns both.
pub inline fn Slots.move(edit self, extent: Extent, from: Tier, to: Tier) -> (u32, u32) {
  claim result.0 < @capacity(from) and result.1 < @capacity(to)

  block = extent / block_size
  if @by_block[block].is_empty() { @by_block[block] = @starting_slots(block) }
  to_slot = @empty[Int(to)].occupy()
  from_slot = replace(edit @by_block[block][extent % block_size], to_slot)
  @empty[Int(from)].vacate(from_slot)
  (from_slot, to_slot)
}

fn Slots.starting_slots(self, block: Int) -> List<u32> {
  first = block * block_size
  var slots = List<u32>()
  slots.reserve_exact(block_size)
  for start in @starts[@starts.partition_point(start => start.run.extents.end <= first)..] {
    extents = start.run.extents
    if extents.start >= first + block_size { break }
    for extent in max(extents.start, first)..min(extents.end, first + block_size) {
      slots.push(u32(start.first_slot + (extent - extents.start)))
    }
  }

  slots
}
