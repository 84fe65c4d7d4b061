// Which slot of its tier holds each extent. A saved plan and a real night's state name slots, so
// only a replay without --plan does without this.
import ./blocks { Span, block_size }
import ./layout { Layout }
import ./places { Place }
import ./refusal
import ./site { Run, Site, places_in }
import ./tiers { Extent, Tier }
import ./whereabouts { Whereabouts }

// One tier's empty slots: those in `vacated`, and all from `untouched` on. So a huge tier that is
// mostly empty takes no memory.
type EmptySlots { capacity: u32, untouched: u32 = 0, vacated: List<u32> = [] }
  claim @untouched <= @capacity
  claim every slot in @vacated { slot < @untouched }
  claim @vacated.all_distinct(slot => slot)
  claim every method { @capacity == old @capacity }

spec fn EmptySlots.is_taken(self, slot: Int) -> Bool {
  0 <= slot < @untouched and every empty in @vacated { empty != slot }
}

// The slot that was left last is the first to be used again.
inline fn EmptySlots.occupy(edit self) -> u32 {
  require not @vacated.is_empty() or @untouched < @capacity
  claim not (old self).is_taken(result) and @is_taken(result)
  claim every slot: Int {
    if (old self).is_taken(slot) { @is_taken(slot) }
  }

  if @vacated.pop() is some(slot) { return slot }
  @untouched += 1
  @untouched - 1
}

inline fn EmptySlots.vacate(edit self, slot: u32) {
  proved require @is_taken(slot)
  claim every other: Int {
    if other != slot and (old self).is_taken(other) { @is_taken(other) }
  }

  @vacated.push(slot)
}

// Returns the first of some slots that have never been used.
fn EmptySlots.occupy_many(edit self, count: Size) -> u32 {
  require @untouched + count <= @capacity
  claim every slot in Int(result)..result + count {
    not (old self).is_taken(slot) and @is_taken(slot)
  }

  claim every slot: Int {
    if (old self).is_taken(slot) { @is_taken(slot) }
  }

  @untouched += u32(count)
  @untouched - u32(count)
}

// Fails unless each slot that the tier has used is either one extent's or vacated.
fn EmptySlots.resume(tier: Tier, saved: Whereabouts, layout: Layout) -> EmptySlots {
  proved require saved.slots.size == layout.size
  claim if succeeds { result.capacity == layout.slots[Int(tier)] }
  claim if succeeds {
    every i, place in layout.places {
      if place.tier == tier {
        result.is_taken(saved.slots[i]) and is_first_in_slot(i, layout.places, saved.slots)
      }
    }
  }

  (capacity, vacated) = (layout.slots[Int(tier)], saved.vacated[Int(tier)])
  untouched = layout.held[Int(tier)] + vacated.size
  if untouched > capacity { fail refusal.damaged }
  var is_seen = List.filled(untouched, false)
  for i, slot in vacated {
    invariant every earlier in vacated[..i] { is_seen.get(earlier) == true }

    see_once(edit is_seen, slot)
  }

  for extent, slot in saved.slots {
    invariant every empty in vacated { is_seen.get(empty) == true }
    invariant every i in 0..extent {
      if layout.places[i].tier == tier {
        is_seen.get(saved.slots[i]) == true
          and not vacated.has(saved.slots[i])
          and is_first_in_slot(i, layout.places, saved.slots)
      }
    }

    if layout.tier(extent) == tier { see_once(edit is_seen, slot) }
  }

  EmptySlots { capacity, untouched: u32(untouched), vacated }
}

spec fn is_first_in_slot(extent: Int, places: [Place], slots: [u32]) -> Bool {
  require 0 <= extent < places.size, slots.size == places.size

  every i in 0..extent {
    places[i].tier != places[extent].tier or slots[i] != slots[extent]
  }
}

inline fn see_once(edit is_seen: [Bool], slot: u32) {
  if is_seen.get(slot) != false { fail refusal.damaged }
  is_seen[slot] = true
}

// Extents that start in slots that follow one another.
data Start { extents: Span, first_slot: u32 }

pub type Slots {
  empty: [EmptySlots; 3],
  starts: List<Start> = [],
  by_block: List<List<u32>>,  // empty until one of the block's extents moves
  pub readonly places: ProofOnly<List<Place>> = proof_only([]),
  pub readonly slots: ProofOnly<List<Int>> = proof_only([]),  // for each extent
}
  // No two extents share a slot.
  claim @slots.size == @places.size
  claim every i, a in @places {
    every j, b in @places {
      if i != j and a.tier == b.tier { @slots[i] != @slots[j] }
    }
  }

  // No extent's slot is counted as empty, and so each is one that its tier has.
  claim every i, place in @places { @empty[Int(place.tier)].is_taken(@slots[i]) }

  // An extent's slot is in its block's list, or else it's the one that it started in.
  claim every block, listed in @by_block { are_listed(listed, block, @slots) }
  claim every start in @starts {
    every extent in start.extents.start..start.extents.end {
      is_listed(@by_block, extent)
        or @slots.get(extent) == start.first_slot + extent - start.extents.start
    }
  }

  claim every i, start in @starts { start.extents.start == end_of(@starts[..i]) }

  // The starts cover every extent, unless every block is listed.
  claim end_of(@starts) == @slots.size or every listed in @by_block { not listed.is_empty() }

  claim every method {
    every tier: Tier { @capacity(tier) == (old self).capacity(tier) }
  }

pub spec fn Slots.capacity(self, tier: Tier) -> Int { @empty[Int(tier)].capacity }
spec fn end_of(starts: [Start]) -> Int { starts.last()?.extents.end else 0 }

spec fn is_listed(by_block: [List<u32>], extent: Int) -> Bool {
  by_block.get(extent / block_size) is some(listed) and not listed.is_empty()
}

spec fn are_listed(listed: [u32], block: Int, slots: [Int]) -> Bool {
  listed.size <= block_size
    and every i, slot in listed { slots.get(block * block_size + i) == Int(slot) }
}

pub fn Slots.new(site: Site) -> Slots {
  claim every tier: Tier { result.capacity(tier) == site.tiers.of(tier).slots }
  claim result.places == places_in(site.runs())

  var slots = Slots {
    empty: [
      EmptySlots { capacity: site.tiers.fast.slots },
      EmptySlots { capacity: site.tiers.middling.slots },
      EmptySlots { capacity: site.tiers.slow.slots },
    ],
    by_block: List.filled(site.extents().ceil_div(block_size), []),
  }

  runs = site.runs()
  for i, run in runs {
    invariant slots.places == places_in(runs[..i]) and end_of(slots.starts) == slots.places.size

    slots.add(run)
  }

  slots
}

// Goes on from an earlier run. Every block is listed, so it needs no starts.
pub fn Slots.resume(saved: Whereabouts, layout: Layout) -> Slots {
  claim if succeeds {
    result.places == layout.places and saved.has_slots(result.slots)
  }

  claim if succeeds {
    every tier: Tier { result.capacity(tier) == layout.slots[Int(tier)] }
  }

  if saved.slots.size != layout.size { fail refusal.damaged }
  Slots {
    empty: [
      EmptySlots.resume(:fast, saved, layout),
      EmptySlots.resume(:middling, saved, layout),
      EmptySlots.resume(:slow, saved, layout),
    ],
    by_block: List.filled_by(layout.size.ceil_div(block_size), block => {
      copy saved.slots.chunk_up_to(block, block_size)
    }),
    places: layout.places,
    slots: proof_only(saved.slots.map(slot => Int(slot))),
  }
}

pub fn Slots.whereabouts(take self, layout: Layout) -> Whereabouts {
  proved require @places == layout.places
  claim result.has_tiers_of(layout.places) and result.has_slots(old @slots)

  for block in 0..@by_block.size {
    if @by_block[block].is_empty() { @list(block) }
  }

  Whereabouts {
    tiers: List.filled_by(layout.size, extent => layout.tier(extent)),
    slots: List.filled_by(
      layout.size,
      extent => @by_block[extent / block_size][extent % block_size],
    ),
    vacated: [@empty[0].vacated, @empty[1].vacated, @empty[2].vacated],
  }
}

fn Slots.add(edit self, run: Run) {
  proved require run.extents.start == @places.size and end_of(@starts) == @places.size
  claim end_of(@starts) == @places.size
  claim @places == old @places + places.alike(run.extents.size(), run.place())

  count = run.extents.size()
  first_slot = @empty[Int(run.tier)].occupy_many(count)
  @starts.push(Start { extents: run.extents, first_slot })
  @places = proof_only(@places + places.alike(count, run.place()))
  @slots = proof_only(@slots + range_list(first_slot, first_slot + count))
}

pub inline fn Slots.prefetch(self, extent: Extent) {
  @by_block[extent / block_size].prefetch(extent % block_size)
}

// Copies an extent to an empty slot, and only then frees the one that it was in. Returns both.
pub inline fn Slots.move(edit self, extent: Extent, from: Tier, to: Tier) -> (u32, u32) {
  proved require @places.get(extent) == Place { tier: from, is_pinned: false }
  claim result.0 == (old @slots)[extent] and result.0 < @capacity(from) and result.1 < @capacity(to)
  claim @slots == (old @slots).with_item_at(extent, result.1)
  claim @places == (old @places).with_item_at(extent, Place { tier: to, is_pinned: false })

  // The copy overwrites no extent, not even its own.
  claim every other, place in old @places { place.tier != to or (old @slots)[other] != result.1 }

  block = extent / block_size
  if @by_block[block].is_empty() { @list(block) }
  to_slot = @empty[Int(to)].occupy()
  from_slot = replace(edit @by_block[block][extent % block_size], to_slot)
  @empty[Int(from)].vacate(from_slot)
  @places = proof_only(@places.with_item_at(extent, Place { tier: to, is_pinned: false }))
  @slots = proof_only(@slots.with_item_at(extent, to_slot))
  (from_slot, to_slot)
}

// Lists the slots that a block's extents start in.
fn Slots.list(edit self, block: Size) {
  require @by_block[block].is_empty()
  claim @places == old @places and @slots == old @slots

  first = block * block_size
  var listed = List<u32>()
  listed.reserve_exact(block_size)
  for i in @starts.partition_point(start => start.extents.end <= first)..@starts.size {
    invariant first + listed.size == end_of(@starts[..i]).clamp(first, first + block_size)

    Start { extents, first_slot } = @starts[i]
    if extents.start >= first + block_size { break }
    for extent in max(extents.start, first)..min(extents.end, first + block_size) {
      invariant are_listed(listed, block, @slots) and first + listed.size == extent

      listed.push(u32(first_slot + (extent - extents.start)))
    }
  }

  @by_block[block] = listed
}
