// Which slot of which tier holds each extent. Nothing outside this module can change that.
import ./tiers { Extent, Tier, Tiers }

pub data Place { tier: Tier, slot: u32, is_pinned: Bool }

// One tier's empty slots: those in `vacated`, and all from `untouched` on. So a huge tier that is
// mostly empty takes no memory.
type EmptySlots { capacity: u32, untouched: u32 = 0, vacated: List<u32> = [] }
  claim @untouched <= @capacity
  claim every slot in @vacated { slot < @untouched }
  claim every i in 0..@vacated.size {
    every j in 0..i { @vacated[i] != @vacated[j] }
  }

spec fn EmptySlots.is_taken(self, slot: u32) -> Bool {
  slot < @untouched and not @vacated.has(slot)
}

fn EmptySlots.count(self) -> Int { Int(@capacity) - Int(@untouched) + @vacated.size }

fn EmptySlots.occupy(edit self) -> u32 {
  require @count() > 0
  claim not (old self).is_taken(result) and @is_taken(result)
  claim every slot: u32 {
    if (old self).is_taken(slot) { @is_taken(slot) }
  }

  claim @capacity == old @capacity and @count() == (old self).count() - 1

  if @vacated.pop() is some(slot) { return slot }
  @untouched += 1
  @untouched - 1
}

fn EmptySlots.vacate(edit self, slot: u32) {
  proved require @is_taken(slot)
  claim every other: u32 {
    if other != slot and (old self).is_taken(other) { @is_taken(other) }
  }

  claim @capacity == old @capacity and @count() == (old self).count() + 1

  @vacated.push(slot)
}

pub type Layout { pub readonly places: List<Place>, empty: [EmptySlots; 3] }
  // No tier overflows.
  claim every tier: Tier { @held(tier) <= @slots(tier) }
  claim every place in @places { place.slot < @slots(place.tier) }

  // No two extents share a slot.
  claim every i, a in @places {
    every j, b in @places {
      if i != j and a.tier == b.tier { a.slot != b.slot }
    }
  }

  // The record of empty slots agrees with the places.
  claim every tier: Tier { @held(tier) + @empty[Int(tier)].count() == @slots(tier) }
  claim every place in @places { @empty[Int(place.tier)].is_taken(place.slot) }

  // A pinned extent keeps its place, no extent is lost, and no tier grows.
  claim every method {
    @places.size >= (old @places).size
      and every i, place in old @places {
        if place.is_pinned { @places[i] == place }
      }
      and every tier: Tier { @slots(tier) == (old self).slots(tier) }
  }

pub spec fn Layout.held(self, tier: Tier) -> Int { @places.count(place => place.tier == tier) }
pub spec fn Layout.slots(self, tier: Tier) -> Int { @empty[Int(tier)].capacity }

pub fn Layout.new(tiers: Tiers) -> Layout {
  claim result.places.is_empty()
  claim every tier: Tier { result.slots(tier) == tiers.of(tier).slots }

  Layout {
    places: [],
    empty: [
      EmptySlots { capacity: tiers.fast.slots },
      EmptySlots { capacity: tiers.middling.slots },
      EmptySlots { capacity: tiers.slow.slots },
    ],
  }
}

// Returns how many of a tier's slots are empty.
pub fn Layout.room(self, tier: Tier) -> Int {
  claim result == @slots(tier) - @held(tier)

  @empty[Int(tier)].count()
}

// Adds an extent, which gets the next number.
pub fn Layout.add(edit self, tier: Tier, is_pinned: Bool) {
  require @room(tier) > 0
  claim @places.size == (old @places).size + 1 and @places[..@places.size - 1] == old @places
  claim @places.last() is some(added) and added.tier == tier and added.is_pinned == is_pinned

  slot = @empty[Int(tier)].occupy()
  @places.push(Place { tier, slot, is_pinned })
}

// Copies an extent to an empty slot, and only then frees the one that it was in.
pub fn Layout.move(edit self, extent: Extent, to: Tier) {
  require extent < @places.size, not @places[extent].is_pinned, @room(to) > 0
  claim @places[extent].tier == to and not @places[extent].is_pinned
  claim @places == (old @places).with_item_at(extent, @places[extent])

  from = @places[extent]
  slot = @empty[Int(to)].occupy()
  @empty[Int(from.tier)].vacate(from.slot)
  @places[extent] = Place { tier: to, slot, is_pinned: false }
}
