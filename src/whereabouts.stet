// Where every extent is, as plain lists that can be saved between runs. Pins aren't part of it,
// since they may come and go.
import ./layout { Layout }
import ./places { Move, Place, keeps_pins }
import ./refusal { Refusal }
import ./site { Run, Site, places_in }
import ./tiers { Tier, Tiers }

pub data Whereabouts {
  tiers: List<Tier>,        // for each extent
  slots: List<u32>,         // for each extent
  vacated: [List<u32>; 3],  // each tier's slots that were used and are empty, the latest last
}

pub spec fn Whereabouts.has_tiers_of(self, places: [Place]) -> Bool {
  @tiers.size == places.size and every extent, place in places { @tiers[extent] == place.tier }
}

pub spec fn Whereabouts.has_slots(self, slots: [Int]) -> Bool {
  @slots.size == slots.size and every extent, slot in slots { @slots[extent] == slot }
}

// Each extent that there was has the same tier and slot.
pub spec fn Whereabouts.keeps(self, earlier: Whereabouts) -> Bool {
  @tiers.first_items(earlier.tiers.size) == earlier.tiers
    and @slots.first_items(earlier.slots.size) == earlier.slots
}

// Takes back a plan's last copies, which weren't made. Each one left its old slot at the end of
// `vacated`. The slot that it would have written is again the next to be used.
pub fn Whereabouts.take_back(edit self, copies: [Move]) {
  for move in reverse copies {
    if @tiers.get(move.extent) != move.to { fail refusal.damaged }
    edit slot = @slots.get(move.extent) else fail refusal.damaged
    old_slot = @vacated[Int(move.from)].pop() else fail refusal.damaged
    @vacated[Int(move.to)].push(replace(edit slot, old_slot))
    @tiers[move.extent] = move.from
  }
}

// Adds the extents of new volumes. In order, each takes the lowest empty slot of its tier.
pub fn Whereabouts.add(edit self, runs: [Run], tiers: Tiers) {
  claim @keeps(old self)

  var wanted = [Size(0); 3]
  for run in runs { wanted[Int(run.tier)] += run.extents.size() }
  held = Tier.all.map(tier => Size(@tiers.count(other => other == tier)))
  for i, tier in Tier.all {
    room = tiers.of(tier).slots - held[i]
    if wanted[i] > room { fail no_room(tier, wanted[i], room) }
  }

  first = @tiers.size
  for run in runs { @tiers.grow_by(run.extents.size(), run.tier) }
  lowest = List.filled_by(3, i => take_lowest(edit @vacated[i], held[i], wanted[i]))
  var used = [0; 3]
  for tier in @tiers[first..] {
    @slots.push(lowest[Int(tier)][used[Int(tier)]])
    used[Int(tier)] += 1
  }
}

// The slots that a tier has never used come after all those that are held or vacated.
spec fn is_empty_slot(slot: u32, vacated: [u32], held: Int) -> Bool {
  vacated.has(slot) or slot >= held + vacated.size
}

// Takes a tier's lowest empty slots, and leaves the other vacated ones in their order.
fn take_lowest(edit vacated: List<u32>, held: Size, count: Size) -> List<u32> {
  claim result.size == count

  // Each was empty, can't be given to a copy as a vacated one, and passes over no lower one.
  claim every slot in result {
    is_empty_slot(slot, old vacated, held) and not vacated.has(slot)
  }

  claim if every slot in old vacated { slot < held + old vacated.size } {
    every slot in result {
      every other: u32 {
        if is_empty_slot(other, old vacated, held) and other < slot { result.has(other) }
      }
    }
  }

  untouched = held + vacated.size
  var lowest = vacated.sorted()
  lowest.truncate(count)
  if lowest.last() is some(last) { vacated.retain(slot => slot > last) }
  for slot in untouched..held + count { lowest.push(u32(slot)) }
  lowest
}

fn no_room(tier: Tier, wanted: Int, room: Int) -> Refusal {
  needed = "{wanted.with_noun("slot")} on the {tier.name} tier"
  refusal.of_site("new volumes need {needed}, which has {room} empty")
}

// Adds the site's pins, and refuses one whose extent is on another tier.
pub fn Whereabouts.layout(self, site: Site) -> Layout {
  claim if succeeds {
    @has_tiers_of(result.places) and keeps_pins(places_in(site.runs()), result.places)
  }

  claim if succeeds {
    every tier: Tier { result.slots[Int(tier)] == site.tiers.of(tier).slots }
  }

  if @tiers.size != site.extents() { fail refusal.damaged }
  var layout = Layout(site.tiers)
  runs = site.runs()
  for i, run in runs {
    invariant keeps_pins(places_in(runs[..i]), layout.places)
    invariant every extent, place in layout.places { @tiers.get(extent) == place.tier }

    while layout.size < run.extents.end {
      invariant run.extents.start <= layout.size <= run.extents.end
      invariant keeps_pins(places_in(runs[..i + 1])[..layout.size], layout.places)

      rest = @tiers[layout.size..run.extents.end]
      tier = rest[0]
      if run.is_pinned and tier != run.tier {
        fail misplaced(site.volumes[run.volume], layout.size, tier)
      }

      count = rest.find_where(other => other != tier) else rest.size
      if count > layout.room(tier) { fail refusal.damaged }
      layout.add(count, tier, run.is_pinned)
    }
  }

  layout
}

fn misplaced(volume: site.Volume, extent: Size, tier: Tier) -> Refusal {
  pin = volume.pins.first_where(pin => extent < pin.extents.end) else panic("the extent is pinned")
  name = "{volume.name} extent {extent - volume.extents.start}"
  message = "{name} is now on the {tier.name} tier, so it can't be pinned to {pin.tier.name}"
  refusal.of_site(message, pin.line)
}
