// What it means to make some moves, one at a time, on a plain list with a place for each extent.
// Claims about the real layout are in these words.
import ./tiers { Extent, Tier }

pub data Place { tier: Tier, is_pinned: Bool }
pub data Move { extent: Extent, from: Tier, to: Tier }

pub spec fn held(places: [Place], tier: Tier) -> Int { places.count(place => place.tier == tier) }

// A move puts its extent on the tier that it names, and changes nothing else.
pub spec fn after_moves(places: [Place], moves: [Move]) -> [Place] {
  claim result.size == places.size

  move = moves.last() else return places
  before = after_moves(places, moves[..moves.size - 1])
  place = before.get(move.extent) else return before
  before.with_item_at(move.extent, Place { ..place, tier: move.to })
}

// Each move finds its extent on the tier that it starts from, and not pinned.
pub spec fn finds_each_extent(places: [Place], moves: [Move]) -> Bool {
  every n, move in moves {
    after_moves(places, moves[..n]).get(move.extent) == Place { tier: move.from, is_pinned: false }
  }
}

// Each move finds an empty slot on its new tier, while its extent still has the old one.
pub spec fn never_overflows(places: [Place], moves: [Move], slots: [u32; 3]) -> Bool {
  every n, move in moves {
    held(after_moves(places, moves[..n]), move.to) < slots[Int(move.to)]
  }
}

// How many more extents a tier has after some moves.
pub spec fn growth(moves: [Move], tier: Tier) -> Int {
  moves.sum(move => Int(move.to == tier) - Int(move.from == tier))
}

// The most that a tier has grown by at any step, counting an extent from when its copy begins.
pub spec fn peak(moves: [Move], tier: Tier) -> Int {
  claim result >= 0 and result >= growth(moves, tier)

  move = moves.last() else return 0
  earlier = moves[..moves.size - 1]
  max(peak(earlier, tier), growth(earlier, tier) + Int(move.to == tier))
}

pub proof fn peak_of_both(first: [Move], then: [Move], tier: Tier) {
  claim peak(first + then, tier) == max(peak(first, tier), growth(first, tier) + peak(then, tier))

  if then.size > 0 {
    peak_of_both(first, then[..then.size - 1], tier)
    prove (first + then)[..first.size + then.size - 1] == first + then[..then.size - 1]
  }
}

// Adding up the moves is enough to know what each tier holds, after them and at every step.
pub proof fn counting_is_enough(places: [Place], moves: [Move], slots: [u32; 3]) {
  require finds_each_extent(places, moves)
  claim every tier: Tier {
    held(after_moves(places, moves), tier) == held(places, tier) + growth(moves, tier)
  }

  claim if every tier: Tier { held(places, tier) + peak(moves, tier) <= slots[Int(tier)] } {
    never_overflows(places, moves, slots)
  }

  if moves.size > 0 {
    earlier = moves[..moves.size - 1]
    prove every n in 0..earlier.size { earlier[..n] == moves[..n] }
    counting_is_enough(places, earlier, slots)
  }
}
