// What it means to make some moves, one at a time, on a plain list with a place for each extent.
// Claims about the real layout are in these words.
import ./tiers { Extent, Tier, Tiers }

pub data Place { tier: Tier, is_pinned: Bool }
pub data Move { extent: Extent, from: Tier, to: Tier }

// The read delay that a move is predicted to save, which is negative if it's to a slower tier.
pub spec fn Move.saving(self, scores: [Int], tiers: Tiers) -> Int {
  (tiers.of(@from).read_us - tiers.of(@to).read_us) * (scores.get(@extent) else 0)
}

// A move reads its extent from one tier, and writes it to another.
pub spec fn Move.cost(self, tiers: Tiers) -> Int { tiers.of(@from).copy_us + tiers.of(@to).copy_us }

// The time that all of the expected reads would take.
pub spec fn delay(places: [Place], scores: [Int], tiers: Tiers) -> Int {
  place = places.last() else return 0
  extent = places.size - 1
  delay(places[..extent], scores, tiers)
    + tiers.of(place.tier).read_us * (scores.get(extent) else 0)
}

pub spec fn held(places: [Place], tier: Tier) -> Int { places.count(place => place.tier == tier) }

pub spec fn alike(count: Int, place: Place) -> [Place] {
  claim result.size == max(count, 0) and every each in result { each == place }
  claim every tier: Tier {
    held(result, tier) == if tier == place.tier { result.size } else { 0 }
  }

  if count <= 0 { [] } else { alike(count - 1, place) + [place] }
}

// Each pinned extent is where it was, and no other has become pinned.
pub spec fn keeps_pins(before: [Place], after: [Place]) -> Bool {
  after.size == before.size and every i, place in before {
    if place.is_pinned { after[i] == place } else { not after[i].is_pinned }
  }
}

// A move puts its extent on the tier that it names, and changes nothing else.
pub spec fn after_moves(places: [Place], moves: [Move]) -> [Place] {
  claim result.size == places.size

  move = moves.last() else return places
  before = after_moves(places, moves[..moves.size - 1])
  place = before.get(move.extent) else return before
  before.with_item_at(move.extent, Place { ..place, tier: move.to })
}

// Each move is of an extent that exists, and isn't pinned.
pub spec fn are_movable(places: [Place], moves: [Move]) -> Bool {
  every move in moves {
    places.get(move.extent) is some(Place { is_pinned: false, .. })
  }
}

// Each move finds its extent on the tier that it starts from, and not pinned.
pub spec fn finds_each_extent(places: [Place], moves: [Move]) -> Bool {
  every n, move in moves {
    after_moves(places, moves[..n]).get(move.extent) == Place { tier: move.from, is_pinned: false }
  }
}

// Each move finds an empty slot on its new tier, while its extent still has the old one.
pub spec fn never_overflows(places: [Place], moves: [Move], slots: [u32; 3]) -> Bool {
  every n, move in moves {
    held(after_moves(places, moves[..n]), move.to) < slots[Int(move.to)]
  }
}

// How many more extents a tier has after some moves.
pub spec fn growth(moves: [Move], tier: Tier) -> Int {
  moves.sum(move => Int(move.to == tier) - Int(move.from == tier))
}

// The most that a tier has grown by at any step, counting an extent from when its copy begins.
pub spec fn most_growth(moves: [Move], tier: Tier) -> Int {
  claim result >= 0 and result >= growth(moves, tier)

  move = moves.last() else return 0
  earlier = moves[..moves.size - 1]
  max(most_growth(earlier, tier), growth(earlier, tier) + Int(move.to == tier))
}

pub proof fn most_growth_of_both(first: [Move], then: [Move], tier: Tier) {
  claim most_growth(first + then, tier)
    == max(most_growth(first, tier), growth(first, tier) + most_growth(then, tier))

  if then.size > 0 { most_growth_of_both(first, then[..then.size - 1], tier) }
}

// Adding up the moves is enough to know what each tier holds, after them and at every step.
pub proof fn counting_is_enough(places: [Place], moves: [Move], slots: [u32; 3]) {
  require finds_each_extent(places, moves)
  claim every tier: Tier {
    held(after_moves(places, moves), tier) == held(places, tier) + growth(moves, tier)
  }

  claim if every tier: Tier {
    held(places, tier) + most_growth(moves, tier) <= slots[Int(tier)]
  } {
    never_overflows(places, moves, slots)
  }

  if moves.size > 0 {
    earlier = moves[..moves.size - 1]
    counting_is_enough(places, earlier, slots)
  }
}

pub proof fn one_after_another(places: [Place], first: [Move], then: [Move]) {
  between = after_moves(places, first)
  claim after_moves(places, first + then) == after_moves(between, then)
  claim finds_each_extent(places, first + then)
    == (finds_each_extent(places, first) and finds_each_extent(between, then))

  if then.size > 0 {
    earlier = then[..then.size - 1]
    one_after_another(places, first, earlier)
  }
}

pub proof fn one_more(places: [Place], moves: [Move], move: Move) {
  is_found = after_moves(places, moves).get(move.extent)
    == Place { tier: move.from, is_pinned: false }
  claim finds_each_extent(places, moves + [move]) == (finds_each_extent(places, moves) and is_found)
  claim if is_found {
    after_moves(places, moves + [move])
      == after_moves(places, moves)
        .with_item_at(move.extent, Place { tier: move.to, is_pinned: false })
  }
}

// Only the extents that are named move, so the pinned ones don't.
pub proof fn others_stay(places: [Place], moves: [Move]) {
  require finds_each_extent(places, moves)
  claim keeps_pins(places, after_moves(places, moves))
  claim every i, place in places {
    after_moves(places, moves)[i] == place or any move in moves { move.extent == i }
  }

  if moves.last() is some(move) {
    earlier = moves[..moves.size - 1]
    others_stay(places, earlier)
  }
}

// The moves' savings add up to the fall in the whole site's delay.
pub proof fn savings_are_real(places: [Place], moves: [Move], scores: [Int], tiers: Tiers) {
  require finds_each_extent(places, moves)
  claim delay(after_moves(places, moves), scores, tiers)
    == delay(places, scores, tiers) - moves.sum(move => move.saving(scores, tiers))

  if moves.last() is some(move) {
    earlier = moves[..moves.size - 1]
    savings_are_real(places, earlier, scores, tiers)
    saving_is_real(after_moves(places, earlier), move, scores, tiers)
  }
}

proof fn saving_is_real(places: [Place], move: Move, scores: [Int], tiers: Tiers) {
  require places.get(move.extent) == Place { tier: move.from, is_pinned: false }

  moved = Place { tier: move.to, is_pinned: false }
  after = places.with_item_at(move.extent, moved)
  claim delay(after, scores, tiers) == delay(places, scores, tiers) - move.saving(scores, tiers)

  last = places.size - 1
  if move.extent < last { saving_is_real(places[..last], move, scores, tiers) }
}
