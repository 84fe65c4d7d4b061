// What's noted about extents during the day, while their scores are in the cache, so that the night
// can find the busiest and idlest without looking at them all again.
import masks
import ./blocks { block_size, lanes, rows_per_block }
import ./layout { BlockLayout, Layout, show }
import ./patch
import ./places { Place }
import ./queues { Key, Passenger, extent_of }
import ./tiers { Extent, Score, Tier }

// One block's scores, in 16 bits unless `is_wide`.
pub data BlockScores {
  narrow: [u16; block_size] = [0; block_size],
  wide: [Score; block_size] = [0; block_size],
  is_wide: Bool = false,
}

pub inline fn BlockScores.at(self, i: Int) -> Score {
  if @is_wide { @wide[i] } else { @narrow[i] }
}

// Gives a block's scores again, for a night that has to look past a shortlist.
pub trait Scorer {
  spec scores(self) -> [Int]  // for each extent

  pure score_block(self, block: Size, edit scores: BlockScores) {
    claim every i in 0..block_size { @scores().get(block * block_size + i) == Int(scores.at(i)) }
  }
}

// One extent in this many is sampled.
pub const sample_gap = 1024

// A block's highest score, and the lowest of those that aren't on the slow tier.
data Bounds { highest: Score, lowest: Score }

// The keys of a queue from `start` up to but not including `end`.
pub data Stretch { start: Key = 0, end: Key = 0 }

// Has all of a survey's keys for one queue that are below `end`.
data Shortlist { keys: List<Key> = [], end: Key }

// A shortlist that grows past this was a poor guess, and is given up.
const max_shortlist = 2048

// Covers some blocks in a row. The arrays are indexed by passenger.
pub type Survey {
  pub readonly first_block: Size,
  bounds: List<Bounds> = [],
  shortlists: [Shortlist; 4],
  pub readonly samples: [List<Key>; 4] = [[], [], [], []],
  pub readonly places: ProofOnly<List<Place>>,                 // of the whole layout
  pub readonly scores: ProofOnly<List<Int>> = proof_only([]),  // of its own blocks' extents
}
  claim @scores.size == @bounds.size * block_size
  claim every passenger: Passenger {
    every key in @shortlists[Int(passenger)].keys {
      passenger.is_true(key, @places, @scores, @first_block * block_size)
    }
  }

// It was made from these places and scores.
pub spec fn Survey.is_of(self, places: [Place], scores: [Int]) -> Bool {
  @places == places
    and every i, score in @scores { scores.get(@first_block * block_size + i) == score }
}

// `guesses` has a key for each queue that the night probably won't reach.
pub fn Survey.new(layout: Layout, first_block: Size, guesses: [Key; 4]) -> Survey {
  claim result.first_block == first_block
    and result.places == layout.places
    and result.scores.is_empty()

  var shortlists = [Shortlist { end: 0 }; 4]
  for number, edit shortlist in shortlists { shortlist.end = guesses[number] }
  Survey { first_block, shortlists, places: layout.places }
}

// Adds the next block.
pub fn Survey.add(edit self, layout: BlockLayout, scores: BlockScores) {
  proved require show(layout.rows, @first_block * rows_per_block + @scores.size / lanes, @places)
  claim @first_block == old @first_block and @places == old @places
  claim @scores == old @scores + range_list(0, block_size).map(i => Int(scores.at(i)))

  @scores = proof_only(@scores + range_list(0, block_size).map(i => Int(scores.at(i))))
  start = Extent((@first_block + @bounds.size) * block_size)
  bounds = bounds_of(layout, scores)
  @bounds.push(bounds)
  for passenger in Passenger.all {
    edit shortlist = @shortlists[Int(passenger)]
    if not bounds.may_have(passenger, shortlist.end, start, layout) { continue }
    gather(passenger, Stretch { end: shortlist.end }, start, layout, scores, edit shortlist.keys)
    proof found_is_true(
      passenger,
      start,
      layout,
      scores,
      @places,
      @scores,
      @first_block * block_size,
    )
    if shortlist.keys.size > max_shortlist { shortlist = Shortlist { end: 0 } }
  }

  for from in 0..block_size by sample_gap {
    i = from + Int(patch.mix(u64(start + from)) % sample_gap)
    for passenger in Passenger.all {
      if (layout.rows[i / lanes].waiting(passenger.tier) >> (i % lanes)) & 1 != 0 {
        @samples[Int(passenger)].push(passenger.key(start + u32(i), scores.at(i)))
      }
    }
  }
}

// Returns the keys in a stretch of each queue, in no order. If a shortlist is too short, this looks
// at blocks again, so the layout and the scores have to be those that were surveyed.
pub fn Survey.search(
  self,
  stretches: [Stretch; 4],
  layout: Layout,
  scorer: any Scorer,
) -> [List<Key>; 4] {
  proved require @is_of(layout.places, scorer.scores())
  claim are_true(result, layout.places, scorer.scores())

  var found: [List<Key>; 4] = [[], [], [], []], missing = stretches
  for number, stretch in stretches {
    if stretch.end > @shortlists[number].end { continue }
    found[number] = @shortlists[number].keys.filter(key => stretch.start <= key < stretch.end)
    missing[number] = Stretch {}
  }

  if missing.all(stretch => stretch.end == 0) { return found }
  var scores = BlockScores {}
  for i, bounds in @bounds {
    block = layout.block(@first_block + i)
    start = Extent((@first_block + i) * block_size)
    var is_scored = false
    for number, passenger in Passenger.all {
      invariant if is_scored {
        every k in 0..block_size { scorer.scores().get(start + k) == Int(scores.at(k)) }
      }

      if not bounds.may_have(passenger, missing[number].end, start, block) { continue }
      if not replace(edit is_scored, true) {
        block.prefetch()
        scorer.score_block(@first_block + i, edit scores)
      }

      gather(passenger, missing[number], start, block, scores, edit found[number])
      proof found_is_true(passenger, start, block, scores, layout.places, scorer.scores(), 0)
    }
  }

  found
}

pub spec fn are_true(found: [List<Key>; 4], places: [Place], scores: [Int]) -> Bool {
  every passenger: Passenger {
    every key in found[Int(passenger)] { passenger.is_true(key, places, scores, 0) }
  }
}

// The key is that of a waiting extent in the block that begins with extent `start`.
spec fn is_found(
  key: Key,
  passenger: Passenger,
  start: Int,
  layout: BlockLayout,
  scores: BlockScores,
) -> Bool {
  i = extent_of(key) - start
  0 <= i < block_size
    and has_bit32(layout.rows[i / lanes].waiting(passenger.tier), i % lanes)
    and passenger.score(key) == scores.at(i)
}

proof fn found_is_true(
  passenger: Passenger,
  start: Int,
  layout: BlockLayout,
  scores: BlockScores,
  places: [Place],
  all: [Int],
  first: Int,
) {
  require start % lanes == 0, show(layout.rows, start / lanes, places)
  require every i in 0..block_size { all.get(start - first + i) == Int(scores.at(i)) }
  claim every key: Key {
    if is_found(key, passenger, start, layout, scores) {
      passenger.is_true(key, places, all, first)
    }
  }
}

// Whether the block that begins with extent `start` could have a key below `end`.
inline fn Bounds.may_have(
  self,
  passenger: Passenger,
  end: Key,
  start: Extent,
  layout: BlockLayout,
) -> Bool {
  best = if passenger.is_busiest { @highest } else { @lowest }
  layout.has_held[Int(passenger.tier)] and passenger.key(start, best) < end
}

simd fn bounds_of(layout: BlockLayout, scores: BlockScores) -> Bounds {
  if scores.is_wide {
    (highest, lowest) = extremes<Score, 16>(layout, scores.wide, 0, Score.max_value())
    Bounds { highest, lowest }
  } else {
    (highest, lowest) = extremes<u16, lanes>(layout, scores.narrow, 0, u16.max_value())
    Bounds { highest, lowest }
  }
}

inline fn extremes<T: Ordered + Plain, n>(
  layout: BlockLayout,
  scores: [T; block_size],
  least: T,
  most: T,
) -> (T, T) {
  var highs = [least; n], lows = [most; n]
  if layout.is_all_slow() {
    for at in 0..block_size by n {
      for k in 0..n { highs[k] = max(highs[k], scores[at + k]) }
    }
  } else {
    for row in 0..rows_per_block {
      for part in 0..lanes / n {
        at = row * lanes + part * n
        slow = layout.rows[row].on[Int(Tier.slow)] >> (part * n)
        for k in 0..n { highs[k] = max(highs[k], scores[at + k]) }
        for k in 0..n {
          lows[k] = if (slow >> k) & 1 == 0 { min(lows[k], scores[at + k]) } else { lows[k] }
        }
      }
    }
  }

  var highest = least, lowest = most
  for k in 0..n { highest = max(highest, highs[k]) }
  for k in 0..n { lowest = min(lowest, lows[k]) }
  (highest, lowest)
}

// Adds the keys of a block's extents that are in a stretch.
simd fn gather(
  passenger: Passenger,
  stretch: Stretch,
  start: Extent,
  layout: BlockLayout,
  scores: BlockScores,
  edit keys: List<Key>,
) {
  claim (old keys).is_prefix_of(keys)
  claim every n in old keys.size..keys.size { is_found(keys[n], passenger, start, layout, scores) }

  // No extent of this block with a worse score can come before the stretch's end.
  bar = passenger.score(stretch.end - 1 - u64(start))
  var passed = [u32(0); rows_per_block]
  if scores.is_wide {
    compare(scores.wide, bar, passenger, layout, edit passed)
  } else {
    compare(scores.narrow, u16(min(bar, u16.max_value())), passenger, layout, edit passed)
  }

  var rows = masks.bitmask_x64(row => passed[row] != 0)
  while rows != 0 {
    row = masks.first_set_bit(rows)
    var extents = u64(passed[row])
    while extents != 0 {
      invariant every n in old keys.size..keys.size {
        is_found(keys[n], passenger, start, layout, scores)
      }

      invariant every k in 0..64 {
        if has_bit(extents, k) { has_bit32(passed[row], k) }
      }

      i = row * lanes + masks.first_set_bit(extents)
      key = passenger.key(start + u32(i), scores.at(i))
      if stretch.start <= key < stretch.end { keys.push(key) }
      extents = masks.clear_first_set_bit(extents)
    }

    rows = masks.clear_first_set_bit(rows)
  }
}

inline fn compare<T: Ordered + Plain>(
  scores: [T; block_size],
  bar: T,
  passenger: Passenger,
  layout: BlockLayout,
  edit passed: [u32; rows_per_block],
) {
  claim every row, found in passed { found & ~layout.rows[row].waiting(passenger.tier) == 0 }

  if passenger.is_busiest {
    for row in 0..rows_per_block {
      waiting = layout.rows[row].waiting(passenger.tier)
      passed[row] = waiting & masks.bitmask_x32(k => scores[row * lanes + k] >= bar)
    }
  } else {
    for row in 0..rows_per_block {
      waiting = layout.rows[row].waiting(passenger.tier)
      passed[row] = waiting & masks.bitmask_x32(k => scores[row * lanes + k] <= bar)
    }
  }
}
