// Finds each tier's busiest and idlest extents. A night moves only a few of the millions, so a
// queue is drawn up a stretch at a time. A sample of the extents says where each stretch should
// end, and only the blocks that could have an extent in it are searched.
//
// The sample affects only how much work is done. The queues are exact whatever it holds.
import masks
import parallel
import sorted/numbers
import ./blocks { block_size, lanes, rows_per_block }
import ./layout { BlockLayout, Layout }
import ./patch
import ./queues { Key, Passenger, Queue, Queues }
import ./tiers { Extent, Score }

// One block's scores, in 16 bits unless `is_wide`.
pub data BlockScores {
  narrow: [u16; block_size] = [0; block_size],
  wide: [Score; block_size] = [0; block_size],
  is_wide: Bool = false,
}

inline fn BlockScores.at(self, i: Int) -> Score {
  if @is_wide { @wide[i] } else { @narrow[i] }
}

// One extent in this many is sampled.
pub const sample_gap = 1024

// A block's highest score, and the lowest of those that aren't on the slow tier.
data Bounds { highest: Score, lowest: Score }

// What's noted about some blocks in a row, while their scores are at hand.
pub type Survey {
  first_block: Size,
  bounds: List<Bounds> = [],
  samples: [List<Key>; 4] = [[], [], [], []],  // for each passenger
}

pub fn Survey.new(first_block: Size) -> Survey { Survey { first_block } }

// Adds the next block.
pub fn Survey.add(edit self, layout: BlockLayout, scores: BlockScores) {
  start = (@first_block + @bounds.size) * block_size
  @bounds.push(bounds_of(layout, scores))
  for from in 0..block_size by sample_gap {
    i = from + Int(patch.mix(u64(start + from)) % sample_gap)
    for passenger in Passenger.all {
      if (layout.rows[i / lanes].waiting(passenger.tier) >> (i % lanes)) & 1 != 0 {
        @samples[Int(passenger)].push(passenger.key(Extent(start + i), scores.at(i)))
      }
    }
  }
}

simd fn bounds_of(layout: BlockLayout, scores: BlockScores) -> Bounds {
  if scores.is_wide {
    (highest, lowest) = extremes<Score, 16>(layout, scores.wide, 0, Score.max_value())
    Bounds { highest, lowest }
  } else {
    (highest, lowest) = extremes<u16, lanes>(layout, scores.narrow, 0, u16.max_value())
    Bounds { highest, lowest }
  }
}

inline fn extremes<T: Ordered + Plain, n>(
  layout: BlockLayout,
  scores: [T; block_size],
  least: T,
  most: T,
) -> (T, T) {
  var highs = [least; n], lows = [most; n]
  if layout.is_all_slow() {
    for at in 0..block_size by n {
      for k in 0..n { highs[k] = max(highs[k], scores[at + k]) }
    }
  } else {
    for row in 0..rows_per_block {
      for part in 0..lanes / n {
        at = row * lanes + part * n
        raised = ~layout.rows[row].on(:slow) >> (part * n)
        for k in 0..n { highs[k] = max(highs[k], scores[at + k]) }
        for k in 0..n {
          lows[k] = if (raised >> k) & 1 != 0 { min(lows[k], scores[at + k]) } else { lows[k] }
        }
      }
    }
  }

  var highest = least, lowest = most
  for k in 0..n { highest = max(highest, highs[k]) }
  for k in 0..n { lowest = min(lowest, lows[k]) }
  (highest, lowest)
}

// The keys of a queue from `start` up to but not including `end`.
data Stretch { start: Key = 0, end: Key = 0 }

// No extent has this key, since none has the highest number.
const past_all = u64.max_value()

// How much of each queue has been drawn up, as a number of its samples.
pub type Ranking { pub readonly samples: [List<Key>; 4], depths: [Size; 4] = [0; 4] }

pub fn Ranking.new(surveys: [Survey]) -> Ranking {
  var samples: [List<Key>; 4] = [[], [], [], []]
  for i, edit keys in samples {
    for survey in surveys { keys.extend(survey.samples[i]) }
    numbers.sort_u64s(edit keys)
  }

  Ranking { samples }
}

fn Ranking.end(self, line: Int) -> Key {
  if @depths[line] == 0 { 0 } else { @samples[line].get(@depths[line] - 1) else past_all }
}

// Returns the next stretch of each queue, which reaches about `more` samples further. `score` has
// to give the scores that were surveyed, and the layout has to be the same too.
pub fn Ranking.draw_up(
  edit self,
  more: [Size; 4],
  surveys: [Survey],
  layout: Layout,
  score: pure fn(Size, edit BlockScores),
) -> Queues {
  var stretches = [Stretch {}; 4]
  for line, edit stretch in stretches {
    if more[line] == 0 { continue }
    stretch.start = @end(line)
    @depths[line] += more[line]
    stretch.end = @end(line)
  }

  found = parallel.map(surveys, survey => survey.search(stretches, layout, score))
  var lines = [Queue {}, Queue {}, Queue {}, Queue {}]
  lines.parallel_each((line, edit queue) => {
    edit keys = queue.keys
    keys.reserve(found.sum(lists => lists[line].size))
    for lists in found { keys.extend(lists[line]) }
    numbers.sort_u64s(edit keys)
    queue.is_complete = stretches[line].end == past_all
  })

  lines
}

fn Survey.search(
  self,
  stretches: [Stretch; 4],
  layout: Layout,
  score: pure fn(Size, edit BlockScores),
) -> [List<Key>; 4] {
  var found: [List<Key>; 4] = [[], [], [], []], scores = BlockScores {}
  for i, bounds in @bounds {
    block = layout.block(@first_block + i)
    start = Extent((@first_block + i) * block_size)
    var is_scored = false
    for passenger in Passenger.all {
      stretch = stretches[Int(passenger)]
      best = if passenger.is_busiest { bounds.highest } else { bounds.lowest }
      if not block.has_held[Int(passenger.tier)] or passenger.key(start, best) >= stretch.end {
        continue
      }

      if not replace(edit is_scored, true) { score(@first_block + i, edit scores) }
      gather(passenger, stretch, start, block, scores, edit found[Int(passenger)])
    }
  }

  found
}

// Adds the keys of a block's extents that are in a stretch.
simd fn gather(
  passenger: Passenger,
  stretch: Stretch,
  start: Extent,
  layout: BlockLayout,
  scores: BlockScores,
  edit keys: List<Key>,
) {
  // No extent of this block with a worse score can come before the stretch's end.
  bar = passenger.score(stretch.end - 1 - u64(start))
  var passed = [u32(0); rows_per_block]
  if scores.is_wide {
    compare(scores.wide, bar, passenger.is_busiest, edit passed)
  } else {
    compare(scores.narrow, u16(min(bar, u16.max_value())), passenger.is_busiest, edit passed)
  }

  var rows = masks.bitmask_x64(row => passed[row] != 0)
  while rows != 0 {
    row = masks.first_set_bit(rows)
    var extents = u64(passed[row] & layout.rows[row].waiting(passenger.tier))
    while extents != 0 {
      i = row * lanes + masks.first_set_bit(extents)
      key = passenger.key(start + u32(i), scores.at(i))
      if stretch.start <= key < stretch.end { keys.push(key) }
      extents = masks.clear_first_set_bit(extents)
    }

    rows = masks.clear_first_set_bit(rows)
  }
}

inline fn compare<T: Ordered + Plain>(
  scores: [T; block_size],
  bar: T,
  wants_higher: Bool,
  edit passed: [u32; rows_per_block],
) {
  if wants_higher {
    for row in 0..rows_per_block {
      passed[row] = masks.bitmask_x32(k => scores[row * lanes + k] >= bar)
    }
  } else {
    for row in 0..rows_per_block {
      passed[row] = masks.bitmask_x32(k => scores[row * lanes + k] <= bar)
    }
  }
}
