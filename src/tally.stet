// Adds up a day's reads by the tier that serves them.
import ./blocks { Span, block_size, lanes, rows_per_block }
import ./busy { Busy }
import ./faint { Faint, Usual }
import ./history { FaintReads, Outlook, Reads }
import ./layout { BlockLayout }
import ./memories { Memories }
import ./patch { BlockReads }
import ./tiers { Tier }

// Random reads, by the tier that serves them.
pub data Load { by_tier: [i128; 3] = [0; 3] }

pub fn Load.reads(self) -> i128 { @by_tier[0] + @by_tier[1] + @by_tier[2] }

fn Load.add(edit self, other: Load) {
  for i in 0..3 { @by_tier[i] += other.by_tier[i] }
}

pub data Tally {
  actual: Load = Load {},
  predicted: Load = Load {},  // what was expected the night before, in parts of a read
  unmoved: Load = Load {},    // the same reads, had no extent ever been moved
}

pub fn Tally.add(edit self, other: Tally) {
  @actual.add(other.actual)
  @predicted.add(other.predicted)
  @unmoved.add(other.unmoved)
}

// One block on one day, before its memories have taken in the reads, which are as wide as they are.
pub data BlockDay {
  layout: BlockLayout,
  reads: read BlockReads,
  memories: read Memories,
  outlook: Outlook,
}

// Adds some of a block's extents, which are counted from its start, and all began on one tier.
pub fn Tally.count(edit self, day: BlockDay, extents: Span, starting_tier: Tier) {
  is_usual = extents.size() == block_size and day.outlook.month_end_days == 0
  (actual, predicted) = match day.memories {
    :faint(block) if is_usual => sum_faint(day.layout, day.reads.faint(), block.usual)
    :faint(block) => sum_any_faint(day, block, extents)
    :busy(block) => sum_busy(day, block, extents)
  }

  @actual.add(actual.load())
  @predicted.add(predicted.load())
  @unmoved.by_tier[Int(starting_tier)] += actual.all
}

data Sums { all: Int, fast: Int = 0, middling: Int = 0 }

fn Sums.load(self) -> Load {
  Load { by_tier: [@fast, @middling, @all - @fast - @middling] }
}

// The most common case, where each lane's sum fits in 16 bits.
simd fn sum_faint(
  layout: BlockLayout,
  reads: [FaintReads],
  usual: [Usual; block_size],
) -> (Sums, Sums) {
  require reads.size == block_size

  (sum_small(layout, i => reads[i]), sum_small(layout, i => usual[i]))
}

inline fn sum_small(layout: BlockLayout, value: fn(Int) -> Usual) -> Sums {
  var all = [u16(0); lanes], fast = [u16(0); lanes], middling = [u16(0); lanes]
  if layout.is_all_slow() {
    for row in 0..rows_per_block {
      for k in 0..lanes { all[k] += value(row * lanes + k) }
    }

    return Sums { all: total(all) }
  }

  for row in 0..rows_per_block {
    on = layout.rows[row]
    var values = [Usual(0); lanes]
    for k in 0..lanes { values[k] = value(row * lanes + k) }
    for k in 0..lanes { all[k] += values[k] }
    for k in 0..lanes {
      fast[k] += if (on.fast >> k) & 1 != 0 { values[k] } else { 0 }
    }

    for k in 0..lanes {
      middling[k] += if (on.middling >> k) & 1 != 0 { values[k] } else { 0 }
    }
  }

  Sums { all: total(all), fast: total(fast), middling: total(middling) }
}

inline fn total(sums: [u16; lanes]) -> Int {
  var sum: u32 = 0
  for k in 0..lanes { sum += sums[k] }
  sum
}

// Sums that are under way, with room for any block's.
data Lanes { all: [Int; 8] = [0; 8], fast: [Int; 8] = [0; 8], middling: [Int; 8] = [0; 8] }

// Adds whichever of the `n` extents from `at` are among `extents`. They're all in one row.
inline fn Lanes.add<n>(
  edit self,
  layout: BlockLayout,
  extents: Span,
  at: Int,
  value: fn(Int) -> Int,
) {
  on = layout.rows[at / lanes]
  mask = extents.mask(at / lanes)
  for part in 0..n / 8 {
    shift = at % lanes + 8 * part
    (all, fast, middling) = (mask >> shift, on.fast >> shift, on.middling >> shift)
    var values = [0; 8]
    for k in 0..8 {
      values[k] = if (all >> k) & 1 != 0 { value(8 * part + k) } else { 0 }
    }

    for k in 0..8 { @all[k] +%= values[k] }
    for k in 0..8 {
      @fast[k] +%= if (fast >> k) & 1 != 0 { values[k] } else { 0 }
    }

    for k in 0..8 {
      @middling[k] +%= if (middling >> k) & 1 != 0 { values[k] } else { 0 }
    }
  }
}

inline fn Lanes.sums(self) -> Sums {
  Sums { all: @all.sum(), fast: @fast.sum(), middling: @middling.sum() }
}

simd fn sum_any_faint(day: BlockDay, block: Faint, extents: Span) -> (Sums, Sums) {
  reads = day.reads.faint()
  var actual = Lanes {}, predicted = Lanes {}
  block.predict(day.outlook, (row, parts) => {
    actual.add<lanes>(day.layout, extents, row * lanes, k => reads[row * lanes + k])
    predicted.add<lanes>(day.layout, extents, row * lanes, k => parts[k])
  })

  (actual.sums(), predicted.sums())
}

simd fn sum_busy(day: BlockDay, block: Busy, extents: Span) -> (Sums, Sums) {
  var actual = Lanes {}, predicted = Lanes {}
  block.predict(day.outlook, (at, parts) => {
    actual.add<busy.width>(day.layout, extents, at, k => day.reads.wide[at + k])
    predicted.add<busy.width>(day.layout, extents, at, k => parts[k])
  })

  (actual.sums(), predicted.sums())
}
