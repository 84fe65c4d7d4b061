// Adds up a day's reads by the tier that serves them.
import ./blocks { Span, block_size, lanes, rows_per_block }
import ./busy { Busy }
import ./faint { Faint }
import ./history { Outlook }
import ./layout { BlockLayout }
import ./memories { Memories }
import ./patch { BlockReads }
import ./tiers { Tier }

// Random reads, by the tier that serves them.
pub data Load { by_tier: [i128; 3] = [0; 3] }

pub fn Load.reads(self) -> i128 { @by_tier[0] + @by_tier[1] + @by_tier[2] }

fn Load.add(edit self, other: Load) {
  for i in 0..3 { @by_tier[i] += other.by_tier[i] }
}

pub data Tally {
  actual: Load = Load {},
  predicted: Load = Load {},  // what was expected the night before, in parts of a read
  unmoved: Load = Load {},    // the same reads, had no extent ever been moved
}

pub fn Tally.add(edit self, other: Tally) {
  @actual.add(other.actual)
  @predicted.add(other.predicted)
  @unmoved.add(other.unmoved)
}

// One block on one day, before its memories have taken in the reads, which are as wide as they are.
pub data BlockDay {
  layout: BlockLayout,
  reads: read BlockReads,
  memories: read Memories,
  outlook: Outlook,
}

// Adds some of a block's extents, which are counted from its start, and all began on one tier.
pub fn Tally.count(edit self, day: BlockDay, extents: Span, starting_tier: Tier) {
  (actual, predicted) = match day.memories {
    :faint(block) if extents.size() < 8 => block.predict(day.outlook, parts => {
      sum_few(day.layout, extents, i => day.reads.faint()[i], i => parts(i))
    })
    :busy(block) if extents.size() < 8 => block.predict(day.outlook, parts => {
      sum_few(day.layout, extents, i => day.reads.wide[i], i => Int(parts(i)))
    })
    :faint(block) => sum_faint(day, block, extents)
    :busy(block) => sum_busy(day, block, extents)
  }

  @actual.add(actual.load())
  @predicted.add(predicted.load())
  @unmoved.by_tier[Int(starting_tier)] += actual.all
}

data Sums { all: Int = 0, fast: Int = 0, middling: Int = 0 }

fn Sums.load(self) -> Load {
  Load { by_tier: [@fast, @middling, @all - @fast - @middling] }
}

// A site may have many tiny volumes or pins, for which vectors would only be slower.
inline fn sum_few(
  layout: BlockLayout,
  extents: Span,
  reads: fn(Int) -> Int,
  parts: fn(Int) -> Int,
) -> (Sums, Sums) {
  var actual = Sums {}, predicted = Sums {}
  for i in extents.start..extents.end {
    tier = layout.rows[i / lanes].tier(i % lanes)
    actual.add(reads(i), tier)
    predicted.add(parts(i), tier)
  }

  (actual, predicted)
}

inline fn Sums.add(edit self, value: Int, tier: Tier) {
  @all += value
  if tier is :fast { @fast += value }
  if tier is :middling { @middling += value }
}

simd fn sum_faint(day: BlockDay, block: Faint, extents: Span) -> (Sums, Sums) {
  reads = day.reads.faint()
  actual = sum<u16>(day.layout, extents, i => reads[i], total_of_narrow)
  if day.outlook.month_end_days == 0 {
    return (actual, sum<u16>(day.layout, extents, i => block.usual[i], total_of_narrow))
  }

  (actual, block.predict(day.outlook, parts => sum<u32>(day.layout, extents, i => parts(i), total)))
}

simd fn sum_busy(day: BlockDay, block: Busy, extents: Span) -> (Sums, Sums) {
  actual = sum<u32>(day.layout, extents, i => day.reads.wide[i], total)
  if day.outlook.month_end_days == 0 {
    return (actual, sum<u64>(day.layout, extents, i => block.usual[i], total_of_wide))
  }

  (actual, block.predict(day.outlook, parts => sum<u64>(day.layout, extents, parts, total_of_wide)))
}

inline fn total_of_narrow(sums: [u16; lanes]) -> Int {
  var sum: u32 = 0
  for k in 0..lanes { sum += sums[k] }
  sum
}

inline fn total(sums: [u32; lanes]) -> Int {
  var sum: u64 = 0
  for k in 0..lanes { sum += sums[k] }
  Int(sum)
}

inline fn total_of_wide(sums: [u64; lanes]) -> Int { Int(sums.sum()) }

// Whole rows are added lane by lane, so a T needs room for 64 of the values.
inline fn sum<T: Addable>(
  layout: BlockLayout,
  extents: Span,
  value: fn(Int) -> T,
  total_of: fn([T; lanes]) -> Int,
) -> Sums {
  require extents.end <= block_size

  zero: T = 0
  var all = [zero; lanes], fast = [zero; lanes], middling = [zero; lanes], values = [zero; lanes]
  is_whole = extents.size() == block_size
  if is_whole and layout.is_all_slow() {
    for row in 0..rows_per_block {
      for k in 0..lanes { all[k] += value(row * lanes + k) }
    }

    return Sums { all: total_of(all) }
  }

  if is_whole {
    for row in 0..rows_per_block {
      for k in 0..lanes { values[k] = value(row * lanes + k) }
      for k in 0..lanes { all[k] += values[k] }
      add_where(edit fast, values, layout.rows[row].on[Int(Tier.fast)])
      add_where(edit middling, values, layout.rows[row].on[Int(Tier.middling)])
    }
  } else {
    for row in extents.start / lanes..extents.end.ceil_div(lanes) {
      mask = extents.mask(row)
      for k in 0..lanes { values[k] = value(row * lanes + k) }
      add_where(edit all, values, mask)
      add_where(edit fast, values, mask & layout.rows[row].on[Int(Tier.fast)])
      add_where(edit middling, values, mask & layout.rows[row].on[Int(Tier.middling)])
    }
  }

  Sums { all: total_of(all), fast: total_of(fast), middling: total_of(middling) }
}

inline fn add_where<T: Addable>(edit sums: [T; lanes], values: [T; lanes], mask: u32) {
  zero: T = 0
  var chosen = [zero; lanes]
  for k in 0..lanes {
    chosen[k] = if (mask >> k) & 1 != 0 { values[k] } else { zero }
  }

  for k in 0..lanes { sums[k] += chosen[k] }
}
