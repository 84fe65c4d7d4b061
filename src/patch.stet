// Turns one workload into each extent's reads for a day. `Patch.reads` is the rule, and the rest
// gets the same answers faster for faint traffic, which is what most extents have.
import masks
import ./blocks { Span, block_size, high_half, lanes, rows_per_block }
import ./history { FaintReads, Reads }
import ./tiers { Extent }

// Fractions are whole numbers with this many bits after the point.
const point = 16
const one = 1 << point

// No extent gets more than five times its workload's mean, rounded up. So this is the most that the
// means of one extent's workloads may add up to.
pub const max_mean_reads = history.max_daily_reads / 5

pub type Mean = u64 where it <= max_mean_reads * one

pub fn mean_of(reads: F64) -> Mean {
  Mean((reads * F64(one)).round().to_int() else panic("a mean is in range"))
}

// A part of a workload that doesn't wrap, on one day.
pub data Patch { extents: Span, mean: Mean, popularity_salt: u64, luck_salt: u64 }

// An extent has a lasting popularity of 0 to 4, and each day's luck of 0.8 to 1.2. Both average 1.
inline fn Patch.reads(self, extent: Size) -> u64 {
  dice = mix(@luck_salt +% u64(extent))
  luck = fifth(u32(4 * one + 2 * (dice % one)))
  exact = (@mean * ((@popularity(extent) * luck) >> point)) >> point

  // Rounding at random keeps the mean of a workload that has less than one read a day.
  (exact + (dice >> (64 - point))) >> point
}

inline fn Patch.popularity(self, extent: Size) -> u64 {
  draw = mix(@popularity_salt +% u64(extent)) % one
  (draw * draw * draw) >> (2 * point - 2)
}

// Vectors can't divide, and this is exact for any 32-bit number.
inline fn fifth(n: u32) -> u64 { (u64(n) * 0xcccc_cccd) >> 34 }

const golden: u64 = 0x9e37_79b9_7f4a_7c15
const first_factor: u64 = 0xbf58_476d_1ce4_e5b9
const second_factor: u64 = 0x94d0_49bb_1331_11eb

// SplitMix64's step, which makes each bit of its input affect all of its output.
pub inline fn mix(input: u64) -> u64 {
  var x = input +% golden
  x = (x ^ (x >> 30)) *% first_factor
  x = (x ^ (x >> 27)) *% second_factor
  x ^ (x >> 31)
}

// A faint workload's reads fit in 16 bits, with 12 of them after the point.
pub const max_faint_mean = 3
const faint_point = 12

// An extent's reads on its unluckiest day, rounded down. It gets up to half as many again.
type Rate = u16 where it <= (max_faint_mean << faint_point) * 4 * 4 / 5

// A faint patch's rates, which last from day to day. A row of zeros is added at each end.
pub type Rates { padded: List<Rate> }

pub fn Rates.new(patch: Patch) -> Rates {
  size = patch.extents.size()
  var padded = List.filled(size + 2 * lanes, Rate(0))
  padded[lanes..lanes + size].parallel_chunks(1 << 16, (at, edit rates) => {
    patch.write_rates(Extent(patch.extents.start + at), edit rates)
  })

  Rates { padded }
}

simd fn Patch.write_rates(self, first: Extent, edit rates: [Rate]) {
  require @mean <= max_faint_mean * one, rates.size <= u32.max_value()

  whole_rows = rates.size.round_down(8)
  for at in 0..whole_rows by 8 {
    var row = [u64(0); 8]
    for k in 0..8 { row[k] = @rate(first + at + k) }
    for k in 0..8 { rates[at + k] = Rate(row[k]) }
  }

  for i in whole_rows..rates.size { rates[i] = Rate(@rate(first + i)) }
}

inline fn Patch.rate(self, extent: Size) -> u64 {
  fifth(u32((@mean * @popularity(extent)) >> (2 * point - faint_point - 2)))
}

// One block's reads on one day. They stay in 16 bits as long as all of its traffic is faint.
pub type BlockReads {
  padded: [FaintReads; lanes + block_size + lanes] = [0; lanes + block_size + lanes],
  filled: Size = 0,  // how many of those are this block's so far
  pub readonly wide: [Reads; block_size] = [0; block_size],
  pub readonly is_wide: Bool = false,
}

pub fn BlockReads.new() -> BlockReads { BlockReads {} }

// A block is simulated by `begin`, any `add_faint`, `end_faint`, and then any `add`.
pub fn BlockReads.begin(edit self) {
  @filled = 0
  @is_wide = false
}

pub fn BlockReads.end_faint(edit self) { @skip_to(block_size) }

inline fn BlockReads.skip_to(edit self, position: Size) {
  require @filled <= position <= block_size

  if @filled < position { @padded[lanes + @filled..lanes + position].fill(0) }
  @filled = position
}

pub inline fn BlockReads.faint(self) -> [FaintReads] { @padded[lanes..lanes + block_size] }

// Takes reads that aren't simulated. None of them is above `most`.
pub inline fn BlockReads.set(edit self, most: Int, count: fn(Int) -> u32) {
  @filled = block_size
  @is_wide = most > history.max_faint_reads
  if @is_wide {
    for i in 0..block_size { @wide[i] = Reads(count(i)) }
  } else {
    for i in 0..block_size { @padded[lanes + i] = FaintReads(count(i)) }
  }
}

// Moves the reads to `wide`, if they aren't there yet.
pub simd fn BlockReads.widen(edit self) {
  if @is_wide { return }
  for at in 0..block_size by lanes {
    for k in 0..lanes { @wide[at + k] = Reads(@padded[lanes + at + k]) }
  }

  @is_wide = true
}

// Adds a patch's reads, for the block that begins with extent `start`.
pub fn BlockReads.add(edit self, start: Size, patch: Patch) {
  @widen()
  within = patch.extents.in_block(start)
  patch.add_reads(Extent(start + within.start), edit @wide[within.start..within.end])
}

simd fn Patch.add_reads(self, first: Extent, edit reads: [Reads]) {
  require reads.size <= block_size

  whole_rows = reads.size.round_down(8)
  for at in 0..whole_rows by 8 {
    var row = [u64(0); 8]
    for k in 0..8 { row[k] = @reads(first + at + k) + reads[at + k] }

    // Testing the whole row at once lets it be stored as a vector.
    if masks.bitmask_x16(k => k < 8 and row[k] > history.max_daily_reads) != 0 {
      panic("a site's reads are limited when it's read")
    }

    for k in 0..8 { reads[at + k] = Reads(row[k]) }
  }

  for i in whole_rows..reads.size { reads[i] = Reads(@reads(first + i) + reads[i]) }
}

// The same for a faint patch. These have to come in order, and can't overlap.
// `meanwhile` is called with each row's number, to prefetch what the caller needs next.
pub inline fn BlockReads.add_faint(
  edit self,
  start: Size,
  patch: Patch,
  rates: Rates,
  meanwhile: fn(Int),
) {
  require not @is_wide

  // Rows begin where the input of `mix` is a multiple of 32, so they stick out into the padding.
  first = max(patch.extents.start, start)
  end = min(patch.extents.end, start + block_size)
  var at = first - Int((patch.luck_salt +% golden +% u64(first)) % lanes)
  @skip_to(first - start)
  var earlier = [FaintReads(0); lanes]
  earlier.copy_from(@padded[@filled..][..lanes])
  while at < end {
    input = patch.luck_salt +% golden +% u64.wrap(at)
    rows = min((end - at).ceil_div(lanes), ((1 << 30) - Int(input % (1 << 30))) / lanes)
    size = rows * lanes
    from = lanes + at - patch.extents.start
    edit reads = @padded[lanes + at - start..][..size]
    estimate_reads(input, rates.padded[from..from + size], edit reads, meanwhile, lane => {
      if first <= at + lane < end { FaintReads(patch.reads(at + lane)) } else { none }
    })

    at += size
  }

  @padded[@filled..][..lanes].copy_from(earlier)
  @filled = end - start
}

const max_rows = rows_per_block + 1

// Works in 16 bits, and asks `exact` about the one extent in a thousand that's too close to call.
// `input` is what `mix` has after its first addition. The rows may differ only in its low 30 bits.
simd fn estimate_reads(
  input: u64,
  rates: [Rate],
  edit reads: [FaintReads],
  meanwhile: fn(Int),
  exact: fn(Int) -> FaintReads?,
) {
  require rates.size == reads.size, reads.size <= max_rows * lanes

  // A row's inputs differ only in their low five bits, so its first products in `mix` are one
  // product for the row plus one for each lane.
  top = input >> 30
  var by_lane = [u64(0); lanes], doubts = [u32(0); max_rows]
  for k in 0..lanes { by_lane[k] = (u64(k) ^ (top % lanes)) *% first_factor }
  for row in 0..reads.size / lanes {
    at = row * lanes
    rates.prefetch(at + block_size)
    meanwhile(row)
    by_row = ((input +% u64(at)) ^ (top - top % lanes)) *% first_factor
    var mixed = [u64(0); lanes], words = [u16(0); 4 * lanes]
    for k in 0..lanes {
      x = by_row +% by_lane[k]
      mixed[k] = (x ^ (x >> 27)) *% second_factor
    }

    for k in 0..lanes {
      for j in 0..4 { words[4 * k + j] = u16.wrap(mixed[k] >> (16 * j)) }
    }

    // These are bits 1 to 15 of the dice, and its top 16.
    var luck = [u16(0); lanes], rounding = [u16(0); lanes], sums = [u16(0); lanes]
    for k in 0..lanes { luck[k] = (words[4 * k] >> 1) ^ (words[4 * k + 2] & 0x7fff) }
    for k in 0..lanes { rounding[k] = words[4 * k + 3] }

    // The bits dropped here are worth less than 4, and those that `Patch.reads` drops less than 1.
    // So the true sum is from 1 below this to 3 above, which matters only near a whole number.
    for k in 0..lanes {
      rate = rates[at + k]
      sums[k] = rate + high_half(rate, luck[k]) + (rounding[k] >> (16 - faint_point))
    }

    for k in 0..lanes { reads[at + k] = sums[k] >> faint_point }
    doubts[row] = masks.bitmask_x32(k => (sums[k] + 3) & ((1 << faint_point) - 4) == 0)
  }

  var doubtful_rows = masks.bitmask_x64(row => doubts[row] != 0)
  loop {
    // With no bit left, this is the row that the mask has no room for.
    row = masks.first_set_bit(doubtful_rows)
    var doubtful = u64(doubts[row])
    while doubtful != 0 {
      lane = row * lanes + masks.first_set_bit(doubtful)
      if exact(lane) is some(n) { reads[lane] = n }
      doubtful = masks.clear_first_set_bit(doubtful)
    }

    if doubtful_rows == 0 { return }
    doubtful_rows = masks.clear_first_set_bit(doubtful_rows)
  }
}
