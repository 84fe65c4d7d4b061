// Which tier holds each extent. Nothing outside this module can change that.
import parallel
import ./blocks { Span, block_size, lanes, rows_per_block }
import ./places { Move }
import ./tiers { Extent, Tier, Tiers }

// A bit for each extent of a row, so that a vector can use it as a mask. `on` is indexed by tier.
// Extents that are pinned or don't exist aren't movable.
pub data Row { on: [u32; 3] = [0; 3], movable: u32 = 0 }

// The extents that could leave a tier.
pub inline fn Row.waiting(self, tier: Tier) -> u32 { @on[Int(tier)] & @movable }

pub inline fn Row.tier(self, lane: Size) -> Tier {
  if @on[Int(Tier.fast)] & bit_of(lane) != 0 { return :fast }
  if @on[Int(Tier.middling)] & bit_of(lane) != 0 { :middling } else { :slow }
}

inline fn bit_of(extent: Size) -> u32 { u32(1) << (extent % lanes) }

pub type Layout {
  pub readonly size: Size = 0,
  pub readonly slots: [u32; 3],
  pub readonly held: [u32; 3] = [0; 3],
  rows: List<Row> = [],            // for a whole number of blocks
  has_held: List<[Bool; 3]> = [],  // for each block, the tiers that any of its extents has been on
}
  // No tier overflows.
  claim every tier: Tier { @held[Int(tier)] <= @slots[Int(tier)] }

  // No extent is lost, and no tier grows.
  claim every method { @size >= old @size and @slots == old @slots }

pub fn Layout.new(tiers: Tiers) -> Layout {
  claim result.size == 0
  claim every tier: Tier { result.slots[Int(tier)] == tiers.of(tier).slots }

  Layout { slots: [tiers.fast.slots, tiers.middling.slots, tiers.slow.slots] }
}

// Returns how many of a tier's slots are empty.
pub inline fn Layout.room(self, tier: Tier) -> Int { Int(@slots[Int(tier)]) - @held[Int(tier)] }

pub fn Layout.tier(self, extent: Size) -> Tier { @rows[extent / lanes].tier(extent % lanes) }

pub fn Layout.is_pinned(self, extent: Size) -> Bool {
  @rows[extent / lanes].movable & bit_of(extent) == 0
}

// One block's part of a layout.
pub data BlockLayout { rows: [Row], has_held: [Bool; 3] } where rows.size == rows_per_block

pub inline fn BlockLayout.is_all_slow(self) -> Bool { not @has_held[0] and not @has_held[1] }

// Four rows fit in a cache line.
pub inline fn BlockLayout.prefetch(self) {
  for row in 0..rows_per_block by 4 { @rows.prefetch(row) }
}

pub inline fn Layout.block(self, block: Size) -> BlockLayout {
  BlockLayout { rows: @rows.chunk(block, rows_per_block), has_held: @has_held[block] }
}

// Adds some extents, which get the next numbers.
pub fn Layout.add(edit self, count: Size, tier: Tier, is_pinned: Bool) {
  require 0 < count <= @room(tier)
  claim @size == old @size + count

  end = @size + count
  @has_held.grow_to(end.ceil_div(block_size), [false; 3])
  @rows.grow_to(@has_held.size * rows_per_block, Row {})
  for row in @size / lanes..end.ceil_div(lanes) {
    extents = Span { start: @size, end }.mask(row)
    @rows[row].on[Int(tier)] |= extents
    if not is_pinned { @rows[row].movable |= extents }
    @has_held[row / rows_per_block][Int(tier)] = true
  }

  @held[Int(tier)] += u32(count)
  @size = end
}

// Some moves in a row, sorted by the part of the layout that they change, so that cores can share
// the work. Each extent takes room on its new tier before it gives up its old room.
pub type Moves {
  part_bits: PartBits,
  by_part: List<List<Move>>,
  growth: [Int; 3] = [0; 3],
  peak: [Int; 3] = [0; 3],
  pub readonly in_order: ProofOnly<List<Move>> = proof_only([]),
}
  claim every part, moves in @by_part {
    moves == @in_order.filter(move => part_of(move.extent, @part_bits) == part)
  }

  claim every move in @in_order { part_of(move.extent, @part_bits) < @by_part.size }
  claim every tier: Tier { @growth[Int(tier)] == places.growth(@in_order, tier) }
  claim every tier: Tier { @peak[Int(tier)] == places.peak(@in_order, tier) }

// A part has 2 to this power of extents, which is at least a block.
type PartBits = Int where 11 <= it <= 56

fn Layout.part_bits(self) -> PartBits { max(@size.bit_width() - 4, 11) }

spec fn part_of(extent: Extent, part_bits: PartBits) -> Int { Int(extent) >> part_bits }

pub fn Moves.new(layout: Layout) -> Moves {
  claim result.in_order.is_empty()

  part_bits = layout.part_bits()
  Moves { part_bits, by_part: List.filled(layout.size.ceil_div(1 << part_bits), []) }
}

pub inline fn Moves.add(edit self, move: Move) {
  claim @in_order == old @in_order + [move]

  @by_part[Int(move.extent) >> @part_bits].push(move)
  @growth[Int(move.to)] += 1
  @peak[Int(move.to)] = max(@peak[Int(move.to)], @growth[Int(move.to)])
  @growth[Int(move.from)] -= 1
  @in_order = proof_only(@in_order + [move])
}

pub spec fn Layout.keeps_pins_of(self, before: Layout) -> Bool {
  @rows.size == before.rows.size and every i, row in @rows { row.keeps_pins_of(before.rows[i]) }
}

spec fn Row.keeps_pins_of(self, before: Row) -> Bool {
  @movable == before.movable and every t in 0..3 { @on[t] & ~@movable == before.on[t] & ~@movable }
}

// No extent is on two tiers, and each tier's count is that of the extents on it.
pub spec fn Layout.is_counted_right(self) -> Bool {
  (every row in @rows {
    row.on[0] & row.on[1] == 0 and (row.on[0] | row.on[1]) & row.on[2] == 0
  }) and every t in 0..3 { @held[t] == @rows.sum(row => row.on[t].count_ones()) }
}

// Panics if a move finds its extent pinned or on another tier, or its new tier full.
pub fn Layout.make(edit self, batches: [Moves]) {
  require batches.all(moves => moves.part_bits == @part_bits())
  claim @size == old @size
  claim @keeps_pins_of(old self)

  for moves in batches {
    for i in 0..3 {
      held = @held[i] + moves.growth[i]
      if max(held, @held[i] + moves.peak[i]) > @slots[i] { panic("a move found its tier full") }
      @held[i] = u32(held)
    }
  }

  part_size = 1 << @part_bits()
  edit rows = @rows[..]
  edit has_held = @has_held[..]
  parallel.each_index(@size.ceil_div(part_size), part => {
    edit own_rows = rows.chunk_up_to(part, part_size / lanes)
    edit own_blocks = has_held.chunk_up_to(part, part_size / block_size)
    for moves in batches {
      make_in_part(moves.by_part[part], part * part_size, edit own_rows, edit own_blocks)
    }
  })
}

inline fn Row.move(edit self, extent: u32, from: Tier, to: Tier) {
  claim @keeps_pins_of(old self)

  if extent & ~@waiting(from) != 0 {
    panic("a move's extent is pinned, or isn't on the tier that it was priced from")
  }

  @on[Int(from)] &= ~extent
  @on[Int(to)] |= extent
}

// Extents are scattered, so their rows are fetched this many moves before they're needed.
const lookahead = 16

fn make_in_part(moves: [Move], start: Size, edit rows: [Row], edit has_held: [[Bool; 3]]) {
  claim every i, row in rows { row.keeps_pins_of((old rows)[i]) }

  for i, move in moves {
    if moves.get(i + lookahead) is some(later) { rows.prefetch((later.extent - start) / lanes) }
    at = Size(move.extent - start)
    rows[at / lanes].move(bit_of(at), move.from, move.to)
    has_held[at / block_size][Int(move.to)] = true
  }
}
