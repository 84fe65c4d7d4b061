// Which tier holds each extent. Nothing outside this module can change that.
import ./blocks { Span, block_size, lanes, rows_per_block }
import ./tiers { Extent, Tier, Tiers }

// A bit for each extent of a row, so that a vector can use it as a mask. An extent that's neither
// fast nor middling is slow. Those that are pinned or don't exist aren't movable.
pub data Row { fast: u32 = 0, middling: u32 = 0, movable: u32 = 0 }

pub inline fn Row.on(self, tier: Tier) -> u32 {
  match tier {
    :fast => @fast
    :middling => @middling
    :slow => ~(@fast | @middling)
  }
}

// The extents that could leave a tier.
pub inline fn Row.waiting(self, tier: Tier) -> u32 { @on(tier) & @movable }

inline fn Row.put(edit self, extents: u32, tier: Tier) {
  @fast = (@fast & ~extents) | if tier is :fast { extents } else { 0 }
  @middling = (@middling & ~extents) | if tier is :middling { extents } else { 0 }
}

inline fn bit_of(extent: Size) -> u32 { u32(1) << (extent % lanes) }

pub type Layout {
  pub readonly size: Size = 0,
  pub readonly slots: [u32; 3],
  pub readonly held: [u32; 3] = [0; 3],
  rows: List<Row> = [],            // for a whole number of blocks
  has_held: List<[Bool; 3]> = [],  // for each block, the tiers that any of its extents has been on
}
  // No tier overflows.
  claim every tier: Tier { @held[Int(tier)] <= @slots[Int(tier)] }

  // No extent is lost, and no tier grows.
  claim every method { @size >= old @size and @slots == old @slots }

pub fn Layout.new(tiers: Tiers) -> Layout {
  claim result.size == 0
  claim every tier: Tier { result.slots[Int(tier)] == tiers.of(tier).slots }

  Layout { slots: [tiers.fast.slots, tiers.middling.slots, tiers.slow.slots] }
}

// Returns how many of a tier's slots are empty.
pub fn Layout.room(self, tier: Tier) -> Int { Int(@slots[Int(tier)]) - @held[Int(tier)] }

pub inline fn Layout.tier(self, extent: Size) -> Tier {
  row = @rows[extent / lanes]
  if row.fast & bit_of(extent) != 0 { return :fast }
  if row.middling & bit_of(extent) != 0 { :middling } else { :slow }
}

pub fn Layout.is_pinned(self, extent: Size) -> Bool {
  @rows[extent / lanes].movable & bit_of(extent) == 0
}

// One block's part of a layout.
pub data BlockLayout { rows: [Row], has_held: [Bool; 3] } where rows.size == rows_per_block

pub inline fn BlockLayout.is_all_slow(self) -> Bool { not @has_held[0] and not @has_held[1] }

// Five rows fit in a cache line.
pub inline fn BlockLayout.prefetch(self) {
  for row in 0..rows_per_block by 5 { @rows.prefetch(row) }
}

pub inline fn Layout.block(self, block: Size) -> BlockLayout {
  BlockLayout { rows: @rows.chunk(block, rows_per_block), has_held: @has_held[block] }
}

// Adds some extents, which get the next numbers.
pub fn Layout.add(edit self, count: Size, tier: Tier, is_pinned: Bool) {
  require 0 < count <= @room(tier)
  claim @size == old @size + count

  end = @size + count
  @has_held.grow_to(end.ceil_div(block_size), [false; 3])
  @rows.grow_to(@has_held.size * rows_per_block, Row {})
  for row in @size / lanes..end.ceil_div(lanes) {
    extents = Span { start: @size, end }.mask(row)
    @rows[row].put(extents, tier)
    if not is_pinned { @rows[row].movable |= extents }
    @has_held[row / rows_per_block][Int(tier)] = true
  }

  @held[Int(tier)] += u32(count)
  @size = end
}

pub inline fn Layout.prefetch(self, extent: Extent) { @rows.prefetch(extent / lanes) }

// The extent takes room on its new tier before it gives up its old room.
pub inline fn Layout.move(edit self, extent: Extent, from: Tier, to: Tier) {
  require extent < @size, not @is_pinned(extent), @room(to) > 0
  claim @size == old @size

  edit row = @rows[extent / lanes]
  if row.on(from) & bit_of(extent) == 0 {
    panic("a move was priced from a tier that its extent isn't on")
  }

  row.put(bit_of(extent), to)
  @has_held[extent / block_size][Int(to)] = true
  @held[Int(to)] += 1
  @held[Int(from)] -= 1
}
