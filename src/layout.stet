// Which tier holds each extent. Nothing outside this module can change that.
part proofs/layout

import parallel
import ./blocks { Span, block_size, lanes, rows_per_block }
import ./places { Move, Place, after_moves, finds_each_extent }
import ./tiers { Extent, Tier, Tiers }

// A bit for each extent of a row, so that a vector can use it as a mask. `on` is indexed by tier.
// Extents that are pinned or don't exist aren't movable.
pub data Row { on: [u32; 3] = [0; 3], movable: u32 = 0 }

// The bits say just what the places do, from row `number` on. Lanes past the last extent have none.
pub spec fn Row.shows(self, places: [Place], number: Int) -> Bool {
  every lane in 0..lanes { @shows_at(lane, places.get(number * lanes + lane)) }
}

pub spec fn show(rows: [Row], first_row: Int, places: [Place]) -> Bool {
  every i, row in rows { row.shows(places, first_row + i) }
}

pub spec fn Row.shows_at(self, lane: Int, place: Place?) -> Bool {
  has_bit32(@on[0], lane) == (place is some(Place { tier: :fast, .. }))
    and has_bit32(@on[1], lane) == (place is some(Place { tier: :middling, .. }))
    and has_bit32(@on[2], lane) == (place is some(Place { tier: :slow, .. }))
    and has_bit32(@movable, lane) == (place is some(Place { is_pinned: false, .. }))
}

// The extents that could leave a tier.
pub inline fn Row.waiting(self, tier: Tier) -> u32 { @on[Int(tier)] & @movable }

pub inline fn Row.tier(self, lane: Size) -> Tier {
  if @on[Int(Tier.fast)] & bit_of(lane) != 0 { return :fast }
  if @on[Int(Tier.middling)] & bit_of(lane) != 0 { :middling } else { :slow }
}

inline fn bit_of(extent: Size) -> u32 { u32(1) << (extent % lanes) }

pub type Layout {
  pub readonly size: Size = 0,
  pub readonly slots: [u32; 3],
  pub readonly held: [u32; 3] = [0; 3],
  rows: List<Row> = [],            // for a whole number of blocks
  has_held: List<[Bool; 3]> = [],  // for each block, the tiers that any of its extents has been on
  pub readonly places: ProofOnly<List<Place>> = proof_only([]),
}
  // Each extent is on just one tier, which `places` gives.
  claim @places.size == @size and @size <= @rows.size * lanes
  claim every i, row in @rows { row.shows(@places, i) }

  // Each tier's count is that of the extents on it, and no tier overflows.
  claim every tier: Tier { @held[Int(tier)] == places.held(@places, tier) }
  claim every tier: Tier { @held[Int(tier)] <= @slots[Int(tier)] }

  // No extent is lost, and no tier grows.
  claim every method { @size >= old @size and @slots == old @slots }

pub fn Layout.new(tiers: Tiers) -> Layout {
  claim result.size == 0
  claim every tier: Tier { result.slots[Int(tier)] == tiers.of(tier).slots }

  Layout { slots: [tiers.fast.slots, tiers.middling.slots, tiers.slow.slots] }
}

// Returns how many of a tier's slots are empty.
pub inline fn Layout.room(self, tier: Tier) -> Int { Int(@slots[Int(tier)]) - @held[Int(tier)] }

pub fn Layout.tier(self, extent: Size) -> Tier {
  claim if extent < @size { result == @places[extent].tier }

  @rows[extent / lanes].tier(extent % lanes)
}

pub fn Layout.is_pinned(self, extent: Size) -> Bool {
  claim if extent < @size { result == @places[extent].is_pinned }

  @rows[extent / lanes].movable & bit_of(extent) == 0
}

// One block's part of a layout.
pub data BlockLayout { rows: [Row], has_held: [Bool; 3] } where rows.size == rows_per_block

pub inline fn BlockLayout.is_all_slow(self) -> Bool { not @has_held[0] and not @has_held[1] }

// Four rows fit in a cache line.
pub inline fn BlockLayout.prefetch(self) {
  for row in 0..rows_per_block by 4 { @rows.prefetch(row) }
}

pub inline fn Layout.block(self, block: Size) -> BlockLayout {
  claim show(result.rows, block * rows_per_block, @places)

  BlockLayout { rows: @rows.chunk(block, rows_per_block), has_held: @has_held[block] }
}

// Adds some extents, which get the next numbers.
pub fn Layout.add(edit self, count: Size, tier: Tier, is_pinned: Bool) {
  require 0 < count <= @room(tier)
  claim @places == old @places + places.alike(count, Place { tier, is_pinned })

  spec more = @places + places.alike(count, Place { tier, is_pinned })
  end = @size + count
  @has_held.grow_to(end.ceil_div(block_size), [false; 3])
  @rows.grow_to(@has_held.size * rows_per_block, Row {})
  for row in @size / lanes..end.ceil_div(lanes) {
    invariant every i, each in @rows {
      if i < row { each.shows(more, i) } else { each.shows(@places, i) }
    }

    @rows[row].add(Span { start: @size, end }.mask(row), tier, is_pinned)
    @has_held[row / rows_per_block][Int(tier)] = true
  }

  @held[Int(tier)] += u32(count)
  @size = end
  @places = proof_only(more)
}

inline fn Row.add(edit self, extents: u32, tier: Tier, is_pinned: Bool) {
  claim every lane in 0..lanes {
    if has_bit32(extents, lane) and (old self).shows_at(lane, none) {
      @shows_at(lane, Place { tier, is_pinned })
    }
  }

  claim every lane in 0..lanes {
    if not has_bit32(extents, lane) { @is_like(old self, lane) }
  }

  @on[Int(tier)] |= extents
  if not is_pinned { @movable |= extents }
}

spec fn Row.is_like(self, other: Row, lane: Int) -> Bool {
  has_bit32(@on[0], lane) == has_bit32(other.on[0], lane)
    and has_bit32(@on[1], lane) == has_bit32(other.on[1], lane)
    and has_bit32(@on[2], lane) == has_bit32(other.on[2], lane)
    and has_bit32(@movable, lane) == has_bit32(other.movable, lane)
}

// Some moves in a row, sorted by the part of the layout that they change, so that cores can share
// the work. Each extent takes room on its new tier before it gives up its old room.
pub type Moves {
  part_bits: PartBits,
  by_part: List<List<Move>>,
  growth: [Int; 3] = [0; 3],
  most_growth: [Int; 3] = [0; 3],
  pub readonly in_order: ProofOnly<List<Move>> = proof_only([]),
}
  claim every part, moves in @by_part { moves == in_part(@in_order, @part_bits, part) }

  claim every move in @in_order { part_of(move.extent, @part_bits) < @by_part.size }
  claim every tier: Tier { @growth[Int(tier)] == places.growth(@in_order, tier) }
  claim every tier: Tier {
    @most_growth[Int(tier)] == places.most_growth(@in_order, tier)
  }

// A part has 2 to this power of extents, which is at least a block.
type PartBits = Int where 11 <= it <= 56

fn Layout.part_bits(self) -> PartBits { max(@size.bit_width() - 4, 11) }
fn Layout.parts(self) -> Size { @size.ceil_div(1 << @part_bits()) }

spec fn part_of(extent: Int, part_bits: PartBits) -> Int { extent >> part_bits }

spec fn in_part(moves: [Move], part_bits: PartBits, part: Int) -> [Move] {
  moves.filter(move => part_of(move.extent, part_bits) == part)
}

pub spec fn joined(batches: [Moves]) -> [Move] {
  last = batches.last() else return []
  joined(batches[..batches.size - 1]) + last.in_order
}

pub fn Moves.new(layout: Layout) -> Moves {
  claim result.in_order.is_empty()

  Moves { part_bits: layout.part_bits(), by_part: List.filled(layout.parts(), []) }
}

pub inline fn Moves.add(edit self, move: Move) {
  claim @in_order == old @in_order + [move]

  @by_part[Int(move.extent) >> @part_bits].push(move)
  @growth[Int(move.to)] += 1
  @most_growth[Int(move.to)] = max(@most_growth[Int(move.to)], @growth[Int(move.to)])
  @growth[Int(move.from)] -= 1
  @in_order = proof_only(@in_order + [move])
}

// Panics if a move finds its extent on another tier. It also panics for a pinned extent or a full
// tier, but callers have to prove that they never ask for those.
pub fn Layout.make(edit self, batches: [Moves]) {
  require batches.all(moves => moves.part_bits == @part_bits() and moves.by_part.size == @parts())
  proved require every tier: Tier { places.most_growth(joined(batches), tier) <= @room(tier) }
  proved require places.are_movable(@places, joined(batches))

  // It's as if the moves were made one at a time, in order, and each of them could be.
  claim @places == after_moves(old @places, joined(batches))
  claim finds_each_extent(old @places, joined(batches))
  claim places.never_overflows(old @places, joined(batches), @slots)

  spec all = joined(batches)
  (part_bits, parts) = (@part_bits(), @parts())
  held = @held_after(batches)
  part_rows = (1 << part_bits) / lanes
  before = @places
  edit rows = @rows[..]
  edit has_held = @has_held[..]
  parallel.each_index(parts, part => {
    invariant every i, row in rows {
      if i < part * part_rows {
        row.shows(after_moves(before, all), i)
      } else {
        row.shows(before, i)
      }
    }

    // Each part checks only its own moves, which `parts_are_enough` then puts together.
    invariant every done in 0..part { finds_each_extent(before, in_part(all, part_bits, done)) }

    edit own_rows = rows.chunk_up_to(part, part_rows)
    edit own_blocks = has_held.chunk_up_to(part, part_rows / rows_per_block)
    make_part(batches, part_bits, part, part * part_rows, edit own_rows, edit own_blocks, before)
    prove every i, row in own_rows {
      row.shows(after_moves(before, all), part * part_rows + i)
    } by {
      row_of_part(row, part * part_rows + i, before, all, part_bits, part)
    }
  })

  proof parts_are_enough(before, all, part_bits, parts)
  proof places.counting_is_enough(before, all, @slots)
  @held = held
  @places = proof_only(after_moves(before, all))
}

fn Layout.held_after(self, batches: [Moves]) -> [u32; 3] {
  claim every tier: Tier {
    result[Int(tier)] == @held[Int(tier)] + places.growth(joined(batches), tier)
      and @held[Int(tier)] + places.most_growth(joined(batches), tier) <= @slots[Int(tier)]
  }

  var held = @held
  for at, moves in batches {
    prove every tier: Tier {
      places.most_growth(joined(batches[..at + 1]), tier) == max(
        places.most_growth(joined(batches[..at]), tier),
        places.growth(joined(batches[..at]), tier) + moves.most_growth[Int(tier)],
      )
    } by {
      places.most_growth_of_both(joined(batches[..at]), moves.in_order, tier)
    }

    for i in 0..3 {
      if held[i] + moves.most_growth[i] > @slots[i] { panic("a move found its tier full") }
      held[i] = u32(held[i] + moves.growth[i])
    }
  }

  held
}

fn make_part(
  batches: [Moves],
  part_bits: PartBits,
  part: Size,
  first_row: Size,
  edit rows: [Row],
  edit has_held: [[Bool; 3]],
  before: ProofOnly<List<Place>>,
) {
  spec own = in_part(joined(batches), part_bits, part)
  proved require every moves in batches { moves.part_bits == part_bits }
  claim if show(old rows, first_row, before) {
    show(rows, first_row, after_moves(before, own)) and finds_each_extent(before, own)
  }

  for at, moves in batches {
    spec done = in_part(joined(batches[..at]), part_bits, part)

    invariant if show(old rows, first_row, before) {
      show(rows, first_row, after_moves(before, done)) and finds_each_extent(before, done)
    }

    make_in_rows(
      moves.by_part[part],
      first_row,
      edit rows,
      edit has_held,
      proof_only(after_moves(before, done)),
    )
    proof places.one_after_another(before, done, moves.by_part[part])
  }
}

// Extents are scattered, so their rows are fetched this many moves before they're needed.
const lookahead = 16

inline fn make_in_rows(
  moves: [Move],
  first_row: Size,
  edit rows: [Row],
  edit has_held: [[Bool; 3]],
  before: ProofOnly<List<Place>>,
) {
  claim if show(old rows, first_row, before) {
    show(rows, first_row, after_moves(before, moves)) and finds_each_extent(before, moves)
  }

  start = first_row * lanes
  for n, move in moves {
    invariant if show(old rows, first_row, before) {
      show(rows, first_row, after_moves(before, moves[..n]))
        and finds_each_extent(before, moves[..n])
    }

    if moves.get(n + lookahead) is some(later) { rows.prefetch((later.extent - start) / lanes) }
    at = Size(move.extent - start)
    rows[at / lanes].move(at % lanes, move.from, move.to)
    has_held[at / block_size][Int(move.to)] = true
    prove moves[..n + 1] == moves[..n] + [move]
    proof places.one_more(before, moves[..n], move)
  }
}

inline fn Row.move(edit self, lane: Size, from: Tier, to: Tier) {
  require lane < lanes
  claim has_bit32((old self).on[Int(from)], lane) and has_bit32(old @movable, lane)
  claim if (old self).shows_at(lane, Place { tier: from, is_pinned: false }) {
    @shows_at(lane, Place { tier: to, is_pinned: false })
  }

  claim every other in 0..lanes { other == lane or @is_like(old self, other) }

  extent = bit_of(lane)
  if extent & ~@waiting(from) != 0 {
    panic("a move's extent is pinned, or isn't on the tier that it was priced from")
  }

  @on[Int(from)] &= ~extent
  @on[Int(to)] |= extent
}
