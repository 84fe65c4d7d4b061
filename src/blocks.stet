// A day's work is done a block of extents at a time, so that it stays in the processor's nearest
// cache. A block is made of rows, and a row's extents are the lanes of a vector.

pub const lanes = 32
pub const rows_per_block = 64
pub const block_size = lanes * rows_per_block

// Multiplies by a fraction in 65,536ths, which is one instruction for a row.
pub inline fn high_half(a: u16, b: u16) -> u16 { u16((u32(a) * u32(b)) >> 16) }

// A run of extents, from `start` up to but not including `end`.
pub data Span { start: Size, end: Size } where start < end

pub fn Span.size(self) -> Int { @end - @start }
pub spec fn Span.has(self, extent: Int) -> Bool { @start <= extent < @end }
pub fn Span.overlaps(self, other: Span) -> Bool { @start < other.end and other.start < @end }

// Has a bit for each extent of a row that's in the span.
pub inline fn Span.mask(self, row: Int) -> u32 {
  claim every lane in 0..lanes { has_bit32(result, lane) == @has(row * lanes + lane) }

  first = (@start - row * lanes).clamp(0, lanes)
  end = (@end - row * lanes).clamp(0, lanes)
  u32((u64(1) << end) - (u64(1) << first))
}

// Returns the part that's in the block which begins with extent `start`, counted from there.
pub fn Span.in_block(self, start: Size) -> Span {
  Span { start: max(@start - start, 0), end: min(@end - start, block_size) }
}
