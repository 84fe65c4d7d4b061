fn expect_exact(patch: Patch) {
  rates = Rates(patch)
  var reads = BlockReads()
  for start in 0..patch.extents.end by block_size {
    reads.begin()
    reads.add_faint(start, patch, rates, _ => {})
    reads.end_faint()
    reads.widen()
    for i, n in reads.wide {
      is_inside = patch.extents.start <= start + i < patch.extents.end
      expect n == if is_inside { patch.reads(start + i) } else { 0 }
    }
  }
}

test "faint reads follow the rule exactly, wherever the rows begin" {
  offset = each(0..lanes)
  mean = mean_of([3.0, 2.2, 0.05, 0.0][offset % 4])
  extents = Span { start: 7 * offset, end: 20_000 + offset }
  expect_exact(Patch { extents, mean, popularity_salt: 1, luck_salt: u64(offset) * 1_000_001 })
}

test "and where the high bits of the dice's input change, or wrap around" {
  boundary = each(u64(0), 1 << 30, 0x1234_5678 << 30)
  extent = each(0, 1, 31, 1000, block_size - 1, block_size, block_size + 33)
  luck_salt = boundary -% golden -% u64(extent)
  extents = Span { start: 0, end: 2 * block_size }
  expect_exact(Patch { extents, mean: mean_of(3.0), popularity_salt: 2, luck_salt })
}

test "a fifth is exact" (n: u32) {
  expect fifth(n) == n / 5 and fifth(u32.max_value() - n) == (u32.max_value() - n) / 5
}
