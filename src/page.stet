// Builds lines of tab-separated fields. Each field is stored eight bytes at a time, and whatever
// that puts past its end is overwritten by the next.

// The bytes from `size` on are spare.
pub type Page { buffer: List<u8> = [], pub readonly size: Size = 0 }

pub fn Page.new() -> Page { Page {} }
pub fn Page.bytes(self) -> [u8] { @buffer[..@size] }
pub fn Page.clear(edit self) { @size = 0 }

// A field that's used many times, with its tab.
pub type Label { words: List<u64>, pub readonly size: Size }

pub fn Label.new(text: Str) -> Label {
  bytes = "{text}\t".into_bytes()
  Label { words: bytes.chunks(8).map(word => word.load_le64_padded()), size: bytes.size }
}

// The most that a number and its tab take.
pub const max_number_size = 21

// Lets `write` add up to `most` bytes. It's given the page's buffer and a position in that, and
// returns the next position.
pub inline fn Page.add(edit self, most: Size, write: fn(edit [u8], Size) -> Size) {
  if @buffer.size < @size + most + 8 { @buffer.grow_to(@size + most + (1 << 16), 0) }
  @size = write(edit @buffer, @size)
}

pub inline fn put_label(edit out: [u8], at: Size, label: Label) -> Size {
  for i, word in label.words { out.store_le64(at + 8 * i, word) }
  at + label.size
}

const zeros: u64 = 0x3030_3030_3030_3030
const hundred_million = 100_000_000

pub inline fn put_number(edit out: [u8], start: Size, n: u64, separator: u8 = '\t') -> Size {
  end = if n < hundred_million {
    put_short(edit out, start, u32(n))
  } else {
    put_long(edit out, start, n)
  }

  out[end] = separator
  end + 1
}

inline fn put_short(edit out: [u8], at: Size, n: u32) -> Size {
  digits = eight_digits(n)
  skipped = (digits | (1 << 56)).trailing_zeros() / 8
  out.store_le64(at, (digits | zeros) >> (8 * skipped))
  at + 8 - skipped
}

fn put_long(edit out: [u8], start: Size, n: u64) -> Size {
  high = n / hundred_million
  at = if high < hundred_million {
    put_short(edit out, start, u32(high))
  } else {
    put_long(edit out, start, high)
  }

  out.store_le64(at, eight_digits(u32(n % hundred_million)) | zeros)
  at + 8
}

// Returns a digit in each byte, with the first one lowest. Each step splits every field in two.
inline fn eight_digits(n: u32) -> u64 {
  require n < hundred_million

  fours = u64(n / 10_000) | (u64(n % 10_000) << 32)
  hundreds = ((fours * 10_486) >> 20) & 0x7f_0000_007f
  twos = hundreds | ((fours - 100 * hundreds) << 16)
  tens = ((twos * 103) >> 10) & 0x000f_000f_000f_000f
  tens | ((twos - 10 * tens) << 8)
}
