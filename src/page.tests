fn written(n: u64) -> Text {
  var page = Page()
  page.add(2 + 21, (edit out, at) => put_number(edit out, put_label(edit out, at, Label("a")), n))
  page.bytes().utf8_lossy()
}

test "a number is written as it's printed" (n: u64, shift: u8) {
  expect written(n >> (shift % 64)) == "a\t{n >> (shift % 64)}\t"
}

test "even where it gains a digit" {
  n = u64(10).pow(each(0..20))
  expect written(n - 1) == "a\t{n - 1}\t" and written(n) == "a\t{n}\t"
}

test "every group of four digits is split correctly" {
  for n in 0..10_000 {
    expect (eight_digits(u32(n * 10_001)) | zeros).le_bytes()[..] == n.zero_pad(4).repeat(2).bytes
  }
}

test "a label can have any length" {
  var page = Page(), expected = ""
  for size in [0, 7, 8, 9, 100_000, 1] {
    label = Label("x".repeat(size))
    page.add(label.size, (edit out, at) => put_label(edit out, at, label))
    expected.add("x".repeat(size) + "\t")
  }

  expect page.bytes() == expected.bytes
}
