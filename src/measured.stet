// Reads a day's measured reads: `day DATE`, and then lines such as `orders 0-99 250`.
import time { Date }
import ./blocks { Span, block_size }
import ./history { Reads, max_daily_reads }
import ./patch { BlockReads }
import ./refusal { Mistake }
import ./site { Site }
import ./statement { Word }

pub type Measured { pub readonly date: Date, pub readonly date_line: Int, blocks: List<Counts> }

// Gives the reads of the block that begins with extent `start`.
pub fn Measured.fill(self, start: Size, edit reads: BlockReads) {
  counts = @blocks[start / block_size]
  if counts.own.is_empty() {
    reads.set(counts.common, _ => counts.common)
  } else {
    reads.set(counts.common + counts.most_own, i => counts.common + counts.own[i])
  }
}

// One block's reads. A line that covers the whole block adds only to `common`, so long ranges are
// quick. `own` has the rest for each extent, and is empty until a line needs it.
data Counts { common: Reads = 0, own: List<Reads> = [], most_own: Reads = 0 }

// Returns false if an extent now has too many.
inline fn Counts.add(edit self, extents: Span, count: Reads) -> Bool {
  if extents.size() == block_size {
    @common = Reads.of(@common + count) else return false
  } else {
    if @own.is_empty() { @own = List.filled(block_size, 0) }
    edit own = @own[extents.start..extents.end]
    var most: Reads = 0
    for reads in own { most = max(most, reads) }
    @most_own = max(@most_own, Reads.of(most + count) else return false)
    for edit reads in own { reads += count }
  }

  @common + @most_own <= max_daily_reads
}

// Takes the file a line at a time, since it may have one for every extent.
pub type Parser {
  volumes: Map<Text, Span>,
  blocks: List<Counts>,
  date: Date? = none,
  date_line: Int = 0,
  line: Int = 0,
}

pub fn Parser.new(site: Site) -> Parser {
  Parser {
    volumes: Map.of(site.volumes, volume => (volume.name, volume.extents)),
    blocks: List.filled(site.extents().ceil_div(block_size), Counts {}),
  }
}

pub fn Parser.add_line(edit self, line: [u8]) {
  @line += 1
  text = line.utf8() else fail @mistake("this line isn't UTF-8")
  var words = text.cut('#').0.words()
  first = words.next() else return
  (second, third, fourth) = (words.next(), words.next(), words.next())
  if @date is none {
    ("day", some(date), none) = (first, second, third) else fail @mistake("expected day DATE")
    @date = @word("day", date).date()
    @date_line = @line
  } else {
    (some(range), some(count), none) =
      (second, third, fourth) else fail @mistake("expected VOLUME A COUNT or VOLUME A-B COUNT")

    @add_reads(first, range, count)
  }
}

fn Parser.add_reads(edit self, name: Str, range: Str, number: Str) {
  volume = @volumes.get(name) else fail @mistake("the site has no volume {name}")
  within = site.parse_range(range, volume.size())
    else fail @word("extents", range).should_be("a range within 0-{volume.size() - 1}")

  count = parse_count(number)
    else fail @word("the count", number).should_be("a whole number from 0 to {max_daily_reads}")

  extents = Span { start: volume.start + within.start, end: volume.start + within.end }
  for block in extents.start / block_size..extents.end.ceil_div(block_size) {
    if not @blocks[block].add(extents.in_block(block * block_size), count) {
      fail @mistake("an extent's reads can add up to at most {max_daily_reads}")
    }
  }
}

fn parse_count(text: Str) -> Reads? { Reads.of(try text.to_int()) }

fn Parser.mistake(self, message: Str) -> Mistake { Mistake { line: @line, message } }
fn Parser.word(self, name: Str, text: Str) -> Word { Word { line: @line, name, text } }

pub fn Parser.finish(take self) -> Measured {
  date = @date else fail Mistake { line: none, message: "there's no day line" }
  Measured { date, date_line: @date_line, blocks: take @blocks }
}
