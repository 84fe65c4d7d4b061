// One block's history. It starts out faint, and is widened on the first day that needs it.
import ./blocks { block_size, lanes }
import ./busy { Busy }
import ./faint { Faint }
import ./history { Lesson, Outlook, parts_per_read }
import ./patch { BlockReads }
import ./survey { BlockScores, Scorer }
import ./tiers { Score }

pub type Memories = faint(Box<Faint>) | busy(Box<Busy>)

pub fn Memories.new() -> Memories { :faint(Box.of(Faint {})) }

// Makes the history and a day's reads as wide as each other.
pub fn Memories.match_width(edit self, edit reads: BlockReads) {
  if reads.is_wide and self is :faint(narrow) {
    var wide = Box.of(Busy {})
    wide.copy_from(narrow)
    self = :busy(wide)
  }

  if self is :busy(_) { reads.widen() }
}

pub fn Memories.observe(edit self, lesson: Lesson, edit reads: BlockReads) {
  @match_width(edit reads)
  match edit self {
    :faint(block) => block.observe(lesson, reads.faint())
    :busy(block) => block.observe(lesson, reads.wide)
  }
}

// An extent's score is the whole reads that it's expected to get.
pub spec fn Memories.score_of(self, i: Int, outlook: Outlook) -> Int {
  require 0 <= i < block_size

  memory = match self {
    :faint(block) => block.memory(i)
    :busy(block) => block.memory(i)
  }

  memory.expected(outlook) / parts_per_read
}

pub simd fn Memories.score(self, outlook: Outlook, edit scores: BlockScores) {
  claim every i in 0..block_size { scores.at(i) == @score_of(i, outlook) }

  scores.is_wide = self is :busy(_)
  match self {
    :faint(block) => block.predict(outlook, parts => write_narrow(parts, edit scores.narrow))
    :busy(block) => block.predict(outlook, parts => write_wide(parts, edit scores.wide))
  }
}

inline fn write_narrow(parts: fn(Int) -> u16, edit scores: [u16; block_size]) {
  claim every i in 0..block_size { scores[i] == parts(i) / parts_per_read }

  for at in 0..block_size by lanes {
    invariant every i in 0..at { scores[i] == parts(i) / parts_per_read }

    var row = [u16(0); lanes]
    for k in 0..lanes { row[k] = parts(at + k) }
    for k in 0..lanes { scores[at + k] = row[k] / parts_per_read }
  }
}

inline fn write_wide(parts: fn(Int) -> u64, edit scores: [Score; block_size]) {
  claim every i in 0..block_size { scores[i] == parts(i) / parts_per_read }

  for at in 0..block_size by 16 {
    var row = [u64(0); 16]
    for k in 0..16 { row[k] = parts(at + k) }
    for k in 0..16 { scores[at + k] = Score(row[k] / parts_per_read) }
  }
}

// Passes `use` a function that starts to fetch a row, which can then arrive during other work.
pub inline fn Memories.prefetch(self, needs_peaks: Bool, use: fn(fn(Int))) {
  match self {
    :faint(block) if needs_peaks => use(row => block.prefetch(row, true))
    :faint(block) => use(row => block.prefetch(row, false))
    :busy(block) => use(row => block.prefetch(row, needs_peaks))
  }
}

pub spec fn scores_of(blocks: [Memories], outlook: Outlook) -> [Int] {
  range_list(0, blocks.size * block_size)
    .map(extent => blocks[extent / block_size].score_of(extent % block_size, outlook))
}

// What's expected of every extent in the days after one night.
pub data Forecast { blocks: [Memories], outlook: Outlook }

pub Forecast is Scorer {
  spec fn scores(self) -> [Int] { scores_of(@blocks, @outlook) }
  fn score_block(self, block: Size, edit scores: BlockScores) {
    @blocks[block].score(@outlook, edit scores)
  }
}
