import time { Date }
import ./blocks { block_size }
import ./layout { Layout, Moves }
import ./measured { Measured, Parser }
import ./places { Move, Place }
import ./plan { Exchange }
import ./refusal { Mistake }
import ./replay { Request }
import ./site { Site }
import ./survey { BlockScores, Scorer, Survey }
import ./tiers { Disks, Extent, Score, Tier, Tiers }

// Tiers whose reads take 1, 4 and 10 microseconds.
pub fn small_tiers(slots: [u32; 3], copy_us: u8 = 0, spare: u32 = 0) -> Tiers {
  Tiers {
    fast: Disks { slots: slots[0], read_us: 1, copy_us, spare },
    middling: Disks { slots: slots[1], read_us: 4, copy_us, spare },
    slow: Disks { slots: slots[2], read_us: 10, copy_us, spare },
  }
}

pub fn date(text: Str) -> Date { Date.parse(text) else panic("a test has a bad date") }

pub fn days_after(day: Date, days: Int) -> Date {
  day.plus_days(days) else panic("a test's date is out of range")
}

// What's wrong with a file, as "LINE: MESSAGE", or "none" if it can be read.
pub fn mistake_in(parse: fn() fails Mistake) -> Text {
  parse() catch e {
    return if e.line is some(line) { "{line}: {e.message}" } else { e.message }
  }

  "none"
}

// A real night with no options.
pub const no_options = Request { done: none, after: none, budget: none }

pub fn measured_from(text: [u8], site: Site) -> Measured {
  var parser = Parser(site)
  for line in text.split('\n') { parser.add_line(line) }
  parser.finish()
}

pub fn tiers_of(layout: Layout) -> List<Tier> { List.filled_by(layout.size, i => layout.tier(i)) }

pub fn layout_of_places(places: [Place], tiers: Tiers) -> Layout {
  var layout = Layout(tiers)
  for place in places { layout.add(1, place.tier, place.is_pinned) }
  layout
}

pub fn places_of(layout: Layout) -> List<Place> {
  List.filled_by(layout.size, i => Place { tier: layout.tier(i), is_pinned: layout.is_pinned(i) })
}

pub fn steps_of(exchange: Exchange) -> List<Move> {
  legs = exchange.legs()
  List.filled_by(legs.size, i => Move {
    extent: exchange.extents[i],
    from: legs[i].from,
    to: legs[i].to,
  })
}

// A score for each extent. A block's are narrow if they fit.
pub data GivenScores { all: [Score] }

pub GivenScores is Scorer {
  spec fn scores(self) -> [Int] {
    range_list(0, @all.size.round_up(block_size)).map(extent => Int(@all.get(extent) else 0))
  }

  fn score_block(self, block: Size, edit scores: BlockScores) {
    own = @all.chunk_up_to(block, block_size)
    scores = BlockScores { is_wide: own.any(score => score > u16.max_value()) }
    for i, score in own {
      if scores.is_wide { scores.wide[i] = score } else { scores.narrow[i] = u16(score) }
    }
  }
}

// Each survey has two blocks.
pub fn surveys_of(layout: Layout, all: [Score], guesses: [u64; 4] = [0; 4]) -> List<Survey> {
  var surveys = List<Survey>(), scores = BlockScores {}
  for block in 0..layout.size.ceil_div(block_size) {
    if block % 2 == 0 { surveys.push(Survey(layout, block, guesses)) }
    GivenScores { all }.score_block(block, edit scores)
    surveys[block / 2].add(layout.block(block), scores)
  }

  surveys
}

pub fn make_move(edit layout: Layout, extent: Extent, from: Tier, to: Tier) {
  var moves = Moves(layout)
  moves.add(Move { extent, from, to })
  layout.make([moves])
}
